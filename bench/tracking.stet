// Times a tracker's update, with a look at each motor's speed, early and late in a long flight.

import motor_pulses { Reply, Tracker }
import random
import ../tests/lines { Sent }
import ../tests/usual { settings }

const turns_per_leg = 1_000_000
const leg_count = 20
const recorded_count = 2048

// One reply in fifty is a fault, and one in five hundred is any speed or sensor's reading at all.
fn record_replies(motor_count: Int, edit rng: random.Rng) -> List<Reply> {
  lines.read_back(List.filled_by(motor_count, _ => {
    payload = if rng.below(500) == 0 {
      rng.below(1 << 12)
    } else {
      lines.payload_for(2000 + rng.below(20))
    }

    Sent { payload, checksum_error: Int(rng.below(50) == 0) }
  }))
}

fn main() {
  for motor_count in [8, 16, 32] {
    var rng = random.new(1)
    turns = List.filled_by(recorded_count, _ => record_replies(motor_count, edit rng))
    var tracker = Tracker(List.filled(motor_count, settings)), rpm_total = 0
    var times_ns = List<Int>()
    for leg in 0..leg_count {
      start = Clock.monotonic()
      for number in leg * turns_per_leg..(leg + 1) * turns_per_leg {
        tracker.update(turns[number % recorded_count], 250 * number)
        for motor in tracker.motors {
          if motor.speed() is :trusted(speed) { rpm_total += speed.rpm }
        }
      }

      times_ns.push((Clock.monotonic() - start).micros() * 1000 / turns_per_leg)
    }

    Console.print("{motor_count} motors: {rpm_total}")
    Log.line(
      "{motor_count} motors: {times_ns[0]} ns a turn at first, and {times_ns[leg_count - 1]} ns at last"
    )
  }
}
