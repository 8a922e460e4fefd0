// Flies eight motors for a minute, at 4,000 turns a second, with a spike in one reply of fifty and
// README.md's suggested settings. The motors stall one by one in the last eight seconds.

import motor_pulses { Reader, Reply, Tracker }
import random
import ./lines { Sent }
import ./plain_tracker { PlainMotor }
import ./usual { bit_hz, settings, timer }

const motor_count = 8
const turn_us = 250
const flight_us = 60_000_000
const sample_count = 100

// A speed that's further than this from the truth is wild. The tracker has to give one that isn't,
// except for a while after the start and after a stall.
const wild_rpm = 300
const settling_us = 2000

fn stall_us(motor: Int) -> Int { flight_us - 1_000_000 * (motor + 1) }

// Each motor swings between 2,000 and 6,000 rpm at its own pace.
fn true_rpm(motor: Int, now_us: Int) -> Int {
  if now_us >= stall_us(motor) { return 0 }
  2000 + (now_us * (motor + 3) / 1000 % 8000 - 4000).abs()
}

fn noisy_line(rpm: Int, bit_length: F64, edit rng: random.Rng) -> List<Bool> {
  payload = if rpm == 0 {
    0xfff
  } else {
    lines.payload_for(60_000_000 / (settings.pole_pairs * rpm))
  }

  var line = Sent { payload, start: 10.0 + 10.0 * rng.float(), bit_length }.line(sample_count)
  if rng.below(50) == 0 {
    at = 10 + rng.below(70)
    for edit level in line[at..at + 1 + rng.below(9)] { level = not level }
  }

  line
}

fn main() -> u8 {
  var rng = random.new(1)
  reader = Reader(lines.first_pins(motor_count), timer, bit_hz)
  bit_length = usual.bit_length(reader)
  drifts = List.filled_by(motor_count, _ => 0.97 + 0.06 * rng.float())

  var tracker = Tracker(List.filled(motor_count, settings))
  var plain_motors = List.filled(motor_count, PlainMotor(settings))
  var samples = List.filled(sample_count, u32(0))
  var replies = List.filled(motor_count, Reply.fault(:silent))
  var wild_count = 0, forged_count = 0, worst_rpm = 0
  for now_us in 0..flight_us by turn_us {
    lines.put_all(edit samples, reader.pins, List.filled_by(motor_count, motor => {
      noisy_line(true_rpm(motor, now_us), bit_length * drifts[motor], edit rng)
    }))

    reader.read_into(samples, edit replies)
    tracker.update(replies, now_us)
    for motor, tracked in tracker.motors {
      (reply, truth) = (replies[motor], true_rpm(motor, now_us))
      if reply is :sensor(_) { forged_count += 1 }
      if reply is :speed(speed) and (speed.rpm(settings.pole_pairs) - truth).abs() > wild_rpm {
        wild_count += 1
      }

      plain_motors[motor].update(reply, now_us)
      if not plain_motors[motor].answers_as(tracked) {
        Console.print("motor {motor} differs from the plain tracker at {now_us} µs")
        return 1
      }

      if now_us < settling_us or 0 <= now_us - stall_us(motor) < settling_us { continue }
      if tracked.speed() is :trusted(given) and (given.rpm - truth).abs() <= wild_rpm {
        worst_rpm = max(worst_rpm, (given.rpm - truth).abs())
      } else {
        Console.print("motor {motor} is at {truth} rpm at {now_us} µs, but is {tracked.speed()}")
        return 1
      }
    }
  }

  Console.print("{wild_count} wild speeds and {forged_count} forged readings passed their check")
  Console.print("the tracker's speeds were at most {worst_rpm} rpm off")

  // A flight with no wild speeds would show nothing.
  if wild_count >= 100 { 0 } else { 1 }
}
