// Times a whole flight: twenty million turns of a control loop, with bidirectional DShot600.
//
// It flies 8, 12, 16 and 32 motors, or the counts that are given as arguments. The totals go to
// standard output, so that two builds can be compared, and the times go to standard error.

import motor_pulses { Builder, Pins, Reader, Reply }
import random
import ../dshot
import ../tests/lines { Sent }
import ../tests/usual { timer }

const rate = dshot.Rate.dshot600
const pole_pairs = 7

const turn_count = 20_000_000
const sample_count = 150

// The flight goes round and round this many turns, which is too many for a branch predictor to
// learn.
const recorded_count = 2048

type Turn { throttles: List<dshot.Throttle>, levels: u32, samples: List<u32> }

fn record_turns(pins: Pins, samples_per_us: F64, edit rng: random.Rng) -> List<Turn> {
  bit_length = samples_per_us * 1e6 / F64(rate.reply_bit_hz)
  drifts = pins.by_motor.map(_ => 0.97 + 0.06 * rng.float())
  var turns = List<Turn>(), levels = u32(0)
  for _ in 0..recorded_count {
    var samples = List<u32>()
    for _ in 0..sample_count {
      if rng.below(40) == 0 { levels ^= u32(1) << rng.below(32) }
      samples.push(levels)
    }

    lines.put_all(edit samples, pins, drifts.map(drift => {
      start = (28.0 + 5.0 * rng.float()) * samples_per_us
      random_line(start, bit_length * drift, edit rng)
    }))

    turns.push(Turn { throttles: pins.by_motor.map(_ => rng.below(2000)), levels, samples })
  }

  turns
}

// One reply in fifty is a sensor's reading, is damaged or is missing.
fn random_line(start: F64, bit_length: F64, edit rng: random.Rng) -> List<Bool> {
  mishap = rng.below(150)
  payload = 512 * (1 + rng.below(5)) + rng.below(256) + if mishap == 0 { 0 } else { 256 }
  var line = Sent { payload, start, bit_length }.line(sample_count)
  if mishap == 1 { line.fill(true) }
  if mishap == 2 {
    at = rng.below(sample_count - 3)
    for t in at..at + 1 + rng.below(3) { line[t] = not line[t] }
  }

  line
}

fn fly(motor_count: Int) {
  var rng = random.new(1), port_pins = List.filled_by(32, pin => pin)
  rng.shuffle(edit port_pins)
  pins = Pins(port_pins[..motor_count])
  builder = Builder(pins, timer, dshot.pulse_code(rate, :bidirectional))
  reader = Reader(pins, timer, rate.reply_bit_hz)
  turns = record_turns(pins, F64(timer.clock_hz) / F64(reader.divider) / 1e6, edit rng)

  var frames = List.filled(motor_count, u32(0))
  var words = List.filled(builder.word_count(), u32(0))
  var replies = List.filled(motor_count, Reply.fault(:silent))
  var word_total = 0, rpm_total = 0, sensor_total = 0, fault_count = 0
  start = Clock.monotonic()
  for number in 0..turn_count {
    turn = turns[number % recorded_count]
    for motor, throttle in turn.throttles {
      frames[motor] = dshot.frame(:throttle(throttle), :bidirectional)
    }

    builder.build_into(frames, turn.levels, edit words)
    word_total += words[number % 64]

    reader.read_into(turn.samples, edit replies)
    for reply in replies {
      match reply {
        :speed(speed) => rpm_total += speed.rpm(pole_pairs)
        :sensor(sensor) => sensor_total += sensor.value
        :fault(_) => fault_count += 1
      }
    }
  }

  took = Clock.monotonic() - start
  Console.print("{motor_count} motors: {word_total} {rpm_total} {sensor_total} {fault_count}")
  Log.line(
    "{motor_count} motors: {took.ms()} ms, {(took.float_seconds() * 1e9 / F64(turn_count)).to_fixed(1)} ns a turn"
  )
}

fn main() {
  given = Env.args().map(arg => arg.to_int() else panic("an argument is a number of motors"))
  for motor_count in if given.is_empty() { [8, 12, 16, 32] } else { given } { fly(motor_count) }
}
