// Times the package beside the plain versions, for DShot600 on 8, 16 and 32 motors.

import motor_pulses { Builder, Pins, Reader, Reply }
import random
import extra/timing
import ../dshot
import ../tests/lines { Sent }
import ../tests/plain
import ../tests/usual { timer }

const rate = dshot.Rate.dshot600

// There are too many inputs for a branch predictor to learn them.
const input_count = 2048

// This is about 62 us: a motor waits 30 us, and its reply takes 28 us.
const sample_count = 150

fn random_frames(pins: Pins, edit rng: random.Rng) -> List<List<u32>> {
  List.filled_by(input_count, _ => {
    pins.by_motor.map(_ => dshot.frame(:throttle(rng.below(2000)), :bidirectional))
  })
}

fn time_building(pins: Pins, edit rng: random.Rng) -> timing.Report {
  code = dshot.pulse_code(rate, :bidirectional)
  builder = Builder(pins, timer, code)
  inputs = timing.inputs(random_frames(pins, edit rng))
  var words = List.filled(builder.word_count(), u32(0))
  timing.run((edit bench) => {
    bench.time("plain build", inputs, frames => {
      for motor, pin in pins.by_motor {
        plain.put_line(edit words, pin, plain.encode(frames[motor], code, builder.timing))
      }

      words[12]
    })

    bench.time("build_into", inputs, frames => {
      builder.build_into(frames, 0, edit words)
      words[12]
    })
  })
}

// Both forms are timed on one builder, whose motors have to be on pins 0 to 15.
fn time_both_forms(pins: Pins, edit rng: random.Rng) -> timing.Report {
  builder = Builder(pins, timer, dshot.pulse_code(rate, :bidirectional))
  inputs = timing.inputs(random_frames(pins, edit rng))
  var words = List.filled(builder.word_count(), u32(0))
  timing.run((edit bench) => {
    bench.time("build_into", inputs, frames => {
      builder.build_into(frames, 0, edit words)
      words[12]
    })

    bench.time("build_set_clear_into", inputs, frames => {
      builder.build_set_clear_into(frames, edit words)
      words[12]
    })
  })
}

fn time_reading(pins: Pins, edit rng: random.Rng) -> timing.Report {
  reader = Reader(pins, timer, rate.reply_bit_hz)
  bit_length = usual.bit_length(reader)
  inputs = timing.inputs(List.filled_by(input_count, _ => {
    sent = pins.by_motor.map(_ => {
      Sent { payload: 0x500 + rng.below(256), start: 64.0 + 8.0 * rng.float(), bit_length }
    })

    lines.capture(pins, sent, sample_count)
  }))

  var replies = List.filled(pins.motor_count(), Reply.fault(:silent))
  timing.run((edit bench) => {
    bench.time("plain read", inputs, samples => {
      pins.by_motor.count(pin => {
        line = plain.line_at(samples, pin)
        plain.read_line(line, timer.clock_hz, reader.divider, rate.reply_bit_hz) is :rpm(_)
      })
    })

    bench.time("read_into", inputs, samples => {
      reader.read_into(samples, edit replies)
      replies.count(reply => reply is :speed(_))
    })
  })
}

fn main() {
  var rng = random.new(1)
  for motor_count in [8, 16, 32] {
    pins = Pins(List.filled_by(motor_count, motor => motor * 5 % 32))
    Console.print("{motor_count} motors")
    Console.print(time_building(pins, edit rng).comparison_text("plain build"))
    Console.print(time_reading(pins, edit rng).comparison_text("plain read"))
  }

  for motor_count in [8, 16] {
    pins = Pins(List.filled_by(motor_count, motor => motor * 5 % 16))
    Console.print("{motor_count} motors on pins 0 to 15")
    Console.print(time_both_forms(pins, edit rng).comparison_text("build_into"))
  }
}
