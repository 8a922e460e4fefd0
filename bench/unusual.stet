// Times inputs that the flight doesn't have, so that tuning for it can't make them slow unnoticed.

import motor_pulses { Builder, Pins, PulseCode, Reader, Reply, Timer }
import random
import extra/timing
import ../dshot
import ../tests/lines { Sent }
import ../tests/trials
import ../tests/usual { bit_hz, timer }

const code = dshot.pulse_code(:dshot600, :bidirectional)
const input_count = 512
const options = timing.Options { time_per_case: 200ms }

// Lengths are in samples. A reply starts at any time in the `spread` after `earliest`.
data Sampling {
  motor_count: Int = 8,
  size: Size = 150,
  earliest: F64 = 64.0,
  spread: F64 = 10.0,
  bit_length: Int = 3,
  is_ragged: Bool = false,
  is_noise: Bool = false,
}

fn scattered(motor_count: Int) -> Pins {
  Pins(List.filled_by(motor_count, motor => motor * 5 % 32))
}

fn random_capture(sampling: Sampling, edit rng: random.Rng) -> List<u32> {
  if sampling.is_noise { return trials.noise(sampling.size, edit rng) }
  var samples = List.filled(sampling.size, u32(0))
  pins = scattered(sampling.motor_count)
  lines.put_all(edit samples, pins, pins.by_motor.map(_ => {
    payload = 0x500 + rng.below(256)
    start = sampling.earliest + sampling.spread * rng.float()
    var line = Sent { payload, start, bit_length: F64(sampling.bit_length) }.line(sampling.size)
    if sampling.is_ragged {
      for t in reverse 1..line.size {
        if rng.below(2) == 0 { line[t] = line[t - 1] }
      }
    }

    line
  }))

  samples
}

fn report(name: Str, times: timing.Report) {
  Console.print("{name.pad_end(44)}{times.cases[0].median().to_fixed(0).pad_start(6)} ns")
}

fn time_reading(name: Str, sampling: Sampling) {
  var rng = random.new(1), replies = List.filled(sampling.motor_count, Reply.fault(:silent))
  inputs = timing.inputs(List.filled_by(input_count, _ => random_capture(sampling, edit rng)))
  reader = Reader(
    scattered(sampling.motor_count),
    Timer { clock_hz: sampling.bit_length * bit_hz },
    bit_hz,
  )
  report(name, timing.run(options, (edit bench) => {
    bench.time(name, inputs, samples => {
      reader.read_into(samples, edit replies)
      replies.count(reply => reply is :speed(_))
    })
  }))
}

fn time_building(name: Str, motor_count: Int, pulse_code: PulseCode) {
  var rng = random.new(1)
  builder = Builder(scattered(motor_count), timer, pulse_code)
  inputs = timing.inputs(List.filled_by(input_count, _ => {
    List.filled_by(motor_count, _ => if pulse_code.frame_bits == 16 {
      dshot.frame(:throttle(rng.below(2000)), :bidirectional)
    } else {
      u32(rng.below(1 << pulse_code.frame_bits))
    })
  }))

  var words = List.filled(builder.word_count(), u32(0))
  report(name, timing.run(options, (edit bench) => {
    bench.time(name, inputs, frames => {
      builder.build_into(frames, 0, edit words)
      words[2]
    })
  }))
}

fn main() {
  time_reading("read 1 motor, 1 sample", Sampling { motor_count: 1, size: 1 })
  time_reading("read 1 motor", Sampling { motor_count: 1 })
  time_reading("read 80 samples", Sampling { size: 80, earliest: 2.0 })
  time_reading("read 2,000 samples", Sampling { size: 2000 })
  time_reading("read 2,000 silent samples", Sampling { size: 2000, earliest: 9999.0 })
  time_reading("read 5 samples a bit", Sampling { size: 250, earliest: 110.0, bit_length: 5 })
  time_reading("read ragged edges", Sampling { is_ragged: true })
  time_reading("read replies that are cut short", Sampling { size: 110 })
  time_reading("read replies far apart", Sampling { earliest: 1.0, spread: 80.0 })
  time_reading("read 32 replies far apart in 2,000 samples", Sampling {
    motor_count: 32,
    size: 2000,
    spread: 1800.0,
  })

  time_reading("read noise", Sampling { is_noise: true })
  time_building("build 1 motor, 1 bit", 1, PulseCode { ..code, frame_bits: 1 })
  time_building("build 4 motors", 4, code)
  time_building("build 24 bits", 8, PulseCode { ..code, frame_bits: 24 })
  time_building("build a gap of 50 us", 8, PulseCode { ..code, gap_ns: 50_000 })
  time_building("build 32 motors with a gap of 50 us", 32, PulseCode { ..code, gap_ns: 50_000 })
}
