// Lines whose rising edges are all late, or whose falling ones are.

import motor_pulses { ExtendedTelemetry, Pins, Reader, Timer }
import random
import ../dshot { Rate }
import ./lines { Edges, Sent }
import ./plain
import ./trials { noise, random_pins }
import ./usual { timer }

fn reader_for(rate: Rate, unevenness_ns: Int, motor_count: Int = 1) -> Reader {
  Reader(lines.first_pins(motor_count), timer, rate.reply_bit_hz, :off, unevenness_ns)
}

// A reader's samples in a bit and in a nanosecond, and how many of them cover a reply.
data Sampling { bit_length: F64, per_ns: F64, size: Size }

fn sampling_of(reader: Reader, rate: Rate, clock: Timer = timer) -> Sampling {
  bit_length = lines.bit_length_for(reader, clock, rate.reply_bit_hz)
  size = (40.0 + 23.0 * bit_length).to_int() else panic("it's a few thousand at most")
  Sampling { bit_length, per_ns: F64(clock.clock_hz) / F64(reader.divider) / 1e9, size }
}

// What's read of 1,388 rpm with rising edges 440 ns late, from 100 points between two samples.
fn answers_with_late_edges(reader: Reader, rate: Rate) -> List<Int?> {
  sampling = sampling_of(reader, rate)
  List.filled_by(100, step => {
    sent = Sent {
      payload: lines.payload_of(386, exponent: 4),
      start: 2.0 + F64(step) / 100.0,
      bit_length: sampling.bit_length,
      late_edges: :rising,
      delay: 440.0 * sampling.per_ns,
    }

    reply = reader.read(lines.capture(reader.pins, [sent], sampling.size))[0]
    if reply is :speed(speed) { speed.rpm(pole_pairs: 7) } else { none }
  })
}

test "the divider leaves room for the unevenness, with nothing rounded" {
  for (unevenness_ns, divider) in [(0, 74), (3, 74), (4, 73), (300, 24), (438, 1)] {
    expect reader_for(:dshot600, unevenness_ns).divider == divider
  }

  expect reader_for(:dshot300, 440).divider == 75

  // A third of a bit is exactly 1,000 of these cycles and 1,000 ns.
  exact = Timer { clock_hz: 3_000_000_000, max_divider: 65_536 }
  expect Reader(Pins([0]), exact, 250_000, unevenness_ns: 1000).divider == 1000
  expect Reader(Pins([0]), exact, 250_001, unevenness_ns: 1000).divider == 999
}

test "a reader is refused if none of the timer's dividers leaves room" {
  for unevenness_ns in [439, 440, 445, 1_000_000_000] {
    expect reader_for(:dshot600, unevenness_ns) fails :too_slow
  }

  pins = Pins([0])
  expect Reader(pins, Timer { ..timer, min_divider: 24 }, usual.bit_hz, unevenness_ns: 300).divider
    == 24
  expect Reader(pins, Timer { ..timer, max_divider: 20 }, usual.bit_hz, unevenness_ns: 300).divider
    == 20
  expect Reader(
    pins,
    Timer { ..timer, min_divider: 25 },
    usual.bit_hz,
    unevenness_ns: 300,
  ) fails :too_slow
  expect Reader(
    pins,
    Timer { ..timer, min_divider: 65_537 },
    usual.bit_hz,
    unevenness_ns: 440,
  ) fails :no_dividers
}

test "the largest clocks, rates and unevenness don't overflow" {
  fastest = Timer { clock_hz: 0xffff_ffff, max_divider: 0xffff_ffff }
  expect Reader(Pins([0]), fastest, 0xffff_ffff, unevenness_ns: 1_000_000_000) fails :too_slow
  expect Reader(Pins([0]), fastest, 100, unevenness_ns: 3_333_333).divider == 1
  expect Reader(Pins([0]), fastest, 100, unevenness_ns: 3_333_334) fails :too_slow
}

test "every payload is read on lines as uneven as a reader can bear" {
  set_time_limit(120s)
  (rate, told_ns, late_ns) =
    each((Rate.dshot300, 440, 440), (Rate.dshot600, 300, 300), (Rate.dshot600, 0, 190))
  (late_edges, drift) = (each(Edges.all), each(1.0, 0.95, 1.05, 1.0 / 1.05, 1.0 / 0.95))

  // Each motor's reply starts at another point between two samples.
  reader = reader_for(rate, told_ns, motor_count: 8)
  sampling = sampling_of(reader, rate)
  (bit_length, delay) = (sampling.bit_length * drift, F64(late_ns) * sampling.per_ns)
  for payload in 0..1 << 12 {
    sent = List.filled_by(8, motor => {
      start = 2.0 + (F64(motor) + F64(payload % 7) / 7.0) / 8.0
      Sent { payload, start, bit_length, late_edges, delay }
    })

    expect reader.read(lines.capture(reader.pins, sent, sampling.size)).map(plain.answer_of)
      == List.filled(8, plain.read_payload(payload, :off))
  }
}

test "with rising edges 440 ns late, the DShot300 reader for them gives the right speed" {
  answers = answers_with_late_edges(reader_for(:dshot300, 440), :dshot300)
  expect answers.filter(rpm => rpm != 1388) == []
}

test "a reader that's told of no unevenness can give a wrong speed on those lines" {
  answers = answers_with_late_edges(Reader(Pins([0]), timer, usual.bit_hz), :dshot600)
  expect answers.count(rpm => rpm == 1388) == 72 and answers.count(rpm => rpm == 2022) == 6
}

test "on any clock, a good reply is read if its edges are no more uneven than the reader was told" (
  seed: u64,
  rate: Rate,
  telemetry: ExtendedTelemetry,
) {
  var rng = random.new(seed)
  pins = random_pins(edit rng)
  clock_hz = 24_000_000 + rng.below(200_000_000)
  bit_hz = rate.reply_bit_hz
  unevenness_ns = rng.below(1_000_000_000 / (3 * bit_hz) - 42)  // A cycle is under 42 ns.
  clock = Timer { ..timer, clock_hz }
  reader = Reader(pins, clock, bit_hz, telemetry, unevenness_ns)
  sampling = sampling_of(reader, rate, clock)

  var samples = noise(sampling.size, edit rng)
  sent = pins.by_motor.map(_ => Sent {
    late_edges: Edges.all[rng.below(2)],
    delay: F64([unevenness_ns, rng.below(unevenness_ns + 1)][rng.below(2)]) * sampling.per_ns,
    bit_length: sampling.bit_length * [0.95, 1.0 / 0.95, 0.95 + 0.1 * rng.float()][rng.below(3)],
    start: 2.0 + rng.float(),
    payload: rng.below(1 << 12),
  })

  lines.put_all(edit samples, pins, sent.map(one => one.line(sampling.size)))
  expect reader.read(samples).map(plain.answer_of)
    == sent.map(one => plain.read_payload(one.payload, telemetry))
}
