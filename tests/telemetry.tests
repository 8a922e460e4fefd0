// Replies at DShot600's rate, from motors with 7 pole pairs and extended telemetry on or off.

import motor_pulses { ExtendedTelemetry, Pins, Reader, Reply, Sensor, SensorKind, Timer }
import ./plain
import ./usual { bit_hz, timer }

const six_samples_a_bit = Timer { ..timer, max_divider: 37 }

fn word(mantissa: Int, exponent: Int) -> Int { plain.reply_word(512 * exponent + mantissa) }

// Has each motor send its word, and returns what `read` and `read_into` both give.
fn replies_to(reader: Reader, words: [Int]) -> List<Reply> {
  bit_length = F64(timer.clock_hz) / F64(reader.divider * bit_hz)
  var samples = List.filled(150, u32(0))
  for motor, pin in reader.pins.by_motor {
    line = plain.sample(plain.reply_levels(words[motor]), 9.0, bit_length, samples.size)
    plain.put_line(edit samples, pin, line)
  }

  var replies = List.filled(words.size, Reply.fault(:silent))
  reader.read_into(samples, edit replies)
  expect reader.read(samples) == replies
  replies
}

fn rpm_of(reply: Reply) -> Int? {
  if reply is :speed(speed) { speed.rpm(pole_pairs: 7) } else { none }
}

test "with extended telemetry off, a period gives the same speed however it's split" {
  reader = Reader(Pins([0, 1]), each(timer, six_samples_a_bit), bit_hz, extended_telemetry: :off)
  replies = replies_to(reader, [word(250, 2), word(500, 1)])
  expect rpm_of(replies[0]) == 8571 and rpm_of(replies[1]) == 8571
  expect replies[0] is :speed(first) and replies[1] is :speed(second) and first == second
}

test "a reader takes extended telemetry to be on unless it's told otherwise" {
  replies = replies_to(Reader(Pins([0, 1]), timer, bit_hz), [word(250, 2), word(500, 1)])
  expect replies[0] == :sensor(Sensor { kind: :voltage, value: 250 })
  expect rpm_of(replies[1]) == 8571
}

test "with extended telemetry off, the largest exponent gives speeds, and a motor can still stop" {
  reader = Reader(Pins([0, 1, 2]), each(timer, six_samples_a_bit), bit_hz, extended_telemetry: :off)
  replies = replies_to(reader, [word(255, 7), word(1, 7), word(511, 7)])
  expect replies.map(rpm_of) == [263, 66_964, 0]
}

test "a mantissa of 0 is a fault with extended telemetry off, and can be a reading with it on" {
  expect replies_to(Reader(Pins([0]), timer, bit_hz, :off), [word(0, 3)]) == [:fault(:zero_period)]
  expect replies_to(Reader(Pins([0]), timer, bit_hz, :on), [word(0, 3)])
    == [:sensor(Sensor { kind: :current, value: 0 })]
}

test "with extended telemetry on, exponents 4 to 6 are the two debug kinds and stress" {
  expect replies_to(Reader(Pins([0, 1, 2]), timer, bit_hz), [word(7, 4), word(7, 5), word(7, 6)])
    == [SensorKind.debug1, :debug2, :stress].map(kind => Reply.sensor(Sensor { kind, value: 7 }))
}

test "a wrong checksum is a fault with extended telemetry on or off" {
  reader = Reader(Pins([0]), timer, bit_hz, each(ExtendedTelemetry.all))
  expect replies_to(reader, [word(250, 2) ^ 1]) == [:fault(:bad_checksum)]
}

test "with extended telemetry off, every payload has its period, and equal periods are equal" {
  set_time_limit(120s)
  reader = Reader(Pins([0]), each(timer, six_samples_a_bit), bit_hz, extended_telemetry: :off)
  var by_period = Map<Int, Reply>()
  for exponent in 0..8 {
    for mantissa in 0..512 {
      reply = replies_to(reader, [word(mantissa, exponent)])[0]
      expect plain.answer_of(reply) == plain.read_payload(512 * exponent + mantissa, :off)
      expect by_period.get_or_insert(mantissa << exponent, reply) == reply
    }
  }
}
