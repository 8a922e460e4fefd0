// Replies at DShot600's rate, from motors with 7 pole pairs and extended telemetry on or off.

import motor_pulses { ExtendedTelemetry, Pins, Reader, Reply, Sensor, SensorKind, Timer }
import ./lines { Sent, payload_of }
import ./plain
import ./usual { bit_hz, timer }

const six_samples_a_bit = Timer { ..timer, max_divider: 37 }

// Has each motor send its payload, and returns what `read` and `read_into` both give.
fn replies_to(reader: Reader, payloads: [Int], checksum_error: Int = 0) -> List<Reply> {
  bit_length = usual.bit_length(reader)
  sent = payloads.map(payload => Sent { payload, start: 9.0, bit_length, checksum_error })
  samples = lines.capture(reader.pins, sent, 150)
  var replies = List.filled(payloads.size, Reply.fault(:silent))
  reader.read_into(samples, edit replies)
  expect reader.read(samples) == replies
  replies
}

fn rpm_of(reply: Reply) -> Int? {
  if reply is :speed(speed) { speed.rpm(pole_pairs: 7) } else { none }
}

test "with extended telemetry off, a period gives the same speed however it's split" {
  reader = Reader(Pins([0, 1]), each(timer, six_samples_a_bit), bit_hz, extended_telemetry: :off)
  replies = replies_to(reader, [payload_of(250, 2), payload_of(500, 1)])
  expect rpm_of(replies[0]) == 8571 and rpm_of(replies[1]) == 8571
  expect replies[0] is :speed(first) and replies[1] is :speed(second) and first == second
}

test "a reader takes extended telemetry to be on unless it's told otherwise" {
  replies =
    replies_to(Reader(Pins([0, 1]), timer, bit_hz), [payload_of(250, 2), payload_of(500, 1)])
  expect replies[0] == :sensor(Sensor { kind: :voltage, value: 250 })
  expect rpm_of(replies[1]) == 8571
}

test "with extended telemetry off, the largest exponent gives speeds, and a motor can still stop" {
  reader = Reader(Pins([0, 1, 2]), each(timer, six_samples_a_bit), bit_hz, extended_telemetry: :off)
  replies = replies_to(reader, [payload_of(255, 7), payload_of(1, 7), payload_of(511, 7)])
  expect replies.map(rpm_of) == [263, 66_964, 0]
}

test "a mantissa of 0 is a fault with extended telemetry off, and can be a reading with it on" {
  expect replies_to(Reader(Pins([0]), timer, bit_hz, :off), [payload_of(0, 3)])
    == [:fault(:zero_period)]
  expect replies_to(Reader(Pins([0]), timer, bit_hz, :on), [payload_of(0, 3)])
    == [:sensor(Sensor { kind: :current, value: 0 })]
}

test "with extended telemetry on, exponents 4 to 6 are the two debug kinds and stress" {
  (exponent, kind) = each((4, SensorKind.debug1), (5, SensorKind.debug2), (6, SensorKind.stress))
  expect replies_to(Reader(Pins([0]), timer, bit_hz), [payload_of(7, exponent)])
    == [:sensor(Sensor { kind, value: 7 })]
}

test "a wrong checksum is a fault with extended telemetry on or off" {
  reader = Reader(Pins([0]), timer, bit_hz, each(ExtendedTelemetry.all))
  expect replies_to(reader, [payload_of(250, 2)], checksum_error: 1) == [:fault(:bad_checksum)]
}

test "with extended telemetry off, every payload has its period, and equal periods are equal" {
  set_time_limit(120s)
  reader = Reader(Pins([0]), each(timer, six_samples_a_bit), bit_hz, extended_telemetry: :off)
  var by_period = Map<Int, Reply>()
  for exponent in 0..8 {
    for mantissa in 0..512 {
      reply = replies_to(reader, [payload_of(mantissa, exponent)])[0]
      expect plain.answer_of(reply) == plain.read_payload(payload_of(mantissa, exponent), :off)
      expect by_period.get_or_insert(mantissa << exponent, reply) == reply
    }
  }
}
