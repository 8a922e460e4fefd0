// What's proved of a reader's replies: first for a clean reply, and then for any samples at all.

part of proved

// True if this pin's line is clean: it's idle until it carries these bits, the samples cover them,
// the motor's clock is within 5% of `bit_hz`, and no edge is more than `late_ns` late.
spec fn is_clean(
  samples: [u32],
  pin: Pin,
  sent: Symbols,
  times: Times,
  reader: Reader,
  timer: Timer,
  bit_hz: Int,
  late_ns: Int,
) -> Bool {
  sender.carries(samples, pin, sent, times)
    and sender.is_within_5_percent(times, timer.clock_hz, bit_hz * reader.divider)
    and sender.is_at_most_ns_late(times, late_ns, timer.clock_hz, reader.divider)
}

// If a motor sends valid symbols on a clean line, whose edges are no more uneven than the reader
// was told, its reply is what they decode to. That's so whenever it starts, and whatever is on the
// other pins or follows it.
pub proof fn a_reply_is_read_as_it_was_sent(
  numbers: [Int],
  timer: Timer,
  bit_hz: BitRate,
  reader: Reader,
  samples: [u32],
  motor: Size,
  sent: Symbols,
  times: Times,
  telemetry: ExtendedTelemetry,
  unevenness_ns: Nanoseconds,
) {
  require Pins(numbers) returns pins
    and Reader(pins, timer, bit_hz, telemetry, unevenness_ns) returns made
    and identical(made, reader)
  require motor < numbers.size, 0 <= numbers[motor] < 32
  require reply.has_symbols(sent)
  require is_clean(samples, numbers[motor], sent, times, reader, timer, bit_hz, unevenness_ns)
  claim reader.read(samples)[motor] == reply.decode(sent, telemetry)

  spec runs = runs_of(reader)
  sender.drift_and_delays_are_rounded_away(
    times, runs, timer.clock_hz, reader.divider, bit_hz, unevenness_ns,
  )
  sender.a_carried_reply_is_read(samples, numbers[motor], sent, times, runs, telemetry)
}

// So a good reply gives the speed that its motor sent, to the nearest rpm.
pub proof fn a_good_reply_gives_its_speed(
  sent: Symbols,
  telemetry: ExtendedTelemetry,
  pole_pairs: PolePairs,
) {
  require reply.passes_check(sent), reply.holds_speed(sent, telemetry)

  claim reply.has_symbols(sent)
  claim reply.decode(sent, telemetry) is :speed(speed)
    and speed.rpm(pole_pairs) == reply.rpm_at(reply.period_in(sent), pole_pairs)
}

// With extended telemetry off, every good reply gives the speed that its motor sent, however it
// split the period. Only a period of 0 is a fault.
pub proof fn without_telemetry_every_good_reply_is_a_speed(
  numbers: [Int],
  timer: Timer,
  bit_hz: BitRate,
  reader: Reader,
  samples: [u32],
  motor: Size,
  sent: Symbols,
  times: Times,
  pole_pairs: PolePairs,
  unevenness_ns: Nanoseconds,
) {
  require Pins(numbers) returns pins
    and Reader(pins, timer, bit_hz, :off, unevenness_ns) returns made
    and identical(made, reader)
  require motor < numbers.size, 0 <= numbers[motor] < 32
  require reply.passes_check(sent)
  require is_clean(samples, numbers[motor], sent, times, reader, timer, bit_hz, unevenness_ns)
  claim if reply.mantissa_of(sent) == 0 {
    reader.read(samples)[motor] == :fault(:zero_period)
  } else {
    reader.read(samples)[motor] is :speed(speed)
      and reply.period_of(speed) == reply.period_in(sent)
      and speed.rpm(pole_pairs) == reply.rpm_at(reply.period_in(sent), pole_pairs)
  }

  a_reply_is_read_as_it_was_sent(
    numbers, timer, bit_hz, reader, samples, motor, sent, times, :off, unevenness_ns,
  )
}

// README.md's first reader is told of no unevenness, but its divider happens to leave room for
// some. That's more than the rule for a divider promises, so this can't use the first proof.
pub proof fn the_first_examples_reader_bears_194_ns(
  pins: Pins,
  reader: Reader,
  samples: [u32],
  motor: Size,
  sent: Symbols,
  times: Times,
  telemetry: ExtendedTelemetry,
) {
  spec timer = Timer { clock_hz: 168_000_000, max_divider: 65_536 }

  require Reader(pins, timer, 750_000, telemetry) returns made and identical(made, reader)
  require motor < pins.by_motor.size

  spec pin = pins.by_motor[motor]

  require reply.has_symbols(sent)
  require is_clean(samples, pin, sent, times, reader, timer, 750_000, late_ns: 194)

  claim reader.read(samples)[motor] == reply.decode(sent, telemetry)

  sender.a_carried_reply_is_read(samples, pin, sent, times, runs_of(reader), telemetry)
}

// Whatever the samples are, a reader with extended telemetry off gives no sensor's reading. Where
// one with it on doesn't either, the two give the same speed or the same fault.
pub proof fn the_setting_only_changes_sensors(
  pins: Pins,
  timer: Timer,
  bit_hz: BitRate,
  samples: [u32],
  motor: Size,
) {
  require motor < pins.by_motor.size
  claim if Reader(pins, timer, bit_hz, extended_telemetry: :off) returns off {
    off.read(samples)[motor] is not :sensor(_)
      and Reader(pins, timer, bit_hz, extended_telemetry: :on) returns on
      and (on.read(samples)[motor] is :sensor(_)
        or on.read(samples)[motor] == off.read(samples)[motor])
  }

  if Reader(pins, timer, bit_hz, :off) returns off and Reader(pins, timer, bit_hz, :on) returns on {
    prove on.divider == off.divider
    prove runs_of(on) == runs_of(off)
    spec heard = line.progress(samples, pins.by_motor[motor], runs_of(off), samples.size)
    reply.only_sensors_depend_on_telemetry(heard.digits >> 1)
  }
}

// Two speeds with the same period are equal, however each was sent.
pub proof fn speeds_are_equal_when_their_periods_are(a: Speed, b: Speed) {
  claim (a == b) == (reply.period_of(a) == reply.period_of(b))
}

// A motor's reply doesn't depend on the other pins.
pub proof fn other_pins_change_nothing(reader: Reader, motor: Size, a: [u32], b: [u32]) {
  require motor < reader.pins.by_motor.size, a.size == b.size

  spec pin = reader.pins.by_motor[motor]

  require every t, sample in a { has_bit(sample, pin) == has_bit(b[t], pin) }

  claim reader.read(a)[motor] == reader.read(b)[motor]
}

// Whatever the samples are, anything but a fault means that the motor's line started idle and then
// had a whole reply, whose bits pass the check.
pub proof fn only_a_checked_reply_counts(reader: Reader, motor: Size, samples: [u32]) {
  require motor < reader.pins.by_motor.size

  spec pin = reader.pins.by_motor[motor]
  spec heard = line.progress(samples, pin, runs_of(reader), samples.size)
  claim if reader.read(samples)[motor] is not :fault(_) {
    line.is_high(samples, pin, 0)
      and heard.count == 21
      and not heard.is_garbled
      and reply.passes_check(bits_on(reader, pin, samples))
  }

  reply.digits_are_decoded(heard.digits >> 1, reader.extended_telemetry)
}

// If the bits on a line are a good reply's but for one symbol, the motor's reply is a fault.
pub proof fn one_damaged_symbol_gives_a_fault(
  reader: Reader,
  motor: Size,
  samples: [u32],
  sent: Symbols,
) {
  require motor < reader.pins.by_motor.size, reply.passes_check(sent)

  spec pin = reader.pins.by_motor[motor]

  require reply.are_one_symbol_apart(sent, bits_on(reader, pin, samples))

  claim reader.read(samples)[motor] is :fault(_)

  only_a_checked_reply_counts(reader, motor, samples)
  reply.one_symbol_spoils_the_check(sent, bits_on(reader, pin, samples))
}

// The 20 bits that follow a line's start bit, when each run is rounded to whole bits.
spec fn bits_on(reader: Reader, pin: Pin, samples: [u32]) -> u32 {
  reply.received_in(line.progress(samples, pin, runs_of(reader), samples.size).digits >> 1)
}
