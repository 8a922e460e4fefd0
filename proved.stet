// The rules that have to hold, stated from a caller's side: what goes in, and what comes out.

import ./dshot
import ./motor_pulses {
  BitRate, Builder, Measurement, Microseconds, Nanoseconds, Pins, PolePairs, PulseCode, Reader,
  Reply, Speed, Timer, Timing, TrackedMotor, Tracker,
}
import ./src/checksum
import ./src/line
import ./src/pins { Pin }
import ./src/reader { runs_of }
import ./src/reply { ExtendedTelemetry, SensorKind, Symbols }
import ./src/sender { Times }
import ./src/tracker { readings_in, settings_of, speeds_in, time_of, updates_of }
import ./src/trust { TimedSpeed, are_in_agreement, ends_full_run }

// Each motor's pin carries a single-motor encoder's waveform, and each other pin keeps its level.
pub proof fn each_pin_has_its_waveform(
  numbers: [Int],
  timer: Timer,
  code: PulseCode,
  frames: [u32],
  levels: u32,
) {
  claim if Pins(numbers) returns pins
      and Builder(pins, timer, code) returns builder
      and builder.build(frames, levels) returns words {
    words.size == code.frame_bits * builder.timing.bit_ticks + builder.timing.gap_ticks
      and frames.size == numbers.size
      and (every motor, pin in numbers {
        every tick, word in words {
          has_bit(word, pin) == is_high(code, builder.timing, frames[motor], tick)
        }
      })
      and every pin in 0..32 {
        if not numbers.has(pin) {
          every word in words { has_bit(word, pin) == has_bit(levels, pin) }
        }
      }
  }
}

// Each set-and-clear word sets a motor's pin if a single-motor encoder's line is high, and clears
// it if that's low. It does neither to any other pin.
pub proof fn each_pin_is_set_or_cleared(
  numbers: [Int],
  timer: Timer,
  code: PulseCode,
  frames: [u32],
) {
  claim if Pins(numbers) returns pins
      and Builder(pins, timer, code) returns builder
      and builder.build_set_clear(frames) returns words {
    words.size == code.frame_bits * builder.timing.bit_ticks + builder.timing.gap_ticks
      and frames.size == numbers.size
      and (every motor, pin in numbers {
        pin < 16 and every tick, word in words {
          has_bit(word, pin) == is_high(code, builder.timing, frames[motor], tick)
            and has_bit(word, pin + 16) != is_high(code, builder.timing, frames[motor], tick)
        }
      })
      and every pin in 0..16 {
        if not numbers.has(pin) {
          every word in words { not has_bit(word, pin) and not has_bit(word, pin + 16) }
        }
      }
  }
}

// Whatever the port holds just before a set-and-clear word is written, it then holds the port word
// for that tick and those levels. So a valve is never switched back, and a motor's pin is right
// even if something else had changed it. No word leaves it to the register to choose between two
// bits.
pub proof fn a_register_gives_the_port_word(
  builder: Builder,
  frames: [u32],
  port: u32,
  tick: Size,
) {
  claim if builder.build_set_clear(frames) returns words and tick < words.size {
    (to_set, to_clear) = (words[tick] & 0xffff, words[tick] >> 16)
    to_set & to_clear == 0
      and builder.build(frames, levels: port) returns port_words
      and port_words.size == words.size
      and port_words[tick] == (port | to_set) & ~to_clear
  }

  if builder.build_set_clear(frames) returns words
      and tick < words.size
      and builder.build(frames, levels: port) returns port_words {
    prove every pin in builder.pins.by_motor {
      pin < 16
        and has_bit(words[tick], pin) == has_bit(port_words[tick], pin)
        and has_bit(words[tick], pin + 16) != has_bit(port_words[tick], pin)
    }

    one_write_gives_one_word(builder.pins.mask, words[tick], port, port_words[tick])
  }
}

proof fn one_write_gives_one_word(mask: u32, word: u32, port: u32, port_word: u32) {
  require (word | (word >> 16)) & 0xffff == mask, (port_word ^ port) & ~mask == 0
  require every pin in 0..16 {
    if has_bit(mask, pin) {
      has_bit(word, pin) == has_bit(port_word, pin)
        and has_bit(word, pin + 16) != has_bit(port_word, pin)
    }
  }

  claim port_word == (port | (word & 0xffff)) & ~(word >> 16)
}

// A frame is sent highest bit first. Each bit starts with a pulse, and then the line is idle.
spec fn is_high(code: PulseCode, timing: Timing, frame: u32, tick: Int) -> Bool {
  bit = code.frame_bits - 1 - tick / timing.bit_ticks
  pulse_ticks = if has_bit(frame, bit) { timing.one_ticks } else { timing.zero_ticks }
  if bit >= 0 and tick % timing.bit_ticks < pulse_ticks {
    code.idle == :low
  } else {
    code.idle == :high
  }
}

// A builder with a DShot code never sends a frame that fails its link's check, and sends any that
// pass it. That's so whatever lengths, tolerances and gap the code has been given.
pub proof fn a_dshot_builder_only_sends_its_links_frames(
  pins: Pins,
  timer: Timer,
  rate: dshot.Rate,
  link: dshot.Link,
  adjusted: PulseCode,
  frames: [u32],
  levels: u32,
) {
  spec code = PulseCode {
    ..dshot.pulse_code(rate, link),
    bit_ns: adjusted.bit_ns,
    zero_ns: adjusted.zero_ns,
    one_ns: adjusted.one_ns,
    bit_tolerance_ns: adjusted.bit_tolerance_ns,
    pulse_tolerance_ns: adjusted.pulse_tolerance_ns,
    gap_ns: adjusted.gap_ns,
  }

  spec are_good = frames.size == pins.by_motor.size
    and frames.all(frame => frame < 1 << 16 and checksum.passes_check(frame, link))

  claim if Builder(pins, timer, code) returns builder {
    (builder.build(frames, levels) succeeds) == are_good
      and (builder.build_set_clear(frames) succeeds)
        == (are_good and pins.by_motor.all(pin => pin < 16))
  }
}

// Between two DShot frames that are written back to back, the line idles for longer than a whole
// bit: any pulse has that much of its list after it, both in ticks and in time.
pub proof fn dshot_frames_never_run_together(
  pins: Pins,
  timer: Timer,
  rate: dshot.Rate,
  link: dshot.Link,
  frames: [u32],
  levels: u32,
  motor: Size,
  tick: Size,
) {
  require motor < pins.by_motor.size
  claim if Builder(pins, timer, dshot.pulse_code(rate, link)) returns builder
      and builder.build(frames, levels) returns words
      and tick < words.size
      and has_bit(words[tick], pins.by_motor[motor]) == (link == :one_way) {
    later_ticks = words.size - 1 - tick
    later_ticks > builder.timing.bit_ticks
      and later_ticks * builder.timing.divider * rate.bit_hz > timer.clock_hz
  }

  spec code = dshot.pulse_code(rate, link)
  if Builder(pins, timer, code) returns builder
      and builder.build(frames, levels) returns words
      and tick < words.size
      and has_bit(words[tick], pins.by_motor[motor]) == (link == :one_way) {
    spec chosen = builder.timing
    prove words.size == 16 * chosen.bit_ticks + chosen.gap_ticks
    prove tick / chosen.bit_ticks < 16 and tick % chosen.bit_ticks < chosen.one_ticks
    a_rest_and_a_gap_outlast_a_bit(timer, rate, link, chosen, words.size - 1 - tick)
  }
}

// The least that follows a frame's last pulse is the rest after a one, and then the gap.
proof fn a_rest_and_a_gap_outlast_a_bit(
  timer: Timer,
  rate: dshot.Rate,
  link: dshot.Link,
  chosen: Timing,
  ticks: Int,
) {
  require Timing.choose(timer, dshot.pulse_code(rate, link)) returns best and best == chosen
  require ticks >= chosen.bit_ticks - chosen.one_ticks + chosen.gap_ticks
  claim ticks > chosen.bit_ticks
  claim ticks * chosen.divider * rate.bit_hz > timer.clock_hz

  // The rest lasts at least a nanosecond, which makes up for the rounding of `bit_ns`.
  spec code = dshot.pulse_code(rate, link)
  prove code.gap_ns >= code.bit_ns and (code.bit_ns + 1) * rate.bit_hz > 1_000_000_000

  prove (chosen.bit_ticks - chosen.one_ticks) * chosen.divider * 1_000_000_000 >= timer.clock_hz

  prove ticks * chosen.divider * 1_000_000_000 >= (code.bit_ns + 1) * timer.clock_hz
}

// If a motor sends valid symbols, on a clock that's within 5% of `bit_hz`, and its edges are no
// more uneven than the reader was told, its reply is what they decode to. That's so whenever it
// starts, and whatever is on the other pins or follows it.
pub proof fn a_reply_is_read_as_it_was_sent(
  numbers: [Int],
  timer: Timer,
  bit_hz: BitRate,
  reader: Reader,
  samples: [u32],
  motor: Size,
  sent: Symbols,
  times: Times,
  telemetry: ExtendedTelemetry,
  unevenness_ns: Nanoseconds,
) {
  require Pins(numbers) returns pins
    and Reader(pins, timer, bit_hz, telemetry, unevenness_ns) returns made
    and identical(made, reader)
  require motor < numbers.size, 0 <= numbers[motor] < 32
  require reply.has_symbols(sent), sender.carries(samples, numbers[motor], sent, times)
  require sender.is_within_5_percent(times, timer.clock_hz, bit_hz * reader.divider)
  require sender.is_at_most_ns_late(times, unevenness_ns, timer.clock_hz, reader.divider)
  claim reader.read(samples)[motor] == reply.decode(sent, telemetry)

  spec runs = runs_of(reader)
  sender.drift_and_delays_are_rounded_away(
    times, runs, timer.clock_hz, reader.divider, bit_hz, unevenness_ns,
  )
  sender.a_carried_reply_is_read(
    samples,
    numbers[motor],
    sent,
    times,
    runs,
    reader.extended_telemetry,
  )
}

// README.md's first reader is told of no unevenness, but its divider happens to leave room for
// some.
pub proof fn the_first_examples_reader_bears_194_ns(
  pins: Pins,
  reader: Reader,
  samples: [u32],
  motor: Size,
  sent: Symbols,
  times: Times,
  telemetry: ExtendedTelemetry,
) {
  spec timer = Timer { clock_hz: 168_000_000, max_divider: 65_536 }

  require Reader(pins, timer, 750_000, telemetry) returns made and identical(made, reader)
  require motor < pins.by_motor.size
  require reply.has_symbols(sent), sender.carries(samples, pins.by_motor[motor], sent, times)
  require sender.is_within_5_percent(times, timer.clock_hz, 750_000 * reader.divider)
  require sender.is_at_most_ns_late(times, 194, timer.clock_hz, reader.divider)

  claim reader.read(samples)[motor] == reply.decode(sent, telemetry)

  sender.a_carried_reply_is_read(
    samples,
    pins.by_motor[motor],
    sent,
    times,
    runs_of(reader),
    telemetry,
  )
}

// So a good reply gives the speed that its motor sent, to the nearest rpm.
pub proof fn a_good_reply_gives_its_speed(
  sent: Symbols,
  telemetry: ExtendedTelemetry,
  pole_pairs: PolePairs,
) {
  require reply.passes_check(sent), reply.holds_speed(sent, telemetry)

  claim reply.has_symbols(sent)
  claim reply.decode(sent, telemetry) is :speed(speed)
    and speed.rpm(pole_pairs) == reply.rpm_at(reply.period_in(sent), pole_pairs)
}

// With extended telemetry off, every good reply gives the speed that its motor sent, however it
// split the period. Only a period of 0 is a fault.
pub proof fn without_telemetry_every_good_reply_is_a_speed(
  numbers: [Int],
  timer: Timer,
  bit_hz: BitRate,
  reader: Reader,
  samples: [u32],
  motor: Size,
  sent: Symbols,
  times: Times,
  pole_pairs: PolePairs,
  unevenness_ns: Nanoseconds,
) {
  require Pins(numbers) returns pins
    and Reader(pins, timer, bit_hz, :off, unevenness_ns) returns made
    and identical(made, reader)
  require motor < numbers.size, 0 <= numbers[motor] < 32
  require reply.passes_check(sent), sender.carries(samples, numbers[motor], sent, times)
  require sender.is_within_5_percent(times, timer.clock_hz, bit_hz * reader.divider)
  require sender.is_at_most_ns_late(times, unevenness_ns, timer.clock_hz, reader.divider)
  claim if reply.mantissa_of(sent) == 0 {
    reader.read(samples)[motor] == :fault(:zero_period)
  } else {
    reader.read(samples)[motor] is :speed(speed)
      and reply.period_of(speed) == reply.period_in(sent)
      and speed.rpm(pole_pairs) == reply.rpm_at(reply.period_in(sent), pole_pairs)
  }

  spec runs = runs_of(reader)
  sender.drift_and_delays_are_rounded_away(
    times, runs, timer.clock_hz, reader.divider, bit_hz, unevenness_ns,
  )
  sender.a_carried_reply_is_read(
    samples,
    numbers[motor],
    sent,
    times,
    runs,
    reader.extended_telemetry,
  )
}

// Whatever the samples are, a reader with extended telemetry off gives no sensor's reading. Where
// one with it on doesn't either, the two give the same speed or the same fault.
pub proof fn the_setting_only_changes_sensors(
  pins: Pins,
  timer: Timer,
  bit_hz: BitRate,
  samples: [u32],
  motor: Size,
) {
  require motor < pins.by_motor.size
  claim if Reader(pins, timer, bit_hz, extended_telemetry: :off) returns off {
    off.read(samples)[motor] is not :sensor(_)
      and Reader(pins, timer, bit_hz, extended_telemetry: :on) returns on
      and (on.read(samples)[motor] is :sensor(_)
        or on.read(samples)[motor] == off.read(samples)[motor])
  }

  if Reader(pins, timer, bit_hz, :off) returns off and Reader(pins, timer, bit_hz, :on) returns on {
    prove on.divider == off.divider
    prove runs_of(on) == runs_of(off)
    spec heard = line.progress(samples, pins.by_motor[motor], runs_of(off), samples.size)
    reply.only_sensors_depend_on_telemetry(heard.digits >> 1)
  }
}

// Two speeds with the same period are equal, however each was sent.
pub proof fn speeds_are_equal_when_their_periods_are(a: Speed, b: Speed) {
  claim (a == b) == (reply.period_of(a) == reply.period_of(b))
}

// A motor's reply doesn't depend on the other pins.
pub proof fn other_pins_change_nothing(reader: Reader, motor: Size, a: [u32], b: [u32]) {
  require motor < reader.pins.by_motor.size, a.size == b.size

  spec pin = reader.pins.by_motor[motor]

  require every t, sample in a { has_bit(sample, pin) == has_bit(b[t], pin) }

  claim reader.read(a)[motor] == reader.read(b)[motor]
}

// Whatever the samples are, anything but a fault means that the motor's line started idle and then
// had a whole reply, whose bits pass the check.
pub proof fn only_a_checked_reply_counts(reader: Reader, motor: Size, samples: [u32]) {
  require motor < reader.pins.by_motor.size

  spec pin = reader.pins.by_motor[motor]
  spec heard = line.progress(samples, pin, runs_of(reader), samples.size)
  claim if reader.read(samples)[motor] is not :fault(_) {
    line.is_high(samples, pin, 0)
      and heard.count == 21
      and not heard.is_garbled
      and reply.passes_check(bits_on(reader, pin, samples))
  }

  reply.digits_are_decoded(heard.digits >> 1, reader.extended_telemetry)
}

// If the bits on a line are a good reply's but for one symbol, the motor's reply is a fault.
pub proof fn one_damaged_symbol_gives_a_fault(
  reader: Reader,
  motor: Size,
  samples: [u32],
  sent: Symbols,
) {
  require motor < reader.pins.by_motor.size, reply.passes_check(sent)

  spec pin = reader.pins.by_motor[motor]

  require reply.are_one_symbol_apart(sent, bits_on(reader, pin, samples))

  claim reader.read(samples)[motor] is :fault(_)

  only_a_checked_reply_counts(reader, motor, samples)
  reply.one_symbol_spoils_the_check(sent, bits_on(reader, pin, samples))
}

// The 20 bits that follow a line's start bit, when each run is rounded to whole bits.
spec fn bits_on(reader: Reader, pin: Pin, samples: [u32]) -> u32 {
  reply.received_in(line.progress(samples, pin, runs_of(reader), samples.size).digits >> 1)
}

// Any rpm that a tracker gives came from that motor's own reply, exactly as long ago as it says,
// and never longer ago than the hold. `Tracker.update` claims that each motor's updates are its
// own.
pub proof fn a_tracked_speed_was_sent(motor: TrackedMotor) {
  spec settings = settings_of(motor)
  claim if motor.speed() is :trusted(given) {
    given.age_us <= settings.hold_us and any update in updates_of(motor) {
      update.at_us == time_of(motor) - given.age_us
        and update.reply is :speed(speed)
        and given.rpm == reply.rpm_at(reply.period_of(speed), settings.pole_pairs)
    }
  }
}

// After an update, a motor's rpm is the one that it had before, or agrees with that one, or ends a
// full run. So a stray speed is never trusted, even if the motor was unknown or lost.
pub proof fn one_stray_speed_is_never_trusted(
  before: Tracker,
  replies: [Reply],
  now_us: Microseconds,
  number: Size,
) {
  require number < before.motors.size

  spec settings = settings_of(before.motors[number])
  claim if updated(before, replies, now_us) returns after
      and after.motors[number].speed() is :trusted(given) {
    (given.age_us == 0
        and ends_full_run(speeds_in(updates_of(after.motors[number]), settings), settings))
      or (before.motors[number].speed() is :trusted(earlier) and {
        was = TimedSpeed {
          rpm: earlier.rpm,
          at_us: time_of(before.motors[number]) - earlier.age_us,
        }

        now = TimedSpeed { rpm: given.rpm, at_us: now_us - given.age_us }
        now == was or (given.age_us == 0 and are_in_agreement(was, now, settings))
      })
  }
}

// A stall is never missed. If a motor's last few speeds were all 0 rpm, as many as confirm a jump
// and all within the hold, then it's at 0 rpm, whatever came before them or between them.
pub proof fn a_stall_is_noticed(motor: TrackedMotor) {
  spec settings = settings_of(motor)
  spec speeds = speeds_in(updates_of(motor), settings)

  require speeds.size >= settings.confirming_count
  require every i in speeds.size - settings.confirming_count..speeds.size {
    speeds[i].rpm == 0 and time_of(motor) - speeds[i].at_us <= settings.hold_us
  }

  claim motor.speed() is :trusted(given) and given.rpm == 0
}

// No sensor's answer rests on a reading that's older than its motor's limit.
pub proof fn no_answer_rests_on_an_old_reading(motor: TrackedMotor) {
  claim rests_on_fresh_readings(motor.temperature_c(), motor, :temperature, unit: 1)
  claim rests_on_fresh_readings(motor.voltage_mv(), motor, :voltage, unit: 250)
  claim rests_on_fresh_readings(motor.current_a(), motor, :current, unit: 1)
}

// True if there's no answer, or if the motor's last three readings of this kind are all within its
// limit, and the answer is one of them that's neither above both the others nor below both.
spec fn rests_on_fresh_readings(
  answer: Measurement?,
  motor: TrackedMotor,
  kind: SensorKind,
  unit: Int,
) -> Bool {
  given = answer else return true
  readings = readings_in(updates_of(motor), kind)
  if readings.size < 3 { return false }

  three = [readings[readings.size - 3], readings[readings.size - 2], readings[readings.size - 1]]
  limit_us = settings_of(motor).reading_limit_us
  given.age_us <= limit_us
    and three.all(reading => time_of(motor) - reading.at_us <= limit_us)
    and three.count(reading => unit * reading.raw <= given.value) >= 2
    and three.count(reading => unit * reading.raw >= given.value) >= 2
}

fn updated(before: Tracker, replies: [Reply], now_us: Microseconds) -> Tracker {
  var after = copy before
  after.update(replies, now_us)
  after
}
