// What's proved of the lists that a builder gives. The steps that these proofs need are in
// building_lemmas.stet.

part of proved

// Each motor's pin carries a single-motor encoder's waveform, and each other pin keeps its level.
pub proof fn each_pin_has_its_waveform(
  numbers: [Int],
  timer: Timer,
  code: PulseCode,
  frames: [u32],
  levels: u32,
) {
  claim if Pins(numbers) returns pins
      and Builder(pins, timer, code) returns builder
      and builder.build(frames, levels) returns words {
    words.size == code.frame_bits * builder.timing.bit_ticks + builder.timing.gap_ticks
      and frames.size == numbers.size
      and (every motor, pin in numbers {
        every tick, word in words {
          has_bit(word, pin) == is_high(code, builder.timing, frames[motor], tick)
        }
      })
      and every pin in 0..32 {
        if not numbers.has(pin) {
          every word in words { has_bit(word, pin) == has_bit(levels, pin) }
        }
      }
  }
}

// Each set-and-clear word sets a motor's pin if a single-motor encoder's line is high, and clears
// it if that's low. It does neither to any other pin.
pub proof fn each_pin_is_set_or_cleared(
  numbers: [Int],
  timer: Timer,
  code: PulseCode,
  frames: [u32],
) {
  claim if Pins(numbers) returns pins
      and Builder(pins, timer, code) returns builder
      and builder.build_set_clear(frames) returns words {
    words.size == code.frame_bits * builder.timing.bit_ticks + builder.timing.gap_ticks
      and frames.size == numbers.size
      and (every motor, pin in numbers {
        pin < 16 and every tick, word in words {
          has_bit(word, pin) == is_high(code, builder.timing, frames[motor], tick)
            and has_bit(word, pin + 16) != is_high(code, builder.timing, frames[motor], tick)
        }
      })
      and every pin in 0..16 {
        if not numbers.has(pin) {
          every word in words { not has_bit(word, pin) and not has_bit(word, pin + 16) }
        }
      }
  }
}

// A frame is sent highest bit first. Each bit starts with a pulse, and then the line is idle.
spec fn is_high(code: PulseCode, timing: Timing, frame: u32, tick: Int) -> Bool {
  bit = code.frame_bits - 1 - tick / timing.bit_ticks
  pulse_ticks = if has_bit(frame, bit) { timing.one_ticks } else { timing.zero_ticks }
  if bit >= 0 and tick % timing.bit_ticks < pulse_ticks {
    code.idle == :low
  } else {
    code.idle == :high
  }
}

// Whatever the port holds just before a set-and-clear word is written, it then holds the port word
// for that tick and those levels. So a valve is never switched back, and a motor's pin is right
// even if something else had changed it. No word leaves it to the register to choose between two
// bits.
pub proof fn a_register_gives_the_port_word(
  builder: Builder,
  frames: [u32],
  port: u32,
  tick: Size,
) {
  claim if builder.build_set_clear(frames) returns words and tick < words.size {
    (to_set, to_clear) = (words[tick] & 0xffff, words[tick] >> 16)
    to_set & to_clear == 0
      and builder.build(frames, levels: port) returns port_words
      and port_words.size == words.size
      and port_words[tick] == (port | to_set) & ~to_clear
  }

  if builder.build_set_clear(frames) returns words
      and tick < words.size
      and builder.build(frames, levels: port) returns port_words {
    prove every pin in builder.pins.by_motor {
      pin < 16
        and has_bit(words[tick], pin) == has_bit(port_words[tick], pin)
        and has_bit(words[tick], pin + 16) != has_bit(port_words[tick], pin)
    }

    one_write_gives_one_word(builder.pins.mask, words[tick], port, port_words[tick])
  }
}

// A builder with a DShot code never sends a frame that fails its link's check, and sends any that
// pass it. That's so whatever lengths, tolerances and gap the code has been given.
pub proof fn a_dshot_builder_only_sends_its_links_frames(
  pins: Pins,
  timer: Timer,
  rate: dshot.Rate,
  link: dshot.Link,
  adjusted: PulseCode,
  frames: [u32],
  levels: u32,
) {
  spec code = PulseCode {
    ..dshot.pulse_code(rate, link),
    bit_ns: adjusted.bit_ns,
    zero_ns: adjusted.zero_ns,
    one_ns: adjusted.one_ns,
    bit_tolerance_ns: adjusted.bit_tolerance_ns,
    pulse_tolerance_ns: adjusted.pulse_tolerance_ns,
    gap_ns: adjusted.gap_ns,
  }

  spec are_good = frames.size == pins.by_motor.size
    and frames.all(frame => frame < 1 << 16 and checksum.passes_link_check(frame, link))

  claim if Builder(pins, timer, code) returns builder {
    (builder.build(frames, levels) succeeds) == are_good
      and (builder.build_set_clear(frames) succeeds)
        == (are_good and pins.by_motor.all(pin => pin < 16))
  }
}

// Between two DShot frames that are written back to back, the line idles for longer than a whole
// bit: any pulse has that much of its list after it, both in ticks and in time.
pub proof fn dshot_frames_never_run_together(
  pins: Pins,
  timer: Timer,
  rate: dshot.Rate,
  link: dshot.Link,
  frames: [u32],
  levels: u32,
  motor: Size,
  tick: Size,
) {
  require motor < pins.by_motor.size
  claim if Builder(pins, timer, dshot.pulse_code(rate, link)) returns builder
      and builder.build(frames, levels) returns words
      and tick < words.size
      and has_bit(words[tick], pins.by_motor[motor]) == (link == :one_way) {
    later_ticks = words.size - 1 - tick
    later_ticks > builder.timing.bit_ticks
      and later_ticks * builder.timing.divider * rate.bit_hz > timer.clock_hz
  }

  spec code = dshot.pulse_code(rate, link)
  if Builder(pins, timer, code) returns builder
      and builder.build(frames, levels) returns words
      and tick < words.size
      and has_bit(words[tick], pins.by_motor[motor]) == (link == :one_way) {
    spec chosen = builder.timing
    prove words.size == 16 * chosen.bit_ticks + chosen.gap_ticks
    prove tick / chosen.bit_ticks < 16 and tick % chosen.bit_ticks < chosen.one_ticks
    a_rest_and_a_gap_outlast_a_bit(timer, rate, link, chosen, words.size - 1 - tick)
  }
}
