// Steps for the proofs in building.stet. They promise a caller nothing more.

part of proved

proof fn one_write_gives_one_word(mask: u32, word: u32, port: u32, port_word: u32) {
  require (word | (word >> 16)) & 0xffff == mask, (port_word ^ port) & ~mask == 0
  require every pin in 0..16 {
    if has_bit(mask, pin) {
      has_bit(word, pin) == has_bit(port_word, pin)
        and has_bit(word, pin + 16) != has_bit(port_word, pin)
    }
  }

  claim port_word == (port | (word & 0xffff)) & ~(word >> 16)
}

// The least that follows a frame's last pulse is the rest after a one, and then the gap.
proof fn a_rest_and_a_gap_outlast_a_bit(
  timer: Timer,
  rate: dshot.Rate,
  link: dshot.Link,
  chosen: Timing,
  ticks: Int,
) {
  require Timing.choose(timer, dshot.pulse_code(rate, link)) returns best and best == chosen
  require ticks >= chosen.bit_ticks - chosen.one_ticks + chosen.gap_ticks
  claim ticks > chosen.bit_ticks
  claim ticks * chosen.divider * rate.bit_hz > timer.clock_hz

  // The rest lasts at least a nanosecond, which makes up for the rounding of `bit_ns`.
  spec code = dshot.pulse_code(rate, link)
  prove code.gap_ns >= code.bit_ns and (code.bit_ns + 1) * rate.bit_hz > 1_000_000_000

  prove (chosen.bit_ticks - chosen.one_ticks) * chosen.divider * 1_000_000_000 >= timer.clock_hz

  prove ticks * chosen.divider * 1_000_000_000 >= (code.bit_ns + 1) * timer.clock_hz
}
