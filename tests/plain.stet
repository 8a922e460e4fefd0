// Slow and obvious versions, which handle one motor at a time and share no code with the package.
// The tests and the benchmark compare the package with them. lines.stet makes the replies to read.

import motor_pulses { ExtendedTelemetry, Fault, Link, PulseCode, Reply, Timing }

// Returns one motor's line at each tick, with true for high.
pub fn encode(frame: u32, code: PulseCode, timing: Timing) -> List<Bool> {
  idle = code.idle == :high
  var line = List<Bool>()
  for bit in reverse 0..code.frame_bits {
    pulse_ticks = if (frame >> bit) & 1 == 1 { timing.one_ticks } else { timing.zero_ticks }
    line.grow_by(pulse_ticks, not idle)
    line.grow_by(timing.bit_ticks - pulse_ticks, idle)
  }

  line.grow_by(timing.gap_ticks, idle)
  line
}

// Adds a link's checksum to a DShot frame's first 12 bits.
pub fn frame_for(payload: Int, link: Link) -> u32 {
  sum = (payload / 256) ^ (payload / 16 % 16) ^ (payload % 16)
  u32(16 * payload + if link == :one_way { sum } else { 15 - sum })
}

// A list's words are for the port, whose other pins have these levels, or for a set-and-clear
// register.
pub type Form = port_words(u32) | set_clear

// Returns the list that sends frames[m] to the motor on pins[m].
pub fn words_for(
  pins: [Int],
  frames: [u32],
  code: PulseCode,
  timing: Timing,
  form: Form,
) -> List<u32> {
  levels = if form is :port_words(given) { given } else { 0 }
  var words = List.filled(encode(0, code, timing).size, levels)
  for motor, pin in pins {
    line = encode(frames[motor], code, timing)
    match form {
      :port_words(_) => put_line(edit words, pin, line)
      :set_clear => put_set_clear_line(edit words, pin, line)
    }
  }

  words
}

pub fn line_at(words: [u32], pin: Int) -> List<Bool> { words.map(word => (word >> pin) & 1 == 1) }

pub const symbols = [
  "11001", "11011", "10010", "10011", "11101", "10101", "10110", "10111",
  "11010", "01001", "01010", "01011", "11110", "01101", "01110", "01111",
]

// Adds a checksum to a reply's 12 bits.
pub fn reply_word(payload: Int) -> Int {
  payload * 16 + (15 - ((payload / 256) ^ (payload / 16 % 16) ^ (payload % 16)))
}

pub fn put_line(edit words: [u32], pin: Int, line: [Bool]) {
  require line.size == words.size

  for t, is_high in line {
    if is_high { words[t] |= u32(1) << pin } else { words[t] &= ~(u32(1) << pin) }
  }
}

// Has each word set the pin if its line is high, and clear it if it's low.
fn put_set_clear_line(edit words: [u32], pin: Int, line: [Bool]) {
  require line.size == words.size, 0 <= pin < 16

  for t, is_high in line {
    words[t] |= u32(1) << if is_high { pin } else { pin + 16 }
  }
}

// What a reply holds, in a form that a test can write. A speed is in electrical rpm.
pub type Answer = rpm(Int) | sensor(Int, Int) | fault(Fault)

pub fn answer_of(reply: Reply) -> Answer {
  match reply {
    :speed(speed) => :rpm(speed.rpm(1))
    :sensor(sensor) => :sensor(Int(sensor.kind) + 1, sensor.value)
    :fault(fault) => :fault(fault)
  }
}

pub fn read_payload(payload: Int, telemetry: ExtendedTelemetry = :on) -> Answer {
  (exponent, mantissa) = (payload / 512, payload % 512)
  if telemetry == :on and exponent > 0 and mantissa < 256 { return :sensor(exponent, mantissa) }
  if mantissa == 0 { return :fault(:zero_period) }
  if payload == 0xfff { return :rpm(0) }
  period_us = mantissa * 2.pow(exponent)
  :rpm((60_000_000 + period_us / 2) / period_us)
}

// Reads one motor's line, which is sampled once in `divider` cycles of the clock.
pub fn read_line(
  line: [Bool],
  clock_hz: Int,
  divider: Int,
  bit_hz: Int,
  telemetry: ExtendedTelemetry = :on,
) -> Answer {
  var at = line.find(false) else return :fault(:silent)
  if at == 0 { return :fault(:not_idle) }

  var digits = ""
  while digits.size < 21 {
    start = at
    while at < line.size and line[at] == line[start] { at += 1 }
    bits = (2 * (at - start) * divider * bit_hz + clock_hz) / (2 * clock_hz)
    if bits > 0 { digits.add("1" + "0".repeat(min(bits - 1, 20))) }
    if digits.size >= 21 { break }
    if bits > 3 { return :fault(:garbled) }
    if at == line.size { return :fault(:cut_short) }
    if bits == 0 { return :fault(:garbled) }
  }

  var word = 0
  for first in 1..21 by 5 {
    word = word * 16 + (symbols.find(digits[first..first + 5]) else return :fault(:garbled))
  }

  if word == reply_word(word / 16) {
    read_payload(word / 16, telemetry)
  } else {
    :fault(:bad_checksum)
  }
}
