// Makes the samples that motors' replies would give, for the tests and the benchmarks.
//
// A payload is a reply's 12 bits before its checksum. A line is one motor's level at each sample,
// with true for high, and a capture has all of the lines in port words.

import motor_pulses { Pins, Reader, Reply, Timer }
import ./plain

pub type Edges = rising | falling

// One motor's reply, and how it reaches its pin. Times are in samples.
pub data Sent {
  payload: Int,
  start: F64 = 5.0,
  bit_length: F64 = 3.0,
  checksum_error: Int = 0,  // These bits of the checksum are flipped.
  late_edges: Edges = :rising,
  delay: F64 = 0.0,  // All of those edges are this late.
}

pub fn payload_of(mantissa: Int, exponent: Int) -> Int { 512 * exponent + mantissa }

// Gives a period the smallest exponent. Its low bits may be lost.
pub fn payload_for(period_us: Int) -> Int {
  var exponent = 0
  while period_us >> exponent >= 512 { exponent += 1 }
  payload_of(period_us >> exponent, exponent)
}

// The samples in a bit, for a reader that was made with this timer and rate.
pub fn bit_length_for(reader: Reader, timer: Timer, bit_hz: Int) -> F64 {
  F64(timer.clock_hz) / F64(reader.divider * bit_hz)
}

// Returns the line's level in each of a reply's 21 bits.
pub fn levels_of(payload: Int, checksum_error: Int = 0) -> List<Bool> {
  word = plain.reply_word(payload) ^ checksum_error
  var levels: List<Bool> = [false], is_high = false
  for place in reverse 0..4 {
    for digit in plain.symbols[(word >> (4 * place)) & 15].bytes {
      if digit == '1' { is_high = not is_high }
      levels.push(is_high)
    }
  }

  levels
}

// Returns a line that's idle, but for these levels from `start` on.
pub fn sample(levels: [Bool], start: F64, bit_length: F64, size: Size) -> List<Bool> {
  List.filled_by(size, t => {
    bit = ((F64(t) - start) / bit_length).floor().to_int() else panic("bit_length isn't 0")
    levels.get(bit) else true
  })
}

pub fn Sent.line(self, size: Size) -> List<Bool> {
  levels = levels_of(@payload, @checksum_error)
  on_time = sample(levels, @start, @bit_length, size)
  if @delay == 0.0 { return on_time }

  delayed = sample(levels, @start + @delay, @bit_length, size)
  List.filled_by(size, t => match @late_edges {
    :rising => on_time[t] and delayed[t]
    :falling => on_time[t] or delayed[t]
  })
}

// Returns a reply at three samples a bit, but each low and each high run has that many extra ones.
pub fn skewed_line(payload: Int, start: Size, low: Int, high: Int, size: Size) -> List<Bool> {
  var line = List.filled(start, true)
  for run in levels_of(payload).chunks_by(level => level) {
    line.grow_by(3 * run.size + if run[0] { high } else { low }, run[0])
  }

  line.grow_to(size, true)
  line.truncate(size)
  line
}

// Gives each motor's pin its line, and leaves the other pins as they are.
pub fn put_all(edit samples: [u32], pins: Pins, by_motor: [List<Bool>]) {
  require by_motor.size == pins.motor_count()

  for motor, pin in pins.by_motor { plain.put_line(edit samples, pin, by_motor[motor]) }
}

// Has motor m send sent[m], on a port whose other pins are low.
pub fn capture(pins: Pins, sent: [Sent], size: Size) -> List<u32> {
  var samples = List.filled(size, u32(0))
  put_all(edit samples, pins, sent.map(one => one.line(size)))
  samples
}

pub fn on_pin(pin: Int, line: [Bool]) -> List<u32> { line.map(is_high => u32(Int(is_high)) << pin) }

pub fn first_pins(motor_count: Size) -> Pins { Pins(List.filled_by(motor_count, pin => pin)) }

// Only a reader can make a speed, so this has one read these, at three samples a bit.
pub fn read_back(sent: [Sent]) -> List<Reply> {
  pins = first_pins(sent.size)
  Reader(pins, Timer { clock_hz: 3000 }, bit_hz: 1000).read(capture(pins, sent, 80))
}
