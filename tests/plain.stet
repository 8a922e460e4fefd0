// Slow and obvious versions, which handle one motor at a time and share no code with the package.
// The tests and the benchmark compare the package with them.

import motor_pulses { PulseCode, Timing }

// Returns one motor's line at each tick, with true for high.
pub fn encode(frame: u32, code: PulseCode, timing: Timing) -> List<Bool> {
  idle = code.idle == :high
  var line = List<Bool>()
  for bit in reverse 0..code.frame_bits {
    pulse_ticks = if (frame >> bit) & 1 == 1 { timing.one_ticks } else { timing.zero_ticks }
    line.grow_by(pulse_ticks, not idle)
    line.grow_by(timing.bit_ticks - pulse_ticks, idle)
  }

  line.grow_by(timing.gap_ticks, idle)
  line
}

pub fn line_at(words: [u32], pin: Int) -> List<Bool> { words.map(word => (word >> pin) & 1 == 1) }
