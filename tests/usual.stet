// README.md's timer, rate and suggested settings, which most tests and benchmarks use.

import motor_pulses { MotorSettings, Reader, Timer }
import ./lines

pub const timer = Timer { clock_hz: 168_000_000, max_divider: 65_536 }
pub const bit_hz = 750_000  // This is the rate of DShot600's replies.

pub const settings = MotorSettings {
  pole_pairs: 7,
  jitter_rpm: 100,
  rate_rpm_per_ms: 200,
  hold_us: 5000,
  confirming_count: 3,
}

// The samples in a bit, for a reader on this clock and at this rate.
pub fn bit_length(reader: Reader) -> F64 { lines.bit_length_for(reader, timer, bit_hz) }
