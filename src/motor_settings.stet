// A tracker's unit of time, and its settings for one motor's speeds and sensors' readings.

import ./reply { PolePairs }

pub type Microseconds = Int where it >= 0

pub type Jitter = Int where 0 <= it <= 1_000_000
pub type RateOfChange = Int where 0 <= it <= 1_000_000
pub type Hold = Int where 1 <= it <= 10_000_000
pub type ConfirmingCount = Int where 2 <= it <= 10
pub type ReadingLimit = Int where 1 <= it <= 3_600_000_000

pub data MotorSettings {
  pole_pairs: PolePairs,
  jitter_rpm: Jitter,
  rate_rpm_per_ms: RateOfChange,
  hold_us: Hold,
  confirming_count: ConfirmingCount,           // This many speeds in a row confirm a jump.
  reading_limit_us: ReadingLimit = 5_000_000,  // A sensor's reading expires once it's older.
}
