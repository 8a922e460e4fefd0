// Keeps a sensor's last three readings, so that one which noise has forged is outvoted.

import ./trust { Microseconds }

// The median of a sensor's last three readings, and the age of the oldest of them.
pub data Measurement { value: Int, age_us: Microseconds }

pub data Reading { raw: u8, at_us: Microseconds }

pub type RecentReadings {
  oldest: Reading? = none,
  middle: Reading? = none,
  newest: Reading? = none,
}

pub fn RecentReadings.new() -> RecentReadings { RecentReadings {} }

pub fn RecentReadings.record(edit self, reading: Reading) {
  @oldest = @middle
  @middle = @newest
  @newest = reading
}

// Returns none until there are three readings. `unit` is what 1 in a raw byte stands for.
pub fn RecentReadings.measure(self, now_us: Microseconds, unit: u8) -> Measurement? {
  (a, b, c) = (try @oldest, try @middle, try @newest)
  median = max(min(a.raw, b.raw), min(max(a.raw, b.raw), c.raw))
  Measurement { value: Int(median) * unit, age_us: now_us - a.at_us }
}
