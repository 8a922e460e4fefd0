// Keeps a sensor's last three readings, so that one which noise has forged is outvoted.

import ./motor_settings { Microseconds, ReadingLimit }

// The median of a sensor's last three readings, and the age of the oldest of them.
pub data Measurement { value: Int, age_us: Microseconds }

pub data Reading { raw: u8, at_us: Microseconds }

pub type RecentReadings {
  oldest: Reading? = none,
  middle: Reading? = none,
  newest: Reading? = none,
  pub readonly all: ProofOnly<List<Reading>> = proof_only([]),
}
  claim @oldest == @all.get(@all.size - 3)
  claim @middle == @all.get(@all.size - 2)
  claim @newest == @all.get(@all.size - 1)
  claim every i in 1..@all.size { @all[i - 1].at_us <= @all[i].at_us }

pub fn RecentReadings.new() -> RecentReadings { RecentReadings {} }

pub fn RecentReadings.record(edit self, reading: Reading) {
  proved require every earlier in @all { earlier.at_us <= reading.at_us }
  claim @all == old @all + [reading]

  @all = proof_only(@all + [reading])
  @oldest = @middle
  @middle = @newest
  @newest = reading
}

// Returns none unless there are three readings within the limit. `unit` is what 1 in a raw byte
// stands for.
pub fn RecentReadings.measure(
  self,
  now_us: Microseconds,
  limit_us: ReadingLimit,
  unit: u8,
) -> Measurement? {
  proved require every reading in @all { reading.at_us <= now_us }
  claim is_median(result, @all, now_us, limit_us, unit)

  (a, b, c) = (try @oldest, try @middle, try @newest)
  age_us = now_us - a.at_us
  if age_us > limit_us { return none }
  median = max(min(a.raw, b.raw), min(max(a.raw, b.raw), c.raw))
  Measurement { value: Int(median) * unit, age_us }
}

// True if the answer is the middle one of the last three readings, in that unit and with the oldest
// one's age, or is none because there aren't three or one of them is older than the limit.
pub spec fn is_median(
  answer: Measurement?,
  readings: [Reading],
  now_us: Int,
  limit_us: Int,
  unit: Int,
) -> Bool {
  if readings.size < 3 { return answer is none }

  (a, b, c) =
    (readings[readings.size - 3], readings[readings.size - 2], readings[readings.size - 1])
  if now_us - min(a.at_us, min(b.at_us, c.at_us)) > limit_us { return answer is none }

  measurement = answer else return false
  lowest = min(a.raw, min(b.raw, c.raw))
  highest = max(a.raw, max(b.raw, c.raw))
  measurement.value == unit * (Int(a.raw) + b.raw + c.raw - lowest - highest)
    and measurement.age_us == now_us - a.at_us
}
