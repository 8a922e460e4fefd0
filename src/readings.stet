// Keeps a sensor's last three readings, so that one which noise has forged is outvoted.

import ./trust { Microseconds }

// The median of a sensor's last three readings, and the age of the oldest of them.
pub data Measurement { value: Int, age_us: Microseconds }

pub data Reading { raw: u8, at_us: Microseconds }

pub type RecentReadings {
  oldest: Reading? = none,
  middle: Reading? = none,
  newest: Reading? = none,
  pub readonly all: ProofOnly<List<Reading>> = proof_only([]),
}
  claim @oldest == @all.get(@all.size - 3)
  claim @middle == @all.get(@all.size - 2)
  claim @newest == @all.get(@all.size - 1)

pub fn RecentReadings.new() -> RecentReadings { RecentReadings {} }

pub fn RecentReadings.record(edit self, reading: Reading) {
  claim @all == old @all + [reading]

  @all = proof_only(@all + [reading])
  @oldest = @middle
  @middle = @newest
  @newest = reading
}

// Returns none until there are three readings. `unit` is what 1 in a raw byte stands for.
pub fn RecentReadings.measure(self, now_us: Microseconds, unit: u8) -> Measurement? {
  proved require every reading in @all { reading.at_us <= now_us }
  claim is_median(result, @all, now_us, unit)

  (a, b, c) = (try @oldest, try @middle, try @newest)
  median = max(min(a.raw, b.raw), min(max(a.raw, b.raw), c.raw))
  Measurement { value: Int(median) * unit, age_us: now_us - a.at_us }
}

// True if the answer is the middle one of the last three readings, in that unit and with the oldest
// one's age, or is none because there aren't three.
pub spec fn is_median(answer: Measurement?, readings: [Reading], now_us: Int, unit: Int) -> Bool {
  measurement = answer else return readings.size < 3
  if readings.size < 3 { return false }

  (a, b, c) =
    (readings[readings.size - 3], readings[readings.size - 2], readings[readings.size - 1])
  lowest = min(a.raw, min(b.raw, c.raw))
  highest = max(a.raw, max(b.raw, c.raw))
  measurement.value == unit * (Int(a.raw) + b.raw + c.raw - lowest - highest)
    and measurement.age_us == now_us - a.at_us
}
