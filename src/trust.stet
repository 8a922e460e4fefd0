// Decides which of one motor's speeds to trust, since noise can forge one that passes its check.

import ./motor_settings { Microseconds, MotorSettings }

pub type Rpm = Int where 0 <= it <= 60_000_000  // A reply's shortest period is 1 µs.

pub data TimedSpeed { rpm: Rpm, at_us: Microseconds }

// Doubted speeds that came in a row, each of which agrees with the one before it.
data Run { size: Int, last: TimedSpeed } where 1 <= size < 10

pub type Trust {
  pub readonly settings: MotorSettings,
  pub readonly trusted: TimedSpeed? = none,  // This is kept however old it is.
  run: Run? = none,
  pub readonly speeds: ProofOnly<List<TimedSpeed>> = proof_only([]),
}
  claim @trusted == last_trusted(@speeds, @settings)
  claim if @run is some(run) {
    @speeds.last() == run.last and run.size == streak(@speeds, @settings)
  } else {
    @speeds.last() == @trusted
  }

pub fn Trust.new(settings: MotorSettings) -> Trust { Trust { settings } }

// Returns true if the speed is trusted, and false if it's doubted.
pub fn Trust.judge(edit self, speed: TimedSpeed) -> Bool {
  claim @speeds == old @speeds + [speed] and @settings == old @settings
  claim if result { @trusted == speed } else { @trusted == old @trusted }

  @speeds = proof_only(@speeds + [speed])
  if not (@trusted is some(trusted) and agree(trusted, speed, @settings)) {
    size = if @run is some(run) and agree(run.last, speed, @settings) { run.size + 1 } else { 1 }
    if size < @settings.confirming_count {
      @run = Run { size, last: speed }
      return false
    }
  }

  @trusted = speed
  @run = none
  true
}

fn agree(a: TimedSpeed, b: TimedSpeed, settings: MotorSettings) -> Bool {
  claim result == are_in_agreement(a, b, settings)

  apart_us = (a.at_us - b.at_us).abs()
  if apart_us > settings.hold_us { return false }

  // These are thousandths of an rpm, so that nothing is rounded.
  allowance = 1000 * settings.jitter_rpm + settings.rate_rpm_per_ms * apart_us
  1000 * (a.rpm - b.rpm).abs() <= allowance
}

// Rounding the allowance down loses nothing, since it's compared with whole rpm.
pub spec fn are_in_agreement(a: TimedSpeed, b: TimedSpeed, settings: MotorSettings) -> Bool {
  apart_us = max(a.at_us, b.at_us) - min(a.at_us, b.at_us)
  allowance = settings.jitter_rpm + settings.rate_rpm_per_ms * apart_us / 1000
  apart_us <= settings.hold_us and -allowance <= a.rpm - b.rpm <= allowance
}

// True if each of the last `confirming_count` speeds agrees with the one before it among them.
pub spec fn ends_full_run(speeds: [TimedSpeed], settings: MotorSettings) -> Bool {
  first = speeds.size - settings.confirming_count
  first >= 0
    and every i in first + 1..speeds.size { are_in_agreement(speeds[i - 1], speeds[i], settings) }
}

// The latest of a motor's speeds that agreed with the one trusted before it, or ended a full run.
// A run's speeds needn't be doubted here, since after one that isn't, the rest are trusted anyway.
pub spec fn last_trusted(speeds: [TimedSpeed], settings: MotorSettings) -> TimedSpeed? {
  claim if result is some(trusted) { speeds.has(trusted) }

  speed = try speeds.last()
  before = last_trusted(speeds[..speeds.size - 1], settings)
  agrees = before is some(trusted) and are_in_agreement(trusted, speed, settings)
  if agrees or ends_full_run(speeds, settings) { speed } else { before }
}

// How many of the latest speeds agree in a row.
spec fn streak(speeds: [TimedSpeed], settings: MotorSettings) -> Int {
  claim min(1, speeds.size) <= result <= speeds.size
  claim (result >= settings.confirming_count) == ends_full_run(speeds, settings)
  claim every i in speeds.size - result + 1..speeds.size {
    are_in_agreement(speeds[i - 1], speeds[i], settings)
  }

  claim if result < speeds.size {
    not are_in_agreement(speeds[speeds.size - result - 1], speeds[speeds.size - result], settings)
  }

  last = speeds.size - 1
  if last < 1 { return speeds.size }
  if are_in_agreement(speeds[last - 1], speeds[last], settings) {
    streak(speeds[..last], settings) + 1
  } else {
    1
  }
}
