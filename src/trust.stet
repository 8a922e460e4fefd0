// Decides which of one motor's speeds to trust, since noise can forge one that passes its check.

import ./reply { PolePairs }

pub type Microseconds = Int where it >= 0
pub type Rpm = Int where 0 <= it <= 60_000_000  // A reply's shortest period is 1 µs.

pub type Jitter = Int where 0 <= it <= 1_000_000
pub type RateOfChange = Int where 0 <= it <= 1_000_000
pub type Hold = Int where 1 <= it <= 10_000_000
pub type ConfirmingCount = Int where 2 <= it <= 10

pub data MotorSettings {
  pole_pairs: PolePairs,
  jitter_rpm: Jitter,
  rate_rpm_per_ms: RateOfChange,
  hold_us: Hold,
  confirming_count: ConfirmingCount,  // This many speeds in a row confirm a jump.
}

pub data TimedSpeed { rpm: Rpm, at_us: Microseconds }

// Doubted speeds that came in a row, each of which agrees with the one before it.
data Run { size: Int, last: TimedSpeed } where 1 <= size < 10

pub type Trust {
  pub readonly settings: MotorSettings,
  pub readonly trusted: TimedSpeed? = none,  // This is kept however old it is.
  run: Run? = none,
}

pub fn Trust.new(settings: MotorSettings) -> Trust { Trust { settings } }

// Returns true if the speed is trusted, and false if it's doubted.
pub fn Trust.judge(edit self, speed: TimedSpeed) -> Bool {
  if not (@trusted is some(trusted) and agree(trusted, speed, @settings)) {
    size = if @run is some(run) and agree(run.last, speed, @settings) { run.size + 1 } else { 1 }
    if size < @settings.confirming_count {
      @run = Run { size, last: speed }
      return false
    }
  }

  @trusted = speed
  @run = none
  true
}

fn agree(a: TimedSpeed, b: TimedSpeed, settings: MotorSettings) -> Bool {
  apart_us = (a.at_us - b.at_us).abs()
  if apart_us > settings.hold_us { return false }

  // These are thousandths of an rpm, so that nothing is rounded.
  allowance = 1000 * settings.jitter_rpm + settings.rate_rpm_per_ms * apart_us
  1000 * (a.rpm - b.rpm).abs() <= allowance
}
