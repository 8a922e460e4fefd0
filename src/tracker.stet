// Follows each motor from turn to turn, so that a controller needn't steer by single replies.

import ./health { Health, Outcome, RecentOutcomes }
import ./readings { Measurement, Reading, RecentReadings }
import ./reply { Reply }
import ./trust { Microseconds, MotorSettings, Rpm, TimedSpeed, Trust }

pub type Tracker {
  pub readonly motors: List<TrackedMotor>,  // These are in the reader's order.
  latest_us: Microseconds? = none,
}

// What's known of one motor, as of the tracker's latest update.
pub type TrackedMotor {
  now_us: Microseconds = 0,
  trust: Trust,
  outcomes: RecentOutcomes = RecentOutcomes(),
  temperatures: RecentReadings = RecentReadings(),
  voltages: RecentReadings = RecentReadings(),
  currents: RecentReadings = RecentReadings(),
}

// A motor is unknown until a speed is trusted, and lost while that one is older than the hold.
pub type TrackedSpeed = unknown | trusted(TrustedSpeed) | lost

pub data TrustedSpeed { rpm: Rpm, age_us: Microseconds }

pub type UpdateError = wrong_reply_count | time_not_later

UpdateError is Shown {
  fn text(self) -> Text {
    match self {
      :wrong_reply_count => "there has to be one reply for each motor"
      :time_not_later => "the time has to be later than the last accepted update's"
    }
  }
}

// Takes each motor's settings, in the reader's order.
pub fn Tracker.new(settings: [MotorSettings]) -> Tracker {
  Tracker { motors: settings.map(each => TrackedMotor { trust: Trust(each) }) }
}

// Takes one turn's replies, and the time on a clock that starts at 0 and never wraps.
pub fn Tracker.update(edit self, replies: [Reply], now_us: Microseconds) fails UpdateError {
  if replies.size != @motors.size { fail :wrong_reply_count }
  if @latest_us is some(latest_us) and now_us <= latest_us { fail :time_not_later }

  for motor, reply in replies { @motors[motor].update(reply, now_us) }
  @latest_us = now_us
}

fn TrackedMotor.update(edit self, reply: Reply, now_us: Microseconds) {
  @now_us = now_us
  outcome: Outcome = match reply {
    :speed(speed) => {
      timed = TimedSpeed { rpm: speed.rpm(@trust.settings.pole_pairs), at_us: now_us }
      if @trust.judge(timed) { :fine } else { :doubted }
    }
    :sensor(sensor) => {
      reading = Reading { raw: sensor.value, at_us: now_us }
      match sensor.kind {
        :temperature => @temperatures.record(reading)
        :voltage => @voltages.record(reading)
        :current => @currents.record(reading)
        :debug1 | :debug2 | :stress | :status => {}
      }

      :fine
    }
    :fault(_) => :fault
  }

  @outcomes.record(outcome)
}

pub fn TrackedMotor.speed(self) -> TrackedSpeed {
  trusted = @trust.trusted else return :unknown
  age_us = @now_us - trusted.at_us
  if age_us > @trust.settings.hold_us { return :lost }
  :trusted(TrustedSpeed { rpm: trusted.rpm, age_us })
}

pub fn TrackedMotor.health(self) -> Health { @outcomes.health }

// In degrees Celsius. Like the next two, it's none until there have been three readings.
pub fn TrackedMotor.temperature_c(self) -> Measurement? { @temperatures.measure(@now_us, unit: 1) }

// In millivolts.
pub fn TrackedMotor.voltage_mv(self) -> Measurement? { @voltages.measure(@now_us, unit: 250) }

// In amperes.
pub fn TrackedMotor.current_a(self) -> Measurement? { @currents.measure(@now_us, unit: 1) }
