// Follows each motor from turn to turn, so that a controller needn't steer by single replies.

import ./health { Health, Outcome, RecentOutcomes, sums_up }
import ./motor_settings { Microseconds, MotorSettings }
import ./readings { Measurement, Reading, RecentReadings, is_median }
import ./reply { Reply, SensorKind }
import ./trust { Rpm, TimedSpeed, Trust }

pub type Tracker {
  pub readonly motors: List<TrackedMotor>,  // These are in the reader's order.
  latest_us: Microseconds? = none,
}
  claim every motor in @motors {
    if @latest_us is some(latest_us) { motor.now_us == latest_us } else { motor.updates.is_empty() }
  }

// What's known of one motor, as of the tracker's latest update.
pub type TrackedMotor {
  now_us: Microseconds = 0,
  trust: Trust,
  outcomes: RecentOutcomes = RecentOutcomes(),
  temperatures: RecentReadings = RecentReadings(),
  voltages: RecentReadings = RecentReadings(),
  currents: RecentReadings = RecentReadings(),
  updates: ProofOnly<List<Update>> = proof_only([]),
}
  claim if @updates.last() is some(latest) { @now_us == latest.at_us }
  claim every update in @updates { update.at_us <= @now_us }
  claim @trust.speeds == speeds_in(@updates, @trust.settings)
  claim @outcomes.all == outcomes_in(@updates, @trust.settings)
  claim @temperatures.all == readings_in(@updates, :temperature)
  claim @voltages.all == readings_in(@updates, :voltage)
  claim @currents.all == readings_in(@updates, :current)

// A motor is unknown until a speed is trusted, and lost while that one is older than the hold.
pub type TrackedSpeed = unknown | trusted(TrustedSpeed) | lost

pub data TrustedSpeed { rpm: Rpm, age_us: Microseconds }

pub type UpdateError = wrong_reply_count | time_not_later

UpdateError is Shown {
  fn text(self) -> Text {
    match self {
      :wrong_reply_count => "there has to be one reply for each motor"
      :time_not_later => "the time has to be later than the last accepted update's"
    }
  }
}

// Takes each motor's settings, in the reader's order.
pub fn Tracker.new(settings: [MotorSettings]) -> Tracker {
  claim result.motors.size == settings.size and latest_of(result) is none
  claim every number, motor in result.motors {
    settings_of(motor) == settings[number] and updates_of(motor).is_empty()
  }

  Tracker { motors: settings.map(each => TrackedMotor { trust: Trust(each) }) }
}

// Takes one turn's replies, and the time on a clock that starts at 0 and never wraps.
pub fn Tracker.update(edit self, replies: [Reply], now_us: Microseconds) fails UpdateError {
  claim never allocates
  claim terminates
  claim (fails :wrong_reply_count) == (replies.size != old @motors.size)
  claim succeeds == (replies.size == old @motors.size and now_us > (latest_of(old self) else -1))
  claim if fails { identical(self, old self) }

  // Each motor is given its own reply, and nothing else.
  claim if succeeds {
    latest_of(self) == now_us and @motors.size == replies.size and every number, motor in @motors {
      is_updated((old @motors)[number], motor, Update { reply: replies[number], at_us: now_us })
    }
  }

  if replies.size != @motors.size { fail :wrong_reply_count }
  if @latest_us is some(latest_us) and now_us <= latest_us { fail :time_not_later }

  for motor, reply in replies { @motors[motor].update(reply, now_us) }
  @latest_us = now_us
}

fn TrackedMotor.update(edit self, reply: Reply, now_us: Microseconds) {
  proved require @updates.is_empty() or now_us > @now_us
  claim is_updated(old self, self, Update { reply, at_us: now_us })

  @updates = proof_only(@updates + [Update { reply, at_us: now_us }])
  @now_us = now_us
  outcome: Outcome = match reply {
    :speed(speed) => {
      timed = TimedSpeed { rpm: speed.rpm(@trust.settings.pole_pairs), at_us: now_us }
      if @trust.judge(timed) { :fine } else { :doubted }
    }
    :sensor(sensor) => {
      reading = Reading { raw: sensor.value, at_us: now_us }
      match sensor.kind {
        :temperature => @temperatures.record(reading)
        :voltage => @voltages.record(reading)
        :current => @currents.record(reading)
        :debug1 | :debug2 | :stress | :status => {}
      }

      :fine
    }
    :fault(_) => :fault
  }

  @outcomes.record(outcome)
}

pub fn TrackedMotor.speed(self) -> TrackedSpeed {
  claim never allocates
  claim terminates

  spec settings = settings_of(self)
  claim if trust.last_trusted(speeds_in(updates_of(self), settings), settings) is some(last) {
    age_us = time_of(self) - last.at_us
    if age_us <= settings.hold_us {
      result is :trusted(given) and given.rpm == last.rpm and given.age_us == age_us
    } else {
      result == :lost
    }
  } else {
    result == :unknown
  }

  trusted = @trust.trusted else return :unknown
  age_us = @now_us - trusted.at_us
  if age_us > @trust.settings.hold_us { return :lost }
  :trusted(TrustedSpeed { rpm: trusted.rpm, age_us })
}

pub fn TrackedMotor.health(self) -> Health {
  claim never allocates
  claim terminates
  claim sums_up(result, outcomes_in(updates_of(self), settings_of(self)))

  @outcomes.health
}

// In degrees Celsius. Like the next two, it's none unless there have been three readings within
// the motor's limit.
pub fn TrackedMotor.temperature_c(self) -> Measurement? {
  claim never allocates
  claim terminates
  claim is_measured(result, self, :temperature, unit: 1)

  @temperatures.measure(@now_us, @trust.settings.reading_limit_us, unit: 1)
}

// In millivolts.
pub fn TrackedMotor.voltage_mv(self) -> Measurement? {
  claim never allocates
  claim terminates
  claim is_measured(result, self, :voltage, unit: 250)

  @voltages.measure(@now_us, @trust.settings.reading_limit_us, unit: 250)
}

// In amperes.
pub fn TrackedMotor.current_a(self) -> Measurement? {
  claim never allocates
  claim terminates
  claim is_measured(result, self, :current, unit: 1)

  @currents.measure(@now_us, @trust.settings.reading_limit_us, unit: 1)
}

// What an accepted update brought for one motor. Proofs keep all of these, and a build keeps none.
pub data Update { reply: Reply, at_us: Microseconds }

pub spec fn latest_of(tracker: Tracker) -> Microseconds? { tracker.latest_us }
pub spec fn settings_of(motor: TrackedMotor) -> MotorSettings { motor.trust.settings }
pub spec fn updates_of(motor: TrackedMotor) -> [Update] { motor.updates }

// The time of the latest update.
pub spec fn time_of(motor: TrackedMotor) -> Int { motor.updates.last()?.at_us else 0 }

pub spec fn is_updated(before: TrackedMotor, after: TrackedMotor, update: Update) -> Bool {
  updates_of(after) == updates_of(before) + [update] and settings_of(after) == settings_of(before)
}

// True if the answer is what this motor's own readings of that kind give, under its own limit.
spec fn is_measured(
  answer: Measurement?,
  motor: TrackedMotor,
  kind: SensorKind,
  unit: Int,
) -> Bool {
  limit_us = settings_of(motor).reading_limit_us
  is_median(answer, readings_in(updates_of(motor), kind), time_of(motor), limit_us, unit)
}

// The speeds that a motor has sent, from the first.
pub spec fn speeds_in(updates: [Update], settings: MotorSettings) -> [TimedSpeed] {
  claim every timed in result {
    any update in updates {
      update.at_us == timed.at_us
        and update.reply is :speed(speed)
        and speed.rpm(settings.pole_pairs) == timed.rpm
    }
  }

  update = updates.last() else return []
  earlier = speeds_in(updates[..updates.size - 1], settings)
  :speed(speed) = update.reply else return earlier
  earlier + [TimedSpeed { rpm: speed.rpm(settings.pole_pairs), at_us: update.at_us }]
}

// What each update counts as. A speed is doubted unless that same update trusted it.
pub spec fn outcomes_in(updates: [Update], settings: MotorSettings) -> [Outcome] {
  claim result.size == updates.size

  update = updates.last() else return []
  trusted = trust.last_trusted(speeds_in(updates, settings), settings)
  outcome: Outcome = match update.reply {
    :speed(_) => if trusted?.at_us == update.at_us { :fine } else { :doubted }
    :sensor(_) => :fine
    :fault(_) => :fault
  }

  outcomes_in(updates[..updates.size - 1], settings) + [outcome]
}

// The readings of one kind that a motor has sent, from the first.
pub spec fn readings_in(updates: [Update], kind: SensorKind) -> [Reading] {
  claim every reading in result {
    any update in updates { update.at_us == reading.at_us }
  }

  update = updates.last() else return []
  earlier = readings_in(updates[..updates.size - 1], kind)
  if update.reply is :sensor(sensor) and sensor.kind == kind {
    earlier + [Reading { raw: sensor.value, at_us: update.at_us }]
  } else {
    earlier
  }
}
