// What's proved of a tracker's answers: first its speeds, and then its sensors' readings.

part of proved

// Any rpm that a tracker gives came from that motor's own reply, exactly as long ago as it says,
// and never longer ago than the hold. `Tracker.update` claims that each motor's updates are its
// own.
pub proof fn a_tracked_speed_was_sent(motor: TrackedMotor) {
  spec settings = settings_of(motor)
  claim if motor.speed() is :trusted(given) {
    given.age_us <= settings.hold_us and any update in updates_of(motor) {
      update.at_us == time_of(motor) - given.age_us
        and update.reply is :speed(speed)
        and given.rpm == reply.rpm_at(reply.period_of(speed), settings.pole_pairs)
    }
  }
}

// After an update, a motor's rpm is the one that it had before, or agrees with that one, or ends a
// full run. So a stray speed is never trusted, even if the motor was unknown or lost.
pub proof fn one_stray_speed_is_never_trusted(
  before: Tracker,
  replies: [Reply],
  now_us: Microseconds,
  number: Size,
) {
  require number < before.motors.size

  spec settings = settings_of(before.motors[number])
  claim if updated(before, replies, now_us) returns after
      and after.motors[number].speed() is :trusted(given) {
    (given.age_us == 0
        and ends_full_run(speeds_in(updates_of(after.motors[number]), settings), settings))
      or (before.motors[number].speed() is :trusted(earlier) and {
        was = TimedSpeed {
          rpm: earlier.rpm,
          at_us: time_of(before.motors[number]) - earlier.age_us,
        }

        now = TimedSpeed { rpm: given.rpm, at_us: now_us - given.age_us }
        now == was or (given.age_us == 0 and are_in_agreement(was, now, settings))
      })
  }
}

fn updated(before: Tracker, replies: [Reply], now_us: Microseconds) -> Tracker {
  var after = copy before
  after.update(replies, now_us)
  after
}

// A stall is never missed. If a motor's last few speeds were all 0 rpm, as many as confirm a jump
// and all within the hold, then it's at 0 rpm, whatever came before them or between them.
pub proof fn a_stall_is_noticed(motor: TrackedMotor) {
  spec settings = settings_of(motor)
  spec speeds = speeds_in(updates_of(motor), settings)

  require speeds.size >= settings.confirming_count
  require every i in speeds.size - settings.confirming_count..speeds.size {
    speeds[i].rpm == 0 and time_of(motor) - speeds[i].at_us <= settings.hold_us
  }

  claim motor.speed() is :trusted(given) and given.rpm == 0
}

// No sensor's answer rests on a reading that's older than its motor's limit.
pub proof fn no_answer_rests_on_an_old_reading(motor: TrackedMotor) {
  claim rests_on_fresh_readings(motor.temperature_c(), motor, :temperature, unit: 1)
  claim rests_on_fresh_readings(motor.voltage_mv(), motor, :voltage, unit: 250)
  claim rests_on_fresh_readings(motor.current_a(), motor, :current, unit: 1)
}

// True if there's no answer, or if the motor's last three readings of this kind are all within its
// limit, and the answer is one of them that's neither above both the others nor below both.
spec fn rests_on_fresh_readings(
  answer: Measurement?,
  motor: TrackedMotor,
  kind: SensorKind,
  unit: Int,
) -> Bool {
  given = answer else return true
  readings = readings_in(updates_of(motor), kind)
  if readings.size < 3 { return false }

  three = [readings[readings.size - 3], readings[readings.size - 2], readings[readings.size - 1]]
  limit_us = settings_of(motor).reading_limit_us
  given.age_us <= limit_us
    and three.all(reading => time_of(motor) - reading.at_us <= limit_us)
    and three.count(reading => unit * reading.raw <= given.value) >= 2
    and three.count(reading => unit * reading.raw >= given.value) >= 2
}
