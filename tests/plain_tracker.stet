// A slow and obvious tracker for one motor, which keeps all that it's told. It follows README.md's
// words, and shares no code with the package but `Speed.rpm`.

import motor_pulses {
  Health, Measurement, MotorSettings, Reply, SensorKind, TrackedMotor, TrackedSpeed, TrustedSpeed,
}

data Heard { value: Int, at_us: Int }

pub type PlainMotor {
  settings: MotorSettings,
  now_us: Int = 0,
  trusted: List<Heard> = [],
  run: List<Heard> = [],
  were_faults: List<Bool> = [],
  were_doubted: List<Bool> = [],
  readings: List<List<Heard>>,  // There's a list for each kind.
}

pub fn PlainMotor.new(settings: MotorSettings) -> PlainMotor {
  PlainMotor { settings, readings: SensorKind.all.map(_ => List<Heard>()) }
}

pub fn PlainMotor.update(edit self, reply: Reply, now_us: Int) {
  @now_us = now_us
  match reply {
    :speed(speed) => @hear(Heard { value: speed.rpm(@settings.pole_pairs), at_us: now_us })
    :sensor(sensor) =>
      @readings[Int(sensor.kind)].push(Heard { value: sensor.value, at_us: now_us })
    :fault(_) => {}
  }

  @were_faults.push(reply is :fault(_))
  @were_doubted.push(reply is :speed(_) and not @run.is_empty())
}

fn PlainMotor.hear(edit self, speed: Heard) {
  if not @agrees_with_last(@run, speed) { @run.clear() }
  @run.push(speed)
  if @agrees_with_last(@trusted, speed) or @run.size == @settings.confirming_count {
    @trusted.push(speed)
    @run.clear()
  }
}

fn PlainMotor.agrees_with_last(self, speeds: [Heard], speed: Heard) -> Bool {
  last = speeds.last() else return false
  elapsed_us = speed.at_us - last.at_us
  beyond_jitter = (speed.value - last.value).abs() - @settings.jitter_rpm
  elapsed_us <= @settings.hold_us and beyond_jitter * 1000 <= @settings.rate_rpm_per_ms * elapsed_us
}

// True if the package's motor gives the same answer to every question.
pub fn PlainMotor.answers_as(self, motor: TrackedMotor) -> Bool {
  motor.speed() == @speed()
    and motor.health() == @health()
    and motor.temperature_c() == @measure(:temperature, unit: 1)
    and motor.voltage_mv() == @measure(:voltage, unit: 250)
    and motor.current_a() == @measure(:current, unit: 1)
}

fn PlainMotor.speed(self) -> TrackedSpeed {
  last = @trusted.last() else return :unknown
  age_us = @now_us - last.at_us
  if age_us <= @settings.hold_us {
    :trusted(TrustedSpeed { rpm: last.value, age_us })
  } else {
    :lost
  }
}

fn PlainMotor.health(self) -> Health {
  Health {
    faults: @were_faults.last_items(100).count(was => was),
    doubted: @were_doubted.last_items(100).count(was => was),
    updates: @were_faults.last_items(100).size,
  }
}

fn PlainMotor.measure(self, kind: SensorKind, unit: Int) -> Measurement? {
  three = @readings[Int(kind)].last_items(3)
  if three.size < 3 { return none }
  if three.any(reading => @now_us - reading.at_us > @settings.reading_limit_us) { return none }
  Measurement {
    value: unit * three.map(reading => reading.value).sorted()[1],
    age_us: @now_us - three[0].at_us,
  }
}
