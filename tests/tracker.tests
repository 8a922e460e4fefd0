// A tracker, from a caller's side. Times are in microseconds.

import motor_pulses {
  Fault, Health, Measurement, MotorSettings, Pins, Reader, Reply, Sensor, SensorKind, TrackedSpeed,
  Tracker, TrustedSpeed,
}
import random
import ./lines { Sent }
import ./plain_tracker { PlainMotor }
import ./usual { bit_hz, timer }

const with_an_hours_limit = MotorSettings { ..usual.settings, reading_limit_us: 3_600_000_000 }

const rpm_4286 = reply_with_period(2000)
const rpm_4329 = reply_with_period(1980)
const rpm_4437 = reply_with_period(1932)
const rpm_8571 = reply_with_period(1000)
const rpm_0 = reply_with_period(511 << 7)
const silence = Reply.fault(:silent)

fn reply_with_period(period_us: Int) -> Reply {
  lines.read_back([Sent { payload: lines.payload_for(period_us) }])[0]
}

fn reading(kind: SensorKind, value: u8) -> Reply { :sensor(Sensor { kind, value }) }

fn trusted(rpm: Int, age_us: Int) -> TrackedSpeed { :trusted(TrustedSpeed { rpm, age_us }) }

fn health_of(tracker: Tracker) -> Health { tracker.motors[0].health() }

fn measurement_of(tracker: Tracker, kind: SensorKind) -> Measurement? {
  match kind {
    :temperature => tracker.motors[0].temperature_c()
    :voltage => tracker.motors[0].voltage_mv()
    :current => tracker.motors[0].current_a()
    else => panic("no other kind is kept")
  }
}

// Updates a tracker of one motor, and returns that motor's speed.
fn send(edit tracker: Tracker, reply: Reply, now_us: Int) -> TrackedSpeed {
  tracker.update([reply], now_us)
  tracker.motors[0].speed()
}

// Its one motor is trusted to be at 4,286 rpm, as of 500.
fn steady_tracker(settings: MotorSettings = usual.settings) -> Tracker {
  var tracker = Tracker([settings])
  for now_us in [0, 250, 500] { tracker.update([rpm_4286], now_us) }
  tracker
}

test "a motor is unknown until its first speed is confirmed" {
  var tracker = Tracker([usual.settings])
  expect tracker.motors[0].speed() == :unknown
  expect health_of(tracker) == Health { faults: 0, doubted: 0, updates: 0 }
  expect send(edit tracker, rpm_4286, 0) == :unknown
  expect send(edit tracker, rpm_4286, 250) == :unknown
  expect send(edit tracker, rpm_4286, 500) == trusted(4286, 0)
  expect health_of(tracker) == Health { faults: 0, doubted: 2, updates: 3 }
}

test "a stray speed is doubted, and trusting another empties its run" {
  var tracker = steady_tracker()
  expect send(edit tracker, rpm_8571, 750) == trusted(4286, 250)
  expect send(edit tracker, rpm_4329, 1000) == trusted(4329, 0)
  expect send(edit tracker, rpm_8571, 1250) == trusted(4329, 250)
  expect send(edit tracker, rpm_8571, 1500) == trusted(4329, 500)
  expect health_of(tracker) == Health { faults: 0, doubted: 5, updates: 7 }
}

test "the allowance isn't rounded" {
  var early = steady_tracker(), late = steady_tracker()
  expect send(edit early, rpm_4437, 754) == trusted(4286, 254)
  expect send(edit late, rpm_4437, 755) == trusted(4437, 0)
  expect health_of(early).doubted == 3 and health_of(late).doubted == 2
}

test "a stall is confirmed, even with a fault among its speeds" {
  var tracker = steady_tracker()
  tracker.update([rpm_0], 750)
  tracker.update([:fault(:bad_checksum)], 1000)
  expect send(edit tracker, rpm_0, 1250) == trusted(4286, 750)
  expect send(edit tracker, rpm_0, 1500) == trusted(0, 0)
  expect health_of(tracker) == Health { faults: 1, doubted: 4, updates: 7 }
}

test "a motor is lost after its hold, until a speed is confirmed again" {
  var tracker = steady_tracker()
  expect send(edit tracker, silence, 5500) == trusted(4286, 5000)
  expect send(edit tracker, silence, 5501) == :lost
  expect send(edit tracker, rpm_4286, 5750) == :lost
  expect send(edit tracker, rpm_4286, 6000) == :lost
  expect send(edit tracker, rpm_4286, 6250) == trusted(4286, 0)
}

test "a run goes by its last speed, and starts afresh after a jump or more than the hold" {
  var drifting = Tracker([usual.settings])
  drifting.update([rpm_4286], 0)
  drifting.update([rpm_4329], 1)
  expect send(edit drifting, rpm_4437, 41) == trusted(4437, 0)  // It's too far from the first.

  var jumping = Tracker([usual.settings])
  for turn, reply in [rpm_4286, rpm_4286, rpm_8571, rpm_4286, rpm_4286] {
    expect send(edit jumping, reply, 250 * turn) == :unknown
  }

  var slow = Tracker([usual.settings])
  for now_us in [0, 5000, 10_001, 15_001] { expect send(edit slow, rpm_4286, now_us) == :unknown }
  expect send(edit slow, rpm_4286, 20_001) == trusted(4286, 0)
}

test "health covers the last 100 updates" {
  var tracker = steady_tracker()
  tracker.update([:fault(:garbled)], 750)
  for now_us in 1000..=24_750 by 250 { tracker.update([rpm_4286], now_us) }
  expect health_of(tracker) == Health { faults: 1, doubted: 2, updates: 100 }
  for now_us in [25_000, 25_250] { tracker.update([rpm_4286], now_us) }
  expect health_of(tracker) == Health { faults: 1, doubted: 0, updates: 100 }
  for now_us in [25_500, 25_750] { tracker.update([rpm_4286], now_us) }
  expect health_of(tracker) == Health { faults: 0, doubted: 0, updates: 100 }
}

test "every recent update can be a fault, or a doubted speed" {
  var tracker = Tracker([usual.settings])
  for now_us in 0..250 { tracker.update([silence], now_us) }
  expect health_of(tracker) == Health { faults: 100, doubted: 0, updates: 100 }
  for now_us in 250..350 { tracker.update([[rpm_0, rpm_8571][now_us % 2]], now_us) }
  expect health_of(tracker) == Health { faults: 0, doubted: 100, updates: 100 }
}

test "a voltage is the median of three readings, which are neither faults nor doubted" {
  var tracker = steady_tracker()
  tracker.update([reading(:voltage, 200)], 750)
  tracker.update([reading(:voltage, 12)], 1000)
  expect tracker.motors[0].voltage_mv() is none
  expect send(edit tracker, reading(:voltage, 198), 1250) == trusted(4286, 750)
  expect tracker.motors[0].voltage_mv() == Measurement { value: 49_500, age_us: 500 }
  expect tracker.motors[0].temperature_c() is none
  expect health_of(tracker) == Health { faults: 0, doubted: 2, updates: 6 }
}

test "each kind keeps its own last three readings, which outlast a lost speed" {
  var tracker = steady_tracker(with_an_hours_limit), now_us = 1000
  for raw in [u8(0), 50, 30, 40] {
    for kind in SensorKind.all {
      tracker.update([reading(kind, raw + u8(Int(kind)))], now_us)
      now_us += 1
    }
  }

  expect send(edit tracker, silence, 1_000_001_007) == :lost
  motor = tracker.motors[0]
  expect motor.temperature_c() == Measurement { value: 40, age_us: 1_000_000_000 }
  expect motor.voltage_mv() == Measurement { value: 10_250, age_us: 999_999_999 }
  expect motor.current_a() == Measurement { value: 42, age_us: 999_999_998 }
}

test "readings that span minutes give no temperature, unless that motor's limit allows it" {
  var tracker = Tracker([usual.settings, with_an_hours_limit])
  for now_us in [0, 60_000_000, 125_000_000] {
    tracker.update([reading(:temperature, 101); 2], now_us)
  }

  expect tracker.motors[0].temperature_c() is none
  expect tracker.motors[1].temperature_c() == Measurement { value: 101, age_us: 125_000_000 }
}

test "an answer lasts until its oldest reading is over 5 seconds old, and a new one restores it" {
  (kind, unit) =
    each((SensorKind.temperature, 1), (SensorKind.voltage, 250), (SensorKind.current, 1))
  var tracker = Tracker([usual.settings])
  tracker.update([reading(kind, 60)], 0)
  tracker.update([reading(kind, 62)], 1_000_000)
  tracker.update([reading(kind, 61)], 2_000_000)
  expect measurement_of(tracker, kind) == Measurement { value: 61 * unit, age_us: 2_000_000 }
  tracker.update([silence], 5_000_000)
  expect measurement_of(tracker, kind) == Measurement { value: 61 * unit, age_us: 5_000_000 }
  tracker.update([silence], 5_000_001)
  expect measurement_of(tracker, kind) is none
  tracker.update([reading(kind, 70)], 5_500_000)
  expect measurement_of(tracker, kind) == Measurement { value: 62 * unit, age_us: 4_500_000 }
}

test "a limit of 1 us is too short for three readings, and one of an hour lasts just that long" {
  var tracker =
    Tracker([MotorSettings { ..usual.settings, reading_limit_us: 1 }, with_an_hours_limit])
  for now_us in 0..3 { tracker.update([reading(:current, 9); 2], now_us) }
  expect tracker.motors[0].current_a() is none
  tracker.update([silence; 2], 3_600_000_000)
  expect tracker.motors[1].current_a() == Measurement { value: 9, age_us: 3_600_000_000 }
  tracker.update([silence; 2], each(3_600_000_001, Int.max_value()))
  expect tracker.motors[1].current_a() is none
}

test "a sensor's reading leaves a run alone" {
  var tracker = steady_tracker()
  for turn, reply in [rpm_0, rpm_0, reading(each(SensorKind.all), 255)] {
    tracker.update([reply], 750 + 250 * turn)
  }

  expect send(edit tracker, rpm_0, 1500) == trusted(0, 0)
}

test "each motor has its own settings, and a refused update changes nothing" {
  var tracker = Tracker([
    usual.settings,
    MotorSettings { ..usual.settings, pole_pairs: 14, confirming_count: 2 },
  ])
  both = [rpm_4286, rpm_4286]
  tracker.update(both, 0)
  tracker.update(both, 250)
  expect tracker.motors.map(motor => motor.speed()) == [:unknown, trusted(2143, 0)]

  for now_us in [250, 100] { expect tracker.update(both, now_us) fails :time_not_later }
  for now_us in [100, 9000] {
    expect tracker.update([rpm_4286], now_us) fails :wrong_reply_count
  }

  expect tracker.update([rpm_0; 3], 9000) fails :wrong_reply_count
  expect tracker.motors.map(motor => motor.speed()) == [:unknown, trusted(2143, 0)]
  expect tracker.motors.map(motor => motor.health().updates) == [2, 2]

  tracker.update(both, 500)
  expect tracker.motors.map(motor => motor.speed()) == [trusted(4286, 0), trusted(2143, 0)]
  expect tracker.motors.map(motor => motor.health().updates) == [3, 3]
}

test "one tracker takes the replies of two readers, with extended telemetry on and off" {
  on = Reader(Pins([0]), timer, bit_hz, extended_telemetry: :on)
  off = Reader(Pins([1]), timer, bit_hz, extended_telemetry: :off)
  sent = Sent { payload: lines.payload_of(250, exponent: 2), bit_length: usual.bit_length(on) }
  samples = lines.capture(Pins([0, 1]), [sent, sent], 150)

  var tracker = Tracker([usual.settings, usual.settings])
  for now_us in [0, 250, 500] { tracker.update(on.read(samples) + off.read(samples), now_us) }
  expect tracker.motors.map(motor => motor.speed()) == [:unknown, trusted(8571, 0)]
  expect tracker.motors[0].voltage_mv() == Measurement { value: 62_500, age_us: 500 }
  expect tracker.motors[1].voltage_mv() is none
  expect tracker.motors[0].health() == Health { faults: 0, doubted: 0, updates: 3 }
  expect tracker.motors[1].health() == Health { faults: 0, doubted: 2, updates: 3 }
}

test "a tracker of no motors still checks the count and the time" {
  var tracker = Tracker([])
  expect tracker.update([silence], 0) fails :wrong_reply_count
  tracker.update([], 0)
  expect tracker.update([], 0) fails :time_not_later
}

test "the largest settings, speeds and times don't overflow" {
  var tracker = Tracker([
    MotorSettings {
      pole_pairs: 1,
      jitter_rpm: 1_000_000,
      rate_rpm_per_ms: 1_000_000,
      hold_us: 10_000_000,
      confirming_count: 10,
    },
  ])

  fastest = reply_with_period(1)
  for now_us in 0..9 { expect send(edit tracker, fastest, now_us) == :unknown }
  expect send(edit tracker, fastest, 9) == trusted(60_000_000, 0)
  expect send(edit tracker, rpm_0, 10_000_009) == trusted(0, 0)
  expect send(edit tracker, rpm_0, Int.max_value()) == :lost
  expect tracker.update([rpm_0], Int.max_value()) fails :time_not_later
}

// Flies a few motors for up to 400 turns, some of which are refused. The periods are close together
// and the settings are small, so that speeds often fall just inside an allowance or just outside
// it.
test "a tracker answers as plain ones do, one for each motor" (seed: u64) {
  var rng = random.new(seed)
  settings = List.filled_by(1 + rng.below(3), _ => random_settings(edit rng))
  var tracker = Tracker(settings), plain_motors = settings.map(one => PlainMotor(one))
  var latest_us = -1
  for _ in 0..rng.below(400) {
    now_us = max(0, latest_us + [1, 250, 500, 1000, rng.below(1200) - 200][rng.below(5)])
    count = if rng.below(20) == 0 { rng.below(5) } else { settings.size }
    replies = List.filled_by(count, _ => random_reply(edit rng))
    if count != settings.size {
      expect tracker.update(replies, now_us) fails :wrong_reply_count
    } else if now_us <= latest_us {
      expect tracker.update(replies, now_us) fails :time_not_later
    } else {
      tracker.update(replies, now_us)
      for motor, reply in replies { plain_motors[motor].update(reply, now_us) }
      latest_us = now_us
    }

    for motor, tracked in tracker.motors { expect plain_motors[motor].answers_as(tracked) }
  }
}

fn random_settings(edit rng: random.Rng) -> MotorSettings {
  MotorSettings {
    pole_pairs: [7, 14, 1 + rng.below(40)][rng.below(3)],
    jitter_rpm: rng.below(12),
    rate_rpm_per_ms: rng.below(12),
    hold_us: [500, 1000, 1 + rng.below(9000)][rng.below(3)],
    confirming_count: 2 + rng.below([2, 9][rng.below(2)]),
    reading_limit_us: [5_000_000, 1 + rng.below(60_000)][rng.below(2)],
  }
}

const nearby_speeds = List.filled_by(4, step => reply_with_period(4000 + 8 * step))

fn random_reply(edit rng: random.Rng) -> Reply {
  match rng.below(12) {
    0 => :fault(Fault.all[rng.below(Fault.all.size)])
    1 | 2 => reading(SensorKind.all[rng.below(SensorKind.all.size)], u8(rng.below(256)))
    3 => rpm_0
    else => nearby_speeds[rng.below(nearby_speeds.size)]
  }
}
