// README.md's control loop, with a port in place of the user's own code. A test checks that the two
// have the same text.

import motor_pulses { MotorSettings, Reader, Reply, Tracker }

port Drone {
  wait_for_samples(edit samples: [u32]) -> Int
  steer(motor: Size, rpm: Int, age_us: Int)
  fail_safe(motor: Size)
}

fn wait_for_samples(edit samples: [u32]) -> Int { Drone.wait_for_samples(edit samples) }
fn steer(motor: Size, rpm: Int, age_us: Int) { Drone.steer(motor, rpm, age_us) }
fn fail_safe(motor: Size) { Drone.fail_safe(motor) }

fn fly(reader: Reader) {
  settings = MotorSettings {
    pole_pairs: 7,
    jitter_rpm: 100,
    rate_rpm_per_ms: 200,
    hold_us: 5000,
    confirming_count: 3,
  }

  // Each motor has its own settings, in the reader's order.
  motor_count = reader.pins.motor_count()
  var tracker = Tracker(List.filled(motor_count, settings))
  var replies = List.filled(motor_count, Reply.fault(:silent))
  idle = u32.max_value()
  var samples = List.filled(150, idle)
  loop {
    now_us = wait_for_samples(edit samples)
    reader.read_into(samples, edit replies)
    samples.fill(idle)  // Otherwise, if sampling stopped, these replies would count again.
    tracker.update(replies, now_us)  // If your clock hasn't moved on, this fails, and so does fly.
    for number, motor in tracker.motors {
      match motor.speed() {
        :trusted(speed) => steer(number, speed.rpm, speed.age_us)  // A stalled motor is at 0 rpm.
        :unknown => {}                                             // Don't take off yet.
        :lost => fail_safe(number)
      }

      if motor.health().faults > 20 { fail_safe(number) }
      if motor.temperature_c() is some(heat) and heat.value > 100 { fail_safe(number) }
    }
  }
}
