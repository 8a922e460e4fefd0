// The rules that have to hold, stated from a caller's side: what goes in, and what comes out.
// They're in proved/, with a file for each of the package's three jobs.

part proved/building, proved/building_lemmas, proved/reading, proved/tracking

import ./dshot
import ./motor_pulses {
  BitRate, Builder, Measurement, Microseconds, Nanoseconds, Pins, PolePairs, PulseCode, Reader,
  Reply, Speed, Timer, Timing, TrackedMotor, Tracker,
}
import ./src/checksum
import ./src/line
import ./src/pins { Pin }
import ./src/reader { runs_of }
import ./src/reply { ExtendedTelemetry, SensorKind, Symbols }
import ./src/sender { Times }
import ./src/tracker { readings_in, settings_of, speeds_in, time_of, updates_of }
import ./src/trust { TimedSpeed, are_in_agreement, ends_full_run }
