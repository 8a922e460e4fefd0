// Drives several motors from one output port, by writing all of their pins at once.

pub module

// A controller that crashed would drop its drone. This covers the modules in src/ too.
must not panic

import ./src/builder
import ./src/checksum
import ./src/health
import ./src/motor_settings
import ./src/pins
import ./src/reader
import ./src/readings
import ./src/reply
import ./src/timing
import ./src/tracker
import ./src/trust

pub type Pin = pins.Pin
pub type Pins = pins.Pins
pub type PinError = pins.PinError

pub type Hertz = timing.Hertz
pub type Divider = timing.Divider
pub type Nanoseconds = timing.Nanoseconds
pub type Ticks = timing.Ticks
pub type FrameBits = timing.FrameBits
pub type Level = timing.Level
pub type Link = checksum.Link
pub type Timer = timing.Timer
pub type PulseCode = timing.PulseCode
pub type Timing = timing.Timing
pub type TimingError = timing.TimingError

pub type Builder = builder.Builder
pub type BuildError = builder.BuildError
pub type PinTooHigh = builder.PinTooHigh

pub type BitRate = reader.BitRate
pub type Reader = reader.Reader
pub type SamplingError = reader.SamplingError
pub type ReadError = reader.ReadError

pub type ExtendedTelemetry = reply.ExtendedTelemetry
pub type Reply = reply.Reply
pub type Speed = reply.Speed
pub type PolePairs = reply.PolePairs
pub type Sensor = reply.Sensor
pub type SensorKind = reply.SensorKind
pub type Fault = reply.Fault

pub type Microseconds = motor_settings.Microseconds
pub type Jitter = motor_settings.Jitter
pub type RateOfChange = motor_settings.RateOfChange
pub type Hold = motor_settings.Hold
pub type ConfirmingCount = motor_settings.ConfirmingCount
pub type ReadingLimit = motor_settings.ReadingLimit
pub type MotorSettings = motor_settings.MotorSettings

pub type Tracker = tracker.Tracker
pub type UpdateError = tracker.UpdateError
pub type TrackedMotor = tracker.TrackedMotor
pub type TrackedSpeed = tracker.TrackedSpeed
pub type TrustedSpeed = tracker.TrustedSpeed
pub type Rpm = trust.Rpm
pub type Health = health.Health
pub type Measurement = readings.Measurement
