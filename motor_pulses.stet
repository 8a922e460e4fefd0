// Drives several motors from one output port, by writing all of their pins at once.

pub module

import ./src/timing

pub type Ticks = timing.Ticks

pub type FrameBits = timing.FrameBits

pub type Nanoseconds = timing.Nanoseconds

pub type Divider = timing.Divider

pub type Hertz = timing.Hertz

pub type Timer = timing.Timer
pub type PulseCode = timing.PulseCode
pub type Level = timing.Level
pub type Timing = timing.Timing
pub type TimingError = timing.TimingError
