// A builder with a DShot code only sends frames that were made for that code's link.

import motor_pulses { Builder, Pins, Timer }
import ../dshot

const timer = Timer { clock_hz: 168_000_000, max_divider: 65_536 }

test "a stop that was made for a one-way link isn't sent on a bidirectional one" {
  builder = Builder(Pins([0]), timer, dshot.pulse_code(:dshot600, :bidirectional))
  stop = dshot.frame(:stop, :one_way)
  expect builder.build([stop], levels: 0) fails _
  expect builder.build_set_clear([stop]) fails _
}
