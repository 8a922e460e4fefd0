// The tests in tests/ check a builder's answers, but can't see which way it takes.

import ../dshot

test "eight DShot600 motors get a plan, and three don't" {
  timer = Timer { clock_hz: 168_000_000, max_divider: 65_536 }
  code = dshot.pulse_code(:dshot600, :bidirectional)
  expect Builder(Pins([0, 1, 2, 3, 8, 9, 12, 13]), timer, code).plan is not none
  expect Builder(Pins([0, 1, 2]), timer, code).plan is none
}
