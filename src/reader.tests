// The tests in tests/ check a reader's answers, but can't see which way it takes.

test "a DShot600 reader is wired for triples, unless uneven edges call for more samples" {
  timer = Timer { clock_hz: 168_000_000, max_divider: 65_536 }
  pins = Pins([0, 1, 2, 3, 8, 9, 12, 13])
  expect Reader(pins, timer, 750_000).wiring is not none
  expect Reader(pins, timer, 750_000, unevenness_ns: 300).wiring is none
}
