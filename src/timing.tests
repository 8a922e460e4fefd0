import sim

const code = PulseCode {
  bit_ns: 1000,
  zero_ns: 300,
  one_ns: 700,
  bit_tolerance_ns: 0,
  pulse_tolerance_ns: 0,
  frame_bits: 8,
}

fn ticks(timer: Timer, pulse_code: PulseCode) -> [Int; 5] {
  timing = Timing.choose(timer, pulse_code)
  [timing.divider, timing.zero_ticks, timing.one_ticks, timing.bit_ticks, timing.gap_ticks]
}

test "a looser tolerance takes fewer ticks" {
  timer = Timer { clock_hz: 120_000_000, max_divider: 65_536 }
  expect ticks(timer, code) == [12, 3, 7, 10, 0]
  expect ticks(timer, PulseCode { ..code, pulse_tolerance_ns: 34 }) == [40, 1, 2, 3, 0]
}

test "a pulse may be at the edge of its tolerance, but not past it" {
  timer = Timer { clock_hz: 4_000_000 }  // Pulses of 250 ns and 750 ns are each 50 ns off.
  expect ticks(timer, PulseCode { ..code, pulse_tolerance_ns: 50 }) == [1, 1, 3, 4, 0]
  expect ticks(timer, PulseCode { ..code, pulse_tolerance_ns: 49 }) fails :out_of_tolerance
}

test "a bit has a tolerance of its own" {
  timer = Timer { clock_hz: 10_000_000 }
  longer = PulseCode { ..code, bit_ns: 1020, pulse_tolerance_ns: 100 }
  expect ticks(timer, PulseCode { ..longer, bit_tolerance_ns: 20 }) == [1, 3, 7, 10, 0]
  expect ticks(timer, PulseCode { ..longer, bit_tolerance_ns: 19 }) fails :out_of_tolerance
}

test "a length is rounded to its nearest tick, even if fewer would be within tolerance" {
  timer = Timer { clock_hz: 100_000_000 }
  loose = PulseCode { ..code, bit_tolerance_ns: 50, pulse_tolerance_ns: 50 }
  expect ticks(timer, loose) == [1, 30, 70, 100, 0]
  expect ticks(timer, PulseCode { ..loose, zero_ns: 304, one_ns: 705 }) == [1, 30, 71, 100, 0]
}

test "of two dividers with the same ticks, the one with the nearer bit wins, and then the larger" {
  timer = Timer { clock_hz: 1_000_000_000, max_divider: 65_536 }
  loose = PulseCode { ..code, bit_tolerance_ns: 6, pulse_tolerance_ns: 10 }
  expect ticks(timer, PulseCode { ..loose, bit_ns: 1004 }) == [100, 3, 7, 10, 0]
  expect ticks(timer, PulseCode { ..loose, bit_ns: 1005 }) == [101, 3, 7, 10, 0]
}

test "the gap is rounded up" {
  timer = Timer { clock_hz: 10_000_000 }
  expect ticks(timer, PulseCode { ..code, gap_ns: 200 })[4] == 2
  expect ticks(timer, PulseCode { ..code, gap_ns: 201 })[4] == 3
}

test "a code whose lengths could be confused is refused" {
  confusing = each(
    PulseCode { ..code, pulse_tolerance_ns: 200 },
    PulseCode { ..code, zero_ns: 100, pulse_tolerance_ns: 100 },
    PulseCode { ..code, bit_tolerance_ns: 300 },
    PulseCode { ..code, zero_ns: 700, one_ns: 300 },
  )

  expect ticks(Timer { clock_hz: 10_000_000 }, confusing) fails :ambiguous_code
}

test "a timer needs a divider" {
  expect ticks(Timer { clock_hz: 10_000_000, min_divider: 2 }, code) fails :no_dividers
}

test "the longest bit on the fastest clock" {
  slow = PulseCode {
    ..code,
    bit_ns: 1_000_000_000,
    zero_ns: 333_333_333,
    one_ns: 666_666_667,
    pulse_tolerance_ns: 1,
    gap_ns: 1_000_000_000,
  }

  hz = 0xffff_ffff
  expect ticks(Timer { clock_hz: hz }, slow) == [1, 1_431_655_764, 2_863_311_531, hz, hz]
}

// Counts up to the number of ticks that's nearest to a length, or the larger of two that tie.
fn count_ticks(ns: Int, tolerance_ns: Int, tick_ns: Int) -> Int? {
  var count = 0
  while ((count + 1) * tick_ns - ns).abs() <= (count * tick_ns - ns).abs() { count += 1 }
  if (count * tick_ns - ns).abs() <= tolerance_ns { count } else { none }
}

test "the choice is the best of all the dividers" (_seed: u64) {
  cycle_ns = sim.one_of([1, 2, 5, 8])
  min_divider = 1 + Sim.below(12)
  max_divider = min_divider + Sim.below(60)
  timer = Timer { clock_hz: 1_000_000_000 / cycle_ns, min_divider, max_divider }
  drawn = PulseCode {
    ..code,
    zero_ns: 20 + Sim.below(40),
    one_ns: 100 + Sim.below(40),
    bit_ns: 180 + Sim.below(40),
    bit_tolerance_ns: Sim.below(20),
    pulse_tolerance_ns: Sim.below(20),
  }

  var usable = List<[Int; 5]>()
  for divider in min_divider..=max_divider {
    tick_ns = divider * cycle_ns
    zero = count_ticks(drawn.zero_ns, drawn.pulse_tolerance_ns, tick_ns) else continue
    one = count_ticks(drawn.one_ns, drawn.pulse_tolerance_ns, tick_ns) else continue
    bit = count_ticks(drawn.bit_ns, drawn.bit_tolerance_ns, tick_ns) else continue
    usable.push([divider, zero, one, bit, 0])
  }

  best = usable.min_by(it => (it[3], (it[3] * it[0] * cycle_ns - drawn.bit_ns).abs(), -it[0]))
  if best is some(expected) {
    expect ticks(timer, drawn) == expected
  } else {
    expect ticks(timer, drawn) fails :out_of_tolerance
  }
}
