// Fits a pulse code to a timer, by choosing the timer's divider and the number of ticks in a bit.
//
// Lengths are compared in nanocycles, which are billionths of a clock cycle. Both a tick and a
// nanosecond are a whole number of those, so no comparison is rounded.

import ./checksum { Link }

const nanocycles_per_cycle = 1_000_000_000

// With these ranges, any length in nanocycles fits in an Int.
pub type Hertz = Int where 1 <= it < 1 << 32
pub type Divider = Int where 1 <= it < 1 << 32
pub type Nanoseconds = Int where 0 <= it <= 1_000_000_000
pub type Ticks = Int where 0 <= it < 1 << 32

pub type FrameBits = Int where 1 <= it <= 32
pub type Level = low | high

// The timer that paces the port. It ticks once in every `divider` cycles of its clock, and the
// package chooses that divider from the range given here. By default the timer ticks at clock_hz.
pub data Timer { clock_hz: Hertz, min_divider: Divider = 1, max_divider: Divider = 1 }

// How a frame is sent, highest bit first. Each bit starts with a pulse away from the idle level,
// which is short for a zero and long for a one.
pub data PulseCode {
  bit_ns: Nanoseconds,
  zero_ns: Nanoseconds,
  one_ns: Nanoseconds,
  bit_tolerance_ns: Nanoseconds,    // How far a bit may be from bit_ns, either way.
  pulse_tolerance_ns: Nanoseconds,  // How far a pulse may be from zero_ns or one_ns, either way.
  frame_bits: FrameBits,
  gap_ns: Nanoseconds = 0,  // The least time for which the line is idle after the last bit.
  idle: Level = :low,

  // A builder refuses a frame whose checksum is wrong for this link. That's only if the frames have
  // DShot's 16 bits, since no others have its checksum.
  dshot_link: Link? = none,
}

// A pulse code's lengths, in ticks of a timer that's set to this divider.
pub type Timing {
  pub readonly divider: Divider,
  pub readonly bit_ticks: Ticks,
  pub readonly zero_ticks: Ticks,
  pub readonly one_ticks: Ticks,
  pub readonly gap_ticks: Ticks,
}
  // Each bit has a pulse and then a rest, and a zero never looks like a one.
  claim 0 < @zero_ticks < @one_ticks < @bit_ticks

Timing is Equal

pub type TimingError = ambiguous_code | no_dividers | out_of_tolerance

TimingError is Shown {
  fn text(self) -> Text {
    match self {
      :ambiguous_code => "at any length within tolerance, a zero's pulse has to be longer than "
        + "nothing, a one's longer than a zero's, and a bit longer than a one's pulse"
      :no_dividers => "the timer's min_divider is above its max_divider"
      :out_of_tolerance => "none of the timer's dividers keeps every pulse within tolerance"
    }
  }
}

// Rounds the code's lengths to the nearest tick at each divider, and of the timings that are within
// tolerance, returns the one with the fewest ticks in a bit. In a tie, it's the one whose bit is
// nearest to bit_ns, and then the one with the larger divider.
pub fn Timing.choose(timer: Timer, code: PulseCode) -> Timing fails TimingError {
  // Every pulse is within tolerance.
  claim if succeeds {
    timer.min_divider <= result.divider <= timer.max_divider
      and is_within_tolerance(result, timer, code)
  }

  // A receiver can't take a zero's pulse for a one's, or a one's for a zero's.
  claim if succeeds {
    not lasts(
      result.zero_ticks * result.divider,
      timer.clock_hz,
      code.one_ns,
      code.pulse_tolerance_ns,
    )
      and not lasts(
        result.one_ticks * result.divider,
        timer.clock_hz,
        code.zero_ns,
        code.pulse_tolerance_ns,
      )
  }

  // A clear code is only refused if no divider and no numbers of ticks would do.
  claim if fails and is_clear(code) { is_out_of_reach(timer, code) }

  // A refusal names its cause.
  claim (fails :ambiguous_code) == not is_clear(code)
  claim (fails :no_dividers) == (is_clear(code) and timer.min_divider > timer.max_divider)

  // The lengths are rounded, and no other divider that would do has fewer ticks in a bit.
  claim if succeeds { is_rounded(result, timer.clock_hz, code) }
  claim if succeeds {
    every divider in timer.min_divider..=timer.max_divider {
      is_no_shorter(divider, result.bit_ticks, timer.clock_hz, code)
    }
  }

  if not code.is_unambiguous() { fail :ambiguous_code }
  if timer.min_divider > timer.max_divider { fail :no_dividers }

  // With a larger divider, a single tick would be too long for a zero's pulse.
  slowest = (code.zero_ns + code.pulse_tolerance_ns) * timer.clock_hz / nanocycles_per_cycle

  // So the search loses nothing by skipping those.
  prove every divider in slowest + 1..=timer.max_divider {
    nothing_fits(divider, timer.clock_hz, code)
  }

  var best: Timing? = none
  for divider in reverse timer.min_divider..min(timer.max_divider, slowest) + 1 {
    // The first divider that fits already has the fewest ticks in a bit.
    invariant if best is some(found) {
      every other in timer.min_divider..=timer.max_divider {
        is_no_shorter(other, found.bit_ticks, timer.clock_hz, code)
      }
    } else {
      every other in divider..=timer.max_divider { nothing_fits(other, timer.clock_hz, code) }
    }

    timing = try_divider(divider, timer, code) else continue
    if best is some(earlier) {
      // A bit only gains ticks as the divider shrinks.
      if timing.bit_ticks > earlier.bit_ticks { break }
      if timing.bit_error(timer, code) >= earlier.bit_error(timer, code) { continue }
    }

    best = timing
  }

  best else fail :out_of_tolerance
}

// If the tolerances overlapped, a receiver couldn't tell what a pulse stood for.
fn PulseCode.is_unambiguous(self) -> Bool {
  claim result == is_clear(self)

  prove if is_clear(self) {
    are_in_order(self, @zero_ns - @pulse_tolerance_ns, @one_ns, @bit_ns)
      and are_in_order(self, @zero_ns + @pulse_tolerance_ns, @one_ns - @pulse_tolerance_ns, @bit_ns)
      and are_in_order(self, @zero_ns, @one_ns + @pulse_tolerance_ns, @bit_ns - @bit_tolerance_ns)
  }

  0 < @zero_ns - @pulse_tolerance_ns
    and @zero_ns + @pulse_tolerance_ns < @one_ns - @pulse_tolerance_ns
    and @one_ns + @pulse_tolerance_ns < @bit_ns - @bit_tolerance_ns
}

fn try_divider(divider: Divider, timer: Timer, code: PulseCode) -> Timing? {
  proved require code.is_unambiguous()
  claim if result is none { nothing_fits(divider, timer.clock_hz, code) }
  claim if result is some(timing) {
    every smaller in 1..=divider {
      is_no_shorter(smaller, timing.bit_ticks, timer.clock_hz, code)
    }
  }

  hz = timer.clock_hz
  Timing {
    divider,
    bit_ticks: try nearest_ticks(code.bit_ns, code.bit_tolerance_ns, hz, divider),
    zero_ticks: try nearest_ticks(code.zero_ns, code.pulse_tolerance_ns, hz, divider),
    one_ticks: try nearest_ticks(code.one_ns, code.pulse_tolerance_ns, hz, divider),
    gap_ticks: (code.gap_ns * hz).ceil_div(divider * nanocycles_per_cycle),
  }
}

// Returns none if even the nearest number of ticks is out of tolerance.
fn nearest_ticks(
  ns: Nanoseconds,
  tolerance_ns: Nanoseconds,
  hz: Hertz,
  divider: Divider,
) -> Ticks? {
  claim if result is none {
    every count: Int { not lasts(count * divider, hz, ns, tolerance_ns) }
  }

  tick = divider * nanocycles_per_cycle
  wanted = ns * hz
  ticks = (wanted + tick / 2) / tick
  if (ticks * tick - wanted).abs() <= tolerance_ns * hz { ticks } else { none }
}

fn Timing.bit_error(self, timer: Timer, code: PulseCode) -> i128 {
  (i128(@bit_ticks) * @divider * nanocycles_per_cycle - code.bit_ns * timer.clock_hz).abs()
}

pub spec fn is_within_tolerance(timing: Timing, timer: Timer, code: PulseCode) -> Bool {
  fits(timing.divider, timing.bit_ticks, timing.zero_ticks, timing.one_ticks, timer.clock_hz, code)
    and timing.gap_ticks * timing.divider * 1_000_000_000 >= code.gap_ns * timer.clock_hz
}

// True if at any lengths within tolerance, a zero has a pulse, a one has a longer one, and the bit
// is longer still.
pub spec fn is_clear(code: PulseCode) -> Bool {
  every zero: Int, one: Int, bit: Int { are_in_order(code, zero, one, bit) }
}

spec fn are_in_order(code: PulseCode, zero: Int, one: Int, bit: Int) -> Bool {
  (zero - code.zero_ns).abs() > code.pulse_tolerance_ns
    or (one - code.one_ns).abs() > code.pulse_tolerance_ns
    or (bit - code.bit_ns).abs() > code.bit_tolerance_ns
    or 0 < zero < one < bit
}

pub spec fn is_out_of_reach(timer: Timer, code: PulseCode) -> Bool {
  every divider in timer.min_divider..=timer.max_divider {
    nothing_fits(divider, timer.clock_hz, code)
  }
}

// True if each length is its nearest number of ticks, and the gap has none to spare.
spec fn is_rounded(timing: Timing, hz: Int, code: PulseCode) -> Bool {
  is_nearest(timing.bit_ticks, timing.divider, hz, code.bit_ns)
    and is_nearest(timing.zero_ticks, timing.divider, hz, code.zero_ns)
    and is_nearest(timing.one_ticks, timing.divider, hz, code.one_ns)
    and (timing.gap_ticks - 1) * timing.divider * 1_000_000_000 < code.gap_ns * hz
}

// True if nothing fits at this divider, or if its bit rounds to at least `bit_ticks`.
spec fn is_no_shorter(divider: Int, bit_ticks: Int, hz: Int, code: PulseCode) -> Bool {
  nothing_fits(divider, hz, code)
    or (2 * bit_ticks - 1) * divider * 1_000_000_000 <= 2 * code.bit_ns * hz
}

// A half goes up.
spec fn is_nearest(ticks: Int, divider: Int, hz: Int, ns: Int) -> Bool {
  (2 * ticks - 1) * divider * 1_000_000_000
    <= 2 * ns * hz
    < (2 * ticks + 1) * divider * 1_000_000_000
}

spec fn fits(divider: Int, bit: Int, zero: Int, one: Int, hz: Int, code: PulseCode) -> Bool {
  lasts(bit * divider, hz, code.bit_ns, code.bit_tolerance_ns)
    and lasts(zero * divider, hz, code.zero_ns, code.pulse_tolerance_ns)
    and lasts(one * divider, hz, code.one_ns, code.pulse_tolerance_ns)
}

spec fn nothing_fits(divider: Int, hz: Int, code: PulseCode) -> Bool {
  every bit: Int, zero: Int, one: Int { not fits(divider, bit, zero, one, hz, code) }
}

// Whether cycles / hz seconds is within the tolerance of ns.
spec fn lasts(cycles: Int, hz: Int, ns: Int, tolerance_ns: Int) -> Bool {
  (ns - tolerance_ns) * hz <= cycles * 1_000_000_000 <= (ns + tolerance_ns) * hz
}
