// What one motor's line says, worked out a sample at a time. This is only for claims: both readers
// are proved to give each motor `reply_on` its own pin.
//
// A line idles high, and a reply starts when it falls. Each edge starts a run of one level. That
// gives a digit as it passes the middle of each bit: a one for the first, and then zeros.

part proofs/line

import ./pins { Pin }
import ./reply { ExtendedTelemetry, Reply, reply_digits }
import ./run_lengths { ShortestRuns }

pub spec data Progress {
  run: Int,     // The samples since the last edge, or 0 before the reply.
  count: Int,   // The digits so far.
  digits: u32,  // The first one is lowest.
  is_garbled: Bool,
}

pub spec fn reply_on(
  samples: [u32],
  pin: Pin,
  runs: ShortestRuns,
  telemetry: ExtendedTelemetry,
) -> Reply {
  if is_high(samples, pin, 0) {
    outcome(progress(samples, pin, runs, samples.size), telemetry)
  } else {
    :fault(:not_idle)
  }
}

// The reply, if there are no more samples.
pub spec fn outcome(so_far: Progress, telemetry: ExtendedTelemetry) -> Reply {
  if so_far.is_garbled { return :fault(:garbled) }
  if so_far.count == reply_digits { return reply.spelled_by(so_far.digits >> 1, telemetry) }
  if so_far.run == 0 { :fault(:silent) } else { :fault(:cut_short) }
}

// How far the reply has got after this many samples.
pub spec fn progress(samples: [u32], pin: Pin, runs: ShortestRuns, taken: Int) -> Progress {
  decreases taken

  if taken <= 0 { return idle() }
  step(progress(samples, pin, runs, taken - 1), is_edge(samples, pin, taken - 1), runs)
}

pub spec fn idle() -> Progress { Progress { run: 0, count: 0, digits: 0, is_garbled: false } }

pub spec fn step(before: Progress, has_edge: Bool, runs: ShortestRuns) -> Progress {
  if is_over(before) or (before.run == 0 and not has_edge) { return before }

  run = if has_edge { 1 } else { before.run + 1 }
  is_glitch = has_edge and 0 < before.run < runs[0]
  if is_glitch or run == runs[3] { return Progress { ..before, is_garbled: true } }

  is_mid_bit = run == runs[0] or run == runs[1] or run == runs[2]
  Progress {
    run,
    count: if is_mid_bit { before.count + 1 } else { before.count },
    digits: if run == runs[0] { before.digits | only_bit(before.count) } else { before.digits },
    is_garbled: false,
  }
}

// Whatever follows a reply is ignored.
pub spec fn is_over(so_far: Progress) -> Bool { so_far.is_garbled or so_far.count == reply_digits }

pub spec fn is_edge(samples: [u32], pin: Pin, t: Int) -> Bool {
  t < samples.size and is_high(samples, pin, t) != is_high(samples, pin, t - 1)
}

// A line is taken to be idle before the samples and after them.
pub spec fn is_high(samples: [u32], pin: Pin, t: Int) -> Bool {
  not (0 <= t < samples.size) or has_bit(samples[t], pin)
}

pub spec fn only_bit(place: Int) -> u32 {
  if 0 <= place < 32 { u32(1) <<% place } else { 0 }
}

// True at any rate of three or more samples a bit.
pub spec fn are_rising(runs: ShortestRuns) -> Bool { 1 < runs[0] < runs[1] < runs[2] < runs[3] }

// True if these are the fewest samples that last a half, one and a half, and so on, of a bit, when
// `bits` bits take as long as `samples` samples.
pub spec fn round_to_nearest(runs: ShortestRuns, samples: Int, bits: Int) -> Bool {
  every i, run in runs {
    2 * (run - 1) * bits < (2 * i + 1) * samples <= 2 * run * bits
  }
}
