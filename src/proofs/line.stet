// Facts about a line's progress, for any way of reading it.

part of line

// True if a reader's digits and fault give the line's outcome, with extended telemetry on or off.
pub spec fn ends_as(so_far: Progress, digits: u32, fault: u32) -> Bool {
  every telemetry: ExtendedTelemetry {
    reply.reply_for(digits, fault, telemetry) == outcome(so_far, telemetry)
  }
}

pub proof fn an_idle_line_waits(samples: [u32], pin: Pin, runs: ShortestRuns, end: Int) {
  require every t in 0..end { is_high(samples, pin, t) }
  claim progress(samples, pin, runs, end) == idle()
  decreases end

  if end > 0 { an_idle_line_waits(samples, pin, runs, end - 1) }
}

pub proof fn an_ended_line_stays(samples: [u32], pin: Pin, runs: ShortestRuns, from: Int, to: Int) {
  require 0 <= from <= to, is_over(progress(samples, pin, runs, from))
  claim progress(samples, pin, runs, to) == progress(samples, pin, runs, from)
  decreases to

  if from < to { an_ended_line_stays(samples, pin, runs, from, to - 1) }
}
