// Why each motor gets its own line's reply, wherever the other pins make the windows start.

part of triples

spec fn marks_at<n>(edges: Edges<n>, k: Int) -> Marks {
  require 0 <= k < n

  Marks { early: edges.early[k], middle: edges.middle[k], late: edges.late[k] }
}

spec fn Marks.fault(self, is_last: Bool) -> u32 {
  opaque

  fault_of(@digits(), i32.wrap(@count()), @glitches() != 0, is_last)
}

// True if these give the reply that the marks hold, or say that it has to wait for another window.
spec fn Marks.is_read_as(self, digits: u32, fault: u32, is_last: Bool) -> Bool {
  opaque

  is_over = line.is_over(@progress(32))
  if fault == unread { return not is_last and not is_over }
  reply.is_code(fault) and (is_last or is_over) and line.ends_as(@progress(32), digits, fault)
}

proof fn a_silent_window_is_idle(marks: Marks, end: Int) {
  require marks.any() == 0
  claim marks.progress(end) == line.idle()
  decreases end

  if end > 0 { a_silent_window_is_idle(marks, end - 1) }
}

proof fn a_silent_window_has_no_digits(marks: Marks) {
  require marks.any() == 0
  claim marks.digits() == 0

  spec draft = marks.triples().aligned()
  prove draft.is_settled(32) and draft.digits == 0 by bits
  settled_digits_are_final(draft, 32, 32)
}

proof fn a_window_is_read(marks: Marks, is_last: Bool) {
  claim marks.is_read_as(marks.digits() >> 1, marks.fault(is_last), is_last)

  if marks.any() == 0 {
    a_silent_window_is_idle(marks, 32)
    a_silent_window_has_no_digits(marks)
  } else {
    digits_and_count_tell_the_line(marks)
    what_is_told_is_given(
      marks.progress(32),
      marks.digits(),
      i32(marks.count()),
      marks.glitches() != 0,
      is_last,
    )
  }
}

proof fn what_is_told_is_given(
  so_far: Progress,
  digits: u32,
  count: i32,
  has_glitch: Bool,
  is_last: Bool,
) {
  spec kept = digits & below(min(count, reply_digits))

  require 0 <= count <= 64, has_bit(digits, 0), is_told(so_far, kept, count, has_glitch)

  spec fault = fault_of(digits, count, has_glitch, is_last)
  claim if fault == unread {
    not is_last and not line.is_over(so_far)
  } else {
    reply.is_code(fault)
      and (is_last or line.is_over(so_far))
      and line.ends_as(so_far, digits >> 1, fault)
  }

  if count >= reply_digits {
    a_whole_reply_is_checked(digits)
  } else {
    a_pause_is_found(digits, count, has_glitch, is_last)
  }
}

proof fn a_pause_is_found(digits: u32, count: i32, has_glitch: Bool, is_last: Bool) {
  require 0 <= count < reply_digits, digits != 0
  claim fault_of(digits, count, has_glitch, is_last)
    == if has_glitch or has_pause(digits & below(count), count) {
      reply.garbled
    } else if is_last {
      reply.cut_short
    } else {
      unread
    } by bits
}

proof fn a_whole_reply_is_checked(digits: u32) {
  require has_bit(digits, 0)

  spec kept = digits & below(reply_digits)
  claim every telemetry: ExtendedTelemetry {
    reply.spelled_by(digits >> 1, telemetry) == reply.spelled_by(kept >> 1, telemetry)
  }

  claim if has_pause(kept, reply_digits) {
    every telemetry: ExtendedTelemetry {
      reply.spelled_by(digits >> 1, telemetry) == :fault(:garbled)
    }
  }

  spec rest = digits >> 1
  reply.later_digits_are_ignored(rest, kept >> 1)
  if has_pause(kept, reply_digits) { reply.three_zeros_are_garbled(rest) }
}

// The shortcut, for one lane.

spec fn Marks.slips(self) -> u32 {
  gains_in(@early, @late, @any()) | (losses_in(@early, @late, @any()) >> 1)
}

spec fn Marks.is_usual(self, is_last: Bool) -> Bool {
  unseen = if is_last { 0 } else { u32.max_value() }
  @glitches()
      | (@slips() & (@slips() -% 1))
      | ((@any() ^ (@any() -% 1)) & (@any() | unseen) & too_late)
    == 0
}

spec fn Marks.usual_draft(self) -> u32 {
  corrected(@any(), @slips(), gains_in(@early, @late, @any()) != 0, @early)
}

spec fn Marks.usual_digits(self) -> u32 {
  @usual_draft() >> ((@any() ^ (@any() -% 1)) & ~too_late).count_ones()
}

proof fn one_round_is_enough(marks: Marks) {
  require marks.any() != 0, marks.is_usual(true)

  spec triples = marks.triples()
  spec start = marks.any().trailing_zeros()
  claim marks.glitches() == 0
    and start < 10
    and ((marks.any() ^ (marks.any() -% 1)) & ~too_late).count_ones() == start + 1 by bits
  claim triples.losses.count_ones() <= 1 by bits
  claim (triples.gains | triples.losses) & ((triples.gains | triples.losses) -% 1) == 0 by bits
  claim after_round(triples).digits == marks.usual_draft() by bits
}

proof fn one_slip_is_corrected_anywhere(triples: Draft, start: Int) {
  require 0 <= start < 10, triples.is_settled(start), triples.digits & below(start) == 0
  require (triples.gains | triples.losses) & ((triples.gains | triples.losses) -% 1) == 0

  spec once = after_round(triples.starting_at(start))
  claim once.is_settled(32)
  claim ((once.digits >> 1) ^ (after_round(triples).digits >> (start + 1))) & 0xf_ffff == 0
}

proof fn the_shortcut_reads_alike(marks: Marks, is_last: Bool) {
  require marks.is_usual(is_last)
  claim marks.is_read_as(
    marks.usual_digits(),
    if marks.any() == 0 { reply.silent } else { 0 },
    is_last,
  )

  if marks.any() == 0 {
    a_silent_window_is_idle(marks, 32)
  } else {
    the_shortcut_has_the_digits(marks)
    digits_and_count_tell_the_line(marks)
    a_window_is_read(marks, is_last)
    prove marks.fault(is_last) == 0
    reply.later_digits_are_ignored(marks.digits() >> 1, marks.usual_digits())
  }
}

proof fn the_shortcut_has_the_digits(marks: Marks) {
  require marks.any() != 0, marks.is_usual(true)
  claim marks.count() >= reply_digits
    and ((marks.digits() >> 1) ^ marks.usual_digits()) & 0xf_ffff == 0

  spec triples = marks.triples()
  spec start = marks.any().trailing_zeros()
  one_round_is_enough(marks)
  slips_are_in_place(marks)
  prove start & 31 == start and triples.digits & below(start) == 0
  one_slip_is_corrected_anywhere(triples, start)
  settled_digits_are_final(after_round(triples.aligned()), 32, 31)
  a_shift_keeps_the_count(triples.losses, start)
  prove marks.digits() == after_round(triples.aligned()).digits
}

// From a window to all of the samples.

spec fn is_idle_before(samples: [u32], pin: Pin, end: Int) -> Bool {
  every t in 0..end { line.is_high(samples, pin, t) }
}

spec fn Marks.are_at(self, samples: [u32], pin: Pin, start: Size) -> Bool {
  start + window.size <= samples.size
    and window.are_edges(@early, @middle, @late, samples[start..start + window.size], pin)
}

proof fn marks_follow_the_line(marks: Marks, samples: [u32], pin: Pin, start: Size, end: Int) {
  require marks.are_at(samples, pin, start), is_idle_before(samples, pin, start), 0 <= end <= 32
  claim marks.progress(end) == line.progress(samples, pin, shortest_runs, start + 3 * end)
  decreases end

  if end > 0 {
    i = end - 1
    marks_follow_the_line(marks, samples, pin, start, i)
  }
}

// A digit takes at most four samples, so a reply is over within a window of its start.
proof fn a_reply_is_short(samples: [u32], pin: Pin, start: Size, taken: Int) {
  require is_idle_before(samples, pin, start), not line.is_high(samples, pin, start), taken >= 1

  spec so_far = line.progress(samples, pin, shortest_runs, start + taken)
  claim line.is_over(so_far)
    or (1 <= so_far.run <= 10
      and so_far.count < reply_digits
      and taken - so_far.run <= 4 * (so_far.count - (so_far.run + 1) / 3))

  decreases taken

  if taken == 1 {
    line.an_idle_line_waits(samples, pin, shortest_runs, start)
  } else {
    a_reply_is_short(samples, pin, start, taken - 1)
  }
}

// True if these give the line's reply, or else it's unread and hasn't begun before `end`.
spec fn is_known(digits: u32, fault: u32, samples: [u32], pin: Pin, end: Int) -> Bool {
  opaque

  if fault == unread {
    return end <= samples.size - window.size
      and line.is_high(samples, pin, 0)
      and is_idle_before(samples, pin, end)
  }

  is_read(digits, fault, samples, pin)
}

spec fn is_read(digits: u32, fault: u32, samples: [u32], pin: Pin) -> Bool {
  reply.is_code(fault) and every telemetry: ExtendedTelemetry {
    reply.reply_for(digits, fault, telemetry)
      == line.reply_on(samples, pin, shortest_runs, telemetry)
  }
}

proof fn a_window_reads_the_line(
  marks: Marks,
  digits: u32,
  fault: u32,
  samples: [u32],
  pin: Pin,
  start: Size,
) {
  require marks.are_at(samples, pin, start),
    is_idle_before(samples, pin, start),
    line.is_high(samples, pin, 0)
  require marks.is_read_as(digits, fault, start + window.size == samples.size)
  claim is_known(digits, fault, samples, pin, start + 1)

  marks_follow_the_line(marks, samples, pin, start, 32)
  if not line.is_high(samples, pin, start) { a_reply_is_short(samples, pin, start, window.size) }
  if line.is_over(marks.progress(32)) {
    line.an_ended_line_stays(samples, pin, shortest_runs, start + window.size, samples.size)
  }
}

proof fn a_waiting_line_is_idle(samples: [u32], pin: Pin, waiting: u32, from: Int, to: Int) {
  require 0 <= from <= to <= samples.size, has_bit(waiting, pin), is_idle_before(samples, pin, from)
  require every t in from..to { samples[t] & waiting == waiting }
  claim is_idle_before(samples, pin, to)
}

proof fn the_first_sample_is_checked(
  digits: u32,
  fault: u32,
  samples: [u32],
  pin: Pin,
  start: Size,
) {
  require start + window.size <= samples.size
  require fault == if samples[0] & (u32(1) << pin) == 0 { reply.not_idle } else { unread }
  require if has_bit(samples[0], pin) { is_idle_before(samples, pin, start) }
  claim is_known(digits, fault, samples, pin, start)
}

// The same, for all of the lanes.

spec fn are_edges_at<n>(edges: Edges<n>, samples: [u32], wiring: Wiring, start: Size) -> Bool {
  start + window.size <= samples.size and every k in 0..n {
    if wiring.is_in_use(k) { marks_at(edges, k).are_at(samples, wiring.pin(k), start) }
  }
}

spec fn are_known<n>(
  digits: [u32; n],
  faults: [u32; n],
  samples: [u32],
  wiring: Wiring,
  end: Int,
) -> Bool {
  every k in 0..n {
    if wiring.is_in_use(k) { is_known(digits[k], faults[k], samples, wiring.pin(k), end) }
  }
}

proof fn a_window_adds_what_it_read<n>(
  before: Lines<n>,
  added: Lines<n>,
  digits: [u32; n],
  faults: [u32; n],
  edges: Edges<n>,
  samples: [u32],
  wiring: Wiring,
  start: Size,
) {
  require are_edges_at(edges, samples, wiring, start),
    are_known(before.digits, before.faults, samples, wiring, start)
  require every k in 0..n {
    marks_at(edges, k)
      .is_read_as(added.digits[k], added.faults[k], start + window.size == samples.size)
  }

  require every k in 0..n {
    digits[k] == if before.faults[k] == unread { added.digits[k] } else { before.digits[k] }
  }

  require every k in 0..n {
    faults[k] == if before.faults[k] == unread { added.faults[k] } else { before.faults[k] }
  }

  claim are_known(digits, faults, samples, wiring, start + 1)

  prove every k in 0..n {
    if wiring.is_in_use(k) {
      is_known(digits[k], faults[k], samples, wiring.pin(k), start + 1)
    }
  } by {
    if before.faults[k] == unread {
      a_window_reads_the_line(
        marks_at(edges, k),
        digits[k],
        faults[k],
        samples,
        wiring.pin(k),
        start,
      )
    }
  }
}

proof fn idle_samples_are_skipped<n>(
  digits: [u32; n],
  faults: [u32; n],
  samples: [u32],
  wiring: Wiring,
  waiting: u32,
  from: Int,
  to: Int,
) {
  require 0 <= from <= to <= samples.size - window.size,
    are_known(digits, faults, samples, wiring, from)
  require every k in 0..n {
    if wiring.is_in_use(k) and faults[k] == unread { has_bit(waiting, wiring.pin(k)) }
  }

  require every t in from..to { samples[t] & waiting == waiting }
  claim are_known(digits, faults, samples, wiring, to)

  prove every k in 0..n {
    if wiring.is_in_use(k) { is_known(digits[k], faults[k], samples, wiring.pin(k), to) }
  } by {
    if faults[k] == unread {
      a_waiting_line_is_idle(samples, wiring.pin(k), waiting, from, to)
    }
  }
}
