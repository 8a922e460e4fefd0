// Why one lane of a window gives what `line.step` makes of the same 96 samples.
//
// Up to the first glitch, the line's progress after each triple is in step with `spelling`. It's
// only a digit behind if its last edge was late, since that run hasn't reached the middle of a bit.

part of triples

// One lane of `Edges`.
data Marks { early: u32, middle: u32, late: u32 }

// What the code works out from them.

spec fn Marks.any(self) -> u32 { @early | @middle | @late }

spec fn Marks.glitches(self) -> u32 { glitches_in(@early, @middle, @late) }

spec fn Marks.triples(self) -> Draft {
  counted = @glitches() ^ (@glitches() -% 1)
  Draft {
    digits: @any(),
    gains: gains_in(@early, @late, @any()) & ~@middle & counted,
    losses: (losses_in(@early, @late, @any()) & counted) >> 1,
    early: @early,
  }
}

spec fn Marks.count(self) -> Int {
  draft = @triples().aligned()
  ends_late = @glitches() == 0 and (@early | @middle) & ~@late < @late
  @glitches().trailing_zeros()
    - (@any().trailing_zeros() & 31)
    + draft.gains.count_ones()
    - draft.losses.count_ones()
    - if ends_late { 1 } else { 0 }
}

// What the line makes of them.

spec fn Marks.progress(self, end: Int) -> Progress {
  decreases end

  if end <= 0 { return line.idle() }
  after_triple(
    @progress(end - 1),
    has_bit(@early, end - 1),
    has_bit(@middle, end - 1),
    has_bit(@late, end - 1),
  )
}

spec fn after_triple(before: Progress, early: Bool, middle: Bool, late: Bool) -> Progress {
  line.step(
    line.step(line.step(before, early, shortest_runs), middle, shortest_runs),
    late,
    shortest_runs,
  )
}

// These say whether the last edge before triple i was early, or late.
spec fn Marks.was_early(self, i: Int) -> Bool {
  only_early = @early & ~@late
  only_early & below(i) > @any() & ~only_early & below(i)
}

spec fn Marks.was_late(self, i: Int) -> Bool { @late & below(i) > @any() & ~@late & below(i) }

// What decides how a triple is spelled.
data Context {
  was_early: Bool,
  was_late: Bool,
  was_just_late: Bool,  // The last sample had an edge.
  early: Bool,          // The next one has.
}

spec fn Marks.context(self, i: Int) -> Context {
  Context {
    was_early: @was_early(i),
    was_late: @was_late(i),
    was_just_late: has_bit(@late, i - 1),
    early: has_bit(@early, i),
  }
}

spec fn Context.next(self, middle: Bool, late: Bool, next_early: Bool) -> Context {
  has_edge = @early or middle or late
  Context {
    was_early: if has_edge { @early and not late } else { @was_early },
    was_late: if has_edge { late } else { @was_late },
    was_just_late: late,
    early: next_early,
  }
}

spec fn Context.has_glitch(self, middle: Bool, late: Bool, next_early: Bool) -> Bool {
  (middle and (@early or late)) or (late and next_early)
}

spec fn Context.spell(
  self,
  before: Spelling,
  middle: Bool,
  late: Bool,
  next_early: Bool,
) -> Spelling {
  has_edge = @early or middle or late
  with_triple(
    before,
    has_edge,
    late and not middle and (@early or @was_early),
    not has_edge and @was_late and next_early,
    @early,
  )
}

proof fn marks_give_slips(marks: Marks, i: Int) {
  require 0 <= i < 32, i <= marks.glitches().trailing_zeros()

  spec (early, middle, late) =
    (has_bit(marks.early, i), has_bit(marks.middle, i), has_bit(marks.late, i))
  spec has_edge = early or middle or late
  claim has_bit(marks.any(), i) == has_edge by bits
  claim has_bit(marks.triples().gains, i)
    == (late and not middle and (early or marks.was_early(i))) by bits
  claim has_bit(marks.triples().losses, i)
    == (not has_edge and marks.was_late(i) and has_bit(marks.early, i + 1)) by bits
  claim (i == marks.glitches().trailing_zeros())
    == ((middle and (early or late)) or (late and has_bit(marks.early, i + 1))) by bits
}

proof fn marks_give_the_next_context(marks: Marks, i: Int) {
  require 0 <= i < 32

  spec (early, middle, late) =
    (has_bit(marks.early, i), has_bit(marks.middle, i), has_bit(marks.late, i))
  claim marks.was_early(i + 1)
    == if early or middle or late { early and not late } else { marks.was_early(i) } by bits
  claim marks.was_late(i + 1)
    == if early or middle or late { late } else { marks.was_late(i) } by bits
}

proof fn marks_are_spelled(marks: Marks, i: Int, before: Spelling) {
  require 0 <= i < 32, i <= marks.glitches().trailing_zeros()

  spec (middle, late, next_early) =
    (has_bit(marks.middle, i), has_bit(marks.late, i), has_bit(marks.early, i + 1))
  claim marks.context(i + 1) == marks.context(i).next(middle, late, next_early)
  claim with_triple_at(before, marks.triples(), i)
    == marks.context(i).spell(before, middle, late, next_early)
  claim (i == marks.glitches().trailing_zeros())
    == marks.context(i).has_glitch(middle, late, next_early)

  marks_give_slips(marks, i)
  marks_give_the_next_context(marks, i)
}

// True if the tally is what has been spelled, but for a digit that a late edge hasn't reached.
spec fn in_step(tally: Tally, spelled: Spelling, context: Context) -> Bool {
  is_ahead = context.was_late and not context.early
  tally.run >= 0
    and tally.spelled.count >= 0
    and context.was_early == (tally.run > 0 and tally.run % 3 == 0)
    and context.was_late == (tally.run % 3 == 1)
    and context.was_just_late == (tally.run == 1)
    and not (context.was_just_late and context.early)
    and (spelled.count == 0) == (tally.run == 0)
    and spelled == if is_ahead { with_digit(tally.spelled, tally.run == 1) } else { tally.spelled }
}

proof fn a_triple_agrees(so_far: Progress, tally: Tally, early: Bool, middle: Bool, late: Bool) {
  require agrees(so_far, tally), not (early and tally.run == 1), not (middle and (early or late))
  claim agrees(after_triple(so_far, early, middle, late), tally.step(early).step(middle).step(late))

  a_sample_agrees(so_far, tally, early)
}

spec fn Marks.tally(self, end: Int) -> Tally {
  decreases end

  if end <= 0 {
    return Tally { run: 0, spelled: Spelling { count: 0, digits: 0 } }
  }

  @tally(end - 1)
    .step(has_bit(@early, end - 1))
    .step(has_bit(@middle, end - 1))
    .step(has_bit(@late, end - 1))
}

proof fn triples_keep_step(marks: Marks, end: Int) {
  require 0 <= end <= marks.glitches().trailing_zeros()
  claim in_step(marks.tally(end), spelling(marks.triples(), end), marks.context(end))
  claim agrees(marks.progress(end), marks.tally(end))
  decreases end

  if end > 0 {
    i = end - 1
    (early, middle, late) =
      (has_bit(marks.early, i), has_bit(marks.middle, i), has_bit(marks.late, i))
    triples_keep_step(marks, i)
    marks_are_spelled(marks, i, spelling(marks.triples(), i))
    a_triple_agrees(marks.progress(i), marks.tally(i), early, middle, late)
  }
}

// The tally at a glitch's first edge, which is in this triple.
spec fn at_glitch(tally: Tally, early: Bool, middle: Bool) -> Tally {
  if early and middle { return tally.step(true) }
  if middle { tally.step(false).step(true) } else { tally.step(early).step(false).step(true) }
}

proof fn a_glitch_is_spelled(
  tally: Tally,
  spelled: Spelling,
  context: Context,
  middle: Bool,
  late: Bool,
  next_early: Bool,
) {
  require in_step(tally, spelled, context), context.has_glitch(middle, late, next_early)
  claim context.spell(spelled, middle, late, next_early)
    == with_digit(at_glitch(tally, context.early, middle).spelled, true)
}

proof fn a_glitch_ends_the_line(
  so_far: Progress,
  tally: Tally,
  early: Bool,
  middle: Bool,
  late: Bool,
  next_early: Bool,
) {
  require agrees(so_far, tally),
    not (early and tally.run == 1),
    (middle and (early or late)) or (late and next_early)

  spec last = at_glitch(tally, early, middle).spelled
  spec ended = line.step(after_triple(so_far, early, middle, late), next_early, shortest_runs)
  claim is_told(ended, last.digits, last.count, true) and last.is_sound()
  claim if middle { ended == after_triple(so_far, early, middle, late) }

  a_sample_agrees(so_far, tally, early)
}

proof fn an_ended_line_stays(marks: Marks, i: Int, end: Int) {
  require 0 <= i <= end, line.is_over(marks.progress(i))
  claim marks.progress(end) == marks.progress(i)
  decreases end

  if i < end { an_ended_line_stays(marks, i, end - 1) }
}

// The triples that count: those up to the first glitch's.
spec fn Marks.end(self) -> Int { min(@glitches().trailing_zeros() + 1, 32) }

proof fn slips_are_counted(triples: Draft, end: Int) {
  spec start = triples.digits.trailing_zeros()

  require start <= end <= 32, triples.is_settled(start)

  claim spelling(triples, end).count
    == end
      - start
      + (triples.gains & below(end)).count_ones()
      - (triples.losses & below(end)).count_ones()
  claim if end > start { spelling(triples, end).count > 0 }

  decreases end

  if end == start {
    nothing_is_spelled_before(triples, start)
  } else {
    slips_are_counted(triples, end - 1)
    one_more_bit_is_counted(triples.gains, end - 1)
    one_more_bit_is_counted(triples.losses, end - 1)
    slips_are_apart(triples, end - 1)
  }
}

proof fn slips_are_apart(triples: Draft, i: Int) {
  require 0 <= i < 32, triples.is_settled(0)
  claim not (has_bit(triples.losses, i)
    and (has_bit(triples.gains, i) or has_bit(triples.digits, i))) by bits
  claim if i == triples.digits.trailing_zeros() { has_bit(triples.digits, i) } by bits
}

proof fn one_more_bit_is_counted(word: u32, i: Int) {
  require 0 <= i < 32
  claim (word & below(i + 1)).count_ones()
    == (word & below(i)).count_ones() + if has_bit(word, i) { 1 } else { 0 }
}

proof fn a_shift_keeps_the_count(word: u32, start: Int) {
  require 0 <= start < 32, word & below(start) == 0
  claim bits_from(word, start).count_ones() == word.count_ones() by { cases start }
}

proof fn slips_are_in_place(marks: Marks) {
  spec triples = marks.triples()
  spec start = marks.any().trailing_zeros()
  claim triples.is_settled(0) by bits
  claim triples.has_spaced_losses() by bits
  claim triples.gains & below(start) == 0 and triples.losses & below(start) == 0 by bits
  claim triples.gains & below(marks.end()) == triples.gains
    and triples.losses & below(marks.end()) == triples.losses by bits
  claim start <= marks.glitches().trailing_zeros() by bits
  claim marks.was_late(32) == ((marks.early | marks.middle) & ~marks.late < marks.late) by bits
  claim if marks.glitches().trailing_zeros() == 31 { has_bit(marks.middle, 31) } by bits
}

proof fn the_count_is_spelled(marks: Marks) {
  require marks.any() != 0

  spec is_short = marks.glitches() != 0 or marks.was_late(32)
  claim marks.count() == spelling(marks.triples(), marks.end()).count - if is_short { 1 } else { 0 }

  spec start = marks.any().trailing_zeros()
  prove start < 32 and start & 31 == start
  slips_are_in_place(marks)
  slips_are_counted(marks.triples(), marks.end())
  a_shift_keeps_the_count(marks.triples().gains, start)
  a_shift_keeps_the_count(marks.triples().losses, start)
}

spec fn Marks.digits(self) -> u32 { final_digits(@triples().aligned(), 32) }

proof fn digits_and_count_tell_the_line(marks: Marks) {
  require marks.any() != 0

  spec count = marks.count()
  claim 0 <= count <= 64 and has_bit(marks.digits(), 0)
  claim is_told(
    marks.progress(32),
    marks.digits() & below(min(count, reply_digits)),
    count,
    marks.glitches() != 0,
  )

  spec glitch = marks.glitches().trailing_zeros()
  spec whole = spelling(marks.triples(), marks.end())
  the_count_is_spelled(marks)
  corrections_spell_the_triples(marks.triples(), marks.end())
  if marks.glitches() == 0 {
    a_clean_window_is_told(marks)
    the_last_digit_is_dropped(marks.digits(), marks.tally(32).spelled, whole)
  } else {
    a_glitched_window_is_told(marks)
    the_last_digit_is_dropped(marks.digits(), marks.tally_at_glitch(), whole)
  }
}

// True if `whole` is `spelled`, or has one more digit, and starts with a one.
spec fn extends(whole: Spelling, spelled: Spelling) -> Bool {
  spelled.is_sound()
    and (whole == with_digit(spelled, true)
      or (spelled.count > 0 and (whole == spelled or whole == with_digit(spelled, false))))
}

proof fn the_last_digit_is_dropped(digits: u32, spelled: Spelling, whole: Spelling) {
  require extends(whole, spelled), digits & below(min(whole.count, reply_digits)) == whole.digits
  claim has_bit(digits, 0) and digits & below(min(spelled.count, reply_digits)) == spelled.digits

  if spelled.count < reply_digits and whole != spelled {
    a_digit_is_masked_off(digits, spelled.digits, spelled.count)
  }
}

proof fn a_digit_is_masked_off(digits: u32, fewer: u32, count: Int) {
  require 0 <= count < reply_digits, fewer & ~below(count) == 0

  spec more = digits & below(count + 1)
  claim if more == fewer or more == fewer | line.only_bit(count) {
    digits & below(count) == fewer
  } by bits
}

proof fn a_clean_window_is_told(marks: Marks) {
  require marks.any() != 0, marks.glitches() == 0

  spec last = marks.tally(32).spelled
  spec whole = spelling(marks.triples(), 32)
  claim extends(whole, last) and last.count == whole.count - if marks.was_late(32) { 1 } else { 0 }
  claim is_told(marks.progress(32), last.digits, last.count, false)

  triples_keep_step(marks, 32)
  slips_are_in_place(marks)
  slips_are_counted(marks.triples(), 32)
}

spec fn Marks.tally_at_glitch(self) -> Spelling {
  i = @glitches().trailing_zeros()
  at_glitch(@tally(i), has_bit(@early, i), has_bit(@middle, i)).spelled
}

proof fn a_glitched_window_is_told(marks: Marks) {
  require marks.glitches() != 0

  spec last = marks.tally_at_glitch()
  claim spelling(marks.triples(), marks.end()) == with_digit(last, true) and last.is_sound()
  claim is_told(marks.progress(32), last.digits, last.count, true)

  spec i = marks.glitches().trailing_zeros()
  spec (early, middle, late) =
    (has_bit(marks.early, i), has_bit(marks.middle, i), has_bit(marks.late, i))
  spec next_early = has_bit(marks.early, i + 1)
  triples_keep_step(marks, i)
  marks_are_spelled(marks, i, spelling(marks.triples(), i))
  a_glitch_is_spelled(
    marks.tally(i),
    spelling(marks.triples(), i),
    marks.context(i),
    middle,
    late,
    next_early,
  )
  a_glitch_ends_the_line(marks.progress(i), marks.tally(i), early, middle, late, next_early)
  spec ended = line.step(marks.progress(i + 1), next_early, shortest_runs)
  prove is_told(ended, last.digits, last.count, true)
  if i < 31 {
    prove marks.progress(i + 2) == ended
    an_ended_line_stays(marks, i + 2, 32)
  }
}
