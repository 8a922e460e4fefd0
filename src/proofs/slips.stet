// Why correcting a draft's slips, one in each round, spells the right digits.
//
// `spelling` goes through the triples in order, and adds no digit for a loss and two for a gain.
// The rounds of corrections do the same in place. They drop what they shift out of a lane's 32
// bits, but losses are too far apart to bring that gap down into a reply's 21 digits.

part of triples

// One lane of `Drafts`.
data Draft { digits: u32, gains: u32, losses: u32, early: u32 }

spec fn Drafts.lane<n>(self, k: Int) -> Draft {
  require 0 <= k < n

  Draft { digits: @digits[k], gains: @gains[k], losses: @losses[k], early: @early[k] }
}

spec fn after_round(draft: Draft) -> Draft {
  slips = draft.gains | draft.losses
  slip = slips & ~(slips -% 1)
  is_gain = draft.gains & slip != 0
  Draft {
    digits: corrected(draft.digits, slip, is_gain, draft.early),
    gains: if is_gain { (draft.gains ^ slip) <<% 1 } else { draft.gains >> 1 },
    losses: if is_gain { draft.losses <<% 1 } else { (draft.losses ^ slip) >> 1 },
    early: if is_gain { draft.early <<% 1 } else { draft.early >> 1 },
  }
}

spec fn final_digits(draft: Draft, rounds: Int) -> u32 {
  decreases rounds

  if rounds <= 0 { draft.digits } else { final_digits(after_round(draft), rounds - 1) }
}

// `count` has no limit, but only a reply's digits are kept.
spec data Spelling { count: Int, digits: u32 }

// What the triples before `end` spell. Those before the first edge are passed over.
spec fn spelling(triples: Draft, end: Int) -> Spelling {
  claim 0 <= result.count <= 2 * max(end, 0)
  decreases end

  if end <= 0 { return Spelling { count: 0, digits: 0 } }
  with_triple_at(spelling(triples, end - 1), triples, end - 1)
}

spec fn with_triple_at(before: Spelling, draft: Draft, i: Int) -> Spelling {
  with_triple(
    before,
    has_bit(draft.digits, i),
    has_bit(draft.gains, i),
    has_bit(draft.losses, i),
    has_bit(draft.early, i),
  )
}

spec fn with_triple(
  before: Spelling,
  has_edge: Bool,
  is_gain: Bool,
  is_loss: Bool,
  is_early: Bool,
) -> Spelling {
  if is_loss or (before.count == 0 and not has_edge) { return before }
  with_digit(if is_gain { with_digit(before, is_early) } else { before }, has_edge)
}

spec fn with_digit(before: Spelling, is_one: Bool) -> Spelling {
  Spelling { count: before.count + 1, digits: before.digits | digit_at(before.count, is_one) }
}

spec fn digit_at(place: Int, is_one: Bool) -> u32 {
  if is_one and place < reply_digits { line.only_bit(place) } else { 0 }
}

spec fn below(place: Int) -> u32 {
  if place <= 0 { 0 } else { line.only_bit(place) -% 1 }
}

spec fn bits_from(word: u32, place: Int) -> u32 {
  if 0 <= place < 32 { word >> place } else { 0 }
}

spec fn Draft.starting_at(self, place: Int) -> Draft {
  Draft {
    digits: bits_from(@digits, place),
    gains: bits_from(@gains, place),
    losses: bits_from(@losses, place),
    early: bits_from(@early, place),
  }
}

// True if no more rounds can change the digits below this place.
spec fn Draft.is_settled(self, place: Int) -> Bool {
  @losses & (@digits | @gains) == 0 and (@gains | @losses) & below(place) == 0
}

// True if there are at least two digits from each loss to the next.
spec fn Draft.has_spaced_losses(self) -> Bool {
  @losses & ((@losses >> 1) | ((@losses >> 2) & ~(@gains >> 1))) == 0
}

spec fn Draft.agrees_with(self, other: Draft, width: Int) -> Bool {
  ((@digits ^ other.digits)
        | (@gains ^ other.gains)
        | (@losses ^ other.losses)
        | (@early ^ other.early))
      & below(width)
    == 0
}

// What's left after the first bit, in a lane with this many bits to spare.
spec fn Draft.rest(self, width: Int) -> Draft {
  Draft {
    digits: (@digits >> 1) & below(width),
    gains: (@gains >> 1) & below(width),
    losses: (@losses >> 1) & below(width),
    early: (@early >> 1) & below(width),
  }
}

proof fn a_round_keeps_settled_digits(draft: Draft, place: Int) {
  require 0 <= place <= 32, draft.is_settled(place)
  claim after_round(draft).is_settled(place) by bits
  claim after_round(draft).digits & below(place) == draft.digits & below(place) by bits
}

proof fn settled_digits_are_final(draft: Draft, place: Int, rounds: Int) {
  require 0 <= place <= 32, draft.is_settled(place)
  claim final_digits(draft, rounds) & below(place) == draft.digits & below(place)
  decreases rounds

  if rounds > 0 {
    a_round_keeps_settled_digits(draft, place)
    settled_digits_are_final(after_round(draft), place, rounds - 1)
  }
}

proof fn a_whole_reply_is_kept(triples: Draft, i: Int, end: Int) {
  require 0 <= i <= end, spelling(triples, i).count >= reply_digits
  claim spelling(triples, end).count >= reply_digits
    and spelling(triples, end).digits == spelling(triples, i).digits
  decreases end

  if i < end { a_whole_reply_is_kept(triples, i, end - 1) }
}

// True if the draft has spelled `so_far`, and goes on with the triples from i. Each of the losses
// that it has corrected has left a bit at the top that means nothing.
spec fn Draft.has_reached(self, so_far: Spelling, triples: Draft, i: Int, lost: Int) -> Bool {
  opaque

  place = min(so_far.count, reply_digits)
  0 <= place
    and @is_settled(place)
    and @digits & below(place) == so_far.digits
    and (so_far.count > 0 or has_bit(triples.digits, i))
    and if so_far.count < reply_digits {
      @starting_at(place).agrees_with(triples.starting_at(i), 32 - lost - place)
        and 0 <= 2 * lost <= place + 1 - reserve(triples, i)
    } else {
      true
    }
}

// How many digits have to be in hand to pay for a loss that's just ahead.
spec fn reserve(triples: Draft, i: Int) -> Int {
  if has_bit(triples.losses, i) { return 2 }
  if has_bit(triples.losses, i + 1) and not has_bit(triples.gains, i) { 1 } else { 0 }
}

spec fn Draft.slips_at(self, place: Int) -> Bool {
  has_bit(@gains, place) or has_bit(@losses, place)
}

spec fn Draft.past(self, place: Int) -> Draft {
  if @slips_at(place) { after_round(self) } else { self }
}

proof fn a_round_spells_a_triple(draft: Draft, count: Int) {
  require 0 <= count < reply_digits, draft.is_settled(count), count > 0 or has_bit(draft.digits, 0)

  spec next = with_triple_at(Spelling { count, digits: draft.digits & below(count) }, draft, count)
  spec place = min(next.count, reply_digits)
  claim draft.past(count).is_settled(place)
  claim draft.past(count).digits & below(place) == next.digits
  claim draft.past(count).starting_at(next.count) == draft.starting_at(count).rest(32 - next.count)

  if has_bit(draft.losses, count) {
    a_loss_is_corrected(draft, count)
    a_round_keeps_settled_digits(draft, count)
  } else if has_bit(draft.gains, count) {
    a_gain_is_corrected(draft, count)
  } else {
    a_plain_triple_is_a_digit(draft, count)
  }
}

proof fn a_loss_is_corrected(draft: Draft, count: Int) {
  require 0 <= count < reply_digits, draft.is_settled(count), has_bit(draft.losses, count)
  claim after_round(draft).starting_at(count) == draft.starting_at(count).rest(32 - count) by {
    cases count
  }
}

proof fn a_gain_is_corrected(draft: Draft, count: Int) {
  require 0 <= count < reply_digits, draft.is_settled(count), has_bit(draft.gains, count)

  spec place = min(count + 2, reply_digits)
  claim after_round(draft).is_settled(place) by bits
  claim after_round(draft).digits & below(place)
    == (draft.digits & below(count))
      | digit_at(count, has_bit(draft.early, count))
      | digit_at(count + 1, has_bit(draft.digits, count)) by bits
  claim after_round(draft).starting_at(count + 2) == draft.starting_at(count).rest(30 - count) by {
    cases count
  }
}

proof fn a_plain_triple_is_a_digit(draft: Draft, count: Int) {
  require 0 <= count < reply_digits, draft.is_settled(count), not draft.slips_at(count)
  claim draft.is_settled(count + 1) by bits
  claim draft.digits & below(count + 1)
    == (draft.digits & below(count)) | digit_at(count, has_bit(draft.digits, count)) by bits
  claim draft.starting_at(count + 1) == draft.starting_at(count).rest(31 - count)
}

proof fn the_rest_agrees(a: Draft, b: Draft, width: Int, room: Int, narrower: Int) {
  require 1 <= width <= 32, a.agrees_with(b, width), 0 <= narrower < width, narrower <= room <= 32
  claim a.rest(room).agrees_with(b.rest(32), narrower) by bits
  claim has_bit(a.digits, 0) == has_bit(b.digits, 0)
    and has_bit(a.gains, 0) == has_bit(b.gains, 0)
    and has_bit(a.losses, 0) == has_bit(b.losses, 0)
    and has_bit(a.early, 0) == has_bit(b.early, 0) by bits
}

proof fn starting_further_on(draft: Draft, i: Int) {
  require 0 <= i < 32

  spec rest = draft.starting_at(i)
  claim draft.starting_at(i + 1) == rest.rest(32) by bits
  claim has_bit(rest.digits, 0) == has_bit(draft.digits, i)
    and has_bit(rest.gains, 0) == has_bit(draft.gains, i)
    and has_bit(rest.losses, 0) == has_bit(draft.losses, i)
    and has_bit(rest.early, 0) == has_bit(draft.early, i) by bits
}

proof fn losses_are_paid_for(triples: Draft, i: Int) {
  require 0 <= i < 32, triples.has_spaced_losses()
  claim if has_bit(triples.losses, i) { reserve(triples, i + 1) == 0 } by bits
}

proof fn the_next_triple_is_reached(
  draft: Draft,
  so_far: Spelling,
  triples: Draft,
  i: Int,
  lost: Int,
) {
  require 0 <= i < 32, triples.has_spaced_losses(), so_far.count < reply_digits
  require draft.has_reached(so_far, triples, i, lost)

  spec next = with_triple_at(so_far, triples, i)
  spec next_lost = lost + if has_bit(triples.losses, i) { 1 } else { 0 }
  claim draft.past(so_far.count).has_reached(next, triples, i + 1, next_lost)

  spec count = so_far.count
  starting_further_on(draft, count)
  starting_further_on(triples, i)
  losses_are_paid_for(triples, i)
  the_rest_agrees(
    draft.starting_at(count),
    triples.starting_at(i),
    32 - lost - count,
    32 - next.count,
    32 - next_lost - next.count,
  )
  a_round_spells_a_triple(draft, count)
  prove next
    == with_triple_at(Spelling { count, digits: draft.digits & below(count) }, draft, count)
}

proof fn rounds_spell_the_triples(
  draft: Draft,
  rounds: Int,
  triples: Draft,
  i: Int,
  end: Int,
  lost: Int,
) {
  require 0 <= i <= end <= 32, rounds >= 32 - i, triples.has_spaced_losses()
  require draft.has_reached(spelling(triples, i), triples, i, lost)

  spec whole = spelling(triples, end)
  claim final_digits(draft, rounds) & below(min(whole.count, reply_digits)) == whole.digits

  decreases end - i

  spec so_far = spelling(triples, i)
  if i == end or so_far.count >= reply_digits {
    settled_digits_are_final(draft, min(so_far.count, reply_digits), rounds)
    if i < end { a_whole_reply_is_kept(triples, i, end) }
  } else {
    the_next_triple_is_reached(draft, so_far, triples, i, lost)
    rounds_spell_the_triples(
      draft.past(so_far.count),
      if draft.slips_at(so_far.count) { rounds - 1 } else { rounds },
      triples,
      i + 1,
      end,
      lost + if has_bit(triples.losses, i) { 1 } else { 0 },
    )
  }
}

proof fn nothing_is_spelled_before(triples: Draft, end: Int) {
  require 0 <= end <= triples.digits.trailing_zeros()
  claim spelling(triples, end) == Spelling { count: 0, digits: 0 }
  decreases end

  if end > 0 { nothing_is_spelled_before(triples, end - 1) }
}

// A draft starts at its first edge.
spec fn Draft.aligned(self) -> Draft { @starting_at(@digits.trailing_zeros() & 31) }

proof fn corrections_spell_the_triples(triples: Draft, end: Int) {
  require triples.digits != 0, triples.digits.trailing_zeros() <= end <= 32
  require triples.is_settled(0), triples.has_spaced_losses()

  spec whole = spelling(triples, end)
  claim final_digits(triples.aligned(), 32) & below(min(whole.count, reply_digits)) == whole.digits

  spec start = triples.digits.trailing_zeros()
  nothing_is_spelled_before(triples, start)
  rounds_spell_the_triples(triples.aligned(), 32, triples, start, end, 0)
}
