// A simpler way to follow a line at three samples a bit, which is how `fault_of` sees it.
//
// A tally never stops: it goes on adding zeros through a pause, and counting after the reply. But
// up to the first glitch, its digits and its count say just what the line's progress is.

part of triples

spec data Tally { run: Int, spelled: Spelling }

spec fn Tally.step(self, has_edge: Bool) -> Tally {
  run = if has_edge { 1 } else if @run == 0 { 0 } else { @run + 1 }
  Tally { run, spelled: if run % 3 == 2 { with_digit(@spelled, run == 2) } else { @spelled } }
}

// True if it starts with a one, and has nothing past its count.
spec fn Spelling.is_sound(self) -> Bool {
  @count >= 0
    and @digits & ~below(min(@count, reply_digits)) == 0
    and (@count == 0 or has_bit(@digits, 0))
}

spec fn has_pause(digits: u32, count: Int) -> Bool {
  opaque

  zeros = ~digits & below(count)
  zeros & (zeros >> 1) & (zeros >> 2) != 0
}

// True if the last run's digits are a one and then zeros, which are this many in all.
spec fn ends_with_run(digits: u32, count: Int, bits: Int) -> Bool {
  opaque

  bits == 0 or (0 < bits <= count and digits & ~below(count - bits) == line.only_bit(count - bits))
}

spec fn agrees(so_far: Progress, tally: Tally) -> Bool {
  opaque

  spelled = tally.spelled
  if tally.run == 0 {
    return so_far == line.idle() and spelled == Spelling { count: 0, digits: 0 }
  }

  if tally.run < 0 or not spelled.is_sound() or (spelled.count == 0 and tally.run > 1) {
    return false
  }

  if so_far.is_garbled {
    return has_pause(spelled.digits, min(spelled.count, reply_digits))
  }

  if so_far.digits != spelled.digits or so_far.count != min(spelled.count, reply_digits) {
    return false
  }

  so_far.count == reply_digits
    or (so_far.run == tally.run
      and tally.run <= 10
      and ends_with_run(spelled.digits, spelled.count, (tally.run + 1) / 3)
      and not has_pause(spelled.digits, spelled.count))
}

proof fn a_one_is_added(digits: u32, count: Int) {
  require 0 <= count < reply_digits, digits & ~below(count) == 0

  spec with_one = digits | line.only_bit(count)
  claim with_one & ~below(count + 1) == 0
    and has_bit(with_one, 0) == (count == 0 or has_bit(digits, 0)) by bits
  claim ends_with_run(with_one, count + 1, 1) by bits
  claim has_pause(with_one, count + 1) == has_pause(digits, count) by bits
}

proof fn a_zero_is_added(digits: u32, count: Int, bits: Int) {
  require 0 <= count < reply_digits, digits & ~below(count) == 0, 0 <= bits <= 3
  claim digits & ~below(count + 1) == 0 by bits
  claim if has_pause(digits, count) { has_pause(digits, count + 1) } by bits
  claim if bits > 0 and ends_with_run(digits, count, bits) and not has_pause(digits, count) {
    ends_with_run(digits, count + 1, bits + 1) and has_pause(digits, count + 1) == (bits == 3)
  } by bits
}

proof fn a_sample_agrees(so_far: Progress, tally: Tally, has_edge: Bool) {
  require agrees(so_far, tally), not (has_edge and tally.run == 1)
  claim agrees(line.step(so_far, has_edge, shortest_runs), tally.step(has_edge))

  spec spelled = tally.spelled
  if tally.run != 0 and spelled.count < reply_digits {
    a_one_is_added(spelled.digits, spelled.count)
    a_zero_is_added(spelled.digits, spelled.count, min((tally.run + 1) / 3, 3))
  }
}

// True if the line's progress is what `fault_of` would say of these.
spec fn is_told(so_far: Progress, digits: u32, count: Int, has_glitch: Bool) -> Bool {
  if count >= reply_digits {
    return if so_far.is_garbled {
      has_pause(digits, reply_digits)
    } else {
      so_far.count == reply_digits and so_far.digits == digits
    }
  }

  if has_glitch or has_pause(digits, count) {
    so_far.is_garbled
  } else {
    not line.is_over(so_far) and so_far.run > 0
  }
}
