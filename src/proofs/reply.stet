// Lemmas for the claims on `rpm` and `decode_all`.

part of reply

proof fn halving_rounds(period: Int, pole_pairs: Int) {
  require period >= 1, pole_pairs >= 1
  claim if period != stopped_us {
    (120_000_000 / period / pole_pairs + 1) / 2 == rpm_at(period, pole_pairs)
  }
}

proof fn reciprocal_divides(half_turns: u32, pole_pairs: Int) {
  require 1 <= pole_pairs < 32
  claim (half_turns + pole_pairs) * (((1 << 64) - 1) / (2 * pole_pairs) + 1) / (1 << 64)
      == (half_turns / pole_pairs + 1) / 2 by {
    cases pole_pairs
  }
}

proof fn verdict_gives_reply(digits: u32, fault: u32) {
  spec verdict = verdict_on(digits) | fault
  claim if is_code(fault) {
    if is_speed(verdict) {
      reply_for(digits, fault) == :speed(Speed { rank: u16(verdict) })
    } else {
      reply_for(digits, fault) == other_reply(verdict)
    }
  } by {
    cases fault == 0
  }
}
