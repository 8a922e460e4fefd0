// Lemmas for the claims on `rpm` and `decode_all`, and for the readers.

part of reply

proof fn halving_rounds(period: Int, pole_pairs: Int) {
  require period >= 1, pole_pairs >= 1
  claim if period != stopped_us {
    (120_000_000 / period / pole_pairs + 1) / 2 == rpm_at(period, pole_pairs)
  }
}

proof fn reciprocal_divides(half_turns: u32, pole_pairs: Int) {
  require 1 <= pole_pairs < 32
  claim (half_turns + pole_pairs) * (((1 << 64) - 1) / (2 * pole_pairs) + 1) / (1 << 64)
      == (half_turns / pole_pairs + 1) / 2 by {
    cases pole_pairs
  }
}

proof fn verdict_gives_reply(digits: u32, fault: u32) {
  spec verdict = verdict_on(digits) | fault
  claim if is_code(fault) {
    if is_speed(verdict) {
      reply_for(digits, fault) == :speed(Speed { rank: u16(verdict) })
    } else {
      reply_for(digits, fault) == other_reply(verdict)
    }
  }
}

pub proof fn digits_are_decoded(digits: u32) {
  claim received_in(digits) < 1 << symbol_bits and spelled_by(digits) == decode(received_in(digits))
}

pub proof fn later_digits_are_ignored(a: u32, b: u32) {
  require (a ^ b) & 0xf_ffff == 0
  claim spelled_by(a) == spelled_by(b)

  prove received_in(a) == received_in(b) by bits
}

// No symbols have three zeros in a row, even between two of them.
pub proof fn three_zeros_are_garbled(digits: u32) {
  require ~digits & (~digits >> 1) & (~digits >> 2) & 0x3_ffff != 0
  claim spelled_by(digits) == :fault(:garbled)

  prove not has_symbols(received_in(digits)) by bits
}

pub proof fn one_symbol_spoils_the_check(sent: Symbols, received: Symbols) {
  require are_one_symbol_apart(sent, received), passes_check(sent)
  claim not passes_check(received) by bits
}
