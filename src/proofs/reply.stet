// Lemmas for the claims on `rpm` and `decode_all`, and for the readers.

part of reply

proof fn halving_rounds(period: Int, pole_pairs: Int) {
  require period >= 1, pole_pairs >= 1
  claim if period != stopped_us {
    (120_000_000 / period / pole_pairs + 1) / 2 == rpm_at(period, pole_pairs)
  }
}

proof fn reciprocal_divides(half_turns: u32, pole_pairs: Int) {
  require 1 <= pole_pairs < 32
  claim (half_turns + pole_pairs) * (((1 << 64) - 1) / (2 * pole_pairs) + 1) / (1 << 64)
      == (half_turns / pole_pairs + 1) / 2 by {
    cases pole_pairs
  }
}

proof fn verdict_gives_reply(digits: u32, fault: u32, telemetry: ExtendedTelemetry) {
  spec verdict = verdict_on(digits) | fault
  claim if is_code(fault) {
    if is_speed(verdict) {
      reply_for(digits, fault, telemetry) == :speed(Speed { rank: u16(verdict) })
    } else {
      reply_for(digits, fault, telemetry) == other_reply(verdict, telemetry)
    }
  }

  digits_are_decoded(digits, telemetry)
  if spelled_by(digits, telemetry) is :speed(plain)
      and other_reply(verdict, telemetry) is :speed(quick) {
    a_period_has_one_rank(plain.rank, quick.rank)
  }
}

proof fn a_period_has_one_rank(a: Rank, b: Rank) {
  claim if period_us(a) == period_us(b) { a == b }
}

pub proof fn digits_are_decoded(digits: u32, telemetry: ExtendedTelemetry) {
  claim received_in(digits) < 1 << symbol_bits
    and spelled_by(digits, telemetry) == decode(received_in(digits), telemetry)
}

pub proof fn only_sensors_depend_on_telemetry(digits: u32) {
  claim spelled_by(digits, :on) is :sensor(_) or spelled_by(digits, :on) == spelled_by(digits, :off)
}

pub proof fn later_digits_are_ignored(a: u32, b: u32) {
  require (a ^ b) & 0xf_ffff == 0
  claim every telemetry: ExtendedTelemetry { spelled_by(a, telemetry) == spelled_by(b, telemetry) }

  prove received_in(a) == received_in(b) by bits
}

// No symbols have three zeros in a row, even between two of them.
pub proof fn three_zeros_are_garbled(digits: u32) {
  require ~digits & (~digits >> 1) & (~digits >> 2) & 0x3_ffff != 0
  claim every telemetry: ExtendedTelemetry { spelled_by(digits, telemetry) == :fault(:garbled) }

  prove not has_symbols(received_in(digits)) by bits
}

pub proof fn one_symbol_spoils_the_check(sent: Symbols, received: Symbols) {
  require are_one_symbol_apart(sent, received), passes_check(sent)
  claim not passes_check(received) by bits
}
