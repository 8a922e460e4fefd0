// Checks several replies at once, one in each lane of a vector.
//
// Each symbol is looked up in a table for its place, and the XOR of the four entries is a verdict:
//
//   bits 0 to 11   a speed's rank, or from period_count up, a sensor's kind and value
//   bits 12 to 15  how the checksum differs from the right one
//   bits 16 to 19  which of the four aren't symbols
//   bits 20 to 22  what the reader found wrong with the line
//
// So one comparison tells whether a reply is a good speed, and otherwise the highest bit says why.
// With extended telemetry off, a sensor's kind and value stand for an exponent and a mantissa.

part of reply

// These are the faults that a reader can give to `decode_all`.
pub const garbled: u32 = 1 << 16
pub const silent: u32 = 1 << 20
pub const cut_short: u32 = 1 << 21
pub const not_idle: u32 = 1 << 22

const first_entries: [u32; 32] = list_entries(0)
const second_entries: [u32; 32] = list_entries(1)
const third_entries: [u32; 32] = list_entries(2)
const last_entries: [u32; 32] = list_entries(3)
const faults_by_width: [Fault; 33] = list_faults()

// Each lane of `digits` starts with a reply's 20 bits, the first one lowest, and the rest of it is
// ignored. A lane of `faults` is 0, unless there's a fault to give in that reply's place.
pub inline fn decode_all<n>(
  digits: [u32; n],
  faults: [u32; n],
  telemetry: ExtendedTelemetry,
  edit replies: [Reply],
) {
  require replies.size <= n <= 32

  // These are `decode`'s claims. A reply becomes a speed exactly when it passes its check and holds
  // one, and it's that speed.
  claim every k, reply in replies {
    if faults[k] == 0 {
      (reply is :speed(_))
        == (passes_check(received_in(digits[k])) and holds_speed(received_in(digits[k]), telemetry))
    }
  }

  claim every k, reply in replies {
    if faults[k] == 0 and reply is :speed(speed) {
      period_of(speed) == period_in(received_in(digits[k]))
    }
  }

  claim every k, reply in replies {
    if faults[k] >= garbled or not passes_check(received_in(digits[k])) { reply is :fault(_) }
  }

  // It's also the same sensor's reading or fault, unless the reader gave one.
  claim every k, reply in replies {
    if is_code(faults[k]) { reply == reply_for(digits[k], faults[k], telemetry) }
  }

  var verdicts = [u32(0); n]
  for k in 0..n { verdicts[k] = verdict_on(digits[k]) | faults[k] }
  for k, _ in replies {
    proof verdict_gives_reply(digits[k], faults[k], telemetry)
    if is_speed(verdicts[k]) {
      replies[k] = :speed(Speed { rank: u16(verdicts[k]) })
    } else {
      replies[k] = other_reply(verdicts[k], telemetry)
    }
  }
}

inline fn is_speed(verdict: u32) -> Bool { 1 <= verdict < period_count }

inline fn verdict_on(digits: u32) -> u32 {
  spec received = received_in(digits)
  claim (result < 1 << 12) == passes_check(received) by bits
  claim is_speed(result) == (passes_check(received) and holds_speed(received, :on)) by bits
  claim if is_speed(result) {
    result == 256 * exponent_of(received) + mantissa_of(received)
  } by bits

  claim result < silent by bits
  claim (result < garbled) == has_symbols(received) by bits
  claim if passes_check(received) and not holds_speed(received, :on) {
    result
      == if exponent_of(received) == 0 {
        0
      } else {
        period_count + 256 * (exponent_of(received) - 1) + mantissa_of(received)
      }
  } by bits

  first_entries[digits & 31]
    ^ second_entries[(digits >> 5) & 31]
    ^ third_entries[(digits >> 10) & 31]
    ^ last_entries[(digits >> 15) & 31]
}

inline fn other_reply(verdict: u32, telemetry: ExtendedTelemetry) -> Reply {
  claim if verdict == 0 { result == :fault(:zero_period) }
  claim if 1 << 12 <= verdict < garbled { result == :fault(:bad_checksum) }
  claim if garbled <= verdict < silent { result == :fault(:garbled) }
  claim if silent <= verdict < cut_short { result == :fault(:silent) }
  claim if cut_short <= verdict < not_idle { result == :fault(:cut_short) }
  claim if not_idle <= verdict { result == :fault(:not_idle) }

  if not (period_count <= verdict < 1 << 12) { return :fault(faults_by_width[verdict.bit_width()]) }

  (exponent, mantissa) = (1 + ((verdict - period_count) >> 8), u8.wrap(verdict))
  match telemetry {
    :on => :sensor(Sensor { kind: SensorKind.all[exponent - 1], value: mantissa })
    :off if mantissa == 0 => :fault(:zero_period)
    :off => :speed(Speed { rank: rank_of(mantissa, exponent) })
  }
}

// Returns the table for a reply's first, second, third or last symbol, indexed first bit lowest.
fn list_entries(place: Int) -> [u32; 32] {
  require 0 <= place < 4

  var entries = [garbled << place; 32]
  for nibble in 0..16 {
    entries[symbols[nibble].reverse_bits() >> 3] = u32(
      (nibble << 12) ^ match place {
        0 => first_of_page(nibble)
        1 => nibble << 4
        2 => nibble
        else => 0xf << 12
      }
    )
  }

  entries
}

// The first nibble is an exponent and a mantissa's top bit, which pick 256 speeds or one sensor.
fn first_of_page(nibble: Int) -> Int {
  require 0 <= nibble < 16

  (exponent, top_bit) = (nibble / 2, nibble % 2)
  if exponent > 0 and top_bit == 0 {
    period_count + 256 * (exponent - 1)
  } else {
    256 * (exponent + top_bit)
  }
}

fn list_faults() -> [Fault; 33] {
  var faults = [Fault.not_idle; 33]
  faults[0] = :zero_period
  faults[13..17].fill(:bad_checksum)
  faults[17..21].fill(:garbled)
  faults[silent.bit_width()] = :silent
  faults[cut_short.bit_width()] = :cut_short
  faults
}

pub spec fn received_in(digits: u32) -> u32 { digits.reverse_bits() >> 12 }

// True for 0 and for each of the faults that a reader can give.
pub spec fn is_code(fault: u32) -> Bool {
  fault == 0 or fault == garbled or fault == silent or fault == cut_short or fault == not_idle
}

// The reply that 20 digits stand for, with the first one lowest.
pub spec fn spelled_by(digits: u32, telemetry: ExtendedTelemetry) -> Reply {
  opaque

  decode(received_in(digits), telemetry)
}

pub spec fn reply_for(digits: u32, fault: u32, telemetry: ExtendedTelemetry) -> Reply {
  if fault == 0 { return spelled_by(digits, telemetry) }
  if fault == garbled { return :fault(:garbled) }
  if fault == silent { return :fault(:silent) }
  if fault == cut_short { :fault(:cut_short) } else { :fault(:not_idle) }
}
