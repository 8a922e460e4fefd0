// Checks a motor's reply, in the format of bidirectional DShot, and says what it holds.
//
// After its start bit, a reply has 20 bits, in which a change of level is a one. Each five of them
// are a symbol for four bits of this word:
//
//   3 bits  an exponent
//   9 bits  a mantissa. The mantissa << exponent is an electrical revolution's time, in microseconds
//   4 bits  a checksum, which makes the XOR of the word's four nibbles 0xf
//
// Only this module can make a Speed, so none can be made without passing the check. `decode` is the
// plain version of it, and the readers use the one in the part `verdicts`.

part verdicts, proofs/reply

pub const symbol_bits = 20

// A reply's digits include its start bit.
pub const reply_digits = 1 + symbol_bits

const symbols: [u8; 16] = [
  0x19, 0x1b, 0x12, 0x13, 0x1d, 0x15, 0x16, 0x17, 0x1a, 0x09, 0x0a, 0x0b, 0x1e, 0x0d, 0x0e, 0x0f,
]

// This is above any word, even when it's shifted into a nibble's place and the others are ORed in.
const not_a_symbol: u32 = 1 << 16
const nibbles: [u32; 32] = invert_symbols()

// A reply can hold 2,304 periods, counting 0. The longest one means that the motor has stopped.
const period_count = 9 * 256
const stopped: Rank = period_count - 1
const stopped_us = 511 * 128

const rpm_tables = RpmTables.new()

pub type Symbols = u32 where it < 1 << symbol_bits
pub type PolePairs = Int where it >= 1

// A period's place among all of them, from the shortest. It's 256 * exponent + mantissa, with the
// smallest exponent. A period of 0 has no rank, since it would read as a motor that has stopped.
type Rank = u16 where 1 <= it < period_count

// These save `rpm` its two divisions. The first has twice the electrical rpm of each period, and
// the second has 2^64 / (2 * pole_pairs), rounded up, for the motors of up to 62 magnets.
type RpmTables { half_turns: [u32; period_count], reciprocals: [u64; 32] }
  claim every rank in 1..stopped { @half_turns[rank] == 120_000_000 / period_us(rank) }
  claim @half_turns[stopped] == 0
  claim every pole_pairs in 1..32 {
    @reciprocals[pole_pairs] == ((1 << 64) - 1) / (2 * pole_pairs) + 1
  }

pub type Speed { rank: Rank }

Speed is Equal

// Whether a motor has been told to send sensors' readings. A reply doesn't say which it is.
pub type ExtendedTelemetry = on | off

// A reading other than a speed, which a motor mixes into its replies if extended telemetry is on.
pub data Sensor { kind: SensorKind, value: u8 }

pub type SensorKind = temperature | voltage | current | debug1 | debug2 | stress | status

pub type Fault = silent | not_idle | cut_short | garbled | bad_checksum | zero_period

pub type Reply = speed(Speed) | sensor(Sensor) | fault(Fault)

Fault is Shown {
  fn text(self) -> Text {
    match self {
      :silent => "the motor didn't reply"
      :not_idle => "the line was already low at the first sample"
      :cut_short => "the samples end before the reply does"
      :garbled => "the reply's pulses don't spell valid symbols"
      :bad_checksum => "the reply's checksum is wrong"
      :zero_period => "the reply says that a revolution takes no time"
    }
  }
}

// Returns the shaft's revolutions per minute, to the nearest one. A motor has half as many pairs of
// poles as magnets, so that's 7 for a common one with 14.
pub fn Speed.rpm(self, pole_pairs: PolePairs) -> Int {
  claim result == rpm_at(period_us(@rank), pole_pairs)

  // A motor that's turning never reads as stopped, unless it has thousands of magnets.
  claim if period_us(@rank) != stopped_us and pole_pairs <= 1000 { result > 0 }

  half_turns = rpm_tables.half_turns[@rank]
  proof halving_rounds(period_us(@rank), pole_pairs)
  if pole_pairs >= rpm_tables.reciprocals.size { return (half_turns / pole_pairs + 1) / 2 }

  proof reciprocal_divides(half_turns, pole_pairs)
  Int((u64(half_turns) + u64(pole_pairs)).mul_high(rpm_tables.reciprocals[pole_pairs]))
}

fn period_us(rank: Rank) -> Int {
  claim 1 <= result <= stopped_us
  claim (result == stopped_us) == (rank == stopped)

  if rank < 512 { rank } else { Int(256 + rank % 256) << (rank / 256 - 1) }
}

// A period has one rank, however it was split into a mantissa and an exponent.
inline fn rank_of(mantissa: u32, exponent: u32) -> Rank {
  require 1 <= mantissa < 512, exponent < 8
  claim period_us(result) == Int(mantissa) << exponent

  period = mantissa << exponent
  smallest_exponent = (period >> 9).bit_width()
  u16(256 * smallest_exponent + (period >> smallest_exponent))
}

fn RpmTables.new() -> RpmTables {
  var half_turns = [u32(0); period_count], reciprocals = [u64(0); 32]
  for rank in 1..stopped { half_turns[rank] = u32(120_000_000 / period_us(rank)) }
  for pole_pairs in 1..32 {
    reciprocals[pole_pairs] = u64.max_value() / u64(2 * pole_pairs) + 1
  }

  RpmTables { half_turns, reciprocals }
}

pub fn decode(received: Symbols, telemetry: ExtendedTelemetry) -> Reply {
  // A reply becomes a speed exactly when it passes its check and holds one, and it's that speed.
  claim (result is :speed(_)) == (passes_check(received) and holds_speed(received, telemetry))
  claim if result is :speed(speed) { period_of(speed) == period_in(received) }
  claim if result is :speed(speed) and holds_speed(received, :on) {
    speed.rank == 256 * exponent_of(received) + mantissa_of(received)
  }

  claim if not passes_check(received) {
    result == :fault(if has_symbols(received) { :bad_checksum } else { :garbled })
  }

  // What's left is a sensor's reading, whose kind is in the exponent, or a period of 0.
  claim if passes_check(received) and not holds_speed(received, telemetry) {
    if telemetry == :off or exponent_of(received) == 0 {
      result == :fault(:zero_period)
    } else {
      result is :sensor(sensor)
        and Int(sensor.kind) == exponent_of(received) - 1
        and sensor.value == mantissa_of(received)
    }
  }

  word = (nibbles[received >> 15] << 12)
    | (nibbles[(received >> 10) & 31] << 8)
    | (nibbles[(received >> 5) & 31] << 4)
    | nibbles[received & 31]

  if word >= not_a_symbol { return :fault(:garbled) }
  folded = word ^ (word >> 8)
  if (folded ^ (folded >> 4)) & 0xf != 0xf { return :fault(:bad_checksum) }

  exponent = word >> 13
  mantissa = (word >> 4) & 0x1ff

  // A motor with extended telemetry on gives a speed its smallest exponent, which leaves these
  // words free for sensors.
  if telemetry == :on and exponent > 0 and mantissa < 0x100 {
    return :sensor(Sensor { kind: SensorKind.all[exponent - 1], value: u8(mantissa) })
  }

  if mantissa == 0 { return :fault(:zero_period) }
  :speed(Speed { rank: rank_of(mantissa, exponent) })
}

fn invert_symbols() -> [u32; 32] {
  var inverse = [not_a_symbol; 32]
  for nibble, symbol in symbols { inverse[symbol] = u32(nibble) }
  inverse
}

// A minute over the time of one turn of the shaft, to the nearest whole number. A half goes up.
pub spec fn rpm_at(period: Int, pole_pairs: Int) -> Int {
  require period >= 1, pole_pairs >= 1

  turn_us = period * pole_pairs
  if period == stopped_us { 0 } else { (2 * 60_000_000 + turn_us) / (2 * turn_us) }
}

// The nibble that a reply's symbol stands for, counting from the first one sent, or 16 for none.
spec fn nibble_at(received: u32, place: Int) -> u32 {
  symbol = match place {
    0 => received / 0x8000
    1 => received / 0x400 % 32
    2 => received / 0x20 % 32
    else => received % 32
  }

  nibble_of(symbol)
}

spec fn nibble_of(symbol: u32) -> u32 {
  match symbol {
    0b11001 => 0
    0b11011 => 1
    0b10010 => 2
    0b10011 => 3
    0b11101 => 4
    0b10101 => 5
    0b10110 => 6
    0b10111 => 7
    0b11010 => 8
    0b01001 => 9
    0b01010 => 10
    0b01011 => 11
    0b11110 => 12
    0b01101 => 13
    0b01110 => 14
    0b01111 => 15
    else => 16
  }
}

pub spec fn has_symbols(received: u32) -> Bool {
  nibble_at(received, 0) < 16
    and nibble_at(received, 1) < 16
    and nibble_at(received, 2) < 16
    and nibble_at(received, 3) < 16
}

pub spec fn passes_check(received: u32) -> Bool {
  (a, b, c, d) =
    (nibble_at(received, 0), nibble_at(received, 1), nibble_at(received, 2), nibble_at(received, 3))
  a < 16 and b < 16 and c < 16 and d < 16 and a ^ b ^ c ^ d == 15
}

pub spec fn exponent_of(received: u32) -> Int { nibble_at(received, 0) / 2 }

pub spec fn mantissa_of(received: u32) -> Int {
  nibble_at(received, 0) % 2 * 256 + nibble_at(received, 1) * 16 + nibble_at(received, 2)
}

pub spec fn period_in(received: u32) -> Int { mantissa_of(received) << exponent_of(received) }

pub spec fn period_of(speed: Speed) -> Int { period_us(speed.rank) }

pub spec fn holds_speed(received: u32, telemetry: ExtendedTelemetry) -> Bool {
  mantissa_of(received) >= if telemetry == :off or exponent_of(received) == 0 { 1 } else { 256 }
}

pub spec fn are_one_symbol_apart(a: u32, b: u32) -> Bool {
  changed = a ^ b
  changed != 0
    and (changed & ~0x1f == 0
      or changed & ~0x3e0 == 0
      or changed & ~0x7c00 == 0
      or changed & ~0xf8000 == 0)
}
