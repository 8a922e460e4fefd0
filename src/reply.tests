// The symbols for a word, from the protocol's table.
fn spell(word: Int) -> Symbols {
  table_by_nibble = [
    0b11001, 0b11011, 0b10010, 0b10011, 0b11101, 0b10101, 0b10110, 0b10111,
    0b11010, 0b01001, 0b01010, 0b01011, 0b11110, 0b01101, 0b01110, 0b01111,
  ]

  var spelled = 0
  for place in reverse 0..4 {
    spelled = spelled * 32 + table_by_nibble[(word >> (4 * place)) & 15]
  }

  u32(spelled)
}

fn with_checksum(payload: Int) -> Int {
  payload * 16 + (15 - ((payload / 256) ^ (payload / 16 % 16) ^ (payload % 16)))
}

fn rpm_of(payload: Int, pole_pairs: PolePairs) -> Int? {
  if decode(spell(with_checksum(payload)), :on) is :speed(speed) {
    speed.rpm(pole_pairs)
  } else {
    none
  }
}

test "a reply, worked by hand" {
  // 0x577 has an exponent of 2 and a mantissa of 375, and its checksum is 0xa.
  expect decode(0b10101_10111_10111_01010, :on) is :speed(speed) and period_us(speed.rank) == 1500
  expect decode(0b10101_10111_10111_11011, :on) == :fault(:bad_checksum)
  expect decode(0b10101_10111_00111_01010, :on) == :fault(:garbled)
}

test rpm_of {
  0x577, 1 => 40_000
  0x577, 7 => 5714  // 5714.3
  0x577, 6 => 6667  // 6666.7
  0x001, 1 => 60_000_000
  0xffe, 1 => 919
  0xfff, 1 => 0  // The longest period means that the motor has stopped.
  0x000, 1 => none
}

test "every speed's rpm is what dividing gives, with few poles or absurdly many" {
  for payload in 1..0xfff {
    (exponent, mantissa) = (payload / 512, payload % 512)
    if exponent > 0 and mantissa < 256 { continue }
    :speed(speed) = decode(spell(with_checksum(payload)), :on) else panic("it holds a speed")
    half_turns = 120_000_000 / (mantissa << exponent)
    for pole_pairs in 1..40 {
      expect speed.rpm(pole_pairs) == (half_turns / pole_pairs + 1) / 2
    }

    expect speed.rpm(half_turns) == 1 and speed.rpm(half_turns + 1) == 0
    expect speed.rpm(Int.max_value()) == 0
  }
}

test "a sensor's reading isn't taken for a speed" {
  expect decode(spell(with_checksum(0x22d)), :on)
    == :sensor(Sensor { kind: :temperature, value: 45 })
  expect decode(spell(with_checksum(0x4c8)), :on) == :sensor(Sensor { kind: :voltage, value: 200 })
  expect decode(spell(with_checksum(0x600)), :on) == :sensor(Sensor { kind: :current, value: 0 })
  expect decode(spell(with_checksum(0xeff)), :on) == :sensor(Sensor { kind: :status, value: 255 })
}

test "each payload has one checksum that passes" {
  telemetry = each(ExtendedTelemetry.all)
  for word in 0..1 << 16 {
    expect (decode(spell(word), telemetry) == :fault(:bad_checksum))
      == (word != with_checksum(word >> 4))
  }
}

test "a period of zero is a fault" {
  expect decode(spell(with_checksum(0)), :on) == :fault(:zero_period)
  expect decode(spell(with_checksum(512 * each(0..8))), :off) == :fault(:zero_period)
}

test "the vector check agrees with the plain one on every 20 bits, whatever follows them" {
  set_time_limit(120s)
  telemetry = each(ExtendedTelemetry.all)
  var digits = [u32(0); 16], replies = [Reply.fault(:silent); 16]
  for first in 0..1 << symbol_bits by 16 {
    for k in 0..16 {
      digits[k] = (u32(first + k) << 12).reverse_bits() | (u32(k * 273) << 20)
    }

    decode_all(digits, [0; 16], telemetry, edit replies)
    for k in 0..16 { expect replies[k] == decode(u32(first + k), telemetry) }
  }
}

test "a reader's fault takes the place of any reply" {
  received = each(spell(with_checksum(0x577)), spell(with_checksum(0x22d)), spell(0x5770), 0)
  var replies = [Reply.fault(:zero_period); 4]
  decode_all(
    [received.reverse_bits() >> 12; 4],
    [garbled, silent, cut_short, not_idle],
    each(ExtendedTelemetry.all),
    edit replies,
  )
  expect replies == [:fault(:garbled), :fault(:silent), :fault(:cut_short), :fault(:not_idle)]
}
