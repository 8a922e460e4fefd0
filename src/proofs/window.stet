// Why the rotations give each lane its own pin's edges.

part of window

pub spec fn Wiring.is_for(self, pins: Pins) -> Bool {
  @mask == pins.mask and every motor, pin in pins.by_motor { @connects(motor, pin) }
}

// The pin that lane k is for.
pub spec fn Wiring.pin(self, k: Int) -> Pin { (@pin_bits.get(k) else 1).trailing_zeros() % 32 }

// True if lane k is for one of the motors' pins, as it is unless there are no motors.
pub spec fn Wiring.is_in_use(self, k: Int) -> Bool {
  @connects(k, @pin(k)) and has_bit(@mask, @pin(k))
}

pub proof fn each_motor_has_a_lane(wiring: Wiring, pins: Pins) {
  require wiring.is_for(pins)
  claim every motor, pin in pins.by_motor { wiring.is_in_use(motor) and wiring.pin(motor) == pin }
}

// True if lane k's entries in the tables are those for this pin.
pub spec fn Wiring.connects(self, k: Int, pin: Pin) -> Bool {
  0 <= k < port_width
    and @pin_bits[k] == u32(1) << pin
    and (every byte in 0..4 { @bytes[4 * k + byte] == 4 * row_of(8 * byte, pin) + byte })
    and @first_third[k] == u32(0x7ff).rotate_left(pin)
    and @first_two_thirds[k] == u32(0x3f_ffff).rotate_left(pin)
    and every place in 0..3 { @turns[place][k] == (64 - pin - 11 * place) % 32 }
}

// True if these mark the triples in whose first, second and third sample the pin changes.
pub spec fn are_edges(early: u32, middle: u32, late: u32, window: [u32], pin: Pin) -> Bool {
  window.size == size and every i in 0..32 {
    has_bit(early, i)
        == (has_bit(window[3 * i], pin) != (i == 0 or has_bit(window[3 * i - 1], pin)))
      and has_bit(middle, i) == (has_bit(window[3 * i + 1], pin) != has_bit(window[3 * i], pin))
      and has_bit(late, i) == (has_bit(window[3 * i + 2], pin) != has_bit(window[3 * i + 1], pin))
  }
}

// The row whose rotation brings the pin to this column.
spec fn row_of(column: Int, pin: Pin) -> Int { 3 * (32 + column - pin) % 32 }

spec fn is_transposed(lane: u32, block: [u32], pin: Pin) -> Bool {
  block.size == 32 and every column in 0..32 {
    has_bit(lane, column) == has_bit(block[row_of(column, pin)], pin)
  }
}

spec fn is_gathered(lane: u32, rows: [u32; 32], pin: Pin, rows_below: u8) -> Bool {
  every column in 0..32 {
    has_bit(lane, column) == has_bit(rows[(row_of(column / 8 * 8, pin) + rows_below) % 32], column)
  }
}

spec fn byte_of(word: u32, byte: Int) -> u8 {
  require 0 <= byte < 4

  u8.wrap(word >> (8 * byte))
}

spec fn are_bytes(bytes: [u8], words: [u32]) -> Bool {
  bytes.size == 4 * words.size and every i, byte in bytes { byte == byte_of(words[i / 4], i % 4) }
}

proof fn bytes_are_gathered(
  wiring: Wiring,
  k: Int,
  pin: Pin,
  rows: [u32; 32],
  rows_below: u8,
  bytes: [u8],
  gathered: [u8],
  lanes: [u32],
) {
  require wiring.connects(k, pin),
    k < lanes.size <= port_width,
    are_bytes(bytes, rows),
    are_bytes(gathered, lanes)
  require every i, byte in gathered { byte == bytes[(wiring.bytes[i] +% 4 *% rows_below) & 127] }
  claim is_gathered(lanes[k], rows, pin, rows_below)

  prove every byte in 0..4 {
    byte_of(lanes[k], byte) == byte_of(rows[(row_of(8 * byte, pin) + rows_below) % 32], byte)
  }
}

proof fn columns_are_raised(rows: [u32; 32], r: Int) {
  require 0 <= r < 32

  spec raised = raise_columns<6>(raise_columns<3>(rows, 0xaaaa_aaaa), 0xcccc_cccc)
  claim every column in 0..32 {
    has_bit(raised[r], column) == has_bit(rows[(r + 3 * (column % 4)) % 32], column)
  }

  spec (a, b, c, d) = (rows[r], rows[(r + 3) % 32], rows[(r + 6) % 32], rows[(r + 9) % 32])
  spec blended = blend(0xcccc_cccc, blend(0xaaaa_aaaa, d, c), blend(0xaaaa_aaaa, b, a))
  prove every column in 0..32 {
    has_bit(blended, column) == has_bit(
      match column % 4 {
        0 => a
        1 => b
        2 => c
        else => d
      },
      column,
    )
  } by bits
}

proof fn rotation_moves_bits(word: u32, turn: Int) {
  require 0 <= turn < 32
  claim every column in 0..32 {
    has_bit(word.rotate_left(turn), column) == has_bit(word, (32 + column - turn) % 32)
  } by bits
}

proof fn gathering_transposes(
  block: [u32],
  rows: [u32; 32],
  raised: [u32; 32],
  near: u32,
  far: u32,
  pin: Pin,
) {
  require block.size == 32
  require every r in 0..32 { rows[r] == block[r].rotate_left(11 * r % 32) }
  require raised == raise_columns<6>(raise_columns<3>(rows, 0xaaaa_aaaa), 0xcccc_cccc)
  require is_gathered(near, raised, pin, 0), is_gathered(far, raised, pin, 12)
  claim is_transposed(blend(0xf0f0_f0f0, far, near), block, pin)

  prove every r in 0..32 {
    every column in 0..32 {
      has_bit(raised[r], column) == has_bit(rows[(r + 3 * (column % 4)) % 32], column)
    }
  } by {
    columns_are_raised(rows, r)
  }

  spec lane = blend(0xf0f0_f0f0, far, near)
  prove every column in 0..32 {
    has_bit(lane, column)
      == if column % 8 >= 4 { has_bit(far, column) } else { has_bit(near, column) }
  } by bits

  prove every column in 0..32 {
    has_bit(lane, column) == has_bit(rows[row_of(column, pin)], column)
  } by {
    prove (
      ((row_of(column / 8 * 8, pin) + if column % 8 >= 4 { 12 } else { 0 }) % 32) + 3 * (column % 4)
    ) % 32 == row_of(column, pin) by bits
  }

  prove every column in 0..32 {
    has_bit(rows[row_of(column, pin)], column) == has_bit(block[row_of(column, pin)], pin)
  } by {
    rotation_moves_bits(block[row_of(column, pin)], 11 * row_of(column, pin) % 32)
    prove (32 + column - 11 * row_of(column, pin) % 32) % 32 == pin by bits
  }
}

spec fn has_levels(levels: u32, window: [u32], pin: Pin, place: Int) -> Bool {
  window.size == size
    and 0 <= place < 3
    and every i in 0..32 { has_bit(levels, i) == has_bit(window[3 * i + place], pin) }
}

// Which bit of which block's lane has the sample at this place in each triple.
proof fn thirds_are_joined(
  wiring: Wiring,
  k: Int,
  pin: Pin,
  place: Int,
  low: u32,
  middle: u32,
  high: u32,
) {
  require wiring.connects(k, pin), 0 <= place < 3
  claim every i in 0..32 {
    has_bit(wiring.levels_at(place, k, low, middle, high), i) == has_bit(
      if (i + 11 * place) % 32 < 11 {
        low
      } else if (i + 11 * place) % 32 < 22 {
        middle
      } else {
        high
      },
      (i + 11 * place + pin) % 32,
    )
  }

  spec joined =
    blend(u32(0x7ff).rotate_left(pin), low, blend(u32(0x3f_ffff).rotate_left(pin), middle, high))
  spec turn = (64 - pin - 11 * place) % 32
  prove wiring.levels_at(place, k, low, middle, high) == joined.rotate_left(turn)
}

proof fn blocks_give_levels(
  wiring: Wiring,
  k: Int,
  pin: Pin,
  window: [u32],
  a: u32,
  b: u32,
  c: u32,
) {
  require window.size == size, wiring.connects(k, pin)
  require is_transposed(a, window[..32], pin),
    is_transposed(b, window[32..64], pin),
    is_transposed(c, window[64..], pin)
  claim has_levels(wiring.levels_at(0, k, a, b, c), window, pin, 0)
  claim has_levels(wiring.levels_at(1, k, c, a, b), window, pin, 1)
  claim has_levels(wiring.levels_at(2, k, b, c, a), window, pin, 2)

  prove every i in 0..32 {
    has_bit(wiring.levels_at(0, k, a, b, c), i) == has_bit(window[3 * i], pin)
  } by {
    thirds_are_joined(wiring, k, pin, 0, a, b, c)
    prove row_of((i + pin) % 32, pin) == (3 * i) % 32 by bits
  }

  prove every i in 0..32 {
    has_bit(wiring.levels_at(1, k, c, a, b), i) == has_bit(window[3 * i + 1], pin)
  } by {
    thirds_are_joined(wiring, k, pin, 1, c, a, b)
    prove row_of((i + 11 + pin) % 32, pin) == (3 * i + 1) % 32 by bits
  }

  prove every i in 0..32 {
    has_bit(wiring.levels_at(2, k, b, c, a), i) == has_bit(window[3 * i + 2], pin)
  } by {
    thirds_are_joined(wiring, k, pin, 2, b, c, a)
    prove row_of((i + 22 + pin) % 32, pin) == (3 * i + 2) % 32 by bits
  }
}

proof fn levels_give_edges(first: u32, second: u32, third: u32, window: [u32], pin: Pin) {
  require has_levels(first, window, pin, 0),
    has_levels(second, window, pin, 1),
    has_levels(third, window, pin, 2)
  claim are_edges(first ^ ((third <<% 1) | 1), second ^ first, third ^ second, window, pin)
}
