// Finds each motor's edges in a window of 96 samples, which are taken as 32 triples.
//
// That's a transpose, done by rotations, since those move whole words and bytes:
//
// 1. Each block of 32 samples is a square of bits, and row r is rotated left by 11 * r. Three times
//    11 is 1, modulo 32, so samples that are a triple apart end up one column apart.
// 2. Column c is rotated up by 3 * (c % 8) rows. Now each byte holds 8 samples of a single pin.
// 3. Each motor's lane gathers its pin's four bytes.
//
// A lane then has the block's sample r at bit pin + 11 * r. So the samples at the same place in
// their triples are side by side, and a third of them come from each block.

part proofs/window

import masks
import ./pins { Pin, Pins, port_width }

pub const size = 96

const row_turns: [u32; 32] = list_row_turns()

// Where each motor's lane finds its pin's bits. A spare lane repeats the first motor's.
pub type Wiring {
  pub readonly mask: u32,
  pub readonly pin_bits: [u32; port_width],
  bytes: [u8; 4 * port_width],
  first_third: [u32; port_width],
  first_two_thirds: [u32; port_width],
  turns: [[u32; port_width]; 3],  // These bring the first triple to bit 0, for each place in it.
}

// Bit i of a lane is set if its pin changes at that sample of triple i.
pub data Edges<n> { early: [u32; n], middle: [u32; n], late: [u32; n] }

pub fn Wiring.new(pins: Pins) -> Wiring {
  claim result.is_for(pins)

  var wiring = Wiring {
    mask: pins.mask,
    pin_bits: [0; port_width],
    bytes: [0; 4 * port_width],
    first_third: [0; port_width],
    first_two_thirds: [0; port_width],
    turns: [[0; port_width]; 3],
  }

  for k in 0..port_width {
    invariant every motor in 0..min(k, pins.by_motor.size) {
      wiring.connects(motor, pins.by_motor[motor])
    }

    pin = pins.by_motor.get(k) else pins.by_motor.first() else 0
    wiring.pin_bits[k] = u32(1) << pin
    for byte in 0..4 {
      wiring.bytes[4 * k + byte] = u8(4 * (3 * (32 + 8 * byte - pin) % 32) + byte)
    }

    wiring.first_third[k] = u32(0x7ff).rotate_left(pin)
    wiring.first_two_thirds[k] = u32(0x3f_ffff).rotate_left(pin)
    for place in 0..3 { wiring.turns[place][k] = u32((64 - pin - 11 * place) % 32) }
  }

  wiring
}

// Returns where to start a window: at the first sample from `from` on in which one of the pins is
// low, or as late as a window fits.
pub inline fn next_start(samples: [u32], from: Size, pin_mask: u32) -> Size {
  require from + size <= samples.size
  claim from <= result <= samples.size - size
  claim every t in from..result { samples[t] & pin_mask == pin_mask }
  claim result == samples.size - size or samples[result] & pin_mask != pin_mask

  last = samples.size - size
  var at: Size = from
  while at + 32 < last and is_idle(samples[at..at + 32], pin_mask) { at += 32 }
  if at + 32 >= last {
    // Going back over some samples keeps this from looking at the replies that are in that window.
    at = max(from, last - 32)
    if is_idle(samples[at..at + 32], pin_mask) { return last }
  }

  min(last, at + masks.bitmask_x32(t => ~samples[at + t] & pin_mask != 0).trailing_zeros())
}

inline fn is_idle(block: [u32], pin_mask: u32) -> Bool {
  require block.size == 32
  claim result == every sample in block { sample & pin_mask == pin_mask }

  masks.bitmask_x16(t => ~(block[t] & block[t + 16]) & pin_mask != 0) == 0
}

// Each line is taken to have been high before the window.
pub inline fn edges_in<n>(window: [u32], wiring: Wiring) -> Edges<n> {
  require window.size == size, n <= port_width
  claim every k in 0..n {
    every pin in 0..port_width {
      if wiring.connects(k, pin) {
        are_edges(result.early[k], result.middle[k], result.late[k], window, pin)
      }
    }
  }

  a = transpose<n>(window[..32], wiring)
  b = transpose<n>(window[32..64], wiring)
  c = transpose<n>(window[64..], wiring)
  var early = [u32(0); n], middle = [u32(0); n], late = [u32(0); n]
  for k in 0..n {
    first = wiring.levels_at(0, k, a[k], b[k], c[k])
    second = wiring.levels_at(1, k, c[k], a[k], b[k])
    third = wiring.levels_at(2, k, b[k], c[k], a[k])
    early[k] = first ^ ((third <<% 1) | 1)
    middle[k] = second ^ first
    late[k] = third ^ second
    prove every pin in 0..port_width {
      if wiring.connects(k, pin) { are_edges(early[k], middle[k], late[k], window, pin) }
    } by {
      blocks_give_levels(wiring, k, pin, window, a[k], b[k], c[k])
      levels_give_edges(first, second, third, window, pin)
    }
  }

  Edges { early, middle, late }
}

// Returns a lane's level at one place in each triple, given the blocks that its thirds come from.
inline fn Wiring.levels_at(self, place: Int, k: Int, low: u32, middle: u32, high: u32) -> u32 {
  require 0 <= place < 3, 0 <= k < port_width

  joined = blend(@first_third[k], low, blend(@first_two_thirds[k], middle, high))
  joined.rotate_left(Int(@turns[place][k] & 31))
}

inline fn transpose<n>(block: [u32], wiring: Wiring) -> [u32; n] {
  require block.size == 32, n <= port_width
  claim every k in 0..n {
    every pin in 0..port_width {
      if wiring.connects(k, pin) { is_transposed(result[k], block, pin) }
    }
  }

  var rows = [u32(0); 32], lanes = [u32(0); n]
  for r in 0..32 { rows[r] = block[r].rotate_left(Int(row_turns[r] & 31)) }
  raised = raise_columns<6>(raise_columns<3>(rows, 0xaaaa_aaaa), 0xcccc_cccc)

  // It's quicker to gather the columns that have 12 more rows to go than to move them first.
  (near, far) = (gather<n>(raised, wiring, 0), gather<n>(raised, wiring, 12))
  for k in 0..n { lanes[k] = blend(0xf0f0_f0f0, far[k], near[k]) }
  prove every k in 0..n {
    every pin in 0..port_width {
      if wiring.connects(k, pin) { is_transposed(lanes[k], block, pin) }
    }
  } by {
    gathering_transposes(block, rows, raised, near[k], far[k], pin)
  }

  lanes
}

inline fn raise_columns<distance>(rows: [u32; 32], columns: u32) -> [u32; 32] {
  claim every r in 0..32 {
    result[r] == blend(columns, rows[(r + distance) % 32], rows[r])
  }

  var raised = [u32(0); 32]
  for r in 0..32 {
    raised[r] = blend(columns, rows[(r + distance) % 32], rows[r])
  }

  raised
}

inline fn gather<n>(rows: [u32; 32], wiring: Wiring, rows_below: u8) -> [u32; n] {
  require n <= port_width
  claim every k in 0..n {
    every pin in 0..port_width {
      if wiring.connects(k, pin) { is_gathered(result[k], rows, pin, rows_below) }
    }
  }

  var bytes = [u8(0); 128], gathered = [u8(0); 4 * n], lanes = [u32(0); n]
  for i in 0..128 { bytes[i] = u8.wrap(rows[i / 4] >> (8 * (i % 4))) }
  for i in 0..4 * n {
    gathered[i] = bytes[(wiring.bytes[i] +% 4 *% rows_below) & 127]
  }

  for k in 0..n { lanes[k] = gathered.load_le32(4 * k) }
  prove are_bytes(bytes, rows) and are_bytes(gathered, lanes)
  prove every k in 0..n {
    every pin in 0..port_width {
      if wiring.connects(k, pin) { is_gathered(lanes[k], rows, pin, rows_below) }
    }
  } by {
    bytes_are_gathered(wiring, k, pin, rows, rows_below, bytes, gathered, lanes)
  }

  lanes
}

inline fn blend(mask: u32, where_set: u32, elsewhere: u32) -> u32 {
  (where_set & mask) | (elsewhere & ~mask)
}

fn list_row_turns() -> [u32; 32] {
  var turns = [u32(0); 32]
  for r in 0..32 { turns[r] = u32(11 * r % 32) }
  turns
}
