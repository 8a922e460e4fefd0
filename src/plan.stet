// Builds a short list of words from tables that are worked out once.
//
// The frames' bytes are put in the order of their pins, and transposed 8 by 8 into bit planes. Any
// word of the list is then one of 18 choices: a plane, the word in which every motor pulses, or
// the idle word. So a lookup in those makes 16 words at a time.

part proofs/plan

import ./frame_check { FrameCheck }
import ./pins { Pin, Pins, port_width }
import ./timing { FrameBits, Timing }

// A plan is for lists of these sizes, which DShot's are on any usual clock.
const min_words = 16
const max_words = 160
const min_motors = 4

const plane_count = 16

// A choice below these is the plane of that bit of the frames.
type Choice = u32 where it < 32
const all_pulsing: Choice = plane_count
const all_idle: Choice = plane_count + 1

pub type Plan {
  frame_bytes: [u8; 2 * port_width],  // Where each pin's low byte is loaded, and then its high one.
  choices: [Choice; max_words],
  pin_mask: u32,
}

// Returns none if the frames are too wide for a plan, or the list or the motors don't suit one.
pub fn Plan.of(pins: Pins, timing: Timing, frame_bits: FrameBits) -> Plan? {
  claim if result is some(plan) { plan.is_for(pins, timing, frame_bits) }
  claim result is none
    or suits_a_plan(pins.by_motor.size, frame_bits * timing.bit_ticks + timing.gap_ticks)

  motor_count = pins.by_motor.size
  pulsed_ticks = frame_bits * timing.bit_ticks
  if frame_bits > plane_count { return none }
  if not suits_a_plan(motor_count, pulsed_ticks + timing.gap_ticks) { return none }

  half = half_row(motor_count)
  var frame_bytes = [u8(0); 2 * port_width]
  for motor, pin in pins.by_motor {
    // No motor's bytes are overwritten, since no two share a pin.
    invariant every earlier in 0..motor {
      loads(frame_bytes, pins.by_motor[earlier], lane_of(earlier, motor_count))
    }

    lane = if motor < half { motor } else { 2 * half - (motor_count - motor) }
    frame_bytes[pin] = u8(4 * lane)
    frame_bytes[port_width + pin] = u8(4 * lane + 1)
  }

  var choices = [all_idle; max_words]
  for at in 0..pulsed_ticks {
    (bits_sent, tick) = (at / timing.bit_ticks, at % timing.bit_ticks)
    if tick < timing.one_ticks {
      choices[at] = if tick < timing.zero_ticks {
        all_pulsing
      } else {
        u32(frame_bits - 1 - bits_sent)
      }
    }
  }

  Plan { frame_bytes, choices, pin_mask: pins.mask }
}

pub fn suits_a_plan(motor_count: Size, word_count: Int) -> Bool {
  min_motors <= motor_count <= port_width and min_words <= word_count <= max_words
}

// The frames are loaded as two halves of a row, the first few and the last few, which may overlap.
fn half_row(motor_count: Size) -> Int {
  if motor_count < 8 { 4 } else if motor_count <= 16 { 8 } else { 16 }
}

// Returns false, and leaves the words alone, if a frame is refused. The frames are checked here
// since that's quickest once they're in a row.
pub inline fn Plan.build(
  self,
  frames: [u32],
  check: FrameCheck,
  idle_word: u32,
  edit words: [u32],
) -> Bool {
  require suits_a_plan(frames.size, words.size)
  claim result == frames.all(frame => check.accepts(frame))
  claim if result { @has_built(frames, idle_word, words) } else { words == old words }

  match half_row(frames.size) {
    4 => @build_from_halves<4>(frames, check, idle_word, edit words)
    8 => @build_from_halves<8>(frames, check, idle_word, edit words)
    else => @build_from_halves<16>(frames, check, idle_word, edit words)
  }
}

simd fn Plan.build_from_halves<half>(
  self,
  frames: [u32],
  check: FrameCheck,
  idle_word: u32,
  edit words: [u32],
) -> Bool {
  require half <= frames.size <= 2 * half, min_words <= words.size <= max_words
  claim result == frames.all(frame => check.accepts(frame))
  claim result or words == old words
  claim if result and half == half_row(frames.size) { @has_built(frames, idle_word, words) }

  var row = [u32(0); 2 * half]
  for k in 0..half { row[k] = frames[k] }
  for k in 0..half { row[half + k] = frames[frames.size - half + k] }
  if not check.accepts_row(row) { return false }

  choices = @words_to_choose(@transpose(row), idle_word)
  @look_up(choices, edit words)
  true
}

inline fn Plan.words_to_choose(self, planes: [u32; plane_count], idle_word: u32) -> [u32; 32] {
  claim every k in 0..32 {
    result[k] ^ idle_word
      == if k < plane_count {
        planes[k] & @pin_mask
      } else if k == all_pulsing {
        @pin_mask
      } else {
        0
      }
  }

  var choices = [idle_word; 32]
  for k in 0..plane_count { choices[k] ^= planes[k] & @pin_mask }
  for k in 0..16 {
    choices[plane_count + k] ^= if k == 0 { @pin_mask } else { 0 }
  }

  choices
}

inline fn Plan.look_up(self, choices: [u32; 32], edit words: [u32]) {
  require min_words <= words.size <= max_words
  claim every at, word in words { word == choices[@choices[at]] }

  // The last row may overlap the one before it.
  last = words.size - 16
  for at in 0..last by 16 {
    for k in 0..16 { words[at + k] = choices[@choices[at + k]] }
  }

  for k in 0..16 { words[last + k] = choices[@choices[last + k]] }
}

// Plane b has bit b of each motor's frame at its pin, and junk at the other pins.
inline fn Plan.transpose<n>(self, row: [u32; n]) -> [u32; plane_count] {
  claim every pin in 0..port_width {
    every lane in 0..n {
      if loads(@frame_bytes, pin, lane) {
        every b in 0..plane_count { has_bit(result[b], pin) == has_bit(row[lane], b) }
      }
    }
  }

  transpose_bytes(@bytes_by_pin(row))
}

inline fn Plan.bytes_by_pin<n>(self, row: [u32; n]) -> [u8; 64] {
  claim every i in 0..64 { result[i] == byte_of(row, @frame_bytes[i] % (4 * n)) }

  var loaded = [u8(0); 4 * n], by_pin = [u8(0); 64]
  for i in 0..4 * n { loaded[i] = u8.wrap(row[i / 4] >> (8 * (i % 4))) }
  for i in 0..64 { by_pin[i] = loaded[@frame_bytes[i] % (4 * n)] }
  by_pin
}

// Takes each pin's low byte, and then each one's high byte.
inline fn transpose_bytes(by_pin: [u8; 64]) -> [u32; plane_count] {
  claim every b in 0..plane_count {
    every pin in 0..port_width {
      has_bit(result[b], pin) == has_bit(by_pin[b / 8 * 32 + pin], b % 8)
    }
  }

  var squares = [u64(0); 8]
  for k in 0..8 { squares[k] = transpose_square(by_pin.load_le64(8 * k)) }

  // A square has a byte for each of 8 planes, and four squares have a plane's 32 pins.
  var by_square = [u8(0); 64], by_plane = [u8(0); 64], planes = [u32(0); plane_count]
  for i in 0..64 { by_square[i] = u8.wrap(squares[i / 8] >> (8 * (i % 8))) }
  for i in 0..64 { by_plane[i] = by_square[i / 32 * 32 + i % 4 * 8 + i / 4 % 8] }
  for k in 0..plane_count { planes[k] = by_plane.load_le32(4 * k) }
  planes
}

// Bit j of byte i becomes bit i of byte j.
inline fn transpose_square(square: u64) -> u64 {
  pairs = swap_bits<7>(square, 0x00aa_00aa_00aa_00aa)
  nibbles = swap_bits<14>(pairs, 0x0000_cccc_0000_cccc)
  swap_bits<28>(nibbles, 0x0000_0000_f0f0_f0f0)
}

// Swaps each of the bits in `lower` with the one that's `distance` above it.
inline fn swap_bits<distance>(bits: u64, lower: u64) -> u64 {
  upper = lower <<% distance
  lowered = ((bits >> distance) & lower) | (bits & ~lower)
  ((bits <<% distance) & upper) | (lowered & ~upper)
}

spec fn byte_of(row: [u32], at: Int) -> u8 {
  require 0 <= at < 4 * row.size

  u8.wrap(row[at / 4] >> (8 * (at % 4)))
}
