import motor_pulses { Builder, FrameBits, Level, Pins, PulseCode, Timer }
import random
import ./trials { exact_code, exact_timer }

// Checks all 32 pins, with random frames that fit, on this many random pins.
fn check_every_pin(code: PulseCode, motor_count: Int, edit rng: random.Rng) {
  builder = Builder(trials.shuffled_pins(motor_count, edit rng), exact_timer, code)
  frames = List.filled_by(motor_count, _ => u32(rng.below(1 << code.frame_bits)))
  levels = u32(rng.below(1 << 32))
  expect trials.sends_as_plain(builder, code, frames, :port_words(levels), edit rng)
}

test "two motors, worked by hand" {
  code = PulseCode { ..exact_code(1, 2, 3, 2), gap_ns: 1 }
  frames: List<u32> = [0b10, 0b01]
  expect Builder(Pins([2, 0]), exact_timer, code).build(frames, 0b1001)
    == [0b1101, 0b1100, 0b1000, 0b1101, 0b1001, 0b1000, 0b1000]

  expect Builder(Pins([2, 0]), exact_timer, PulseCode { ..code, idle: :high }).build(frames, 0b1001)
    == [0b1000, 0b1001, 0b1101, 0b1000, 0b1100, 0b1101, 0b1101]
}

test "each pin has the plain encoder's waveform, or its given level" (
  seed: u64,
  frame_bits: FrameBits,
  idle: Level,
) {
  var rng = random.new(seed)
  code = PulseCode { ..trials.any_code(edit rng), frame_bits, idle }
  check_every_pin(code, rng.below(33), edit rng)
}

test "every shape of a bit of up to 18 ticks, with and without a gap" {
  var rng = random.new(1)
  for bit in 3..=18 {
    for one in 2..bit {
      for zero in 1..one {
        code = PulseCode { ..exact_code(zero, one, bit, 4), gap_ns: rng.below(2) * rng.below(9) }
        check_every_pin(code, 8, edit rng)
      }
    }
  }
}

test "every size of frame, on an empty, a partly used and a full port" {
  var rng = random.new(2)
  for frame_bits in 1..=32 {
    for motor_count in [0, 1, 9, 32] {
      check_every_pin(exact_code(1, 2, 3, frame_bits), motor_count, edit rng)
    }
  }
}

test "a short list is the plain encoder's, or else the first frame that's too wide is named" (
  seed: u64,
) {
  var rng = random.new(seed)
  expect trials.builds_as_plain(trials.short_code(edit rng), edit rng)
}

test "with any code, the first frame that's too wide is named, or else the list is plain" (
  seed: u64,
) {
  var rng = random.new(seed)
  expect trials.builds_as_plain(trials.any_code(edit rng), edit rng)
}

test "every number of motors, in the shortest and longest lists that are planned and just beyond" {
  var rng = random.new(3)
  (frame_bits, gap_ns) = each((5, 0), (5, 1), (16, 112), (16, 113))
  for motor_count in 0..=32 {
    check_every_pin(PulseCode { ..exact_code(1, 2, 3, frame_bits), gap_ns }, motor_count, edit rng)
  }
}

test "a call that's refused leaves the buffer alone" {
  builder = Builder(Pins([0, 1]), exact_timer, exact_code(1, 2, 3, 4))
  var words = List.filled(13, u32(7))
  expect builder.build_into([1], 0, edit words[..12]) fails :wrong_frame_count
  expect builder.build_into([1, 2, 3], 0, edit words[..12]) fails :wrong_frame_count
  expect builder.build_into([1, 2], 0, edit words[..11]) fails :wrong_word_count
  expect builder.build_into([1, 2], 0, edit words) fails :wrong_word_count
  expect builder.build_into([15, 16], 0, edit words[..12]) fails :frame_too_wide(1)
  expect words.all(word => word == 7)
}

test "a builder isn't made with timing that's out of tolerance" {
  slow = Timer { clock_hz: 500_000_000 }
  expect Builder(Pins([0]), slow, exact_code(1, 2, 3, 4)) fails :out_of_tolerance
}
