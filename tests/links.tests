// A builder with a DShot code only sends frames that were made for that code's link.

import motor_pulses { BuildError, Builder, PinTooHigh, Pins, PulseCode }
import random
import ../dshot { Link }
import ./lines
import ./plain { Form }
import ./trials
import ./usual { timer }

const bidirectional = dshot.pulse_code(:dshot600, :bidirectional)
const one_way = dshot.pulse_code(:dshot600, :one_way)

const mixed_frames: List<u32> = [0x4487, 0x0000, 0x4488]
const bidirectional_frames: List<u32> = [0x4487, 0x000f, 0x4487]
const one_way_frames: List<u32> = [0x4488, 0x0000, 0x4488]

fn three_motors(code: PulseCode) -> Builder { Builder(Pins([0, 1, 2]), timer, code) }

// All four calls have to give this reason, and leave a buffer as it was.
fn check_refused(builder: Builder, frames: [u32], reason: BuildError) {
  var words = List.filled(builder.word_count(), u32(7))
  expect builder.build(frames, levels: 0) fails BuildError(e) and e == reason
  expect builder.build_into(frames, 0, edit words) fails BuildError(e) and e == reason
  expect builder.build_set_clear(frames) fails BuildError(e) and e == reason
  expect builder.build_set_clear_into(frames, edit words) fails BuildError(e) and e == reason
  expect words.all(word => word == 7)
}

fn check_sent(code: PulseCode, frames: [u32]) {
  var rng = random.new(1)
  for form in [Form.port_words(0), :set_clear] {
    expect trials.sends_as_plain(three_motors(code), code, frames, form, edit rng)
  }
}

test "a stop that was made for a one-way link isn't sent on a bidirectional one" {
  builder = Builder(Pins([0]), timer, bidirectional)
  stop = dshot.frame(:stop, :one_way)
  expect builder.build([stop], levels: 0) fails :wrong_checksum(0)
  expect builder.build_set_clear([stop]) fails :wrong_checksum(0)
}

test "a bidirectional builder names the first frame for another link, even if its code is adjusted" {
  code = each(
    bidirectional,
    PulseCode { ..bidirectional, pulse_tolerance_ns: 150 },
    PulseCode { ..bidirectional, bit_ns: 2000, zero_ns: 700, one_ns: 1400, bit_tolerance_ns: 50 },
    PulseCode { ..bidirectional, gap_ns: 50_000 },
    PulseCode { ..bidirectional, idle: :low },
  )

  check_refused(three_motors(code), mixed_frames, :wrong_checksum(1))
  check_sent(code, bidirectional_frames)
}

test "a one-way builder only sends one-way frames" {
  check_refused(three_motors(one_way), each(mixed_frames, bidirectional_frames), :wrong_checksum(0))
  check_sent(one_way, one_way_frames)
}

test "a code of the caller's own checks no checksum" {
  written_out = PulseCode {
    bit_ns: 1667,
    zero_ns: 625,
    one_ns: 1250,
    bit_tolerance_ns: 33,
    pulse_tolerance_ns: 100,
    frame_bits: 16,
    gap_ns: 2000,
    idle: each(:low, :high),
  }

  code = each(written_out, PulseCode { ..bidirectional, frame_bits: each(15, 24) })
  check_sent(code, each(mixed_frames, bidirectional_frames, one_way_frames))
}

test "a wrong checksum comes after the other refusals, but before a pin that's too high" {
  builder = Builder(Pins([0, 16]), timer, bidirectional)
  check_refused(builder, [0x0000], :wrong_frame_count)
  check_refused(builder, [0x0000, 0x1_000f], :frame_too_wide(1))
  check_refused(builder, [0x000f, 0x0000], :wrong_checksum(1))

  var too_few = [u32(0); 85]
  expect builder.build_into([0, 0], 0, edit too_few) fails :wrong_word_count
  expect builder.build_set_clear_into([0, 0], edit too_few) fails :wrong_word_count

  expect builder.build([0x000f, 0x000f], levels: 0).size == 86
  expect builder.build_set_clear([0x000f, 0x000f]) fails PinTooHigh { motor: 1, pin: 16 }
}

test "any one motor's wrong checksum is found, among any number of motors" {
  link = each(Link.all)
  for motor_count in 1..=32 {
    pins = lines.first_pins(motor_count)
    builder = Builder(pins, timer, dshot.pulse_code(:dshot600, link))
    for motor in 0..motor_count {
      var frames = List.filled(motor_count, dshot.frame(:throttle(500), link))
      frames[motor] ^= u32(1) << ((motor + motor_count) % 16)
      check_refused(builder, frames, :wrong_checksum(motor))
    }
  }
}

test "a link's list is the plain encoder's, or else the first frame at fault is named" (seed: u64) {
  var rng = random.new(seed)
  expect trials.builds_as_plain(trials.code_with_a_link(edit rng), edit rng)
}
