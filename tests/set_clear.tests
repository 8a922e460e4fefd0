// Words for a set-and-clear register.

import motor_pulses { Builder, PinTooHigh, Pins, PulseCode, Timer }
import ../dshot
import ./usual

const timer = Timer { clock_hz: 1_000_000 }

const code = PulseCode {
  bit_ns: 3000,
  zero_ns: 1000,
  one_ns: 2000,
  bit_tolerance_ns: 0,
  pulse_tolerance_ns: 0,
  frame_bits: 2,
  gap_ns: 1000,
}

const frames: List<u32> = [0b10, 0b01]

test "one builder gives a new list, fills a buffer and then gives port words" {
  builder = Builder(Pins([0, 3]), timer, code)
  expected: List<u32> = [
    0x0000_0009, 0x0008_0001, 0x0009_0000, 0x0000_0009, 0x0001_0008, 0x0009_0000, 0x0009_0000,
  ]
  expect builder.build_set_clear(frames) == expected

  var words = List.filled(7, u32(0xffff_ffff))
  builder.build_set_clear_into(frames, edit words)
  expect words == expected
  expect builder.build(frames, levels: 0x20) == [0x29, 0x21, 0x20, 0x29, 0x28, 0x20, 0x20]
}

test "a code that idles high clears a pin to pulse it" {
  expect Builder(Pins([0, 3]), timer, PulseCode { ..code, idle: :high }).build_set_clear(frames)
    == [0x0009_0000, 0x0001_0008, 0x0000_0009, 0x0009_0000, 0x0008_0001, 0x0000_0009, 0x0000_0009]
}

test "pins that are switched while a list is being sent stay switched" {
  var port = u32(0x0020), readings = List<u32>()
  for tick, word in Builder(Pins([0, 3]), timer, code).build_set_clear(frames) {
    if tick == 3 { port = (port & ~(u32(1) << 5)) | (u32(1) << 6) }
    port = (port | (word & 0xffff)) & ~(word >> 16)
    readings.push(port)
  }

  expect readings == [0x0029, 0x0021, 0x0020, 0x0049, 0x0048, 0x0040, 0x0040]
}

test "pin 15 is cleared by a word's top bit" {
  expect Builder(Pins([15]), timer, code).build_set_clear([0b11])
    == [0x0000_8000, 0x0000_8000, 0x8000_0000, 0x0000_8000, 0x0000_8000, 0x8000_0000, 0x8000_0000]
}

test "with no motors, no word sets or clears anything" {
  expect Builder(Pins([]), timer, code).build_set_clear([]) == List.filled(7, u32(0))
}

test "eight motors with bidirectional DShot600" {
  builder = Builder(
    Pins([0, 1, 2, 3, 8, 9, 12, 13]),
    usual.timer,
    dshot.pulse_code(:dshot600, :bidirectional),
  )

  var commands = List.filled(7, dshot.frame(:throttle(500), :bidirectional))
  commands.push(dshot.frame(:stop, :bidirectional))
  words = builder.build_set_clear(commands)
  expect words.size == 86
  expect words[..5] == [0x330f_0000, 0x330f_0000, 0x0000_330f, 0x0000_330f, 0x0000_330f]
  expect words[5..10] == [0x330f_0000, 0x330f_0000, 0x130f_2000, 0x130f_2000, 0x0000_330f]
  expect words[79..] == List.filled(7, u32(0x0000_330f))
}

test "the port form's refusals have the same reasons, even if a pin is too high" {
  builder = Builder(Pins([0, each(3, 16)]), timer, code)
  expect builder.build_set_clear([0b10]) fails :wrong_frame_count
  expect builder.build_set_clear([0b10, 0b100]) fails :frame_too_wide(1)

  var words = List.filled(8, u32(7))
  expect builder.build_set_clear_into([0b10], edit words[..7]) fails :wrong_frame_count
  expect builder.build_set_clear_into([0b10], edit words[..6]) fails :wrong_frame_count
  expect builder.build_set_clear_into(frames, edit words[..6]) fails :wrong_word_count
  expect builder.build_set_clear_into(frames, edit words) fails :wrong_word_count
  expect builder.build_set_clear_into([0b10, 0b100], edit words) fails :wrong_word_count
  expect builder.build_set_clear_into([0b10, 0b100], edit words[..7]) fails :frame_too_wide(1)
  expect words.all(word => word == 7)
}

test "the first motor above pin 15 is named, and its builder still gives port words" {
  pin = each(16..31)
  builder = Builder(Pins([15, pin, 31]), timer, code)
  var words = List.filled(7, u32(7))
  expect builder.build_set_clear([0, 1, 2]) fails PinTooHigh { motor: 1, .. }
  expect builder.build_set_clear_into([0, 1, 2], edit words) fails PinTooHigh { motor: 1, .. }
  expect words.all(word => word == 7)
  expect builder.build([0, 1, 2], levels: 0)[0] == 0x8000_8000 + (1 << pin)
}

test "the refusal says which pin is too high" {
  message = {
    _ = Builder(Pins([0, 16]), timer, code).build_set_clear(frames)
    ""
  } catch e {
    "{e}"
  }

  expect message == "motor 1 is on pin 16, but a set-and-clear word only has pins 0 to 15"
}
