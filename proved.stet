// The rules that have to hold, stated from a caller's side: what goes in, and what comes out.

import ./motor_pulses { Builder, Level, Pins, PulseCode, Timer, Timing }

// Each motor's pin carries a single-motor encoder's waveform, and each other pin keeps its level.
pub proof fn each_pin_has_its_waveform(
  numbers: [Int],
  timer: Timer,
  code: PulseCode,
  frames: [u32],
  levels: u32,
) {
  claim if Pins(numbers) returns pins
      and Builder(pins, timer, code) returns builder
      and builder.build(frames, levels) returns words {
    words.size == code.frame_bits * builder.timing.bit_ticks + builder.timing.gap_ticks
      and frames.size == numbers.size
      and (every motor, pin in numbers {
        every tick, word in words {
          has_bit(word, pin) == is_high(code, builder.timing, frames[motor], tick)
        }
      })
      and every pin in 0..32 {
        if not numbers.has(pin) {
          every word in words { has_bit(word, pin) == has_bit(levels, pin) }
        }
      }
  }
}

// A frame is sent highest bit first. Each bit starts with a pulse, and then the line is idle.
spec fn is_high(code: PulseCode, timing: Timing, frame: u32, tick: Int) -> Bool {
  bit = code.frame_bits - 1 - tick / timing.bit_ticks
  pulse_ticks = if has_bit(frame, bit) { timing.one_ticks } else { timing.zero_ticks }
  if bit >= 0 and tick % timing.bit_ticks < pulse_ticks {
    code.idle == :low
  } else {
    code.idle == :high
  }
}
