// What a plan's tables hold, and the words that they give.

part of plan

// True if this is the plan for these pins and this code.
pub spec fn Plan.is_for(self, pins: Pins, timing: Timing, frame_bits: FrameBits) -> Bool {
  @pin_mask == pins.mask
    and frame_bits <= plane_count
    and (every motor, pin in pins.by_motor {
      loads(@frame_bytes, pin, lane_of(motor, pins.by_motor.size))
    })
    and (every at in 0..max_words { @choices[at] == choice_at(timing, frame_bits, at) })
}

// True if the words are those that the tables give.
pub spec fn Plan.has_built(self, frames: [u32], idle_word: u32, words: [u32]) -> Bool {
  words.size <= max_words
    and (every word in words { (word ^ idle_word) & ~@pin_mask == 0 })
    and every motor, frame in frames {
      every pin in 0..port_width {
        if has_bit(@pin_mask, pin) and loads(@frame_bytes, pin, lane_of(motor, frames.size)) {
          every at, word in words {
            has_bit(word ^ idle_word, pin) == pulses(@choices[at], frame)
          }
        }
      }
    }
}

spec fn lane_of(motor: Int, motor_count: Int) -> Int {
  half = if motor_count < 8 { 4 } else if motor_count <= 16 { 8 } else { 16 }
  if motor < half { motor } else { 2 * half - (motor_count - motor) }
}

spec fn loads(frame_bytes: [u8; 64], pin: Pin, lane: Int) -> Bool {
  frame_bytes[pin] == 4 * lane and frame_bytes[port_width + pin] == 4 * lane + 1
}

spec fn choice_at(timing: Timing, frame_bits: Int, at: Int) -> Int {
  (bits_sent, tick) = (at / timing.bit_ticks, at % timing.bit_ticks)
  if bits_sent >= frame_bits or tick >= timing.one_ticks { return all_idle }
  if tick < timing.zero_ticks { all_pulsing } else { frame_bits - 1 - bits_sent }
}

spec fn pulses(choice: Int, frame: u32) -> Bool {
  choice == all_pulsing or (choice < plane_count and has_bit(frame, choice))
}
