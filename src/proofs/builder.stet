// Why both ways of building give each pin its waveform.

part of builder

spec fn Builder.pulses_at(self, frame: u32, tick: Int) -> Bool {
  @is_high(frame, tick) != (@idle == :high)
}

// True if the words differ from the idle word just where a motor is pulsing.
spec fn Builder.has_pulses(self, frames: [u32], idle_word: u32, words: [u32]) -> Bool {
  frames.size == @pins.by_motor.size
    and (every word in words { (word ^ idle_word) & ~@pins.mask == 0 })
    and every motor, pin in @pins.by_motor {
      every tick, word in words {
        has_bit(word ^ idle_word, pin) == @pulses_at(frames[motor], tick)
      }
    }
}

proof fn pulses_make_waveforms(builder: Builder, frames: [u32], levels: u32, words: [u32]) {
  require words.size == builder.word_count(),
    builder.has_pulses(frames, builder.idle_word(levels), words)
  claim builder.sends(frames, levels, words)
  claim words.last() == builder.idle_word(levels)

  spec last = words.size - 1
  spec pulsing = words[last] ^ builder.idle_word(levels)
  prove every pin in 0..32 { not has_bit(pulsing, pin) }
  prove pulsing == 0
}

proof fn planned_words_pulse(
  builder: Builder,
  tables: Plan,
  frames: [u32],
  idle_word: u32,
  words: [u32],
) {
  require frames.size == builder.pins.by_motor.size
  require tables.is_for(builder.pins, builder.timing, builder.frame_bits)
  require tables.has_built(frames, idle_word, words)
  claim builder.has_pulses(frames, idle_word, words)
}

// The bit of a frame that's sent after `b` others, or 0 if there's none.
spec fn Builder.bit_sent(self, b: Int) -> u32 {
  if 0 <= b < @frame_bits { u32(1) <<% (@frame_bits - 1 - b) } else { 0 }
}

// The pins of those of the first `count` motors whose frames have this bit.
spec fn Builder.plane(self, frames: [u32], count: Int, bit: u32) -> u32 {
  require 0 <= count <= frames.size, frames.size == @pins.by_motor.size
  decreases count

  if count == 0 { return 0 }
  @plane(frames, count - 1, bit)
    | if frames[count - 1] & bit == 0 { 0 } else { u32(1) <<% @pins.by_motor[count - 1] }
}

proof fn plane_has_bits(builder: Builder, frames: [u32], count: Int, bit: u32) {
  require 0 <= count <= frames.size, frames.size == builder.pins.by_motor.size
  decreases count

  spec plane = builder.plane(frames, count, bit)
  claim plane & ~builder.pins.mask == 0
  claim every motor, pin in builder.pins.by_motor {
    has_bit(plane, pin) == (motor < count and frames[motor] & bit != 0)
  }

  if count > 0 { plane_has_bits(builder, frames, count - 1, bit) }
}

// The pins that are pulsing at this tick of a bit.
spec fn Builder.pulsing(self, plane: u32, tick: Int) -> u32 {
  if tick < @timing.zero_ticks { @pins.mask } else if tick < @timing.one_ticks { plane } else { 0 }
}

spec fn Builder.expanded(self, planes: [u32], idle_word: u32, t: Int) -> u32 {
  (b, tick) = (t / @timing.bit_ticks, t % @timing.bit_ticks)
  if 0 <= b < planes.size { idle_word ^ @pulsing(planes[b], tick) } else { idle_word }
}

// True if the first `count` bits have their words, from the tick `first` of each one on.
spec fn Builder.is_expanded(
  self,
  planes: [u32],
  idle_word: u32,
  words: [u32],
  count: Int,
  first: Int,
) -> Bool {
  every t, word in words {
    if t / @timing.bit_ticks < count and t % @timing.bit_ticks >= first {
      word == @expanded(planes, idle_word, t)
    }
  }
}

// Writing a row for bit b spoils nothing that's done, since it only runs into earlier rows of later
// bits.
proof fn row_is_expanded(
  builder: Builder,
  planes: [u32],
  idle_word: u32,
  before: [u32],
  words: [u32],
  b: Int,
  first: Int,
) {
  spec bit_ticks = builder.timing.bit_ticks
  spec at = first + b * bit_ticks

  require 0 <= b < planes.size, 0 <= first < bit_ticks, words.size == before.size
  require builder.is_expanded(planes, idle_word, before, b, first)
  require builder.is_expanded(planes, idle_word, before, planes.size, first + ticks_per_row)
  require every t, word in words {
    word
      == if at <= t < at + ticks_per_row {
        idle_word ^ builder.pulsing(planes[b], first + t - at)
      } else {
        before[t]
      }
  }

  claim builder.is_expanded(planes, idle_word, words, b + 1, first)
  claim builder.is_expanded(planes, idle_word, words, planes.size, first + ticks_per_row)
}

proof fn expanded_words_pulse(
  builder: Builder,
  planes: [u32],
  frames: [u32],
  idle_word: u32,
  words: [u32],
) {
  require frames.size == builder.pins.by_motor.size, planes.size == builder.frame_bits
  require every b, plane in planes {
    plane == builder.plane(frames, frames.size, builder.bit_sent(b))
  }

  require every t, word in words { word == builder.expanded(planes, idle_word, t) }
  claim builder.has_pulses(frames, idle_word, words)

  prove every b, plane in planes {
    plane & ~builder.pins.mask == 0 and every motor, pin in builder.pins.by_motor {
      has_bit(plane, pin) == has_bit(frames[motor], builder.frame_bits - 1 - b)
    }
  } by {
    plane_has_bits(builder, frames, frames.size, builder.bit_sent(b))
  }
}

proof fn clear_bits_complete_the_words(
  builder: Builder,
  frames: [u32],
  port_words: [u32],
  words: [u32],
) {
  spec mask = builder.pins.mask

  require mask < 1 << 16, words.size == port_words.size, builder.sends(frames, 0, port_words)
  require every t, word in words { word == port_words[t] | ((mask & ~port_words[t]) <<% 16) }

  claim builder.sets_and_clears(frames, words)

  prove every t, word in words {
    (word | (word >> 16)) & 0xffff == mask and every pin in builder.pins.by_motor {
      has_bit(word, pin) == has_bit(port_words[t], pin)
        and has_bit(word, pin + 16) != has_bit(port_words[t], pin)
    }
  } by {
    halves_are_opposite(mask, port_words[t], word)
  }
}

proof fn halves_are_opposite(mask: u32, port_word: u32, word: u32) {
  require mask < 1 << 16, port_word & ~mask == 0, word == port_word | ((mask & ~port_word) <<% 16)
  claim (word | (word >> 16)) & 0xffff == mask
  claim word & (word >> 16) == 0
  claim every pin in 0..32 {
    if has_bit(mask, pin) {
      has_bit(word, pin) == has_bit(port_word, pin)
        and has_bit(word, pin + 16) != has_bit(port_word, pin)
    }
  }
}
