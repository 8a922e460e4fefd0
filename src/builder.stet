// Builds the port words that send a frame to every motor at once.
//
// It takes two steps. The frames are transposed into bit planes: plane b is a port word with a 1 at
// each pin whose motor's bit b is a one. Then each plane is expanded into the ticks of that bit.
// All of the motors' pins pulse until a zero's pulse ends, and those in the plane until a one's
// does. A `Plan` does both from tables, for the sizes that most codes have.
//
// The words for a set-and-clear register are made from those port words. `check_call` lists the
// reasons for which both forms refuse a call, in their order.

part proofs/builder

import ./checksum { fails_link_check }
import ./frame_check { FrameCheck }
import ./pins { Pin, Pins }
import ./plan { Plan, suits_a_plan }
import ./timing { FrameBits, Level, PulseCode, Timer, Timing, TimingError }

const planes_per_row = 16
const ticks_per_row = 8

// Bit n of a set-and-clear word sets pin n, and bit n + 16 clears it.
const set_clear_width = 16

pub type Builder {
  pub readonly pins: Pins,
  pub readonly timing: Timing,
  frame_bits: FrameBits,
  idle: Level,
  frame_check: FrameCheck,
  plan: Plan?,  // This is there if the sizes suit a plan, which is the quicker way to build.
}
  // With this, a call needn't test the sizes again before it uses the plan.
  where plan is none
    or suits_a_plan(pins.by_motor.size, frame_bits * timing.bit_ticks + timing.gap_ticks)
  claim @frame_check.largest == (1 << @frame_bits) - 1
  claim @frame_check.link is none or @frame_bits == 16
  claim if @plan is some(tables) { tables.is_for(@pins, @timing, @frame_bits) }

pub type BuildError =
  | wrong_frame_count
  | wrong_word_count
  | frame_too_wide(Size)
  | wrong_checksum(Size)

BuildError is Shown {
  fn text(self) -> Text {
    match self {
      :wrong_frame_count => "there has to be one frame for each motor"
      :wrong_word_count => "the buffer's size has to be the builder's word_count()"
      :frame_too_wide(motor) => "motor {motor}'s frame doesn't fit in the pulse code's frame_bits"
      :wrong_checksum(motor) =>
        "motor {motor}'s frame has the wrong checksum for the pulse code's link"
    }
  }
}

// A set-and-clear word has no bits for this motor's pin.
pub data PinTooHigh { motor: Size, pin: Pin }

PinTooHigh is Shown {
  fn text(self) -> Text {
    "motor {@motor} is on pin {@pin}, but a set-and-clear word only has pins 0 to {set_clear_width - 1}"
  }
}

pub fn Builder.new(take pins: Pins, timer: Timer, code: PulseCode) -> Builder fails TimingError {
  // It has `Timing.choose`'s answer, and so all of that one's claims hold here too.
  claim succeeds == (Timing.choose(timer, code) succeeds)
  claim if succeeds {
    Timing.choose(timer, code) returns best and result.timing == best
  }

  // It keeps the pins and the code that it's given.
  claim if succeeds { identical(result.pins, old pins) and result.is_for(code) }

  chosen = Timing.choose(timer, code)
  planned = Plan.of(pins, chosen, code.frame_bits)
  Builder {
    pins,
    timing: chosen,
    frame_bits: code.frame_bits,
    idle: code.idle,
    frame_check: FrameCheck(code),
    plan: planned,
  }
}

// The number of words in a frame and its gap. The port is given one at each tick.
pub fn Builder.word_count(self) -> Size { @frame_bits * @timing.bit_ticks + @timing.gap_ticks }

// Returns the words that send frames[m] to motor m. A pin with no motor stays at its level in
// `levels`, whose bits at the motors' pins are ignored.
pub fn Builder.build(self, frames: [u32], levels: u32) -> List<u32> fails BuildError {
  claim fails == (frames.size != @pins.motor_count() or frames.any(frame => @refuses(frame)))
  claim if succeeds {
    result.size == @word_count() and @sends(frames, levels, result)
  }

  var words = List.filled(@word_count(), u32(0))
  @build_into(frames, levels, edit words)
  words
}

// Like `build`, but fills a buffer of the caller's.
pub fn Builder.build_into(self, frames: [u32], levels: u32, edit words: [u32]) fails BuildError {
  claim never allocates
  claim terminates
  claim if fails { words == old words }
  claim fails
    == (frames.size != @pins.motor_count()
      or words.size != @word_count()
      or frames.any(frame => @refuses(frame)))

  claim if fails BuildError(reason) { @refusal(frames, words.size) == reason }

  // Each motor's pin carries its own frame's waveform.
  claim if succeeds {
    every motor, pin in @pins.by_motor {
      every tick, word in words { has_bit(word, pin) == @is_high(frames[motor], tick) }
    }
  }

  // Pins with no motor keep their levels, and the motors' pins are idle when the frame ends.
  claim if succeeds { words.all(word => (word ^ levels) & ~@pins.mask == 0) }
  claim if succeeds { words.last() == @idle_word(levels) }

  // A call that isn't built always fails `check_call`, which is only asked in order to learn why.
  if not @try_to_build(frames, @idle_word(levels), edit words) { @check_call(frames, words.size) }
  proof pulses_make_waveforms(self, frames, levels, words)
}

// Like `build`, but for a set-and-clear register. Each word sets or clears every motor's pin, and
// leaves the other pins alone. The motors have to be on pins 0 to 15.
pub fn Builder.build_set_clear(self, frames: [u32]) -> List<u32> fails BuildError | PinTooHigh {
  claim fails
    == (frames.size != @pins.motor_count()
      or frames.any(frame => @refuses(frame))
      or @pins.by_motor.any(pin => pin > 15))
  claim if succeeds {
    result.size == @word_count() and @sets_and_clears(frames, result)
  }

  claim if succeeds { result.all(word => word & (word >> 16) == 0) }

  var words = List.filled(@word_count(), u32(0))
  @build_set_clear_into(frames, edit words)
  words
}

// Like `build_set_clear`, but fills a buffer of the caller's.
pub fn Builder.build_set_clear_into(self, frames: [u32], edit words: [u32])
    fails BuildError | PinTooHigh {
  claim never allocates
  claim terminates
  claim if fails { words == old words }
  claim fails
    == (frames.size != @pins.motor_count()
      or words.size != @word_count()
      or frames.any(frame => @refuses(frame))
      or @pins.by_motor.any(pin => pin > 15))

  // The reasons that both forms have come first.
  claim if fails BuildError(reason) { @refusal(frames, words.size) == reason }
  claim if fails PinTooHigh(high) {
    @refusal(frames, words.size) is none
      and @pins.by_motor.find_where(pin => pin > 15) == high.motor
      and high.pin == @pins.by_motor[high.motor]
  }

  claim if succeeds { @sets_and_clears(frames, words) }

  // No word both sets and clears the same pin.
  claim if succeeds { words.all(word => word & (word >> 16) == 0) }

  // Testing the mask saves a search on each turn.
  if @pins.mask >= 1 << set_clear_width
      and @pins.by_motor.find_where(pin => pin >= set_clear_width) is some(motor) {
    @check_call(frames, words.size)  // Any of these reasons comes first.
    fail PinTooHigh { motor, pin: @pins.by_motor[motor] }
  }

  // With no other pin high, a port word is already the half that sets.
  @build_into(frames, 0, edit words)
  spec port_words = words
  add_clear_bits(@pins.mask, edit words)
  proof clear_bits_complete_the_words(self, frames, port_words, words)
}

// Has each word clear those of the mask's pins that it doesn't set.
simd fn add_clear_bits(pin_mask: u32, edit words: [u32]) {
  require pin_mask < 1 << set_clear_width
  claim every t, word in words {
    word == (old words)[t] | ((pin_mask & ~(old words)[t]) <<% set_clear_width)
  }

  for edit word in words { word |= (pin_mask & ~word) << set_clear_width }
}

// Fails with the first reason that there is to refuse a call, in either form. Every BuildError
// comes from here. As a `simd fn` it isn't inlined, which keeps its searches out of a good call's
// way.
simd fn Builder.check_call(self, frames: [u32], word_count: Size) fails BuildError {
  claim succeeds == (@refusal(frames, word_count) is none)
  claim if fails BuildError(reason) { @refusal(frames, word_count) == reason }

  if frames.size != @pins.motor_count() { fail :wrong_frame_count }
  if word_count != @word_count() { fail :wrong_word_count }
  if frames.find_where(frame => @frame_check.is_too_wide(frame)) is some(motor) {
    fail :frame_too_wide(motor)
  }

  if frames.find_where(frame => @frame_check.has_wrong_checksum(frame)) is some(motor) {
    fail :wrong_checksum(motor)
  }
}

// Returns false, and leaves the words alone, if the call has to be refused.
//
// It doesn't ask `check_call`, whose searches would slow every good call. With no reason to name,
// each way of building can test all of the frames at once, in its own vector code.
inline fn Builder.try_to_build(self, frames: [u32], idle_word: u32, edit words: [u32]) -> Bool {
  claim result == (@refusal(frames, words.size) is none)
  claim if result { @has_pulses(frames, idle_word, words) } else { words == old words }

  if frames.size != @pins.motor_count() or words.size != @word_count() { return false }
  tables = @plan else return @build_by_bits(frames, idle_word, edit words)
  if not tables.build(frames, @frame_check, idle_word, edit words) { return false }
  proof planned_words_pulse(self, tables, frames, idle_word, words)
  true
}

// This is for any code. Returns false, and leaves the words alone, if a frame is refused.
simd fn Builder.build_by_bits(self, frames: [u32], idle_word: u32, edit words: [u32]) -> Bool {
  require frames.size == @pins.by_motor.size, words.size == @word_count()
  claim result == not frames.any(frame => @refuses(frame))
  claim if result { @has_pulses(frames, idle_word, words) } else { words == old words }

  if not @frame_check.accepts_all(frames) { return false }

  planes = @transpose(frames)
  @expand(planes[..@frame_bits], idle_word, edit words)
  proof expanded_words_pulse(self, planes[..@frame_bits], frames, idle_word, words)
  true
}

fn Builder.idle_word(self, levels: u32) -> u32 {
  match @idle {
    :low => levels & ~@pins.mask
    :high => levels | @pins.mask
  }
}

// Returns the planes in the order that they're sent. Each lane gathers one plane. Up to about 24
// motors, that's faster than putting frames in lanes by pin and taking a mask of their top bits.
inline fn Builder.transpose(self, frames: [u32]) -> [u32; 32] {
  require frames.size == @pins.by_motor.size
  claim every b in 0..@frame_bits { result[b] == @plane(frames, frames.size, @bit_sent(b)) }

  var planes = [u32(0); 32]
  for first in 0..@frame_bits by planes_per_row {
    var frame_bit = [u32(0); planes_per_row], row = [u32(0); planes_per_row]
    top_bit = u32(1) << (@frame_bits - 1 - first)
    for k in 0..planes_per_row { frame_bit[k] = top_bit >> k }

    prove every k in 0..planes_per_row { frame_bit[k] == @bit_sent(first + k) }
    for motor, frame in frames {
      invariant every k in 0..planes_per_row { row[k] == @plane(frames, motor, frame_bit[k]) }

      pin_bit = u32(1) << @pins.by_motor[motor]
      for k in 0..planes_per_row {
        row[k] |= if frame & frame_bit[k] == 0 { 0 } else { pin_bit }
      }
    }

    for k in 0..planes_per_row { planes[first + k] = row[k] }
  }

  planes
}

// A bit's last row may run into the start of the bits that follow it. So rows go from last to first
// and bits from first to last, which overwrites those words. What runs into the gap is idle anyway.
inline fn Builder.expand(self, planes: [u32], idle_word: u32, edit words: [u32]) {
  proved require planes.size * @timing.bit_ticks <= words.size
  claim every t, word in words { word == @expanded(planes, idle_word, t) }

  bit_ticks = @timing.bit_ticks
  for row_number in reverse 0..bit_ticks.ceil_div(ticks_per_row) {
    // Every bit's later rows are right.
    invariant @is_expanded(planes, idle_word, words, planes.size, row_number * ticks_per_row)

    first = row_number * ticks_per_row
    zero_ends = i32((@timing.zero_ticks - first).clamp(0, ticks_per_row))
    one_ends = i32((@timing.one_ticks - first).clamp(0, ticks_per_row))

    // These are the words if every motor is sent a zero, and the ticks at which a one differs.
    var zeros = [u32(0); ticks_per_row], differs = [u32(0); ticks_per_row]
    for k in 0..ticks_per_row {
      zeros[k] = idle_word ^ if i32(k) < zero_ends { @pins.mask } else { 0 }
      differs[k] = if zero_ends <= i32(k) and i32(k) < one_ends { u32.max_value() } else { 0 }
    }

    prove every k in 0..ticks_per_row {
      every plane in planes {
        zeros[k] ^ (plane & differs[k]) == idle_word ^ @pulsing(plane, first + k)
      }
    }

    var at: Size = first
    for b, plane in planes {
      invariant at == first + b * bit_ticks

      // This row is right in the earlier bits.
      invariant @is_expanded(planes, idle_word, words, b, first)

      // No later row has been spoiled.
      invariant @is_expanded(planes, idle_word, words, planes.size, first + ticks_per_row)

      spec before = words
      if at + ticks_per_row <= words.size {
        for k in 0..ticks_per_row { words[at + k] = zeros[k] ^ (plane & differs[k]) }
      } else {
        for k, _ in words[at..] { words[at + k] = zeros[k] ^ (plane & differs[k]) }
      }

      // What ran past this bit's end will be written again.
      proof row_is_expanded(self, planes, idle_word, before, words, b, first)
      at += bit_ticks
    }
  }

  words[planes.size * bit_ticks..].fill(idle_word)
}

pub spec fn Builder.is_for(self, code: PulseCode) -> Bool {
  @frame_bits == code.frame_bits
    and @idle == code.idle
    and @frame_check.link == if code.frame_bits == 16 { code.dshot_link } else { none }
}

spec fn Builder.refuses(self, frame: u32) -> Bool {
  frame >= 1 << @frame_bits or fails_link_check(frame, @frame_check.link)
}

// Why a call is refused in either form, if it is.
spec fn Builder.refusal(self, frames: [u32], word_count: Int) -> BuildError? {
  if frames.size != @pins.by_motor.size { return :wrong_frame_count }
  if word_count != @word_count() { return :wrong_word_count }
  if frames.find_where(frame => frame >= 1 << @frame_bits) is some(motor) {
    return :frame_too_wide(motor)
  }

  :wrong_checksum(try frames.find_where(frame => fails_link_check(frame, @frame_check.link)))
}

// True if each motor's pin has its frame's waveform, and each other pin has its level.
pub spec fn Builder.sends(self, frames: [u32], levels: u32, words: [u32]) -> Bool {
  frames.size == @pins.by_motor.size
    and (every word in words { (word ^ levels) & ~@pins.mask == 0 })
    and every motor, pin in @pins.by_motor {
      every tick, word in words { has_bit(word, pin) == @is_high(frames[motor], tick) }
    }
}

// True if each word sets the motors' pins that are high, clears those that are low, and has neither
// bit for any other pin.
pub spec fn Builder.sets_and_clears(self, frames: [u32], words: [u32]) -> Bool {
  frames.size == @pins.by_motor.size
    and (every word in words { (word | (word >> 16)) & 0xffff == @pins.mask })
    and every motor, pin in @pins.by_motor {
      every tick, word in words {
        has_bit(word, pin) == @is_high(frames[motor], tick)
          and has_bit(word, pin + 16) != @is_high(frames[motor], tick)
      }
    }
}

// The level of a single motor's line.
spec fn Builder.is_high(self, frame: u32, tick: Int) -> Bool {
  bits_sent = tick / @timing.bit_ticks
  is_one = has_bit(frame, @frame_bits - 1 - bits_sent)
  pulse_ticks = if is_one { @timing.one_ticks } else { @timing.zero_ticks }
  is_pulsing = bits_sent < @frame_bits and tick % @timing.bit_ticks < pulse_ticks
  is_pulsing != (@idle == :high)
}
