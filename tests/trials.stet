// Random trials that compare the package with the plain versions. The tests run a few of each.

import motor_pulses {
  BuildError, Builder, ExtendedTelemetry, FrameBits, Level, Link, PinTooHigh, Pins, PulseCode,
  Reader, Timer,
}
import random
import ./lines { Sent }
import ./plain { Form }
import ./usual { bit_hz }

// Returns any number of the port's pins.
pub fn random_pins(edit rng: random.Rng, port_width: Size = 32) -> Pins {
  shuffled_pins(rng.below(port_width + 1), edit rng, port_width)
}

pub fn shuffled_pins(motor_count: Size, edit rng: random.Rng, port_width: Size = 32) -> Pins {
  var shuffled = List.filled_by(port_width, pin => pin)
  rng.shuffle(edit shuffled)
  Pins(shuffled[..motor_count])
}

pub fn noise(size: Size, edit rng: random.Rng) -> List<u32> {
  List.filled_by(size, _ => u32(rng.below(1 << 32)))
}

// A tick is a nanosecond, so this timer hits an exact code's lengths.
pub const exact_timer = Timer { clock_hz: 1_000_000_000 }

pub fn exact_code(zero_ns: Int, one_ns: Int, bit_ns: Int, frame_bits: FrameBits) -> PulseCode {
  PulseCode { bit_ns, zero_ns, one_ns, bit_tolerance_ns: 0, pulse_tolerance_ns: 0, frame_bits }
}

// Its lists have up to some 200 words, so many of them suit a plan.
pub fn short_code(edit rng: random.Rng) -> PulseCode {
  zero_ns = 1 + rng.below(3)
  one_ns = zero_ns + 1 + rng.below(4)
  bit_ns = one_ns + 1 + rng.below(3)
  frame_bits = [16, 1 + rng.below(18)][rng.below(2)]
  with_random_rest(exact_code(zero_ns, one_ns, bit_ns, frame_bits), gap_limit_ns: 60, edit rng)
}

// Its frames have any size, and its bits have up to 36 ticks.
pub fn any_code(edit rng: random.Rng) -> PulseCode {
  zero_ns = 1 + rng.below(12)
  one_ns = zero_ns + 1 + rng.below(12)
  bit_ns = one_ns + 1 + rng.below(12)
  frame_bits = 1 + rng.below(32)
  with_random_rest(exact_code(zero_ns, one_ns, bit_ns, frame_bits), gap_limit_ns: 12, edit rng)
}

// It takes DShot's frames, in lists that are short enough for a plan or just too long.
pub fn code_with_a_link(edit rng: random.Rng) -> PulseCode {
  code = with_random_rest(exact_code(1, 2 + rng.below(2), 4, 16), gap_limit_ns: 130, edit rng)
  PulseCode { ..code, dshot_link: Link.all[rng.below(2)] }
}

fn with_random_rest(code: PulseCode, gap_limit_ns: Int, edit rng: random.Rng) -> PulseCode {
  PulseCode { ..code, gap_ns: rng.below(gap_limit_ns), idle: Level.all[rng.below(2)] }
}

// Sends random frames on random pins, in each form. True if each call gives the plain encoder's
// list, or else is refused as it should be.
pub fn builds_as_plain(code: PulseCode, edit rng: random.Rng) -> Bool {
  forms: List<Form> = [:port_words(u32(rng.below(1 << 32))), :set_clear]
  forms.all(form => {
    // Now and then a motor's pin is too high for set-and-clear words.
    port_width = if form is :set_clear { [16, 16, 17, 32][rng.below(4)] } else { 32 }
    builder = Builder(random_pins(edit rng, port_width), exact_timer, code)
    frames = random_frames(builder.pins, code, edit rng)
    if refusal_of(builder.pins, frames, code, form) is some(refusal) {
      refuses(builder, frames, form, refusal, edit rng)
    } else {
      sends_as_plain(builder, code, frames, form, edit rng)
    }
  })
}

// True if a new list, and a buffer that started with junk, both have the plain encoder's words.
pub fn sends_as_plain(
  builder: Builder,
  code: PulseCode,
  frames: [u32],
  form: Form,
  edit rng: random.Rng,
) -> Bool {
  var words = noise(builder.word_count(), edit rng)
  fill(builder, frames, form, edit words)
  new_list = match form {
    :port_words(levels) => builder.build(frames, levels)
    :set_clear => builder.build_set_clear(frames)
  }

  words == plain.words_for(builder.pins.by_motor, frames, code, builder.timing, form)
    and new_list == words
}

// True if the call fails for this reason, and leaves a buffer's junk alone.
fn refuses(
  builder: Builder,
  frames: [u32],
  form: Form,
  refusal: Refusal,
  edit rng: random.Rng,
) -> Bool {
  junk = noise(builder.word_count(), edit rng)
  var words = copy junk
  fill(builder, frames, form, edit words) catch e {
    return words == junk and match e {
      BuildError(reason) => refusal == :build_error(reason)
      PinTooHigh(high) => refusal == :pin_too_high(high.motor)
    }
  }

  false
}

fn fill(builder: Builder, frames: [u32], form: Form, edit words: [u32]) {
  match form {
    :port_words(levels) => builder.build_into(frames, levels, edit words)
    :set_clear => builder.build_set_clear_into(frames, edit words)
  }
}

// Now and then a frame is too wide. With a link, a few more have any checksum at all.
fn random_frames(pins: Pins, code: PulseCode, edit rng: random.Rng) -> List<u32> {
  pins.by_motor.map(_ => {
    wide_bit = if code.frame_bits < 32 and rng.below(100) == 0 {
      1 << (code.frame_bits + rng.below(32 - code.frame_bits))
    } else {
      0
    }

    if code.dshot_link is some(link) and rng.below(20) > 0 {
      u32(wide_bit) + plain.frame_for(rng.below(1 << 12), link)
    } else {
      u32(wide_bit + rng.below(1 << code.frame_bits))
    }
  })
}

type Refusal = build_error(BuildError) | pin_too_high(Size)

// Why this call should be refused, if it should.
fn refusal_of(pins: Pins, frames: [u32], code: PulseCode, form: Form) -> Refusal? {
  if frames.find_where(frame => frame >= 1 << code.frame_bits) is some(motor) {
    return :build_error(:frame_too_wide(motor))
  }

  if code.dshot_link is some(link)
      and frames.find_where(frame => frame != plain.frame_for(frame / 16, link)) is some(motor) {
    return :build_error(:wrong_checksum(motor))
  }

  if form is :set_clear {
    :pin_too_high(try pins.by_motor.find_where(pin => pin > 15))
  } else {
    none
  }
}

// Reads damaged replies at 3 to 28 samples a bit.
pub fn reads_as_plain_at_any_rate(edit rng: random.Rng) -> Bool {
  pins = random_pins(edit rng)
  timer = Timer { clock_hz: bit_hz / 2 * (18 + rng.below(40)), max_divider: 1 + rng.below(4) }
  reader = Reader(pins, timer, bit_hz)
  bit_length = lines.bit_length_for(reader, timer, bit_hz)
  size = rng.below(40 + 40 * timer.clock_hz / (reader.divider * bit_hz))
  var samples = noise(size, edit rng)
  lines.put_all(edit samples, pins, pins.by_motor.map(_ => {
    sent = Sent {
      payload: rng.below(1 << 12),
      checksum_error: rng.below(2) * rng.below(16),
      bit_length: bit_length * (0.85 + 0.3 * rng.float()),
      start: 50.0 * rng.float() - 5.0,
    }

    var line = sent.line(size)
    for _ in 0..rng.below(3) {
      from = rng.below(size + 1)
      line[from..min(size, from + rng.below([3, 8, 99][rng.below(3)]))].fill(rng.below(2) == 0)
    }

    line
  }))

  gives_plain_replies(pins, timer, samples)
}

// Reads replies at about three samples a bit. A trial has few mishaps or many, since one bad line
// can change how all of them are read.
pub fn reads_as_plain_near_three_samples(edit rng: random.Rng) -> Bool {
  pins = random_pins(edit rng)
  clock_hz = 3 * bit_hz + rng.below(bit_hz / 6)
  size = 90 + rng.below([20, 80, 300][rng.below(3)])
  earliest = 1 + rng.below(size - 60)
  spread = 1 + rng.below([8, 40, size][rng.below(3)])
  odds = [2, 30, 300][rng.below(3)]

  var samples = noise(size, edit rng)
  lines.put_all(edit samples, pins, pins.by_motor.map(_ => {
    start = F64(earliest) + F64(spread) * rng.float()
    var line = if rng.below(odds) == 0 {
      ragged_line(earliest + rng.below(spread), size, edit rng)
    } else {
      payload = rng.below(1 << 12)
      checksum_error = if rng.below(odds) == 0 { rng.below(16) } else { 0 }
      Sent { payload, start, bit_length: 2.93 + 0.2 * rng.float(), checksum_error }.line(size)
    }

    while rng.below(odds) == 0 { damage(edit line, edit rng) }
    line
  }))

  gives_plain_replies(pins, Timer { clock_hz }, samples)
}

// Reads the samples with extended telemetry on, and then with it off.
fn gives_plain_replies(pins: Pins, timer: Timer, samples: [u32]) -> Bool {
  ExtendedTelemetry.all.all(telemetry => {
    reader = Reader(copy pins, timer, bit_hz, telemetry)
    reader.read(samples).map(plain.answer_of) == pins.by_motor.map(pin => {
      line = plain.line_at(samples, pin)
      plain.read_line(line, timer.clock_hz, reader.divider, bit_hz, telemetry)
    })
  })
}

// Returns a good reply in which any run may be a sample short or long, and then random runs. Low
// and high runs may lean opposite ways, as they do when one kind of edge is slow.
fn ragged_line(start: Size, size: Size, edit rng: random.Rng) -> List<Bool> {
  (least, choices) = [(-1, 3), (-1, 2), (0, 2), (-1, 1), (1, 1)][rng.below(5)]
  high_sign = [1, -1][rng.below(2)]
  var line = List.filled(start, true)
  for run in lines.levels_of(rng.below(1 << 12)).chunks_by(level => level) {
    extra = (least + rng.below(choices)) * if run[0] { high_sign } else { 1 }
    line.grow_by(3 * run.size + extra, run[0])
  }

  longest = [3, 12, 99][rng.below(3)]
  while line.size < size { line.grow_by(1 + rng.below(longest), rng.below(2) == 0) }
  line.truncate(size)
  line
}

fn damage(edit line: [Bool], edit rng: random.Rng) {
  from = rng.below(line.size)
  match rng.below(8) {
    0 => line.fill(true)
    1 => line[..from].fill(false)
    2 => line[from..].fill(rng.below(2) == 0)
    else => for edit level in line[from..].first_items(1 + rng.below(4)) { level = not level }
  }
}
