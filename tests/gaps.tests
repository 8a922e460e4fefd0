// DShot lists that are written back to back.

import motor_pulses { Builder, Pins, PulseCode, Timer }
import random
import ../dshot { Link, Rate }
import ./plain
import ./usual { timer }

// Returns the ticks for which a line idles between two frames, and the most that it does in one.
fn idle_ticks(builder: Builder, code: PulseCode, frame: u32) -> (Int, Int) {
  words = builder.build([frame], levels: 0)
  line = plain.line_at(words + words, builder.pins.by_motor[0])
  var rests = List<Int>()
  for run in line.chunks_by(is_high => is_high) {
    if run[0] == (code.idle == :high) { rests.push(run.size) }
  }

  expect rests.size == 32
  (rests[15], rests[..15].max() else panic("there are 15"))
}

test "DShot150 has a gap of a bit" {
  code = dshot.pulse_code(:dshot150, :bidirectional)
  builder = Builder(Pins([0]), timer, code)
  expect dshot.frame(:throttle(500), :bidirectional) == 0x4487
  expect idle_ticks(builder, code, 0x4487) == (7, 3)
  expect builder.timing.divider == 224 and builder.timing.bit_ticks == 5
  expect builder.timing.gap_ticks == 6 and builder.word_count() == 86
}

test "DShot300 has a gap of a bit" {
  code = dshot.pulse_code(:dshot300, :bidirectional)
  builder = Builder(Pins([0]), timer, code)
  expect idle_ticks(builder, code, 0x4487) == (6, 3)
  expect builder.timing.divider == 112
  expect builder.timing.gap_ticks == 5 and builder.word_count() == 85
}

test "the faster rates have a gap of 2 us" {
  (rate, word_count) = each((Rate.dshot600, 86), (Rate.dshot1200, 92))
  builder = Builder(Pins([0]), timer, dshot.pulse_code(rate, :bidirectional))
  expect builder.build([0x4487], levels: 0).size == word_count
}

// From 60 MHz up, every clock can send every rate.
test "at any rate, a line idles for over a bit between frames, and never inside one" (
  seed: u64,
  rate: Rate,
  link: Link,
) {
  var rng = random.new(seed)
  clock_hz = 60_000_000 + rng.below([100, 500, 4200][rng.below(3)] * 1_000_000)
  code = dshot.pulse_code(rate, link)
  builder = Builder(Pins([0]), Timer { clock_hz, max_divider: [1, 16, 65_536][rng.below(3)] }, code)
  (between, inside) = idle_ticks(builder, code, plain.frame_for(rng.below(1 << 12), link))
  expect inside < builder.timing.bit_ticks < between
  expect between * builder.timing.divider * rate.bit_hz > clock_hz
}

test "a DShot code keeps a gap that the caller gives it, even if that's under a bit" {
  (gap_ns, gap_ticks) = each((0, 0), (2000, 2))
  code = PulseCode { ..dshot.pulse_code(:dshot150, :bidirectional), gap_ns }
  expect Builder(Pins([0]), timer, code).timing.gap_ticks == gap_ticks
}
