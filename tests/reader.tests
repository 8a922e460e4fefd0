import motor_pulses { ExtendedTelemetry, Pins, Reader, Reply, Timer }
import random
import ./lines { Sent }
import ./plain { Answer }
import ./trials { noise, random_pins }
import ./usual { bit_hz, timer }

const good_payload = 0x577  // 40,000 electrical rpm.

// Reads a single motor's line at three samples for each bit.
fn read_one(line: [Bool]) -> Answer {
  reader = Reader(Pins([31]), Timer { clock_hz: 3 * bit_hz }, bit_hz)
  plain.answer_of(reader.read(lines.on_pin(31, line))[0])
}

test "the divider is the largest that gives three samples for each bit" {
  pins = Pins([0])
  expect Reader(pins, Timer { clock_hz: 168_000_000, max_divider: 999 }, bit_hz).divider == 74
  expect Reader(pins, Timer { clock_hz: 168_000_000, max_divider: 50 }, bit_hz).divider == 50
  expect Reader(pins, Timer { clock_hz: 2_250_000 }, bit_hz).divider == 1
  expect Reader(pins, Timer { clock_hz: 2_249_999 }, bit_hz) fails :too_slow
  expect Reader(pins, Timer { clock_hz: 9_000_000, min_divider: 2 }, bit_hz) fails :no_dividers
}

test "a reply, worked by hand" {
  // The symbols are 10101 10111 10111 01010, after the start bit.
  line = "--- ___ ------______--- ______---___--- ______---___--- ---______------".replace(" ", "")
  expect read_one(line.bytes.map(c => c == '-')) == :rpm(40_000)
}

test "every payload is read" {
  set_time_limit(120s)
  for payload in 0..1 << 12 {
    line = Sent { payload, start: F64(1 + payload % 37) }.line(101)
    expect read_one(line) == plain.read_payload(payload)
  }
}

test "a good reply is read if its clock is within 5%, whatever is on the other pins" (
  seed: u64,
  telemetry: ExtendedTelemetry,
) {
  var rng = random.new(seed)
  pins = random_pins(edit rng)
  clock_hz = 3 * bit_hz + rng.below(2) * rng.below(9 * bit_hz)
  bit_length = F64(clock_hz) / F64(bit_hz)
  var samples = noise(102 + 23 * clock_hz / bit_hz, edit rng)
  sent = pins.by_motor.map(_ => {
    payload = rng.below(1 << 12)
    drift = [0.95, 1.05, 1.0 / 0.95, 0.95 + 0.1 * rng.float()][rng.below(4)]
    Sent { payload, start: 1.0 + 100.0 * rng.float(), bit_length: bit_length * drift }
  })

  lines.put_all(edit samples, pins, sent.map(one => one.line(samples.size)))
  reader = Reader(pins, Timer { clock_hz }, bit_hz, telemetry)
  expect reader.read(samples).map(plain.answer_of)
    == sent.map(one => plain.read_payload(one.payload, telemetry))
}

test "damaged replies are read as the plain reader reads them" (seed: u64) {
  var rng = random.new(seed)
  expect trials.reads_as_plain_at_any_rate(edit rng)
}

test "at three samples a bit, early, late, ragged and damaged replies are read as plainly" (
  seed: u64,
) {
  var rng = random.new(seed)
  expect trials.reads_as_plain_near_three_samples(edit rng)
}

// Slow rising edges make each low run a sample long and each high run a sample short. Where that
// takes an edge across a triple's border depends on how long after another motor's the reply
// starts.
test "every payload is read when it slips at nearly every edge" {
  set_time_limit(120s)
  (low, high) = each((1, -1), (-1, 1), (1, 1), (-1, -1))
  delay = each(0..3)
  reader = Reader(lines.first_pins(17), Timer { clock_hz: 3 * bit_hz }, bit_hz)
  var samples = List.filled(150, u32(0))
  steady = Sent { payload: good_payload, start: 9.0 }.line(150)
  for first in 0..1 << 12 by 16 {
    skewed = List.filled_by(16, pin => lines.skewed_line(first + pin, 9 + delay, low, high, 150))
    lines.put_all(edit samples, reader.pins, skewed + [steady])
    replies = reader.read(samples)
    for pin in 0..16 {
      expect plain.answer_of(replies[pin]) == plain.read_payload(first + pin)
    }
  }
}

test "a reply is read as plainly wherever a spike or the last sample falls" {
  set_time_limit(120s)
  (start, bit_length) = (F64(each(30, 31, 32, 97)), each(2.85, 3.0, 3.15))
  good = Sent { payload: good_payload, start, bit_length }.line(200)
  for at in 0..good.size {
    var spiked = copy good
    spiked[at] = not spiked[at]
    expect read_one(spiked) == plain.read_line(spiked, 3 * bit_hz, 1, bit_hz)
    expect read_one(good[..at]) == plain.read_line(good[..at], 3 * bit_hz, 1, bit_hz)
  }
}

test "at exactly three samples a bit, one wrong sample never gives another speed" {
  for payload in 0..1 << 12 by 97 {
    good = Sent { payload, start: 9.0 }.line(80)
    for at in 0..good.size {
      var line = copy good
      line[at] = not line[at]
      answer = read_one(line)
      expect answer == plain.read_payload(payload) or answer is :fault(_)
    }
  }
}

// This reply has a run of 7 samples, which is two bits. If a wrong sample makes that 8, it's three,
// and the later digits move along by one. Here they happen to pass the protocol's check.
test "when a bit is a little over three samples, one wrong sample can give another speed" {
  reader = Reader(Pins([0]), Timer { clock_hz: 168_000_000, max_divider: 74 }, bit_hz)
  good = "---______---------___---_______------___------______------___-----------"
  padding = each(0, 50)  // With this, it's read by triples.
  samples = (good + "-".repeat(padding)).bytes.map(c => u32(Int(c == '-')))
  expect reader.read(samples)[0] is :speed(speed) and speed.rpm(7) == 1367

  for at in 0..samples.size {
    var damaged = copy samples
    damaged[at] ^= 1
    rpm = if reader.read(damaged)[0] is :speed(speed) { speed.rpm(7) } else { 1367 }
    expect rpm == if at == 23 or at == 31 { 1992 } else { 1367 }
  }
}

// A wrong sample beside an edge moves it, which can't change how a run rounds. Any other is a
// spike.
test "at six or more samples a bit, one wrong sample garbles a reply or changes nothing" (
  seed: u64,
) {
  var rng = random.new(seed)
  clock_hz = 6 * bit_hz + rng.below([1, bit_hz, 6 * bit_hz][rng.below(3)])
  reader = Reader(Pins([0]), Timer { clock_hz }, bit_hz)
  payload = rng.below(1 << 12)
  levels = lines.levels_of(payload)
  drift = [0.95, 1.0 / 0.95, 0.95 + 0.1 * rng.float()][rng.below(3)]
  bit_length = F64(clock_hz) / F64(bit_hz) * drift
  good = Sent { payload, start: 3.0 + rng.float(), bit_length }.line(5 + 23 * clock_hz / bit_hz)

  // A reply is whole at the middle of its last bit, which is timed from its last edge.
  last_edge = 1 + (good.find_last_where(is_high => not is_high) else panic("it has a start bit"))
  last_run = 20 - (levels.find_last_where(is_high => not is_high) else panic("it has a start bit"))
  whole_at = last_edge + ((2 * last_run - 1) * clock_hz).ceil_div(2 * bit_hz)

  for at in 1..good.size - 1 {
    var samples = lines.on_pin(0, good)
    samples[at] ^= 1
    is_harmless = good[at - 1] != good[at + 1] or at >= whole_at
    expect plain.answer_of(reader.read(samples)[0])
      == if is_harmless { plain.read_payload(payload) } else { :fault(:garbled) }
  }
}

test "only a line's first reply is read, even if its checksum is wrong" {
  reader = Reader(Pins([0]), timer, bit_hz)
  checksum_error = each(0, 1)
  bit_length = usual.bit_length(reader)
  first =
    Sent { payload: lines.payload_for(2000), start: 10.0, bit_length, checksum_error }.line(200)
  second = Sent { payload: lines.payload_for(1000), start: 110.0, bit_length }.line(200)
  reply = reader.read(lines.on_pin(0, first[..110] + second[110..]))[0]
  if checksum_error == 0 {
    expect reply is :speed(speed) and speed.rpm(pole_pairs: 7) == 4286
  } else {
    expect reply == :fault(:bad_checksum)
  }
}

test "a line that never moves has no reply" {
  expect read_one([]) == :fault(:silent)
  expect read_one(List.filled(each(1, 32, 150), true)) == :fault(:silent)
  expect read_one(List.filled(each(1, 32, 150), false)) == :fault(:not_idle)
}

test "the samples have to begin before the reply, and reach the middle of its last bit" {
  expect read_one(Sent { payload: good_payload, start: 0.0 }.line(99)) == :fault(:not_idle)
  for size in 2..=99 {
    expected: Answer = if size < 63 { :fault(:cut_short) } else { :rpm(40_000) }
    expect read_one(Sent { payload: good_payload, start: 1.0 }.line(size)) == expected
  }
}

test "a spike of one sample garbles a reply, unless it comes afterward" {
  for (at, expected) in [(4, Answer.fault(:garbled)), (14, :fault(:garbled)), (90, :rpm(40_000))] {
    var line = Sent { payload: good_payload, start: 10.0 }.line(99)
    line[at] = false
    expect read_one(line) == expected
  }
}

test "a spike of over half a bit is taken for a bit, and so can give another speed" {
  var line = Sent { payload: 0xd47, start: 9.0 }.line(each(80, 150))
  expect read_one(line) == :rpm(2867)
  line[4..6].fill(false)
  expect read_one(line) == :rpm(117_878)
}

test "a motor that stops partway has a garbled reply" {
  levels = lines.levels_of(good_payload)
  expect read_one(lines.sample(levels[..each(1..17)], 5.0, 3.0, 99)) == :fault(:garbled)
}

test "the slowest replies on the fastest clock" {
  reader = Reader(Pins([0]), Timer { clock_hz: 0xffff_ffff }, 100)
  expect reader.read(List.filled(999, u32(1)) + [0, 0, 0]) == [:fault(:cut_short)]
}

test "a buffer of the wrong size is refused, and an old reply is never left in a good one" {
  reader = Reader(Pins([0, 1]), Timer { clock_hz: 3 * bit_hz }, bit_hz)
  var replies = List.filled(3, Reply.fault(:garbled))
  expect reader.read_into([3], edit replies) fails :wrong_reply_count
  expect reader.read_into([3], edit replies[..1]) fails :wrong_reply_count
  reader.read_into([3], edit replies[..2])
  expect replies == [:fault(:silent), :fault(:silent), :fault(:garbled)]
}
