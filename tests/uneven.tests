// Lines whose rising edges are all late, or whose falling ones are.

import motor_pulses { ExtendedTelemetry, Pins, Reader, Timer }
import random
import ../dshot { Rate }
import ./plain { Edges, Reading }
import ./trials { noise, random_pins }

const timer = Timer { clock_hz: 168_000_000, max_divider: 65_536 }

// How a motor's reply reaches its pin. It starts `phase` of the way from one sample to the next,
// and `drift` is the length of its bits as a share of what they should be.
data Line { late_edges: Edges = :rising, late_ns: Int = 0, drift: F64 = 1.0, phase: F64 = 0.0 }

fn reader_for(rate: Rate, unevenness_ns: Int, motor_count: Int = 1) -> Reader {
  pins = Pins(List.filled_by(motor_count, pin => pin))
  Reader(pins, timer, rate.reply_bit_hz, :off, unevenness_ns)
}

// The samples of one motor's line, at this many a second.
fn sampled(payload: Int, line: Line, sample_hz: F64, bit_hz: Int) -> List<Bool> {
  bit_length = sample_hz / F64(bit_hz)
  size = (40.0 + 23.0 * bit_length).to_int() else panic("it's a few thousand at most")
  levels = plain.reply_levels(plain.reply_word(payload))
  delay = F64(line.late_ns) * sample_hz / 1e9
  plain.sample_uneven(
    levels,
    2.0 + line.phase,
    bit_length * line.drift,
    size,
    line.late_edges,
    delay,
  )
}

fn rpm_read(reader: Reader, rate: Rate, payload: Int, line: Line) -> Int? {
  sample_hz = F64(timer.clock_hz) / F64(reader.divider)
  samples = sampled(payload, line, sample_hz, rate.reply_bit_hz).map(is_high => u32(Int(is_high)))
  if reader.read(samples)[0] is :speed(speed) { speed.rpm(pole_pairs: 7) } else { none }
}

test "with rising edges 440 ns late, a reader gives the right speed or is refused" {
  rate = each(Rate.dshot300, Rate.dshot600)
  reader = reader_for(rate, 440) catch :too_slow {
    expect rate == :dshot600
    return
  }

  answers = List.filled_by(100, step => {
    line = Line { late_edges: :rising, late_ns: 440, drift: 1.0, phase: F64(step) / 100.0 }
    rpm_read(reader, rate, 512 * 4 + 386, line)
  })

  expect answers.filter(rpm => rpm != 1388) == []
}

test "on any clock, a good reply is read if its edges are no more uneven than the reader was told" (
  seed: u64,
  rate: Rate,
  telemetry: ExtendedTelemetry,
) {
  var rng = random.new(seed)
  pins = random_pins(edit rng)
  clock_hz = 24_000_000 + rng.below(200_000_000)
  bit_hz = rate.reply_bit_hz
  unevenness_ns = rng.below(1_000_000_000 / (3 * bit_hz) - 42)  // A cycle is under 42 ns.
  reader = Reader(pins, Timer { ..timer, clock_hz }, bit_hz, telemetry, unevenness_ns)
  sample_hz = F64(clock_hz) / F64(reader.divider)

  var samples = noise(sampled(0, Line {}, sample_hz, bit_hz).size, edit rng), sent = List<Reading>()
  for pin in pins.by_motor {
    line = Line {
      late_edges: Edges.all[rng.below(2)],
      late_ns: [unevenness_ns, rng.below(unevenness_ns + 1)][rng.below(2)],
      drift: [0.95, 1.0 / 0.95, 0.95 + 0.1 * rng.float()][rng.below(3)],
      phase: rng.float(),
    }

    payload = rng.below(1 << 12)
    plain.put_line(edit samples, pin, sampled(payload, line, sample_hz, bit_hz))
    sent.push(plain.read_payload(payload, telemetry))
  }

  expect reader.read(samples).map(plain.reading_of) == sent
}
