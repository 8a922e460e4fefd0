// Lines whose rising edges are all late, or whose falling ones are.

import motor_pulses { Pins, Reader, Timer }
import ../dshot { Rate }
import ./plain { Edges }

const timer = Timer { clock_hz: 168_000_000, max_divider: 65_536 }

// How a motor's reply reaches its pin. It starts `phase` of the way from one sample to the next,
// and `drift` is the length of its bits as a share of what they should be.
data Line { late_edges: Edges, late_ns: Int, drift: F64, phase: F64 }

fn reader_for(rate: Rate, unevenness_ns: Int, motor_count: Int = 1) -> Reader {
  pins = Pins(List.filled_by(motor_count, pin => pin))
  Reader(pins, timer, rate.reply_bit_hz, :off, unevenness_ns)
}

// The samples of one motor's line, at this many a second.
fn sampled(payload: Int, line: Line, sample_hz: F64, bit_hz: Int) -> List<Bool> {
  bit_length = sample_hz / F64(bit_hz)
  size = (40.0 + 23.0 * bit_length).to_int() else panic("it's a few thousand at most")
  levels = plain.reply_levels(plain.reply_word(payload))
  delay = F64(line.late_ns) * sample_hz / 1e9
  plain.sample_uneven(
    levels,
    2.0 + line.phase,
    bit_length * line.drift,
    size,
    line.late_edges,
    delay,
  )
}

fn rpm_read(reader: Reader, rate: Rate, payload: Int, line: Line) -> Int? {
  sample_hz = F64(timer.clock_hz) / F64(reader.divider)
  samples = sampled(payload, line, sample_hz, rate.reply_bit_hz).map(is_high => u32(Int(is_high)))
  if reader.read(samples)[0] is :speed(speed) { speed.rpm(pole_pairs: 7) } else { none }
}

test "with rising edges 440 ns late, a reader gives the right speed or is refused" {
  rate = each(Rate.dshot300, Rate.dshot600)
  reader = reader_for(rate, 440) catch :too_slow {
    expect rate == :dshot600
    return
  }

  answers = List.filled_by(100, step => {
    line = Line { late_edges: :rising, late_ns: 440, drift: 1.0, phase: F64(step) / 100.0 }
    rpm_read(reader, rate, 512 * 4 + 386, line)
  })

  expect answers.filter(rpm => rpm != 1388) == []
}
