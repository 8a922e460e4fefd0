// README.md's first example. A test checks that the page has the same text, and what it prints.

import motor_pulses { Builder, Pins, Reader, Timer }
import ../dshot

fn main() {
  pins = Pins([0, 8])  // Motor 0 is on pin 0, and motor 1 is on pin 8.
  timer = Timer { clock_hz: 168_000_000, max_divider: 65_536 }
  rate = dshot.Rate.dshot600
  builder = Builder(pins, timer, dshot.pulse_code(rate, :bidirectional))

  // If your motors have extended telemetry off, add `extended_telemetry: :off`.
  // This reader can bear edges that are 190 ns uneven. If yours may be worse, add `unevenness_ns`.
  reader = Reader(pins, timer, rate.reply_bit_hz)

  // Send both motors a throttle of 500. Pin 5 has no motor, and stays high.
  frames = List.filled(2, dshot.frame(:throttle(500), :bidirectional))
  words = builder.build(frames, levels: 1 << 5)
  Console.print("write {words.size} words at divider {builder.timing.divider}")
  Console.print("then sample the port at divider {reader.divider}")

  // This stands in for real samples. Motor 0 replies, and motor 1 is unplugged, so it stays high.
  line = "---___------___---______------___------___---_________---______---------"
  samples = line.bytes.map(level => u32(1 << 8) | u32(Int(level == '-')))
  for motor, reply in reader.read(samples) {
    match reply {
      :speed(speed) => Console.print("motor {motor}: {speed.rpm(pole_pairs: 7)} rpm")
      :sensor(sensor) => Console.print("motor {motor}: {sensor.kind.name} {sensor.value}")
      :fault(fault) => Console.print("motor {motor}: {fault}")
    }
  }
}
