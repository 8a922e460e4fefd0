// One turn of an eight-motor drone's control loop: send the throttles, and read the speeds.

import motor_pulses { Builder, Pins, Reader, Timer }
import ../dshot

const motor_pins = [0, 1, 2, 3, 8, 9, 12, 13]
const pole_pairs = 7
const valve_pin = 5  // The sprayer's valve is on the same port, and has to stay open.

// These stand in for samples of a real port. Noise has changed motor 5's reply, and motor 6 is
// unplugged.
const sampled_lines = [
  "---___------___---______------___------___---_________---______---------",
  "-----___------___---______---------___---___------___------______-------",
  "--___------___---___------___---___---______---______---___-------------",
  "------___------___---___------______---___---______------_________------",
  "----___------___---___---------___------______---___---_________--------",
  "---___------___---___---------______---______---______---___---___------",
  "------------------------------------------------------------------------",
  "-----___------___---___---_________---_________---------______----------",
]

fn main() {
  // Set up once.
  pins = Pins(motor_pins)
  timer = Timer { clock_hz: 72_000_000, max_divider: 65_536 }
  rate = dshot.Rate.dshot600
  builder = Builder(pins, timer, dshot.pulse_code(rate, :bidirectional))
  reader = Reader(pins, timer, rate.reply_bit_hz)

  // Send. A controller would have its timer and DMA write these words to the port.
  throttles: List<dshot.Throttle> = [600, 660, 720, 780, 840, 900, 960, 1020]
  frames = throttles.map(throttle => dshot.frame(:throttle(throttle), :bidirectional))
  words = builder.build(frames, levels: u32(1) << valve_pin)

  timing = builder.timing
  Console.print("{words.size} words at divider {timing.divider}, {timing.bit_ticks} ticks per bit")
  for motor, pin in motor_pins { Console.print("motor {motor}  {draw(words, pin)}") }
  Console.print("valve    {draw(words, valve_pin)}")

  // Receive.
  Console.print("\nReplies, sampled at divider {reader.divider}")
  for motor, reply in reader.read(sample_port()) {
    Console.print(match reply {
      :speed(speed) => "motor {motor}  {speed.rpm(pole_pairs)} rpm"
      :sensor(sensor) => "motor {motor}  {sensor.kind.name} {sensor.value}"
      :fault(fault) => "motor {motor}  no speed: {fault}"
    })
  }
}

fn draw(words: [u32], pin: Int) -> Text {
  words.map(word => if (word >> pin) & 1 == 1 { "-" } else { "_" }).join("")
}

fn sample_port() -> List<u32> {
  var samples = List.filled(sampled_lines[0].size, u32(0))
  for motor, line in sampled_lines {
    for t, level in line.bytes {
      if level == '-' { samples[t] |= u32(1) << motor_pins[motor] }
    }
  }

  samples
}
