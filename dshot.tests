import ./motor_pulses { Level, Timer, Timing }

test frame {
  :stop, :one_way, false                => 0x0000
  :stop, :bidirectional, false          => 0x000f
  :special(1), :one_way, true           => 0x0033
  :special(47), :one_way, true          => 0x05fa
  :throttle(0), :one_way, false         => 0x0606
  :throttle(998), :one_way, false       => 0x82c6
  :throttle(998), :bidirectional, false => 0x82c9
  :throttle(1999), :one_way, true       => 0xffff
}

test "every frame has its value, its request and the protocol's checksum" {
  (link, asks) = (each(Link.all), each(false, true))
  for value in 0..2048 {
    command: Command = match value {
      0 => :stop
      1..=47 => :special(value)
      else => :throttle(value - 48)
    }

    payload = 2 * value + Int(asks)
    sum = (payload / 256) ^ (payload / 16 % 16) ^ (payload % 16)
    expect frame(command, link, asks)
      == 16 * payload + if link == :one_way { sum } else { 15 - sum }
  }
}

test "each rate's lengths, tolerances and gap" {
  (rate, lengths, tolerances, gap_ns) = each(
    (Rate.dshot150, [2500, 5000, 6667], [400, 133], 6667),
    (Rate.dshot300, [1250, 2500, 3333], [200, 67], 3333),
    (Rate.dshot600, [625, 1250, 1667], [100, 33], 2000),
    (Rate.dshot1200, [313, 625, 833], [50, 17], 2000),
  )

  (link, idle) = each((Link.one_way, Level.low), (Link.bidirectional, Level.high))
  code = pulse_code(rate, link)
  expect [code.zero_ns, code.one_ns, code.bit_ns] == lengths
  expect [code.pulse_tolerance_ns, code.bit_tolerance_ns] == tolerances
  expect code.frame_bits == 16 and code.gap_ns == gap_ns and code.idle == idle
}

test "a rate's name is its thousands of bits a second" {
  rate = each(Rate.all)
  expect rate.name + "000" == "dshot{rate.bit_hz}"
}

test "a reply is a quarter faster than a command" {
  rate = each(Rate.all)
  expect rate.reply_bit_hz * 4 == rate.bit_hz * 5
}

test "flight controllers' usual clocks can send every rate" {
  timer = Timer { clock_hz: each(48, 72, 100, 168, 216, 240) * 1_000_000, max_divider: 65_536 }
  expect Timing.choose(timer, pulse_code(each(Rate.all), :one_way)).bit_ticks <= 8
}
