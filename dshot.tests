import ./motor_pulses { Timer, Timing }

test frame {
  :stop, :one_way, false                => 0x0000
  :stop, :bidirectional, false          => 0x000f
  :special(1), :one_way, true           => 0x0033
  :special(47), :one_way, true          => 0x05fa
  :throttle(0), :one_way, false         => 0x0606
  :throttle(998), :one_way, false       => 0x82c6
  :throttle(998), :bidirectional, false => 0x82c9
  :throttle(1999), :one_way, true       => 0xffff
}

test "every frame has its value, its request and the protocol's checksum" {
  (link, asks) = (each(Link.all), each(false, true))
  for value in 0..2048 {
    command: Command = match value {
      0 => :stop
      1..=47 => :special(value)
      else => :throttle(value - 48)
    }

    payload = 2 * value + Int(asks)
    sum = (payload / 256) ^ (payload / 16 % 16) ^ (payload % 16)
    expect frame(command, link, asks)
      == 16 * payload + if link == :one_way { sum } else { 15 - sum }
  }
}

test "DShot600's lengths" {
  code = pulse_code(:dshot600, :one_way)
  expect [code.zero_ns, code.one_ns, code.bit_ns] == [625, 1250, 1667]
  expect [code.pulse_tolerance_ns, code.bit_tolerance_ns] == [100, 33]
  expect code.idle == :low and pulse_code(:dshot600, :bidirectional).idle == :high
}

test "a reply is a quarter faster than a command" {
  rate = each(Rate.all)
  expect rate.reply_bit_hz * 4 == rate.bit_hz * 5
}

test "flight controllers' usual clocks can send every rate" {
  timer = Timer { clock_hz: each(48, 72, 100, 168, 216, 240) * 1_000_000, max_divider: 65_536 }
  expect Timing.choose(timer, pulse_code(each(Rate.all), :one_way)).bit_ticks <= 8
}
