import random

test "each lane has its pin's edges" (seed: u64) {
  var rng = random.new(seed), shuffled = List.filled_by(32, pin => pin)
  rng.shuffle(edit shuffled)
  pins = Pins(shuffled[..rng.below(33)])
  samples = List.filled_by(size, _ => u32(rng.below(1 << 32)))

  edges = edges_in<32>(samples, Wiring(pins))
  for motor, pin in pins.by_motor {
    for t in 0..size {
      before = samples.get(t - 1) else u32.max_value()
      found = [edges.early, edges.middle, edges.late][t % 3][motor]
      expect (found >> (t / 3)) & 1 == ((samples[t] ^ before) >> pin) & 1
    }
  }
}

test "a window starts where one of its pins is first low, or as late as it can" {
  for last in [0, 1, 31, 32, 33, 54, 64, 65, 100] {
    for from in [0, last / 2, last] {
      for low in 0..last + size {
        var samples = List.filled(last + size, u32(0b110))
        samples[low] = 0b010
        expect next_start(samples, from, 0b110) == if from <= low < last { low } else { last }
      }
    }
  }
}
