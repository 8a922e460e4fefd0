// What a motor puts on its line when it replies. This is only for claims.

part proofs/sender

import ./line { Progress }
import ./pins { Pin }
import ./reply { ExtendedTelemetry, Symbols, reply_digits, symbol_bits }
import ./run_lengths { ShortestRuns }

// Times are in any unit, however small. The reply is due at `start`, the motor's bits last `bit`,
// and the sample numbered t is taken at `t * tick`.
//
// The bit at place p reaches the pin `delays[p]` late, which is anything up to the unevenness. So
// all the rising edges may be late, or all the falling ones, or any others.
pub spec data Times { start: Int, bit: Int, tick: Int, unevenness: Int = 0, delays: List<Int> = [] }

// True if the line is idle and then has the start bit and these 20, all before the samples end.
pub spec fn carries(samples: [u32], pin: Pin, sent: u32, times: Times) -> Bool {
  is_possible(times)
    and begins_at(times, reply_digits) <= samples.size * times.tick
    and every t, sample in samples {
      (t * times.tick >= begins_at(times, 0) or has_bit(sample, pin))
        and every place in 0..reply_digits {
          if begins_at(times, place) <= t * times.tick < begins_at(times, place + 1) {
            has_bit(sample, pin) == level(sent, place)
          }
        }
    }
}

// No edge may be so late that it meets the next one.
spec fn is_possible(times: Times) -> Bool {
  times.start > 0
    and times.tick > 0
    and 0 <= times.unevenness < times.bit
    and every delay in times.delays { 0 <= delay <= times.unevenness }
}

spec fn begins_at(times: Times, place: Int) -> Int {
  times.start + place * times.bit + (times.delays.get(place) else 0)
}

// The start bit is low, and then the level changes for each one. The highest bit goes first.
spec fn level(sent: u32, place: Int) -> Bool {
  decreases place

  if place <= 0 { false } else { level(sent, place - 1) != has_bit(sent, symbol_bits - place) }
}

// True if the motor's clock is within 5% of one whose `bits` bits take as long as `samples`
// samples. That's by either measure: its bits may be 5% short, and its rate may be 5% low, which
// makes them a little over 5% long.
pub spec fn is_within_5_percent(times: Times, samples: Int, bits: Int) -> Bool {
  (nominal, actual) = (samples * times.tick, bits * times.bit)
  95 * nominal <= 100 * actual and 95 * actual <= 100 * nominal
}

// True if no edge is more than `ns` late, when a sample is taken every `divider` cycles of the
// clock.
pub spec fn is_at_most_ns_late(times: Times, ns: Int, clock_hz: Int, divider: Int) -> Bool {
  times.unevenness * divider * 1_000_000_000 <= ns * clock_hz * times.tick
}
