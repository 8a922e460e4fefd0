// What a motor puts on its line when it replies. This is only for claims.

part proofs/sender

import ./line { Progress, ShortestRuns, reply_digits }
import ./pins { Pin }
import ./reply { ExtendedTelemetry, Symbols, symbol_bits }

// Times are in any unit, however small. The reply begins at `start`, the motor's bits last `bit`,
// and the sample numbered t is taken at `t * tick`.
pub spec data Times { start: Int, bit: Int, tick: Int }

// True if the line is idle and then has the start bit and these 20, all before the samples end.
pub spec fn carries(samples: [u32], pin: Pin, sent: u32, times: Times) -> Bool {
  end = times.start + reply_digits * times.bit
  times.start > 0
    and times.bit > 0
    and times.tick > 0
    and end <= samples.size * times.tick
    and every t, sample in samples {
      if t * times.tick < end {
        has_bit(sample, pin)
          == (t * times.tick < times.start
            or level(sent, (t * times.tick - times.start) / times.bit))
      }
    }
}

// The start bit is low, and then the level changes for each one. The highest bit goes first.
spec fn level(sent: u32, place: Int) -> Bool {
  decreases place

  if place <= 0 { false } else { level(sent, place - 1) != has_bit(sent, symbol_bits - place) }
}

// True if the motor's clock is within 5% of one whose `bits` bits take as long as `samples`
// samples. That's by either measure: its bits may be 5% short, and its rate may be 5% low, which
// makes them a little over 5% long.
pub spec fn is_within_5_percent(times: Times, samples: Int, bits: Int) -> Bool {
  (nominal, actual) = (samples * times.tick, bits * times.bit)
  95 * nominal <= 100 * actual and 95 * actual <= 100 * nominal
}
