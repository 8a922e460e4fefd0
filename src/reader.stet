// Separates the replies in a list of sampled port words, and checks each one.

import ./lanes
import ./line
import ./pins { Pins }
import ./reply { ExtendedTelemetry, Reply }
import ./run_lengths { RunLength, ShortestRuns }
import ./timing { Divider, Nanoseconds, Timer }
import ./triples
import ./window { Wiring }

// A run is measured to within a sample. With fewer than this, that leaves too little room for a
// motor's clock to be off.
const min_samples_per_bit = 3

const ns_per_second = 1_000_000_000

// In bits per second. Even at the slowest rate on the fastest clock, a run's length fits in a lane.
pub type BitRate = Int where 100 <= it < 1 << 32

pub type Reader {
  pub readonly pins: Pins,
  pub readonly divider: Divider,  // The port has to be sampled with the timer set to this.
  pub readonly extended_telemetry: ExtendedTelemetry,
  shortest_runs: ShortestRuns,
  wiring: Wiring?,  // This is there if the rate suits `triples`, which is the quicker way to read.
}
  claim line.are_rising(@shortest_runs)
  claim if @wiring is some(wiring) {
    wiring.is_for(@pins) and @shortest_runs == triples.shortest_runs
  }

pub type SamplingError = no_dividers | too_slow
pub type ReadError = wrong_reply_count

SamplingError is Shown {
  fn text(self) -> Text {
    match self {
      :no_dividers => "the timer's min_divider is above its max_divider"
      :too_slow => "the timer can't take {min_samples_per_bit} samples in each bit of a reply, "
        + "with time to spare for any uneven edges"
    }
  }
}

ReadError is Shown {
  fn text(self) -> Text { "there has to be room for exactly one reply from each motor" }
}

// Chooses the largest divider at which a sample's time plus the unevenness is at most a third of a
// reply's bit. The unevenness is the most by which a line's rising edges are all late, or its
// falling ones.
//
// If the motors have extended telemetry off, say so, or some of their speeds may be read as
// sensors.
pub fn Reader.new(
  take pins: Pins,
  timer: Timer,
  bit_hz: BitRate,
  extended_telemetry: ExtendedTelemetry = :on,
  unevenness_ns: Nanoseconds = 0,
) -> Reader fails SamplingError {
  claim succeeds
    == (timer.min_divider <= timer.max_divider
      and is_fast_enough(timer.clock_hz, timer.min_divider, bit_hz, unevenness_ns))

  claim if succeeds {
    timer.min_divider <= result.divider <= timer.max_divider
      and is_fast_enough(timer.clock_hz, result.divider, bit_hz, unevenness_ns)
  }

  claim (fails :no_dividers) == (timer.min_divider > timer.max_divider)

  // No larger divider would do.
  claim if succeeds and result.divider < timer.max_divider {
    not is_fast_enough(timer.clock_hz, result.divider + 1, bit_hz, unevenness_ns)
  }

  // It keeps the pins and the setting, and rounds each run to the nearest number of bits at this
  // rate.
  claim if succeeds {
    identical(result.pins, old pins)
      and result.extended_telemetry == extended_telemetry
      and line.round_to_nearest(runs_of(result), timer.clock_hz, bit_hz * result.divider)
  }

  if timer.min_divider > timer.max_divider { fail :no_dividers }

  // In seconds, the rule is that divider / clock_hz + unevenness_ns / 10^9 is at most
  // 1 / least_sample_hz, which is a third of a bit. Solved for the divider, it says:
  //
  //   divider <= clock_hz * (10^9 - least_sample_hz * unevenness_ns) / (least_sample_hz * 10^9)
  least_sample_hz = i128(min_samples_per_bit * bit_hz)
  largest = timer.clock_hz * (ns_per_second - least_sample_hz * unevenness_ns)
    / (least_sample_hz * ns_per_second)
  if largest < timer.min_divider { fail :too_slow }
  divider = min(timer.max_divider, Int(largest))

  var shortest_runs = [RunLength(0); 4]
  for whole_bits in 0..4 {
    half_bits = 2 * whole_bits + 1
    shortest_runs[whole_bits] =
      RunLength((half_bits * timer.clock_hz).ceil_div(2 * bit_hz * divider))
  }

  wiring: Wiring? = if shortest_runs == triples.shortest_runs { Wiring(pins) } else { none }
  Reader { pins, divider, extended_telemetry, shortest_runs, wiring }
}

// Returns each motor's reply. The samples have to begin while the lines are idle.
pub fn Reader.read(self, samples: [u32]) -> List<Reply> {
  claim @reads(samples, result)

  var replies = List.filled(@pins.motor_count(), Reply.fault(:silent))
  @read_all(samples, edit replies)
  replies
}

// Like `read`, but fills a buffer of the caller's.
pub fn Reader.read_into(self, samples: [u32], edit replies: [Reply]) fails ReadError {
  claim never allocates
  claim terminates
  claim fails == (replies.size != @pins.motor_count())
  claim if fails { replies == old replies }
  claim if succeeds { @reads(samples, replies) }

  if replies.size != @pins.motor_count() { fail :wrong_reply_count }
  @read_all(samples, edit replies)
}

fn Reader.read_all(self, samples: [u32], edit replies: [Reply]) {
  require replies.size == @pins.by_motor.size
  claim @reads(samples, replies)

  if @wiring is some(wiring) and samples.size >= window.size {
    proof window.each_motor_has_a_lane(wiring, @pins)
    if replies.size <= 16 {
      triples.read<16>(samples, wiring, @extended_telemetry, edit replies)
    } else {
      triples.read<32>(samples, wiring, @extended_telemetry, edit replies)
    }
  } else {
    @read_by_edges(samples, edit replies)
  }
}

fn Reader.read_by_edges(self, samples: [u32], edit replies: [Reply]) {
  require replies.size == @pins.by_motor.size
  claim @reads(samples, replies)

  if samples.is_empty() {
    replies.fill(:fault(:silent))
    return
  }

  // Sixteen lanes take less time than eight do twice.
  for first in 0..replies.size by 16 {
    end = min(first + 16, replies.size)
    pins = @pins.by_motor[first..end]
    if pins.size <= 8 {
      lanes.read<8>(samples, pins, @shortest_runs, @extended_telemetry, edit replies[first..end])
    } else {
      lanes.read<16>(samples, pins, @shortest_runs, @extended_telemetry, edit replies[first..end])
    }
  }
}

// True if divider / clock_hz seconds plus the unevenness is at most 1 / (3 * bit_hz) seconds.
spec fn is_fast_enough(clock_hz: Int, divider: Int, bit_hz: Int, unevenness_ns: Int) -> Bool {
  3 * bit_hz * (divider * 1_000_000_000 + unevenness_ns * clock_hz) <= clock_hz * 1_000_000_000
}

pub spec fn runs_of(reader: Reader) -> ShortestRuns { reader.shortest_runs }

// True if each motor's reply is what its own pin says.
pub spec fn Reader.reads(self, samples: [u32], replies: [Reply]) -> Bool {
  replies.size == @pins.by_motor.size and every motor, pin in @pins.by_motor {
    replies[motor] == line.reply_on(samples, pin, @shortest_runs, @extended_telemetry)
  }
}
