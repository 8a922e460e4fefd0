// Separates the replies in a list of sampled port words.
//
// A line idles high, and a reply starts when it falls. Each motor starts when it likes and keeps
// its own time, so its bits are counted from one edge to the next: each run of one level is rounded
// to a whole number of bits.
//
// Eight motors are read side by side, one in each lane. A block of 32 samples is transposed into a
// mask of edges for each motor, and then all of the lanes step through their edges together.

import ./pins { Pins }
import ./reply { Reply, symbol_bits }
import ./timing { Divider, Timer }

const lane_count = 8
const block_size = 32

// A run is measured to within a sample. With fewer than this, that leaves too little room for a
// motor's clock to be off.
const min_samples_per_bit = 3

const start_bit: u32 = 1 << symbol_bits
const not_started: u32 = 1 << 31

// In bits per second. Even at the slowest rate on the fastest clock, a run's length fits in a lane.
pub type BitRate = Int where 10 <= it < 1 << 32

pub type Reader {
  pub readonly pins: Pins,
  pub readonly divider: Divider,  // The port has to be sampled with the timer set to this.
  shortest_runs: [i32; 4],        // The fewest samples that round to 1, 2, 3 and 4 bits.
}

pub type SamplingError = no_dividers | too_slow
pub type ReadError = wrong_reply_count

SamplingError is Shown {
  fn text(self) -> Text {
    match self {
      :no_dividers => "the timer's min_divider is above its max_divider"
      :too_slow => "the timer can't take {min_samples_per_bit} samples in each bit of a reply"
    }
  }
}

ReadError is Shown {
  fn text(self) -> Text { "there has to be room for exactly one reply from each motor" }
}

// Chooses the largest divider that gives at least three samples for each bit of a reply.
pub fn Reader.new(take pins: Pins, timer: Timer, bit_hz: BitRate) -> Reader fails SamplingError {
  claim succeeds
    == (timer.min_divider <= timer.max_divider and timer.clock_hz >= 3 * bit_hz * timer.min_divider)

  claim if succeeds {
    timer.min_divider <= result.divider <= timer.max_divider
      and timer.clock_hz >= 3 * bit_hz * result.divider
  }

  if timer.min_divider > timer.max_divider { fail :no_dividers }
  divider = min(timer.max_divider, timer.clock_hz / (min_samples_per_bit * bit_hz))
  if divider < timer.min_divider { fail :too_slow }

  var shortest_runs = [i32(0); 4]
  for whole_bits in 0..4 {
    half_bits = 2 * whole_bits + 1
    shortest_runs[whole_bits] = i32((half_bits * timer.clock_hz).ceil_div(2 * bit_hz * divider))
  }

  Reader { pins, divider, shortest_runs }
}

// Returns each motor's reply. The samples have to begin while the lines are idle.
pub fn Reader.read(self, samples: [u32]) -> List<Reply> {
  var replies = List.filled(@pins.motor_count(), Reply.fault(:silent))
  @read_all(samples, edit replies)
  replies
}

// Like `read`, but fills a buffer of the caller's.
pub fn Reader.read_into(self, samples: [u32], edit replies: [Reply]) fails ReadError {
  claim never allocates
  claim fails == (replies.size != @pins.motor_count())
  claim if fails { replies == old replies }

  if replies.size != @pins.motor_count() { fail :wrong_reply_count }
  @read_all(samples, edit replies)
}

// How far each of eight motors has got with its reply.
type Lanes {
  // A single bit, at the place of the reply's bit that began at the last edge. It's `not_started`
  // before the reply, and 0 after it.
  cursor: [u32; lane_count],
  edges_seen: [u32; lane_count],  // Every bit that the cursor has been at.
  glitches: [u32; lane_count],    // This isn't 0 if a run in the reply was under half a bit.
  last_edge: [i32; lane_count],   // In samples from the start of the current block.
}

simd fn Reader.read_all(self, samples: [u32], edit replies: [Reply]) {
  require replies.size == @pins.by_motor.size

  for first in 0..replies.size by lane_count {
    pins = @pins.by_motor[first..min(first + lane_count, replies.size)]
    var pin_bits = [u32(0); lane_count]
    for k, pin in pins { pin_bits[k] = u32(1) << pin }

    lanes = @follow(samples, pin_bits)
    for k in 0..pins.size {
      cursor = lanes.cursor[k]
      replies[first + k] = if cursor == not_started {
        :fault(:silent)
      } else if samples[0] & pin_bits[k] == 0 {
        :fault(:not_idle)
      } else if lanes.glitches[k] != 0 {
        :fault(:garbled)
      } else if cursor != 0 {
        :fault(:cut_short)
      } else {
        reply.decode(lanes.edges_seen[k] & (start_bit - 1))
      }
    }
  }
}

inline fn Reader.follow(self, samples: [u32], pin_bits: [u32; lane_count]) -> Lanes {
  long_ago = -@shortest_runs[3]
  var lanes = Lanes {
    cursor: [not_started; lane_count],
    edges_seen: [0; lane_count],
    glitches: [0; lane_count],
    last_edge: [long_ago; lane_count],
  }

  var group = u32(0)
  for k in 0..lane_count { group |= pin_bits[k] }

  var previous = u32.max_value()
  for at in 0..samples.size by block_size {
    size = min(block_size, samples.size - at)
    var block = [samples[at + size - 1]; block_size]
    if size == block_size {
      for t in 0..block_size { block[t] = samples[at + t] }
    } else {
      block[..size].copy_from(samples[at..])
    }

    var changed = u32(0)
    for t in 0..block_size { changed |= block[t] ^ previous }
    if changed & group != 0 {
      @step_through(transpose(block, previous, pin_bits), edit lanes)
    }

    previous = block[block_size - 1]
    for k in 0..lane_count {
      lanes.last_edge[k] = max(lanes.last_edge[k] -% i32(size), long_ago)
    }
  }

  for k in 0..lane_count {
    moved = @advance(lanes.cursor[k], i32(0) -% lanes.last_edge[k])
    lanes.cursor[k] = if lanes.cursor[k] == not_started { not_started } else { moved }
  }

  lanes
}

inline fn transpose(
  block: [u32; block_size],
  previous: u32,
  pin_bits: [u32; lane_count],
) -> [u32; lane_count] {
  var lows = [u32(0); lane_count]
  for t in 0..block_size {
    sample = block[t]
    for k in 0..lane_count {
      lows[k] |= if sample & pin_bits[k] == 0 { u32(1) << t } else { 0 }
    }
  }

  var edges = [u32(0); lane_count]
  for k in 0..lane_count {
    was_low = if previous & pin_bits[k] == 0 { u32(1) } else { 0 }
    edges[k] = lows[k] ^ ((lows[k] <<% 1) | was_low)
  }

  edges
}

inline fn Reader.step_through(self, block_edges: [u32; lane_count], edit lanes: Lanes) {
  var edges = block_edges
  loop {
    var remaining = u32(0)
    for k in 0..lane_count { remaining |= edges[k] }
    if remaining == 0 { break }

    for k in 0..lane_count {
      has_edge = edges[k] != 0
      edge = if has_edge { i32(edges[k].trailing_zeros()) } else { lanes.last_edge[k] }
      run = edge -% lanes.last_edge[k]
      lanes.glitches[k] |= if has_edge & (run < @shortest_runs[0]) { lanes.cursor[k] } else { 0 }
      lanes.cursor[k] = @advance(lanes.cursor[k], run)
      lanes.edges_seen[k] |= lanes.cursor[k]
      lanes.last_edge[k] = edge
      edges[k] &= edges[k] -% 1
    }
  }
}

// Moves a cursor past a run of one level. No reply has a run of four bits, so one that long either
// comes before the start bit or ends the reply.
inline fn Reader.advance(self, cursor: u32, run: i32) -> u32 {
  bits = u32(Int(run >= @shortest_runs[0]))
    + u32(Int(run >= @shortest_runs[1]))
    + u32(Int(run >= @shortest_runs[2]))
  after_pause = if cursor == not_started { start_bit } else { 0 }
  if run >= @shortest_runs[3] { after_pause } else { cursor >> bits }
}
