// Reads several motors' replies side by side, one in each lane of a vector, at any rate of
// sampling. At the usual rate, `triples` is quicker.
//
// A line idles high, and a reply starts when it falls. Each motor starts when it likes and keeps
// its own time, so its bits are counted from one edge to the next: each run of one level is rounded
// to a whole number of bits. A block of samples is transposed into a mask of edges for each pin,
// and then all of the lanes step through their edges together.

part proofs/lanes

import masks
import ./line { Progress }
import ./pins { Pin }
import ./reply { ExtendedTelemetry, Reply, symbol_bits }
import ./run_lengths { RunLength, ShortestRuns }

const block_size = 32

const start_bit: u32 = 1 << symbol_bits
const not_started: u32 = 1 << 31

// How far each of n motors has got with its reply.
type Lanes<n> {
  // A single bit, at the place of the reply's bit that began at the last edge. It's `not_started`
  // before the reply, and 0 after it.
  cursor: [u32; n],
  edges_seen: [u32; n],  // Every bit that the cursor has been at.
  glitches: [u32; n],    // This isn't 0 if a run in the reply was under half a bit.
  last_edge: [i32; n],   // In samples from the start of the block, and at most a pause before it.
}

// Bit t of a lane is set if its pin changes at the block's sample t.
type Block<n> { edges: [u32; n], most_edges: u32 }

pub simd fn read<n>(
  samples: [u32],
  pins: [Pin],
  shortest_runs: ShortestRuns,
  telemetry: ExtendedTelemetry,
  edit replies: [Reply],
) {
  require samples.size > 0, 1 <= pins.size <= n, replies.size == pins.size
  proved require line.are_rising(shortest_runs)
  claim every k, pin in pins {
    replies[k] == line.reply_on(samples, pin, shortest_runs, telemetry)
  }

  lanes = follow<n>(samples, pins, shortest_runs)
  var digits = [u32(0); n], faults = [u32(0); n]
  for k in 0..n {
    digits[k] = lanes.edges_seen[k].reverse_bits() >> (32 - symbol_bits)
    faults[k] = if lanes.glitches[k] != 0 {
      reply.garbled
    } else if lanes.cursor[k] == 0 {
      0
    } else if lanes.cursor[k] == not_started {
      reply.silent
    } else {
      reply.cut_short
    }
  }

  prove every k in 0..pins.size {
    reply.is_code(faults[k])
      and digits[k] == digits_of(lanes.edges_seen[k])
      and faults[k] == fault_of(lanes.cursor[k], lanes.glitches[k])
  }

  reply.decode_all(digits, faults, telemetry, edit replies)
  for k, pin in pins {
    if (samples[0] >> pin) & 1 == 0 { replies[k] = :fault(:not_idle) }
  }
}

inline fn follow<n>(samples: [u32], pins: [Pin], shortest_runs: ShortestRuns) -> Lanes<n> {
  require samples.size > 0, 1 <= pins.size <= n
  proved require line.are_rising(shortest_runs)
  claim every k, pin in pins {
    if has_bit(samples[0], pin) {
      is_read(
        result.cursor[k],
        result.edges_seen[k],
        result.glitches[k],
        samples,
        pin,
        shortest_runs,
      )
    }
  }

  // A spare lane repeats the first pin, so that it never adds a step.
  var lane_pins = [u32(pins[0]); n], pin_mask = u32(0)
  for k, pin in pins { lane_pins[k] = u32(pin) }
  for k, pin in pins {
    invariant every j in 0..k { has_bit(pin_mask, pins[j]) }

    pin_mask |= u32(1) << pin
  }

  pause = shortest_runs[3]
  var lanes = Lanes<n> {
    cursor: [not_started; n],
    edges_seen: [0; n],
    glitches: [0; n],
    last_edge: [-pause; n],
  }

  // The next block is transposed before this one is stepped through, so that the two overlap.
  no_edges = Block<n> { edges: [0; n], most_edges: 0 }
  var block = no_edges, start: Size = 1, end: Size = 1
  while start < samples.size {
    invariant block.counts_edges()
    invariant every k, pin in pins { marks(block.edges[k], samples, pin, start, end) }
    invariant every k, pin in pins {
      follows(lanes.lane(k), samples, pin, shortest_runs, start, start)
    }

    decreases 2 * samples.size - start - end

    next_start = next_change(samples, end, pin_mask)
    next = if next_start < samples.size {
      block_at(samples, next_start, lane_pins)
    } else {
      no_edges
    }

    spec before = lanes
    lanes.step_through(block, shortest_runs)
    lanes.pass_time(next_start - start, pause)
    prove every k, pin in pins {
      follows(lanes.lane(k), samples, pin, shortest_runs, next_start, next_start)
    } by {
      a_block_is_followed(
        before.lane(k),
        block.edges[k],
        block.most_edges,
        samples,
        pin,
        shortest_runs,
        start,
        end,
        next_start,
      )
    }

    (block, start, end) = (next, next_start, min(next_start + block_size, samples.size))
  }

  // The last run has no edge to end it, so it counts for as long as it was sampled.
  spec unfinished = lanes
  for k in 0..n {
    moved = advance(lanes.cursor[k], i32(0) -% lanes.last_edge[k], shortest_runs)
    lanes.cursor[k] = if lanes.cursor[k] == not_started { not_started } else { moved }
  }

  prove every k, pin in pins {
    if has_bit(samples[0], pin) {
      is_read(lanes.cursor[k], lanes.edges_seen[k], lanes.glitches[k], samples, pin, shortest_runs)
    }
  } by {
    the_last_run_gives_the_reply(unfinished.lane(k), samples, pin, shortest_runs)
  }

  lanes
}

// Returns where one of the pins next changes its level, or samples.size if none does.
inline fn next_change(samples: [u32], from: Size, pin_mask: u32) -> Size {
  require 1 <= from <= samples.size
  claim from <= result <= samples.size
  claim every t in from..result { (samples[t] ^ samples[from - 1]) & pin_mask == 0 }

  before = samples[from - 1]
  var at: Size = from
  while at + 16 <= samples.size {
    changed = masks.bitmask_x16(t => (samples[at + t] ^ before) & pin_mask != 0)
    if changed != 0 { return at + changed.trailing_zeros() }
    at += 16
  }

  while at < samples.size and (samples[at] ^ before) & pin_mask == 0 { at += 1 }
  at
}

inline fn block_at<n>(samples: [u32], start: Size, lane_pins: [u32; n]) -> Block<n> {
  require 1 <= start <= samples.size
  claim result.counts_edges()
  claim every k, pin in lane_pins {
    if pin < 32 {
      marks(result.edges[k], samples, Int(pin), start, min(start + block_size, samples.size))
    }
  }

  var changes = [u32(0); block_size]
  if start + block_size <= samples.size {
    for t in 0..block_size { changes[t] = samples[start + t] ^ samples[start + t - 1] }
  } else {
    for t in 0..samples.size - start { changes[t] = samples[start + t] ^ samples[start + t - 1] }
  }

  edges_by_pin = transpose(changes)
  proof changes_mark_edges(samples, start, changes, edges_by_pin)
  var edges = [u32(0); n], most_edges = u32(0)
  for k in 0..n { edges[k] = edges_by_pin[lane_pins[k] & 31] }
  for k in 0..n { most_edges = max(most_edges, u32(edges[k].count_ones())) }
  Block { edges, most_edges }
}

// Bit j of row i becomes bit i of row j.
inline fn transpose(rows: [u32; 32]) -> [u32; 32] {
  claim every i in 0..32 {
    every j in 0..32 { has_bit(result[j], i) == has_bit(rows[i], j) }
  }

  halves = swap_corners<16>(rows, 0x0000_ffff)
  bytes = swap_corners<8>(halves, 0x00ff_00ff)
  nibbles = swap_corners<4>(bytes, 0x0f0f_0f0f)
  pairs = swap_corners<2>(nibbles, 0x3333_3333)
  swap_corners<1>(pairs, 0x5555_5555)
}

// In each square of 2 * width bits on a side, swaps the two quarters that are off its diagonal.
inline fn swap_corners<width>(rows: [u32; 32], low_bits: u32) -> [u32; 32] {
  var swapped = [u32(0); 32]
  for k in 0..32 {
    other = rows[k ^ width]
    swapped[k] = if k & width == 0 {
      (rows[k] & low_bits) | ((other <<% width) & ~low_bits)
    } else {
      (rows[k] & ~low_bits) | ((other >> width) & low_bits)
    }
  }

  swapped
}

// A lane that has run out of edges takes runs of no samples, which change nothing. The arithmetic
// can't overflow, since last_edge is between -pause and block_size, and `-%` keeps it unguarded.
inline fn Lanes.step_through<n>(edit self, block: Block<n>, shortest_runs: ShortestRuns) {
  claim every k in 0..n {
    @lane(k) == after_steps((old self).lane(k), block.edges[k], block.most_edges, shortest_runs)
  }

  var edges = block.edges
  for taken in 0..block.most_edges {
    invariant every k in 0..n {
      after_steps(@lane(k), edges[k], block.most_edges - taken, shortest_runs)
        == after_steps((old self).lane(k), block.edges[k], block.most_edges, shortest_runs)
    }

    spec before = self
    spec edges_before = edges
    for k in 0..n {
      invariant every j in 0..k {
        @lane(j) == after_step(before.lane(j), edges_before[j], shortest_runs)
          and edges[j] == without_first(edges_before[j])
      }

      has_edge = edges[k] != 0
      later_edges = edges[k] & (edges[k] -% 1)
      edge = if has_edge { position_of(edges[k] ^ later_edges) } else { @last_edge[k] }
      run = edge -% @last_edge[k]
      @glitches[k] |= if has_edge & (run < shortest_runs[0]) { @cursor[k] } else { 0 }
      @cursor[k] = advance(@cursor[k], run, shortest_runs)
      @edges_seen[k] |= @cursor[k]
      @last_edge[k] = edge
      edges[k] = later_edges
    }
  }
}

// Moves the start of the block forward.
inline fn Lanes.pass_time<n>(edit self, sample_count: Size, pause: RunLength) {
  claim every k in 0..n {
    @lane(k) == after_time((old self).lane(k), sample_count, pause)
  }

  // After this long, every edge is more than a pause ago, and it doesn't matter how much more.
  passed = i32(min(sample_count, Int(pause) + block_size))
  for k in 0..n { @last_edge[k] = max(@last_edge[k] -% passed, -pause) }
}

// Finds a single set bit by its exponent as a float, since AVX2 can't count a lane's zeros.
inline fn position_of(bit: u32) -> i32 { i32((F32(i32.wrap(bit)).bits() >> 23) & 0xff) - 127 }

// Moves a cursor past a run of one level. A pause either comes before the start bit or ends the
// reply.
inline fn advance(cursor: u32, run: i32, shortest_runs: ShortestRuns) -> u32 {
  var bits = u32(3)
  for i in 0..3 {
    bits -= if run < shortest_runs[i] { 1 } else { 0 }
  }

  after_pause = if cursor == not_started { start_bit } else { 0 }
  if run < shortest_runs[3] { cursor >> bits } else { after_pause }
}
