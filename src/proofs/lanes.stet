// Why each lane ends with the reply that `line.reply_on` gives.
//
// A lane only moves at an edge, so it's behind the line's progress by the run that's under way.
// `tracks` says how the two are related, and each sample keeps that true.

part of lanes

data Lane { cursor: u32, edges_seen: u32, glitches: u32, last_edge: i32 }

spec fn Lanes.lane<n>(self, k: Int) -> Lane {
  require 0 <= k < n

  Lane {
    cursor: @cursor[k],
    edges_seen: @edges_seen[k],
    glitches: @glitches[k],
    last_edge: @last_edge[k],
  }
}

spec fn Block.counts_edges<n>(self) -> Bool {
  every edges in @edges { edges.count_ones() <= @most_edges }
}

// What the code does to one lane.

spec fn without_first(edges: u32) -> u32 { edges & (edges -% 1) }

spec fn after_step(lane: Lane, edges: u32, runs: ShortestRuns) -> Lane {
  edge = if edges != 0 { position_of(edges ^ without_first(edges)) } else { lane.last_edge }
  run = edge -% lane.last_edge
  cursor = advance(lane.cursor, run, runs)
  Lane {
    cursor,
    edges_seen: lane.edges_seen | cursor,
    glitches: lane.glitches | if edges != 0 and run < runs[0] { lane.cursor } else { 0 },
    last_edge: edge,
  }
}

spec fn after_steps(lane: Lane, edges: u32, steps: Int, runs: ShortestRuns) -> Lane {
  decreases steps

  if steps <= 0 { return lane }
  after_steps(after_step(lane, edges, runs), without_first(edges), steps - 1, runs)
}

spec fn after_time(lane: Lane, sample_count: Size, pause: RunLength) -> Lane {
  passed = i32(min(sample_count, pause + block_size))
  Lane { ..lane, last_edge: max(lane.last_edge -% passed, -pause) }
}

spec fn after_last_run(lane: Lane, runs: ShortestRuns) -> u32 {
  if lane.cursor == not_started {
    not_started
  } else {
    advance(lane.cursor, i32(0) -% lane.last_edge, runs)
  }
}

spec fn digits_of(edges_seen: u32) -> u32 { edges_seen.reverse_bits() >> 12 }

spec fn fault_of(cursor: u32, glitches: u32) -> u32 {
  if glitches != 0 { return reply.garbled }
  if cursor == 0 { 0 } else if cursor == not_started { reply.silent } else { reply.cut_short }
}

// True if a lane that ends like this gives its line's reply.
spec fn is_read(
  cursor: u32,
  edges_seen: u32,
  glitches: u32,
  samples: [u32],
  pin: Pin,
  runs: ShortestRuns,
) -> Bool {
  every telemetry: ExtendedTelemetry {
    reply.reply_for(digits_of(edges_seen), fault_of(cursor, glitches), telemetry)
      == line.reply_on(samples, pin, runs, telemetry)
  }
}

// How a lane is related to its line.

spec fn bits_in(run: Int, runs: ShortestRuns) -> Int {
  if run < runs[0] { 0 } else if run < runs[1] { 1 } else if run < runs[2] { 2 } else { 3 }
}

// True if the lane has had the same edges as `so_far`, and the last was `run` samples ago.
spec fn tracks(
  cursor: u32,
  edges_seen: u32,
  glitches: u32,
  run: Int,
  so_far: Progress,
  runs: ShortestRuns,
) -> Bool {
  opaque

  if glitches != 0 { return so_far.is_garbled }
  if cursor == not_started {
    return so_far == line.idle() and digits_of(edges_seen) == 0 and run >= runs[3]
  }

  if line.is_over(so_far) {
    return line.ends_as(so_far, digits_of(edges_seen), 0)
      and (run >= runs[3] or cursor < 1 << bits_in(run, runs))
      and digits_of(edges_seen | cursor) == digits_of(edges_seen)
      and (cursor == 0 or run >= runs[0])
  }

  place = so_far.count - bits_in(run, runs)
  so_far.run == run
    and 1 <= run < runs[3]
    and 0 <= place
    and so_far.count < reply.reply_digits
    and cursor == line.only_bit(symbol_bits - place)
    and is_seen(edges_seen, so_far.digits, place)
    and has_bit(so_far.digits, place) == (run >= runs[0])
}

// True if the lane has seen these digits, and an edge at this place which is the last of them.
spec fn is_seen(edges_seen: u32, digits: u32, place: Int) -> Bool {
  0 <= place <= symbol_bits
    and digits < 2 << place
    and digits_of(edges_seen) == (digits | line.only_bit(place)) >> 1
}

proof fn a_still_sample_is_tracked(
  cursor: u32,
  edges_seen: u32,
  glitches: u32,
  run: Int,
  so_far: Progress,
  runs: ShortestRuns,
) {
  require line.are_rising(runs), tracks(cursor, edges_seen, glitches, run, so_far, runs)
  claim tracks(cursor, edges_seen, glitches, run + 1, line.step(so_far, false, runs), runs)

  if glitches == 0 and cursor != not_started and not line.is_over(so_far) {
    place = so_far.count - bits_in(run, runs)
    facts_at_a_place(edges_seen, so_far.digits, place)
    if run + 1 == runs[3] { reply.three_zeros_are_garbled(digits_of(edges_seen)) }
  }
}

proof fn facts_at_a_place(edges_seen: u32, digits: u32, place: Int) {
  require is_seen(edges_seen, digits, place)

  spec seen = digits_of(edges_seen)
  spec cursor = line.only_bit(symbol_bits - place)
  spec with_edge = digits | line.only_bit(place)
  claim has_bit(with_edge, place) and is_seen(edges_seen, with_edge, place) by bits
  claim if has_bit(digits, place) { with_edge == digits } by bits
  claim if place + 3 <= symbol_bits { ~seen & (~seen >> 1) & (~seen >> 2) & 0x3_ffff != 0 } by bits
  claim 0 < cursor < not_started by bits
  claim is_seen(edges_seen | cursor, digits, place) by {
    seeing_adds_a_digit(edges_seen, place)
    prove (with_edge >> 1) | (line.only_bit(place) >> 1) == with_edge >> 1 by bits
  }

  claim every bits in 0..4 { (cursor < 1 << bits) == (place + bits > symbol_bits) } by bits
}

proof fn seeing_adds_a_digit(edges_seen: u32, place: Int) {
  require 0 <= place <= symbol_bits
  claim digits_of(edges_seen | line.only_bit(symbol_bits - place))
    == digits_of(edges_seen) | (line.only_bit(place) >> 1) by bits
}

proof fn the_next_edge_is_seen(edges_seen: u32, digits: u32, place: Int, bits: Int) {
  require is_seen(edges_seen, digits, place),
    has_bit(digits, place),
    1 <= bits <= 3,
    place + bits <= symbol_bits

  spec moved = line.only_bit(symbol_bits - place) >> bits
  claim moved == line.only_bit(symbol_bits - (place + bits))
  claim is_seen(edges_seen | moved, digits, place + bits) and not has_bit(digits, place + bits)

  prove moved == line.only_bit(symbol_bits - (place + bits)) by bits
  seeing_adds_a_digit(edges_seen, place + bits)
  prove digits < 2 << (place + bits) and not has_bit(digits, place + bits) by bits
  prove ((digits | line.only_bit(place)) >> 1) | (line.only_bit(place + bits) >> 1)
    == (digits | line.only_bit(place + bits)) >> 1 by bits
}

proof fn an_edge_is_tracked(
  cursor: u32,
  edges_seen: u32,
  glitches: u32,
  run: i32,
  so_far: Progress,
  runs: ShortestRuns,
) {
  require line.are_rising(runs), tracks(cursor, edges_seen, glitches, run, so_far, runs)

  spec moved = advance(cursor, run, runs)
  claim tracks(
    moved,
    edges_seen | moved,
    glitches | if run < runs[0] { cursor } else { 0 },
    1,
    line.step(so_far, true, runs),
    runs,
  )

  prove if run < runs[3] { moved == cursor >> bits_in(run, runs) }
  if glitches == 0 and cursor != not_started and not line.is_over(so_far) {
    facts_at_a_place(edges_seen, so_far.digits, so_far.count - bits_in(run, runs))
    if run >= runs[0] {
      the_next_edge_is_seen(
        edges_seen,
        so_far.digits,
        so_far.count - bits_in(run, runs),
        bits_in(run, runs),
      )
    }
  }

  prove if digits_of(edges_seen) == 0 { is_seen(edges_seen | start_bit, 0, 0) } by bits
}

// True if the lane has had each edge before the sample `now`, in a block that begins at `start`.
spec fn follows(
  lane: Lane,
  samples: [u32],
  pin: Pin,
  runs: ShortestRuns,
  start: Int,
  now: Int,
) -> Bool {
  -runs[3] <= lane.last_edge < min(now - start, block_size)
    and if line.is_high(samples, pin, 0) {
      tracks(
        lane.cursor,
        lane.edges_seen,
        lane.glitches,
        now - start - lane.last_edge,
        line.progress(samples, pin, runs, now),
        runs,
      )
    } else {
      true
    }
}

// True if the bits of `edges` are the pin's edges from `start` up to `end`.
spec fn marks(edges: u32, samples: [u32], pin: Pin, start: Int, end: Int) -> Bool {
  marks_from(edges, samples, pin, start, start, end)
}

spec fn marks_from(edges: u32, samples: [u32], pin: Pin, start: Int, now: Int, end: Int) -> Bool {
  1 <= start <= now <= end <= start + block_size and every t in 0..block_size {
    has_bit(edges, t) == (now <= start + t < end and line.is_edge(samples, pin, start + t))
  }
}

proof fn changes_mark_edges(
  samples: [u32],
  start: Size,
  changes: [u32; 32],
  edges_by_pin: [u32; 32],
) {
  require 1 <= start <= samples.size
  require every t in 0..block_size {
    changes[t]
      == if start + t < samples.size { samples[start + t] ^ samples[start + t - 1] } else { 0 }
  }

  require every t in 0..32 {
    every pin in 0..32 { has_bit(edges_by_pin[pin], t) == has_bit(changes[t], pin) }
  }

  claim every pin in 0..32 {
    marks(edges_by_pin[pin], samples, pin, start, min(start + block_size, samples.size))
  }
}

proof fn still_samples_are_followed(
  lane: Lane,
  samples: [u32],
  pin: Pin,
  runs: ShortestRuns,
  start: Int,
  from: Int,
  to: Int,
) {
  require line.are_rising(runs), 1 <= from <= to, follows(lane, samples, pin, runs, start, from)
  require every t in from..to { not line.is_edge(samples, pin, t) }
  claim follows(lane, samples, pin, runs, start, to)
  decreases to - from

  if from < to and line.is_high(samples, pin, 0) {
    still_samples_are_followed(lane, samples, pin, runs, start, from, to - 1)
    a_still_sample_is_tracked(
      lane.cursor,
      lane.edges_seen,
      lane.glitches,
      to - 1 - start - lane.last_edge,
      line.progress(samples, pin, runs, to - 1),
      runs,
    )
  }
}

proof fn floats_give_positions() {
  claim every t in 0..32 { position_of(u32(1) << t) == t }
}

proof fn first_edge_is_found(edges: u32) {
  require edges != 0

  spec first = edges.trailing_zeros()
  claim position_of(edges ^ without_first(edges)) == first by {
    prove edges ^ without_first(edges) == u32(1) << first by bits
    floats_give_positions()
  }

  claim first < 32
    and has_bit(edges, first)
    and without_first(edges).count_ones() == edges.count_ones() - 1 by bits
  claim every t in 0..32 {
    if t < first { not has_bit(edges, t) }
  } by bits

  claim every t in 0..32 {
    has_bit(without_first(edges), t) == (t > first and has_bit(edges, t))
  } by bits
}

// A step without an edge only marks the cursor as seen, which it already was.
proof fn an_empty_step_is_followed(
  lane: Lane,
  samples: [u32],
  pin: Pin,
  runs: ShortestRuns,
  start: Int,
  now: Int,
) {
  require line.are_rising(runs), follows(lane, samples, pin, runs, start, now)
  claim follows(after_step(lane, 0, runs), samples, pin, runs, start, now)

  if line.is_high(samples, pin, 0) {
    the_cursor_was_seen(
      lane.cursor,
      lane.edges_seen,
      lane.glitches,
      now - start - lane.last_edge,
      line.progress(samples, pin, runs, now),
      runs,
    )
  }
}

proof fn the_cursor_was_seen(
  cursor: u32,
  edges_seen: u32,
  glitches: u32,
  run: Int,
  so_far: Progress,
  runs: ShortestRuns,
) {
  require tracks(cursor, edges_seen, glitches, run, so_far, runs)
  claim tracks(cursor, edges_seen | cursor, glitches, run, so_far, runs)

  prove digits_of(edges_seen | not_started) == digits_of(edges_seen) by bits

  if glitches == 0 and cursor != not_started and not line.is_over(so_far) {
    facts_at_a_place(edges_seen, so_far.digits, so_far.count - bits_in(run, runs))
  }
}

proof fn steps_are_followed(
  lane: Lane,
  edges: u32,
  steps: Int,
  samples: [u32],
  pin: Pin,
  runs: ShortestRuns,
  start: Int,
  now: Int,
  end: Int,
) {
  require line.are_rising(runs), edges.count_ones() <= steps
  require marks_from(edges, samples, pin, start, now, end),
    follows(lane, samples, pin, runs, start, now)
  claim follows(after_steps(lane, edges, steps, runs), samples, pin, runs, start, end)
  decreases steps

  if steps <= 0 {
    still_samples_are_followed(lane, samples, pin, runs, start, now, end)
  } else if edges == 0 {
    an_empty_step_is_followed(lane, samples, pin, runs, start, now)
    steps_are_followed(after_step(lane, 0, runs), 0, steps - 1, samples, pin, runs, start, now, end)
  } else {
    a_step_is_followed(lane, edges, samples, pin, runs, start, now, end)
    steps_are_followed(
      after_step(lane, edges, runs),
      without_first(edges),
      steps - 1,
      samples,
      pin,
      runs,
      start,
      start + edges.trailing_zeros() + 1,
      end,
    )
  }
}

proof fn a_step_is_followed(
  lane: Lane,
  edges: u32,
  samples: [u32],
  pin: Pin,
  runs: ShortestRuns,
  start: Int,
  now: Int,
  end: Int,
) {
  require line.are_rising(runs), edges != 0
  require marks_from(edges, samples, pin, start, now, end),
    follows(lane, samples, pin, runs, start, now)

  spec at = start + edges.trailing_zeros()
  claim without_first(edges).count_ones() == edges.count_ones() - 1
  claim marks_from(without_first(edges), samples, pin, start, at + 1, end)
  claim follows(after_step(lane, edges, runs), samples, pin, runs, start, at + 1)

  first_edge_is_found(edges)
  prove now <= at < end and line.is_edge(samples, pin, at)

  still_samples_are_followed(lane, samples, pin, runs, start, now, at)
  if line.is_high(samples, pin, 0) {
    an_edge_is_tracked(
      lane.cursor,
      lane.edges_seen,
      lane.glitches,
      i32(at - start - lane.last_edge),
      line.progress(samples, pin, runs, at),
      runs,
    )
  }
}

proof fn a_block_is_followed(
  lane: Lane,
  edges: u32,
  steps: Int,
  samples: [u32],
  pin: Pin,
  runs: ShortestRuns,
  start: Size,
  end: Size,
  next_start: Size,
) {
  require line.are_rising(runs), edges.count_ones() <= steps, start <= end <= next_start
  require marks(edges, samples, pin, start, end), follows(lane, samples, pin, runs, start, start)
  require every t in end..next_start { not line.is_edge(samples, pin, t) }

  spec stepped = after_steps(lane, edges, steps, runs)
  claim follows(
    after_time(stepped, next_start - start, runs[3]),
    samples,
    pin,
    runs,
    next_start,
    next_start,
  )

  steps_are_followed(lane, edges, steps, samples, pin, runs, start, start, end)
  still_samples_are_followed(stepped, samples, pin, runs, start, end, next_start)
}

proof fn the_last_run_gives_the_reply(lane: Lane, samples: [u32], pin: Pin, runs: ShortestRuns) {
  require line.are_rising(runs),
    samples.size > 0,
    follows(lane, samples, pin, runs, samples.size, samples.size)
  claim if has_bit(samples[0], pin) {
    is_read(after_last_run(lane, runs), lane.edges_seen, lane.glitches, samples, pin, runs)
  }

  if has_bit(samples[0], pin) {
    tracking_gives_the_outcome(lane, line.progress(samples, pin, runs, samples.size), runs)
  }
}

proof fn tracking_gives_the_outcome(lane: Lane, so_far: Progress, runs: ShortestRuns) {
  require line.are_rising(runs), -runs[3] <= lane.last_edge < 0
  require tracks(lane.cursor, lane.edges_seen, lane.glitches, -lane.last_edge, so_far, runs)
  claim line.ends_as(
    so_far,
    digits_of(lane.edges_seen),
    fault_of(after_last_run(lane, runs), lane.glitches),
  )
}
