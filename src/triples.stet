// Reads replies that were sampled about three times a bit, with no step for each edge.
//
// At that rate a triple of samples is a bit, so the triples that have an edge nearly spell the
// reply's digits, in which an edge is a one. They're only off where a motor's clock has slipped
// against ours, so that an edge falls on the other side of a triple's border:
//
// - From an early edge to a late one is 2, 5 or 8 samples, which rounds up. That run gains a digit.
// - From a late edge to an early one is 4, 7 or 10 samples, which rounds down. That run loses one.
//
// Any other run has as many digits as its edges are triples apart, unless it's a single sample,
// which is a glitch. Three zeros in a row are never valid symbols, so a pause needs no test of its
// own.

part proofs/slips, proofs/tally, proofs/window_lane, proofs/windows

import ./line { Progress }
import ./pins { Pin }
import ./reply { ExtendedTelemetry, Reply, reply_digits }
import ./run_lengths { ShortestRuns }
import ./window { Edges, Wiring }

// This module is for any rate at which runs round like this, which is 3 to 3.14 samples a bit.
pub const shortest_runs: ShortestRuns = [2, 5, 8, 11]

// A reply that starts in one of these triples, and loses a digit, may not be whole in its window.
const too_late: u32 = ~0x3ff

// A lane's fault, while its reply is still to be found in a later window.
const unread = u32.max_value()

// What `reply.decode_all` takes.
type Lines<n> { digits: [u32; n], faults: [u32; n] }

// Each lane's digits from its start bit on, and the slips that they still have to be corrected for.
type Drafts<n> {
  digits: [u32; n],
  gains: [u32; n],   // At the late edge that ends each run which gains a digit.
  losses: [u32; n],  // At the last zero of each run which loses one.
  early: [u32; n],
}

pub simd fn read<n>(
  samples: [u32],
  wiring: Wiring,
  telemetry: ExtendedTelemetry,
  edit replies: [Reply],
) {
  require samples.size >= window.size, replies.size <= n <= 32
  claim every k, given in replies {
    if wiring.is_in_use(k) {
      given == line.reply_on(samples, wiring.pin(k), shortest_runs, telemetry)
    }
  }

  idle_pins = wiring.mask & samples[0]
  start = window.next_start(samples, 0, idle_pins)
  edges = window.edges_in<n>(samples[start..start + window.size], wiring)
  (usual, is_usual) = read_usual(edges, start + window.size == samples.size)
  lines = if is_usual and idle_pins == wiring.mask {
    prove every k in 0..n {
      if wiring.is_in_use(k) {
        is_read(usual.digits[k], usual.faults[k], samples, wiring.pin(k))
      }
    } by {
      a_window_reads_the_line(
        marks_at(edges, k),
        usual.digits[k],
        usual.faults[k],
        samples,
        wiring.pin(k),
        start,
      )
    }

    usual
  } else {
    read_windows(samples, start, edges, wiring)
  }

  reply.decode_all(lines.digits, lines.faults, telemetry, edit replies)
}

// A shortcut for a window in which each line is silent, or has a reply that starts early enough to
// be whole and has no glitch and at most one slip. A steady clock seldom slips twice in a reply.
// If any line is otherwise, it returns false, with lines that mean nothing.
inline fn read_usual<n>(edges: Edges<n>, is_last: Bool) -> (Lines<n>, Bool) {
  require n <= 32
  claim every k in 0..n {
    if result.1 {
      result.0.faults[k] != unread
        and marks_at(edges, k).is_read_as(result.0.digits[k], result.0.faults[k], is_last)
    }
  }

  // A line without edges is only silent if there are no more samples.
  unseen = if is_last { 0 } else { u32.max_value() }
  var digits = [u32(0); n], faults = [u32(0); n], doubts = [u32(0); n]
  for k in 0..n {
    (early, middle, late) = (edges.early[k], edges.middle[k], edges.late[k])
    any = early | middle | late
    (gains, losses) = (gains_in(early, late, any), losses_in(early, late, any) >> 1)
    slips = gains | losses
    up_to_start = any ^ (any -% 1)
    doubts[k] = glitches_in(early, middle, late)
      | (slips & (slips -% 1))
      | (up_to_start & (any | unseen) & too_late)
    digits[k] = corrected(any, slips, gains != 0, early) >> (up_to_start & ~too_late).count_ones()
    faults[k] = if any == 0 { reply.silent } else { 0 }
  }

  prove every k in 0..n {
    if doubts[k] == 0 { marks_at(edges, k).is_read_as(digits[k], faults[k], is_last) }
  } by {
    the_shortcut_reads_alike(marks_at(edges, k), is_last)
  }

  (Lines { digits, faults }, is_zero(doubts))
}

// Reads the first window, whose edges are given, and as many more as it takes. No reply is as long
// as a window, so each one finishes at least the reply that it starts at.
inline fn read_windows<n>(
  samples: [u32],
  first_start: Size,
  first_edges: Edges<n>,
  wiring: Wiring,
) -> Lines<n> {
  require first_start + window.size <= samples.size, n <= 32
  proved require are_edges_at(first_edges, samples, wiring, first_start)
  proved require every k in 0..n {
    if wiring.is_in_use(k) and has_bit(samples[0], wiring.pin(k)) {
      is_idle_before(samples, wiring.pin(k), first_start)
    }
  }

  claim every k in 0..n {
    if wiring.is_in_use(k) {
      is_read(result.digits[k], result.faults[k], samples, wiring.pin(k))
    }
  }

  var digits = [u32(0); n], faults = [u32(0); n]
  for k in 0..n {
    faults[k] = if samples[0] & wiring.pin_bits[k] == 0 { reply.not_idle } else { unread }
  }

  var start: Size = first_start, edges = first_edges
  prove every k in 0..n {
    if wiring.is_in_use(k) {
      is_known(digits[k], faults[k], samples, wiring.pin(k), start)
    }
  } by {
    the_first_sample_is_checked(digits[k], faults[k], samples, wiring.pin(k), start)
  }

  loop {
    // The edges are those of the window that begins at `start`.
    invariant are_edges_at(edges, samples, wiring, start)

    // Each line has either been read, or has been idle up to this window.
    invariant are_known(digits, faults, samples, wiring, start)
    decreases samples.size - start

    is_last = start + window.size == samples.size
    lines = read_window(edges, is_last)
    spec (old_digits, old_faults) = (digits, faults)
    for k in 0..n {
      digits[k] = if faults[k] == unread { lines.digits[k] } else { digits[k] }
      faults[k] = if faults[k] == unread { lines.faults[k] } else { faults[k] }
    }

    proof a_window_adds_what_it_read(
      Lines { digits: old_digits, faults: old_faults },
      lines,
      digits,
      faults,
      edges,
      samples,
      wiring,
      start,
    )
    if is_last { break }
    var waiting = u32(0)
    for k in 0..n {
      invariant every j in 0..k {
        if wiring.is_in_use(j) and faults[j] == unread { has_bit(waiting, wiring.pin(j)) }
      }

      waiting |= if faults[k] == unread { wiring.pin_bits[k] } else { 0 }
    }

    if waiting == 0 { break }
    spec from = start + 1
    start = window.next_start(samples, start + 1, waiting)
    proof idle_samples_are_skipped(digits, faults, samples, wiring, waiting, from, start)
    edges = window.edges_in<n>(samples[start..start + window.size], wiring)
  }

  Lines { digits, faults }
}

inline fn read_window<n>(edges: Edges<n>, is_last: Bool) -> Lines<n> {
  require n <= 32
  claim every k in 0..n {
    marks_at(edges, k).is_read_as(result.digits[k], result.faults[k], is_last)
  }

  var drafted = [u32(0); n], gains = [u32(0); n], losses = [u32(0); n], earlies = [u32(0); n]
  var glitches = [u32(0); n], counts = [i32(0); n]
  for k in 0..n {
    invariant every j in 0..k {
      Draft { digits: drafted[j], gains: gains[j], losses: losses[j], early: earlies[j] }
          == marks_at(edges, j).triples().aligned()
        and glitches[j] == marks_at(edges, j).glitches()
        and counts[j] == marks_at(edges, j).count()
    }

    (early, middle, late) = (edges.early[k], edges.middle[k], edges.late[k])
    any = early | middle | late
    start = any.trailing_zeros() & 31

    // Slips only count up to a glitch's first edge.
    glitches[k] = glitches_in(early, middle, late)
    counted = glitches[k] ^ (glitches[k] -% 1)
    drafted[k] = any >> start
    gains[k] = (gains_in(early, late, any) & ~middle & counted) >> start
    losses[k] = ((losses_in(early, late, any) & counted) >> 1) >> start
    earlies[k] = early >> start

    // The window's end is like an early edge, so the last run loses a digit if it began late.
    ends_late = (glitches[k] == 0) & ((early | middle) & ~late < late)
    slipped = i32(gains[k].count_ones()) - i32(losses[k].count_ones())
    counts[k] = i32(glitches[k].trailing_zeros())
      - i32(start)
      + slipped
      - if ends_late { 1 } else { 0 }
  }

  var drafts = Drafts { digits: drafted, gains, losses, early: earlies }
  drafts.correct_slips()

  var digits = [u32(0); n], faults = [u32(0); n]
  for k in 0..n {
    digits[k] = drafts.digits[k] >> 1
    faults[k] = fault_of(drafts.digits[k], counts[k], glitches[k] != 0, is_last)
    prove drafts.digits[k] == marks_at(edges, k).digits()
      and faults[k] == marks_at(edges, k).fault(is_last)
    proof a_window_is_read(marks_at(edges, k), is_last)
  }

  Lines { digits, faults }
}

// `count` is how many digits there are from the start bit up to a glitch or the window's end.
inline fn fault_of(digits: u32, count: i32, has_glitch: Bool, is_last: Bool) -> u32 {
  zeros = ~digits & ((u32(1) << (count & 31)) - 1)
  has_pause = zeros & (zeros >> 1) & (zeros >> 2) != 0
  if digits == 0 {
    if is_last { reply.silent } else { unread }
  } else if count >= reply_digits {
    0
  } else if has_glitch | has_pause {
    reply.garbled
  } else {
    if is_last { reply.cut_short } else { unread }
  }
}

// Marks each triple that has the first of two edges which are one sample apart.
inline fn glitches_in(early: u32, middle: u32, late: u32) -> u32 {
  (middle & (early | late)) | (late & (early >> 1))
}

// Marks the late edges that follow an early one, in their own triple or before it.
inline fn gains_in(early: u32, late: u32, any: u32) -> u32 {
  late & (early | follows(early & ~late, any))
}

// Marks the early edges that follow a late one.
inline fn losses_in(early: u32, late: u32, any: u32) -> u32 { early & follows(late, any) }

// Of the bits in `any`, this marks the next one above each of `chosen`, where a borrow stops. Its
// other bits mean nothing.
inline fn follows(chosen: u32, any: u32) -> u32 { ~(any -% (chosen <<% 1)) }

inline fn is_zero<n>(row: [u32; n]) -> Bool {
  require n <= 32
  claim result == every lane in row { lane == 0 }

  var lanes = u32(0)
  for k in 0..n {
    lanes |= if row[k] != 0 { u32(1) << k } else { 0 }
  }

  lanes == 0
}

inline fn Drafts.correct_slips<n>(edit self) {
  require n <= 32
  claim every k in 0..n { @digits[k] == final_digits((old self).lane(k), 32) }

  for round in 0..32 {
    invariant every k in 0..n {
      final_digits(@lane(k), 32 - round) == final_digits((old self).lane(k), 32)
    }

    @correct_first_slips()
    if is_zero(@gains) & is_zero(@losses) {
      prove every k in 0..n { final_digits(@lane(k), 31 - round) == @digits[k] } by {
        settled_digits_are_final(@lane(k), 32, 31 - round)
      }

      break
    }
  }
}

// Corrects each lane for its first slip, and moves the later ones along with their digits.
inline fn Drafts.correct_first_slips<n>(edit self) {
  claim every k in 0..n { @lane(k) == after_round((old self).lane(k)) }

  for k in 0..n {
    slips = @gains[k] | @losses[k]
    slip = slips & ~(slips -% 1)
    is_gain = @gains[k] & slip != 0
    @digits[k] = corrected(@digits[k], slip, is_gain, @early[k])
    @gains[k] = if is_gain { (@gains[k] ^ slip) <<% 1 } else { @gains[k] >> 1 }
    @losses[k] = if is_gain { @losses[k] <<% 1 } else { (@losses[k] ^ slip) >> 1 }
    @early[k] = if is_gain { @early[k] <<% 1 } else { @early[k] >> 1 }
  }
}

// Moves the digits from the bit `slip` on, if there is one, up or down by a place. The digit that
// a gain makes room for is a one if that triple has an early edge as well as its late one.
inline fn corrected(digits: u32, slip: u32, is_gain: Bool, early: u32) -> u32 {
  later = digits & ~(slip -% 1)
  if is_gain { (digits +% later) | (early & slip) } else { digits -% (later >> 1) }
}
