// Why a line's progress ends with the digits that its motor sent, a run at a time.

part of sender

pub proof fn a_carried_reply_is_read(
  samples: [u32],
  pin: Pin,
  sent: Symbols,
  times: Times,
  runs: ShortestRuns,
  telemetry: ExtendedTelemetry,
) {
  require carries(samples, pin, sent, times), reply.has_symbols(sent)
  require rounds_well(times, runs)
  claim line.reply_on(samples, pin, runs, telemetry) == reply.decode(sent, telemetry)

  spec digits = digits_of(sent)
  spec first = first_sample(times, 0)
  spec last = first_sample(times, reply_digits)
  digits_are_the_bits(sent)

  // The line waits, has an edge for each one, and then stays as the reply left it.
  the_line_starts_idle(samples, pin, sent, times)
  edges_are_the_digits(samples, pin, sent, times, runs)
  line.an_idle_line_waits(samples, pin, runs, first)
  runs_are_read(samples, pin, digits, times, runs, 0)
  line.an_ended_line_stays(samples, pin, runs, last, samples.size)
  spec heard = line.progress(samples, pin, runs, samples.size)
  prove line.is_high(samples, pin, 0)
  prove heard.digits == digits
  reply.digits_are_decoded(digits >> 1, telemetry)
}

spec fn digits_of(sent: u32) -> u32 { (sent.reverse_bits() >> 11) | 1 }

spec fn below(place: Int) -> u32 { line.only_bit(place) -% 1 }

// True if the digits are a reply's 21, with no run of more than three.
spec fn are_runs(digits: u32) -> Bool {
  digits < 1 << reply_digits and ~digits & (~digits >> 1) & (~digits >> 2) & 0x7_ffff == 0
}

proof fn digits_are_the_bits(sent: Symbols) {
  spec digits = digits_of(sent)
  claim has_bit(digits, 0) and reply.received_in(digits >> 1) == sent by bits
  claim every place in 1..reply_digits {
    has_bit(digits, place) == has_bit(sent, symbol_bits - place)
  } by bits

  claim if reply.has_symbols(sent) { are_runs(digits) } by bits
}

// The first sample that's taken in this bit of the reply.
spec fn first_sample(times: Times, place: Int) -> Int {
  opaque

  claim if times.tick > 0 and begins_at(times, place) > 0 {
    (result - 1) * times.tick < begins_at(times, place) <= result * times.tick
  }

  if times.tick > 0 { (begins_at(times, place) + times.tick - 1) / times.tick } else { 0 }
}

// True if each run of one, two or three bits has a number of samples that rounds to that, even if
// one of its edges is late.
pub spec fn rounds_well(times: Times, runs: ShortestRuns) -> Bool {
  line.are_rising(runs) and is_possible(times) and every bits in 1..4 {
    runs[bits - 1] * times.tick <= bits * times.bit - times.unevenness
      and bits * times.bit + times.unevenness <= (runs[bits] - 1) * times.tick
  }
}

// A run of three bits drifts by under a sixth of a bit. That leaves a third of one for a sample's
// time and the unevenness, before it would round to another number.
pub proof fn drift_and_delays_are_rounded_away(
  times: Times,
  runs: ShortestRuns,
  clock_hz: Int,
  divider: Int,
  bit_hz: Int,
  unevenness_ns: Int,
) {
  spec bits = bit_hz * divider

  require is_possible(times), clock_hz > 0, divider > 0, bit_hz > 0
  require 3 * bit_hz * (divider * 1_000_000_000 + unevenness_ns * clock_hz)
    <= clock_hz * 1_000_000_000
  require line.round_to_nearest(runs, clock_hz, bits), is_within_5_percent(times, clock_hz, bits)
  require is_at_most_ns_late(times, unevenness_ns, clock_hz, divider)

  claim rounds_well(times, runs)

  prove 3 * bits * (times.tick + times.unevenness) <= clock_hz * times.tick
}

proof fn a_run_has_its_length(times: Times, runs: ShortestRuns, place: Int, bits: Int) {
  require rounds_well(times, runs), 0 <= place, 1 <= bits <= 3

  spec length = first_sample(times, place + bits) - first_sample(times, place)
  claim runs[bits - 1] <= length < runs[bits]
}

// True if the line has an edge at the first sample of each one, and no other until the reply ends.
spec fn has_edges(samples: [u32], pin: Pin, digits: u32, times: Times) -> Bool {
  every place in 0..reply_digits {
    every t in first_sample(times, place)..first_sample(times, place + 1) {
      line.is_edge(samples, pin, t) == (t == first_sample(times, place) and has_bit(digits, place))
    }
  }
}

proof fn a_sample_has_its_level(
  samples: [u32],
  pin: Pin,
  sent: u32,
  times: Times,
  place: Int,
  t: Int,
) {
  require carries(samples, pin, sent, times), 0 <= place < reply_digits
  require first_sample(times, place) <= t < first_sample(times, place + 1)
  claim 0 < t < samples.size and line.is_high(samples, pin, t) == level(sent, place)
}

proof fn the_line_starts_idle(samples: [u32], pin: Pin, sent: u32, times: Times) {
  require carries(samples, pin, sent, times)
  claim first_sample(times, 0) > 0 and 0 <= first_sample(times, reply_digits) <= samples.size
  claim every t in 0..first_sample(times, 0) { line.is_high(samples, pin, t) }
}

proof fn edges_are_the_digits(
  samples: [u32],
  pin: Pin,
  sent: Symbols,
  times: Times,
  runs: ShortestRuns,
) {
  require carries(samples, pin, sent, times), rounds_well(times, runs)
  claim has_edges(samples, pin, digits_of(sent), times)

  digits_are_the_bits(sent)
  the_line_starts_idle(samples, pin, sent, times)
  prove every place in 0..reply_digits {
    every t in first_sample(times, place)..first_sample(times, place + 1) {
      line.is_edge(samples, pin, t)
        == (t == first_sample(times, place) and has_bit(digits_of(sent), place))
    }
  } by {
    a_sample_has_its_level(samples, pin, sent, times, place, t)
  }
}

// True if the line has had this many of the digits, and an edge now wouldn't be a glitch.
spec fn has_had(so_far: Progress, digits: u32, count: Int, runs: ShortestRuns) -> Bool {
  not so_far.is_garbled
    and so_far.count == count
    and so_far.digits == digits & below(count)
    and (so_far.run == 0 or so_far.run >= runs[0])
}

proof fn a_steady_run_is_counted(
  samples: [u32],
  pin: Pin,
  runs: ShortestRuns,
  from: Size,
  length: Int,
) {
  spec before = line.progress(samples, pin, runs, from)

  require line.are_rising(runs), 1 <= length < runs[3], line.is_edge(samples, pin, from)
  require every t in from + 1..from + length { not line.is_edge(samples, pin, t) }
  require not before.is_garbled, before.run == 0 or before.run >= runs[0]

  spec bits = if length < runs[0] {
    0
  } else if length < runs[1] {
    1
  } else if length < runs[2] {
    2
  } else {
    3
  }

  require before.count < reply_digits, before.count + bits <= reply_digits

  spec after = line.progress(samples, pin, runs, from + length)
  claim not after.is_garbled and after.count == before.count + bits
  claim after.digits
    == if bits == 0 { before.digits } else { before.digits | line.only_bit(before.count) }
  claim after.run == length or (after.count == reply_digits and after.run >= runs[0])

  decreases length

  if length > 1 {
    a_steady_run_is_counted(samples, pin, runs, from, length - 1)
  }
}

// How many bits the run that begins at this place has.
spec fn bits_at(digits: u32, place: Int) -> Int {
  if place + 1 == reply_digits or has_bit(digits, place + 1) { return 1 }
  if place + 2 == reply_digits or has_bit(digits, place + 2) { 2 } else { 3 }
}

proof fn a_run_is_a_one_and_zeros(digits: u32, place: Int) {
  require are_runs(digits), 0 <= place < reply_digits, has_bit(digits, place)

  spec next = place + bits_at(digits, place)
  claim next == reply_digits or (next < reply_digits and has_bit(digits, next)) by bits
  claim digits & below(next) == (digits & below(place)) | line.only_bit(place) by bits
}

proof fn a_run_is_read(
  samples: [u32],
  pin: Pin,
  digits: u32,
  times: Times,
  runs: ShortestRuns,
  place: Int,
) {
  require rounds_well(times, runs), are_runs(digits), has_edges(samples, pin, digits, times)
  require 0 <= place < reply_digits,
    has_bit(digits, place),
    first_sample(times, reply_digits) <= samples.size
  require has_had(
    line.progress(samples, pin, runs, first_sample(times, place)),
    digits,
    place,
    runs,
  )

  spec bits = bits_at(digits, place)
  claim has_had(
    line.progress(samples, pin, runs, first_sample(times, place + bits)),
    digits,
    place + bits,
    runs,
  )

  spec (from, to) = (first_sample(times, place), first_sample(times, place + bits))
  a_run_is_a_one_and_zeros(digits, place)
  a_run_has_its_length(times, runs, place, bits)

  a_steady_run_is_counted(samples, pin, runs, from, to - from)
}

proof fn runs_are_read(
  samples: [u32],
  pin: Pin,
  digits: u32,
  times: Times,
  runs: ShortestRuns,
  place: Int,
) {
  require rounds_well(times, runs), are_runs(digits), has_edges(samples, pin, digits, times)
  require place == reply_digits or (0 <= place < reply_digits and has_bit(digits, place)),
    first_sample(times, reply_digits) <= samples.size
  require has_had(
    line.progress(samples, pin, runs, first_sample(times, place)),
    digits,
    place,
    runs,
  )
  claim has_had(
    line.progress(samples, pin, runs, first_sample(times, reply_digits)),
    digits,
    reply_digits,
    runs,
  )
  decreases reply_digits - place

  if place < reply_digits {
    a_run_is_read(samples, pin, digits, times, runs, place)
    runs_are_read(samples, pin, digits, times, runs, place + bits_at(digits, place))
  }
}
