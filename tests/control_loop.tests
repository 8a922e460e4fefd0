import motor_pulses { Health, Pins, TrustedSpeed }
import random
import ./lines { Sent }
import ./plain
import ./usual { bit_hz, timer }

const readme: Str = embed "../README.md"
const source: Str = embed "control_loop.stet"

const turn_us = 250

// The samples that the loop was given in one turn, and what it then did.
data Turn { samples: List<u32>, steered: List<TrustedSpeed> = [], fail_safe_count: Int = 0 }

// Each turn writes its capture over the start of the loop's samples, and leaves the rest alone.
type FakeDrone { captures: List<List<u32>>, turns: List<Turn> = [] }

FakeDrone is Drone {
  fn wait_for_samples(edit self, edit samples: [u32]) -> Int {
    capture = @captures.get(@turns.size) else return 0  // A clock that goes back ends the flight.
    for t, sample in capture { samples[t] = sample }
    @turns.push(Turn { samples: copy samples })
    turn_us * (@turns.size - 1)
  }

  fn steer(edit self, _motor: Size, rpm: Int, age_us: Int) {
    @turns[@turns.size - 1].steered.push(TrustedSpeed { rpm, age_us })
  }

  fn fail_safe(edit self, _motor: Size) { @turns[@turns.size - 1].fail_safe_count += 1 }
}

fn flight(reader: Reader, captures: [List<u32>]) -> List<Turn> {
  var drone = FakeDrone { captures: copy captures }
  with Drone = edit drone { expect fly(reader) fails :time_not_later }
  drone.turns
}

// Returns a whole turn's samples, in which motor m sends payloads[m].
fn capture_of(reader: Reader, payloads: [Int], start: F64, drift: F64 = 1.0) -> List<u32> {
  bit_length = usual.bit_length(reader) * drift
  lines.capture(reader.pins, payloads.map(payload => Sent { payload, start, bit_length }), 150)
}

test "this is README.md's loop" {
  (_, after) = source.cut_text("\nfn fly(")
  expect after is some(rest) and readme.contains("\nfn fly({rest}```")
}

test "a motor is lost if its samples stop being written" {
  reader = Reader(Pins([0]), timer, bit_hz)
  sent = capture_of(reader, [lines.payload_for(2000)], 70.0)
  turns = flight(reader, List.filled(3, sent) + List.filled(21, List<u32>()))
  expect reader.read(turns[750 / turn_us].samples) == [:fault(:silent)]
  for now_us in 500..=5500 by turn_us {
    expect turns[now_us / turn_us].steered == [TrustedSpeed { rpm: 4286, age_us: now_us - 500 }]
    expect turns[now_us / turn_us].fail_safe_count == 0
  }

  // It fails safe once for being lost, and once for its faults.
  expect turns[5750 / turn_us].steered.is_empty() and turns[5750 / turn_us].fail_safe_count == 2

  // The loop's tracker is out of reach, so this one is given the same turns.
  var tracker = Tracker([usual.settings])
  for number, turn in turns { tracker.update(reader.read(turn.samples), number * turn_us) }
  expect tracker.motors[0].speed() == :lost
  expect tracker.motors[0].health() == Health { faults: 21, doubted: 2, updates: 24 }
}

test "the loop fails safe at a third temperature of over 100, and not at 100" {
  (degrees, last_count) = each((101, 1), (100, 0))
  reader = Reader(Pins([0]), timer, bit_hz)
  sent = capture_of(reader, [lines.payload_of(degrees, exponent: 1)], 70.0)
  turns = flight(reader, List.filled(3, sent))
  expect turns.map(turn => turn.fail_safe_count) == [0, 0, last_count]
  expect turns.all(turn => turn.steered.is_empty())
}

// A turn's capture is whole, missing or stops anywhere. Its speeds are near the last turn's, or the
// same, so that a tracker would trust them.
test "a turn's replies come from its own samples, and the loop steers by nothing older than it says" (
  seed: u64,
) {
  var rng = random.new(seed)
  motor_count = 1 + rng.below(3)
  reader = Reader(lines.first_pins(motor_count), timer, bit_hz)
  payloads = List.filled_by(30, _ => {
    List.filled_by(motor_count, _ => lines.payload_for(2000 + rng.below(40)))
  })

  captures = payloads.map(sent => {
    size = [150, 0, rng.below(150)][rng.below(3)]
    copy capture_of(reader, sent, 70.0 + 3.0 * rng.float())[..size]
  })

  // These are the speeds whose replies were written, in each turn.
  var written_rpm = List<List<Int>>()
  for number, turn in flight(reader, captures) {
    written_rpm.push([])
    for motor, reply in reader.read(turn.samples) {
      if captures[number].size <= 70 { expect reply == :fault(:silent) }
      if reply is :fault(_) and captures[number].size < 150 { continue }
      expect plain.answer_of(reply) == plain.read_payload(payloads[number][motor])
      if reply is :speed(speed) { written_rpm[number].push(speed.rpm(7)) }
    }

    for speed in turn.steered {
      expect written_rpm[number - speed.age_us / turn_us].has(speed.rpm)
    }
  }
}

// Two lists of payloads take turns, and each is written a sample less far every time.
test "any reply that's only written up to some point is what was sent, or a fault" {
  set_time_limit(120s)
  (start, drift) = each((70.0, 1.0), (70.3, 0.95), (70.6, 1.0 / 0.95))
  reader = Reader(lines.first_pins(32), timer, bit_hz, extended_telemetry: :off)
  for first in 0..1 << 11 by 32 {
    payloads = [first, 4064 - first].map(least => List.filled_by(32, pin => least + pin))
    wholes = payloads.map(sent => capture_of(reader, sent, start, drift))
    captures = List.filled_by(140, number => copy wholes[number % 2][..140 - number / 2])
    for number, turn in flight(reader, captures) {
      for motor, reply in reader.read(turn.samples) {
        if reply is :fault(_) and number >= 2 { continue }
        expect plain.answer_of(reply) == plain.read_payload(payloads[number % 2][motor], :off)
      }
    }
  }
}
