import motor_pulses { Health, Pins, Timer, TrustedSpeed }
import ./plain

const readme: Str = embed "../README.md"
const source: Str = embed "control_loop.stet"

const timer = Timer { clock_hz: 168_000_000, max_divider: 65_536 }
const bit_hz = 750_000
const bit_length = 224.0 / 74.0  // In samples.
const turn_us = 250

// The samples that the loop was given in one turn, and what it then did.
data Turn { samples: List<u32>, steered: List<TrustedSpeed> = [], fail_safe_count: Int = 0 }

// Each turn writes its capture over the start of the loop's samples, and leaves the rest alone.
type FakeDrone { captures: List<List<u32>>, turns: List<Turn> = [] }

FakeDrone is Drone {
  fn wait_for_samples(edit self, edit samples: [u32]) -> Int {
    capture = @captures.get(@turns.size) else return 0  // A clock that goes back ends the flight.
    for t, sample in capture { samples[t] = sample }
    @turns.push(Turn { samples: copy samples })
    turn_us * (@turns.size - 1)
  }

  fn steer(edit self, _motor: Size, rpm: Int, age_us: Int) {
    @turns[@turns.size - 1].steered.push(TrustedSpeed { rpm, age_us })
  }

  fn fail_safe(edit self, _motor: Size) { @turns[@turns.size - 1].fail_safe_count += 1 }
}

fn flight(reader: Reader, captures: [List<u32>]) -> List<Turn> {
  var drone = FakeDrone { captures: copy captures }
  with Drone = edit drone { expect fly(reader) fails :time_not_later }
  drone.turns
}

// Returns a whole turn's samples, in which the motor on pin n sends payloads[n].
fn capture_of(payloads: [Int], start: F64, drift: F64 = 1.0) -> List<u32> {
  var samples = List.filled(150, u32(0))
  for pin, payload in payloads {
    levels = plain.reply_levels(plain.reply_word(payload))
    plain.put_line(edit samples, pin, plain.sample(levels, start, bit_length * drift, samples.size))
  }

  samples
}

test "this is README.md's loop" {
  (_, after) = source.cut_text("\nfn fly(")
  expect after is some(rest) and readme.contains("\nfn fly({rest}```")
}

test "a motor is lost if its samples stop being written" {
  reader = Reader(Pins([0]), timer, bit_hz)
  sent = capture_of([plain.payload_for(2000)], 70.0)
  turns = flight(reader, List.filled(3, sent) + List.filled(21, List<u32>()))
  expect reader.read(turns[750 / turn_us].samples) == [:fault(:silent)]
  for now_us in 500..=5500 by turn_us {
    expect turns[now_us / turn_us].steered == [TrustedSpeed { rpm: 4286, age_us: now_us - 500 }]
    expect turns[now_us / turn_us].fail_safe_count == 0
  }

  // It fails safe once for being lost, and once for its faults.
  expect turns[5750 / turn_us].steered.is_empty() and turns[5750 / turn_us].fail_safe_count == 2

  // The loop's tracker is out of reach, so this one is given the same turns.
  var tracker = Tracker([
    MotorSettings {
      pole_pairs: 7,
      jitter_rpm: 100,
      rate_rpm_per_ms: 200,
      hold_us: 5000,
      confirming_count: 3,
    },
  ])
  for number, turn in turns { tracker.update(reader.read(turn.samples), number * turn_us) }
  expect tracker.motors[0].speed() == :lost
  expect tracker.motors[0].health() == Health { faults: 21, doubted: 2, updates: 24 }
}
