# motor_pulses
Drives up to 32 motors from one output port. It turns the motors' commands into one list of port
words, to be written one for each tick of a timer, and turns sampled port words back into checked
speeds. A tracker follows those from turn to turn, and says which to trust. The list can also be for a
set-and-clear register. The package touches no hardware: your timer and DMA move the words.

It needs a 64-bit processor, and hasn't been run or timed on ARM.

Add it to a Stet program with `stet add PATH/TO/THIS/FOLDER farm/motor_pulses`.

```stet
import farm/motor_pulses { Builder, Pins, Reader, Timer }
import farm/motor_pulses/dshot

fn main() {
  pins = Pins([0, 1, 2, 3, 8, 9, 12, 13])  // Motor 4 is on pin 8.
  timer = Timer { clock_hz: 168_000_000, max_divider: 65_536 }
  rate = dshot.Rate.dshot600
  builder = Builder(pins, timer, dshot.pulse_code(rate, :bidirectional))

  // If your motors have extended telemetry off, add `extended_telemetry: :off`.
  // This reader can bear edges that are 190 ns uneven. If yours may be worse, add `unevenness_ns`.
  reader = Reader(pins, timer, rate.reply_bit_hz)

  // Pin 5 has no motor, and stays high.
  frames = List.filled(8, dshot.frame(:throttle(500), :bidirectional))
  words = builder.build(frames, levels: 1 << 5)
  Console.print("write {words.size} words, with the timer's divider at {builder.timing.divider}")

  // Then sample the port, with the divider at reader.divider. These lines are all idle.
  samples = List.filled(150, u32(0xffff))
  for motor, reply in reader.read(samples) {
    match reply {
      :speed(speed) => Console.print("motor {motor}: {speed.rpm(pole_pairs: 7)} rpm")
      :sensor(sensor) => Console.print("motor {motor}: {sensor.kind.name} {sensor.value}")
      :fault(fault) => Console.print("motor {motor}: {fault}")
    }
  }
}
```

demo/main.stet goes further: it draws each pin's waveform, and reads good and bad replies. Build it
with `stet build demo/main.stet -o tmp/demo`, and run `tmp/demo`.

## Using it
| Call | What it does |
|-|-|
| `Pins(numbers)` | Assigns motors to pins 0 to 31. Pin n is the bit `1 << n` of a `u32` word. |
| `Builder(pins, timer, code)` | Chooses the divider and ticks per bit, or fails if no timing is within tolerance. |
| `builder.build(frames, levels)` | Returns the words for one frame to each motor. Other pins keep their `levels`. |
| `builder.build_set_clear(frames)` | Returns the same list as words for a set-and-clear register, which leave other pins alone. |
| `Reader(pins, timer, bit_hz, extended_telemetry, unevenness_ns)` | Chooses the largest divider at which a sample's time plus the unevenness is at most a third of a bit, or fails with `too_slow`. Extended telemetry is `:on` and the unevenness is 0, unless you say otherwise. |
| `reader.read(samples)` | Returns a speed, a sensor's reading or a fault for each motor. |
| `build_into`, `build_set_clear_into`, `read_into` | The same, in your own buffer and with no allocation. |

**The timer** ticks at `clock_hz / divider`, for a divider from `min_divider` to `max_divider`. Both
are 1 unless you set them. If your timer's register counts from 0, write `divider - 1` to it.

**The pulse code** can be `dshot.pulse_code`'s, or your own, with frames of 1 to 32 bits and lengths
of up to a second:

```stet
code = PulseCode {
  bit_ns: 1250, zero_ns: 400, one_ns: 800,
  bit_tolerance_ns: 50, pulse_tolerance_ns: 150,
  frame_bits: 24, gap_ns: 50_000, idle: :low,
}
```

At each divider, the builder rounds the lengths to their nearest ticks. Of the dividers at which those
are within tolerance, it takes the one with the fewest ticks per bit. So a looser tolerance shortens
the list only if it allows a larger divider.

DShot publishes no tolerances, and `dshot.pulse_code` allows 6% of a bit for a pulse and 2% for the
bit. Like its lengths, those are rounded to whole nanoseconds. To change one, write
`PulseCode { ..code, pulse_tolerance_ns: 150 }`. Its gap is 2 µs or a bit, whichever is longer, so
frames stay apart when lists are written back to back. On a bidirectional link, wait for the replies,
since the gap leaves no time for them. A code of your own keeps the gap that you give it.

**A DShot code keeps its link,** as `dshot_link`, even if you change its lengths, tolerances or gap. Its
builder fails with `wrong_checksum` for a frame whose checksum is wrong for that link, since the motor
would ignore it. So give `dshot.frame` the same link as `dshot.pulse_code`. A code of your own checks no
checksum.

A build is refused for the first of these that applies, and the last two name the first such motor:
`wrong_frame_count`, `wrong_word_count`, `frame_too_wide` and `wrong_checksum`.

**A frame** asks for telemetry only when you say so, with `asks_for_telemetry: true` in `dshot.frame`.
**Some motors may ignore a special command that doesn't ask.** That's untried, so check it on yours.

**Replies** are those of bidirectional DShot. The samples have to begin while the lines are idle, and
go on until the last reply is over. A motor's clock may be off by 5%. The protocol's checksum has
only four bits, so damage to two or more symbols can pass it. **One wrong sample can do that,** and
give a wrong speed: if it changes how many bits a run rounds to, all the later bits move along. So
can a spike of half a bit or more. So don't steer by single replies, but by a tracker.

The default is three samples a bit. On a noisy line, take six, by giving the reader a timer whose
`max_divider` is at most `clock_hz / (6 * bit_hz)`. If the edges are even, one wrong sample then gives
the right speed or a fault, but two can still give a wrong speed. It takes twice the samples, and the
slower way of reading.

**Uneven edges.** Give the reader the most by which a line's rising edges are all late, or its falling
ones, as in `unevenness_ns: 300`. That's in whole nanoseconds, from 0 to a second. **More unevenness than
you've allowed for can give wrong speeds,** with no noise, and often enough for a tracker to trust them.

The first example's reader allows for none, but its divider happens to leave room for 190 ns (194 at
most). That isn't so on every clock, so say what your lines need. These are for its 168 MHz timer:

| Rate | `unevenness_ns` | Divider | Samples a bit |
|-|-:|-:|-:|
| DShot600 | 0 to 3 | 74 | 3.03 |
| DShot600 | 300 | 24 | 9.33 |
| DShot600 | 438 | 1 | 224 |
| DShot600 | 439 or more | refused | |
| DShot300 | 440 | 75 | 5.97 |

A smaller divider needs more samples, and usually the slower way of reading. The examples' 150 samples
last 66 µs, which takes 463 at a divider of 24. If your reader is refused, try a slower rate, and sample
for longer to cover its replies.

**Extended telemetry** has a motor mix sensors' readings in with its speeds. A reply doesn't say which
it is, so tell the reader how its motors are set:

| Your motors | Choose | A mantissa under 256, with an exponent above 0, is |
|-|-|-|
| You've turned extended telemetry on. | `:on`, the default | a sensor's reading. |
| You haven't, or they don't have it. | `extended_telemetry: :off` | a period of `mantissa << exponent` µs, like any other. |

The wrong choice gives wrong answers, and no fault. Mantissa 250 with exponent 2 is a voltage of 250
with `:on`, and 8,571 rpm at 7 pole pairs with `:off`. The setting is for all of a reader's motors, so
if they differ, make two readers and give both the same samples.

## Words for a set-and-clear register
`build`'s words write the whole port. So if you switch a valve on that port while a list is being sent,
the next word switches it back. In a word for a set-and-clear register, bit n sets pin n high, bit
n + 16 clears it to low, and a pin with neither bit stays as it is.

| Choose | When | Have your DMA write to |
|-|-|-|
| `build_set_clear` | Another pin on the port may change between building a list and sending its last word. Your motors have to be on pins 0 to 15. | the set-and-clear register |
| `build` | The other pins hold still, your controller has no such register, or a motor is on pins 16 to 31. | the port's output register |

```stet
import farm/motor_pulses { Builder, Pins, Timer }
import farm/motor_pulses/dshot

fn main() {
  timer = Timer { clock_hz: 168_000_000, max_divider: 65_536 }
  builder = Builder(Pins([0, 1, 2, 3, 8, 9, 12, 13]), timer, dshot.pulse_code(:dshot600, :one_way))
  frames = List.filled(8, dshot.frame(:throttle(500), :one_way))

  // There are no levels to give. No word touches the valve on pin 5.
  var words = builder.build_set_clear(frames)
  Console.print("{words[0].hex(8)} {words[2].hex(8)}")  // 0000330f 330f0000

  // On later turns, fill the same buffer again, once its list has been sent.
  builder.build_set_clear_into(frames, edit words)
}
```

The list has the same timing and `word_count()` as `build`'s, and one builder can give either, turn by
turn. Each word sets every motor's pin that's high at that tick and clears every one that's low, even if
it hasn't changed, and in the gap too.

Switch the valve through that register as well. Reading the port and writing it back could undo an edge
that a motor's pin made in between.

What `build` or `build_into` refuses is refused here with the same `BuildError`. Otherwise, if a motor is
above pin 15, the call fails with `PinTooHigh`, which has the first such `motor` and its `pin`. If your
controller has a second register for pins 16 to 31, make a second builder that numbers them from 0.

## Following each motor
Update a tracker each turn, with the reader's replies and the time in whole microseconds from 0, on a
clock that never wraps. `wait_for_samples`, `steer` and `fail_safe` stand for your own code.

```stet
import farm/motor_pulses { MotorSettings, Reader, Reply, Tracker }

fn fly(reader: Reader) {
  settings = MotorSettings {
    pole_pairs: 7,
    jitter_rpm: 100,
    rate_rpm_per_ms: 200,
    hold_us: 5000,
    confirming_count: 3,
  }

  // Each motor has its own settings, in the reader's order.
  motor_count = reader.pins.motor_count()
  var tracker = Tracker(List.filled(motor_count, settings))
  var replies = List.filled(motor_count, Reply.fault(:silent))
  idle = u32.max_value()
  var samples = List.filled(150, idle)
  loop {
    now_us = wait_for_samples(edit samples)
    reader.read_into(samples, edit replies)
    samples.fill(idle)  // Otherwise, if sampling stopped, these replies would count again.
    tracker.update(replies, now_us)  // If your clock hasn't moved on, this fails, and so does fly.
    for number, motor in tracker.motors {
      match motor.speed() {
        :trusted(speed) => steer(number, speed.rpm, speed.age_us)  // A stalled motor is at 0 rpm.
        :unknown => {}                                             // Don't take off yet.
        :lost => fail_safe(number)
      }

      if motor.health().faults > 20 { fail_safe(number) }
      if motor.temperature_c() is some(heat) and heat.value > 100 { fail_safe(number) }
    }
  }
}
```

**Set the samples to idle once you've read them,** before the next turn's sampling starts. A reader
can't tell old samples from new ones. If sampling stopped, the last reply would count as new on every
turn, and if it stopped partway, two turns' replies could join into a speed that neither had. With idle
samples, a reply that's missing is `silent`, and one that's partly written is its own speed or a fault.

**Wait until a turn's samples are all written** before you read them or set them to idle, or you'll lose
replies, and leave their ends for the next turn. If sampling has stopped, `wait_for_samples` should
still return on time, so that the motors are lost.

**Only ask for the kinds of reading that your motors send.** Noise can forge a reading, and forged ones
within a motor's `reading_limit_us` can still mislead. If your motors send no temperatures, take that
line out of the loop. With the default limit, eight simulated motors that idled for ten minutes, with a
spike in one reply of fifty, were still given over 100 °C about 1% of the time.

| Call | What it does |
|-|-|
| `tracker.update(replies, now_us)` | Takes one turn. It fails with `wrong_reply_count` unless there's one reply for each motor, or else with `time_not_later` unless the time is later than the last accepted update's. |
| `motor.speed()` | Returns `:unknown` until a speed is trusted. Then it's `:trusted`, with the `rpm` and its `age_us`, while that age is at most the hold, and `:lost` once it's older. |
| `motor.health()` | Returns how many of the last 100 `updates` brought `faults`, and how many `doubted` speeds. There are fewer at first. A doubted speed stays counted even if its jump is confirmed, and a sensor's reading is neither. |
| `motor.temperature_c()`, `voltage_mv()`, `current_a()` | Returns the median `value` of the last three readings of that kind, with the oldest one's `age_us`. It's none until there are three, and while that age is over the motor's `reading_limit_us`. A raw unit is 1 °C, 250 mV or 1 A. Other kinds aren't kept. |

Answers are as of the latest accepted update, so keep updating when no motor replies, or nothing ages.

**Two speeds agree** if they came at most the hold apart, and their whole rpm differ by at most the
jitter plus the rate times the time between them. That allowance isn't rounded, and 0 rpm is a speed
like any other.
- A speed that agrees with the motor's trusted speed becomes its trusted speed.
- Any other is doubted. It joins the motor's run of doubted speeds if it agrees with the last of them,
  and otherwise starts the run afresh. But the one that brings the run to the confirming count is
  trusted, and isn't counted as doubted.
- Trusting a speed empties the run. Faults and sensors' readings leave it alone.

**Settings.** These suit 4,000 turns a second in a simulated flight. Check them against your motors.

| Setting | Range | Start with | How to choose it |
|-|-|-|-|
| `pole_pairs` | 1 or more | | It's half the number of magnets. |
| `jitter_rpm` | 0 to 1,000,000 | 100 | Cover the wobble of a steady motor, and the largest step between two periods at any speed that you use. With 7 pole pairs and up to 17,000 rpm, that's 65 rpm, at about 16,700. |
| `rate_rpm_per_ms` | 0 to 1,000,000 | 200 | Cover the fastest real change. A motor that keeps changing faster is doubted, and then lost. |
| `hold_us` | 1 to 10,000,000 | 5,000 | Take the oldest speed that you'd steer by, and allow several turns. If it's under one, no speeds ever agree. |
| `confirming_count` | 2 to 10 | 3 | Each one more makes a wrong jump rarer, and a real one a turn later. With 3, a sudden stall shows two turns after its first 0 rpm, if those bring speeds too. |
| `reading_limit_us` | 1 to 3,600,000,000 | 5,000,000, the default | Cover three of the gaps between your slowest sensor's readings, and more to allow for lost ones, or its answer comes and goes. A longer limit lets more forged readings add up. |

**A tracker can still be misled.**
- A wrong speed that agrees is trusted. With these settings it can be 150 rpm from the trusted one after
  a turn, and 1,100 after a whole hold.
- So are enough wrong speeds in a row that agree with each other.
- Two forged readings of three can give a wrong median. Readings can outlast a lost speed, so look at
  the age.

A tracker works with extended telemetry on or off. With it off, there are no sensors' readings.

## What's proved
These hold for every input, and for each way of building and reading. proved.stet states the main ones
from a caller's side.

**Building**
- Each motor's pin carries its own frame's waveform in every port word, and every other pin keeps the
  level that you gave it.
- Each set-and-clear word sets a motor's pin where that waveform is high, and clears it where it's low.
  It never does both to a pin, and does neither to a pin with no motor. So the motors' pins do just what
  they do with `build`'s list, tick for tick, whatever the port held before.
- A build is refused exactly for the wrong number of frames or words, a frame that's too wide, a
  checksum that's wrong for a DShot code's link or, in the set-and-clear form, a motor above pin 15.
  `build_into` and `build_set_clear_into` name the first of those reasons that applies, and the first
  motor that it applies to.
- A builder with a DShot code never sends a frame that fails its link's check, whatever lengths,
  tolerances and gap you've given that code.
- `Pins` accepts a list exactly when its pins are on the port and no two motors share one.
- `dshot.frame` holds the command's value and the request for telemetry, with the checksum for its
  link. It never encodes a throttle as a stop or a special command, or one of those as a throttle.
- With `dshot.pulse_code`, a line idles for longer than a whole bit between two lists that are written
  back to back, at any rate and on any timer that's accepted.

**Timing**
- `Timing.choose` and `Builder` only accept timing in which the short pulse, the long pulse and the
  bit are each within tolerance, the gap is long enough, and the divider is one of yours. A zero's
  pulse is never within tolerance of a one's, nor the reverse, and each is followed by a rest.
- They refuse a code exactly when its tolerances touch, overlap or allow a pulse of no length, or when
  your timer can't meet them at any of its dividers.
- The pulses and the bit are rounded to the nearest tick, and the gap is rounded up. Of the dividers
  that are then within tolerance, none has fewer ticks per bit than the one that's chosen.
- A `Reader` takes the largest of your dividers at which a sample's time plus the unevenness is at most
  a third of a bit, and is refused exactly when there's none.

**Reading**
- A motor's reply depends on its own pin alone. The quick and the slow ways of reading both give what
  src/line.stet works out a sample at a time.
- A clean reply gives the speed that its motor sent. Clean means that the line is idle from the first
  sample until the reply, the samples cover it, there's no spike, no edge is early or is later than the
  unevenness that you gave, and the motor's clock is steady and within 5% of the rate. With extended
  telemetry on, the motor also has to use the smallest exponent that it can, or the reply is a sensor's
  reading. With it off, any exponent will do, and a mantissa of 0 is the fault `zero_period`.
- For the first example's reader, that still holds with edges up to 194 ns late.
- A reader with extended telemetry off never gives a sensor's reading. Wherever one with it on gives a
  speed or a fault, it gives the same.
- A speed or a sensor's reading is only given if all 20 bits were read, and their symbols and checksum
  are right. A good reply that's read with just one symbol wrong is always a fault. But one wrong sample
  can change several symbols, so noise can still give a speed that the motor never sent.
- A speed's period is the one that its reply spells, and is never 0. `rpm` is the nearest whole number
  to what that period says, or 0 for the longest one.
- A sensor's value, and the number that stands for its kind, are the ones that its reply spells. Which
  number means temperature, voltage or current is only tested.
- Two speeds are equal exactly when their periods are.

**Tracking.** Ages, the hold and the limit for readings count up to the latest accepted update. While
updates stop or are refused, an old speed stays trusted, and an old reading stays.
- Any rpm that a tracker gives came from a checked reply that you gave it for that motor. Its age is
  exact, and is never more than the hold.
- A speed is trusted exactly when it agrees with the one trusted before it, or ends a run as long as the
  confirming count. So a lone speed that disagrees is never trusted, but a wrong one that agrees is.
- A motor is unknown, trusted or lost exactly as `motor.speed()` is described above.
- A stall shows once a motor's latest speeds are all 0 rpm, if there are as many within the hold as the
  confirming count. Faults and sensors' readings between them make no difference.
- The health counts, and each sensor's median, unit and age, are those of that motor's own updates.
- No sensor's answer rests on a reading that's older than its motor's limit. There's an answer exactly
  when three readings of that kind are within it.
- An update is refused exactly for its count or its time, with the count first, and then leaves the
  tracker as it was.
- Updating and asking allocate nothing, and always end.

**Every call**
- A refused `build_into`, `build_set_clear_into` or `read_into` leaves your buffer as it was. None of
  them allocates, and they always end.
- No call panics, short of running out of memory. A number has to be in its type's range, so check
  one from outside first, as with `dshot.Throttle.of(n)`.

## What's only tested
- **The machine code.** The proofs are about the source. The tests compare the package with the
  single-motor versions in tests/plain.stet, which share no code with it or with its claims.
  test/vectors.sh repeats that on optimized builds, with and without AVX-512.
- **More unevenness than you gave.** At exactly three samples a bit and with an exact motor clock, every
  reply is tested with its highs and lows a sample long or short. But a test shows the first example's
  reader giving 2,022 rpm for 1,388, with rising edges 440 ns late.
- **One wrong sample** gives no wrong speed in the replies that are tried at 6 to 12 samples a bit,
  with clocks up to 5% off. At three, that's only so if the motor's clock is exact, and a test shows a
  wrong speed at a little over three.
- **That the suggested settings keep wrong speeds out.** test/noisy_flight.sh flies eight motors for a
  minute, with a spike in one reply of fifty. Over 100 speeds that are more than 300 rpm off pass their
  check. The tracker always gives one that's within 300, except in the first 2 ms of the flight and of
  each stall. That flight and the tests also compare it with tests/plain_tracker.stet.
- **The control loop above.** tests/control_loop.tests runs it with samples that stop being written,
  and with every reply cut off at every sample.
- **That a tracker takes no longer as a flight goes on.** Its size is fixed, and its only loop is over
  the motors. bench/tracking.stet measures it.
- **The defaults:** extended telemetry is on, the unevenness is 0, readings last 5 seconds, and a code of
  your own has no link.
- **The choice between dividers** that give the same ticks per bit.
- **DShot's rates and lengths:** `bit_hz`, `reply_bit_hz` and the lengths in `dshot.pulse_code`, including
  the exact length of its gap.
- **Which error** a refusal names, unless it's from `Timing.choose`, `Reader`, `build_into`,
  `build_set_clear_into` or a tracker.

The claims and the tests both take the protocol as this package understands it. Nothing has been tried
on real motors, and nothing but the benchmarks checks that the quicker ways are taken.

## Speed
These times are for DShot600 on an AMD EPYC with AVX-512, writing 86 words and reading 150 samples.
A turn makes the frames, builds the words, reads the samples and turns each speed into rpm.

| Motors | A turn | With AVX2 alone | `build_into` | Plain | `read_into` | Plain |
|-:|-:|-:|-:|-:|-:|-:|
| 8 | 40 ns | 120 ns | 8 ns | 1.8 µs | 26 ns | 1.8 µs |
| 16 | 55 ns | 145 ns | 8 ns | 3.5 µs | 38 ns | 3.6 µs |
| 32 | 77 ns | 270 ns | 8 ns | 7.0 µs | 61 ns | 7.2 µs |

To measure yours, run `stet build bench/flight.stet -o tmp/flight`, and then `tmp/flight`, which times
twenty million turns. bench/main.stet times the two calls beside the plain versions, and
bench/unusual.stet times tiny and unusual inputs.

`build_set_clear_into` takes about 14 ns for 8 or 16 motors, since it makes the port words and then a
second pass over them. bench/main.stet times that too. Checking a DShot code's checksums adds 1 or 2 ns
to these times, in either form.

Other sizes give the same answers more slowly:
- Building is quickest for 4 or more motors, frames of up to 16 bits and lists of 16 to 160 words.
  Otherwise it takes two or three times as long.
- Reading is quickest for 96 or more samples, at 3 to 3.14 for each bit. That's the rate whenever you give
  no unevenness, and `reader.divider` is at least 21 and below your `max_divider`. Otherwise it takes
  about four times as long, or more if there are many more samples.

A tracker adds about 5 ns a turn for each motor, to update it and ask for its speed. bench/tracking.stet
times that at the start and the end of twenty million turns.

A `Builder` and a `Reader` each hold under 1 KB of tables, and the package has 10 KB of constant ones.

Choosing a timing tries each divider in turn, so give the range that your timer really has. A 16-bit
range takes under a millisecond, and the worst case of a 32-bit one takes 12 seconds.
