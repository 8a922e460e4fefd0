# motor_pulses
This Stet package lets a drone's controller drive up to 32 motors from one output port, and read their
speeds back. It touches no hardware: your timer and DMA move the words to and from the port. It needs a
64-bit processor. **Nothing has been tried on real motors,** or run on ARM.

It speaks DShot, a protocol for motor controllers that sends a one as a long pulse and a zero as a short
one. Each command is a *frame* of 16 bits. On a *bidirectional link* the motor then replies on the same
wire, and on a *one-way link* it doesn't. Each turn of your control loop has three steps:

1. A `Builder` turns one frame for each motor into a *list* of port words, in which pin n is the bit
   `1 << n`. You write one word at each tick of your timer.
2. You sample the port, and a `Reader` turns the samples into a checked reply for each motor.
3. A `Tracker` compares the replies with earlier ones, and says which speeds to trust.

The timer ticks at `clock_hz / divider`. A builder and a reader each choose their own *divider*, from
your `min_divider` to your `max_divider`, which are both 1 by default. If your timer's register counts
from 0, write `divider - 1` to it.

## A first program
Add the package to your project with `stet add PATH/TO/THIS/FOLDER farm/motor_pulses`. Then save this as
src/main.stet, and run `stet run src/main.stet`.

```stet
import farm/motor_pulses { Builder, Pins, Reader, Timer }
import farm/motor_pulses/dshot

fn main() {
  pins = Pins([0, 8])  // Motor 0 is on pin 0, and motor 1 is on pin 8.
  timer = Timer { clock_hz: 168_000_000, max_divider: 65_536 }
  rate = dshot.Rate.dshot600
  builder = Builder(pins, timer, dshot.pulse_code(rate, :bidirectional))

  // If your motors have extended telemetry off, add `extended_telemetry: :off`.
  // This reader can bear edges that are 190 ns uneven. If yours may be worse, add `unevenness_ns`.
  reader = Reader(pins, timer, rate.reply_bit_hz)

  // Send both motors a throttle of 500. Pin 5 has no motor, and stays high.
  frames = List.filled(2, dshot.frame(:throttle(500), :bidirectional))
  words = builder.build(frames, levels: 1 << 5)
  Console.print("write {words.size} words at divider {builder.timing.divider}")
  Console.print("then sample the port at divider {reader.divider}")

  // This stands in for real samples. Motor 0 replies, and motor 1 is unplugged, so it stays high.
  line = "---___------___---______------___------___---_________---______---------"
  samples = line.bytes.map(level => u32(1 << 8) | u32(Int(level == '-')))
  for motor, reply in reader.read(samples) {
    match reply {
      :speed(speed) => Console.print("motor {motor}: {speed.rpm(pole_pairs: 7)} rpm")
      :sensor(sensor) => Console.print("motor {motor}: {sensor.kind.name} {sensor.value}")
      :fault(fault) => Console.print("motor {motor}: {fault}")
    }
  }
}
```

It prints:

```
write 86 words at divider 56
then sample the port at divider 74
motor 0: 2402 rpm
motor 1: the motor didn't reply
```

`stet run demo/main.stet` also draws eight motors' waveforms. In a control loop, use `build_into`,
`build_set_clear_into` and `read_into`, which fill your own buffers. Don't refill a list until it's
sent.

## Building a list
A *pulse code* gives the pulses' lengths and tolerances, and the idle *gap* after a frame. The builder
rounds the lengths to whole ticks, and takes the divider with the fewest ticks per bit that's within
tolerance. It fails if there's none. So a looser tolerance shortens the list only if it allows a larger
divider.

**DShot's code** comes from `dshot.pulse_code`. DShot publishes no tolerances, so it allows 6% of a bit
for a pulse and 2% for the bit, rounded like its lengths to whole nanoseconds. To change one, write
`PulseCode { ..code, pulse_tolerance_ns: 150 }`.
- Its gap is 2 µs or a bit, whichever is longer. That keeps frames apart, but leaves no time for
  replies, so wait for those before you send again.
- Give `dshot.frame` the same link as the code. A motor would ignore a frame with the other link's
  checksum, so the builder refuses it.
- A frame asks for telemetry only with `asks_for_telemetry: true`. Some motors may ignore a special
  command that doesn't ask. That's untried, so check it on yours.

**A code of your own** can have frames of 1 to 32 bits, and lengths of up to a second. It checks no
checksum. It has no gap by default, so without `gap_ns`, lists that are written back to back run
together.

```stet
code = PulseCode {
  bit_ns: 1250, zero_ns: 400, one_ns: 800,
  bit_tolerance_ns: 50, pulse_tolerance_ns: 150,
  frame_bits: 24, gap_ns: 50_000, idle: :low,
}
```

**If another pin may change,** such as a valve's, between building a list and sending its last word,
then `build`'s words would switch it back. Use `builder.build_set_clear(frames)` instead, and write its
words to your controller's set-and-clear register, if it has one. There bit n sets pin n, bit n + 16
clears it, and a pin with neither stays as it is. Both forms have the same timing and `word_count()`,
and one builder can give either.
- Switch the valve through that register too. Reading the port and writing it back could undo an edge.
- The motors have to be on pins 0 to 15. If you have a second register for pins 16 to 31, make a second
  builder that numbers them from 0.

**A build is refused** for the first of these that applies: `wrong_frame_count`, `wrong_word_count`,
`frame_too_wide`, `wrong_checksum` and, in the set-and-clear form, `PinTooHigh`. The last three name the
first such motor.

## Reading replies
A reply is a speed, a sensor's reading or a fault. The samples have to begin while the lines are idle,
and go on until the last reply is over. A motor's clock may be off by 5%.

A reader takes any reply that passes the protocol's check, and **three things can give a wrong speed
that passes it.**

**1. Noise.** A reply has four symbols and a checksum of only four bits, so damage to two symbols can
pass. One wrong sample can do that, by moving all the later bits along, and so can a spike of half a bit
or more. So steer by a tracker, and not by single replies.

The default is three samples a bit. For six, give the reader a timer whose `max_divider` is at most
`clock_hz / (6 * bit_hz)`. If the edges are even, one wrong sample then gives the right speed or a
fault, though two can still give a wrong one. But six takes the slower way of reading, and loses more
replies to short spikes: a spike of 100 ns spoiled 35% of simulated replies, against 14% at three.

**2. Uneven edges.** Give the reader the most by which a line's rising edges are all late, or its
falling ones, as in `unevenness_ns: 300`. That's in whole nanoseconds, from 0, the default, to a second.
More than you've allowed for can give wrong speeds with no noise, and often enough for a tracker to
trust them.

The reader takes the largest divider at which a sample's time plus the unevenness is at most a third of
a bit. If there's none, it fails with `too_slow`, so try a slower rate, and sample for longer. The first
example's divider happens to leave room for 194 ns, but that isn't so on every clock. These are for its
timer:

| Rate | `unevenness_ns` | Divider | Samples a bit |
|-|-:|-:|-:|
| DShot600 | 0 to 3 | 74 | 3.03 |
| DShot600 | 300 | 24 | 9.33 |
| DShot600 | 438 | 1 | 224 |
| DShot600 | 439 or more | refused | |
| DShot300 | 440 | 75 | 5.97 |

A smaller divider needs more samples, and usually the slower way of reading. The 150 samples in the loop
below last 66 µs, which takes 463 at a divider of 24.

**3. The wrong setting for extended telemetry,** which has a motor mix sensors' readings in with its
speeds. A reply holds a period of `mantissa << exponent` µs. But with `extended_telemetry: :on`, the
default, a mantissa under 256 with an exponent above 0 is a sensor's reading. So mantissa 250 with
exponent 2 is a voltage with `:on`, and 8,571 rpm at 7 pole pairs with `:off`, and the wrong choice
gives no fault. Choose `:off` unless you've turned it on in your motors. If they differ, make two
readers, and give both the same samples.

## The control loop
Update a tracker each turn, with the reader's replies and the time in whole microseconds from 0, on a
clock that never wraps. `wait_for_samples`, `steer` and `fail_safe` stand for your own code.

```stet
import farm/motor_pulses { MotorSettings, Reader, Reply, Tracker }

fn fly(reader: Reader) {
  settings = MotorSettings {
    pole_pairs: 7,
    jitter_rpm: 100,
    rate_rpm_per_ms: 200,
    hold_us: 5000,
    confirming_count: 3,
  }

  // Each motor has its own settings, in the reader's order.
  motor_count = reader.pins.motor_count()
  var tracker = Tracker(List.filled(motor_count, settings))
  var replies = List.filled(motor_count, Reply.fault(:silent))
  idle = u32.max_value()
  var samples = List.filled(150, idle)
  loop {
    now_us = wait_for_samples(edit samples)
    reader.read_into(samples, edit replies)
    samples.fill(idle)  // Otherwise, if sampling stopped, these replies would count again.
    tracker.update(replies, now_us)  // If your clock hasn't moved on, this fails, and so does fly.
    for number, motor in tracker.motors {
      match motor.speed() {
        :trusted(speed) => steer(number, speed.rpm, speed.age_us)  // A stalled motor is at 0 rpm.
        :unknown => {}                                             // Don't take off yet.
        :lost => fail_safe(number)
      }

      if motor.health().faults > 20 { fail_safe(number) }
      if motor.temperature_c() is some(heat) and heat.value > 100 { fail_safe(number) }
    }
  }
}
```

- **Set the samples to idle once you've read them,** before the next sampling starts. A reader can't
  tell old samples from new, so otherwise an old reply could count on every turn, or join with part of a
  new one into a speed that neither had.
- **Wait until a turn's samples are all written** before you read or reset them, or you'll lose replies,
  and leave their ends for the next turn.
- **Keep updating when no motor replies,** even if sampling has stopped, so `wait_for_samples` should
  always return on time. Answers are as of the latest accepted update, so while updates stop or are
  refused, nothing ages, and an old speed stays trusted.
- **Only ask for the readings that your motors send.** Noise can forge one, and two forged readings of
  three can give a wrong median. With the default limit and a spike in one reply of fifty, eight
  simulated motors that idled for ten minutes were given over 100 °C about 1% of the time. If yours send
  no temperatures, take that line out.
- **Look at a reading's age,** since it can outlast a lost speed.
- **A tracker can still be misled,** by enough wrong speeds in a row that agree with each other, or by
  one that agrees with the trusted speed. With these settings, that one can be 150 rpm from it after a
  turn, and 1,100 after a whole hold.

| Call | What it does |
|-|-|
| `tracker.update(replies, now_us)` | Fails with `wrong_reply_count` unless there's one reply for each motor, or else with `time_not_later` unless the time is later than the last accepted update's. |
| `motor.speed()` | Returns `:unknown` until a speed is trusted. Then it's `:trusted`, with the `rpm` and its `age_us`, while that age is at most the hold, and `:lost` once it's older. |
| `motor.health()` | Counts the `faults` and `doubted` speeds in the last 100 `updates`, or fewer at first. A doubted speed stays counted even if its jump is confirmed. A sensor's reading is neither. |
| `motor.temperature_c()`, `voltage_mv()`, `current_a()` | Returns the median `value` of the last three readings of that kind, with the oldest one's `age_us`, or none unless there are three within the limit. A raw unit is 1 °C, 250 mV or 1 A. Other kinds aren't kept, and with extended telemetry off there are none. |

Two speeds *agree* if they came at most the hold apart, and their whole rpm differ by at most the jitter
plus the rate times the time between them. That allowance isn't rounded, and 0 rpm is a speed like any
other. A speed that agrees with the trusted one takes its place. Any other is *doubted*, and joins the
motor's run of doubted speeds if it agrees with the last of them, or else starts the run afresh. But one
that brings the run to the confirming count is trusted instead. Trusting a speed empties the run, and
faults and readings leave it alone.

The loop's settings suit 4,000 turns a second in a simulated flight. Check them against your motors.

| Setting | Range | How to choose it |
|-|-|-|
| `pole_pairs` | 1 or more | It's half the number of magnets. |
| `jitter_rpm` | 0 to 1,000,000 | Cover a steady motor's wobble, and the largest step between two periods at any speed that you use. With 7 pole pairs and up to 17,000 rpm, that's 65 rpm. |
| `rate_rpm_per_ms` | 0 to 1,000,000 | Cover the fastest real change. A motor that keeps changing faster is doubted, and then lost. |
| `hold_us` | 1 to 10,000,000 | Take the oldest speed that you'd steer by, and allow several turns. If it's under one, no speeds ever agree. |
| `confirming_count` | 2 to 10 | Each one more makes a wrong jump rarer, and a real one a turn later. With 3, a stall shows at its third speed of 0 rpm. |
| `reading_limit_us` | 1 to 3,600,000,000 | The default is 5 seconds. Cover three gaps between your slowest sensor's readings, and more for lost ones, or its answer comes and goes. A longer limit lets more forged readings add up. |

## What's proved
The compiler proves these for every input. The files in proved/ state the main ones from a caller's
side.

**Building**
- Each motor's pin carries its own frame's waveform in every port word, and every other pin keeps the
  level that you gave it. Set-and-clear words give the same waveforms whatever the port held, never both
  set and clear a pin, and touch no other pin.
- A build is refused exactly for the reasons above, and the `_into` forms name the first reason and
  motor. A DShot code checks its link's checksum whatever lengths, tolerances and gap you give it.
- `Pins` accepts a list exactly when its pins are 0 to 31 and no two motors share one.
- `dshot.frame` holds the command's value, the request for telemetry and its link's checksum. It never
  confuses a throttle with a stop or a special command.
- With `dshot.pulse_code`, a line idles for longer than a whole bit between two lists.

**Timing**
- In any timing that's accepted, both pulses and the bit are within tolerance, the gap is long enough,
  and the divider is one of yours. Neither pulse is within tolerance of the other, and each has a rest
  after it.
- A code is refused exactly when its tolerances touch, overlap or allow a pulse of no length, or when
  none of your dividers can meet them.
- Lengths are rounded to the nearest tick, and the gap is rounded up. Builders and readers choose their
  dividers as described above.

**Reading**
- A motor's reply depends on its own pin alone, and the quick and slow ways of reading agree.
- A clean reply gives the speed that its motor sent. Clean means that the line is idle until the reply,
  the samples cover it, there's no spike, the motor's clock is steady and within 5%, and no edge is
  early or later than the unevenness that you gave, or than 194 ns for the first example's reader. With
  extended telemetry on, the motor has to use the smallest exponent that it can.
- With extended telemetry off, there's never a sensor's reading, and wherever a reader with it on gives
  a speed or a fault, one with it off gives the same.
- A speed or a reading is only given if all 20 bits were read, and their symbols and checksum are right.
  A good reply that's read with just one symbol wrong is always a fault.
- A speed's period, or a reading's value and kind number, is what its reply spells. A period of 0 is the
  fault `zero_period`. `rpm` is the nearest whole number, or 0 for the longest period. Speeds are equal
  exactly when their periods are.

**Tracking**
- Any rpm that a tracker gives came from a checked reply that you gave it for that motor. Its age is
  exact, and is never more than the hold.
- Speeds are trusted, and the calls in the table answer, exactly as described above. So a lone speed
  that disagrees is never trusted, and no answer rests on a reading that's older than its limit.
- A stall shows once a motor's latest speeds are all 0 rpm, if there are as many within the hold as the
  confirming count.

**Every call**
- A refused call leaves your buffer or your tracker as it was.
- The `_into` calls, a tracker's updates and its answers allocate nothing, and always end.
- No call panics, short of running out of memory. A number has to be in its type's range, so check one
  from outside first, as with `dshot.Throttle.of(n)`.

## What's only tested
The claims and the tests both take the protocol as this package understands it.
- **The machine code.** The tests compare the package with tests/plain.stet, which handles one motor at
  a time and shares no code with it. test/vectors.sh repeats that optimized, with and without AVX-512.
- **More unevenness than you gave.** At exactly three samples a bit and an exact motor clock, every
  reply is read with its highs and lows a sample long or short. But edges 440 ns late have the first
  example's reader give 2,022 rpm for 1,388.
- **One wrong sample** gives no wrong speed in the replies that are tried at 6 to 12 samples a bit, with
  clocks up to 5% off, or at exactly three with an exact clock. At a little over three, a test shows
  one.
- **The loop's settings.** test/noisy_flight.sh flies eight motors for a minute, with a spike in one
  reply of fifty. Over 100 speeds that are more than 300 rpm off pass their check. The tracker stays
  within 300, except in the first 2 ms of the flight and of each stall, and agrees with
  tests/plain_tracker.stet.
- **This page's two programs.** The loop is run with samples that stop, and with every reply cut off at
  every sample, which gives its own speed or a fault.
- **These details:** the defaults, the choice between dividers with the same ticks per bit, DShot's
  rates, lengths and exact gap, and which kind number means which sensor.
- **Which error** a refusal names, unless it's from `Timing.choose`, `Reader`, `build_into`,
  `build_set_clear_into` or a tracker.
- **Speed.** Tests check that a usual builder and reader are set up for their quicker ways. Only the
  benchmarks check that those are taken, and that a tracker doesn't slow down in a long flight.

## Speed
These times are for bidirectional DShot600, writing 86 words and reading 150 samples. They're the best
of about twenty runs on a shared Intel Xeon with AVX-512, where other runs took up to twice as long. A
turn makes the frames, builds the words, reads the samples and turns each speed into rpm.

| Motors | A turn | With AVX2 alone | `build_into` | Plain | `read_into` | Plain |
|-:|-:|-:|-:|-:|-:|-:|
| 8 | 52 ns | 190 ns | 11 ns | 1.9 µs | 28 ns | 2.2 µs |
| 16 | 70 ns | 205 ns | 10 ns | 3.6 µs | 40 ns | 4.3 µs |
| 32 | 133 ns | 370 ns | 11 ns | 7.1 µs | 71 ns | 8.3 µs |

`build_set_clear_into` takes about 19 ns, and a tracker adds about 5 ns a turn for each motor. To time
yours, run `stet build bench/flight.stet -o tmp/flight`, and then `tmp/flight`. The other programs in
bench/ time single calls, the tracker and unusual inputs.

- Building is quickest for 4 or more motors, frames of up to 16 bits and lists of 16 to 160 words.
  Otherwise it takes two to five times as long.
- Reading is quickest for 96 or more samples, at 3 to 3.14 for each bit. That's the rate whenever you
  give no unevenness, and `reader.divider` is at least 21 and below your `max_divider`. Otherwise it
  takes about six times as long, or more with many more samples.
- Choosing a timing tries each divider, so give the range that your timer really has. A 16-bit range
  takes under a millisecond, but a 32-bit one can take 13 seconds.
- A builder and a reader each hold under 1 KB of tables, and the package has 10 KB of constant ones.
