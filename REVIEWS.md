# Reviews

## 2027-01-09, at aab23a2
**I found no bug in the package.** One piece of README.md's advice was wrong, and some gaps that it
names could hurt a user. Those are below.

### What I tried
I added the package to a separate program, built that with and without AVX-512, and compared its answers
with a model in Python. They never differed.
- **Building:** 20,000 random timers, codes and pins, in both forms, with 0 to 32 motors, wrong sizes,
  wide frames, pins above 15, and buffers inside larger ones. Also all 8,192 DShot frames.
- **Reading:** 60,000 lists of 0 to 700 samples, made from known replies at all four rates. Some lines
  were late, doubled, cut short, spiked or 5% off.
- **Tracking:** 180,000 updates, with extreme settings, repeated and earlier times, times near 2^63,
  and gaps on either side of the hold.

These were also right, in the default build:
- Each single wrong sample in each of 2,048 speeds gave no wrong speed, at exactly 3 samples a bit and
  at 6 with clocks 5% off. Nor did a reply that stops partway or is at twice or half the rate, or a
  command that's still in the samples.
- 196 million words, 50 million samples and a million tracked motors each took under a second. The
  slowest search of a 32-bit range of dividers took 9 seconds.
- README.md's three programs and the demo run, and bench/flight.stet and bench/main.stet are near its times.

### Wrong advice in README.md
It said that `jitter_rpm` should cover the step between two periods at your top speed, and gave 34 for
17,000 rpm with 7 pole pairs. But the step is larger just below that: 512 and 514 µs are 16,741 and
16,676 rpm, so the answer is 65. With a jitter of 34 and a rate of 50, a steady motor that sent those
two in turn, 250 µs apart, stayed `:unknown`. The suggested 100 is enough. The next commit corrects it.

### Known gaps, for the owner to decide
The package does as README.md says in each. The worst are first. These are for DShot600, a 168 MHz
timer, 7 pole pairs and the suggested tracker settings.
1. **Slow edges can fool a tracker, with no noise at all.** At the default 3.03 samples a bit, with each
   rising edge one sample (440 ns) late, 55 of 16,384 replies gave a wrong speed, and 28% weren't read.
   The same wrong speed recurs, so a steady 1,388 rpm was trusted as 2,022. The tracker was over 300 rpm
   off in 16 turns of 4,000. At six samples a bit, every such reply was right, but with a clock 5% fast
   and edges 300 ns late, both rates gave wrong speeds. Should six be the default?
2. **The wrong telemetry setting gives wrong answers and no fault.** With `:off`, a temperature of 45 °C
   reads as 95,238 rpm. With the default `:on`, a motor that sends 250 << 2 µs gives a voltage and no
   speed. Should the setting have no default?
3. **A clock that wraps freezes a tracker.** After updates up to 2^32 - 250 µs, each one from 0 on was
   refused, and a stalled motor stayed at "4,286 rpm, 0 µs old". A caller that ignores the refusal would
   steer by that. One time far in the future likewise has every later update refused.
4. **A line can give a speed that no motor sent.** One wrong sample did so in 32 of 163,840 tries at the
   default rate, such as 298 rpm for 26,293. Two motors' replies on one shorted line did in 1% of tries.
   A 239 kHz square wave, low for 45% of the time, read as 632 rpm in 17%.
5. **One wrong speed is trusted if it agrees.** After 4,286 rpm and then 5 ms with no speed, a single
   5,357 was trusted, and the next two true speeds were doubted.
6. **Sensors' readings never expire.** Temperatures of 200, 240 and 20, each 100 seconds apart, still gave
   200 °C over 13 minutes later. README.md's control loop doesn't look at the age, so it would fail safe.
7. **A special command doesn't ask for telemetry unless you say so,** and some motors may ignore it.
   That needs a real motor to try.
8. **A code of your own has no gap by default,** so lists that are written back to back run together.

## 2027-01-09, a second review, at c087588
**I found no bug either.** I looked where the review above didn't, and found five more gaps.

### What I tried
- **Other builds.** One caller read 221,479 clean replies with known answers, among damaged ones, and
  also tracked them and built both forms, on random pins and clocks. Its answers were right, and the
  same in a release, in the plain, `--dev`, `--min` and `--no-avx512` builds, in Wasm and in JavaScript.
  It compiles for 64-bit ARM and RISC-V, but I couldn't run those.
- **The ends of buffers.** From C, with and without AVX-512, 211,728 reads and 460,800 builds had their
  buffers against unreadable memory, at one end or the other. None went outside. Four threads that
  shared a builder each got their own frames' bits.
- **Getting around the checks.** The compiler refuses a caller that makes its own `Speed` or `Pins`,
  changes a builder's timing or a reader's pins, reorders a tracker's motors, or passes frames that lie in
  the buffer to be filled. A throttle, special code, confirming count or time that's just out of range
  stops the caller, and never wraps. A saved copy of a tracker doesn't change with the original.
- **Bad captures,** at three and six samples a bit. No speed was misread when the samples began or
  ended partway through its reply. Nor were any of a million whose line stuck low. Bits that were
  10% short or long were all read correctly.
- **Real clocks.** Each of 29 from 24 to 600 MHz can send all four DShot rates.

### More known gaps, for the owner to decide
None breaks a rule in README.md or NOTES.md. The worst are first, and the settings are as above.
1. **README.md's control loop can fail safe for a temperature that no motor sent.** It asks for the
   temperature, and a reader has extended telemetry on by default. I flew eight motors that send only
   speeds, with a spike of one to three samples in one reply of fifty. In three of eight ten-minute
   flights, forged readings added up to 129 °C, after 134, 169 and 288 seconds. That's over the loop's
   limit of 100. README.md warns of this, but well below the loop. It didn't happen in eight flights with
   a real temperature each second, or in eight at six samples a bit. Should the loop carry that warning?
2. **Six samples a bit has a cost that README.md doesn't give,** which bears on gap 1 of the first review.
   It sees more short spikes, so it loses more replies. Against longer ones it's little or no safer.
   These are for a million replies, with one spike in each:

   | Spike | Lost at three | Lost at six | Wrong speeds at three | Wrong speeds at six |
   |-:|-:|-:|-:|-:|
   | 100 ns | 14% | 35% | 83 | 0 |
   | 300 ns | 41% | 78% | 310 | 53 |
   | 500 ns | 65% | 83% | 897 | 745 |
   | 700 ns | 82% | 96% | 2,275 | 2,250 |

3. **Nothing notices when sampling goes wrong.** If the samples stop being refreshed, the old reply
   counts as new: a motor was still trusted at 4,286 rpm ten seconds later, with no faults. A buffer with
   the start of one turn's reply and the end of another's gave a speed that neither had in 0.7% of tries.
   README.md doesn't say to clear the samples after reading them, or to wait until they're all written.
4. **A motor that slows quickly keeps its old speed for the whole hold.** One that fell steadily from
   6,000 rpm to 0 in 8 ms was given as 6,002 for 5 ms, then as lost, and as 0 at 8.5 ms. That's the rule
   that was asked for, and the age shows it. Is 200 rpm a millisecond enough for a propeller that's hit?
5. **A frame for the wrong link isn't refused.** A bidirectional builder sends
   `dshot.frame(:stop, :one_way)`, which is 0000 where that link's checksum makes it 000F. A motor that
   checks it would ignore the stop.
