# Reviews

## 2027-01-09, at aab23a2
**I found no bug in the package.** One piece of README.md's advice was wrong, and some gaps that it
names could hurt a user. Those are below.

### What I tried
I added the package to a separate program, built that with and without AVX-512, and compared its answers
with a model in Python. They never differed.
- **Building:** 20,000 random timers, codes and pins, in both forms, with 0 to 32 motors, wrong sizes,
  wide frames, pins above 15, and buffers inside larger ones. Also all 8,192 DShot frames.
- **Reading:** 60,000 lists of 0 to 700 samples, made from known replies at all four rates. Some lines
  were late, doubled, cut short, spiked or 5% off.
- **Tracking:** 180,000 updates, with extreme settings, repeated and earlier times, times near 2^63,
  and gaps on either side of the hold.

These were also right, in the default build:
- Each single wrong sample in each of 2,048 speeds gave no wrong speed, at exactly 3 samples a bit and
  at 6 with clocks 5% off. Nor did a reply that stops partway or is at twice or half the rate, or a
  command that's still in the samples.
- 196 million words, 50 million samples and a million tracked motors each took under a second. The
  slowest search of a 32-bit range of dividers took 9 seconds.
- README.md's three programs and the demo run, and bench/flight.stet and bench/main.stet are near its times.

### Wrong advice in README.md
It said that `jitter_rpm` should cover the step between two periods at your top speed, and gave 34 for
17,000 rpm with 7 pole pairs. But the step is larger just below that: 512 and 514 µs are 16,741 and
16,676 rpm, so the answer is 65. With a jitter of 34 and a rate of 50, a steady motor that sent those
two in turn, 250 µs apart, stayed `:unknown`. The suggested 100 is enough. The next commit corrects it.

### Known gaps, for the owner to decide
The package does as README.md says in each. The worst are first. These are for DShot600, a 168 MHz
timer, 7 pole pairs and the suggested tracker settings.
1. **Slow edges can fool a tracker, with no noise at all.** At the default 3.03 samples a bit, with each
   rising edge one sample (440 ns) late, 55 of 16,384 replies gave a wrong speed, and 28% weren't read.
   The same wrong speed recurs, so a steady 1,388 rpm was trusted as 2,022. The tracker was over 300 rpm
   off in 16 turns of 4,000. At six samples a bit, every such reply was right, but with a clock 5% fast
   and edges 300 ns late, both rates gave wrong speeds. Should six be the default?
2. **The wrong telemetry setting gives wrong answers and no fault.** With `:off`, a temperature of 45 °C
   reads as 95,238 rpm. With the default `:on`, a motor that sends 250 << 2 µs gives a voltage and no
   speed. Should the setting have no default?
3. **A clock that wraps freezes a tracker.** After updates up to 2^32 - 250 µs, each one from 0 on was
   refused, and a stalled motor stayed at "4,286 rpm, 0 µs old". A caller that ignores the refusal would
   steer by that. One time far in the future likewise has every later update refused.
4. **A line can give a speed that no motor sent.** One wrong sample did so in 32 of 163,840 tries at the
   default rate, such as 298 rpm for 26,293. Two motors' replies on one shorted line did in 1% of tries.
   A 239 kHz square wave, low for 45% of the time, read as 632 rpm in 17%.
5. **One wrong speed is trusted if it agrees.** After 4,286 rpm and then 5 ms with no speed, a single
   5,357 was trusted, and the next two true speeds were doubted.
6. **Sensors' readings never expire.** Temperatures of 200, 240 and 20, each 100 seconds apart, still gave
   200 °C over 13 minutes later. README.md's control loop doesn't look at the age, so it would fail safe.
7. **A special command doesn't ask for telemetry unless you say so,** and some motors may ignore it.
   That needs a real motor to try.
8. **A code of your own has no gap by default,** so lists that are written back to back run together.
