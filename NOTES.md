# Notes

## Open questions about the spec
None.

## Rules that must always hold
1. Each motor's pin carries exactly the waveform that a plain single-motor encoder would produce for
   that motor's command, whatever the other motors are sent.
2. A pin with no motor keeps the level that I gave it, in every word.
3. Timing is accepted only when every pulse is within tolerance, so a zero can't be taken for a one.
   "Every pulse" is the short pulse, the long pulse and the whole bit.
4. If my clock can meet the tolerances, it isn't refused.
5. A reply that fails its check never becomes a speed, with extended telemetry on or off.
6. A good reply gives the speed that its motor sent, whatever happens on the other pins. With extended
   telemetry off, that's however it split the period.
7. A call that's refused leaves my buffer as it was, so half a command is never sent.
8. Between two DShot frames that are written back to back, the line idles for longer than a whole bit.
9. Any rpm that a tracker gives came from that motor's own checked reply, exactly as long ago as it says,
   and never longer ago than the hold.
10. One stray speed is never trusted: a trusted speed agrees with the one trusted before it, or ends a
    full run.
11. A refused update leaves the tracker as it was.

## Other rules that a user would notice
- A port has up to 32 pins. A narrower one uses a word's low bits, and motors on a second port need a
  second builder.
- The rest after a pulse has no tolerance of its own, so it can be off by the sum of the pulse's and the
  bit's, but it never vanishes.
- A length that's halfway between two numbers of ticks is rounded up.
- If two dividers give the same ticks per bit, the one whose bit is nearer to `bit_ns` is chosen, and
  then the larger.
- A code is refused if its tolerances touch or overlap, or allow a pulse of no length, even on a clock
  that would hit each length exactly.
- A frame that's too wide for the code is refused, and isn't cut to fit.
- The protocol's check is enough for one read. A reply that passes it counts, and only a tracker compares
  it with earlier ones.
- Only a line's first reply is read, and whatever follows it is ignored. A spike of under half a bit,
  before or inside it, garbles it. A longer one is read as a bit.
- A line that's low at the first sample gives `not_idle`, since its reply may have begun earlier.
- A sensor's reading is given as the raw byte.
- The longest period that a reply can hold means 0 rpm, and a period of 0 is a fault. With extended
  telemetry on, a mantissa of 0 is only that fault if the exponent is 0 too.
- A tracker's answers are as of its latest update. Times are whole microseconds from 0, and never wrap.
- Each motor has its own pole pairs, a jitter in rpm and a rate in rpm per millisecond (each 0 to
  1,000,000), a hold (1 to 10,000,000 µs) and a confirming count (2 to 10).
- Two speeds agree if they came at most the hold apart, and their whole rpm differ by at most the jitter
  plus the rate times the time between them. That isn't rounded, and 0 rpm is a speed like any other.
- A speed that agrees with the trusted one is trusted. Any other joins the run of doubted speeds if it
  agrees with the last of them, and otherwise starts the run afresh. The one that brings the run to the
  confirming count is trusted. Trusting empties the run, and faults and sensors' readings leave it alone.
- A motor is unknown until a speed is trusted, and lost while its trusted speed is older than the hold.
- Health counts the faults and the doubted speeds in the last 100 updates, or in as many as there were.
  A doubted speed stays counted if its jump is confirmed, and the one that confirms it isn't counted.
- Temperature, voltage and current are each the median of the last three readings, with the oldest one's
  age. A raw unit is 1 °C, 250 mV or 1 A. Readings don't expire, and other kinds aren't kept.
- An update is refused if it hasn't one reply for each motor, or else if its time isn't later than the
  last accepted update's.
- Updating a tracker and asking it allocate nothing, and take no longer as a flight goes on.
