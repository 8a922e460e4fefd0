# Notes

## Open questions about the spec
- **Is it still a DShot code if I change its `frame_bits` or its `idle`?** Only frames of 16 bits have
  DShot's checksum, so with any other size it counts as a code of my own, and nothing is checked. With
  another idle level, as for an inverting buffer, it keeps the link that I gave `dshot.pulse_code`.

## Rules that must always hold
1. Each motor's pin carries exactly the waveform that a plain single-motor encoder would produce for
   that motor's command, whatever the other motors are sent.
2. A pin with no motor keeps the level that I gave it, in every port word. No set-and-clear word sets
   or clears it.
3. Timing is accepted only when every pulse is within tolerance, so a zero can't be taken for a one.
   "Every pulse" is the short pulse, the long pulse and the whole bit.
4. If my clock can meet the tolerances, it isn't refused.
5. A reply that fails its check never becomes a speed, with extended telemetry on or off.
6. A good reply, with edges no more uneven than I said, gives the speed that its motor sent, whatever
   happens on the other pins. With extended telemetry off, that's however it split the period.
7. A call that's refused leaves my buffer as it was, so half a command is never sent.
8. Between two DShot frames that are written back to back, the line idles for longer than a whole bit.
9. Any rpm that a tracker gives came from that motor's own checked reply, exactly as long ago as it says,
   and never longer ago than the hold.
10. One stray speed is never trusted: a trusted speed agrees with the one trusted before it, or ends a
    full run.
11. A refused update leaves the tracker as it was.
12. No set-and-clear word both sets and clears the same pin.
13. A set-and-clear list has the timing and the size of the port words' list. Each word sets every
    motor's pin that's high at that tick and clears every one that's low, changed or not, even in the gap.
14. A builder's port words don't depend on whether it has also given set-and-clear words.
15. No sensor's answer rests on a reading that's older than its motor's limit.
16. In README.md's control loop, samples count in one turn only, so a motor is lost if they stop.
17. A builder with a DShot code never sends a frame that fails its link's check.
18. The set-and-clear form refuses a motor on pins 16 to 31, whose bit would clear another pin. It names
    the first such motor, unless one of the port form's refusals applies too. The same builder still gives
    port words.

## Other rules that a user would notice
- A port has up to 32 pins. A narrower one uses a word's low bits, and motors on a second port need a
  second builder.
- The rest after a pulse has no tolerance of its own, so it can be off by the sum of the pulse's and the
  bit's, but it never vanishes.
- A length that's halfway between two numbers of ticks is rounded up.
- If two dividers give the same ticks per bit, the one whose bit is nearer to `bit_ns` is chosen, and
  then the larger.
- A code is refused if its tolerances touch or overlap, or allow a pulse of no length, even on a clock
  that would hit each length exactly.
- A frame that's too wide for the code is refused, and isn't cut to fit.
- The protocol's check is enough for one read. A reply that passes it counts, and only a tracker compares
  it with earlier ones.
- Only a line's first reply is read, and whatever follows it is ignored. A spike of under half a bit,
  before or inside it, garbles it. A longer one is read as a bit.
- A line that's low at the first sample gives `not_idle`, since its reply may have begun earlier.
- A sensor's reading is given as the raw byte.
- The longest period that a reply can hold means 0 rpm, and a period of 0 is a fault. With extended
  telemetry on, a mantissa of 0 is only that fault if the exponent is 0 too.
- A tracker has no limit on its number of motors, and doesn't know its reader. It takes replies by their
  place in the list, so two readers' replies can be joined for one tracker.
- A tracker's first update may be at any time, including 0.
