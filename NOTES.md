# Notes

## Rules that must always hold
1. In every port word, each motor's pin carries exactly the waveform that a plain single-motor encoder
   would produce for that motor's command, whatever the other motors are sent. A pin with no motor keeps
   the level that I gave it.
2. A set-and-clear list has the timing and the size of the port words' list. Each word sets every
   motor's pin that's high at that tick and clears every one that's low, changed or not, even in the gap.
   It never does both to a pin, and does neither to a pin with no motor.
3. The set-and-clear form refuses a motor on pins 16 to 31, whose bit would clear another pin. It names
   the first such motor, unless one of the port form's refusals applies too.
4. Timing is accepted only when the short pulse, the long pulse and the whole bit are each within
   tolerance, so a zero can't be taken for a one. If my clock can meet the tolerances, it isn't refused.
5. Between two DShot frames that are written back to back, the line idles for longer than a whole bit.
6. A builder with a DShot code never sends a frame that fails its link's check.
7. A call that's refused leaves my buffer or my tracker as it was, so half a command is never sent.
8. A reply that fails its check never becomes a speed, with extended telemetry on or off.
9. A good reply, with edges no more uneven than I said, gives the speed that its motor sent, whatever
   happens on the other pins. With extended telemetry off, that's however it split the period.
10. Any rpm that a tracker gives came from that motor's own checked reply, exactly as long ago as it says,
    and never longer ago than the hold.
11. One stray speed is never trusted: a trusted speed agrees with the one trusted before it, or ends a
    full run.
12. No sensor's answer rests on a reading that's older than its motor's limit.
13. In README.md's control loop, samples count in one turn only, so a motor is lost if they stop.

## Other rules that a user would notice
- A port with fewer than 32 pins uses a word's low bits, and motors on a second port need a second
  builder.
- A DShot code whose `frame_bits` I change from 16 counts as a code of my own, and nothing is checked,
  since no other size has DShot's checksum. One whose `idle` I change, as for an inverting buffer, keeps
  the link that I gave `dshot.pulse_code`.
- The rest after a pulse has no tolerance of its own, so it can be off by the sum of the pulse's and the
  bit's.
- A length that's halfway between two numbers of ticks is rounded up.
- If two dividers give the same ticks per bit, the one whose bit is nearer to `bit_ns` is chosen, and
  then the larger.
- Only a line's first reply is read, even if it's a fault, and whatever follows it is ignored. A spike of
  under half a bit, before or inside it, garbles it. A longer one is read as a bit.
- A line that's low at the first sample gives `not_idle`, since its reply may have begun earlier.
- A reader gives a sensor's reading as the raw byte.
- With extended telemetry on, a mantissa of 0 is only the fault `zero_period` if the exponent is 0 too.
- A tracker has no limit on its number of motors, and doesn't know its reader. It takes replies by their
  place in the list, so two readers' replies can be joined for one tracker.
- A tracker's first update may be at any time, including 0.
