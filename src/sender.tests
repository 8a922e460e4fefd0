// If nothing met these, the claims about good replies would say nothing.

test "a reply, worked by hand, is carried" {
  drawn = "--- ___ ------______--- ______---___--- ______---___--- ---______------".replace(" ", "")
  samples = drawn.bytes.map(c => u32(Int(c == '-')))
  claim carries(samples, 0, 0b10101_10111_10111_01010, Times { start: 3, bit: 3, tick: 1 })
  claim not carries(samples, 0, 0b10101_10111_10111_01011, Times { start: 3, bit: 3, tick: 1 })
}

test "the same reply is carried with its rising edges a sample late, if that's allowed for" {
  drawn = "--- ____ -----_______-- _______--____-- _______--____-- ---_______-----".replace(" ", "")
  samples = drawn.bytes.map(c => u32(Int(c == '-')))
  delays: List<Int> = [0, 1, 1, 0, 0, 1, 0, 0, 1, 0, 1, 0, 0, 1, 0, 1, 1, 0, 0, 1, 1]
  (sent, unevenness) = (u32(0b10101_10111_10111_01010), each(0, 1))
  claim carries(samples, 0, sent, Times { start: 3, bit: 3, tick: 1, unevenness, delays })
    == (unevenness == 1)
}

test "the unevenness is compared without rounding" {
  // A sample takes 440 ns and a bit more, and the unevenness is a sample.
  ns = each(440, 441)
  claim is_at_most_ns_late(Times { start: 1, bit: 3, tick: 1, unevenness: 1 }, ns, 168_000_000, 74)
    == (ns == 441)
}

test "bits may be 5% short, and the rate 5% low" {
  // There should be 19 samples for each bit.
  bit = each(1804, 1805, 2000, 2001)
  claim is_within_5_percent(Times { start: 1, bit, tick: 100 }, 19, 1) == (1805 <= bit <= 2000)
}
