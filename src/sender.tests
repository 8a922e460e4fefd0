// If nothing met these two, the claims about good replies would say nothing.

test "a reply, worked by hand, is carried" {
  drawn = "--- ___ ------______--- ______---___--- ______---___--- ---______------".replace(" ", "")
  samples = drawn.bytes.map(c => u32(Int(c == '-')))
  claim carries(samples, 0, 0b10101_10111_10111_01010, Times { start: 3, bit: 3, tick: 1 })
  claim not carries(samples, 0, 0b10101_10111_10111_01011, Times { start: 3, bit: 3, tick: 1 })
}

test "bits may be 5% short, and the rate 5% low" {
  // There should be 19 samples for each bit.
  bit = each(1804, 1805, 2000, 2001)
  claim is_within_5_percent(Times { start: 1, bit, tick: 100 }, 19, 1) == (1805 <= bit <= 2000)
}
