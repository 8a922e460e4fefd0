import system { FakeLog, FakeStdout }

test "the valve stays open, and only the good replies become speeds" {
  var stdout = FakeStdout.new()
  code = with Console = edit stdout, Log = FakeLog.new() { main() }
  expect code == 0

  printed = stdout.out.utf8_lossy()
  lines = printed.lines()
  expect lines[0] == "86 words at divider 24, 5 ticks per bit"
  expect lines[9] == "valve    " + "-".repeat(86)
  expect lines[12..] == [
    "motor 0  2402 rpm",
    "motor 1  2652 rpm",
    "motor 2  2904 rpm",
    "motor 3  3151 rpm",
    "motor 4  3401 rpm",
    "motor 5  no speed: the reply's checksum is wrong",
    "motor 6  no speed: the motor didn't reply",
    "motor 7  4153 rpm",
  ]
}
