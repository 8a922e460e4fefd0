import system { FakeLog, FakeStdout }

const readme: Str = embed "../README.md"
const source: Str = embed "first_example.stet"

test "this is README.md's first example, and it prints what's shown there" {
  var stdout = FakeStdout.new()
  code = with Console = edit stdout, Log = FakeLog.new() { main() }
  expect code == 0

  (_, after) = source.cut_text("\nfn main(")
  expect after is some(rest)
    and readme.contains("\nfn main({rest}```\n\nIt prints:\n\n```\n{stdout.out.utf8_lossy()}```")
}
