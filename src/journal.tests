import system { FakeLog, FakeStdout }

with Console, Stdout = FakeStdout.new(), Log = FakeLog.new(), Backlog = Journal.new()

test "a bundle's name can't pass for another line" {
  expect with_printer(say => {
    say(:event("waiting a\nready b"))
    7
  }) == 7

  expect Stdout.out == "waiting a\u{fffd}ready b\n".bytes
}

test "lines that don't fit are counted" with Backlog = Journal(capacity: 2) {
  _ = with_printer(say => {
    for number in 1..=5 { say(:event("{number}")) }
    0
  })

  expect Stdout.out == "1\n2\nskipped 3 lines of output\n".bytes
}
