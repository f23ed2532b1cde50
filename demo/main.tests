import system { FakeLog, FakeStdout }

test "the demo shows each kind of answer" {
  var stdout = FakeStdout.new()
  code = with Console = edit stdout, Log = FakeLog.new() { main() }
  expect code == 0
  expect stdout.out.utf8_lossy().lines() == [
    "ada: three years of votes are saved in 25 bytes",
    "ada: 250000->250001 may be signed",
    "ada: 1234->1235 may be signed",
    "ada: 70010->70020 may be signed",
    "ada: refused, as vote 70012->70013 lies inside recorded vote 70010->70020",
    "ada: refused, as vote 1234->250002 encloses recorded vote 1235->1236",
    "ada: refused, as vote 250001->250001 has the same target as recorded vote 250000->250001",
    "bo: 1234->250002 may be signed",
    "bo: 9->3 isn't a vote, since it ends before it starts",
  ]
}
