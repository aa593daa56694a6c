import system { FakeLog, FakeStdout }

test "the Basel train is next once the Chur train is canceled" {
  var stdout = FakeStdout.new()
  _ = with Console = edit stdout, Log = FakeLog.new() { main() }
  expect stdout.out.utf8_lossy().lines() == [
    "Next is the 08:07 to Chur",
    "The train to Chur is canceled",
    "Next is the 08:07 to Basel",
    "From 08:00 until 10:00:",
    "  08:07 to Basel",
    "  08:40 to Vienna",
    "  09:33 to Milan",
    "There are no more trains",
  ]
}
