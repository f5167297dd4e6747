import system { FakeLog, FakeStdout }

test "the job reports each version of each ticket once" {
  var stdout = FakeStdout.new()
  code = with Console = edit stdout, Log = FakeLog.new() { main() }
  expect code == 0
  expect stdout.out.utf8_lossy().lines() == [
    "minute 1",
    "  new: Printer jams",
    "  new: Can't sign in",
    "minute 2",
    "  new: Committed late",
    "  new: Tied with the last one",
    "minute 3",
    "  changed: Printer is on fire",
    "minute 4",
    "  new: Imported ticket 5",
    "  new: Imported ticket 6",
    "  new: Imported ticket 7",
    "  a full fetch from 2027-01-15T08:03:20.000Z made no progress, and needs a larger limit",
    "  new: Imported ticket 8",
  ]
}
