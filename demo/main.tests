import system { FakeLog, FakeStdout }

test "the job reports each version of each ticket once" {
  var stdout = FakeStdout.new()
  code = with Console = edit stdout, Log = FakeLog.new() { main() }
  expect code == 0
  expect stdout.out.utf8_lossy().lines() == [
    "minute 1",
    "  new: Printer jams",
    "  new: Can't sign in",
    "minute 2",
    "  new: Committed late",
    "  new: Tied with the last one",
    "minute 3",
    "  changed: Printer is on fire",
    "minute 4",
    "  new: Imported ticket 5",
    "  new: Imported ticket 6",
    "  new: Imported ticket 7",
    "  a full fetch from 2027-01-15T08:03:20.000Z made no progress, and needs a larger limit",
    "  new: Imported ticket 8",
  ]
}

// Polls once a minute, even after a poll has failed, as a scheduler would. Each minute, the desk
// imports a number of tickets that all tie. Returns the ids that were reported, in order.
fn reported_ids(import_sizes: [Int]) -> List<Int> {
  var stdout = FakeStdout.new(), desk = List<Ticket>()
  var saved = json.encode(Marker<Int, Int>.new(opening_time))
  with Console = edit stdout {
    for minute, size in import_sizes {
      for _ in 0..size { desk.push(written(desk.size, minute * 60, "{desk.size}")) }
      poll(desk, edit saved, opening_time + minute * 1m) catch _ {}
    }
  }

  stdout.out.utf8_lossy().lines().filter_map(line => (try line.strip_prefix("  new: ")).to_int())
}

test "a poll that gives up doesn't make the next one repeat its tickets" {
  expect reported_ids([largest_limit + 1, 0]).count(id => id == 0) == 1
}

// These sizes fall on both sides of both limits.
data Import { is_large: Bool, offset: Int where -3 <= it <= 2 }

test "no ticket is reported twice, and none is missed until the job is stuck" (
  imports: [Import; 4],
) {
  sizes = imports.map(each => each.offset + if each.is_large { largest_limit } else { usual_limit })
  ids = reported_ids(sizes)
  expect Set.of(ids).size == ids.size

  first_stuck = sizes.find_where(size => size >= largest_limit) else sizes.size
  for id in 0..sizes[..first_stuck].sum() { expect ids.has(id) }
}
