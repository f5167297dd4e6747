// Laws about a whole series of polls. This file is only here for its proofs, and can't be imported
// by the package's users.
import ./unseen { Batch, Fetch, Lookback, Marker, Stuck }

pub data Row { id: Text, version: Int, time: Moment, body: Text }

fn poll(fetch: Fetch<Row>, marker: Marker<Text, Int>, lookback: Lookback) -> Batch<Row, Text, Int>
    fails Stuck {
  unseen.pick(fetch, marker, lookback, row => row.id, row => row.time, row => row.version)
}

fn Row.is_same_version(self, other: Row) -> Bool { (@id, @version) == (other.id, other.version) }

// Whatever the source returns, a version is delivered at most once, unless its timestamp moves.
pub fn never_repeated(
  row: Row,
  start: Marker<Text, Int>,
  fetches: [Fetch<Row>],
  lookback: Lookback,
) -> Int {
  proved require every fetch in fetches {
    every other in fetch.items {
      if other.is_same_version(row) { other.time == row.time }
    }
  }

  claim result <= 1

  var marker = copy start, times_delivered = 0
  for fetch in fetches {
    invariant times_delivered == 0
      or (times_delivered == 1 and marker.rules_out((row.id, row.version), row.time))

    batch = poll(fetch, marker, lookback) catch _ { continue }
    times_delivered += batch.deliveries.count(each => each.item.is_same_version(row))
    marker = batch.marker
  }

  times_delivered
}
