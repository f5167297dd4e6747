data Row { id: Text, second: Int, version: Int }

type RowMarker = Marker<Text, Int>
type RowBatch = Batch<Row, Text, Int>

fn at(second: Int) -> Moment { Moment.from_seconds(second) }
fn row(id: Str, second: Int, version: Int = 1) -> Row { Row { id, second, version } }
fn start() -> RowMarker { Marker.new(at(0)) }

fn poll(
  marker: RowMarker,
  items: List<Row>,
  now: Int = 1000,
  lookback: Lookback = 10s,
) -> RowBatch {
  fetch = Fetch { items, started_at: at(now) }
  pick(fetch, marker, lookback, r => r.id, r => at(r.second), r => r.version)
}

// Describes the deliveries, as in "new a1, changed a2".
fn shown(batch: RowBatch) -> Text {
  batch.deliveries.map(each => "{each.kind.name} {each.item.id}{each.item.version}").join(", ")
}

test "overlapping fetches deliver each item once" {
  first = poll(start(), [row("a", 1), row("b", 2)])
  expect shown(first) == "new a1, new b1"
  expect shown(poll(first.marker, [row("a", 1), row("b", 2), row("c", 3)])) == "new c1"
}

test "an item that ties with one already delivered is delivered" {
  first = poll(start(), [row("a", 5)])
  expect shown(poll(first.marker, [row("b", 5), row("a", 5)])) == "new b1"
}

test "an edit is delivered as a change, whether or not it moves the timestamp" {
  first = poll(start(), [row("a", 5)])
  expect shown(poll(first.marker, [row("a", each(4, 5, 6), version: 2)])) == "changed a2"
}

test "a stale copy doesn't bring an earlier version back" {
  first = poll(start(), [row("a", 5)])
  second = poll(first.marker, [row("a", 6, version: 2)])
  stale = poll(second.marker, [row("a", 5)])
  expect shown(stale) == ""
  expect shown(poll(stale.marker, [row("a", 6, version: 2)])) == ""
}

test "an unsorted fetch with repeats is delivered oldest first, once each" {
  items: List<Row> = [row("a", 7, version: 2), row("c", 5), row("b", 5), row("a", 3), row("c", 5)]
  expect shown(poll(start(), items)) == "new a1, new c1, new b1, changed a2"
}

test "the start is included, and what's before it isn't" {
  expect shown(poll(start(), [row("a", -1), row("b", 0)])) == "new b1"
}

test "a late arrival is delivered up to the very edge of the lookback period" {
  first = poll(start(), [row("a", 50)])
  expect first.marker.fetch_from() == at(40)
  second = poll(first.marker, [row("b", 39), row("c", 40), row("a", 50)])
  expect shown(second) == "new c1" and second.too_old == 1
}

test "what leaves the lookback period is forgotten, and isn't delivered again" {
  items: List<Row> = [row("a", 39), row("b", 40), row("c", 50)]
  first = poll(start(), items)
  expect first.marker.seen.keys().map(key => key.0) == ["b", "c"]
  expect shown(poll(first.marker, items)) == ""
}

test "an edit to a forgotten item is delivered as new" {
  first = poll(start(), [row("a", 5), row("b", 50)])
  expect shown(poll(first.marker, [row("b", 50), row("a", 51, version: 2)])) == "new a2"
}

test "a version is remembered by the latest timestamp that it was seen with" {
  var marker = start()
  for second in [5, 14, 5] { marker = poll(marker, [row("a", second)]).marker }
  marker = poll(marker, [row("b", 20)]).marker
  expect shown(poll(marker, [row("a", 14), row("b", 20)])) == ""
}

test "an item that's dated in the future is delivered once, and hides no others" {
  future = row("z", 4_000_000_000)
  first = poll(start(), [future], now: 100)
  expect shown(first) == "new z1" and first.marker.fetch_from() == at(90)
  expect shown(poll(first.marker, [row("a", 95), future], now: 160)) == "new a1"
}

test "the marker waits for a source that has stalled" {
  first = poll(start(), [row("a", 50)], now: 50)
  expect poll(first.marker, [row("a", 50)], now: 9000).marker == first.marker
  expect poll(first.marker, [], now: 9000).marker == first.marker
}

test "neither a longer lookback nor a clock that jumps back moves the marker back" {
  items: List<Row> = [row("a", 5), row("b", 50)]
  first = poll(start(), items)
  expect poll(first.marker, items, lookback: 1h).marker == first.marker
  expect poll(first.marker, items, now: 0).marker == first.marker
}

test "ties are told apart even with no lookback" {
  first = poll(start(), [row("a", 4), row("b", 5)], lookback: 0s)
  expect first.marker.fetch_from() == at(5)
  expect shown(poll(first.marker, [row("b", 5), row("c", 5)], lookback: 0s)) == "new c1"
}
