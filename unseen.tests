data Row { id: Text, second: Int, version: Int }

type RowMarker = Marker<Text, Int>
type RowBatch = Batch<Row, Text, Int>

fn at(second: Int) -> Moment { Moment.from_seconds(second) }
fn row(id: Str, second: Int, version: Int = 1) -> Row { Row { id, second, version } }
fn start() -> RowMarker { Marker.new(at(0)) }

fn poll(marker: RowMarker, items: List<Row>) -> RowBatch {
  pick(Fetch { items }, marker, r => r.id, r => at(r.second), r => r.version)
}

// Describes the deliveries, as in "new a1, changed a2".
fn shown(batch: RowBatch) -> Text {
  batch.deliveries.map(each => "{each.kind.name} {each.item.id}{each.item.version}").join(", ")
}

test "overlapping fetches deliver each item once" {
  first = poll(start(), [row("a", 1), row("b", 2)])
  expect shown(first) == "new a1, new b1"
  expect shown(poll(first.marker, [row("a", 1), row("b", 2), row("c", 3)])) == "new c1"
}

test "an item that ties with one already delivered is delivered" {
  first = poll(start(), [row("a", 5)])
  expect shown(poll(first.marker, [row("b", 5), row("a", 5)])) == "new b1"
}

test "an edit is delivered as a change, whether or not it moves the timestamp" {
  first = poll(start(), [row("a", 5)])
  expect shown(poll(first.marker, [row("a", each(4, 5, 6), version: 2)])) == "changed a2"
}

test "a stale copy doesn't bring an earlier version back" {
  first = poll(start(), [row("a", 5)])
  second = poll(first.marker, [row("a", 6, version: 2)])
  stale = poll(second.marker, [row("a", 5)])
  expect shown(stale) == ""
  expect shown(poll(stale.marker, [row("a", 6, version: 2)])) == ""
}

test "an unsorted fetch with repeats is delivered oldest first, once each" {
  items: List<Row> = [row("a", 7, version: 2), row("c", 5), row("b", 5), row("a", 3), row("c", 5)]
  expect shown(poll(start(), items)) == "new a1, new c1, new b1, changed a2"
}

test "the start is included, and what's before it isn't" {
  expect shown(poll(start(), [row("a", -1), row("b", 0)])) == "new b1"
}
