// What the examples in unseen.tests and advice.tests are written with.
import json
import unseen { Batch, Cap, Fetch, Lookback, Marker, Order }

pub data Row { id: Text, second: Int, version: Int }

pub type RowMarker = Marker<Text, Int>
pub type RowBatch = Batch<Row, Text, Int>

pub fn at(second: Int) -> Moment { Moment.from_seconds(second) }
pub fn row(id: Str, second: Int, version: Int = 1) -> Row { Row { id, second, version } }
pub fn start() -> RowMarker { Marker.new(at(0)) }

// Version 1 of a at second 100, of b at 200, and so on, up to f at 600.
pub fn six_rows() -> List<Row> {
  List.filled_by(6, index => row("abcdef"[index..index + 1], (index + 1) * 100))
}

// Passes one fetch, which started at second `now`, and checks that the marker survives being saved.
pub fn poll(
  marker: RowMarker,
  items: List<Row>,
  order: Order = :unordered,
  next_token: Text? = none,
  is_full: Bool = false,
  now: Int = 1000,
  lookback: Lookback = 1m,
  cap: Cap? = none,
) -> RowBatch {
  fetch = Fetch { items, started_at: at(now), is_full, order, next_token }
  batch = unseen.pick(fetch, marker, lookback, r => r.id, r => at(r.second), r => r.version, cap)
  expect json.decode<RowMarker>(json.encode(batch.marker)) == batch.marker
  batch
}

pub fn dropped(take marker: RowMarker) -> RowMarker {
  marker.drop_token()
  marker
}

// Describes the deliveries, as in "new a2, changed a3, changed a1 (outdated)".
pub fn shown(batch: RowBatch) -> Text {
  batch.deliveries
    .map(each => {
      note = if each.is_outdated { " (outdated)" } else { "" }
      "{each.kind.name} {each.item.id}{each.item.version}{note}"
    })
    .join(", ")
}

// Describes what to fetch next, as in "more from 100, page A asked from 0" or "done from 130".
pub fn next_step(batch: RowBatch) -> Text {
  state = if batch.has_more { "more" } else { "done" }
  note = batch.marker.next_page()
    .map(next => ", page {next.token} asked from {next.asked_from.seconds()}")
  "{state} from {batch.marker.fetch_from().seconds()}{note else ""}"
}

// Describes both, as in "new a1, new b1; more from 100".
pub fn outcome(batch: RowBatch) -> Text { "{shown(batch)}; {next_step(batch)}" }
