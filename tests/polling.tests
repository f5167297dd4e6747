// Polls a simulated source through the public interface, and compares what's delivered with a plain
// record of every version that was ever fetched.
import json
import random
import unseen { Fetch, Marker, Order, Stuck }

data Row { id: Int, version: Int, time: Moment }

// Small numbers make ties, full fetches and the edge of the lookback period common.
type Few = Int where 0 <= it <= 6

data Setup { order: Order, limit: Few, lookback_seconds: Few, ignores_from: Bool }

type World {
  setup: Setup,
  rng: random.Rng,
  now: Moment = Moment.from_seconds(100),
  rows: List<Row> = [],
  marker: Marker<Int, Int> = Marker.new(Moment.epoch()),
  // Every version that `pick` has accepted, with the latest timestamp that it had then.
  fetched: Map<(Int, Int), Moment> = Map(),
}

fn Row.key(self) -> (Int, Int) { (@id, @version) }

fn World.lookback(self) -> Duration { @setup.lookback_seconds * 1s }

// A timestamp for something that shows up now, which may be as late as the lookback period allows.
fn World.stamp(edit self) -> Moment {
  if @rng.below(20) == 0 { return @now + 1000h }
  @now - @rng.below(@setup.lookback_seconds + 1) * 1s
}

fn World.add_row(edit self) {
  time = @stamp()
  @rows.push(Row { id: @rows.size, version: 1, time })
}

// An edit may keep the row's timestamp, as long as that's within the lookback period.
fn World.edit_row(edit self) {
  if @rows.is_empty() { return }
  id = @rng.below(@rows.size)
  @rows[id].version += 1
  if @rows[id].time < @now - @lookback() or @rng.below(2) == 0 { @rows[id].time = @stamp() }
}

// A row's timestamp may move either way with no new version.
fn World.redate_row(edit self) {
  if @rows.is_empty() { return }
  id = @rng.below(@rows.size)
  @rows[id].time = @stamp()
}

// A version is due when it's first fetched, wherever the horizon is. It's due again only if it was
// re-dated from behind the horizon.
fn World.is_due(self, row: Row) -> Bool {
  latest = @fetched.get(row.key()) else return true
  latest < @marker.horizon <= row.time
}

// The source's answer before its size limit is applied. Ties come in a different order each time.
fn World.query(edit self) -> List<Row> {
  var rows = @rows.filter(row => @setup.ignores_from or row.time >= @marker.fetch_from())
  @rng.shuffle(edit rows)
  match @setup.order {
    :oldest_first => rows.sort_by(row => row.time.micros())
    :newest_first => rows.sort_by(row => -row.time.micros())
    :unordered => {}
  }

  rows
}

fn World.poll(edit self, limit: Int) {
  var items = @query()
  cut_off = items.split_off(min(limit, items.size))
  is_full = items.size == limit
  expected = items.filter(row => @is_due(row)).map(row => row.key())
  from = @marker.fetch_from()
  can_move = match @setup.order {
    :oldest_first => items.any(row => row.time > from)
    :newest_first => items.any(row => row.time < from)
    :unordered => false
  }

  fetch = Fetch { items, started_at: @now, is_full, order: @setup.order }
  if is_full and expected.is_empty() and not can_move {
    expect @pick(fetch) fails Stuck { at: from }
    return
  }

  batch = @pick(fetch)
  delivered = batch.deliveries.map(each => each.item.key())
  expect delivered.sorted() == expected.sorted()
  expect batch.deliveries.map(each => each.item.time).is_sorted()
  for row in cut_off.filter(row => row.time >= from) {
    expect batch.has_more and batch.marker.fetch_from() <= row.time
  }

  for row in items {
    @fetched[row.key()] = max(row.time, @fetched.get(row.key()) else row.time)
  }

  @marker = json.decode<Marker<Int, Int>>(json.encode(batch.marker))
}

fn World.pick(self, fetch: Fetch<Row>) -> unseen.Batch<Row, Int, Int> {
  unseen.pick(fetch, @marker, @lookback(), row => row.id, row => row.time, row => row.version)
}

test "nothing is missed or repeated, however polls and writes mix" (setup: Setup, seed: u32) {
  for run in 0..10 {
    var world = World { setup, rng: random.new(Int(seed) * 10 + run) }
    for _ in 0..100 {
      match world.rng.below(13) {
        0..=2 => world.add_row()
        3 => world.edit_row()
        4..=5 => world.now += world.rng.below(8) * 1s
        6 => world.poll(setup.limit * 3)
        7 => world.redate_row()
        else => world.poll(setup.limit)
      }
    }

    // One fetch with room to spare ends a run of full ones, and another looks back behind it.
    for _ in 0..2 { world.poll(world.rows.size + 1) }
    expect world.rows.all(row => world.fetched.has(row.key()))
  }
}
