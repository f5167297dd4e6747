// Polls a simulated source through the public interface, and compares what's delivered with a plain
// record of every version that was ever fetched.
import json { Json }
import random
import unseen { Delivery, Fetch, Kind, Marker, Order, Stuck }

data Row { id: Int, version: Int, time: Moment }

// Small numbers make ties, full fetches and the edge of the lookback period common.
type Few = Int where 0 <= it <= 6

data Setup {
  order: Order,
  limit: Few,
  lookback_seconds: Few,
  // How much longer than that the job may make its lookback, from time to time.
  most_extra_seconds: Few = 0,
  ignores_from: Bool,
}

// The part of a saved marker that can grow.
data Saved { seen: List<((Int, Int), Moment)> }

Saved is Json

type World {
  setup: Setup,
  rng: random.Rng,
  now: Moment = Moment.from_seconds(100),
  extra_lookback: Duration = 0s,
  // Whether the job gives some of its fetches a cap.
  uses_caps: Bool = false,
  rows: List<Row> = [],
  deleted: Set<Int> = Set(),
  marker: Marker<Int, Int> = Marker.new(Moment.epoch()),
  // Every version that `pick` has accepted, with the latest timestamp that it had then.
  fetched: Map<(Int, Int), Moment> = Map(),
  // Where README.md says that the horizon is, and when the current run of full fetches began.
  horizon: Moment = Moment.epoch(),
  run_started_at: Moment? = none,
}

fn Row.key(self) -> (Int, Int) { (@id, @version) }

fn World.shortest_lookback(self) -> Duration { @setup.lookback_seconds * 1s }
fn World.lookback(self) -> Duration { @shortest_lookback() + @extra_lookback }

// A timestamp for something that shows up now, which may be as late as every lookback allows.
fn World.stamp(edit self) -> Moment {
  if @rng.below(20) == 0 { return @now + 1000h }
  @now - @rng.below(@setup.lookback_seconds + 1) * 1s
}

fn World.add_row(edit self) {
  time = @stamp()
  @rows.push(Row { id: @rows.size, version: 1, time })
}

// An edit may keep the row's timestamp, as long as that's within the lookback period.
fn World.edit_row(edit self) {
  if @rows.is_empty() { return }
  id = @rng.below(@rows.size)
  @rows[id].version += 1
  if @rows[id].time < @now - @shortest_lookback() or @rng.below(2) == 0 {
    @rows[id].time = @stamp()
  }
}

// A row's timestamp may move either way with no new version.
fn World.redate_row(edit self) {
  if @rows.is_empty() { return }
  id = @rng.below(@rows.size)
  @rows[id].time = @stamp()
}

fn World.delete_row(edit self) {
  if not @rows.is_empty() { @deleted.add(@rng.below(@rows.size)) }
}

fn World.live_rows(self) -> List<Row> { @rows.filter(row => not @deleted.has(row.id)) }

// A version is due when it's first fetched, wherever the horizon is. It's due again only if it was
// re-dated from behind the horizon.
fn World.is_due(self, row: Row) -> Bool {
  latest = @fetched.get(row.key()) else return true
  latest < @horizon <= row.time
}

// Oldest first. A row goes after the ties that were fetched before it, unless the source is newest
// first. This source has one version of each row at a time, so a row is a change only if an earlier
// fetch had it within the lookback period.
fn World.deliveries_from(self, items: [Row]) -> List<Delivery<Row>> {
  var deliveries = List<Delivery<Row>>()
  for row in items.filter(row => @is_due(row)) {
    is_known = @fetched.any((key, time) => key.0 == row.id and time >= @horizon)
    kind: Kind = if is_known { :changed } else { :new }
    is_outdated = @fetched.any((key, time) => key.0 == row.id and row.time < time <= @now)
    place = deliveries.count(each => if each.item.time == row.time {
      @setup.order is not :newest_first
    } else {
      each.item.time < row.time
    })

    deliveries.insert(place, Delivery { kind, item: row, is_outdated })
  }

  deliveries
}

// The source's answer before its size limit is applied. Ties come in a different order each time.
fn World.query(edit self) -> List<Row> {
  var rows = @live_rows().filter(row => @setup.ignores_from or row.time >= @marker.fetch_from())
  @rng.shuffle(edit rows)
  match @setup.order {
    :oldest_first => rows.sort_by(row => row.time.micros())
    :newest_first => rows.sort_by(row => -row.time.micros())
    :unordered => {}
  }

  rows
}

fn World.poll(edit self, limit: Int) {
  var items = @query()
  cut_off = items.split_off(min(limit, items.size))
  is_full = items.size == limit
  cap: Int? = if @uses_caps and @rng.below(4) > 0 { 1 + @rng.below(3) } else { none }
  var expected = @deliveries_from(items)
  left_out = expected.split_off(min(cap else expected.size, expected.size)).map(each => each.item)
  from = @marker.fetch_from()
  can_move = match @setup.order {
    :oldest_first => items.any(row => row.time > from)
    :newest_first => items.any(row => row.time < from)
    :unordered => false
  }

  fetch = Fetch { items, started_at: @now, is_full, order: @setup.order }
  if is_full and expected.is_empty() and not can_move {
    expect @pick(fetch, cap) fails Stuck { at: from }
    return
  }

  batch = @pick(fetch, cap)
  expect batch.deliveries == expected
  expect batch.too_old == items.count(row => row.time < @horizon)
  for row in (cut_off + left_out).filter(row => row.time >= from) {
    expect batch.has_more and batch.marker.fetch_from() <= row.time
  }

  resume_at: Moment? = if is_full and not can_move {
    from
  } else if left_out.is_empty() {
    @move_on(fetch)
  } else {
    @move_horizon(items, min(expected[expected.size - 1].item.time, @run_started_at else @now))
    max(from, @horizon)
  }

  for row in items.filter(row => not left_out.has(row)) {
    @fetched[row.key()] = max(row.time, @fetched.get(row.key()) else row.time)
  }

  expect batch.marker.horizon == @horizon
  expect batch.has_more == (resume_at is not none)
  expect batch.marker.fetch_from() == (resume_at else @horizon)

  // The marker holds the versions that were fetched within the lookback period, and no others.
  saved = json.encode(batch.marker)
  recent = @fetched.filter_map((key, time) => if time >= @horizon { (key, time) } else { none })
  expect json.decode<Saved>(saved).seen.sorted() == recent.sorted()
  @marker = json.decode<Marker<Int, Int>>(saved)
}

// Moves the horizon after a fetch that's complete up to some timestamp, and returns that timestamp
// if the fetch was cut off there.
fn World.move_on(edit self, fetch: Fetch<Row>) -> Moment? {
  started_at = @run_started_at else @now
  is_cut_off = fetch.is_full and fetch.order is :oldest_first
  @run_started_at = if is_cut_off { started_at } else { none }
  @move_horizon(fetch.items, started_at)
  if is_cut_off { fetch.items.map(row => row.time).max() } else { none }
}

// Counts the lookback period from the newest timestamp that was reached, but no later than
// `latest`.
fn World.move_horizon(edit self, items: [Row], latest: Moment) {
  newest = items.map(row => row.time).max() else return
  for time in items.map(row => row.time) + @fetched.values() {
    if time <= min(newest, @now) { @horizon = max(@horizon, min(time, latest) - @lookback()) }
  }
}

fn World.pick(self, fetch: Fetch<Row>, cap: Int?) -> unseen.Batch<Row, Int, Int> {
  unseen.pick(fetch, @marker, @lookback(), row => row.id, row => row.time, row => row.version, cap)
}

test "nothing is missed or repeated, however polls and writes mix" (setup: Setup, seed: u32) {
  for run in 0..20 {
    var world = World { setup, rng: random.new(Int(seed) * 20 + run), uses_caps: run >= 10 }
    for _ in 0..125 {
      match world.rng.below(15) {
        0..=2 => world.add_row()
        3 => world.edit_row()
        4..=5 => world.now += world.rng.below(8) * 1s
        6 => world.poll(setup.limit * 3)
        7 => world.redate_row()
        8 => world.delete_row()
        9 => world.extra_lookback = world.rng.below(setup.most_extra_seconds + 1) * 1s
        else => world.poll(setup.limit)
      }
    }

    // One fetch with room to spare ends a run of full ones, and another looks back behind it.
    world.uses_caps = false
    for _ in 0..2 { world.poll(world.rows.size + 1) }
    expect world.live_rows().all(row => world.fetched.has(row.key()))
  }
}

test "a backlog is delivered with a marker that holds one lookback of it" (seed: u32) {
  setup = Setup { order: :oldest_first, limit: 6, lookback_seconds: 4, ignores_from: false }
  var world = World { setup, rng: random.new(Int(seed)) }

  // Three rows a second, for all of the 100 seconds before the job starts.
  world.rows = List.filled_by(300, id => Row { id, version: 1, time: Moment.from_seconds(id / 3) })
  for _ in 0..100 {
    world.poll(setup.limit)
    expect json.decode<Saved>(json.encode(world.marker)).seen.size <= 15
  }

  expect world.fetched.size == 300
}

// With few items and a slow clock, several versions of one item often tie.
data Write { id: Int where 0 <= it <= 2, is_next_second: Bool, is_polled: Bool }

test "a log of changes is delivered as it was written, whichever way round it's listed" (
  writes: [Write; 12],
  is_newest_first: Bool,
) {
  order: Order = if is_newest_first { :newest_first } else { :oldest_first }
  var marker = Marker<Int, Int>.new(Moment.epoch()), now = Moment.epoch()
  var log = List<Row>(), delivered = List<Row>()
  for write in writes {
    if write.is_next_second { now += 1s }
    log.push(Row { id: write.id, version: log.size, time: now })
    if not write.is_polled { continue }

    var items = log.filter(row => row.time >= marker.fetch_from())
    if is_newest_first { items.reverse() }
    fetch = Fetch { items, started_at: now, is_full: false, order }
    batch = unseen.pick(fetch, marker, 2s, row => row.id, row => row.time, row => row.version)
    delivered.extend(batch.deliveries.map(each => each.item))
    expect delivered == log
    marker = batch.marker
  }
}
