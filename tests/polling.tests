// A job polls a simulated source through the public interface. Each answer is compared with a
// model, which keeps a plain record of every version that was ever fetched.
import json { Json }
import random { Rng }
import unseen { Batch, Delivery, Fetch, Kind, Marker, Order, Stuck }

data Row { id: Int, version: Int, time: Moment }

fn Row.key(self) -> (Int, Int) { (@id, @version) }

// ## The source

// A table whose rows are edited in place.
type Source {
  order: Order,
  ignores_from: Bool,
  // The most that a row is late by.
  late_seconds: Int,
  rows: List<Row> = [],
  deleted: Set<Int> = Set(),
}

// A timestamp for something that shows up now.
fn Source.stamp(self, edit rng: Rng, now: Moment) -> Moment {
  if rng.below(20) == 0 { return now + 1000h }
  now - rng.below(@late_seconds + 1) * 1s
}

fn Source.add_row(edit self, edit rng: Rng, now: Moment) {
  time = @stamp(edit rng, now)
  @rows.push(Row { id: @rows.size, version: 1, time })
}

// An edit may keep the row's timestamp, as long as that doesn't make it too late.
fn Source.edit_row(edit self, edit rng: Rng, now: Moment) {
  if @rows.is_empty() { return }
  id = rng.below(@rows.size)
  @rows[id].version += 1
  if @rows[id].time < now - @late_seconds * 1s or rng.below(2) == 0 {
    @rows[id].time = @stamp(edit rng, now)
  }
}

// A row's timestamp may move either way with no new version.
fn Source.redate_row(edit self, edit rng: Rng, now: Moment) {
  if @rows.is_empty() { return }
  id = rng.below(@rows.size)
  @rows[id].time = @stamp(edit rng, now)
}

fn Source.delete_row(edit self, edit rng: Rng) {
  if not @rows.is_empty() { @deleted.add(rng.below(@rows.size)) }
}

fn Source.live_rows(self) -> List<Row> { @rows.filter(row => not @deleted.has(row.id)) }

// Returns a fetch, and the rows that its limit cut off. Ties come in a different order each time.
fn Source.query(
  self,
  edit rng: Rng,
  now: Moment,
  from: Moment,
  limit: Int,
) -> (Fetch<Row>, List<Row>) {
  var items = @live_rows().filter(row => @ignores_from or row.time >= from)
  rng.shuffle(edit items)
  match @order {
    :oldest_first => items.sort_by(row => row.time.micros())
    :newest_first => items.sort_by(row => -row.time.micros())
    :unordered => {}
  }

  cut_off = items.split_off(min(limit, items.size))
  is_full = items.size == limit
  (Fetch { items, started_at: now, is_full, order: @order }, cut_off)
}

// ## The job

type Job {
  lookback: Duration,
  // Whether it gives some of its fetches a cap.
  uses_caps: Bool,
  marker: Marker<Int, Int> = Marker.new(Moment.epoch()),
}

fn Job.draw_cap(self, edit rng: Rng) -> Int? {
  if @uses_caps and rng.below(4) > 0 { 1 + rng.below(3) } else { none }
}

// Calls the package, and then saves the marker and reads it back, as a job that's restarted does.
fn Job.pass(edit self, fetch: Fetch<Row>, cap: Int?) -> Batch<Row, Int, Int> {
  batch = unseen.pick(fetch, @marker, @lookback, r => r.id, r => r.time, r => r.version, cap)
  @marker = json.decode<Marker<Int, Int>>(json.encode(batch.marker))
  expect @marker == batch.marker
  batch
}

// The part of a saved marker that can grow.
data Saved { seen: List<((Int, Int), Moment)> }

Saved is Json

fn Job.remembered(self) -> List<((Int, Int), Moment)> {
  json.decode<Saved>(json.encode(@marker)).seen.sorted()
}

// ## The model

// What README.md and NOTES.md say should happen. It never calls the package, or reads a marker.
type Model {
  // Every version that a fetch has held, with its latest timestamp. A fetch doesn't count if it was
  // stuck, or if its cap left that version out.
  fetched: Map<(Int, Int), Moment> = Map(),
  horizon: Moment = Moment.epoch(),
  from: Moment = Moment.epoch(),
  run_started_at: Moment? = none,
}

data Answer { deliveries: List<Delivery<Row>>, left_out: List<Row>, too_old: Int, has_more: Bool }

// Returns none if the fetch is stuck.
fn Model.answer(self, fetch: Fetch<Row>, cap: Int?) -> Answer? {
  due = @deliveries_from(fetch)
  if due.is_empty() and @is_held_by(fetch) { return none }

  deliveries = due.first_items(cap else due.size)
  left_out = due[deliveries.size..].map(each => each.item)
  Answer {
    deliveries,
    left_out,
    too_old: fetch.items.count(row => row.time < @horizon),
    has_more: not left_out.is_empty() or not @is_complete(fetch),
  }
}

// Whether a fetch has all that was asked for.
fn Model.is_complete(self, fetch: Fetch<Row>) -> Bool {
  not fetch.is_full or (fetch.order is :newest_first and fetch.items.any(row => row.time < @from))
}

// Whether a fetch gives no later point to fetch from.
fn Model.is_held_by(self, fetch: Fetch<Row>) -> Bool {
  can_resume = fetch.order is :oldest_first and fetch.items.any(row => row.time > @from)
  not @is_complete(fetch) and not can_resume
}

// A version is due when it's first fetched, wherever the horizon is. It's due again only if it was
// re-dated from behind the horizon.
fn Model.is_due(self, row: Row) -> Bool {
  latest = @fetched.get(row.key()) else return true
  latest < @horizon <= row.time
}

// Oldest first. A row goes after the ties that were fetched before it, unless the source is newest
// first. This source has one version of each row at a time, so a row is a change only if an earlier
// fetch had it within the lookback period.
fn Model.deliveries_from(self, fetch: Fetch<Row>) -> List<Delivery<Row>> {
  var deliveries = List<Delivery<Row>>()
  for row in fetch.items.filter(row => @is_due(row)) {
    is_known = @fetched.any((key, time) => key.0 == row.id and time >= @horizon)
    kind: Kind = if is_known { :changed } else { :new }
    is_outdated =
      @fetched.any((key, time) => key.0 == row.id and row.time < time <= fetch.started_at)
    place = deliveries.count(each => if each.item.time == row.time {
      fetch.order is not :newest_first
    } else {
      each.item.time < row.time
    })

    deliveries.insert(place, Delivery { kind, item: row, is_outdated })
  }

  deliveries
}

// Moves on from a fetch that wasn't stuck.
fn Model.follow(edit self, fetch: Fetch<Row>, answer: Answer, lookback: Duration) {
  if not @is_held_by(fetch) {
    if answer.left_out.is_empty() {
      @move_past(fetch, lookback)
    } else {
      @move_up_to(answer.deliveries[answer.deliveries.size - 1].item, fetch, lookback)
    }
  }

  for row in fetch.items.filter(row => not answer.left_out.has(row)) {
    @fetched[row.key()] = max(row.time, @fetched.get(row.key()) else row.time)
  }
}

// A complete fetch ends its run, and the next looks back. Any other is resumed where it was cut
// off.
fn Model.move_past(edit self, fetch: Fetch<Row>, lookback: Duration) {
  started_at = @run_started_at else fetch.started_at
  @move_horizon(fetch, started_at, lookback)
  if @is_complete(fetch) {
    @run_started_at = none
    @from = @horizon
  } else {
    @run_started_at = started_at
    @from = fetch.items[fetch.items.size - 1].time
  }
}

// After a capped batch, the run stays, and the horizon stops short of the last delivery.
fn Model.move_up_to(edit self, last: Row, fetch: Fetch<Row>, lookback: Duration) {
  @move_horizon(fetch, min(last.time, @run_started_at else fetch.started_at), lookback)
  @from = max(@from, @horizon)
}

// Counts the lookback period from the newest timestamp that was reached, but no later than
// `latest`.
fn Model.move_horizon(edit self, fetch: Fetch<Row>, latest: Moment, lookback: Duration) {
  times = fetch.items.map(row => row.time)
  newest = times.max() else return
  for time in times + @fetched.values() {
    if time <= min(newest, fetch.started_at) {
      @horizon = max(@horizon, min(time, latest) - lookback)
    }
  }
}

// A marker holds the versions that were fetched within the lookback period, and no others.
fn Model.remembered(self) -> List<((Int, Int), Moment)> {
  @fetched.filter_map((key, time) => if time >= @horizon { (key, time) } else { none }).sorted()
}

// ## The three together

// Small numbers make ties, full fetches and the edge of the lookback period common.
type Few = Int where 0 <= it <= 6

data Setup {
  order: Order,
  limit: Few,
  lookback_seconds: Few,
  // How much longer than that the job may make its lookback, from time to time.
  most_extra_seconds: Few = 0,
  ignores_from: Bool,
}

type World {
  source: Source,
  job: Job,
  model: Model = Model {},
  rng: Rng,
  now: Moment = Moment.from_seconds(100),
}

// The source's rows may be as late as the job's shortest lookback allows.
fn World.new(setup: Setup, seed: Int, uses_caps: Bool = false) -> World {
  late_seconds = setup.lookback_seconds
  World {
    source: Source { order: setup.order, ignores_from: setup.ignores_from, late_seconds },
    job: Job { lookback: late_seconds * 1s, uses_caps },
    rng: random.new(seed),
  }
}

// Gives one fetch to both the job and the model, and expects them to agree.
fn World.poll(edit self, limit: Int) {
  from = @job.marker.fetch_from()
  (fetch, cut_off) = @source.query(edit @rng, @now, from, limit)
  cap = @job.draw_cap(edit @rng)
  answer = @model.answer(fetch, cap) else {
    expect @job.pass(fetch, cap) fails Stuck { at: from }
    return
  }

  batch = @job.pass(fetch, cap)
  @model.follow(fetch, answer, @job.lookback)
  @expect_agreement(batch, answer)

  // Whatever the model says, the marker doesn't pass a row that the job has yet to get.
  for row in (cut_off + answer.left_out).filter(row => row.time >= from) {
    expect batch.has_more and batch.marker.fetch_from() <= row.time
  }
}

fn World.expect_agreement(self, batch: Batch<Row, Int, Int>, answer: Answer) {
  expect batch.deliveries == answer.deliveries
  expect batch.too_old == answer.too_old and batch.has_more == answer.has_more
  expect @job.marker.horizon == @model.horizon and @job.marker.fetch_from() == @model.from
  expect @job.remembered() == @model.remembered()
}

// ## The tests

test "nothing is missed or repeated, however polls and writes mix" (setup: Setup, seed: u32) {
  for run in 0..20 {
    var world = World.new(setup, Int(seed) * 20 + run, uses_caps: run >= 10)
    for _ in 0..125 {
      match world.rng.below(15) {
        0..=2 => world.source.add_row(edit world.rng, world.now)
        3 => world.source.edit_row(edit world.rng, world.now)
        4..=5 => world.now += world.rng.below(8) * 1s
        6 => world.poll(setup.limit * 3)
        7 => world.source.redate_row(edit world.rng, world.now)
        8 => world.source.delete_row(edit world.rng)
        9 => {
          extra_seconds = world.rng.below(setup.most_extra_seconds + 1)
          world.job.lookback = (setup.lookback_seconds + extra_seconds) * 1s
        }
        else => world.poll(setup.limit)
      }
    }

    // One fetch with room to spare ends a run of full ones, and another looks back behind it.
    world.job.uses_caps = false
    for _ in 0..2 { world.poll(world.source.rows.size + 1) }
    expect world.source.live_rows().all(row => world.model.fetched.has(row.key()))
  }
}

test "a backlog is delivered with a marker that holds one lookback of it" (seed: u32) {
  setup = Setup { order: :oldest_first, limit: 6, lookback_seconds: 4, ignores_from: false }
  var world = World.new(setup, Int(seed))

  // Three rows a second, for all of the 100 seconds before the job starts.
  world.source.rows =
    List.filled_by(300, id => Row { id, version: 1, time: Moment.from_seconds(id / 3) })
  for _ in 0..100 {
    world.poll(setup.limit)
    expect world.job.remembered().size <= 15
  }

  expect world.model.fetched.size == 300
}

// With few items and a slow clock, several versions of one item often tie.
data Write { id: Int where 0 <= it <= 2, is_next_second: Bool, is_polled: Bool }

test "a log of changes is delivered as it was written, whichever way round it's listed" (
  writes: [Write; 12],
  is_newest_first: Bool,
) {
  order: Order = if is_newest_first { :newest_first } else { :oldest_first }
  var marker = Marker<Int, Int>.new(Moment.epoch()), now = Moment.epoch()
  var log = List<Row>(), delivered = List<Row>()
  for write in writes {
    if write.is_next_second { now += 1s }
    log.push(Row { id: write.id, version: log.size, time: now })
    if not write.is_polled { continue }

    var items = log.filter(row => row.time >= marker.fetch_from())
    if is_newest_first { items.reverse() }
    fetch = Fetch { items, started_at: now, is_full: false, order }
    batch = unseen.pick(fetch, marker, 2s, row => row.id, row => row.time, row => row.version)
    delivered.extend(batch.deliveries.map(each => each.item))
    expect delivered == log
    marker = batch.marker
  }
}
