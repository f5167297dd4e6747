// A job pages through a simulated log of changes by the public interface. Each answer is compared
// with a model, which keeps a plain record of the pages so far. In the end the job has to have had
// each change just once.
import json
import random { Rng }
import unseen { Batch, Delivery, Fetch, Kind, Marker, NextPage, Order, Stuck }

// A row's version is its place in the log. An unordered source sorts by `rank`.
data Row { id: Int, version: Int, time: Moment, rank: Int }

// ## The source

type Source {
  order: Order,
  ignores_from: Bool = false,
  has_offsets: Bool = false,
  log: List<Row> = [],
  // The page of each token that it has given out.
  places: Map<Text, Place> = Map(),
}

// Where a page starts. A source with offsets skips some of the rows that the first page's log had,
// so it has to be asked from the same point each time. Any other goes on after the last row.
data Place { log_size: Int, offset: Int = 0, after: Row? = none }

fn Source.write(edit self, edit rng: Rng, id: Int, time: Moment) {
  @log.push(Row { id, version: @log.size, time, rank: rng.below(100) })
}

fn Source.sort_key(self, row: Row) -> (Int, Int) {
  match @order {
    :oldest_first => (row.time.micros(), row.version)
    :newest_first => (-row.time.micros(), -row.version)
    :unordered => (row.rank, row.version)
  }
}

// A page, with a new token if there's more. Unless the source has offsets, it may hold rows that
// were written since the first page.
fn Source.page(edit self, now: Moment, from: Moment, token: Text?, size: Int) -> Fetch<Row> {
  place = if token is some(asked) { @places[asked] } else { Place { log_size: @log.size } }
  var items = @log.filter(row => @ignores_from or row.time >= from)
  items.sort_by(row => @sort_key(row))
  if @has_offsets {
    items.retain(row => row.version < place.log_size)
    items.remove_range(0, place.offset)
  } else if place.after is some(last) {
    items.retain(row => @sort_key(row) > @sort_key(last))
  }

  var next_token: Text? = none
  if items.size >= size {
    items.truncate(size)
    new_token = "{@places.size}"
    after = if items.last() is some(last) { last } else { place.after }
    @places[new_token] = Place { ..place, offset: place.offset + size, after }
    next_token = new_token
  }

  Fetch { items, started_at: now, is_full: false, order: @order, next_token }
}

// ## The job

type Job {
  lookback: Duration,
  // Whether it gives some of its pages a cap.
  uses_caps: Bool = false,
  marker: Marker<Int, Int> = Marker.new(Moment.epoch()),
  // The point that it really asked the source from, for the latest first page.
  asked_from: Moment = Moment.epoch(),
  // The last fetch, if that was capped.
  kept: Fetch<Row>? = none,
  delivered: List<Row> = [],
}

// Asks for the page that the marker names.
fn Job.ask(edit self, edit source: Source, now: Moment, size: Int) -> Fetch<Row> {
  if @marker.next_page() is some(next) {
    return source.page(now, next.asked_from, next.token, size)
  }

  @asked_from = @marker.fetch_from()
  source.page(now, @asked_from, none, size)
}

fn Job.draw_cap(self, edit rng: Rng) -> Int? {
  if @uses_caps and rng.below(4) > 0 { 1 + rng.below(2) } else { none }
}

fn Job.pass(edit self, fetch: Fetch<Row>, cap: Int? = none) -> Batch<Row, Int, Int> {
  batch = unseen.pick(fetch, @marker, @lookback, r => r.id, r => r.time, r => r.version, cap)
  @delivered.extend(batch.deliveries.map(each => each.item))
  @marker = read_back(batch.marker)
  batch
}

fn Job.drop_token(edit self) {
  @marker.drop_token()
  @marker = read_back(@marker)
  @kept = none
}

// Saves a marker and reads it back, as a job that's restarted does.
fn read_back(marker: Marker<Int, Int>) -> Marker<Int, Int> {
  json.decode<Marker<Int, Int>>(json.encode(marker))
}

// ## The model

// What README.md and NOTES.md say should happen. It never calls the package, or reads a marker.
type Model {
  lookback: Duration,
  delivered: List<Row> = [],
  horizon: Moment = Moment.epoch(),
  from: Moment = Moment.epoch(),
  token: Text? = none,
  run: Run? = none,
}

// A run of full fetches. `reached` has what its pages reached, once one has had a token.
data Run { started_at: Moment, reached: List<Moment>? = none }

data Answer { deliveries: List<Delivery<Row>>, is_capped: Bool, too_old: Int, has_more: Bool }

// Returns none if the fetch is stuck.
fn Model.answer(self, fetch: Fetch<Row>, cap: Int?) -> Answer? {
  due = @deliveries_from(fetch)
  has_new_token = fetch.next_token is not none and fetch.next_token != @token
  if due.is_empty() and not (@is_last(fetch) or @can_resume(fetch) or has_new_token) { return none }

  deliveries = due.first_items(cap else due.size)
  is_capped = deliveries.size < due.size
  Answer {
    deliveries,
    is_capped,
    too_old: fetch.items.count(row => row.time < @horizon),
    has_more: is_capped or not @is_last(fetch),
  }
}

fn Model.is_last(self, fetch: Fetch<Row>) -> Bool {
  (not fetch.is_full and fetch.next_token is none)
    or (fetch.order is :newest_first and fetch.items.any(row => row.time < @from))
}

// Whether a page gives a later point to fetch from.
fn Model.can_resume(self, fetch: Fetch<Row>) -> Bool {
  fetch.order is :oldest_first and fetch.items.any(row => row.time > @from)
}

fn Model.deliveries_from(self, fetch: Fetch<Row>) -> List<Delivery<Row>> {
  var due = fetch.items.filter(row => not @delivered.has(row))
  if fetch.order is :newest_first { due.reverse() }
  due.sort_by(row => row.time)

  var deliveries = List<Delivery<Row>>()
  for row in due {
    others = @delivered.filter(other => other.id == row.id and other.time >= @horizon)
    is_known = others.size > 0 or deliveries.any(each => each.item.id == row.id)
    kind: Kind = if is_known { :changed } else { :new }
    is_outdated = others.any(other => row.time < other.time <= fetch.started_at)
    deliveries.push(Delivery { kind, item: row, is_outdated })
  }

  deliveries
}

// Moves on from a fetch that wasn't stuck.
fn Model.follow(edit self, fetch: Fetch<Row>, answer: Answer) {
  rows = answer.deliveries.map(each => each.item)
  @delivered.extend(rows)
  if answer.is_capped { @move_up_to(rows[rows.size - 1], fetch) } else { @move_past(fetch) }
}

fn Model.move_past(edit self, fetch: Fetch<Row>) {
  is_last = @is_last(fetch)
  can_resume = @can_resume(fetch)
  var reached = @delivered.map(row => row.time)
  reached.retain(time => time <= fetch.started_at and fetch.items.any(row => row.time >= time))

  var run = @run else Run { started_at: fetch.started_at }
  if fetch.next_token is not none or run.reached is not none {
    run.reached = (run.reached else []) + reached
  }

  if is_last {
    @move_horizon(run.reached else reached, run.started_at)
    @from = @horizon
    @token = none
    @run = none
    return
  }

  @token = fetch.next_token
  if can_resume or run.reached is not none { @run = run }
  if can_resume {
    @move_horizon(reached, run.started_at)
    @from = fetch.items[fetch.items.size - 1].time
  }
}

// After a capped batch, the run and its token stay, and the horizon stops short of the last
// delivery. It waits for the rest of a first page whose token the marker will take.
fn Model.move_up_to(edit self, last: Row, fetch: Fetch<Row>) {
  begins_pages = not @is_last(fetch) and fetch.next_token is not none and @token is none
  if begins_pages or not (@is_last(fetch) or @can_resume(fetch)) { return }

  times = (@delivered + fetch.items).map(row => row.time).filter(time => time <= fetch.started_at)
  @move_horizon(times, min(last.time, @run?.started_at else fetch.started_at))
  @from = max(@from, @horizon)
}

// Counts the lookback period from the newest of some timestamps, but no later than `latest`.
fn Model.move_horizon(edit self, times: [Moment], latest: Moment) {
  for time in times { @horizon = max(@horizon, min(time, latest) - @lookback) }
}

// ## The three together

type Few = Int where 0 <= it <= 6

data Setup { order: Order, lookback_seconds: Few, ignores_from: Bool, has_offsets: Bool }

type World {
  source: Source,
  job: Job,
  model: Model,
  rng: Rng,
  now: Moment = Moment.from_seconds(100),
}

fn World.new(setup: Setup, seed: Int, uses_caps: Bool) -> World {
  Setup { order, lookback_seconds, ignores_from, has_offsets } = setup
  World {
    source: Source { order, ignores_from, has_offsets },
    job: Job { lookback: lookback_seconds * 1s, uses_caps },
    model: Model { lookback: lookback_seconds * 1s },
    rng: random.new(seed),
  }
}

// A change may be as late as the lookback allows, or be dated in the near or far future.
fn World.write(edit self) {
  time = match @rng.below(20) {
    0 => @now + 1000h
    1 => @now + 5s
    else => @now - @rng.below(@job.lookback.seconds() + 1) * 1s
  }

  id = @rng.below(4)
  @source.write(edit @rng, id, time)
}

// Half the time, the job passes a capped fetch again instead of asking the source.
fn World.next_fetch(edit self, size: Int) -> Fetch<Row> {
  if @job.kept is some(fetch) and @rng.below(2) == 0 { return fetch }
  @job.ask(edit @source, @now, size)
}

// Gives one fetch to both the job and the model, and expects them to agree. Returns whether there's
// more.
fn World.pass(edit self, fetch: Fetch<Row>) -> Bool {
  cap = @job.draw_cap(edit @rng)
  @job.kept = none
  answer = @model.answer(fetch, cap) else {
    from = @model.from
    expect @job.pass(fetch, cap) fails Stuck { at: from }
    return true
  }

  batch = @job.pass(fetch, cap)
  expect batch.deliveries == answer.deliveries
  expect batch.too_old == answer.too_old and batch.has_more == answer.has_more

  @model.follow(fetch, answer)
  @expect_same_marker()
  if answer.is_capped { @job.kept = fetch }
  batch.has_more
}

fn World.drop_token(edit self) {
  @job.drop_token()
  @model.token = none
  @expect_same_marker()
}

// The next page has to be asked for from where the job really asked for the first.
fn World.expect_same_marker(self) {
  expect @job.marker.horizon == @model.horizon and @job.marker.fetch_from() == @model.from
  expect @job.marker.next_page()
    == @model.token.map(token => NextPage { token, asked_from: @job.asked_from })
}

// Follows pages of this size to their end, which takes no more of them than the log fills. A
// page that's capped is fetched or passed again, and counts once.
fn World.catch_up(edit self, size: Int) {
  @job.kept = none
  var pages = 0
  while pages <= @source.log.size / size {
    if not @pass(@next_fetch(size)) { return }
    if @job.kept is none { pages += 1 }
  }

  panic("the pages didn't end")
}

// ## The tests

test "nothing is missed or repeated, however pages and writes mix" (setup: Setup, seed: u32) {
  for run in 0..10 {
    var world = World.new(setup, Int(seed) * 10 + run, uses_caps: run >= 5)
    for _ in 0..120 {
      match world.rng.below(16) {
        0..=3 => world.write()
        4..=5 => world.now += world.rng.below(8) * 1s
        6 => world.drop_token()
        7 => {
          // The source cuts its results off, or gives the same token again.
          fetch = world.job.ask(edit world.source, world.now, 2)
          next_token = if world.rng.below(2) == 0 { world.model.token } else { none }
          _ = world.pass(Fetch { ..fetch, is_full: true, next_token })
        }
        else => _ = world.pass(world.next_fetch(world.rng.below(6)))
      }
    }

    // The first of these ends a run that's under way, and the second looks behind it.
    for _ in 0..2 { world.catch_up(3) }
    expect world.job.delivered.sorted_by(row => row.version) == world.source.log
  }
}

test "a source with 30 items a minute and 100 to a page is never stuck, in any order" {
  var source = Source { order: each(Order.all) }, job = Job { lookback: 5m }
  var rng = random.new(1), now = Moment.from_seconds(100)
  for minute in 1..=60 {
    for _ in 0..30 {
      now += 2s
      source.write(edit rng, id: source.log.size, time: now)
    }

    while job.pass(job.ask(edit source, now, 100)).has_more {}
    expect job.delivered.size == minute * 30
    expect job.marker.fetch_from() == max(Moment.epoch(), now - 5m)
  }
}
