// Pages through a simulated log of changes by the public interface. Each answer is compared with a
// plain record of the pages so far, and in the end the job has to have had each change just once.
import json
import random
import unseen { Delivery, Fetch, Kind, Marker, NextPage, Order, Stuck }

// A row's version is its place in the log. An unordered source sorts by `rank`.
data Row { id: Int, version: Int, time: Moment, rank: Int }

type Few = Int where 0 <= it <= 6

data Setup { order: Order, lookback_seconds: Few, ignores_from: Bool, has_offsets: Bool }

// Where a page starts. A source with offsets skips some of the rows that the first page's log had,
// so it has to be asked from the same point each time. Any other goes on after the last row.
data Place { log_size: Int, offset: Int = 0, after: Row? = none }

// A run of full fetches. `reached` has what its pages reached, once one has had a token.
data Run { started_at: Moment, reached: List<Moment>? = none }

type World {
  setup: Setup,
  rng: random.Rng,
  now: Moment = Moment.from_seconds(100),
  // Whether the job gives some of its pages a cap.
  uses_caps: Bool = false,
  capped_batches: Int = 0,
  log: List<Row> = [],
  // The page of each token that the source has given out.
  places: Map<Text, Place> = Map(),
  // The point that the source was really asked from, for the latest first page.
  asked_from: Moment = Moment.epoch(),
  // The last fetch, if its cap left some out.
  capped_fetch: Fetch<Row>? = none,
  marker: Marker<Int, Int> = Marker.new(Moment.epoch()),
  delivered: List<Row> = [],
  // What README.md says that the marker holds.
  horizon: Moment = Moment.epoch(),
  from: Moment = Moment.epoch(),
  next_page: NextPage? = none,
  run: Run? = none,
}

fn World.lookback(self) -> Duration { @setup.lookback_seconds * 1s }

// A change may be as late as the lookback allows, or be dated in the near or far future.
fn World.write(edit self) {
  time = match @rng.below(20) {
    0 => @now + 1000h
    1 => @now + 5s
    else => @now - @rng.below(@setup.lookback_seconds + 1) * 1s
  }

  @log.push(Row { id: @rng.below(4), version: @log.size, time, rank: @rng.below(100) })
}

fn World.sort_key(self, row: Row) -> (Int, Int) {
  match @setup.order {
    :oldest_first => (row.time.micros(), row.version)
    :newest_first => (-row.time.micros(), -row.version)
    :unordered => (row.rank, row.version)
  }
}

// The page that the marker asks for, with a new token if there's more. Unless the source has
// offsets, it may hold rows that were written since the first page.
fn World.next_fetch(edit self, size: Int) -> Fetch<Row> {
  page = @marker.next_page()
  from = page?.asked_from else @marker.fetch_from()
  place = if page is some(asked) { @places[asked.token] } else { Place { log_size: @log.size } }
  if page is none { @asked_from = from }

  var items = @log.filter(row => @setup.ignores_from or row.time >= from)
  items.sort_by(row => @sort_key(row))
  if @setup.has_offsets {
    items.retain(row => row.version < place.log_size)
    items.remove_range(0, place.offset)
  } else if place.after is some(last) {
    items.retain(row => @sort_key(row) > @sort_key(last))
  }

  var next_token: Text? = none
  if items.size >= size {
    items.truncate(size)
    token = "{@places.size}"
    after = if items.last() is some(last) { last } else { place.after }
    @places[token] = Place { ..place, offset: place.offset + size, after }
    next_token = token
  }

  Fetch { items, started_at: @now, is_full: false, order: @setup.order, next_token }
}

// Half the time, the job passes a capped fetch again instead of asking the source.
fn World.kept_or_next_fetch(edit self, size: Int) -> Fetch<Row> {
  if @capped_fetch is some(kept) and @rng.below(2) == 0 { return kept }
  @next_fetch(size)
}

fn World.deliveries_from(self, fetch: Fetch<Row>) -> List<Delivery<Row>> {
  var due = fetch.items.filter(row => not @delivered.has(row))
  if @setup.order is :newest_first { due.reverse() }
  due.sort_by(row => row.time)

  var deliveries = List<Delivery<Row>>()
  for row in due {
    others = @delivered.filter(other => other.id == row.id and other.time >= @horizon)
    is_known = others.size > 0 or deliveries.any(each => each.item.id == row.id)
    kind: Kind = if is_known { :changed } else { :new }
    is_outdated = others.any(other => row.time < other.time <= fetch.started_at)
    deliveries.push(Delivery { kind, item: row, is_outdated })
  }

  deliveries
}

// Returns whether there's more.
fn World.pass(edit self, fetch: Fetch<Row>) -> Bool {
  cap: Int? = if @uses_caps and @rng.below(4) > 0 { 1 + @rng.below(2) } else { none }
  due = @deliveries_from(fetch)
  expected = due.first_items(cap else due.size)
  is_capped = expected.size < due.size
  @capped_fetch = if is_capped { fetch } else { none }
  is_last = (not fetch.is_full and fetch.next_token is none)
    or (fetch.order is :newest_first and fetch.items.any(row => row.time < @from))
  can_move = fetch.order is :oldest_first and fetch.items.any(row => row.time > @from)
  has_new_token = fetch.next_token is some(token) and token != @next_page?.token
  if expected.is_empty() and not (is_last or can_move or has_new_token) {
    from = @from
    expect @pick(fetch, cap) fails Stuck { at: from }
    return true
  }

  batch = @pick(fetch, cap)
  expect batch.deliveries == expected and batch.has_more == (is_capped or not is_last)
  expect batch.too_old == fetch.items.count(row => row.time < @horizon)
  @delivered.extend(expected.map(each => each.item))
  if is_capped {
    @capped_batches += 1

    // The lookback period waits for the rest of a first page whose token the marker will take.
    begins_pages = not is_last and fetch.next_token is not none and @next_page is none
    if (is_last or can_move) and not begins_pages {
      @move_up_to(fetch, expected[expected.size - 1].item)
    }
  } else {
    @move_on(fetch, is_last, can_move)
  }

  @keep(batch.marker)
  batch.has_more
}

// After a capped batch, the run and its token stay, and the horizon stops short of the last
// delivery.
fn World.move_up_to(edit self, fetch: Fetch<Row>, last: Row) {
  for row in @delivered + fetch.items {
    if row.time <= fetch.started_at {
      latest = min(last.time, @run?.started_at else fetch.started_at)
      @horizon = max(@horizon, min(row.time, latest) - @lookback())
    }
  }

  @from = max(@from, @horizon)
}

fn World.move_on(edit self, fetch: Fetch<Row>, is_last: Bool, can_move: Bool) {
  var reached = @delivered.map(row => row.time)
  reached.retain(time => time <= fetch.started_at and fetch.items.any(row => row.time >= time))

  var run = @run else Run { started_at: fetch.started_at }
  if fetch.next_token is not none or run.reached is not none {
    run.reached = (run.reached else []) + reached
  }

  if is_last or can_move {
    for time in if is_last { run.reached else reached } else { reached } {
      @horizon = max(@horizon, min(time, run.started_at) - @lookback())
    }
  }

  @next_page = none
  if is_last {
    @run = none
    @from = @horizon
    return
  }

  if fetch.next_token is some(token) { @next_page = NextPage { token, asked_from: @asked_from } }
  if can_move or run.reached is not none { @run = run }
  if can_move { @from = fetch.items[fetch.items.size - 1].time }
}

fn World.drop_token(edit self) {
  var marker = copy @marker
  marker.drop_token()
  @next_page = none
  @capped_fetch = none
  @keep(marker)
}

// Saves the marker and reads it back, as a job that's restarted does.
fn World.keep(edit self, marker: Marker<Int, Int>) {
  @marker = json.decode<Marker<Int, Int>>(json.encode(marker))
  expect @marker.horizon == @horizon and @marker.fetch_from() == @from
  expect @marker.next_page() == @next_page
}

fn World.pick(self, fetch: Fetch<Row>, cap: Int?) -> unseen.Batch<Row, Int, Int> {
  unseen.pick(fetch, @marker, @lookback(), row => row.id, row => row.time, row => row.version, cap)
}

// Follows pages of this size to their end, which takes no more of them than the log fills. A
// page that's capped is fetched or passed again.
fn World.catch_up(edit self, size: Int) {
  @capped_batches = 0
  @capped_fetch = none
  var fetches = 0
  while fetches - @capped_batches <= @log.size / size {
    if not @pass(@kept_or_next_fetch(size)) { return }
    fetches += 1
  }

  panic("the pages didn't end")
}

test "nothing is missed or repeated, however pages and writes mix" (setup: Setup, seed: u32) {
  for run in 0..10 {
    var world = World { setup, rng: random.new(Int(seed) * 10 + run), uses_caps: run >= 5 }
    for _ in 0..120 {
      match world.rng.below(16) {
        0..=3 => world.write()
        4..=5 => world.now += world.rng.below(8) * 1s
        6 => world.drop_token()
        7 => {
          // The source cuts its results off, or gives the same token again.
          fetch = world.next_fetch(2)
          next_token = if world.rng.below(2) == 0 { world.next_page?.token } else { none }
          _ = world.pass(Fetch { ..fetch, is_full: true, next_token })
        }
        else => _ = world.pass(world.kept_or_next_fetch(world.rng.below(6)))
      }
    }

    // The first of these ends a run that's under way, and the second looks behind it.
    for _ in 0..2 { world.catch_up(3) }
    expect world.delivered.sorted_by(row => row.version) == world.log
  }
}

test "a source with 30 items a minute and 100 to a page is never stuck, in any order" {
  // This uses only the world's source, so that it can have a longer lookback.
  setup = Setup {
    order: each(Order.all),
    lookback_seconds: 0,
    ignores_from: false,
    has_offsets: false,
  }

  var world = World { setup, rng: random.new(1) }
  var count = 0
  for minute in 1..=60 {
    for _ in 0..30 {
      world.now += 2s
      id = world.log.size
      world.log.push(Row { id, version: id, time: world.now, rank: world.rng.below(100) })
    }

    loop {
      fetch = world.next_fetch(100)
      batch =
        unseen.pick(fetch, world.marker, 5m, row => row.id, row => row.time, row => row.version)
      count += batch.deliveries.size
      world.marker = batch.marker
      if not batch.has_more { break }
    }

    expect count == minute * 30
    expect world.marker.fetch_from() == max(Moment.epoch(), world.now - 5m)
  }
}
