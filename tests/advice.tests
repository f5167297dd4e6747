// Each limit that README.md gives advice on is shown here, and then a job that follows the advice.
import random
import unseen { Cap, Order, Stuck }
import ./helpers { Row, RowBatch, RowMarker, at, outcome, poll, row, six_rows, start }

type Job {
  order: Order = :oldest_first,
  lookback: Duration = 1m,
  now: Int = 1000,
  marker: RowMarker = start(),
  delivered: List<Row> = [],
}

fn Job.pass(
  edit self,
  items: List<Row>,
  is_full: Bool = false,
  next_token: Text? = none,
  cap: Cap? = none,
) -> RowBatch {
  batch = poll(@marker, items, @order, next_token, is_full, @now, @lookback, cap)
  @marker = batch.marker
  @delivered.extend(batch.deliveries.map(each => each.item))
  batch
}

fn Job.has_no_repeats(self) -> Bool {
  Set.of(@delivered.map(r => (r.id, r.version))).size == @delivered.size
}

fn oldest_first(rows: [Row], from: Moment) -> List<Row> {
  rows.filter(r => at(r.second) >= from).sorted_by(r => r.second)
}

// ## An edit between numbered pages

// Asks for the first page from the point to fetch from, and passes it with no token.
fn Job.pass_first_page(edit self, rows: [Row], size: Int) -> RowBatch {
  items = copy oldest_first(rows, @marker.fetch_from()).first_items(size)
  @pass(items, is_full: items.size >= size)
}

test "an edit between numbered pages loses another item" {
  var job = Job {}, rows = six_rows()
  _ = job.pass(rows[..3], next_token: "3")
  rows[0] = row("a", 1000, version: 2)
  expect outcome(job.pass(oldest_first(rows, at(0))[3..]))
    == "new e1, new f1, new a2; done from 940"
}

test "a job that only asks for first pages gets that item" {
  var job = Job {}, rows = six_rows()
  expect outcome(job.pass_first_page(rows, 3)) == "new a1, new b1, new c1; more from 300"
  rows[0] = row("a", 1000, version: 2)
  expect outcome(job.pass_first_page(rows, 3)) == "new d1, new e1; more from 500"
  expect outcome(job.pass_first_page(rows, 3)) == "new f1, new a2; more from 1000"
  expect outcome(job.pass_first_page(rows, 3)) == "; done from 940"
}

test "it gets every row, whatever is edited or deleted between its pages" (seed: u32) {
  var rng = random.new(Int(seed)), job = Job {}

  // Pairs of rows tie, which is fewer than a page holds.
  var rows = List.filled_by(20, index => row("{index}", index / 2 * 100))
  for _ in 0..15 {
    _ = job.pass_first_page(rows, 3)
    job.now += 1 + rng.below(100)
    index = rng.below(rows.size)
    if rng.below(3) == 0 {
      _ = rows.remove(index)
    } else {
      rows[index] = row(rows[index].id, job.now, rows[index].version + 1)
    }
  }

  while job.pass_first_page(rows, 3).has_more {}
  expect rows.all(r => job.delivered.has(r)) and job.has_no_repeats()
}

test "it's stuck when a page's worth of items tie, until it has a larger page or takes a token" {
  ties = each(3, 4)
  rows = List.filled_by(ties, index => row("{index}", 100)) + [row("later", 200)]
  var job = Job {}
  _ = job.pass_first_page(rows, 3)
  expect job.pass_first_page(rows, 3) fails Stuck { at: at(100) }

  if each(true, false) {
    _ = job.pass_first_page(rows, ties + 1)
  } else {
    _ = job.pass(rows[..3], next_token: "3")
    _ = job.pass(rows[3..])
  }

  expect job.delivered == rows
}

// ## A source with a token on every page

test "an empty page with the same token is stuck, and ends the pages if it's passed with none" {
  var job = Job { now: 210 }
  expect outcome(job.pass([row("a", 100), row("b", 200)], next_token: "A"))
    == "new a1, new b1; more from 200, page A asked from 0"
  expect job.pass([], next_token: "A") fails Stuck { at: at(200) }
  expect outcome(job.pass([])) == "; done from 140"

  job.now = 270
  expect outcome(job.pass([row("c", 190), row("b", 200)])) == "new c1; done from 140"
}

// Polls a source that gives two rows to a page, and ends with an empty page and the same token.
fn Job.poll_to_empty_page(edit self, rows: [Row], follows_advice: Bool) {
  loop {
    next = @marker.next_page()
    offset = next?.token.to_int() else 0
    rest = oldest_first(rows, next?.asked_from else @marker.fetch_from())[offset..]
    items = copy rest.first_items(2)
    token = "{offset + items.size}"

    is_end = items.is_empty() and token == next?.token
    batch = @pass(items, next_token: if is_end and follows_advice { none } else { token })
    if not batch.has_more { return }
  }
}

test "a job that's stuck at every end misses a late arrival, until it follows the advice" {
  var job = Job { now: 210 }, rows: List<Row> = [row("a", 100), row("b", 200)]
  for minute in 0..5 {
    expect job.poll_to_empty_page(rows, follows_advice: false) fails Stuck { .. }
    job.marker.drop_token()
    job.now += 60
    rows.push(if minute == 0 { row("late", 190) } else { row("{minute}", job.now) })
  }

  expect not job.delivered.has(row("late", 190))
  for _ in 0..2 { job.poll_to_empty_page(rows, follows_advice: true) }
  expect job.delivered.sorted_by(r => r.second) == oldest_first(rows, at(0))
}

test "a job that passes no token for the end is never stuck, and gets each late arrival" (
  seed: u32,
) {
  var rng = random.new(Int(seed)), job = Job {}, rows = List<Row>()
  for _ in 0..20 {
    job.now += rng.below(90)
    for _ in 0..rng.below(4) { rows.push(row("{rows.size}", job.now - rng.below(61))) }
    job.poll_to_empty_page(rows, follows_advice: true)
    expect job.delivered.sorted_by(r => r.id) == rows.sorted_by(r => r.id)
  }
}

// ## A latest edit that's marked outdated

test "the latest edit is outdated if it has an earlier timestamp" {
  var job = Job {}
  expect outcome(job.pass([row("a", 101)])) == "new a1; done from 41"
  expect outcome(job.pass([row("a", 100, version: 2), row("a", 101)]))
    == "changed a2 (outdated); done from 41"
}

test "a job that compares versions stores each item's latest, however the edits are dated" (
  seed: u32,
  order: Order,
) {
  var rng = random.new(Int(seed)), job = Job { order }
  var log = List<Row>(), latest = Map<Text, Int>(), stored = Map<Text, Int>()
  for _ in 0..20 {
    job.now += rng.below(30)
    for _ in 0..rng.below(4) {
      // An edit is dated up to a lookback early, or wrongly in the future.
      id = "{rng.below(3)}"
      latest[id] = log.size
      log.push(row(id, job.now + 20 - rng.below(81), version: log.size))
    }

    var items = oldest_first(log, job.marker.fetch_from())
    if order is :newest_first { items.reverse() }
    for each in job.pass(items).deliveries {
      if stored.get(each.item.id) is some(newer) and newer > each.item.version { continue }
      stored[each.item.id] = each.item.version
    }

    expect stored == latest
  }
}

// ## A feed that holds only its latest items

test "a stuck fetch that's passed again as not full delivers nothing, and frees the marker" {
  var job = Job { order: :newest_first, now: 110 }
  expect outcome(job.pass([row("a", 100)])) == "new a1; done from 40"

  job.now = 510
  items: List<Row> = [row("d", 500), row("c", 400), row("b", 300)]
  expect outcome(job.pass(items, is_full: true)) == "new b1, new c1, new d1; more from 40"
  expect job.pass(items, is_full: true) fails Stuck { at: at(40) }
  expect outcome(job.pass(items)) == "; done from 440"

  job.now = 610
  batch = job.pass([row("e", 600), row("d", 500), row("c", 400)], is_full: true)
  expect outcome(batch) == "new e1; done from 540" and batch.too_old == 1
}

// Polls a feed of the latest 20 items, which gains one a minute.
fn Job.poll_feed(edit self, minute: Int, follows_advice: Bool) {
  @now = minute * 60
  items = List.filled_by(min(20, minute + 1), age => row("{minute - age}", (minute - age) * 60))
  loop {
    batch = @pass(items, is_full: items.size == 20) catch stuck {
      if not follows_advice { fail stuck }
      @pass(items, is_full: false)
    }

    if not batch.has_more { return }
  }
}

test "one outage leaves a feed stuck at every poll, until the job follows the advice once" {
  var job = Job { order: :newest_first, lookback: 5m }
  for minute in 0..=30 { job.poll_feed(minute, follows_advice: false) }
  for minute in 45..100 {
    expect job.poll_feed(minute, follows_advice: false) fails Stuck { at: at(25 * 60) }
  }

  job.poll_feed(100, follows_advice: true)
  for minute in 101..=120 { job.poll_feed(minute, follows_advice: false) }
  expect job.delivered.map(r => r.second / 60) == List.filled_by(121, minute => minute)
}

// Some outages outlast the feed, and some lookbacks do.
type Minutes = Int where 1 <= it <= 30

test "a job that follows the advice loses just what left the feed, with a marker that stays small" (
  gaps: [Minutes; 8],
  lookback_minutes: Minutes,
) {
  var job = Job { order: :newest_first, lookback: lookback_minutes * 1m }
  var minute = 0, expected = List<Int>()
  for gap in gaps {
    minute += gap
    job.poll_feed(minute, follows_advice: true)
    for held in max(0, minute - 19)..=minute { _ = expected.push_unique(held) }
    expect job.delivered.map(r => r.second / 60) == expected
    expect job.marker.horizon == at(max(0, minute - lookback_minutes) * 60)
  }
}

// ## A kept fetch that's full, and has no token

// Polls a source with a size limit, and passes each fetch again for as long as there's more.
fn Job.poll_with_kept_fetches(edit self, rows: [Row], limit: Int, cap: Cap, follows_advice: Bool) {
  loop {
    items = copy oldest_first(rows, @marker.fetch_from()).first_items(limit)
    is_full = items.size >= limit
    var has_more = @pass(items, is_full, cap: cap).has_more
    while has_more {
      batch = @pass(items, is_full, cap: cap) catch stuck {
        if not follows_advice { fail stuck }
        break
      }

      has_more = batch.has_more
    }

    if not has_more { return }
  }
}

test "a kept fetch is stuck once it's used up, and asking the source again gets the rest" {
  var job = Job {}, rows = six_rows()
  expect job.poll_with_kept_fetches(rows, limit: 4, cap: 2, follows_advice: false) fails Stuck {
    at: at(400),
  }

  job.poll_with_kept_fetches(rows, limit: 4, cap: 2, follows_advice: true)
  expect job.delivered == rows
}

type SmallCap = Int where 1 <= it <= 5

test "a job that asks the source when a kept fetch is stuck gets each row once" (
  seed: u32,
  cap: SmallCap,
) {
  var rng = random.new(Int(seed)), job = Job {}, rows = List<Row>()
  for _ in 0..10 {
    job.now += 1 + rng.below(90)
    for _ in 0..rng.below(8) {
      // No more than three rows tie, which is fewer than a fetch holds.
      second = job.now - rng.below(61)
      if rows.count(r => r.second == second) < 3 { rows.push(row("{rows.size}", second)) }
    }

    job.poll_with_kept_fetches(rows, limit: 4, cap, follows_advice: true)
    expect job.delivered.sorted_by(r => r.id) == rows.sorted_by(r => r.id)
  }
}

test "that job is still told when the source itself is stuck" {
  var job = Job {}
  ties = List.filled_by(5, index => row("{index}", 100))
  expect job.poll_with_kept_fetches(ties, limit: 4, cap: 2, follows_advice: true) fails Stuck {
    at: at(100),
  }
}
