// Examples of `pick`, by subject. Unless a call of `poll` says otherwise, its fetch started at
// second 1000, is unordered, isn't full and has no token, the lookback is a minute, and there's no
// cap. tests/ has the simulations.
import json
import sim
import tasks
import ./tests/helpers {
  Row, RowMarker, at, dropped, next_step, outcome, poll, row, shown, six_rows, start,
}

// ## New and changed items

test "overlapping fetches deliver each item once" {
  first = poll(start(), [row("a", 1), row("b", 2)])
  expect shown(first) == "new a1, new b1"
  expect shown(poll(first.marker, [row("a", 1), row("b", 2), row("c", 3)])) == "new c1"
}

test "an item that ties with one already delivered is delivered" {
  first = poll(start(), [row("a", 5)])
  expect shown(poll(first.marker, [row("b", 5), row("a", 5)])) == "new b1"
}

test "an edit is delivered as a change, whether or not it moves the timestamp" {
  first = poll(start(), [row("a", 5)])
  second = each(4, 5, 6)
  expect shown(poll(first.marker, [row("a", second, version: 2)]))
    == if second < 5 { "changed a2 (outdated)" } else { "changed a2" }
}

test "a stale copy doesn't bring an earlier version back" {
  first = poll(start(), [row("a", 5)])
  second = poll(first.marker, [row("a", 6, version: 2)])
  stale = poll(second.marker, [row("a", 5)])
  expect shown(stale) == ""
  expect shown(poll(stale.marker, [row("a", 6, version: 2)])) == ""
}

test "an edit that's undone is delivered only if its version includes the timestamp" {
  var by_hash = start(), with_time = Marker<Text, (Int, Int)>.new(at(0))
  for second, hash in [7, 8, 7] {
    items: List<Row> = [row("a", second, hash)]
    plain = poll(by_hash, items)
    expect plain.deliveries.is_empty() == (second == 2)
    by_hash = plain.marker

    fetch = Fetch { items, started_at: at(second), is_full: false, order: :unordered }
    timed = pick(fetch, with_time, 10s, r => r.id, r => at(r.second), r => (r.second, r.version))
    expect timed.deliveries.size == 1
    with_time = timed.marker
  }
}

// ## Outdated versions

test "a version is outdated by the latest that's remembered of its own item" {
  first = poll(start(), [row("a", 3), row("a", 7, version: 3), row("b", 2), row("c", 9)])
  items: List<Row> = [row("a", 5, version: 2), row("b", 4, version: 2), row("a", 8, version: 4)]
  expect shown(poll(first.marker, items)) == "changed b2, changed a2 (outdated), changed a4"
}

test "a future version outdates nothing until the clock reaches it, and hides none that does" {
  first = poll(start(), [row("a", 5), row("a", 900, version: 2)], now: 10, lookback: 10s)
  items: List<Row> = [row("a", 4, version: 3), row("a", 6, version: 4)]
  expect shown(poll(first.marker, items, now: 899, lookback: 10s))
    == "changed a3 (outdated), changed a4"
  expect shown(poll(first.marker, items, now: 900, lookback: 10s))
    == "changed a3 (outdated), changed a4 (outdated)"
}

test "a version that's re-dated in the same fetch outdates by the timestamp that it had before" {
  first = poll(start(), [row("a", 3)])
  expect shown(poll(first.marker, [row("a", 5, version: 2), row("a", 7)])) == "changed a2"
}

// ## The order of deliveries

test "a log's ties are delivered oldest first, whichever way round it's listed" {
  log: List<Row> = [row("b", 99), row("a", 100), row("a", 100, version: 2), row("c", 101)]
  order = each(Order.oldest_first, Order.newest_first)
  batch = poll(start(), if order is :newest_first { log.reversed() } else { log }, order)
  expect shown(batch) == "new b1, new a1, changed a2, new c1"
  expect batch.marker.fetch_from() == at(41)
}

test "an unordered source's ties keep the order that they were fetched in" {
  items: List<Row> = [row("a", 100, version: 2), row("b", 99), row("a", 100)]
  expect shown(poll(start(), items, :unordered)) == "new b1, new a2, changed a1"
}

test "two versions that tie in a full fetch are turned round only if it's newest first" {
  order = each(Order.all)
  batch = poll(start(), [row("a", 5, version: 2), row("a", 5)], order, is_full: true)
  expect shown(batch)
    == if order is :newest_first { "new a1, changed a2" } else { "new a2, changed a1" }
}

test "a full fetch of newest-first ties is turned round, holds the marker and then is stuck" {
  ties: List<Row> = [row("z", 100), row("y", 100), row("x", 100)]
  first = poll(start(), ties, :newest_first, is_full: true)
  expect shown(first) == "new x1, new y1, new z1"
  expect first.has_more and first.marker.fetch_from() == at(0)
  expect poll(first.marker, ties, :newest_first, is_full: true) fails Stuck { at: at(0) }
}

test "newest-first edits that tie with a delivered version come oldest first" {
  first = poll(start(), [row("a", 100)], :newest_first)
  expect shown(first) == "new a1"
  items = [3, 2, 1].map(version => row("a", 100, version))
  expect shown(poll(first.marker, items, :newest_first)) == "changed a2, changed a3"
}

test "ties go by the stated order, even if the fetch isn't in it" {
  items: List<Row> = [row("p", 90), row("r", 100), row("q", 100), row("o", 90)]
  expect shown(poll(start(), items, :newest_first)) == "new o1, new p1, new q1, new r1"
}

test "a version that's listed twice among newest-first ties takes its older place" {
  items = ["b", "c", "b", "a"].map(id => row(id, 100))
  expect shown(poll(start(), items, :newest_first)) == "new a1, new b1, new c1"
}

test "an unsorted fetch with repeats is delivered oldest first, once each" {
  items: List<Row> = [row("a", 7, version: 2), row("c", 5), row("b", 5), row("a", 3), row("c", 5)]
  expect shown(poll(start(), items)) == "new a1, new c1, new b1, changed a2"
}

// ## The lookback period

test "the start is included, and what's before it isn't" {
  expect shown(poll(start(), [row("a", -1), row("b", 0)])) == "new b1"
}

test "a version that's listed both before the start and after it is delivered at its later place" {
  items: List<Row> = [row("a", 90), row("b", 120), row("a", 150)]
  batch = poll(Marker.new(at(100)), items, :oldest_first)
  expect outcome(batch) == "new b1, new a1; done from 100" and batch.too_old == 1
  expect batch.deliveries[1].item == row("a", 150)
}

test "a late arrival is delivered up to the very edge of the lookback period" {
  first = poll(start(), [row("a", 50)], lookback: 10s)
  expect first.marker.fetch_from() == at(40)
  second = poll(first.marker, [row("b", 39), row("c", 40), row("a", 50)], lookback: 10s)
  expect shown(second) == "new c1" and second.too_old == 1
}

test "what leaves the lookback period is forgotten, and isn't delivered again" {
  items: List<Row> = [row("a", 39), row("b", 40), row("c", 50)]
  first = poll(start(), items, lookback: 10s)
  expect first.marker.seen.keys().map(key => key.0) == ["b", "c"]
  expect shown(poll(first.marker, items, lookback: 10s)) == ""
}

test "an edit to a forgotten item is delivered as new" {
  first = poll(start(), [row("a", 5), row("b", 50)], lookback: 10s)
  expect shown(poll(first.marker, [row("b", 50), row("a", 51, version: 2)], lookback: 10s))
    == "new a2"
}

test "neither a longer lookback nor a clock that jumps back moves the marker back" {
  items: List<Row> = [row("a", 5), row("b", 50)]
  first = poll(start(), items, lookback: 10s)
  expect poll(first.marker, items, lookback: 1h).marker == first.marker
  expect poll(first.marker, items, now: 0, lookback: 10s).marker == first.marker
}

test "ties are told apart even with no lookback" {
  first = poll(start(), [row("a", 4), row("b", 5)], lookback: 0s)
  expect first.marker.fetch_from() == at(5)
  expect shown(poll(first.marker, [row("b", 5), row("c", 5)], lookback: 0s)) == "new c1"
}

test "a negative lookback is refused" {
  sim.allow_panics(1)
  lookback: Duration = each(-1us, -10s)
  expect Lookback.of(lookback) is none

  // This doesn't go through `poll`, whose own parameter would refuse it first.
  fetch = Fetch { items: [row("a", 5)], started_at: at(5), is_full: false, order: :unordered }
  expect tasks.isolated(
    () => pick(fetch, start(), lookback, r => r.id, r => at(r.second), r => r.version).too_old
  ) fails tasks.StopReport { reason: :panic, .. }
}

test "a shorter lookback applies at once, even to what arrived behind a run of full fetches" {
  older: List<Row> = [row("a", 95), row("b", 99)]
  first = poll(start(), older, :oldest_first, is_full: true, now: 100, lookback: 10s)
  second = poll(first.marker, [row("b", 99)], now: 101, lookback: 5s)
  expect first.marker.horizon == at(89) and second.marker.horizon == at(94)

  third = poll(second.marker, [row("c", 93), row("d", 94)], now: 102, lookback: 5s)
  expect shown(third) == "new d1" and third.too_old == 1
}

test "a longer lookback covers the items that are dated from then on" {
  first = poll(start(), [row("a", 50)], now: 50, lookback: 10s)
  second = poll(first.marker, [row("a", 50), row("c", 100)], now: 100, lookback: 1m)
  expect shown(poll(second.marker, [row("b", 51)], now: 111, lookback: 1m)) == "new b1"
}

// ## Re-dated versions

test "a version is remembered by the latest timestamp that it was seen with" {
  var marker = start()
  for second in [5, 14, 5] {
    marker = poll(marker, [row("a", second)], lookback: 10s).marker
  }

  marker = poll(marker, [row("b", 20)], lookback: 10s).marker
  expect shown(poll(marker, [row("a", 14), row("b", 20)], lookback: 10s)) == ""
}

test "a re-dated version is repeated if it's forgotten before its new timestamp is fetched" {
  first = poll(start(), [row("a", 5)], now: 5, lookback: 10s)

  // The source has re-dated a to 55 by now, but the size limit cuts it off.
  items: List<Row> = [row("b", 20), row("c", 50)]
  second = poll(first.marker, items, :oldest_first, is_full: true, now: 60, lookback: 10s)
  third = poll(second.marker, [row("c", 50), row("a", 55)], now: 60, lookback: 10s)
  expect shown(third) == "new a1"
  expect shown(poll(third.marker, [row("c", 50), row("a", 55)], now: 61, lookback: 10s)) == ""
}

test "a re-dated version isn't repeated if it's fetched before the horizon passes it" {
  first = poll(start(), [row("a", 5)], now: 5, lookback: 10s)
  items: List<Row> = [row("b", 20), row("c", 50), row("a", 55)]
  second = poll(first.marker, items, now: 60, lookback: 10s)
  expect shown(second) == "new b1, new c1"
  expect shown(poll(second.marker, items, now: 61, lookback: 10s)) == ""
}

test "a new timestamp isn't remembered from a fetch that's stuck" {
  first = poll(start(), [row("a", 5)], now: 5, lookback: 10s)
  redated: List<Row> = [row("a", 55)]
  expect poll(first.marker, redated, is_full: true, now: 60) fails Stuck { at: at(0) }
  second = poll(first.marker, [row("c", 50)], now: 60, lookback: 10s)
  expect shown(poll(second.marker, redated, now: 61, lookback: 10s)) == "new a1"
}

// ## Items in the future, and a source that has stalled

test "an item that's dated in the future is delivered once, and hides no others" {
  future = row("z", 4_000_000_000)
  first = poll(start(), [future], now: 100, lookback: 10s)
  expect shown(first) == "new z1" and first.marker.fetch_from() == at(0)
  expect shown(poll(first.marker, [row("a", 95), future], now: 160, lookback: 10s)) == "new a1"
}

test "the marker waits for a source that has stalled" {
  first = poll(start(), [row("a", 50)], now: 50, lookback: 10s)
  expect poll(first.marker, [row("a", 50)], now: 9000, lookback: 10s).marker == first.marker
  expect poll(first.marker, [], now: 9000, lookback: 10s).marker == first.marker
}

test "a future item doesn't end the wait for a source that has stalled" {
  items: List<Row> = [row("a", 50), row("z", 4_000_000_000)]
  first = poll(start(), items, now: 50, lookback: 10s)
  second = poll(first.marker, items, now: 9000, lookback: 10s)
  expect second.marker.fetch_from() == at(40)
  expect shown(poll(second.marker, items + [row("b", 51)], now: 9060, lookback: 10s)) == "new b1"
}

test "a future item counts like any other once the clock reaches it" {
  items: List<Row> = [row("a", 50), row("z", 500)]
  first = poll(start(), items, now: 499, lookback: 10s)
  expect first.marker.fetch_from() == at(40)
  expect poll(first.marker, items, now: 500, lookback: 10s).marker.fetch_from() == at(490)
}

test "the marker stays small when all that's fetched is a little ahead of the clock" {
  var marker = start()
  for now in 0..200 {
    batch = poll(marker, [row("a", now + 2, version: now)], now: now, lookback: 10s)
    expect batch.deliveries.size == 1 and batch.marker.seen.size <= 13
    marker = batch.marker
  }
}

// ## Full fetches

test "a full fetch resumes at its last timestamp, where ties may have been cut off" {
  first = poll(start(), [row("a", 30), row("b", 50)], :oldest_first, is_full: true, lookback: 10s)
  expect first.has_more and first.marker.fetch_from() == at(50)
  second = poll(first.marker, [row("b", 50), row("c", 50)], lookback: 10s)
  expect shown(second) == "new c1"
  expect not second.has_more and second.marker.fetch_from() == at(40)
}

test "a full fetch of repeats isn't stuck if it gives a later point to fetch from" {
  first = poll(start(), [row("a", 1), row("b", 2), row("c", 3)])
  second = poll(first.marker, [row("a", 1), row("b", 2)], :oldest_first, is_full: true)
  expect shown(second) == "" and second.marker.fetch_from() == at(2)
}

test "an item that arrives behind a slow run of full fetches is found afterward" {
  older: List<Row> = [row("a", 95), row("b", 99)]
  first = poll(start(), older, :oldest_first, is_full: true, now: 100, lookback: 10s)
  newer: List<Row> = [row("b", 99), row("c", 150)]
  second = poll(first.marker, newer, :oldest_first, is_full: true, now: 160, lookback: 10s)
  third = poll(second.marker, [row("c", 150)], now: 220, lookback: 10s)
  expect third.marker.fetch_from() == at(90)

  items: List<Row> = [row("late", 91), row("a", 95), row("b", 99), row("c", 150)]
  fourth = poll(third.marker, items, now: 280, lookback: 10s)
  expect shown(fourth) == "new late1" and fourth.marker.fetch_from() == at(140)
}

test "the marker stays small through a long backlog" {
  var marker = start()
  for second in 0..200 {
    items: List<Row> = [row("{second}", second), row("{second + 1}", second + 1)]
    marker = poll(marker, items, :oldest_first, is_full: true, lookback: 10s).marker
    expect marker.seen.size <= 11
  }
}

test "more ties than fit in a fetch are stuck, until the limit is raised" {
  ties: List<Row> = [row("a", 5), row("b", 5)]
  first = poll(start(), ties, :oldest_first, is_full: true)
  expect poll(first.marker, ties, :oldest_first, is_full: true) fails Stuck { at: at(5) }
  expect shown(poll(first.marker, ties + [row("c", 5)])) == "new c1"
}

test "ties in the future hold up newer arrivals while they're stuck, but lose none" {
  ties: List<Row> = [row("y", 5000), row("z", 5000)]
  first = poll(start(), ties, :oldest_first, is_full: true, now: 50, lookback: 10s)
  expect poll(first.marker, ties, :oldest_first, is_full: true, now: 900) fails Stuck {
    at: at(5000),
  }

  second = poll(first.marker, ties, now: 900, lookback: 10s)
  expect second.marker.fetch_from() == at(0)
  expect shown(poll(second.marker, ties + [row("a", 60)], now: 960, lookback: 10s)) == "new a1"
}

test "a full fetch that can't move the marker still delivers what's unseen" {
  order = each(Order.all)
  first = poll(start(), [row("a", 0), row("b", 0)], order, is_full: true)
  expect shown(first) == if order is :newest_first { "new b1, new a1" } else { "new a1, new b1" }
  expect first.has_more and first.marker.fetch_from() == at(0)
}

test "a full fetch that's empty, or has only items that weren't asked for, is stuck" {
  order = each(Order.all)
  expect poll(start(), [], order, is_full: true) fails Stuck { at: at(0) }
  expect poll(start(), [row("a", -2), row("b", -1)], order, is_full: true) fails Stuck { at: at(0) }
}

test "a full fetch holds the marker unless it's both said and seen to be oldest first" {
  rising: List<Row> = [row("a", 30), row("b", 50)]
  order = each(Order.all)
  items = if order is :unordered { rising } else { rising.reversed() }
  first = poll(start(), items, order, is_full: true, lookback: 10s)
  expect shown(first) == "new a1, new b1"
  expect first.has_more and first.marker.fetch_from() == at(0)
  expect poll(first.marker, items, order, is_full: true, lookback: 10s) fails Stuck { at: at(0) }
}

test "a full feed of the latest items is complete once it reaches back past the marker" {
  past: List<Row> = [row("c", 50), row("b", 30), row("a", -1)]
  batch = poll(start(), past, :newest_first, is_full: true, lookback: 10s)
  expect not batch.has_more and batch.marker.fetch_from() == at(40)

  level: List<Row> = [row("c", 50), row("a", 0)]
  expect poll(start(), level, :newest_first, is_full: true, lookback: 10s).has_more

  unsorted: List<Row> = [row("b", 30), row("c", 50), row("a", -1)]
  expect poll(start(), unsorted, :newest_first, is_full: true, lookback: 10s).has_more
}

expect "{Stuck { at: at(5) }}"
  == "a full fetch from 1970-01-01T00:00:05.000Z made no progress, and needs a larger limit"

// ## Pages

test "newest-first pages move the marker once they end, by the newest of them" {
  first = poll(start(), [row("d", 190), row("c", 170)], :newest_first, "A")
  expect shown(first) == "new c1, new d1"
  expect next_step(first) == "more from 0, page A asked from 0"

  last = poll(first.marker, [row("b", 150), row("a", 100)], :newest_first)
  expect shown(last) == "new a1, new b1" and next_step(last) == "done from 130"
}

test "what arrives behind slow pages is found afterward, even if the last ones are empty" {
  first = poll(start(), [row("a", 190)], :unordered, "A", now: 200)
  expect shown(first) == "new a1"
  second = poll(first.marker, [row("b", 390)], :unordered, "B", now: 400)
  expect shown(second) == "new b1"
  third = poll(second.marker, [], :unordered, "C", now: 410)
  expect shown(third) == "" and next_step(third) == "more from 0, page C asked from 0"
  last = poll(third.marker, [], :unordered, now: 420)
  expect shown(last) == "" and next_step(last) == "done from 140"

  again = poll(last.marker, [row("b", 390), row("x", 145), row("a", 190)], :unordered, now: 430)
  expect shown(again) == "new x1" and next_step(again) == "done from 330"
}

test "oldest-first pages get through ties, and start again where they were if a token is dropped" {
  first = poll(start(), [row("a", 100), row("b", 100)], :oldest_first, "A")
  expect shown(first) == "new a1, new b1" and first.marker.horizon == at(40)
  expect next_step(first) == "more from 100, page A asked from 0"
  second = poll(first.marker, [row("c", 100), row("d", 100)], :oldest_first, "B")
  expect shown(second) == "new c1, new d1"
  expect next_step(second) == "more from 100, page B asked from 0"

  third = poll(dropped(second.marker), [row("a", 100), row("b", 100)], :oldest_first, "C")
  expect shown(third) == "" and next_step(third) == "more from 100, page C asked from 100"
  last = poll(third.marker, [row("c", 100), row("d", 100), row("e", 150)], :oldest_first)
  expect shown(last) == "new e1" and next_step(last) == "done from 90"
}

test "a run outlasts its token, which is new again once it's dropped" {
  first = poll(start(), [row("b", 190)], :newest_first, "A", now: 200)
  second = poll(dropped(first.marker), [row("b", 190)], :newest_first, "A", now: 400)
  expect next_step(second) == "more from 0, page A asked from 0"
  last = poll(dropped(second.marker), [row("c", 390), row("b", 190)], :newest_first, now: 410)
  expect next_step(last) == "done from 140"
}

test "a new token is progress, and the same one again is stuck" {
  items: List<Row> = [row("b", 190), row("a", 180)]
  first = poll(start(), items, :newest_first, "A")
  expect shown(first) == "new a1, new b1"
  second = poll(first.marker, items, :newest_first, "B")
  expect shown(second) == "" and next_step(second) == "more from 0, page B asked from 0"
  expect poll(second.marker, items, :newest_first, "B") fails Stuck { at: at(0) }
}

test "the same token again isn't stuck if its page delivers something or moves the marker" {
  first = poll(start(), [row("a", 100)], :unordered, "A")
  expect shown(poll(first.marker, [row("b", 90)], :unordered, "A")) == "new b1"
  expect next_step(poll(first.marker, [row("a", 100)], :oldest_first, "A"))
    == "more from 100, page A asked from 0"
}

test "tokens that go round in a circle are progress, until one comes twice in a row" {
  var marker = start()
  for token in ["A", "B", "A"] {
    batch = poll(marker, [], :oldest_first, token)
    expect outcome(batch) == "; more from 0, page {token} asked from 0"
    marker = batch.marker
  }

  expect poll(marker, [], :oldest_first, "A") fails Stuck { at: at(0) }
}

test "a newest-first page that reaches back past the marker is the last, even with a token" {
  first = poll(Marker.new(at(100)), [row("c", 190), row("b", 150)], :newest_first, "A")
  expect shown(first) == "new b1, new c1"
  last = poll(first.marker, [row("a", 120), row("z", 90)], :newest_first, each("A", "B"))
  expect shown(last) == "new a1" and last.too_old == 1 and next_step(last) == "done from 130"
}

test "an older version on a later page is outdated unless it ties, and an empty token is none" {
  first = poll(start(), [row("a", 190, version: 2), row("b", 150, version: 2)], :newest_first, "A")
  expect shown(first) == "new b2, new a2"
  last = poll(first.marker, [row("b", 150), row("a", 140)], :newest_first, "")
  expect shown(last) == "changed a1 (outdated), changed b1" and next_step(last) == "done from 130"
}

test "a future version on an earlier page neither outdates an edit nor moves the horizon" {
  first = poll(start(), [row("f", 900), row("b", 120)], :newest_first, "A", now: 200)
  expect shown(first) == "new b1, new f1"
  last = poll(first.marker, [row("f", 110, version: 2)], :newest_first, now: 200)
  expect shown(last) == "changed f2" and next_step(last) == "done from 60"

  // That goes by when its own page started, and not the last one.
  expect next_step(poll(first.marker, [], :newest_first, now: 1000)) == "done from 60"
}

test "a full page with no token leaves none, and its run goes on" {
  first = poll(start(), [row("b", 190)], :newest_first, "A", now: 200)
  expect shown(first) == "new b1"
  older: List<Row> = [row("a", 150)]
  second = poll(first.marker, older, :newest_first, is_full: true, now: 200)
  expect shown(second) == "new a1" and next_step(second) == "more from 0"
  expect poll(second.marker, older, :newest_first, is_full: true, now: 200) fails Stuck {
    at: at(0),
  }

  last = poll(second.marker, [row("c", 390), row("b", 190)], :newest_first, now: 400)
  expect next_step(last) == "done from 140"
}

test "a full page with no token and nothing unseen is stuck" {
  items: List<Row> = [row("a", 150)]
  first = poll(start(), items, :unordered, "A")
  expect poll(first.marker, items, :unordered, each(none, ""), is_full: true) fails Stuck {
    at: at(0),
  }
}

test "each page's order is judged alone" {
  first = poll(start(), [row("b", 120), row("a", 110)], :oldest_first, "A")
  expect next_step(first) == "more from 0, page A asked from 0"
  second = poll(first.marker, [row("c", 100)], :oldest_first, "B")
  expect next_step(second) == "more from 100, page B asked from 0"
  expect second.marker.horizon == at(40)
  expect next_step(poll(second.marker, [], :oldest_first)) == "done from 60"
}

test "pages carry on a run of full fetches that's under way" {
  first = poll(start(), [row("a", 190)], :oldest_first, is_full: true, now: 200)
  second = poll(first.marker, [row("a", 190), row("b", 390)], :oldest_first, "A", now: 400)
  expect next_step(second) == "more from 390, page A asked from 190"
  expect next_step(poll(second.marker, [], :oldest_first, now: 410)) == "done from 140"
}

test "if the clock steps back between pages, their run began at the earliest time that it gave" {
  first = poll(start(), [row("a", 190)], :newest_first, "A", now: 200)
  expect shown(first) == "new a1"
  second = poll(first.marker, [], :newest_first, "B", now: 150)
  expect shown(second) == "" and second.has_more
  expect outcome(poll(second.marker, [], :newest_first, now: 210)) == "; done from 90"
}

test "an empty fetch moves the horizon only at the end of a run that has had a token" {
  token: Text? = each(none, "", "A")
  first = poll(start(), [row("a", 100)], :oldest_first, token, is_full: true)
  last = poll(first.marker, [], :oldest_first, lookback: 10s)
  expect next_step(last) == if token == "A" { "done from 90" } else { "done from 40" }
}

test "pages that are all empty leave the marker as it was" {
  order = each(Order.all)
  expect poll(poll(start(), [], order, "A").marker, [], order).marker == start()
}

test "a token can be any text" (token: Text) {
  batch = poll(start(), [], :unordered, token)
  expect batch.has_more == (token != "")
  expect (batch.marker.next_page()?.token else "") == token
}

// ## Caps

test "a cap leaves the later deliveries for the next batch" {
  items: List<Row> = [row("a", 150), row("b", 160), row("c", 170)]
  first = poll(start(), items, :oldest_first, cap: 2)
  expect shown(first) == "new a1, new b1" and next_step(first) == "more from 100"

  restored = json.decode<RowMarker>(json.encode(first.marker))
  last = poll(restored, items, :oldest_first, cap: 2)
  expect shown(last) == "new c1" and next_step(last) == "done from 110"
}

test "a batch that just fills its cap has no more" {
  batch = poll(start(), [row("a", 150), row("b", 160), row("c", 170)], :oldest_first, cap: 3)
  expect shown(batch) == "new a1, new b1, new c1" and next_step(batch) == "done from 110"
}

test "a cap may fall among ties" {
  items: List<Row> = [row("a", 150, version: 2), row("a", 150)]
  first = poll(start(), items, :newest_first, cap: 1)
  expect shown(first) == "new a1" and first.has_more
  last = poll(first.marker, items, :newest_first, cap: 1)
  expect shown(last) == "changed a2" and next_step(last) == "done from 90"
}

test "a cap may fall among ties even with no lookback" {
  ties: List<Row> = [row("a", 100), row("b", 100), row("c", 100)]
  first = poll(start(), ties, :oldest_first, lookback: 0s, cap: 2)
  expect outcome(first) == "new a1, new b1; more from 100"
  last = poll(first.marker, ties, :oldest_first, lookback: 0s, cap: 2)
  expect outcome(last) == "new c1; done from 100"
}

test "what's seen, listed again or too old doesn't count toward a cap" {
  first = poll(Marker.new(at(100)), [row("a", 150)], :oldest_first)
  expect shown(first) == "new a1"
  items: List<Row> = [row("z", 90), row("a", 150), row("b", 155), row("b", 155), row("c", 158)]
  last = poll(first.marker, items, :oldest_first, cap: 2)
  expect shown(last) == "new b1, new c1" and last.too_old == 1
  expect next_step(last) == "done from 100"
}

test "an outdated delivery counts toward a cap, which the marker doesn't keep" {
  first = poll(start(), [row("a", 190, version: 2)], :oldest_first)
  expect shown(first) == "new a2"
  items: List<Row> = [row("a", 150), row("b", 160), row("a", 190, version: 2)]
  second = poll(first.marker, items, :oldest_first, cap: 1)
  expect shown(second) == "changed a1 (outdated)" and second.has_more
  last = poll(second.marker, items, :oldest_first)
  expect shown(last) == "new b1" and next_step(last) == "done from 130"
}

test "a cap of less than 1 is refused" {
  sim.allow_panics(1)
  cap: Int? = each(0, -1)

  // This doesn't go through `poll`, whose own parameter would refuse it first.
  fetch = Fetch { items: List<Row>(), started_at: at(200), is_full: false, order: :oldest_first }
  expect tasks.isolated(
    () => pick(fetch, start(), 1m, r => r.id, r => at(r.second), r => r.version, cap).too_old
  ) fails tasks.StopReport { reason: :panic, .. }
}

test "a capped batch counts all of its fetch that's too old" {
  items: List<Row> = [row("y", -1), row("a", 150), row("b", 160), row("z", -2)]
  expect poll(start(), items, :unordered, cap: 1).too_old == 2
}

test "a full fetch doesn't resume past what its cap left out" {
  items: List<Row> = [row("a", 70), row("b", 80), row("c", 190)]
  first = poll(start(), items, :oldest_first, is_full: true, cap: 1)
  expect shown(first) == "new a1" and next_step(first) == "more from 10"
  second = poll(first.marker, items, :oldest_first, is_full: true, cap: 2)
  expect shown(second) == "new b1, new c1" and next_step(second) == "more from 190"
}

test "a full fetch with no token is stuck if it's passed again once it's used up" {
  items: List<Row> = [row("a", 100), row("b", 200), row("c", 300), row("d", 400)]
  first = poll(start(), items, :oldest_first, is_full: true, cap: 2)
  expect outcome(first) == "new a1, new b1; more from 140"
  second = poll(first.marker, items, :oldest_first, is_full: true, cap: 2)
  expect outcome(second) == "new c1, new d1; more from 400" and second.too_old == 1
  expect poll(second.marker, items, :oldest_first, is_full: true, cap: 2) fails Stuck {
    at: at(400),
  }

  // The source is fine, as asking it again shows.
  expect outcome(poll(second.marker, [row("d", 400)], :oldest_first, cap: 2)) == "; done from 340"
}

test "a full, unordered fetch comes a cap at a time, holds the marker and then is stuck" {
  items: List<Row> = [row("c", 300), row("a", 100), row("b", 200)]
  first = poll(start(), items, :unordered, is_full: true, cap: 2)
  expect outcome(first) == "new a1, new b1; more from 0"
  second = poll(first.marker, items, :unordered, is_full: true, cap: 2)
  expect outcome(second) == "new c1; more from 0"
  expect poll(second.marker, items, :unordered, is_full: true, cap: 2) fails Stuck { at: at(0) }
}

test "a cap that falls in the future hides no late arrival" {
  items: List<Row> = [row("a", 100), row("y", 9000), row("z", 9001)]
  first = poll(start(), items, :oldest_first, cap: 2)
  expect shown(first) == "new a1, new y1" and next_step(first) == "more from 40"
  expect shown(poll(first.marker, [row("b", 50)] + items, :oldest_first, cap: 1)) == "new b1"
}

test "a version that's re-dated beyond a cap isn't repeated" {
  first = poll(start(), [row("a", 10)], :oldest_first)
  items: List<Row> = [row("b", 100), row("c", 110), row("a", 190)]
  second = poll(first.marker, items, :oldest_first, cap: 1)
  expect shown(second) == "new b1" and next_step(second) == "more from 40"
  expect shown(poll(second.marker, items, :oldest_first)) == "new c1"
}

test "a timestamp isn't remembered for a version that a cap left out" {
  first = poll(start(), [row("a", 50), row("b", 190)], :oldest_first, cap: 1)
  second = poll(first.marker, [row("b", 60), row("c", 180)], :oldest_first)
  expect shown(second) == "new b1, new c1"
  expect shown(poll(second.marker, [row("b", 190)], :oldest_first)) == "new b1"
}

test "what a cap left out is judged by the marker that it's delivered with" {
  spread: List<Row> = [row("a", 10), row("b", 100), row("a", 110, version: 2)]
  forgot = poll(start(), spread, :oldest_first, cap: 2).marker
  expect shown(poll(forgot, spread, :oldest_first)) == "new a2"

  redated: List<Row> = [row("a", 100), row("a", 110, version: 2), row("a", 120)]
  remembers = poll(start(), redated, :oldest_first, cap: 1).marker
  expect shown(poll(remembers, redated, :oldest_first)) == "changed a2 (outdated)"
}

// Few values make ties, repeats, re-dated versions and items that are too old or in the future
// common.
data Listing {
  id: Int where 0 <= it <= 2,
  minute: Int where -1 <= it <= 4,
  version: Int where 1 <= it <= 3,
}

fn Listing.as_row(self) -> Row { row("{@id}", @minute * 60, @version) }

test "a cap gives the first of the same deliveries, and changes nothing if they all fit" (
  earlier: [Listing; 3],
  listings: [Listing; 8],
  order: Order,
  is_full: Bool,
) {
  now = 200
  earlier_items = earlier.map(listing => listing.as_row())
  marker = poll(start(), earlier_items, order, each(none, "A"), now: now).marker
  items = listings.map(listing => listing.as_row())
  token: Text? = each(none, "A", "B")
  for cap in 1..=items.size {
    whole = poll(marker, items, order, token, is_full, now) catch _ {
      expect poll(marker, items, order, token, is_full, now, cap: cap) fails Stuck { .. }
      continue
    }

    batch = poll(marker, items, order, token, is_full, now, cap: cap)
    expect batch.deliveries == whole.deliveries.first_items(cap) and batch.too_old == whole.too_old
    if whole.deliveries.size <= cap {
      expect batch == whole and json.encode(batch.marker) == json.encode(whole.marker)
    } else {
      rest = poll(batch.marker, items, order, token, is_full, now)
      expect batch.has_more
      expect rest.deliveries.map(next => next.item)
        == whole.deliveries[cap..].map(next => next.item)
    }
  }
}

test "four hours at 30 items a minute come 500 at a time, with a marker that stays small" {
  order = each(Order.all)
  log = List.filled_by(7230, index => row("{index}", index * 2))
  var marker = start(), delivered = List<Row>()
  for number in 1..=15 {
    var items = log.filter(r => at(r.second) >= marker.fetch_from())
    if order is not :oldest_first { items.reverse() }
    batch = poll(marker, items, order, now: 14_460, cap: 500)
    expect batch.deliveries.size == if number < 15 { 500 } else { 230 }
    expect batch.has_more == (number < 15) and batch.marker.seen.size == 31
    delivered.extend(batch.deliveries.map(each => each.item))
    marker = batch.marker
  }

  expect delivered == log
}

test "a capped first fetch with no token moves the point to fetch from" {
  batch = poll(start(), six_rows()[..4], :oldest_first, cap: 2)
  expect shown(batch) == "new a1, new b1" and next_step(batch) == "more from 140"
}

// ## Capped pages

test "a page that fits its cap leaves its token" {
  batch = poll(start(), [row("b", 190), row("a", 180)], :newest_first, "A", cap: each(2, 5))
  expect shown(batch) == "new a1, new b1"
  expect next_step(batch) == "more from 0, page A asked from 0"
}

test "a page is asked for again until its cap leaves nothing out, even the last" {
  newer: List<Row> = [row("d", 190), row("c", 180)]
  first = poll(start(), newer, :newest_first, "A", cap: 1)
  expect shown(first) == "new c1" and next_step(first) == "more from 0"
  second = poll(first.marker, newer, :newest_first, "A", cap: 1)
  expect shown(second) == "new d1" and next_step(second) == "more from 0, page A asked from 0"

  older: List<Row> = [row("b", 100), row("a", 90)]
  third = poll(second.marker, older, :newest_first, cap: 1)
  expect shown(third) == "new a1" and next_step(third) == "more from 30, page A asked from 0"
  last = poll(third.marker, older, :newest_first, cap: 1)
  expect shown(last) == "new b1" and next_step(last) == "done from 130"
}

test "a capped first page that's passed again is still known to have been asked from its point" {
  rows = six_rows()
  first = poll(start(), rows[..3], :oldest_first, "3", cap: 2)
  expect shown(first) == "new a1, new b1" and first.has_more

  restored = json.decode<RowMarker>(json.encode(first.marker))
  second = poll(restored, rows[..3], :oldest_first, "3", cap: 2)
  expect shown(second) == "new c1" and next_step(second) == "more from 300, page 3 asked from 0"

  third = poll(second.marker, rows[3..], :oldest_first, cap: 2)
  expect shown(third) == "new d1, new e1" and third.has_more
  last = poll(third.marker, rows[3..], :oldest_first, cap: 2)
  expect shown(last) == "new f1" and next_step(last) == "done from 540"
}

test "the horizon waits for a capped page only if it's the first, and more can follow" {
  rows = six_rows()
  first = poll(start(), rows[..3], :oldest_first, "3", cap: 2)
  expect next_step(first) == "more from 0"

  taken = poll(first.marker, rows[..3], :oldest_first, "3").marker
  later = poll(taken, rows[3..], :oldest_first, "6", cap: 2)
  expect next_step(later) == "more from 440, page 3 asked from 0"

  reaching_back = rows[..3].reversed() + [row("z", -1)]
  expect next_step(poll(start(), reaching_back, :newest_first, "4", cap: 2)) == "more from 140"
}

test "the horizon waits for a capped first page after a dropped token too" {
  first = poll(start(), [row("a", 100), row("b", 200)], :oldest_first, "A")
  expect shown(first) == "new a1, new b1"

  items: List<Row> = [row("b", 200), row("c", 300), row("d", 400)]
  second = poll(dropped(first.marker), items, :oldest_first, "B", cap: 1)
  expect outcome(second) == "new c1; more from 200" and second.marker.horizon == at(140)
  third = poll(second.marker, items, :oldest_first, "B", cap: 1)
  expect outcome(third) == "new d1; more from 400, page B asked from 200"
  expect third.marker.horizon == at(340)
}

test "a capped page that's asked for again counts what it has delivered as too old" {
  rows = six_rows()
  first = poll(start(), rows[..3], :oldest_first, "A")
  expect shown(first) == "new a1, new b1, new c1"
  second = poll(first.marker, rows[3..], :oldest_first, cap: 2)
  expect outcome(second) == "new d1, new e1; more from 440, page A asked from 0"
  expect second.too_old == 0
  last = poll(second.marker, rows[3..], :oldest_first, cap: 2)
  expect outcome(last) == "new f1; done from 540" and last.too_old == 1
}

// The page that a marker asks for, from an oldest-first source whose token is an offset.
fn offset_page(rows: [Row], marker: RowMarker, size: Int) -> (List<Row>, Text?) {
  next = marker.next_page()
  from = next?.asked_from else marker.fetch_from()
  offset = next?.token.to_int() else 0
  rest = rows.filter(r => at(r.second) >= from)[offset..]
  (rest.first_items(size), if rest.size > size { "{offset + size}" } else { none })
}

type Habit = passes_again | asks_again | each_in_turn

test "a backlog in offset pages comes once and in order, however a capped page is got again" {
  habit = each(Habit.all)
  log = List.filled_by(7230, index => row("{index}", 1000 + index * 2))
  var marker = start(), delivered = List<Row>()
  var fetched = offset_page(log, marker, 1000), capped_batches = 0
  for _ in 0..15 {
    (items, token) = fetched
    batch = poll(marker, items, :oldest_first, token, now: 20_000, lookback: 5m, cap: 500)
    delivered.extend(batch.deliveries.map(each => each.item))
    marker = batch.marker
    if not batch.has_more { break }

    is_capped = marker.next_page()?.token != token
    if is_capped { capped_batches += 1 }
    keeps = habit is :passes_again or (habit is :each_in_turn and capped_batches % 2 == 1)
    if not (is_capped and keeps) { fetched = offset_page(log, marker, 1000) }
  }

  expect delivered.size == 7230
  expect delivered == log and marker.fetch_from() == at(15_158)
}

// ## Saved markers

// Users keep markers between runs, so a later release has to go on reading this.
const saved = `{"horizon":"1970-01-01T00:00:40.000Z",`
  + `"seen":[[["b",1],"1970-01-01T00:00:50.000Z"]],`
  + `"sweep":{"started_at":"1970-01-01T00:16:40.000Z","resume_at":"1970-01-01T00:00:50.000Z"}}`

test "a marker that's saved between full fetches carries on where it was" {
  first = poll(start(), [row("a", 30), row("b", 50)], :oldest_first, is_full: true, lookback: 10s)
  expect json.encode(first.marker) == saved
  restored = json.decode<RowMarker>(saved)
  expect restored.fetch_from() == at(50)
  expect shown(poll(restored, [row("b", 50), row("c", 50)], lookback: 10s)) == "new c1"
}

// An earlier release saved this, after it delivered version 2 of an item and then version 1.
const saved_with_ties = `{"horizon":"1970-01-01T00:00:40.000Z",`
  + `"seen":[[["a",2],"1970-01-01T00:01:40.000Z"],[["a",1],"1970-01-01T00:01:40.000Z"]]}`

test "a marker that an earlier release saved among ties neither misses nor repeats any" {
  restored = json.decode<RowMarker>(saved_with_ties)
  expect restored.fetch_from() == at(40)

  items: List<Row> = [
    row("a", 100, version: 3),
    row("a", 100, version: 2),
    row("a", 100),
    row("b", 40),
  ]
  batch = poll(restored, items, :newest_first)
  expect shown(batch) == "new b1, changed a3"
  expect shown(poll(batch.marker, items, :newest_first)) == ""
}

const saved_between_pages = `{"horizon":"1970-01-01T00:00:00.000Z",`
  + `"seen":[[["b",1],"1970-01-01T00:03:10.000Z"]],`
  + `"sweep":{"started_at":"1970-01-01T00:03:20.000Z","resume_at":"1970-01-01T00:00:00.000Z",`
  + `"paging":{"reached":"1970-01-01T00:03:10.000Z",`
  + `"next_page":{"token":"A","asked_from":"1970-01-01T00:00:00.000Z"}}}}`

test "a marker that's saved between pages carries on where it was" {
  first = poll(start(), [row("b", 190)], :newest_first, "A", now: 200)
  expect json.encode(first.marker) == saved_between_pages
  restored = json.decode<RowMarker>(saved_between_pages)
  expect restored.next_page() == NextPage { token: "A", asked_from: at(0) }
  expect next_step(poll(restored, [], :newest_first, now: 200)) == "done from 130"
}

// An earlier release saved these for `six_rows`, with a cap of 2. The first is from after one pass
// of the first page. The second is from after another, and that page was really asked from 0.
const saved_when_capped =
  `{"horizon":"1970-01-01T00:02:20.000Z",` + `"seen":[[["b",1],"1970-01-01T00:03:20.000Z"]]}`

const saved_with_wrong_point = `{"horizon":"1970-01-01T00:04:00.000Z",`
  + `"seen":[[["c",1],"1970-01-01T00:05:00.000Z"]],`
  + `"sweep":{"started_at":"1970-01-01T00:16:40.000Z","resume_at":"1970-01-01T00:05:00.000Z",`
  + `"paging":{"reached":"1970-01-01T00:05:00.000Z",`
  + `"next_page":{"token":"3","asked_from":"1970-01-01T00:02:20.000Z"}}}}`

// Follows the offset pages of `six_rows` to their end, and describes each batch.
fn rest_of_six_rows(take marker: RowMarker) -> List<Text> {
  var batches = List<Text>()
  loop {
    (items, token) = offset_page(six_rows(), marker, 3)
    batch = poll(marker, items, :oldest_first, token, cap: 2)
    batches.push(shown(batch))
    if not batch.has_more { return batches }
    marker = batch.marker
  }
}

test "a marker that an earlier release saved within a capped first page carries on" {
  restored = json.decode<RowMarker>(saved_when_capped)
  expect rest_of_six_rows(restored) == ["new c1, new d1", "new e1, new f1"]
}

test "a marker that an earlier release saved with a wrong point is mended by dropping its token" {
  restored = json.decode<RowMarker>(saved_with_wrong_point)
  expect json.encode(restored) == saved_with_wrong_point
  expect rest_of_six_rows(dropped(restored)) == ["new d1, new e1", "new f1"]
}

test "dropping a token changes nothing else" {
  next_page = `,"next_page":{"token":"A","asked_from":"1970-01-01T00:00:00.000Z"}`
  before = each(saved_between_pages, saved, saved_with_ties)
  expect json.encode(dropped(json.decode<RowMarker>(before))) == before.replace(next_page, "")
}

test "a saved marker that's incomplete or contradicts itself is refused" {
  damaged = each(
    "\{}",
    saved.replace("seen", "other"),
    saved.replace(`50.000Z"]`, `39.000Z"]`),
    saved.replace(`50.000Z"}`, `39.000Z"}`),
    saved_between_pages.replace(`"A"`, `""`),
  )

  expect json.decode<RowMarker>(damaged) fails json.Error { .. }
}

test "a marker reads back exactly, whatever its times" (from: Moment, fetch: Fetch<Moment>) {
  empty = Marker<Int, Int>.new(from)
  marker = (pick(fetch, empty, 1h, time => time.micros(), time => time, _ => 1).marker) catch _ {
    empty
  }

  expect json.decode<Marker<Int, Int>>(json.encode(marker)) == marker
}
