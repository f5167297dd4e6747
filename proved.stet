// Laws about a whole series of polls. This file is only here for its proofs, and can't be imported
// by the package's users. The laws come first, and all their helpers after them. Each law that
// takes `rounds` runs the same `Job` through them, and most follow one `row`, which may be any.
import json
import ./unseen { Batch, Cap, Fetch, Lookback, Marker, Stuck }

pub data Row { id: Text, version: Int, time: Moment, body: Text }

// One turn of a job. The lookback and the cap may differ each time, and the job may drop its token
// before any fetch.
pub data Round {
  // What the source answers, if it's asked.
  fetch: Fetch<Row>,
  lookback: Lookback,
  cap: Cap?,
  drops_token: Bool,
  // Whether the job passes its last fetch again instead of asking, if it has kept that.
  passes_again: Bool,
}

// ## No repeats

// Whatever the source returns, a version is delivered at most once, unless its timestamp moves.
pub fn never_repeated(row: Row, start: Marker<Text, Int>, rounds: [Round]) -> Int {
  proved require every round in rounds { row.keeps_its_time(round.fetch) }

  claim result <= 1

  spec key = (row.id, row.version)
  var job = Job.new(start), times_delivered = 0
  for round in rounds {
    invariant times_delivered == 0 or (times_delivered == 1 and job.marker.rules_out(key, row.time))
    invariant if job.kept is some(fetch) { row.keeps_its_time(fetch) }

    fetch = job.next_fetch(round)
    batch = poll(fetch, job.marker, round.lookback, round.cap) catch _ { continue }
    copies = batch.deliveries.count(each => each.item.is_same_version(row))

    // A version is delivered only if it wasn't ruled out.
    prove copies == batch.deliveries.count(each => (each.item.id, each.item.version) == key)
    prove copies <= 1
    prove if copies > 0 { not job.marker.rules_out(key, row.time) }

    // From then on it is.
    prove if copies > 0 { batch.marker.rules_out(key, row.time) }
    times_delivered += copies
    job.finish(fetch, batch)
  }

  times_delivered
}

// However a version is re-dated, a poll delivers it exactly when it's fetched with a timestamp at
// or after the horizon, and no earlier fetch had it with such a timestamp. A fetch whose cap
// leaves the version out doesn't count.
pub fn repeated_only_once_forgotten(row: Row, start: Moment, rounds: [Round]) -> Bool {
  claim result

  spec key = (row.id, row.version)
  var job = Job.new(Marker.new(start)), fetched = List<Row>()
  for round in rounds {
    invariant every time: Moment {
      if time >= job.marker.horizon {
        job.marker.rules_out(key, time) == row.is_among(fetched, since: time)
      }
    }

    fetch = job.next_fetch(round)
    batch = poll(fetch, job.marker, round.lookback, round.cap) catch _ { continue }
    horizon = job.marker.horizon
    is_due = row.is_among(fetch.items, since: horizon) and not row.is_among(fetched, since: horizon)
    copies = batch.deliveries.count(each => each.item.is_same_version(row))
    prove job.marker.rules_out(key, horizon) == row.is_among(fetched, horizon)
    if is_due and copies == 0 and round.ran_out_of_room(batch) {
      job.finish(fetch, batch)
      continue
    }

    if copies != if is_due { 1 } else { 0 } { return false }
    fetched.extend(fetch.items)
    job.finish(fetch, batch)
  }

  true
}

// ## No misses
//
// Neither of the first two laws implies the other. `never_missed` says that the row does arrive,
// but only if it stays at the source and the job makes two fetches that have room for everything.
// `never_missed_while_there` needs neither, but says only that the job can't get past the row,
// which would also be true of a job that never caught up.

// A row that shows up within the lookback period, and stays, is delivered. After any series of
// polls, it takes at most two more that aren't full and have no cap: one to end a run of full
// fetches, and one to look behind it. Each fetch that starts after `shown_at` can see the row.
// The series leaves out any round whose source isn't honest, or whose lookback is too short.
pub fn never_missed(
  row: Row,
  shown_at: Moment,
  start: Moment,
  rounds: [Round],
  last_two: [Round; 2],
) -> Bool fails Stuck {
  proved require row.time >= start
  proved require allows_for(last_two[0].lookback, last_two[0].fetch, row, shown_at)

  // These hold all that the source has by then, and are cut down below to what's asked for.
  proved require every round in last_two {
    not round.fetch.counts_as_full() and round.fetch.items.has(row)
  }

  claim succeeds and result

  var job = Job.new(Marker.new(start))
  for round in rounds {
    invariant job.is_on_track(row, shown_at)

    fetch = job.next_fetch(round)
    if job.kept is none and not job.is_honest(fetch, row, shown_at) { continue }
    if not allows_for(round.lookback, fetch, row, shown_at) { continue }
    batch = poll(fetch, job.marker, round.lookback, round.cap) catch _ { continue }
    if batch.deliveries.any(each => each.item.is_same_version(row)) { return true }
    proof is_still_sought(job, fetch, round.lookback, round.cap, row, shown_at)
    job.finish(fetch, batch)
  }

  var marker = job.marker
  for index, round in last_two {
    invariant will_find(marker, row, shown_at)
    invariant index == 0 or (index == 1 and marker.fetch_from() <= row.time)

    items = round.fetch.items.filter(other => other.time >= marker.fetch_from())
    prove if marker.fetch_from() <= row.time { items.has(row) }
    batch = poll(Fetch { ..round.fetch, items }, marker, round.lookback)
    if batch.deliveries.any(each => each.item.is_same_version(row)) { return true }
    prove index == 0 and marker.sweep_start(round.fetch.started_at) <= shown_at
    prove batch.marker.horizon <= row.time
    marker = batch.marker
  }

  false
}

// A row needn't stay. Until the source replaces or deletes it, the first fetch that holds it
// and has room delivers it, and the job can't catch up twice without it, even if every fetch is
// full or capped.
pub fn never_missed_while_there(
  row: Row,
  shown_at: Moment,
  start: Moment,
  rounds: [Round],
) -> Bool {
  proved require row.time >= start

  claim result

  var job = Job.new(Marker.new(start)), has_caught_up = false
  for round in rounds {
    invariant job.is_on_track(row, shown_at)
    invariant if has_caught_up { job.marker.fetch_from() <= row.time }
    invariant if has_caught_up and (job.marker.next_page() is not none or job.kept is not none) {
      job.asked_at > shown_at
    }

    fetch = job.next_fetch(round)

    // The row has left the source, so nothing more is promised.
    if job.kept is none and not job.is_honest(fetch, row, shown_at) { return true }

    batch = poll(fetch, job.marker, round.lookback, round.cap) catch _ {
      if fetch.items.has(row) { return false }
      continue
    }

    if batch.deliveries.any(each => each.item.is_same_version(row)) { return true }
    if fetch.items.has(row) and not round.ran_out_of_room(batch) { return false }

    // Only the fetches since the row showed up count.
    has_shown_up = fetch.started_at > shown_at
    if has_shown_up and has_caught_up and not batch.has_more { return false }
    has_caught_up = has_shown_up and (has_caught_up or not batch.has_more)

    // A lookback that's too short for the row ends the promise too.
    if not allows_for(round.lookback, fetch, row, shown_at) { return true }
    proof is_still_sought(job, fetch, round.lookback, round.cap, row, shown_at)
    job.finish(fetch, batch)
  }

  true
}

// A source may fall behind the clock by any amount. Until it has shown something more than a
// lookback newer than a row, that row is still asked for, and the first fetch that holds it
// and has room delivers it. Items that are dated in the future, after every fetch, don't count.
pub fn waits_for_a_stalled_source(
  row: Row,
  start: Moment,
  last_started_at: Moment,
  shortest: Lookback,
  rounds: [Round],
) -> Bool {
  proved require row.time >= start
  proved require every round in rounds {
    round.lookback >= shortest and has_stalled(round.fetch, row, shortest, last_started_at)
  }

  claim result

  var job = Job.new(Marker.new(start))
  for round in rounds {
    invariant job.marker.is_unseen((row.id, row.version), row.time)
    invariant every key: (Text, Int) {
      if job.marker.remembered(key) is some(time) {
        time - row.time <= shortest or time > last_started_at
      }
    }

    invariant if job.marker.pages_reached() is some(time) { time - row.time <= shortest }
    invariant if job.kept is some(fetch) { has_stalled(fetch, row, shortest, last_started_at) }

    fetch = job.next_fetch(round)
    batch = poll(fetch, job.marker, round.lookback, round.cap) catch _ {
      if fetch.items.has(row) { return false }
      continue
    }

    if batch.deliveries.any(each => each.item.is_same_version(row)) { return true }
    if fetch.items.has(row) and not round.ran_out_of_room(batch) { return false }

    // Nothing that the horizon can go by is more than a lookback after the row.
    prove every time: Moment {
      if fetch.has_reached(time, job.marker, other => other.time) { time - row.time <= shortest }
    }

    prove batch.marker.horizon <= row.time
    if not batch.has_more and batch.marker.fetch_from() > row.time { return false }
    job.finish(fetch, batch)
  }

  true
}

// ## A small marker

// The marker stays small, even in a backlog. After each fetch that lets it move, it remembers a
// row's version only if that was fetched with a recent timestamp.
pub fn stays_small(row: Row, start: Moment, rounds: [Round]) -> ProofOnly<Bool> {
  claim result

  spec key = (row.id, row.version)
  spec var has_stayed_small = true
  var job = Job.new(Marker.new(start)), fetched = List<Row>()

  // The law keeps its own record of when the run began, and doesn't take the marker's word for it.
  spec var run_started_at: Moment? = none
  for round in rounds {
    invariant if job.marker.remembered(key) is some(time) { row.is_among(fetched, since: time) }
    invariant every now: Moment {
      job.marker.sweep_start(now) >= min(now, run_started_at else now)
    }

    fetch = job.next_fetch(round)
    batch = poll(fetch, job.marker, round.lookback, round.cap) catch _ { continue }
    fetched.extend(fetch.items)

    spec run_start = min(fetch.started_at, run_started_at else fetch.started_at)
    prove job.marker.sweep_start(fetch.started_at) >= run_start
    prove if batch.marker.remembered(key) is some(time) {
      time >= batch.marker.horizon and row.is_among(fetched, since: time)
    }

    spec latest = counts_up_to(fetch, job.marker, batch, run_start)
    spec has_stayed_small = has_stayed_small
      and (holds_marker(fetch, job.marker, batch)
        or batch.marker.remembered(key) is none
        or row.is_recent(fetched, fetch, latest, round.lookback))

    // A capped fetch neither begins nor ends a run.
    spec run_started_at = if is_capped(fetch, job.marker, batch) {
      run_started_at
    } else if batch.has_more {
      run_start
    } else {
      none
    }

    job.finish(fetch, batch)
  }

  proof_only(has_stayed_small)
}

// ## Pages

// Each later page is asked for from the very point that its first page was, whether the job passes
// a fetch again or asks the source again, on any page and in any mix.
pub fn pages_are_asked_from_one_point(start: Moment, rounds: [Round]) -> Bool {
  claim result

  var job = Job.new(Marker.new(start))
  for round in rounds {
    invariant job.knows_its_point()

    fetch = job.next_fetch(round)
    batch = poll(fetch, job.marker, round.lookback, round.cap) catch _ { continue }
    job.finish(fetch, batch)
    if job.marker.next_page() is some(page) and page.asked_from != job.asked_from { return false }
  }

  true
}

// If each page has a new token, until a last that isn't full, the job is never stuck and catches
// up, whatever the pages hold. The horizon is then within a lookback of any row that a page held
// and that wasn't in the future, or of when the run began if that's earlier.
pub fn catches_up(
  row: Row,
  start: Marker<Text, Int>,
  began: Moment,
  lookback: Lookback,
  pages: [Fetch<Row>],
) -> Bool fails Stuck {
  proved require pages.size > 0 and not pages[pages.size - 1].counts_as_full()
  proved require not start.holds_token(pages[0].next_token)
  proved require every at in 0..pages.size - 1 {
    pages[at].has_token() and pages[at].next_token != pages[at + 1].next_token
  }

  proved require start.sweep_start(began) == began
    and every page in pages { page.started_at >= began }

  claim succeeds and result

  var marker = copy start, has_held_row = false
  for at, page in pages {
    invariant at < pages.size and not marker.holds_token(pages[at].next_token)
    invariant marker.sweep_start(began) == began
    invariant if has_held_row { marker.pages_reached() is some(time) and time >= row.time }

    batch = poll(page, marker, lookback)
    if page.items.has(row) and row.time <= page.started_at {
      prove page.has_reached(row.time, marker, other => other.time)
      has_held_row = true
    }

    marker = batch.marker
    if not batch.has_more {
      return marker.next_page() is none
        and marker.fetch_from() == marker.horizon
        and (not has_held_row or marker.horizon >= min(row.time, began) - lookback)
    }
  }

  false
}

// ## One fetch, and one saved marker

// A fetch that isn't full gives the same deliveries, in the same order and of the same kinds,
// whether it's passed oldest first, or backwards as newest first.
pub proof fn same_either_way(
  fetch: Fetch<Row>,
  mirror: Fetch<Row>,
  marker: Marker<Text, Int>,
  lookback: Lookback,
  cap: Cap?,
) {
  require fetch.order is :oldest_first, not fetch.counts_as_full()
  require mirror.order is :newest_first, not mirror.counts_as_full()
  require mirror.items == fetch.items.reversed(), mirror.started_at == fetch.started_at

  claim poll(fetch, marker, lookback, cap).deliveries
    == poll(mirror, marker, lookback, cap).deliveries

  prove identical(mirror.items.reversed(), fetch.items)
}

// A marker that's saved between polls comes back with nothing lost.
pub proof fn reads_back(marker: Marker<Text, Int>) {
  claim json.try_decode<Marker<Text, Int>>(json.encode(marker)) == marker
}

// ## The job that the laws run

// A job, with a record of what it really asked the source for.
type Job {
  marker: Marker<Text, Int>,
  // Where and when the latest first page was asked for.
  asked_from: Moment,
  asked_at: Moment,
  // The last fetch, if its batch said that there's more and no token has been dropped since.
  kept: Fetch<Row>? = none,
}

fn Job.new(marker: Marker<Text, Int>) -> Job {
  Job { marker, asked_from: marker.fetch_from(), asked_at: marker.fetch_from() }
}

// Returns the fetch that the job passes in a round. It's still `kept` unless the source was asked.
fn Job.next_fetch(edit self, round: Round) -> Fetch<Row> {
  if round.drops_token { @marker.drop_token() }
  if round.drops_token or not round.passes_again { @kept = none }
  if @kept is some(fetch) { return fetch }

  if @marker.next_page() is none {
    @asked_from = @marker.fetch_from()
    @asked_at = round.fetch.started_at
  }

  round.fetch
}

// Takes a batch's marker, and keeps its fetch if there's more.
fn Job.finish(edit self, fetch: Fetch<Row>, batch: Batch<Row, Text, Int>) {
  @marker = batch.marker
  @kept = if batch.has_more { fetch } else { none }
}

fn poll(
  fetch: Fetch<Row>,
  marker: Marker<Text, Int>,
  lookback: Lookback,
  cap: Cap? = none,
) -> Batch<Row, Text, Int> fails Stuck {
  unseen.pick(fetch, marker, lookback, row => row.id, row => row.time, row => row.version, cap)
}

// ## What the laws assume of the source and the lookback

// All that's assumed of a source that has a row, and hasn't returned it yet. It leaves the row out
// only if it wasn't asked for, may not have shown up by `asked_at`, when the first page was asked
// for, or would have come after the size limit or on a later page.
fn Job.is_honest(self, fetch: Fetch<Row>, row: Row, shown_at: Moment) -> Bool {
  // A token may lead anywhere if it's sent with another point than its first page was.
  if @marker.next_page() is some(page) and page.asked_from != @asked_from { return true }

  is_cut_short = fetch.is_full or (fetch.next_token is some(token) and token.size > 0)
  may_come_last = match fetch.order {
    :oldest_first => fetch.items.all(other => other.time <= row.time)
    :newest_first => fetch.items.all(other => other.time >= row.time)
    :unordered => true
  }

  fetch.items.has(row)
    or row.time < @asked_from
    or @asked_at <= shown_at
    or (is_cut_short and may_come_last)
}

// Whether the lookback is long enough for how late the row is, or has been so far. So a poll from
// before the row's timestamp may have any lookback.
fn allows_for(lookback: Lookback, fetch: Fetch<Row>, row: Row, shown_at: Moment) -> Bool {
  min(fetch.started_at, shown_at) - row.time <= lookback
}

// Whether a fetch has a row's version with no other timestamp than the row's.
spec fn Row.keeps_its_time(self, fetch: Fetch<Row>) -> Bool {
  every other in fetch.items {
    if other.is_same_version(self) { other.time == @time }
  }
}

// Whether a fetch started by `last_started_at`, and holds nothing more than a lookback newer than a
// row, apart from what's still in the future then.
spec fn has_stalled(
  fetch: Fetch<Row>,
  row: Row,
  lookback: Lookback,
  last_started_at: Moment,
) -> Bool {
  fetch.started_at <= last_started_at and every other in fetch.items {
    other.time - row.time <= lookback or other.time > last_started_at
  }
}

// ## The other definitions that the laws use

fn Row.is_same_version(self, other: Row) -> Bool { (@id, @version) == (other.id, other.version) }

// Whether some rows have this one's version, with a timestamp at or after `since`.
fn Row.is_among(self, rows: [Row], since: Moment) -> Bool {
  rows.any(other => other.is_same_version(self) and other.time >= since)
}

// Whether a batch holds all that its cap allows, and says that there's more.
fn Round.ran_out_of_room(self, batch: Batch<Row, Text, Int>) -> Bool {
  batch.deliveries.size == @cap and batch.has_more
}

// Whether the cap left some of a fetch out of its batch.
spec fn is_capped(
  fetch: Fetch<Row>,
  marker: Marker<Text, Int>,
  batch: Batch<Row, Text, Int>,
) -> Bool {
  marker.has_waiting(
    fetch.items,
    batch.deliveries,
    row => row.id,
    row => row.time,
    row => row.version,
  )
}

// Whether a fetch keeps the marker from moving. It does if it may lack its very first timestamp, or
// if it's capped and begins pages.
spec fn holds_marker(
  fetch: Fetch<Row>,
  marker: Marker<Text, Int>,
  batch: Batch<Row, Text, Int>,
) -> Bool {
  fetch.may_lack(marker.fetch_from(), row => row.time)
    or (is_capped(fetch, marker, batch) and fetch.begins_pages(marker))
}

// The latest time that a fetch's lookback period is counted from. That's when its run began, or the
// timestamp of its last delivery if it's capped and that's earlier.
spec fn counts_up_to(
  fetch: Fetch<Row>,
  marker: Marker<Text, Int>,
  batch: Batch<Row, Text, Int>,
  run_start: Moment,
) -> Moment {
  if is_capped(fetch, marker, batch) and batch.deliveries.last() is some(last) {
    min(last.item.time, run_start)
  } else {
    run_start
  }
}

// Whether a row's version has been fetched with a timestamp at most a lookback before a fetch's
// newest item that isn't in the future, or before `latest` if that's earlier.
spec fn Row.is_recent(
  self,
  fetched: [Row],
  fetch: Fetch<Row>,
  latest: Moment,
  lookback: Lookback,
) -> Bool {
  every other in fetch.items {
    other.time > fetch.started_at or @is_among(fetched, since: min(other.time, latest) - lookback)
  }
}

// ## What only the proofs use

// A poll that doesn't deliver a row leaves it to be found, whether or not its cap left the row out.
proof fn is_still_sought(
  job: Job,
  fetch: Fetch<Row>,
  lookback: Lookback,
  cap: Cap?,
  row: Row,
  shown_at: Moment,
) {
  spec marker = job.marker

  require will_find(marker, row, shown_at), job.may_pass(fetch, row, shown_at)
  require allows_for(lookback, fetch, row, shown_at), poll(fetch, marker, lookback, cap) succeeds

  spec batch = poll(fetch, marker, lookback, cap)

  require not batch.deliveries.any(each => each.item.is_same_version(row))

  claim will_find(batch.marker, row, shown_at)
  claim if marker.fetch_from() <= row.time and job.asked_at > shown_at {
    batch.marker.fetch_from() <= row.time
  }

  prove if fetch.items.has(row) {
    marker.is_waiting(
      row,
      batch.deliveries,
      each => each.id,
      each => each.time,
      each => each.version,
    ) and is_capped(fetch, marker, batch)
  }

  prove batch.marker.remembered((row.id, row.version)) is none
  prove batch.marker.horizon <= row.time by { cases fetch.items.has(row) }
}

// The row is unseen, and either the next fetch asks for it, or it's behind a run that began
// before it showed up, which is too early to bring the horizon past it.
spec fn will_find(marker: Marker<Text, Int>, row: Row, shown_at: Moment) -> Bool {
  marker.is_unseen((row.id, row.version), row.time)
    and (marker.fetch_from() <= row.time
      or every now: Moment { marker.sweep_start(now) <= shown_at })
}

// The row will be found, whether the job asks for its next page or passes its kept fetch again.
spec fn Job.is_on_track(self, row: Row, shown_at: Moment) -> Bool {
  will_find(@marker, row, shown_at)
    and @knows_its_point()
    and (@marker.next_page() is none or (@asked_from <= @marker.fetch_from() and @is_within_run()))
    and if @kept is some(fetch) { @may_pass(fetch, row, shown_at) } else { true }
}

// A fetch answers the job's latest request, which was from no later than the marker has reached.
spec fn Job.may_pass(self, fetch: Fetch<Row>, row: Row, shown_at: Moment) -> Bool {
  @knows_its_point()
    and @is_honest(fetch, row, shown_at)
    and @asked_from <= @marker.fetch_from()
    and (fetch.started_at == @asked_at or @is_within_run())
}

// The first page was asked for during a run of pages that's still under way.
spec fn Job.is_within_run(self) -> Bool {
  @marker.is_paging() and every now: Moment { @marker.sweep_start(now) <= @asked_at }
}

// The marker has the point that the first page was asked from, for as long as it holds a token or
// could take one from the kept fetch.
spec fn Job.knows_its_point(self) -> Bool {
  if @marker.next_page() is some(page) { return page.asked_from == @asked_from }
  if @kept is some(fetch)
      and fetch.has_token()
      and not reaches_back_past(fetch, @marker.fetch_from()) {
    @marker.fetch_from() == @asked_from
  } else {
    true
  }
}

// Whether a fetch shows that there's nothing more, even if it has a token.
spec fn reaches_back_past(fetch: Fetch<Row>, from: Moment) -> Bool {
  fetch.order is :newest_first and not fetch.may_lack(from, row => row.time)
}
