// Picks the unseen items out of repeated, overlapping fetches.
//
// Fetch the items whose timestamp is at or after `marker.fetch_from()`, pass them to `pick`, handle
// what it delivers, and keep the marker that it returns for the next poll. While that marker has a
// `next_page()`, fetch that page instead.

pub module

import json { Json }

must only panic explicitly

// How long after its timestamp an item or an edit may show up at the source, and still be
// delivered.
pub type Lookback = Duration where it >= 0s

// The most deliveries that a batch may hold.
pub type Cap = Int where it >= 1

// What one poll has to tell the next.
pub type Marker<Id: Key + Copy + Owned, Version: Key + Copy + Owned> {
  // The start of the lookback period. Nothing older is remembered or delivered.
  pub readonly horizon: Moment,
  // The versions that have been delivered, each with the latest timestamp that it was seen with.
  seen: Map<(Id, Version), Moment>,
  // This is none unless a run of full fetches is under way.
  run: Run?,
}
  claim every _, time in @seen { time >= @horizon }, "remembers an item from before its horizon"
  claim if @run is some(run) { run.resume_at >= @horizon }, "resumes before its horizon"

// A run was once called a sweep. That word is left only where users depend on it: in saved markers,
// and in the name of `Marker.sweep_start`.
pub Marker<Id: Json + Key + Copy + Owned, Version: Json + Key + Copy + Owned> is Json {
  run as "sweep"
}

Marker is Equal

// A run of full fetches, each of which starts where the last one was cut off. Starting each from
// the horizon would get nowhere once the lookback period held more items than one fetch does.
data Run {
  started_at: Moment,
  resume_at: Moment,
  // This is none until one of its fetches has a token.
  paging: Paging?,
}

data Paging {
  // The newest timestamp that any page has reached. The last page needn't hold it, and may be
  // empty.
  reached: Moment?,
  next_page: NextPage?,
}

pub type Token = Text where not it.is_empty()

// What to ask the source for, to go on with its pages.
pub data NextPage {
  token: Token,
  // The point that the first page was asked from, for a source that wants the same query each time.
  asked_from: Moment,
}

// How the source sorts items by timestamp before it applies its size limit. Items that tie are
// delivered in the order that they were fetched, or in the reverse of that if it's `newest_first`.
pub type Order = oldest_first | newest_first | unordered

// One answer from the source.
pub data Fetch<Item: Owned> {
  items: List<Item>,
  // The time just before the request was sent.
  started_at: Moment,
  // Whether a size limit may have cut it short, as in `items.size >= limit`. A source's last page
  // is full only if the source may have cut its results off there.
  is_full: Bool,
  order: Order,
  // The source's token for its next page. A fetch that has one counts as full. An empty one counts
  // as none. Pass none for a page that marks the end, even if the source gave it one.
  next_token: Text? = none,
}

// How much of what was asked for a fetch is sure to hold.
type Coverage = everything | before(Moment) | nothing

// An item is `changed` if the marker remembers another version of it. So one that's edited after
// it has left the lookback period is `new` again.
pub type Kind = new | changed

pub data Delivery<Item: Owned> {
  kind: Kind,
  item: Item,
  // Whether an earlier batch had a version of the item with a later timestamp. That needn't be the
  // later edit, so if versions have an order, compare those instead.
  is_outdated: Bool = false,
}

// What `pick` made of a fetch.
pub data Batch<Item: Owned, Id: Key + Copy + Owned, Version: Key + Copy + Owned> {
  // The new and changed items, oldest first.
  deliveries: List<Delivery<Item>>,
  // The marker for the next poll.
  marker: Marker<Id, Version>,
  // How many items were left out for being older than the previous marker's horizon, where there's
  // no telling whether they were delivered. It's 0 if nothing is from before `fetch_from()`.
  too_old: Int,
  // Whether items may have been cut off, or the cap left some out. If so, fetch again without
  // waiting for the next poll.
  has_more: Bool,
}

// A full fetch held nothing unseen, and gave neither a later point to fetch from nor a new token,
// so repeating it won't help. The previous marker is still good: fetch from `at` again, with a
// larger limit. If the source holds only its latest items, pass the same fetch once more as not
// full instead, which gives up on whatever was cut off.
pub data Stuck { at: Moment }

Stuck is Shown {
  fn text(self) -> Text {
    "a full fetch from {@at} made no progress, and needs a larger limit"
  }
}

// The marker for a first poll, which wants the items whose timestamp is at or after `start`.
pub fn Marker.new(start: Moment) -> Marker<Id, Version> {
  claim result.horizon == start and result.fetch_from() == start and result.seen.is_empty()
  claim result.next_page() is none

  Marker { horizon: start, seen: Map(), run: none }
}

// Unless there's a next page, a fetch has to ask for the items whose timestamp is at or after this.
pub fn Marker.fetch_from(self) -> Moment { @run?.resume_at else @horizon }

// The page to fetch next, if the last fetch left a token.
pub fn Marker.next_page(self) -> NextPage? { @run?.paging?.next_page }

// Gives up on the next page, as when its token has expired. Ask for a first page from
// `fetch_from()`.
pub fn Marker.drop_token(edit self) {
  claim @next_page() is none
  claim @horizon == old @horizon and identical(@seen, old @seen)
  claim @fetch_from() == (old self).fetch_from() and @run?.started_at == (old @run)?.started_at
  claim @is_paging() == (old self).is_paging() and @pages_reached() == (old self).pages_reached()

  if edit @run is some(run) and edit run.paging is some(paging) { paging.next_page = none }
}

// Picks the versions that haven't been delivered out of a fetch, which is `marker.next_page()` if
// there's one, and otherwise from `marker.fetch_from()`. With a `cap`, only the first that many are
// delivered, and the rest stay unseen.
pub fn pick<Item: Copy + Owned, Id: Key + Copy + Owned, Version: Key + Copy + Owned>(
  fetch: Fetch<Item>,
  marker: Marker<Id, Version>,
  lookback: Lookback,
  identity: pure fn(Item) -> Id,
  timestamp: pure fn(Item) -> Moment,
  version: pure fn(Item) -> Version,
  cap: Cap? = none,
) -> Batch<Item, Id, Version> fails Stuck {
  // The claims use these names, and the definitions at the end of this file.
  spec delivered = result.deliveries
  spec after = result.marker
  spec is_capped =
    succeeds and marker.has_waiting(fetch.items, delivered, identity, timestamp, version)
  spec is_uncapped = succeeds and not is_capped
  spec may_lack_first = fetch.may_lack(marker.fetch_from(), timestamp)
  spec has_new_token = fetch.has_token() and not marker.holds_token(fetch.next_token)
  spec run_start = marker.sweep_start(fetch.started_at)

  // ## What's delivered

  // Each unseen version is delivered once, unless the cap leaves it out, and no other version is.
  claim if succeeds {
    every key: (Id, Version) {
      is_due = fetch.items.any(
        item => (identity(item), version(item)) == key and marker.is_unseen(key, timestamp(item))
      )

      copies = delivered.count(each => (identity(each.item), version(each.item)) == key)
      is_left_out =
        copies == 0 and marker.has_waiting(fetch.items, delivered, identity, timestamp, version)
      is_left_out or copies == if is_due { 1 } else { 0 }
    }
  }

  // A batch never holds more than its cap, and leaves something out only if it holds that many.
  claim if succeeds and cap is some(most) { delivered.size <= most }
  claim if is_capped {
    cap is some(most) and delivered.size == most and result.has_more
  }

  // The deliveries are items of the fetch. They come oldest first, and ties go by its order.
  claim if succeeds {
    every each in delivered {
      any item in fetch.items { identical(each.item, item) }
    }
  }

  claim if succeeds { delivered.map(each => timestamp(each.item)).is_sorted() }
  claim if succeeds {
    fetch.keeps_its_order(delivered, marker, identity, timestamp, version)
  }

  // A delivery is a change exactly when its item was remembered, or has just been delivered.
  claim if succeeds {
    every index, each in delivered {
      id = identity(each.item)
      (each.kind is :changed)
        == (marker.knows(id) or delivered[..index].any(earlier => identity(earlier.item) == id))
    }
  }

  // It's outdated exactly when a later version was remembered, which isn't in the future.
  claim if succeeds {
    every each in delivered {
      each.is_outdated
        == marker.knows_later(identity(each.item), timestamp(each.item), fetch.started_at)
    }
  }

  // What's left out for its age is counted.
  claim if succeeds {
    result.too_old == fetch.items.count(item => timestamp(item) < marker.horizon)
  }

  // ## What the marker remembers

  // All that counted as seen still does.
  claim if succeeds { after.follows(marker) }

  // So does all that was fetched, except that what the cap left out is unseen and still asked for.
  claim if succeeds {
    every item in fetch.items {
      key = (identity(item), version(item))
      if marker.is_waiting(item, delivered, identity, timestamp, version) {
        after.is_unseen(key, timestamp(item))
          and after.fetch_from() <= max(marker.fetch_from(), timestamp(item))
      } else {
        after.rules_out(key, timestamp(item))
      }
    }
  }

  // Nothing is remembered without being delivered.
  claim if succeeds {
    every key, _ in after.seen {
      marker.seen.has(key)
        or delivered.any(each => (identity(each.item), version(each.item)) == key)
    }
  }

  // A version is only remembered by a timestamp that it was fetched with.
  claim if succeeds {
    every key, time in after.seen {
      marker.seen.get(key) == time
        or fetch.items.any(
          item => (identity(item), version(item)) == key and timestamp(item) == time
        )
    }
  }

  // ## Progress, and being stuck

  // A fetch is stuck exactly when nothing is unseen, there's no new token, and even the first
  // timestamp may have been cut off.
  spec has_unseen =
    fetch.items.any(item => marker.is_unseen((identity(item), version(item)), timestamp(item)))
  claim fails == (not has_unseen and not has_new_token and may_lack_first)
  claim if fails Stuck { at } { at == marker.fetch_from() }

  // A caller that's told to fetch again has always made progress.
  claim if succeeds and result.has_more {
    delivered.size > 0 or after.fetch_from() > marker.fetch_from() or has_new_token
  }

  // ## The horizon

  // No timestamp, however far in the future, pulls the horizon into the lookback period.
  claim if succeeds {
    after.horizon <= max(marker.horizon, fetch.started_at - lookback)
  }

  // The marker stays if the fetch may lack its very first timestamp, or is capped and begins pages.
  spec stays = after.horizon == marker.horizon and after.fetch_from() == marker.fetch_from()
  claim if succeeds and may_lack_first { stays and (after.is_paging() or after.run == marker.run) }
  claim if is_capped and fetch.begins_pages(marker) { stays }

  // An uncapped fetch that has its first timestamp brings the horizon up to date, and the last of a
  // run's pages does so for them all.
  claim if is_uncapped and not may_lack_first {
    every time: Moment {
      if fetch.has_reached(time, marker, timestamp)
          or (not result.has_more and marker.pages_reached() == time) {
        after.horizon >= min(time, run_start) - lookback
      }
    }
  }

  // An uncapped fetch takes it no further than that, so it waits for a source that has stalled.
  claim if is_uncapped {
    after.horizon == marker.horizon or any time: Moment {
      (fetch.has_reached(time, marker, timestamp)
          or (not result.has_more and marker.pages_reached() == time))
        and after.horizon == min(time, run_start) - lookback
    }
  }

  // A capped fetch that has its first timestamp, and doesn't begin pages, brings the horizon up to
  // date as far as its last delivery.
  claim if is_capped and not may_lack_first and not fetch.begins_pages(marker) {
    every time: Moment {
      if fetch.has_reached(time, marker, timestamp) {
        every each in delivered {
          after.horizon >= min(min(time, timestamp(each.item)), run_start) - lookback
        }
      }
    }
  }

  // A capped fetch takes it no further than that.
  claim if is_capped and after.horizon != marker.horizon {
    delivered.any(each => after.horizon <= timestamp(each.item) - lookback) and any time: Moment {
      fetch.has_reached(time, marker, timestamp)
        and after.horizon <= min(time, run_start) - lookback
    }
  }

  // ## Where the next fetch starts

  // The marker never passes a timestamp whose items may have been cut off.
  claim if succeeds {
    every time: Moment {
      if time >= marker.fetch_from() and fetch.may_lack(time, timestamp) {
        result.has_more and after.horizon <= after.fetch_from() <= time
      }
    }
  }

  // After an uncapped fetch, the next resumes at the first such timestamp. If there's none, the run
  // is over, and it looks back to the horizon.
  claim if is_uncapped {
    if result.has_more {
      after.fetch_from() >= marker.fetch_from() and fetch.may_lack(after.fetch_from(), timestamp)
    } else {
      after.run is none and after.fetch_from() == after.horizon
    }
  }

  // So it always looks back after a fetch that's neither full nor capped.
  claim if not fetch.counts_as_full() and not is_capped {
    succeeds and not result.has_more and after.fetch_from() == after.horizon
  }

  // A capped fetch is asked for again, apart from what's now behind the horizon.
  claim if is_capped {
    after.next_page() == marker.next_page()
      and after.fetch_from() == max(marker.fetch_from(), after.horizon)
  }

  // ## Pages

  // While there's more, the marker holds an uncapped fetch's token, and where the first page was
  // asked from.
  claim if is_uncapped {
    if result.has_more and fetch.has_token() {
      asked_from = marker.next_page()?.asked_from else marker.fetch_from()
      after.holds_token(fetch.next_token) and after.next_page()?.asked_from == asked_from
    } else {
      after.next_page() is none
    }
  }

  // Only a token makes a run one of pages, which it then is until there's no more.
  claim if is_uncapped {
    after.is_paging() == (result.has_more and (fetch.has_token() or marker.is_paging()))
  }

  // A run of pages keeps its start, and the newest timestamp that any of them has reached.
  claim if is_uncapped and after.is_paging() { after.run?.started_at == run_start }
  claim if is_uncapped and after.is_paging() {
    every time: Moment {
      if fetch.has_reached(time, marker, timestamp) or marker.pages_reached() == time {
        after.pages_reached() is some(newest) and newest >= time
      }
    }
  }

  claim if succeeds and after.pages_reached() is some(time) {
    fetch.has_reached(time, marker, timestamp) or marker.pages_reached() == time
  }

  // A capped fetch leaves its run as it was.
  claim if is_capped {
    after.run?.started_at == marker.run?.started_at
      and after.is_paging() == marker.is_paging()
      and after.pages_reached() == marker.pages_reached()
  }

  // ## The code

  var next = copy marker
  picked = next.deliver_fetch(fetch, cap, identity, timestamp, version)

  times = fetch.items.map(timestamp)
  token = Token.of(fetch.next_token else "")
  covered = coverage(times, marker.fetch_from(), fetch.is_full or token is not none, fetch.order)
  is_new_token = token is not none and token != marker.next_page()?.token
  if covered is :nothing and picked.deliveries.is_empty() and not is_new_token {
    fail Stuck { at: marker.fetch_from() }
  }

  reached = marker.newest_reached(times, fetch.started_at)
  if picked.is_capped {
    last = picked.deliveries.last().map(each => timestamp(each.item))
    next.advance_capped(covered, reached, token, fetch.started_at, lookback, last)
  } else {
    next.advance(covered, reached, token, fetch.started_at, lookback)
  }

  // These steps put `reached` and `covered` in the claims' terms.
  prove if reached is some(time) { fetch.has_reached(time, marker, timestamp) }
  prove (covered is :nothing) == fetch.may_lack(marker.fetch_from(), timestamp)

  Batch {
    deliveries: picked.deliveries,
    marker: next,
    too_old: times.count(time => time < marker.horizon),
    has_more: picked.is_capped or covered is not :everything,
  }
}

// Delivers a fetch's items in order. Its claims put those of `deliver`, which are about the sorted
// items, in terms of the fetch.
fn Marker.deliver_fetch<Id: Key + Copy + Owned, Version: Key + Copy + Owned, Item: Copy + Owned>(
  edit self,
  fetch: Fetch<Item>,
  cap: Cap?,
  identity: pure fn(Item) -> Id,
  timestamp: pure fn(Item) -> Moment,
  version: pure fn(Item) -> Version,
) -> Picked<Item> {
  spec delivered = result.deliveries

  claim result.is_capped
    == (old self).has_waiting(fetch.items, delivered, identity, timestamp, version)
  claim fetch.keeps_its_order(delivered, old self, identity, timestamp, version)
  claim every each in delivered {
    timestamp(each.item) <= timestamp(delivered[delivered.size - 1].item)
  }

  claim every item in fetch.items {
    if (old self).is_waiting(item, delivered, identity, timestamp, version) {
      result.is_capped
        and not @seen.has((identity(item), version(item)))
        and every each in delivered { timestamp(each.item) <= timestamp(item) }
    } else {
      @rules_out((identity(item), version(item)), timestamp(item))
    }
  }

  @deliver(fetch.in_delivery_order(timestamp), fetch.started_at, cap, identity, timestamp, version)
}

// The items, oldest first. A source that's newest first is taken to list its ties that way too.
fn Fetch.in_delivery_order<Item: Copy + Owned>(
  self,
  timestamp: pure fn(Item) -> Moment,
) -> List<Item> {
  claim is_permutation(result, @items) and result.map(timestamp).is_sorted()
  claim every at, each in result {
    any place, item in @items {
      identical(each, item) and every other_place, other in @items {
        if @is_ahead(other_place, place, timestamp) {
          result[..at].any(earlier => identical(earlier, other))
        }
      }
    }
  }

  var items = copy @items
  if @order is :newest_first { items.reverse() }
  spec unsorted = items
  items.sort_by(timestamp)

  // The sort is stable.
  prove every at, each in items {
    any place, item in unsorted {
      identical(each, item) and every other_place, other in unsorted {
        if timestamp(other) < timestamp(item)
            or (timestamp(other) == timestamp(item) and other_place < place) {
          items[..at].any(earlier => identical(earlier, other))
        }
      }
    }
  }

  prove every place, item in @items {
    at = if @order is :newest_first { unsorted.size - 1 - place } else { place }
    identical(item, unsorted[at])
  }

  items
}

data Picked<Item: Owned> {
  deliveries: List<Delivery<Item>>,
  // Whether the cap left some out.
  is_capped: Bool,
}

// Remembers the items, and returns those whose version wasn't remembered already. Any of those
// that are beyond the cap stay unseen.
fn Marker.deliver<Id: Key + Copy + Owned, Version: Key + Copy + Owned, Item: Copy + Owned>(
  edit self,
  items: [Item],
  now: Moment,
  cap: Cap?,
  identity: pure fn(Item) -> Id,
  timestamp: pure fn(Item) -> Moment,
  version: pure fn(Item) -> Version,
) -> Picked<Item> {
  proved require items.map(timestamp).is_sorted()

  spec delivered = result.deliveries

  claim result.is_capped
    == items.any(item => (old self).is_waiting(item, delivered, identity, timestamp, version))
  claim if cap is some(most) { delivered.size <= most }
  claim if result.is_capped { delivered.size == cap }

  claim delivered.is_empty()
    == not items.any(item => (old self).is_unseen((identity(item), version(item)), timestamp(item)))

  claim @horizon == old @horizon and identical(@run, old @run) and @follows(old self)
  claim every item in items {
    if (old self).is_waiting(item, delivered, identity, timestamp, version) {
      not @seen.has((identity(item), version(item)))
    } else {
      @rules_out((identity(item), version(item)), timestamp(item))
    }
  }

  claim every key, _ in @seen {
    (old @seen).has(key) or delivered.any(each => (identity(each.item), version(each.item)) == key)
  }

  claim every key, time in @seen {
    (old @seen).get(key) == time
      or items.any(item => (identity(item), version(item)) == key and timestamp(item) == time)
  }

  claim every key: (Id, Version) {
    is_due = items.any(
      item => (identity(item), version(item)) == key and (old self).is_unseen(key, timestamp(item))
    )

    copies = delivered.count(each => (identity(each.item), version(each.item)) == key)
    (result.is_capped and copies == 0) or copies == if is_due { 1 } else { 0 }
  }

  claim every at, each in delivered {
    (each.kind is :changed)
      == ((old self).knows(identity(each.item))
        or delivered[..at].any(earlier => identity(earlier.item) == identity(each.item)))
  }

  claim every each in delivered {
    each.is_outdated == (old self).knows_later(identity(each.item), timestamp(each.item), now)
  }

  claim delivered.map(each => timestamp(each.item)).is_sorted()
  claim every at, each in delivered {
    any place, item in items {
      identical(each.item, item) and every other in items[..place] {
        not (old self).is_waiting(other, delivered[..at], identity, timestamp, version)
      }
    }
  }

  var known = @known_items(now)
  var deliveries = List<Delivery<Item>>(), is_capped = false
  for index, item in items {
    invariant @horizon == old @horizon and identical(@run, old @run) and @follows(old self)
    invariant every _, time in @seen { time >= @horizon }
    invariant every done in items[..index] {
      @rules_out((identity(done), version(done)), timestamp(done))
        or (is_capped and @is_unseen((identity(done), version(done)), timestamp(done)))
    }

    invariant if cap is some(most) { deliveries.size <= most }
    invariant if is_capped {
      deliveries.size == cap
        and items[..index].any(done => @is_unseen((identity(done), version(done)), timestamp(done)))
    }

    invariant every key: (Id, Version) {
      (is_capped and not @seen.has(key))
        or @seen.has(key)
          == ((old @seen).has(key)
            or items[..index].any(
              done => (identity(done), version(done)) == key and timestamp(done) >= @horizon
            ))
    }

    invariant every key, time in @seen {
      (old @seen).get(key) == time
        or items[..index].any(
          done => (identity(done), version(done)) == key and timestamp(done) == time
        )
    }

    invariant every key: (Id, Version) {
      deliveries.count(each => (identity(each.item), version(each.item)) == key)
        == if @seen.has(key) and not (old @seen).has(key) { 1 } else { 0 }
    }

    invariant deliveries.is_empty() == not items[..index].any(
      done => (old self).is_unseen((identity(done), version(done)), timestamp(done))
    )

    invariant every id: Id {
      known.has(id) == ((old self).knows(id) or deliveries.any(each => identity(each.item) == id))
    }

    invariant every id: Id, time: Moment {
      if time >= @horizon {
        (known.get(id) is some(latest) and time < latest) == (old self).knows_later(id, time, now)
      }
    }

    invariant every at, each in deliveries {
      (each.kind is :changed)
        == ((old self).knows(identity(each.item))
          or deliveries[..at].any(earlier => identity(earlier.item) == identity(each.item)))
    }

    invariant every each in deliveries {
      each.is_outdated == (old self).knows_later(identity(each.item), timestamp(each.item), now)
    }

    invariant every each in deliveries {
      every later in items[index..] { timestamp(each.item) <= timestamp(later) }
    }

    invariant deliveries.map(each => timestamp(each.item)).is_sorted()

    invariant every at, each in deliveries {
      any place, done in items {
        identical(each.item, done) and every other in items[..place] {
          not (old self).is_waiting(other, deliveries[..at], identity, timestamp, version)
        }
      }
    }

    time = timestamp(item)
    if time < @horizon { continue }

    key = (identity(item), version(item))
    if @seen.get(key) is some(earlier) {
      @seen[key] = max(earlier, time)
    } else if deliveries.size == cap {
      // This can't end the loop, since a later item may re-date a version that's remembered.
      is_capped = true
    } else {
      kind: Kind = if known.has(key.0) { :changed } else { :new }
      is_outdated = time < known.get_or_insert(key.0, @horizon)
      prove every done in items[..index] {
        not (old self).is_waiting(done, deliveries, identity, timestamp, version)
      }

      spec so_far = deliveries
      deliveries.push(Delivery { kind, item, is_outdated })
      prove every at in 0..deliveries.size { identical(deliveries[..at], so_far[..at]) }
      @seen[key] = time
    }
  }

  Picked { deliveries, is_capped }
}

// Each item that's remembered, with the timestamp before which a version of it is outdated. A
// version in the future outdates nothing, or a wrong date would outdate every edit that follows it.
fn Marker.known_items(self, now: Moment) -> Map<Id, Moment> {
  claim every id: Id { result.has(id) == @knows(id) }
  claim every id: Id, time: Moment {
    if time >= @horizon {
      (result.get(id) is some(latest) and time < latest) == @knows_later(id, time, now)
    }
  }

  var known = Map<Id, Moment>()
  known.reserve(@seen.size)
  for key, time in @seen {
    invariant every id: Id {
      known.has(id) == any done, _ in @seen { done.0 == id and not _rest.has(done) }
    }

    invariant every id, latest in known {
      latest == @horizon or any done, other in @seen { done.0 == id and other == latest <= now }
    }

    invariant every done, other in @seen {
      if other <= now and not _rest.has(done) {
        known.get(done.0) is some(latest) and latest >= other
      }
    }

    edit latest = known.get_or_insert(key.0, @horizon)
    if time <= now { latest = max(latest, time) }
  }

  known
}

// A full fetch that isn't in the order it should be is sorted by something else, so anything may be
// missing from it.
fn coverage(times: [Moment], from: Moment, is_full: Bool, order: Order) -> Coverage {
  if not is_full { return :everything }

  // Items that tie with the last one may have been cut off, so both comparisons are strict.
  last = times.last() else return :nothing
  match order {
    :oldest_first if last > from and times.is_sorted() => :before(last)
    :newest_first if last < from and times.reversed().is_sorted() => :everything
    else => :nothing
  }
}

// The newest timestamp that a fetch shows the source to have reached. One in the future doesn't
// count, since the source may have stalled long before it.
fn Marker.newest_reached(self, times: [Moment], started_at: Moment) -> Moment? {
  claim if result is some(time) {
    (times.has(time) or any _, other in @seen { other == time })
      and time <= started_at
      and times.any(other => other >= time)
  }

  claim every time in times {
    if time <= started_at { result is some(reached) and reached >= time }
  }

  claim every _, time in @seen {
    if time <= started_at and times.any(other => other >= time) {
      result is some(reached) and reached >= time
    }
  }

  newest = try times.max()
  if newest <= started_at { return newest }

  // If the source's clock runs ahead, a fetch may never hold anything from the past. Counting
  // what's remembered keeps the horizon moving then.
  (times + @seen.values()).filter(time => time <= started_at).max()
}

// Moves past what a fetch covered, and forgets what that leaves behind the horizon.
fn Marker.advance(
  edit self,
  covered: Coverage,
  reached: Moment?,
  token: Token?,
  fetch_started_at: Moment,
  lookback: Lookback,
) {
  proved require if covered is :before(time) { time > @horizon and (reached else time) <= time }

  claim @follows(old self)
  claim every key, time in @seen { (old @seen).get(key) == time }
  claim @horizon <= max(old @horizon, fetch_started_at - lookback)
  claim @is_paging()
    == (covered is not :everything and (token is not none or (old self).is_paging()))
  claim if covered is :nothing and not @is_paging() { identical(@run, old @run) }
  claim if @is_paging() { @run?.started_at == (old self).sweep_start(fetch_started_at) }

  started_at = @run_start(fetch_started_at)
  paging = @paging_after(token, reached)
  var newest = reached
  match covered {
    :everything => {
      if paging is some(pages) { newest = pages.reached }
      @run = none
    }
    :before(resume_at) => @run = Run { started_at, resume_at, paging }
    :nothing => {
      if paging is not none { @run = Run { started_at, resume_at: @fetch_from(), paging } }

      return
    }
  }

  @move_horizon(min(started_at, newest else return) - lookback)
}

// Stands in for `advance` when the cap left some out, and the last delivery was dated `last`. The
// rest have to be fetched again, so the marker keeps its run and its token. The horizon still
// follows the deliveries, or the marker would come to hold the whole backlog.
fn Marker.advance_capped(
  edit self,
  covered: Coverage,
  reached: Moment?,
  token: Token?,
  fetch_started_at: Moment,
  lookback: Lookback,
  last: Moment?,
) {
  // A first page may be passed again, and `fetch_from()` is the only record of where it was asked
  // from until the marker takes its token.
  begins_pages = covered is :before(_) and token is not none and @next_page() is none
  if begins_pages or covered is :nothing { return }

  if reached is some(newest) and last is some(time) {
    @move_horizon(min(@run_start(fetch_started_at), min(newest, time)) - lookback)
  }
}

// When a fetch's run began, or else when the fetch itself did. Late arrivals can land behind a run
// while it goes on. Counting the lookback period from no later than this keeps them ahead of the
// horizon, where the next poll finds them.
fn Marker.run_start(self, fetch_started_at: Moment) -> Moment {
  min(fetch_started_at, @run?.started_at else fetch_started_at)
}

// Moves the horizon, though never back. What's behind it is forgotten, and no longer asked for.
fn Marker.move_horizon(edit self, to: Moment) {
  claim @horizon == max(old @horizon, to) and @follows(old self)
  claim @fetch_from() == max((old self).fetch_from(), @horizon)
  claim @run?.started_at == (old @run)?.started_at and identical(@run?.paging, (old @run)?.paging)
  claim every key, time in @seen { (old @seen).get(key) == time }
  claim every key: (Id, Version) {
    if @seen.has(key) { (old @seen).has(key) }
  }

  horizon = max(@horizon, to)
  @horizon = horizon
  @seen.retain((_, time) => time >= horizon)
  if edit @run is some(run) { run.resume_at = max(run.resume_at, horizon) }
}

// What a run knows of its pages after one more fetch.
fn Marker.paging_after(self, token: Token?, reached: Moment?) -> Paging? {
  paging = @run?.paging
  if paging is none and token is none { return none }

  asked_from = @next_page()?.asked_from else @fetch_from()
  Paging {
    reached: if paging?.reached is some(before) {
      max(before, reached else before)
    } else {
      reached
    },
    next_page: token.map(next => NextPage { token: next, asked_from }),
  }
}

// ## The definitions that the claims use

pub spec fn Fetch.has_token(self) -> Bool { @next_token is some(token) and token.size > 0 }
pub spec fn Fetch.counts_as_full(self) -> Bool { @is_full or @has_token() }

// Whether a size limit may have cut off an item with this timestamp. That's so if the item could
// have come after all those that were fetched, or if they aren't in the order that was promised.
pub spec fn Fetch.may_lack(self, time: Moment, timestamp: pure fn(Item) -> Moment) -> Bool {
  times = @items.map(timestamp)
  @counts_as_full() and match @order {
    :oldest_first => times.all(fetched => fetched <= time) or not times.is_sorted()
    :newest_first => times.all(fetched => fetched >= time) or not times.reversed().is_sorted()
    :unordered => true
  }
}

// Whether a fetch is the first page of an oldest-first source that has more pages.
internal spec fn Fetch.begins_pages<Item: Owned, Id: Key + Copy + Owned, Version: Key + Copy + Owned>(
  self,
  marker: Marker<Id, Version>,
) -> Bool {
  @order is :oldest_first and @has_token() and marker.next_page() is none
}

// Whether the item at one place in a fetch counts as older than the item at another.
pub spec fn Fetch.is_ahead(
  self,
  place: Int,
  other_place: Int,
  timestamp: pure fn(Item) -> Moment,
) -> Bool {
  require 0 <= place < @items.size, 0 <= other_place < @items.size

  time = timestamp(@items[place])
  other_time = timestamp(@items[other_place])
  if time != other_time { return time < other_time }
  if @order is :newest_first { place > other_place } else { place < other_place }
}

// Whether each delivery has a place in the fetch that doesn't overtake an unseen version, even if
// they tie. So a version that's listed more than once is delivered at its first place.
internal spec fn Fetch.keeps_its_order<Item: Owned, Id: Key + Copy + Owned, Version: Key + Copy + Owned>(
  self,
  deliveries: [Delivery<Item>],
  marker: Marker<Id, Version>,
  identity: pure fn(Item) -> Id,
  timestamp: pure fn(Item) -> Moment,
  version: pure fn(Item) -> Version,
) -> Bool {
  every index, each in deliveries {
    any place, item in @items {
      identical(each.item, item) and every other_place, other in @items {
        if @is_ahead(other_place, place, timestamp) {
          not marker.is_waiting(other, deliveries[..index], identity, timestamp, version)
        }
      }
    }
  }
}

// Whether a fetch shows that the source has got as far as a timestamp. That has to be one that's
// fetched or remembered, and be neither in the future nor after all that's fetched.
pub spec fn Fetch.has_reached<Item: Owned, Id: Key + Copy + Owned, Version: Key + Copy + Owned>(
  self,
  time: Moment,
  marker: Marker<Id, Version>,
  timestamp: pure fn(Item) -> Moment,
) -> Bool {
  (@items.any(item => timestamp(item) == time) or any _, other in marker.seen { other == time })
    and time <= @started_at
    and @items.any(item => timestamp(item) >= time)
}

// When the run of full fetches began that a fetch continues, or else when the fetch itself did. The
// code has its own `run_start`, so that one slip can't change both.
pub spec fn Marker.sweep_start(self, fetch_started_at: Moment) -> Moment {
  if @run is some(run) and run.started_at < fetch_started_at {
    run.started_at
  } else {
    fetch_started_at
  }
}

pub spec fn Marker.holds_token(self, token: Text?) -> Bool {
  @next_page() is some(page) and token is some(text) and page.token == text
}

// Whether a run of full fetches is under way that has had a token.
pub spec fn Marker.is_paging(self) -> Bool { @run?.paging is not none }

// The newest timestamp that the pages of that run have reached so far.
pub spec fn Marker.pages_reached(self) -> Moment? { @run?.paging?.reached }

// The timestamp by which a version is remembered, if it is.
pub spec fn Marker.remembered(self, key: (Id, Version)) -> Moment? { @seen.get(key) }

// Whether any version of an item is remembered.
pub spec fn Marker.knows(self, id: Id) -> Bool {
  any key, _ in @seen { key.0 == id }
}

// Whether a version of an item is remembered with a later timestamp, which isn't in the future.
pub spec fn Marker.knows_later(self, id: Id, time: Moment, now: Moment) -> Bool {
  any key, later in @seen { key.0 == id and time < later <= now }
}

// Whether a version would be delivered, if it were fetched with this timestamp.
pub spec fn Marker.is_unseen(self, key: (Id, Version), time: Moment) -> Bool {
  time >= @horizon and not @seen.has(key)
}

// Whether an item's version is unseen, and isn't among the deliveries so far.
pub spec fn Marker.is_waiting<Id: Key + Copy + Owned, Version: Key + Copy + Owned, Item: Owned>(
  self,
  item: Item,
  deliveries: [Delivery<Item>],
  identity: pure fn(Item) -> Id,
  timestamp: pure fn(Item) -> Moment,
  version: pure fn(Item) -> Version,
) -> Bool {
  key = (identity(item), version(item))
  @is_unseen(key, timestamp(item))
    and not deliveries.any(each => (identity(each.item), version(each.item)) == key)
}

// Whether any of the items is waiting in that way. Given a fetch's items and all its deliveries,
// this says that the cap left some out, which is called `is_capped` everywhere else.
pub spec fn Marker.has_waiting<Id: Key + Copy + Owned, Version: Key + Copy + Owned, Item: Owned>(
  self,
  items: [Item],
  deliveries: [Delivery<Item>],
  identity: pure fn(Item) -> Id,
  timestamp: pure fn(Item) -> Moment,
  version: pure fn(Item) -> Version,
) -> Bool {
  opaque
  items.any(item => @is_waiting(item, deliveries, identity, timestamp, version))
}

// Whether a version can never be delivered with this timestamp, because that's behind the horizon
// or the version will be remembered until it is.
pub spec fn Marker.rules_out(self, key: (Id, Version), time: Moment) -> Bool {
  time < @horizon or (@seen.get(key) is some(latest) and time <= latest)
}

// Whether this rules out all that an earlier marker did.
pub spec fn Marker.follows(self, earlier: Marker<Id, Version>) -> Bool {
  @horizon >= earlier.horizon and every key, time in earlier.seen { @rules_out(key, time) }
}
