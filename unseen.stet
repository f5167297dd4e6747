// Picks the unseen items out of repeated, overlapping fetches.
//
// Fetch the items whose timestamp is at or after `marker.fetch_from()`, pass them to `pick`, handle
// what it delivers, and keep the marker that it returns for the next poll.

pub module

must only panic explicitly

// How long after its timestamp an item or an edit may show up at the source, and still be
// delivered.
pub type Lookback = Duration where it >= 0s

// What one poll has to tell the next.
pub type Marker<Id: Key + Copy + Owned, Version: Key + Copy + Owned> {
  // The start of the lookback period. Nothing older is remembered or delivered.
  pub readonly horizon: Moment,
  // The versions that have been delivered, each with the latest timestamp that it was seen with.
  seen: Map<(Id, Version), Moment>,
}

// One answer from the source.
pub data Fetch<Item: Owned> {
  items: List<Item>,
  // The time just before the request was sent.
  started_at: Moment,
}

// An item is `changed` if the marker remembers another version of it. So one that's edited after
// it has left the lookback period is `new` again.
pub type Kind = new | changed

pub data Delivery<Item: Owned> { kind: Kind, item: Item }

// What `pick` made of a fetch.
pub data Batch<Item: Owned, Id: Key + Copy + Owned, Version: Key + Copy + Owned> {
  // The new and changed items, oldest first.
  deliveries: List<Delivery<Item>>,
  // The marker for the next poll.
  marker: Marker<Id, Version>,
  // How many items were left out for being older than the previous marker's horizon, where there's
  // no telling whether they were delivered. It's 0 if the source returns only what was asked for.
  too_old: Int,
}

// The marker for a first poll, which wants the items whose timestamp is at or after `start`.
pub fn Marker.new(start: Moment) -> Marker<Id, Version> { Marker { horizon: start, seen: Map() } }

// The next fetch has to ask for the items whose timestamp is at or after this.
pub fn Marker.fetch_from(self) -> Moment { @horizon }

// Picks the versions that haven't been delivered out of a fetch from `marker.fetch_from()`.
pub fn pick<Item: Copy + Owned, Id: Key + Copy + Owned, Version: Key + Copy + Owned>(
  fetch: Fetch<Item>,
  marker: Marker<Id, Version>,
  lookback: Lookback,
  identity: pure fn(Item) -> Id,
  timestamp: pure fn(Item) -> Moment,
  version: pure fn(Item) -> Version,
) -> Batch<Item, Id, Version> {
  var seen = copy marker.seen
  var known = Set.of(seen.map((key, _) => key.0))
  var deliveries = List<Delivery<Item>>()
  for item in fetch.items.sorted_by(timestamp) {
    time = timestamp(item)
    if time < marker.horizon { continue }

    key = (identity(item), version(item))
    if seen.get(key) is some(earlier) {
      seen[key] = max(earlier, time)
    } else {
      kind: Kind = if known.add(key.0) { :new } else { :changed }
      deliveries.push(Delivery { kind, item })
      seen[key] = time
    }
  }

  // The clock holds the horizon back from an item that's dated in the future, and the newest item
  // holds it back while the source is stalled.
  times = fetch.items.map(timestamp)
  horizon = match times.max() {
    some(newest) => max(marker.horizon, min(newest, fetch.started_at) - lookback)
    none => marker.horizon
  }

  seen.retain((_, time) => time >= horizon)
  too_old = times.count(time => time < marker.horizon)
  Batch { deliveries, marker: Marker { horizon, seen }, too_old }
}
