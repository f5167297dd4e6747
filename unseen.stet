// Picks the unseen items out of repeated, overlapping fetches.
//
// Fetch the items whose timestamp is at or after `marker.fetch_from()`, pass them to `pick`, handle
// what it delivers, and keep the marker that it returns for the next poll.

pub module

must only panic explicitly

// What one poll has to tell the next.
pub type Marker<Id: Key + Copy + Owned, Version: Key + Copy + Owned> {
  // The start of the lookback period. Nothing older is remembered or delivered.
  pub readonly horizon: Moment,
  // The versions that have been delivered, each with the latest timestamp that it was seen with.
  seen: Map<(Id, Version), Moment>,
}

// One answer from the source.
pub data Fetch<Item: Owned> { items: List<Item> }

// An item is `changed` if the marker remembers another version of it. So one that's edited after
// it has left the lookback period is `new` again.
pub type Kind = new | changed

pub data Delivery<Item: Owned> { kind: Kind, item: Item }

// What `pick` made of a fetch.
pub data Batch<Item: Owned, Id: Key + Copy + Owned, Version: Key + Copy + Owned> {
  // The new and changed items, oldest first.
  deliveries: List<Delivery<Item>>,
  // The marker for the next poll.
  marker: Marker<Id, Version>,
}

// The marker for a first poll, which wants the items whose timestamp is at or after `start`.
pub fn Marker.new(start: Moment) -> Marker<Id, Version> { Marker { horizon: start, seen: Map() } }

// The next fetch has to ask for the items whose timestamp is at or after this.
pub fn Marker.fetch_from(self) -> Moment { @horizon }

// Picks the versions that haven't been delivered out of a fetch from `marker.fetch_from()`.
pub fn pick<Item: Copy + Owned, Id: Key + Copy + Owned, Version: Key + Copy + Owned>(
  fetch: Fetch<Item>,
  marker: Marker<Id, Version>,
  identity: pure fn(Item) -> Id,
  timestamp: pure fn(Item) -> Moment,
  version: pure fn(Item) -> Version,
) -> Batch<Item, Id, Version> {
  var seen = copy marker.seen
  var known = Set.of(seen.map((key, _) => key.0))
  var deliveries = List<Delivery<Item>>()
  for item in fetch.items.sorted_by(timestamp) {
    time = timestamp(item)
    if time < marker.horizon { continue }

    key = (identity(item), version(item))
    if seen.get(key) is some(earlier) {
      seen[key] = max(earlier, time)
    } else {
      kind: Kind = if known.add(key.0) { :new } else { :changed }
      deliveries.push(Delivery { kind, item })
      seen[key] = time
    }
  }

  Batch { deliveries, marker: Marker { horizon: marker.horizon, seen } }
}
