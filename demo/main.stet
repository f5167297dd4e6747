// A job that polls a help desk once a minute. The help desk and its clock are made up, so that the
// job meets a late arrival, an edit and more ties than fit in one fetch.
import json
import unseen { Fetch, Marker }

const lookback = 2m
const usual_limit = 3
const largest_limit = 100
const opening_time = Moment.from_seconds(1_800_000_000)

data Ticket { id: Int, revision: Int, updated_at: Moment, title: Text }

// Handles all that's new since the marker in `saved`, which stands for a file or a database row.
fn poll(desk: [Ticket], edit saved: Text, now: Moment) {
  var marker = json.decode<Marker<Int, Int>>(saved), limit = usual_limit
  loop {
    // A real job reads Clock.now() here, before each fetch.
    started_at = now
    items = updated_since(desk, marker.fetch_from(), limit)
    batch = unseen.pick(
      Fetch { items, started_at, is_full: items.size >= limit, order: :oldest_first },
      marker,
      lookback,
      identity: ticket => ticket.id,
      timestamp: ticket => ticket.updated_at,
      version: ticket => ticket.revision,
    ) catch stuck {
      if limit == largest_limit { fail stuck }
      Console.print("  {stuck}")
      limit = largest_limit
      continue
    }

    for each in batch.deliveries { Console.print("  {each.kind.name}: {each.item.title}") }

    // Save after each batch, or a failure later in this poll would make the next one repeat it.
    marker = batch.marker
    saved = json.encode(marker)
    if not batch.has_more { return }
  }
}

// WHERE updated_at >= from ORDER BY updated_at LIMIT limit
fn updated_since(desk: [Ticket], from: Moment, limit: Int) -> List<Ticket> {
  var tickets = desk.filter(ticket => ticket.updated_at >= from)
  tickets.sort_by(ticket => ticket.updated_at)
  tickets.truncate(limit)
  tickets
}

fn written(id: Int, second: Int, title: Str, revision: Int = 1) -> Ticket {
  Ticket { id, revision, updated_at: opening_time + second * 1s, title }
}

fn main() {
  writes_by_minute: List<List<Ticket>> = [
    [written(1, 20, "Printer jams"), written(2, 60, "Can't sign in")],
    [written(3, 60, "Tied with the last one"), written(4, 45, "Committed late")],
    [written(1, 150, "Printer is on fire", revision: 2)],
    [5, 6, 7, 8].map(id => written(id, 200, "Imported ticket {id}")),
  ]

  var desk = Map<Int, Ticket>()
  var saved = json.encode(Marker<Int, Int>.new(opening_time))
  for index, writes in writes_by_minute {
    for ticket in writes { desk[ticket.id] = ticket }
    minute = index + 1
    Console.print("minute {minute}")
    poll(desk.values(), edit saved, opening_time + minute * 1m)
  }
}
