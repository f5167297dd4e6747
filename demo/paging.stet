// A job that follows a feed's own pages. The feed and its clock are made up, so that the job meets
// an expired token, and an older version that comes after a newer one.
import json
import unseen { Fetch, Marker }

data Post { id: Text, revision: Int, updated_at: Moment }
data Page { posts: List<Post>, next_token: Text? }
data TokenExpired {}

// Handles all that's new since the marker in `saved`, which stands for a file or a database row.
// `stored` stands for a table of posts.
fn poll(edit feed: Feed, edit saved: Text, edit stored: Map<Text, Post>) {
  var marker = json.decode<Marker<Text, Int>>(saved), has_started_again = false
  loop {
    started_at = feed.now  // A real job reads Clock.now() here, before each page.
    next = marker.next_page()
    page = feed.page(next?.asked_from else marker.fetch_from(), next?.token) catch expired {
      marker.drop_token()
      saved = json.encode(marker)

      // A source whose tokens keep expiring mustn't hold the job here forever.
      if has_started_again { fail expired }
      has_started_again = true
      continue
    }

    // This feed never cuts its results off, so only a token says that there's more.
    batch = unseen.pick(
      Fetch {
        items: page.posts,
        started_at,
        is_full: false,
        order: :newest_first,
        next_token: page.next_token,
      },
      marker,
      lookback: 5m,
      identity: post => post.id,
      timestamp: post => post.updated_at,
      version: post => post.revision,
    ) catch stuck {
      // Asking for the same page again wouldn't help, so the next poll starts from a first page.
      marker.drop_token()
      saved = json.encode(marker)
      fail stuck
    }

    for each in batch.deliveries {
      // Revisions have an order, which is a surer guide than `is_outdated`.
      post = each.item
      if stored.get(post.id) is some(other) and other.revision > post.revision { continue }
      stored[post.id] = post
      Console.print("store {post.id}{post.revision}")
    }

    marker = batch.marker
    saved = json.encode(marker)
    if not batch.has_more { return }
  }
}

const page_size = 2

type Feed {
  // Every revision of every post, newest first.
  posts: List<Post>,
  now: Moment,
  // The requests, counted from 1, that find their token expired, or are given the same one back.
  expires_at: List<Int> = [],
  repeats_at: List<Int> = [],
  requests: Int = 0,
}

// A token is the position of its page.
fn Feed.page(edit self, from: Moment, token: Text?) -> Page {
  @requests += 1
  if token is not none and @expires_at.has(@requests) { fail TokenExpired {} }
  if @repeats_at.has(@requests) { return Page { posts: [], next_token: token } }

  start = token?.to_int() else 0
  rest = @posts.filter(post => post.updated_at >= from)[start..]
  next_token: Text? = if rest.size > page_size { "{start + page_size}" } else { none }
  Page { posts: rest.first_items(page_size), next_token }
}

fn sample_feed() -> Feed {
  now = Moment.from_seconds(1_800_000_000)
  var posts = List<Post>()
  for (id, revision) in [("a", 2), ("d", 1), ("c", 1), ("b", 1), ("a", 1)] {
    posts.push(Post { id, revision, updated_at: now - posts.size * 1s })
  }

  Feed { posts, now }
}

fn main() {
  var feed = Feed { ..sample_feed(), expires_at: [3] }
  var saved = json.encode(Marker<Text, Int>.new(Moment.epoch())), stored = Map<Text, Post>()
  poll(edit feed, edit saved, edit stored)
}
