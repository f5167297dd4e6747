import system { FakeLog, FakeStdout }

const stored = "store d1\nstore a2\nstore b1\nstore c1\n"

test "the job gets past an expired token, and stores no revision over a newer one" {
  var stdout = FakeStdout.new()
  code = with Console = edit stdout, Log = FakeLog.new() { main() }
  expect code == 0 and stdout.out.utf8_lossy() == stored
}

type Request = Int where 1 <= it <= 8

test "each post is stored once, whichever requests go wrong" (
  expires_at: [Request; 3],
  repeats_at: [Request; 2],
) {
  var feed = Feed { ..sample_feed(), expires_at, repeats_at }, stdout = FakeStdout.new()
  var saved = json.encode(Marker<Text, Int>.new(Moment.epoch())), posts = Map<Text, Post>()
  with Console = edit stdout {
    for _ in 0..5 {
      poll(edit feed, edit saved, edit posts) catch _ {}
    }

    poll(edit feed, edit saved, edit posts)
  }

  expect stdout.out.utf8_lossy() == stored
  expect json.decode<Marker<Text, Int>>(saved).fetch_from() == feed.now - 5m
}

test "a poll gives up when a second token expires, or it's stuck, and saves no token" {
  var feed = sample_feed(), stdout = FakeStdout.new()
  var saved = json.encode(Marker<Text, Int>.new(Moment.epoch())), posts = Map<Text, Post>()
  with Console = edit stdout {
    if each(true, false) {
      feed.expires_at = [2, 4]
      expect poll(edit feed, edit saved, edit posts) fails TokenExpired {}
    } else {
      feed.repeats_at = [2]
      expect poll(edit feed, edit saved, edit posts) fails unseen.Stuck { .. }
    }
  }

  expect json.decode<Marker<Text, Int>>(saved).next_page() is none
}

test "the job stores an edit that's dated before the revision that it replaces" {
  now = Moment.from_seconds(1000)
  var feed = Feed { posts: [Post { id: "a", revision: 1, updated_at: now }], now }
  var saved = json.encode(Marker<Text, Int>.new(Moment.epoch())), posts = Map<Text, Post>()
  with Console = FakeStdout.new() {
    poll(edit feed, edit saved, edit posts)
    feed.posts.push(Post { id: "a", revision: 2, updated_at: now - 1s })
    poll(edit feed, edit saved, edit posts)
  }

  expect posts["a"].revision == 2
}
