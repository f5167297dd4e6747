# Reviews

Each review is of the code at the time. The bug that the first two name has since been fixed.

## 2027-01-08, after caps were added

"a2@100" is version 2 of item a, at second 100.

### Bug: passing a capped first page again loses items for good

README.md, under "Capping a batch", says that a job may keep its `Fetch` and pass it again, to save
requests or because its tokens work only once. I did that with the first page of an oldest-first source.

**Input.** The source holds six items that never change, at seconds 100, 200, 300, 400, 500 and 600. It
gives those at or after the point that it's asked from, oldest first, three to a page. Its token is an
offset, as in demo/paging.stet. The marker starts at 0, the lookback is 60 s and the cap is 2. Each fetch
starts at second 1000, and has `is_full: false`.

| Step | What the program did |
|-|-|
| Ask from 0, get 100, 200, 300 and token "3", and pick. | It delivers 100 and 200. There's more, and no next page. |
| Pass the same `Fetch` again, with the new marker. | It delivers 300. `next_page()` is token "3", **`asked_from` 140**. |
| Ask for that page, get 500 and 600, and pick. | It delivers both. There's no more, `too_old` is 0, and the horizon is 540. |

**The right answer** has `asked_from` 0, and delivers all six. README.md says that it's "the point that
the first page was `asked_from`", and no page was ever asked from 140. The source's pages from 0 skip
nothing, so rules 1 and 9 in NOTES.md apply, as does SPEC.md's "delivered exactly once".

**What happened.** The item at 400 is never delivered, even by four more polls, and nothing reports it.
With the ticket's backlog (7,230 items, 2 s apart), 1,000 to a page, a lookback of 5 minutes and a cap of
500, **349 items are lost**. Both inputs are delivered in full with no cap, or if the job asks the source
again after each batch.

### For the owner to decide

I saw each of these. README.md or NOTES.md names or allows them, but they could hurt a user.

- **A job can't tell when a kept `Fetch` is used up.** `has_more` is the same for a cap and for a size
  limit. A full, oldest-first fetch of 100, 200, 300, 400 with a cap of 2 says `has_more` twice, and a
  third pass fails with `Stuck`, "needs a larger limit", though the source is fine.
- **A wrong date can make the latest edit outdated.** a1@230 is fetched at second 200, and its edit
  a2@220 at second 260. a2 is outdated, so a job that follows README.md keeps a1.
- **An older version can come unmarked after a newer one,** and so overwrite it: a2@150 and then a1@150,
  or a2@205 and then a1@150, in two fetches at second 200.
- **A cap can change what's stored.** a1@100, a2@110, a1@120 with a cap of 1 gives a2 as outdated, in
  the second batch. With no cap, nothing in a first fetch is outdated.
- **The repeat in NOTES.md's open question is real.** A cap leaves out a1@190, the source re-dates it to
  110, and it's delivered. Once the horizon has passed 110, a1@190 is delivered again.
- **A capped backlog can take longer than README.md's 20 s for a million items.** At a cap of 500, I
  measured 23 s if they're 2 s apart and sorted, 71 s if they're shuffled, and 178 s if they all tie, as
  after an import. The four runs that I timed shared one machine.

### What else I tried, and found no fault in

- 50,000 random jobs on a log with offset pages, in all three orders, with changing caps, late and future
  rows, writes between pages, dropped tokens and a save after each batch. Each asked the source again
  after each batch, and got every version once.
- Lookbacks of 0 and of the largest duration, dates some 15,000 years away, and the largest cap.
- Saving markers with optional and odd Text identities, with 64-bit hashes in their versions, and with a
  million entries.
- README.md's first example, from a new project by `stet add`.

## 2027-01-08, a second review of the same code

I looked where the review above didn't, and **found no new bug**. Its bug is still open.

### For the owner to decide

I saw each of these. The tickets, README.md or NOTES.md allow them, but they could hurt a user. The
lookback is 60 s unless I give another.

- **An edit makes offset pages lose another item, without warning.** README.md warns only of deletions,
  and edits are what this package is for. Six rows are at 100, 200, … 600, oldest first, three to a page.
  After the first page, the row at 100 is edited, and so moves to the end. The second page starts at 500,
  the horizon goes to 940, and the row at 400 is never delivered. There's no cap.
- **One outage leaves a feed of the latest items stuck for good.** A newest-first feed holds only its
  latest 20, and gains one a minute. The lookback is 5 minutes, and the job is down for 15. Nothing was
  missed, yet all 10,005 polls in the rest of the week end in `Stuck`, and the saved marker grows from 281
  bytes to 380 KB. If it's down for 30, 11 items are gone, and `Stuck` says just the same. The feed has no
  larger limit and no pages, so the only way out is a new marker, which forgets what was delivered.
- **A source that gives a token with every page never gets its late arrivals.** Mine is oldest first,
  and marks its end by an empty page with the same token, as some logs do. I dropped the token when
  stuck, as README.md's job does. After 100 and 200 were delivered, 190 showed up. Four more polls each
  delivered the newer items and ended in `Stuck`, and none looked back for 190. README.md doesn't say to
  pass no token for such a page.
- **An edit that commits late can be outdated, though no clock is wrong.** a1@101 is delivered, and then
  a2@100 shows up, as when rows are dated by the start of their transaction. a2 is outdated, so a job
  that follows README.md keeps a1.
- **`too_old` counts delivered items when a capped page is asked for again.** README.md says this only of
  a kept `Fetch`. A second page of 400, 500, 600 with a cap of 2 gives `too_old` 1 on its second request,
  so a job that takes that for a loss gets a false alarm.
- **Saving costs as much again as picking.** With 100,000 items in the lookback period, at 100 a fetch,
  a poll that finds nothing new takes 9 s, or 17 s if it encodes the marker after each batch. Those
  markers add up to 4.6 GB, where README.md's figure is 8 s for picking alone.

### What else I tried, and found no fault in

- 40,000 random jobs on a table whose rows are edited in place, with cursor or snapshot pages in all
  three orders. They had late writes, outages, changing caps, dropped tokens and oldest-first cut-offs,
  and sources that round the time or can't filter by it. They also kept a capped `Fetch`, on any page but
  an oldest-first source's first. None got a version twice, and each ended with every row's latest stored.
- 1.2 million random fetches with no cap, against the code from before tokens and from before caps. The
  answers and saved markers were the same. Markers from two still earlier versions read back unchanged.
- Saving markers whose identities and versions are records, variants, bytes, SHA-256 sums, decimals and
  nanosecond times, and 200,000 integer keys in patterns that can slow a hash table.
- A saved marker that's cut short at each byte, written twice, read as other types or has a version
  twice. All are refused, as are a cap below 1 and a negative lookback that come from a built program's
  arguments.
- `stet test`, `stet release` and `stet prove deps` in a project that adds the package.
