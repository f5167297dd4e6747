# Notes

## Open questions
- An earlier release could save a marker whose token has a wrong `asked_from`, and nothing in the marker
  shows that. Rule 8 holds for it only if the job drops that token, as README.md advises. I don't drop
  every saved token, since that would change other answers. Is that acceptable?

## Rules that must always hold
1. I never miss a version that shows up within the lookback period of its timestamp, as long as the
   source still has it when I ask. If I change the lookback, that's the shortest one from the
   version's timestamp until it's delivered.
2. I never get the same version of an item twice, unless it's fetched with a later timestamp after
   the horizon has passed every one that it was fetched with before. When the source re-dated it
   makes no difference. A fetch that's stuck doesn't count, nor one whose cap left that version out.
3. The marker never passes a timestamp whose items may have been cut off.
4. If a full fetch gets me nowhere, I'm told that I'm stuck, and I'm never told so otherwise. A token
   that differs from the one that my marker holds gets me somewhere, even on an empty page.
5. My marker stays small: it remembers nothing from before the lookback period. That period moves on
   with each fetch, even a full one, unless the fetch is empty or may lack its very first timestamp.
   It may also wait while a cap leaves some of a first page with a token out. Timestamps in the future
   don't move it.
6. An item can't make me miss others while it's dated in the future, even if the source has stalled.
7. A fetch that isn't full gives me the same deliveries, in the same order and of the same kinds,
   whether I pass it oldest first, or pass the same list backwards as newest first.
8. A marker that I saved with an earlier release still works, and makes me neither miss nor repeat
   anything.
9. If the source's pages skip nothing that it had when I asked for the first, paging makes me neither
   miss nor repeat a version, whatever shows up between pages, and wherever I pause, save or drop the
   token. That holds whether I pass a capped fetch again or ask the source again, on any page and in
   any mix.
10. If each page has a new token, until a last that isn't full, I'm never stuck and I catch up, in any
    order and however many items tie.
11. If I pass no tokens, my job needs no edit, keeps its saved marker, and gets the same answers as
    before there were tokens, apart from being told what is outdated. A pattern that lists every field
    of a record may need `..` when a field is added.
12. A batch never holds more deliveries than its cap.
13. With no cap, or one that leaves nothing out, I get the same answer and marker as before there were
    caps. If I give no cap, my job needs no edit.
14. The point that the first page was asked from is the one that I was told to ask from, for the page
    whose token the marker took.

## Other rules
- The caller says when each fetch started, and the lookback period is measured back from the newest
  timestamp up to then.
- A future item counts like any other once the clock reaches it, even during a stall. What shows up
  afterward, dated more than a lookback before it, is missed.
- The caller states the source's order, and there's no default.
- A re-dated version that the marker has forgotten is delivered again, as rule 2 allows.
- Too many ties in the future are reported as stuck, and hold up other items until the job gets past
  them.
- Items that tie are delivered in the order that they were fetched, or in the reverse of that if the
  source is stated to be newest first, whether or not the fetch is full or really in that order. A
  version that's listed more than once is delivered at the first place that this gives it.
- Versions are only compared for equality. An older one that's first seen after a newer one is
  delivered as a change, and a return to one that's still remembered isn't delivered.
- A delivery is outdated if, before its fetch, the marker remembered another version of its item with
  a later timestamp that isn't in the future at that fetch's start. Its kind and place don't change.
- An empty fetch doesn't move the horizon, unless it ends a run that has had a token, and nothing
  moves it back. So a longer lookback takes effect gradually. A shorter one applies at once, even to
  what arrived behind a run of full fetches.
- A fetch with a token counts as full, and an empty token counts as none. The marker keeps the token,
  and the point that the first page was asked from, until a fetch has none or there's no more.
  Dropping the token changes nothing else.
- The first page with a token begins a run of full fetches, unless one is under way, and the run
  lasts until there's no more. The horizon then moves to one lookback before the newest timestamp
  that any of its pages reached, or before the run began if that's earlier.
- A run's pages are its first fetch with a token and all that follow, with a token or without.
  Earlier fetches of the run moved the horizon when they came, and aren't counted again at its end.
- A page that's stuck leaves the marker as it was, so it still holds its token, even if that page had
  none.
- A fetch whose cap leaves deliveries out has to be made again, so it neither begins nor ends a run,
  and isn't yet one of its pages. The marker keeps the token that it held, if any, and not the fetch's.
- Such a fetch moves the horizon like any other, but to no later than one lookback before its last
  delivery. The point to fetch from moves only if the horizon passes it. Neither moves for a first page
  with a token, unless it's newest first and reaches back past the point to fetch from.
- What a cap left out is judged by the marker of the batch that delivers it. So it's new if its item
  has been forgotten by then, and outdated if another version has been re-dated past it.
