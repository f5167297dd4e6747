# Notes

## Open questions
None.

## Rules that must always hold
1. I never miss a version that shows up within the lookback period of its timestamp, as long as the
   source still has it when I ask. If I change the lookback, that's the shortest one from the
   version's timestamp until it's delivered.
2. I never get the same version of an item twice, unless it's fetched with a later timestamp after
   the horizon has passed every one that it was fetched with before. When the source re-dated it
   makes no difference, and a fetch that's stuck doesn't count.
3. The marker never passes a timestamp whose items may have been cut off.
4. If a full fetch gets me nowhere, I'm told that I'm stuck, and I'm never told so otherwise.
5. My marker stays small: it remembers nothing from before the lookback period. That period moves on
   with each fetch, even a full one, unless the fetch is empty or may lack its very first timestamp.
   Timestamps in the future don't move it.
6. An item can't make me miss others while it's dated in the future, even if the source has stalled.
7. A fetch that isn't full gives me the same deliveries, in the same order and of the same kinds,
   whether I pass it oldest first, or pass the same list backwards as newest first.
8. A marker that I saved with an earlier release still works, and makes me neither miss nor repeat
   anything.

## Other rules
- The caller says when each fetch started, and the lookback period is measured back from the newest
  timestamp up to then.
- A future item counts like any other once the clock reaches it, even during a stall. What shows up
  afterward, dated more than a lookback before it, is missed.
- The caller states the source's order, and there's no default.
- A re-dated version that the marker has forgotten is delivered again, as rule 2 allows.
- Too many ties in the future are reported as stuck, and hold up other items until the job gets past
  them.
- Items that tie are delivered in the order that they were fetched, or in the reverse of that if the
  source is stated to be newest first, whether or not the fetch is full or really in that order. A
  version that's listed more than once is delivered at the first place that this gives it.
- Versions are only compared for equality. An older one that's first seen after a newer one is
  delivered as a change, and a return to one that's still remembered isn't delivered.
- An empty fetch doesn't move the horizon, and nothing moves it back. So a longer lookback takes
  effect gradually. A shorter one applies at once, even to what arrived behind a run of full
  fetches.
