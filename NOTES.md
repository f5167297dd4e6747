# Notes

## Open questions
There are none.

## Rules that must always hold
1. I never miss a version that shows up within the lookback period of its timestamp, as long as the
   source still has it when I ask. If I change the lookback, that's the shortest one from the
   version's timestamp until it's delivered. If I follow pages, they have to skip nothing that the
   source had when I asked for the first. Then it doesn't matter what shows up between them, where I
   pause, save or drop the token, or whether I pass a capped fetch again or ask the source again, on
   any page and in any mix.
2. I never get the same version of an item twice, however I page, save or cap, unless it's fetched
   with a later timestamp after the horizon has passed every one that it was fetched with before.
   When the source re-dated it makes no difference. A fetch that's stuck doesn't count, nor one whose
   cap left that version out.
3. The marker never passes a timestamp whose items may have been cut off.
4. If a full fetch gets me nowhere, I'm told that I'm stuck, and I'm never told so otherwise. A token
   that differs from the one that my marker holds gets me somewhere, even on an empty page. So if each
   page has a new token, until a last that isn't full, I catch up, in any order and however many
   items tie.
5. My marker stays small: it remembers nothing from before the lookback period. That period moves on
   with each fetch, even a full one, unless the fetch is empty or may lack its very first timestamp.
   It may also wait while a cap leaves some of a first page with a token out. Timestamps in the future
   don't move it.
6. An item can't make me miss others while it's dated in the future, even if the source has stalled.
7. A fetch that isn't full gives me the same deliveries, in the same order and of the same kinds,
   whether I pass it oldest first, or pass the same list backwards as newest first.
8. A marker that I saved with an earlier release still works, and makes me neither miss nor repeat
   anything. There's one exception. If I passed a capped first page again under an earlier release,
   the token that was saved may have a wrong `asked_from`, so I have to drop that token once.
9. A batch never holds more deliveries than its cap. A cap that leaves nothing out changes nothing: I
   get the same answer and marker as with no cap.
10. The point that the first page was asked from is the one that I was told to ask from, for the page
    whose token the marker took.

## Other rules
- The caller states the source's order, and there's no default.
- Too many ties in the future are reported as stuck, and hold up other items until the job gets past
  them.
- Versions are only compared for equality, so a return to one that's still remembered isn't delivered.
- A shorter lookback applies even to what arrived behind a run of full fetches.
- If a fetch's newest item is in the future, the horizon goes by the newest fetched or remembered
  timestamp that isn't.
- When a run that has had a token ends, the horizon moves to one lookback before the newest timestamp
  that any of its pages reached, or before the run began if that's earlier. That's the only time that an
  empty fetch moves it.
- A run's pages are its first fetch with a token and all that follow, with a token or without.
  Earlier fetches of the run moved the horizon when they came, and aren't counted again at its end.
- If the clock steps back between pages, their run counts as having begun at the earliest time.
- A page that's stuck leaves the marker as it was, so it still holds its token, even if that page had
  none.
- A fetch whose cap leaves deliveries out has to be made again, so it neither begins nor ends a run,
  and isn't yet one of its pages.
- Such a fetch moves the horizon like any other, but to no later than one lookback before its last
  delivery. The point to fetch from moves only if the horizon passes it. Neither moves for a first page
  with a token, unless it's newest first and reaches back past the point to fetch from.
- A saved marker that holds an empty token is refused.
