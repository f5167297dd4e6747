# Notes

## Open questions
- **What is the lookback period measured from?** SPEC.md doesn't say. Measured from the newest
  timestamp alone, one item dated 2099 would make the marker skip everything until then. Measured
  from the clock alone, a source that stalls would lose its backlog. So the caller also says when
  each fetch started, and the period is measured back from the newest timestamp up to then.
- **Should the marker go on waiting for a stalled source once the clock reaches a future item?** It
  doesn't: that item then counts like any other, which keeps the marker small when the source's
  clock runs ahead. What shows up afterward, dated more than a lookback before it, is missed.
  SPEC.md promises nothing that late.
- **Which items does a size limit cut off?** That depends on the source's order, and a list of tied
  timestamps doesn't show it. So the caller states the order, and there's no default.
- **Is a version still the same if it comes back with a new timestamp?** It is if the marker
  still remembers it when that timestamp is fetched. Otherwise there's no telling, so it's delivered
  again. That falls short of SPEC.md's "exactly once", which would take a marker that never forgets.
- **Should a newest-first source's ties be reversed?** They aren't, since `order` says nothing about
  ties. So if a log of changes lists two versions of an item with one timestamp, newest first, the
  older is delivered last. Such a caller has to order its ties before it calls `pick`.
- **Should too many ties in the future stop the job?** They do: it's stuck there, and asks for nothing
  earlier until a larger fetch gets past them. Going back to the horizon would keep present items
  coming, but SPEC.md wants a full fetch that makes no progress reported.

## Rules that must always hold
1. I never miss a version that shows up within the lookback period of its timestamp, as long as the
   source still has it when I ask. If I change the lookback, that's the shortest one from the
   version's timestamp until it's delivered.
2. I never get the same version of an item twice, unless it's fetched with a later timestamp after
   the horizon has passed every one that it was fetched with before. When the source re-dated it
   makes no difference, and a fetch that's stuck doesn't count.
3. The marker never passes a timestamp whose items may have been cut off.
4. If a full fetch gets me nowhere, I'm told that I'm stuck, and I'm never told so otherwise.
5. My marker stays small: it remembers nothing from before the lookback period. That period moves on
   with each fetch, even a full one, unless the fetch is empty or may lack its very first timestamp.
   Timestamps in the future don't move it.
6. An item can't make me miss others while it's dated in the future, even if the source has stalled.

## Other rules
- Items that tie are delivered in the order that they were fetched.
- Versions are only compared for equality. An older one that's first seen after a newer one is
  delivered as a change, and a return to one that's still remembered isn't delivered.
- An empty fetch doesn't move the horizon, and nothing moves it back. So a longer lookback takes
  effect gradually. A shorter one applies at once, even to what arrived behind a run of full
  fetches.
- A marker's JSON has to stay readable by later releases.
