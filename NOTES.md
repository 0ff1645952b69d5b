# Notes

## Open questions about the spec
- **Does a healthy report go stale?** Here it doesn't. It's a report that arrived, so it counts until
  a fault report replaces it. A fault that strikes after the soak, and also silences the laptop, can
  therefore reach everyone while the team sees only good news.
- **Should long silence halt a rollout?** Here it only keeps the rollout from widening, since the
  team can't tell a broken laptop from one that's on leave.
- **What does a halt undo?** Here nothing. There's no rollback, and a halt is never lifted.

## Rules that must always hold
1. The team decides only from reports that have arrived.
2. Silence never counts as success.
3. A laptop carries on until it hears the halt, and after that it never downloads or installs.
4. No laptop installs an incomplete download.
5. Nobody postpones a restart more often than the policy allows.
6. A seed gives the same laptops, with the same days and the same fault, under every policy.

## Other rules
- In each hour, laptops check in, then restart, run or download, then reports arrive, and then the
  team decides. So a decision is heard in the next hour at the earliest.
- The first ring is open from hour 0, and the team widens by at most one ring in an hour. If the
  reports call for both a halt and widening, it halts.
- Only the newest ring's laptops count toward widening. Every ring's count toward a halt, which can
  come even after the last ring has opened.
- A report that a laptop has installed isn't a success. Only a healthy one is.
- Picking evenly takes the hardware groups in the same order in every round, and each pilot carries
  on from the one before. So a pilot with room for every group has each that has laptops left.
- When each hardware group is judged, one with no laptops in a ring doesn't hold that ring back.
- A laptop checks in at its first connected hour after the interval has passed. It reports only if
  its status has changed, and then only the latest. Reports can overtake each other, but none is lost.
  It goes on reporting after it has heard a halt.
- A laptop asks for a restart in the first waking hour after its download is complete, even offline.
  A postponement lasts for hours on the clock, while the soak and the fault's delay count waking hours,
  even offline ones.
- A download keeps its progress through sleep and travel. The update is fetched from its start, so a
  partial download can be shared.
- A laptop shares only while it's awake in its own office, and not once it has heard a halt or been
  cut off. The one that's furthest along gets first call on the uplink, the others copy from it, and
  the rest of the uplink is split evenly, with any odd megabytes for those that need least. There's
  no limit on how many copy at once.
- Some people are already on a trip or on leave at hour 0. Travelers keep their office's hours.
- A laptop that has failed keeps its routine, and still counts as awake.
- No count, size or number of hours may be over a billion, and nor may the fleet, so that totals fit
  in 64 bits. The pilots together can't be larger than the fleet.
