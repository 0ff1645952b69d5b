# Notes

## Open questions about the spec
- **Does a healthy report go stale?** Here it doesn't. It's a report that arrived, so it counts until
  a fault report replaces it, both toward widening and against a halt's percentage. So a pilot that
  reports healthy and is then cut off by the fault still passes, even after two weeks of silence, and
  the whole fleet can fail while the team sees only good news. If "silence never counts as success"
  is meant to cover that, laptops have to repeat their reports, and a policy has to say how long one
  lasts. Weekends and leave would then hold rings back too.
- **Should a hardware group that no pilot included hold a rollout back?** Here it doesn't, even when
  each group is judged, so it gets the update with no report from that hardware. A random pilot of 20
  misses a group of 30 in 1,000 more often than not. Picking evenly avoids this, if the pilots have
  room for every group. The alternative is for judging each group to require that picking.
- **Should long silence halt a rollout?** Here it only keeps the rollout from widening, since the
  team can't tell a broken laptop from one that's on leave. So in the last ring it stops nothing, and
  latecomers go on installing. The alternative is a policy's deadline for hearing from a ring.
- **What does a halt undo?** Here nothing. There's no rollback, and a halt is never lifted.

## Rules that must always hold
1. The team decides only from reports that have arrived.
2. Silence never counts as success. A laptop needs a healthy report of its own to count as one.
3. A laptop carries on until it hears the halt, and after that it never downloads or installs.
4. No laptop installs an incomplete download.
5. Nobody postpones a restart more often than the policy allows.
6. A seed gives the same laptops, with the same days and the same fault, under every policy.

## Other rules
- In each hour, laptops check in, then restart, run or download, then reports arrive, and then the
  team decides. So a decision is heard in the next hour at the earliest.
- The first ring is open from hour 0, and the team widens by at most one ring in an hour. If the
  reports call for both a halt and widening, it halts.
- Only the newest ring's laptops count toward widening. Every ring's count toward a halt, which can
  come even after the last ring has opened.
- A report that a laptop has installed isn't a success. Only a healthy one is.
- Picking evenly takes the hardware groups in the same order in every round, and each pilot carries
  on from the one before. So a pilot with room for every group has each that has laptops left.
- When each hardware group is judged, one with no laptops in a ring doesn't hold that ring back.
- A laptop checks in at its first connected hour after the interval has passed. It reports only if
  its status has changed, and then only the latest. Reports can overtake each other, but none is lost.
  It goes on reporting after it has heard a halt.
- A laptop asks for a restart in the first waking hour after its download is complete, even offline.
  A postponement lasts for hours on the clock, while the soak and the fault's delay count waking hours,
  even offline ones.
- A download keeps its progress through sleep and travel. The update is fetched from its start, so a
  partial download can be shared.
- A laptop shares only while it's awake in its own office, and not once it has heard a halt or been
  cut off. The one that's furthest along gets first call on the uplink, the others copy from it, and
  the rest of the uplink is split evenly, with any odd megabytes for those that need least. There's
  no limit on how many copy at once.
- Some people are already on a trip or on leave at hour 0. Travelers keep their office's hours.
  Leave begins only if a trip doesn't, and there's at least one ordinary day between two absences.
- A laptop that has failed keeps its routine, and still counts as awake.
- No count, size or number of hours may be over a billion, and nor may the fleet, so that totals fit
  in 64 bits. The pilots together can't be larger than the fleet.
