# Notes

## Open questions about the spec
None.

## Rules that must always hold
1. The team decides only from reports that have arrived, and never halts without fault reports.
2. Silence never counts as success. A laptop needs a healthy report of its own to count as one.
3. A laptop carries on until it hears the halt, and after that it never downloads or installs.
4. No laptop installs an incomplete download.
5. Nobody postpones a restart more often than the policy allows.
6. A seed gives the same laptops, with the same days and the same fault, under every policy,
   whatever its `HealthyForHours`.
7. With `HealthyForHours` above 0, no ring opens, and no halt is held off, on the word of a healthy
   report that was sent longer ago than that.

## Other rules
- In each hour, laptops check in, then restart, run or download, then reports arrive, then old ones
  lapse, and then the team decides. So a decision is heard in the next hour at the earliest.
- The first ring is open from hour 0, and the team widens by at most one ring in an hour. If the
  reports call for both a halt and widening, it halts.
- Only the newest ring's laptops count toward widening. Every ring's count toward a halt, which can
  come even after the last ring has opened.
- A report that a laptop has installed isn't a success. Only a healthy one is.
- `HealthyForHours` is from 0 to a billion. At 0, no report lapses or is repeated. Above 0, a healthy
  report counts from the hour in which it arrives until that many hours after the one in which it was
  sent, including both. One that arrives later never counts, and the one that was sent last decides.
- A laptop is lapsed when a healthy report of its own has arrived, none counts now, and no fault
  report has arrived. A report that counts makes it healthy again. A fault report never lapses, and
  no good news replaces it.
- A lapsed laptop isn't healthy, for its ring or its hardware group, but is still one of the ring's
  laptops. A ring that has opened stays open.
- A halt's percentage is of the laptops that are faulty or count as healthy in that hour. So a lapse
  can bring a halt in an hour when no report arrives, if there are `HaltFaults` fault reports.
- The known counts have the lapsed under `Lapsed` and `Installed`, and stay current after a halt. A
  history's status is that of the last hour. It may be `Lapsed`, which no report is.
- Silence alone never halts a rollout, since the team can't tell a broken laptop from one on leave.
  In the last ring it stops nothing.
- A halt undoes nothing, and is never lifted.
- Picking evenly takes the hardware groups in the same order in every round, and each pilot carries
  on from the one before. So a pilot with room for every group has each that has laptops left.
- When each hardware group is judged, one with no laptops in a ring doesn't hold that ring back. So
  a group that no pilot included gets the update untried. Picking evenly is the cure.
- A laptop checks in at its first connected hour after the interval has passed. It reports if its
  status has changed, and then only the latest. With `HealthyForHours` above 0, a healthy laptop also
  says so again at every check-in, in a report that's delayed and listed like any other. Reports can
  overtake each other, but none is lost. It goes on reporting after it has heard a halt.
- A laptop asks for a restart in the first waking hour after its download is complete, even offline.
  A postponement lasts for hours on the clock, while the soak and the fault's delay count waking hours,
  even offline ones.
- A download keeps its progress through sleep and travel. The update is fetched from its start, so a
  partial download can be shared.
- A laptop shares only while it's awake in its own office, and not once it has heard a halt or been
  cut off. The one that's furthest along gets first call on the uplink, the others copy from it, and
  the rest of the uplink is split evenly, with any odd megabytes for those that need least. There's
  no limit on how many copy at once.
- Some people are already on a trip or on leave at hour 0. Travelers keep their office's hours.
  Leave begins only if a trip doesn't, and there's at least one ordinary day between two absences.
- A laptop that has failed keeps its routine, and still counts as awake.
- No count, size or number of hours may be over a billion, and nor may the fleet, so that totals fit
  in 64 bits. The pilots together can't be larger than the fleet.
