# Notes

## Open questions about the spec
None.

## Rules that must always hold
1. The team decides only from reports that have arrived, and never halts without fault reports.
2. Silence never counts as success. A laptop needs a healthy report of its own to count as one, and
   no pilot passes without such a laptop, in each judged hardware group that has laptops in it.
3. A laptop carries on until it hears the halt, and after that it never downloads or installs the
   update.
4. No laptop installs an incomplete download.
5. Nobody postpones either restart, the update's or the rollback's, more often than the policy allows
   for it.
6. A seed gives the same laptops, with the same days and the same fault, under every policy,
   whatever its `HealthyForHours` or `RollsBack`.
7. With `HealthyForHours` above 0, no ring opens, and no halt is held off, on the word of a healthy
   report that was sent longer ago than that.
8. A laptop rolls back only after it has itself heard the halt, and only with the whole package. From
   then on it never fails, and never installs the update again.
9. The team counts a laptop as rolled back only once that laptop's own report of it has arrived.
10. A laptop is left out of its pilot's share only if no report of its own has arrived, and only once
    that pilot's patience has run out.
11. With `PatienceHours` at 0 in every pilot, no laptop is left out, and the setting changes no outcome.
12. No ring opens in an hour in which any pilot before it falls short of its own share.
13. No more than half of a pilot, or of a judged group in it, is ever left out of its share.
14. Without sharing, laptops that start a download together in one office stay within 1 MB while they
    go on downloading there.

## Other rules
- In each hour, laptops check in, then restart, run or download, then reports arrive, then old ones
  lapse, and then the team decides. So a decision is heard in the next hour at the earliest.
- The first ring is open from hour 0, and the team widens by at most one ring in an hour. If the
  reports call for both a halt and widening, it halts.
- A ring opens only in an hour in which every pilot before it meets its own `HealthyPercent`, in each
  hardware group too if those are judged. Each pilot is judged on its own laptops, as the team knows
  them in that hour, and with its own patience. Only the newest waits for its `MinHours`.
- An earlier pilot that has slipped holds the rollout back only until it meets its share again.
- Every ring's laptops count toward a halt, which can come even after the last ring has opened.
- A report that a laptop has installed isn't a success. Only a healthy one is.
- `PatienceHours` is from 0 to a billion. Above 0, a pilot's patience runs out that many hours after
  the hour in which it opened, as `MinHours` does. From that hour on, `HealthyPercent` is a share of
  its laptops that aren't silent, in any hour in which at most half are. If more are, none is left
  out. Each judged hardware group has the same limit, applied by itself to its own laptops there.
- A pilot or a judged group that's wholly silent goes on waiting, even if it has only spares.
- A laptop that was left out counts again from the hour in which its first report arrives. It keeps
  its offer throughout, and stays under `Offered` and `Silent` in the known counts until then.
- `HealthyForHours` is from 0 to a billion. At 0, no report lapses or is repeated. Above 0, a healthy
  report counts from the hour in which it arrives until that many hours after the one in which it was
  sent, including both. One that arrives later never counts, and the one that was sent last decides.
- A laptop is lapsed when a healthy report of its own has arrived, none counts now, and no fault
  or rollback report has arrived. A report that counts makes it healthy again. A fault report never
  lapses, and only a rollback report replaces it.
- A lapsed laptop isn't healthy, for its ring or its hardware group, but is still one of the ring's
  laptops. A ring that has opened stays open.
- A halt's percentage is of the laptops that are faulty or count as healthy in that hour. So a lapse
  can bring a halt in an hour when no report arrives, if there are `HaltFaults` fault reports.
- The known counts have the lapsed under `Lapsed` and `Installed`, and stay current after a halt. A
  history's status is that of the last hour. It may be `Lapsed`, which no report is.
- Silence alone never halts a rollout, since the team can't tell a broken laptop from one on leave.
  In the last ring it stops nothing.
- A halt is never lifted. It undoes nothing unless the policy has `RollsBack`, which changes nothing
  through the hour of the halt.
- Picking evenly takes the hardware groups in the same order in every round, and each pilot carries
  on from the one before. So a pilot with room for every group has each that has laptops left.
- When each hardware group is judged, one with no laptops in a ring doesn't hold that ring back. So
  a group that no pilot included gets the update untried. Picking evenly is the cure.
- A laptop checks in at its first connected hour after the interval has passed. It reports if its
  status has changed, and then only the latest. With `HealthyForHours` above 0, a healthy laptop also
  says so again at every check-in, in a report that's delayed and listed like any other. Reports can
  overtake each other, but none is lost. It goes on reporting after it has heard a halt, until it
  has reported a rollback.
- A laptop asks for a restart in the first waking hour after its download is complete, even offline.
  A postponement lasts for hours on the clock, while the soak and the fault's delay count waking hours,
  even offline ones.
- A download keeps its progress through sleep and travel. The update is fetched from its start, so a
  partial download can be shared.
- A laptop shares only while it's awake in its own office, and not once it has been cut off. It
  stops sharing the update when it hears a halt. The one that's furthest along gets first call on the
  uplink, the others copy from it, and the rest of the uplink is split evenly. There's no limit on how
  many copy at once.
- What one laptop doesn't need of its even share of an uplink goes to the others. The odd megabytes
  go, one each, to the laptops that still need most, and in a tie to the lowest-numbered.
- Some people are already on a trip or on leave at hour 0. Travelers keep their office's hours.
  Leave begins only if a trip doesn't, and there's at least one ordinary day between two absences.
- A laptop that has failed keeps its routine, and still counts as awake.
- No count, size or number of hours may be over a billion, and nor may the fleet, so that totals fit
  in 64 bits. The pilots together can't be larger than the fleet.
- `RollbackMB` and `MaxRollbackPostponements` are from 0 to a billion, and `PostponeHours` is at least
  1 if either allowance is above 0. All that is checked even with `RollsBack` off.
- With `RollsBack`, a laptop that has installed starts to fetch the package in the hour in which it
  hears the halt, whether it's sound, at risk or failed. No other laptop fetches it.
- The package is downloaded and shared as the update is, and a laptop goes on sharing it after it has
  rolled back. It gets an office's uplink first, and the update gets what's left. Holding one
  download is no help with the other. `ServerMB` and `NeighborMB` include both.
- A laptop asks to roll back in the first waking hour after the package is complete, even offline, or
  at 0 MB in the hour in which it hears the halt. Its user postpones by the same chance and for the
  same hours as for the update, and the two counts are kept apart.
- Until that restart it runs the update, even while it downloads or postpones. The restart comes
  before the fault could strike in that hour, and repairs a laptop that has failed.
- From the hour in which a laptop is cut off, it doesn't download, share or roll back. A postponement
  earlier in that hour is counted, and its user is never asked again.
- A laptop reports `RolledBack` at its next check-in, and then nothing more, not even a fault that it
  hadn't reported. Once that report arrives it's final, whatever arrives later, and never lapses.
- A laptop that has rolled back stays in the true `Installed`, `Exposed` and `Failed`, and leaves
  `StillExposed` and `StillFailed`. Once that's known, it stays in the known `Installed`, and leaves
  `Healthy`, `Faulty` and `Lapsed`. `Downloading` and `AwaitingRestart` are only about the update.
