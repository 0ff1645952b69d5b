# Notes

## Open questions about the spec
None.

## Rules that must always hold
1. The team decides only from reports that have arrived, and never halts without fault reports. It
   counts a laptop as rolled back only once that laptop's own report of it has arrived.
2. Silence never counts as success, and nor does a report that a laptop has installed. A laptop needs
   a healthy report of its own to count as one. No pilot passes without such a laptop, in each judged
   hardware group that has laptops in it.
3. No ring opens in an hour in which any pilot before it falls short of its own share.
4. A laptop is left out of that share only if no report of its own has arrived, and only once its
   pilot's patience has run out, which a `PatienceHours` of 0 never does. No more than half of a
   pilot, or of a judged group in it, is ever left out.
5. With `HealthyForHours` above 0, no ring opens, and no halt is held off, on the word of a healthy
   report that was sent longer ago than that.
6. A laptop carries on until it hears the halt, and after that it never downloads or installs the
   update.
7. No laptop installs an incomplete download.
8. Nobody postpones either restart, the update's or the rollback's, more often than the policy allows
   for it.
9. A laptop rolls back only after it has itself heard the halt, and only with the whole package. From
   then on it never fails.
10. A seed gives the same laptops, with the same days and the same fault, under every policy.
11. Without sharing, laptops that start a download together in one office stay within 1 MB while they
    go on downloading there.

## Other rules

### The team
- In each hour, laptops check in, then restart, run or download, then reports arrive, then old ones
  lapse, and then the team decides. So a decision is heard in the next hour at the earliest.
- The team widens by at most one ring in an hour, and only the newest pilot waits for its `MinHours`.
  If the reports call for both a halt and widening, it halts.
- A halt can come after the last ring has opened, or from a lapse in an hour when no report arrives.
  Silence alone never brings one.
- A healthy report counts from the hour in which it arrives until `HealthyForHours` after the one in
  which it was sent, including both. The one that was sent last decides, and can end a lapse.
- A fault report never lapses, and only a rollback report replaces it. That one is final, whatever
  arrives later.
- The known counts stay current after a halt. `Installed` includes the healthy, the faulty, the lapsed
  and those that have rolled back, and no laptop is more than one of those. A history has the status
  of the last hour.
- Picking evenly takes the hardware groups in the same order in every round, and each pilot carries
  on from the one before. So a pilot with room for every group has each that has laptops left.

### The laptops
- A laptop checks in at its first connected hour after the interval has passed. It reports if its
  status has changed, and then only the latest. It goes on reporting after a halt, until it has
  reported a rollback. Reports can overtake each other.
- It asks for either restart in the first waking hour after that download is complete, even offline.
  With a package of 0 MB, it asks in the hour in which it hears the halt.
- Both restarts are postponed by the same chance and for the same hours, but are counted apart. A
  postponement lasts for hours on the clock, while the soak and the fault's delay count waking hours,
  even offline ones.
- The rollback's restart comes before the fault could strike in that hour.
- From the hour in which a laptop is cut off, it doesn't download, share or roll back. A postponement
  earlier in that hour is counted, and its user is never asked again.
- A laptop that has failed keeps its routine, and still counts as awake.
- Some people are already on a trip or on leave at hour 0. Travelers keep their office's hours.
  Leave begins only if a trip doesn't, and there's at least one ordinary day between two absences.

### Downloads
- A download is fetched from its start, so a partial one can be shared. Holding the update is no help
  with the package, or the other way round.
- A laptop shares only while it's awake in its own office. It stops sharing the update when it hears
  a halt, but goes on sharing the package after it has rolled back.
- With sharing, the laptop that's furthest along gets first call on the uplink, and the others copy
  from it. The rest of the uplink is split evenly, and what one doesn't need goes to the others. The
  odd megabytes go, one each, to those that still need most, and in a tie to the lowest-numbered.
- `ServerMB` and `NeighborMB` include both downloads, while `Downloading` and `AwaitingRestart` are
  only about the update.

### What's refused
- No count, size or length of time may be negative or over a billion, and nor may the fleet, so that
  totals fit in 64 bits. The pilots together can't be larger than the fleet.
- `PostponeHours` is at least 1 if either allowance of postponements is above 0. The rollback's
  settings are checked even with `RollsBack` off.
