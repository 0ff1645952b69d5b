# Reviews

## 2027-01-09, at 055c38c: no bug found

Tried through the Go package, on the released library:
- 60,000 random scenarios whose chances are 0 or 1, against a separate model that follows NOTES.md,
  taking only the rings and the reports' delays from the outcome. Every hour, history and report
  matched. They mixed patience, lapses, judged groups, rollbacks, sharing, ties, night shifts, time
  zones, empty groups and values at their limits.
- 40,000 with any chances, changing one thing at a time: the run's length, `RollsBack` and the whole
  policy. Nothing changed that shouldn't, and picking evenly was even in every pilot.
- On 200,000 laptops, the rates of waking, faults, cut-offs, postponements and delays are the ones
  asked for. Nearby seeds give unrelated faults.
- NaN and tiny chances, odd names, 635 memory limits, 20,000 calls for leaks, and 300 goroutines
  with the race detector. A billion laptops or hours gives `ErrOutOfMemory`.
- 100,000 laptops in one office or in as many offices and groups, delays of up to a billion hours,
  and 5,000 laptops for three years. The slowest run took 15 seconds.
- cmd/compare with 150 seeds and odd flags. README.md's table is what it prints.

### For the owner to decide
README.md or NOTES.md names each of these gaps, so none is counted as a bug, but each could mislead
a team. Laptops are busy, as in the ticket's cases, and a run lasts 48 hours, unless a case says
otherwise. There's one pilot of 20, which asks for 90%.
1. **With patience, a pilot passes on its survivors.** Take 1,000 laptops, seed 1, check-ins every 6
   hours, and a fault that cuts off 90% in their first hour. Ask for 100%, judge each group, and set
   `HealthyForHours` to 12. With a patience of 24, the pilot passes at hour 24 on 4 of its 20. Then
   902 fail, with no fault known and no halt. With a patience of 0, 16 fail. The ticket asks for
   this, but SPEC.md says that silence never counts as success. Should there be a limit on how many
   may be left out?
2. **With patience, a whole model can go silent unnoticed, unless groups are judged.** The same
   check-ins and patience, with groups of 990 and 10, picked evenly, and a fault that cuts off all of
   the first. The pilot passes at hour 24 on the small group alone, and 990 fail. Judged, 10 do.
3. **A judged group with only spares in a pilot holds it for good.** This is the open question in
   NOTES.md. With 99 busy laptops and one spare in a group of its own, picked evenly, a pilot with a
   patience of 24 hasn't passed after 1,000 hours, though the other 19 are healthy. Read literally,
   the ticket passes it at hour 24. But that would also let the judged pilot in 2 pass.
4. **By default, good news never lapses.** Take 1,000 laptops, a `MinHours` of 24, and a fault that
   cuts off all of them after 5 hours. The pilot passes, all 1,000 fail, and the team sees 1,000
   healthy. With a `HealthyForHours` of 6, 20 fail. But a short limit stalls a sound update: at 12,
   the example's long soak doesn't open its last ring in four weeks (seed 2; it's hour 249 at 96).
5. **A judged group that no pilot includes gets the update untried.** With groups of 990 and 10, picked
   at random with seed 1, and a `MinHours` of 24, a fault in the small group breaks all 10.
6. **Sharing has no limit.** In an office with an uplink of 100 MB an hour and neighbors at the same
   speed, 10,000 laptops all have a 100 MB update after hour 0.

Also seen: 100,000 busy laptops that repeat their healthy report every hour for four weeks give
`ErrOutOfMemory` at the default limit. And a caller can't use `go mod vendor`, which leaves out
lib/rollout.h. README.md doesn't promise either.

## 2027-01-09, at 2864db6: no bug found

A second review, of what the first left out. Tried through the Go package, on the released library:
- Trips and leave over time: their mean lengths, that they begin and end with a shift in far time
  zones, and the share of people who are away at hour 0 and a week later.
- That faults, postponements, delays, leave and picking are unrelated to each other, between
  neighboring laptops and across 17 seeds, including negative and extreme ones. Over 30,000 seeds,
  picking favors no laptop within its group.
- Each of the example's 51 whole-number fields out of range, which was always refused by name. Then
  every pair of them at 0, 1 and a billion, in runs of up to 300 hours. None panicked, and `Run`
  refused just what `Validate` did.
- Builds with cgocheck2, checkptr, the address sanitizer, PIE, static linking and other C flags, and
  a 256 KB stack. In each, 16 goroutines shared their scenarios and mixed good, refused and
  out-of-memory calls, under the CPU profiler and constant garbage collection. All gave the same
  outcomes, and left the scenarios unchanged. A call that runs out of memory gives it back.
- 100,000 laptops with a habit each, with a pilot each, or queued for one uplink in six patterns,
  and 20,000 with names of 1 MB. Each took under 4 seconds. Four weeks of a million laptops take
  about a minute, and 100,000 with hourly repeats and delays of up to four weeks take 32 seconds.
- Listing the hardware groups in another order, which matters only as in 11 below.
- README.md's memory figures, and the two laptops that are slow to roll back in the chart for seed 2.
  Both are on leave.

### For the owner to decide
These follow from rules in NOTES.md, so none is counted as a bug. The six above still stand, and the
defaults are the same. There are 1,000 laptops, and all have the fault, unless a case says otherwise.

7. **The last ring can open though the whole first pilot has reported a fault.** Only the newest ring
   counts toward widening, and its fresh healthy reports dilute `HaltPercent`. Take a fault that
   strikes after 20 hours, a `HaltPercent` of 20, and pilots of 20 and 100 that each ask for 100% and
   a `MinHours` of 12. The last ring opens at hour 24, when the team knows that 20 of the first 20 are
   faulty, and all 1,000 fail. Judging groups and a `HealthyForHours` of 6 don't help. With a
   `HaltPercent` of 0, 120 fail. Should each ring be judged for a halt, as each group can be?
8. **`HealthyForHours` guards only the newest pilot.** Set it to 6, with a fault that cuts laptops off
   after 20 hours. Pilots of 20 and 50 ask for 100%, and a `MinHours` of 12 and 18. The last ring opens
   at hour 30, when all of the first pilot are `Lapsed`, and by hour 72 all 1,000 have failed.
   README.md offers the setting as the defense against such a fault. Should earlier pilots have to
   stay healthy?
9. **No number of lapses brings a halt, or so a rollback.** Take the fault and the limit from 8, with
   the usual pilot and `RollsBack`. The team ends with 1,000 lapsed of 1,000, and has never halted.
10. **A rollback can hide nearly every failure from the team.** Take check-ins every 6 hours, a fault
    that strikes after 12, and `RollsBack` with a package of 300 MB. All 1,000 fail, but only 20 fault
    reports are ever sent, since the rest roll back before their next check-in.
11. **On a starved uplink, the order of `Fleet.Hardware` changes the outcome.** The odd megabytes go to
    those that need least, and in a tie to the lowest-numbered laptops, which NOTES.md doesn't say.
    Put two groups of 100 in one office with 100 MB an hour, no sharing and no pilot, for two weeks.
    One group has a fault that strikes after 5 hours. Listed first, it brings the halt at hour 106,
    with 100 installed. Listed second, it's hour 206 and 200. It takes an uplink of only a few MB an
    hour for each laptop. In the example company, the order made no difference over 200 seeds.
