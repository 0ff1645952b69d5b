# Reviews

## 2027-01-09, at 055c38c: no bug found

Tried through the Go package, on the released library:
- 60,000 random scenarios whose chances are 0 or 1, against a separate model that follows NOTES.md,
  taking only the rings and the reports' delays from the outcome. Every hour, history and report
  matched. They mixed patience, lapses, judged groups, rollbacks, sharing, ties, night shifts, time
  zones, empty groups and values at their limits.
- 40,000 with any chances, changing one thing at a time: the run's length, `RollsBack` and the whole
  policy. Nothing changed that shouldn't, and picking evenly was even in every pilot.
- On 200,000 laptops, the rates of waking, faults, cut-offs, postponements and delays are the ones
  asked for. Nearby seeds give unrelated faults.
- NaN and tiny chances, odd names, 635 memory limits, 20,000 calls for leaks, and 300 goroutines
  with the race detector. A billion laptops or hours gives `ErrOutOfMemory`.
- 100,000 laptops in one office or in as many offices and groups, delays of up to a billion hours,
  and 5,000 laptops for three years. The slowest run took 15 seconds.
- cmd/compare with 150 seeds and odd flags. README.md's table is what it prints.

### For the owner to decide
README.md or NOTES.md names each of these gaps, so none is counted as a bug, but each could mislead
a team. Laptops are busy, as in the ticket's cases, and a run lasts 48 hours, unless a case says
otherwise. There's one pilot of 20, which asks for 90%.
1. **With patience, a pilot passes on its survivors.** Take 1,000 laptops, seed 1, check-ins every 6
   hours, and a fault that cuts off 90% in their first hour. Ask for 100%, judge each group, and set
   `HealthyForHours` to 12. With a patience of 24, the pilot passes at hour 24 on 4 of its 20. Then
   902 fail, with no fault known and no halt. With a patience of 0, 16 fail. The ticket asks for
   this, but SPEC.md says that silence never counts as success. Should there be a limit on how many
   may be left out?
2. **With patience, a whole model can go silent unnoticed, unless groups are judged.** The same
   check-ins and patience, with groups of 990 and 10, picked evenly, and a fault that cuts off all of
   the first. The pilot passes at hour 24 on the small group alone, and 990 fail. Judged, 10 do.
3. **A judged group with only spares in a pilot holds it for good.** This is the open question in
   NOTES.md. With 99 busy laptops and one spare in a group of its own, picked evenly, a pilot with a
   patience of 24 hasn't passed after 1,000 hours, though the other 19 are healthy. Read literally,
   the ticket passes it at hour 24. But that would also let the judged pilot in 2 pass.
4. **By default, good news never lapses.** Take 1,000 laptops, a `MinHours` of 24, and a fault that
   cuts off all of them after 5 hours. The pilot passes, all 1,000 fail, and the team sees 1,000
   healthy. With a `HealthyForHours` of 6, 20 fail. But a short limit stalls a sound update: at 12,
   the example's long soak doesn't open its last ring in four weeks (seed 2; it's hour 249 at 96).
5. **A judged group that no pilot includes gets the update untried.** With groups of 990 and 10, picked
   at random with seed 1, and a `MinHours` of 24, a fault in the small group breaks all 10.
6. **Sharing has no limit.** In an office with an uplink of 100 MB an hour and neighbors at the same
   speed, 10,000 laptops all have a 100 MB update after hour 0.

Also seen: 100,000 busy laptops that repeat their healthy report every hour for four weeks give
`ErrOutOfMemory` at the default limit. And a caller can't use `go mod vendor`, which leaves out
lib/rollout.h. README.md doesn't promise either.
