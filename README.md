# Updates for Sleeping Laptops

A library for Go that tests a rollout policy against invented laptops that sleep, travel and
postpone restarts. You give it hardware groups, working habits, a policy and an update with a
delayed fault. It gives back, for each hour, the true exposure beside what the team knew, and also
each laptop's history and every report that arrived.

## Try it
You need Stet, Go 1.22 or later, and a C compiler.

    stet release rollout.stet --lib c -o hosts/go/lib
    cd hosts/go
    go run ./cmd/compare -seed 2

That tries five policies on 5,000 laptops, and then charts one of them day by day:

    policy       halted  faults known then  exposed then  exposed in the end  failed in all  still failed  if sound, 90% by
    all at once  day 5   88                 281           281                 281            281           day 5
    quick rings  day 12  87                 279           279                 277            277           day 11
    long soak    day 10  3                  46            46                  45             45            day 16
    by hardware  day 4   3                  12            12                  12             12            day 22
    rolls back   day 10  3                  46            46                  29             14            day 16

A laptop is *exposed* once it has installed and has the fault, whether or not that has struck yet.
The last column is what caution costs: when 90% would have had a good update. Small pilots depend on
luck, so compare policies over many seeds. With `-seed 1`, "by hardware" exposes 120.

## Call it
In your module, point the import path `rollout` at hosts/go:

    go mod edit -require rollout@v0.0.0 -replace rollout=PATH/TO/hosts/go

If you use `go mod vendor`, build the library first, and vendor again after each new build.

`rollout.Run(scenario)` returns an `Outcome`, and `rollout.Validate(scenario)` only checks the
scenario. Both name a wrong field in a `*Problem`, and any number of goroutines may call them.
Start from [the example](hosts/go/example_test.go). Every field is described in
[scenario.go](hosts/go/scenario.go) and [outcome.go](hosts/go/outcome.go), and [NOTES.md](NOTES.md)
has the finer rules. Four weeks of 100,000 laptops take about 2.5 seconds and 60 MB.

A ring opens only in an hour in which every pilot before it meets its own `HealthyPercent`, and does
so in each hardware group if those are judged. So an earlier pilot whose laptops have since failed
or lapsed holds the rollout back, until it meets its share again. A ring that has opened stays open.

Any number of neighbors may copy an update at once, which flatters sharing in a large office.

## Letting good news lapse
By default a healthy report counts until a fault or a rollback is reported. So a pilot that reports
healthy and is then cut off by the fault still passes, and the whole fleet can fail while the team
sees only good news. To defend against that, set `Policy.Team.HealthyForHours`. A healthy laptop then
says so at every check-in, and each report counts for that many hours after it was sent. A laptop
with only older ones is `Lapsed`. It doesn't help its pilot's share, and doesn't dilute `HaltPercent`.

**A limit shorter than a weekend can hold a ring back or bring a halt on,** since sound laptops lapse
in their sleep. Leave room for the time between check-ins, and for the reports' delay, too.

Every repeat is listed in the outcome. With a limit of 96 hours, four weeks of the example company
at 100,000 laptops have up to 3.3 million reports, and take about 3 seconds and 230 MB. More frequent
check-ins take more memory, and delays of weeks take more time.

## Not waiting for laptops in drawers
By default a pilot's `HealthyPercent` is a share of all its laptops, so spares and people on long
leave can hold it back for good. To stop waiting for them, set that pilot's `PatienceHours`. Once it
has been open for that long, its `Silent` laptops are left out, and the share is of the others. So
it is in each hardware group, if those are judged. The pilot still waits for `MinHours`, and may pass
before its patience runs out.

Silent laptops are left out only in an hour in which they're **at most half of that pilot.** If
they're more, none is left out. Each judged hardware group has the same limit, applied by itself to
its own laptops in that pilot.

A laptop that's `Installed`, `Faulty` or `Lapsed` stays in, and isn't healthy. One that's left out
keeps its offer, stays under `Known.Offered` and `Known.Silent`, and counts again from the hour in
which its first report arrives.

**The team can't tell a spare from a laptop that the update cut off before its first report.** Both
are left out, so a fault that silences half of a pilot or less can still get through, and
`HealthyForHours` is no defense. A short patience also leaves out laptops that are only slow, so the
update is tried on fewer kinds of people. Leave room for a weekend, the download, postponements, a
check-in and the reports' delay.

Silence alone still passes nothing. A pilot in which every laptop is silent keeps waiting, and so
does one in which all of a judged hardware group's laptops are, even if they're only spares. Without
`JudgesEachGroup`, a model that has gone wholly silent is left out if the pilot is within the limit,
and the next ring gets the update.

## Rolling back
By default a halt leaves the update on every laptop that has it. With `Policy.RollsBack`, each of
those starts to restore the old version when it hears the halt, even if it's sound. It downloads a
package of `Update.RollbackMB` as it would the update, but with first call on its office's uplink.
Then it asks for a restart, which its user may postpone up to
`Policy.Devices.MaxRollbackPostponements` times. The fault can strike until that restart, which
repairs a laptop that has failed. **A laptop that the fault has cut off can't roll back,** and needs
a technician.

`Truth.Installed`, `Exposed` and `Failed` keep the laptops that have rolled back, while
`StillExposed` and `StillFailed` leave them out. `Truth.CutOff` counts those that are out of reach.
The team learns of a rollback only from the laptop's last report, so `Known.RolledBack` lags behind
`Truth.RolledBack`. Each history has its own `RolledBackAt`.

In the table, "rolls back" is the long soak with a package of 500 MB and one postponement. It saves
16 of the 45 laptops that would have failed, and repairs 15 more. Add `-chart "rolls back"` to see
how soon. Rolling back nearly all of 100,000 laptops adds about half a second and 10 MB to a run.

## What's proved
These rules are about runs that return an outcome. The library's `run` refuses just the scenarios
that its `validate` does.

### The team
These are proved of the whole run, with each laptop in the ring and the hardware group that its
history gives. That those are the right ring and group is only tested.
- **Decisions use only reports that have arrived.** Each hour's ring, and the halt, are exactly what
  the policy makes of the reports that had arrived by then. There's no halt without a fault report,
  and late good news never hides one.
- **No ring opens in an hour in which any pilot before it falls short of its own share, and silence
  never counts as success.** In that hour, each pilot's `HealthyPercent` of the laptops that it waits
  for, and at least one, count as healthy by their own reports. So it is in each judged hardware
  group that has laptops in the pilot. A group with none there isn't waited for.
- **A laptop is left out of that share only if no report of its own has arrived, and only once its
  pilot's patience has run out.** So with `PatienceHours` at 0, none is.
- **No more than half of a pilot, or of a judged group in it, is ever left out of its share.** In an
  hour in which more are silent, none is.
- **With `HealthyForHours` above 0, old good news decides nothing.** A healthy report that was sent
  longer ago than that neither opens a ring nor holds off a halt. At 0, one of any age can. A history
  ends as `Lapsed` just if healthy reports have arrived, all are too old in the last hour, and no
  fault or rollback report has arrived. No report has that status.
- **The team counts a rollback only once that laptop's own report of it has arrived.** Such a report
  is sent only after the rollback. A history ends as `RolledBack` just if one has arrived.
  `Known.RolledBack` never gets ahead of those reports, but that it keeps up is only tested.

### The laptops
When a laptop checks in, reports, asks for a restart or starts to roll back, and how fast it
downloads, are proved an hour at a time, for whatever habit, settings and orders it's given
(`Laptop.live`). That a run gives it the right ones, and does nothing more to it than an office's
download, is only tested.
- **No laptop downloads or installs before its ring has opened.** Once it has heard the offer, and
  until it hears a halt, it downloads at its full speed at home or on a trip. It asks for a restart
  whenever it's awake and one is due. It downloads nothing while asleep or offline.
- **No laptop installs an incomplete download,** or gets more postponements of either restart than
  the policy allows for it. Only a counted postponement puts a restart off, for `PostponeHours`.
- **Reports tell the truth.** A laptop that has installed reports any change at its next check-in,
  even after a halt, unless the fault has cut it off. It says healthy only once its soak is over,
  faulty once it has failed, and nothing more after it has reported a rollback. It repeats only that
  it's healthy, at every check-in, and only with `HealthyForHours` above 0. Every waking hour between
  installing and rolling back counts toward the soak and the fault's delay, even offline.
- **No report is lost or made up.** Each one that a laptop sends reaches the team within
  `ReportDelay`, unless the run ends first. That it's listed just once is only tested.
- **A halt is obeyed once it's heard.** A laptop hears it at its first check-in after the team has
  called it, and in no other way. From that hour on it never downloads or installs the update.
- **A laptop rolls back only after it has itself heard the halt, and only with the whole package.**
  From then on it never fails, and never installs the update again. It starts in the hour in which it
  hears the halt, and only if it has installed and the policy has `RollsBack`. It then downloads and
  asks for a restart as for the update. One that's cut off never rolls back.
- **No policy changes a laptop's days or its fault.** With the same seed, it's awake in the same
  hours and places under every policy, and has the same fault waiting for it, if any.

### The offices
- **Without sharing, an hour's split of an uplink keeps laptops that were within 1 MB of each other
  within 1 MB,** and widens no larger gap (`plan_hour`). That a run gives it the right laptops, and
  so keeps those that start a download together within 1 MB, is only tested.

## What's only tested
- That each laptop gets its own habit, time zone, hardware group and risk, and the policy's
  intervals, repeats its healthy reports just when `HealthyForHours` is above 0, and is offered the
  update at its first check-in after its ring opens. Random runs are lived again by a plain model of
  the laptops, which has to give the same histories, true counts and reports, each just once.
- Sleep, trips and leave, the chances of a fault or a postponement, the drawing of a fault's delay,
  and when a laptop is cut off.
- That a run starts rollbacks whenever the policy has `RollsBack`, and that this changes nothing
  through the hour of the halt.
- That a laptop that's left out of its pilot's share keeps its offer and its place in the known
  counts, and that a patience that never runs out changes nothing in the outcome.
- The rest of how an office's bandwidth is split and shared, including that none is wasted, who gets
  the odd megabytes, and that the package goes first.
- That each pilot has the number of laptops asked for, and that picking evenly is even in every
  pilot. It's proved only that no pilot is empty.
- The hourly counts, including `Healthy`, `Lapsed` and `StillFailed`, and that a laptop's history is
  copied out correctly, beyond the rules above.
- That good scenarios are accepted and run without a panic, and that bad ones are refused. The
  proofs cover only the refusals that the rules above need, such as an empty pilot or a share of 0%.
- The Go package, including each field in both directions, and calls from several goroutines.

Indexes and arithmetic are checked at run time. If a check fails, or the library needs more than its
memory limit (2 GB, unless you use `RunWithin`), that call returns an error and the Go program
carries on. The limit doesn't cover Go's own copy of the outcome.
