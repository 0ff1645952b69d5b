# Updates for Sleeping Laptops

This is a library for Go that lets a device team try a rollout policy before using it. It rolls an
update with a hidden fault across invented laptops that sleep, travel and postpone restarts. For
each hour, it tells you how far the fault had really spread, beside what the team would have known.
It also gives you each laptop's history, and every report that arrived.

## An ordinary rollout
The team offers the update to one set of laptops at a time, and each set is called a *ring*. The
first rings are small trials, called *pilots*, and the last ring has all the other laptops. The first
ring is open from hour 0.

1. A laptop that's awake and online contacts the server every so often, which is a *check-in*. That's
   the only time at which it hears from the team or sends a report.
2. At its first check-in after its ring has opened, it hears the offer and starts to download. In an
   office it splits the uplink with its neighbors, and can copy from them if the policy allows that.
3. When it has the whole update, it asks for a restart, which its user may postpone a few times. The
   restart installs the update.
4. It then runs the update for a number of waking hours, called the *soak*. If nothing has gone wrong
   by then, it reports that it's healthy. If the fault strikes, before or after that, it reports the
   fault. A fault may instead *cut off* a laptop, which then never checks in again.
5. Reports take a while to arrive. Until the first one does, the team has that laptop as *silent*.
6. A pilot *passes*, and the next ring opens, once the pilot has been open for its `MinHours` and its
   `HealthyPercent` of laptops count as healthy. That percentage is its *share*.
7. The team *halts* the rollout for good once it has `HaltFaults` fault reports from any rings, if
   they're at least `HaltPercent` of the laptops that count as faulty or healthy. Each laptop carries
   on until it hears the halt at a check-in.

A laptop is *exposed* once it has installed the update and has the fault, whether or not that has
struck yet. It has *failed* once the fault has struck.

## Compare some policies
You need Stet, Go 1.22 or later, and a C compiler. From this folder, build the library and run the
sample program:

    stet release rollout.stet --lib c -o hosts/go/lib
    cd hosts/go
    go run ./cmd/compare -seed 2

It tries five policies on an invented company of 5,000 laptops. It prints this table, and then charts
one of the policies day by day.

    policy       halted  faults known then  exposed then  exposed in the end  failed in all  still failed  if sound, 90% by
    all at once  day 5   88                 281           281                 281            281           day 5
    quick rings  day 12  87                 279           279                 277            277           day 11
    long soak    day 10  3                  46            46                  45             45            day 16
    by hardware  day 4   3                  12            12                  12             12            day 22
    rolls back   day 10  3                  46            46                  29             14            day 16

The last column is what caution costs, since it says when 90% of the laptops would have had a good
update. **Small pilots depend on luck, so compare policies over many seeds.** With `-seed 1`, "by
hardware" exposes 120 laptops.

## Call it from Go
Build the library as above. Then save this as main.go in a new folder. It gives 1,000 laptops an
update that breaks a fifth of them after two to five working days, and tries it first on 50.

```go
package main

import (
	"fmt"
	"log"

	"rollout"
)

func main() {
	outcome, err := rollout.Run(rollout.Scenario{
		Seed:  1,
		Hours: 21 * 24,
		Fleet: rollout.Fleet{
			Hardware: []rollout.HardwareGroup{
				{Name: "slim", Cohorts: []rollout.Cohort{{Laptops: 1000, Habit: "desk", Office: "Oslo"}}},
			},
			Habits: []rollout.Habit{
				{Name: "desk", Workdays: [7]bool{true, true, true, true, true}, StartHour: 9, HoursPerDay: 8},
			},
			Offices: []rollout.Office{{Name: "Oslo", UplinkMBPerHour: 50_000}},
		},
		Update: rollout.Update{SizeMB: 200, Fault: rollout.Fault{
			Risks: []rollout.Risk{{Hardware: "slim", Chance: 0.2}},
			Delay: rollout.HourRange{Min: 16, Max: 40},
		}},
		Policy: rollout.Policy{
			Team: rollout.TeamRules{
				Pilots:     []rollout.Ring{{Laptops: 50, MinHours: 24, HealthyPercent: 80}},
				HaltFaults: 3,
			},
			Devices: rollout.DeviceRules{CheckInHours: 4, SoakHours: 4},
		},
		ReportDelay: rollout.HourRange{Min: 1, Max: 12},
	})
	if err != nil {
		log.Fatal(err)
	}
	if outcome.HaltedAt == rollout.Never {
		fmt.Println("The team never halted.")
		return
	}
	halt := outcome.Timeline[outcome.HaltedAt]
	fmt.Printf("The team halted at hour %d, when it knew of %d faults.\n", outcome.HaltedAt, halt.Known.Faulty)
	fmt.Printf("By then %d laptops had installed, and %d were exposed.\n", halt.Truth.Installed, halt.Truth.Exposed)
}
```

In that folder, point the import path `rollout` at this project's hosts/go, and run the program:

    go mod init caller
    go mod edit -require rollout@v0.0.0 -replace rollout=PATH/TO/hosts/go
    go run .

It prints this:

```text
The team halted at hour 70, when it knew of 3 faults.
By then 1000 laptops had installed, and 194 were exposed.
```

`rollout.Validate` checks a scenario without running it. Like `Run`, it names a wrong field in a
`*Problem`, and any number of goroutines may call either. Every field is described in
[scenario.go](hosts/go/scenario.go) and [outcome.go](hosts/go/outcome.go), and [NOTES.md](NOTES.md)
has the finer rules. If you use `go mod vendor`, build the library first, and vendor again after each
new build.

## More careful policies

### Several pilots and hardware groups
A ring opens only in an hour in which every pilot before it meets its own share. So an earlier pilot
whose laptops have since stopped counting as healthy holds the rollout back, until it meets its share
again. A ring that has opened stays open.

With `JudgesEachGroup`, each hardware group in a pilot has to meet the share too, and one group's
reports are enough for a halt. **A group that no pilot includes gets the update untried.** To prevent
that, set `Picking` to `EvenlyByHardware`, which fills the pilots from each group in turn.

### Letting good news lapse
By default a healthy report counts until a fault or a rollback is reported. So a pilot that reports
healthy and is then cut off by the fault still passes, and the whole fleet can fail while the team
sees only good news. To defend against that, set `Policy.Team.HealthyForHours`. A healthy laptop then
says so at every check-in, and each report counts for that many hours after it was sent. A laptop
whose good news is all older than that is `Lapsed`. It's still one of its pilot's laptops, but it
doesn't count as healthy, either for the share or for `HaltPercent`.

**A limit shorter than a weekend can hold a ring back or bring a halt on,** since sound laptops lapse
in their sleep. Leave room for the time between check-ins, and for the reports' delay, too.

**Lapses alone never bring a halt, and so they roll nothing back.** A halt needs fault reports, and a
laptop that's cut off sends none. If such a fault strikes only after the last ring has opened, the
whole fleet can fail and lapse with no halt. Watch `Known.Lapsed` as well as `HaltedAt`.

### Not waiting for laptops in drawers
By default a pilot's share is of all its laptops, so spares and people on long leave can hold it back
for good. To stop waiting for them, set that pilot's `PatienceHours`. Once it has been open for that
long, its silent laptops are left out, and the share is of the others. The pilot still waits for
`MinHours`, and may pass before its patience runs out.

Silent laptops are left out only in an hour in which they're **at most half of that pilot.** If
they're more, none is left out. Each judged hardware group leaves out its own silent laptops in the
pilot, and has the same limit by itself.

A laptop that has reported anything stays in. One that's left out keeps its offer, stays under
`Known.Offered` and `Known.Silent`, and counts again from the hour in which its first report arrives.

**The team can't tell a spare from a laptop that the update cut off before its first report.** Both
are left out, so a fault that silences half of a pilot or less can still get through, and
`HealthyForHours` is no defense. A short patience also leaves out laptops that are only slow, so the
update is tried on fewer kinds of people. Leave room for a weekend, the download, postponements, a
check-in and the reports' delay.

Silence alone still passes nothing. A pilot in which every laptop is silent keeps waiting, and so
does one in which all of a judged hardware group's laptops are, even if they're only spares. Without
`JudgesEachGroup`, a group that has gone wholly silent is left out if the pilot is within the limit,
and the next ring gets the update.

### Rolling back
By default a halt leaves the update on every laptop that has it. With `Policy.RollsBack`, each of
those starts to restore the old version when it hears the halt, even if it's sound. It downloads a
*package* of `Update.RollbackMB` as it would the update, but with first call on its office's uplink.
Then it asks for a restart, which its user may postpone up to
`Policy.Devices.MaxRollbackPostponements` times. The fault can strike until that restart, which
repairs a laptop that has failed. **A laptop that the fault has cut off can't roll back,** and needs
a technician.

`Truth.Installed`, `Exposed` and `Failed` keep the laptops that have rolled back, while
`StillExposed` and `StillFailed` leave them out. `Truth.CutOff` counts those that are out of reach.
The team learns of a rollback only from the laptop's last report, so `Known.RolledBack` lags behind
`Truth.RolledBack`. Each history has its own `RolledBackAt`.

**A rollback can hide most failures from the team.** A laptop that fails and then rolls back before
its next check-in reports only the rollback, and that report also takes a laptop out of
`Known.Faulty`. In one test all 1,000 laptops fail, but the team gets just 20 fault reports, and ends
with none as faulty. Read `Truth.Failed` for the real damage.

In the table above, "rolls back" is the long soak with a package of 500 MB and one postponement. It
saves 16 of the 45 laptops that would have failed, and repairs 15 more. Add `-chart "rolls back"` to
see how soon.

## Limits
- Any number of neighbors may copy an update at once, which flatters sharing in a large office.
- Four weeks of the sample company at 100,000 laptops take about 2.5 seconds and 60 MB. Rolling back
  nearly all of them adds about half a second and 10 MB.
- Every repeated healthy report is listed in the outcome. With a `HealthyForHours` of 96, those four
  weeks have up to 3.3 million reports, and take about 3 seconds and 230 MB. More frequent check-ins
  take more memory, and delays of weeks take more time.
- A call may use 2 GB, unless you give `RunWithin` another limit. That doesn't cover Go's own copy of
  the outcome.
- Indexes and arithmetic are checked at run time. If a check fails, or a call needs more memory than
  its limit, that call returns an error and the Go program carries on.

## What's proved
Stet's prover has shown that these hold in every run that returns an outcome. Most are claims on
`run`, in [rollout.stet](rollout.stet).
- **Decisions use only reports that have arrived.** Each hour's ring, and the halt, are exactly what
  the policy makes of them. There's no halt without a fault report.
- **Silence never counts as success.** No ring opens unless every pilot before it, and each judged
  group with laptops there, meets its share with at least one healthy laptop. Only silent laptops are
  left out of a share, only once the pilot's patience has run out, and never more than half.
- **With `HealthyForHours` above 0, an older healthy report** neither opens a ring nor holds off a halt.
- **No report is lost or made up.** Each arrives within `ReportDelay`, unless the run ends first. The
  team never counts more rollbacks than have been reported to it.
- **No laptop downloads before its ring has opened, installs an incomplete download,** or gets more
  postponements of either restart than the policy allows.
- **A laptop obeys a halt once it has heard it,** which is at its first check-in after the team's
  decision. From then on it never downloads or installs the update.
- **A laptop rolls back only after hearing the halt, and only with the whole package.** From then on
  it never fails. One that's cut off never rolls back.
- **No policy changes a laptop's days or its fault,** for a given seed.

Two more things are proved only an hour at a time, for whatever inputs they're given. One is when a
laptop checks in, what it reports, when it asks for a restart or starts to roll back, and how fast it
downloads outside an office. The other is that an office without sharing keeps laptops that were
within 1 MB of each other within 1 MB.

## What's only tested
Besides fixed cases, the tests play random runs again with plain models of the laptops and the team,
which have to give the same answers. Only tests cover these:
- A run gives each laptop the right ring, hardware group, habit, time zone, risk, settings and offer.
  The proofs above take a laptop's ring and group from its history.
- A run joins up those single hours correctly, and gives each office the right laptops.
- Sleep, trips, leave, faults, cut-offs and postponements follow the chances that you give.
- Each pilot has the size that you asked for, and picking evenly is even.
- An office's bandwidth is otherwise split and shared as NOTES.md says, and the package goes first.
- The hourly counts and the rest of each history are right, and each report is listed just once.
- `RollsBack` starts the rollbacks, and changes nothing through the hour of the halt. A patience that
  never runs out changes nothing at all.
- Good scenarios run without a panic, and bad ones are refused.
- The Go package converts every field, and may be called from several goroutines.

To check all of this yourself, run `stet prove --thorough`, and then `stet test --thorough --scripts`.
