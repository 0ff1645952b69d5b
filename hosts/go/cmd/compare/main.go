// Compare tries five rollout policies on one invented company, and charts one of them.
package main

import (
	"flag"
	"fmt"
	"io"
	"math"
	"os"
	"strings"
	"text/tabwriter"

	"rollout"
)

type options struct {
	seed          int64
	laptops, days int
	chart         string
}

func main() {
	var o options
	flag.Int64Var(&o.seed, "seed", 1, "chooses the laptops' days and faults")
	flag.IntVar(&o.laptops, "laptops", 5000, "the size of the fleet, a multiple of 100")
	flag.IntVar(&o.days, "days", 28, "how long to simulate")
	flag.StringVar(&o.chart, "chart", "quick rings", "the policy to chart")
	flag.Parse()
	if err := compare(os.Stdout, o); err != nil {
		fmt.Fprintln(os.Stderr, err)
		os.Exit(1)
	}
}

func compare(out io.Writer, o options) error {
	if o.laptops < 100 || o.laptops%100 != 0 {
		return fmt.Errorf("-laptops has to be a positive multiple of 100")
	}
	if o.days < 1 || o.days > math.MaxInt/24 {
		return fmt.Errorf("-days is out of range")
	}
	scenario := company(o.laptops / 100)
	scenario.Seed, scenario.Hours = o.seed, 24*o.days

	table := tabwriter.NewWriter(out, 0, 0, 2, ' ', 0)
	fmt.Fprintln(table, "policy\thalted\tfaults known then\texposed then\texposed in the end\tfailed in all\tstill failed\tif sound, 90% by")
	var charted *rollout.Outcome
	for _, policy := range policies(o.laptops / 100) {
		scenario.Policy = policy.Policy
		faulty, err := rollout.Run(scenario)
		if err != nil {
			return err
		}

		// What caution costs is how much it would have held back a good update.
		withoutFault := scenario
		withoutFault.Update.Fault = rollout.Fault{}
		sound, err := rollout.Run(withoutFault)
		if err != nil {
			return err
		}

		fmt.Fprintf(table, "%s\t%s\t%s\n", policy.name, damage(faulty), when(mostlyInstalledAt(sound)))
		if policy.name == o.chart {
			charted = faulty
		}
	}
	if charted == nil {
		return fmt.Errorf("there's no policy called %q", o.chart)
	}
	if err := table.Flush(); err != nil {
		return err
	}

	legend := "# fault reported   x failed, unreported   . yet to fail"
	if charted.Timeline[len(charted.Timeline)-1].Truth.RolledBack > 0 {
		legend += "   o rolled back"
	}
	_, err := fmt.Fprintf(out, "\n%s:  %s\n%s", o.chart, legend, chart(charted))
	return err
}

func damage(outcome *rollout.Outcome) string {
	end := outcome.Timeline[len(outcome.Timeline)-1].Truth
	inTheEnd := fmt.Sprintf("%d\t%d\t%d", end.Exposed, end.Failed, end.StillFailed)
	if outcome.HaltedAt == rollout.Never {
		return "never\t-\t-\t" + inTheEnd
	}
	halt := outcome.Timeline[outcome.HaltedAt]
	return fmt.Sprintf("%s\t%d\t%d\t%s", when(outcome.HaltedAt), halt.Known.Faulty, halt.Truth.Exposed, inTheEnd)
}

func mostlyInstalledAt(outcome *rollout.Outcome) int {
	for hour, snapshot := range outcome.Timeline {
		if snapshot.Truth.Installed*10 >= len(outcome.Laptops)*9 {
			return hour
		}
	}
	return rollout.Never
}

func when(hour int) string {
	if hour == rollout.Never {
		return "not yet"
	}
	return fmt.Sprintf("day %d", hour/24+1)
}

// chart draws the exposed laptops at the end of each day.
func chart(outcome *rollout.Outcome) string {
	const width = 50
	most := max(outcome.Timeline[len(outcome.Timeline)-1].Truth.Exposed, width)
	cells := func(laptops int) int { return (laptops*width + most - 1) / most }

	var lines strings.Builder
	lines.WriteString("day  ring  installed  known  exposed\n")
	for hour := 23; hour < len(outcome.Timeline); hour += 24 {
		s := outcome.Timeline[hour]
		reported, failed := cells(reportedAndUnrepaired(outcome, hour)), cells(s.Truth.StillFailed)
		exposed, everExposed := cells(s.Truth.StillExposed), cells(s.Truth.Exposed)
		bar := strings.Repeat("#", reported) + strings.Repeat("x", failed-reported) + strings.Repeat(".", exposed-failed) +
			strings.Repeat("o", everExposed-exposed)
		ring := fmt.Sprint(s.Ring)
		if s.IsHalted {
			ring = "halt"
		}
		line := fmt.Sprintf("%3d  %4s  %9d  %5d  %7d  %s", hour/24+1, ring, s.Truth.Installed, s.Known.Installed, s.Truth.Exposed, bar)
		lines.WriteString(strings.TrimRight(line, " ") + "\n")
	}
	return lines.String()
}

// reportedAndUnrepaired is Known.Faulty, less the laptops that have rolled back without the team's
// knowing it yet.
func reportedAndUnrepaired(outcome *rollout.Outcome, hour int) (laptops int) {
	for _, report := range outcome.Reports {
		if report.Status == rollout.Faulty && report.ArrivesAt <= hour && outcome.Laptops[report.Laptop].RolledBackAt > hour {
			laptops++
		}
	}
	return laptops
}
