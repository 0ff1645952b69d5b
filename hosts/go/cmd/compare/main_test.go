package main

import (
	"io"
	"strings"
	"testing"

	"rollout"
)

func TestEachPolicyGetsARowAndEachDayALine(t *testing.T) {
	var out strings.Builder
	if err := compare(&out, options{seed: 1, laptops: 1000, days: 14, chart: "all at once"}); err != nil {
		t.Fatal(err)
	}
	table, days, _ := strings.Cut(strings.TrimSpace(out.String()), "\n\n")
	if strings.Count(table, "\n") != 5 || strings.Count(days, "\n") != 1+14 || !strings.Contains(days, "halt") {
		t.Error(out.String())
	}
}

func TestTheChartSeparatesReportedFromHiddenFaults(t *testing.T) {
	outcome := rollout.Outcome{
		Timeline: make([]rollout.Snapshot, 24),
		Laptops:  []rollout.History{{RolledBackAt: rollout.Never}},
		Reports:  []rollout.Report{{Status: rollout.Healthy}, {Status: rollout.Faulty, ArrivesAt: 23}},
	}
	outcome.Timeline[23] = rollout.Snapshot{
		Ring:  1,
		Truth: rollout.Truth{Installed: 9, Exposed: 6, Failed: 3, StillExposed: 6, StillFailed: 3},
		Known: rollout.Known{Installed: 7, Faulty: 1},
	}
	want := "day  ring  installed  known  exposed\n  1     1          9      7        6  #xx...\n"
	if got := chart(&outcome); got != want {
		t.Error(got)
	}
}

// The team still counts two laptops as faulty. They're repaired, and a third is cut off.
func TestTheChartShowsARollbackBeforeTheTeamKnowsOfIt(t *testing.T) {
	outcome := rollout.Outcome{
		Timeline: make([]rollout.Snapshot, 24),
		Laptops:  []rollout.History{{RolledBackAt: 20}, {RolledBackAt: 23}},
		Reports:  []rollout.Report{{Laptop: 0, Status: rollout.Faulty}, {Laptop: 1, Status: rollout.Faulty}},
	}
	outcome.Timeline[23] = rollout.Snapshot{
		IsHalted: true,
		Truth:    rollout.Truth{Installed: 9, Exposed: 6, Failed: 3, StillExposed: 2, StillFailed: 1},
		Known:    rollout.Known{Installed: 7, Faulty: 2},
	}
	want := "day  ring  installed  known  exposed\n  1  halt          9      7        6  x.oooo\n"
	if got := chart(&outcome); got != want {
		t.Error(got)
	}
}

func TestTheTableShowsWhatARollbackSavesAndRepairs(t *testing.T) {
	var out strings.Builder
	if err := compare(&out, options{seed: 2, laptops: 5000, days: 28, chart: "rolls back"}); err != nil {
		t.Fatal(err)
	}
	words := strings.Join(strings.Fields(out.String()), " ")
	for _, want := range []string{
		"exposed in the end failed in all still failed",
		"long soak day 10 3 46 46 45 45 day 16",
		"rolls back day 10 3 46 46 29 14 day 16",
		"o rolled back",
	} {
		if !strings.Contains(words, want) {
			t.Errorf("no %q in\n%s", want, out.String())
		}
	}
}

func TestBadOptionsAreRefused(t *testing.T) {
	for _, o := range []options{
		{laptops: 150, days: 1, chart: "long soak"},
		{laptops: 100, days: 0, chart: "long soak"},
		{laptops: 100, days: 1, chart: "hope"},
	} {
		if compare(io.Discard, o) == nil {
			t.Errorf("%+v was accepted", o)
		}
	}
}

const modestMemory = 128 << 20

// largeFleet is four weeks of the company at 100,000 laptops, under the policy with this name.
func largeFleet(t *testing.T, policyName string) rollout.Scenario {
	t.Helper()
	const hundreds = 1000
	for _, policy := range policies(hundreds) {
		if policy.name == policyName {
			scenario := company(hundreds)
			scenario.Hours, scenario.Policy = 28*24, policy.Policy
			return scenario
		}
	}
	t.Fatalf("there's no policy called %q", policyName)
	return rollout.Scenario{}
}

func mustRunWithin(t *testing.T, scenario rollout.Scenario, memoryLimit uint64) *rollout.Outcome {
	t.Helper()
	outcome, err := rollout.RunWithin(scenario, memoryLimit)
	if err != nil {
		t.Fatal(err)
	}
	return outcome
}

func TestALargeFleetFitsInModestMemory(t *testing.T) {
	outcome := mustRunWithin(t, largeFleet(t, "quick rings"), modestMemory)
	if len(outcome.Laptops) != 100_000 || outcome.HaltedAt == rollout.Never {
		t.Fatalf("%d laptops, halted at %d", len(outcome.Laptops), outcome.HaltedAt)
	}
	if halt := outcome.Timeline[outcome.HaltedAt]; halt.Truth.Exposed <= halt.Known.Faulty {
		t.Errorf("the team knew of every exposed laptop: %+v", halt)
	}
}

// An update that's offered to all at once leaves the most laptops to roll back.
func TestALargeFleetRollsBackInModestMemory(t *testing.T) {
	scenario := largeFleet(t, "all at once")
	scenario.Policy.RollsBack = true
	outcome := mustRunWithin(t, scenario, modestMemory)
	if end := outcome.Timeline[scenario.Hours-1].Truth; end.RolledBack < 80_000 || end.StillFailed > end.Failed/2 {
		t.Errorf("it ended with %+v", end)
	}
}

// A sound update, offered to all at once, brings the most reports of all the policies.
func TestALargeFleetsRepeatedReportsFitTheDefaultMemoryLimit(t *testing.T) {
	scenario := largeFleet(t, "all at once")
	scenario.Policy.Team.HealthyForHours = 96
	scenario.Update.Fault = rollout.Fault{}
	outcome := mustRunWithin(t, scenario, rollout.DefaultMemoryLimit)
	known := outcome.Timeline[scenario.Hours-1].Known
	if len(outcome.Reports) < 2_000_000 || known.Lapsed == 0 || known.Healthy < 80_000 {
		t.Errorf("%d reports came to %+v", len(outcome.Reports), known)
	}
}
