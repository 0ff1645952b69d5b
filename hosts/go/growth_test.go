package rollout

import (
	"fmt"
	"testing"
	"time"
)

const largeFleet = 100_000

// timeOf is the quickest of three calls, so that a busy machine doesn't fail a test.
func timeOf(t *testing.T, call func() error) time.Duration {
	t.Helper()
	quickest := time.Hour
	for range 3 {
		start := time.Now()
		if err := call(); err != nil {
			t.Fatal(err)
		}
		quickest = min(quickest, time.Since(start))
	}
	return quickest
}

// Validate reads each part of a scenario once, which makes it a yardstick on any machine. A run of
// one hour takes up to about twice as long, but one that searches lists over 30 times.
func expectQuickStart(t *testing.T, s Scenario) {
	t.Helper()
	s.Hours = 1
	reading := timeOf(t, func() error { return Validate(s) })
	running := timeOf(t, func() error { _, err := Run(s); return err })
	if running > 10*reading {
		t.Errorf("one hour took %v to run, and only %v to validate", running, reading)
	}
}

// Each case adds a laptop to the fleet, along with one more item in one of the scenario's lists.
func TestAnyListMayBeAsLongAsTheFleet(t *testing.T) {
	addCohort := func(s *Scenario, habit, office string) {
		s.Fleet.Hardware[0].Cohorts = append(s.Fleet.Hardware[0].Cohorts, Cohort{1, habit, office})
	}
	for list, grow := range map[string]func(s *Scenario, name string){
		"habits": func(s *Scenario, name string) {
			habit := s.Fleet.Habits[0]
			habit.Name = name
			s.Fleet.Habits = append(s.Fleet.Habits, habit)
			addCohort(s, name, "Tromsø")
		},
		"offices": func(s *Scenario, name string) {
			s.Fleet.Offices = append(s.Fleet.Offices, Office{Name: name})
			addCohort(s, "desk", name)
		},
		"hardware and risks": func(s *Scenario, name string) {
			s.Fleet.Hardware = append(s.Fleet.Hardware, HardwareGroup{name, []Cohort{{1, "desk", "Tromsø"}}})
			s.Update.Fault.Risks = append(s.Update.Fault.Risks, Risk{name, 0.5})
		},
		"pilots": func(s *Scenario, _ string) {
			s.Policy.Team.Pilots = append(s.Policy.Team.Pilots, Ring{Laptops: 1, HealthyPercent: 100})
			addCohort(s, "desk", "Tromsø")
		},
	} {
		t.Run(list, func(t *testing.T) {
			s := tenFailingDesks(8)
			s.Policy.Picking, s.Policy.Team.JudgesEachGroup, s.Policy.SharesDownloads = EvenlyByHardware, true, true
			for i := range largeFleet {
				grow(&s, fmt.Sprintf("%06d", i))
			}
			expectQuickStart(t, s)
		})
	}
}

// Every pilot that has opened is judged again, in each hardware group, whenever a ring may open.
func TestManyPilotsAndGroupsAddLittleToARun(t *testing.T) {
	const laptops, pilots = 10_000, 200
	s := tenDesks()
	s.Hours, s.ReportDelay = 4*pilots, HourRange{}
	s.Policy.Devices.SoakHours, s.Policy.Team.Pilots = 0, nil
	s.Fleet.Offices[0].UplinkMBPerHour = laptops * s.Update.SizeMB
	s.Fleet.Hardware = nil
	for i := range laptops {
		s.Fleet.Hardware = append(s.Fleet.Hardware, HardwareGroup{fmt.Sprint(i), []Cohort{{1, "desk", "Tromsø"}}})
	}
	run := func() error { _, err := Run(s); return err }
	plain := timeOf(t, run)

	s.Policy.Team.JudgesEachGroup = true
	for range pilots {
		s.Policy.Team.Pilots = append(s.Policy.Team.Pilots, Ring{Laptops: laptops / pilots, HealthyPercent: 100})
	}
	expect(t, mustRun(t, s).Timeline[s.Hours-1].Ring, pilots)
	if judged := timeOf(t, run); judged > 4*plain {
		t.Errorf("it took %v with pilots, and only %v without", judged, plain)
	}
}
