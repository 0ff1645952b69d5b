package rollout

import (
	"fmt"
	"testing"
	"time"
)

const largeFleet = 100_000

// timeOf is the quickest of three calls, so that a busy machine doesn't fail a test.
func timeOf(t *testing.T, call func() error) time.Duration {
	t.Helper()
	quickest := time.Hour
	for range 3 {
		start := time.Now()
		if err := call(); err != nil {
			t.Fatal(err)
		}
		quickest = min(quickest, time.Since(start))
	}
	return quickest
}

// Validate reads each part of a scenario once, which makes it a yardstick on any machine. A run of
// one hour takes up to about twice as long, and one that searches a list for each laptop over 40 times.
func expectQuickStart(t *testing.T, s Scenario) {
	t.Helper()
	s.Hours = 1
	reading := timeOf(t, func() error { return Validate(s) })
	running := timeOf(t, func() error { _, err := Run(s); return err })
	if running > 10*reading {
		t.Errorf("one hour took %v to run, and only %v to validate", running, reading)
	}
}

func TestEachPersonMayHaveAHabitOfTheirOwn(t *testing.T) {
	s := tenDesks()
	for i := range largeFleet {
		habit := s.Fleet.Habits[0]
		habit.Name = fmt.Sprintf("%06d", i)
		s.Fleet.Habits = append(s.Fleet.Habits, habit)
		s.Fleet.Hardware[0].Cohorts = append(s.Fleet.Hardware[0].Cohorts, Cohort{1, habit.Name, "Tromsø"})
	}
	expectQuickStart(t, s)
}
