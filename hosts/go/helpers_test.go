package rollout

// These are shared by the package's other tests.

import (
	"os"
	"os/exec"
	"path/filepath"
	"strings"
	"testing"
)

// tenDesks has ten laptops that are always awake in one office, a pilot of two and a sound update,
// like ten_desks in model/samples.tests.
func tenDesks() Scenario {
	everyDay := [7]bool{true, true, true, true, true, true, true}
	return Scenario{
		Seed:  1,
		Hours: 48,
		Fleet: Fleet{
			Hardware: []HardwareGroup{{"slim", []Cohort{{10, "desk", "Tromsø"}}}},
			Habits:   []Habit{{Name: "desk", Workdays: everyDay, HoursPerDay: 24}},
			Offices:  []Office{{Name: "Tromsø", UplinkMBPerHour: 1000, NeighborMBPerHour: 1000}},
		},
		Update: Update{SizeMB: 100},
		Policy: Policy{
			Team:    TeamRules{Pilots: []Ring{{Laptops: 2, HealthyPercent: 100}}, HaltFaults: 1},
			Devices: DeviceRules{CheckInHours: 1, SoakHours: 4, MaxPostponements: 2, PostponeHours: 3},
		},
		ReportDelay: HourRange{5, 5},
	}
}

// tenFailingDesks is the same, where every laptop fails after this many hours of use.
func tenFailingDesks(hours int) Scenario {
	s := tenDesks()
	s.Update.Fault = Fault{Risks: []Risk{{"slim", 1}}, Delay: HourRange{hours, hours}}
	return s
}

func mustRun(t *testing.T, s Scenario) *Outcome {
	t.Helper()
	outcome, err := Run(s)
	if err != nil {
		t.Fatal(err)
	}
	return outcome
}

func expect[T comparable](t *testing.T, got, want T) {
	t.Helper()
	if got != want {
		t.Errorf("got %+v, want %+v", got, want)
	}
}

func goIn(t *testing.T, module string, args ...string) string {
	t.Helper()
	var errors strings.Builder
	command := exec.Command("go", args...)
	command.Dir, command.Stderr = module, &errors
	output, err := command.Output()
	if err != nil {
		t.Fatalf("go %s: %v\n%s", strings.Join(args, " "), err, &errors)
	}
	return string(output)
}

func mustRead(t *testing.T, path string) []byte {
	t.Helper()
	contents, err := os.ReadFile(path)
	if err != nil {
		t.Fatal(err)
	}
	return contents
}

// newCaller makes a module that points at this one, as README.md says, and returns its folder.
func newCaller(t *testing.T, source []byte) string {
	t.Helper()
	here, err := os.Getwd()
	if err != nil {
		t.Fatal(err)
	}
	module := t.TempDir()
	if err := os.WriteFile(filepath.Join(module, "main.go"), source, 0o644); err != nil {
		t.Fatal(err)
	}
	goIn(t, module, "mod", "init", "caller")
	goIn(t, module, "mod", "edit", "-require", "rollout@v0.0.0", "-replace", "rollout="+here)
	return module
}
