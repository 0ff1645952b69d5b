package rollout

import (
	"errors"
	"reflect"
	"sync"
	"testing"
)

func TestTheTruthComesBackBesideWhatWasKnown(t *testing.T) {
	s := tenFailingDesks(8)
	s.Fleet.Habits[0].PostponeChance = 1
	s.Policy.SharesDownloads = true
	outcome := mustRun(t, s)

	// The pilot postpones until 7, reports healthy at 12 and fails at 15. Its good news arrives at 17,
	// and its bad news at 21, when the others are still postponing.
	expect(t, outcome.HaltedAt, 21)
	expect(t, len(outcome.Timeline), 48)
	expect(t, outcome.Timeline[20], Snapshot{
		Ring:       1,
		Truth:      Truth{Awake: 10, AwaitingRestart: 8, Installed: 2, Exposed: 2, Failed: 2, StillExposed: 2, StillFailed: 2},
		Known:      Known{Offered: 10, Silent: 8, Installed: 2, Healthy: 2},
		ServerMB:   100,
		NeighborMB: 900,
	})
	expect(t, outcome.Timeline[22].IsHalted, true)
	expect(t, outcome.Timeline[22].Truth, Truth{Awake: 10, Installed: 2, Exposed: 2, Failed: 2, HeardHalt: 10,
		StillExposed: 2, StillFailed: 2})
	expect(t, outcome.Timeline[22].Known, Known{Offered: 10, Silent: 8, Installed: 2, Faulty: 2})

	byRing := []History{
		{Ring: 0, IsAtRisk: true, OfferHeardAt: 0, HaltHeardAt: 22, DownloadedMB: 100, Postponements: 2,
			InstalledAt: 7, FailedAt: 15, Known: Faulty, RolledBackAt: Never},
		{Ring: 1, IsAtRisk: true, OfferHeardAt: 18, HaltHeardAt: 22, DownloadedMB: 100, Postponements: 1,
			InstalledAt: Never, FailedAt: Never, Known: Silent, RolledBackAt: Never},
	}
	expect(t, len(outcome.Laptops), 10)
	for _, laptop := range outcome.Laptops {
		expect(t, laptop, byRing[laptop.Ring])
	}

	expect(t, len(outcome.Reports), 6)
	pilot := outcome.Reports[2].Laptop
	expect(t, outcome.Laptops[pilot].Ring, 0)
	expect(t, outcome.Reports[2], Report{Laptop: pilot, Status: Healthy, SentAt: 12, ArrivesAt: 17})
}

func TestASlowDownloadIsCounted(t *testing.T) {
	s := tenDesks()
	s.Fleet.Offices[0].UplinkMBPerHour = 100
	timeline := mustRun(t, s).Timeline
	expect(t, timeline[0].Truth, Truth{Awake: 10, Downloading: 2})
	expect(t, timeline[1].Truth, Truth{Awake: 10, AwaitingRestart: 2})
}

func TestEachStatusKeepsItsMeaning(t *testing.T) {
	var statuses []Status
	for _, report := range mustRun(t, tenFailingDesks(8)).Reports[:6] {
		statuses = append(statuses, report.Status)
	}
	expect(t, [6]Status(statuses), [6]Status{Installed, Installed, Healthy, Healthy, Faulty, Faulty})
	expect(t, [6]Status{Silent, Installed, Healthy, Faulty, Lapsed, RolledBack}, [6]Status{0, 1, 2, 3, 4, 5})
}

func TestAPilotThatIsCutOffLapses(t *testing.T) {
	s := tenFailingDesks(8)
	s.Update.Fault.SilenceChance = 1
	s.Policy.Team.Pilots[0].MinHours = 34
	s.Policy.Team.HealthyForHours = 24
	outcome := mustRun(t, s)

	// The pilot reports healthy in each hour from 6 to 9, and then fails.
	expect(t, len(outcome.Reports), 2*5)
	expect(t, outcome.Timeline[33].Known, Known{Offered: 2, Installed: 2, Healthy: 2})
	expect(t, outcome.Timeline[34].Known, Known{Offered: 2, Installed: 2, Lapsed: 2})
	expect(t, outcome.Timeline[47].Ring, 0)
	expect(t, outcome.Laptops[outcome.Reports[0].Laptop].Known, Lapsed)
}

func TestAPilotStopsWaitingForSpares(t *testing.T) {
	s := tenDesks()
	s.Fleet.Habits = append(s.Fleet.Habits, Habit{Name: "spare"})
	s.Fleet.Hardware[0].Cohorts = []Cohort{{8, "desk", "Tromsø"}, {2, "spare", "Tromsø"}}
	s.Policy.Team.Pilots = []Ring{{Laptops: 10, HealthyPercent: 90}}
	expect(t, mustRun(t, s).Timeline[47].Ring, 0)

	s.Policy.Team.Pilots[0].PatienceHours = 24
	timeline := mustRun(t, s).Timeline
	expect(t, [2]int{timeline[23].Ring, timeline[24].Ring}, [2]int{0, 1})
	expect(t, timeline[47].Known, Known{Offered: 10, Silent: 2, Installed: 8, Healthy: 8})
}

func TestAPilotRollsBack(t *testing.T) {
	s := tenFailingDesks(8)
	s.Fleet.Habits[0].HomeChance, s.Fleet.Habits[0].HomeMBPerHour, s.Fleet.Habits[0].PostponeChance = 1, 100, 1
	s.Update.RollbackMB = 150
	s.Policy.RollsBack, s.Policy.Devices.MaxRollbackPostponements = true, 1
	outcome := mustRun(t, s)

	// The pilot hears the halt at 22, has the package after 23, and postpones from 24 until 27. Its
	// report of that leaves at 28, and arrives at 33.
	last := outcome.Reports[len(outcome.Reports)-1]
	expect(t, last, Report{Laptop: last.Laptop, Status: RolledBack, SentAt: 28, ArrivesAt: 33})
	expect(t, outcome.Laptops[last.Laptop], History{
		IsAtRisk: true, HaltHeardAt: 22, DownloadedMB: 100, Postponements: 2, InstalledAt: 7, FailedAt: 15,
		Known: RolledBack, RollbackMB: 150, RollbackPostponements: 1, RolledBackAt: 27,
	})
	expect(t, outcome.Timeline[27].Truth, Truth{Awake: 10, Installed: 2, Exposed: 2, Failed: 2, HeardHalt: 10, RolledBack: 2})
	expect(t, outcome.Timeline[32].Known, Known{Offered: 10, Silent: 8, Installed: 2, Faulty: 2})
	expect(t, outcome.Timeline[33].Known, Known{Offered: 10, Silent: 8, Installed: 2, RolledBack: 2})
	expect(t, outcome.Timeline[47].ServerMB, 10*100+2*150)
}

func TestARareGroupIsPickedAndJudged(t *testing.T) {
	s := tenFailingDesks(3)
	s.Fleet.Hardware = append([]HardwareGroup{{"common", []Cohort{{990, "desk", "Tromsø"}}}}, s.Fleet.Hardware...)
	s.Policy.Picking = EvenlyByHardware
	s.Policy.Team.HaltPercent = 100
	expect(t, mustRun(t, s).HaltedAt, 10)

	// The common laptop's good news now arrives with the fault report, and dilutes it.
	s.Policy.Devices.SoakHours = 3
	expect(t, mustRun(t, s).HaltedAt, Never)
	s.Policy.Team.JudgesEachGroup = true
	outcome := mustRun(t, s)
	expect(t, outcome.HaltedAt, 10)
	expect(t, outcome.Laptops[999].Group, 1)
}

func TestWorkdaysBeginWithMonday(t *testing.T) {
	s := tenDesks()
	s.Fleet.Habits[0].Workdays = [7]bool{1: true}
	timeline := mustRun(t, s).Timeline
	expect(t, [2]int{timeline[23].Truth.Awake, timeline[24].Truth.Awake}, [2]int{0, 10})
}

func TestARefusalOrALackOfMemoryEndsOnlyThatCall(t *testing.T) {
	var problem *Problem
	if outcome, err := Run(Scenario{}); outcome != nil || !errors.As(err, &problem) {
		t.Errorf("got %v, %v", outcome, err)
	}

	huge := tenFailingDesks(8)
	huge.Fleet.Hardware[0].Cohorts[0].Laptops = 1_000_000_000
	if outcome, err := Run(huge); outcome != nil || !errors.Is(err, ErrOutOfMemory) {
		t.Errorf("got %v, %v", outcome, err)
	}

	huge.Fleet.Hardware[0].Cohorts[0].Laptops = 10_000
	if _, err := RunWithin(huge, 1<<20); !errors.Is(err, ErrOutOfMemory) {
		t.Errorf("got %v", err)
	}
	mustRun(t, huge)
}

func TestGoroutinesGetTheSameOutcomesAsOneCaller(t *testing.T) {
	s := tenFailingDesks(8)
	s.Fleet.Hardware[0].Cohorts[0].Laptops = 500
	s.Fleet.Habits[0].NapChance = 0.3
	var running sync.WaitGroup
	for seed := range int64(8) {
		s.Seed = seed
		want := mustRun(t, s)
		running.Add(1)
		go func(s Scenario) {
			defer running.Done()
			for range 20 {
				if got, err := Run(s); err != nil || !reflect.DeepEqual(got, want) {
					t.Errorf("seed %d gave another outcome, or the error %v", s.Seed, err)
				}
			}
		}(s)
	}
	running.Wait()
}
