package rollout_test

import (
	"fmt"
	"log"

	"rollout"
)

func ExampleRun() {
	outcome, err := rollout.Run(rollout.Scenario{
		Seed:  1,
		Hours: 21 * 24,
		Fleet: rollout.Fleet{
			Hardware: []rollout.HardwareGroup{
				{Name: "slim", Cohorts: []rollout.Cohort{{Laptops: 1000, Habit: "desk", Office: "Oslo"}}},
			},
			Habits: []rollout.Habit{{
				Name: "desk", Workdays: [7]bool{true, true, true, true, true}, StartHour: 9, HoursPerDay: 8,
				HomeChance: 0.4, HomeMBPerHour: 500, PostponeChance: 0.6,
			}},
			Offices: []rollout.Office{{Name: "Oslo", UTCOffset: 1, UplinkMBPerHour: 5000, NeighborMBPerHour: 2000}},
		},
		Update: rollout.Update{SizeMB: 2000, Fault: rollout.Fault{
			Risks: []rollout.Risk{{Hardware: "slim", Chance: 0.2}},
			Delay: rollout.HourRange{Min: 16, Max: 40},
		}},
		Policy: rollout.Policy{
			Team: rollout.TeamRules{
				Pilots:     []rollout.Ring{{Laptops: 50, MinHours: 24, HealthyPercent: 80}},
				HaltFaults: 3,
			},
			Devices:         rollout.DeviceRules{CheckInHours: 4, SoakHours: 4, MaxPostponements: 3, PostponeHours: 4},
			SharesDownloads: true,
		},
		ReportDelay: rollout.HourRange{Min: 1, Max: 12},
	})
	if err != nil {
		log.Fatal(err)
	}
	if outcome.HaltedAt != rollout.Never {
		halt := outcome.Timeline[outcome.HaltedAt]
		fmt.Println(halt.Known.Faulty, "faults known,", halt.Truth.Exposed, "laptops exposed")
	}
	// Output: 3 faults known, 116 laptops exposed
}
