// A caller in a module of its own. Its first pilot reports a fault while the second is being tried.
package main

import (
	"fmt"
	"log"

	"rollout"
)

func main() {
	outcome, err := rollout.Run(rollout.Scenario{
		Seed:  1,
		Hours: 72,
		Fleet: rollout.Fleet{
			Hardware: []rollout.HardwareGroup{
				{Name: "slim", Cohorts: []rollout.Cohort{{Laptops: 1000, Habit: "busy", Office: "Oslo"}}},
			},
			Habits: []rollout.Habit{{
				Name: "busy", Workdays: [7]bool{true, true, true, true, true, true, true}, HoursPerDay: 24,
				HomeChance: 1, HomeMBPerHour: 100,
			}},
			Offices: []rollout.Office{{Name: "Oslo"}},
		},
		Update: rollout.Update{SizeMB: 100, Fault: rollout.Fault{
			Risks: []rollout.Risk{{Hardware: "slim", Chance: 1}},
			Delay: rollout.HourRange{Min: 20, Max: 20},
		}},
		Policy: rollout.Policy{
			Team: rollout.TeamRules{
				Pilots: []rollout.Ring{
					{Laptops: 20, MinHours: 12, HealthyPercent: 100},
					{Laptops: 100, MinHours: 12, HealthyPercent: 100},
				},
				HaltFaults:  3,
				HaltPercent: 20,
			},
			Devices: rollout.DeviceRules{CheckInHours: 1, SoakHours: 2},
		},
	})
	if err != nil {
		log.Fatal(err)
	}
	end := outcome.Timeline[71]
	fmt.Printf("ring %d, halted at %d, %d failed\n%+v\n", end.Ring, outcome.HaltedAt, end.Truth.Failed, *outcome)
}
