package main

import "rollout"

// company invents a fleet, and an update that breaks its oldest laptops after two to four days of
// use. A third of the broken ones can't report it. There's no policy yet.
func company(hundreds int) rollout.Scenario {
	weekdays := [7]bool{true, true, true, true, true}
	leave := rollout.Absence{DailyChance: 0.012, MeanDays: 8}

	// Each of these is 1% of the fleet, times its weight.
	cohort := func(weight int, habit, office string) rollout.Cohort {
		return rollout.Cohort{Laptops: weight * hundreds, Habit: habit, Office: office}
	}

	return rollout.Scenario{
		Fleet: rollout.Fleet{
			Hardware: []rollout.HardwareGroup{
				{Name: "standard", Cohorts: []rollout.Cohort{
					cohort(35, "desk", "Berlin"), cohort(25, "desk", "Denver"), cohort(10, "desk", "Manila"),
				}},
				{Name: "ultralight", Cohorts: []rollout.Cohort{cohort(10, "sales", "Berlin"), cohort(12, "sales", "Denver")}},
				{Name: "old", Cohorts: []rollout.Cohort{cohort(5, "desk", "Manila"), cohort(3, "desk", "Berlin")}},
			},
			Habits: []rollout.Habit{
				{Name: "desk", Workdays: weekdays, StartHour: 9, HoursPerDay: 9, NapChance: 0.1, HomeChance: 0.4,
					Leave: leave, PostponeChance: 0.6, HomeMBPerHour: 900},
				{Name: "sales", Workdays: weekdays, StartHour: 8, HoursPerDay: 11, NapChance: 0.4, HomeChance: 0.5,
					Trips: rollout.Absence{DailyChance: 0.15, MeanDays: 4}, OfflineChance: 0.5,
					Leave: leave, PostponeChance: 0.85, HomeMBPerHour: 900, TripMBPerHour: 150},
			},
			Offices: []rollout.Office{
				{Name: "Berlin", UTCOffset: 1, UplinkMBPerHour: 2000 * hundreds, NeighborMBPerHour: 2000},
				{Name: "Denver", UTCOffset: -7, UplinkMBPerHour: 2000 * hundreds, NeighborMBPerHour: 2000},
				{Name: "Manila", UTCOffset: 8, UplinkMBPerHour: 200 * hundreds, NeighborMBPerHour: 2000},
			},
		},
		Update: rollout.Update{SizeMB: 3000, RollbackMB: 500, Fault: rollout.Fault{
			Risks:         []rollout.Risk{{Hardware: "old", Chance: 0.7}},
			Delay:         rollout.HourRange{Min: 14, Max: 32},
			SilenceChance: 0.33,
		}},
		ReportDelay: rollout.HourRange{Min: 1, Max: 18},
	}
}

type namedPolicy struct {
	name string
	rollout.Policy
}

// policies returns four policies, each more careful than the one before, and then the long soak again
// with a rollback.
func policies(hundreds int) []namedPolicy {
	allAtOnce := rollout.Policy{
		Team:            rollout.TeamRules{HaltFaults: 3, HaltPercent: 2},
		Devices:         rollout.DeviceRules{CheckInHours: 6, SoakHours: 4, MaxPostponements: 3, PostponeHours: 4},
		SharesDownloads: true,
	}

	quickRings := allAtOnce
	quickRings.Team.Pilots = []rollout.Ring{
		{Laptops: hundreds, MinHours: 24, HealthyPercent: 50},
		{Laptops: 10 * hundreds, MinHours: 24, HealthyPercent: 50},
	}

	longSoak := quickRings
	longSoak.Devices.SoakHours = 18

	byHardware := longSoak
	byHardware.Picking = rollout.EvenlyByHardware
	byHardware.Team.JudgesEachGroup = true

	rollsBack := longSoak
	rollsBack.RollsBack = true
	rollsBack.Devices.MaxRollbackPostponements = 1

	return []namedPolicy{
		{"all at once", allAtOnce},
		{"quick rings", quickRings},
		{"long soak", longSoak},
		{"by hardware", byHardware},
		{"rolls back", rollsBack},
	}
}
