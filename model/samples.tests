// Scenarios for tests to start from.

import ./scenario {
  Cohort, DeviceRules, Fault, Fleet, Habit, HardwareGroup, HourRange, Office, Policy, Ring, Risk,
  Scenario, TeamRules, Update,
}

// Ten laptops that are always awake in one office, with a pilot of two. Nothing is left to chance
// except which two.
pub fn ten_desks() -> Scenario {
  habit = Habit { name: "desk", workdays: [true; 7], start_hour: 0, hours_per_day: 24 }
  office = Office { name: "Oslo", uplink_mb_per_hour: 1000, neighbor_mb_per_hour: 1000 }
  cohort = Cohort { laptops: 10, habit: "desk", office: "Oslo" }
  pilot = Ring { laptops: 2, min_hours: 0, healthy_percent: 100 }
  Scenario {
    seed: 1,
    hours: 48,
    fleet: Fleet {
      hardware: [HardwareGroup { name: "slim", cohorts: [cohort] }],
      habits: [habit],
      offices: [office],
    },
    update: Update { size_mb: 100 },
    policy: Policy {
      team: TeamRules { pilots: [pilot], halt_faults: 1 },
      devices: DeviceRules {
        check_in_hours: 1,
        soak_hours: 4,
        max_postponements: 2,
        postpone_hours: 3,
      },
    },
    report_delay: HourRange { min: 5, max: 5 },
  }
}

// The same, where every laptop fails after this many hours of use.
pub fn ten_failing_desks(hours: Int, silence_chance: F64 = 0.0) -> Scenario {
  var scenario = ten_desks()
  delay = HourRange { min: hours, max: hours }
  scenario.update.fault = Fault {
    risks: [Risk { hardware: "slim", chance: 1.0 }],
    delay,
    silence_chance,
  }

  scenario
}
