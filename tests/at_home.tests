// Fleets that work at home, for tests of when a pilot passes.

import /model/outcome { Outcome }
import /model/reports { Status }
import /model/samples
import /model/scenario {
  Cohort, Fault, Habit, HardwareGroup, HourRange, Ring, Risk, Scenario, TeamRules,
}
import /rollout

const mondays = [true, false, false, false, false, false, false]

fn at_home(name: Str, workdays: [Bool; 7], start_hour: Int, hours_per_day: Int) -> Habit {
  Habit { name, workdays, start_hour, hours_per_day, home_chance: 1.0, home_mb_per_hour: 100 }
}

// Each hardware group is a list of how many laptops have which habit. One pilot has them all. A
// busy laptop reports that it has installed at hour 2, and that it's healthy at 4.
pub fn one_pilot(
  groups: [List<(Int, Text)>],
  patience_hours: Int,
  healthy_percent: Int = 90,
) -> Scenario {
  var scenario = Scenario {
    ..samples.ten_desks(),
    hours: 72,
    report_delay: HourRange { min: 0, max: 0 },
  }

  scenario.fleet.habits = [
    at_home("busy", [true; 7], 0, 24),
    at_home("spare", [false; 7], 0, 0),
    at_home("slow", [true; 7], 0, 3),
    at_home("late", mondays, 21, 8),
    at_home("brief", mondays, 0, 6),
  ]

  scenario.fleet.hardware = List.filled_by(groups.size, at => HardwareGroup {
    name: "group {at}",
    cohorts: groups[at].map(((laptops, habit)) => Cohort { laptops, habit, office: "Oslo" }),
  })

  laptops = groups.sum(cohorts => cohorts.sum(cohort => cohort.0))
  pilot = Ring { laptops, min_hours: 0, healthy_percent, patience_hours }
  scenario.policy.team = TeamRules { pilots: [pilot], halt_faults: 3 }
  scenario.policy.devices.soak_hours = 2
  scenario
}

// Every laptop of the second hardware group fails, this many hours after it installs at hour 1.
pub fn second_group_fails(hours: Int, silence_chance: F64 = 0.0) -> Fault {
  risks: List<Risk> = [Risk { hardware: "group 1", chance: 1.0 }]
  Fault { risks, delay: HourRange { min: hours, max: hours }, silence_chance }
}

pub fn passed_at(scenario: Scenario, pilot: Int = 0) -> Int? {
  rollout.run(scenario).timeline.find_where(hour => hour.ring > pilot)
}

pub fn sent_by(outcome: Outcome, laptop: Int) -> List<(Status, Int)> {
  outcome.reports
    .filter(report => report.laptop == laptop)
    .map(report => (report.status, report.sent_at))
}
