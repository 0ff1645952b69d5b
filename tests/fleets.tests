// Fleets for the tests of whole runs, and ways to read their outcomes.

import /model/outcome { Outcome }
import /model/reports { Status }
import /model/samples
import /model/scenario {
  Cohort, Fault, Habit, HardwareGroup, HourRange, Ring, Risk, Scenario, TeamRules,
}
import /rollout

const every_day = [true; 7]
const monday_to_friday = [true, true, true, true, true, false, false]
const mondays = [true, false, false, false, false, false, false]

// When a laptop is awake, in UTC.
pub table Schedule | workdays: [Bool; 7] | start_hour: Int | hours_per_day: Int {
  busy             | every_day           | 0               | 24
  spare            | every_day           | 0               | 0
  until_three      | every_day           | 0               | 3
  four_to_eight    | every_day           | 4               | 4
  from_four        | every_day           | 4               | 20
  from_eleven      | every_day           | 11              | 13
  nine_to_five     | monday_to_friday    | 9               | 8
  all_monday       | mondays             | 0               | 24
  monday_morning   | mondays             | 0               | 6
  monday_night     | mondays             | 21              | 8
}

// A hardware group, as how many of its laptops keep which schedule.
pub type Group = List<(Int, Schedule)>

// Laptops that work at home for 72 hours, with a sound update and reports that have no delay. A
// busy one that's offered the update at hour 0 installs at 1, reports that at 2, and reports that
// it's healthy at 4.
pub fn at_home(groups: [Group], take pilots: List<Ring> = []) -> Scenario {
  var scenario = Scenario {
    ..samples.ten_desks(),
    hours: 72,
    report_delay: HourRange { min: 0, max: 0 },
  }

  scenario.fleet.habits = Schedule.all.map(schedule => Habit {
    name: schedule.name,
    workdays: schedule.workdays,
    start_hour: schedule.start_hour,
    hours_per_day: schedule.hours_per_day,
    home_chance: 1.0,
    home_mb_per_hour: 100,
  })

  scenario.fleet.hardware = List.filled_by(groups.size, at => HardwareGroup {
    name: group_name(at),
    cohorts: groups[at].map(((laptops, schedule)) => Cohort {
      laptops,
      habit: schedule.name,
      office: "Oslo",
    }),
  })

  scenario.policy.team = TeamRules { pilots, halt_faults: 3 }
  scenario.policy.devices.soak_hours = 2
  scenario
}

fn group_name(group: Int) -> Text { "group {group}" }

pub const pilot_of_twenty = Ring { laptops: 20, min_hours: 0, healthy_percent: 90 }

// One pilot has all of the laptops.
pub fn one_pilot(groups: [Group], patience_hours: Int, healthy_percent: Int = 90) -> Scenario {
  laptops = groups.sum(cohorts => cohorts.sum(cohort => cohort.0))
  at_home(groups, [Ring { laptops, min_hours: 0, healthy_percent, patience_hours }])
}

// Laptop 99 is in a hardware group of its own, and so in the first pilot. The second has ten
// others.
pub fn with_odd_one(schedule: Schedule, first: Ring, second_min_hours: Int = 0) -> Scenario {
  second = Ring { laptops: 10, min_hours: second_min_hours, healthy_percent: 90 }
  var scenario = at_home([[(99, :busy)], [(1, schedule)]], [first, second])
  scenario.policy.picking = :evenly_by_hardware
  scenario
}

// Moves every laptop to one office, whose uplink is enough for one update in an hour.
pub fn in_one_office(take scenario: Scenario, shares_downloads: Bool = false) -> Scenario {
  for edit habit in scenario.fleet.habits { habit.home_chance = 0.0 }
  scenario.fleet.offices[0].uplink_mb_per_hour = 100
  scenario.fleet.offices[0].neighbor_mb_per_hour = 100
  scenario.policy.shares_downloads = shares_downloads
  scenario
}

// A fault in one hardware group, which strikes after this many hours of use.
pub fn fault_in(group: Int, hours: Int, chance: F64 = 1.0, silence_chance: F64 = 0.0) -> Fault {
  risks: List<Risk> = [Risk { hardware: group_name(group), chance }]
  Fault { risks, delay: HourRange { min: hours, max: hours }, silence_chance }
}

// The hour in which each pilot passes, which is when the ring after it opens.
pub fn passes(scenario: Scenario) -> List<Int?> {
  timeline = rollout.run(scenario).timeline
  pilots = scenario.policy.team.pilots.size
  List.filled_by(pilots, pilot => timeline.find_where(hour => hour.ring > pilot))
}

// The same, for a scenario with just one pilot.
pub fn passed_at(scenario: Scenario) -> Int? {
  [hour] = passes(scenario) else panic("there has to be one pilot")
  hour
}

pub fn sent_by(outcome: Outcome, laptop: Int) -> List<(Status, Int)> {
  outcome.reports
    .filter(report => report.laptop == laptop)
    .map(report => (report.status, report.sent_at))
}
