// Checks a scenario before it's run. The inputs are plain numbers, and not ranged types, so that a
// policy editor can be told which field to point at.

import ./scenario { Absence, Fleet, Habit, HourRange, Office, Policy, Scenario, TeamRules, Update }

// The largest count, size or time. With it, the megabytes that a whole fleet downloads fit an Int.
const max_number = 1_000_000_000

// `field` is a path, such as "policy.team.pilots[1].healthy_percent".
pub data Problem { field: Text, message: Text }

// Fails with the first problem that it finds.
pub fn validate(scenario: Scenario) fails Problem {
  claim if succeeds { scenario.report_delay.min >= 0 }
  claim if succeeds { needs_evidence(scenario.policy.team) }
  claim if succeeds { scenario.policy.devices.max_rollback_postponements >= 0 }

  check_number("hours", scenario.hours, 0)
  check_hours("report_delay", scenario.report_delay, 0)
  laptops = check_fleet(scenario.fleet)
  check_update(scenario.update, scenario.fleet)
  check_policy(scenario.policy, laptops)
}

// No pilot is empty or content with silence, and there's no halt without a fault report.
pub spec fn needs_evidence(rules: TeamRules) -> Bool {
  rules.halt_faults >= 1
    and every pilot in rules.pilots { pilot.laptops >= 1 and pilot.healthy_percent >= 1 }
}

// Returns the number of laptops.
fn check_fleet(fleet: Fleet) -> Int {
  habits = name_set("fleet.habits", fleet.habits.map(habit => habit.name))
  offices = name_set("fleet.offices", fleet.offices.map(office => office.name))
  _ = name_set("fleet.hardware", fleet.hardware.map(group => group.name))
  for at, habit in fleet.habits { check_habit("fleet.habits[{at}]", habit) }
  for at, office in fleet.offices { check_office("fleet.offices[{at}]", office) }

  var laptops = 0
  for group_at, group in fleet.hardware {
    for at, cohort in group.cohorts {
      field = "fleet.hardware[{group_at}].cohorts[{at}]"
      check_name("{field}.habit", cohort.habit, habits)
      check_name("{field}.office", cohort.office, offices)
      check_number("{field}.laptops", cohort.laptops, 0, max_number - laptops)
      laptops += cohort.laptops
    }
  }

  laptops
}

fn check_habit(field: Str, habit: Habit) {
  check_number("{field}.start_hour", habit.start_hour, 0, 23)
  check_number("{field}.hours_per_day", habit.hours_per_day, 0, 24)
  check_chance("{field}.nap_chance", habit.nap_chance)
  check_chance("{field}.home_chance", habit.home_chance)
  check_absence("{field}.trips", habit.trips)
  check_chance("{field}.offline_chance", habit.offline_chance)
  check_absence("{field}.leave", habit.leave)
  check_chance("{field}.postpone_chance", habit.postpone_chance)
  check_number("{field}.home_mb_per_hour", habit.home_mb_per_hour, 0)
  check_number("{field}.trip_mb_per_hour", habit.trip_mb_per_hour, 0)
}

// An absence that never begins needs no length, so Go's zero value is accepted.
fn check_absence(field: Str, absence: Absence) {
  check_chance("{field}.daily_chance", absence.daily_chance)
  check_number(
    "{field}.mean_days",
    absence.mean_days,
    if absence.daily_chance > 0.0 { 1 } else { 0 },
  )
}

fn check_office(field: Str, office: Office) {
  check_number("{field}.utc_offset", office.utc_offset, -12, 14)
  check_number("{field}.uplink_mb_per_hour", office.uplink_mb_per_hour, 0)
  check_number("{field}.neighbor_mb_per_hour", office.neighbor_mb_per_hour, 0)
}

fn check_update(update: Update, fleet: Fleet) {
  check_number("update.size_mb", update.size_mb, 1)
  check_number("update.rollback_mb", update.rollback_mb, 0)

  fault = update.fault
  hardware = Set.of(fleet.hardware.map(group => group.name))
  _ = name_set("update.fault.risks", fault.risks.map(risk => risk.hardware))
  for at, risk in fault.risks {
    // A misspelled group would otherwise make the update look safe.
    check_name("update.fault.risks[{at}].hardware", risk.hardware, hardware)
    check_chance("update.fault.risks[{at}].chance", risk.chance)
  }

  check_hours("update.fault.delay", fault.delay, if fault.risks.is_empty() { 0 } else { 1 })
  check_chance("update.fault.silence_chance", fault.silence_chance)
}

fn check_policy(policy: Policy, laptops: Int) {
  claim if succeeds { needs_evidence(policy.team) }

  var unassigned = laptops
  for at, pilot in policy.team.pilots {
    // An empty ring, or a share of 0, would be passed on silence alone.
    field = "policy.team.pilots[{at}]"
    check_number("{field}.laptops", pilot.laptops, 1)
    check_number("{field}.healthy_percent", pilot.healthy_percent, 1, 100)
    check_number("{field}.min_hours", pilot.min_hours, 0)
    check_number("{field}.patience_hours", pilot.patience_hours, 0)
    if pilot.laptops > unassigned {
      message = "is {pilot.laptops}, but the fleet has only {unassigned} left for this ring"
      fail Problem { field: "{field}.laptops", message }
    }

    unassigned -= pilot.laptops
  }

  check_number("policy.team.halt_faults", policy.team.halt_faults, 1)
  check_number("policy.team.halt_percent", policy.team.halt_percent, 0, 100)
  check_number("policy.team.healthy_for_hours", policy.team.healthy_for_hours, 0)

  devices = policy.devices
  check_number("policy.devices.check_in_hours", devices.check_in_hours, 1)
  check_number("policy.devices.soak_hours", devices.soak_hours, 0)
  check_number("policy.devices.max_postponements", devices.max_postponements, 0)
  check_number("policy.devices.max_rollback_postponements", devices.max_rollback_postponements, 0)
  can_postpone = devices.max_postponements > 0 or devices.max_rollback_postponements > 0
  check_number(
    "policy.devices.postpone_hours",
    devices.postpone_hours,
    if can_postpone { 1 } else { 0 },
  )
}

fn check_hours(field: Str, range: HourRange, least: Int) {
  check_number("{field}.min", range.min, least)
  check_number("{field}.max", range.max, range.min)
}

fn check_number(field: Str, number: Int, least: Int, most: Int = max_number) {
  if least <= number <= most { return }
  fail Problem { field, message: "is {number}, but has to be from {least} to {most}" }
}

fn check_chance(field: Str, chance: F64) {
  if 0.0 <= chance <= 1.0 { return }
  fail Problem { field, message: "is {chance}, but has to be from 0 to 1" }
}

fn check_name(field: Str, name: Str, names: Set<Text>) {
  if not names.has(name) {
    fail Problem { field, message: "is \"{name}\", which the fleet doesn't have" }
  }
}

fn name_set(field: Str, names: [Text]) -> Set<Text> {
  var seen = Set<Text>()
  for at, name in names {
    if seen.has(name) {
      fail Problem { field: "{field}[{at}]", message: "repeats \"{name}\"" }
    }

    seen.add(name)
  }

  seen
}
