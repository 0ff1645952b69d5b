// Small scenarios in which every setting varies.

import random
import /model/scenario {
  Absence, Cohort, DeviceRules, Fault, Fleet, Habit, HardwareGroup, HourRange, Office, Picking,
  Policy, Ring, Risk, Scenario, TeamRules, Update,
}

const names: List<Text> = ["a", "b", "c"]

// It has from 12 to 36 laptops. `has_limit` only adds a limit on how long a healthy report counts,
// and `rolls_back` only turns rolling back on.
pub fn scenario_for(seed: Int, has_limit: Bool, rolls_back: Bool = false) -> Scenario {
  var rng = random.new(seed)
  fleet = Fleet {
    hardware: names.map(name => HardwareGroup {
      name,
      cohorts: [cohort(edit rng), cohort(edit rng)],
    }),
    habits: names.map(name => habit(name, edit rng)),
    offices: names.map(name => office(name, edit rng)),
  }

  fault = Fault {
    risks: names[..rng.below(4)].map(hardware => Risk { hardware, chance: rng.float() }),
    delay: hours(1, 20, edit rng),
    silence_chance: rng.float() / 2.0,
  }

  var scenario = Scenario {
    seed,
    hours: 240,
    fleet,
    update: Update { size_mb: rng.between(1, 100), fault },
    policy: policy(edit rng),
    report_delay: hours(0, 40, edit rng),
  }

  limit = rng.between(1, 72)
  if has_limit { scenario.policy.team.healthy_for_hours = limit }
  scenario.update.rollback_mb = if rng.chance(0.2) { 0 } else { rng.between(1, 200) }
  scenario.policy.devices.max_rollback_postponements = rng.below(4)
  scenario.policy.rolls_back = rolls_back
  scenario
}

// The test that calls this runs four times: with and without a limit, and with and without rolling
// back.
pub fn each_scenario_for(seed: Int) -> Scenario {
  scenario_for(seed, has_limit: each(false, true), rolls_back: each(false, true))
}

// Makes some of a scenario's laptops spares that never wake, and gives most of its pilots a
// patience.
pub fn with_spares(take scenario: Scenario) -> Scenario {
  var rng = random.stream(scenario.seed, 1)
  scenario.fleet.habits.push(Habit {
    name: "spare",
    workdays: [false; 7],
    start_hour: 0,
    hours_per_day: 0,
  })

  for edit group in scenario.fleet.hardware {
    group.cohorts.push(Cohort { laptops: rng.between(1, 4), habit: "spare", office: "a" })
  }

  // A small pilot may be all silent, and a large one has several laptops of each hardware group.
  laptops = scenario.fleet.hardware.sum(group => group.cohorts.sum(cohort => cohort.laptops))
  pilots = scenario.policy.team.pilots.size
  for edit pilot in scenario.policy.team.pilots {
    if rng.chance(0.6) { pilot.laptops = laptops / pilots }
    pilot.patience_hours = if rng.chance(0.2) { 0 } else { rng.between(1, 72) }
  }

  // At most half are ever left out, which matters most to a pilot that asks for a high share.
  for edit pilot in scenario.policy.team.pilots {
    if rng.chance(0.5) { pilot.healthy_percent = rng.between(60, 100) }
  }

  scenario
}

pub fn policy(edit rng: random.Rng) -> Policy {
  pilots = List.filled_by(rng.below(4), _ => Ring {
    laptops: rng.between(1, 4),
    min_hours: rng.below(20),
    healthy_percent: rng.between(1, 100),
  })

  Policy {
    picking: Picking.all[rng.below(Picking.all.size)],
    team: TeamRules {
      pilots,
      halt_faults: rng.between(1, 3),
      halt_percent: rng.below(60),
      judges_each_group: rng.chance(0.5),
    },
    devices: DeviceRules {
      // It takes a long gap for a laptop to be likely to install between a halt and hearing it.
      check_in_hours: if rng.chance(0.3) { rng.between(24, 48) } else { rng.between(1, 8) },
      soak_hours: rng.below(8),
      max_postponements: rng.below(6),
      postpone_hours: rng.between(1, 12),
    },
    shares_downloads: rng.chance(0.5),
  }
}

fn cohort(edit rng: random.Rng) -> Cohort {
  Cohort { laptops: rng.between(2, 6), habit: names[rng.below(3)], office: names[rng.below(3)] }
}

fn habit(name: Str, edit rng: random.Rng) -> Habit {
  var workdays = [false; 7]
  for edit is_workday in workdays { is_workday = rng.chance(0.85) }

  Habit {
    name,
    workdays,
    start_hour: rng.below(24),
    hours_per_day: rng.between(6, 24),
    nap_chance: rng.float() / 2.0,
    home_chance: rng.float(),
    trips: Absence { daily_chance: rng.float() / 4.0, mean_days: rng.between(1, 3) },
    offline_chance: rng.float(),
    leave: Absence { daily_chance: rng.float() / 10.0, mean_days: rng.between(1, 3) },
    postpone_chance: rng.float(),
    home_mb_per_hour: rng.below(60),
    trip_mb_per_hour: rng.below(10),
  }
}

fn office(name: Str, edit rng: random.Rng) -> Office {
  Office {
    name,
    utc_offset: rng.between(-12, 14),
    uplink_mb_per_hour: rng.below(60),
    neighbor_mb_per_hour: rng.below(100),
  }
}

fn hours(least: Int, spread: Int, edit rng: random.Rng) -> HourRange {
  shortest = rng.between(least, 10)
  HourRange { min: shortest, max: shortest + rng.below(spread) }
}
