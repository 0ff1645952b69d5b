// Whole runs with a limit on how long a healthy report counts.

import /model/outcome { Known, Outcome }
import /model/reports { Status }
import /model/samples
import /model/scenario { Cohort, Fault, Habit, HardwareGroup, HourRange, Ring, Scenario, TeamRules }
import /rollout

// A thousand laptops that are always awake at home, and are cut off by the fault after their soak.
fn thousand_at_home(min_hours: Int = 336, limit: Int = 24) -> Scenario {
  var scenario = Scenario {
    ..samples.ten_failing_desks(5, silence_chance: 1.0),
    hours: 400,
    report_delay: HourRange { min: 0, max: 0 },
  }

  scenario.fleet.hardware[0].cohorts[0].laptops = 1000
  scenario.fleet.habits[0].home_chance = 1.0
  scenario.fleet.habits[0].home_mb_per_hour = scenario.update.size_mb
  scenario.policy.devices.soak_hours = 2
  scenario.policy.team = TeamRules {
    pilots: [Ring { laptops: 50, min_hours, healthy_percent: 100 }],
    halt_faults: 3,
    healthy_for_hours: limit,
  }

  scenario
}

fn widened_at(outcome: Outcome) -> Int? { outcome.timeline.find_where(hour => hour.ring == 1) }

fn expect_pilot_sent(outcome: Outcome, expected: List<(Status, Int)>) {
  for id, laptop in outcome.laptops {
    if laptop.ring != 0 { continue }
    own = outcome.reports.filter(report => report.laptop == id)
    expect own.map(report => (report.status, report.sent_at)) == expected
  }
}

fn expect_known(outcome: Outcome, first_hour: Int, last_hour: Int, known: Known) {
  for hour in first_hour..=last_hour { expect outcome.timeline[hour].known == known }
}

const healthy_pilot = Known { offered: 50, installed: 50, healthy: 50 }
const lapsed_pilot = Known { offered: 50, installed: 50, lapsed: 50 }

test "a pilot that's cut off after its soak lapses, and holds the rollout" {
  outcome = rollout.run(thousand_at_home())
  expect_pilot_sent(outcome, [(:installed, 2), (:healthy, 4), (:healthy, 5), (:healthy, 6)])
  expect_known(outcome, 2, 3, Known { offered: 50, installed: 50 })
  expect_known(outcome, 4, 30, healthy_pilot)
  expect_known(outcome, 31, 399, lapsed_pilot)
  expect widened_at(outcome) is none and outcome.halted_at is none
  expect outcome.timeline[399].truth.failed == 50
  for laptop in outcome.laptops {
    expect laptop.known == if laptop.ring == 0 { :lapsed } else { :silent }
  }
}

test "with no limit, that pilot is passed and the whole fleet fails" {
  outcome = rollout.run(thousand_at_home(limit: 0))
  expect_pilot_sent(outcome, [(:installed, 2), (:healthy, 4)])
  expect widened_at(outcome) == 336 and outcome.timeline[399].truth.failed == 1000
  expect outcome.timeline[399].known == Known { offered: 1000, installed: 1000, healthy: 1000 }
}

test "the largest limit passes that pilot too" {
  expect widened_at(rollout.run(thousand_at_home(limit: 1_000_000_000))) == 336
}

test "a ring can open in the last hour that a report counts, and then stays open" {
  outcome = rollout.run(thousand_at_home(min_hours: 30))
  expect widened_at(outcome) == 30 and outcome.timeline[30..].all(hour => hour.ring == 1)
  expect outcome.timeline[31].known.lapsed == 50
  expect widened_at(rollout.run(thousand_at_home(min_hours: 31))) is none
}

test "a history has the status of the run's last hour" {
  (hours, status) = each((31, Status.healthy), (32, Status.lapsed))
  outcome = rollout.run(Scenario { ..thousand_at_home(), hours })
  expect outcome.laptops.count(laptop => laptop.known == status) == 50
}

fn run_with_delay(delay: Int) -> Outcome {
  var scenario = thousand_at_home(min_hours: 0)
  scenario.update.fault = Fault {}
  scenario.report_delay = HourRange { min: delay, max: delay }
  rollout.run(scenario)
}

test "a report that's too old when it arrives never counts" {
  expect widened_at(run_with_delay(24)) == 28
  outcome = run_with_delay(25)
  expect widened_at(outcome) is none and outcome.timeline.all(hour => hour.known.healthy == 0)
  expect outcome.timeline[28].known.lapsed == 0
  expect_known(outcome, 29, 399, lapsed_pilot)
}

fn run_on_weekdays(limit: Int) -> Outcome {
  var scenario = thousand_at_home(144, limit)
  scenario.update.fault = Fault {}
  scenario.fleet.habits[0].workdays = [true, true, true, true, true, false, false]
  scenario.fleet.habits[0].start_hour = 9
  scenario.fleet.habits[0].hours_per_day = 8
  rollout.run(scenario)
}

test "a limit that's shorter than a weekend holds a ring back until Monday" {
  outcome = run_on_weekdays(24)
  expect outcome.reports.last_where(report => report.sent_at < 168)?.sent_at == 112
  expect outcome.timeline[136].known == healthy_pilot
  expect_known(outcome, 137, 176, lapsed_pilot)
  expect outcome.timeline[177].known
    == Known { offered: 1000, silent: 950, installed: 50, healthy: 50 }
  expect widened_at(outcome) == 177
  expect widened_at(run_on_weekdays(72)) == 144
}

// Ten laptops report their fault, and ninety sound ones are awake only on Mondays.
fn run_with_monday_crowd(limit: Int) -> Outcome {
  var scenario = thousand_at_home(limit: limit)
  scenario.policy.team.pilots = []
  scenario.policy.team.halt_percent = 20
  scenario.update.fault.silence_chance = 0.0
  scenario.fleet.hardware[0].cohorts[0].laptops = 10
  workdays = [true, false, false, false, false, false, false]
  scenario.fleet.habits.push(Habit { ..scenario.fleet.habits[0], name: "mondays", workdays })
  cohort = Cohort { laptops: 90, habit: "mondays", office: "Oslo" }
  scenario.fleet.hardware.push(HardwareGroup { name: "sound", cohorts: [cohort] })
  rollout.run(scenario)
}

test "old good news stops diluting the faults, and the counts stay current after the halt" {
  outcome = run_with_monday_crowd(24)
  diluted = Known { offered: 100, installed: 100, healthy: 90, faulty: 10 }
  expect_known(outcome, 7, 47, diluted)
  expect_known(outcome, 48, 167, Known { ..diluted, healthy: 0, lapsed: 90 })
  expect outcome.halted_at == 48 and not outcome.reports.any(report => report.arrives_at == 48)
  expect outcome.timeline[168].known == diluted and outcome.timeline[168].is_halted
  expect run_with_monday_crowd(0).halted_at is none
}
