// Whole runs with a policy that takes the update back after a halt.

import /model/outcome { History, Known, Outcome }
import /model/reports { Status }
import /model/samples
import /model/scenario { Cohort, Habit, HourRange, Scenario, TeamRules }
import /rollout

// Ten early laptops are always awake, and ninety late ones for 20 hours from 04:00. All are at
// home, and fail after five hours of use.
fn early_and_late(rollback_mb: Int = 100) -> Scenario {
  var scenario = samples.ten_failing_desks(5)
  scenario.report_delay = HourRange { min: 0, max: 0 }
  scenario.update.rollback_mb = rollback_mb
  early = Habit { ..scenario.fleet.habits[0], home_chance: 1.0, home_mb_per_hour: 100 }
  scenario.fleet.habits = [early, Habit { ..early, name: "late", start_hour: 4, hours_per_day: 20 }]
  scenario.fleet.hardware[0].cohorts.push(Cohort { laptops: 90, habit: "late", office: "Oslo" })
  scenario.policy.team = TeamRules { pilots: [], halt_faults: 3 }
  scenario.policy.devices.soak_hours = 2
  scenario.policy.rolls_back = true
  scenario
}

// The hours at which a laptop installed, failed, heard the halt and rolled back.
type Hours = (Int?, Int?, Int?, Int?)

fn hours_of(laptop: History) -> Hours {
  (laptop.installed_at, laptop.failed_at, laptop.halt_heard_at, laptop.rolled_back_at)
}

fn expect_hours(outcome: Outcome, early: Hours, late: Hours) {
  expect outcome.laptops.map(hours_of) == List.filled(10, early) + List.filled(90, late)
}

fn sent_by(outcome: Outcome, id: Int) -> List<(Status, Int)> {
  outcome.reports
    .filter(report => report.laptop == id)
    .map(report => (report.status, report.sent_at))
}

const all_rolled_back = Known { offered: 100, installed: 100, rolled_back: 100 }

test "a rollback repairs the early laptops, and saves the late ones" {
  outcome = rollout.run(early_and_late())
  expect outcome.halted_at == 7
  expect_hours(outcome, (1, 6, 8, 9), (5, none, 8, 9))
  for hour in outcome.timeline[9..] {
    truth = hour.truth
    expect (truth.installed, truth.exposed, truth.failed, truth.rolled_back) == (100, 100, 10, 100)
    expect truth.still_exposed == 0 and truth.still_failed == 0
  }

  expect outcome.timeline[9].known
    == Known { offered: 100, installed: 100, healthy: 90, faulty: 10 }
  expect outcome.timeline[10..].all(hour => hour.known == all_rolled_back)
  expect outcome.timeline[47].server_mb == 20_000
}

test "without a rollback, the late laptops fail too" {
  var scenario = early_and_late()
  scenario.policy.rolls_back = false
  outcome = rollout.run(scenario)
  expect_hours(outcome, (1, 6, 8, none), (5, 10, 8, none))
  expect outcome.timeline[47].truth.still_failed == 100 and outcome.timeline[47].server_mb == 10_000
}

test "the package's size decides whether the restart comes before the fault" {
  expect_hours(rollout.run(early_and_late(0)), (1, 6, 8, 8), (5, none, 8, 8))
  expect_hours(rollout.run(early_and_late(200)), (1, 6, 8, 10), (5, none, 8, 10))
  outcome = rollout.run(early_and_late(201))
  expect_hours(outcome, (1, 6, 8, 11), (5, 10, 8, 11))
  expect sent_by(outcome, 99) == [(:installed, 6), (:healthy, 8), (:faulty, 11), (:rolled_back, 12)]
  expect outcome.timeline[47].truth.failed == 100 and outcome.timeline[47].truth.still_failed == 0
}

test "a rollback may be postponed even if the update may not" {
  var scenario = early_and_late()
  for edit habit in scenario.fleet.habits { habit.postpone_chance = 1.0 }
  scenario.policy.devices.max_postponements = 0
  scenario.policy.devices.max_rollback_postponements = 2
  outcome = rollout.run(scenario)
  expect_hours(outcome, (1, 6, 8, 15), (5, 10, 8, 15))
  expect outcome.laptops.all(
    laptop => laptop.postponements == 0 and laptop.rollback_postponements == 2
  )

  // A shorter run shows when each was asked.
  for (hours, postponements) in [(9, 0), (10, 1), (12, 1), (13, 2)] {
    laptops = rollout.run(Scenario { ..scenario, hours }).laptops
    expect laptops.all(laptop => laptop.rollback_postponements == postponements)
  }
}

test "laptops that are asleep stay exposed, and those that have rolled back never lapse" {
  var scenario = early_and_late()
  scenario.fleet.habits[1].hours_per_day = 4
  scenario.policy.team.healthy_for_hours = 6
  outcome = rollout.run(scenario)
  expect_hours(outcome, (1, 6, 8, 9), (5, none, 28, 29))
  expect sent_by(outcome, 0).last() == (Status.rolled_back, 10)
  expect sent_by(outcome, 99)
    == [(:installed, 6), (:healthy, 28), (:healthy, 29), (:rolled_back, 30)]
  expect outcome.timeline[9..29].all(hour => hour.truth.still_exposed == 90)
  expect outcome.timeline[10..30].all(hour => hour.known.rolled_back == 10)
  expect outcome.timeline[30..].all(hour => hour.known == all_rolled_back)
  expect outcome.timeline.all(hour => hour.known.lapsed == 0)
}

test "a laptop that's cut off keeps what it had of the package, and needs a technician" {
  var scenario = early_and_late(1000)
  scenario.policy.team.halt_faults = 1
  scenario.update.fault.silence_chance = 0.5
  outcome = rollout.run(scenario)
  expect 0 < outcome.laptops[..10].count(laptop => laptop.is_cut_off) < 10
  expect 0 < outcome.laptops[10..].count(laptop => laptop.is_cut_off) < 90
  for id, laptop in outcome.laptops {
    if not laptop.is_cut_off {
      expect laptop.rolled_back_at == 18 and laptop.rollback_mb == 1000
    } else if id < 10 {
      expect hours_of(laptop) == (1, 6, none, none) and laptop.rollback_mb == 0
    } else {
      expect hours_of(laptop) == (5, 10, 8, none) and laptop.rollback_mb == 200
    }

    expect laptop.known == if laptop.is_cut_off { :healthy } else { :rolled_back }
  }

  end = outcome.timeline[47]
  left = 100 - end.truth.rolled_back
  expect (end.truth.still_failed, end.truth.cut_off, end.known.healthy) == (left, left, left)
}
