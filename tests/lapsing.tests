// With a limit, a healthy report counts for only that many hours.

import ./fleets { Schedule, at_home, fault_in, passed_at, sent_by }
import /model/outcome { Known, Outcome }
import /model/reports { Status }
import /model/scenario { HourRange, Ring, Scenario }
import /rollout

// A thousand laptops get a sound update, after a pilot of 50 that asks for 100%.
fn sound_thousand(schedule: Schedule, min_hours: Int, limit: Int = 24) -> Scenario {
  pilot = Ring { laptops: 50, min_hours, healthy_percent: 100 }
  var scenario = Scenario { ..at_home([[(1000, schedule)]], [pilot]), hours: 400 }
  scenario.policy.team.healthy_for_hours = limit
  scenario
}

// The same, where they're all busy, and are cut off by the fault after their soak.
fn cut_off_thousand(min_hours: Int = 336, limit: Int = 24) -> Scenario {
  var scenario = sound_thousand(:busy, min_hours, limit)
  scenario.update.fault = fault_in(group: 0, hours: 5, silence_chance: 1.0)
  scenario
}

fn expect_pilot_sent(outcome: Outcome, expected: List<(Status, Int)>) {
  for id, laptop in outcome.laptops {
    if laptop.ring == 0 { expect sent_by(outcome, id) == expected }
  }
}

fn expect_known(outcome: Outcome, first_hour: Int, last_hour: Int, known: Known) {
  for hour in first_hour..=last_hour { expect outcome.timeline[hour].known == known }
}

const healthy_pilot = Known { offered: 50, installed: 50, healthy: 50 }
const lapsed_pilot = Known { offered: 50, installed: 50, lapsed: 50 }

test "a pilot that's cut off after its soak lapses, and holds the rollout" {
  outcome = rollout.run(cut_off_thousand())
  expect_pilot_sent(outcome, [(:installed, 2), (:healthy, 4), (:healthy, 5), (:healthy, 6)])
  expect_known(outcome, 2, 3, Known { offered: 50, installed: 50 })
  expect_known(outcome, 4, 30, healthy_pilot)
  expect_known(outcome, 31, 399, lapsed_pilot)
  expect passed_at(cut_off_thousand()) is none and outcome.halted_at is none
  expect outcome.timeline[399].truth.failed == 50
  for laptop in outcome.laptops {
    expect laptop.known == if laptop.ring == 0 { :lapsed } else { :silent }
  }
}

test "with no limit, that pilot is passed and the whole fleet fails" {
  outcome = rollout.run(cut_off_thousand(limit: 0))
  expect_pilot_sent(outcome, [(:installed, 2), (:healthy, 4)])
  expect passed_at(cut_off_thousand(limit: 0)) == 336 and outcome.timeline[399].truth.failed == 1000
  expect outcome.timeline[399].known == Known { offered: 1000, installed: 1000, healthy: 1000 }
}

test "the largest limit passes that pilot too" {
  expect passed_at(cut_off_thousand(limit: 1_000_000_000)) == 336
}

test "a ring can open in the last hour that a report counts, and then stays open" {
  scenario = cut_off_thousand(min_hours: 30)
  outcome = rollout.run(scenario)
  expect passed_at(scenario) == 30 and outcome.timeline[30..].all(hour => hour.ring == 1)
  expect outcome.timeline[31].known.lapsed == 50
  expect passed_at(cut_off_thousand(min_hours: 31)) is none
}

test "a history has the status of the run's last hour" {
  (hours, status) = each((31, Status.healthy), (32, Status.lapsed))
  outcome = rollout.run(Scenario { ..cut_off_thousand(), hours })
  expect outcome.laptops.count(laptop => laptop.known == status) == 50
}

fn with_delay(delay: Int) -> Scenario {
  report_delay = HourRange { min: delay, max: delay }
  Scenario { ..sound_thousand(:busy, min_hours: 0), report_delay }
}

test "a report that's too old when it arrives never counts" {
  expect passed_at(with_delay(24)) == 28
  outcome = rollout.run(with_delay(25))
  expect passed_at(with_delay(25)) is none
  expect outcome.timeline.all(hour => hour.known.healthy == 0)
  expect outcome.timeline[28].known.lapsed == 0
  expect_known(outcome, 29, 399, lapsed_pilot)
}

fn on_weekdays(limit: Int) -> Scenario {
  sound_thousand(:nine_to_five, min_hours: 144, limit: limit)
}

test "a limit that's shorter than a weekend holds a ring back until Monday" {
  outcome = rollout.run(on_weekdays(24))
  expect outcome.reports.last_where(report => report.sent_at < 168)?.sent_at == 112
  expect outcome.timeline[136].known == healthy_pilot
  expect_known(outcome, 137, 176, lapsed_pilot)
  expect outcome.timeline[177].known
    == Known { offered: 1000, silent: 950, installed: 50, healthy: 50 }
  expect passed_at(on_weekdays(24)) == 177
  expect passed_at(on_weekdays(72)) == 144
}

// Ten laptops report their fault, and ninety sound ones are awake only on Mondays.
fn run_with_monday_crowd(limit: Int) -> Outcome {
  var scenario = Scenario { ..at_home([[(10, :busy)], [(90, :all_monday)]]), hours: 400 }
  scenario.update.fault = fault_in(group: 0, hours: 5)
  scenario.policy.team.halt_percent = 20
  scenario.policy.team.healthy_for_hours = limit
  rollout.run(scenario)
}

test "old good news stops diluting the faults, and the counts stay current after the halt" {
  outcome = run_with_monday_crowd(24)
  diluted = Known { offered: 100, installed: 100, healthy: 90, faulty: 10 }
  expect_known(outcome, 7, 47, diluted)
  expect_known(outcome, 48, 167, Known { ..diluted, healthy: 0, lapsed: 90 })
  expect outcome.halted_at == 48 and not outcome.reports.any(report => report.arrives_at == 48)
  expect outcome.timeline[168].known == diluted and outcome.timeline[168].is_halted
  expect run_with_monday_crowd(0).halted_at is none
}
