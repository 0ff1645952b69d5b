// A policy that rolls back takes the update off each laptop that hears the halt.

import ./fleets { Schedule, at_home, fault_in, in_one_office, passed_at, pilot_of_twenty, sent_by }
import /model/outcome { History, Known, Outcome }
import /model/reports { Status }
import /model/scenario { HourRange, Scenario }
import /rollout

// Some busy laptops come first, and the others keep another schedule. There's no pilot, and all
// fail after five hours of use.
fn busy_and_others(
  package_mb: Int = 100,
  busy: Int = 10,
  others: (Int, Schedule) = (90, :from_four),
) -> Scenario {
  var scenario = Scenario { ..at_home([[(busy, :busy), others]]), hours: 48 }
  scenario.update.fault = fault_in(group: 0, hours: 5)
  scenario.update.rollback_mb = package_mb
  scenario.policy.rolls_back = true
  scenario
}

// The hours at which a laptop installed, failed, heard the halt and rolled back.
type Hours = (Int?, Int?, Int?, Int?)

fn hours_of(laptop: History) -> Hours {
  (laptop.installed_at, laptop.failed_at, laptop.halt_heard_at, laptop.rolled_back_at)
}

fn expect_hours(outcome: Outcome, busy: Hours, others: Hours) {
  expect outcome.laptops.map(hours_of) == List.filled(10, busy) + List.filled(90, others)
}

const all_rolled_back = Known { offered: 100, installed: 100, rolled_back: 100 }

test "a rollback repairs the laptops that installed first, and saves the others" {
  outcome = rollout.run(busy_and_others())
  expect outcome.halted_at == 7
  expect_hours(outcome, (1, 6, 8, 9), (5, none, 8, 9))
  for hour in outcome.timeline[9..] {
    truth = hour.truth
    expect (truth.installed, truth.exposed, truth.failed, truth.rolled_back) == (100, 100, 10, 100)
    expect truth.still_exposed == 0 and truth.still_failed == 0
  }

  expect outcome.timeline[9].known
    == Known { offered: 100, installed: 100, healthy: 90, faulty: 10 }
  expect outcome.timeline[10..].all(hour => hour.known == all_rolled_back)
  expect outcome.timeline[47].server_mb == 20_000
}

test "without a rollback, the others fail too" {
  var scenario = busy_and_others()
  scenario.policy.rolls_back = false
  outcome = rollout.run(scenario)
  expect_hours(outcome, (1, 6, 8, none), (5, 10, 8, none))
  expect outcome.timeline[47].truth.still_failed == 100 and outcome.timeline[47].server_mb == 10_000
}

test "the package's size decides whether the restart comes before the fault" {
  expect_hours(rollout.run(busy_and_others(0)), (1, 6, 8, 8), (5, none, 8, 8))
  expect_hours(rollout.run(busy_and_others(200)), (1, 6, 8, 10), (5, none, 8, 10))
  outcome = rollout.run(busy_and_others(201))
  expect_hours(outcome, (1, 6, 8, 11), (5, 10, 8, 11))
  expect sent_by(outcome, 99) == [(:installed, 6), (:healthy, 8), (:faulty, 11), (:rolled_back, 12)]
  expect outcome.timeline[47].truth.failed == 100 and outcome.timeline[47].truth.still_failed == 0
}

test "a rollback may be postponed even if the update may not" {
  var scenario = busy_and_others()
  for edit habit in scenario.fleet.habits { habit.postpone_chance = 1.0 }
  scenario.policy.devices.max_postponements = 0
  scenario.policy.devices.max_rollback_postponements = 2
  outcome = rollout.run(scenario)
  expect_hours(outcome, (1, 6, 8, 15), (5, 10, 8, 15))
  expect outcome.laptops.all(
    laptop => laptop.postponements == 0 and laptop.rollback_postponements == 2
  )

  // A shorter run shows when each was asked.
  for (hours, postponements) in [(9, 0), (10, 1), (12, 1), (13, 2)] {
    laptops = rollout.run(Scenario { ..scenario, hours }).laptops
    expect laptops.all(laptop => laptop.rollback_postponements == postponements)
  }
}

test "laptops that are asleep stay exposed, and those that have rolled back never lapse" {
  var scenario = busy_and_others(others: (90, :four_to_eight))
  scenario.policy.team.healthy_for_hours = 6
  outcome = rollout.run(scenario)
  expect_hours(outcome, (1, 6, 8, 9), (5, none, 28, 29))
  expect sent_by(outcome, 0).last() == (Status.rolled_back, 10)
  expect sent_by(outcome, 99)
    == [(:installed, 6), (:healthy, 28), (:healthy, 29), (:rolled_back, 30)]
  expect outcome.timeline[9..29].all(hour => hour.truth.still_exposed == 90)
  expect outcome.timeline[10..30].all(hour => hour.known.rolled_back == 10)
  expect outcome.timeline[30..].all(hour => hour.known == all_rolled_back)
  expect outcome.timeline.all(hour => hour.known.lapsed == 0)
}

test "a laptop that's cut off keeps what it had of the package, and needs a technician" {
  var scenario = busy_and_others(1000)
  scenario.policy.team.halt_faults = 1
  scenario.update.fault.silence_chance = 0.5
  outcome = rollout.run(scenario)
  expect 0 < outcome.laptops[..10].count(laptop => laptop.is_cut_off) < 10
  expect 0 < outcome.laptops[10..].count(laptop => laptop.is_cut_off) < 90
  for id, laptop in outcome.laptops {
    if not laptop.is_cut_off {
      expect laptop.rolled_back_at == 18 and laptop.rollback_mb == 1000
    } else if id < 10 {
      expect hours_of(laptop) == (1, 6, none, none) and laptop.rollback_mb == 0
    } else {
      expect hours_of(laptop) == (5, 10, 8, none) and laptop.rollback_mb == 200
    }

    expect laptop.known == if laptop.is_cut_off { :healthy } else { :rolled_back }
  }

  end = outcome.timeline[47]
  left = 100 - end.truth.rolled_back
  expect (end.truth.still_failed, end.truth.cut_off, end.known.healthy) == (left, left, left)
}

// The next two show weaknesses of a policy, which README.md warns of.
test "lapses alone bring no halt, and so roll nothing back" {
  var scenario = at_home([[(1000, :busy)]], [pilot_of_twenty])
  scenario.update.fault = fault_in(group: 0, hours: 20, silence_chance: 1.0)
  scenario.update.rollback_mb = 0
  scenario.policy.team.healthy_for_hours = 6
  scenario.policy.rolls_back = true
  outcome = rollout.run(scenario)
  expect passed_at(scenario) == 4 and outcome.halted_at is none
  end = outcome.timeline[71]
  expect (end.truth.failed, end.truth.cut_off, end.truth.rolled_back) == (1000, 1000, 0)
  expect end.known == Known { offered: 1000, installed: 1000, lapsed: 1000 }
}

test "a rollback hides the failures that hadn't been reported" {
  var scenario = at_home([[(1000, :busy)]], [pilot_of_twenty])
  scenario.update.fault = fault_in(group: 0, hours: 12)
  scenario.update.rollback_mb = 300
  scenario.policy.devices.check_in_hours = 6
  scenario.policy.rolls_back = true
  outcome = rollout.run(scenario)
  expect passed_at(scenario) == 6 and outcome.halted_at == 18
  expect outcome.reports.count(report => report.status == :faulty) == 20
  end = outcome.timeline[71]
  expect (end.truth.failed, end.truth.rolled_back) == (1000, 1000)
  expect end.known == Known { offered: 1000, installed: 1000, rolled_back: 1000 }
}

fn totals(outcome: Outcome) -> (Int, Int) {
  (outcome.timeline[47].server_mb, outcome.timeline[47].neighbor_mb)
}

test "with sharing, an office fetches the package once" {
  outcome = rollout.run(in_one_office(busy_and_others(), shares_downloads: true))
  expect_hours(outcome, (1, 6, 8, 9), (5, none, 8, 9))
  expect totals(outcome) == (200, 19_800)
}

test "a laptop goes on sharing the package after it has rolled back" {
  scenario = busy_and_others(others: (90, :four_to_eight))
  outcome = rollout.run(in_one_office(scenario, shares_downloads: true))
  expect_hours(outcome, (1, 6, 8, 9), (5, none, 28, 29))
  expect totals(outcome) == (200, 19_800)
}

test "a laptop stops fetching in its office in the hour in which it's cut off" {
  var scenario = in_one_office(busy_and_others(1000), shares_downloads: true)
  scenario.policy.team.halt_faults = 1
  scenario.update.fault.silence_chance = 0.5
  cut_off = rollout.run(scenario).laptops[10..].filter(laptop => laptop.is_cut_off)
  expect not cut_off.is_empty() and cut_off.all(laptop => laptop.rollback_mb == 200)
}

// One busy laptop, and five that are awake from 11:00 and so begin the update as the team halts.
fn crowded_uplink(shares_downloads: Bool = false) -> Scenario {
  var scenario =
    in_one_office(busy_and_others(150, busy: 1, others: (5, :from_eleven)), shares_downloads)
  scenario.policy.devices.check_in_hours = 4
  scenario.policy.team.halt_faults = 1
  scenario.report_delay = HourRange { min: 3, max: 3 }
  scenario
}

test "the package gets the uplink first, and the update gets what's left" {
  scenario = crowded_uplink()
  outcome = rollout.run(scenario)
  expect outcome.halted_at == 11 and hours_of(outcome.laptops[0]) == (1, 6, 12, 14)
  expect outcome.timeline.find_where(hour => hour.known.rolled_back == 1) == 19
  expect outcome.laptops[1..].all(laptop => hours_of(laptop) == (none, none, 15, none))
  for (hour, package_mb, update_mb) in [
    (11, 0, 20),
    (12, 100, 20),
    (13, 150, 30),
    (14, 150, 50),
    (47, 150, 50),
  ] {
    laptops = rollout.run(Scenario { ..scenario, hours: hour + 1 }).laptops
    expect laptops[0].rollback_mb == package_mb
    expect laptops[1..].all(laptop => laptop.downloaded_mb == update_mb and laptop.rollback_mb == 0)
  }
}

test "without a rollback, the update has the whole uplink" {
  var scenario = crowded_uplink()
  scenario.policy.rolls_back = false
  expect rollout.run(scenario).laptops[1..].all(laptop => laptop.downloaded_mb == 80)
}

test "holding one download is no help with the other" {
  var scenario = Scenario { ..crowded_uplink(shares_downloads: true), hours: 14 }
  scenario.fleet.offices[0].neighbor_mb_per_hour = 10
  scenario.update.rollback_mb = 200
  laptops = rollout.run(scenario).laptops

  // At hour 11, each of the five copied 10 MB from the busy one and fetched 20. Since then, the
  // busy one has taken the whole uplink, and shared nothing that they want.
  expect laptops[0].rollback_mb == 200
  expect laptops[1..].all(laptop => laptop.downloaded_mb == 30 and laptop.rollback_mb == 0)
}
