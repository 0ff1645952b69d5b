// A ring opens only in an hour in which every pilot before it meets its own share.

import ./fleets { at_home, fault_in, passes, pilot_of_twenty, sent_by, with_odd_one }
import /model/outcome { Known }
import /model/scenario { Ring, Scenario }
import /rollout

// A thousand laptops fail after 20 hours of use, and both pilots ask for 100%.
fn all_fail(silence_chance: F64, second_laptops: Int, second_min_hours: Int) -> Scenario {
  first = Ring { laptops: 20, min_hours: 12, healthy_percent: 100 }
  second = Ring { laptops: second_laptops, min_hours: second_min_hours, healthy_percent: 100 }
  var scenario = at_home([[(1000, :busy)]], [first, second])
  scenario.update.fault = fault_in(group: 0, hours: 20, silence_chance: silence_chance)
  scenario
}

test "a first pilot that has reported a fault keeps the last ring shut" {
  var scenario = all_fail(0.0, 100, 12)
  scenario.policy.team.halt_percent = 20
  outcome = rollout.run(scenario)
  expect passes(scenario) == [12, none]
  expect outcome.halted_at == 35 and outcome.timeline[71].truth.failed == 120
}

test "a first pilot that has lapsed keeps the last ring shut" {
  var scenario = all_fail(1.0, 50, 18)
  scenario.policy.team.healthy_for_hours = 6
  outcome = rollout.run(scenario)
  expect passes(scenario) == [12, none]
  expect outcome.halted_at is none and outcome.timeline[71].truth.failed == 70
  expect outcome.timeline[71].known == Known { offered: 70, installed: 70, lapsed: 70 }
}

test "a pilot that has slipped holds the rollout only until it meets its own share again" {
  (healthy_percent, second_min_hours, first_hour, second_hour) =
    each((100, 7, 25, 32), (100, 8, 25, 48), (100, 12, 25, 48), (50, 12, 4, 16))
  first = Ring { laptops: 2, min_hours: 0, healthy_percent }
  var scenario = with_odd_one(:until_three, first, second_min_hours)
  scenario.policy.team.healthy_for_hours = 6
  expect passes(scenario) == [some(first_hour), some(second_hour)]
  expect rollout.run(scenario).timeline.map(hour => hour.ring).is_sorted()
}

test "an earlier pilot is still judged in each hardware group" {
  (judges_each_group, second_hour) = each<(Bool, Int?)>((false, 9), (true, none))
  var scenario = with_odd_one(:busy, Ring { laptops: 10, min_hours: 0, healthy_percent: 90 })
  scenario.update.fault = fault_in(group: 1, hours: 5)
  scenario.policy.team.judges_each_group = judges_each_group
  outcome = rollout.run(scenario)
  expect sent_by(outcome, 99).last() == (:faulty, 7) and outcome.halted_at is none
  expect passes(scenario) == [4, second_hour]
}

test "the first of three pilots still has to meet its share when the third does" {
  pilots = [2, 10, 10].map(laptops => Ring { laptops, min_hours: 0, healthy_percent: 100 })
  var scenario = at_home([[(99, :busy)], [(1, :busy)]], pilots)
  scenario.policy.picking = :evenly_by_hardware
  expect passes(scenario) == [4, 9, 14]

  scenario.update.fault = fault_in(group: 1, hours: 10)
  outcome = rollout.run(scenario)
  expect sent_by(outcome, 99).last() == (:faulty, 12)
  expect passes(scenario) == [4, 9, none]
  expect outcome.halted_at is none and outcome.timeline[71].truth.installed == 22
}

test "with no soak, a laptop's first report is a healthy one, and counts toward the share" {
  var scenario = at_home([[(100, :busy)]], [pilot_of_twenty])
  scenario.policy.devices.soak_hours = 0
  outcome = rollout.run(scenario)
  expect passes(scenario) == [2]
  expect outcome.reports.size == 100 and outcome.reports.all(report => report.status == :healthy)
  expect outcome.timeline[71].known == Known { offered: 100, installed: 100, healthy: 100 }
}
