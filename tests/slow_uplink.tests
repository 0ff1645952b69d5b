// Whole runs in which an office's uplink can't be split evenly in one hour.

import ./at_home { one_pilot, second_group_fails }
import /model/scenario { Scenario }
import /rollout

// Each hardware group has this many laptops, which are always in one office, and there's no pilot.
fn in_one_office(groups: [Int]) -> Scenario {
  var scenario = one_pilot(groups.map(laptops => [(laptops, "busy")]), 0)
  for edit habit in scenario.fleet.habits { habit.home_chance = 0.0 }
  scenario.fleet.offices[0].uplink_mb_per_hour = 100
  scenario.policy.team.pilots = []
  scenario
}

fn held_after(hour: Int, scenario: Scenario) -> List<Int> {
  rollout.run(Scenario { ..scenario, hours: hour + 1 }).laptops.map(laptop => laptop.downloaded_mb)
}

test "three laptops take turns at the odd megabyte" {
  expect held_after(0, in_one_office([3])) == [34, 33, 33]
  expect held_after(1, in_one_office([3])) == [67, 67, 66]
  expect held_after(2, in_one_office([3])) == [100, 100, 100]
}

test "laptops that outnumber the uplink's megabytes all get their share" {
  expect held_after(99, in_one_office([100, 100])) == List.filled(200, 50)
}

test "the order of the hardware groups moves the halt by just an hour" {
  (faulty, halted_at) = each(("group 0", 205), ("group 1", 206))
  var scenario = Scenario { ..in_one_office([100, 100]), hours: 336 }
  scenario.update.fault = second_group_fails(5)
  scenario.update.fault.risks[0].hardware = faulty
  outcome = rollout.run(scenario)
  expect outcome.halted_at == halted_at and outcome.timeline[335].truth.installed == 200
}

test "three laptops take turns at the package's odd megabyte too" {
  // They install at hour 3, fail at 8, and hear the halt at 10.
  var scenario = in_one_office([0, 3])
  scenario.update.fault = second_group_fails(5)
  scenario.update.rollback_mb = 100
  scenario.policy.rolls_back = true
  held = [11, 12].map(
    hours => rollout.run(Scenario { ..scenario, hours }).laptops.map(laptop => laptop.rollback_mb)
  )
  expect held == [[34, 33, 33], [67, 67, 66]]
}
