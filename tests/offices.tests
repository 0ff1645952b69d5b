// How an office's bandwidth is divided over a whole run. rolling_back.tests has the hours in which
// the update and the package compete for it.

import ./fleets { at_home, fault_in, in_one_office }
import /model/scenario { Scenario }
import /rollout

// Each hardware group has this many laptops, which are always in one office, and there's no pilot.
fn busy_office(groups: [Int]) -> Scenario {
  in_one_office(at_home(groups.map(laptops => [(laptops, :busy)])))
}

fn held_after(hour: Int, scenario: Scenario) -> List<Int> {
  rollout.run(Scenario { ..scenario, hours: hour + 1 }).laptops.map(laptop => laptop.downloaded_mb)
}

test "three laptops take turns at the odd megabyte" {
  expect held_after(0, busy_office([3])) == [34, 33, 33]
  expect held_after(1, busy_office([3])) == [67, 67, 66]
  expect held_after(2, busy_office([3])) == [100, 100, 100]
}

test "with sharing, the odd megabytes are of what the leader leaves" {
  var scenario = in_one_office(at_home([[(4, :busy)]]), shares_downloads: true)
  scenario.fleet.offices[0].uplink_mb_per_hour = 105
  scenario.fleet.offices[0].neighbor_mb_per_hour = 10
  expect held_after(0, scenario) == [100, 12, 12, 11]
  expect held_after(1, scenario) == [100, 57, 57, 56]
  expect held_after(2, scenario) == [100, 100, 100, 100]
  totals = rollout.run(scenario).timeline[2]
  expect (totals.server_mb, totals.neighbor_mb) == (310, 90)
}

test "laptops that outnumber the uplink's megabytes all get their share" {
  expect held_after(99, busy_office([100, 100])) == List.filled(200, 50)
}

test "the order of the hardware groups moves the halt by just an hour" {
  (group, halted_at) = each((0, 205), (1, 206))
  var scenario = Scenario { ..busy_office([100, 100]), hours: 336 }
  scenario.update.fault = fault_in(group, hours: 5)
  outcome = rollout.run(scenario)
  expect outcome.halted_at == halted_at and outcome.timeline[335].truth.installed == 200
}

test "three laptops take turns at the package's odd megabyte too" {
  // They install at hour 3, fail at 8, and hear the halt at 10.
  var scenario = busy_office([3])
  scenario.update.fault = fault_in(group: 0, hours: 5)
  scenario.update.rollback_mb = 100
  scenario.policy.rolls_back = true
  held = [11, 12].map(
    hours => rollout.run(Scenario { ..scenario, hours }).laptops.map(laptop => laptop.rollback_mb)
  )
  expect held == [[34, 33, 33], [67, 67, 66]]
}
