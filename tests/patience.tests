// A pilot that's out of patience stops waiting for its silent laptops, if they're at most half.

import ./fleets { Group, at_home, fault_in, one_pilot, passed_at, passes, sent_by, with_odd_one }
import /model/outcome { Known }
import /model/scenario { HourRange, Ring, Scenario }
import /rollout

fn two_spares(patience_hours: Int, healthy_percent: Int = 90) -> Scenario {
  one_pilot([[(8, :busy), (2, :spare)]], patience_hours, healthy_percent)
}

test "two spares hold a pilot until its patience runs out, and stay offered and silent" {
  expect passed_at(two_spares(0)) is none
  expect passed_at(two_spares(1_000_000_000)) is none
  expect passed_at(two_spares(24)) == 24
  expect rollout.run(two_spares(24)).timeline[47].known
    == Known { offered: 10, silent: 2, installed: 8, healthy: 8 }
}

test "a pilot that's out of patience still needs its healthy reports and its least time" {
  expect passed_at(two_spares(3)) == 4
  var scenario = two_spares(24)
  scenario.policy.team.pilots[0].min_hours = 30
  expect passed_at(scenario) == 30
}

test "a pilot may pass before its patience runs out" { expect passed_at(two_spares(24, 80)) == 4 }

test "a halt wins in the hour in which patience runs out" {
  var scenario = one_pilot([[(8, :busy), (9, :spare)], [(3, :busy)]], 7, 70)
  scenario.update.fault = fault_in(group: 1, hours: 5)
  expect rollout.run(scenario).halted_at == 7 and passed_at(scenario) is none
  scenario.policy.team.halt_faults = 4
  expect passed_at(scenario) == 7
}

// Which laptops are left out.

test "a laptop that's still soaking stays in" {
  (healthy_percent, hour) = each((90, 25), (88, 12))
  scenario = one_pilot([[(8, :busy), (1, :spare), (1, :until_three)]], 12, healthy_percent)
  expect sent_by(rollout.run(scenario), 9) == [(:installed, 2), (:healthy, 25)]
  expect passed_at(scenario) == hour
}

test "a laptop keeps its offer, and counts again from the hour in which its first report arrives" {
  (patience_hours, delay, hour) = each((22, 0, 22), (23, 0, 25), (23, 1, 23))
  var scenario = one_pilot([[(8, :busy), (1, :spare), (1, :monday_night)]], patience_hours)
  scenario.report_delay = HourRange { min: delay, max: delay }
  expect sent_by(rollout.run(scenario), 9) == [(:installed, 23), (:healthy, 25)]
  expect passed_at(scenario) == hour
}

test "a laptop that was left out can hold back a pilot that was waiting for its least time" {
  var scenario = one_pilot([[(8, :busy), (1, :spare), (1, :monday_night)]], 12)
  scenario.policy.team.pilots[0].min_hours = 23
  expect passed_at(scenario) == 25
}

test "a lapsed laptop stays in" {
  (patience_hours, hour) = each<(Int, Int?)>((11, 11), (12, none))
  var scenario = one_pilot([[(8, :busy), (1, :spare), (1, :monday_morning)]], patience_hours, 95)
  scenario.policy.team.healthy_for_hours = 6
  expect passed_at(scenario) == hour
}

test "a faulty laptop stays in" {
  var scenario = one_pilot([[(8, :busy), (1, :spare)], [(1, :busy)]], 24, 95)
  scenario.update.fault = fault_in(group: 1, hours: 5)
  outcome = rollout.run(scenario)
  expect sent_by(outcome, 9).last() == (:faulty, 7)
  expect passed_at(scenario) is none and outcome.halted_at is none
}

test "each hardware group that's judged leaves out its own silent laptops" {
  (patience_hours, judges_each_group, hour) =
    each<(Int, Bool, Int?)>((12, false, 12), (12, true, 25), (0, true, none))
  var scenario =
    one_pilot([[(17, :busy)], [(1, :busy), (1, :spare), (1, :until_three)]], patience_hours, 94)
  scenario.policy.team.judges_each_group = judges_each_group
  expect passed_at(scenario) == hour
}

// Several pilots.

test "each pilot's patience is its own, and runs from the hour in which it opened" {
  pilots = [24, 10].map(patience_hours => Ring {
    laptops: 10,
    min_hours: 0,
    healthy_percent: 90,
    patience_hours,
  })

  var scenario = at_home([[(20, :busy)], [(20, :spare)]], pilots)
  scenario.policy.picking = :evenly_by_hardware
  expect passes(scenario) == [24, 34]
}

const patient_pair = Ring { laptops: 2, min_hours: 0, healthy_percent: 100, patience_hours: 19 }

test "an earlier pilot keeps its own patience, from the hour in which it opened" {
  expect passes(with_odd_one(:spare, patient_pair)) == [19, 24]
}

test "a laptop that an earlier pilot left out counts again once it's heard from" {
  scenario = with_odd_one(:monday_night, patient_pair)
  expect sent_by(rollout.run(scenario), 99) == [(:installed, 23), (:healthy, 25)]
  expect passes(scenario) == [19, 25]
}

// Silence alone passes nothing.

test "a pilot in which all are silent waits for a healthy report, whatever its patience" {
  expect passed_at(one_pilot([[(10, :spare)]], 1, 1)) is none
  expect passed_at(one_pilot([[(9, :spare), (1, :monday_night)]], 1, 10)) == 25
  expect passed_at(one_pilot([[(9, :spare), (1, :monday_night)]], 1)) is none
}

// The fault cuts the second group off at hour 2, and its first report was due at 4.
fn with_group_cut_off(patience_hours: Int, sound_laptops: Int) -> Scenario {
  var scenario = one_pilot([[(sound_laptops, :busy)], [(9, :busy)]], patience_hours)
  scenario.update.fault = fault_in(group: 1, hours: 1, silence_chance: 1.0)
  scenario.policy.devices.check_in_hours = 4
  scenario
}

test "a judged group in which all are silent holds its pilot, but one with no laptops doesn't" {
  var cut_off = with_group_cut_off(12, sound_laptops: each(1, 9))
  var empty = one_pilot([[(8, :busy), (2, :spare)], []], 12)
  cut_off.policy.team.judges_each_group = true
  empty.policy.team.judges_each_group = true
  expect rollout.run(cut_off).timeline[47].known.silent == 9
  expect passed_at(cut_off) is none and passed_at(empty) == 12
}

test "a judged group that has only spares holds its pilot" {
  var scenario = one_pilot([[(19, :busy)], [(1, :spare)]], 24)
  scenario.policy.team.judges_each_group = true
  expect passed_at(scenario) is none
}

// The limit of half.

test "half of a pilot may be left out, but if more are silent then none is" {
  (spares, healthy_percent, hour) =
    each<(Int, Int, Int?)>((5, 90, 24), (6, 90, none), (6, 46, none), (6, 45, 4))
  expect passed_at(one_pilot([[(5, :busy), (spares, :spare)]], 24, healthy_percent)) == hour
}

test "a first report can bring the silent within half" {
  (healthy_percent, hour) = each((80, 23), (90, 25))
  scenario = one_pilot([[(5, :busy), (5, :spare), (1, :monday_night)]], 12, healthy_percent)
  expect sent_by(rollout.run(scenario), 10) == [(:installed, 23), (:healthy, 25)]
  expect passed_at(scenario) == hour
}

test "each hardware group that's judged has the same limit" {
  (spares, judges_each_group, hour) =
    each<(Int, Bool, Int?)>((2, false, 4), (2, true, none), (1, true, 24))
  var scenario = one_pilot([[(17, :busy)], [(1, :busy), (spares, :spare)]], 24)
  scenario.policy.team.judges_each_group = judges_each_group
  expect passed_at(scenario) == hour
}

test "a group leaves out its own silent laptops even if its pilot has too many to" {
  // Seven of the thirteen are silent. The second group has its 35% only without its spare.
  groups: List<Group> = [[(4, :busy), (6, :spare)], [(1, :busy), (1, :spare), (1, :until_three)]]
  var scenario = one_pilot(groups, 12, 35)
  scenario.policy.team.judges_each_group = true
  expect passed_at(scenario) == 12
}

test "a pilot doesn't pass on the few laptops that the update hasn't silenced" {
  pilot = Ring { laptops: 20, min_hours: 0, healthy_percent: 100, patience_hours: 24 }
  var scenario = at_home([[(1000, :busy)]], [pilot])
  scenario.update.fault = fault_in(group: 0, hours: 1, chance: 0.9, silence_chance: 1.0)
  scenario.policy.devices.check_in_hours = 6
  scenario.policy.team.judges_each_group = true
  scenario.policy.team.healthy_for_hours = 12
  end = rollout.run(scenario).timeline[71]
  expect passed_at(scenario) is none and end.truth.failed == 16
  expect end.known == Known { offered: 20, silent: 16, installed: 4, healthy: 4 }
}

// This shows a weakness of the setting, which README.md warns of.
test "laptops that are cut off before their first report are taken for spares, up to half" {
  expect passed_at(with_group_cut_off(0, sound_laptops: 9)) is none
  expect passed_at(with_group_cut_off(12, sound_laptops: each(1, 8))) is none
  end = rollout.run(with_group_cut_off(12, sound_laptops: 9)).timeline[12]
  expect end.ring == 1 and end.truth.cut_off == 9
  expect end.known == Known { offered: 18, silent: 9, installed: 9, healthy: 9 }
}
