// Whole runs in which many of a pilot's laptops are silent when its patience runs out.

import ./fleets { Group, at_home, fault_in, one_pilot, passed_at }
import /model/outcome { Known }
import /model/scenario { Ring }
import /rollout

test "a pilot doesn't pass on the few laptops that the update hasn't silenced" {
  pilot = Ring { laptops: 20, min_hours: 0, healthy_percent: 100, patience_hours: 24 }
  var scenario = at_home([[(1000, :busy)]], [pilot])
  scenario.update.fault = fault_in(group: 0, hours: 1, chance: 0.9, silence_chance: 1.0)
  scenario.policy.devices.check_in_hours = 6
  scenario.policy.team.judges_each_group = true
  scenario.policy.team.healthy_for_hours = 12
  end = rollout.run(scenario).timeline[71]
  expect passed_at(scenario) is none and end.truth.failed == 16
  expect end.known == Known { offered: 20, silent: 16, installed: 4, healthy: 4 }
}

test "half of a pilot may be left out, but if more are silent then none is" {
  (spares, healthy_percent, hour) =
    each<(Int, Int, Int?)>((5, 90, 24), (6, 90, none), (6, 46, none), (6, 45, 4))
  expect passed_at(one_pilot([[(5, :busy), (spares, :spare)]], 24, healthy_percent)) == hour
}

test "each hardware group that's judged has the same limit" {
  (spares, judges_each_group, hour) =
    each<(Int, Bool, Int?)>((2, false, 4), (2, true, none), (1, true, 24))
  var scenario = one_pilot([[(17, :busy)], [(1, :busy), (spares, :spare)]], 24)
  scenario.policy.team.judges_each_group = judges_each_group
  expect passed_at(scenario) == hour
}

test "a group leaves out its own silent laptops even if its pilot has too many to" {
  // Seven of the thirteen are silent. The second group has its 35% only without its spare.
  groups: List<Group> = [[(4, :busy), (6, :spare)], [(1, :busy), (1, :spare), (1, :until_three)]]
  var scenario = one_pilot(groups, 12, 35)
  scenario.policy.team.judges_each_group = true
  expect passed_at(scenario) == 12
}
