import ./model/outcome { Known, Truth }
import ./model/samples
import ./model/scenario { Absence, Cohort, HardwareGroup, HourRange, Office, Picking, Ring }

fn install_hours(outcome: Outcome) -> List<Int> {
  outcome.laptops.filter_map(laptop => laptop.installed_at).sorted()
}

test "a sound update widens in the hour that the pilot's reports arrive" {
  // The pilot installs at 1, soaks until 5 and reports at 6, and that takes 5 hours to arrive.
  outcome = run(samples.ten_desks())
  expect outcome.timeline.size == 48 and outcome.halted_at is none
  expect outcome.timeline.find_where(hour => hour.ring == 1) == 11
  expect install_hours(outcome) == [1, 1, 13, 13, 13, 13, 13, 13, 13, 13]
  expect outcome.timeline[12].truth == Truth { awake: 10, awaiting_restart: 8, installed: 2 }
  expect outcome.timeline[13].known == Known { offered: 10, silent: 8, installed: 2, healthy: 2 }
  expect outcome.timeline[47].known == Known { offered: 10, installed: 10, healthy: 10 }
}

test "a fault that strikes during the soak stays in the pilot" {
  outcome = run(samples.ten_failing_desks(3))
  expect outcome.halted_at == 10 and install_hours(outcome) == [1, 1]
  expect outcome.timeline[9].truth
    == Truth { awake: 10, installed: 2, exposed: 2, failed: 2, still_exposed: 2, still_failed: 2 }
  expect outcome.timeline[9].known == Known { offered: 2, installed: 2 }
  expect outcome.laptops.all(laptop => laptop.halt_heard_at == 11)
}

test "a fault that strikes after the soak has spread by the time that the team hears" {
  outcome = run(samples.ten_failing_desks(8))
  expect outcome.halted_at == 15
  expect outcome.timeline[15].truth == Truth {
    awake: 10,
    installed: 10,
    exposed: 10,
    failed: 2,
    still_exposed: 10,
    still_failed: 2,
  }

  expect outcome.timeline[15].known == Known { offered: 10, silent: 8, installed: 2, faulty: 2 }
}

test "a fault that silences the pilot holds the rollout, with no halt" {
  outcome = run(samples.ten_failing_desks(3, silence_chance: 1.0))
  expect outcome.halted_at is none and outcome.timeline[47].ring == 0
  expect outcome.timeline[47].truth.failed == 2
  expect outcome.timeline[47].known == Known { offered: 2, installed: 2 }
}

// The next three show weaknesses of a policy, which the library is meant to show.
test "a pilot that's cut off after its soak is passed on its old reports, two weeks later" {
  var scenario = Scenario { ..samples.ten_failing_desks(6, silence_chance: 1.0), hours: 400 }
  scenario.policy.team.pilots[0].min_hours = 336
  outcome = run(scenario)
  expect outcome.timeline[7].truth.failed == 2
  expect outcome.timeline.find_where(hour => hour.ring == 1) == 336
  expect outcome.halted_at is none and outcome.timeline[399].truth.failed == 10
  expect outcome.timeline[399].known == Known { offered: 10, installed: 10, healthy: 10 }
}

test "a group that no pilot included gets the update untried, even when each group is judged" {
  var scenario = samples.ten_failing_desks(1)
  cohort = Cohort { laptops: 990, habit: "desk", office: "Oslo" }
  scenario.fleet.hardware.push(HardwareGroup { name: "common", cohorts: [cohort] })
  scenario.fleet.offices[0].uplink_mb_per_hour = 100_000
  scenario.policy.team.judges_each_group = true
  outcome = run(scenario)
  expect outcome.laptops[..10].all(laptop => laptop.ring == 1 and laptop.failed_at is not none)
}

test "with no pilot left to hold, a fault that silences every laptop never halts" {
  var scenario = samples.ten_failing_desks(3, silence_chance: 1.0)
  scenario.policy.team.pilots = []
  outcome = run(with_latecomer(scenario, "Oslo"))
  expect outcome.timeline[4].truth.failed == 10 and outcome.laptops[10].installed_at == 25
  expect outcome.halted_at is none
}

test "with sharing, an office fetches the update once" {
  (shares_downloads, server_mb, last_install) = each((true, 100, 15), (false, 1000, 36))
  var scenario = samples.ten_desks()
  scenario.fleet.offices[0].uplink_mb_per_hour = 40
  scenario.policy.shares_downloads = shares_downloads
  outcome = run(scenario)
  expect outcome.timeline[47].server_mb == server_mb
  expect outcome.timeline[47].neighbor_mb == 1000 - server_mb
  expect install_hours(outcome).last() == last_install
}

test "a bad scenario isn't run" {
  expect run(Scenario { ..samples.ten_desks(), hours: -1 }) fails Problem { field: "hours", .. }
}

// Offers the update to everyone at once, with sharing, and adds a laptop that first wakes on
// Tuesday.
fn with_latecomer(take scenario: Scenario, office: Str) -> Scenario {
  scenario.fleet.offices.push(Office {
    name: "Rome",
    uplink_mb_per_hour: 0,
    neighbor_mb_per_hour: 1000,
  })

  scenario.fleet.habits.push(scenario.fleet.habits[0])
  scenario.fleet.habits[1].name = "from Tuesday"
  scenario.fleet.habits[1].workdays[0] = false
  scenario.fleet.hardware[0].cohorts.push(Cohort { laptops: 1, habit: "from Tuesday", office })
  scenario.policy.team.pilots = []
  scenario.policy.shares_downloads = true
  scenario
}

test "a latecomer copies only from its own office, and not from laptops that are cut off" {
  (fails_silently, office, expected) =
    each((false, "Oslo", (100, 1000)), (false, "Rome", (100, 900)), (true, "Oslo", (200, 900)))
  scenario = if fails_silently {
    samples.ten_failing_desks(3, silence_chance: 1.0)
  } else {
    samples.ten_desks()
  }

  end = run(with_latecomer(scenario, office)).timeline[47]
  expect (end.server_mb, end.neighbor_mb) == expected
}

test "a laptop that slept through the rollout hears only the halt" {
  outcome = run(with_latecomer(samples.ten_failing_desks(3), "Oslo"))
  latecomer = outcome.laptops[10]
  expect outcome.halted_at == 10 and latecomer.halt_heard_at == 24
  expect latecomer.offer_heard_at is none and latecomer.downloaded_mb == 0
}

test "a report arrives however long it takes" {
  delay = each(0, 25, 1000)
  report_delay = HourRange { min: delay, max: delay }
  outcome = run(Scenario { ..samples.ten_failing_desks(3), hours: 1100, report_delay })
  expect outcome.halted_at == 5 + delay
  expect outcome.reports.map(report => report.arrives_at - delay) == [2, 2, 5, 5]
}

test "each laptop keeps its own office's hours and its own user's habit" {
  var scenario = with_latecomer(samples.ten_desks(), "Rome")
  scenario.fleet.offices[1].utc_offset = 5
  scenario.fleet.offices[1].uplink_mb_per_hour = 100
  scenario.fleet.habits[1].postpone_chance = 1.0
  laptops = run(scenario).laptops
  expect laptops[..10].all(laptop => laptop.offer_heard_at == 0 and laptop.postponements == 0)
  expect laptops[10].offer_heard_at == 19 and laptops[10].postponements == 2
}

test "any laptop may be picked for the pilot, depending on the seed" {
  var scenario = Scenario { ..samples.ten_desks(), hours: 0 }, picked = Set<Int>()
  scenario.policy.picking = each(Picking.all)
  for seed in 0..100 {
    for id, laptop in run(Scenario { ..scenario, seed }).laptops {
      if laptop.ring == 0 { picked.add(id) }
    }
  }

  expect picked.size == 10
}

test "picking evenly puts both of two groups in a second pilot of two" {
  var scenario = Scenario { ..samples.ten_desks(), hours: 0, seed: each(0..20) }
  scenario.fleet.hardware.push(HardwareGroup { ..scenario.fleet.hardware[0], name: "old" })
  scenario.policy.picking = :evenly_by_hardware
  scenario.policy.team.pilots =
    [3, 2].map(laptops => Ring { laptops, min_hours: 0, healthy_percent: 100 })
  second_pilot = run(scenario).laptops.filter(laptop => laptop.ring == 1)
  expect second_pilot.map(laptop => laptop.group) == [0, 1]
}

test "a run can have no hours, or no laptops" {
  var scenario = samples.ten_desks()
  expect run(Scenario { ..scenario, hours: 0 }).timeline.is_empty()
  scenario.fleet.hardware = []
  scenario.policy.team.pilots = []
  expect run(scenario).timeline[47].known == Known {}
}

test "the largest numbers that are accepted don't overflow" {
  most = 1_000_000_000
  var scenario = samples.ten_failing_desks(most)
  scenario.seed = each(Int.min_value(), Int.max_value())
  scenario.update.size_mb = most
  scenario.report_delay = HourRange { min: 0, max: most }
  scenario.fleet.offices[0].uplink_mb_per_hour = most
  scenario.fleet.habits[0].leave = Absence { daily_chance: 1e-300, mean_days: most }
  scenario.fleet.habits[0].postpone_chance = each(0.0, 1.0)
  scenario.policy.devices.max_postponements = most
  scenario.policy.devices.postpone_hours = most
  end = run(scenario).timeline[47]
  expect end.server_mb == 2 * most and end.ring == 0
}

test "the largest package, and the most postponements of it, don't overflow" {
  most = 1_000_000_000
  var scenario = samples.ten_failing_desks(3)
  scenario.update.size_mb = most
  scenario.update.rollback_mb = most
  scenario.fleet.offices[0].uplink_mb_per_hour = most
  scenario.fleet.habits[0].postpone_chance = 1.0
  scenario.policy.rolls_back = true
  scenario.policy.devices.max_postponements = 0
  scenario.policy.devices.max_rollback_postponements = most
  scenario.policy.devices.postpone_hours = most
  end = run(scenario).timeline[47]
  expect end.server_mb == 4 * most and end.truth.still_failed == 2
}
