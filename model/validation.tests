import ./samples
import ./scenario { Cohort, HardwareGroup, Risk }
import /rollout

// Returns the problem that an edit makes in a valid scenario.
fn problem(change: fn(edit Scenario)) -> Text {
  var scenario = samples.ten_failing_desks(3)
  change(edit scenario)
  validate(scenario) catch e { return "{e.field} {e.message}" }
  "valid"
}

test "a ring that silence could pass is refused" {
  expect problem((edit s) => s.policy.team.pilots[0].healthy_percent = 0)
    == "policy.team.pilots[0].healthy_percent is 0, but has to be from 1 to 100"
  expect problem((edit s) => s.policy.team.pilots[0].laptops = 0)
    == "policy.team.pilots[0].laptops is 0, but has to be from 1 to 1000000000"
}

test "the pilots may take the whole fleet, but no more" {
  expect problem((edit s) => s.policy.team.pilots[0].laptops = 10) == "valid"
  expect problem((edit s) => s.policy.team.pilots = List.filled(6, s.policy.team.pilots[0]))
    == "policy.team.pilots[5].laptops is 2, but the fleet has only 0 left for this ring"
}

test "a name has to stand for exactly one thing" {
  expect problem((edit s) => s.update.fault.risks[0].hardware = "Slim")
    == `update.fault.risks[0].hardware is "Slim", which the fleet doesn't have`
  expect problem((edit s) => s.fleet.hardware[0].cohorts[0].habit = "")
    == `fleet.hardware[0].cohorts[0].habit is "", which the fleet doesn't have`
  expect problem((edit s) => s.fleet.hardware[0].cohorts[0].office = "Rome")
    == `fleet.hardware[0].cohorts[0].office is "Rome", which the fleet doesn't have`
  expect problem((edit s) => s.fleet.offices.push(s.fleet.offices[0]))
    == `fleet.offices[1] repeats "Oslo"`
  expect problem((edit s) => s.update.fault.risks.push(s.update.fault.risks[0]))
    == `update.fault.risks[1] repeats "slim"`
}

test "a chance has to be a number from 0 to 1" {
  chance = each(-0.1, 1.5, 0.0 / 0.0, F64.infinity())
  expect problem((edit s) => s.fleet.habits[0].nap_chance = chance)
    == "fleet.habits[0].nap_chance is {chance}, but has to be from 0 to 1"
}

test "a range of hours can't be upside down" {
  expect problem((edit s) => s.report_delay.max = 4)
    == "report_delay.max is 4, but has to be from 5 to 1000000000"
}

test "a length may be 0 only if it's never used" {
  expect problem((edit s) => s.fleet.habits[0].trips = Absence { mean_days: 0 }) == "valid"
  expect problem((edit s) => s.fleet.habits[0].trips = Absence { daily_chance: 0.1, mean_days: 0 })
    .starts_with("fleet.habits[0].trips.mean_days is 0")
  expect problem((edit s) => s.update.fault.delay.min = 0)
    .starts_with("update.fault.delay.min is 0")
  expect problem((edit s) => s.policy.devices.postpone_hours = 0)
    .starts_with("policy.devices.postpone_hours is 0")
}

test "the rollback's numbers are checked whether or not the policy rolls back" {
  rolls_back = each(false, true)
  number = each(-1, 1_000_000_001)
  expect problem((edit s) => {
    s.policy.rolls_back = rolls_back
    s.update.rollback_mb = number
  }) == "update.rollback_mb is {number}, but has to be from 0 to 1000000000"

  expect problem((edit s) => {
    s.policy.rolls_back = rolls_back
    s.policy.devices.max_rollback_postponements = number
  }) == "policy.devices.max_rollback_postponements is {number}, but has to be from 0 to 1000000000"
}

test "a postponement needs a length if either restart may be postponed" {
  (for_update, for_rollback, is_valid) = each((0, 0, true), (1, 0, false), (0, 1, false))
  rolls_back = each(false, true)
  refusal = "policy.devices.postpone_hours is 0, but has to be from 1 to 1000000000"
  expect problem((edit s) => {
    s.policy.rolls_back = rolls_back
    s.policy.devices.max_postponements = for_update
    s.policy.devices.max_rollback_postponements = for_rollback
    s.policy.devices.postpone_hours = 0
  }) == if is_valid { "valid" } else { refusal }
}

// Has two of everything, so that a check of just the first would be noticed.
fn two_of_each() -> Scenario {
  var s = samples.ten_failing_desks(3)
  s.fleet.habits.push(Habit { ..s.fleet.habits[0], name: "roamer", home_chance: 0.5 })
  s.fleet.habits[1].trips = Absence { daily_chance: 0.5, mean_days: 1 }
  s.fleet.habits[1].leave = Absence { daily_chance: 0.1, mean_days: 1 }
  s.fleet.offices.push(Office { ..s.fleet.offices[0], name: "Rome" })
  cohort = Cohort { laptops: 10, habit: "roamer", office: "Rome" }
  s.fleet.hardware.push(HardwareGroup { name: "old", cohorts: [cohort, cohort] })
  s.update.fault.risks.push(Risk { hardware: "old", chance: 0.5 })
  s.policy.team.pilots.push(s.policy.team.pilots[0])
  s.policy.shares_downloads = true
  s.policy.rolls_back = true
  s
}

fn refused_field(change: fn(edit Scenario)) -> Text? {
  var scenario = two_of_each()
  change(edit scenario)
  validate(scenario) catch e { return e.field }
  none
}

// A field is refused just outside its range, and at each end of it the scenario can be run. The Go
// tests check that a refusal names the right field.
fn expect_range(least: Int, most: Int, set: fn(edit Scenario, Int)) {
  for number in [least - 1, most + 1] {
    expect refused_field((edit s) => set(edit s, number)) is not none
  }

  for number in [least, most] {
    var scenario = two_of_each()
    set(edit scenario, number)
    expect rollout.run(scenario) succeeds
  }
}

const billion = 1_000_000_000

test "each number of a habit or an office has its range" {
  expect_range(0, 23, (edit s, n) => s.fleet.habits[1].start_hour = n)
  expect_range(0, 24, (edit s, n) => s.fleet.habits[1].hours_per_day = n)
  expect_range(1, billion, (edit s, n) => s.fleet.habits[1].trips.mean_days = n)
  expect_range(1, billion, (edit s, n) => s.fleet.habits[1].leave.mean_days = n)
  expect_range(0, billion, (edit s, n) => s.fleet.habits[1].home_mb_per_hour = n)
  expect_range(0, billion, (edit s, n) => s.fleet.habits[1].trip_mb_per_hour = n)
  expect_range(-12, 14, (edit s, n) => s.fleet.offices[1].utc_offset = n)
  expect_range(0, billion, (edit s, n) => s.fleet.offices[1].uplink_mb_per_hour = n)
  expect_range(0, billion, (edit s, n) => s.fleet.offices[1].neighbor_mb_per_hour = n)
}

test "each number of an update or a policy has its range" {
  expect_range(1, billion, (edit s, n) => s.update.size_mb = n)
  expect_range(0, billion, (edit s, n) => s.update.rollback_mb = n)
  expect_range(3, billion, (edit s, n) => s.update.fault.delay.max = n)
  expect_range(5, billion, (edit s, n) => s.report_delay.max = n)
  expect_range(1, 28, (edit s, n) => s.policy.team.pilots[1].laptops = n)
  expect_range(0, billion, (edit s, n) => s.policy.team.pilots[1].min_hours = n)
  expect_range(1, 100, (edit s, n) => s.policy.team.pilots[1].healthy_percent = n)
  expect_range(0, billion, (edit s, n) => s.policy.team.pilots[1].patience_hours = n)
  expect_range(1, billion, (edit s, n) => s.policy.team.halt_faults = n)
  expect_range(0, 100, (edit s, n) => s.policy.team.halt_percent = n)
  expect_range(0, billion, (edit s, n) => s.policy.team.healthy_for_hours = n)
  expect_range(1, billion, (edit s, n) => s.policy.devices.check_in_hours = n)
  expect_range(0, billion, (edit s, n) => s.policy.devices.soak_hours = n)
  expect_range(0, billion, (edit s, n) => s.policy.devices.max_postponements = n)
  expect_range(0, billion, (edit s, n) => s.policy.devices.max_rollback_postponements = n)
  expect_range(1, billion, (edit s, n) => s.policy.devices.postpone_hours = n)
}

test "a patience that's out of range is refused, and its pilot is named" {
  hours = each(-1, billion + 1)
  expect refused_field((edit s) => s.policy.team.pilots[1].patience_hours = hours)
    == "policy.team.pilots[1].patience_hours"
}

test "the whole fleet may have a billion laptops, but no more" {
  expect refused_field((edit s) => s.fleet.hardware[1].cohorts[1].laptops = billion - 20) is none
  expect refused_field((edit s) => s.fleet.hardware[1].cohorts[1].laptops = billion - 19)
    == "fleet.hardware[1].cohorts[1].laptops"
}

test "names are checked in every list, and not just at its start" {
  expect refused_field((edit s) => s.fleet.hardware[1].name = "slim") == "fleet.hardware[1]"
  expect refused_field((edit s) => s.fleet.habits[1].name = "desk") == "fleet.habits[1]"
  expect refused_field((edit s) => s.update.fault.risks[1].hardware = "Old")
    == "update.fault.risks[1].hardware"
}
