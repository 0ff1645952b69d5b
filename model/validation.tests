import ./samples

// Returns the problem that an edit makes in a valid scenario.
fn problem(change: fn(edit Scenario)) -> Text {
  var scenario = samples.ten_failing_desks(3)
  change(edit scenario)
  validate(scenario) catch e { return "{e.field} {e.message}" }
  "valid"
}

test "a ring that silence could pass is refused" {
  expect problem((edit s) => s.policy.team.pilots[0].healthy_percent = 0)
    == "policy.team.pilots[0].healthy_percent is 0, but has to be from 1 to 100"
  expect problem((edit s) => s.policy.team.pilots[0].laptops = 0)
    == "policy.team.pilots[0].laptops is 0, but has to be from 1 to 1000000000"
}

test "the pilots may take the whole fleet, but no more" {
  expect problem((edit s) => s.policy.team.pilots[0].laptops = 10) == "valid"
  expect problem((edit s) => s.policy.team.pilots = List.filled(6, s.policy.team.pilots[0]))
    == "policy.team.pilots[5].laptops is 2, but the fleet has only 0 left for this ring"
}

test "a name has to stand for exactly one thing" {
  expect problem((edit s) => s.update.fault.risks[0].hardware = "Slim")
    == `update.fault.risks[0].hardware is "Slim", which the fleet doesn't have`
  expect problem((edit s) => s.fleet.hardware[0].cohorts[0].habit = "")
    == `fleet.hardware[0].cohorts[0].habit is "", which the fleet doesn't have`
  expect problem((edit s) => s.fleet.hardware[0].cohorts[0].office = "Rome")
    == `fleet.hardware[0].cohorts[0].office is "Rome", which the fleet doesn't have`
  expect problem((edit s) => s.fleet.offices.push(s.fleet.offices[0]))
    == `fleet.offices[1] repeats "Oslo"`
  expect problem((edit s) => s.update.fault.risks.push(s.update.fault.risks[0]))
    == `update.fault.risks[1] repeats "slim"`
}

test "a chance has to be a number from 0 to 1" {
  chance = each(-0.1, 1.5, 0.0 / 0.0, F64.infinity())
  expect problem((edit s) => s.fleet.habits[0].nap_chance = chance)
    == "fleet.habits[0].nap_chance is {chance}, but has to be from 0 to 1"
}

test "a range of hours can't be upside down" {
  expect problem((edit s) => s.report_delay.max = 4)
    == "report_delay.max is 4, but has to be from 5 to 1000000000"
}

test "a length may be 0 only if it's never used" {
  expect problem((edit s) => s.fleet.habits[0].trips = Absence { mean_days: 0 }) == "valid"
  expect problem((edit s) => s.fleet.habits[0].trips = Absence { daily_chance: 0.1, mean_days: 0 })
    .starts_with("fleet.habits[0].trips.mean_days is 0")
  expect problem((edit s) => s.update.fault.delay.min = 0)
    .starts_with("update.fault.delay.min is 0")
  expect problem((edit s) => s.policy.devices.postpone_hours = 0)
    .starts_with("policy.devices.postpone_hours is 0")
}
