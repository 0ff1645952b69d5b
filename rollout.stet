// Rolls an update across invented laptops, and shows how far a hidden fault spreads before enough
// reports come back.

import ./model/outcome { Outcome }
import ./model/scenario { Scenario }
import ./model/validation { Problem }
import ./model/world { World }

// Says whether `run` would accept a scenario, without the time that running it takes.
export fn validate(scenario: Scenario) fails Problem { validation.validate(scenario) }

// Simulates a rollout. The same scenario always gives the same outcome.
export fn run(scenario: Scenario) -> Outcome fails Problem uses nothing {
  validate(scenario)
  var world = World.new(scenario)
  for _ in 0..scenario.hours { world.advance() }
  world.outcome()
}
