// Rolls an update across invented laptops, and shows how far a hidden fault spreads before enough
// reports come back.

import ./model/outcome { Outcome }
import ./model/policy
import ./model/promises { brief_of, reported_rollbacks, ring_before }
import ./model/scenario { Scenario }
import ./model/validation { Problem }
import ./model/world { World }

// Says whether `run` would accept a scenario, without the time that running it takes.
export fn validate(scenario: Scenario) fails Problem { validation.validate(scenario) }

// Simulates a rollout. The same scenario always gives the same outcome. Its claims are the
// library's promises, first about the laptops, then about the reports, and then about the team's
// decisions.
export fn run(scenario: Scenario) -> Outcome fails Problem uses nothing {
  claim if validate(scenario) succeeds { succeeds } else { fails }
  claim if succeeds { result.timeline.size == scenario.hours }

  // The laptops.

  // Nothing is downloaded without an offer, and no offer gets ahead of the team's decisions.
  claim if succeeds {
    every laptop in result.laptops {
      if laptop.offer_heard_at is some(heard) {
        laptop.ring <= ring_before(result.timeline, heard)
      } else {
        laptop.downloaded_mb == 0 and laptop.installed_at is none
      }
    }
  }

  // No laptop installs an incomplete download, or gets more postponements than allowed.
  claim if succeeds {
    every laptop in result.laptops {
      (laptop.installed_at is none or laptop.downloaded_mb == scenario.update.size_mb)
        and laptop.postponements <= scenario.policy.devices.max_postponements
        and laptop.rollback_postponements <= scenario.policy.devices.max_rollback_postponements
    }
  }

  // A laptop hears a halt only after the team has called one, and then it doesn't install.
  claim if succeeds {
    every laptop in result.laptops {
      if laptop.halt_heard_at is some(heard) {
        result.halted_at is some(halted)
          and halted < heard
          and (laptop.installed_at is not some(at) or at < heard)
      }
    }
  }

  // A laptop rolls back only after it has itself heard the halt, and only with the whole package.
  // From then on it never fails, and never installs the update again.
  claim if succeeds {
    every laptop in result.laptops {
      if laptop.rolled_back_at is some(at) {
        scenario.policy.rolls_back
          and laptop.halt_heard_at is some(heard)
          and heard <= at
          and laptop.rollback_mb == scenario.update.rollback_mb
          and laptop.installed_at is some(installed)
          and installed < at
          and (laptop.failed_at is not some(failed) or failed < at)
          and not laptop.is_cut_off
      }
    }
  }

  // No laptop fetches the package unless it has to roll back.
  claim if succeeds {
    every laptop in result.laptops {
      laptop.rollback_mb == 0
        or (scenario.policy.rolls_back
          and laptop.installed_at is not none
          and laptop.halt_heard_at is not none)
    }
  }

  // The reports, and what the team makes of them.

  // All that the team knows of a laptop came in a report of its own, which has arrived.
  claim if succeeds {
    every id, laptop in result.laptops {
      laptop.known == :silent or any report in result.reports {
        report.laptop == id
          and report.status == policy.as_reported(laptop.known)
          and report.arrives_at < scenario.hours
      }
    }
  }

  // Each laptop ends with just the status that its reports give it in the last hour.
  claim if succeeds {
    every id, laptop in result.laptops {
      laptop.known == policy.status_at(result.reports, id, scenario.policy.team, scenario.hours - 1)
    }
  }

  // No report says that its laptop has lapsed.
  claim if succeeds {
    every report in result.reports { report.status != :lapsed }
  }

  // A laptop reports a rollback only once it has happened.
  claim if succeeds {
    every report in result.reports {
      if report.status == :rolled_back {
        result.laptops.get(report.laptop)?.rolled_back_at is some(at) and at < report.sent_at
      }
    }
  }

  // In no hour does the team count more laptops as rolled back than have told it so.
  claim if succeeds {
    every hour, snapshot in result.timeline {
      snapshot.known.rolled_back <= reported_rollbacks(result.reports, result.laptops.size, hour)
    }
  }

  // The decisions.

  // Each hour's ring, and the halt, are what the policy makes of the reports that had arrived by
  // then.
  claim if succeeds {
    brief = brief_of(scenario, result)
    promises.was_followed(result.timeline, brief, result.reports)
      and result.halted_at == policy.standing_after(scenario.hours, brief, result.reports).halted_at
  }

  // There's no halt before a fault report has arrived.
  claim if succeeds and result.halted_at is some(halted) {
    any report in result.reports { report.status == :faulty and report.arrives_at <= halted }
  }

  // Silence never counts as success: each ring that has been left had a healthy report from one of
  // its own laptops by then.
  claim if succeeds {
    every hour, snapshot in result.timeline {
      every ring in 0..snapshot.ring { promises.has_good_news_of(result, ring, hour) }
    }
  }

  // No ring opens in an hour in which any pilot before it falls short of its own share. A laptop is
  // left out of that share only if no report of its own has arrived, and only once that pilot's
  // patience has run out. Even then, no more than half of a pilot or of a judged group is left out,
  // so none passes on silence alone.
  claim if succeeds {
    promises.meets_shares_at_every_opening(
      result.timeline,
      brief_of(scenario, result),
      result.reports,
    )
  }

  // With a limit, no ring opens and no halt is held off on the word of a report that's older.
  claim if succeeds and scenario.policy.team.healthy_for_hours > 0 {
    promises.ignores_old_news(result.timeline, brief_of(scenario, result), result.reports)
  }

  validate(scenario)
  var world = World.new(scenario)
  for hour in 0..scenario.hours {
    invariant world.keeps_rules() and world.now == hour and identical(world.scenario, scenario)

    world.advance()
  }

  world.outcome()
}
