// Checks whole runs from the outside, with nothing but the scenario and the outcome.

import random
import ./invented
import /model/outcome { History, Known, Outcome, Snapshot }
import /model/reports { Status }
import /model/scenario { Fault, HourRange, Scenario }
import /rollout

// What a person would conclude of one laptop from the reports on their desk.
data Entry {
  group: Int,
  ring: Int,
  has_spoken: Bool,
  is_healthy: Bool,
  is_faulty: Bool,
  is_lapsed: Bool,
  has_rolled_back: Bool,
}

fn entries_at(outcome: Outcome, hour: Int, limit: Int) -> List<Entry> {
  var said = List.filled(outcome.laptops.size, List<Status>())
  var counts = List.filled(outcome.laptops.size, false)
  for report in outcome.reports {
    if report.arrives_at <= hour { said[report.laptop].push(report.status) }
    last_hour = if limit == 0 { Int.max_value() } else { report.sent_at + limit }
    if report.status == :healthy and report.arrives_at <= hour <= last_hour {
      counts[report.laptop] = true
    }
  }

  // A rollback makes all that the laptop said before it old news.
  for id, edit statuses in said {
    if statuses.has(:rolled_back) {
      statuses = [:rolled_back]
      counts[id] = false
    }
  }

  List.filled_by(said.size, id => Entry {
    group: outcome.laptops[id].group,
    ring: outcome.laptops[id].ring,
    has_spoken: not said[id].is_empty(),
    is_healthy: counts[id] and not said[id].has(:faulty),
    is_faulty: said[id].has(:faulty),
    is_lapsed: said[id].has(:healthy) and not counts[id] and not said[id].has(:faulty),
    has_rolled_back: said[id].has(:rolled_back),
  })
}

test "every decision can be made again from the reports that had arrived" (seed: Int) {
  var scenario = invented.each_scenario_for(seed)
  if each(false, true) { scenario = invented.with_spares(scenario) }
  outcome = rollout.run(scenario)
  rules = scenario.policy.team

  var ring = 0, opened_at: List<Int> = [0], halted_at: Int? = none
  for hour, snapshot in outcome.timeline {
    entries = entries_at(outcome, hour, rules.healthy_for_hours)
    var panels: List<List<Entry>> = [entries]
    if rules.judges_each_group {
      panels.append(entries.group_by(entry => entry.group).values())
    }

    if halted_at is none
        and panels.any(panel => is_bad(panel, rules.halt_faults, rules.halt_percent)) {
      halted_at = hour
    }

    if halted_at is none
        and rules.pilots.get(ring) is some(newest)
        and hour >= opened_at[ring] + newest.min_hours {
      var all_are_good = true
      for tried, pilot in rules.pilots[..=ring] {
        is_patient = pilot.patience_hours == 0 or hour < opened_at[tried] + pilot.patience_hours
        for panel in panels {
          own = panel.filter(entry => entry.ring == tried)
          if not is_good(own, pilot.healthy_percent, is_patient) { all_are_good = false }
        }
      }

      if all_are_good {
        ring += 1
        opened_at.push(hour)
      }
    }

    expect snapshot.ring == ring and snapshot.is_halted == (halted_at is not none)
    expect snapshot.known == Known {
      offered: entries.count(entry => entry.ring <= ring),
      silent: entries.count(entry => entry.ring <= ring and not entry.has_spoken),
      installed: entries.count(entry => entry.has_spoken),
      healthy: entries.count(entry => entry.is_healthy),
      faulty: entries.count(entry => entry.is_faulty),
      lapsed: entries.count(entry => entry.is_lapsed),
      rolled_back: entries.count(entry => entry.has_rolled_back),
    }
  }

  expect outcome.halted_at == halted_at
}

fn is_bad(entries: [Entry], least: Int, percent: Int) -> Bool {
  faults = entries.count(entry => entry.is_faulty)
  faults >= least
    and faults * 100 / entries.count(entry => entry.is_faulty or entry.is_healthy) >= percent
}

fn is_good(entries: [Entry], percent: Int, is_patient: Bool) -> Bool {
  healthy = entries.count(entry => entry.is_healthy)
  is_mostly_silent = entries.count(entry => not entry.has_spoken) > entries.size / 2
  judged = entries.count(entry => is_patient or is_mostly_silent or entry.has_spoken)
  entries.is_empty() or (healthy > 0 and healthy * 100 / judged >= percent)
}

fn end_of(outcome: Outcome) -> Snapshot { outcome.timeline[outcome.timeline.size - 1] }

fn is_by(event: Int?, hour: Int) -> Bool { event is some(at) and at <= hour }

test "the timeline's truth is the sum of the laptops' histories" (seed: Int) {
  outcome = rollout.run(invented.each_scenario_for(seed))
  laptops = outcome.laptops
  for hour, snapshot in outcome.timeline {
    truth = snapshot.truth
    expect truth.installed == laptops.count(laptop => is_by(laptop.installed_at, hour))
    expect truth.exposed
      == laptops.count(laptop => is_by(laptop.installed_at, hour) and laptop.is_at_risk)
    expect truth.failed == laptops.count(laptop => is_by(laptop.failed_at, hour))
    expect truth.heard_halt == laptops.count(laptop => is_by(laptop.halt_heard_at, hour))
    still = laptops.filter(laptop => not is_by(laptop.rolled_back_at, hour))
    expect truth.rolled_back == laptops.size - still.size
    expect truth.still_exposed
      == still.count(laptop => is_by(laptop.installed_at, hour) and laptop.is_at_risk)
    expect truth.still_failed == still.count(laptop => is_by(laptop.failed_at, hour))
    expect truth.cut_off
      == still.count(laptop => is_by(laptop.failed_at, hour) and laptop.is_cut_off)
    expect snapshot.known.rolled_back <= truth.rolled_back
    expect truth.downloading + truth.awaiting_restart
      == laptops.count(laptop => is_under_way(laptop, hour))
    expect snapshot.known.faulty <= truth.failed <= truth.exposed
    expect snapshot.known.installed <= truth.installed <= snapshot.known.offered
  }

  end = end_of(outcome)
  expect end.server_mb + end.neighbor_mb
    == laptops.sum(laptop => laptop.downloaded_mb + laptop.rollback_mb)
}

fn is_under_way(laptop: History, hour: Int) -> Bool {
  is_by(laptop.offer_heard_at, hour)
    and not is_by(laptop.installed_at, hour)
    and not is_by(laptop.halt_heard_at, hour)
}

test "an offer was open when it was heard, and a report was true when it was sent" (seed: Int) {
  scenario = invented.each_scenario_for(seed)
  outcome = rollout.run(scenario)
  for laptop in outcome.laptops {
    heard = laptop.offer_heard_at else {
      expect laptop.downloaded_mb == 0
      continue
    }

    expect if heard == 0 {
      laptop.ring == 0
    } else {
      outcome.timeline[heard - 1].ring >= laptop.ring
    }

    expect not is_by(outcome.halted_at, heard - 1)
  }

  for report in outcome.reports {
    laptop = outcome.laptops[report.laptop]
    expect scenario.report_delay.min
      <= report.arrives_at - report.sent_at
      <= scenario.report_delay.max
    has_rolled_back = is_by(laptop.rolled_back_at, report.sent_at - 1)
    expect (report.status == :rolled_back) == has_rolled_back
    expect (report.status == :faulty)
      == (is_by(laptop.failed_at, report.sent_at - 1) and not has_rolled_back)
    soak_hours = if report.status == :healthy { scenario.policy.devices.soak_hours } else { 0 }
    expect is_by(laptop.installed_at, report.sent_at - 1 - soak_hours)
  }
}

test "a fault that hasn't struck changes nothing that the team sees" (seed: Int) {
  var scenario = invented.each_scenario_for(seed)
  scenario.update.fault.delay = HourRange { min: 1000, max: 1000 }
  hidden = rollout.run(scenario)
  scenario.update.fault = Fault {}
  sound = rollout.run(scenario)
  expect hidden.reports == sound.reports and hidden.halted_at is none
  expect hidden.timeline.map(hour => hour.ring) == sound.timeline.map(hour => hour.ring)
}

test "every policy meets the same laptops" (seed: Int, other: Int) {
  scenario = invented.each_scenario_for(seed)
  var rng = random.new(other)
  first = rollout.run(scenario)
  second = rollout.run(Scenario { ..scenario, policy: invented.policy(edit rng) })
  expect first.laptops.map(laptop => laptop.is_at_risk)
    == second.laptops.map(laptop => laptop.is_at_risk)
  expect first.timeline.map(hour => hour.truth.awake)
    == second.timeline.map(hour => hour.truth.awake)
}

test "rolling back changes nothing through the hour of the halt" (seed: Int) {
  has_limit = each(false, true)
  left = rollout.run(invented.scenario_for(seed, has_limit))
  taken_back = rollout.run(invented.scenario_for(seed, has_limit, rolls_back: true))
  last = left.halted_at else (left.timeline.size - 1)
  expect taken_back.halted_at == left.halted_at
  expect taken_back.timeline[..=last] == left.timeline[..=last]
  expect left.laptops.all(laptop => laptop.rolled_back_at is none and laptop.rollback_mb == 0)
}

fn with_patience(take scenario: Scenario, hours: Int) -> Scenario {
  for edit pilot in scenario.policy.team.pilots { pilot.patience_hours = hours }
  scenario
}

test "a patience that outlasts the run gives the same outcome as none" (seed: Int) {
  scenario = invented.with_spares(invented.scenario_for(seed, has_limit: each(false, true)))
  expect rollout.run(with_patience(scenario, scenario.hours))
    == rollout.run(with_patience(scenario, 0))
}

test "the invented scenarios reach the cases that matter" {
  outcomes = List.filled_by(100, seed => rollout.run(invented.scenario_for(seed, has_limit: false)))
  expect outcomes.count(outcome => outcome.halted_at is not none) >= 15
  expect outcomes.count(outcome => end_of(outcome).ring >= 2) >= 15
  expect outcomes.count(outcome => end_of(outcome).neighbor_mb > 0) >= 15
  expect outcomes.count(outcome => installs_after_halt(outcome)) >= 5
  expect outcomes.count(outcome => has_overtaken_report(outcome)) >= 15
}

test "with a limit, the invented scenarios lapse, recover, and change the team's decisions" {
  limited = List.filled_by(100, seed => rollout.run(invented.scenario_for(seed, has_limit: true)))
  trusting = List.filled_by(100, seed => rollout.run(invented.scenario_for(seed, has_limit: false)))
  expect limited.count(outcome => outcome.laptops.any(laptop => laptop.known == :lapsed)) >= 15
  expect limited.count(outcome => has_recovery(outcome)) >= 15
  expect limited.count(outcome => end_of(outcome).ring >= 2) >= 13
  expect limited.count(outcome => halts_without_news(outcome)) >= 1
  expect List
      .filled_by(100, at => end_of(limited[at]).ring - end_of(trusting[at]).ring)
      .count(lead => lead < 0)
    >= 5
}

test "the invented rollbacks repair, save, get postponed, get cut off and overtake" {
  outcomes =
    List.filled_by(100, seed => rollout.run(invented.scenario_for(seed, false, rolls_back: true)))
  laptops = outcomes.flat_map(outcome => outcome.laptops)
  back = laptops.filter(laptop => laptop.rolled_back_at is not none)
  expect back.count(laptop => laptop.failed_at is not none) >= 15
  expect back.count(laptop => laptop.is_at_risk and laptop.failed_at is none) >= 5
  expect back.count(laptop => laptop.rollback_postponements > 0) >= 15
  expect laptops.count(laptop => laptop.is_cut_off and laptop.rollback_mb > 0) >= 1
  expect outcomes.count(outcome => has_overtaking_rollback(outcome)) >= 3
}

test "with spares, patience frees some invented pilots, and silence holds others" {
  scenarios = List.filled_by(100, seed => invented.with_spares(invented.scenario_for(seed, false)))
  freed = scenarios.filter(scenario => last_ring(scenario) > last_ring(with_patience(scenario, 0)))
  expect freed.size >= 15
  expect freed.count(scenario => scenario.policy.team.judges_each_group) >= 5
  expect freed.count(scenario => last_ring(scenario) >= 2) >= 5
  expect scenarios.count(scenario => ends_at_silent_pilot(scenario)) >= 3
}

fn last_ring(scenario: Scenario) -> Int { end_of(rollout.run(scenario)).ring }

fn ends_at_silent_pilot(scenario: Scenario) -> Bool {
  outcome = rollout.run(scenario)
  end = end_of(outcome)
  scenario.policy.team.pilots.get(end.ring) is some(pilot)
    and pilot.patience_hours > 0
    and not end.is_halted
    and outcome.laptops.all(laptop => laptop.ring != end.ring or laptop.known == :silent)
}

fn has_overtaking_rollback(outcome: Outcome) -> Bool {
  outcome.reports
    .group_by(report => report.laptop)
    .any((_, reports) => reports[..reports.size - 1].any(report => report.status == :rolled_back))
}

fn has_recovery(outcome: Outcome) -> Bool {
  not outcome.timeline.map(hour => hour.known.lapsed + hour.known.faulty).is_sorted()
}

fn halts_without_news(outcome: Outcome) -> Bool {
  halted = outcome.halted_at else return false
  not outcome.reports.any(report => report.status == :faulty and report.arrives_at == halted)
}

fn installs_after_halt(outcome: Outcome) -> Bool {
  halted = outcome.halted_at else return false
  outcome.laptops.any(laptop => laptop.installed_at is some(at) and at > halted)
}

fn has_overtaken_report(outcome: Outcome) -> Bool {
  outcome.reports
    .group_by(report => report.laptop)
    .any((_, reports) => not reports.map(report => report.sent_at).is_sorted())
}
