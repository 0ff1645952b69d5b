// The laptops, their offices, the post and the team, moved forward together an hour at a time.

import random
import ./enrollment
import ./health { Fate }
import ./laptop { Laptop, Settings }
import ./member { Seat }
import ./network { Peer }
import ./outcome { Outcome, Snapshot }
import ./policy { Brief, Standing }
import ./promises { reported_rollbacks, ring_before, seats_of }
import ./reports { Post, Report, Status }
import ./routine { Routine }
import ./scenario { Fault, Fleet, HourRange, Scenario }
import ./team { Team }
import ./updater { Updater }
import ./validation

// A laptop's hardware group, habit and office, as positions in the fleet's lists.
data Placement { group: Size, habit: Size, office: Size }

pub type World {
  pub readonly scenario: Scenario,
  // These three, and the team's members, are indexed by laptop.
  placements: List<Placement>,
  pub readonly laptops: List<Laptop>,
  report_delays: List<random.Rng>,
  pub readonly team: Team,
  post: Post = Post.new(),
  neighbor_mb: Int = 0,
  // The hour that comes next.
  pub readonly now: Int = 0,
  pub readonly timeline: List<Snapshot> = [],
}
  claim every method {
    identical(@scenario, old @scenario) and @placements == old @placements
  }

// Each laptop has a generator for each purpose, so that no policy can shift another's draws.
type Purpose = rings | routine | fate | answers | report_delays

fn generator(seed: Int, purpose: Purpose, laptop: Int = 0) -> random.Rng {
  random.stream(seed, laptop * Purpose.all.size + Int(purpose))
}

// The scenario has to have been validated.
pub fn World.new(take scenario: Scenario) -> World {
  proved require scenario.report_delay.min >= 0 and validation.needs_evidence(scenario.policy.team)
  claim result.keeps_rules() and result.now == 0 and identical(result.scenario, scenario)

  // No policy goes into a laptop's place, its fault or its routine.
  claim result.placements == place_laptops(scenario.fleet)
    and result.laptops.size == result.placements.size
  claim every id, laptop in result.laptops {
    placement = result.placements[id]
    chances = health.fault_chances(scenario.update.fault, scenario.fleet.hardware)
    laptop.health.fate == fate_of(scenario.seed, scenario.update.fault, chances, id, placement)
      and identical(laptop.routine, routine_of(scenario.seed, scenario.fleet, id, placement))
  }

  placements = place_laptops(scenario.fleet)
  chances = health.fault_chances(scenario.update.fault, scenario.fleet.hardware)
  laptops = List.filled_by(placements.size, id => new_laptop(scenario, chances, id, placements[id]))
  report_delays =
    List.filled_by(placements.size, id => generator(scenario.seed, :report_delays, id))
  team = new_team(scenario, placements)
  World { scenario, placements, laptops, report_delays, team }
}

fn place_laptops(fleet: Fleet) -> List<Placement> {
  habits = positions(fleet.habits.map(habit => habit.name))
  offices = positions(fleet.offices.map(office => office.name))
  var placements = List<Placement>()
  for group, hardware in fleet.hardware {
    for cohort in hardware.cohorts {
      habit = habits.get(cohort.habit) else panic("names are validated")
      office = offices.get(cohort.office) else panic("names are validated")
      placements.grow_by(cohort.laptops, Placement { group, habit, office })
    }
  }

  placements
}

fn positions(names: [Text]) -> Map<Text, Size> {
  var found = Map<Text, Size>()
  for at, name in names { found[name] = at }
  found
}

fn new_laptop(scenario: Scenario, chances: [F64], id: Int, placement: Placement) -> Laptop {
  fate = fate_of(scenario.seed, scenario.update.fault, chances, id, placement)
  routine = routine_of(scenario.seed, scenario.fleet, id, placement)
  updater = Updater.new(scenario.update.size_mb, scenario.policy.devices.max_postponements)
  Laptop.new(updater, fate, routine, generator(scenario.seed, :answers, id))
}

// `chances` has each hardware group's chance of the fault.
fn fate_of(seed: Int, fault: Fault, chances: [F64], id: Int, placement: Placement) -> Fate {
  var rng = generator(seed, :fate, id)
  health.draw_fate(fault, chances[placement.group], edit rng)
}

fn routine_of(seed: Int, fleet: Fleet, id: Int, placement: Placement) -> Routine {
  utc_offset = fleet.offices[placement.office].utc_offset
  Routine.new(fleet.habits[placement.habit], utc_offset, generator(seed, :routine, id))
}

fn new_team(scenario: Scenario, placements: [Placement]) -> Team {
  groups = placements.map(placement => placement.group)
  var rng = generator(scenario.seed, :rings)
  rings =
    enrollment.assign_rings(groups, scenario.policy.team.pilots, scenario.policy.picking, edit rng)
  seats = List.filled_by(groups.size, id => Seat { group: groups[id], ring: rings[id] })
  Team.new(seats, scenario.fleet.hardware.size)
}

// The team decides last, so the earliest that a laptop can hear a decision is the next hour.
pub fn World.advance(edit self) {
  proved require @keeps_rules()
  claim @keeps_rules() and @now == old @now + 1
  claim @has_kept_its_days(old self)
  claim every id, laptop in @laptops {
    obeys_halt((old @laptops)[id], laptop, old @team.halted_at, old @now)
  }

  @run_laptops()
  @run_offices()
  @run_team()

  // These two steps show that no snapshot counts more rollbacks than had been reported. The one for
  // this hour counts from the team's list, which has just those whose reports have arrived.
  prove @team.members.count(member => member.status == :rolled_back)
    == reported_rollbacks(@team.inbox, @laptops.size, @now)

  // The earlier snapshots still don't, since the inbox has only grown.
  prove every hour in 0..@now {
    reported_rollbacks(old @team.inbox, @laptops.size, hour)
      <= reported_rollbacks(@team.inbox, @laptops.size, hour)
  }

  @timeline.push(outcome.snapshot(@laptops, @team, @neighbor_mb))
  @now += 1
}

fn World.run_laptops(edit self) {
  proved require @keeps_rules()
  claim @laptops_keep_rules(@now + 1) and @accounts_for_reports(@now)
  claim @offers_were_open(@now + 1)
  claim @has_kept_its_days(old self)
  claim every id, laptop in @laptops {
    obeys_halt((old @laptops)[id], laptop, @team.halted_at, @now)
  }

  settings = Settings.new(@scenario)
  for id in 0..@laptops.size {
    habit = @scenario.fleet.habits[@placements[id].habit]
    order = @team.order_for(id)
    status = @laptops[id].live(@now, order, habit, settings) else continue
    delay = @report_delays[id].between(@scenario.report_delay.min, @scenario.report_delay.max)
    @post.send(Report { laptop: id, status, sent_at: @now, arrives_at: @now + delay })
  }
}

fn World.run_offices(edit self) {
  proved require @laptops_keep_rules(@now + 1) and @accounts_for_reports(@now)
  proved require @offers_were_open(@now + 1)
  claim @laptops_keep_rules(@now + 1) and @accounts_for_reports(@now)
  claim @offers_were_open(@now + 1)

  // An office doesn't change a laptop's days or its health.
  claim @laptops.size == old @laptops.size and every id, laptop in @laptops {
    was = (old @laptops)[id]
    identical(laptop.routine, was.routine)
      and laptop.presence == was.presence
      and laptop.health == was.health
  }

  // It only serves those who are there and haven't been cut off, and gives the update only to those
  // who haven't heard a halt.
  claim every id, laptop in @laptops {
    was = (old @laptops)[id]
    laptop.updater.halt_heard_at == was.updater.halt_heard_at
      and (was.is_update_peer() or laptop.updater == was.updater)
      and (was.is_rollback_peer() or laptop.rollback == was.rollback)
  }

  spec before = @laptops
  offices = @scenario.fleet.offices.size
  var updating = List.filled(offices, List<Int>()), rolling_back = List.filled(offices, List<Int>())
  for id, laptop in @laptops {
    invariant every ids in updating {
      every peer in ids { 0 <= peer < before.size and before[peer].is_update_peer() }
    }

    invariant every ids in rolling_back {
      every peer in ids { 0 <= peer < before.size and before[peer].is_rollback_peer() }
    }

    if laptop.is_update_peer() {
      updating[@placements[id].office].push(id)
    } else if laptop.is_rollback_peer() {
      rolling_back[@placements[id].office].push(id)
    }
  }

  // The package gets the uplink first, and the update gets what's left.
  for office in 0..offices {
    used_mb = @serve(office, rolling_back[office], 0)
    _ = @serve(office, updating[office], used_mb)
  }
}

// Runs an office's hour for the peers of one download, and returns how much of the uplink it took.
fn World.serve(edit self, office: Int, ids: [Int], used_mb: Int) -> Int {
  if ids.is_empty() { return 0 }
  peers = ids.map(id => as_peer(@laptops[id]))
  shares = @scenario.policy.shares_downloads
  transfers = network.plan_hour(@scenario.fleet.offices[office], peers, shares, used_mb)
  for at, transfer in transfers {
    @laptops[ids[at]].download(transfer.server_mb + transfer.neighbor_mb)
    @neighbor_mb += transfer.neighbor_mb
  }

  transfers.sum(transfer => transfer.server_mb)
}

fn World.run_team(edit self) {
  proved require @accounts_for_reports(@now)
  proved require @now >= 0 and @team_follows_policy(@now)
  proved require @team.is_current(@scenario.policy.team, @now - 1)
  claim @accounts_for_reports(@now + 1)
  claim @team_follows_policy(@now + 1)
  claim @team.is_current(@scenario.policy.team, @now)
  claim @brief() == (old self).brief()
  claim every hour in 0..=@now {
    policy.standing_after(hour, @brief(), @team.inbox)
      == policy.standing_after(hour, (old self).brief(), old @team.inbox)
  }

  claim @team.inbox
    == old @team.inbox + (old @post.in_transit).filter(report => report.arrives_at <= @now)
  claim @team.halted_at == old @team.halted_at
    or (old @team.halted_at is none and @team.halted_at == @now)

  spec before = @team.inbox
  spec brief = @brief()
  arrived = @post.deliver(@now)
  for report in arrived { @team.receive(report, @now) }

  prove @brief() == brief
  prove @team.inbox == before + arrived
  prove every hour in 0..=@now {
    policy.standing_after(hour, brief, @team.inbox) == policy.standing_after(hour, brief, before)
  } by {
    policy.later_reports_are_ignored(hour, brief, before, arrived)
  }

  prove @team.inbox.filter(report => report.arrives_at <= @now) == @team.inbox
  @team.lapse_old_news(@scenario.policy.team, @now)
  prove policy.records(brief, @team.inbox, @now) == @team.members
  @team.decide(@scenario.policy.team, @now)
}

fn as_peer(laptop: Laptop) -> Peer {
  updater = if laptop.rollback is some(rollback) { rollback.value } else { laptop.updater }
  Peer { held_mb: updater.downloaded_mb, wanted_mb: updater.wanted_mb() }
}

pub fn World.outcome(self) -> Outcome {
  proved require @keeps_rules()

  // Each report that a laptop sent comes back, unless it could still be on its way.
  claim every id, laptop in @laptops {
    every sent in laptop.sent {
      sent.1 + @scenario.report_delay.max >= @now or has_report(result.reports, id, sent)
    }
  }

  // No other report comes back.
  claim every report in result.reports { was_sent(report, @laptops, @scenario.report_delay) }

  claim seats_of(result.laptops) == @team.seats()
  claim every hour, snapshot in result.timeline {
    every ring in 0..snapshot.ring { promises.has_good_news_of(result, ring, hour) }
  } by {
    promises.decisions_have_evidence(hour + 1, @brief(), @team.inbox)
  }

  claim if result.halted_at is some(halted) {
    any report in result.reports { report.status == :faulty and report.arrives_at <= halted }
  } by {
    promises.decisions_have_evidence(@now, @brief(), @team.inbox)
  }

  claim promises.meets_shares_at_every_opening(result.timeline, @brief(), result.reports) by {
    prove every hour in 0..@now {
      before = policy.standing_after(hour, @brief(), @team.inbox)
      after = policy.standing_after(hour + 1, @brief(), @team.inbox)
      after.ring() == before.ring()
        or promises.earlier_pilots_meet_shares(after.ring(), hour, @brief(), @team.inbox)
    } by {
      promises.widening_implies_shares(hour, @brief(), @team.inbox)
    }
  }

  claim if @scenario.policy.team.healthy_for_hours > 0 {
    promises.ignores_old_news(result.timeline, @brief(), result.reports)
  } by {
    prove every report in @team.inbox {
      report.status != :rolled_back
        or (@team.halted_at is some(halted) and halted < report.arrives_at)
    }

    prove every hour in 0..@now {
      before = policy.standing_after(hour, @brief(), @team.inbox)
      after = policy.standing_after(hour + 1, @brief(), @team.inbox)
      (after.ring() == before.ring()
          or promises.opens_on_recent_news(after.ring(), hour, @brief(), @team.inbox))
        and (after.halted_at is not none
          or promises.goes_on_with_recent_news(hour, @brief(), @team.inbox))
    } by {
      policy.halt_is_final(hour, @now, @brief(), @team.inbox)
      promises.old_news_decides_nothing(hour, @brief(), @team.inbox)
    }
  }

  laptops = List.filled_by(@laptops.size, id => outcome.history(@laptops[id], @team.members[id]))
  Outcome { timeline: @timeline, halted_at: @team.halted_at, laptops, reports: @team.inbox }
}

// What holds between one hour and the next.
pub spec fn World.keeps_rules(self) -> Bool {
  @timeline.size == @now
    and @laptops_keep_rules(@now)
    and (@team.halted_at is not some(halted) or halted < @now)
    and @scenario.report_delay.min >= 0
    and @accounts_for_reports(@now)
    and @team.group_count == @scenario.fleet.hardware.size
    and @brief().needs_evidence()
    and @offers_were_open(@now)
    and @team.ring() == ring_before(@timeline, @now)
    and @team.is_current(@scenario.policy.team, @now - 1)
    and @team_follows_policy(@now)
    and promises.was_followed(@timeline, @brief(), @team.inbox)
    and @counted_only_reported_rollbacks()
}

spec fn World.counted_only_reported_rollbacks(self) -> Bool {
  every hour, snapshot in @timeline {
    snapshot.known.rolled_back <= reported_rollbacks(@team.inbox, @laptops.size, hour)
  }
}

// Each laptop has its fault still, and its routine has moved on by an hour that no policy goes
// into.
spec fn World.has_kept_its_days(self, before: World) -> Bool {
  @laptops.size == before.laptops.size and every id, laptop in @laptops {
    was = before.laptops[id]
    laptop.health.fate == was.health.fate
      and before.placements.get(id) is some(placement)
      and before.scenario.fleet.habits.get(placement.habit) is some(habit)
      and was.routine.after_hour(habit, before.now) is some((routine, presence))
      and identical(laptop.routine, routine)
      and laptop.presence == presence
  }
}

// Through one hour, a laptop doesn't miss a halt if it checks in, and does nothing in or after the
// hour in which it hears one.
spec fn obeys_halt(was: Laptop, laptop: Laptop, halted_at: Int?, now: Int) -> Bool {
  is_due = now >= was.next_check_in_at and not was.health.is_cut_off()
  (if halted_at is not none and is_due and laptop.presence.is_online {
    laptop.updater.halt_heard_at is not none
  })
    and if laptop.updater.halt_heard_at is not none {
      laptop.updater.downloaded_mb == was.updater.downloaded_mb
        and laptop.updater.installed_at == was.updater.installed_at
    }
    and if was.updater.halt_heard_at is not none { laptop.updater == was.updater }
}

// Each offer was heard before `end`, and in an hour that began with the laptop's ring open.
spec fn World.offers_were_open(self, end: Int) -> Bool {
  @team.members.size == @laptops.size and every id, laptop in @laptops {
    if laptop.updater.offer_heard_at is some(heard) {
      heard < end and @team.members[id].seat.ring <= ring_before(@timeline, heard)
    }
  }
}

spec fn World.brief(self) -> Brief {
  Brief { seats: @team.seats(), group_count: @team.group_count, rules: @scenario.policy.team }
}

spec fn World.team_follows_policy(self, hours: Int) -> Bool {
  policy.standing_after(hours, @brief(), @team.inbox)
    == Standing { opened_at: @team.opened_at, halted_at: @team.halted_at }
}

// The team has the reports that arrived before `end`, and the post has all the others that were
// sent.
spec fn World.accounts_for_reports(self, end: Int) -> Bool {
  delay = @scenario.report_delay
  (every report in @team.inbox {
    report.arrives_at < end and was_sent(report, @laptops, delay)
  })
    and (every report in @post.in_transit {
      report.arrives_at >= end and was_sent(report, @laptops, delay)
    })
    and every id, laptop in @laptops {
      every sent in laptop.sent {
        has_report(@team.inbox, id, sent) or has_report(@post.in_transit, id, sent)
      }
    }
}

spec fn has_report(reports: [Report], laptop: Int, sent: (Status, Int)) -> Bool {
  any report in reports {
    report.laptop == laptop and (report.status, report.sent_at) == sent
  }
}

spec fn was_sent(report: Report, laptops: [Laptop], delay: HourRange) -> Bool {
  0 <= report.laptop < laptops.size
    and laptops[report.laptop].sent.has((report.status, report.sent_at))
    and delay.min <= report.arrives_at - report.sent_at <= delay.max
}

spec fn World.laptops_keep_rules(self, end: Int) -> Bool {
  every laptop in @laptops {
    updater_keeps_rules(laptop.updater, @scenario, @team.halted_at, end)
      and rollback_keeps_rules(laptop, @scenario, end)
  }
}

// `end` is the first hour that the laptop hasn't lived through.
spec fn updater_keeps_rules(
  updater: Updater,
  scenario: Scenario,
  halted_at: Int?,
  end: Int,
) -> Bool {
  installed = updater.installed_at
  updater.size_mb == scenario.update.size_mb
    and updater.max_postponements == scenario.policy.devices.max_postponements
    and (installed is not some(at) or at < end)
    and if updater.halt_heard_at is some(heard) {
      halted_at is some(halted) and halted < heard and (installed is not some(at) or at < heard)
    }
}

spec fn rollback_keeps_rules(laptop: Laptop, scenario: Scenario, end: Int) -> Bool {
  heard = laptop.updater.halt_heard_at
  failed = laptop.health.failed_at
  rolled_back = laptop.rollback?.installed_at
  (heard is not some(at) or at < end)
    and (failed is not some(at) or at < end)
    and (if laptop.rollback is some(rollback) {
      scenario.policy.rolls_back
        and rollback.size_mb == scenario.update.rollback_mb
        and rollback.max_postponements == scenario.policy.devices.max_rollback_postponements
    })
    and (if rolled_back is some(at) {
      at < end
        and heard is some(heard_at)
        and heard_at <= at
        and (failed is not some(failed_at) or failed_at < at)
        and not laptop.health.is_cut_off()
    })
    and every sent in laptop.sent {
      sent.0 != :rolled_back or (rolled_back is some(at) and at < sent.1)
    }
}
