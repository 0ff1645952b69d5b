// Lives whole runs again with a plain model of the laptops, their offices and the post. It takes
// the team's decisions from the run, since tests/audit.tests checks those. It shares only the
// generators, the routine, the draw of a fate and the split of an office's hour with the real code.

import ./outcome { History, Truth }
import ./routine { Presence }
import ./scenario { Habit }
import /rollout
import /tests/invented

data PlainLaptop {
  history: History,
  habit: Habit,
  office: Text,
  fate: Fate,
  routine: Routine,
  answers: random.Rng,
  delays: random.Rng,
  presence: Presence = :asleep,
  hours_used: Int = 0,
  checked_in_at: Int? = none,
  postponed_at: Int? = none,
  rollback_postponed_at: Int? = none,
  sent: List<Report> = [],
}

// No policy goes into these.
fn plain_laptops(seed: Int, fleet: Fleet, fault: Fault) -> List<PlainLaptop> {
  habits = Map.of(fleet.habits, habit => (habit.name, habit))
  offsets = Map.of(fleet.offices, office => (office.name, office.utc_offset))
  var laptops = List<PlainLaptop>()
  for group, hardware in fleet.hardware {
    chance = fault.risks.first_where(risk => risk.hardware == hardware.name)?.chance else 0.0
    for cohort in hardware.cohorts {
      for _ in 0..cohort.laptops {
        id = laptops.size
        habit = habits[cohort.habit]
        var rng = generator(seed, :fate, id)
        fate = health.draw_fate(fault, chance, edit rng)
        laptops.push(PlainLaptop {
          history: untouched(group, fate != :sound),
          habit,
          office: cohort.office,
          fate,
          routine: Routine.new(habit, offsets[cohort.office], generator(seed, :routine, id)),
          answers: generator(seed, :answers, id),
          delays: generator(seed, :report_delays, id),
        })
      }
    }
  }

  laptops
}

fn untouched(group: Size, is_at_risk: Bool) -> History {
  History {
    group,
    ring: 0,
    is_at_risk,
    offer_heard_at: none,
    halt_heard_at: none,
    downloaded_mb: 0,
    postponements: 0,
    installed_at: none,
    failed_at: none,
    known: :silent,
    rollback_mb: 0,
    rollback_postponements: 0,
    rolled_back_at: none,
    is_cut_off: false,
  }
}

fn has_waited(since: Int?, hours: Int, now: Int) -> Bool {
  since is not some(at) or now - at >= hours
}

fn PlainLaptop.can_be_reached(self) -> Bool {
  @presence is not :asleep | :offline and (@history.failed_at is none or @fate is :fails_loudly(_))
}

fn PlainLaptop.takes_part(self) -> Bool {
  @history.offer_heard_at is not none and @history.halt_heard_at is none
}

fn PlainLaptop.is_told_to_roll_back(self, scenario: Scenario) -> Bool {
  scenario.policy.rolls_back
    and @history.installed_at is not none
    and @history.halt_heard_at is not none
}

// `decided` is the end of the hour before, if there was one.
fn PlainLaptop.check_in(edit self, id: Int, now: Int, decided: Snapshot?, scenario: Scenario) {
  rules = scenario.policy.devices
  if not @can_be_reached() or not has_waited(@checked_in_at, rules.check_in_hours, now) { return }
  @checked_in_at = now
  if decided?.is_halted else false {
    @history.halt_heard_at = @history.halt_heard_at else now
  } else if @history.ring <= (decided?.ring else 0) {
    @history.offer_heard_at = @history.offer_heard_at else now
  }

  if @history.installed_at is none { return }
  var status = Status.installed
  if @hours_used >= rules.soak_hours { status = :healthy }
  if @history.failed_at is not none { status = :faulty }
  if @history.rolled_back_at is not none { status = :rolled_back }
  is_repeated = status == :healthy and scenario.policy.team.healthy_for_hours != 0
  if not is_repeated and @sent.any(report => report.status == status) { return }
  delay = @delays.between(scenario.report_delay.min, scenario.report_delay.max)
  @sent.push(Report { laptop: id, status, sent_at: now, arrives_at: now + delay })
}

fn PlainLaptop.work(edit self, now: Int, scenario: Scenario) {
  rules = scenario.policy.devices
  size_mb = scenario.update.size_mb
  if @presence == :asleep or @history.rolled_back_at is not none { return }
  if @history.installed_at is not none {
    if @restarts_to_roll_back(now, scenario) {
      @history.rolled_back_at = now
      return
    }

    @hours_used += 1
    if @fate == :fails_loudly(@hours_used) or @fate == :fails_silently(@hours_used) {
      @history.failed_at = now
      @history.is_cut_off = @fate is :fails_silently(_)
    }

    if @is_told_to_roll_back(scenario) and not @history.is_cut_off {
      if @presence == :home { @history.rollback_mb += @habit.home_mb_per_hour }
      if @presence == :traveling { @history.rollback_mb += @habit.trip_mb_per_hour }
      @history.rollback_mb = min(@history.rollback_mb, scenario.update.rollback_mb)
    }
  } else if @takes_part() and @history.downloaded_mb < size_mb {
    if @presence == :home { @history.downloaded_mb += @habit.home_mb_per_hour }
    if @presence == :traveling { @history.downloaded_mb += @habit.trip_mb_per_hour }
    @history.downloaded_mb = min(@history.downloaded_mb, size_mb)
  } else if @takes_part() and has_waited(@postponed_at, rules.postpone_hours, now) {
    if @answers.chance(@habit.postpone_chance)
        and @history.postponements < rules.max_postponements {
      @history.postponements += 1
      @postponed_at = now
    } else {
      @history.installed_at = now
    }
  }
}

fn PlainLaptop.restarts_to_roll_back(edit self, now: Int, scenario: Scenario) -> Bool {
  rules = scenario.policy.devices
  if not @is_told_to_roll_back(scenario) or @history.is_cut_off { return false }
  if @history.rollback_mb < scenario.update.rollback_mb { return false }
  if not has_waited(@rollback_postponed_at, rules.postpone_hours, now) { return false }
  if not @answers.chance(@habit.postpone_chance) { return true }
  if @history.rollback_postponements == rules.max_rollback_postponements { return true }
  @history.rollback_postponements += 1
  @rollback_postponed_at = now
  false
}

// Returns how much was copied from neighbors.
fn share_offices(edit laptops: List<PlainLaptop>, scenario: Scenario) -> Int {
  var copied_mb = 0
  for office in scenario.fleet.offices {
    var left = copy office
    for is_package in [true, false] {
      size_mb = if is_package { scenario.update.rollback_mb } else { scenario.update.size_mb }
      var ids = List<Int>(), peers = List<Peer>()
      for id, laptop in laptops {
        if laptop.office != office.name or laptop.presence != :office { continue }
        joins = if is_package { laptop.is_told_to_roll_back(scenario) } else { laptop.takes_part() }
        if not laptop.can_be_reached() or not joins { continue }
        held_mb = if is_package { laptop.history.rollback_mb } else { laptop.history.downloaded_mb }
        ids.push(id)
        peers.push(Peer { held_mb, wanted_mb: size_mb - held_mb })
      }

      for at, got in network.plan_hour(left, peers, scenario.policy.shares_downloads) {
        edit history = laptops[ids[at]].history
        edit held_mb = if is_package { history.rollback_mb } else { history.downloaded_mb }
        held_mb += got.server_mb + got.neighbor_mb
        copied_mb += got.neighbor_mb
        left.uplink_mb_per_hour -= got.server_mb
      }
    }
  }

  copied_mb
}

fn plain_truth(laptops: [PlainLaptop], size_mb: Int) -> Truth {
  all = laptops.map(laptop => laptop.history)
  still = all.filter(laptop => laptop.installed_at is not none and laptop.rolled_back_at is none)
  pending = laptops.filter(laptop => laptop.takes_part() and laptop.history.installed_at is none)
  Truth {
    awake: laptops.count(laptop => laptop.presence != :asleep),
    downloading: pending.count(laptop => laptop.history.downloaded_mb < size_mb),
    awaiting_restart: pending.count(laptop => laptop.history.downloaded_mb == size_mb),
    installed: all.count(laptop => laptop.installed_at is not none),
    exposed: all.count(laptop => laptop.installed_at is not none and laptop.is_at_risk),
    failed: all.count(laptop => laptop.failed_at is not none),
    heard_halt: all.count(laptop => laptop.halt_heard_at is not none),
    rolled_back: all.count(laptop => laptop.rolled_back_at is not none),
    cut_off: all.count(laptop => laptop.is_cut_off),
    still_exposed: still.count(laptop => laptop.is_at_risk),
    still_failed: still.count(laptop => laptop.failed_at is not none),
  }
}

fn expect_plain_run(scenario: Scenario) {
  found = rollout.run(scenario)
  var laptops = plain_laptops(scenario.seed, scenario.fleet, scenario.update.fault), copied_mb = 0
  expect found.laptops.size == laptops.size
  for id, edit laptop in laptops { laptop.history.ring = found.laptops[id].ring }

  for now, snapshot in found.timeline {
    for id, edit laptop in laptops {
      laptop.presence = laptop.routine.advance(laptop.habit, now)
      laptop.check_in(id, now, found.timeline.get(now - 1), scenario)
      laptop.work(now, scenario)
    }

    copied_mb += share_offices(edit laptops, scenario)
    expect snapshot.truth == plain_truth(laptops, scenario.update.size_mb)
    expect snapshot.neighbor_mb == copied_mb
    total_mb = laptops.sum(laptop => laptop.history.downloaded_mb + laptop.history.rollback_mb)
    expect snapshot.server_mb == total_mb - copied_mb
  }

  arrived =
    laptops.flat_map(laptop => laptop.sent).filter(report => report.arrives_at < scenario.hours)
  expect found.reports == arrived.sorted_by(report => (report.arrives_at, report.sent_at))
  for id, laptop in laptops {
    newest = arrived.last_where(report => report.laptop == id)
    var known = newest?.status else :silent
    limit = scenario.policy.team.healthy_for_hours
    if newest is some(report)
        and known == :healthy
        and 0 < limit < scenario.hours - 1 - report.sent_at {
      known = :lapsed
    }

    expect found.laptops[id] == History { ..laptop.history, known }
  }
}

test "every laptop's hours and reports match a plain model" (seed: Int) {
  expect_plain_run(invented.each_scenario_for(seed))
}

// Which download a laptop is taking part in at its office, and how much of it it has.
fn office_download(laptop: Laptop) -> (Bool, Int)? {
  if laptop.is_rollback_peer() { return (true, laptop.rollback_downloaded_mb()) }
  if laptop.is_update_peer() { (false, laptop.updater.downloaded_mb) } else { none }
}

test "without sharing, laptops that download together in an office stay within 1 MB" (seed: Int) {
  var scenario = invented.scenario_for(seed, has_limit: false, rolls_back: true)
  scenario.policy.shares_downloads = false
  var world = World.new(scenario)
  for _ in 0..scenario.hours {
    before =
      world.laptops.map(laptop => [laptop.updater.downloaded_mb, laptop.rollback_downloaded_mb()])
    world.advance()
    for id, laptop in world.laptops {
      (is_package, held_mb) = office_download(laptop) else continue
      for other in 0..id {
        (also_package, other_mb) = office_download(world.laptops[other]) else continue
        if also_package == is_package
            and world.placements[other].office == world.placements[id].office
            and (before[id][Int(is_package)] - before[other][Int(is_package)]).abs() <= 1 {
          expect (held_mb - other_mb).abs() <= 1
        }
      }
    }
  }
}

test "no two laptops, purposes or seeds share a generator" {
  var firsts = Set<u64>()
  for seed in [1, 2] {
    for purpose in Purpose.all {
      for id in 0..100 {
        var rng = generator(seed, purpose, id)
        firsts.add(rng.next())
      }
    }
  }

  expect firsts.size == 2 * Purpose.all.size * 100
}
