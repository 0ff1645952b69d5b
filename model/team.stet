// The device team. It has a list of its laptops and the reports that have reached it, and it can't
// see a laptop, the fault or the post.

import ./member { Member, Seat }
import ./panels { Panels }
import ./policy {
  as_reported, calls_for_halt, each_group_has_enough, has_enough_healthy, has_passed, is_fresh,
  last_healthy_at, latest_news, reporting, ring_healthy, ring_heard_from, ring_size, status_at,
}
import ./reports { Report, Status }
import ./scenario { Ring, TeamRules }
import ./updater { Order }

pub type Team {
  pub readonly members: List<Member>,
  pub readonly group_count: Size,
  panels: Panels,
  // Every report so far, in the order in which they arrived.
  pub readonly inbox: List<Report> = [],
  // The hour in which each ring opened, up to the newest.
  pub readonly opened_at: List<Int> = [0],
  pub readonly halted_at: Int? = none,
}
  claim not @opened_at.is_empty()
  claim lists_everyone(@panels, @members)
  claim every seat in @panels.seats { seat.group < @group_count }
  // A laptop is silent on the team's list until a report of its own says otherwise.
  claim every laptop, member in @members {
    member.status == :silent or any report in @inbox {
      report.laptop == laptop and report.status == as_reported(member.status)
    }
  }
  // No report hides a fault that another has told of, unless it says that the laptop is repaired.
  claim every report in @inbox {
    0 <= report.laptop < @members.size
      and (report.status != :faulty or @members[report.laptop].status is :faulty | :rolled_back)
  }
  claim every laptop, member in @members {
    as_reported(member.status) == latest_news(@inbox, laptop)
  }
  claim every laptop, member in @members {
    member.healthy_sent_at == last_healthy_at(@inbox, laptop)
  }
  claim every method {
    @seats() == (old self).seats() and @group_count == old @group_count
  }
  // A halt is final, and only a decision halts or widens.
  claim every method {
    if old @halted_at is not none {
      @halted_at == old @halted_at and @opened_at == old @opened_at
    }
  }
  claim every method except [decide] {
    @halted_at == old @halted_at and @opened_at == old @opened_at
  }

pub fn Team.new(seats: [Seat], group_count: Size) -> Team {
  require seats.all(seat => seat.group < group_count)
  claim result.seats() == seats

  members = seats.map(seat => Member { seat })
  Team { members, group_count, panels: Panels.new(seats) }
}

pub spec fn Team.seats(self) -> [Seat] { @members.map(member => member.seat) }

// The newest ring that has been offered the update.
pub fn Team.ring(self) -> Int { @opened_at.size - 1 }

pub fn Team.order_for(self, laptop: Int) -> Order {
  if @halted_at is not none {
    :halt
  } else if @members[laptop].seat.ring <= @ring() {
    :update
  } else {
    :wait
  }
}

pub fn Team.receive(edit self, report: Report, now: Int) {
  proved require report.arrives_at <= now
  claim @inbox == old @inbox + [report]
  claim every laptop, member in @members {
    member.status != :lapsed or member == (old @members)[laptop]
  }

  @members[report.laptop].hear(report)
  @inbox.push(report)
}

// Call this in each hour, once its reports have been received, since one may be old on arrival.
pub fn Team.lapse_old_news(edit self, rules: TeamRules, now: Int) {
  proved require @lapsed_only_when_due(rules, now)
  claim @is_current(rules, now) and @inbox == old @inbox

  if rules.healthy_for_hours == 0 { return }
  for edit member in @members { member.lapse_if_older_than(rules.healthy_for_hours, now) }
}

// Halts, widens by one ring or waits.
pub fn Team.decide(edit self, rules: TeamRules, now: Int) {
  spec halts = calls_for_halt(old @members, old @group_count, rules)
  spec widens = old @halted_at is none
    and not halts
    and has_passed(old @members, old @group_count, rules, old @opened_at, now)

  claim if old @halted_at is none {
    @halted_at == if halts { some(now) } else { none }
  }

  claim @opened_at == if widens { old @opened_at + [now] } else { old @opened_at }
  claim @members == old @members and @inbox == old @inbox

  // Silence never counts as success: a ring isn't left unless one of its own laptops has spoken up.
  claim if @ring() != (old self).ring()
      and rules.pilots.all(pilot => pilot.healthy_percent >= 1)
      and @members.any(member => member.seat.ring == (old self).ring()) {
    any report in @inbox {
      report.status == :healthy and @members[report.laptop].seat.ring == (old self).ring()
    }
  }

  if @halted_at is not none { return }

  groups = if rules.judges_each_group { weigh_groups(@members, @group_count) } else { [] }
  if weigh(@members).is_alarming(rules) or groups.any(group => group.is_alarming(rules)) {
    @halted_at = now
    return
  }

  newest = rules.pilots.get(@ring()) else return
  if now - @opened_at[@ring()] < newest.min_hours { return }
  if @every_pilot_clears(rules, now)
      and (not rules.judges_each_group or @every_panel_clears(rules, now)) {
    @opened_at.push(now)
  }
}

// The laptops that have given a verdict, in the whole fleet or in one hardware group. Those that
// haven't, or have lapsed, are left out so that they can't dilute the faults.
data Verdicts { healthy: Int = 0, faulty: Int = 0 }

fn Verdicts.add(edit self, status: Status) {
  if status == :healthy { @healthy += 1 }
  if status == :faulty { @faulty += 1 }
}

fn Verdicts.is_alarming(self, rules: TeamRules) -> Bool {
  @faulty >= rules.halt_faults and @faulty * 100 >= rules.halt_percent * (@healthy + @faulty)
}

fn weigh(members: [Member]) -> Verdicts {
  claim weighs(result, members, none)

  var verdicts = Verdicts {}
  for member in members { verdicts.add(member.status) }

  verdicts
}

fn weigh_groups(members: [Member], group_count: Size) -> List<Verdicts> {
  claim result.size == group_count
  claim every group in 0..group_count { weighs(result[group], members, group) }

  var groups = List.filled(group_count, Verdicts {})
  for member in members { groups[member.seat.group].add(member.status) }

  groups
}

// The laptops of one pilot, or of one hardware group in it. Each pilot is judged by itself, or
// one's good news could make up for another's faults or silence.
data Tally { laptops: Int = 0, healthy: Int = 0, silent: Int = 0 }

fn Tally.add(edit self, status: Status) {
  @laptops += 1
  if status == :healthy { @healthy += 1 }
  if status == :silent { @silent += 1 }
}

fn Tally.clears(self, pilot: Ring, hours_open: Int) -> Bool {
  is_out_of_patience = 0 < pilot.patience_hours <= hours_open

  // If most are silent, all stay in, since the update may be what has cut them off.
  left_out = if is_out_of_patience and @silent * 2 <= @laptops { @silent } else { 0 }
  @healthy * 100 >= pilot.healthy_percent * (@laptops - left_out)
}

// Whether each pilot that has opened has its share of healthy laptops.
fn Team.every_pilot_clears(self, rules: TeamRules, now: Int) -> Bool {
  proved require @ring() < rules.pilots.size
  claim result == every ring, opened in @opened_at {
    has_enough_healthy(@members, ring, rules.pilots[ring], now - opened, none)
  }

  var tallies = List.filled(@opened_at.size, Tally {})
  for at, member in @members {
    invariant tallies.size == @opened_at.size
      and every ring, tally in tallies { counts(tally, @members[..at], ring, none) }

    if member.seat.ring <= @ring() { tallies[member.seat.ring].add(member.status) }
  }

  for ring, tally in tallies {
    if not tally.clears(rules.pilots[ring], now - @opened_at[ring]) { return false }
  }

  true
}

// The same, for each hardware group in each of those pilots.
fn Team.every_panel_clears(self, rules: TeamRules, now: Int) -> Bool {
  proved require @ring() < rules.pilots.size
  claim result == every ring, opened in @opened_at {
    each_group_has_enough(@members, @group_count, ring, rules.pilots[ring], now - opened)
  }

  var tallies = List.filled(@panels.seats.size, Tally {})
  for id, member in @members {
    invariant tallies.size == @panels.seats.size and every panel, seat in @panels.seats {
      counts(tallies[panel], @members[..id], seat.ring, seat.group)
    }

    tallies[@panels.of_laptop[id]].add(member.status)
  }

  for panel, seat in @panels.seats {
    invariant every done in @panels.seats[..panel] {
      done.ring > @ring()
        or (done.ring >= 0
          and has_enough_healthy(
            @members,
            done.ring,
            rules.pilots[done.ring],
            now - @opened_at[done.ring],
            done.group,
          ))
    }

    if seat.ring > @ring() { continue }
    pilot = rules.pilots[seat.ring]
    hours_open = now - @opened_at[seat.ring]
    if not tallies[panel].clears(pilot, hours_open) {
      proof one_group_holds_its_pilot(
        @members, @group_count, seat.ring, pilot, hours_open, seat.group,
      )
      return false
    }
  }

  prove every ring, opened in @opened_at {
    each_group_has_enough(@members, @group_count, ring, rules.pilots[ring], now - opened)
  } by {
    empty_groups_hold_nothing(@members, @group_count, ring, rules.pilots[ring], now - opened)
  }

  true
}

pub spec fn Team.is_current(self, rules: TeamRules, now: Int) -> Bool {
  every laptop, member in @members { member.status == status_at(@inbox, laptop, rules, now) }
}

pub spec fn Team.lapsed_only_when_due(self, rules: TeamRules, now: Int) -> Bool {
  every member in @members {
    member.status != :lapsed
      or (member.healthy_sent_at is some(sent_at) and not is_fresh(sent_at, rules, now))
  }
}

// These two show that judging the panels comes to the same as judging every hardware group.
proof fn one_group_holds_its_pilot(
  members: [Member],
  group_count: Int,
  ring: Int,
  pilot: Ring,
  hours_open: Int,
  group: Int,
) {
  require 0 <= group < group_count
    and not has_enough_healthy(members, ring, pilot, hours_open, group)
  claim not each_group_has_enough(members, group_count, ring, pilot, hours_open)
}

proof fn empty_groups_hold_nothing(
  members: [Member],
  group_count: Int,
  ring: Int,
  pilot: Ring,
  hours_open: Int,
) {
  require every member in members {
    member.seat.ring != ring
      or has_enough_healthy(members, ring, pilot, hours_open, member.seat.group)
  }

  claim each_group_has_enough(members, group_count, ring, pilot, hours_open)
}

spec fn lists_everyone(panels: Panels, members: [Member]) -> Bool {
  panels.of_laptop.size == members.size
    and every id, member in members { panels.seats.get(panels.of_laptop[id]) == member.seat }
}

spec fn weighs(verdicts: Verdicts, members: [Member], group: Int?) -> Bool {
  verdicts.healthy == reporting(members, :healthy, group)
    and verdicts.faulty == reporting(members, :faulty, group)
}

spec fn counts(tally: Tally, members: [Member], ring: Int, group: Int?) -> Bool {
  tally.laptops == ring_size(members, ring, group)
    and tally.healthy == ring_healthy(members, ring, group)
    and tally.laptops - tally.silent == ring_heard_from(members, ring, group)
}
