// The team's policy, as the claims state it: what it makes of reports, when it halts and when it
// widens. The team's code is proved to follow this, and shares nothing with it. Only claims use it.
// A `group` of none stands for the whole fleet.

import ./member { Member, Seat }
import ./reports { Report, Status }
import ./scenario { Ring, TeamRules }
import ./validation

part proofs/policy

// What the reports say.

// What the team makes of a laptop in an hour, from the reports that have arrived.
pub spec fn status_at(reports: [Report], laptop: Int, rules: TeamRules, now: Int) -> Status {
  news = latest_news(reports, laptop)
  counts = any report in reports {
    report.laptop == laptop and report.status == :healthy and is_fresh(report.sent_at, rules, now)
  }

  if news == :healthy and not counts { :lapsed } else { news }
}

pub spec fn is_fresh(sent_at: Int, rules: TeamRules, now: Int) -> Bool {
  rules.healthy_for_hours == 0 or now <= sent_at + rules.healthy_for_hours
}

// The status of the report that a laptop's own status comes from.
pub spec fn as_reported(status: Status) -> Status {
  if status == :lapsed { :healthy } else { status }
}

pub spec fn last_healthy_at(reports: [Report], laptop: Int) -> Int? {
  claim every report in reports {
    if report.laptop == laptop and report.status == :healthy {
      result is some(latest) and report.sent_at <= latest
    }
  }

  claim result is none or any report in reports {
    report.laptop == laptop and report.status == :healthy and result == report.sent_at
  }

  last = reports.last() else return none
  before = last_healthy_at(reports[..reports.size - 1], laptop)
  if last.laptop != laptop or last.status != :healthy { return before }
  if before is some(sent_at) and sent_at > last.sent_at { before } else { some(last.sent_at) }
}

// A laptop's reports only ever move down the list of statuses, whatever order they arrive in.
pub spec fn latest_news(reports: [Report], laptop: Int) -> Status {
  if has_said(reports, laptop, :rolled_back) { return :rolled_back }
  if has_said(reports, laptop, :faulty) { return :faulty }
  if has_said(reports, laptop, :healthy) { return :healthy }
  if has_said(reports, laptop, :installed) { :installed } else { :silent }
}

spec fn has_said(reports: [Report], laptop: Int, status: Status) -> Bool {
  any report in reports { report.laptop == laptop and report.status == status }
}

// When to halt.

pub spec fn calls_for_halt(members: [Member], group_count: Int, rules: TeamRules) -> Bool {
  has_too_many_faults(members, rules, none)
    or (rules.judges_each_group
      and any group in 0..group_count { has_too_many_faults(members, rules, group) })
}

spec fn has_too_many_faults(members: [Member], rules: TeamRules, group: Int?) -> Bool {
  faulty = reporting(members, :faulty, group)
  faulty >= rules.halt_faults
    and faulty * 100 >= rules.halt_percent * (reporting(members, :healthy, group) + faulty)
}

pub spec fn reporting(members: [Member], status: Status, group: Int?) -> Int {
  members.count(member => is_in(member, group) and member.status == status)
}

spec fn is_in(member: Member, group: Int?) -> Bool { group is none or group == member.seat.group }

// When to widen.

// `opened_at` has the hour in which each ring opened, up to the newest.
pub spec fn has_passed(
  members: [Member],
  group_count: Int,
  rules: TeamRules,
  opened_at: [Int],
  now: Int,
) -> Bool {
  0 < opened_at.size <= rules.pilots.size
    and now - opened_at[opened_at.size - 1] >= rules.pilots[opened_at.size - 1].min_hours
    and every ring, opened in opened_at {
      has_enough_healthy(members, ring, rules.pilots[ring], now - opened, none)
        and (not rules.judges_each_group
          or each_group_has_enough(members, group_count, ring, rules.pilots[ring], now - opened))
    }
}

pub spec fn each_group_has_enough(
  members: [Member],
  group_count: Int,
  ring: Int,
  pilot: Ring,
  hours_open: Int,
) -> Bool {
  every group in 0..group_count { has_enough_healthy(members, ring, pilot, hours_open, group) }
}

pub spec fn has_enough_healthy(
  members: [Member],
  ring: Int,
  pilot: Ring,
  hours_open: Int,
  group: Int?,
) -> Bool {
  size = ring_size(members, ring, group)
  heard_from = ring_heard_from(members, ring, group)
  is_out_of_patience = pilot.patience_hours > 0 and hours_open >= pilot.patience_hours
  judged = if is_out_of_patience and heard_from * 2 >= size { heard_from } else { size }
  ring_healthy(members, ring, group) * 100 >= pilot.healthy_percent * judged
}

pub spec fn ring_size(members: [Member], ring: Int, group: Int?) -> Int {
  members.count(member => is_in(member, group) and member.seat.ring == ring)
}

pub spec fn ring_healthy(members: [Member], ring: Int, group: Int?) -> Int {
  members.count(
    member => is_in(member, group) and member.seat.ring == ring and member.status == :healthy
  )
}

pub spec fn ring_heard_from(members: [Member], ring: Int, group: Int?) -> Int {
  members.count(
    member => is_in(member, group) and member.seat.ring == ring and member.status != :silent
  )
}

// A whole run.

// Where a rollout stands between one hour and the next. `opened_at` has the hour in which each ring
// opened, up to the newest.
pub spec data Standing { opened_at: List<Int>, halted_at: Int? }

pub spec fn Standing.ring(self) -> Int { @opened_at.size - 1 }

// All that the team knows before any report comes.
pub spec data Brief { seats: List<Seat>, group_count: Int, rules: TeamRules }

// Where the policy leaves a rollout after its first `hours` hours. Each decision is made from the
// reports that had arrived by then.
pub spec fn standing_after(hours: Int, brief: Brief, reports: [Report]) -> Standing {
  claim result.opened_at.size >= 1

  if hours <= 0 { return Standing { opened_at: [0], halted_at: none } }

  now = hours - 1
  before = standing_after(now, brief, reports)
  members = records(brief, reports.filter(report => report.arrives_at <= now), now)
  if before.halted_at is not none {
    before
  } else if calls_for_halt(members, brief.group_count, brief.rules) {
    Standing { ..before, halted_at: now }
  } else if has_passed(members, brief.group_count, brief.rules, before.opened_at, now) {
    Standing { ..before, opened_at: before.opened_at + [now] }
  } else {
    before
  }
}

// The team's list of laptops in an hour, once it has read these reports.
pub spec fn records(brief: Brief, reports: [Report], now: Int) -> [Member] {
  seats = brief.seats
  range_list(0, seats.size).map(id => Member {
    seat: seats[id],
    status: status_at(reports, id, brief.rules, now),
    healthy_sent_at: last_healthy_at(reports, id),
  })
}

// The rules ask for evidence, and each pilot has a laptop that could give it.
pub spec fn Brief.needs_evidence(self) -> Bool {
  validation.needs_evidence(@rules) and every ring in 0..@rules.pilots.size {
    any seat in @seats { seat.ring == ring }
  }
}
