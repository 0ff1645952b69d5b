// The team's decisions over a whole run, worked out from nothing but its list of laptops and its
// reports. Only claims use this.

import ./outcome { Snapshot }
import ./reports { Report }
import ./scenario { TeamRules }
import ./team { Member, Seat }
import ./validation

// Where a rollout stands between one hour and the next.
pub spec data Standing { ring: Int, opened_at: Int, halted_at: Int? }

// All that the team knows before any report comes.
pub spec data Brief { seats: List<Seat>, group_count: Int, rules: TeamRules }

// Where the policy leaves a rollout after its first `hours` hours. Each decision is made from the
// reports that had arrived by then.
pub spec fn standing_after(hours: Int, brief: Brief, reports: [Report]) -> Standing {
  if hours <= 0 { return Standing { ring: 0, opened_at: 0, halted_at: none } }

  now = hours - 1
  before = standing_after(now, brief, reports)
  members = records(brief, reports.filter(report => report.arrives_at <= now), now)
  if before.halted_at is not none {
    before
  } else if team.calls_for_halt(members, brief.group_count, brief.rules) {
    Standing { ..before, halted_at: now }
  } else if team.has_passed(
    members,
    brief.group_count,
    brief.rules,
    before.ring,
    now - before.opened_at,
  ) {
    Standing { ..before, ring: before.ring + 1, opened_at: now }
  } else {
    before
  }
}

// The team's list of laptops in an hour, once it has read these reports.
pub spec fn records(brief: Brief, reports: [Report], now: Int) -> [Member] {
  seats = brief.seats
  range_list(0, seats.size).map(id => Member {
    group: seats[id].group,
    ring: seats[id].ring,
    status: team.status_at(reports, id, brief.rules, now),
    healthy_sent_at: team.last_healthy_at(reports, id),
  })
}

pub spec fn was_followed(timeline: [Snapshot], brief: Brief, reports: [Report]) -> Bool {
  every hour, snapshot in timeline {
    standing = standing_after(hour + 1, brief, reports)
    snapshot.ring == standing.ring and snapshot.is_halted == (standing.halted_at is not none)
  }
}

// A report that arrives later makes no difference to what has been decided.
pub proof fn later_reports_are_ignored(
  hours: Int,
  brief: Brief,
  reports: [Report],
  later: [Report],
) {
  require every report in later { report.arrives_at >= hours }
  claim standing_after(hours, brief, reports + later) == standing_after(hours, brief, reports)

  if hours > 0 {
    later_reports_are_ignored(hours - 1, brief, reports, later)
    prove (reports + later).filter(report => report.arrives_at <= hours - 1)
      == reports.filter(report => report.arrives_at <= hours - 1)
  }
}

// The rules ask for evidence, and each pilot has a laptop that could give it.
pub spec fn Brief.needs_evidence(self) -> Bool {
  validation.needs_evidence(@rules) and every ring in 0..@rules.pilots.size {
    any seat in @seats { seat.ring == ring }
  }
}

// Each ring that has been left has a healthy report of its own, and a halt has a fault report.
pub spec fn has_evidence(hours: Int, brief: Brief, reports: [Report]) -> Bool {
  standing = standing_after(hours, brief, reports)
  (every ring in 0..standing.ring {
    any report in reports {
      report.status == :healthy
        and report.arrives_at < hours
        and brief.seats.get(report.laptop)?.ring == ring
    }
  })
    and if standing.halted_at is some(halted) {
      any report in reports { report.status == :faulty and report.arrives_at <= halted }
    }
}

pub proof fn decisions_have_evidence(hours: Int, brief: Brief, reports: [Report]) {
  require brief.needs_evidence()
  claim has_evidence(hours, brief, reports)

  if hours > 0 {
    decisions_have_evidence(hours - 1, brief, reports)
    before = standing_after(hours - 1, brief, reports)
    arrived = reports.filter(report => report.arrives_at <= hours - 1)
    members = records(brief, arrived, hours - 1)
    if team.calls_for_halt(members, brief.group_count, brief.rules) {
      prove any member in members { member.status == :faulty }
      prove any report in arrived { report.status == :faulty }
    }

    if team.has_passed(
      members,
      brief.group_count,
      brief.rules,
      before.ring,
      hours - 1 - before.opened_at,
    ) {
      prove any member in members { member.ring == before.ring }
      prove any member in members { member.ring == before.ring and member.status == :healthy }
      prove any report in arrived {
        report.status == :healthy and brief.seats.get(report.laptop)?.ring == before.ring
      }
    }
  }
}
