// The team's decisions over a whole run, worked out from nothing but its list of laptops and its
// reports. Only claims use this.

import ./member { Member, Seat }
import ./reports { Report }
import ./scenario { TeamRules }
import ./team
import ./validation

part proofs/policy

// Where a rollout stands between one hour and the next. `opened_at` has the hour in which each ring
// opened, up to the newest.
pub spec data Standing { opened_at: List<Int>, halted_at: Int? }

pub spec fn Standing.ring(self) -> Int { @opened_at.size - 1 }

// All that the team knows before any report comes.
pub spec data Brief { seats: List<Seat>, group_count: Int, rules: TeamRules }

// Where the policy leaves a rollout after its first `hours` hours. Each decision is made from the
// reports that had arrived by then.
pub spec fn standing_after(hours: Int, brief: Brief, reports: [Report]) -> Standing {
  claim result.opened_at.size >= 1

  if hours <= 0 { return Standing { opened_at: [0], halted_at: none } }

  now = hours - 1
  before = standing_after(now, brief, reports)
  members = records(brief, reports.filter(report => report.arrives_at <= now), now)
  if before.halted_at is not none {
    before
  } else if team.calls_for_halt(members, brief.group_count, brief.rules) {
    Standing { ..before, halted_at: now }
  } else if team.has_passed(members, brief.group_count, brief.rules, before.opened_at, now) {
    Standing { ..before, opened_at: before.opened_at + [now] }
  } else {
    before
  }
}

// The team's list of laptops in an hour, once it has read these reports.
pub spec fn records(brief: Brief, reports: [Report], now: Int) -> [Member] {
  seats = brief.seats
  range_list(0, seats.size).map(id => Member {
    seat: seats[id],
    status: team.status_at(reports, id, brief.rules, now),
    healthy_sent_at: team.last_healthy_at(reports, id),
  })
}

// The rules ask for evidence, and each pilot has a laptop that could give it.
pub spec fn Brief.needs_evidence(self) -> Bool {
  validation.needs_evidence(@rules) and every ring in 0..@rules.pilots.size {
    any seat in @seats { seat.ring == ring }
  }
}
