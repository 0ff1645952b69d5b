// The team's decisions over a whole run, worked out from nothing but its list of laptops and its
// reports. Only claims use this.

import ./member { Member, Seat }
import ./outcome { Snapshot, is_heard_from, is_known_faulty, is_recently_healthy, ring_before }
import ./reports { Report }
import ./scenario { TeamRules }
import ./team
import ./validation

// Where a rollout stands between one hour and the next. `opened_at` has the hour in which each ring
// opened, up to the newest.
pub spec data Standing { opened_at: List<Int>, halted_at: Int? }

pub spec fn Standing.ring(self) -> Int { @opened_at.size - 1 }

// All that the team knows before any report comes.
pub spec data Brief { seats: List<Seat>, group_count: Int, rules: TeamRules }

// Where the policy leaves a rollout after its first `hours` hours. Each decision is made from the
// reports that had arrived by then.
pub spec fn standing_after(hours: Int, brief: Brief, reports: [Report]) -> Standing {
  claim result.opened_at.size >= 1

  if hours <= 0 { return Standing { opened_at: [0], halted_at: none } }

  now = hours - 1
  before = standing_after(now, brief, reports)
  members = records(brief, reports.filter(report => report.arrives_at <= now), now)
  if before.halted_at is not none {
    before
  } else if team.calls_for_halt(members, brief.group_count, brief.rules) {
    Standing { ..before, halted_at: now }
  } else if team.has_passed(members, brief.group_count, brief.rules, before.opened_at, now) {
    Standing { ..before, opened_at: before.opened_at + [now] }
  } else {
    before
  }
}

// The team's list of laptops in an hour, once it has read these reports.
pub spec fn records(brief: Brief, reports: [Report], now: Int) -> [Member] {
  seats = brief.seats
  range_list(0, seats.size).map(id => Member {
    seat: seats[id],
    status: team.status_at(reports, id, brief.rules, now),
    healthy_sent_at: team.last_healthy_at(reports, id),
  })
}

pub spec fn was_followed(timeline: [Snapshot], brief: Brief, reports: [Report]) -> Bool {
  every hour, snapshot in timeline {
    standing = standing_after(hour + 1, brief, reports)
    snapshot.ring == standing.ring() and snapshot.is_halted == (standing.halted_at is not none)
  }
}

// A report that arrives later makes no difference to what has been decided.
pub proof fn later_reports_are_ignored(
  hours: Int,
  brief: Brief,
  reports: [Report],
  later: [Report],
) {
  require every report in later { report.arrives_at >= hours }
  claim standing_after(hours, brief, reports + later) == standing_after(hours, brief, reports)

  if hours > 0 {
    later_reports_are_ignored(hours - 1, brief, reports, later)
    prove (reports + later).filter(report => report.arrives_at <= hours - 1)
      == reports.filter(report => report.arrives_at <= hours - 1)
  }
}

// A halt stands from the end of the hour in which it's called.
pub proof fn halt_is_final(hours: Int, later: Int, brief: Brief, reports: [Report]) {
  require 0 <= hours <= later
  decreases later
  claim if standing_after(later, brief, reports).halted_at is some(halted) and halted < hours {
    standing_after(hours, brief, reports).halted_at == halted
  }

  if hours < later { halt_is_final(hours, later - 1, brief, reports) }
}

// A ring's `opened_at` is the first hour by whose end it was open.
proof fn opened_at_is_right(ring: Int, hour: Int, hours: Int, brief: Brief, reports: [Report]) {
  spec standing = standing_after(hours, brief, reports)

  require 0 <= ring and hour < hours
  decreases max(hours, 0)

  claim (ring <= standing.ring() and standing.opened_at[ring] <= hour)
    == (hour >= 0 and ring <= standing_after(hour + 1, brief, reports).ring())

  if hours > 0 {
    opened_at_is_right(ring, min(hour, hours - 2), hours - 1, brief, reports)
  }
}

// The rules ask for evidence, and each pilot has a laptop that could give it.
pub spec fn Brief.needs_evidence(self) -> Bool {
  validation.needs_evidence(@rules) and every ring in 0..@rules.pilots.size {
    any seat in @seats { seat.ring == ring }
  }
}

// Each ring that has been left has a healthy report of its own, and a halt has a fault report.
pub spec fn has_evidence(hours: Int, brief: Brief, reports: [Report]) -> Bool {
  standing = standing_after(hours, brief, reports)
  (every ring in 0..standing.ring() {
    any report in reports {
      report.status == :healthy
        and report.arrives_at < hours
        and brief.seats.get(report.laptop)?.ring == ring
    }
  })
    and if standing.halted_at is some(halted) {
      any report in reports { report.status == :faulty and report.arrives_at <= halted }
    }
}

pub proof fn decisions_have_evidence(hours: Int, brief: Brief, reports: [Report]) {
  require brief.needs_evidence()
  claim has_evidence(hours, brief, reports)

  if hours > 0 {
    decisions_have_evidence(hours - 1, brief, reports)
    before = standing_after(hours - 1, brief, reports)
    arrived = reports.filter(report => report.arrives_at <= hours - 1)
    members = records(brief, arrived, hours - 1)
    if team.calls_for_halt(members, brief.group_count, brief.rules) {
      prove any member in members { member.status == :faulty }
      prove any report in arrived { report.status == :faulty }
    }

    if team.has_passed(members, brief.group_count, brief.rules, before.opened_at, hours - 1) {
      prove any member in members { member.seat.ring == before.ring() }
      prove any member in members {
        member.seat.ring == before.ring() and member.status == :healthy
      }

      prove any report in arrived {
        report.status == :healthy and brief.seats.get(report.laptop)?.ring == before.ring()
      }
    }
  }
}

// Whether a ring is a pilot that had already opened its own `patience_hours` before an hour.
spec fn is_out_of_patience(ring: Int, hour: Int, brief: Brief, reports: [Report]) -> Bool {
  brief.rules.pilots.get(ring) is some(pilot)
    and 0 < pilot.patience_hours <= hour
    and standing_after(hour - pilot.patience_hours + 1, brief, reports).ring() >= ring
}

// How many of a group's laptops in a pilot the team has to wait for in an hour. A `group` of none
// stands for the whole fleet.
spec fn waited_for(ring: Int, group: Int?, hour: Int, brief: Brief, reports: [Report]) -> Int {
  ids = range_list(0, brief.seats.size)
  size = ids.count(id => sits_in(brief.seats[id], ring, group))
  heard_from =
    ids.count(id => sits_in(brief.seats[id], ring, group) and is_heard_from(reports, id, hour))
  may_leave_out = is_out_of_patience(ring, hour, brief, reports) and heard_from * 2 >= size
  if may_leave_out { heard_from } else { size }
}

// In each hour in which a ring opened, every pilot before it had its share of healthy laptops, and
// so did each of their groups that's judged.
pub spec fn waits_for_all_it_must(timeline: [Snapshot], brief: Brief, reports: [Report]) -> Bool {
  every hour, snapshot in timeline {
    snapshot.ring == ring_before(timeline, hour) or may_open(snapshot.ring, hour, brief, reports)
  }
}

pub spec fn may_open(next: Int, hour: Int, brief: Brief, reports: [Report]) -> Bool {
  every ring in 0..next { has_every_share(ring, hour, brief, reports) }
}

spec fn has_every_share(ring: Int, hour: Int, brief: Brief, reports: [Report]) -> Bool {
  has_its_share(ring, none, hour, brief, reports)
    and (not brief.rules.judges_each_group
      or every group in 0..brief.group_count { has_its_share(ring, group, hour, brief, reports) })
}

// Enough of a group's laptops in a pilot are healthy, out of all that may not be left out. If it
// has any laptops there, at least one is, and they're never a share of less than half of them.
spec fn has_its_share(ring: Int, group: Int?, hour: Int, brief: Brief, reports: [Report]) -> Bool {
  arrived = reports.filter(report => report.arrives_at <= hour)
  ids = range_list(0, brief.seats.size)
  size = ids.count(id => sits_in(brief.seats[id], ring, group))
  healthy = ids.count(
    id => sits_in(brief.seats[id], ring, group)
      and team.status_at(arrived, id, brief.rules, hour) == :healthy
  )
  brief.rules.pilots.get(ring) is some(pilot)
    and healthy * 100 >= pilot.healthy_percent * waited_for(ring, group, hour, brief, reports)
    and (healthy > 0 or size == 0)
    and healthy * 200 >= pilot.healthy_percent * size
}

spec fn sits_in(seat: Seat, ring: Int, group: Int?) -> Bool {
  seat.ring == ring and (group is none or group == seat.group)
}

pub proof fn every_pilot_has_its_share(hour: Int, brief: Brief, reports: [Report]) {
  spec before = standing_after(hour, brief, reports)
  spec after = standing_after(hour + 1, brief, reports)

  require hour >= 0 and brief.needs_evidence()
  require every report in reports { report.status is not :silent | :lapsed }

  claim after.ring() == before.ring() or may_open(after.ring(), hour, brief, reports)

  if after.ring() == before.ring() { return }
  prove every ring in 0..after.ring() { has_every_share(ring, hour, brief, reports) } by {
    group_has_its_share(ring, none, hour, brief, reports)
    if brief.rules.judges_each_group {
      // Each hardware group goes the same way as the whole pilot.
      prove every group in 0..brief.group_count {
        has_its_share(ring, group, hour, brief, reports)
      } by {
        group_has_its_share(ring, group, hour, brief, reports)
      }
    }
  }
}

proof fn group_has_its_share(ring: Int, group: Int?, hour: Int, brief: Brief, reports: [Report]) {
  spec before = standing_after(hour, brief, reports)
  spec arrived = reports.filter(report => report.arrives_at <= hour)
  spec members = records(brief, arrived, hour)

  require hour >= 0 and brief.needs_evidence()
  require every report in reports { report.status is not :silent | :lapsed }
  require 0 <= ring <= before.ring()
  require brief.rules.pilots.get(ring) is some(pilot)
    and team.has_enough_healthy(members, ring, pilot, hour - before.opened_at[ring], group)

  claim has_its_share(ring, group, hour, brief, reports)

  ids = range_list(0, brief.seats.size)
  prove every id, member in members {
    (member.status != :silent) == is_heard_from(reports, id, hour)
  }

  prove team.ring_size(members, ring, group)
    == ids.count(id => sits_in(brief.seats[id], ring, group))
  prove team.ring_healthy(members, ring, group) == ids.count(
    id => sits_in(brief.seats[id], ring, group)
      and team.status_at(arrived, id, brief.rules, hour) == :healthy
  )
  prove team.ring_heard_from(members, ring, group)
    == ids.count(id => sits_in(brief.seats[id], ring, group) and is_heard_from(reports, id, hour))

  patience = brief.rules.pilots[ring].patience_hours
  if patience > 0 {
    opened_at_is_right(ring, hour - patience, hour, brief, reports)
  }

  percent = brief.rules.pilots[ring].healthy_percent
  prove percent >= 1
  prove team.ring_healthy(members, ring, group) * 100
    >= percent * waited_for(ring, group, hour, brief, reports)
  prove team.ring_healthy(members, ring, group) > 0 or team.ring_size(members, ring, group) == 0
}

// Each ring that opened, and each hour without a halt, can be justified without any healthy report
// that was older than the limit.
pub spec fn ignores_old_news(timeline: [Snapshot], brief: Brief, reports: [Report]) -> Bool {
  every hour, snapshot in timeline {
    (snapshot.ring == ring_before(timeline, hour)
        or opens_on_recent_news(snapshot.ring, hour, brief, reports))
      and (snapshot.is_halted or goes_on_with_recent_news(hour, brief, reports))
  }
}

pub spec fn opens_on_recent_news(next: Int, hour: Int, brief: Brief, reports: [Report]) -> Bool {
  every ring in 0..next { passes_on_recent_news(ring, hour, brief, reports) }
}

// Recent good news alone is enough for a pilot's share of healthy laptops.
spec fn passes_on_recent_news(ring: Int, hour: Int, brief: Brief, reports: [Report]) -> Bool {
  limit = brief.rules.healthy_for_hours
  ids = range_list(0, brief.seats.size)
  healthy =
    ids.count(id => brief.seats[id].ring == ring and is_recently_healthy(reports, id, hour, limit))
  brief.rules.pilots.get(ring) is some(pilot)
    and healthy * 100 >= pilot.healthy_percent * waited_for(ring, none, hour, brief, reports)
}

// The fleet's faults are too few for a halt, or recent good news alone outweighs them.
pub spec fn goes_on_with_recent_news(hour: Int, brief: Brief, reports: [Report]) -> Bool {
  rules = brief.rules
  ids = range_list(0, brief.seats.size)
  faulty = ids.count(id => is_known_faulty(reports, id, hour))
  healthy = ids.count(id => is_recently_healthy(reports, id, hour, rules.healthy_for_hours))
  faulty < rules.halt_faults or faulty * 100 < rules.halt_percent * (healthy + faulty)
}

pub proof fn old_news_decides_nothing(hour: Int, brief: Brief, reports: [Report]) {
  require hour >= 0 and brief.rules.healthy_for_hours > 0 and brief.needs_evidence()
  require every report in reports { report.status is not :silent | :lapsed }
  require standing_after(hour, brief, reports).halted_at is not none
    or every report in reports { report.status != :rolled_back or report.arrives_at > hour }

  spec before = standing_after(hour, brief, reports)
  spec after = standing_after(hour + 1, brief, reports)
  claim after.ring() == before.ring() or opens_on_recent_news(after.ring(), hour, brief, reports)
  claim after.halted_at is not none or goes_on_with_recent_news(hour, brief, reports)

  if before.halted_at is not none { return }
  limit = brief.rules.healthy_for_hours
  ids = range_list(0, brief.seats.size)
  members = records(brief, reports.filter(report => report.arrives_at <= hour), hour)
  prove every id, member in members {
    (member.status != :silent) == is_heard_from(reports, id, hour)
      and (member.status == :faulty) == is_known_faulty(reports, id, hour)
      and (member.status == :healthy) == is_recently_healthy(reports, id, hour, limit)
  }

  prove members.count(member => member.status == :faulty)
    == ids.count(id => is_known_faulty(reports, id, hour))
  prove members.count(member => member.status == :healthy)
    == ids.count(id => is_recently_healthy(reports, id, hour, limit))

  if after.ring() == before.ring() { return }
  every_pilot_has_its_share(hour, brief, reports)
  arrived = reports.filter(report => report.arrives_at <= hour)
  prove every ring in 0..after.ring() { passes_on_recent_news(ring, hour, brief, reports) } by {
    prove has_its_share(ring, none, hour, brief, reports)
    prove ids.count(
      id => sits_in(brief.seats[id], ring, none)
        and team.status_at(arrived, id, brief.rules, hour) == :healthy
    )
      == ids.count(
        id => brief.seats[id].ring == ring and is_recently_healthy(reports, id, hour, limit)
      )
  }
}
