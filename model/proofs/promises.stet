// Lemmas which show that following the policy keeps the promises.

part of promises

// Each ring that has been left has a healthy report of its own, and a halt has a fault report.
pub spec fn has_evidence(hours: Int, brief: Brief, reports: [Report]) -> Bool {
  standing = standing_after(hours, brief, reports)
  (every ring in 0..standing.ring() {
    any report in reports {
      report.status == :healthy
        and report.arrives_at < hours
        and brief.seats.get(report.laptop)?.ring == ring
    }
  })
    and if standing.halted_at is some(halted) {
      any report in reports { report.status == :faulty and report.arrives_at <= halted }
    }
}

pub proof fn decisions_have_evidence(hours: Int, brief: Brief, reports: [Report]) {
  require brief.needs_evidence()
  claim has_evidence(hours, brief, reports)

  if hours > 0 {
    decisions_have_evidence(hours - 1, brief, reports)
    before = standing_after(hours - 1, brief, reports)
    arrived = reports.filter(report => report.arrives_at <= hours - 1)
    members = records(brief, arrived, hours - 1)
    if policy.calls_for_halt(members, brief.group_count, brief.rules) {
      prove any member in members { member.status == :faulty }
      prove any report in arrived { report.status == :faulty }
    }

    if policy.has_passed(members, brief.group_count, brief.rules, before.opened_at, hours - 1) {
      prove any member in members { member.seat.ring == before.ring() }
      prove any member in members {
        member.seat.ring == before.ring() and member.status == :healthy
      }

      prove any report in arrived {
        report.status == :healthy and brief.seats.get(report.laptop)?.ring == before.ring()
      }
    }
  }
}

pub proof fn widening_implies_shares(hour: Int, brief: Brief, reports: [Report]) {
  spec before = standing_after(hour, brief, reports)
  spec after = standing_after(hour + 1, brief, reports)

  require hour >= 0 and brief.needs_evidence()
  require every report in reports { report.status is not :silent | :lapsed }

  claim after.ring() == before.ring()
    or earlier_pilots_meet_shares(after.ring(), hour, brief, reports)

  if after.ring() == before.ring() { return }
  prove every ring in 0..after.ring() {
    pilot_and_groups_meet_share(ring, hour, brief, reports)
  } by {
    enough_healthy_implies_share(ring, none, hour, brief, reports)
    if brief.rules.judges_each_group {
      // Each hardware group goes the same way as the whole pilot.
      prove every group in 0..brief.group_count {
        panel_meets_share(ring, group, hour, brief, reports)
      } by {
        enough_healthy_implies_share(ring, group, hour, brief, reports)
      }
    }
  }
}

proof fn enough_healthy_implies_share(
  ring: Int,
  group: Int?,
  hour: Int,
  brief: Brief,
  reports: [Report],
) {
  spec before = standing_after(hour, brief, reports)
  spec arrived = reports.filter(report => report.arrives_at <= hour)
  spec members = records(brief, arrived, hour)

  require hour >= 0 and brief.needs_evidence()
  require every report in reports { report.status is not :silent | :lapsed }
  require 0 <= ring <= before.ring()
  require brief.rules.pilots.get(ring) is some(pilot)
    and policy.has_enough_healthy(members, ring, pilot, hour - before.opened_at[ring], group)

  claim panel_meets_share(ring, group, hour, brief, reports)

  ids = range_list(0, brief.seats.size)
  prove every id, member in members {
    (member.status != :silent) == is_heard_from(reports, id, hour)
  }

  prove policy.ring_size(members, ring, group)
    == ids.count(id => sits_in(brief.seats[id], ring, group))
  prove policy.ring_healthy(members, ring, group) == ids.count(
    id => sits_in(brief.seats[id], ring, group)
      and policy.status_at(arrived, id, brief.rules, hour) == :healthy
  )
  prove policy.ring_heard_from(members, ring, group)
    == ids.count(id => sits_in(brief.seats[id], ring, group) and is_heard_from(reports, id, hour))

  patience = brief.rules.pilots[ring].patience_hours
  if patience > 0 {
    policy.opened_at_is_right(ring, hour - patience, hour, brief, reports)
  }

  percent = brief.rules.pilots[ring].healthy_percent
  prove percent >= 1
  prove policy.ring_healthy(members, ring, group) * 100
    >= percent * waited_for(ring, group, hour, brief, reports)
  prove policy.ring_healthy(members, ring, group) > 0 or policy.ring_size(members, ring, group) == 0
}

pub proof fn old_news_decides_nothing(hour: Int, brief: Brief, reports: [Report]) {
  require hour >= 0 and brief.rules.healthy_for_hours > 0 and brief.needs_evidence()
  require every report in reports { report.status is not :silent | :lapsed }
  require standing_after(hour, brief, reports).halted_at is not none
    or every report in reports { report.status != :rolled_back or report.arrives_at > hour }

  spec before = standing_after(hour, brief, reports)
  spec after = standing_after(hour + 1, brief, reports)
  claim after.ring() == before.ring() or opens_on_recent_news(after.ring(), hour, brief, reports)
  claim after.halted_at is not none or goes_on_with_recent_news(hour, brief, reports)

  if before.halted_at is not none { return }
  limit = brief.rules.healthy_for_hours
  ids = range_list(0, brief.seats.size)
  members = records(brief, reports.filter(report => report.arrives_at <= hour), hour)
  prove every id, member in members {
    (member.status != :silent) == is_heard_from(reports, id, hour)
      and (member.status == :faulty) == is_known_faulty(reports, id, hour)
      and (member.status == :healthy) == is_recently_healthy(reports, id, hour, limit)
  }

  prove members.count(member => member.status == :faulty)
    == ids.count(id => is_known_faulty(reports, id, hour))
  prove members.count(member => member.status == :healthy)
    == ids.count(id => is_recently_healthy(reports, id, hour, limit))

  if after.ring() == before.ring() { return }
  widening_implies_shares(hour, brief, reports)
  arrived = reports.filter(report => report.arrives_at <= hour)
  prove every ring in 0..after.ring() { passes_on_recent_news(ring, hour, brief, reports) } by {
    prove panel_meets_share(ring, none, hour, brief, reports)
    prove ids.count(
      id => sits_in(brief.seats[id], ring, none)
        and policy.status_at(arrived, id, brief.rules, hour) == :healthy
    )
      == ids.count(
        id => brief.seats[id].ring == ring and is_recently_healthy(reports, id, hour, limit)
      )
  }
}
