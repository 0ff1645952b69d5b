// The terms in which the claims on `run` make their promises about reports and decisions. They
// count laptops from an outcome's reports, apart from policy.stet's counts, so that each checks the
// other. Only claims use this.

import ./member { Seat }
import ./outcome { History, Outcome, Snapshot }
import ./policy { Brief, records, standing_after }
import ./reports { Report }
import ./scenario { Scenario }

part proofs/promises

// What the team knew before any report came, with each laptop in the seat that its history gives.
pub spec fn brief_of(scenario: Scenario, outcome: Outcome) -> Brief {
  Brief {
    seats: seats_of(outcome.laptops),
    group_count: scenario.fleet.hardware.size,
    rules: scenario.policy.team,
  }
}

pub spec fn seats_of(laptops: [History]) -> [Seat] {
  laptops.map(laptop => Seat { group: laptop.group, ring: laptop.ring })
}

// The newest ring that was open when an hour began.
pub spec fn ring_before(timeline: [Snapshot], hour: Int) -> Int {
  timeline.get(hour - 1)?.ring else 0
}

pub spec fn was_followed(timeline: [Snapshot], brief: Brief, reports: [Report]) -> Bool {
  every hour, snapshot in timeline {
    standing = standing_after(hour + 1, brief, reports)
    snapshot.ring == standing.ring() and snapshot.is_halted == (standing.halted_at is not none)
  }
}

// Silence never counts as success.

// Whether a healthy report from one of a ring's own laptops had arrived by an hour.
pub spec fn has_good_news_of(outcome: Outcome, ring: Int, hour: Int) -> Bool {
  any report in outcome.reports {
    report.status == :healthy
      and report.arrives_at <= hour
      and outcome.laptops.get(report.laptop)?.ring == ring
  }
}

// Each pilot meets its share.

// In each hour in which a ring opened, every pilot before it had its share of healthy laptops, and
// so did each of their groups that's judged.
pub spec fn meets_shares_at_every_opening(
  timeline: [Snapshot],
  brief: Brief,
  reports: [Report],
) -> Bool {
  every hour, snapshot in timeline {
    snapshot.ring == ring_before(timeline, hour)
      or earlier_pilots_meet_shares(snapshot.ring, hour, brief, reports)
  }
}

pub spec fn earlier_pilots_meet_shares(
  next: Int,
  hour: Int,
  brief: Brief,
  reports: [Report],
) -> Bool {
  every ring in 0..next { pilot_and_groups_meet_share(ring, hour, brief, reports) }
}

spec fn pilot_and_groups_meet_share(ring: Int, hour: Int, brief: Brief, reports: [Report]) -> Bool {
  panel_meets_share(ring, none, hour, brief, reports)
    and (not brief.rules.judges_each_group or every group in 0..brief.group_count {
      panel_meets_share(ring, group, hour, brief, reports)
    })
}

// A panel is one hardware group in a pilot, or the whole pilot if `group` is none. Enough of its
// laptops are healthy, out of all that may not be left out. If it has any, at least one is healthy,
// and its share is never taken of fewer than half of them.
spec fn panel_meets_share(
  ring: Int,
  group: Int?,
  hour: Int,
  brief: Brief,
  reports: [Report],
) -> Bool {
  arrived = reports.filter(report => report.arrives_at <= hour)
  ids = range_list(0, brief.seats.size)
  size = ids.count(id => sits_in(brief.seats[id], ring, group))
  healthy = ids.count(
    id => sits_in(brief.seats[id], ring, group)
      and policy.status_at(arrived, id, brief.rules, hour) == :healthy
  )
  half = size.ceil_div(2)
  brief.rules.pilots.get(ring) is some(pilot)
    and healthy * 100 >= pilot.healthy_percent * waited_for(ring, group, hour, brief, reports)
    and (healthy > 0 or size == 0)
    and healthy * 100 >= pilot.healthy_percent * half
}

// How many of a panel's laptops the team has to wait for in an hour.
spec fn waited_for(ring: Int, group: Int?, hour: Int, brief: Brief, reports: [Report]) -> Int {
  ids = range_list(0, brief.seats.size)
  size = ids.count(id => sits_in(brief.seats[id], ring, group))
  heard_from =
    ids.count(id => sits_in(brief.seats[id], ring, group) and is_heard_from(reports, id, hour))
  may_leave_out = is_out_of_patience(ring, hour, brief, reports) and heard_from * 2 >= size
  if may_leave_out { heard_from } else { size }
}

// Whether a ring is a pilot that had already opened its own `patience_hours` before an hour.
spec fn is_out_of_patience(ring: Int, hour: Int, brief: Brief, reports: [Report]) -> Bool {
  brief.rules.pilots.get(ring) is some(pilot)
    and 0 < pilot.patience_hours <= hour
    and standing_after(hour - pilot.patience_hours + 1, brief, reports).ring() >= ring
}

spec fn sits_in(seat: Seat, ring: Int, group: Int?) -> Bool {
  seat.ring == ring and (group is none or group == seat.group)
}

// Whether any report of a laptop's own had arrived by an hour.
spec fn is_heard_from(reports: [Report], laptop: Int, hour: Int) -> Bool {
  any report in reports { report.laptop == laptop and report.arrives_at <= hour }
}

// Old good news decides nothing.

// Each ring that opened, and each hour without a halt, can be justified without any healthy report
// that was older than the limit.
pub spec fn ignores_old_news(timeline: [Snapshot], brief: Brief, reports: [Report]) -> Bool {
  every hour, snapshot in timeline {
    (snapshot.ring == ring_before(timeline, hour)
        or opens_on_recent_news(snapshot.ring, hour, brief, reports))
      and (snapshot.is_halted or goes_on_with_recent_news(hour, brief, reports))
  }
}

pub spec fn opens_on_recent_news(next: Int, hour: Int, brief: Brief, reports: [Report]) -> Bool {
  every ring in 0..next { passes_on_recent_news(ring, hour, brief, reports) }
}

// Recent good news alone is enough for a pilot's share of healthy laptops.
spec fn passes_on_recent_news(ring: Int, hour: Int, brief: Brief, reports: [Report]) -> Bool {
  limit = brief.rules.healthy_for_hours
  ids = range_list(0, brief.seats.size)
  healthy =
    ids.count(id => brief.seats[id].ring == ring and is_recently_healthy(reports, id, hour, limit))
  brief.rules.pilots.get(ring) is some(pilot)
    and healthy * 100 >= pilot.healthy_percent * waited_for(ring, none, hour, brief, reports)
}

// The fleet's faults are too few for a halt, or recent good news alone outweighs them.
pub spec fn goes_on_with_recent_news(hour: Int, brief: Brief, reports: [Report]) -> Bool {
  rules = brief.rules
  ids = range_list(0, brief.seats.size)
  faulty = ids.count(id => is_known_faulty(reports, id, hour))
  healthy = ids.count(id => is_recently_healthy(reports, id, hour, rules.healthy_for_hours))
  faulty < rules.halt_faults or faulty * 100 < rules.halt_percent * (healthy + faulty)
}

// Whether a laptop's fault report had arrived by an hour.
spec fn is_known_faulty(reports: [Report], laptop: Int, hour: Int) -> Bool {
  any report in reports {
    report.laptop == laptop and report.status == :faulty and report.arrives_at <= hour
  }
}

// Whether all that had arrived from a laptop by an hour was good, and some of it was a healthy
// report sent no more than `limit` hours before.
spec fn is_recently_healthy(reports: [Report], laptop: Int, hour: Int, limit: Int) -> Bool {
  not is_known_faulty(reports, laptop, hour) and any report in reports {
    report.laptop == laptop
      and report.status == :healthy
      and report.arrives_at <= hour
      and hour - report.sent_at <= limit
  }
}

// A rollback counts only once it has been reported.

// How many laptops had a report of their own rollback arrive by an hour.
pub spec fn reported_rollbacks(reports: [Report], laptops: Int, hour: Int) -> Int {
  range_list(0, laptops).count(id => has_reported_rollback(reports, id, hour))
}

spec fn has_reported_rollback(reports: [Report], laptop: Int, hour: Int) -> Bool {
  any report in reports {
    report.laptop == laptop and report.status == :rolled_back and report.arrives_at <= hour
  }
}
