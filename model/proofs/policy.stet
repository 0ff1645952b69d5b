// Lemmas about where the policy leaves a rollout.

part of policy

// A report that arrives later makes no difference to what has been decided.
pub proof fn later_reports_are_ignored(
  hours: Int,
  brief: Brief,
  reports: [Report],
  later: [Report],
) {
  require every report in later { report.arrives_at >= hours }
  claim standing_after(hours, brief, reports + later) == standing_after(hours, brief, reports)

  if hours > 0 {
    later_reports_are_ignored(hours - 1, brief, reports, later)
    prove (reports + later).filter(report => report.arrives_at <= hours - 1)
      == reports.filter(report => report.arrives_at <= hours - 1)
  }
}

// A halt stands from the end of the hour in which it's called.
pub proof fn halt_is_final(hours: Int, later: Int, brief: Brief, reports: [Report]) {
  require 0 <= hours <= later
  decreases later
  claim if standing_after(later, brief, reports).halted_at is some(halted) and halted < hours {
    standing_after(hours, brief, reports).halted_at == halted
  }

  if hours < later { halt_is_final(hours, later - 1, brief, reports) }
}

// A ring's `opened_at` is the first hour by whose end it was open.
pub proof fn opened_at_is_right(ring: Int, hour: Int, hours: Int, brief: Brief, reports: [Report]) {
  spec standing = standing_after(hours, brief, reports)

  require 0 <= ring and hour < hours
  decreases max(hours, 0)

  claim (ring <= standing.ring() and standing.opened_at[ring] <= hour)
    == (hour >= 0 and ring <= standing_after(hour + 1, brief, reports).ring())

  if hours > 0 {
    opened_at_is_right(ring, min(hour, hours - 2), hours - 1, brief, reports)
  }
}
