// The team's record of one laptop, and how reports and time change it.

import ./reports { Report, Status }

// A laptop's place in the rollout. `group` is the position of its hardware group.
pub data Seat { group: Size, ring: Int }

pub data Member {
  seat: Seat,
  status: Status = :silent,
  // When it sent the newest of its healthy reports that have arrived.
  healthy_sent_at: Int? = none,
}

pub fn Member.hear(edit self, report: Report) {
  @status = after_hearing(@status, report.status)
  if report.status == :healthy {
    @healthy_sent_at = max(report.sent_at, @healthy_sent_at else report.sent_at)
  }
}

// A report that was overtaken is older news than the one that overtook it.
table after_hearing(known: Status, news: Status) -> Status {
  :rolled_back | _            => :rolled_back
  _            | :rolled_back => :rolled_back
  :faulty      | _            => :faulty
  _            | :faulty      => :faulty
  _            | :healthy     => :healthy
  :silent      | :installed   => :installed
  else                        => known
}

pub fn Member.lapse_if_older_than(edit self, hours: Int, now: Int) {
  if @status == :healthy and @healthy_sent_at is some(sent_at) and now - sent_at > hours {
    @status = :lapsed
  }
}
