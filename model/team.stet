// The device team. It has a list of its laptops and the reports that have reached it, and it can't
// see a laptop, the fault or the post.

import ./decisions
import ./member { Member, Seat }
import ./panels { GroupPanels }
import ./policy { as_reported, is_fresh, last_healthy_at, latest_news, status_at }
import ./reports { Report }
import ./scenario { TeamRules }
import ./updater { Order }

pub type Team {
  pub readonly members: List<Member>,
  pub readonly group_count: Size,
  panels: GroupPanels,
  // Every report so far, in the order in which they arrived.
  pub readonly inbox: List<Report> = [],
  // The hour in which each ring opened, up to the newest.
  pub readonly opened_at: List<Int> = [0],
  pub readonly halted_at: Int? = none,
}
  claim not @opened_at.is_empty()
  claim @panels.lists_everyone(@members, @group_count)
  // A laptop is silent on the team's list until a report of its own says otherwise.
  claim every laptop, member in @members {
    member.status == :silent or any report in @inbox {
      report.laptop == laptop and report.status == as_reported(member.status)
    }
  }
  // No report hides a fault that another has told of, unless it says that the laptop is repaired.
  claim every report in @inbox {
    0 <= report.laptop < @members.size
      and (report.status != :faulty or @members[report.laptop].status is :faulty | :rolled_back)
  }
  claim every laptop, member in @members {
    as_reported(member.status) == latest_news(@inbox, laptop)
  }
  claim every laptop, member in @members {
    member.healthy_sent_at == last_healthy_at(@inbox, laptop)
  }
  claim every method {
    @seats() == (old self).seats() and @group_count == old @group_count
  }
  // A halt is final, and only a decision halts or widens.
  claim every method {
    if old @halted_at is not none {
      @halted_at == old @halted_at and @opened_at == old @opened_at
    }
  }
  claim every method except [decide] {
    @halted_at == old @halted_at and @opened_at == old @opened_at
  }

pub fn Team.new(seats: [Seat], group_count: Size) -> Team {
  require seats.all(seat => seat.group < group_count)
  claim result.seats() == seats

  members = seats.map(seat => Member { seat })
  Team { members, group_count, panels: GroupPanels.new(seats) }
}

pub spec fn Team.seats(self) -> [Seat] { @members.map(member => member.seat) }

// The newest ring that has been offered the update.
pub fn Team.ring(self) -> Int { @opened_at.size - 1 }

pub fn Team.has_opened(self, ring: Int) -> Bool { ring < @opened_at.size }

pub fn Team.order_for(self, laptop: Int) -> Order {
  if @halted_at is not none {
    :halt
  } else if @has_opened(@members[laptop].seat.ring) {
    :update
  } else {
    :wait
  }
}

pub fn Team.receive(edit self, report: Report, now: Int) {
  proved require report.arrives_at <= now
  claim @inbox == old @inbox + [report]
  claim every laptop, member in @members {
    member.status != :lapsed or member == (old @members)[laptop]
  }

  @members[report.laptop].hear(report)
  @inbox.push(report)
}

// Call this in each hour, once its reports have been received, since one may be old on arrival.
pub fn Team.lapse_old_news(edit self, rules: TeamRules, now: Int) {
  proved require @lapsed_only_when_due(rules, now)
  claim @is_current(rules, now) and @inbox == old @inbox

  if rules.healthy_for_hours == 0 { return }
  for edit member in @members { member.lapse_if_older_than(rules.healthy_for_hours, now) }
}

// Halts, widens by one ring or waits.
pub fn Team.decide(edit self, rules: TeamRules, now: Int) {
  spec halts = policy.calls_for_halt(old @members, old @group_count, rules)
  spec widens = old @halted_at is none
    and not halts
    and policy.has_passed(old @members, old @group_count, rules, old @opened_at, now)

  claim if old @halted_at is none {
    @halted_at == if halts { some(now) } else { none }
  }

  claim @opened_at == if widens { old @opened_at + [now] } else { old @opened_at }
  claim @members == old @members and @inbox == old @inbox

  if @halted_at is not none { return }

  if decisions.should_halt(@members, @group_count, rules) {
    @halted_at = now
  } else if decisions.should_widen(@members, @group_count, @panels, rules, @opened_at, now) {
    @opened_at.push(now)
  }
}

pub spec fn Team.is_current(self, rules: TeamRules, now: Int) -> Bool {
  every laptop, member in @members { member.status == status_at(@inbox, laptop, rules, now) }
}

pub spec fn Team.lapsed_only_when_due(self, rules: TeamRules, now: Int) -> Bool {
  every member in @members {
    member.status != :lapsed
      or (member.healthy_sent_at is some(sent_at) and not is_fresh(sent_at, rules, now))
  }
}
