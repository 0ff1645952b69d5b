import ./outcome { Known }
import ./reports { Status }
import ./scenario { Ring }

fn two_pilots(healthy_percent: Int = 75, min_hours: Int = 0) -> TeamRules {
  pilot = Ring { laptops: 4, min_hours, healthy_percent }
  TeamRules { pilots: [pilot, pilot], halt_faults: 2 }
}

// There are three rings of four laptops, and the last laptop of each is in hardware group 1.
fn new_team() -> Team {
  seats = List.filled_by(12, id => Seat { group: if id % 4 == 3 { 1 } else { 0 }, ring: id / 4 })
  Team.new(seats, 2)
}

fn Team.hear_from(edit self, laptops: [Int], status: Status) {
  for laptop in laptops {
    @receive(Report { laptop, status, sent_at: 0, arrives_at: 0 }, 0)
  }
}

test "neither silence nor news of an installation widens, however long it lasts" {
  var team = new_team()
  team.decide(two_pilots(1), 1_000_000)
  team.hear_from([0, 1, 2, 3], :installed)
  team.decide(two_pilots(1), 2_000_000)
  expect team.ring() == 0 and team.order_for(3) == :update and team.order_for(4) == :wait
}

test "a ring passes with its share of healthy laptops, and each laptop counts once" {
  var team = new_team()
  team.hear_from([0, 1, 1, 1], :healthy)
  team.decide(two_pilots(), 5)
  expect team.ring() == 0
  team.hear_from([2], :healthy)
  team.decide(two_pilots(), 6)
  expect team.ring() == 1 and team.order_for(7) == :update and team.order_for(8) == :wait
}

test "an earlier ring's good news doesn't make up for the newest ring's silence" {
  var team = new_team()
  team.hear_from([0, 1, 2, 3], :healthy)
  for now in 0..10 { team.decide(two_pilots(25), now) }
  expect team.ring() == 1
}

test "each ring lasts its least time, and nothing follows the last" {
  var team = new_team(), rings = List<Int>()
  team.hear_from(List.filled_by(12, laptop => laptop), :healthy)
  for now in 0..8 {
    team.decide(two_pilots(min_hours: 2), now)
    rings.push(team.ring())
  }

  expect rings == [0, 0, 1, 1, 2, 2, 2, 2]
}

test "a halt wins over widening, even if old good news arrives after the faults" {
  var team = new_team()
  team.hear_from([0, 1], :faulty)
  team.hear_from([0, 1, 2, 3], :healthy)
  team.decide(two_pilots(50), 7)
  team.decide(two_pilots(50), 8)
  expect team.halted_at == 7 and team.ring() == 0
  expect team.order_for(0) == :halt and team.order_for(11) == :halt
}

test "the share of faults is taken among the laptops that gave a verdict" {
  (halt_percent, halts) = each((50, true), (51, false))
  var team = new_team()
  team.hear_from([0], :faulty)
  team.hear_from([1], :healthy)
  team.hear_from([2], :installed)
  team.decide(TeamRules { ..two_pilots(), halt_faults: 1, halt_percent }, 0)
  expect (team.halted_at is not none) == halts
}

test "when each group is judged, a rare one's silence holds the ring and its fault halts" {
  judges_each_group = each(false, true)
  rules = TeamRules { ..two_pilots(), halt_faults: 1, halt_percent: 50, judges_each_group }
  var team = new_team()
  team.hear_from([0, 1, 2], :healthy)
  team.decide(rules, 0)
  expect (team.ring() == 0) == judges_each_group
  team.hear_from([3], :faulty)
  team.decide(rules, 1)
  expect (team.halted_at == 1) == judges_each_group
}

// Returns laptop 0's status in each of 40 hours, with a limit of 24. Each report is a status, the
// hour in which it's sent and the one in which it arrives.
fn statuses_after(reports: [(Status, Int, Int)]) -> List<Status> {
  var team = new_team(), statuses = List<Status>()
  for now in 0..40 {
    for (status, sent_at, arrives_at) in reports {
      if arrives_at == now {
        team.receive(Report { laptop: 0, status, sent_at, arrives_at }, now)
      }
    }

    team.lapse_old_news(TeamRules { ..two_pilots(), healthy_for_hours: 24 }, now)
    statuses.push(team.members[0].status)
  }

  statuses
}

fn hours(count: Size, status: Status) -> List<Status> { List.filled(count, status) }

test "of two healthy reports, the one that was sent last decides" {
  expect statuses_after([(:healthy, 12, 13), (:healthy, 10, 20)])
    == hours(13, :silent) + hours(24, :healthy) + hours(3, :lapsed)
}

test "a fault report never lapses, and no good news replaces it" {
  expect statuses_after([(:healthy, 12, 13), (:healthy, 10, 20), (:faulty, 14, 15)])
    == hours(13, :silent) + hours(2, :healthy) + hours(25, :faulty)
}

test "only a fault, a rollback or a healthy report that counts ends a lapse" {
  (status, sent_at, then) = each(
    (Status.installed, 0, Status.lapsed),
    (Status.healthy, 1, Status.lapsed),
    (Status.healthy, 5, Status.lapsed),
    (Status.healthy, 15, Status.healthy),
    (Status.faulty, 3, Status.faulty),
    (Status.rolled_back, 3, Status.rolled_back),
  )

  expect statuses_after([(:healthy, 2, 2), (status, sent_at, 30)])
    == hours(2, :silent) + hours(25, :healthy) + hours(3, :lapsed) + hours(10, then)
}

test "a rollback report replaces any other, and never lapses" {
  status = each(Status.installed, Status.healthy, Status.faulty)
  expect statuses_after([(status, 2, 2), (:rolled_back, 5, 6)])
    == hours(2, :silent) + hours(4, status) + hours(34, :rolled_back)
  expect statuses_after([(:healthy, 2, 2), (:rolled_back, 3, 30)])
    == hours(2, :silent) + hours(25, :healthy) + hours(3, :lapsed) + hours(10, :rolled_back)
}

test "a rollback report outranks any report that it overtook" {
  status = each(Status.installed, Status.healthy, Status.faulty)
  expect statuses_after([(:rolled_back, 10, 11), (status, 7, 20)])
    == hours(11, :silent) + hours(29, :rolled_back)
}

test "laptops that have rolled back count only as installed, and the halt stands" {
  var team = new_team()
  team.hear_from([0, 1], :faulty)
  team.hear_from([2, 3], :healthy)
  team.decide(two_pilots(25), 7)
  team.hear_from([0, 1, 2], :rolled_back)
  team.decide(two_pilots(25), 8)
  expect team.halted_at == 7 and team.ring() == 0
  expect outcome.snapshot([], team, 0).known
    == Known { offered: 4, installed: 4, healthy: 1, rolled_back: 3 }
}

// Laptop 3 last reported healthy at hour 0, and these others at hour 1.
fn team_with_old_news(laptops: [Int]) -> Team {
  var team = new_team()
  team.hear_from([3], :healthy)
  for laptop in laptops {
    team.receive(Report { laptop, status: :healthy, sent_at: 1, arrives_at: 1 }, 1)
  }

  team
}

test "a lapsed laptop is still one of its ring and its group, but isn't healthy for either" {
  (healthy_percent, judges_each_group, ring) = each((75, false, 1), (76, false, 0), (75, true, 0))
  rules = TeamRules { ..two_pilots(healthy_percent), judges_each_group, healthy_for_hours: 24 }
  var team = team_with_old_news([0, 1, 2])
  team.lapse_old_news(rules, 25)
  team.decide(rules, 25)
  expect team.ring() == ring
}

test "a lapsed laptop stops diluting its own group's faults" {
  rules = TeamRules {
    pilots: [],
    halt_faults: 1,
    halt_percent: 51,
    judges_each_group: true,
    healthy_for_hours: 24,
  }

  var team = team_with_old_news([0, 1, 2])
  team.hear_from([7], :faulty)
  for now in 1..30 {
    team.lapse_old_news(rules, now)
    team.decide(rules, now)
  }

  expect team.halted_at == 25
}
