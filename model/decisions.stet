// Whether the team's records call for a halt, or for the next ring.

import ./member { Member }
import ./panels { Panels }
import ./policy {
  each_group_has_enough, has_enough_healthy, reporting, ring_healthy, ring_heard_from, ring_size,
}
import ./reports { Status }
import ./scenario { Ring, TeamRules }

part proofs/decisions

pub fn should_halt(members: [Member], group_count: Size, rules: TeamRules) -> Bool {
  claim result == policy.calls_for_halt(members, group_count, rules)

  groups = if rules.judges_each_group { weigh_groups(members, group_count) } else { [] }
  weigh(members).is_alarming(rules) or groups.any(group => group.is_alarming(rules))
}

// The laptops that have given a verdict, in the whole fleet or in one hardware group. Those that
// haven't, or have lapsed, are left out so that they can't dilute the faults.
data Verdicts { healthy: Int = 0, faulty: Int = 0 }

fn Verdicts.add(edit self, status: Status) {
  if status == :healthy { @healthy += 1 }
  if status == :faulty { @faulty += 1 }
}

fn Verdicts.is_alarming(self, rules: TeamRules) -> Bool {
  @faulty >= rules.halt_faults and @faulty * 100 >= rules.halt_percent * (@healthy + @faulty)
}

fn weigh(members: [Member]) -> Verdicts {
  claim weighs(result, members, none)

  var verdicts = Verdicts {}
  for member in members { verdicts.add(member.status) }

  verdicts
}

fn weigh_groups(members: [Member], group_count: Size) -> List<Verdicts> {
  claim result.size == group_count
  claim every group in 0..group_count { weighs(result[group], members, group) }

  var groups = List.filled(group_count, Verdicts {})
  for member in members { groups[member.seat.group].add(member.status) }

  groups
}

// `opened_at` has the hour in which each ring opened, up to the newest.
pub fn should_widen(
  members: [Member],
  group_count: Size,
  panels: Panels,
  rules: TeamRules,
  opened_at: [Int],
  now: Int,
) -> Bool {
  proved require not opened_at.is_empty() and panels.lists_everyone(members, group_count)
  claim result == policy.has_passed(members, group_count, rules, opened_at, now)

  newest = opened_at.size - 1
  pilot = rules.pilots.get(newest) else return false
  if now - opened_at[newest] < pilot.min_hours { return false }

  every_pilot_clears(members, rules, opened_at, now)
    and (not rules.judges_each_group
      or every_panel_clears(members, group_count, panels, rules, opened_at, now))
}

// The laptops of one pilot, or of one hardware group in it. Each pilot is judged by itself, or
// one's good news could make up for another's faults or silence.
data Tally { laptops: Int = 0, healthy: Int = 0, silent: Int = 0 }

fn Tally.add(edit self, status: Status) {
  @laptops += 1
  if status == :healthy { @healthy += 1 }
  if status == :silent { @silent += 1 }
}

fn Tally.clears(self, pilot: Ring, hours_open: Int) -> Bool {
  is_out_of_patience = 0 < pilot.patience_hours <= hours_open

  // If most are silent, all stay in, since the update may be what has cut them off.
  left_out = if is_out_of_patience and @silent * 2 <= @laptops { @silent } else { 0 }
  @healthy * 100 >= pilot.healthy_percent * (@laptops - left_out)
}

// Whether each pilot that has opened has its share of healthy laptops.
fn every_pilot_clears(members: [Member], rules: TeamRules, opened_at: [Int], now: Int) -> Bool {
  proved require opened_at.size <= rules.pilots.size
  claim result == every ring, opened in opened_at {
    has_enough_healthy(members, ring, rules.pilots[ring], now - opened, none)
  }

  var tallies = List.filled(opened_at.size, Tally {})
  for at, member in members {
    invariant tallies.size == opened_at.size
      and every ring, tally in tallies { counts(tally, members[..at], ring, none) }

    if member.seat.ring < opened_at.size { tallies[member.seat.ring].add(member.status) }
  }

  for ring, tally in tallies {
    if not tally.clears(rules.pilots[ring], now - opened_at[ring]) { return false }
  }

  true
}

// The same, for each hardware group in each of those pilots.
fn every_panel_clears(
  members: [Member],
  group_count: Size,
  panels: Panels,
  rules: TeamRules,
  opened_at: [Int],
  now: Int,
) -> Bool {
  proved require opened_at.size <= rules.pilots.size
  proved require panels.lists_everyone(members, group_count)
  claim result == every ring, opened in opened_at {
    each_group_has_enough(members, group_count, ring, rules.pilots[ring], now - opened)
  }

  var tallies = List.filled(panels.seats.size, Tally {})
  for id, member in members {
    invariant tallies.size == panels.seats.size and every panel, seat in panels.seats {
      counts(tallies[panel], members[..id], seat.ring, seat.group)
    }

    tallies[panels.of_laptop[id]].add(member.status)
  }

  for panel, seat in panels.seats {
    invariant every done in panels.seats[..panel] {
      done.ring >= opened_at.size
        or (done.ring >= 0
          and has_enough_healthy(
            members,
            done.ring,
            rules.pilots[done.ring],
            now - opened_at[done.ring],
            done.group,
          ))
    }

    if seat.ring >= opened_at.size { continue }
    pilot = rules.pilots[seat.ring]
    hours_open = now - opened_at[seat.ring]
    if not tallies[panel].clears(pilot, hours_open) {
      proof one_group_holds_its_pilot(
        members, group_count, seat.ring, pilot, hours_open, seat.group,
      )
      return false
    }
  }

  prove every ring, opened in opened_at {
    each_group_has_enough(members, group_count, ring, rules.pilots[ring], now - opened)
  } by {
    empty_groups_hold_nothing(members, group_count, ring, rules.pilots[ring], now - opened)
  }

  true
}
