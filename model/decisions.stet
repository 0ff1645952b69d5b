// Whether the team's records call for a halt, or for the next ring.

import ./member { Member }
import ./panels { GroupPanels, Panel }
import ./policy {
  each_group_has_enough, has_enough_healthy, reporting, ring_healthy, ring_heard_from, ring_size,
}
import ./reports { Status }
import ./scenario { Ring, TeamRules }

part proofs/decisions

pub fn should_halt(members: [Member], group_count: Size, rules: TeamRules) -> Bool {
  claim result == policy.calls_for_halt(members, group_count, rules)

  groups = if rules.judges_each_group { weigh_groups(members, group_count) } else { [] }
  weigh(members).is_alarming(rules) or groups.any(group => group.is_alarming(rules))
}

// The laptops that have given a verdict, in the whole fleet or in one hardware group. Those that
// haven't, or have lapsed, are left out so that they can't dilute the faults.
data Verdicts { healthy: Int = 0, faulty: Int = 0 }

fn Verdicts.add(edit self, status: Status) {
  if status == :healthy { @healthy += 1 }
  if status == :faulty { @faulty += 1 }
}

fn Verdicts.is_alarming(self, rules: TeamRules) -> Bool {
  @faulty >= rules.halt_faults and @faulty * 100 >= rules.halt_percent * (@healthy + @faulty)
}

fn weigh(members: [Member]) -> Verdicts {
  claim weighs(result, members, none)

  var verdicts = Verdicts {}
  for member in members { verdicts.add(member.status) }

  verdicts
}

fn weigh_groups(members: [Member], group_count: Size) -> List<Verdicts> {
  claim result.size == group_count
  claim every group in 0..group_count { weighs(result[group], members, group) }

  var groups = List.filled(group_count, Verdicts {})
  for member in members { groups[member.seat.group].add(member.status) }

  groups
}

// `opened_at` has the hour in which each ring opened, up to the newest.
pub fn should_widen(
  members: [Member],
  group_count: Size,
  groups: GroupPanels,
  rules: TeamRules,
  opened_at: [Int],
  now: Int,
) -> Bool {
  proved require not opened_at.is_empty() and groups.lists_everyone(members, group_count)
  claim result == policy.has_passed(members, group_count, rules, opened_at, now)

  newest = opened_at.size - 1
  pilot = rules.pilots.get(newest) else return false
  if now - opened_at[newest] < pilot.min_hours { return false }

  proof listed_groups_are_enough(groups, members, group_count, rules, opened_at, now)
  pilots = List.filled_by(opened_at.size, ring => Panel { ring, group: none })
  every_panel_clears(pilots, none, members, rules, opened_at, now)
    and (not rules.judges_each_group
      or every_panel_clears(groups.listed, groups.of_laptop, members, rules, opened_at, now))
}

// Whether each of these panels has its share of healthy laptops, if its ring has opened.
// `of_laptop` has the position of each laptop's panel, or is none if that's just its ring.
fn every_panel_clears(
  panels: [Panel],
  of_laptop: [Int]?,
  members: [Member],
  rules: TeamRules,
  opened_at: [Int],
  now: Int,
) -> Bool {
  proved require opened_at.size <= rules.pilots.size
  proved require finds_each_panel(panels, of_laptop, members)

  claim result
    == every panel in panels { holds_nothing_back(panel, members, rules, opened_at, now) }

  var tallies = List.filled(panels.size, Tally {})
  for id, member in members {
    invariant tallies.size == panels.size and every at, panel in panels {
      panel.ring >= opened_at.size or counts(tallies[at], members[..id], panel.ring, panel.group)
    }

    if member.seat.ring >= opened_at.size { continue }
    at = if of_laptop is some(positions) { positions[id] } else { member.seat.ring }
    tallies[at].add(member.status)
  }

  for at, panel in panels {
    if panel.ring >= opened_at.size { continue }
    hours_open = now - opened_at[panel.ring]
    if not tallies[at].clears(rules.pilots[panel.ring], hours_open) { return false }
  }

  true
}

// The laptops of one panel. Each is judged by itself, or one's good news could make up for
// another's faults or silence.
data Tally { laptops: Int = 0, healthy: Int = 0, silent: Int = 0 }

fn Tally.add(edit self, status: Status) {
  @laptops += 1
  if status == :healthy { @healthy += 1 }
  if status == :silent { @silent += 1 }
}

fn Tally.clears(self, pilot: Ring, hours_open: Int) -> Bool {
  is_out_of_patience = 0 < pilot.patience_hours <= hours_open

  // If most are silent, all stay in, since the update may be what has cut them off.
  left_out = if is_out_of_patience and @silent * 2 <= @laptops { @silent } else { 0 }
  @healthy * 100 >= pilot.healthy_percent * (@laptops - left_out)
}
