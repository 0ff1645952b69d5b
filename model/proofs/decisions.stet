// What shows that the decisions' counts are the policy's.

part of decisions

spec fn weighs(verdicts: Verdicts, members: [Member], group: Int?) -> Bool {
  verdicts.healthy == reporting(members, :healthy, group)
    and verdicts.faulty == reporting(members, :faulty, group)
}

spec fn counts(tally: Tally, members: [Member], ring: Int, group: Int?) -> Bool {
  tally.laptops == ring_size(members, ring, group)
    and tally.healthy == ring_healthy(members, ring, group)
    and tally.laptops - tally.silent == ring_heard_from(members, ring, group)
}

// Each laptop is in the panel at its position, and in no other.
spec fn finds_each_panel(panels: [Panel], of_laptop: [Int]?, members: [Member]) -> Bool {
  every id, member in members {
    position = if of_laptop is some(positions) { positions.get(id) } else { some(member.seat.ring) }
    every at, panel in panels {
      (position == at)
        == (member.seat.ring == panel.ring
          and (panel.group is none or panel.group == member.seat.group))
    }
  }
}

// A panel has enough healthy laptops, or its ring hasn't opened.
spec fn holds_nothing_back(
  panel: Panel,
  members: [Member],
  rules: TeamRules,
  opened_at: [Int],
  now: Int,
) -> Bool {
  opened = opened_at.get(panel.ring) else return true
  pilot = rules.pilots.get(panel.ring) else return true
  has_enough_healthy(members, panel.ring, pilot, now - opened, panel.group)
}

// Judging the groups that are listed comes to the same as judging every hardware group.
proof fn listed_groups_are_enough(
  groups: GroupPanels,
  members: [Member],
  group_count: Int,
  rules: TeamRules,
  opened_at: [Int],
  now: Int,
) {
  spec all_clear = every panel in groups.listed {
    holds_nothing_back(panel, members, rules, opened_at, now)
  }

  require opened_at.size <= rules.pilots.size and groups.lists_everyone(members, group_count)

  claim all_clear == every ring, opened in opened_at {
    each_group_has_enough(members, group_count, ring, rules.pilots[ring], now - opened)
  }

  // A listed group that falls short holds its pilot back. One that isn't listed has no laptops.
  short = groups.listed.first_where(
    panel => not holds_nothing_back(panel, members, rules, opened_at, now)
  ) else return
  group = short.group else return
  pilot = rules.pilots[short.ring]
  hours_open = now - opened_at[short.ring]
  one_group_holds_its_pilot(members, group_count, short.ring, pilot, hours_open, group)
}

proof fn one_group_holds_its_pilot(
  members: [Member],
  group_count: Int,
  ring: Int,
  pilot: Ring,
  hours_open: Int,
  group: Int,
) {
  require 0 <= group < group_count
    and not has_enough_healthy(members, ring, pilot, hours_open, group)
  claim not each_group_has_enough(members, group_count, ring, pilot, hours_open)
}
