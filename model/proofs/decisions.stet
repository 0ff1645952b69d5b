// What shows that the decisions' counts are the policy's.

part of decisions

spec fn weighs(verdicts: Verdicts, members: [Member], group: Int?) -> Bool {
  verdicts.healthy == reporting(members, :healthy, group)
    and verdicts.faulty == reporting(members, :faulty, group)
}

spec fn counts(tally: Tally, members: [Member], ring: Int, group: Int?) -> Bool {
  tally.laptops == ring_size(members, ring, group)
    and tally.healthy == ring_healthy(members, ring, group)
    and tally.laptops - tally.silent == ring_heard_from(members, ring, group)
}

// These two show that judging the panels comes to the same as judging every hardware group.
proof fn one_group_holds_its_pilot(
  members: [Member],
  group_count: Int,
  ring: Int,
  pilot: Ring,
  hours_open: Int,
  group: Int,
) {
  require 0 <= group < group_count
    and not has_enough_healthy(members, ring, pilot, hours_open, group)
  claim not each_group_has_enough(members, group_count, ring, pilot, hours_open)
}

proof fn empty_groups_hold_nothing(
  members: [Member],
  group_count: Int,
  ring: Int,
  pilot: Ring,
  hours_open: Int,
) {
  require every member in members {
    member.seat.ring != ring
      or has_enough_healthy(members, ring, pilot, hours_open, member.seat.group)
  }

  claim each_group_has_enough(members, group_count, ring, pilot, hours_open)
}
