// A panel is some laptops that have to meet a share by themselves: a whole pilot, or one hardware
// group in it.

import ./member { Member, Seat }

// A `group` of none stands for the whole ring.
pub data Panel { ring: Int, group: Int? }

// The panel of each hardware group in each ring. Only those that have laptops are listed, since a
// table of every ring and every group could be far larger than the fleet.
pub type GroupPanels {
  pub readonly listed: List<Panel>,
  // The position of each laptop's panel.
  pub readonly of_laptop: List<Int>,
}
  claim every at in @of_laptop { 0 <= at < @listed.size }
  claim every later in 0..@listed.size {
    every at in 0..later { @listed[at] != @listed[later] }
  }

// `laptops` has each laptop's seat.
pub fn GroupPanels.new(laptops: [Seat]) -> GroupPanels {
  claim result.of_laptop.size == laptops.size
  claim every id, seat in laptops { is_panel_of(result.listed[result.of_laptop[id]], seat) }
  claim every panel in result.listed {
    any seat in laptops { is_panel_of(panel, seat) }
  }

  var positions = Map<Seat, Int>(), seats = List<Seat>(), of_laptop = List<Int>()
  for id, seat in laptops {
    invariant every at, listed in seats { positions.get(listed) == at and laptops.has(listed) }
    invariant every listed, at in positions { seats.get(at) == listed }
    invariant of_laptop.size == id
      and every done in 0..id { seats.get(of_laptop[done]) == laptops[done] }

    if positions.get(seat) is some(at) {
      of_laptop.push(at)
    } else {
      positions[seat] = seats.size
      of_laptop.push(seats.size)
      seats.push(seat)
    }
  }

  listed = seats.map(seat => Panel { ring: seat.ring, group: Int(seat.group) })
  GroupPanels { listed, of_laptop }
}

spec fn is_panel_of(panel: Panel, seat: Seat) -> Bool {
  panel.ring == seat.ring and panel.group == seat.group
}

pub spec fn GroupPanels.lists_everyone(self, members: [Member], group_count: Int) -> Bool {
  @of_laptop.size == members.size
    and (every id, member in members { is_panel_of(@listed[@of_laptop[id]], member.seat) })
    and every panel in @listed { panel.group is some(group) and 0 <= group < group_count }
}
