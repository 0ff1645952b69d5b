// A panel is the laptops of one hardware group in one ring. Only those that have laptops are
// listed, since a table of every ring and every group could be far larger than the fleet.

import ./member { Member, Seat }

pub type Panels {
  // The seat that each panel's laptops have.
  pub readonly seats: List<Seat>,
  // The position of each laptop's panel.
  pub readonly of_laptop: List<Int>,
}
  claim every panel in @of_laptop { 0 <= panel < @seats.size }
  claim every later in 0..@seats.size {
    every at in 0..later { @seats[at] != @seats[later] }
  }

// `laptops` has each laptop's seat.
pub fn Panels.new(laptops: [Seat]) -> Panels {
  claim result.of_laptop.size == laptops.size
  claim every id, seat in laptops { result.seats[result.of_laptop[id]] == seat }
  claim every seat in result.seats { laptops.has(seat) }

  var positions = Map<Seat, Int>(), seats = List<Seat>(), of_laptop = List<Int>()
  for id, seat in laptops {
    invariant every at, listed in seats { positions.get(listed) == at and laptops.has(listed) }
    invariant every listed, at in positions { seats.get(at) == listed }
    invariant of_laptop.size == id
      and every done in 0..id { seats.get(of_laptop[done]) == laptops[done] }

    if positions.get(seat) is some(panel) {
      of_laptop.push(panel)
    } else {
      positions[seat] = seats.size
      of_laptop.push(seats.size)
      seats.push(seat)
    }
  }

  Panels { seats, of_laptop }
}

pub spec fn Panels.lists_everyone(self, members: [Member], group_count: Int) -> Bool {
  @of_laptop.size == members.size
    and (every id, member in members { @seats.get(@of_laptop[id]) == member.seat })
    and every seat in @seats { seat.group < group_count }
}
