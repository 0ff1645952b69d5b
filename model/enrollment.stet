// Decides which ring each laptop is in.

import random
import ./scenario { Picking, Ring }

// `groups` has each laptop's hardware group, and the result has each laptop's ring.
pub fn assign_rings(
  groups: [Size],
  pilots: [Ring],
  picking: Picking,
  edit rng: random.Rng,
) -> List<Int> {
  var rings = List.filled(groups.size, Int(pilots.size)), picked = 0
  queue = picking_order(groups, picking, edit rng)
  for ring, pilot in pilots {
    for laptop in queue[picked..picked + pilot.laptops] { rings[laptop] = ring }
    picked += pilot.laptops
  }

  rings
}

fn picking_order(groups: [Size], picking: Picking, edit rng: random.Rng) -> List<Int> {
  var queue = List.filled_by(groups.size, laptop => Int(laptop))
  rng.shuffle(edit queue)
  match picking {
    :at_random => {}
    :evenly_by_hardware => {
      // Each group's first laptop comes before any group's second, and so on.
      var turns = List.filled(groups.size, 0), seen = Map<Size, Int>()
      for laptop in queue {
        edit count = seen.get_or_insert(groups[laptop], 0)
        turns[laptop] = count
        count += 1
      }

      queue.sort_by_int(laptop => turns[laptop])
    }
  }

  queue
}
