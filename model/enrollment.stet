// Decides which ring each laptop is in.

import random
import ./scenario { Picking, Ring }

// `groups` has each laptop's hardware group, and the result has each laptop's ring.
pub fn assign_rings(
  groups: [Size],
  pilots: [Ring],
  picking: Picking,
  edit rng: random.Rng,
) -> List<Int> {
  claim result.size == groups.size

  // A pilot that asks for any laptops has one.
  claim if every pilot in pilots { pilot.laptops >= 1 } {
    every ring in 0..pilots.size { result.has(ring) }
  }

  var rings = List.filled(groups.size, Int(pilots.size)), picked = 0
  queue = picking_order(groups, picking, edit rng)
  for ring, pilot in pilots {
    invariant rings.size == groups.size and 0 <= picked <= queue.size
    invariant every earlier in 0..ring {
      pilots[earlier].laptops < 1 or any at in 0..picked { rings[queue[at]] == earlier }
    }

    spec was = rings
    for laptop in queue[picked..picked + pilot.laptops] {
      invariant every place in 0..picked { rings[queue[place]] == was[queue[place]] }

      rings[laptop] = ring
    }

    // The first laptop that it picked shows that this pilot isn't empty.
    prove if pilot.laptops >= 1 { rings[queue[picked]] == ring }
    picked += pilot.laptops
  }

  rings
}

fn picking_order(groups: [Size], picking: Picking, edit rng: random.Rng) -> List<Int> {
  // Each laptop is in it once.
  claim result.size == groups.size and every laptop in result { 0 <= laptop < groups.size }
  claim every later in 0..result.size {
    every at in 0..later { result[at] != result[later] }
  }

  var queue = List.filled_by(groups.size, laptop => Int(laptop))
  rng.shuffle(edit queue)
  match picking {
    :at_random => {}
    :evenly_by_hardware => {
      // Each group's first laptop comes before any group's second, and so on. The groups keep the
      // order of their first laptops in every round, since a pilot may begin partway through one.
      var turns = List.filled(groups.size, 0), next_turns = Map<Size, Int>()
      for at, laptop in queue {
        edit turn = next_turns.get_or_insert(groups[laptop], at)
        turns[laptop] = turn
        turn += queue.size
      }

      queue.sort_by_int(laptop => turns[laptop])
    }
  }

  queue
}
