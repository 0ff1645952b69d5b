// Of 100 laptops, the last three are of a rare kind. The pilots have 4 and 20.
fn rings_for(picking: Picking, seed: Int) -> List<Int> {
  groups = List.filled_by(100, laptop => Size(if laptop < 97 { 0 } else { 1 }))
  pilots = [4, 20].map(laptops => Ring { laptops, min_hours: 0, healthy_percent: 50 })
  var rng = random.new(seed)
  assign_rings(groups, pilots, picking, edit rng)
}

test "each pilot gets its number of laptops, and the last ring gets the rest" (
  picking: Picking,
  seed: Int,
) {
  rings = rings_for(picking, seed)
  expect [0, 1, 2].map(wanted => rings.count(ring => ring == wanted)) == [4, 20, 76]
}

test "picking evenly takes from each group in turn" (seed: Int) {
  expect rings_for(:evenly_by_hardware, seed)[97..].sorted() == [0, 0, 1]
}

type FewLaptops = Int where 0 <= it <= 12

test "picking evenly never favors a group by two over another that has laptops left" (
  group_sizes: [FewLaptops; 4],
  pilot_sizes: [FewLaptops; 3],
  seed: Int,
) {
  var groups = List<Size>(), pilots = List<Ring>()
  for group, size in group_sizes { groups.grow_by(size, group) }
  for size in pilot_sizes {
    laptops = min(size, groups.size - pilots.sum(pilot => pilot.laptops))
    pilots.push(Ring { laptops, min_hours: 0, healthy_percent: 50 })
  }

  var rng = random.new(seed)
  rings = assign_rings(groups, pilots, :evenly_by_hardware, edit rng)
  var rings_by_group = List.filled(group_sizes.size, List<Int>())
  for laptop, group in groups { rings_by_group[group].push(rings[laptop]) }

  // That holds of each pilot, and of any pilots in a row.
  for last in 0..pilots.size {
    for first in 0..=last {
      shares = rings_by_group.map(own => own.count(ring => first <= ring <= last))
      for group, own in rings_by_group {
        if own.any(ring => ring > last) { expect shares.all(share => share <= shares[group] + 1) }
      }
    }
  }
}

test "picking at random usually leaves rare hardware out of a small pilot" {
  // The chance of that is (96 * 95 * 94) / (100 * 99 * 98), or 88%.
  misses =
    List.filled_by(1000, seed => rings_for(:at_random, seed)).count(rings => not rings[97..].has(0))
  expect 850 <= misses <= 915
}
