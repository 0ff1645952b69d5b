// Of 100 laptops, the last three are of a rare kind. The pilots have 4 and 20.
fn rings_for(picking: Picking, seed: Int) -> List<Int> {
  groups = List.filled_by(100, laptop => Size(if laptop < 97 { 0 } else { 1 }))
  pilots = [4, 20].map(laptops => Ring { laptops, min_hours: 0, healthy_percent: 50 })
  var rng = random.new(seed)
  assign_rings(groups, pilots, picking, edit rng)
}

test "each pilot gets its number of laptops, and the last ring gets the rest" (
  picking: Picking,
  seed: Int,
) {
  rings = rings_for(picking, seed)
  expect [0, 1, 2].map(wanted => rings.count(ring => ring == wanted)) == [4, 20, 76]
}

test "picking evenly takes from each group in turn" (seed: Int) {
  expect rings_for(:evenly_by_hardware, seed)[97..].sorted() == [0, 0, 1]
}

test "picking at random usually leaves rare hardware out of a small pilot" {
  // The chance of that is (96 * 95 * 94) / (100 * 99 * 98), or 88%.
  misses =
    List.filled_by(1000, seed => rings_for(:at_random, seed)).count(rings => not rings[97..].has(0))
  expect 850 <= misses <= 915
}
