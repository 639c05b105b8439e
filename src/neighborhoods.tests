import random { Rng }

// A bent slope with noise, gaps and bushes. Points in a lattice with no noise make many ties.
fn any_neighborhood(edit rng: Rng) -> Neighborhood {
  (tilt, bend, noise) = (rng.between(-60, 60), rng.between(-12, 12), [0, 3, 14][rng.below(3)])
  (scatter, gaps, bushes) = (31 * rng.below(2), 0.6 * rng.float().powi(2), 0.35 * rng.float())
  var neighborhood = Neighborhood.empty()
  for slot in 0..25 {
    if rng.chance(gaps) { continue }
    east = 32 * (slot % 5 - 2) + rng.between(0, scatter)
    north = 32 * (slot / 5 - 2) + rng.between(0, scatter)
    ground = tilt * east / 32 + bend * (east * east + north * north) / 1024
    bush = if rng.chance(bushes) {
      if noise == 0 { 70 } else { rng.between(20, 120) }
    } else {
      0
    }

    rise = ground + bush + rng.between(-noise, noise)
    neighborhood.words[slot / 5 * 8 + slot % 5] = word_of(i32(2 * east), i32(2 * north), i32(rise))
  }

  neighborhood.words[middle] = word_of(0, 0, 0)
  neighborhood
}

test "neighborhoods that are fitted side by side get the surfaces that they get alone" (seed: u16) {
  var rng = random.new(seed)
  all = List.filled_by(rng.below(40), _ => any_neighborhood(edit rng))
  expect surfaces_of(all) == all.map(neighborhood => surface_of(neighborhood))
}

test "so do thousands of them, with every outcome" {
  set_time_limit(120s)
  var rng = random.new(1)
  all = List.filled_by(5000, _ => any_neighborhood(edit rng))
  found = surfaces_of(all)
  expect found == all.map(neighborhood => surface_of(neighborhood))
  expect found.count(kind => kind is none) > 500 and found.count(kind => kind is some(:bare)) > 500
  expect found.count(kind => kind is some(:bushy)) > 500
}
