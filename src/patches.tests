import random { Rng }

// A bent slope with noise, gaps and bushes. Points in a lattice with no noise make many ties.
fn any_patch(edit rng: Rng) -> Patch {
  (tilt, bend, noise) = (rng.between(-60, 60), rng.between(-12, 12), [0, 3, 14][rng.below(3)])
  (scatter, gaps, bushes) = (31 * rng.below(2), 0.6 * rng.float().powi(2), 0.35 * rng.float())
  var patch = Patch { words: [0; 48] }
  for slot in 0..25 {
    if rng.chance(gaps) { continue }
    east = 32 * (slot % 5 - 2) + rng.between(0, scatter)
    north = 32 * (slot / 5 - 2) + rng.between(0, scatter)
    ground = tilt * east / 32 + bend * (east * east + north * north) / 1024
    bush = if rng.chance(bushes) {
      if noise == 0 { 70 } else { rng.between(20, 120) }
    } else {
      0
    }

    rise = ground + bush + rng.between(-noise, noise)
    patch.words[slot / 5 * 8 + slot % 5] = word_of(i32(2 * east), i32(2 * north), i32(rise))
  }

  patch.words[middle] = word_of(0, 0, 0)
  patch
}

test "patches that are fitted side by side get the surfaces that they get alone" (seed: u16) {
  var rng = random.new(seed)
  all = List.filled_by(rng.below(40), _ => any_patch(edit rng))
  expect surfaces_of(all) == all.map(patch => surface_of(patch))
}

test "so do thousands of them, with every outcome" {
  set_time_limit(120s)
  var rng = random.new(1)
  all = List.filled_by(5000, _ => any_patch(edit rng))
  found = surfaces_of(all)
  expect found == all.map(patch => surface_of(patch))
  expect found.count(kind => kind is none) > 500 and found.count(kind => kind is some(:bare)) > 500
  expect found.count(kind => kind is some(:bushy)) > 500
}
