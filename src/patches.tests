import random { Rng }
import ./grid { Rect }
import ./rings { Ring, Span }

// A bent slope with noise, gaps and bushes. Points in a lattice with no noise make many ties.
fn any_patch(edit rng: Rng) -> Patch {
  (tilt, bend, noise) = (rng.between(-60, 60), rng.between(-12, 12), [0, 3, 14][rng.below(3)])
  (scatter, gaps, bushes) = (31 * rng.below(2), 0.6 * rng.float().powi(2), 0.35 * rng.float())
  var patch = Patch { words: [0; 48] }
  for slot in 0..25 {
    if rng.chance(gaps) { continue }
    east = 32 * (slot % 5 - 2) + rng.between(0, scatter)
    north = 32 * (slot / 5 - 2) + rng.between(0, scatter)
    ground = tilt * east / 32 + bend * (east * east + north * north) / 1024
    bush = if rng.chance(bushes) {
      if noise == 0 { 70 } else { rng.between(20, 120) }
    } else {
      0
    }

    rise = ground + bush + rng.between(-noise, noise)
    patch.words[slot / 5 * 8 + slot % 5] = word_of(i32(2 * east), i32(2 * north), i32(rise))
  }

  patch.words[middle] = word_of(0, 0, 0)
  patch
}

test "patches that are fitted side by side get the surfaces that they get alone" (seed: u16) {
  var rng = random.new(seed)
  all = List.filled_by(rng.below(40), _ => any_patch(edit rng))
  expect surfaces_of(all) == all.map(patch => surface_of(patch))
}

test "so do thousands of them, with every outcome" {
  set_time_limit(120s)
  var rng = random.new(1)
  all = List.filled_by(5000, _ => any_patch(edit rng))
  found = surfaces_of(all)
  expect found == all.map(patch => surface_of(patch))
  expect found.count(kind => kind is none) > 500 and found.count(kind => kind is some(:bare)) > 500
  expect found.count(kind => kind is some(:bushy)) > 500
}

// Bisects between a plane that `planes.arched` lifts and one that it leaves, and returns the last
// that it lifts.
fn last_arched(samples: Nearby, lifted: F32, left: F32, plane_at: fn(F32) -> Plane) -> Plane? {
  if not is_arched(samples, plane_at(lifted)) or is_arched(samples, plane_at(left)) { return none }
  var inside = lifted, outside = left
  for _ in 0..60 {
    half = (inside + outside) / 2.0
    if is_arched(samples, plane_at(half)) { inside = half } else { outside = half }
  }

  plane_at(inside)
}

fn is_arched(samples: Nearby, plane: Plane) -> Bool { planes.arched(samples, 0, 2, plane) != plane }

test "a gap that's only just worth arching is left to the plain fit" {
  set_time_limit(120s)
  var rng = random.new(1), tried = 0
  for _ in 0..150 {
    (base, tilt) = ([0, 0, 12_000, -16_000_000][rng.below(4)], rng.between(-900, 900))
    area = Rect { west: -4, south: -4, east: 5, north: 5 }
    var heights = Ring.new(area, 16, vacant), places = Ring.new(area, 16, Place(0))
    heights.advance(4)
    places.advance(4)
    for y in -2..=2 {
      for x in -2..=2 {
        if (x, y) == (0, 0) or rng.chance(0.3) { continue }
        heights.at(x, y) = i32(base + tilt * x - 6 * (x * x + y * y) + rng.below(20))
        places.at(x, y) = 16 * 32 + u16(rng.below(32))
      }
    }

    samples = Nearby.new(heights, places, Span { west: 0, size: 16 }, 0)
    low = Plane { z: F32(base) - 60.3, east: 0.0, north: 0.0, roughness: 40.0 }
    for plane in [
      last_arched(samples, low.z, low.z + 150.0, z => Plane { ..low, z }),
      last_arched(samples, 40.0, 0.0, roughness => Plane { ..low, roughness }),
    ] {
      expect may_arch(samples, [Gap { at: 0, plane: plane else continue }]) == [true]
      tried += 1
    }
  }

  expect tried > 200
}
