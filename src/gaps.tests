import random
import ./grid { Rect }
import ./lows { Place, vacant }
import ./rings { Ring, Span }

// Bisects between a plane that `planes.arched` lifts and one that it leaves, and returns the last
// that it lifts.
fn last_arched(samples: Nearby, lifted: F32, left: F32, plane_at: fn(F32) -> Plane) -> Plane? {
  if not is_arched(samples, plane_at(lifted)) or is_arched(samples, plane_at(left)) { return none }
  var inside = lifted, outside = left
  for _ in 0..60 {
    half = (inside + outside) / 2.0
    if is_arched(samples, plane_at(half)) { inside = half } else { outside = half }
  }

  plane_at(inside)
}

fn is_arched(samples: Nearby, plane: Plane) -> Bool { planes.arched(samples, 0, 2, plane) != plane }

test "a gap that's only just worth arching is left to the plain fit" {
  set_time_limit(120s)
  var rng = random.new(1), tried = 0
  for _ in 0..150 {
    (base, tilt) = ([0, 0, 12_000, -16_000_000][rng.below(4)], rng.between(-900, 900))
    area = Rect { west: -4, south: -4, east: 5, north: 5 }
    var heights = Ring.new(area, 16, vacant), places = Ring.new(area, 16, Place(0))
    heights.advance(4)
    places.advance(4)
    for y in -2..=2 {
      for x in -2..=2 {
        if (x, y) == (0, 0) or rng.chance(0.3) { continue }
        heights.at(x, y) = i32(base + tilt * x - 6 * (x * x + y * y) + rng.below(20))
        places.at(x, y) = 16 * 32 + u16(rng.below(32))
      }
    }

    samples = Nearby.new(heights, places, Span { west: 0, size: 16 }, 0)
    low = Plane { z: F32(base) - 60.3, east: 0.0, north: 0.0, roughness: 40.0 }
    for plane in [
      last_arched(samples, low.z, low.z + 150.0, z => Plane { ..low, z }),
      last_arched(samples, 40.0, 0.0, roughness => Plane { ..low, roughness }),
    ] {
      expect may_arch(samples, [Gap { at: 0, plane: plane else continue }]) == [true]
      tried += 1
    }
  }

  expect tried > 200
}
