import random
import ./grid { Rect }

type Slope = Int where -150 <= it <= 150

const around = Rect { west: -reach, south: -reach, east: reach + 1, north: reach + 1 }

fn plane_from(has_sample: fn(Int, Int) -> Bool) -> Plane? {
  level = Sample { east: 0.0, north: 0.0, z: 500.0 }
  fit(Grid.filled_by(around, (x, y) => if has_sample(x, y) { level } else { none })).at(0, 0)
}

test "a slope is recovered from samples anywhere in their cells" (
  east: Slope,
  north: Slope,
  has_own: Bool,
  seed: u16,
) {
  var rng = random.new(seed)
  samples = Grid<Sample?>.filled_by(around, (x, y) => {
    if (x, y) == (0, 0) and not has_own { return none }
    (dx, dy) = (F32(rng.float() - 0.5), F32(rng.float() - 0.5))
    z = 200_000.0 + F32(east) * (F32(x) + dx) + F32(north) * (F32(y) + dy)
    Sample { east: dx, north: dy, z }
  })

  plane = fit(samples).at(0, 0) else panic("the ground should be known")
  expect (plane.z - 200_000.0).abs() < 1.0 and plane.roughness < 1.0
  expect (plane.east - F32(east)).abs() < 2.0 and (plane.north - F32(north)).abs() < 2.0
}

test "samples in a line give a plane that's level across it" {
  expect plane_from((x, _) => x == 0) == Plane { z: 500.0, east: 0.0, north: 0.0, roughness: 0.0 }
}

test "the ground isn't guessed beyond a shore" {
  expect plane_from((x, _) => x < 0) is none
  expect plane_from((x, y) => x + y > 0) is none
  expect plane_from((x, y) => x.abs() == 4 or y.abs() == 4) is not none
}

test "the ground is known just where six samples surround it" (seed: u16) {
  var rng = random.new(seed)
  places = List.filled_by(rng.between(0, 12), _ => (rng.between(-4, 4), rng.between(-4, 4)))
  is_surrounded = [(1, 1), (1, -1), (-1, 1), (-1, -1)].all(
    ((east, north)) => places.any(((x, y)) => x * east >= 0 and y * north >= 0)
  )
  is_known = plane_from((x, y) => places.has((x, y))) is not none
  expect is_known == (Set.of(places).size >= 6 and is_surrounded)
}
