import random
import ./plain/grids { Grid }
import ./plain/ground { Sample }
import ./plain/surface as plain
import ./points

type Slope = Int where -150 <= it <= 150

const around = Rect { west: -reach, south: -reach, east: reach + 1, north: reach + 1 }

fn Surface.plane(self, at: Int, y: Int) -> Plane? {
  z = @z.at(@span.west + at, y)
  if z.is_nan() { return none }
  Plane { z, east: @east[at], north: @north[at], roughness: @roughness[at] }
}

// Every plane that these tests fit is compared with the plain version's.
fn fit(samples: Grid<Sample?>) -> Grid<Plane?> {
  (outer, area) = (samples.area, samples.area.grown(-reach))
  var heights = Ring.new(outer, 32, vacant), places = Ring.new(outer, 32, Place(0))
  heights.advance(outer.north - 1)
  places.advance(outer.north - 1)
  for y in outer.south..outer.north {
    for x in outer.west..outer.east {
      sample = samples.at(x, y) else continue
      heights.at(x, y) = i32(sample.z.to_int_clamped())
      places.at(x, y) = u16(32 * step_of(sample.east) + step_of(sample.north))
    }
  }

  var fitter = Surface.new(area), found = Grid<Plane?>.filled(area, none)
  for y in area.south..area.north {
    fitter.add_row(heights, places, y)
    for x in area.west..area.east { found.at(x, y) = fitter.plane(x - fitter.span.west, y) }
  }

  expect found.cells() == plain.fit(samples).cells().map(cell => {
    plane = cell else return none
    Plane { z: plane.z, east: plane.east, north: plane.north, roughness: plane.roughness }
  })

  found
}

fn step_of(off_center: F32) -> Int { (32.0 * off_center + 16.0).to_int_clamped() }
fn any_place(edit rng: random.Rng) -> F32 { points.off_center(rng.below(32)) }

fn plane_from(has_sample: fn(Int, Int) -> Bool) -> Plane? {
  level = Sample { east: 1.0 / 64.0, north: 1.0 / 64.0, z: 500.0 }
  fit(Grid.filled_by(around, (x, y) => if has_sample(x, y) { level } else { none })).at(0, 0)
}

test "a slope is recovered from samples anywhere in their cells" (
  east: Slope,
  north: Slope,
  has_own: Bool,
  seed: u16,
) {
  var rng = random.new(seed)
  samples = Grid<Sample?>.filled_by(around, (x, y) => {
    if (x, y) == (0, 0) and not has_own { return none }
    (dx, dy) = (any_place(edit rng), any_place(edit rng))
    z = 200_000.0 + F32(east) * (F32(x) + dx) + F32(north) * (F32(y) + dy)
    Sample { east: dx, north: dy, z: z.round() }
  })

  plane = fit(samples).at(0, 0) else panic("the ground should be known")
  expect (plane.z - 200_000.0).abs() < 1.0 and plane.roughness < 1.0
  expect (plane.east - F32(east)).abs() < 2.0 and (plane.north - F32(north)).abs() < 2.0
}

test "samples in a line give a plane that's level across it" {
  expect plane_from((x, _) => x == 0) == Plane { z: 500.0, east: 0.0, north: 0.0, roughness: 0.0 }
}

test "the ground isn't guessed beyond a shore" {
  expect plane_from((x, _) => x < 0) is none
  expect plane_from((x, y) => x + y > 0) is none
  expect plane_from((x, y) => x.abs() == 4 or y.abs() == 4) is not none
}

test "the ground is known just where six samples surround it" (seed: u16) {
  var rng = random.new(seed)
  places = List.filled_by(rng.between(0, 12), _ => (rng.between(-4, 4), rng.between(-4, 4)))
  is_surrounded = [(1, 1), (1, -1), (-1, 1), (-1, -1)].all(
    ((east, north)) => places.any(((x, y)) => x * east >= 0 and y * north >= 0)
  )
  is_known = plane_from((x, y) => places.has((x, y))) is not none
  expect is_known == (Set.of(places).size >= 6 and is_surrounded)
}

test "bent, rough and patchy ground gets the plain version's planes, to the last bit" (seed: u16) {
  var rng = random.new(seed)
  (base, noise) = ([0, 12_000, -16_000_000][rng.below(3)], [2, 30, 9000][rng.below(3)])
  (share, bend) = (0.05 + 0.95 * rng.float(), rng.between(-9, 9))
  area = Rect { west: -37, south: 0, east: rng.between(-28, 140), north: 12 }
  _ = fit(Grid<Sample?>.filled_by(area, (x, y) => {
    if not rng.chance(share) { return none }
    z = base + bend * ((x.floor_mod(20) - 10).pow(2) + (y - 6).pow(2)) + rng.below(noise)
    Sample { east: any_place(edit rng), north: any_place(edit rng), z: F32(z) }
  }))
}
