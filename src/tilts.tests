import random
import ./plain/grids { Grid }
import ./plain/tilts as plain

type Slope = Int where -70 <= it <= 70

const area = Rect { west: -9, south: -2, east: 11, north: 3 }

// What's found is compared with the plain version's, which can't read past its border.
fn rises_of(axis: Axis, heights: Grid<Int?>) -> List<F32> {
  var ring = Ring.new(heights.area, 4, Level(0)), tilts = Tilts.new(axis, area), found = List<F32>()
  for y in heights.area.south..heights.area.north {
    ring.advance(y)
    for x in heights.area.west..heights.area.east {
      ring.at(x, y) = i32(heights.at(x, y) else vacant)
    }

    tilts.add_row(ring, y)
    if y - reach < area.south { continue }
    found.extend(tilts.rises.row(y - reach, Span { west: area.west, size: area.width() }))
  }

  expect found == plain.rises(heights, axis.east, axis.north).cells()
  found
}

// The most that any cell's tilt is off, on a slope with trees, gaps, bushes and a cliff.
fn worst_error(east: Int, north: Int, seed: Int) -> F32 {
  var rng = random.new(seed)
  heights = Grid<Int?>.filled_by(area.grown(reach), (x, y) => {
    if rng.chance(0.1) { return none }
    cover = if rng.chance(0.25) { [rng.between(100, 200), 1500][rng.below(2)] } else { 0 }
    east * x + north * y + cover + if x > 2 * y { 400 } else { 0 }
  })

  var worst: F32 = 0.0
  for rise in rises_of(:eastward, heights) { worst = max(worst, (rise - F32(east)).abs()) }
  for rise in rises_of(:northward, heights) { worst = max(worst, (rise - F32(north)).abs()) }
  worst
}

// Two bushes that happen to lie in a line with the ground look like a slope of 45 degrees. A few
// such pairs, as with seed 37930, pull the tilt by over 5 cm. That loses no ground.
test "a slope's tilt is nearly always found to 5 cm, among trees and bushes and beside a cliff" {
  (east, north) = each((0, 0), (20, -30), (-70, 40), (70, 70))
  errors = List.filled_by(200, i => worst_error(east, north, 37800 + i))
  expect errors.count(error => error >= 5.0) <= 2
}

test "it's never far off" (east: Slope, north: Slope, seed: u16) {
  expect worst_error(east, north, seed) < 15.0
}

test "with no three points in a line, the land is level" {
  heights =
    Grid<Int?>.filled_by(area.grown(reach), (x, _) => if x % 3 == 0 { none } else { 50 * x })
  expect rises_of(:eastward, heights).all(rise => rise == 0.0)
}
