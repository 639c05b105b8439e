import random
import ./plain/grids { Grid }
import ./plain/tilts as plain

type Slope = Int where -70 <= it <= 70

const area = Rect { west: -9, south: -2, east: 11, north: 3 }

// What's found is compared with the plain version's, which can't read past its border.
fn rises_of(axis: Axis, heights: Grid<Int?>) -> List<F32> {
  var ring = Ring.new(heights.area, 4, Level(0)), tilts = Tilts.new(axis, area), found = List<F32>()
  for y in heights.area.south..heights.area.north {
    ring.advance(y)
    for x in heights.area.west..heights.area.east {
      ring.at(x, y) = i32(heights.at(x, y) else vacant)
    }

    tilts.add_row(ring, y)
    if y - reach < area.south { continue }
    found.extend(tilts.rises.row(y - reach, Span { west: area.west, size: area.width() }))
  }

  expect found == plain.rises(heights, axis.east, axis.north).cells()
  found
}

test "a slope's tilt is found among trees, gaps and bushes, and beside a cliff" (
  east: Slope,
  north: Slope,
  seed: u16,
) {
  var rng = random.new(seed)
  heights = Grid<Int?>.filled_by(area.grown(reach), (x, y) => {
    if rng.chance(0.1) { return none }
    cover = if rng.chance(0.25) { [rng.between(100, 200), 1500][rng.below(2)] } else { 0 }
    east * x + north * y + cover + if x > 2 * y { 400 } else { 0 }
  })

  expect rises_of(:eastward, heights).all(rise => (rise - F32(east)).abs() < 5.0)
  expect rises_of(:northward, heights).all(rise => (rise - F32(north)).abs() < 5.0)
}

test "with no three points in a line, the land is level" {
  heights =
    Grid<Int?>.filled_by(area.grown(reach), (x, _) => if x % 3 == 0 { none } else { 50 * x })
  expect rises_of(:eastward, heights).all(rise => rise == 0.0)
}
