// Marks cliffs and contours. Heights are in centimeters, and none where the ground is unknown.
import ../relief { Interval, Mark }
import ./grids { Grid }
import ./surface { Plane }

// Every fifth contour is drawn thicker.
const index_every = 5

// A cliff falls this far in 2 m, and `cliff_excess` farther than the slope on its two sides does.
const cliff_drop: F32 = 150.0
const cliff_excess: F32 = 100.0

// A fall of this much in 2 m is a cliff whatever is beside it.
const sheer_drop: F32 = 300.0

// The median looks 1 cell away. Then a cliff looks 3 more, and a contour 2 to smooth and 1 to
// cross.
pub const reach = 4

// Returns the marks for an area that's smaller by `reach`.
pub fn marks(planes: Grid<Plane?>, interval: Interval) -> Grid<Mark?> {
  heights = Grid<F32?>.filled_by(planes.area.grown(-1), (x, y) => median_height(planes, x, y))
  levels = Grid<Int?>.filled_by(heights.area.grown(-2), (x, y) => level_at(heights, x, y, interval))
  Grid<Mark?>.filled_by(planes.area.grown(-reach), (x, y) => {
    if is_cliff(heights, x, y) { return :cliff }
    contour_at(levels, x, y)
  })
}

// A median removes a stump or a pit of one cell, but leaves slopes and edges as they are.
inline fn median_height(planes: Grid<Plane?>, x: Int, y: Int) -> F32? {
  own = (try planes.at(x, y)).z
  var z = [own; 9]

  // Neighbors count in opposite pairs, or a slope would bend where the known ground ends.
  for pair, (east, north) in [(1, 0), (1, 1), (0, 1), (-1, 1)] {
    if planes.at(x + east, y + north) is some(a) and planes.at(x - east, y - north) is some(b) {
      (z[2 * pair], z[2 * pair + 1]) = (a.z, b.z)
    }
  }

  median_of_nine(z)
}

inline fn median_of_nine(z: [F32; 9]) -> F32 {
  (a, b, c) = (sorted(z[0], z[1], z[2]), sorted(z[3], z[4], z[5]), sorted(z[6], z[7], z[8]))
  sorted(sorted(a.0, b.0, c.0).2, sorted(a.1, b.1, c.1).1, sorted(a.2, b.2, c.2).0).1
}

inline fn sorted(a: F32, b: F32, c: F32) -> (F32, F32, F32) {
  (low, high) = (min(a, b), max(a, b))
  (min(low, c), max(low, min(high, c)), max(high, c))
}

fn is_cliff(heights: Grid<F32?>, x: Int, y: Int) -> Bool {
  heights.at(x, y) is not none and [(1, 0), (0, 1), (1, 1), (-1, 1)].any(((east, north)) => {
    is_cliff_along(heights, x, y, east, north)
  })
}

const root_of_two: F32 = 1.4142135

fn is_cliff_along(heights: Grid<F32?>, x: Int, y: Int, east: Int, north: Int) -> Bool {
  var rise = rise_across(heights, x, y, east, north) else return false
  if east == 0 or north == 0 {
    if rise.abs() >= sheer_drop { return true }
  } else {
    // Corner to corner is over 2 m, so the slope along the axes has to bear the fall out.
    eastward = rise_across(heights, x, y, 1, 0) else return false
    northward = rise_across(heights, x, y, 0, 1) else return false
    squared = eastward * eastward + northward * northward
    if rise.abs() >= sheer_drop and squared >= sheer_drop * sheer_drop { return true }

    along = (northward + F32(east) * eastward) * (root_of_two / 2.0)
    rise = if rise > 0.0 { along.clamp(0.0, rise) } else { along.clamp(rise, 0.0) }
  }

  if rise.abs() < cliff_drop { return false }
  beside = slope_beside(heights, x, y, east, north) else return false
  (if rise > 0.0 { rise - beside } else { beside - rise }) >= cliff_excess
}

// Returns the rise in 2 m, from a cell's two neighbors on a line to about 3 m from it. A side
// that's unknown is left out, and on a diagonal so is the gentler one.
fn slope_beside(heights: Grid<F32?>, x: Int, y: Int, east: Int, north: Int) -> F32? {
  is_axis = east == 0 or north == 0
  far = if is_axis { 3 } else { 2 }
  rises = [-1, 1].filter_map(side => {
    near = try heights.at(x + side * east, y + side * north)
    F32(side) * ((try heights.at(x + side * far * east, y + side * far * north)) - near)
  })

  steeper = try rises.min_by(rise => -rise.abs())
  if is_axis { rises.sum() / F32(rises.size) } else { steeper * root_of_two }
}

inline fn rise_across(heights: Grid<F32?>, x: Int, y: Int, east: Int, north: Int) -> F32? {
  (try heights.at(x + east, y + north)) - (try heights.at(x - east, y - north))
}

// Returns the number of the highest contour that isn't above the smoothed ground.
inline fn level_at(heights: Grid<F32?>, x: Int, y: Int, interval: Interval) -> Int? {
  height = try smoothed_at(heights, x, y)
  level = (height / F64(interval)).floor().to_int() else panic("heights are finite")
  level
}

// Returns the smoothed ground for an area that's smaller by `reach`.
pub fn smoothed(planes: Grid<Plane?>) -> Grid<F64?> {
  heights = Grid<F32?>.filled_by(planes.area.grown(-1), (x, y) => median_height(planes, x, y))
  Grid<F64?>.filled_by(planes.area.grown(-reach), (x, y) => smoothed_at(heights, x, y))
}

inline fn smoothed_at(heights: Grid<F32?>, x: Int, y: Int) -> F64? {
  var total = F64(try heights.at(x, y)), count = 1.0
  for (east, north) in [(1, 0), (0, 1), (1, 1), (-1, 1), (2, 0), (0, 2), (2, 2), (-2, 2)] {
    if heights.at(x + east, y + north) is some(a) and heights.at(x - east, y - north) is some(b) {
      total += F64(a) + F64(b)
      count += 2.0
    }
  }

  total / count
}

// A contour runs along the cells just above its height, and an index contour also just below it.
inline fn contour_at(levels: Grid<Int?>, x: Int, y: Int) -> Mark? {
  own = try levels.at(x, y)
  var mark: Mark? = none
  for (east, north) in [(1, 0), (0, 1), (-1, 0), (0, -1)] {
    other = levels.at(x + east, y + north) else continue
    if other == own { continue }
    if other.floor_div(index_every) != own.floor_div(index_every) { return :index_contour }
    if other < own { mark = :contour }
  }

  mark
}
