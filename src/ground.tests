import ./plain/grids { Grid }
import ./plain/ground as plain { Sample }
import ./plain/tile as plain_tile
import ./points { Point }
import ./stored

const area = Rect { west: -12, south: -12, east: 13, north: 13 }

fn point_in(x: Int, y: Int, z: Int) -> Point {
  Point { x: i32(x * points.steps_per_cell), y: i32(y * points.steps_per_cell), z: i32(z) }
}

fn ground_of(lowest: fn(Int, Int) -> Int?) -> Grid<Sample?> {
  outer = area.grown(reach)
  var survey = List<Point>()
  for y in outer.south..outer.north {
    for x in outer.west..outer.east {
      if lowest(x, y) is some(z) { survey.push(point_in(x, y, z)) }
    }
  }

  find(survey)
}

// What's found is compared with the plain version's.
fn find(survey: [Point]) -> Grid<Sample?> {
  outer = area.grown(reach)
  var finder = Ground.new(area), found = Grid<Sample?>.filled(area, none)
  stored.each_row_of_lows(outer, survey, (lowest, row) => {
    finder.add_row(lowest, row)
    y = row - reach
    if y < area.south { return }
    for x in area.west..area.east {
      (z, place) = (finder.samples.at(x, y), Int(lowest.places.at(x, y)))
      (east, north) = (points.off_center(place >> 5), points.off_center(place))
      if z != vacant { found.at(x, y) = Sample { east, north, z: F32(z) } }
    }
  })

  expect found == plain.find(plain_tile.lows_of(outer, survey))
  found
}

fn has_ground_where(found: Grid<Sample?>, is_ground: fn(Int, Int) -> Bool) -> Bool {
  found.cells().map(cell => cell is not none) == Grid.filled_by(area, is_ground).cells()
}

test "slopes, knolls, ditches and cliffs are kept whole" {
  expect has_ground_where(ground_of((x, y) => 90 * x - 40 * y), (_, _) => true)
  expect has_ground_where(ground_of((x, y) => max(300 - 2 * (x * x + y * y), 0)), (_, _) => true)
  expect has_ground_where(ground_of((x, _) => if x == 0 { -150 } else { 0 }), (_, _) => true)
  expect has_ground_where(ground_of((x, y) => if x > y { 900 } else { 0 }), (_, _) => true)
}

test "a bush, a thicket and a wide crown are shaved off a slope" {
  (radius, height) = each((0, 60), (3, 150), (11, 1500))
  found = ground_of((x, y) => 10 * x + if max(x.abs(), y.abs()) <= radius { height } else { 0 })
  expect has_ground_where(found, (x, y) => max(x.abs(), y.abs()) > radius)
}

// README.md gives these limits.
test "a flat top with a sheer edge is shaved off only if it's narrow for its height" {
  set_time_limit(120s)
  (height, width) = each((80, 7), (150, 9), (260, 17), (2000, 33))
  for (side, is_ground) in [(width - 1, false), (width, true)] {
    found = ground_of((x, y) => {
      if 0 <= x + side / 2 < side and 0 <= y + side / 2 < side { height } else { 0 }
    })

    expect (found.at(0, 0) is not none) == is_ground
  }
}

test "a spur with cliffs on three sides is ground, but a tree on it isn't" {
  found = ground_of((x, y) => {
    if (x, y) == (5, 0) { return 2000 }
    if x < -2 or (x < 10 and y.abs() <= 4) { 700 } else { 0 }
  })

  expect has_ground_where(found, (x, y) => (x, y) != (5, 0))
}

test "a level spur is won back for 16 cells, and no farther" {
  found = ground_of((x, y) => if x < -10 or y.abs() <= 4 { 700 } else { 0 })
  expect found.row(0, -12, 13).count(cell => cell is not none) == 2 + 16
}

test "a crown that hangs out over water isn't ground" {
  found = ground_of((x, y) => if x <= 0 { 0 } else if x <= 4 and y.abs() <= 2 { 900 } else { none })
  expect has_ground_where(found, (x, _) => x <= 0)
}

test "a slope that rises to the edge of the survey is kept" {
  expect has_ground_where(ground_of((x, _) => if x <= 0 { 50 * x } else { none }), (x, _) => x <= 0)
}

test "an echo from below the ground is dropped, and takes no ground with it" {
  found = ground_of((x, y) => if (x, y) == (0, 0) { -2000 } else { 0 })
  expect has_ground_where(found, (x, y) => (x, y) != (0, 0))
}

test "a few returns from the ground are enough to show that a flat canopy isn't ground" {
  found = ground_of((x, y) => if x % 12 == 0 and y % 12 == 0 { 0 } else { 1200 })
  expect has_ground_where(found, (x, y) => x % 12 == 0 and y % 12 == 0)
}

test "on a slope, the only ground in a thicket is the returns from beneath it" {
  set_time_limit(120s)
  (east, north) = each((57, 0), (0, -57), (40, 40), (-20, 50), (-8, -4), (0, 0))
  (height, half_width) = each((100, 99), (100, 9), (200, 9), (130, 1))
  found = ground_of((x, y) => {
    is_thicket = x.abs() <= half_width and (x % 4, y % 4) != (0, 0)
    east * x + north * y + if is_thicket { height } else { 0 }
  })

  // On a steep slope, a return that's 2 m from the open ground is dropped as a false echo.
  is_doubtful = half_width == 9 and east.abs() > 50
  expect has_ground_where(found, (x, y) => {
    is_return = (x % 4, y % 4) == (0, 0) and not (is_doubtful and x.abs() == 8)
    x.abs() > half_width or is_return
  })
}

test "a ledge, a ditch, a pit or a shoulder on a slope takes no ground with it" {
  shape = each(0..4)
  found = ground_of(
    (x, y) => 10 * x + match shape {
      0 => if x + y > 0 { 150 } else { 0 }
      1 => if y == 0 { -100 } else { 0 }
      2 => if (x, y) == (0, 0) { -90 } else { 0 }
      else => 60 * min(x, 0)
    }
  )

  expect has_ground_where(found, (_, _) => true)
}

test "of two lowest points in a cell, the same one is kept in either order" {
  (a, b) = (Point { x: 3, y: 20, z: -7 }, Point { x: 20, y: 3, z: -7 })
  expect find(each([a, b], [b, a])).at(0, 0) == Sample { east: -0.390625, north: 0.140625, z: -7.0 }
}

// Faces that look west, up a slope of 30 degrees.
test "bare rock is ground right up to its lip, however tall that is, but a bush on it isn't" {
  set_time_limit(120s)
  height = each(300, 400, 1400, 5000)
  found = ground_of((x, y) => {
    -57 * x + (if x >= -8 { height } else { 0 }) + if (x, y) == (-8, 0) { 70 } else { 0 }
  })

  // The bush hides the lip from the cells around it.
  expect found.at(-8, 0) is none
  for y in [-12, -3, 3, 12] { expect found.row(y, -12, 13).all(cell => cell is not none) }
}

test "a small roof on a steep slope gets no lip, though the hill behind it is higher" {
  (height, side) = each((260, 7), (500, 10), (400, 11))
  found = ground_of((x, y) => {
    40 * (x + y) + if -side < min(x, y) and max(x, y) <= 0 { height } else { 0 }
  })

  expect found.at(0, 0) is none and found.at(1, 1) is not none
}

// The filter itself keeps a wider roof, which is a limit that README.md gives.
test "the uphill edge of a wide thicket or a narrow roof isn't won back as a lip" {
  set_time_limit(120s)
  (height, half_width, slope) = each((200, 99, 57), (260, 5, 20), (500, 10, 20))
  found = ground_of((x, y) => {
    is_inside = -2 * half_width < x <= 0 and -half_width <= y < half_width
    slope * x + if is_inside { height } else { 0 }
  })

  expect found.at(0, 0) is none and found.at(1, 0) is not none
}

// Each pair lies in a line with the ground beside it, so the land seems to tilt more than it does.
test "pairs of bushes that all rise the same way aren't ground, and take none with them" {
  (slope, rows) = (each(0, 20, -20, 57, -57), each(2, 3, 5))
  found = ground_of((x, y) => {
    slope * x + if y.floor_mod(rows) == 0 { [0, 0, 0, 100, 200][x.floor_mod(5)] } else { 0 }
  })

  expect has_ground_where(found, (x, y) => y.floor_mod(rows) != 0 or x.floor_mod(5) < 3)
}
