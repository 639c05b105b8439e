import random

const area = Rect { west: -12, south: -12, east: 13, north: 13 }

fn point_in(x: Int, y: Int, z: Int) -> Point {
  Point { x: i32(x * points.steps_per_cell), y: i32(y * points.steps_per_cell), z: i32(z) }
}

fn ground_of(lowest: fn(Int, Int) -> Int?) -> Grid<Sample?> {
  outer = area.grown(reach)
  var lows = Lows.new(outer)
  for y in outer.south..outer.north {
    for x in outer.west..outer.east {
      if lowest(x, y) is some(z) { lows.add(point_in(x, y, z)) }
    }
  }

  find(lows)
}

fn has_ground_where(found: Grid<Sample?>, is_ground: fn(Int, Int) -> Bool) -> Bool {
  found.cells().map(cell => cell is not none) == Grid.filled_by(area, is_ground).cells()
}

test "slopes, knolls, ditches and cliffs are kept whole" {
  expect has_ground_where(ground_of((x, y) => 90 * x - 40 * y), (_, _) => true)
  expect has_ground_where(ground_of((x, y) => max(300 - 2 * (x * x + y * y), 0)), (_, _) => true)
  expect has_ground_where(ground_of((x, _) => if x == 0 { -150 } else { 0 }), (_, _) => true)
  expect has_ground_where(ground_of((x, y) => if x > y { 900 } else { 0 }), (_, _) => true)
}

test "a bush, a thicket and a wide crown are shaved off a slope" {
  (radius, height) = each((0, 60), (3, 150), (11, 1500))
  found = ground_of((x, y) => 10 * x + if max(x.abs(), y.abs()) <= radius { height } else { 0 })
  expect has_ground_where(found, (x, y) => max(x.abs(), y.abs()) > radius)
}

test "a spur with cliffs on three sides is ground, but a tree on it isn't" {
  found = ground_of((x, y) => {
    if (x, y) == (5, 0) { return 2000 }
    if x < -2 or (x < 10 and y.abs() <= 4) { 700 } else { 0 }
  })

  expect has_ground_where(found, (x, y) => (x, y) != (5, 0))
}

test "ground is won back no farther than the border allows for" {
  found = ground_of((x, y) => if x < -10 or y.abs() <= 4 { 700 } else { 0 })
  expect found.row(0, -12, 13).count(cell => cell is not none) == 2 + regrow_reach
}

test "a crown that hangs out over water isn't ground" {
  found = ground_of((x, y) => if x <= 0 { 0 } else if x <= 4 and y.abs() <= 2 { 900 } else { none })
  expect has_ground_where(found, (x, _) => x <= 0)
}

test "a slope that rises to the edge of the survey is kept" {
  expect has_ground_where(ground_of((x, _) => if x <= 0 { 50 * x } else { none }), (x, _) => x <= 0)
}

test "an echo from below the ground is dropped, and takes no ground with it" {
  found = ground_of((x, y) => if (x, y) == (0, 0) { -2000 } else { 0 })
  expect has_ground_where(found, (x, y) => (x, y) != (0, 0))
}

test "a few returns from the ground are enough to show that a flat canopy isn't ground" {
  found = ground_of((x, y) => if x % 12 == 0 and y % 12 == 0 { 0 } else { 1200 })
  expect has_ground_where(found, (x, y) => x % 12 == 0 and y % 12 == 0)
}

test "of two lowest points in a cell, the same one is kept in either order" {
  (a, b) = (Point { x: 3, y: 20, z: -7 }, Point { x: 20, y: 3, z: -7 })
  var lows = Lows.new(area)
  for point in each([a, b], [b, a]) { lows.add(point) }
  expect sample_of(lows.keys.at(0, 0)) == Sample { east: -0.390625, north: 0.140625, z: -7.0 }
}

// The filter along a line, a window at a time.
fn plain_filter(line: [Int?]) -> List<Int?> {
  var kept = copy line, surface = copy line
  for pass in passes {
    opened = List.filled_by(line.size, at => {
      List
        .filled_by(2 * pass.radius + 1, shift => at - pass.radius + shift)
        .filter(center => lowest_near(line, center, 1) is not none)
        .filter_map(center => lowest_near(line, center, pass.radius))
        .max()
    })

    for at in 0..line.size {
      if surface[at] is some(before)
          and opened[at] is some(after)
          and before - after > pass.max_drop {
        kept[at] = none
      }
    }

    surface = opened
  }

  kept
}

fn lowest_near(line: [Int?], center: Int, radius: Int) -> Int? {
  List
    .filled_by(2 * radius + 1, shift => center - radius + shift)
    .filter_map(at => try line.get(at))
    .min()
}

test "the filter matches a plain one on ridges that run either way" (seed: u16, turned: Bool) {
  var rng = random.new(seed), line = List<Int?>(), level = 0
  for _ in 0..100 {
    level += rng.between(-60, 60) * if rng.chance(0.1) { 6 } else { 1 }
    line.push(if rng.chance(0.2) { none } else { level })
  }

  (long, wide) = (line.size + opening_reach, 1 + opening_reach)
  (east, north) = if turned { (wide, long) } else { (long, wide) }
  outer = Rect { west: -opening_reach, south: -opening_reach, east, north }
  heights = Grid.filled_by(outer, (x, y) => {
    if line.get(if turned { y } else { x }) is some(some(z)) { i32(z) } else { vacant }
  })

  expect open_in_passes(heights).ground.cells() == plain_filter(line).map(z => i32(z else vacant))
}
