import random
import ./plain/grids { Grid }
import ./plain/relief as plain
import ./plain/surface { Plane }

// All that these tests mark is compared with the plain version.
fn marks_of(planes: Grid<Plane?>, interval: Interval) -> Grid<Mark?> {
  (outer, area) = (planes.area, planes.area.grown(-reach))
  var z = Ring.new(outer, 4, F32.nan()), marker = Relief.new(area, interval)
  for y in outer.south..outer.north {
    z.advance(y)
    for x in outer.west..outer.east { z.at(x, y) = planes.at(x, y)?.z else F32.nan() }
    marker.add_row(z, y)
  }

  found = Grid<Mark?>.filled_by(area, (x, y) => {
    expect (marker.findings.at(x, y) == unknown) == (planes.at(x, y) is none)
    marks.get(marker.findings.at(x, y)) else none
  })

  expect found == plain.marks(planes, interval)
  found
}

// Returns the marks from -6 to 6 along a line across ridges, which run north or else east.
fn profile(interval: Interval, height: fn(Int) -> Int?) -> Text {
  turned = each(false, true)
  area = Rect { west: -6, south: -6, east: 7, north: 7 }
  planes = Grid<Plane?>.filled_by(area.grown(reach), (x, y) => {
    z = try height(if turned { y } else { x })
    Plane { z: F32(z), east: 0.0, north: 0.0, roughness: 0.0 }
  })

  found = marks_of(planes, interval)
  List
    .filled_by(13, i => symbol(if turned { found.at(0, i - 6) } else { found.at(i - 6, 0) }))
    .join("")
}

fn symbol(mark: Mark?) -> Str {
  match mark {
    none => "."
    some(:contour) => "c"
    some(:index_contour) => "i"
    some(:cliff) => "#"
  }
}

test "a step is a cliff, whichever way it faces" {
  step = each(150, -150, 2000)
  expect profile(100_000, at => 5000 + if at > 0 { step } else { 0 }) == "......##....."
}

test "a low step, an even hillside and a thin spike aren't cliffs" {
  expect profile(100_000, at => 5000 + if at > 0 { 140 } else { 0 }) == "............."
  expect profile(100_000, at => 5000 + 120 * at) == "............."
  expect profile(100_000, at => if at == 0 { 6000 } else { 5000 }) == "............."
}

test "a face that's sheer all the way is a cliff" {
  expect profile(100_000, at => 5000 + 150 * at) == "#############"
}

test "contours come at each interval, above and below sea level" {
  expect profile(250, at => 50 * at + 10) == ".c...ii....c."
}

test "nothing is marked on unknown ground, or because of it" {
  expect profile(250, at => if at > 0 { none } else { 50 * at + 1160 }) == "...c........."
  expect profile(100_000, at => if at == 0 { none } else { 600 + 500 * at.sign() })
    == "............."
}

test "the median of nine is the middle one" (values: [u8; 9]) {
  z = List.filled_by(9, i => F32(values[i]))
  expect median_of_nine(z[0], z[1], z[2], z[3], z[4], z[5], z[6], z[7], z[8])
    == F32(values.sorted()[4])
}

test "rough ground with gaps is marked as the plain version marks it" (seed: u16) {
  var rng = random.new(seed)
  (base, gaps) = ([0, -700, 16_000_000][rng.below(3)], 0.5 * rng.float())
  (tilt, bumps) = (rng.between(-160, 160), [1, 100, 2000][rng.below(3)])
  planes = Grid<Plane?>.filled_by(Rect { west: -21, south: 3, east: 20, north: 20 }, (x, y) => {
    if rng.chance(gaps) { return none }
    z = F32(base + tilt * x + 25 * y) + F32(rng.below(bumps)) / 3.0
    Plane { z, east: 0.0, north: 0.0, roughness: 0.0 }
  })

  _ = marks_of(planes, [1, 25, 500, Int.max_value()][rng.below(4)])
}
