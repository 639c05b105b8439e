import math { tau }
import random
import ./hills
import ./plain/grids { Grid }
import ./plain/relief as plain
import ./plain/surface { Plane }

// All that these tests mark is compared with the plain version.
fn marks_of(planes: Grid<Plane?>, interval: Interval) -> Grid<Mark?> {
  (outer, area) = (planes.area, planes.area.grown(-reach))
  var z = Ring.new(outer, 4, F32.nan()), marker = Relief.new(area, interval)
  for y in outer.south..outer.north {
    z.advance(y)
    for x in outer.west..outer.east { z.at(x, y) = planes.at(x, y)?.z else F32.nan() }
    marker.add_row(z, y)
  }

  found = Grid<Mark?>.filled_by(area, (x, y) => {
    expect (marker.findings.at(x, y) == unknown) == (planes.at(x, y) is none)
    marks.get(marker.findings.at(x, y)) else none
  })

  expect found == plain.marks(planes, interval)
  found
}

// Returns the marks from -6 to 6 along a line across ridges, which run north or else east.
fn profile(interval: Interval, height: fn(Int) -> Int?) -> Text {
  turned = each(false, true)
  area = Rect { west: -6, south: -6, east: 7, north: 7 }
  planes = Grid<Plane?>.filled_by(area.grown(reach), (x, y) => {
    z = try height(if turned { y } else { x })
    Plane { z: F32(z), east: 0.0, north: 0.0, roughness: 0.0 }
  })

  found = marks_of(planes, interval)
  List
    .filled_by(13, i => symbol(if turned { found.at(0, i - 6) } else { found.at(i - 6, 0) }))
    .join("")
}

fn symbol(mark: Mark?) -> Str {
  match mark {
    none => "."
    some(:contour) => "c"
    some(:index_contour) => "i"
    some(:cliff) => "#"
  }
}

test "a step is a cliff, whichever way it faces" {
  step = each(150, -150, 2000)
  expect profile(100_000, at => 5000 + if at > 0 { step } else { 0 }) == "......##....."
}

test "a low step, an even hillside and a thin spike aren't cliffs" {
  expect profile(100_000, at => 5000 + if at > 0 { 140 } else { 0 }) == "............."
  expect profile(100_000, at => 5000 + 120 * at) == "............."
  expect profile(100_000, at => if at == 0 { 6000 } else { 5000 }) == "............."
}

test "a face that's sheer all the way is a cliff" {
  expect profile(100_000, at => 5000 + 150 * at) == "#############"
}

test "contours come at each interval, above and below sea level" {
  expect profile(250, at => 50 * at + 10) == ".c...ii....c."
}

test "nothing is marked on unknown ground, or because of it" {
  expect profile(250, at => if at > 0 { none } else { 50 * at + 1160 }) == "...c........."
  expect profile(100_000, at => if at == 0 { none } else { 600 + 500 * at.sign() })
    == "............."
}

test "the median of nine is the middle one" (values: [u8; 9]) {
  z = List.filled_by(9, i => F32(values[i]))
  expect median_of_nine(z[0], z[1], z[2], z[3], z[4], z[5], z[6], z[7], z[8])
    == F32(values.sorted()[4])
}

test "rough ground with gaps is marked as the plain version marks it" (seed: u16) {
  var rng = random.new(seed)
  (base, gaps) = ([0, -700, 16_000_000][rng.below(3)], 0.5 * rng.float())
  (tilt, bumps) = (rng.between(-160, 160), [1, 100, 2000][rng.below(3)])
  planes = Grid<Plane?>.filled_by(Rect { west: -21, south: 3, east: 20, north: 20 }, (x, y) => {
    if rng.chance(gaps) { return none }
    z = F32(base + tilt * x + 25 * y) + F32(rng.below(bumps)) / 3.0
    Plane { z, east: 0.0, north: 0.0, roughness: 0.0 }
  })

  _ = marks_of(planes, [1, 25, 500, Int.max_value()][rng.below(4)])
}

const scene = Rect { west: -9, south: -9, east: 10, north: 10 }

// Land that only varies across a line, which passes near the origin in any direction.
data Section { bearing: F64, shift: F64 }

fn any_section(edit rng: random.Rng) -> Section {
  Section { bearing: hills.between(edit rng, 0.0, tau), shift: rng.float() }
}

// Returns the cliff cells, as meters along the line and across it. `height` is in meters too.
fn Section.cliffs(self, height: fn(F64) -> F64?) -> List<(F64, F64)> {
  planes = Grid<Plane?>.filled_by(scene.grown(reach), (x, y) => {
    z = try height(@place(x, y).1)
    Plane { z: F32(100.0 * z), east: 0.0, north: 0.0, roughness: 0.0 }
  })

  found = marks_of(planes, 500)
  var cells = List<(F64, F64)>()
  for y in scene.south..scene.north {
    for x in scene.west..scene.east {
      if found.at(x, y) is some(:cliff) { cells.push(@place(x, y)) }
    }
  }

  cells
}

fn Section.place(self, x: Int, y: Int) -> (F64, F64) {
  (along, across) = hills.turned(F64(x), F64(y), @bearing)
  (along, across + @shift)
}

// Whether the cells follow the line, with no gap of over 2 m.
fn trace_the_line(cells: [(F64, F64)]) -> Bool {
  cells.all(((_, across)) => across.abs() <= 2.0)
    and List
      .filled_by(13, i => F64(i - 6))
      .all(wanted => cells.any(((along, _)) => (along - wanted).abs() <= 1.0))
}

fn ledge(height: F64, width: F64, across: F64) -> F64 { height * (across / width).clamp(-0.5, 0.5) }

test "whichever way a slope faces, it's a cliff just if it falls 3 m in 2 m" (seed: u16) {
  var rng = random.new(seed)
  section = any_section(edit rng)
  (gentle, sheer) = (hills.between(edit rng, 0.0, 1.49), hills.between(edit rng, 1.51, 2.2))
  expect section.cliffs(across => gentle * across) == []
  expect section.cliffs(across => sheer * across).size == scene.cell_count()
}

// Cells are a meter apart, so they may see only 70% of a fall that takes all of 2 m.
test "whichever way a ledge faces, it's a cliff if it's high, and never if it's low" (seed: u16) {
  var rng = random.new(seed)
  (section, width) = (any_section(edit rng), hills.between(edit rng, 0.01, 2.0))
  high = hills.between(edit rng, if width < 0.8 { 1.51 } else { 2.2 }, 2.9)
  expect trace_the_line(section.cliffs(across => ledge(high, width, across)))

  low = hills.between(edit rng, 0.0, 1.49)
  expect section.cliffs(across => ledge(low, width, across)) == []
  expect section.cliffs(across => ledge(2.0 * low, 4.0, across)) == []
}

// A ledge that's between an axis and a diagonal is measured up to 8% short.
test "whichever way a ledge faces, it's a cliff if it falls 1 m more than the slope beside it" (
  seed: u16,
) {
  var rng = random.new(seed)
  section = Section { ..any_section(edit rng), shift: 0.0 }
  slope = hills.between(edit rng, 0.3, 0.8)
  (steeper, less_steep) = (hills.between(edit rng, 1.2, 1.3), hills.between(edit rng, 0.0, 0.99))
  expect section.cliffs(across => slope * across + ledge(steeper, 2.0, across)).has((0.0, 0.0))
  expect section.cliffs(across => slope * across + ledge(less_steep, 2.0, across)) == []
}

test "unknown ground above or below a ledge doesn't hide it, or make a cliff of a slope" (
  seed: u16,
) {
  var rng = random.new(seed)
  (section, side) = (any_section(edit rng), if rng.chance(0.5) { 1.0 } else { -1.0 })
  (shore, height) = (hills.between(edit rng, 1.5, 4.0), hills.between(edit rng, 1.51, 2.9))
  expect trace_the_line(section.cliffs(across => {
    if side * across > shore { none } else { ledge(height, 0.01, across) }
  }))

  slope = hills.between(edit rng, 0.0, 1.49)
  expect section.cliffs(across => if side * across > shore { none } else { slope * across }) == []
}
