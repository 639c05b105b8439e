import random
import system { FakeDisk }
import ./dxf_files { Drawn }
import ./inks { Ink }
import ./plain/lines as plain { Land }

with Fs, Disk, FileInfo, FileControl = FakeDisk.new()

fn traced(land: Land, interval: Interval) -> (List<Drawn>, Totals) {
  area = land.area
  var file = List<u8>()
  totals = write(
    area,
    interval,
    ".",
    (y, edit row) => {
      for at, (ink, height) in land.row(y, area.west, area.east) {
        row[at] = Center(ink, height, interval)
      }
    },
    bytes => file.extend(bytes),
  )

  (dxf_files.lines_in(file), totals)
}

// Describes the lines on a map that's centered on cell 0, 0, with a meter between contours.
fn lines_of(reach_x: Int, reach_y: Int, cell: fn(Int, Int) -> (Ink, Int)) -> List<Text> {
  area = Rect { west: -reach_x, south: -reach_y, east: reach_x + 1, north: reach_y + 1 }
  land = Land.filled_by(area, (x, y) => (cell(x, y).0, F64(cell(x, y).1)))
  traced(land, 100).0
    .map(line => {
      kind = if line.is_closed { "ring" } else { "line" }
      "{line.layer} {kind} at {line.z} of {line.points.size}"
    })
    .sorted()
}

test "level ground and a map that's one cell wide have no lines" {
  expect lines_of(9, 9, (_, _) => (:open, 100)) == []
  expect lines_of(0, 30, (_, y) => (:open, 70 * y)) == []
  expect lines_of(30, 0, (x, _) => (:open, 70 * x)) == []
}

test "every fifth contour is an index contour, below zero too" {
  expect lines_of(3, 5, (x, _) => (:open, 110 * x - 250)) == [
    "CONTOUR line at -1000 of 11",
    "CONTOUR line at -2000 of 11",
    "CONTOUR line at -3000 of 11",
    "CONTOUR line at -4000 of 11",
    "INDEX line at -5000 of 11",
    "INDEX line at 0 of 11",
  ]
}

test "violet cuts a contour, and a part that's under 10 m is left out" {
  expect lines_of(1, 10, (x, y) => (if y == 1 { :unknown } else { :open }, 110 + 20 * x))
    == ["CONTOUR line at 1000 of 11"]
  expect lines_of(1, 10, (x, y) => (if y == 0 { :unknown } else { :open }, 110 + 20 * x)) == []
}

// A step up to the east, which is black on its low side between two rows.
fn ledge(south: Int, north: Int) -> List<Text> {
  lines_of(2, 6, (x, y) => {
    (if x <= 0 and south <= y <= north { :cliff } else { :open }, if x <= 0 { 50 } else { 150 })
  })
}

test "a contour goes on through a cliff, whose line is left out if it's under 4 m" {
  contour = "CONTOUR line at 1000 of 13"
  expect ledge(-6, 6) == ["CLIFF line at 0 of 13", contour]
  expect ledge(-1, 2) == ["CLIFF line at 0 of 6", contour]
  expect ledge(-1, 1) == [contour]
  expect lines_of(1, 2, (x, _) => (if x < 0 { :cliff } else { :open }, 50 + x))
    == ["CLIFF line at 0 of 5"]
}

test "a ring around lower ground is a depression, even at an index contour's height" {
  expect lines_of(4, 4, (x, y) => (:open, if max(x.abs(), y.abs()) <= 2 { 550 } else { 450 }))
    == ["INDEX ring at 5000 of 20"]
  expect lines_of(4, 4, (x, y) => (:open, if max(x.abs(), y.abs()) <= 2 { 450 } else { 550 }))
    == ["DEPRESSION ring at 5000 of 20"]
}

test "the rim of a crater has a contour outside it and a depression inside" {
  expect lines_of(5, 5, (x, y) => (:open, if max(x.abs(), y.abs()) == 3 { 150 } else { 50 }))
    == ["CONTOUR ring at 1000 of 28", "DEPRESSION ring at 1000 of 20"]
}

test "a level ridge that's exactly at a contour's height isn't a depression" {
  is_turned = each(false, true)
  expect lines_of(4, 4, (x, y) => {
    (along, across) = if is_turned { (y, x) } else { (x, y) }
    (:open, if along.abs() <= 3 and across == 0 { 100 } else { 50 })
  }) == ["CONTOUR ring at 1000 of 12"]
}

// Waves around sea level, with noise, violet spots and bands of black. On terraces, many centers
// are exactly at a contour's height, or as high as their neighbors.
fn rough_land(seed: Int, has_terraces: Bool) -> Land {
  var rng = random.new(seed)
  (west, south) = (rng.between(-50, 10), rng.between(-50, 10))
  area = Rect { west, south, east: west + rng.between(20, 50), north: south + rng.between(20, 50) }
  (noise, violet) = ([5.0, 40.0, 150.0][seed % 3], [0.0, 0.02][seed / 3 % 2])
  (across, up) = (0.1 + 0.2 * rng.float(), 0.1 + 0.2 * rng.float())
  Land.filled_by(area, (x, y) => {
    smooth = 120.0 * ((across * F64(x)).sin() + (up * F64(y)).sin())
    height = smooth + noise * (rng.float() - 0.5)
    ink: Ink = if rng.chance(violet) {
      :unknown
    } else if 100.0 < height < 170.0 or rng.chance(0.05) {
      :cliff
    } else {
      :forest
    }

    (ink, if has_terraces { 25.0 * (height / 25.0).round() } else { height })
  })
}

// A ring may start anywhere, and the lines may come in any order.
fn in_order(lines: [Drawn]) -> List<(Text, Int, Bool, List<(Int, Int)>)> {
  lines
    .map(line => {
      starts = List.filled_by(if line.is_closed { line.points.size } else { 1 }, at => at)
      points = starts.map(at => line.points[at..] + line.points[..at]).min() else panic("a start")
      (copy line.layer, line.z, line.is_closed, copy points)
    })
    .sorted()
}

test "the lines and their totals are those of the plain version" {
  set_time_limit(120s)
  (land, interval) = (rough_land(each(0..12), each(false, true)), each(25, 100))
  ((lines, totals), expected) = (traced(land, interval), plain.lines(land, interval))
  expect lines.size > 3 and in_order(lines) == in_order(expected.map(line => line.0))
  for layer in Layer.all {
    lengths = expected.filter(line => line.0.layer == layer.dxf_name).map(line => line.1)
    expect totals.of(layer).count == lengths.size
    expect (totals.of(layer).meters - lengths.sum()).abs() < 1.0e-6
  }
}

// Returns the cells whose centers are within `reach` millimeters of a point, both ways.
fn cells_near(point: (Int, Int), reach: Int) -> List<(Int, Int)> {
  var cells = List<(Int, Int)>()
  for y in (point.1 - 500 - reach).ceil_div(1000)..=(point.1 - 500 + reach).floor_div(1000) {
    for x in (point.0 - 500 - reach).ceil_div(1000)..=(point.0 - 500 + reach).floor_div(1000) {
      cells.push((x, y))
    }
  }

  cells
}

fn is_known(land: Land, cell: (Int, Int)) -> Bool {
  land.area.has(cell.0, cell.1) and land.at(cell.0, cell.1).0 != :unknown
}

test "no line enters violet, and a contour ends only beside violet or the edge" {
  set_time_limit(120s)
  land = rough_land(each(12..24), each(false, true))
  for line in traced(land, 50).0 {
    for (a, b) in line.steps() {
      expect a != b and (a.0 - b.0).abs() <= 1000 and (a.1 - b.1).abs() <= 1000
      for point in [a, b, ((a.0 + b.0) / 2, (a.1 + b.1) / 2)] {
        expect cells_near(point, 999).all(cell => is_known(land, cell))
      }
    }

    if line.is_closed or line.layer == "CLIFF" { continue }
    for end in [line.points[0], line.points[line.points.size - 1]] {
      expect cells_near(end, 1000).any(cell => not is_known(land, cell))
    }
  }
}

fn straddles(step: ((Int, Int), (Int, Int)), other: ((Int, Int), (Int, Int))) -> Bool {
  plain.turn(other.0, other.1, step.0).sign() * plain.turn(other.0, other.1, step.1).sign() < 0
}

test "contours never cross, even once their points are rounded" {
  set_time_limit(120s)
  land = rough_land(each(24..30), each(false, true))
  var by_square = Map<(Int, Int), List<((Int, Int), (Int, Int))>>()
  for line in traced(land, 25).0.filter(line => line.layer != "CLIFF") {
    for step in line.steps() {
      (x, y) = (min(step.0.0, step.1.0) - 500, min(step.0.1, step.1.1) - 500)
      edit others = by_square.get_or_insert((x.floor_div(1000), y.floor_div(1000)), [])
      expect not others.any(other => straddles(step, other) and straddles(other, step))
      others.push(step)
    }
  }

  expect by_square.any((_, steps) => steps.size > 1)
}

test "a contour that winds over the whole map is one line" {
  // It's a comb, whose teeth point one of four ways.
  (is_turned, sign) = (each(false, true), each(1, -1))
  land = Land.filled_by(Rect { west: -40, south: -40, east: 41, north: 41 }, (x, y) => {
    (along, across) = if is_turned { (sign * y, x) } else { (sign * x, y) }
    is_high = max(x.abs(), y.abs()) < 40 and (along == 39 or across % 3 == 0)
    (:open, if is_high { 150.0 } else { 50.0 })
  })

  lines = traced(land, 100).0
  expect lines.size == 1 and lines[0].points.size > 4000
  expect lines[0].steps().sorted() == plain.lines(land, 100)[0].0.steps().sorted()
}
