import system { FakeDisk }
import ./dxf_files { Drawn }
import ./inks { Ink }
import ./plain/grids { Grid }

with Fs, Disk, FileInfo, FileControl = FakeDisk.new()

// Each cell's ink, and its height in centimeters.
type Land = Grid<(Ink, F64)>

fn traced(land: Land, interval: Interval) -> (List<Drawn>, Totals) {
  area = land.area
  var file = List<u8>()
  totals = write(
    area,
    interval,
    ".",
    (y, edit row) => {
      for at, (ink, height) in land.row(y, area.west, area.east) {
        row[at] = Center(ink, height, interval)
      }
    },
    bytes => file.extend(bytes),
  )

  (dxf_files.lines_in(file), totals)
}

// Describes the lines on a map that's centered on cell 0, 0, with a meter between contours.
fn lines_of(reach_x: Int, reach_y: Int, cell: fn(Int, Int) -> (Ink, Int)) -> List<Text> {
  area = Rect { west: -reach_x, south: -reach_y, east: reach_x + 1, north: reach_y + 1 }
  land = Land.filled_by(area, (x, y) => (cell(x, y).0, F64(cell(x, y).1)))
  traced(land, 100).0
    .map(line => {
      kind = if line.is_closed { "ring" } else { "line" }
      "{line.layer} {kind} at {line.z} of {line.points.size}"
    })
    .sorted()
}

test "level ground and a map that's one cell wide have no lines" {
  expect lines_of(9, 9, (_, _) => (:open, 100)) == []
  expect lines_of(0, 30, (_, y) => (:open, 70 * y)) == []
  expect lines_of(30, 0, (x, _) => (:open, 70 * x)) == []
}

test "every fifth contour is an index contour, below zero too" {
  expect lines_of(3, 5, (x, _) => (:open, 110 * x - 250)) == [
    "CONTOUR line at -1000 of 11",
    "CONTOUR line at -2000 of 11",
    "CONTOUR line at -3000 of 11",
    "CONTOUR line at -4000 of 11",
    "INDEX line at -5000 of 11",
    "INDEX line at 0 of 11",
  ]
}

test "violet cuts a contour, and a part that's under 10 m is left out" {
  expect lines_of(1, 10, (x, y) => (if y == 1 { :unknown } else { :open }, 110 + 20 * x))
    == ["CONTOUR line at 1000 of 11"]
  expect lines_of(1, 10, (x, y) => (if y == 0 { :unknown } else { :open }, 110 + 20 * x)) == []
}

// A step up to the east, which is black on its low side between two rows.
fn ledge(south: Int, north: Int) -> List<Text> {
  lines_of(2, 6, (x, y) => {
    (if x <= 0 and south <= y <= north { :cliff } else { :open }, if x <= 0 { 50 } else { 150 })
  })
}

test "a contour goes on through a cliff, whose line is left out if it's under 4 m" {
  contour = "CONTOUR line at 1000 of 13"
  expect ledge(-6, 6) == ["CLIFF line at 0 of 13", contour]
  expect ledge(-1, 2) == ["CLIFF line at 0 of 6", contour]
  expect ledge(-1, 1) == [contour]
  expect lines_of(1, 2, (x, _) => (if x < 0 { :cliff } else { :open }, 50 + x))
    == ["CLIFF line at 0 of 5"]
}

test "a ring around lower ground is a depression, even at an index contour's height" {
  expect lines_of(4, 4, (x, y) => (:open, if max(x.abs(), y.abs()) <= 2 { 550 } else { 450 }))
    == ["INDEX ring at 5000 of 20"]
  expect lines_of(4, 4, (x, y) => (:open, if max(x.abs(), y.abs()) <= 2 { 450 } else { 550 }))
    == ["DEPRESSION ring at 5000 of 20"]
}

test "the rim of a crater has a contour outside it and a depression inside" {
  expect lines_of(5, 5, (x, y) => (:open, if max(x.abs(), y.abs()) == 3 { 150 } else { 50 }))
    == ["CONTOUR ring at 1000 of 28", "DEPRESSION ring at 1000 of 20"]
}

test "a level ridge that's exactly at a contour's height isn't a depression" {
  is_turned = each(false, true)
  expect lines_of(4, 4, (x, y) => {
    (along, across) = if is_turned { (y, x) } else { (x, y) }
    (:open, if along.abs() <= 3 and across == 0 { 100 } else { 50 })
  }) == ["CONTOUR ring at 1000 of 12"]
}
