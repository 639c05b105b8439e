// A tile is the same as the plain version's, and as its part of a larger one. What it shows of each
// kind of land is tested in scenes/.
import random
import ./classes { Class }
import ./hills { Hill }
import ./landscape { Landscape }
import ./packing
import ./plain/tile as plain
import ./points { Point }
import ./scenes/drawing { draw_all }
import ./scenes/lands { level_ground, point_of, rugged_survey, scan, square, survey_of }
import ./stored

// The plain version panics if a step reads past its border.
expect border == plain.border

// Heights this large lose digits in a sum of their squares, and contours this close show it.
test "rugged land is drawn as the plain version draws it, at any place and height" (seed: u16) {
  set_time_limit(120s)
  var rng = random.new(seed)
  corner = [-9, 37, 500_000, -60_000_000, 67_108_700][rng.below(5)]
  (lift, stretch) = [(0, 1), (0, 1), (-900, 1), (16_000_000, 1), (-9_000_000, 900)][rng.below(5)]
  share = [1.0, 1.0, 0.6, 0.3][rng.below(4)]
  survey = rugged_survey(square(-20, -20, 70), edit rng).filter_map(point => {
    z = points.Height.of(Int(point.z) * stretch + lift)
    if not rng.chance(share) { return none }
    Point { x: point.x + i32(32 * corner), y: point.y - i32(32 * corner), z: try z }
  })

  crowded =
    survey.flat_map(point => List.filled_by(4, up => Point { ..point, z: point.z + i32(up) }))
  core = square(corner + rng.between(-30, 10), rng.between(-30, 10) - corner, rng.between(1, 50))
  _ = draw_all(core, crowded, [1, 37, 500][rng.below(3)])
}

test "two tiles join up to the one that covers both" {
  set_time_limit(120s)
  area = square(-50, -20, 100)
  survey = scan(Landscape { seed: 1 }, area, each(1, 3)).map(echo => point_of(echo))
  (left, right) = (Rect { ..area, east: -7 }, Rect { ..area, west: -7 })
  (whole, a, b) = (draw_all(area, survey), draw_all(left, survey), draw_all(right, survey))
  expect a.inks == whole.inks.cropped(left) and b.inks == whole.inks.cropped(right)
  expect Class.all.all(class => a.census.of(class) + b.census.of(class) == whole.census.of(class))
  expect whole.census.total() == survey.size
}

test "in rugged land, a tile is the same as its part of the whole, in any order of points" {
  set_time_limit(120s)
  var rng = random.new(each(0..12))
  area = square(-80, -80, 160)
  var survey = rugged_survey(area, edit rng)
  whole = draw_all(area, survey)
  rng.shuffle(edit survey)
  for side in [1, 7, 30] {
    core = square(rng.between(-80, 50), rng.between(-80, 50), side)
    part = draw_all(core, survey)
    expect part.inks == whole.inks.cropped(core)
    expect part.census.total() == survey.count(point => core.has(point.cell_x(), point.cell_y()))
  }
}

test "on a wide ridge, a tile is the same as its part of the whole" {
  set_time_limit(120s)
  var rng = random.new(1)
  ridge = Hill { profile: :tent, width: 90.0, slope: 0.839, tilt: 0.0, stretch: 3.0, bearing: 0.8 }
  area = square(-75, -75, 150)
  survey = survey_of(ridge, area, :thin, edit rng)
  whole = draw_all(area, survey)
  for west in -20..20 by 5 {
    core = square(west, -3, 5)
    expect draw_all(core, survey).inks == whole.inks.cropped(core)
  }
}

// A tile fetches whole bins, so it does see points that are past its border.
test "pits and towers just past a tile's border change nothing in it" {
  set_time_limit(120s)
  place = each(0..16)
  var rng = random.new(place)
  core = square(place - 5, -place, 1 + rng.below(20))
  window = core.grown(border)
  survey = rugged_survey(window, edit rng)
  beyond =
    level_ground(window.grown(3), 1).filter(point => not window.has(point.cell_x(), point.cell_y()))
  z = if place % 2 == 0 { -points.max_height } else { points.max_height }
  expect draw_all(core, survey + beyond.map(point => Point { ..point, z: i32(z) }))
    == draw_all(core, survey)
}

test "a tile reads again the points that it has no room to hold, and draws the same" {
  set_time_limit(120s)
  core = square(-20, -30, 50)
  survey = scan(Landscape { seed: 1 }, core, 3).map(echo => point_of(echo))
  (scratch, index) = stored.store([copy survey])
  var sheets = List<Sheet>(), points_read = List<Int>()
  for max_held in [survey.size, survey.size / 3, 0] {
    var bytes = 0
    sheet = draw(
      core,
      500,
      index,
      (run, edit into) => {
        into.copy_from(scratch[run.at..][..run.size])
        bytes += run.size
      },
      (_, _) => {},
      max_held,
    )

    sheets.push(sheet)
    points_read.push(bytes / packing.stored_size)
  }

  expect sheets[0].census.total() == survey.size
  expect sheets.all(sheet => (sheet.paints, sheet.census) == (sheets[0].paints, sheets[0].census))
  expect (points_read[0], points_read[2]) == (survey.size, 2 * survey.size)
  expect points_read[0] < points_read[1] < points_read[2]
}
