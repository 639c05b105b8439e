// Knolls and ridges, and the bushes on them.
import random
import ../hills { Hill, Profile }
import ./drawing { draw_all, is_hidden, percent }
import ./lands { Survey, square, survey_of }

test "a smooth knoll or ridge with no bush on it gets no green and no unknown" {
  set_time_limit(120s)
  (profile, kind) = (each(Profile.all), each(Survey.all))
  var rng = random.new(100 * Int(profile) + Int(kind))
  for width in [12, 12, 12, 12, 12, 12, 13, 14, 16, 18, 20, 25, 30, 40, 70] {
    hill = hills.any_hill(profile, F64(width), edit rng)
    core = square(0, 0, 0).grown(width / 2 + 3)
    sheet = draw_all(core, survey_of(hill, core.grown(4), kind, edit rng))
    expect sheet.inks.cells().count(ink => is_hidden(ink)) == 0
    expect 100 * sheet.census.of(:undergrowth) < sheet.census.of(:ground)
  }
}

test "the widest and steepest ridge is ground up to its crest, and has contours, either way" {
  set_time_limit(120s)
  var rng = random.new(1)
  (profile, bearing) = (each(Profile.all), each(0.0, 0.785))
  ridge = Hill { profile, width: 70.0, slope: 0.839, tilt: 0.0, stretch: 1.0e9, bearing }
  core = square(-25, -25, 50)
  sheet = draw_all(core, survey_of(ridge, core.grown(25), each(Survey.all), edit rng))
  expect sheet.inks.cells().count(ink => is_hidden(ink)) == 0
  expect sheet.census.of(:undergrowth) == 0 and sheet.inks.cells().has(:contour)
}

// Half of them have a gentler side. The narrower ones stand on level ground.
test "a bare ridge with a sharp crest gets no green and no unknown, whichever way it runs" {
  set_time_limit(120s)
  (width, density, trial) = (each(12.0, 25.0, 999.0), each(1, 2, 6), each(0..6))
  var rng = random.new(1000 * width.to_int_clamped() + 10 * density + trial)
  steep = hills.any_hillside(hills.degrees_35, edit rng)
  other_slope = steep.slope * if trial % 2 == 0 { 1.0 } else { hills.between(edit rng, 0.3, 1.0) }
  core = square(-12, -12, 24)
  survey = hills.scatter(core.grown(25), density, edit rng, (x, y, edit _) => {
    across = hills.turned(x, y, steep.bearing).0
    fall = max(steep.slope * across, -other_slope * across)
    400.0 - min(fall, steep.slope * width / 2.0)
  })

  sheet = draw_all(core, survey)
  expect sheet.inks.cells().count(ink => is_hidden(ink)) == 0
  expect 50 * sheet.census.of(:undergrowth) < sheet.census.of(:ground)
}

test "bushes on a knoll are undergrowth, even where they hide the ground in some cells" {
  set_time_limit(120s)
  var rng = random.new(1), bushes = 0, found = 0
  for width in 12..32 {
    hill = hills.any_hill(:wave, F64(width), edit rng)
    survey = hills.scatter(square(-20, -20, 40), 4, edit rng, (x, y, edit luck) => {
      hill.height(x, y) + if luck.chance(0.45) { hills.between(edit luck, 0.6, 1.7) } else { 0.0 }
    })

    sheet = draw_all(square(-5, -5, 10), survey)
    expect percent(sheet, [:unknown, :open, :forest]) == 0
    found += sheet.census.of(:undergrowth)
    bushes += 45 * sheet.census.total() / 100
  }

  expect 95 * bushes < 100 * found < 105 * bushes
}

test "where a bush hides the top of a knoll or a ridge, its points are undergrowth" {
  set_time_limit(120s)
  var rng = random.new(each(0..4)), placed = 0, undergrowth = 0
  for width in 16..36 {
    (hill, radius) =
      (hills.any_hill(:wave, F64(width), edit rng), hills.between(edit rng, 2.0, 3.0))
    survey = hills.scatter(square(-20, -20, 40), 4, edit rng, (x, y, edit _) => {
      hill.height(x, y) + if x * x + y * y < radius * radius { 1.4 } else { 0.0 }
    })

    census = draw_all(square(-1, -1, 2), survey).census
    placed += census.total() - census.of(:unplaced)
    undergrowth += census.of(:undergrowth)
  }

  expect placed > 200 and 100 * undergrowth >= 90 * placed
}
