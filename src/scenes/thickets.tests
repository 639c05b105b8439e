// Thickets, crowns and roofs, which mustn't pass for ground.
import random
import ../hills { Hill }
import ../landscape { Echo }
import ./drawing { draw_all, inks_where, percent }
import ./lands { point_of, square, survey_of }

// A thicket may be a belt, a patch or the whole map. Its top is smooth or rough.
test "a thicket with a return from the ground every 4 m is never easy running, on any slope" {
  set_time_limit(120s)
  (density, trial) = (each(1, 2, 6), each(0..20))
  var rng = random.new(100 * density + trial)
  (land, area) = (hills.any_hillside(hills.degrees_30, edit rng), square(-20, -20, 40))
  (bearing, rows_bearing) = (hills.any_bearing(edit rng), hills.any_bearing(edit rng))
  (length, width) = ([8.0, 14.0, 99.0][rng.below(3)], [2.0, 5.0, 14.0, 99.0][rng.below(4)])
  (low, high) = [(1.0, 1.0), (1.0, 1.3), (1.0, 2.0), (1.5, 1.5), (1.9, 1.9)][trial % 5]
  var survey = hills.scatter(area, density, edit rng, (x, y, edit luck) => {
    (along, across) = hills.turned(x, y, bearing)
    is_thicket = along.abs() < length and across.abs() < width
    land.height(x, y) + if is_thicket { hills.between(edit luck, low, high) } else { 0.0 }
  })

  shift = 4.0 * rng.float()
  for row in -8..8 {
    for column in -8..8 {
      (x, y) = hills.turned(F64(4 * column) + shift, F64(4 * row) + shift, rows_bearing)
      point = point_of(Echo { x, y, z: land.height(x, y), target: :ground })
      if area.has(point.cell_x(), point.cell_y()) { survey.push(point) }
    }
  }

  thicket = inks_where(draw_all(area, survey), (x, y) => {
    (along, across) = hills.turned(x, y, bearing)
    along.abs() < length - 0.5 and across.abs() < width - 0.5
  })

  expect thicket.size > 20 and thicket.count(ink => ink is :open | :forest) == 0
}

test "a smooth thicket that's shaped like a knoll is green if a few pulses get through it" {
  set_time_limit(120s)
  var rng = random.new(each(0..6))
  shape = Hill { profile: :wave, width: 12.0, slope: 0.5, tilt: 0.0, stretch: 1.0, bearing: 0.0 }
  survey = hills.scatter(square(-12, -12, 24), 4, edit rng, (x, y, edit luck) => {
    if luck.chance(0.1) { 100.0 } else { shape.height(x, y) }
  })

  sheet = draw_all(square(-2, -2, 4), survey)
  expect percent(sheet, [:open, :forest, :slow]) == 0 and sheet.census.of(:undergrowth) > 48
}

// README.md gives this limit.
test "with no return from beneath, a narrow dome is a thicket and a wide one is a knoll" {
  var rng = random.new(each(0..4))
  (width, is_thicket) = each((4.0, true), (8.0, false))
  dome = Hill { profile: :dome, width, slope: 6.0 / width, tilt: 0.0, stretch: 1.0, bearing: 0.0 }
  sheet = draw_all(square(-3, -3, 6), survey_of(dome, square(-12, -12, 24), :dense, edit rng))
  expect sheet.inks.cells().has(:slow) == is_thicket
}

type Obstacle = thicket | rough_thicket | crown | roof

test "a thicket, a crown or a roof that hides the ground isn't ground, on a knoll or off one" {
  set_time_limit(120s)
  (obstacle, density) = (each(Obstacle.all), each(1, 4, 10))
  var rng = random.new(100 * Int(obstacle) + density)
  for trial in 0..12 {
    slope = if trial % 2 == 0 { 0.0 } else { 0.6 }
    hill = Hill { profile: :wave, width: 24.0, slope, tilt: 0.0, stretch: 1.0, bearing: 0.0 }
    (bearing, radius) = (hills.between(edit rng, 0.0, 1.6), hills.between(edit rng, 2.5, 3.0))
    survey = hills.scatter(square(-15, -15, 30), density, edit rng, (x, y, edit luck) => {
      (along, across) = hills.turned(x, y, bearing)
      if max(along.abs(), across.abs()) > radius { return hill.height(x, y) }
      match obstacle {
        :thicket => hill.height(x, y) + 1.3
        :rough_thicket => hill.height(x, y) + hills.between(edit luck, 1.0, 1.9)
        :crown => hill.height(0.0, 0.0) + 6.0 - 0.15 * (x * x + y * y)
        :roof => hill.height(0.0, 0.0) + 4.0 - 0.6 * across.abs()
      }
    })

    sheet = draw_all(square(-1, -1, 2), survey)
    expect sheet.census.of(:ground) == 0
  }
}
