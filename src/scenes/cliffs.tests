// What's a cliff, and what isn't.
import random
import ../grid { Rect }
import ../hills { Hill }
import ../points { Point }
import ./drawing { draw_all, inks_where, is_hidden, percent }
import ./lands { level_ground, square, survey_of }

// Half of them face straight uphill. The taller one is, the more of the slope behind it is shaved.
test "a sheer face on a slope is black along its length, with bare ground right up to it" {
  set_time_limit(120s)
  (height, trial) = (each(3.0, 4.0, 8.0, 15.0, 40.0), each(0..9))
  var rng = random.new(100 * height.to_int_clamped() + trial)
  land =
    hills.any_hillside(if height < 4.0 { hills.degrees_20 } else { hills.degrees_30 }, edit rng)
  facing = if trial % 2 == 0 { land.bearing } else { hills.any_bearing(edit rng) }
  core = square(-14, -14, 28)
  survey = hills.scatter(core.grown(40), [1, 2, 4][trial % 3], edit rng, (x, y, edit _) => {
    land.height(x, y) + if hills.turned(x, y, facing).0 < 0.0 { height } else { 0.0 }
  })

  sheet = draw_all(core, survey)
  expect sheet.inks.cells().count(ink => is_hidden(ink)) == 0
  for along in -12..=12 {
    near = inks_where(sheet, (x, y) => {
      (ahead, aside) = hills.turned(x, y, facing)
      ahead.abs() < 1.5 and (aside - F64(along)).abs() < 0.75
    })

    expect near.has(:cliff)
  }
}

test "a rock face of 60 degrees that runs northeast is a cliff" {
  var rng = random.new(1)
  core = square(-4, -4, 8)
  survey = hills.scatter(core.grown(40), 4, edit rng, (x, y, edit _) => {
    100.0 + 1.75 * hills.turned(x, y, 0.785).1.clamp(-10.0, 10.0)
  })

  expect percent(draw_all(core, survey, 100_000), [:cliff]) == 100
}

test "a drop of 2.8 m onto a narrow shore is a cliff" {
  core = square(-1, 0, 2)
  survey = level_ground(Rect { ..core.grown(40), west: -2 }, 1)
    .map(point => Point { ..point, z: if point.x < 0 { 100 } else { 380 } })

  expect percent(draw_all(core, survey), [:cliff]) == 100
}

test "the foot of the steepest rounded ridge isn't a cliff, whichever way it runs" {
  set_time_limit(120s)
  var rng = random.new(1)
  (width, bearing) = (each(12.0, 20.0, 45.0), each(0.0, 0.4, 0.6, 0.785, 2.356))
  ridge = Hill { profile: :dome, width, slope: 0.839, tilt: 0.0, stretch: 1.0e9, bearing }
  core = square(-25, -25, 50)
  expect not draw_all(core, survey_of(ridge, core.grown(4), :dense, edit rng)).inks
    .cells()
    .has(:cliff)
}
