// Points that the surveyor classed as vegetation or buildings.
import random
import ../classes { Class }
import ../hills
import ../plain/ground as plain_ground
import ../plain/surface as plain_surface
import ../plain/tile as plain
import ../points { Point }
import ./drawing { draw_all }
import ./lands { rugged_survey, square, survey_of }
import ../tile

// The plain version finds the ground from a survey that has no objects in it.
test "among objects at any height, a tile is drawn on the ground that the other points give" {
  set_time_limit(120s)
  var rng = random.new(each(0..8))
  area = square(-30, -30, 60)
  hill = hills.any_hill(:wave, 24.0, edit rng)
  land = if rng.chance(0.5) {
    rugged_survey(area, edit rng)
  } else {
    survey_of(hill, area, :dense, edit rng)
  }

  hidden = square(rng.between(-20, 0), rng.between(-20, 0), rng.between(1, 20))
  var survey = List<Point>()
  for point in land {
    survey.push(Point { ..point, is_object: hidden.has(point.cell_x(), point.cell_y()) })
    if rng.chance(0.3) {
      z = [point.z + i32(rng.between(-300, 300)), -points.max_height, points.max_height][rng.below(
        3
      )]
      survey.push(Point { ..point, z, is_object: true })
    }
  }

  whole = draw_all(area, survey)
  expect whole.census.total() == survey.size
  core = square(rng.between(-20, 10), rng.between(-20, 10), 7)
  expect draw_all(core, survey).inks == whole.inks.cropped(core)
}

test "on any ground, an object's class is the one that the ordinary heights give" {
  set_time_limit(120s)
  var rng = random.new(each(0..3))
  area = square(0, 0, 40)
  land = rugged_survey(area, edit rng)
  planes = plain_surface.fit(plain_ground.find(plain.lows_of(area.grown(tile.border), land)))
  expect planes.cells().count(plane => plane is some(fitted) and fitted.roughness > 40.0) > 10

  var survey = copy land, expected = draw_all(area, land).census
  for point in land {
    plane = planes.at(point.cell_x(), point.cell_y()) else continue
    z = Int(point.z) - plane.clearance(point).to_int_clamped()
    for (height, class) in [
      (-103, Class.noise),
      (-97, :ground),
      (27, :ground),
      (33, :undergrowth),
      (197, :undergrowth),
      (203, :canopy),
    ] {
      survey.push(Point { ..point, z: i32(z + height), is_object: true })
      expected.add(class)
    }
  }

  expect draw_all(area, survey).census == expected
}

test "a classed thicket has no easy running beside a cliff, whichever way that faces" {
  set_time_limit(120s)
  var rng = random.new(each(0..12))
  (bearing, area) = (hills.between(edit rng, 0.0, 6.3), square(-40, -40, 80))
  survey = hills.scatter(area, 2, edit rng, (x, y, edit _) => {
    if hills.turned(x, y, bearing).1 > 0.0 { 105.0 } else { 100.0 }
  })

  var thicket = List<Point>()
  for point in survey {
    bush = Point { ..point, z: point.z + i32(rng.between(60, 180)), is_object: true }
    thicket.push(if rng.chance(0.9) { bush } else { point })
  }

  expect not draw_all(area, thicket).inks.cells().any(ink => ink is :open | :forest)
}
