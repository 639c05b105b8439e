// Whole forests, and ground that's measured well or badly.
import ../classes { Class }
import ../landscape { Landscape }
import ../plain/ground as plain_ground
import ../plain/surface as plain_surface
import ../plain/tile as plain
import ../points { Point }
import ./drawing { draw_all, percent }
import ./lands { level_ground, point_of, scan, square }
import ../tile

test "in a made-up forest, 97 points in 100 get the class of what they hit" {
  set_time_limit(120s)
  area = square(0, 0, 80)
  echoes = scan(Landscape { seed: u64(each(1..4)) }, area, 8)
  survey = echoes.map(echo => point_of(echo))

  // A tile only gives totals, so each point's class is from the plain version, whose totals agree.
  _ = draw_all(area, survey)
  planes = plain_surface.fit(plain_ground.find(plain.lows_of(area.grown(tile.border), survey)))
  right = echoes.count(echo => {
    point = point_of(echo)
    truth: Class = match echo.target {
      :ground => :ground
      :bush => :undergrowth
      :tree => :canopy
      :false_echo => :noise
    }

    plain.classify(point, planes.at(point.cell_x(), point.cell_y())) == truth
  })

  expect echoes.size > 10_000 and 100 * right >= 97 * echoes.size
}

test "neither a lake nor a real thicket is drawn as easy running" {
  set_time_limit(120s)
  var lake_cells = 0, thicket_cells = 0
  for seed in 1..4 {
    (land, area) = (Landscape { seed: u64(seed) }, square(0, 0, 120))
    sheet = draw_all(area, scan(land, area, 5).map(echo => point_of(echo)))
    for y in area.south..area.north {
      for x in area.west..area.east {
        around = [(-2, -2), (-2, 3), (3, -2), (3, 3)].map(
          ((east, north)) => land.spot(F64(x + east), F64(y + north))
        )
        if around.all(spot => spot.is_lake) {
          lake_cells += 1
          expect sheet.inks.at(x, y) == :unknown
        } else if around.all(spot => spot.thickness > 0.5) {
          thicket_cells += 1
          expect sheet.inks.at(x, y) is not :open | :forest
        }
      }
    }
  }

  expect lake_cells > 500 and thicket_cells > 500
}

test "even a thin survey shows hardly any of a thicket as easy running" {
  set_time_limit(120s)
  var thicket_cells = 0, easy = 0
  for seed in 1..4 {
    (land, area) = (Landscape { seed: u64(seed) }, square(0, 0, 200))
    sheet = draw_all(area, scan(land, area, 1).map(echo => point_of(echo)))
    for y in area.south..area.north {
      for x in area.west..area.east {
        if land.spot(F64(x), F64(y)).thickness < 0.55 { continue }
        thicket_cells += 1
        easy += Int(sheet.inks.at(x, y) is :open | :forest)
      }
    }
  }

  expect thicket_cells > 2000 and 200 * easy < thicket_cells
}

test "a bare field is open land if it's measured well, and otherwise unknown" {
  core = square(0, 0, 10)
  expect percent(draw_all(core, level_ground(core.grown(9), 1)), [:open]) == 100
  expect percent(draw_all(core, level_ground(core.grown(9), 3)), [:unknown]) == 100
  expect percent(draw_all(core, []), [:unknown]) == 100
}

test "a canopy that hides the ground is unknown, however many points it returns" {
  core = square(0, 0, 20)
  canopy = level_ground(core.grown(20), 1).map(point => Point { ..point, z: 1500 })
  sheet = draw_all(core, canopy + level_ground(core.grown(20), 10))
  expect percent(sheet, [:unknown]) == 100
  expect sheet.census.of(:unplaced) == 404
}

test "the uphill side of a steep cell is still ground" {
  core = square(0, 0, 4)
  slope = level_ground(core.grown(40), 1).flat_map(point => {
    [0, 31].map(east => Point {
      ..point,
      x: point.x + i32(east),
      z: (point.x + i32(east)) * 100 / 32,
    })
  })

  expect draw_all(core, slope).census.of(:ground) == 32
}
