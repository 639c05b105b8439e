import random
import ./classes { Class }
import ./landscape { Echo, Landscape }

fn draw_all(core: Rect, survey: [Point]) -> Sheet {
  var tile = Tile.new(core)
  for point in survey { tile.add(point) }
  tile.draw(500)
}

fn scan(land: Landscape, area: Rect, density: Int) -> List<Echo> {
  var rng = random.new(1), echoes = List<Echo>()
  for y in area.south..area.north {
    for x in area.west..area.east {
      for _ in 0..density {
        if land.pulse(x, y, edit rng) is some(echo) { echoes.push(echo) }
      }
    }
  }

  echoes
}

fn point_of(echo: Echo) -> Point {
  Point.from_meters(echo.x, echo.y, echo.z) else panic("the landscape is on Earth")
}

fn square(west: Int, south: Int, side: Int) -> Rect {
  Rect { west, south, east: west + side, north: south + side }
}

fn percent(sheet: Sheet, inks: [Ink]) -> Int {
  100 * sheet.inks.cells().count(ink => inks.has(ink)) / sheet.inks.area.cell_count()
}

test "in a made-up forest, 97 points in 100 get the class of what they hit" {
  set_time_limit(120s)
  area = square(0, 0, 80)
  echoes = scan(Landscape { seed: u64(each(1..4)) }, area, 8)
  var tile = Tile.new(area)
  for echo in echoes { tile.add(point_of(echo)) }
  planes = surface.fit(ground.find(tile.lows))
  right = echoes.count(echo => {
    point = point_of(echo)
    truth: Class = match echo.target {
      :ground => :ground
      :bush => :undergrowth
      :tree => :canopy
      :false_echo => :noise
    }

    classes.classify(point, planes.at(point.cell_x(), point.cell_y())) == truth
  })

  expect echoes.size > 10_000 and 100 * right >= 97 * echoes.size
}

test "neither a lake nor a real thicket is drawn as easy running" {
  set_time_limit(120s)
  var lake_cells = 0, thicket_cells = 0
  for seed in 1..4 {
    (land, area) = (Landscape { seed: u64(seed) }, square(0, 0, 120))
    sheet = draw_all(area, scan(land, area, 5).map(echo => point_of(echo)))
    for y in area.south..area.north {
      for x in area.west..area.east {
        around = [(-2, -2), (-2, 3), (3, -2), (3, 3)].map(
          ((east, north)) => land.spot(F64(x + east), F64(y + north))
        )
        if around.all(spot => spot.is_lake) {
          lake_cells += 1
          expect sheet.inks.at(x, y) == :unknown
        } else if around.all(spot => spot.thickness > 0.5) {
          thicket_cells += 1
          expect sheet.inks.at(x, y) is not :open | :forest
        }
      }
    }
  }

  expect lake_cells > 500 and thicket_cells > 500
}

test "even a thin survey shows hardly any of a thicket as easy running" {
  set_time_limit(120s)
  var thicket_cells = 0, easy = 0
  for seed in 1..4 {
    (land, area) = (Landscape { seed: u64(seed) }, square(0, 0, 200))
    sheet = draw_all(area, scan(land, area, 1).map(echo => point_of(echo)))
    for y in area.south..area.north {
      for x in area.west..area.east {
        if land.spot(F64(x), F64(y)).thickness < 0.55 { continue }
        thicket_cells += 1
        easy += Int(sheet.inks.at(x, y) is :open | :forest)
      }
    }
  }

  expect thicket_cells > 2000 and 200 * easy < thicket_cells
}

// A point in each `spacing`th cell each way, on level ground.
fn level_ground(area: Rect, spacing: Int) -> List<Point> {
  var survey = List<Point>()
  for y in area.south..area.north by spacing {
    for x in area.west..area.east by spacing {
      survey.push(Point { x: i32(32 * x), y: i32(32 * y), z: 100 })
    }
  }

  survey
}

test "a bare field is open land if it's measured well, and otherwise unknown" {
  core = square(0, 0, 10)
  expect percent(draw_all(core, level_ground(core.grown(9), 1)), [:open]) == 100
  expect percent(draw_all(core, level_ground(core.grown(9), 3)), [:unknown]) == 100
  expect percent(draw_all(core, []), [:unknown]) == 100
}

test "a canopy that hides the ground is unknown, however many points it returns" {
  core = square(0, 0, 20)
  canopy = level_ground(core.grown(20), 1).map(point => Point { ..point, z: 1500 })
  sheet = draw_all(core, canopy + level_ground(core.grown(20), 10))
  expect percent(sheet, [:unknown]) == 100
  expect sheet.census.of(:unplaced) == 404
}

test "two tiles join up to the one that covers both" {
  set_time_limit(120s)
  area = square(-50, -20, 100)
  survey = scan(Landscape { seed: 1 }, area, each(1, 3)).map(echo => point_of(echo))
  (left, right) = (Rect { ..area, east: -7 }, Rect { ..area, west: -7 })
  (whole, a, b) = (draw_all(area, survey), draw_all(left, survey), draw_all(right, survey))
  expect a.inks == whole.inks.cropped(left) and b.inks == whole.inks.cropped(right)
  expect Class.all.all(class => a.census.of(class) + b.census.of(class) == whole.census.of(class))
  expect whole.census.total() == survey.size
}

// Long, narrow plateaus, pits and gaps, which make each step look as far as it can.
fn rugged_survey(area: Rect, edit rng: random.Rng) -> List<Point> {
  blocks = List.filled_by(25, _ => {
    (west, south) = (rng.between(area.west, area.east), rng.between(area.south, area.north))
    block = Rect { west, south, east: west + rng.below(70), north: south + rng.below(40) }
    (block, rng.between(-300, 900))
  })

  level_ground(area, 1).filter_map(point => {
    (x, y) = (point.cell_x(), point.cell_y())
    if rng.chance(0.2) or blocks[0].0.has(x, y) { return none }
    rise = blocks.sum(((block, height)) => if block.has(x, y) { height } else { 0 })
    z = rise + 9 * x + rng.below(if rng.chance(0.2) { 400 } else { 3 })
    Point { x: point.x + i32(rng.below(32)), y: point.y + i32(rng.below(32)), z: i32(z) }
  })
}

test "in rugged land, a tile is the same as its part of the whole, in any order of points" {
  set_time_limit(120s)
  var rng = random.new(each(0..12))
  area = square(-80, -80, 160)
  var survey = rugged_survey(area, edit rng)
  whole = draw_all(area, survey)
  rng.shuffle(edit survey)
  for side in [1, 7, 30] {
    core = square(rng.between(-80, 50), rng.between(-80, 50), side)
    part = draw_all(core, survey)
    expect part.inks == whole.inks.cropped(core)
    expect part.census.total() == survey.count(point => is_in(core, point))
  }
}
