import random
import ./classes { Census, Class }
import ./hills { Hill, Profile }
import ./inks { Ink }
import ./landscape { Echo, Landscape }
import ./packing
import ./plain/grids { Grid }
import ./plain/ground as plain_ground
import ./plain/surface as plain_surface
import ./plain/tile as plain
import ./points { Point }
import ./stored

// The plain version panics if a step reads past its border.
expect border == plain.border

data Drawn { inks: Grid<Ink>, census: Census }

// Every tile that these tests draw is compared with the plain version's.
fn draw_all(core: Rect, survey: [Point], interval: relief.Interval = 500) -> Drawn {
  (scratch, index) = stored.store([copy survey])
  var heights = Grid<F64?>.filled(core, none)
  sheet = draw(
    core,
    interval,
    index,
    (run, edit into) => into.copy_from(scratch[run.at..][..run.size]),
    (y, marked) => for at, height in marked.smoothed_row() {
      if not height.is_nan() { heights.at(core.west + at, y) = height }
    },
  )

  var paints = Grid.filled(core, Paint(0))
  for y in core.south..core.north {
    sheet.paints.copy_row(y, edit paints.row(y, core.west, core.east))
  }

  cells = Grid.of(core, paints.cells().map(paint => plain.cell_of(paint)))
  expect (cells, sheet.census, heights) == plain.draw(core, survey, interval)
  Drawn { inks: Grid.of(core, cells.cells().map(cell => cell.ink)), census: sheet.census }
}

fn scan(land: Landscape, area: Rect, density: Int) -> List<Echo> {
  var rng = random.new(1), echoes = List<Echo>()
  for y in area.south..area.north {
    for x in area.west..area.east {
      for _ in 0..density {
        if land.pulse(x, y, edit rng) is some(echo) { echoes.push(echo) }
      }
    }
  }

  echoes
}

fn point_of(echo: Echo) -> Point {
  Point.from_meters(echo.x, echo.y, echo.z) else panic("the landscape is on Earth")
}

fn square(west: Int, south: Int, side: Int) -> Rect {
  Rect { west, south, east: west + side, north: south + side }
}

fn percent(sheet: Drawn, inks: [Ink]) -> Int {
  100 * sheet.inks.cells().count(ink => inks.has(ink)) / sheet.inks.area.cell_count()
}

test "in a made-up forest, 97 points in 100 get the class of what they hit" {
  set_time_limit(120s)
  area = square(0, 0, 80)
  echoes = scan(Landscape { seed: u64(each(1..4)) }, area, 8)
  survey = echoes.map(echo => point_of(echo))

  // A tile only gives totals, so each point's class is from the plain version, whose totals agree.
  _ = draw_all(area, survey)
  planes = plain_surface.fit(plain_ground.find(plain.lows_of(area.grown(border), survey)))
  right = echoes.count(echo => {
    point = point_of(echo)
    truth: Class = match echo.target {
      :ground => :ground
      :bush => :undergrowth
      :tree => :canopy
      :false_echo => :noise
    }

    plain.classify(point, planes.at(point.cell_x(), point.cell_y())) == truth
  })

  expect echoes.size > 10_000 and 100 * right >= 97 * echoes.size
}

test "neither a lake nor a real thicket is drawn as easy running" {
  set_time_limit(120s)
  var lake_cells = 0, thicket_cells = 0
  for seed in 1..4 {
    (land, area) = (Landscape { seed: u64(seed) }, square(0, 0, 120))
    sheet = draw_all(area, scan(land, area, 5).map(echo => point_of(echo)))
    for y in area.south..area.north {
      for x in area.west..area.east {
        around = [(-2, -2), (-2, 3), (3, -2), (3, 3)].map(
          ((east, north)) => land.spot(F64(x + east), F64(y + north))
        )
        if around.all(spot => spot.is_lake) {
          lake_cells += 1
          expect sheet.inks.at(x, y) == :unknown
        } else if around.all(spot => spot.thickness > 0.5) {
          thicket_cells += 1
          expect sheet.inks.at(x, y) is not :open | :forest
        }
      }
    }
  }

  expect lake_cells > 500 and thicket_cells > 500
}

test "even a thin survey shows hardly any of a thicket as easy running" {
  set_time_limit(120s)
  var thicket_cells = 0, easy = 0
  for seed in 1..4 {
    (land, area) = (Landscape { seed: u64(seed) }, square(0, 0, 200))
    sheet = draw_all(area, scan(land, area, 1).map(echo => point_of(echo)))
    for y in area.south..area.north {
      for x in area.west..area.east {
        if land.spot(F64(x), F64(y)).thickness < 0.55 { continue }
        thicket_cells += 1
        easy += Int(sheet.inks.at(x, y) is :open | :forest)
      }
    }
  }

  expect thicket_cells > 2000 and 200 * easy < thicket_cells
}

// A point in each `spacing`th cell each way, on level ground.
fn level_ground(area: Rect, spacing: Int) -> List<Point> {
  var survey = List<Point>()
  for y in area.south..area.north by spacing {
    for x in area.west..area.east by spacing {
      survey.push(Point { x: i32(32 * x), y: i32(32 * y), z: 100 })
    }
  }

  survey
}

test "a bare field is open land if it's measured well, and otherwise unknown" {
  core = square(0, 0, 10)
  expect percent(draw_all(core, level_ground(core.grown(9), 1)), [:open]) == 100
  expect percent(draw_all(core, level_ground(core.grown(9), 3)), [:unknown]) == 100
  expect percent(draw_all(core, []), [:unknown]) == 100
}

test "a canopy that hides the ground is unknown, however many points it returns" {
  core = square(0, 0, 20)
  canopy = level_ground(core.grown(20), 1).map(point => Point { ..point, z: 1500 })
  sheet = draw_all(core, canopy + level_ground(core.grown(20), 10))
  expect percent(sheet, [:unknown]) == 100
  expect sheet.census.of(:unplaced) == 404
}

test "two tiles join up to the one that covers both" {
  set_time_limit(120s)
  area = square(-50, -20, 100)
  survey = scan(Landscape { seed: 1 }, area, each(1, 3)).map(echo => point_of(echo))
  (left, right) = (Rect { ..area, east: -7 }, Rect { ..area, west: -7 })
  (whole, a, b) = (draw_all(area, survey), draw_all(left, survey), draw_all(right, survey))
  expect a.inks == whole.inks.cropped(left) and b.inks == whole.inks.cropped(right)
  expect Class.all.all(class => a.census.of(class) + b.census.of(class) == whole.census.of(class))
  expect whole.census.total() == survey.size
}

// Long, narrow plateaus, pits and gaps, which make each step look as far as it can.
fn rugged_survey(area: Rect, edit rng: random.Rng) -> List<Point> {
  blocks = List.filled_by(25, _ => {
    (west, south) = (rng.between(area.west, area.east), rng.between(area.south, area.north))
    block = Rect { west, south, east: west + rng.below(70), north: south + rng.below(40) }
    (block, rng.between(-300, 900))
  })

  level_ground(area, 1).filter_map(point => {
    (x, y) = (point.cell_x(), point.cell_y())
    if rng.chance(0.2) or blocks[0].0.has(x, y) { return none }
    rise = blocks.sum(((block, height)) => if block.has(x, y) { height } else { 0 })
    z = rise + 9 * x + rng.below(if rng.chance(0.2) { 400 } else { 3 })
    Point { x: point.x + i32(rng.below(32)), y: point.y + i32(rng.below(32)), z: i32(z) }
  })
}

test "in rugged land, a tile is the same as its part of the whole, in any order of points" {
  set_time_limit(120s)
  var rng = random.new(each(0..12))
  area = square(-80, -80, 160)
  var survey = rugged_survey(area, edit rng)
  whole = draw_all(area, survey)
  rng.shuffle(edit survey)
  for side in [1, 7, 30] {
    core = square(rng.between(-80, 50), rng.between(-80, 50), side)
    part = draw_all(core, survey)
    expect part.inks == whole.inks.cropped(core)
    expect part.census.total() == survey.count(point => core.has(point.cell_x(), point.cell_y()))
  }
}

// The plain version finds the ground from a survey that has no objects in it.
test "among objects at any height, a tile is drawn on the ground that the other points give" {
  set_time_limit(120s)
  var rng = random.new(each(0..8))
  area = square(-30, -30, 60)
  hill = hills.any_hill(:wave, 24.0, edit rng)
  land = if rng.chance(0.5) {
    rugged_survey(area, edit rng)
  } else {
    survey_of(hill, area, :dense, edit rng)
  }

  hidden = square(rng.between(-20, 0), rng.between(-20, 0), rng.between(1, 20))
  var survey = List<Point>()
  for point in land {
    survey.push(Point { ..point, is_object: hidden.has(point.cell_x(), point.cell_y()) })
    if rng.chance(0.3) {
      z = [point.z + i32(rng.between(-300, 300)), -points.max_height, points.max_height][rng.below(
        3
      )]
      survey.push(Point { ..point, z, is_object: true })
    }
  }

  whole = draw_all(area, survey)
  expect whole.census.total() == survey.size
  core = square(rng.between(-20, 10), rng.between(-20, 10), 7)
  expect draw_all(core, survey).inks == whole.inks.cropped(core)
}

// A tile fetches whole bins, so it does see points that are past its border.
test "pits and towers just past a tile's border change nothing in it" {
  set_time_limit(120s)
  place = each(0..16)
  var rng = random.new(place)
  core = square(place - 5, -place, 1 + rng.below(20))
  window = core.grown(border)
  survey = rugged_survey(window, edit rng)
  beyond =
    level_ground(window.grown(3), 1).filter(point => not window.has(point.cell_x(), point.cell_y()))
  z = if place % 2 == 0 { -points.max_height } else { points.max_height }
  expect draw_all(core, survey + beyond.map(point => Point { ..point, z: i32(z) }))
    == draw_all(core, survey)
}

type Survey = thin | dense | wooded

// Trees stop half of the pulses, and some of their branches are just above running height.
fn survey_of(hill: Hill, area: Rect, kind: Survey, edit rng: random.Rng) -> List<Point> {
  hills.scatter(area, if kind == :thin { 1 } else { 4 }, edit rng, (x, y, edit luck) => {
    is_tree = kind == :wooded and luck.chance(0.5)
    hill.height(x, y) + if is_tree { hills.between(edit luck, 2.5, 15.0) } else { 0.0 }
  })
}

fn is_hidden(ink: Ink) -> Bool { ink is :unknown | :slow | :walk | :fight }

test "a smooth knoll or ridge with no bush on it gets no green and no unknown" {
  set_time_limit(120s)
  (profile, kind) = (each(Profile.all), each(Survey.all))
  var rng = random.new(100 * Int(profile) + Int(kind))
  for width in [12, 12, 12, 12, 12, 12, 13, 14, 16, 18, 20, 25, 30, 40, 70] {
    hill = hills.any_hill(profile, F64(width), edit rng)
    core = square(0, 0, 0).grown(width / 2 + 3)
    sheet = draw_all(core, survey_of(hill, core.grown(4), kind, edit rng))
    expect sheet.inks.cells().count(ink => is_hidden(ink)) == 0
    expect 100 * sheet.census.of(:undergrowth) < sheet.census.of(:ground)
  }
}

test "the widest and steepest ridge is ground up to its crest, and has contours, either way" {
  set_time_limit(120s)
  var rng = random.new(1)
  (profile, bearing) = (each(Profile.all), each(0.0, 0.785))
  ridge = Hill { profile, width: 70.0, slope: 0.839, tilt: 0.0, stretch: 1.0e9, bearing }
  core = square(-25, -25, 50)
  sheet = draw_all(core, survey_of(ridge, core.grown(25), each(Survey.all), edit rng))
  expect sheet.inks.cells().count(ink => is_hidden(ink)) == 0
  expect sheet.census.of(:undergrowth) == 0 and sheet.inks.cells().has(:contour)
}

test "bushes on a knoll are undergrowth, even where they hide the ground in some cells" {
  set_time_limit(120s)
  var rng = random.new(1), bushes = 0, found = 0
  for width in 12..32 {
    hill = hills.any_hill(:wave, F64(width), edit rng)
    survey = hills.scatter(square(-20, -20, 40), 4, edit rng, (x, y, edit luck) => {
      hill.height(x, y) + if luck.chance(0.45) { hills.between(edit luck, 0.6, 1.7) } else { 0.0 }
    })

    sheet = draw_all(square(-5, -5, 10), survey)
    expect percent(sheet, [:unknown, :open, :forest]) == 0
    found += sheet.census.of(:undergrowth)
    bushes += 45 * sheet.census.total() / 100
  }

  expect 95 * bushes < 100 * found < 105 * bushes
}

type Obstacle = thicket | rough_thicket | crown | roof

test "a thicket, a crown or a roof that hides the ground isn't ground, on a knoll or off one" {
  set_time_limit(120s)
  (obstacle, density) = (each(Obstacle.all), each(1, 4, 10))
  var rng = random.new(100 * Int(obstacle) + density)
  for trial in 0..12 {
    slope = if trial % 2 == 0 { 0.0 } else { 0.6 }
    hill = Hill { profile: :wave, width: 24.0, slope, tilt: 0.0, stretch: 1.0, bearing: 0.0 }
    (bearing, radius) = (hills.between(edit rng, 0.0, 1.6), hills.between(edit rng, 2.5, 3.0))
    survey = hills.scatter(square(-15, -15, 30), density, edit rng, (x, y, edit luck) => {
      (along, across) = hills.turned(x, y, bearing)
      if max(along.abs(), across.abs()) > radius { return hill.height(x, y) }
      match obstacle {
        :thicket => hill.height(x, y) + 1.3
        :rough_thicket => hill.height(x, y) + hills.between(edit luck, 1.0, 1.9)
        :crown => hill.height(0.0, 0.0) + 6.0 - 0.15 * (x * x + y * y)
        :roof => hill.height(0.0, 0.0) + 4.0 - 0.6 * across.abs()
      }
    })

    sheet = draw_all(square(-1, -1, 2), survey)
    expect sheet.census.of(:ground) == 0
  }
}

test "a smooth thicket that's shaped like a knoll is green if a few pulses get through it" {
  set_time_limit(120s)
  var rng = random.new(each(0..6))
  shape = Hill { profile: :wave, width: 12.0, slope: 0.5, tilt: 0.0, stretch: 1.0, bearing: 0.0 }
  survey = hills.scatter(square(-12, -12, 24), 4, edit rng, (x, y, edit luck) => {
    if luck.chance(0.1) { 100.0 } else { shape.height(x, y) }
  })

  sheet = draw_all(square(-2, -2, 4), survey)
  expect percent(sheet, [:open, :forest, :slow]) == 0 and sheet.census.of(:undergrowth) > 48
}

test "on a wide ridge, a tile is the same as its part of the whole" {
  set_time_limit(120s)
  var rng = random.new(1)
  ridge = Hill { profile: :tent, width: 90.0, slope: 0.839, tilt: 0.0, stretch: 3.0, bearing: 0.8 }
  area = square(-75, -75, 150)
  survey = survey_of(ridge, area, :thin, edit rng)
  whole = draw_all(area, survey)
  for west in -20..20 by 5 {
    core = square(west, -3, 5)
    expect draw_all(core, survey).inks == whole.inks.cropped(core)
  }
}

// README.md gives this limit.
test "with no return from beneath, a narrow dome is a thicket and a wide one is a knoll" {
  var rng = random.new(each(0..4))
  (width, is_thicket) = each((4.0, true), (8.0, false))
  dome = Hill { profile: :dome, width, slope: 6.0 / width, tilt: 0.0, stretch: 1.0, bearing: 0.0 }
  sheet = draw_all(square(-3, -3, 6), survey_of(dome, square(-12, -12, 24), :dense, edit rng))
  expect sheet.inks.cells().has(:slow) == is_thicket
}

test "where a bush hides the top of a knoll or a ridge, its points are undergrowth" {
  set_time_limit(120s)
  var rng = random.new(each(0..4)), placed = 0, undergrowth = 0
  for width in 16..36 {
    (hill, radius) =
      (hills.any_hill(:wave, F64(width), edit rng), hills.between(edit rng, 2.0, 3.0))
    survey = hills.scatter(square(-20, -20, 40), 4, edit rng, (x, y, edit _) => {
      hill.height(x, y) + if x * x + y * y < radius * radius { 1.4 } else { 0.0 }
    })

    census = draw_all(square(-1, -1, 2), survey).census
    placed += census.total() - census.of(:unplaced)
    undergrowth += census.of(:undergrowth)
  }

  expect placed > 200 and 100 * undergrowth >= 90 * placed
}

// Heights this large lose digits in a sum of their squares, and contours this close show it.
test "rugged land is drawn as the plain version draws it, at any place and height" (seed: u16) {
  set_time_limit(120s)
  var rng = random.new(seed)
  corner = [-9, 37, 500_000, -60_000_000, 67_108_700][rng.below(5)]
  (lift, stretch) = [(0, 1), (0, 1), (-900, 1), (16_000_000, 1), (-9_000_000, 900)][rng.below(5)]
  share = [1.0, 1.0, 0.6, 0.3][rng.below(4)]
  survey = rugged_survey(square(-20, -20, 70), edit rng).filter_map(point => {
    z = points.Height.of(Int(point.z) * stretch + lift)
    if not rng.chance(share) { return none }
    Point { x: point.x + i32(32 * corner), y: point.y - i32(32 * corner), z: try z }
  })

  crowded =
    survey.flat_map(point => List.filled_by(4, up => Point { ..point, z: point.z + i32(up) }))
  core = square(corner + rng.between(-30, 10), rng.between(-30, 10) - corner, rng.between(1, 50))
  _ = draw_all(core, crowded, [1, 37, 500][rng.below(3)])
}

test "the uphill side of a steep cell is still ground" {
  core = square(0, 0, 4)
  slope = level_ground(core.grown(40), 1).flat_map(point => {
    [0, 31].map(east => Point {
      ..point,
      x: point.x + i32(east),
      z: (point.x + i32(east)) * 100 / 32,
    })
  })

  expect draw_all(core, slope).census.of(:ground) == 32
}

test "a rock face of 60 degrees that runs northeast is a cliff" {
  var rng = random.new(1)
  core = square(-4, -4, 8)
  survey = hills.scatter(core.grown(40), 4, edit rng, (x, y, edit _) => {
    100.0 + 1.75 * hills.turned(x, y, 0.785).1.clamp(-10.0, 10.0)
  })

  expect percent(draw_all(core, survey, 100_000), [:cliff]) == 100
}

test "the foot of the steepest rounded ridge isn't a cliff, whichever way it runs" {
  set_time_limit(120s)
  var rng = random.new(1)
  (width, bearing) = (each(12.0, 20.0, 45.0), each(0.0, 0.4, 0.6, 0.785, 2.356))
  ridge = Hill { profile: :dome, width, slope: 0.839, tilt: 0.0, stretch: 1.0e9, bearing }
  core = square(-25, -25, 50)
  expect not draw_all(core, survey_of(ridge, core.grown(4), :dense, edit rng)).inks
    .cells()
    .has(:cliff)
}

test "a drop of 2.8 m onto a narrow shore is a cliff" {
  core = square(-1, 0, 2)
  survey = level_ground(Rect { ..core.grown(40), west: -2 }, 1)
    .map(point => Point { ..point, z: if point.x < 0 { 100 } else { 380 } })

  expect percent(draw_all(core, survey), [:cliff]) == 100
}

test "a tile reads again the points that it has no room to hold, and draws the same" {
  set_time_limit(120s)
  core = square(-20, -30, 50)
  survey = scan(Landscape { seed: 1 }, core, 3).map(echo => point_of(echo))
  (scratch, index) = stored.store([copy survey])
  var sheets = List<Sheet>(), points_read = List<Int>()
  for max_held in [survey.size, survey.size / 3, 0] {
    var bytes = 0
    sheet = draw(
      core,
      500,
      index,
      (run, edit into) => {
        into.copy_from(scratch[run.at..][..run.size])
        bytes += run.size
      },
      (_, _) => {},
      max_held,
    )

    sheets.push(sheet)
    points_read.push(bytes / packing.stored_size)
  }

  expect sheets[0].census.total() == survey.size
  expect sheets.all(sheet => (sheet.paints, sheet.census) == (sheets[0].paints, sheets[0].census))
  expect (points_read[0], points_read[2]) == (survey.size, 2 * survey.size)
  expect points_read[0] < points_read[1] < points_read[2]
}

test "on any ground, an object's class is the one that the ordinary heights give" {
  set_time_limit(120s)
  var rng = random.new(each(0..3))
  area = square(0, 0, 40)
  land = rugged_survey(area, edit rng)
  planes = plain_surface.fit(plain_ground.find(plain.lows_of(area.grown(border), land)))
  expect planes.cells().count(plane => plane is some(fitted) and fitted.roughness > 40.0) > 10

  var survey = copy land, expected = draw_all(area, land).census
  for point in land {
    plane = planes.at(point.cell_x(), point.cell_y()) else continue
    z = Int(point.z) - plane.clearance(point).to_int_clamped()
    for (height, class) in [
      (-103, Class.noise),
      (-97, :ground),
      (27, :ground),
      (33, :undergrowth),
      (197, :undergrowth),
      (203, :canopy),
    ] {
      survey.push(Point { ..point, z: i32(z + height), is_object: true })
      expected.add(class)
    }
  }

  expect draw_all(area, survey).census == expected
}

test "a classed thicket has no easy running beside a cliff, whichever way that faces" {
  set_time_limit(120s)
  var rng = random.new(each(0..12))
  (bearing, area) = (hills.between(edit rng, 0.0, 6.3), square(-40, -40, 80))
  survey = hills.scatter(area, 2, edit rng, (x, y, edit _) => {
    if hills.turned(x, y, bearing).1 > 0.0 { 105.0 } else { 100.0 }
  })

  var thicket = List<Point>()
  for point in survey {
    bush = Point { ..point, z: point.z + i32(rng.between(60, 180)), is_object: true }
    thicket.push(if rng.chance(0.9) { bush } else { point })
  }

  expect not draw_all(area, thicket).inks.cells().any(ink => ink is :open | :forest)
}

// Returns the inks of the cells whose centers are in a part of the land.
fn inks_where(sheet: Drawn, is_in: fn(F64, F64) -> Bool) -> List<Ink> {
  var found = List<Ink>()
  for y in sheet.inks.area.south..sheet.inks.area.north {
    for x in sheet.inks.area.west..sheet.inks.area.east {
      if is_in(F64(x) + 0.5, F64(y) + 0.5) { found.push(sheet.inks.at(x, y)) }
    }
  }

  found
}

// A thicket may be a belt, a patch or the whole map. Its top is smooth or rough.
test "a thicket with a return from the ground every 4 m is never easy running, on any slope" {
  set_time_limit(120s)
  (density, trial) = (each(1, 2, 6), each(0..20))
  var rng = random.new(100 * density + trial)
  (land, area) = (hills.any_hillside(hills.degrees_30, edit rng), square(-20, -20, 40))
  (bearing, rows_bearing) = (hills.any_bearing(edit rng), hills.any_bearing(edit rng))
  (length, width) = ([8.0, 14.0, 99.0][rng.below(3)], [2.0, 5.0, 14.0, 99.0][rng.below(4)])
  (low, high) = [(1.0, 1.0), (1.0, 1.3), (1.0, 2.0), (1.5, 1.5), (1.9, 1.9)][trial % 5]
  var survey = hills.scatter(area, density, edit rng, (x, y, edit luck) => {
    (along, across) = hills.turned(x, y, bearing)
    is_thicket = along.abs() < length and across.abs() < width
    land.height(x, y) + if is_thicket { hills.between(edit luck, low, high) } else { 0.0 }
  })

  shift = 4.0 * rng.float()
  for row in -8..8 {
    for column in -8..8 {
      (x, y) = hills.turned(F64(4 * column) + shift, F64(4 * row) + shift, rows_bearing)
      point = point_of(Echo { x, y, z: land.height(x, y), target: :ground })
      if area.has(point.cell_x(), point.cell_y()) { survey.push(point) }
    }
  }

  thicket = inks_where(draw_all(area, survey), (x, y) => {
    (along, across) = hills.turned(x, y, bearing)
    along.abs() < length - 0.5 and across.abs() < width - 0.5
  })

  expect thicket.size > 20 and thicket.count(ink => ink is :open | :forest) == 0
}

// Half of them face straight uphill. The taller one is, the more of the slope behind it is shaved.
test "a sheer face on a slope is black along its length, with bare ground right up to it" {
  set_time_limit(120s)
  (height, trial) = (each(3.0, 4.0, 8.0, 15.0, 40.0), each(0..9))
  var rng = random.new(100 * height.to_int_clamped() + trial)
  land =
    hills.any_hillside(if height < 4.0 { hills.degrees_20 } else { hills.degrees_30 }, edit rng)
  facing = if trial % 2 == 0 { land.bearing } else { hills.any_bearing(edit rng) }
  core = square(-14, -14, 28)
  survey = hills.scatter(core.grown(40), [1, 2, 4][trial % 3], edit rng, (x, y, edit _) => {
    land.height(x, y) + if hills.turned(x, y, facing).0 < 0.0 { height } else { 0.0 }
  })

  sheet = draw_all(core, survey)
  expect sheet.inks.cells().count(ink => is_hidden(ink)) == 0
  for along in -12..=12 {
    near = inks_where(sheet, (x, y) => {
      (ahead, aside) = hills.turned(x, y, facing)
      ahead.abs() < 1.5 and (aside - F64(along)).abs() < 0.75
    })

    expect near.has(:cliff)
  }
}

// Half of them have a gentler side. The narrower ones stand on level ground.
test "a bare ridge with a sharp crest gets no green and no unknown, whichever way it runs" {
  set_time_limit(120s)
  (width, density, trial) = (each(12.0, 25.0, 999.0), each(1, 2, 6), each(0..6))
  var rng = random.new(1000 * width.to_int_clamped() + 10 * density + trial)
  steep = hills.any_hillside(hills.degrees_35, edit rng)
  other_slope = steep.slope * if trial % 2 == 0 { 1.0 } else { hills.between(edit rng, 0.3, 1.0) }
  core = square(-12, -12, 24)
  survey = hills.scatter(core.grown(25), density, edit rng, (x, y, edit _) => {
    across = hills.turned(x, y, steep.bearing).0
    fall = max(steep.slope * across, -other_slope * across)
    400.0 - min(fall, steep.slope * width / 2.0)
  })

  sheet = draw_all(core, survey)
  expect sheet.inks.cells().count(ink => is_hidden(ink)) == 0
  expect 50 * sheet.census.of(:undergrowth) < sheet.census.of(:ground)
}
