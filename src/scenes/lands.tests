// Surveys of made-up land, as the points that a tile is given.
import random
import ../grid { Rect }
import ../hills { Hill }
import ../landscape { Echo, Landscape }
import ../points { Point }

pub fn square(west: Int, south: Int, side: Int) -> Rect {
  Rect { west, south, east: west + side, north: south + side }
}

// A point in each `spacing`th cell each way, on level ground.
pub fn level_ground(area: Rect, spacing: Int) -> List<Point> {
  var survey = List<Point>()
  for y in area.south..area.north by spacing {
    for x in area.west..area.east by spacing {
      survey.push(Point { x: i32(32 * x), y: i32(32 * y), z: 100 })
    }
  }

  survey
}

pub fn scan(land: Landscape, area: Rect, density: Int) -> List<Echo> {
  var rng = random.new(1), echoes = List<Echo>()
  for y in area.south..area.north {
    for x in area.west..area.east {
      for _ in 0..density {
        if land.pulse(x, y, edit rng) is some(echo) { echoes.push(echo) }
      }
    }
  }

  echoes
}

pub fn point_of(echo: Echo) -> Point {
  Point.from_meters(echo.x, echo.y, echo.z) else panic("the landscape is on Earth")
}

// Long, narrow plateaus, pits and gaps, which make each step look as far as it can.
pub fn rugged_survey(area: Rect, edit rng: random.Rng) -> List<Point> {
  blocks = List.filled_by(25, _ => {
    (west, south) = (rng.between(area.west, area.east), rng.between(area.south, area.north))
    block = Rect { west, south, east: west + rng.below(70), north: south + rng.below(40) }
    (block, rng.between(-300, 900))
  })

  level_ground(area, 1).filter_map(point => {
    (x, y) = (point.cell_x(), point.cell_y())
    if rng.chance(0.2) or blocks[0].0.has(x, y) { return none }
    rise = blocks.sum(((block, height)) => if block.has(x, y) { height } else { 0 })
    z = rise + 9 * x + rng.below(if rng.chance(0.2) { 400 } else { 3 })
    Point { x: point.x + i32(rng.below(32)), y: point.y + i32(rng.below(32)), z: i32(z) }
  })
}

pub type Survey = thin | dense | wooded

// Trees stop half of the pulses, and some of their branches are just above running height.
pub fn survey_of(hill: Hill, area: Rect, kind: Survey, edit rng: random.Rng) -> List<Point> {
  hills.scatter(area, if kind == :thin { 1 } else { 4 }, edit rng, (x, y, edit luck) => {
    is_tree = kind == :wooded and luck.chance(0.5)
    hill.height(x, y) + if is_tree { hills.between(edit luck, 2.5, 15.0) } else { 0.0 }
  })
}
