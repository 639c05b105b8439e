// The files in this folder are the plain version of how a tile is drawn, a point and a cell at a
// time. Only tests use them, to check the fast version's answers.
import ../classes { Census, Class }
import ../cover { Cover, Returns }
import ../grid { Rect }
import ../inks { Ink, Paint }
import ../points { Point }
import ../relief { Interval }
import ./grids { Grid }
import ./ground { Lows }
import ./relief as plain_relief
import ./surface { Plane }

const cover_reach = 3
pub const border = max(cover_reach, plain_relief.reach) + surface.reach + ground.reach

// - `is_green`: whether it's green, or would be without its contour or cliff.
// - `cleared`: its ink if its green is left out.
pub data Cell { ink: Ink, is_green: Bool, cleared: Ink }

// What the fast version's paint says of a cell.
pub fn cell_of(paint: Paint) -> Cell {
  Cell {
    ink: inks.ink_in(paint),
    is_green: inks.is_green(paint),
    cleared: inks.ink_in(inks.cleared(paint)),
  }
}

// Returns the cells, the census and the smoothed heights.
pub fn draw(core: Rect, survey: [Point], interval: Interval) -> (Grid<Cell>, Census, Grid<F64?>) {
  planes = surface.fit(ground.find(lows_of(core.grown(border), survey)))
  var returns = Grid.filled(core.grown(cover_reach), Returns {}), census = Census.new()
  for point in survey {
    (x, y) = (point.cell_x(), point.cell_y())
    if not returns.area.has(x, y) { continue }
    class = classify(point, planes.at(x, y))
    returns.at(x, y) = added(returns.at(x, y), one(class))
    if core.has(x, y) { census.add(class) }
  }

  marks = plain_relief.marks(planes, interval)
  painted = Grid.filled_by(core, (x, y) => {
    (near, mark) = (nearby(returns, x, y), marks.at(x, y))
    cover = grade(planes.at(x, y) is not none, near)
    is_green = cover is :slow | :walk | :fight
    cleared = inks.ink_for(if is_green { easy_cover(near) } else { cover }, mark)
    Cell { ink: inks.ink_for(cover, mark), is_green, cleared }
  })

  (painted, census, plain_relief.smoothed(planes))
}

pub fn lows_of(area: Rect, survey: [Point]) -> Lows {
  var lows = Lows.new(area)
  for point in survey {
    if not point.is_object and area.has(point.cell_x(), point.cell_y()) { lows.add(point) }
  }

  lows
}

pub fn classify(point: Point, under: Plane?) -> Class {
  plane = under else return :unplaced
  clearance = plane.clearance(point)
  doubt = if plane.roughness > 40.0 and not point.is_object { 2.0 * plane.roughness } else { 0.0 }
  if clearance < -max(100.0, doubt) { return :noise }
  if clearance <= max(30.0, doubt) { return :ground }
  if clearance <= 200.0 { :undergrowth } else { :canopy }
}

pub fn grade(is_ground_known: Bool, near: Returns) -> Cover {
  (low, stopped) = (near.ground + near.undergrowth, 100 * near.undergrowth)
  if not is_ground_known or low < 20 { return :unknown }
  if stopped >= 55 * low { return :fight }
  if stopped >= 35 * low { return :walk }
  if stopped + 100 >= 15 * low { return :slow }
  easy_cover(near)
}

pub fn easy_cover(near: Returns) -> Cover {
  if 10 * near.canopy < near.ground + near.undergrowth + near.canopy { :open } else { :forest }
}

fn one(class: Class) -> Returns {
  Returns {
    ground: Int(class == :ground),
    undergrowth: Int(class == :undergrowth),
    canopy: Int(class == :canopy),
  }
}

fn added(a: Returns, b: Returns) -> Returns {
  Returns {
    ground: a.ground + b.ground,
    undergrowth: a.undergrowth + b.undergrowth,
    canopy: a.canopy + b.canopy,
  }
}

pub fn nearby(returns: Grid<Returns>, x: Int, y: Int) -> Returns {
  var total = Returns {}
  for row in y - cover_reach..=y + cover_reach {
    for cell in returns.row(row, x - cover_reach, x + cover_reach + 1) {
      total = added(total, cell)
    }
  }

  total
}
