// Draws one tile, from its own points and those that it borrows from around it.
import ./classes { Census }
import ./cover { Returns }
import ./grid { Grid, Rect }
import ./ground { Lows }
import ./inks { Ink }
import ./points { Point }
import ./relief
import ./surface { Plane }

const plane_reach = max(cover.reach, relief.reach)

// No point that's more than this many cells outside a tile can change anything in it.
pub const border = plane_reach + surface.reach + ground.reach

// A tile owns the points in its `core`. Most of the border only needs each cell's lowest point, so
// `held` has just the points that are close enough to be graded.
pub type Tile { core: Rect, lows: Lows, held: List<Point> }

// A finished tile, with a count of its own points.
pub data Sheet { inks: Grid<Ink>, census: Census }

pub fn Tile.new(core: Rect, expected_points: Size = 0) -> Tile {
  claim result.own_points() == 0

  var held = List<Point>()
  held.reserve(expected_points)
  Tile { core, lows: Lows.new(core.grown(border)), held }
}

spec fn Tile.own_points(self) -> Int { @held.count(point => is_in(@core, point)) }

inline fn is_in(area: Rect, point: Point) -> Bool { area.has(point.cell_x(), point.cell_y()) }

// Takes any point, in any order, and ignores it if it's beyond the border.
pub inline fn Tile.add(edit self, point: Point) {
  claim @core == old @core
  claim @own_points() == (old self).own_points() + Int(is_in(@core, point))

  if is_in(@core.grown(border), point) { @lows.add(point) }
  if is_in(@core.grown(cover.reach), point) { @held.push(point) }
}

pub fn Tile.draw(self, interval: relief.Interval) -> Sheet {
  // Borrowed points are left for their own tile to count.
  claim result.census.total() == @own_points()

  planes = surface.fit(ground.find(@lows))
  (returns, census) = @classify_points(planes)
  Sheet { inks: paint(@core, planes, returns, interval), census }
}

fn Tile.classify_points(self, planes: Grid<Plane?>) -> (Grid<Returns>, Census) {
  claim result.1.total() == @own_points()

  var returns = Grid.filled(@core.grown(cover.reach), Returns {}), census = Census.new()
  for point in @held {
    (x, y) = (point.cell_x(), point.cell_y())
    class = classes.classify(point, planes.at(x, y))
    returns.at(x, y).add(class)
    if is_in(@core, point) { census.add(class) }
  }

  (returns, census)
}

fn paint(
  core: Rect,
  planes: Grid<Plane?>,
  returns: Grid<Returns>,
  interval: relief.Interval,
) -> Grid<Ink> {
  nearby = cover.nearby_returns(returns)
  marks = relief.marks(planes, interval)
  Grid.filled_by(core, (x, y) => {
    inks.ink_for(cover.grade(planes.at(x, y) is not none, nearby.at(x, y)), marks.at(x, y))
  })
}
