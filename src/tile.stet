// Draws one tile, from its own points and those that it borrows from around it.
import ./classes { Census }
import ./cover { Returns }
import ./grid { Grid, Rect }
import ./bins { Band, Bin, Index, Run }
import ./ground { Ground }
import ./lows { Lows }
import ./inks { Ink }
import ./points { Point }
import ./relief { Relief }
import ./planes { Plane, Samples }
import ./surface { Surface }

const plane_reach = max(cover.reach, relief.reach)

// No point that's more than this many cells outside a tile can change anything in it.
pub const border = plane_reach + surface.reach + ground.reach

// A tile owns the points in its `core`. Most of the border only needs each cell's lowest point, so
// `held` has just the points that are close enough to be graded.
type Tile { core: Rect, held: List<Point> }

// A finished tile, with a count of its own points.
pub data Sheet { inks: Grid<Ink>, census: Census }

// `read` has to fetch the bytes of one of the index's runs.
pub fn draw<E>(
  core: Rect,
  interval: relief.Interval,
  index: Index,
  read: fn(Run, edit [u8]) fails E,
) -> Sheet {
  (window, sampled) = (core.grown(border), core.grown(plane_reach + surface.reach))
  var lowest = Lows.new(bins.covering(window)), finder = Ground.new(sampled), band = Band.new()
  var tile = Tile { core, held: [] }, fitted = Grid<Plane?>.filled(core.grown(plane_reach), none)
  var fitter = Surface.new(fitted.area)
  var marker = Relief.new(core, interval, 1), found = Grid.filled(core, relief.Finding(0))
  all = bins.overlapping(window)
  for y in all.south..all.north {
    band.clear()
    for x in all.west..all.east {
      band.add(index, Bin { x, y }, read)
      lowest.add(Bin { x, y }, band.stored(x - all.west))
      Bin { x, y }.each_point(band.stored(x - all.west), point => tile.add(point))
    }

    for row in max(y * bins.side, window.south)..min((y + 1) * bins.side, window.north) {
      finder.add_row(lowest, row)
      done = row - ground.reach - surface.reach
      if done < fitted.area.south { continue }
      fitter.add_row(Samples { heights: finder.samples, places: lowest.places }, done)
      marker.add_row(fitter.z, done)
      if done - relief.reach >= core.south {
        for x in core.west..core.east {
          found.at(x, done - relief.reach) = marker.findings.at(x, done - relief.reach)
        }
      }

      for x in fitted.area.west..fitted.area.east {
        fitted.at(x, done) = fitter.plane(x - fitter.span.west, done)
      }
    }
  }

  tile.finish(fitted, found)
}

spec fn Tile.own_points(self) -> Int { @held.count(point => is_in(@core, point)) }

inline fn is_in(area: Rect, point: Point) -> Bool { area.has(point.cell_x(), point.cell_y()) }

// Takes any point, in any order, and ignores it if it's beyond the border.
inline fn Tile.add(edit self, point: Point) {
  claim @core == old @core
  claim @own_points() == (old self).own_points() + Int(is_in(@core, point))

  if is_in(@core.grown(cover.reach), point) { @held.push(point) }
}

fn Tile.finish(self, fitted: Grid<Plane?>, found: Grid<relief.Finding>) -> Sheet {
  // Borrowed points are left for their own tile to count.
  claim result.census.total() == @own_points()

  (returns, census) = @classify_points(fitted)
  Sheet { inks: paint(@core, returns, found), census }
}

fn Tile.classify_points(self, fitted: Grid<Plane?>) -> (Grid<Returns>, Census) {
  claim result.1.total() == @own_points()

  var returns = Grid.filled(@core.grown(cover.reach), Returns {}), census = Census.new()
  for point in @held {
    (x, y) = (point.cell_x(), point.cell_y())
    class = classes.classify(point, fitted.at(x, y))
    returns.at(x, y).add(class)
    if is_in(@core, point) { census.add(class) }
  }

  (returns, census)
}

fn paint(core: Rect, returns: Grid<Returns>, found: Grid<relief.Finding>) -> Grid<Ink> {
  nearby = cover.nearby_returns(returns)
  Grid.filled_by(core, (x, y) => {
    mark = relief.marks.get(found.at(x, y)) else return :unknown
    inks.ink_for(cover.grade(true, nearby.at(x, y)), mark)
  })
}
