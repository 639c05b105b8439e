// One more pass of the filter, whose windows tilt with the land, a row at a time.
//
// On a slope, a level window that reaches uphill finds nothing lower than a thicket's top, even if
// pulses got through to the ground. This pass measures each fall from the slope instead.
import masks
import ./blocks
import ./grid { Rect }
import ./lows { Level, Lows, steps_east, steps_north, vacant }
import ./points
import ./rings { Ring, Span }
import ./tilts { Axis, Tilts }

// Any 6 by 6 cells hold one of the returns that are 4 m apart, whichever way their rows run.
const radius = 5
pub const reach = tilts.reach + 2 * radius

// A cell is raised if the pass lowers it by more than this many centimeters, and it's as far above
// a dip. Without a dip, it's just on land that bends.
const max_drop: F32 = 60.0

// A cell is a dip if two neighbors on opposite sides rise from it by `min_dip` together, and by no
// more than a thicket does. On level land, whose edges the other passes see, both have to rise.
const min_dip: F32 = 70.0
const max_dip: F32 = 250.0
const min_tilt: F32 = 5.0

// Each of a cell's neighbors is this far from it, or as far the other way.
const lines = [(1, 0), (0, 1), (1, 1), (-1, 1)]

// - `centers`: the height of each cell's lowest point, once that's moved along the slope to the
//   cell's center. It's infinite where there's none.
// - `dips`: the same, for just the dips.
// - `last_dips`: the newest row that has any. Bare land and water have none, which saves time.
// - `drops`: how far each cell is raised, if it is.
pub type TiltedPass {
  east: Tilts,
  north: Tilts,
  centers: Ring<F32>,
  dips: Ring<F32>,
  last_dips: Int,
  eroded: Window,
  opened: Window,
  lowest_dips: Window,
  drops: Ring<F32>,
}

pub fn TiltedPass.new(area: Rect) -> TiltedPass {
  (outer, inner) = (area.grown(2 * radius), area.grown(radius))
  TiltedPass {
    east: Tilts.new(:eastward, outer),
    north: Tilts.new(:northward, outer),
    centers: Ring.new(outer, 16, 0.0),
    dips: Ring.new(inner, 1, 0.0),
    last_dips: outer.south,
    eroded: Window { half: Ring.new(outer, 16, 0.0), whole: Ring.new(inner, 16, 0.0) },
    opened: Window { half: Ring.new(inner, 1, 0.0), whole: Ring.new(area, 1, 0.0) },
    lowest_dips: Window { half: Ring.new(inner, 16, 0.0), whole: Ring.new(area, 1, 0.0) },
    drops: Ring.new(area, 1, 0.0),
  }
}

// Takes row y of `lows`, and makes row `y - reach` of the drops if that's in the area. The rows
// have to come in order, starting `reach` south of it. `nearest` has the lowest height within one
// cell.
pub simd fn TiltedPass.add_row(edit self, lows: Lows, nearest: Ring<Level>, y: Int) {
  require nearest.area.covers(@drops.area.grown(radius + 1))

  @east.add_row(lows.heights, y)
  @north.add_row(lows.heights, y)
  row = y - tilts.reach
  if row < @centers.area.south { return }
  @add_centers(lows, row)
  @eroded.erode(@centers, @east.rises, @north.rises, row)
  if row - radius >= @eroded.whole.area.south { @ignore_void(nearest, row - radius) }
  if row - radius >= @dips.area.south and row - radius < @dips.area.north {
    @add_dips(row - radius)
  }

  if y - reach >= @drops.area.south { @add_drops(y - reach) }
}

inline fn TiltedPass.add_centers(edit self, lows: Lows, y: Int) {
  span = Span.around(@centers.area)
  (heights, places) = (lows.heights.row(y, span), lows.places.row(y, span))
  (eastward, northward) = (@east.rises.row(y, span), @north.rises.row(y, span))
  @centers.advance(y)
  edit centers = @centers.row(y, span)
  for at in 0..span.size - 15 by 16 {
    (height, place) = (blocks.load(heights, at), blocks.load(places, at))
    (east, north) = (blocks.load(eastward, at), blocks.load(northward, at))
    blocks.store(edit centers, at, blocks.of(k => {
      rise = east[k] * points.step_offset(steps_east(place[k]))
        + north[k] * points.step_offset(steps_north(place[k]))
      if height[k] == vacant { F32.infinity() } else { F32(height[k]) - rise }
    }))
  }
}

// A window only counts if there are points toward all four corners of its center. So it holds 6 by
// 6 cells even in a corner of the survey.
inline fn TiltedPass.ignore_void(edit self, nearest: Ring<Level>, y: Int) {
  span = Span.around(@eroded.whole.area)
  (south, north) = (nearest.row(y - 1, span.grown(1)), nearest.row(y + 1, span.grown(1)))
  edit windows = @eroded.whole.row(y, span)
  for at in 0..span.size - 15 by 16 {
    (a, b) = (blocks.load(south, at), blocks.load(south, at + 2))
    (c, d) = (blocks.load(north, at), blocks.load(north, at + 2))
    lowest = blocks.load(windows, at)
    blocks.store(edit windows, at, blocks.of(k => {
      if max(max(a[k], b[k]), max(c[k], d[k])) == vacant { -F32.infinity() } else { lowest[k] }
    }))
  }
}

inline fn TiltedPass.add_dips(edit self, y: Int) {
  span = Span.around(@dips.area)
  (eastward, northward) = (@east.rises.row(y, span), @north.rises.row(y, span))
  wide = span.grown(1)
  rows = [@centers.row(y - 1, wide), @centers.row(y, wide), @centers.row(y + 1, wide)]
  @dips.advance(y)
  edit dips = @dips.row(y, span)
  var seen: u16 = 0
  for at in 0..span.size - 15 by 16 {
    (own, east, north) =
      (blocks.load(rows[1], at + 1), blocks.load(eastward, at), blocks.load(northward, at))
    var found = [F32.infinity(); 16]
    for line in 0..4 {
      (x, up) = lines[line]
      (ahead, behind) =
        (blocks.load(rows[1 + up], at + 1 + x), blocks.load(rows[1 - up], at + 1 - x))
      for k in 0..16 {
        slope = F32(x) * east[k] + F32(up) * north[k]
        (a, b) = (ahead[k] - own[k] - slope, behind[k] - own[k] + slope)
        is_tilted = east[k].abs() + north[k].abs() >= min_tilt
        is_pit = (a > min_dip / 2.0) & (b > min_dip / 2.0)
        is_dip = (a + b > min_dip) & (a <= max_dip) & (b <= max_dip) & (is_tilted | is_pit)
        found[k] = if is_dip { own[k] } else { found[k] }
      }
    }

    blocks.store(edit dips, at, found)
    seen |= masks.bitmask_x16(k => found[k] < F32.infinity())
  }

  if seen != 0 { @last_dips = y }
  if @last_dips >= y - 2 * radius {
    @lowest_dips.erode(@dips, @east.rises, @north.rises, y)
  } else {
    @lowest_dips.half.advance(y)
    @lowest_dips.half.row(y, span).fill(F32.infinity())
  }
}

inline fn TiltedPass.add_drops(edit self, y: Int) {
  span = Span.around(@drops.area)
  @drops.advance(y)
  edit drops = @drops.row(y, span)
  if @last_dips < y - radius {
    drops.fill(0.0)
    return
  }

  @opened.dilate(@eroded.whole, @east.rises, @north.rises, y)
  (centers, opened) = (@centers.row(y, span), @opened.whole.row(y, span))
  dips = @lowest_dips.whole.row(y, span)
  for at in 0..span.size - 15 by 16 {
    (own, floor, dip) = (blocks.load(centers, at), blocks.load(opened, at), blocks.load(dips, at))
    blocks.store(edit drops, at, blocks.of(k => own[k] - blocks.greater(floor[k], dip[k])))
  }
}

// The newest row of the drops, over the span around the area, and the heights that go with it.
pub type TiltedRow { drops: [F32], centers: [F32], eroded: [F32] }

pub inline fn TiltedPass.newest_row(self) -> TiltedRow {
  (y, span) = (@drops.newest, Span.around(@drops.area))
  TiltedRow {
    drops: @drops.row(y, span),
    centers: @centers.row(y, span),
    eroded: @eroded.whole.row(y, span),
  }
}

// Returns which of 16 cells are raised.
pub inline fn TiltedRow.raised(self, at: Size) -> u16 {
  drop = blocks.load(@drops, at)
  masks.bitmask_x16(k => drop[k] > max_drop)
}

// How far 16 cells are above the lowest point in their own windows.
pub inline fn TiltedRow.falls(self, at: Size) -> [F32; 16] {
  (own, lowest) = (blocks.load(@centers, at), blocks.load(@eroded, at))
  blocks.of(k => own[k] - lowest[k])
}

// Whether a cell in the newest row is raised, and right beside one that's as far below it.
pub fn TiltedPass.is_on_step(self, x: Int) -> Bool {
  y = @drops.newest
  own = @centers.at(x, y)
  @drops.at(x, y) > max_drop and lines.any(((east, north)) => {
    slope = F32(east) * @east.rises.at(x, y) + F32(north) * @north.rises.at(x, y)
    @centers.at(x + east, y + north) - own - slope < -max_drop
      or @centers.at(x - east, y - north) - own + slope < -max_drop
  })
}

// The extremes within `radius` of each cell: `half` along one axis, and `whole` along both.
type Window { half: Ring<F32>, whole: Ring<F32> }

// Takes row y of `from`, and makes row `y - radius` if that's in the area.
inline fn Window.erode(edit self, from: Ring<F32>, east: Ring<F32>, north: Ring<F32>, y: Int) {
  span = Span.around(@whole.area)
  sweep(from, east, :eastward, span, y, edit @half, (a, b) => blocks.lesser(a, b))
  if y - radius < @whole.area.south { return }
  sweep(@half, north, :northward, span, y - radius, edit @whole, (a, b) => blocks.lesser(a, b))
}

// Makes row y. It takes the axes in the other order, so that it retraces an erosion's steps.
inline fn Window.dilate(edit self, from: Ring<F32>, east: Ring<F32>, north: Ring<F32>, y: Int) {
  (span, wide) = (Span.around(@whole.area), Span.around(from.area))
  sweep(from, north, :northward, wide, y, edit @half, (a, b) => blocks.greater(a, b))
  sweep(@half, east, :eastward, span, y, edit @whole, (a, b) => blocks.greater(a, b))
}

// Makes row y of `out`. Each cell gets the extreme of those within `radius` along one axis, less
// what the land rises on the way there. That goes by the tilts at both ends, so it follows a curve.
inline fn sweep(
  from: Ring<F32>,
  rises: Ring<F32>,
  axis: Axis,
  span: Span,
  y: Int,
  edit out: Ring<F32>,
  pick: fn(F32, F32) -> F32,
) {
  var heights = [from.row(y, span); 2 * radius + 1], tilts_at = [rises.row(y, span); 2 * radius + 1]
  for n in 0..=2 * radius {
    (row, moved) = (y + (n - radius) * axis.north, span.moved((n - radius) * axis.east))
    heights[n] = from.row(row, moved)
    tilts_at[n] = rises.row(row, moved)
  }

  out.advance(y)
  edit extremes = out.row(y, span)
  for at in 0..span.size - 15 by 16 {
    own_tilt = blocks.load(tilts_at[radius], at)
    var extreme = blocks.load(heights[radius], at)
    for n in 0..=2 * radius {
      if n == radius { continue }
      (height, tilt) = (blocks.load(heights[n], at), blocks.load(tilts_at[n], at))
      for k in 0..16 {
        extreme[k] =
          pick((own_tilt[k] + tilt[k]).mul_add(0.5 * F32(radius - n), height[k]), extreme[k])
      }
    }

    blocks.store(edit extremes, at, extreme)
  }
}
