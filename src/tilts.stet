// Finds how the land around each cell tilts, a row at a time, before it's known what's ground.
//
// Each three cells in a line give a rise, and the straighter they lie, the more it counts. That
// passes over trees, cliffs and the edges of thickets alike, however steep the land is. The top of
// a thicket does count, since it follows the ground.
import ./blocks
import ./grid { Rect }
import ./lows { Level, vacant }
import ./rings { Ring, Span }

pub table Axis | east: Int | north: Int {
  eastward     | 1         | 0
  northward    | 0         | 1
}

// The rises within this many cells are averaged.
const radius = 6
pub const reach = radius + 1

// Three cells count a quarter as much if their two rises differ by this many centimeters, and not
// at all if they climb more than `max_climb`.
const max_kink: F32 = 60.0
const max_climb = 200

// Weights are whole numbers up to this. So no total is ever rounded, and it's the same in every
// tile.
const full_weight: F32 = 256.0

// - `weights`, `climbs`: how much each cell's line counts, and that times its climb over 2 m.
// - `rises`: centimeters for each meter along the axis. It's 0 where there's nothing to go by.
pub type Tilts { axis: Axis, weights: Totals, climbs: Totals, pub readonly rises: Ring<F32> }

pub fn Tilts.new(axis: Axis, area: Rect) -> Tilts {
  span = Span.around(area.grown(radius))
  Tilts {
    axis,
    weights: Totals.new(span),
    climbs: Totals.new(span),
    rises: Ring.new(area, 16, 0.0),
  }
}

// Takes row y of `heights`, and makes row `y - reach` if that's in the area. The rows have to come
// in order, starting `reach` south of it.
pub simd fn Tilts.add_row(edit self, heights: Ring<Level>, y: Int) {
  require heights.area.covers(@rises.area.grown(reach))

  if y - 1 < @rises.area.south - radius { return }
  @weigh(heights, y - 1)
  if y - reach < @rises.area.south { return }

  span = Span.around(@rises.area)
  (weights, climbs) = (@weights.columns_around(span), @climbs.columns_around(span))
  @rises.advance(y - reach)
  edit rises = @rises.row(y - reach, span)
  for at in 0..span.size - 15 by 16 {
    (weight, climb) = (across(weights, at), across(climbs, at))
    blocks.store(edit rises, at, blocks.of(k => 0.5 * climb[k] / blocks.greater(weight[k], 1.0)))
  }
}

inline fn Tilts.weigh(edit self, heights: Ring<Level>, y: Int) {
  span = @weights.span
  before = heights.row(y - @axis.north, span.moved(-@axis.east))
  (middle, after) = (heights.row(y, span), heights.row(y + @axis.north, span.moved(@axis.east)))
  slot = y.floor_mod(2 * radius + 1) * span.size
  for at in 0..span.size - 15 by 16 {
    (a, b, c) = (blocks.load(before, at), blocks.load(middle, at), blocks.load(after, at))
    weight = blocks.of<F32>(k => {
      kink = (F32(c[k] - b[k]) - F32(b[k] - a[k])) * (1.0 / max_kink)
      spread = 1.0 + kink * kink
      counts = (max(a[k], b[k]) != vacant) & ((c[k] - a[k]).abs() <= max_climb)
      if counts { (full_weight / (spread * spread)).ceil() } else { 0.0 }
    })

    @weights.put(slot, at, weight)
    @climbs.put(slot, at, blocks.of(k => weight[k] * F32(c[k] - a[k])))
  }
}

// The values in the last rows that a window holds, and their total in each column.
type Totals { span: Span, rows: List<F32>, columns: List<F32> }

// The spare columns at the ends stay 0.
fn Totals.new(span: Span) -> Totals {
  Totals {
    span,
    rows: List.filled((2 * radius + 1) * span.size, 0.0),
    columns: List.filled(span.size + 2 * radius, 0.0),
  }
}

// Replaces a block of the oldest row, which starts at `slot`.
inline fn Totals.put(edit self, slot: Size, at: Size, values: [F32; 16]) {
  (oldest, total) = (blocks.load(@rows, slot + at), blocks.load(@columns, radius + at))
  blocks.store(edit @rows, slot + at, values)
  blocks.store(edit @columns, radius + at, blocks.of(k => total[k] - oldest[k] + values[k]))
}

inline fn Totals.columns_around(self, span: Span) -> [F32] {
  @columns[span.west - @span.west..][..span.size + 2 * radius]
}

// Adds up the columns in the windows of 16 cells.
inline fn across(columns: [F32], at: Int) -> [F32; 16] {
  window = columns[at..][..16 + 2 * radius]
  var total = blocks.load(window, 0)
  for east in 1..=2 * radius {
    more = blocks.load(window, east)
    for k in 0..16 { total[k] += more[k] }
  }

  total
}
