// Finds how the land around each cell tilts, a row at a time, before it's known what's ground.
//
// Each three cells in a line give a rise, and the straighter they lie, the more it counts. That
// passes over trees, cliffs and the edges of thickets alike, however steep the land is. The top of
// a thicket does count, since it follows the ground.
import ./blocks
import ./grid { Rect }
import ./lows { Level, vacant }
import ./rings { Ring, Span }

pub table Axis | east: Int | north: Int {
  eastward     | 1         | 0
  northward    | 0         | 1
}

// The rises within this many cells are averaged.
const radius = 6
pub const reach = radius + 1

// Three cells count a quarter as much if their two rises differ by this many centimeters, and not
// at all if they climb more than `max_climb`.
const max_kink: F32 = 60.0
const max_climb = 200

// Where there's next to nothing to go by, this makes the land level.
const level_weight: F32 = 0.001

// - `weights`, `climbs`: how much each cell's line counts, and that times its climb over 2 m.
// - `rises`: centimeters for each meter along the axis.
pub type Tilts { axis: Axis, weights: Totals, climbs: Totals, pub readonly rises: Ring<F32> }

pub fn Tilts.new(axis: Axis, area: Rect) -> Tilts {
  Tilts {
    axis,
    weights: Totals.new(area),
    climbs: Totals.new(area),
    rises: Ring.new(area, 16, 0.0),
  }
}

// Takes row y of `heights`, and makes row `y - reach` if that's in the area. The rows have to come
// in order, starting `reach` south of it.
pub simd fn Tilts.add_row(edit self, heights: Ring<Level>, y: Int) {
  require heights.area.covers(@rises.area.grown(reach))

  if y - 1 < @rises.area.south - radius { return }
  (span, wide) = (Span.around(@rises.area), Span.around(@rises.area.grown(radius)))
  weigh(
    heights.row(y - 1 - @axis.north, wide.moved(-@axis.east)),
    heights.row(y - 1, wide),
    heights.row(y - 1 + @axis.north, wide.moved(@axis.east)),
    edit @weights.values.row(0, wide),
    edit @climbs.values.row(0, wide),
  )

  @weights.add_row(span, y - 1)
  @climbs.add_row(span, y - 1)
  if y - reach < @rises.area.south { return }

  @rises.advance(y - reach)
  edit rises = @rises.row(y - reach, span)
  for at in 0..span.size - 15 by 16 {
    (weight, climb) = (blocks.load(@weights.sums, at), blocks.load(@climbs.sums, at))
    blocks.store(edit rises, at, blocks.of(k => 0.5 * climb[k] / (weight[k] + level_weight)))
  }
}

inline fn weigh(
  before: [Level],
  middle: [Level],
  after: [Level],
  edit weights: [F32],
  edit climbs: [F32],
) {
  require before.size == middle.size, after.size == middle.size
  require weights.size == middle.size, climbs.size == middle.size

  for at in 0..middle.size - 15 by 16 {
    (a, b, c) = (blocks.load(before, at), blocks.load(middle, at), blocks.load(after, at))
    weight = blocks.of<F32>(k => {
      kink = (F32(c[k] - b[k]) - F32(b[k] - a[k])) * (1.0 / max_kink)
      spread = 1.0 + kink * kink
      counts = (max(a[k], b[k]) != vacant) & ((c[k] - a[k]).abs() <= max_climb)
      if counts { 1.0 / (spread * spread) } else { 0.0 }
    })

    blocks.store(edit weights, at, weight)
    blocks.store(edit climbs, at, blocks.of(k => weight[k] * F32(c[k] - a[k])))
  }
}

// Adds up the values within `radius` of each cell. The order is fixed, so the rounding is the same
// in every tile.
// - `values`: the next row, which is kept as row 0.
// - `across`: the totals within each row.
// - `sums`: those of the whole windows that end in the newest row.
type Totals { values: Ring<F32>, across: Ring<F32>, sums: List<F32> }

fn Totals.new(area: Rect) -> Totals {
  Totals {
    values: Ring.new(Rect { ..area.grown(radius), south: 1 }, 1, 0.0),
    across: Ring.new(area.grown(radius), 16, 0.0),
    sums: List.filled(Span.around(area).size, 0.0),
  }
}

inline fn Totals.add_row(edit self, span: Span, y: Int) {
  @across.advance(y)
  values = @values.row(0, span.grown(radius))
  edit across = @across.row(y, span)
  for at in 0..span.size - 15 by 16 {
    window = values[at..][..16 + 2 * radius]
    blocks.store(edit across, at, total_of(n => blocks.load(window, n)))
  }

  var rows = [@across.row(y, span); 2 * radius + 1]
  for n in 0..=2 * radius { rows[n] = @across.row(y - 2 * radius + n, span) }
  for at in 0..span.size - 15 by 16 {
    blocks.store(edit @sums, at, total_of(n => blocks.load(rows[n], at)))
  }
}

inline fn total_of(block_at: fn(Int) -> [F32; 16]) -> [F32; 16] {
  var total = [F32(0); 16]
  for n in 0..=2 * radius {
    block = block_at(n)
    for k in 0..16 { total[k] += block[k] }
  }

  total
}
