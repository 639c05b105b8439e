// Marks cliffs and contours. Heights are in centimeters, and NaN where the ground is unknown.
import ./bins
import ./blocks { greater, lesser }
import ./grid { Rect }
import ./rings { Ring, Span, has_number }

pub type Mark = contour | index_contour | cliff

// Centimeters between contours.
pub type Interval = Int where it >= 1

// Every fifth contour is drawn thicker.
pub const index_every = 5

// A cliff falls this far in 2 m, and `cliff_excess` farther than the slope on its two sides does.
const cliff_drop: F32 = 150.0
const cliff_excess: F32 = 100.0

// A fall of this much in 2 m is a cliff whatever is beside it.
const sheer_drop: F32 = 300.0

// The median looks 1 cell away. Then a cliff looks 3 more, and a contour 2 to smooth and 1 to
// cross.
pub const reach = 4

// What's found in a cell, as a number: a place in `marks`, or else `unknown`. Where two marks meet,
// the greater one is drawn.
pub type Finding = u8 where it <= 4
pub const marks: [Mark?; 4] = [none, :contour, :index_contour, :cliff]
pub const unmarked = 0
const on_contour = 1
const on_index_contour = 2
const on_cliff = 3
pub const unknown = 4

expect [unmarked, on_contour, on_index_contour, on_cliff].map(finding => marks[finding])
  == [none, :contour, :index_contour, :cliff]

// - `heights`: the medians. `precise` has the same numbers, for adding up.
// - `levels`: the number of the highest contour that isn't above the smoothed ground.
pub type Relief {
  pub readonly area: Rect,
  interval: F64,
  heights: Ring<F32>,
  precise: Ring<F64>,
  levels: Ring<F64>,
  pub readonly findings: Ring<Finding>,
}
  claim @heights.depth == 8 and @findings.depth == 128

// Whether it has a height for a cell of its area, or any finding but `unknown`.
pub spec fn Relief.knows(self, x: Int, y: Int) -> Bool {
  @area.west <= x < @area.east and (has_number(@heights, x, y) or is_found(@findings, x, y))
}

pub spec fn is_found(findings: Ring<Finding>, x: Int, y: Int) -> Bool {
  findings.get(x, y) is some(finding) and finding != unknown
}

// It keeps the findings of two rows of bins.
pub fn Relief.new(area: Rect, interval: Interval) -> Relief {
  claim result.area == area and every x: Int, y: Int { not result.knows(x, y) }

  Relief {
    area,
    interval: F64(interval),
    heights: Ring.new(area.grown(3), 8, F32.nan()),
    precise: Ring.new(area.grown(3), 8, F64.nan()),
    levels: Ring.new(area.grown(1), 4, F64.nan()),
    findings: Ring.new(area, 2 * bins.side, Finding(unknown)),
  }
}

// Takes row y of the planes' heights, and makes row `y - reach` of the findings if that's in the
// area. The rows have to come in order, starting `reach` south of it.
pub fn Relief.add_row(edit self, z: Ring<F32>, y: Int) {
  require z.area.covers(@area.grown(reach))

  // A cell with no plane stays unknown, whatever is around it.
  claim every x: Int, row: Int {
    if @knows(x, row) { (old self).knows(x, row) or has_number(z, x, row) }
  }

  if y - 1 >= @area.south - 3 { @add_medians(z, y - 1) }
  if y - 3 >= @area.south - 1 { @add_levels(y - 3) }
  if y - reach >= @area.south { @add_findings(y - reach) }
}

// A median removes a stump or a pit of one cell, but leaves slopes and edges as they are.
simd fn Relief.add_medians(edit self, z: Ring<F32>, y: Int) {
  require y == @heights.newest + 1
  claim every x: Int, row: Int {
    if @knows(x, row) { (old self).knows(x, row) or has_number(z, x, row) }
  }

  span = Span.around(@area.grown(3))
  (south, row) = (z.row(y - 1, span.grown(1)), z.row(y, span.grown(1)))
  north = z.row(y + 1, span.grown(1))
  @heights.advance(y)
  @precise.advance(y)
  edit heights = @heights.row(y, span)
  edit precise = @precise.row(y, span)
  for block in 0..span.size / 16 {
    invariant @heights.depth == 8 and @heights.newest == y and heights.size == span.size
    invariant every x in @area.west..@area.east {
      every other in y - 7..y + 1 {
        if has_number(@heights, x, other) {
          if other < y {
            has_number(old @heights, x, other)
          } else {
            x >= span.west + 16 * block or has_number(z, x, y)
          }
        }
      }
    }

    at = 16 * block
    medians = medians_at(south, row, north, at)
    prove every k in 0..16 { medians[k].is_nan() or has_number(z, span.west + at + k, y) }
    blocks.store(edit heights, at, medians)
    blocks.store(edit precise, at, blocks.of(k => F64(medians[k])))
  }
}

// The rows start one cell west of the first median.
inline fn medians_at(south: [F32], row: [F32], north: [F32], at: Int) -> [F32; 16] {
  require 0 <= at <= row.size - 18
  claim every k in 0..16 {
    if row[at + 1 + k].is_nan() { result[k].is_nan() }
  }

  own = blocks.load(row, at + 1)
  (a, b) = known_pair(blocks.load(row, at), blocks.load(row, at + 2), own)
  (c, d) = known_pair(blocks.load(south, at), blocks.load(north, at + 2), own)
  (e, f) = known_pair(blocks.load(south, at + 1), blocks.load(north, at + 1), own)
  (g, h) = known_pair(blocks.load(south, at + 2), blocks.load(north, at), own)
  medians = blocks.of(k => median_of_nine(a[k], b[k], c[k], d[k], e[k], f[k], g[k], h[k], own[k]))
  where_known(row, at + 1, medians)
}

// Replaces each value with a NaN where `row` has one, from `at` on.
inline fn where_known(row: [F32], at: Int, values: [F32; 16]) -> [F32; 16] {
  require 0 <= at <= row.size - 16
  claim every k in 0..16 {
    if row[at + k].is_nan() { result[k].is_nan() }
  }

  own = blocks.load(row, at)
  blocks.of(k => if own[k].is_nan() { own[k] } else { values[k] })
}

// Neighbors count in opposite pairs, or a slope would bend where the known ground ends.
inline fn known_pair(a: [F32; 16], b: [F32; 16], own: [F32; 16]) -> ([F32; 16], [F32; 16]) {
  (
    blocks.of(k => if (a[k] + b[k]).is_nan() { own[k] } else { a[k] }),
    blocks.of(k => if (a[k] + b[k]).is_nan() { own[k] } else { b[k] }),
  )
}

inline fn median_of_nine(
  a: F32,
  b: F32,
  c: F32,
  d: F32,
  e: F32,
  f: F32,
  g: F32,
  h: F32,
  i: F32,
) -> F32 {
  (p, q, r) = (sorted(a, b, c), sorted(d, e, f), sorted(g, h, i))
  sorted(sorted(p.0, q.0, r.0).2, sorted(p.1, q.1, r.1).1, sorted(p.2, q.2, r.2).0).1
}

inline fn sorted(a: F32, b: F32, c: F32) -> (F32, F32, F32) {
  (low, high) = (lesser(a, b), greater(a, b))
  (lesser(low, c), greater(low, lesser(high, c)), greater(high, c))
}

simd fn Relief.add_levels(edit self, y: Int) {
  (span, interval) = (Span.around(@area.grown(1)), @interval)
  rows = rows_to_smooth(@precise, y, span)
  @levels.advance(y)
  edit levels = @levels.row(y, span)
  for at in 0..span.size - 15 by 16 {
    (total, count) = sums_at(rows, at)
    blocks.store(edit levels, at, blocks.of(k => (total[k] / (count[k] * interval)).floor()))
  }
}

// Returns the heights that the contours come from, for the row of findings that was made last.
pub simd fn Relief.smoothed_row(self) -> List<F64> {
  span = Span.around(@area)
  rows = rows_to_smooth(@precise, @findings.newest, span)
  var heights = List.filled(span.size, 0.0)
  for at in 0..span.size - 15 by 16 {
    (total, count) = sums_at(rows, at)
    blocks.store(edit heights, at, blocks.of(k => total[k] / count[k]))
  }

  copy heights[@area.west - span.west..][..@area.width()]
}

inline fn rows_to_smooth(heights: Ring<F64>, y: Int, span: Span) -> [[F64]; 5] {
  wide = span.grown(2)
  [
    heights.row(y - 2, wide),
    heights.row(y - 1, wide),
    heights.row(y, wide),
    heights.row(y + 1, wide),
    heights.row(y + 2, wide),
  ]
}

// Returns the total and the number of the heights that are averaged to smooth each of 16 cells.
inline fn sums_at(rows: [[F64]; 5], at: Int) -> ([F64; 16], [F64; 16]) {
  var total = blocks.load(rows[2], at + 2), count = [1.0; 16]
  for pair in 0..8 {
    (east, north) = ([1, 0, 1, -1, 2, 0, 2, -2][pair], [0, 1, 1, 1, 0, 2, 2, 2][pair])
    a = blocks.load(rows[2 + north], at + 2 + east)
    b = blocks.load(rows[2 - north], at + 2 - east)
    for k in 0..16 {
      both = a[k] + b[k]
      total[k] = if both.is_nan() { total[k] } else { total[k] + both }
      count[k] = if both.is_nan() { count[k] } else { count[k] + 2.0 }
    }
  }

  (total, count)
}

simd fn Relief.add_findings(edit self, y: Int) {
  require y == @findings.newest + 1
  claim every x: Int, other: Int {
    if @knows(x, other) { (old self).knows(x, other) }
  }

  span = Span.around(@area)
  around = rows_around(@heights, y, span.grown(3))
  levels = @levels.row(y, span.grown(1))
  (levels_south, levels_north) = (@levels.row(y - 1, span), @levels.row(y + 1, span))
  @findings.advance(y)
  edit findings = @findings.row(y, span)
  for block in 0..span.size / 16 {
    invariant @findings.depth == 128 and @findings.newest == y and findings.size == span.size
    invariant every x in @area.west..@area.east {
      every other in y - 127..y + 1 {
        if is_found(@findings, x, other) {
          if other < y {
            is_found(old @findings, x, other)
          } else {
            x >= span.west + 16 * block or has_number(@heights, x, y)
          }
        }
      }
    }

    at = 16 * block
    cliffs = cliffs_at(around, at)
    (west, level) = (blocks.load(levels, at), blocks.load(levels, at + 1))
    (east, own) = (blocks.load(levels, at + 2), blocks.load(around[3], at + 3))
    (below, above) = (blocks.load(levels_south, at), blocks.load(levels_north, at))
    contours = blocks.of(k => contour_at(level[k], west[k], east[k], below[k], above[k]))
    found = blocks.of<i32>(k => {
      if own[k].is_nan() { unknown } else { max(contours[k], cliffs[k]) }
    })

    prove every k in 0..16 {
      found[k] == unknown or has_number(@heights, span.west + at + k, y)
    }

    blocks.store(edit findings, at, blocks.of(k => Finding(found[k])))
  }
}

// The heights within 3 rows of y, from the south.
inline fn rows_around(heights: Ring<F32>, y: Int, span: Span) -> [[F32]; 7] {
  var rows = [heights.row(y, span); 7]
  for at in 0..7 { rows[at] = heights.row(y - 3 + at, span) }
  rows
}

// The rows start 3 cells west of the first cell. No comparison with a NaN is true.
inline fn cliffs_at(rows: [[F32]; 7], at: Int) -> [i32; 16] {
  (east, north) = (line_at(rows, at, 1, 0), line_at(rows, at, 0, 1))
  (northeast, northwest) = (line_at(rows, at, 1, 1), line_at(rows, at, -1, 1))
  blocks.of<i32>(k => {
    // Corner to corner is over 2 m, so a fall that way only counts as far as the slope bears it
    // out. The slope alone won't do, since it counts a step twice where that crosses both axes.
    (x, y) = (east.rise[k], north.rise[k])
    is_steep_enough = x * x + y * y >= sheer_drop * sheer_drop
    is_cliff = is_sheer(x)
      | is_sheer(y)
      | (is_steep_enough & (is_sheer(northeast.rise[k]) | is_sheer(northwest.rise[k])))
      | is_step(x, east.beside[k])
      | is_step(y, north.beside[k])
      | is_step(gentler(northeast.rise[k], (y + x) * diagonal), northeast.beside[k])
      | is_step(gentler(northwest.rise[k], (y - x) * diagonal), northwest.beside[k])
    if is_cliff { on_cliff } else { unmarked }
  })
}

// One over the square root of two.
const diagonal: F32 = 0.70710677

// Along a line through each of 16 cells: the rise from the neighbor on one side to that on the
// other, and how much the slope beyond those two rises in 2 m.
data Line { rise: [F32; 16], beside: [F32; 16] }

inline fn line_at(rows: [[F32]; 7], at: Int, east: Int, north: Int) -> Line {
  is_axis = east == 0 or north == 0
  far = if is_axis { 3 } else { 2 }
  back = blocks.load(rows[3 - north], at + 3 - east)
  ahead = blocks.load(rows[3 + north], at + 3 + east)
  far_back = blocks.load(rows[3 - far * north], at + 3 - far * east)
  far_ahead = blocks.load(rows[3 + far * north], at + 3 + far * east)
  Line {
    rise: blocks.of(k => ahead[k] - back[k]),
    beside: blocks.of(k => {
      (a, b) = (back[k] - far_back[k], far_ahead[k] - ahead[k])
      if is_axis { mean_of_known(a, b) } else { steeper_of_known(a, b) * (2.0 * diagonal) }
    }),
  }
}

// Beside a lake, the slope on one side has to stand for both.
inline fn mean_of_known(a: F32, b: F32) -> F32 {
  if a.is_nan() { b } else if b.is_nan() { a } else { (a + b) * 0.5 }
}

// A diagonal is measured more roughly, and by the mean the foot of a steep hill would be a cliff.
inline fn steeper_of_known(a: F32, b: F32) -> F32 {
  if a.is_nan() | (b.abs() > a.abs()) { b } else { a }
}

inline fn is_sheer(rise: F32) -> Bool { rise.abs() >= sheer_drop }

inline fn is_step(rise: F32, beside: F32) -> Bool {
  excess = if rise > 0.0 { rise - beside } else { beside - rise }
  (rise.abs() >= cliff_drop) & (excess >= cliff_excess)
}

// Returns the rise that's nearer to level, or 0 unless both go the same way.
inline fn gentler(a: F32, b: F32) -> F32 {
  nearer = if a.abs() < b.abs() { a } else { b }
  if a * b > 0.0 { nearer } else { 0.0 }
}

// A contour runs along the cells just above its height, and an index contour also just below it.
inline fn contour_at(own: F64, a: F64, b: F64, c: F64, d: F64) -> i32 {
  lowest = lesser(a, lesser(b, lesser(c, lesser(d, own))))
  highest = greater(a, greater(b, greater(c, greater(d, own))))
  index = ((own + 0.5) * (1.0 / F64(index_every))).floor() * F64(index_every)
  is_index = (lowest < index) | (highest >= index + F64(index_every))
  if is_index { on_index_contour } else if lowest < own { on_contour } else { unmarked }
}
