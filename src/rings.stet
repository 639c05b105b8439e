// A tile is drawn from south to north, and each step keeps only the last few rows that it has made.
// That's little enough to stay in the processor's cache.
import ./grid { Rect }

// Columns of cells, in whole blocks.
pub data Span { west: Int, size: Size }

// A step works on all of this span, but what it makes outside `area` means nothing.
pub fn Span.around(area: Rect) -> Span {
  west = area.west.floor_div(16) * 16
  Span { west, size: (area.east - west).round_up(16) }
}

pub fn Span.grown(self, by: Int) -> Span { Span { west: @west - by, size: @size + 2 * by } }
pub fn Span.moved(self, east: Int) -> Span { Span { ..self, west: @west + east } }

// A row has this many spare cells at each end, so that a block's neighbors can always be loaded.
pub const margin = 16

// The rows up to `newest`. Asking for one that's been dropped, or isn't made yet, panics.
// Only the cells in `area` mean anything, so a step requires that to cover all that it looks at.
pub type Ring<T> {
  pub readonly area: Rect,
  columns: Span,
  pub readonly depth: Size,
  pub readonly newest: Int,
  rows: List<List<T>>,
}

// What a cell holds, or none if the ring doesn't have it.
pub spec fn Ring.get(self, x: Int, y: Int) -> T? {
  if not (@newest - @depth < y <= @newest) { return none }
  (try @rows.get(y & (@depth - 1))).get(x - @columns.west)
}

pub spec fn has_number(ring: Ring<F32>, x: Int, y: Int) -> Bool {
  ring.get(x, y) is some(value) and not value.is_nan()
}

// Until they're written, the cells hold `value`, and so do those in the rows before `area`.
pub fn Ring.new<T: Plain>(area: Rect, depth: Size, value: T) -> Ring<T> {
  require depth.is_power_of_two()
  claim result.depth == depth and result.newest == area.south - 1
  claim every x: Int, y: Int {
    if result.get(x, y) is some(held) { identical(held, value) }
  }

  columns = Span.around(area).grown(margin)
  rows = List.filled(depth, List.filled(columns.size, value))
  Ring { area, columns, depth, newest: area.south - 1, rows }
}

// Drops the oldest rows to make room for those up to y, which have to be written next.
pub inline fn Ring.advance(edit self, y: Int) { @newest = y }

pub inline fn Ring.row(self, y: Int, span: Span) -> edit [T] {
  require @newest - @depth < y <= @newest
  require @columns.west <= span.west, span.west + span.size <= @columns.west + @columns.size

  start = span.west - @columns.west
  @rows[y & (@depth - 1)][start..start + span.size]
}

// Passes row y to be written, and the two before it.
pub inline fn Ring.edit_with_two_before(
  edit self,
  y: Int,
  span: Span,
  write: fn(edit [T], [T], [T]),
) {
  require y == @newest, @depth > 2

  (start, last) = (span.west - @columns.west, @depth - 1)
  @rows.edit_three(y & last, (y - 1) & last, (y - 2) & last, (edit a, edit b, edit c) => {
    write(edit a[start..][..span.size], b[start..][..span.size], c[start..][..span.size])
  })
}

pub inline fn Ring.at(self, x: Int, y: Int) -> edit T { @row(y, Span { west: x, size: 1 })[0] }

test "a ring keeps its newest rows, by the survey's coordinates" {
  var ring = Ring.new(Rect { west: -3, south: -1, east: 2, north: 9 }, 2, 0)
  for y in -1..4 {
    ring.advance(y)
    ring.at(-3, y) = y
  }

  expect ring.row(2, Span { west: -4, size: 3 }) == [0, 2, 0] and ring.at(-3, 3) == 3
}

expect Span.around(Rect { west: -3, south: 0, east: 17, north: 1 }) == Span { west: -16, size: 48 }
