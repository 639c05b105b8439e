// Finds the lowest point in each cell, a row of bins at a time.
import ./bins { Bin }
import ./blocks
import ./grid { Rect }
import ./points
import ./rings { Ring, Span }

// Centimeters, or a mark that's above or below every real height.
pub type Level = i32 where -(1 << 29) <= it <= 1 << 30

// The height of a cell with no point. It's above every real one, so an erosion passes over it.
pub const vacant: Level = 1 << 30

// Two rows of bins. A place is the steps east within the cell times 32, plus the steps north.
// - `keys`: for each cell of one bin, its least stored point, in the top six bytes.
pub type Lows { pub readonly heights: Ring<Level>, pub readonly places: Ring<u16>, keys: List<u64> }

// The rows within 4 of one, for the steps that look around single cells. A place in a ring takes
// longer to work out than most of those steps do. `at` counts cells from the start of a span.
pub type Nearby { heights: [[Level]; 9], places: [[u16]; 9] }

pub fn Nearby.new(heights: Ring<Level>, places: Ring<u16>, span: Span, y: Int) -> Nearby {
  wide = span.grown(8)
  var nearby = Nearby { heights: [heights.row(y, wide); 9], places: [places.row(y, wide); 9] }
  for row in 0..9 {
    nearby.heights[row] = heights.row(y - 4 + row, wide)
    nearby.places[row] = places.row(y - 4 + row, wide)
  }

  nearby
}

pub inline fn Nearby.heights_from(self, at: Column, north: Int, size: Size) -> [Level] {
  @heights[4 + north][8 + at..8 + at + size]
}

pub inline fn Nearby.places_from(self, at: Column, north: Int, size: Size) -> [u16] {
  @places[4 + north][8 + at..8 + at + size]
}

pub type Column = Int where -8 <= it <= 1 << 56

const no_point = u64.max_value()

// `area` has to be made of whole bins.
pub fn Lows.new(area: Rect) -> Lows {
  Lows {
    heights: Ring.new(area, 2 * bins.side, vacant),
    places: Ring.new(area, 2 * bins.side, u16(0)),
    keys: List.filled(bins.cell_count, no_point),
  }
}

// `stored` has all of the bin's points. Every bin has to be added, row by row from the south.
pub simd fn Lows.add(edit self, bin: Bin, stored: [u8]) {
  keep_lowest(stored, edit @keys)

  area = bin.area()
  @heights.advance(area.north - 1)
  @places.advance(area.north - 1)
  for row in 0..bins.side {
    (y, span) = (area.south + row, Span { west: area.west, size: bins.side })
    edit keys = @keys[row * bins.side..][..bins.side]
    split(keys, edit @heights.row(y, span), edit @places.row(y, span))
    keys.fill(no_point)
  }
}

// Eight bytes load faster than six. The two that come before a point are its key's lowest, so they
// only settle a tie between points that are the same.
inline fn keep_lowest(stored: [u8], edit keys: [u64]) {
  require keys.size == bins.cell_count

  if stored.is_empty() { return }
  keep((u64(stored.load_le16(4)) << 48) | (u64(stored.load_le32(0)) << 16), edit keys)
  for index in 1..stored.size / bins.stored_size {
    keep(stored.load_le64(index * bins.stored_size - 2), edit keys)
  }
}

inline fn keep(key: u64, edit keys: [u64]) {
  require keys.size == bins.cell_count

  keys[Int(key >> 52)] = min(keys[Int(key >> 52)], key)
}

inline fn split(keys: [u64], edit heights: [Level], edit places: [u16]) {
  require keys.size == bins.side, heights.size == bins.side, places.size == bins.side

  for at in 0..bins.side by 16 {
    block = blocks.load(keys, at)

    // Only `no_point` has the spare bit above its height.
    raised = blocks.of(k => i32((block[k] >> 26) & 0x3ff_ffff))
    blocks.store(edit heights, at, blocks.of<Level>(k => {
      if raised[k] >= 1 << 25 { vacant } else { raised[k] - points.max_height }
    }))

    blocks.store(edit places, at, blocks.of(k => u16((block[k] >> 16) & 0x3ff)))
  }
}
