// Finds the lowest point in each cell, a row of bins at a time. The ground is found from these
// alone, so objects are passed over here.
import ./bins { Bin }
import ./blocks
import ./grid { Rect }
import ./packing { Entry, entry_at, number_at }
import ./points
import ./rings { Ring, Span }

// Centimeters, or a mark that's above or below every real height.
pub type Level = i32 where -(1 << 29) <= it <= 1 << 30

// The height of a cell with no point, or only objects. It's above every real one, so an erosion
// passes over it.
pub const vacant: Level = 1 << 30

// Where a point is in its cell: its steps east times 32, plus its steps north.
pub type Place = u16 where it < 1024

pub inline fn steps_east(place: Place) -> i32 { i32(place) >> points.step_bits }
pub inline fn steps_north(place: Place) -> i32 { i32(place) & (points.steps_per_cell - 1) }

expect (steps_east(32 * 31 + 2), steps_north(32 * 31 + 2)) == (31, 2)

// Two rows of bins.
// - `keys`: for each cell of one bin, its least stored point, in the top six bytes.
pub type Lows {
  pub readonly heights: Ring<Level>,
  pub readonly places: Ring<Place>,
  keys: List<u64>,
}
  claim every key in @keys { key == no_point }
  claim @heights.depth == 128 and @places.depth == 128

// The rows within 4 of one, for the steps that look around single cells. A place in a ring takes
// longer to work out than most of those steps do. `at` counts cells from the start of a span.
pub type Nearby {
  heights: [[Level]; 9],
  places: [[Place]; 9],
  pub readonly ring: ProofOnly<Ring<Level>>,
  pub readonly west: ProofOnly<Int>,
  pub readonly y: ProofOnly<Int>,
}
  claim every row in 0..9 { is_row_of(@heights[row], @ring, @west - 8, @y - 4 + row) }

pub spec fn is_row_of(row: [Level], ring: Ring<Level>, west: Int, y: Int) -> Bool {
  every at in 0..row.size { ring.get(west + at, y) is some(height) and height == row[at] }
}

pub fn Nearby.new(heights: Ring<Level>, places: Ring<Place>, span: Span, y: Int) -> Nearby {
  claim identical(result.ring, heights) and result.west == span.west and result.y == y

  wide = span.grown(8)
  var height_rows = [heights.row(y, wide); 9], place_rows = [places.row(y, wide); 9]
  for row in 0..9 {
    invariant every done in 0..row {
      is_row_of(height_rows[done], heights, span.west - 8, y - 4 + done)
    }

    height_rows[row] = heights.row(y - 4 + row, wide)
    place_rows[row] = places.row(y - 4 + row, wide)
  }

  Nearby {
    heights: height_rows,
    places: place_rows,
    ring: proof_only(heights),
    west: proof_only(span.west),
    y: proof_only(y),
  }
}

pub inline fn Nearby.heights_from(self, at: Column, north: Int, size: Size) -> [Level] {
  claim result.size == size and is_row_of(result, @ring, @west + at, @y + north)

  @heights[4 + north][8 + at..8 + at + size]
}

pub inline fn Nearby.places_from(self, at: Column, north: Int, size: Size) -> [Place] {
  @places[4 + north][8 + at..8 + at + size]
}

pub type Column = Int where -8 <= it <= 1 << 56

const no_point = u64.max_value()

// `area` has to be made of whole bins.
pub fn Lows.new(area: Rect) -> Lows {
  Lows {
    heights: Ring.new(area, 2 * bins.side, vacant),
    places: Ring.new(area, 2 * bins.side, Place(0)),
    keys: List.filled(bins.cell_count, no_point),
  }
}

// Whether this is the lowest of a cell's points that aren't objects, or vacant if it has none. Of
// several as low, it's the one farthest west, and then south.
spec fn is_lowest(stored: [u8], cell: Int, height: Int, place: Int) -> Bool {
  entry = Entry { cell, east: place / 32, north: place % 32, z: height, is_object: false }
  (height == vacant or any at in 0..stored.size / 6 { entry_at(stored, at) == entry })
    and every at in 0..stored.size / 6 {
      if entry_at(stored, at).cell == cell and not entry_at(stored, at).is_object {
        height != vacant and packing.number_of(entry) <= number_at(stored, at)
      }
    }
}

// `stored` has all of the bin's points. Every bin has to be added, row by row from the south.
pub simd fn Lows.add(edit self, bin: Bin, stored: [u8]) {
  claim if stored.size % 6 == 0 {
    every row in 0..64 {
      every column in 0..64 {
        @heights.get(64 * bin.x + column, 64 * bin.y + row) is some(height)
          and @places.get(64 * bin.x + column, 64 * bin.y + row) is some(place)
          and is_lowest(stored, 64 * row + column, height, place)
      }
    }
  }

  keep_lowest(stored, edit @keys)
  spec least = @keys

  area = bin.area()
  @heights.advance(area.north - 1)
  @places.advance(area.north - 1)
  for row in 0..bins.side {
    invariant every cell in 0..4096 {
      @keys[cell] == if cell < 64 * row { no_point } else { least[cell] }
    }

    invariant every done in 0..row {
      every column in 0..64 {
        @heights.get(area.west + column, area.south + done) is some(height)
          and height == height_in(least[64 * done + column])
      }
    }

    invariant every done in 0..row {
      every column in 0..64 {
        @places.get(area.west + column, area.south + done) is some(place)
          and place == place_in(least[64 * done + column])
      }
    }

    (y, span) = (area.south + row, Span { west: area.west, size: bins.side })
    edit keys = @keys[row * bins.side..][..bins.side]
    split(keys, edit @heights.row(y, span), edit @places.row(y, span))
    keys.fill(no_point)
  }
}

// Eight bytes load faster than six. The two that come before a point are its key's lowest, so they
// only settle a tie between points that are the same.
inline fn keep_lowest(stored: [u8], edit keys: [u64]) {
  require keys.size == bins.cell_count

  claim every at in 0..stored.size / 6 {
    Int(keys[entry_at(stored, at).cell] >> 16) <= number_at(stored, at)
  }

  claim every cell in 0..4096 {
    keys[cell] == (old keys)[cell]
      or (keys[cell] >> 52 == cell
        and any at in 0..stored.size / 6 { Int(keys[cell] >> 16) == number_at(stored, at) })
  }

  if stored.is_empty() { return }
  keep((u64(stored.load_le16(4)) << 48) | (u64(stored.load_le32(0)) << 16), edit keys)
  for index in 1..stored.size / packing.stored_size {
    invariant every at in 0..index {
      Int(keys[entry_at(stored, at).cell] >> 16) <= number_at(stored, at)
    }

    // The top six of those eight bytes are the point.
    prove Int(stored.load_le64(index * 6 - 2) >> 16) == number_at(stored, index)
    keep(stored.load_le64(index * packing.stored_size - 2), edit keys)
  }
}

inline fn keep(key: u64, edit keys: [u64]) {
  require keys.size == bins.cell_count

  keys[Int(key >> 52)] = min(keys[Int(key >> 52)], key)
}

spec fn height_in(key: u64) -> Int {
  if Int(key) / (1 << 51) % 2 == 1 { vacant } else { packing.entry_in(key >> 16).z }
}

spec fn place_in(key: u64) -> Int { Int(key >> 16) % 1024 }

inline fn split(keys: [u64], edit heights: [Level], edit places: [Place]) {
  require keys.size == bins.side, heights.size == bins.side, places.size == bins.side
  claim every k in 0..64 {
    heights[k] == height_in(keys[k]) and places[k] == place_in(keys[k])
  }

  for at in 0..bins.side by 16 {
    block = blocks.load(keys, at)

    // An object has a bit set above its height, and so does `no_point`.
    raised = blocks.of(k => i32((block[k] >> 26) & 0x3ff_ffff))
    blocks.store(edit heights, at, blocks.of<Level>(k => {
      if raised[k] >= 1 << 25 { vacant } else { raised[k] - points.max_height }
    }))

    blocks.store(edit places, at, blocks.of<Place>(k => u16((block[k] >> 16) & 0x3ff)))
  }
}
