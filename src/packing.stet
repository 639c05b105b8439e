// The six bytes that a point is stored in. They don't say which bin it's in.
//
// From its lowest bit, a stored point has its steps north and east within its cell, its height, a
// bit that's set for an object, and its cell's number in the bin, row by row. So the least number
// in a cell is its lowest point that isn't an object, if it has one. A tie is settled by place, and
// never by which point came first.
import ./bins
import ./blocks
import ./grid { Rect }
import ./points { Batch, Point }

pub const stored_size = 6

// What's stored of a point. Every writer and reader is proved against these few definitions.
pub spec data Entry { cell: Int, east: Int, north: Int, z: Int, is_object: Bool }

pub spec fn entry_of(point: Point) -> Entry {
  Entry {
    cell: 64 * point.cell_y().floor_mod(64) + point.cell_x().floor_mod(64),
    east: Int(point.x).floor_mod(32),
    north: Int(point.y).floor_mod(32),
    z: point.z,
    is_object: point.is_object,
  }
}

pub spec fn entry_in(number: Int) -> Entry {
  Entry {
    cell: number / (1 << 36),
    east: number / 32 % 32,
    north: number % 32,
    z: number / 1024 % (1 << 25) - points.max_height,
    is_object: number / (1 << 35) % 2 == 1,
  }
}

pub spec fn number_of(entry: Entry) -> Int {
  (entry.cell << 36)
    + (Int(entry.is_object) << 35)
    + 1024 * (entry.z + points.max_height)
    + 32 * entry.east
    + entry.north
}

spec fn half_at(stored: [u8], index: Int) -> Int {
  claim 0 <= result < 1 << 16

  if 0 <= index < stored.size / 2 {
    Int(stored[2 * index]) + 256 * Int(stored[2 * index + 1])
  } else {
    0
  }
}

pub spec fn number_at(stored: [u8], index: Int) -> Int {
  claim 0 <= result < 1 << 48

  half_at(stored, 3 * index)
    + (half_at(stored, 3 * index + 1) << 16)
    + (half_at(stored, 3 * index + 2) << 32)
}

pub spec fn entry_at(stored: [u8], index: Int) -> Entry { entry_in(number_at(stored, index)) }

// Whether `stored` holds just these points, in this order.
pub spec fn spells(stored: [u8], all: [Point]) -> Bool {
  stored.size == stored_size * all.size
    and every at in 0..all.size { number_at(stored, at) == number_of(entry_of(all[at])) }
}

pub proof fn spells_joined(a: [u8], first: [Point], b: [u8], second: [Point]) {
  require spells(a, first), spells(b, second)
  claim spells(a + b, first + second)
}

pub proof fn number_in_part(stored: [u8], from: Int, to: Int, at: Int) {
  require 0 <= from, 0 <= at < to - from, 6 * to <= stored.size
  claim number_at(stored[6 * from..6 * to], at) == number_at(stored, from + at)
}

pub proof fn spells_part(stored: [u8], all: [Point], from: Int, to: Int) {
  require spells(stored, all), 0 <= from <= to <= all.size
  claim spells(stored[6 * from..6 * to], all[from..to])
}

// A point's bin and its stored bytes give the point back.
pub proof fn packing_loses_nothing(point: Point) {
  spec entry = entry_in(number_of(entry_of(point)))
  spec area = bins.bin_of(point).area()
  claim entry == entry_of(point)
  claim point.x == 32 * (area.west + entry.cell % 64) + entry.east
  claim point.y == 32 * (area.south + entry.cell / 64) + entry.north
  claim point.z == entry.z and point.is_object == entry.is_object
}

// A stored point's first four bytes, and its last two.
data Packed { low: u32, high: Half }
type Half = u32 where it <= 0xffff

inline fn pack(point: Point) -> Packed {
  claim Int(result.low) + (Int(result.high) << 32) == number_of(entry_of(point))

  (x, y, height) = (u32(point.x & 2047), u32(point.y & 2047), u32(point.z + points.max_height))
  Packed {
    low: ((height & 0x3f_ffff) << 10) | ((x & 31) << 5) | (y & 31),
    high: ((y & 0x7e0) << 5) | ((x & 0x7e0) >> 1) | (u32(point.is_object) << 3) | (height >> 22),
  }
}

// Returns the smallest rectangle that holds the points.
pub inline fn pack_all(batch: Batch, edit out: [u8]) -> Rect {
  require out.size >= (batch.count + 16) * stored_size
  claim spells(out[..stored_size * batch.count], batch.points())
  claim every at in 0..batch.count {
    result.has(batch.point(at).cell_x(), batch.point(at).cell_y())
  }

  var west = [batch.x[0]; 16], south = [batch.y[0]; 16], east = copy west, north = copy south
  for block in 0..batch.count by 16 {
    invariant every at in 0..block { number_at(out, at) == number_of(entry_of(batch.point(at))) }

    // Each lane has the limits of every sixteenth point.
    invariant every at in 0..block { west[at % 16] <= batch.x[at] <= east[at % 16] }

    // It has them from south to north too.
    invariant every at in 0..block { south[at % 16] <= batch.y[at] <= north[at % 16] }

    var low = [u32(0); 16], high = [u32(0); 16]
    for k in 0..16 {
      // The lanes before k have taken in this block's points.
      invariant every at in 0..block + k { west[at % 16] <= batch.x[at] <= east[at % 16] }

      // And likewise from south to north.
      invariant every at in 0..block + k { south[at % 16] <= batch.y[at] <= north[at % 16] }

      point = batch.point(block + k)
      (west[k], east[k]) = (min(west[k], point.x), max(east[k], point.x))
      (south[k], north[k]) = (min(south[k], point.y), max(north[k], point.y))
      packed = pack(point)
      (low[k], high[k]) = (packed.low, packed.high)
    }

    store_block(low, high, edit out[block * stored_size..][..block_size])
  }

  var low = batch.point(0), high = batch.point(0)
  for k in 0..16 {
    invariant every j in 0..k { low.x <= west[j] and east[j] <= high.x }
    invariant every j in 0..k { low.y <= south[j] and north[j] <= high.y }

    (low.x, low.y) = (min(low.x, west[k]), min(low.y, south[k]))
    (high.x, high.y) = (max(high.x, east[k]), max(high.y, north[k]))
  }

  Rect {
    west: low.cell_x(),
    south: low.cell_y(),
    east: high.cell_x() + 1,
    north: high.cell_y() + 1,
  }
}

inline fn store_block(low: [u32; 16], high: [u32; 16], edit stored: [u8]) {
  require stored.size == block_size
  claim every k in 0..16 {
    number_at(stored, k) == Int(low[k]) + (Int(high[k] & 0xffff) << 32)
  }

  var halves = [u16(0); 64]
  for k in 0..16 {
    (halves[2 * k], halves[2 * k + 1]) = (u16(low[k] & 0xffff), u16(low[k] >> 16))
  }

  for k in 0..16 {
    (halves[32 + 2 * k], halves[32 + 2 * k + 1]) = (u16(high[k] & 0xffff), u16(high[k] >> 16))
  }

  for k in 0..48 {
    invariant every j in 0..k {
      half_at(stored, j) == halves[2 * (j / 3) + [0, 1, 32][j % 3]]
    }

    stored.store_le16(2 * k, halves[2 * (k / 3) + [0, 1, 32][k % 3]])
  }
}

// Sixteen stored points: each one's cell in its bin, row by row, its steps within that cell, its
// height, and whether it's an object.
pub data Block {
  cell: [Cell; 16],
  east: [i32; 16],
  north: [i32; 16],
  z: [i32; 16],
  is_object: [Bool; 16],
}

pub type Cell = i32 where 0 <= it < bins.cell_count

pub const block_size = 16 * stored_size

pub spec fn Block.entry(self, k: Int) -> Entry {
  require 0 <= k < 16

  Entry { cell: @cell[k], east: @east[k], north: @north[k], z: @z[k], is_object: @is_object[k] }
}

pub inline fn Block.of(stored: [u8]) -> Block {
  require stored.size == block_size
  claim every k in 0..16 { result.entry(k) == entry_at(stored, k) }

  var halves = [u16(0); 48], spread = [u16(0); 64]
  for k in 0..48 { halves[k] = stored.load_le16(2 * k) }
  for k in 0..32 { spread[k] = halves[3 * (k / 2) + k % 2] }
  low = blocks.of(k => u32(spread[2 * k]) | (u32(spread[2 * k + 1]) << 16))
  high = blocks.of(k => i32(halves[3 * k + 2]))
  Block {
    cell: blocks.of<Cell>(k => high[k] >> 4),
    east: blocks.of(k => i32((low[k] >> 5) & 31)),
    north: blocks.of(k => i32(low[k] & 31)),
    z: blocks.of(k => (((high[k] & 7) << 22) | i32(low[k] >> 10)) - points.max_height),
    is_object: blocks.of(k => (high[k] & 8) != 0),
  }
}
