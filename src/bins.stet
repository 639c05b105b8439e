// Sorts points into square bins, so that a tile can fetch its own and its neighbors' from a scratch
// file. Each point is stored once, whatever the tile size.
import masks
import ./blocks
import ./grid { Rect }
import ./points { Batch, Point }

const cell_bits = 6
pub const side = 1 << cell_bits

pub const cell_count = side * side

pub data Bin { x: Int, y: Int }

pub fn Bin.area(self) -> Rect {
  Rect { west: @x * side, south: @y * side, east: (@x + 1) * side, north: (@y + 1) * side }
}

// Returns the bins that overlap `area`, as a rectangle of their numbers.
pub fn overlapping(area: Rect) -> Rect {
  Rect {
    west: area.west >> cell_bits,
    south: area.south >> cell_bits,
    east: ((area.east - 1) >> cell_bits) + 1,
    north: ((area.north - 1) >> cell_bits) + 1,
  }
}

// Returns the cells of the bins that overlap `area`.
pub fn covering(area: Rect) -> Rect {
  all = overlapping(area)
  Bin { x: all.west, y: all.south }.area().joined(Bin { x: all.east - 1, y: all.north - 1 }.area())
}

// From its lowest bit, a stored point has its steps north and east within its cell, its height, a
// spare bit, and its cell's number in the bin, row by row. So the least number in a cell is its
// lowest point, and a tie is settled by place, and never by which point came first.
pub const stored_size = 6
const place_bits = cell_bits + points.step_bits

inline fn bin_of(point: Point) -> Bin {
  Bin { x: Int(point.x) >> place_bits, y: Int(point.y) >> place_bits }
}

// A stored point's first four bytes, and its last two.
pub data Packed { low: u32, high: Half }
type Half = u32 where it <= 0xffff

inline fn pack(point: Point) -> Packed {
  (x, y, height) = (u32(point.x & 2047), u32(point.y & 2047), u32(point.z + points.max_height))
  Packed {
    low: ((height & 0x3f_ffff) << 10) | ((x & 31) << 5) | (y & 31),
    high: ((y & 0x7e0) << 5) | ((x & 0x7e0) >> 1) | (height >> 22),
  }
}

inline fn unpack(bin: Bin, packed: Packed) -> Point {
  (low, high) = (Int(packed.low), Int(packed.high))
  Point {
    x: i32((bin.x << place_bits) + (((high >> 4) & 63) << 5) + ((low >> 5) & 31)),
    y: i32((bin.y << place_bits) + ((high >> 10) << 5) + (low & 31)),
    z: i32(((high & 7) << 22) + (low >> 10) - points.max_height),
  }
}

// Sixteen stored points: each one's cell in its bin, row by row, its steps within that cell, and
// its height.
pub data Block { cell: [Cell; 16], east: [i32; 16], north: [i32; 16], z: [i32; 16] }
pub type Cell = i32 where 0 <= it < cell_count

pub const block_size = 16 * stored_size

pub inline fn Block.of(stored: [u8]) -> Block {
  require stored.size == block_size

  var halves = [u16(0); 48], spread = [u16(0); 64]
  for k in 0..48 { halves[k] = stored.load_le16(2 * k) }
  for k in 0..32 { spread[k] = halves[3 * (k / 2) + k % 2] }
  low = blocks.of(k => u32(spread[2 * k]) | (u32(spread[2 * k + 1]) << 16))
  high = blocks.of(k => i32(halves[3 * k + 2]))
  Block {
    cell: blocks.of<Cell>(k => high[k] >> 4),
    east: blocks.of(k => i32((low[k] >> 5) & 31)),
    north: blocks.of(k => i32(low[k] & 31)),
    z: blocks.of(k => (((high[k] & 7) << 22) | i32(low[k] >> 10)) - points.max_height),
  }
}

pub proof fn packing_loses_nothing(point: Point) {
  claim unpack(bin_of(point), pack(point)) == point
}

pub inline fn Bin.each_point(self, stored: [u8], visit: fn(Point)) {
  require stored.size % stored_size == 0

  for index in 0..stored.size / stored_size {
    at = index * stored_size
    visit(unpack(self, Packed { low: stored.load_le32(at), high: stored.load_le16(at + 4) }))
  }
}

// Sorts points in memory. They come in scan lines, so most are in the same bin as the one before.
// So they're packed in the order that they come, and only whole stretches of them are sorted.
// - `packed`: its first `size` bytes are in use.
pub type Sorter {
  packed: List<u8> = [],
  size: Size = 0,
  stretches: Map<Bin, List<Stretch>> = Map(),
  extent: Rect? = none,
}

// Bytes of `packed` that all belong to one bin.
data Stretch { at: u32, size: u32 }

pub fn Sorter.new() -> Sorter { Sorter {} }

// Changes what's in the unused part of `batch`.
pub simd fn Sorter.add(edit self, edit batch: Batch) {
  count = batch.count
  if count == 0 { return }

  // Copies of the last point fill up the last block, and change neither the extent nor the bin.
  for at in count..=count + 16 { batch.put(at, batch.point(count - 1)) }
  @packed.grow_to(@size + (count + 16) * stored_size, 0)
  @extent = joined(@extent, pack_all(batch, edit @packed[@size..]))

  var first = 0
  for block in 0..count by 16 {
    var ends = u64(masks.bitmask_x16(k => {
      at = block + k
      (((batch.x[at] ^ batch.x[at + 1]) | (batch.y[at] ^ batch.y[at + 1])) >> place_bits) != 0
    }))

    while ends != 0 {
      end = block + masks.first_set_bit(ends) + 1
      @keep(bin_of(batch.point(first)), end - first)
      (first, ends) = (end, masks.clear_first_set_bit(ends))
    }
  }

  @keep(bin_of(batch.point(first)), count - first)
}

// Returns the smallest rectangle that holds the points.
inline fn pack_all(batch: Batch, edit out: [u8]) -> Rect {
  require out.size >= (batch.count + 16) * stored_size

  var west = [batch.x[0]; 16], south = [batch.y[0]; 16], east = copy west, north = copy south
  for block in 0..batch.count by 16 {
    var low = [u32(0); 16], high = [u32(0); 16], halves = [u16(0); 64]
    for k in 0..16 {
      point = batch.point(block + k)
      (west[k], east[k]) = (min(west[k], point.x), max(east[k], point.x))
      (south[k], north[k]) = (min(south[k], point.y), max(north[k], point.y))
      packed = pack(point)
      (low[k], high[k]) = (packed.low, packed.high)
    }

    for k in 0..16 {
      (halves[2 * k], halves[2 * k + 1]) = (u16(low[k] & 0xffff), u16(low[k] >> 16))
    }

    for k in 0..16 {
      (halves[32 + 2 * k], halves[32 + 2 * k + 1]) = (u16(high[k] & 0xffff), u16(high[k] >> 16))
    }

    edit stored = out[block * stored_size..][..16 * stored_size]
    for k in 0..48 {
      stored.store_le16(2 * k, halves[2 * (k / 3) + [0, 1, 32][k % 3]])
    }
  }

  var low = batch.point(0), high = batch.point(0)
  for k in 0..16 {
    (low.x, low.y) = (min(low.x, west[k]), min(low.y, south[k]))
    (high.x, high.y) = (max(high.x, east[k]), max(high.y, north[k]))
  }

  Rect {
    west: low.cell_x(),
    south: low.cell_y(),
    east: high.cell_x() + 1,
    north: high.cell_y() + 1,
  }
}

// Notes that the next `count` packed points are in `bin`.
fn Sorter.keep(edit self, bin: Bin, count: Size) {
  stretch = Stretch { at: u32(@size), size: u32(count * stored_size) }
  @stretches.get_or_insert(bin, []).push(stretch)
  @size += count * stored_size
}

// Fewer points fit the processor's cache better, but each bin's have to be worth a read.
pub fn Sorter.is_worth_emptying(self) -> Bool {
  @size >= max(256 << 10, @stretches.size * (12 << 10))
}

// Passes the points to `write` bin by bin, and adds them to `index`, as stored in the scratch file
// with that number from offset `at` on.
pub inline fn Sorter.empty<E>(
  edit self,
  file: u8,
  at: Size,
  edit index: Index,
  write: fn([u8]) fails E,
) {
  var end = at
  for bin, stretches in @stretches {
    start = end
    for stretch in stretches {
      write(@packed[stretch.at..][..stretch.size])
      end += stretch.size
    }

    index.bins.get_or_insert(bin, []).push(Run { at: start, size: u32(end - start), file })
  }

  if @extent is some(area) { index.extent = joined(index.extent, area) }
  @stretches.clear()
  @size = 0
}

// Bytes of a scratch file that all belong to one bin.
pub data Run { at: Size, size: u32, file: u8 }

// Where each bin's points are stored. `extent` is the smallest rectangle that holds them all.
pub type Index { bins: Map<Bin, List<Run>> = Map(), pub readonly extent: Rect? = none }

pub fn Index.new() -> Index { Index {} }

pub fn Index.merge(edit self, other: Index) {
  for bin, runs in other.bins { @bins.get_or_insert(bin, []).extend(runs) }
  if other.extent is some(area) { @extent = joined(@extent, area) }
}

// Holds the points of a row of bins, so that they needn't be read twice, as far as there's room.
// - `held`: where each bin's points start and end in the first `size` of `bytes`.
// - `spare`: for a bin that there's no room to hold.
pub type Band {
  bytes: List<u8>,
  size: Size = 0,
  held: Map<Bin, (Size, Size)> = Map(),
  spare: List<u8> = [],
}

pub fn Band.new(max_points: Size) -> Band {
  Band { bytes: List.filled(max_points * stored_size, 0) }
}

pub fn Band.clear(edit self) {
  @held.clear()
  @size = 0
}

// Passes all of a bin's points to `visit`. Unless they're held, `read` has to fetch their runs.
pub inline fn Band.with_points<E>(
  edit self,
  index: Index,
  bin: Bin,
  read: fn(Run, edit [u8]) fails E,
  visit: fn([u8]),
) {
  if @held.get(bin) is some((start, end)) { return visit(@bytes[start..end]) }

  size = index.points_near(bin.area()) * stored_size
  if @size + size <= @bytes.size {
    index.fetch(bin, read, edit @bytes[@size..])
    visit(@bytes[@size..][..size])
    @held[bin] = (@size, @size + size)
    @size += size
  } else {
    @spare.grow_to(size, 0)
    index.fetch(bin, read, edit @spare)
    visit(@spare[..size])
  }
}

fn Index.fetch<E>(self, bin: Bin, read: fn(Run, edit [u8]) fails E, edit into: [u8]) {
  var end = 0
  @each_run(bin.area(), (_, run) => {
    read(run, edit into[end..][..run.size])
    end += run.size
  })
}

// Visits each run of each bin that overlaps `area`, once.
pub inline fn Index.each_run<E>(self, area: Rect, visit: fn(Bin, Run) fails E) {
  all = overlapping(area)
  for y in all.south..all.north {
    for x in all.west..all.east {
      if @bins.get(Bin { x, y }) is some(runs) {
        for run in runs { visit(Bin { x, y }, run) }
      }
    }
  }
}

// Returns the number of points in the bins that overlap `area`.
pub fn Index.points_near(self, area: Rect) -> Size {
  var bytes = 0
  @each_run(area, (_, run) => { bytes += run.size })
  bytes / stored_size
}

// Returns the most points that one row of the bins that overlap `area` has.
pub fn Index.most_in_a_band(self, area: Rect) -> Size {
  var most = 0
  for y in covering(area).south..area.north by side {
    most = max(most, @points_near(Rect { ..area, south: y, north: y + 1 }))
  }

  most
}

fn joined(extent: Rect?, more: Rect) -> Rect { more.joined(extent else more) }
