// Sorts points into square bins, so that a tile can fetch its own and its neighbors' from a scratch
// file. Each point is stored once, whatever the tile size.
import ./grid { Rect }
import ./points { Point }

const cell_bits = 6
pub const side = 1 << cell_bits

pub data Bin { x: Int, y: Int }

// A stored point is its place within its bin, and then its height.
pub const stored_size = 6
const place_bits = cell_bits + points.step_bits
const place_mask = (1 << place_bits) - 1

inline fn bin_of(point: Point) -> Bin {
  Bin { x: Int(point.x) >> place_bits, y: Int(point.y) >> place_bits }
}

inline fn pack(point: Point) -> Int {
  claim 0 <= result < 1 << 48

  (east, north) = (Int(point.x) & place_mask, Int(point.y) & place_mask)
  ((Int(point.z) + points.max_height) << (2 * place_bits)) + (north << place_bits) + east
}

inline fn unpack(bin: Bin, packed: Int) -> Point {
  Point {
    x: i32((bin.x << place_bits) + (packed & place_mask)),
    y: i32((bin.y << place_bits) + ((packed >> place_bits) & place_mask)),
    z: i32((packed >> (2 * place_bits)) - points.max_height),
  }
}

pub proof fn packing_loses_nothing(point: Point) {
  claim unpack(bin_of(point), pack(point)) == point
}

pub inline fn Bin.each_point(self, stored: [u8], visit: fn(Point)) {
  require stored.size % stored_size == 0

  for index in 0..stored.size / stored_size {
    at = index * stored_size
    visit(unpack(self, Int(stored.load_le32(at)) + (Int(stored.load_le16(at + 4)) << 32)))
  }
}

// Sorts one piece of the input, in memory.
// - `last`: points come in scan lines, so most are in the same bin as the one before.
pub type Sorter {
  slots: Map<Bin, Size> = Map(),
  filled: List<(Bin, List<u8>)> = [],
  last: Size = 0,
  extent: Rect? = none,
}

pub fn Sorter.new() -> Sorter { Sorter {} }

pub inline fn Sorter.add(edit self, point: Point) {
  bin = bin_of(point)
  if @filled.is_empty() or @filled[@last].0 != bin { @move_to(bin) }
  @filled[@last].1.extend(u64(pack(point)).le_bytes()[..stored_size])

  (x, y) = (point.cell_x(), point.cell_y())
  if not (@extent is some(area) and area.has(x, y)) {
    @extent = joined(@extent, Rect { west: x, south: y, east: x + 1, north: y + 1 })
  }
}

fn Sorter.move_to(edit self, bin: Bin) {
  @last = @slots.get_or_insert(bin, @filled.size)
  if @last == @filled.size { @filled.push((bin, [])) }
}

// Returns the bytes to write at offset `at` of the scratch file, and the index of them.
pub fn Sorter.finish(self, at: Size) -> (List<u8>, Index) {
  var stored = List<u8>(), index = Index { extent: @extent }
  stored.reserve(@filled.sum(((_, bytes)) => bytes.size))
  for (bin, bytes) in @filled {
    index.bins[bin] = [Run { at: at + stored.size, size: bytes.size }]
    stored.extend(bytes)
  }

  (stored, index)
}

// Bytes of the scratch file that all belong to one bin.
pub data Run { at: Size, size: Size }

// Where each bin's points are stored. `extent` is the smallest rectangle that holds them all.
pub type Index { bins: Map<Bin, List<Run>> = Map(), pub readonly extent: Rect? = none }

pub fn Index.new() -> Index { Index {} }

pub fn Index.merge(edit self, other: Index) {
  for bin, runs in other.bins { @bins.get_or_insert(bin, []).extend(runs) }
  if other.extent is some(area) { @extent = joined(@extent, area) }
}

// Visits each run of each bin that overlaps `area`, once.
pub inline fn Index.each_run<E>(self, area: Rect, visit: fn(Bin, Run) fails E) {
  for y in area.south >> cell_bits..=(area.north - 1) >> cell_bits {
    for x in area.west >> cell_bits..=(area.east - 1) >> cell_bits {
      if @bins.get(Bin { x, y }) is some(runs) {
        for run in runs { visit(Bin { x, y }, run) }
      }
    }
  }
}

// Returns the number of points in the bins that overlap `area`.
pub fn Index.points_near(self, area: Rect) -> Size {
  var bytes = 0
  @each_run(area, (_, run) => { bytes += run.size })
  bytes / stored_size
}

fn joined(extent: Rect?, more: Rect) -> Rect { more.joined(extent else more) }
