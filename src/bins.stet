// Sorts points into square bins, so that a tile can fetch its own and its neighbors' from a scratch
// file. Each point is stored once, whatever the tile size.
import masks
import ./grid { Rect }
import ./packing { stored_size }
import ./points { Batch, Point }

const cell_bits = 6
pub const side = 1 << cell_bits

pub const cell_count = side * side

pub data Bin { x: Int, y: Int }

pub fn Bin.area(self) -> Rect {
  Rect { west: @x * side, south: @y * side, east: (@x + 1) * side, north: (@y + 1) * side }
}

// Returns the bins that overlap `area`, as a rectangle of their numbers.
pub fn overlapping(area: Rect) -> Rect {
  Rect {
    west: area.west >> cell_bits,
    south: area.south >> cell_bits,
    east: ((area.east - 1) >> cell_bits) + 1,
    north: ((area.north - 1) >> cell_bits) + 1,
  }
}

// Returns the cells of the bins that overlap `area`.
pub fn covering(area: Rect) -> Rect {
  all = overlapping(area)
  Bin { x: all.west, y: all.south }.area().joined(Bin { x: all.east - 1, y: all.north - 1 }.area())
}

const place_bits = cell_bits + points.step_bits

pub inline fn bin_of(point: Point) -> Bin {
  Bin { x: Int(point.x) >> place_bits, y: Int(point.y) >> place_bits }
}

// Sorts points in memory. They come in scan lines, so most are in the same bin as the one before.
// So they're packed in the order that they come, and only whole stretches of them are sorted.
// - `packed`: its first `size` bytes are in use.
pub type Sorter {
  packed: List<u8> = [],
  size: Size = 0,
  stretches: Map<Bin, List<Stretch>> = Map(),
  extent: Rect? = none,
}

// Bytes of `packed` that all belong to one bin.
data Stretch { at: u32, size: u32 }

pub fn Sorter.new() -> Sorter { Sorter {} }

// Changes what's in the unused part of `batch`.
pub simd fn Sorter.add(edit self, edit batch: Batch) {
  count = batch.count
  if count == 0 { return }

  // Copies of the last point fill up the last block, and change neither the extent nor the bin.
  for at in count..=count + 16 { batch.put(at, batch.point(count - 1)) }
  @packed.grow_to(@size + (count + 16) * stored_size, 0)
  @extent = joined(@extent, packing.pack_all(batch, edit @packed[@size..]))

  var first = 0
  for block in 0..count by 16 {
    var ends = u64(masks.bitmask_x16(k => {
      at = block + k
      (((batch.x[at] ^ batch.x[at + 1]) | (batch.y[at] ^ batch.y[at + 1])) >> place_bits) != 0
    }))

    while ends != 0 {
      end = block + masks.first_set_bit(ends) + 1
      @keep(bin_of(batch.point(first)), end - first)
      (first, ends) = (end, masks.clear_first_set_bit(ends))
    }
  }

  @keep(bin_of(batch.point(first)), count - first)
}

// Notes that the next `count` packed points are in `bin`.
fn Sorter.keep(edit self, bin: Bin, count: Size) {
  stretch = Stretch { at: u32(@size), size: u32(count * stored_size) }
  @stretches.get_or_insert(bin, []).push(stretch)
  @size += count * stored_size
}

// Fewer points fit the processor's cache better, but each bin's have to be worth a read.
pub fn Sorter.is_worth_emptying(self) -> Bool {
  @size >= max(256 << 10, @stretches.size * (12 << 10))
}

// Passes the points to `write` bin by bin, and adds them to `index`, as stored in the scratch file
// with that number from offset `at` on.
pub inline fn Sorter.empty<E>(
  edit self,
  file: u8,
  at: Size,
  edit index: Index,
  write: fn([u8]) fails E,
) {
  var end = at
  for bin, stretches in @stretches {
    start = end
    for stretch in stretches {
      write(@packed[stretch.at..][..stretch.size])
      end += stretch.size
    }

    index.bins.get_or_insert(bin, []).push(Run { at: start, size: u32(end - start), file })
  }

  if @extent is some(area) { index.extent = joined(index.extent, area) }
  @stretches.clear()
  @size = 0
}

// Bytes of a scratch file that all belong to one bin.
pub data Run { at: Size, size: u32, file: u8 }

// Where each bin's points are stored. `extent` is the smallest rectangle that holds them all.
pub type Index { bins: Map<Bin, List<Run>> = Map(), pub readonly extent: Rect? = none }

pub fn Index.new() -> Index { Index {} }

pub fn Index.merge(edit self, other: Index) {
  for bin, runs in other.bins { @bins.get_or_insert(bin, []).extend(runs) }
  if other.extent is some(area) { @extent = joined(@extent, area) }
}

// Holds the points of a row of bins, so that they needn't be read twice, as far as there's room.
// - `held`: where each bin's points start and end in the first `size` of `bytes`.
// - `spare`: for a bin that there's no room to hold.
pub type Band {
  bytes: List<u8>,
  size: Size = 0,
  held: Map<Bin, (Size, Size)> = Map(),
  spare: List<u8> = [],
}

pub fn Band.new(max_points: Size) -> Band {
  Band { bytes: List.filled(max_points * stored_size, 0) }
}

pub fn Band.clear(edit self) {
  @held.clear()
  @size = 0
}

// Passes all of a bin's points to `visit`. Unless they're held, `read` has to fetch their runs.
pub inline fn Band.with_points<E>(
  edit self,
  index: Index,
  bin: Bin,
  read: fn(Run, edit [u8]) fails E,
  visit: fn([u8]),
) {
  if @held.get(bin) is some((start, end)) { return visit(@bytes[start..end]) }

  size = index.points_near(bin.area()) * stored_size
  if @size + size <= @bytes.size {
    index.fetch(bin, read, edit @bytes[@size..])
    visit(@bytes[@size..][..size])
    @held[bin] = (@size, @size + size)
    @size += size
  } else {
    @spare.grow_to(size, 0)
    index.fetch(bin, read, edit @spare)
    visit(@spare[..size])
  }
}

fn Index.fetch<E>(self, bin: Bin, read: fn(Run, edit [u8]) fails E, edit into: [u8]) {
  var end = 0
  @each_run(bin.area(), (_, run) => {
    read(run, edit into[end..][..run.size])
    end += run.size
  })
}

// Visits each run of each bin that overlaps `area`, once.
pub inline fn Index.each_run<E>(self, area: Rect, visit: fn(Bin, Run) fails E) {
  all = overlapping(area)
  for y in all.south..all.north {
    for x in all.west..all.east {
      if @bins.get(Bin { x, y }) is some(runs) {
        for run in runs { visit(Bin { x, y }, run) }
      }
    }
  }
}

// Returns the number of points in the bins that overlap `area`.
pub fn Index.points_near(self, area: Rect) -> Size {
  var bytes = 0
  @each_run(area, (_, run) => { bytes += run.size })
  bytes / stored_size
}

// Returns the most points that one row of the bins that overlap `area` has.
pub fn Index.most_in_a_band(self, area: Rect) -> Size {
  var most = 0
  for y in covering(area).south..area.north by side {
    most = max(most, @points_near(Rect { ..area, south: y, north: y + 1 }))
  }

  most
}

fn joined(extent: Rect?, more: Rect) -> Rect { more.joined(extent else more) }
