// Sorts points into square bins, so that a tile can fetch its own and its neighbors' from a scratch
// file. Each point is stored once, whatever the tile size.
import ./grid { Rect }
import ./packing { stored_size }
import ./points { Point }

const cell_bits = 6
pub const side = 1 << cell_bits

pub const cell_count = side * side

pub data Bin { x: Int, y: Int }

pub fn Bin.area(self) -> Rect {
  Rect { west: @x * side, south: @y * side, east: (@x + 1) * side, north: (@y + 1) * side }
}

// Returns the bins that overlap `area`, as a rectangle of their numbers.
pub fn overlapping(area: Rect) -> Rect {
  Rect {
    west: area.west >> cell_bits,
    south: area.south >> cell_bits,
    east: ((area.east - 1) >> cell_bits) + 1,
    north: ((area.north - 1) >> cell_bits) + 1,
  }
}

// Returns the cells of the bins that overlap `area`.
pub fn covering(area: Rect) -> Rect {
  all = overlapping(area)
  Bin { x: all.west, y: all.south }.area().joined(Bin { x: all.east - 1, y: all.north - 1 }.area())
}

pub const place_bits = cell_bits + points.step_bits

pub inline fn bin_of(point: Point) -> Bin {
  Bin { x: Int(point.x) >> place_bits, y: Int(point.y) >> place_bits }
}

pub spec fn in_bin(all: [Point], bin: Bin) -> [Point] { all.filter(point => bin_of(point) == bin) }

pub spec fn is_within(point: Point, area: Rect) -> Bool { area.has(point.cell_x(), point.cell_y()) }

pub spec fn holds_all(extent: Rect?, all: [Point]) -> Bool {
  every point in all { extent is some(area) and is_within(point, area) }
}

// Bytes of a scratch file that all belong to one bin, and the points that were written there.
pub data Run { at: Size, size: u32, file: u8, points: ProofOnly<List<Point>> }

pub spec fn points_of(runs: [Run]) -> [Point] { runs.flat_map(run => run.points) }

pub spec fn runs_in(bins: Map<Bin, List<Run>>, bin: Bin) -> [Run] { bins.get(bin) else [] }

pub spec fn has_sizes(runs: [Run]) -> Bool {
  every run in runs { run.size == 6 * run.points.size }
}

// Where each bin's points are stored. `extent` is the smallest rectangle that holds them all.
pub type Index {
  pub readonly bins: Map<Bin, List<Run>> = Map(),
  pub readonly extent: Rect? = none,
  pub readonly points: ProofOnly<List<Point>> = proof_only([]),
}
  // Each point is in the runs of its own bin, once, and in no others.
  claim every bin: Bin { points_of(runs_in(@bins, bin)) == in_bin(@points, bin) }
  claim every bin: Bin { has_sizes(runs_in(@bins, bin)) }
  claim holds_all(@extent, @points)

pub fn Index.new() -> Index {
  claim result.points == [] and result.bins.size == 0

  Index {}
}

pub fn Index.of(
  take bins: Map<Bin, List<Run>>,
  extent: Rect?,
  all: ProofOnly<List<Point>>,
) -> Index {
  proved require every bin: Bin { points_of(runs_in(bins, bin)) == in_bin(all, bin) }
  proved require every bin: Bin { has_sizes(runs_in(bins, bin)) }
  proved require holds_all(extent, all)

  Index { bins, extent, points: all }
}

pub fn Index.merge(edit self, other: Index) {
  claim @points == old @points + other.points
  claim every bin: Bin {
    runs_in(@bins, bin) == runs_in(old @bins, bin) + runs_in(other.bins, bin)
  }

  for bin, runs in other.bins {
    invariant every each_bin: Bin {
      runs_in(@bins, each_bin)
        == runs_in(old @bins, each_bin)
          + if _rest.has(each_bin) { [] } else { runs_in(other.bins, each_bin) }
    }

    @bins.get_or_insert(bin, []).extend(runs)
  }

  if other.extent is some(area) { @extent = joined(@extent, area) }
  @points = proof_only(@points + other.points)
}

// Holds the points of a row of bins, so that they needn't be read twice, as far as there's room.
// - `held`: where each bin's points start and end in the first `size` of `bytes`.
// - `spare`: for a bin that there's no room to hold.
pub type Band {
  bytes: List<u8>,
  size: Size = 0,
  held: Map<Bin, (Size, Size)> = Map(),
  spare: List<u8> = [],
}

pub fn Band.new(max_points: Size) -> Band {
  Band { bytes: List.filled(max_points * stored_size, 0) }
}

pub fn Band.clear(edit self) {
  @held.clear()
  @size = 0
}

// Passes all of a bin's points to `visit`. Unless they're held, `read` has to fetch their runs.
pub inline fn Band.with_points<E>(
  edit self,
  index: Index,
  bin: Bin,
  read: fn(Run, edit [u8]) fails E,
  visit: fn([u8]),
) {
  if @held.get(bin) is some((start, end)) { return visit(@bytes[start..end]) }

  size = index.points_near(bin.area()) * stored_size
  if @size + size <= @bytes.size {
    index.fetch(bin, read, edit @bytes[@size..])
    visit(@bytes[@size..][..size])
    @held[bin] = (@size, @size + size)
    @size += size
  } else {
    @spare.grow_to(size, 0)
    index.fetch(bin, read, edit @spare)
    visit(@spare[..size])
  }
}

fn Index.fetch<E>(self, bin: Bin, read: fn(Run, edit [u8]) fails E, edit into: [u8]) {
  var end = 0
  @each_run(bin.area(), (_, run) => {
    read(run, edit into[end..][..run.size])
    end += run.size
  })
}

// Visits each run of each bin that overlaps `area`, once.
pub inline fn Index.each_run<E>(self, area: Rect, visit: fn(Bin, Run) fails E) {
  all = overlapping(area)
  for y in all.south..all.north {
    for x in all.west..all.east {
      if @bins.get(Bin { x, y }) is some(runs) {
        for run in runs { visit(Bin { x, y }, run) }
      }
    }
  }
}

// Returns the number of points in the bins that overlap `area`.
pub fn Index.points_near(self, area: Rect) -> Size {
  var bytes = 0
  @each_run(area, (_, run) => { bytes += run.size })
  bytes / stored_size
}

// Returns the most points that one row of the bins that overlap `area` has.
pub fn Index.most_in_a_band(self, area: Rect) -> Size {
  var most = 0
  for y in covering(area).south..area.north by side {
    most = max(most, @points_near(Rect { ..area, south: y, north: y + 1 }))
  }

  most
}

pub fn joined(extent: Rect?, more: Rect) -> Rect { more.joined(extent else more) }
