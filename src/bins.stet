// Sorts points into square bins, so that a tile can fetch its own and its neighbors' from a scratch
// file. Each point is stored once, whatever the tile size.
import ./counting
import ./grid { Rect }
import ./packing { stored_size }
import ./points { Point }

const cell_bits = 6
pub const side = 1 << cell_bits

pub const cell_count = side * side

pub data Bin { x: Int, y: Int }

pub fn Bin.area(self) -> Rect {
  Rect { west: @x * side, south: @y * side, east: (@x + 1) * side, north: (@y + 1) * side }
}

// Returns the bins that overlap `area`, as a rectangle of their numbers.
pub fn overlapping(area: Rect) -> Rect {
  Rect {
    west: area.west >> cell_bits,
    south: area.south >> cell_bits,
    east: ((area.east - 1) >> cell_bits) + 1,
    north: ((area.north - 1) >> cell_bits) + 1,
  }
}

pub spec fn touches(area: Rect, bin: Bin) -> Bool {
  area.west >> 6 <= bin.x <= (area.east - 1) >> 6
    and area.south >> 6 <= bin.y <= (area.north - 1) >> 6
}

// An area's bins are taken row by row from the southwest.
pub spec fn is_before(bin: Bin, other: Bin) -> Bool {
  bin.y < other.y or (bin.y == other.y and bin.x < other.x)
}

pub spec fn after(area: Rect, bin: Bin) -> Bin {
  require touches(area, bin)

  if bin.x < (area.east - 1) >> 6 {
    Bin { x: bin.x + 1, y: bin.y }
  } else {
    Bin { x: area.west >> 6, y: bin.y + 1 }
  }
}

// Returns the cells of the bins that overlap `area`.
pub fn covering(area: Rect) -> Rect {
  all = overlapping(area)
  Bin { x: all.west, y: all.south }.area().joined(Bin { x: all.east - 1, y: all.north - 1 }.area())
}

pub const place_bits = cell_bits + points.step_bits

pub inline fn bin_of(point: Point) -> Bin {
  Bin { x: Int(point.x) >> place_bits, y: Int(point.y) >> place_bits }
}

pub spec fn in_bin(all: [Point], bin: Bin) -> [Point] { all.filter(point => bin_of(point) == bin) }

pub spec fn is_within(point: Point, area: Rect) -> Bool { area.has(point.cell_x(), point.cell_y()) }

pub spec fn count_within(all: [Point], area: Rect) -> Int {
  all.count(point => is_within(point, area))
}

pub spec fn holds_all(extent: Rect?, all: [Point]) -> Bool {
  every point in all { extent is some(area) and is_within(point, area) }
}

// Bytes of a scratch file that all belong to one bin, and the points that were written there.
pub data Run { at: Size, size: u32, file: u8, points: ProofOnly<List<Point>> }

pub spec fn points_of(runs: [Run]) -> [Point] { runs.flat_map(run => run.points) }

pub spec fn runs_in(bins: Map<Bin, List<Run>>, bin: Bin) -> [Run] { bins.get(bin) else [] }

pub spec fn has_sizes(runs: [Run]) -> Bool {
  every run in runs { run.size == 6 * run.points.size }
}

// Where each bin's points are stored. `extent` is the smallest rectangle that holds them all.
pub type Index {
  pub readonly bins: Map<Bin, List<Run>> = Map(),
  pub readonly extent: Rect? = none,
  pub readonly points: ProofOnly<List<Point>> = proof_only([]),
}
  // Each point is in the runs of its own bin, once, and in no others.
  claim every bin: Bin { points_of(runs_in(@bins, bin)) == in_bin(@points, bin) }
  claim every bin: Bin { has_sizes(runs_in(@bins, bin)) }
  claim holds_all(@extent, @points)

pub fn Index.new() -> Index {
  claim result.points == [] and result.bins.size == 0

  Index {}
}

pub fn Index.of(
  take bins: Map<Bin, List<Run>>,
  extent: Rect?,
  all: ProofOnly<List<Point>>,
) -> Index {
  proved require every bin: Bin { points_of(runs_in(bins, bin)) == in_bin(all, bin) }
  proved require every bin: Bin { has_sizes(runs_in(bins, bin)) }
  proved require holds_all(extent, all)

  Index { bins, extent, points: all }
}

pub fn Index.merge(edit self, other: Index) {
  claim @points == old @points + other.points
  claim every bin: Bin {
    runs_in(@bins, bin) == runs_in(old @bins, bin) + runs_in(other.bins, bin)
  }

  for bin, runs in other.bins {
    invariant every each_bin: Bin {
      runs_in(@bins, each_bin)
        == runs_in(old @bins, each_bin)
          + if _rest.has(each_bin) { [] } else { runs_in(other.bins, each_bin) }
    }

    @bins.get_or_insert(bin, []).extend(runs)
  }

  if other.extent is some(area) { @extent = joined(@extent, area) }
  @points = proof_only(@points + other.points)
}

pub fn Index.runs(self, bin: Bin) -> [Run] {
  claim result == runs_in(@bins, bin)

  if @bins.get(bin) is some(runs) { runs } else { [] }
}

// Returns the number of points in the bins that overlap `area`.
pub fn Index.points_near(self, area: Rect) -> Size {
  claim result == @points.count(point => touches(area, bin_of(point)))

  all = overlapping(area)
  var count = 0
  for y in all.south..all.north {
    invariant count == @points.count(point => touches(area, bin_of(point)) and bin_of(point).y < y)

    for x in all.west..all.east {
      invariant count == count_before(@points, area, x, y)

      count += @points_in(Bin { x, y })
      proof counting.adds_up(
        @points,
        point => is_counted(point, area, x + 1, y),
        point => is_counted(point, area, x, y),
        point => bin_of(point) == Bin { x, y },
      )
    }
  }

  count
}

spec fn is_counted(point: Point, area: Rect, x: Int, y: Int) -> Bool {
  bin = bin_of(point)
  touches(area, bin) and (bin.y < y or (bin.y == y and bin.x < x))
}

spec fn count_before(all: [Point], area: Rect, x: Int, y: Int) -> Int {
  all.count(point => is_counted(point, area, x, y))
}

pub fn Index.points_in(self, bin: Bin) -> Size {
  claim result == in_bin(@points, bin).size

  proof sizes_add_up(@runs(bin))
  @runs(bin).sum(run => Int(run.size)) / stored_size
}

pub proof fn sizes_add_up(runs: [Run]) {
  require has_sizes(runs)
  claim runs.sum(run => Int(run.size)) == 6 * points_of(runs).size
}

// Returns the most points that one row of the bins that overlap `area` has.
pub fn Index.most_in_a_band(self, area: Rect) -> Size {
  var most = 0
  for y in covering(area).south..area.north by side {
    most = max(most, @points_near(Rect { ..area, south: y, north: y + 1 }))
  }

  most
}

pub fn joined(extent: Rect?, more: Rect) -> Rect { more.joined(extent else more) }
