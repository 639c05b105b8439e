// Takes the census of a tile's points, and grades each of its cells from the points near it.
import ./bins { Bin }
import ./blocks
import ./classes { Census, Class }
import ./cover { Returns, StoredGrade }
import ./grid { Rect }
import ./hits { Hit, between, in_area }
import ./rings { Ring, Span }
import ./tally { Count, class_count, counts_size }

// A window is 7 rows high, and a power of two makes its ring cheaper.
const window = 2 * cover.reach + 1
const depth = 8

// Ground, undergrowth and canopy are the first three classes.
const graded_classes = 3

// For one class and each column of a bin: the last `depth` rows' sums across a window.
type RowSum = Int where 0 <= it <= window << 46
const class_sums = depth * bins.side
const sums_size = graded_classes * class_sums

// For each row of those classes' tables, the last columns of the bin before.
const overlap = 8
const western_size = graded_classes * bins.side * overlap

// - `counts`: the tables that ./tally fills.
// - `grades`: as they are if the ground is known.
pub type Grader {
  pub readonly core: Rect,
  pub readonly area: Rect,
  pub counts: List<Count>,
  western: List<Count>,
  sums: List<RowSum>,
  pub readonly grades: Ring<StoredGrade>,
  pub readonly census: Census,
  pub readonly hits: ProofOnly<List<Hit>> = proof_only([]),
  pub readonly next: ProofOnly<Bin>,
}
  claim @area.west == @core.west - 3 and @area.east == @core.east + 3
  claim @area.south == @core.south - 3 and @area.north == @core.north + 3
  claim is_census_of(@census, @hits, @core)

// Whether a census has each of the hits in `core` once, in its class, and nothing else.
pub spec fn is_census_of(census: Census, all: [Hit], core: Rect) -> Bool {
  every class in 0..6 {
    census.of(Class.all[class]) == if class < 5 { in_area(all, class, core) } else { 0 }
  }
}

pub spec fn Grader.is_emptied(self) -> Bool {
  every count in @counts { count == 0 }
}

pub fn Grader.new(core: Rect) -> Grader {
  claim result.next.x == (core.west - 3) >> 6 and result.next.y == (core.south - 3) >> 6
  claim result.core == core and result.hits == [] and result.is_emptied()

  area = core.grown(cover.reach)
  Grader {
    core,
    area,
    counts: List.filled(counts_size, Count(0)),
    western: List.filled(western_size, Count(0)),
    sums: List.filled(bins.overlapping(area).width() * sums_size, RowSum(0)),
    grades: Ring.new(bins.covering(area), 2 * bins.side, StoredGrade(0)),
    census: Census.new(),
    next: proof_only(Bin { x: area.west >> 6, y: area.south >> 6 }),
  }
}

// Takes the bin's points out of `counts`, and grades the cells that are `cover.reach` south and
// west of its own. Every bin within that reach of the core has to be added, row by row from the
// southwest. What the first in a row finds in `western` is outside that reach.
pub simd fn Grader.add(edit self, bin: Bin, more: ProofOnly<List<Hit>>) {
  proved require hits.are_in(more, bin) and hits.are_tables_of(@counts, more, bin, @area)
  proved require bin == @next and bins.touches(@area, bin)
  claim @hits == old @hits + more and @is_emptied()
  claim @next == bins.after(@area, bin)

  (whole, area) = (bin.area(), @area)
  @grades.advance(whole.north - 1 - cover.reach)
  edit sums = @sums[(bin.x - bins.overlapping(area).west) * sums_size..][..sums_size]
  span = Span { west: whole.west - cover.reach, size: bins.side }
  for y in max(whole.south, area.south)..min(whole.north, area.north) {
    row = y & (bins.side - 1)
    for class in 0..graded_classes {
      slide(
        @counts[class * bins.cell_count + row * bins.side..][..bins.side],
        row,
        edit @western[(class * bins.side + row) * overlap..][..overlap],
        edit sums[class * class_sums..][..class_sums],
      )
    }

    grade_row(sums, row, edit @grades.row(y - cover.reach, span))
  }

  take_census(edit @counts, bin, @core, more, edit @census)
  prove every class in 0..5 {
    in_area(@hits + more, class, @core)
      == in_area(@hits, class, @core) + in_area(more, class, @core)
  } by {
    hits.joined(@hits, more, class, @core.west, @core.south, @core.east, @core.north)
  }

  @hits = proof_only(@hits + more)
  @next = proof_only(bins.after(@area, bin))
}

// Empties the tables, and counts what they held within `core`. Borrowed points are left for their
// own tile.
inline fn take_census(
  edit counts: [Count],
  bin: Bin,
  core: Rect,
  more: ProofOnly<List<Hit>>,
  edit census: Census,
) {
  proved require hits.are_in(more, bin) and hits.are_tables_of(counts, more, bin, core)
  claim every count in counts { count == 0 }
  claim every class in 0..6 {
    census.of(Class.all[class])
      == (old census).of(Class.all[class]) + if class < 5 { in_area(more, class, core) } else { 0 }
  }

  for class in 0..class_count {
    invariant every other in 0..6 {
      census.of(Class.all[other])
        == (old census).of(Class.all[other])
          + if other < class { in_area(more, other, core) } else { 0 }
    }

    table = counts[class * bins.cell_count..][..bins.cell_count]
    census.add(Class.all[class], total_in(table, bin, core, class, more))
  }

  counts.fill(0)
}

inline fn total_in(
  table: [Count],
  bin: Bin,
  core: Rect,
  class: Int,
  more: ProofOnly<List<Hit>>,
) -> Size {
  require table.size == bins.cell_count
  proved require hits.are_in(more, bin) and hits.is_table_of(table, more, class, bin, core)
  claim result == in_area(more, class, core)

  (whole, own) = (bin.area(), bin.area().shared(core))
  proof hits.only_their_bin_counts(more, bin, class, core)
  var total = 0
  for y in own.south..own.north {
    invariant total == between(more, class, own.west, own.south, own.east, y)

    row = table[(y - whole.south) * bins.side..][..bins.side]
    spec (west, east) = (own.west - whole.west, own.east - whole.west)
    prove every x in own.west..own.east { row[x - whole.west] == hits.in_cell(more, class, x, y) }
    total += total_between(row, own.west - whole.west, own.east - whole.west)
    proof hits.row_adds_up(
      more,
      class,
      own.west,
      own.east,
      y,
      if west < east { row[west..east] } else { [] },
    )
    proof hits.one_more_row(more, class, own.west, own.south, own.east, y)
  }

  total
}

inline fn total_between(counts: [Count], west: Int, east: Int) -> Int {
  require counts.size == bins.side, 0 <= west, east <= bins.side
  claim result == if west < east { counts[west..east].sum() } else { 0 }

  var total = 0
  for k in 0..bins.side {
    invariant 0 <= total <= k << 46
    invariant total == if west < min(k, east) { counts[west..min(k, east)].sum() } else { 0 }

    total += if (west <= k) & (k < east) { counts[k] } else { 0 }
  }

  total
}

// Puts a row's sums across each window in place of the oldest row's.
inline fn slide(counts: [Count], row: Int, edit western: [Count], edit sums: [RowSum]) {
  require counts.size == bins.side, western.size == overlap, sums.size == class_sums

  var first = [Count(0); overlap + 16]
  for k in 0..overlap { first[k] = western[k] }
  for k in 0..16 { first[overlap + k] = counts[k] }
  for k in 0..overlap { western[k] = counts[bins.side - overlap + k] }
  start = (row & (depth - 1)) * bins.side
  blocks.store(edit sums, start, across(first, overlap))
  for at in 16..bins.side by 16 { blocks.store(edit sums, start + at, across(counts, at)) }
}

// Adds up each of the 16 counts from `at` on with those before it in a window.
inline fn across(counts: [Count], at: Int) -> [RowSum; 16] {
  var total = [RowSum(0); 16]
  for k in 0..16 {
    i = at + k
    total[k] = counts[i - 6]
      + counts[i - 5]
      + counts[i - 4]
      + counts[i - 3]
      + counts[i - 2]
      + counts[i - 1]
      + counts[i]
  }

  total
}

inline fn grade_row(sums: [RowSum], row: Int, edit grades: [StoredGrade]) {
  require sums.size == sums_size, grades.size == bins.side

  for at in 0..bins.side by 16 {
    (ground, undergrowth) =
      (in_windows(sums, :ground, row, at), in_windows(sums, :undergrowth, row, at))
    canopy = in_windows(sums, :canopy, row, at)
    found = blocks.of(k => {
      cover.grade(Returns { ground: ground[k], undergrowth: undergrowth[k], canopy: canopy[k] })
    })

    blocks.store(edit grades, at, blocks.of(k => StoredGrade(found[k])))
  }
}

inline fn in_windows(sums: [RowSum], class: Class, row: Int, at: Int) -> [Size; 16] {
  var total = [Size(0); 16]
  for south in 0..window {
    invariant every k in 0..16 { total[k] <= south * (window << 46) }

    more =
      blocks.load(sums, Int(class) * class_sums + ((row - south) & (depth - 1)) * bins.side + at)
    for k in 0..16 { total[k] += more[k] }
  }

  total
}
