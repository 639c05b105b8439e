// Takes the census of a tile's points, and grades each of its cells from the points near it.
import ./bins { Bin }
import ./blocks
import ./classes { Census, Class }
import ./cover { Returns, StoredGrade }
import ./grid { Rect }
import ./rings { Ring, Span }
import ./tally { Count, class_count, counts_size }

// A window is 7 rows high, and a power of two makes its ring cheaper.
const window = 2 * cover.reach + 1
const depth = 8

// Ground, undergrowth and canopy are the first three classes.
const graded_classes = 3

// For one class and each column of a bin: the last `depth` rows' sums across a window.
type RowSum = Int where 0 <= it <= window << 46
const class_sums = depth * bins.side
const sums_size = graded_classes * class_sums

// For each row of those classes' tables, the last columns of the bin before.
const overlap = 8
const western_size = graded_classes * bins.side * overlap

// - `counts`: the tables that ./tally fills.
// - `grades`: as they are if the ground is known.
pub type Grader {
  core: Rect,
  pub counts: List<Count>,
  western: List<Count>,
  sums: List<RowSum>,
  pub readonly grades: Ring<StoredGrade>,
  pub readonly census: Census,
}

pub fn Grader.new(core: Rect) -> Grader {
  area = core.grown(cover.reach)
  Grader {
    core,
    counts: List.filled(counts_size, Count(0)),
    western: List.filled(western_size, Count(0)),
    sums: List.filled(bins.overlapping(area).width() * sums_size, RowSum(0)),
    grades: Ring.new(bins.covering(area), 2 * bins.side, StoredGrade(0)),
    census: Census.new(),
  }
}

// Takes the bin's points out of `counts`, and grades the cells that are `cover.reach` south and
// west of its own. Every bin within that reach of the core has to be added, row by row from the
// southwest. What the first in a row finds in `western` is outside that reach.
pub simd fn Grader.add(edit self, bin: Bin) {
  (whole, area) = (bin.area(), @core.grown(cover.reach))
  @grades.advance(whole.north - 1 - cover.reach)
  edit sums = @sums[(bin.x - bins.overlapping(area).west) * sums_size..][..sums_size]
  span = Span { west: whole.west - cover.reach, size: bins.side }
  for y in max(whole.south, area.south)..min(whole.north, area.north) {
    row = y & (bins.side - 1)
    for class in 0..graded_classes {
      slide(
        @counts[class * bins.cell_count + row * bins.side..][..bins.side],
        row,
        edit @western[(class * bins.side + row) * overlap..][..overlap],
        edit sums[class * class_sums..][..class_sums],
      )
    }

    grade_row(sums, row, edit @grades.row(y - cover.reach, span))
  }

  for class in 0..class_count {
    edit table = @counts[class * bins.cell_count..][..bins.cell_count]
    @census.add(Class.all[class], take_total(edit table, whole, @core))
  }
}

// Empties a table, and returns its total within `core`. Borrowed points are left for their own
// tile.
inline fn take_total(edit table: [Count], bin: Rect, core: Rect) -> Size {
  require table.size == bins.cell_count

  var total = 0
  (west, east) = (max(core.west - bin.west, 0), min(core.east - bin.west, bins.side))
  for row in max(core.south - bin.south, 0)..min(core.north - bin.south, bins.side) {
    total += total_between(table[row * bins.side..][..bins.side], west, east)
  }

  table.fill(0)
  total
}

inline fn total_between(counts: [Count], west: Int, east: Int) -> Int {
  require counts.size == bins.side

  var total = 0
  for k in 0..bins.side {
    invariant 0 <= total <= k << 46

    total += if (west <= k) & (k < east) { counts[k] } else { 0 }
  }

  total
}

// Puts a row's sums across each window in place of the oldest row's.
inline fn slide(counts: [Count], row: Int, edit western: [Count], edit sums: [RowSum]) {
  require counts.size == bins.side, western.size == overlap, sums.size == class_sums

  var first = [Count(0); overlap + 16]
  for k in 0..overlap { first[k] = western[k] }
  for k in 0..16 { first[overlap + k] = counts[k] }
  for k in 0..overlap { western[k] = counts[bins.side - overlap + k] }
  start = (row & (depth - 1)) * bins.side
  blocks.store(edit sums, start, across(first, overlap))
  for at in 16..bins.side by 16 { blocks.store(edit sums, start + at, across(counts, at)) }
}

// Adds up each of the 16 counts from `at` on with those before it in a window.
inline fn across(counts: [Count], at: Int) -> [RowSum; 16] {
  var total = [RowSum(0); 16]
  for k in 0..16 {
    i = at + k
    total[k] = counts[i - 6]
      + counts[i - 5]
      + counts[i - 4]
      + counts[i - 3]
      + counts[i - 2]
      + counts[i - 1]
      + counts[i]
  }

  total
}

inline fn grade_row(sums: [RowSum], row: Int, edit grades: [StoredGrade]) {
  require sums.size == sums_size, grades.size == bins.side

  for at in 0..bins.side by 16 {
    (ground, undergrowth) =
      (in_windows(sums, :ground, row, at), in_windows(sums, :undergrowth, row, at))
    canopy = in_windows(sums, :canopy, row, at)
    found = blocks.of(k => {
      cover.grade(Returns { ground: ground[k], undergrowth: undergrowth[k], canopy: canopy[k] })
    })

    blocks.store(edit grades, at, blocks.of(k => StoredGrade(found[k])))
  }
}

inline fn in_windows(sums: [RowSum], class: Class, row: Int, at: Int) -> [Size; 16] {
  var total = [Size(0); 16]
  for south in 0..window {
    invariant every k in 0..16 { total[k] <= south * (window << 46) }

    more =
      blocks.load(sums, Int(class) * class_sums + ((row - south) & (depth - 1)) * bins.side + at)
    for k in 0..16 { total[k] += more[k] }
  }

  total
}
