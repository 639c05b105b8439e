// Adds up the points in the 7 by 7 cells around each cell, a bin at a time, and grades it by them.
import ./bins { Bin }
import ./blocks
import ./cover { Grade, Returns, StoredGrade }
import ./grid { Rect }
import ./hits { Hit, between, in_cell, is_inside }
import ./rings { Ring, Span }
import ./tally { Count, counts_size }

// A window is 7 rows high, and a power of two makes its ring cheaper.
const window = 2 * cover.reach + 1
const depth = 8

// Ground, undergrowth and canopy are the first three classes.
const graded_classes = 3

// For the last `depth` rows and each column of a bin: the sum of one class in that cell and the six
// that are west of it.
type RowSums = [[RowSum; bins.side]; depth]
type RowSum = Int where 0 <= it <= window << 46

// One class's counts in the last columns of a row of the bin before.
type Overlap = [Count; overlap]
const overlap = 8

// - `area`: the cells whose points count. Those at least `cover.reach` inside it are graded.
// - `western`, `sums`: for each row of a bin, and for each column of bins.
// - `grades`: as they are if the ground is known.
pub type Windows {
  pub readonly area: Rect,
  western: List<[Overlap; graded_classes]>,
  sums: List<[RowSums; graded_classes]>,
  pub readonly grades: Ring<StoredGrade>,
}
  claim @western.size == 64 and @grades.depth == 128

// How a cell is graded, by the points within 3 cells of it.
pub spec fn grade_at(all: [Hit], x: Int, y: Int) -> Grade {
  cover.grade_for(near(all, 0, x, y), near(all, 1, x, y), near(all, 2, x, y))
}

pub spec fn near(all: [Hit], class: Int, x: Int, y: Int) -> Int {
  between(all, class, x - 3, y - 3, x + 4, y + 4)
}

spec fn row_sum(all: [Hit], class: Int, x: Int, y: Int) -> Int {
  between(all, class, x - 6, y, x + 1, y + 1)
}

// Whether `sums` is right for the `count` rows before `north`, where they're within `area`.
spec fn are_sums_of(
  sums: RowSums,
  all: [Hit],
  class: Int,
  area: Rect,
  west: Int,
  north: Int,
  count: Int,
) -> Bool {
  every y in max(north - count, area.south)..north {
    every column in 0..64 {
      if area.west + 6 <= west + column < area.east {
        sums[y & 7][column] == row_sum(all, class, west + column, y)
      }
    }
  }
}

spec fn are_all_sums_of(
  sums: [RowSums; 3],
  all: [Hit],
  area: Rect,
  west: Int,
  north: Int,
  count: Int,
) -> Bool {
  every class in 0..3 {
    are_sums_of(sums[class], all, class, area, west, north, count)
  }
}

spec fn is_overlap_of(
  counts: Overlap,
  all: [Hit],
  class: Int,
  area: Rect,
  east: Int,
  y: Int,
) -> Bool {
  every k in 0..8 {
    if is_inside(area, east - 8 + k, y) { counts[k] == in_cell(all, class, east - 8 + k, y) }
  }
}

spec fn are_overlaps_of(counts: [Overlap; 3], all: [Hit], area: Rect, east: Int, y: Int) -> Bool {
  every class in 0..3 { is_overlap_of(counts[class], all, class, area, east, y) }
}

// Whether each cell is graded whose window ends before `next`, or else ends in `next` below
// `north`.
pub spec fn are_grades_of(
  grades: Ring<StoredGrade>,
  all: [Hit],
  area: Rect,
  next: Bin,
  north: Int,
) -> Bool {
  every y in max(area.south + 3, grades.newest - 127)..area.north - 3 {
    every x in area.west + 3..area.east - 3 {
      if hits.is_before(x + 3, y + 3, next) or (x + 3 < 64 * next.x + 64 and y + 3 < north) {
        grades.get(x, y) is some(grade) and grade == grade_at(all, x, y)
      }
    }
  }
}

spec fn sums_end(area: Rect, column: Int, next: Bin) -> Int {
  min(64 * next.y + if column < next.x { 64 } else { 0 }, area.north)
}

// Whether it has taken just the bins before `next`, whose points are in `all`.
pub spec fn Windows.are_up_to(self, next: Bin, all: [Hit]) -> Bool {
  first = @area.west >> 6
  @grades.newest <= 64 * next.y + 60
    and @sums.size == ((@area.east - 1) >> 6) + 1 - first
    and are_grades_of(@grades, all, @area, next, 64 * next.y)
    and (every row in 0..64 {
      are_overlaps_of(@western[row], all, @area, 64 * next.x, 64 * next.y + row)
    })
    and every at in 0..@sums.size {
      are_all_sums_of(
        @sums[at],
        all,
        @area,
        64 * (first + at),
        sums_end(@area, first + at, next),
        6,
      )
    }
}

pub proof fn keeps_grade(all: [Hit], more: [Hit], bin: Bin, x: Int, y: Int) {
  require hits.are_in(more, bin)
  claim if hits.is_before(x + 3, y + 3, bin) { grade_at(all + more, x, y) == grade_at(all, x, y) }

  if hits.is_before(x + 3, y + 3, bin) {
    // The ground.
    hits.add_nothing(all, more, bin, 0, x - 3, y - 3, x + 4, y + 4)

    // Undergrowth, between the ground and the canopy.
    hits.add_nothing(all, more, bin, 1, x - 3, y - 3, x + 4, y + 4)
    hits.add_nothing(all, more, bin, 2, x - 3, y - 3, x + 4, y + 4)
  }
}

// The next bin's points change nothing that's been worked out.
pub proof fn still_up_to(windows: Windows, bin: Bin, all: [Hit], more: [Hit]) {
  require windows.are_up_to(bin, all), hits.are_in(more, bin)
  claim windows.are_up_to(bin, all + more)

  area = windows.area

  prove every y in area.south..area.north {
    every x in area.west..area.east {
      if hits.is_before(x + 3, y + 3, bin) { grade_at(all + more, x, y) == grade_at(all, x, y) }
    }
  }
}

pub fn Windows.new(area: Rect) -> Windows {
  claim result.area == area and result.are_up_to(Bin { x: area.west >> 6, y: area.south >> 6 }, [])

  Windows {
    area,
    western: List.filled(bins.side, [[Count(0); overlap]; graded_classes]),
    sums: List.filled(
      bins.overlapping(area).width(),
      [[[RowSum(0); bins.side]; depth]; graded_classes],
    ),
    grades: Ring.new(bins.covering(area), 2 * bins.side, StoredGrade(0)),
  }
}

// Grades the cells that are `cover.reach` south and west of the bin's own. `counts` has its tables.
pub simd fn Windows.add(edit self, bin: Bin, counts: [Count], all: ProofOnly<List<Hit>>) {
  require counts.size == counts_size
  proved require @are_up_to(bin, all) and bins.touches(@area, bin)
  proved require hits.are_tables_of(counts, all, bin, @area)
  claim @are_up_to(bins.after(@area, bin), all) and @grades.newest == 64 * bin.y + 60

  (whole, area) = (bin.area(), @area)
  @grades.advance(whole.north - 1 - cover.reach)
  column = bin.x - bins.overlapping(area).west
  add_rows(bin, area, counts, all, edit @western, edit @sums[column], edit @grades)
}

inline fn add_rows(
  bin: Bin,
  area: Rect,
  counts: [Count],
  all: ProofOnly<List<Hit>>,
  edit western: [[Overlap; graded_classes]],
  edit sums: [RowSums; graded_classes],
  edit grades: Ring<StoredGrade>,
) {
  require counts.size == counts_size, western.size == bins.side
  spec west = 64 * bin.x
  spec south = 64 * bin.y
  proved require hits.are_tables_of(counts, all, bin, area) and bins.touches(area, bin)
  proved require every row in 0..64 { are_overlaps_of(western[row], all, area, west, south + row) }
  proved require are_all_sums_of(sums, all, area, west, south, 6)
  proved require grades.depth == 128
    and grades.newest == south + 60
    and are_grades_of(grades, all, area, bin, south)
  claim every row in 0..64 {
    are_overlaps_of(western[row], all, area, west + 64, south + row)
  }

  claim are_all_sums_of(sums, all, area, west, min(south + 64, area.north), 6)
  claim grades.depth == 128
    and grades.newest == south + 60
    and are_grades_of(grades, all, area, bin, south + 64)

  whole = bin.area()
  for y in max(whole.south, area.south)..min(whole.north, area.north) {
    // The six rows before y are summed.
    invariant are_all_sums_of(sums, all, area, west, y, 6)

    // The windows that end in them are graded.
    invariant are_grades_of(grades, all, area, bin, y)

    slide_all(bin, y, area, counts, all, edit western[y - whole.south], edit sums)
    put_grades(bin, y, area, sums, all, edit grades)
  }
}

inline fn slide_all(
  bin: Bin,
  y: Int,
  area: Rect,
  counts: [Count],
  all: ProofOnly<List<Hit>>,
  edit western: [Overlap; graded_classes],
  edit sums: [RowSums; graded_classes],
) {
  require counts.size == counts_size
  spec west = 64 * bin.x
  proved require hits.are_tables_of(counts, all, bin, area)
    and y >> 6 == bin.y
    and area.south <= y < area.north
  proved require are_overlaps_of(western, all, area, west, y)
    and are_all_sums_of(sums, all, area, west, y, 6)
  claim are_overlaps_of(western, all, area, west + 64, y)
    and are_all_sums_of(sums, all, area, west, y + 1, 7)

  for class in 0..graded_classes {
    row = counts[class * bins.cell_count + (y & (bins.side - 1)) * bins.side..][..bins.side]
    spec (earlier, before) = (western[class], sums[class])

    slide(row, edit western[class], edit sums[class][y & (depth - 1)])
    proof slid(earlier + row, before, sums[class], all, class, area, west, y)
  }
}

spec fn seven_from(counts: [Int], at: Int) -> Int {
  require 0 <= at <= counts.size - 7

  counts[at]
    + counts[at + 1]
    + counts[at + 2]
    + counts[at + 3]
    + counts[at + 4]
    + counts[at + 5]
    + counts[at + 6]
}

proof fn slid(
  counts: [Int],
  before: RowSums,
  sums: RowSums,
  all: [Hit],
  class: Int,
  area: Rect,
  west: Int,
  y: Int,
) {
  require counts.size == 72,
    area.south <= y < area.north,
    are_sums_of(before, all, class, area, west, y, 6)
  require every at in 0..72 {
    if is_inside(area, west - 8 + at, y) { counts[at] == in_cell(all, class, west - 8 + at, y) }
  }

  require every row in 0..8 { row == y & 7 or sums[row] == before[row] }
  require every column in 0..64 { sums[y & 7][column] == seven_from(counts, column + 2) }
  claim are_sums_of(sums, all, class, area, west, y + 1, 7)

  prove every column in 0..64 {
    if area.west + 6 <= west + column < area.east {
      sums[y & 7][column] == row_sum(all, class, west + column, y)
    }
  } by {
    hits.seven_cells(all, class, west + column, y)
  }
}

// Adds up each of a row's counts with the six before it.
inline fn slide(counts: [Count], edit western: Overlap, edit sums: [RowSum; bins.side]) {
  require counts.size == bins.side
  claim every k in 0..8 { western[k] == counts[56 + k] }
  claim every column in 0..64 { sums[column] == seven_from(old western + counts, column + 2) }

  var first = [Count(0); overlap + 16]
  for k in 0..overlap { first[k] = western[k] }
  for k in 0..16 { first[overlap + k] = counts[k] }
  for k in 0..overlap { western[k] = counts[bins.side - overlap + k] }
  blocks.store(edit sums, 0, across(first, overlap))
  for at in 16..bins.side by 16 {
    invariant every column in 0..at { sums[column] == seven_from(old western + counts, column + 2) }

    blocks.store(edit sums, at, across(counts, at))
  }
}

// Adds up each of the 16 counts from `at` on with the six before it.
inline fn across(counts: [Count], at: Int) -> [RowSum; 16] {
  require 6 <= at <= counts.size - 16
  claim every k in 0..16 { result[k] == seven_from(counts, at + k - 6) }

  var total = [RowSum(0); 16]
  for k in 0..16 {
    i = at + k
    total[k] = counts[i - 6]
      + counts[i - 5]
      + counts[i - 4]
      + counts[i - 3]
      + counts[i - 2]
      + counts[i - 1]
      + counts[i]
  }

  total
}

// Grades the cells whose windows end in row y of the bin.
inline fn put_grades(
  bin: Bin,
  y: Int,
  area: Rect,
  sums: [RowSums; graded_classes],
  all: ProofOnly<List<Hit>>,
  edit grades: Ring<StoredGrade>,
) {
  spec west = 64 * bin.x
  proved require y >> 6 == bin.y and are_all_sums_of(sums, all, area, west, y + 1, 7)
  proved require grades.depth == 128
    and grades.newest == 64 * bin.y + 60
    and are_grades_of(grades, all, area, bin, y)
  claim grades.depth == 128
    and grades.newest == 64 * bin.y + 60
    and are_grades_of(grades, all, area, bin, y + 1)

  grade_row(sums, y, edit grades.row(y - cover.reach, Span {
    west: bin.area().west - cover.reach,
    size: bins.side,
  }))

  prove every x in max(area.west + 3, west - 3)..min(area.east - 3, west + 61) {
    if y - 6 >= area.south {
      grades.get(x, y - 3) is some(grade) and grade == grade_at(all, x, y - 3)
    }
  } by {
    rows_add_up(sums[0], all, 0, area, west, y, x + 3 - west)
    rows_add_up(sums[1], all, 1, area, west, y, x + 3 - west)
    rows_add_up(sums[2], all, 2, area, west, y, x + 3 - west)
  }
}

// The sum of a column's last `count` rows, up to y.
spec fn down(sums: RowSums, y: Int, column: Int, count: Int) -> Int {
  require 0 <= column < 64
  decreases count

  if count <= 0 {
    0
  } else {
    down(sums, y, column, count - 1) + sums[(y - (count - 1)) & 7][column]
  }
}

proof fn rows_add_up(
  sums: RowSums,
  all: [Hit],
  class: Int,
  area: Rect,
  west: Int,
  y: Int,
  column: Int,
) {
  require are_sums_of(sums, all, class, area, west, y + 1, 7), y - 6 >= area.south
  require 0 <= column < 64, area.west + 6 <= west + column < area.east
  claim down(sums, y, column, 7) == near(all, class, west + column - 3, y - 3)

  x = west + column
  prove every count in 0..8 {
    down(sums, y, column, count) == between(all, class, x - 6, y + 1 - count, x + 1, y + 1)
  }
}

spec fn grade_in(sums: [RowSums; 3], y: Int, column: Int) -> Grade {
  require 0 <= column < 64

  cover.grade_for(
    down(sums[0], y, column, 7),
    down(sums[1], y, column, 7),
    down(sums[2], y, column, 7),
  )
}

inline fn grade_row(sums: [RowSums; graded_classes], y: Int, edit grades: [StoredGrade]) {
  require grades.size == bins.side
  claim every column in 0..64 { grades[column] == grade_in(sums, y, column) }

  for at in 0..bins.side by 16 {
    (ground, undergrowth) = (in_windows(sums[0], y, at), in_windows(sums[1], y, at))
    canopy = in_windows(sums[2], y, at)
    found = blocks.of(k => {
      cover.grade(Returns { ground: ground[k], undergrowth: undergrowth[k], canopy: canopy[k] })
    })

    blocks.store(edit grades, at, blocks.of(k => StoredGrade(found[k])))
  }
}

inline fn in_windows(sums: RowSums, y: Int, at: Int) -> [Size; 16] {
  require 0 <= at <= bins.side - 16
  claim every k in 0..16 { result[k] == down(sums, y, at + k, 7) }

  var total = [Size(0); 16]
  for south in 0..window {
    invariant every k in 0..16 { total[k] <= south * (window << 46) }
    invariant every k in 0..16 { total[k] == down(sums, y, at + k, south) }

    more = blocks.load(sums[(y - south) & (depth - 1)], at)
    for k in 0..16 { total[k] += more[k] }
  }

  total
}
