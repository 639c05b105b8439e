// Takes the census of a tile's points, and grades each of its cells from the points near it.
import ./bins { Bin }
import ./blocks
import ./classes { Census, Class }
import ./cover { Returns, StoredGrade }
import ./grid { Rect }
import ./rings { Ring, Span }
import ./tally { Count, class_count, counts_size }

// A window is 7 rows high, and a power of two makes its ring cheaper.
const window = 2 * cover.reach + 1
const depth = 8

// Ground, undergrowth and canopy are the first three classes.
const graded_classes = 3

// For one class and each column of a bin: the last `depth` rows' sums across a window, and then the
// sum over the whole window.
const class_sums = (depth + 1) * bins.side
const sums_size = graded_classes * class_sums

// For each row of those classes' tables, the last columns of the bin before.
const overlap = 8
const western_size = graded_classes * bins.side * overlap

// - `counts`: the tables that ./tally fills.
// - `grades`: as they are if the ground is known.
pub type Grader {
  core: Rect,
  pub counts: List<Count>,
  western: List<Count>,
  sums: List<Count>,
  pub readonly grades: Ring<StoredGrade>,
  pub readonly census: Census,
}

pub fn Grader.new(core: Rect) -> Grader {
  area = core.grown(cover.reach)
  Grader {
    core,
    counts: List.filled(counts_size, 0.0),
    western: List.filled(western_size, 0.0),
    sums: List.filled(bins.overlapping(area).width() * sums_size, 0.0),
    grades: Ring.new(bins.covering(area), 2 * bins.side, StoredGrade(0)),
    census: Census.new(),
  }
}

// Takes the bin's points out of `counts`, and grades the cells that are `cover.reach` south and
// west of its own. Every bin within that reach of the core has to be added, row by row from the
// southwest. What the first in a row finds in `western` is outside that reach.
pub simd fn Grader.add(edit self, bin: Bin) {
  (whole, area) = (bin.area(), @core.grown(cover.reach))
  @grades.advance(whole.north - 1 - cover.reach)
  edit sums = @sums[(bin.x - bins.overlapping(area).west) * sums_size..][..sums_size]
  span = Span { west: whole.west - cover.reach, size: bins.side }
  for y in max(whole.south, area.south)..min(whole.north, area.north) {
    row = y & (bins.side - 1)
    for class in 0..graded_classes {
      slide(
        @counts[class * bins.cell_count + row * bins.side..][..bins.side],
        row,
        edit @western[(class * bins.side + row) * overlap..][..overlap],
        edit sums[class * class_sums..][..class_sums],
      )
    }

    grade_row(sums, edit @grades.row(y - cover.reach, span))
  }

  for class in 0..class_count {
    edit table = @counts[class * bins.cell_count..][..bins.cell_count]
    @census.add(Class.all[class], take_total(edit table, whole, @core))
  }
}

// Empties a table, and returns its total within `core`. Borrowed points are left for their own
// tile.
inline fn take_total(edit table: [Count], bin: Rect, core: Rect) -> Size {
  require table.size == bins.cell_count

  var columns = [0.0; bins.side], total = 0.0
  for row in 0..bins.side {
    edit counts = table[row * bins.side..][..bins.side]
    if core.south <= bin.south + row < core.north {
      for k in 0..bins.side { columns[k] += counts[k] }
    }

    for k in 0..bins.side { counts[k] = 0.0 }
  }

  for x in max(bin.west, core.west)..min(bin.east, core.east) { total += columns[x - bin.west] }
  size_of(total)
}

// Adding 2 to the 52nd leaves a whole number in a float's low bits, which vectors can read.
inline fn size_of(count: Count) -> Size { Int((count + F64(1 << 52)).bits() & ((1 << 52) - 1)) }

// Moves one class's windows a row to the north.
inline fn slide(counts: [Count], row: Int, edit western: [Count], edit sums: [Count]) {
  require counts.size == bins.side, western.size == overlap, sums.size == class_sums

  var first = [0.0; overlap + 16]
  for k in 0..overlap { first[k] = western[k] }
  for k in 0..16 { first[overlap + k] = counts[k] }
  for k in 0..overlap { western[k] = counts[bins.side - overlap + k] }
  move_north(across(first, overlap), 0, row, edit sums)
  for at in 16..bins.side by 16 { move_north(across(counts, at), at, row, edit sums) }
}

// Adds up each of the 16 counts from `at` on with those before it in a window.
inline fn across(counts: [Count], at: Int) -> [Count; 16] {
  var total = blocks.load(counts, at)
  for west in 1..window {
    more = blocks.load(counts, at - west)
    for k in 0..16 { total[k] += more[k] }
  }

  total
}

inline fn move_north(entering: [Count; 16], at: Int, row: Int, edit sums: [Count]) {
  leaving = blocks.load(sums, ((row - window) & (depth - 1)) * bins.side + at)
  before = blocks.load(sums, depth * bins.side + at)
  blocks.store(edit sums, (row & (depth - 1)) * bins.side + at, entering)
  blocks.store(
    edit sums,
    depth * bins.side + at,
    blocks.of(k => before[k] - leaving[k] + entering[k]),
  )
}

inline fn grade_row(sums: [Count], edit grades: [StoredGrade]) {
  require sums.size == sums_size, grades.size == bins.side

  for at in 0..bins.side by 16 {
    (ground, undergrowth) = (in_windows(sums, :ground, at), in_windows(sums, :undergrowth, at))
    canopy = in_windows(sums, :canopy, at)
    found = blocks.of(k => {
      cover.grade(Returns { ground: ground[k], undergrowth: undergrowth[k], canopy: canopy[k] })
    })

    blocks.store(edit grades, at, blocks.of(k => StoredGrade(found[k])))
  }
}

inline fn in_windows(sums: [Count], class: Class, at: Int) -> [Size; 16] {
  counts = blocks.load(sums, Int(class) * class_sums + depth * bins.side + at)
  blocks.of<Size>(k => size_of(counts[k]))
}
