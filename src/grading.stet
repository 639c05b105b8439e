// Takes the census of a tile's points, and grades each of its cells from the points near it.
import ./bins { Bin }
import ./blocks
import ./classes { Census, Class }
import ./cover { Cover, Returns }
import ./grid { Rect }
import ./rings { Ring, Span }
import ./tally { class_count, lead, row_size, table_size }

// A window is 7 rows high, and a power of two makes its ring cheaper.
const window = 2 * cover.reach + 1
const depth = 8

// Ground, undergrowth and canopy are the first three classes.
const graded_classes = 3

// For each of those and each column of a bin: the last `depth` rows' sums across a window, and then
// the sum over the whole window.
const sums_size = graded_classes * (depth + 1) * bins.side

// A Cover's number.
pub type Grade = u8 where it < 6

// - `counts`: the tables that ./tally fills. Each row's lead has the last columns of the bin
//   before.
// - `grades`: as they are if the ground is known.
pub type Grader {
  core: Rect,
  pub counts: List<Int>,
  sums: List<Int>,
  pub readonly grades: Ring<Grade>,
  pub readonly census: Census,
}

pub fn Grader.new(core: Rect) -> Grader {
  area = core.grown(cover.reach)
  Grader {
    core,
    counts: List.filled(class_count * table_size, 0),
    sums: List.filled(bins.overlapping(area).width() * sums_size, 0),
    grades: Ring.new(bins.covering(area), 2 * bins.side, Grade(0)),
    census: Census.new(),
  }
}

// Takes the bin's points out of `counts`, and grades the cells that are `cover.reach` south and
// west of its own. Every bin within that reach of the core has to be added, row by row from the
// southwest.
pub simd fn Grader.add(edit self, bin: Bin) {
  (whole, area) = (bin.area(), @core.grown(cover.reach))
  @take_census(whole)

  @grades.advance(whole.north - 1 - cover.reach)
  edit sums = @sums[(bin.x - bins.overlapping(area).west) * sums_size..][..sums_size]
  span = Span { west: whole.west - cover.reach, size: bins.side }
  for y in max(whole.south, area.south)..min(whole.north, area.north) {
    grade_row(@counts, y & (bins.side - 1), edit sums, edit @grades.row(y - cover.reach, span))
  }

  // What this leaves for the first bin of the next row is outside the area.
  for row in 0..class_count * bins.side {
    edit counts = @counts[row * row_size..][..row_size]
    for k in 0..lead { counts[k] = counts[bins.side + k] }
    for at in lead..row_size by 16 { blocks.store(edit counts, at, [0; 16]) }
  }
}

// Borrowed points are left for their own tile to count.
inline fn Grader.take_census(edit self, bin: Rect) {
  own = bin.shared(@core)
  if own.width() <= 0 { return }
  for class in 0..class_count {
    var total = 0
    for y in own.south..own.north {
      start = class * table_size + (y - bin.south) * row_size + lead + own.west - bin.west
      total += @counts[start..][..own.width()].sum()
    }

    @census.add(Class.all[class], total)
  }
}

inline fn grade_row(counts: [Int], row: Int, edit sums: [Int], edit grades: [Grade]) {
  require counts.size == class_count * table_size, 0 <= row < bins.side
  require sums.size == sums_size, grades.size == bins.side

  for at in 0..bins.side by 16 {
    ground = slide(counts, Int(Class.ground), row, at, edit sums)
    undergrowth = slide(counts, Int(Class.undergrowth), row, at, edit sums)
    canopy = slide(counts, Int(Class.canopy), row, at, edit sums)
    blocks.store(edit grades, at, blocks.of(k => {
      nearby = Returns { ground: ground[k], undergrowth: undergrowth[k], canopy: canopy[k] }
      Grade(Int(cover.grade(true, nearby)))
    }))
  }
}

// Moves 16 windows a row to the north, and returns how many points of a class are now in each.
inline fn slide(counts: [Int], class: Int, row: Int, at: Int, edit sums: [Int]) -> [Int; 16] {
  first = class * table_size + row * row_size + lead + at - (window - 1)
  var entering = blocks.load(counts, first)
  for east in 1..window {
    more = blocks.load(counts, first + east)
    for k in 0..16 { entering[k] += more[k] }
  }

  start = class * (depth + 1) * bins.side + at
  leaving = blocks.load(sums, start + ((row - window) & (depth - 1)) * bins.side)
  before = blocks.load(sums, start + depth * bins.side)
  total = blocks.of(k => before[k] + entering[k] - leaving[k])
  blocks.store(edit sums, start + (row & (depth - 1)) * bins.side, entering)
  blocks.store(edit sums, start + depth * bins.side, total)
  total
}
