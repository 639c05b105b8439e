// Takes the census of a tile's points, and grades each of its cells from the points near it.
import ./bins { Bin }
import ./classes { Census, Class }
import ./cover
import ./grid { Rect }
import ./hits { Hit, between, in_area }
import ./tally { Count, class_count, counts_size }
import ./windows { Windows }

// - `counts`: the tables that ./tally fills.
// - `hits`, `next`: the points that it has taken, and the bin that it has to be given next.
pub type Grader {
  pub readonly core: Rect,
  pub readonly area: Rect,
  pub counts: List<Count>,
  pub readonly windows: Windows,
  pub readonly census: Census,
  pub readonly hits: ProofOnly<List<Hit>> = proof_only([]),
  pub readonly next: ProofOnly<Bin>,
}
  claim @area.west == @core.west - 3 and @area.east == @core.east + 3
  claim @area.south == @core.south - 3 and @area.north == @core.north + 3
  claim is_census_of(@census, @hits, @core)
  claim every hit in @hits { hits.is_before(hit.x, hit.y, @next) }
  claim @windows.area == @area and @windows.are_up_to(@next, @hits)

// Whether a census has each of the hits in `core` once, in its class, and nothing else.
pub spec fn is_census_of(census: Census, all: [Hit], core: Rect) -> Bool {
  every class in 0..6 {
    census.of(Class.all[class]) == if class < 5 { in_area(all, class, core) } else { 0 }
  }
}

pub spec fn Grader.is_emptied(self) -> Bool {
  every count in @counts { count == 0 }
}

pub fn Grader.new(core: Rect) -> Grader {
  claim result.next.x == (core.west - 3) >> 6 and result.next.y == (core.south - 3) >> 6
  claim result.core == core and result.hits == [] and result.is_emptied()

  area = core.grown(cover.reach)
  Grader {
    core,
    area,
    counts: List.filled(counts_size, Count(0)),
    windows: Windows.new(area),
    census: Census.new(),
    next: proof_only(Bin { x: area.west >> 6, y: area.south >> 6 }),
  }
}

// Takes the bin's points out of `counts`, and grades the cells that are `cover.reach` south and
// west of its own. Every bin within that reach of the core has to be added, row by row from the
// southwest.
pub simd fn Grader.add(edit self, bin: Bin, more: ProofOnly<List<Hit>>) {
  proved require hits.are_in(more, bin) and hits.are_tables_of(@counts, more, bin, @area)
  proved require bin == @next and bins.touches(@area, bin)
  claim @hits == old @hits + more and @is_emptied()
  claim @next == bins.after(@area, bin) and @windows.grades.newest == 64 * bin.y + 60

  proof windows.still_up_to(@windows, bin, @hits, more)
  @windows.add(bin, @counts, proof_only(@hits + more))
  take_census(edit @counts, bin, @core, more, edit @census)

  @hits = proof_only(@hits + more)
  @next = proof_only(bins.after(@area, bin))
}

// Empties the tables, and counts what they held within `core`. Borrowed points are left for their
// own tile.
inline fn take_census(
  edit counts: [Count],
  bin: Bin,
  core: Rect,
  more: ProofOnly<List<Hit>>,
  edit census: Census,
) {
  proved require hits.are_in(more, bin) and hits.are_tables_of(counts, more, bin, core)
  claim every count in counts { count == 0 }
  claim every class in 0..6 {
    census.of(Class.all[class])
      == (old census).of(Class.all[class]) + if class < 5 { in_area(more, class, core) } else { 0 }
  }

  for class in 0..class_count {
    invariant every other in 0..6 {
      census.of(Class.all[other])
        == (old census).of(Class.all[other])
          + if other < class { in_area(more, other, core) } else { 0 }
    }

    table = counts[class * bins.cell_count..][..bins.cell_count]
    census.add(Class.all[class], total_in(table, bin, core, class, more))
  }

  counts.fill(0)
}

inline fn total_in(
  table: [Count],
  bin: Bin,
  core: Rect,
  class: Int,
  more: ProofOnly<List<Hit>>,
) -> Size {
  require table.size == bins.cell_count
  proved require hits.are_in(more, bin) and hits.is_table_of(table, more, class, bin, core)
  claim result == in_area(more, class, core)

  (whole, own) = (bin.area(), bin.area().shared(core))
  proof hits.only_their_bin_counts(more, bin, class, core)
  var total = 0
  for y in own.south..own.north {
    invariant total == between(more, class, own.west, own.south, own.east, y)

    row = table[(y - whole.south) * bins.side..][..bins.side]
    spec (west, east) = (own.west - whole.west, own.east - whole.west)
    prove every x in own.west..own.east { row[x - whole.west] == hits.in_cell(more, class, x, y) }
    total += total_between(row, own.west - whole.west, own.east - whole.west)
    proof hits.row_adds_up(
      more,
      class,
      own.west,
      own.east,
      y,
      if west < east { row[west..east] } else { [] },
    )
    proof hits.one_more_row(more, class, own.west, own.south, own.east, y)
  }

  total
}

inline fn total_between(counts: [Count], west: Int, east: Int) -> Int {
  require counts.size == bins.side, 0 <= west, east <= bins.side
  claim result == if west < east { counts[west..east].sum() } else { 0 }

  var total = 0
  for k in 0..bins.side {
    invariant 0 <= total <= k << 46
    invariant total == if west < min(k, east) { counts[west..min(k, east)].sum() } else { 0 }

    total += if (west <= k) & (k < east) { counts[k] } else { 0 }
  }

  total
}
