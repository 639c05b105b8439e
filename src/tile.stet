// Draws one tile from south to north, from its own points and those that it borrows from around it.
import ./band { Band, were_reads_right }
import ./bins { Bin, Index, Run }
import ./blocks
import ./cover { Cover, StoredGrade }
import ./grading { Grader }
import ./grid { Rect }
import ./ground { Ground }
import ./hits
import ./inks { Paint }
import ./lows { Lows }
import ./points { Point }
import ./relief { Finding, Interval, Relief }
import ./rings { Span }
import ./sheet { Samples, Sheet, is_backed_by, is_honest, may_show, was_measured }
import ./surface { Surface }
import ./swatch { Swatch }
import ./tally { Classifier }
import ./windows

const plane_reach = max(cover.reach, relief.reach)

// How many rows the planes are behind the points. It's less than a bin, so a tile only has to hold
// the points of two rows of bins.
const plane_lag = surface.reach + ground.reach

// No point that's more than this many cells outside a tile can change anything in it.
pub const border = plane_reach + plane_lag

// A tile needs each point twice: to find the ground, and to measure it from there. It holds up to
// this many in each row of bins, and reads the rest again.
const max_band_points = 800_000

// A tile owns the points in its `core`. The rows before `painted` are finished.
type Tile {
  core: Rect,
  bands: [Band; 2],
  lows: Lows,
  ground: Ground,
  surface: Surface,
  relief: Relief,
  classifier: Classifier,
  grader: Grader,
  paints: Swatch,
  painted: Int,
  survey: ProofOnly<List<Point>>,
  samples: ProofOnly<Samples> = proof_only(SpecMap()),
}
  claim @paints.area == @core and @relief.area == @core
  claim @surface.span.west <= @core.west and @core.east <= @surface.span.west + @surface.span.size
  claim every y, _ in @samples { y <= @surface.z.newest }
  claim every x in @core.west..@core.east {
    every y: Int {
      if @surface.knows(x, y) or @relief.knows(x, y) { was_measured(@samples, x, y) }
    }
  }
  claim is_honest(@paints, @painted, @samples, @grader.hits)
  claim @painted == @core.south
    or (@core.south < @painted <= @core.north and @painted + 3 <= 64 * @grader.next.y)
  claim @grader.core == @core and @classifier.area == @grader.area and @grader.is_emptied()
  claim @bands[0].survey == @survey and @bands[1].survey == @survey
  claim if are_intact(@bands) {
    hits.match_points(@grader.hits, @survey, @grader.area, @grader.next)
  }

spec fn are_intact(bands: [Band; 2]) -> Bool { bands[0].is_intact and bands[1].is_intact }

spec fn Tile.stays_intact(self, earlier: Tile) -> Bool {
  if are_intact(earlier.bands) and were_reads_right() { are_intact(@bands) }
}

// Whether it has taken every step that the rows before `row` allow, and no others.
spec fn Tile.is_ready_for(self, row: Int) -> Bool {
  (y, graded) = (row - plane_lag, @grader.area)
  @core.west < @core.east
    and @core.south < @core.north
    and @grader.next.x == graded.west >> 6
    and @grader.next.y
      == if y >= graded.north { ((graded.north - 1) >> 6) + 1 } else { max(y, graded.south) >> 6 }
}

// `read` has to fetch the bytes of one of the index's runs. `on_row` is called for each row of the
// core, just as the relief has marked it.
pub fn draw<E>(
  core: Rect,
  interval: Interval,
  index: Index,
  read: fn(Run, edit [u8]) fails E,
  on_row: fn(Int, Relief) fails E,
  max_held: Size = max_band_points,
) -> Sheet {
  require core.width() > 0, core.height() > 0
  proved require max_held <= 1_000_000

  claim if succeeds and were_reads_right() { result.is_intact }

  // Each point in or near the tile is classified once.
  claim if succeeds and result.is_intact {
    hits.are_one_for_each(result.hits, index.points, core.grown(3))
  }

  // It counts each of its own points once, in its class, and none that it borrows.
  claim if succeeds { grading.is_census_of(result.census, result.hits, core) }
  claim if succeeds and result.is_intact {
    result.census.exact_total() == bins.count_within(index.points, core)
  }

  // Ground with too few measurements is violet, and any other cell that isn't violet is a cliff, a
  // contour or the color that the points near it call for.
  claim if succeeds {
    result.paints.area == core and is_honest(result.paints, core.north, result.samples, result.hits)
  }

  claim if succeeds and result.is_intact { is_backed_by(result.paints, index.points) }

  window = core.grown(border)
  var tile = Tile.new(core, interval, index, min(index.most_in_a_band(window), max_held))
  all = bins.overlapping(window)
  for y in all.south..all.north {
    invariant tile.is_ready_for((64 * y).clamp(window.south, window.north))

    tile.find_lows(y, index, read)
    rows = Bin { x: all.west, y }.area().shared(window)
    for row in rows.south..rows.north {
      invariant tile.core == core and tile.survey == index.points and tile.is_ready_for(row)
      invariant if were_reads_right() { are_intact(tile.bands) }

      tile.add_row(row, index, read)
      marked = row - plane_lag - relief.reach
      if core.south <= marked < core.north { on_row(marked, tile.relief) }
    }
  }

  proof if are_intact(tile.bands) {
    hits.match_at_last(tile.grader.hits, index.points, tile.grader.area, tile.grader.next)
    sheet.honest_is_backed(
      tile.paints, tile.painted, tile.samples, tile.grader.hits, index.points, tile.grader.area,
    )
  }

  spec is_intact = are_intact(tile.bands)
  Sheet {
    paints: take tile.paints,
    census: tile.grader.census,
    hits: tile.grader.hits,
    samples: tile.samples,
    is_intact: proof_only(is_intact),
  }
}

fn Tile.new(core: Rect, interval: Interval, index: Index, band_points: Size) -> Tile {
  proved require core.west < core.east and core.south < core.north and band_points <= 1_000_000
  claim result.core == core
    and result.survey == index.points
    and result.is_ready_for(core.south - border)
  claim are_intact(result.bands)

  grader = Grader.new(core)
  proof hits.match_at_first(index.points, grader.area, grader.next)
  Tile {
    core,
    bands: [Band.new(index, band_points), Band.new(index, band_points)],
    lows: Lows.new(bins.covering(core.grown(border))),
    ground: Ground.new(core.grown(plane_reach + surface.reach)),
    surface: Surface.new(core.grown(plane_reach)),
    relief: Relief.new(core, interval),
    classifier: Classifier.new(core.grown(cover.reach)),
    grader,
    paints: Swatch.unknown(core),
    painted: core.south,
    survey: index.points,
  }
}

// Finds the lowest points in row y of the bins.
fn Tile.find_lows<E>(edit self, y: Int, index: Index, read: fn(Run, edit [u8]) fails E) {
  proved require @survey == index.points
  claim if succeeds { @stays_intact(old self) }

  all = bins.overlapping(@core.grown(border))
  @bands[y & 1].clear()
  for x in all.west..all.east {
    bin = Bin { x, y }
    @bands[y & 1].load(index, bin, read)
    @lows.add(bin, @bands[y & 1].stored(bin))
  }
}

// Takes every step as far as it can go, now that the lowest points are known up to `row`.
fn Tile.add_row<E>(edit self, row: Int, index: Index, read: fn(Run, edit [u8]) fails E) {
  proved require @survey == index.points and @is_ready_for(row)
  claim if succeeds { @is_ready_for(row + 1) and @stays_intact(old self) }

  @ground.add_row(@lows, row)

  y = row - plane_lag
  if y < @core.south - plane_reach { return }
  @fit_row(y)

  graded = @core.grown(cover.reach)
  if y < graded.south { return }
  if y < graded.north { @classifier.add_row(@surface, y) }
  if y == graded.north - 1 or (y < graded.north and (y + 1) % bins.side == 0) {
    @count_band(y.floor_div(bins.side), index, read)
    @paint(y - plane_reach)
  }

  if y == @core.north + plane_reach - 1 { @paint(@core.north - 1) }
}

fn Tile.fit_row(edit self, y: Int) {
  @surface.add_row(@ground.samples, @lows.places, y)
  @samples = proof_only(@samples.with_entry(y, @ground.samples))

  @relief.add_row(@surface.z, y)
}

fn Tile.count_band<E>(edit self, y: Int, index: Index, read: fn(Run, edit [u8]) fails E) {
  proved require @survey == index.points
    and @grader.next.y == y
    and @grader.next.x == @grader.area.west >> 6
  proved require bins.touches(@grader.area, @grader.next)
  claim if succeeds {
    @grader.next.y == y + 1 and @grader.next.x == @grader.area.west >> 6
  }

  claim if succeeds { @stays_intact(old self) }

  graded = bins.overlapping(@grader.area)
  for x in graded.west..graded.east {
    invariant if x < graded.east {
      @grader.next == Bin { x, y }
    } else {
      @grader.next.y == y + 1 and @grader.next.x == graded.west
    }

    @count_bin(Bin { x, y }, index, read)
  }
}

fn Tile.count_bin<E>(edit self, bin: Bin, index: Index, read: fn(Run, edit [u8]) fails E) {
  proved require @survey == index.points and @grader.next == bin and bins.touches(@grader.area, bin)
  claim if succeeds {
    @grader.next == bins.after(@grader.area, bin) and @stays_intact(old self)
  }

  edit band = @bands[bin.y & 1]
  band.load(index, bin, read)
  stored = band.stored(bin)
  more = @classifier.count(bin, stored, edit @grader.counts)
  proof if band.is_intact and are_intact(old @bands) {
    hits.match_after(@grader.hits, more, stored, @survey, @grader.area, bin)
  }

  proof sheet.stays_honest(@paints, @painted, @samples, @grader.hits, more, bin)
  @grader.add(bin, more)
}

// Paints the rows up to `last`.
fn Tile.paint(edit self, last: Int) {
  proved require last < @core.north and last + 3 < 64 * @grader.next.y

  var row = List.filled(@core.width().round_up(16), Paint(0))
  while @painted <= last { @paint_row(edit row) }
}

// `row` is scratch space, in whole blocks.
fn Tile.paint_row(edit self, edit row: [Paint]) {
  proved require @painted < @core.north and @painted + 3 < 64 * @grader.next.y

  (y, span) = (@painted, Span { west: @core.west, size: row.size })
  paints_for(@grader.windows.grades.row(y, span), @relief.findings.row(y, span), edit row)
  @paints.put_row(y, row[..@core.width()])
  prove every x in @core.west..@core.east {
    may_show(row[x - @core.west], x, y, @samples, @grader.hits)
  }

  @painted += 1
}

simd fn paints_for(grades: [StoredGrade], findings: [Finding], edit row: [Paint]) {
  require grades.size == row.size, findings.size == row.size, row.size % 16 == 0
  claim every at in 0..row.size { row[at] == inks.paint_for(grades[at], findings[at]) }

  for block in 0..row.size / 16 {
    at = 16 * block
    (grade, finding) = (blocks.load(grades, at), blocks.load(findings, at))
    blocks.store(edit row, at, blocks.of(k => inks.paint_for(grade[k], finding[k])))
  }
}
