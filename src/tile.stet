// Draws one tile from south to north, from its own points and those that it borrows from around it.
import ./bins { Band, Bin, Index, Run }
import ./blocks
import ./classes { Census }
import ./cover
import ./grading { Grader }
import ./grid { Rect }
import ./ground { Ground }
import ./inks { InkNumber }
import ./lows { Lows }
import ./relief { Finding, Interval, Relief }
import ./rings { Span }
import ./surface { Surface }
import ./swatch { Swatch }
import ./tally { Classifier }

const plane_reach = max(cover.reach, relief.reach)

// How many rows the planes are behind the points. It's less than a bin, so a tile only has to hold
// the points of two rows of bins.
const plane_lag = surface.reach + ground.reach

// No point that's more than this many cells outside a tile can change anything in it.
pub const border = plane_reach + plane_lag

// A tile needs each point twice: to find the ground, and to measure it from there. It holds up to
// this many in each row of bins, and reads the rest again.
const max_band_points = 800_000

// A finished tile, with a count of its own points.
pub data Sheet { inks: Swatch, census: Census }

// A tile owns the points in its `core`. The rows before `painted` are finished.
type Tile {
  core: Rect,
  bands: [Band; 2],
  lows: Lows,
  ground: Ground,
  surface: Surface,
  relief: Relief,
  classifier: Classifier,
  grader: Grader,
  inks: Swatch,
  painted: Int,
}

// `read` has to fetch the bytes of one of the index's runs.
pub fn draw<E>(
  core: Rect,
  interval: Interval,
  index: Index,
  read: fn(Run, edit [u8]) fails E,
  max_held: Size = max_band_points,
) -> Sheet {
  window = core.grown(border)
  var tile = Tile.new(core, interval, min(index.most_in_a_band(window), max_held))
  all = bins.overlapping(window)
  for y in all.south..all.north {
    edit band = tile.bands[y & 1]
    band.clear()
    for x in all.west..all.east {
      band.with_points(index, Bin { x, y }, read, stored => tile.lows.add(Bin { x, y }, stored))
    }

    rows = Bin { x: all.west, y }.area().shared(window)
    for row in rows.south..rows.north { tile.add_row(row, index, read) }
  }

  Sheet { inks: take tile.inks, census: tile.grader.census }
}

fn Tile.new(core: Rect, interval: Interval, band_points: Size) -> Tile {
  Tile {
    core,
    bands: [Band.new(band_points), Band.new(band_points)],
    lows: Lows.new(bins.covering(core.grown(border))),
    ground: Ground.new(core.grown(plane_reach + surface.reach)),
    surface: Surface.new(core.grown(plane_reach)),
    relief: Relief.new(core, interval, 2 * bins.side),
    classifier: Classifier.new(core.grown(cover.reach)),
    grader: Grader.new(core),
    inks: Swatch.unknown(core),
    painted: core.south,
  }
}

// Takes every step as far as it can go, now that the lowest points are known up to `row`.
fn Tile.add_row<E>(edit self, row: Int, index: Index, read: fn(Run, edit [u8]) fails E) {
  @ground.add_row(@lows, row)

  y = row - plane_lag
  if y < @core.south - plane_reach { return }
  @surface.add_row(@ground.samples, @lows.places, y)
  @relief.add_row(@surface.z, y)

  graded = @core.grown(cover.reach)
  if y < graded.south { return }
  if y < graded.north { @classifier.add_row(@surface, y) }
  if y == graded.north - 1 or (y < graded.north and (y + 1) % bins.side == 0) {
    @count_band(y.floor_div(bins.side), index, read)
    @paint(y - plane_reach)
  }

  if y == @core.north + plane_reach - 1 { @paint(@core.north - 1) }
}

fn Tile.count_band<E>(edit self, y: Int, index: Index, read: fn(Run, edit [u8]) fails E) {
  graded = bins.overlapping(@core.grown(cover.reach))
  edit band = @bands[y & 1]
  for x in graded.west..graded.east {
    bin = Bin { x, y }
    band.with_points(index, bin, read, stored => {
      _ = @classifier.count(bin, stored, edit @grader.counts)
    })

    @grader.add(bin)
  }
}

// Paints the rows up to `last`.
simd fn Tile.paint(edit self, last: Int) {
  span = Span { west: @core.west, size: @core.width().round_up(16) }
  var row = List.filled(span.size, InkNumber(0))
  while @painted <= last {
    (grades, findings) = (@grader.grades.row(@painted, span), @relief.findings.row(@painted, span))
    for at in 0..span.size - 15 by 16 {
      (grade, finding) = (blocks.load(grades, at), blocks.load(findings, at))
      blocks.store(edit row, at, blocks.of(k => inks.number_for(grade[k], finding[k])))
    }

    @inks.put_row(@painted, row[..@core.width()])
    @painted += 1
  }
}
