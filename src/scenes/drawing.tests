// The tests in this folder draw one tile of made-up land, where the truth is known. These helpers
// draw it, and read its colors.
import ../classes { Census }
import ../grid { Rect }
import ../inks { Ink, Paint }
import ../plain/grids { Grid }
import ../plain/tile as plain
import ../points { Point }
import ../relief
import ../stored
import ../tile

pub data Drawn { inks: Grid<Ink>, census: Census }

// Every tile that these tests draw is compared with the plain version's.
pub fn draw_all(core: Rect, survey: [Point], interval: relief.Interval = 500) -> Drawn {
  (scratch, index) = stored.store([copy survey])
  var heights = Grid<F64?>.filled(core, none)
  sheet = tile.draw(
    core,
    interval,
    index,
    (run, edit into) => into.copy_from(scratch[run.at..][..run.size]),
    (y, marked) => for at, height in marked.smoothed_row() {
      if not height.is_nan() { heights.at(core.west + at, y) = height }
    },
  )

  var paints = Grid.filled(core, Paint(0))
  for y in core.south..core.north {
    sheet.paints.copy_row(y, edit paints.row(y, core.west, core.east))
  }

  cells = Grid.of(core, paints.cells().map(paint => plain.cell_of(paint)))
  expect (cells, sheet.census, heights) == plain.draw(core, survey, interval)
  Drawn { inks: Grid.of(core, cells.cells().map(cell => cell.ink)), census: sheet.census }
}

pub fn percent(sheet: Drawn, inks: [Ink]) -> Int {
  100 * sheet.inks.cells().count(ink => inks.has(ink)) / sheet.inks.area.cell_count()
}

// Returns the inks of the cells whose centers are in a part of the land.
pub fn inks_where(sheet: Drawn, is_in: fn(F64, F64) -> Bool) -> List<Ink> {
  var found = List<Ink>()
  for y in sheet.inks.area.south..sheet.inks.area.north {
    for x in sheet.inks.area.west..sheet.inks.area.east {
      if is_in(F64(x) + 0.5, F64(y) + 0.5) { found.push(sheet.inks.at(x, y)) }
    }
  }

  found
}

pub fn is_hidden(ink: Ink) -> Bool { ink is :unknown | :slow | :walk | :fight }
