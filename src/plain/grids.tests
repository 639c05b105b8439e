// Grids that hold a value for each cell of a rectangle.
//
// A grid has no rule for its edge: a step that looks at neighbors returns a smaller grid, and
// reading outside one panics. So a border that's too narrow can't show up as a seam.
import ../grid { Rect }

// The cells are stored row by row, from the south.
pub type Grid<T> { pub readonly area: Rect, values: List<T> }

pub fn Grid.of<T>(area: Rect, take cells: List<T>) -> Grid<T> {
  require cells.size == area.cell_count()

  Grid { area, values: cells }
}

pub fn Grid.filled<T: Plain>(area: Rect, value: T) -> Grid<T> {
  Grid { area, values: List.filled(area.cell_count(), value) }
}

pub inline fn Grid.filled_by<T>(area: Rect, value_at: fn(Int, Int) -> T) -> Grid<T> {
  var cells = List<T>()
  cells.reserve(area.cell_count())
  for y in area.south..area.north {
    for x in area.west..area.east { cells.push(value_at(x, y)) }
  }

  Grid { area, values: cells }
}

pub inline fn Grid.at(self, x: Int, y: Int) -> edit T {
  require @area.has(x, y)

  @values[(y - @area.south) * @area.width() + (x - @area.west)]
}

// Returns the cells of row y, from `west` up to `east`.
pub inline fn Grid.row(self, y: Int, west: Int, east: Int) -> edit [T] {
  require @area.south <= y < @area.north, @area.west <= west <= east <= @area.east

  start = (y - @area.south) * @area.width() + (west - @area.west)
  @values[start..start + (east - west)]
}

pub fn Grid.cells(self) -> edit [T] { @values[..] }

pub fn Grid.cropped<T: Plain>(self, area: Rect) -> Grid<T> {
  var cells = List<T>()
  cells.reserve(area.cell_count())
  for y in area.south..area.north { cells.extend(@row(y, area.west, area.east)) }
  Grid.of(area, cells)
}

// Takes columns off both sides of an area, and rows off both ends.
pub fn narrowed(area: Rect, columns: Int, rows: Int) -> Rect {
  Rect {
    west: area.west + columns,
    south: area.south + rows,
    east: area.east - columns,
    north: area.north - rows,
  }
}

test "a cell is found by the survey's coordinates" {
  var grid = Grid.filled_by(Rect { west: -2, south: 5, east: 1, north: 7 }, (x, y) => 10 * y + x)
  grid.at(0, 6) = 0
  expect grid.at(-2, 5) == 48
  expect grid.row(6, -1, 1) == [59, 0]
}
