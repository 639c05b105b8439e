import random
import ./grid { Rect }
import ./plain/grids { Grid }

type Radius = Int where 0 <= it <= 16

const area = Rect { west: -3, south: 7, east: 2, north: 10 }

fn noise(radius: Int, seed: u16) -> Grid<i32> {
  var rng = random.new(seed)
  Grid.filled_by(area.grown(radius), (_, _) => i32(rng.between(-100_000, 100_000)))
}

// `grid` holds the extremes within `done` cells, and the result those within `radius`.
fn widened(grid: Grid<i32>, extreme: Extreme, radius: Int, done: Int) -> Grid<i32> {
  (outer, inner) = (grid.area, grid.area.grown(done - radius))
  size = outer.width().round_up(16)
  var widening = Widening.new(extreme, 2 * done + 1, 2 * radius + 1, size), cells = List<i32>()
  for y in outer.south..outer.north {
    var row = List.filled(size + max_step, Level(0))
    for at, value in grid.row(y, outer.west, outer.east) { row[at] = value }
    widening.apply(edit row)
    if y - (radius - done) < inner.south { continue }
    for value in row[..inner.width()] { cells.push(value) }
  }

  Grid.of(inner, cells)
}

fn erode(grid: Grid<i32>, radius: Int, done: Int = 0) -> Grid<i32> {
  widened(grid, :lowest, radius, done)
}

fn dilate(grid: Grid<i32>, radius: Int) -> Grid<i32> { widened(grid, :highest, radius, 0) }

fn window(grid: Grid<i32>, x: Int, y: Int, radius: Int) -> List<i32> {
  var values = List<i32>()
  for row in y - radius..=y + radius { values.extend(grid.row(row, x - radius, x + radius + 1)) }
  values
}

test "erosion and dilation match a look at every cell of the window" (radius: Radius, seed: u16) {
  grid = noise(radius, seed)
  (eroded, dilated) = (erode(grid, radius), dilate(grid, radius))
  expect eroded.area == area and dilated.area == area
  for y in area.south..area.north {
    for x in area.west..area.east {
      expect eroded.at(x, y) == window(grid, x, y, radius).min()
      expect dilated.at(x, y) == window(grid, x, y, radius).max()
    }
  }
}

test "an erosion can be carried on to a wider window" (first: Radius, more: Radius, seed: u16) {
  grid = noise(first + more, seed)
  expect erode(erode(grid, first), first + more, done: first) == erode(grid, first + more)
}
