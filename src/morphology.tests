import random
import ./grid { Rect }

type Radius = Int where 0 <= it <= 16

const area = Rect { west: -3, south: 7, east: 2, north: 10 }

fn noise(radius: Int, seed: u16) -> Grid<i32> {
  var rng = random.new(seed)
  Grid.filled_by(area.grown(radius), (_, _) => i32(rng.between(-100_000, 100_000)))
}

fn window(grid: Grid<i32>, x: Int, y: Int, radius: Int) -> List<i32> {
  var values = List<i32>()
  for row in y - radius..=y + radius { values.extend(grid.row(row, x - radius, x + radius + 1)) }
  values
}

test "erosion and dilation match a look at every cell of the window" (radius: Radius, seed: u16) {
  grid = noise(radius, seed)
  (eroded, dilated) = (erode(grid, radius), dilate(grid, radius))
  expect eroded.area == area and dilated.area == area
  for y in area.south..area.north {
    for x in area.west..area.east {
      expect eroded.at(x, y) == window(grid, x, y, radius).min()
      expect dilated.at(x, y) == window(grid, x, y, radius).max()
    }
  }
}

test "an erosion can be carried on to a wider window" (first: Radius, more: Radius, seed: u16) {
  grid = noise(first + more, seed)
  expect erode(erode(grid, first), first + more, done: first) == erode(grid, first + more)
}
