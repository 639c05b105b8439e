// Erosion and dilation by square windows. Each result is smaller than its input by the radius.
import ./grids { Grid }

// Gives each cell the lowest value within `radius` cells of it. If `grid` is already eroded by
// `done` cells, it only does the rest.
pub fn erode(take grid: Grid<i32>, radius: Int, done: Int = 0) -> Grid<i32> {
  widen(grid, radius, done, :lowest)
}

// Gives each cell the highest value within `radius` cells of it.
pub fn dilate(take grid: Grid<i32>, radius: Int) -> Grid<i32> { widen(grid, radius, 0, :highest) }

type Extreme = lowest | highest

// Three windows side by side make one that's three times as wide, so a radius of 13 takes 3 steps.
fn widen(take grid: Grid<i32>, radius: Int, done: Int, extreme: Extreme) -> Grid<i32> {
  require 0 <= done <= radius

  var result = grid, reached = done
  while reached < radius {
    step = min(2 * reached + 1, radius - reached)
    result = pick_of_nine(result, step, extreme)
    reached += step
  }

  result
}

// Gives each cell the extreme of itself and the eight cells that are `step` away.
fn pick_of_nine(grid: Grid<i32>, step: Int, extreme: Extreme) -> Grid<i32> {
  (west, east) = (grid.area.west, grid.area.east)
  area = grid.area.grown(-step)
  var result = Grid.filled(area, i32(0)), columns = List.filled(east - west, i32(0))
  for y in area.south..area.north {
    below = grid.row(y - step, west, east)
    above = grid.row(y + step, west, east)
    pick_of_three(below, grid.row(y, west, east), above, extreme, edit columns)

    edit out = result.row(y, area.west, area.east)
    pick_of_three(columns, columns[step..], columns[2 * step..], extreme, edit out)
  }

  result
}

simd fn pick_of_three(a: [i32], b: [i32], c: [i32], extreme: Extreme, edit out: [i32]) {
  require a.size >= out.size, b.size >= out.size, c.size >= out.size

  match extreme {
    :lowest => for i in 0..out.size { out[i] = min(a[i], min(b[i], c[i])) }
    :highest => for i in 0..out.size { out[i] = max(a[i], max(b[i], c[i])) }
  }
}
