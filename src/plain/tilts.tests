// Finds how the land around each cell tilts, in centimeters for each meter.
import ./grids { Grid }

const radius = 6
pub const reach = radius + 1

// Returns the rises toward the cell at `east` and `north`, for an area that's smaller by `reach`.
pub fn rises(heights: Grid<Int?>, east: Int, north: Int) -> Grid<F32> {
  lines = Grid<(F32, F32)>.filled_by(heights.area.grown(-1), (x, y) => {
    (some(a), some(b), some(c)) = (
      heights.at(x - east, y - north),
      heights.at(x, y),
      heights.at(x + east, y + north),
    ) else return (0.0, 0.0)
    if (c - a).abs() > 200 { return (0.0, 0.0) }
    kink = F32(a + c - 2 * b) * (1.0 / 60.0)
    weight = (256.0 / ((1.0 + kink * kink) * (1.0 + kink * kink))).ceil()
    (weight, weight * F32(c - a) / 2.0)
  })

  totals = summed(summed(lines, 1, 0), 0, 1)
  Grid.of(totals.area, totals.cells()
    .map(((weight, rise)) => if weight == 0.0 { weight } else { rise / weight }))
}

fn summed(grid: Grid<(F32, F32)>, east: Int, north: Int) -> Grid<(F32, F32)> {
  Grid.filled_by(grids.narrowed(grid.area, radius * east, radius * north), (x, y) => {
    var first: F32 = 0.0, second: F32 = 0.0
    for step in -radius..=radius {
      (a, b) = grid.at(x + step * east, y + step * north)
      (first, second) = (first + a, second + b)
    }

    (first, second)
  })
}
