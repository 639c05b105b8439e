// Finds the cells that stand above returns from the ground, by windows that tilt with the land.
import arrays
import ./grids { Grid }
import ./ground { Sample }
import ./tilts

const radius = 5
pub const reach = tilts.reach + 2 * radius

// A cell is raised if it's over this many centimeters above both the opened land and a dip.
const max_drop: F32 = 60.0

// A point that's farther below a cell than this is at the foot of a wall.
const max_fall: F32 = 150.0

// Two opposite neighbors rise from a dip by over `min_dip` together, and neither by over `max_dip`.
// Land is level if its two tilts add up to less than `min_tilt`, and there each has to rise by
// half.
const min_dip: F32 = 70.0
const max_dip: F32 = 250.0
const min_tilt: F32 = 5.0

// A cell that's `on_step` is raised, and right beside one that's as far below it. One that's
// `over_fall` isn't raised, but has a point over `max_fall` below it in its own window, or no
// window.
pub type Standing = low | over_fall | raised | on_step

pub fn Standing.is_raised(self) -> Bool { self is :raised | :on_step }

data Land { east: Grid<F32>, north: Grid<F32> }

// Returns the standings for an area that's smaller by `reach`.
pub fn standings(lows: Grid<Sample?>) -> Grid<Standing> {
  heights = Grid.of(lows.area, lows.cells().map(low => low.map(point => point.z.to_int_clamped())))
  land = Land { east: tilts.rises(heights, 1, 0), north: tilts.rises(heights, 0, 1) }
  centers = Grid.filled_by(land.east.area, (x, y) => {
    low = lows.at(x, y) else return F32.infinity()
    low.z - (land.east.at(x, y) * low.east + land.north.at(x, y) * low.north)
  })

  eroded = land.erode(centers)
  windows = Grid.filled_by(eroded.area, (x, y) => {
    is_void = [(x - 2, y - 2), (x, y - 2), (x - 2, y), (x, y)].any(((west, south)) => {
      [south, south + 1, south + 2].all(
        row => lows.row(row, west, west + 3).all(low => low is none)
      )
    })

    if is_void { -F32.infinity() } else { eroded.at(x, y) }
  })

  opened = land.dilate(windows)
  lowest_dips = land.erode(Grid.filled_by(eroded.area, (x, y) => {
    if land.is_dip(centers, x, y) { centers.at(x, y) } else { F32.infinity() }
  }))

  Grid<Standing>.filled_by(opened.area, (x, y) => {
    own = centers.at(x, y)
    is_raised = own - opened.at(x, y) > max_drop and own - lowest_dips.at(x, y) > max_drop
    if lows.at(x, y) is none { return :low }
    if not is_raised {
      return if own - windows.at(x, y) > max_fall { :over_fall } else { :low }
    }

    is_on_step = land.pairs(centers, x, y).any(((a, b)) => min(a, b) < -max_drop)
    if is_on_step { :on_step } else { :raised }
  })
}

// Returns how far each two opposite neighbors are above the slope through a cell.
fn Land.pairs(self, centers: Grid<F32>, x: Int, y: Int) -> [(F32, F32); 4] {
  arrays.map([(1, 0), (0, 1), (1, 1), (-1, 1)], ((east, north)) => {
    own = centers.at(x, y)
    slope = F32(east) * @east.at(x, y) + F32(north) * @north.at(x, y)
    (centers.at(x + east, y + north) - own - slope, centers.at(x - east, y - north) - own + slope)
  })
}

fn Land.is_dip(self, centers: Grid<F32>, x: Int, y: Int) -> Bool {
  is_level = @east.at(x, y).abs() + @north.at(x, y).abs() < min_tilt
  @pairs(centers, x, y).any(((a, b)) => {
    a + b > min_dip and max(a, b) <= max_dip and (min(a, b) > min_dip / 2.0 or not is_level)
  })
}

fn Land.erode(self, grid: Grid<F32>) -> Grid<F32> {
  across = sweep(grid, @east, 1, 0, (a, b) => min(a, b))
  sweep(across, @north, 0, 1, (a, b) => min(a, b))
}

fn Land.dilate(self, grid: Grid<F32>) -> Grid<F32> {
  along = sweep(grid, @north, 0, 1, (a, b) => max(a, b))
  sweep(along, @east, 1, 0, (a, b) => max(a, b))
}

inline fn sweep(
  grid: Grid<F32>,
  rises: Grid<F32>,
  east: Int,
  north: Int,
  pick: fn(F32, F32) -> F32,
) -> Grid<F32> {
  Grid.filled_by(grids.narrowed(grid.area, radius * east, radius * north), (x, y) => {
    var extreme = grid.at(x, y)
    for step in -radius..=radius {
      (far_x, far_y) = (x + step * east, y + step * north)
      slope = (rises.at(x, y) + rises.at(far_x, far_y)) / 2.0
      extreme = pick(extreme, slope.mul_add(F32(-step), grid.at(far_x, far_y)))
    }

    extreme
  })
}
