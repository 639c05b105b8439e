// Fits a small plane to the ground in each cell, or finds that the ground there is unknown.
//
// With one height for each cell, the uphill side of a steep cell would look like undergrowth.
import ../points { Point }
import ../rounded { Offset }
import ./grids { Grid }
import ./ground { Sample }

// The ground is known where at least this many cells within `reach` have a sample of it.
const min_samples = 6
pub const reach = 4

// The narrowest of these windows that has enough samples is used, as it keeps the most detail.
const radii = [1, 2, reach]

// In centimeters: the height at the cell's center, its rise for each meter east and north, and how
// far the samples typically are from the plane.
pub data Plane { z: F32, east: F32, north: F32, roughness: F32 }

// Returns how many centimeters a point in this plane's cell is above the ground.
pub inline fn Plane.clearance(self, point: Point) -> F32 {
  F32(point.z) - @z - @east * points.off_center(point.x) - @north * points.off_center(point.y)
}

// Returns the planes for an area that's smaller by `reach`, with none where the ground is unknown.
pub fn fit(samples: Grid<Sample?>) -> Grid<Plane?> {
  Grid.filled_by(samples.area.grown(-reach), (x, y) => plane_at(samples, x, y))
}

inline fn plane_at(samples: Grid<Sample?>, x: Int, y: Int) -> Plane? {
  for radius in radii {
    if is_measured(samples, x, y, radius) { return least_squares(samples, x, y, radius) }
  }

  none
}

// There have to be samples toward all four corners, so that the ground is never guessed beyond the
// last of them, as out over a lake. A sample that's due north counts for both northern corners.
inline fn is_measured(samples: Grid<Sample?>, x: Int, y: Int, radius: Int) -> Bool {
  var count = 0, corners: u8 = 0
  for north in -radius..=radius {
    for at, sample in samples.row(y + north, x - radius, x + radius + 1) {
      sides: u8 = (if at <= radius { 0b0101 } else { 0 }) | (if at >= radius { 0b1010 } else { 0 })
      ends: u8 = (if north <= 0 { 0b0011 } else { 0 }) | (if north >= 0 { 0b1100 } else { 0 })
      count += Int(sample is not none)
      corners |= if sample is none { 0 } else { sides & ends }
    }
  }

  count >= min_samples and corners == 0b1111
}

// Places are measured from the cell, and added in a fixed order, so the rounding is the same in
// every tile.
inline fn least_squares(samples: Grid<Sample?>, x: Int, y: Int, radius: Int) -> Plane {
  var sums = Sums {}
  for north in -radius..=radius {
    for at, cell in samples.row(y + north, x - radius, x + radius + 1) {
      if cell is some(sample) {
        sums.add(F64(at - radius) + sample.east, F64(north) + sample.north, sample.z)
      }
    }
  }

  plane = sums.plane()

  // A cell's own sample sets its height, which keeps the edge of a cliff sharp.
  own = samples.at(x, y) else {
    is_gap_on_bulge = radius > 1 and plane.roughness > min_bulge
    return if is_gap_on_bulge { arched(samples, x, y, radius, plane) } else { plane }
  }

  Plane { ..plane, z: own.z - plane.east * own.east - plane.north * own.north }
}

// On a knoll, a plane cuts under a gap by about four times its roughness. Less than this won't
// show.
const min_bulge: F32 = 12.0

// With fewer samples, a few low bushes among them could pass for a knoll.
const min_arch_samples = 9

// A rock face doesn't fit a rounded surface this well.
const max_misfit: F32 = 16.0

// A plane that bridges a gap on a knoll cuts through it, and a bush there would be as tall as a
// tree. So the ground is lifted to a rounded surface, if that fits the samples twice as well.
fn arched(samples: Grid<Sample?>, x: Int, y: Int, radius: Int, plane: Plane) -> Plane {
  var around = List<Offset>()
  for north in -radius..=radius {
    for at, cell in samples.row(y + north, x - radius, x + radius + 1) {
      sample = cell else continue
      (east, rise) = (F64(at - radius) + sample.east, sample.z - plane.z)
      around.push(Offset { east, north: F64(north) + sample.north, rise })
    }
  }

  if around.size < min_arch_samples { return plane }
  top = rounded.top_of(around)
  if top.rise <= 0.0 or top.misfit > min(max_misfit, plane.roughness / 2.0) { return plane }
  Plane {
    z: plane.z + F32(top.rise),
    east: F32(top.east),
    north: F32(top.north),
    roughness: F32(top.misfit),
  }
}

// Sums over the samples, of their coordinates and of the products of those.
type Sums {
  count: F64 = 0.0,
  x: F64 = 0.0,
  y: F64 = 0.0,
  z: F64 = 0.0,
  xx: F64 = 0.0,
  xy: F64 = 0.0,
  yy: F64 = 0.0,
  xz: F64 = 0.0,
  yz: F64 = 0.0,
  zz: F64 = 0.0,
}

inline fn Sums.add(edit self, x: F64, y: F64, z: F64) {
  (@count, @x, @y, @z) = (@count + 1.0, @x + x, @y + y, @z + z)
  (@xx, @xy, @yy) = (@xx + x * x, @xy + x * y, @yy + y * y)
  (@xz, @yz, @zz) = (@xz + x * z, @yz + y * z, @zz + z * z)
}

// Samples that lie in a line say nothing of the slope across it. This makes that slope level.
const damping = 0.01

inline fn Sums.plane(self) -> Plane {
  share = 1.0 / @count
  (x, y, z) = (@x * share, @y * share, @z * share)
  (xx, xy, yy) = (@xx - @x * x + damping, @xy - @x * y, @yy - @y * y + damping)
  (xz, yz, zz) = (@xz - @x * z, @yz - @y * z, @zz - @z * z)

  inverse = 1.0 / (xx * yy - xy * xy)
  (east, north) = ((xz * yy - yz * xy) * inverse, (yz * xx - xz * xy) * inverse)

  // On a perfect plane, rounding can leave this just below zero.
  misfit = zz - east * xz - north * yz - damping * (east * east + north * north)
  Plane {
    z: F32(z - east * x - north * y),
    east: F32(east),
    north: F32(north),
    roughness: F32(max(misfit, 0.0) * share).sqrt(),
  }
}
