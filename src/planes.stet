// The plane that's fitted to the ground around one cell. Heights are in centimeters.
import ./lows { Nearby, Place, steps_east, steps_north, vacant }
import ./points
import ./rounded { Offset }

// The height at the cell's center, its rise for each meter east and north, and how far the samples
// typically are from the plane.
pub data Plane { z: F32, east: F32, north: F32, roughness: F32 }

// Visits the samples within `radius`, with their meters east and north of the cell's center. The
// order is fixed, so the rounding is the same in every tile.
inline fn each_near(samples: Nearby, middle: Int, radius: Int, visit: fn(F64, F64, F32)) {
  for north in -radius..=radius {
    places = samples.places_from(middle - radius, north, 2 * radius + 1)
    for at, height in samples.heights_from(middle - radius, north, 2 * radius + 1) {
      if height == vacant { continue }
      (east_of, north_of) = from_center(places[at])
      visit(F64(at - radius) + east_of, F64(north) + north_of, F32(height))
    }
  }
}

// Returns how many meters east and north of its cell's center a sample is.
inline fn from_center(place: Place) -> (F32, F32) {
  (points.off_center(steps_east(place)), points.off_center(steps_north(place)))
}

pub fn least_squares(samples: Nearby, at: Int, radius: Int) -> Plane {
  var sums = Sums {}
  each_near(samples, at, radius, (east, north, z) => sums.add(east, north, z))
  plane = sums.plane()

  (height, place) = (samples.heights_from(at, 0, 1)[0], samples.places_from(at, 0, 1)[0])
  if height == vacant {
    return if plane.roughness > min_bulge { arched(samples, at, radius, plane) } else { plane }
  }

  (east, north) = from_center(place)
  plane.through(east, north, F32(height))
}

// A cell's own sample sets its height, which keeps the edge of a cliff sharp.
pub inline fn Plane.through(self, east: F32, north: F32, z: F32) -> Plane {
  Plane { ..self, z: z - @east * east - @north * north }
}

pub fn Plane.slope(self) -> F32 { (@east * @east + @north * @north).sqrt() }

// On a knoll, a plane cuts under a gap by about four times its roughness. Less than this won't
// show.
pub const min_bulge: F32 = 12.0

// With fewer samples, a few low bushes among them could pass for a knoll.
pub const min_arch_samples = 9

// A rock face doesn't fit a rounded surface this well.
const max_misfit: F32 = 16.0

pub fn Plane.max_arch_misfit(self) -> F32 { min(max_misfit, @roughness / 2.0) }

// A plane that bridges a gap on a knoll cuts through it, and a bush there would be as tall as a
// tree. So the ground is lifted to a rounded surface, if that fits the samples twice as well.
pub fn arched(samples: Nearby, at: Int, radius: Int, plane: Plane) -> Plane {
  var around = List<Offset>()
  each_near(samples, at, radius, (east, north, z) => {
    around.push(Offset { east, north, rise: z - plane.z })
  })

  if around.size < min_arch_samples { return plane }
  top = rounded.top_of(around)
  if top.rise <= 0.0 or top.misfit > plane.max_arch_misfit() { return plane }
  Plane {
    z: plane.z + F32(top.rise),
    east: F32(top.east),
    north: F32(top.north),
    roughness: F32(top.misfit),
  }
}

// Sums over the samples, of their coordinates and of the products of those.
pub data Sums {
  count: F64 = 0.0,
  x: F64 = 0.0,
  y: F64 = 0.0,
  z: F64 = 0.0,
  xx: F64 = 0.0,
  xy: F64 = 0.0,
  yy: F64 = 0.0,
  xz: F64 = 0.0,
  yz: F64 = 0.0,
  zz: F64 = 0.0,
}

pub inline fn Sums.add(edit self, x: F64, y: F64, z: F64) {
  (@count, @x, @y, @z) = (@count + 1.0, @x + x, @y + y, @z + z)
  (@xx, @xy, @yy) = (@xx + x * x, @xy + x * y, @yy + y * y)
  (@xz, @yz, @zz) = (@xz + x * z, @yz + y * z, @zz + z * z)
}

// Samples that lie in a line say nothing of the slope across it. This makes that slope level.
const damping = 0.01

pub inline fn Sums.plane(self) -> Plane {
  share = 1.0 / @count
  (x, y, z) = (@x * share, @y * share, @z * share)
  (xx, xy, yy) = (@xx - @x * x + damping, @xy - @x * y, @yy - @y * y + damping)
  (xz, yz, zz) = (@xz - @x * z, @yz - @y * z, @zz - @z * z)

  inverse = 1.0 / (xx * yy - xy * xy)
  (east, north) = ((xz * yy - yz * xy) * inverse, (yz * xx - xz * xy) * inverse)

  // On a perfect plane, rounding can leave this just below zero.
  misfit = zz - east * xz - north * yz - damping * (east * east + north * north)
  Plane {
    z: F32(z - east * x - north * y),
    east: F32(east),
    north: F32(north),
    roughness: F32((if misfit > 0.0 { misfit } else { 0.0 }) * share).sqrt(),
  }
}
