// Tells the sharp edges of bare rock, which no rounded surface fits, from the lowest points around
// a cell. Heights are in centimeters.
import ./planes { Plane, Sums }
import ./rounded { Offset }

// A slope of 40 degrees, for each meter.
const max_slope: F32 = 84.0

// The points this close to a lip's own height are on its top. That leaves out the foot of a 3 m
// face on a slope of 20 degrees, even from the far corner of the cells that are looked at.
pub const lip_band = 140
pub const min_lip_points = 8

// The foot has to be this far below the top's plane, which is more than any thicket is high.
const min_face = 240.0

// The filter leaves a level lip alone.
const min_lip_slope: F32 = 10.0

// Whether the middle cell's lowest point is on an even slope that ends in a sheer face. `around`
// has those of the other cells within `rounded.reach`.
pub fn is_lip(around: [Offset]) -> Bool {
  var sums = Sums { count: 1.0 }
  for point in around {
    if point.rise.abs() <= F64(lip_band) { sums.add(point.east, point.north, point.rise) }
  }

  top = sums.plane()
  sums.count >= F64(min_lip_points)
    and top.roughness <= rounded.max_misfit
    and min_lip_slope <= top.slope() <= max_slope
    and around.any(point => point.rise < -F64(lip_band) and gap(top, point) <= -min_face)
}

// Returns how far a point is above a plane.
inline fn gap(plane: Plane, point: Offset) -> F64 {
  point.rise - plane.z - plane.east * point.east - plane.north * point.north
}
