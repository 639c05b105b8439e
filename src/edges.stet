// Tells the sharp edges of bare rock, which no rounded surface fits, from the lowest points around
// a cell. Heights are in centimeters.
import ./planes { Plane, Sums }
import ./rounded { Offset }

// A slope of 40 degrees, for each meter.
const max_slope: F32 = 84.0

// The points this close to a lip's own height are on its top. That leaves out the foot of a 3 m
// face on a slope of 20 degrees, even from the far corner of the cells that are looked at.
pub const lip_band = 140
pub const min_lip_points = 8

// The foot has to be this far below the top's plane, which is more than any thicket is high.
const min_face = 240.0

// The filter leaves a level lip alone.
const min_lip_slope: F32 = 10.0

// Whether the middle cell's lowest point is on an even slope that ends in a sheer face. `around`
// has those of the other cells within `rounded.reach`.
pub fn is_lip(around: [Offset]) -> Bool {
  var sums = Sums { count: 1.0 }
  for point in around {
    if point.rise.abs() <= F64(lip_band) { sums.add(point.east, point.north, point.rise) }
  }

  top = sums.plane()
  sums.count >= F64(min_lip_points)
    and top.roughness <= rounded.max_misfit
    and min_lip_slope <= top.slope() <= max_slope
    and around.any(point => point.rise < -F64(lip_band) and gap(top, point) <= -min_face)
}

// Two planes follow more shapes than a rounded surface does, so they have to fit more closely.
const max_crest_misfit = 6.0

// The fit starts from a crest that's this many meters off the middle of the points, and then moves
// it a few times.
const first_shifts = [0.0, -1.0, 1.0]
const rounds = 3

// Whether the middle cell's lowest point is on one of two even slopes that meet in a crest.
// `around` has those of the other cells that aren't steep.
pub fn is_crest(around: [Offset]) -> Bool {
  if around.size + 1 < rounded.min_points { return false }
  bend = bend_of(around) else return false
  for shift in first_shifts {
    var sides = sides_of(around, point => bend.across(point) > shift), last_misfit = F64.infinity()
    for _ in 0..rounds {
      (first, second) = sides else break
      misfit = around.sum(point => max(gap(first, point), gap(second, point)).powi(2))
        + max(gap(first, rounded.middle), gap(second, rounded.middle)).powi(2)
      if misfit <= max_crest_misfit * max_crest_misfit * F64(around.size + 1)
          and max(first.slope(), second.slope()) <= max_slope {
        return true
      }

      if misfit >= last_misfit { break }
      last_misfit = misfit

      // The ground is the lower of the two planes.
      sides = sides_of(around, point => gap(second, point) > gap(first, point))
    }
  }

  false
}

// The middle of some points, and the direction in which they bend down the most.
data Bend { middle_east: F64, middle_north: F64, east: F64, north: F64 }

inline fn Bend.across(self, point: Offset) -> F64 {
  (point.east - @middle_east) * @east + (point.north - @middle_north) * @north
}

// Returns none unless a bend explains much of how the points differ from one plane. That rules out
// most bushes at little cost.
fn bend_of(around: [Offset]) -> Bend? {
  var sums = Sums { count: 1.0 }
  for point in around { sums.add(point.east, point.north, point.rise) }
  (plane, middle_east, middle_north) = (sums.plane(), sums.x / sums.count, sums.y / sums.count)

  var xx = 0.0, xy = 0.0, yy = 0.0
  each_point(around, point => {
    (x, y, above) = (point.east - middle_east, point.north - middle_north, gap(plane, point))
    (xx, xy, yy) = (xx + above * x * x, xy + above * x * y, yy + above * y * y)
  })

  // That's minus the least eigenvalue of those sums.
  sag = (((xx - yy) / 2.0).powi(2) + xy * xy).sqrt() - (xx + yy) / 2.0
  if sag < sums.count * plane.roughness { return none }
  angle = (-2.0 * xy).atan2(yy - xx) / 2.0
  Bend { middle_east, middle_north, east: angle.cos(), north: angle.sin() }
}

// Fits a plane to the points on each side, if both have three or more.
inline fn sides_of(around: [Offset], is_on_second: fn(Offset) -> Bool) -> (Plane, Plane)? {
  var sums = [Sums {}; 2]
  each_point(
    around,
    point => sums[Int(is_on_second(point))].add(point.east, point.north, point.rise),
  )
  if min(sums[0].count, sums[1].count) < 3.0 { return none }
  (sums[0].plane(), sums[1].plane())
}

inline fn each_point(around: [Offset], visit: fn(Offset)) {
  visit(rounded.middle)
  for point in around { visit(point) }
}

// Returns how far a point is above a plane.
inline fn gap(plane: Plane, point: Offset) -> F64 {
  point.rise - plane.z - plane.east * point.east - plane.north * point.north
}
