// Grades how hard each cell is to run through.
//
// Of the pulses that get down to running height, the share that's stopped there says how thick the
// undergrowth is. That share doesn't depend on the canopy above, or on how often the plane flew by.

pub type Cover = unknown | open | forest | slow | walk | fight

// A cell is graded by the points within this many cells of it.
pub const reach = 3

// With fewer points than this on the ground or at running height, a share would be mostly luck.
const min_low_returns = 20

pub data Returns { ground: Size = 0, undergrowth: Size = 0, canopy: Size = 0 }

spec fn is_easy(cover: Cover) -> Bool { cover is :open | :forest }

// A Cover's number, which vectors can work with.
pub type Grade = Int where 0 <= it < 6
pub type StoredGrade = u8 where it < 6

// The rule as NOTES.md gives it.
pub spec fn cover_for(ground: Int, undergrowth: Int, canopy: Int) -> Cover {
  low = ground + undergrowth
  if low < 20 { return :unknown }
  if 100 * undergrowth >= 55 * low { return :fight }
  if 100 * undergrowth >= 35 * low { return :walk }
  if 100 * (undergrowth + 1) >= 15 * low { return :slow }
  if 100 * canopy < 10 * (low + canopy) { :open } else { :forest }
}

// The grade of a cell whose ground is known.
pub inline fn grade(nearby: Returns) -> Grade {
  claim Cover.all[result] == cover_for(nearby.ground, nearby.undergrowth, nearby.canopy)
  claim (Cover.all[result] == :unknown) == (nearby.ground + nearby.undergrowth < 20)

  // Nobody is sent running where the laser hardly saw the ground, or mostly saw bushes.
  claim if is_easy(Cover.all[result]) {
    nearby.ground >= 19 and nearby.ground > 5 * nearby.undergrowth
  }

  // Each test is a choice between values, and not a branch, so that it works in vectors.
  (low, stopped) = (nearby.ground + nearby.undergrowth, 100 * nearby.undergrowth)
  var found = if 9 * nearby.canopy < low { Int(Cover.open) } else { Int(Cover.forest) }

  // To be called easy, it has to stay easy with one more point in a bush, which matters if they're
  // few.
  found = if stopped + 100 >= 15 * low { Int(Cover.slow) } else { found }
  found = if stopped >= 35 * low { Int(Cover.walk) } else { found }
  found = if stopped >= 55 * low { Int(Cover.fight) } else { found }
  if low >= min_low_returns { found } else { Int(Cover.unknown) }
}
