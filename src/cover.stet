// Grades how hard each cell is to run through.
//
// Of the pulses that get down to running height, the share that's stopped there says how thick the
// undergrowth is. That share doesn't depend on the canopy above, or on how often the plane flew by.

pub type Cover = unknown | open | forest | slow | walk | fight

// A cell is graded by the points within this many cells of it.
pub const reach = 3

// With fewer points than this on the ground or at running height, a share would be mostly luck.
const min_low_returns = 20

pub data Returns { ground: Size = 0, undergrowth: Size = 0, canopy: Size = 0 }

spec fn is_easy(cover: Cover) -> Bool { cover is :open | :forest }

// A number that vectors can work with: twice a Cover's, plus 1 if it has canopy enough for a
// forest.
pub type Grade = Int where 0 <= it < 12
pub type StoredGrade = u8 where it < 12

pub fn cover_in(grade: Grade) -> Cover { Cover.all[grade / 2] }
pub fn is_wooded(grade: Grade) -> Bool { grade % 2 == 1 }

// The rule as NOTES.md gives it.
pub spec fn cover_for(ground: Int, undergrowth: Int, canopy: Int) -> Cover {
  low = ground + undergrowth
  if low < 20 { return :unknown }
  if 100 * undergrowth >= 55 * low { return :fight }
  if 100 * undergrowth >= 35 * low { return :walk }
  if 100 * (undergrowth + 1) >= 15 * low { return :slow }
  easy_cover_for(low, canopy)
}

spec fn easy_cover_for(low: Int, canopy: Int) -> Cover {
  if 100 * canopy < 10 * (low + canopy) { :open } else { :forest }
}

pub spec fn grade_for(ground: Int, undergrowth: Int, canopy: Int) -> Grade {
  2 * Int(cover_for(ground, undergrowth, canopy))
    + Int(easy_cover_for(ground + undergrowth, canopy) == :forest)
}

// The grade of a cell whose ground is known.
pub inline fn grade(nearby: Returns) -> Grade {
  claim result == grade_for(nearby.ground, nearby.undergrowth, nearby.canopy)
  claim (cover_in(result) == :unknown) == (nearby.ground + nearby.undergrowth < 20)

  // Nobody is sent running where the laser hardly saw the ground, or mostly saw bushes.
  claim if is_easy(cover_in(result)) {
    nearby.ground >= 19 and nearby.ground > 5 * nearby.undergrowth
  }

  // Each test is a choice between values, and not a branch, so that it works in vectors.
  (low, stopped) = (nearby.ground + nearby.undergrowth, 100 * nearby.undergrowth)
  wooded = if 9 * nearby.canopy < low { 0 } else { 1 }
  var found = Int(Cover.open) + wooded

  // To be called easy, it has to stay easy with one more point in a bush, which matters if they're
  // few.
  found = if stopped + 100 >= 15 * low { Int(Cover.slow) } else { found }
  found = if stopped >= 35 * low { Int(Cover.walk) } else { found }
  found = if stopped >= 55 * low { Int(Cover.fight) } else { found }
  found = if low >= min_low_returns { found } else { Int(Cover.unknown) }
  2 * found + wooded
}
