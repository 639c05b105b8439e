// Grades how hard each cell is to run through.
//
// Of the pulses that get down to running height, the share that's stopped there says how thick the
// undergrowth is. That share doesn't depend on the canopy above, or on how often the plane flew by.

pub type Cover = unknown | open | forest | slow | walk | fight

// A cell is graded by the points within this many cells of it.
pub const reach = 3

// With fewer points than this on the ground or at running height, a share would be mostly luck.
const min_low_returns = 20

pub data Returns { ground: Size = 0, undergrowth: Size = 0, canopy: Size = 0 }

spec fn is_easy(cover: Cover) -> Bool { cover is :open | :forest }

pub inline fn grade(is_ground_known: Bool, nearby: Returns) -> Cover {
  claim (result == :unknown) == (not is_ground_known or nearby.ground + nearby.undergrowth < 20)

  // Nobody is sent running where the laser hardly saw the ground, or mostly saw bushes.
  claim if is_easy(result) {
    is_ground_known and nearby.ground >= 19 and nearby.ground > 5 * nearby.undergrowth
  }

  low = nearby.ground + nearby.undergrowth
  if not is_ground_known or low < min_low_returns { return :unknown }

  stopped = 100 * nearby.undergrowth
  if stopped >= 55 * low { return :fight }
  if stopped >= 35 * low { return :walk }

  // To be called easy, it has to stay easy with one more point in a bush, which matters if they're
  // few.
  if stopped + 100 >= 15 * low { return :slow }
  if 10 * nearby.canopy < low + nearby.canopy { :open } else { :forest }
}
