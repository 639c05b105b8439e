// Says what a point hit, from its height above the ground, and keeps count.
import ./points { Point }
import ./planes { Plane }

pub table Class | label: Str {
  ground        | "ground"
  undergrowth   | "undergrowth"
  canopy        | "canopy"
  noise         | "below the ground"
  unplaced      | "over unknown ground"
  withheld      | "withheld by the surveyor"
}

// Running height, in centimeters above the ground.
const shin: F32 = 30.0
const head: F32 = 200.0

const noise_depth: F32 = 100.0

// Low bushes that passed for ground make a plane rough too, but seldom this rough.
const rock_roughness: F32 = 40.0

pub inline fn classify(point: Point, ground: Plane?) -> Class {
  plane = ground else return :unplaced
  clearance = F32(point.z)
    - plane.z
    - plane.east * points.off_center(point.x)
    - plane.north * points.off_center(point.y)

  // A plane fits a rock face badly, and the rock that sticks out of it isn't a bush.
  doubt = if plane.roughness > rock_roughness { 2.0 * plane.roughness } else { 0.0 }
  if clearance < -max(noise_depth, doubt) { return :noise }
  if clearance <= max(shin, doubt) { return :ground }
  if clearance <= head { :undergrowth } else { :canopy }
}

// How many points there are of each class.
pub type Census { counts: [Int; 6] }

pub fn Census.new() -> Census {
  claim result.total() == 0

  Census { counts: [0; 6] }
}

pub fn Census.of(self, class: Class) -> Int { @counts[Int(class)] }
pub fn Census.total(self) -> Int { @counts.sum() }

pub inline fn Census.add(edit self, class: Class, count: Size = 1) {
  claim @total() == (old self).total() + count
  claim every other: Class {
    @of(other) == (old self).of(other) + if other == class { count } else { 0 }
  }

  @counts[Int(class)] += count
}

pub fn Census.merge(edit self, other: Census) {
  claim every class: Class { @of(class) == (old self).of(class) + other.of(class) }

  for index, count in other.counts { @counts[index] += count }
}

fn class_at(z: i32, roughness: F32 = 0.0) -> Class {
  classify(Point { x: 0, y: 0, z }, Plane { z: 0.0, east: 0.0, north: 0.0, roughness })
}

expect [-101, -100, 30, 31, 200, 201].map(z => class_at(i32(z)))
  == [:noise, :ground, :ground, :undergrowth, :undergrowth, :canopy]

expect class_at(-150, roughness: 80.0) == :ground and class_at(150, roughness: 80.0) == :ground
expect class_at(60, roughness: 40.0) == :undergrowth
expect classify(Point { x: 0, y: 0, z: 0 }, none) == :unplaced

test "the uphill side of a steep cell is still ground" {
  slope = Plane { z: 0.0, east: 100.0, north: 0.0, roughness: 0.0 }
  expect classify(Point { x: 31, y: 0, z: 48 }, slope) == :ground
  expect classify(Point { x: 0, y: 0, z: 0 }, slope) == :undergrowth
}
