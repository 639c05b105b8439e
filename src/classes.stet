// Says what a point hit, from its height above the ground, and keeps count.

pub table Class | label: Str {
  ground        | "ground"
  undergrowth   | "undergrowth"
  canopy        | "canopy"
  noise         | "below the ground"
  unplaced      | "over unknown ground"
  withheld      | "withheld by the surveyor"
}

// Running height, in centimeters above the ground.
const shin: F32 = 30.0
const head: F32 = 200.0

const noise_depth: F32 = 100.0

// Low bushes that passed for ground make a plane rough too, but seldom this rough.
const rock_roughness: F32 = 40.0

// Returns how far above a plane a point still counts as ground. A plane fits a rock face badly, and
// the rock that sticks out of it isn't a bush.
pub inline fn ground_band(roughness: F32) -> F32 {
  if roughness > rock_roughness { 2.0 * roughness } else { shin }
}

// Returns a Class's number. `clearance` is the height above the ground, or NaN if that's unknown.
// What the surveyor classed as an object isn't rock, so it never gets a wider band.
pub inline fn classify(clearance: F32, rock_band: F32, is_object: Bool) -> i32 {
  band = if is_object { shin } else { rock_band }
  above = if clearance <= head { number(:undergrowth) } else { number(:canopy) }
  is_noise = (clearance < -noise_depth) & (clearance < -band)
  below = if is_noise { number(:noise) } else { number(:ground) }
  if clearance.is_nan() { number(:unplaced) } else if clearance <= band { below } else { above }
}

inline fn number(class: Class) -> i32 { i32(Int(class)) }

// How many points there are of each class.
pub type Census { counts: [Int; 6] }

pub fn Census.new() -> Census {
  claim result.exact_total() == 0
  claim every class: Class { result.of(class) == 0 }

  Census { counts: [0; 6] }
}

pub fn Census.of(self, class: Class) -> Int { @counts[Int(class)] }

pub fn Census.total(self) -> Int {
  claim result == @exact_total()

  @counts.sum()
}

pub spec fn Census.exact_total(self) -> Int {
  @of(:ground) + @of(:undergrowth) + @of(:canopy) + @of(:noise) + @of(:unplaced) + @of(:withheld)
}

pub inline fn Census.add(edit self, class: Class, count: Size = 1) {
  claim @exact_total() == (old self).exact_total() + count
  claim every other: Class {
    @of(other) == (old self).of(other) + if other == class { count } else { 0 }
  }

  @counts[Int(class)] += count
}

pub fn Census.merge(edit self, other: Census) {
  claim every class: Class { @of(class) == (old self).of(class) + other.of(class) }
  claim @exact_total() == (old self).exact_total() + other.exact_total()

  for index, count in other.counts { @counts[index] += count }
}

fn class_at(z: i32, roughness: F32 = 0.0, is_object: Bool = false) -> Class {
  Class.all[classify(F32(z), ground_band(roughness), is_object)]
}

expect [-101, -100, 30, 31, 200, 201].map(z => class_at(i32(z)))
  == [:noise, :ground, :ground, :undergrowth, :undergrowth, :canopy]

expect class_at(-150, roughness: 80.0) == :ground and class_at(150, roughness: 80.0) == :ground
expect class_at(60, roughness: 40.0) == :undergrowth
expect class_at(150, roughness: 80.0, is_object: true) == :undergrowth
expect classify(F32.nan(), shin, false) == number(:unplaced)
