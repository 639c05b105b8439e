// Blocks of 16 neighboring values, which a `simd fn` keeps in vectors.

pub type Lane = Int where 0 <= it < 16

pub inline fn load<T: Plain>(values: [T], at: Int) -> [T; 16] {
  require 0 <= at, at <= values.size - 16

  var block = [values[at]; 16]
  for k in 0..16 { block[k] = values[at + k] }
  block
}

pub inline fn store<T: Plain>(edit values: [T], at: Int, block: [T; 16]) {
  require 0 <= at, at <= values.size - 16

  for k in 0..16 { values[at + k] = block[k] }
}

pub inline fn of<T: Plain>(value_at: fn(Lane) -> T) -> [T; 16] {
  var block = [value_at(0); 16]
  for k in 0..16 { block[k] = value_at(k) }
  block
}

// These give `b` if either is a NaN. They take one instruction, where `min` and `max` take several.
pub inline fn lesser<T: Number>(a: T, b: T) -> T {
  if a < b { a } else { b }
}

pub inline fn greater<T: Number>(a: T, b: T) -> T {
  if a > b { a } else { b }
}
