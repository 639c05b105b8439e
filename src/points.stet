// Laser points, in whole numbers, so that no result depends on the order of a sum.

// A cell is a meter wide, and a point's place in it is kept to about 3 cm.
pub const step_bits = 5
pub const steps_per_cell = 1 << step_bits

// Steps east or north. This reaches 67,000 km, which covers eastings that begin with a zone number.
pub type Position = i32

// Centimeters, up to 167 km either way. An F32 holds each of these exactly.
pub const max_height = (1 << 24) - 1
pub type Height = i32 where -max_height <= it <= max_height

// `is_object` says that the surveyor classed it as vegetation or a building, so it can't be used to
// find the ground.
pub data Point { x: Position, y: Position, z: Height, is_object: Bool = false }

// Returns none for a place that isn't on Earth.
pub inline fn Point.from_meters(x: F64, y: F64, z: F64) -> Point? {
  height = try centimeters_in(z).to_int(-max_height, max_height)
  Point { x: try position_of(x), y: try position_of(y), z: i32(height) }
}

inline fn position_of(meters: F64) -> Position? {
  i32(try steps_in(meters).to_int(i32.min_value(), i32.max_value()))
}

// Scaling can leave a whole number of meters a hair short, which would be in the wrong cell.
pub inline fn steps_in(meters: F64) -> F64 { (meters * F64(steps_per_cell) + 0.0001).floor() }

pub inline fn centimeters_in(meters: F64) -> F64 { (meters * 100.0 + 0.5).floor() }

pub const batch_size = 1024

// Up to `batch_size` points, laid out for vectors. The rest of each array is room for a last block.
pub data Batch {
  count: BatchCount = 0,
  x: [Position; batch_size + 32] = [0; batch_size + 32],
  y: [Position; batch_size + 32] = [0; batch_size + 32],
  z: [Height; batch_size + 32] = [0; batch_size + 32],
  is_object: [Bool; batch_size + 32] = [false; batch_size + 32],
}

pub type BatchCount = Int where 0 <= it <= batch_size

pub inline fn Batch.put(edit self, at: Int, point: Point) {
  require 0 <= at < batch_size + 32

  (@x[at], @y[at], @z[at], @is_object[at]) = (point.x, point.y, point.z, point.is_object)
}

pub inline fn Batch.point(self, at: Int) -> Point {
  require 0 <= at < batch_size + 32

  Point { x: @x[at], y: @y[at], z: @z[at], is_object: @is_object[at] }
}

pub spec fn Batch.points(self) -> [Point] {
  claim result.size == @count
  claim every at in 0..@count { result[at] == @point(at) }

  range_list(0, @count).map(at => @point(at))
}

pub inline fn Point.cell_x(self) -> Int { Int(@x) >> step_bits }
pub inline fn Point.cell_y(self) -> Int { Int(@y) >> step_bits }

// Returns how many meters east or north of its cell's center a position is.
pub inline fn off_center(position: Int) -> F32 {
  (F32(position & (steps_per_cell - 1)) + 0.5) / F32(steps_per_cell) - 0.5
}

// The same as `off_center`, in one instruction, for steps from 0 to 31.
pub inline fn step_offset(steps: i32) -> F32 { F32(steps).mul_add(1.0 / 32.0, 0.5 / 32.0 - 0.5) }

fn cell_of(x: F64, y: F64) -> (Int, Int)? {
  point = try Point.from_meters(x, y, 0.0)
  (point.cell_x(), point.cell_y())
}

expect Point.from_meters(1.5, -2.0, 12.345678) == Point { x: 48, y: -64, z: 1235 }
expect cell_of(0.999, -0.001) == (0, -1)
expect cell_of(6_999_999.999999999, 33_500_000.0) == (7_000_000, 33_500_000)
expect cell_of(1.0e8, 0.0) is none
expect Point.from_meters(0.0, 0.0, F64.infinity()) is none
expect off_center(0) == -off_center(-1)

test "both ways to measure from a cell's center agree" {
  steps = each(0..steps_per_cell)
  expect step_offset(i32(steps)) == off_center(steps)
}
