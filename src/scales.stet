// Turns the whole numbers in a LAS record into meters, or straight into a Point's units.
must not panic

import masks
import ./blocks
import ./points

pub data Axis { scale: F64, offset: F64 }

pub inline fn Axis.meters(self, stored: i32) -> F64 { F64(stored) * @scale + @offset }

// Most files count in centimeters or millimeters, from an offset that's a whole number of them.
// Then integers give the same answers as floats do, whose errors are too small to cross a boundary.
//
// This is for the `count` stored numbers from `first` on, and the first of them gives `base`.
pub data Shortcut { first: i32 = 0, count: Reach = 0, base: Base = 0, factor: u32 = 0 }

type Reach = u32 where it <= 1 << 26
type Base = i32 where it <= 0x7fff_ffff - (1 << 26)

data Counting { per_meter: PerMeter, offset: Units }
type PerMeter = Int where 64 <= it <= 1000
type Units = Int where -(1 << 36) <= it <= 1 << 36

fn Axis.counting(self) -> Counting? {
  per_meter = try (1.0 / @scale).round().to_int(64, 1000)
  offset = try (@offset * F64(per_meter)).round().to_int(-(1 << 36), 1 << 36)
  if 1.0 / F64(per_meter) != @scale or F64(offset) / F64(per_meter) != @offset { return none }
  if @offset.abs() > 1.0e8 { return none }
  Counting { per_meter, offset }
}

// Covers 2 km or more each way from `near`. Within that, the factor's rounding adds up to less than
// the gap between a stored number's place and the next step.
pub fn Axis.shortcut_to_steps(self, near: i32) -> Shortcut {
  Counting { per_meter, offset } = @counting() else return Shortcut {}
  count = (1 << 32) / per_meter
  meter = (offset + near - count / 2).floor_div(per_meter)
  first = i32.of(meter * per_meter - offset) else return Shortcut {}
  Shortcut {
    first,
    count: Reach.of(min(count, 0x7fff_ffff - Int(first))) else return Shortcut {},
    base: Base.of(meter * points.steps_per_cell) else return Shortcut {},
    factor: u32.of((points.steps_per_cell << 32).ceil_div(per_meter)) else return Shortcut {},
  }
}

pub fn Axis.shortcut_to_centimeters(self) -> Shortcut {
  Counting { per_meter: 100, offset } = @counting() else return Shortcut {}
  first = i32.of(-points.max_height - offset) else return Shortcut {}
  count = Reach.of(min(2 * points.max_height, 0x7fff_ffff - Int(first))) else return Shortcut {}
  Shortcut { first, count, base: -points.max_height }
}

// Turns stored numbers into steps. It returns false, and leaves them, unless it covers them all.
pub inline fn Shortcut.scale(self, edit block: [i32; 16]) -> Bool {
  past = try_past(self, block) else return false
  steps = blocks.of(k => u32((u64(past[k]) * u64(@factor)) >> 32))
  block = blocks.of(k => @base + i32(steps[k]))
  true
}

// The same for centimeters.
pub inline fn Shortcut.shift(self, edit block: [i32; 16]) -> Bool {
  past = try_past(self, block) else return false
  block = blocks.of(k => @base + i32(past[k]))
  true
}

// Returns how far each number is past the first. One that's before it wraps to beyond the count.
inline fn try_past(shortcut: Shortcut, block: [i32; 16]) -> [Reach; 16]? {
  past = blocks.of(k => u32.wrap(block[k]) -% u32.wrap(shortcut.first))
  if masks.bitmask_x16(k => past[k] >= shortcut.count) != 0 { return none }
  blocks.of<Reach>(k => min(past[k], shortcut.count))
}
