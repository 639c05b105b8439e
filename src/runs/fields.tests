// Small made-up surveys, with their points at the same place in each cell. Lengths are in meters.
import math { pi }
import ../grid { Rect }
import ../las_files { Shot }

// It's `width` cells from west to east, and `depth` from south to north.
pub data Field { width: Int, depth: Int, shots: List<Shot> }

// Each cell has points of the given heights and classes.
pub fn classed_field(width: Int, depth: Int, shots_at: fn(Int, Int) -> List<(F64, u8)>) -> Field {
  var shots = List<Shot>()
  for y in 0..depth {
    for x in 0..width {
      for (height, class) in shots_at(x, y) { shots.push(Shot { x, y, height, class }) }
    }
  }

  Field { width, depth, shots }
}

const unclassed: u8 = 1

pub fn field(width: Int, depth: Int, heights_at: fn(Int, Int) -> List<F64>) -> Field {
  classed_field(width, depth, (x, y) => heights_at(x, y).map(height => (height, unclassed)))
}

pub fn level(side: Int) -> Field { field(side, side, (_, _) => [0.0]) }

// Low vegetation, which is class 3, is all that's under the east half.
pub fn wood() -> Field {
  classed_field(16, 16, (x, _) => [(0.0, if x < 8 { u8(2) } else { 3 }), (1.0, 4), (10.0, 5)])
}

pub fn Field.las(self) -> List<u8> { las_files.of(@shots) }

pub fn Field.moved(self, east: Int, north: Int) -> Field {
  Field { ..self, shots: @shots.map(shot => Shot { ..shot, x: shot.x + east, y: shot.y + north }) }
}

pub fn Field.with_shots(self, more: [Shot]) -> Field { Field { ..self, shots: @shots + more } }

pub fn Field.without(self, gap: Rect) -> Field {
  Field { ..self, shots: @shots.filter(shot => not gap.has(shot.x, shot.y)) }
}

// Puts the points of a square in the middle at this height, and in this class.
pub fn Field.with_middle(self, side: Int, height: F64, class: u8) -> Field {
  shots = @shots.map(shot => {
    is_inside = max((2 * shot.x + 1 - @width).abs(), (2 * shot.y + 1 - @depth).abs()) < side
    if is_inside { Shot { ..shot, height, class } } else { shot }
  })

  Field { ..self, shots }
}

// `count` more points in a cell, at this height above its first.
pub data Clump { x: Int, y: Int, count: Int = 8, height: F64 = 1.0 }

pub fn Field.with_clumps(self, clumps: [Clump]) -> Field {
  @with_shots(clumps.flat_map(clump => {
    ground = @shots.first_where(shot => (shot.x, shot.y) == (clump.x, clump.y))
      else panic("a clump stands on a point")
    List.filled(clump.count, Shot { ..ground, height: ground.height + clump.height })
  }))
}

// The owner's examples are LAS files written out as text, so none of their bytes is over 127. They
// start at this cell, and a height, in 2,048ths of a meter, is the nearest whose lowest byte fits.
// That moves it by up to 3 cm. A test with an example's exact answer needs the same points.
const examples_corner = 2_105_379

pub fn Field.as_in_examples(self) -> Field {
  shots = @shots.map(shot => Shot { ..shot, height: height_in_examples(shot.height) })
  Field { ..self, shots }.moved(examples_corner, examples_corner)
}

fn height_in_examples(meters: F64) -> F64 {
  units = (2048.0 * meters).round().to_int() else panic("a height is finite")
  moved = match units % 256 {
    128..=191 => units - units % 256 + 127
    192..=255 => units.round_up(256)
    else => units
  }

  F64((100 * moved + 1024) / 2048) / 100.0
}

// The height of a smooth ridge, at some distance from its crest.
pub fn ridge(height: F64, width: F64, distance: F64) -> F64 {
  height * (1.0 + (pi * min(2.0 * distance / width, 1.0)).cos()) / 2.0
}

// The height of a knoll of the same shape, east and north of its top.
pub fn knoll(height: F64, width: F64, east: F64, north: F64) -> F64 {
  ridge(height, width, east.hypot(north))
}
