// Finds the cells on a cliff's lip. Vectors rule out most, and `edges.is_lip` judges the rest.
import masks
import ./blocks
import ./edges
import ./lows { Nearby, steps_east, steps_north, vacant }
import ./picked
import ./rounded { Offset }

// Returns the lips among some lanes of a block. `around` is scratch space.
pub inline fn among(lanes: u16, lows: Nearby, at: Size, edit around: List<Offset>) -> u16 {
  if lanes == 0 { return 0 }

  var found: u16 = 0
  picked.each_lane(lanes & may_be_lips(lows, at), k => {
    measure_around(lows, at + k, edit around)
    if edges.is_lip(around) { found |= 1 << k }
  })

  found
}

// Returns the lanes of a block that may be lips, by how many cells around each are about as high,
// and whether any is far lower.
inline fn may_be_lips(lows: Nearby, at: Size) -> u16 {
  own = blocks.load(lows.heights_from(at, 0, 16), 0)
  var on_top = [i32(0); 16], lowest = copy own
  for north in -2..=2 {
    row = lows.heights_from(at - 2, north, 20)
    for east in 0..5 {
      other = blocks.load(row, east)
      for k in 0..16 {
        on_top[k] = on_top[k] +% i32((other[k] - own[k]).abs() <= edges.lip_band)
        lowest[k] = min(lowest[k], other[k])
      }
    }
  }

  masks.bitmask_x16(
    k => (on_top[k] >= edges.min_lip_points) & (lowest[k] < own[k] - edges.lip_band)
  )
}

// Measures all the lowest points around a cell from its own.
fn measure_around(lows: Nearby, at: Size, edit around: List<Offset>) {
  (own_height, own_place) = (lows.heights_from(at, 0, 1)[0], lows.places_from(at, 0, 1)[0])
  around.clear()
  for north in -2..=2 {
    places = lows.places_from(at - 2, north, 5)
    for column, height in lows.heights_from(at - 2, north, 5) {
      if height == vacant or (column, north) == (2, 0) { continue }
      place = places[column]
      around.push(Offset {
        east: F64(32 * (column - 2) + steps_east(place) - steps_east(own_place)) / 32.0,
        north: F64(32 * north + steps_north(place) - steps_north(own_place)) / 32.0,
        rise: F64(height - own_height),
      })
    }
  }
}
