// The points in the five by five cells around one, packed for fitting a rounded surface to them.
import masks
import ./blocks
import ./cubics { Patches, Verdict }
import ./edges
import ./lows { Level, Nearby, Place, steps_east, steps_north, vacant }
import ./planes { Plane }
import ./points
import ./rounded { Offset, Surface }

// A word for each cell, in rows of eight from the south. From its lowest bit, it has a point's
// offsets north and east in 64ths of a meter plus 256, a bit that's set, and its rise in
// centimeters. It's 0 where there's no point.
pub data Patch { words: [i32; 48] }

const middle = 2 * 8 + 2

inline fn word_of(east: i32, north: i32, rise: i32) -> i32 {
  (rise * (1 << 19)) | (1 << 18) | ((east + 256) << 9) | (north + 256)
}

inline fn offset_of(word: i32) -> Offset {
  Offset {
    east: F64(((word >> 9) & 511) - 256) / 64.0,
    north: F64((word & 511) - 256) / 64.0,
    rise: F64(word >> 19),
  }
}

// Two rows of the cells around one: each one's point, in steps from the corner of the middle cell.
// The height is `vacant` in the words that a patch doesn't use.
data Pair { east: [Steps; 16], north: [Steps; 16], height: [Level; 16] }

inline fn pair_around<pair>(cells: Nearby, at: Size) -> Pair {
  (south, north) = (2 * pair - 2, 2 * pair - 1)
  height = joined(cells.heights_from(at - 2, south, 8), cells.heights_from(at - 2, north, 8))
  place = joined(cells.places_from(at - 2, south, 8), cells.places_from(at - 2, north, 8))
  Pair {
    east: blocks.of<Steps>(k => i32(32 * (k % 8 - 2)) + steps_east(place[k])),
    north: blocks.of<Steps>(k => i32(32 * (south + k / 8)) + steps_north(place[k])),
    height: blocks.of(k => if k % 8 < 5 and south + k / 8 <= 2 { height[k] } else { vacant }),
  }
}

type Steps = i32 where -64 <= it < 192

inline fn joined<T: Plain>(first: [T], second: [T]) -> [T; 16] {
  require first.size == 8, second.size == 8

  var block = [first[0]; 16]
  for k in 0..8 { block[k] = first[k] }
  for k in 0..8 { block[8 + k] = second[k] }
  block
}

// Measures the lowest points around a cell from its own, and leaves out those that rise steeply.
// That's a crown or a wall, and says nothing about the ground under this cell. Returns false if
// there's a steep fall, since the cell isn't rounded then.
pub inline fn around_lowest(lows: Nearby, at: Size, edit patch: Patch) -> Bool {
  (height, place) = (lows.heights_from(at, 0, 1)[0], lows.places_from(at, 0, 1)[0])
  falls = put_gentle(pair_around<0>(lows, at), height, place, edit patch.words[..16])
    | put_gentle(pair_around<1>(lows, at), height, place, edit patch.words[16..32])
    | put_gentle(pair_around<2>(lows, at), height, place, edit patch.words[32..])
  falls == 0
}

// Returns the lanes that fall steeply. A vacant cell counts as a steep rise.
inline fn put_gentle(pair: Pair, height: Level, place: Place, edit words: [i32]) -> u16 {
  (own_east, own_north) = (steps_east(place), steps_north(place))
  (east, north) =
    (blocks.of(k => pair.east[k] - own_east), blocks.of(k => pair.north[k] - own_north))
  rise = blocks.of(k => (pair.height[k] - height).clamp(-sheer, sheer))
  steep = blocks.of(k => i32(rounded.is_steep(east[k], north[k], rise[k])))
  blocks.store(edit words, 0, blocks.of(k => {
    if steep[k] != 0 { 0 } else { word_of(2 * east[k], 2 * north[k], rise[k]) }
  }))

  masks.bitmask_x16(k => (steep[k] != 0) & (rise[k] < 0))
}

// Within a patch, any greater rise or fall is steep too.
const sheer = 1000

// Returns what `rounded.surface_of` says of each patch from `around_lowest`.
pub fn surfaces_of(patches: [Patch]) -> List<Surface?> {
  var surfaces = List<Surface?>(), spread = Patches.new()
  var verdicts: [Verdict?; cubics.lanes] = [none; cubics.lanes]
  for group in patches.chunks(cubics.lanes) {
    spread_out(group, [0.0; cubics.lanes], edit spread)
    cubics.judge(edit spread, group.size, edit verdicts)
    for lane, patch in group {
      surfaces.push(match verdicts[lane] {
        some(:fits(surface)) => surface
        some(:misfit) => none
        some(:unsure) | none => surface_of(patch)
      })
    }
  }

  surfaces
}

// Puts each patch in a lane, with its points raised by `lift`. The last fills any lanes left over.
simd fn spread_out(group: [Patch], lift: cubics.Lanes, edit spread: Patches) {
  require 1 <= group.size <= cubics.lanes

  var words = [[i32(0); cubics.lanes]; cubics.slots]
  for lane in 0..cubics.lanes {
    patch = group[min(lane, group.size - 1)]
    for slot in 0..cubics.slots { words[slot][lane] = patch.words[slot / 5 * 8 + slot % 5] }
  }

  for slot in 0..cubics.slots {
    var east = [0.0; cubics.lanes], north = [0.0; cubics.lanes], rise = [0.0; cubics.lanes]
    for k in 0..cubics.lanes {
      offset = offset_of(words[slot][k])
      (east[k], north[k]) = (offset.east, offset.north)
      rise[k] = if words[slot][k] == 0 { cubics.absent } else { offset.rise + lift[k] }
    }

    (spread.east[slot], spread.north[slot], spread.rise[slot]) = (east, north, rise)
  }
}

fn surface_of(patch: Patch) -> Surface? {
  var around = List<Offset>()
  patch.unpack(edit around)
  rounded.surface_of(around)
}

// Gives the points around the middle one.
pub fn Patch.unpack(self, edit around: List<Offset>) {
  around.clear()
  for at, word in @words {
    if word != 0 and at != middle { around.push(offset_of(word)) }
  }
}

// Returns the lanes of a block that may be lips, by how many cells around each are about as high,
// and whether any is far lower.
pub inline fn may_be_lips(lows: Nearby, at: Size) -> u16 {
  own = blocks.load(lows.heights_from(at, 0, 16), 0)
  var on_top = [i32(0); 16], lowest = copy own
  for north in -2..=2 {
    row = lows.heights_from(at - 2, north, 20)
    for east in 0..5 {
      other = blocks.load(row, east)
      for k in 0..16 {
        on_top[k] = on_top[k] +% i32((other[k] - own[k]).abs() <= edges.lip_band)
        lowest[k] = min(lowest[k], other[k])
      }
    }
  }

  masks.bitmask_x16(
    k => (on_top[k] >= edges.min_lip_points) & (lowest[k] < own[k] - edges.lip_band)
  )
}

// Measures all the lowest points around a cell from its own.
pub fn measure_around(lows: Nearby, at: Size, edit around: List<Offset>) {
  (own_height, own_place) = (lows.heights_from(at, 0, 1)[0], lows.places_from(at, 0, 1)[0])
  around.clear()
  for north in -2..=2 {
    places = lows.places_from(at - 2, north, 5)
    for column, height in lows.heights_from(at - 2, north, 5) {
      if height == vacant or (column, north) == (2, 0) { continue }
      place = places[column]
      around.push(Offset {
        east: F64(32 * (column - 2) + steps_east(place) - steps_east(own_place)) / 32.0,
        north: F64(32 * north + steps_north(place) - steps_north(own_place)) / 32.0,
        rise: F64(height - own_height),
      })
    }
  }
}

// A cell with no sample, under a rough plane from the samples within two cells.
pub data Gap { at: Size, plane: Plane }

const max_rise = 4000

// Returns false for each gap that `planes.arched` is sure to leave as it is.
pub simd fn may_arch(samples: Nearby, gaps: [Gap]) -> List<Bool> {
  var answers = List<Bool>()
  if gaps.is_empty() { return answers }

  var spread = Patches.new(), group = [Patch { words: [0; 48] }; cubics.lanes]
  for part in gaps.chunks(cubics.lanes) {
    var lift = [0.0; cubics.lanes], is_too_tall = [false; cubics.lanes]
    for lane, gap in part {
      base = gap.plane.z.to_int_clamped(-points.max_height, points.max_height)
      lift[lane] = F64(base) - gap.plane.z
      is_too_tall[lane] = not around_center(samples, gap.at, i32(base), edit group[lane])
    }

    spread_out(group[..part.size], lift, edit spread)
    (rise, misfit) = cubics.tops(spread)
    for lane, gap in part {
      is_close = (rise[lane] > -0.1) & (misfit[lane] < gap.plane.max_arch_misfit() + 0.1)
      answers.push(is_too_tall[lane] | is_close)
    }
  }

  answers
}

// Measures the samples from a cell's center at the height `base`. Returns false if one doesn't fit
// in a patch.
inline fn around_center(samples: Nearby, at: Size, base: points.Height, edit patch: Patch) -> Bool {
  too_far = put_samples(pair_around<0>(samples, at), base, edit patch.words[..16])
    | put_samples(pair_around<1>(samples, at), base, edit patch.words[16..32])
    | put_samples(pair_around<2>(samples, at), base, edit patch.words[32..])
  too_far == 0
}

inline fn put_samples(pair: Pair, base: points.Height, edit words: [i32]) -> u16 {
  rise = blocks.of(k => (pair.height[k] - base).clamp(-max_rise, max_rise))
  blocks.store(edit words, 0, blocks.of(k => {
    word = word_of(2 * pair.east[k] - 31, 2 * pair.north[k] - 31, rise[k])
    if pair.height[k] == vacant { 0 } else { word }
  }))

  masks.bitmask_x16(k => (pair.height[k] != vacant) & (rise[k].abs() == max_rise))
}
