// Packs the points in the five by five cells around one, and fits rounded surfaces to many such
// neighborhoods at once.
import masks
import ./blocks
import ./cubics { LanePoints, Verdict }
import ./lows { Level, Nearby, Place, steps_east, steps_north, vacant }
import ./points
import ./rounded { Offset, Surface }

// A word for each cell, in rows of eight from the south. From its lowest bit, it has a point's
// offsets north and east in 64ths of a meter plus 256, a bit that's set, and its rise in
// centimeters. It's 0 where there's no point.
pub type Neighborhood { words: [i32; 48] }

pub inline fn Neighborhood.empty() -> Neighborhood { Neighborhood { words: [0; 48] } }

const middle = 2 * 8 + 2

inline fn word_of(east: i32, north: i32, rise: i32) -> i32 {
  (rise * (1 << 19)) | (1 << 18) | ((east + 256) << 9) | (north + 256)
}

inline fn offset_of(word: i32) -> Offset {
  Offset {
    east: F64(((word >> 9) & 511) - 256) / 64.0,
    north: F64((word & 511) - 256) / 64.0,
    rise: F64(word >> 19),
  }
}

// Two rows of the cells around one: each one's point, in steps from the corner of the middle cell.
// The height is `vacant` in the words that a neighborhood doesn't use.
data Pair { east: [Steps; 16], north: [Steps; 16], height: [Level; 16] }

inline fn pair_around<pair>(cells: Nearby, at: Size) -> Pair {
  (south, north) = (2 * pair - 2, 2 * pair - 1)
  height = joined(cells.heights_from(at - 2, south, 8), cells.heights_from(at - 2, north, 8))
  place = joined(cells.places_from(at - 2, south, 8), cells.places_from(at - 2, north, 8))
  Pair {
    east: blocks.of<Steps>(k => i32(32 * (k % 8 - 2)) + steps_east(place[k])),
    north: blocks.of<Steps>(k => i32(32 * (south + k / 8)) + steps_north(place[k])),
    height: blocks.of(k => if k % 8 < 5 and south + k / 8 <= 2 { height[k] } else { vacant }),
  }
}

type Steps = i32 where -64 <= it < 192

inline fn joined<T: Plain>(first: [T], second: [T]) -> [T; 16] {
  require first.size == 8, second.size == 8

  var block = [first[0]; 16]
  for k in 0..8 { block[k] = first[k] }
  for k in 0..8 { block[8 + k] = second[k] }
  block
}

// Measures the lowest points around a cell from its own, and leaves out those that rise steeply.
// That's a crown or a wall, and says nothing about the ground under this cell. Returns false if
// there's a steep fall, since the cell isn't rounded then.
pub inline fn around_lowest(lows: Nearby, at: Size, edit neighborhood: Neighborhood) -> Bool {
  (height, place) = (lows.heights_from(at, 0, 1)[0], lows.places_from(at, 0, 1)[0])
  falls = put_gentle(pair_around<0>(lows, at), height, place, edit neighborhood.words[..16])
    | put_gentle(pair_around<1>(lows, at), height, place, edit neighborhood.words[16..32])
    | put_gentle(pair_around<2>(lows, at), height, place, edit neighborhood.words[32..])
  falls == 0
}

// Returns the lanes that fall steeply. A vacant cell counts as a steep rise.
inline fn put_gentle(pair: Pair, height: Level, place: Place, edit words: [i32]) -> u16 {
  (own_east, own_north) = (steps_east(place), steps_north(place))
  (east, north) =
    (blocks.of(k => pair.east[k] - own_east), blocks.of(k => pair.north[k] - own_north))
  rise = blocks.of(k => (pair.height[k] - height).clamp(-sheer, sheer))
  steep = blocks.of(k => i32(rounded.is_steep(east[k], north[k], rise[k])))
  blocks.store(edit words, 0, blocks.of(k => {
    if steep[k] != 0 { 0 } else { word_of(2 * east[k], 2 * north[k], rise[k]) }
  }))

  masks.bitmask_x16(k => (steep[k] != 0) & (rise[k] < 0))
}

// Within a neighborhood, any greater rise or fall is steep too.
const sheer = 1000

// A word holds no greater rise or fall.
const max_rise = 4000

// Measures the samples from a cell's center at the height `base`. Returns false if one doesn't fit
// in a neighborhood.
pub inline fn around_center(
  samples: Nearby,
  at: Size,
  base: points.Height,
  edit neighborhood: Neighborhood,
) -> Bool {
  too_far = put_samples(pair_around<0>(samples, at), base, edit neighborhood.words[..16])
    | put_samples(pair_around<1>(samples, at), base, edit neighborhood.words[16..32])
    | put_samples(pair_around<2>(samples, at), base, edit neighborhood.words[32..])
  too_far == 0
}

inline fn put_samples(pair: Pair, base: points.Height, edit words: [i32]) -> u16 {
  rise = blocks.of(k => (pair.height[k] - base).clamp(-max_rise, max_rise))
  blocks.store(edit words, 0, blocks.of(k => {
    word = word_of(2 * pair.east[k] - 31, 2 * pair.north[k] - 31, rise[k])
    if pair.height[k] == vacant { 0 } else { word }
  }))

  masks.bitmask_x16(k => (pair.height[k] != vacant) & (rise[k].abs() == max_rise))
}

// Gives the points around the middle one.
pub fn Neighborhood.unpack(self, edit around: List<Offset>) {
  around.clear()
  for at, word in @words {
    if word != 0 and at != middle { around.push(offset_of(word)) }
  }
}

// Returns what `rounded.surface_of` says of each neighborhood from `around_lowest`.
pub fn surfaces_of(neighborhoods: [Neighborhood]) -> List<Surface?> {
  var surfaces = List<Surface?>(), spread = LanePoints.new()
  var verdicts: [Verdict?; cubics.lanes] = [none; cubics.lanes]
  for group in neighborhoods.chunks(cubics.lanes) {
    spread_out(group, [0.0; cubics.lanes], edit spread)
    cubics.judge(edit spread, group.size, edit verdicts)
    for lane, neighborhood in group {
      surfaces.push(match verdicts[lane] {
        some(:fits(surface)) => surface
        some(:misfit) => none
        some(:unsure) | none => surface_of(neighborhood)
      })
    }
  }

  surfaces
}

// Puts each neighborhood in a lane, with its points raised by `lift`. The last fills any lanes left
// over.
pub simd fn spread_out(group: [Neighborhood], lift: cubics.Lanes, edit spread: LanePoints) {
  require 1 <= group.size <= cubics.lanes

  var words = [[i32(0); cubics.lanes]; cubics.slots]
  for lane in 0..cubics.lanes {
    neighborhood = group[min(lane, group.size - 1)]
    for slot in 0..cubics.slots {
      words[slot][lane] = neighborhood.words[slot / 5 * 8 + slot % 5]
    }
  }

  for slot in 0..cubics.slots {
    var east = [0.0; cubics.lanes], north = [0.0; cubics.lanes], rise = [0.0; cubics.lanes]
    for k in 0..cubics.lanes {
      offset = offset_of(words[slot][k])
      (east[k], north[k]) = (offset.east, offset.north)
      rise[k] = if words[slot][k] == 0 { cubics.absent } else { offset.rise + lift[k] }
    }

    (spread.east[slot], spread.north[slot], spread.rise[slot]) = (east, north, rise)
  }
}

fn surface_of(neighborhood: Neighborhood) -> Surface? {
  var around = List<Offset>()
  neighborhood.unpack(edit around)
  rounded.surface_of(around)
}
