// The points in the five by five cells around one, packed for fitting a rounded surface to them.
import masks
import ./blocks
import ./cubics { Patches, Verdict }
import ./lows { Level, Lows, vacant }
import ./planes { Plane, Samples }
import ./points
import ./rings { Ring, Span }
import ./rounded { Offset, Surface }

// A word for each cell, in rows of eight from the south. From its lowest bit, it has a point's
// offsets north and east in 64ths of a meter plus 256, a bit that's set, and its rise in
// centimeters. It's 0 where there's no point.
pub data Patch { words: [i32; 48] }

const middle = 2 * 8 + 2

inline fn word_of(east: i32, north: i32, rise: i32) -> i32 {
  (rise * (1 << 19)) | (1 << 18) | ((east + 256) << 9) | (north + 256)
}

inline fn offset_of(word: i32) -> Offset {
  Offset {
    east: F64(((word >> 9) & 511) - 256) / 64.0,
    north: F64((word & 511) - 256) / 64.0,
    rise: F64(word >> 19),
  }
}

// Two rows of a patch's cells. There's no sixth row, so the fifth stands in for it.
inline fn two_rows<T: Plain>(ring: Ring<T>, x: Int, y: Int, pair: Int) -> [T; 16] {
  span = Span { west: x - 2, size: 8 }
  (south, north) = (ring.row(y - 2 + 2 * pair, span), ring.row(min(y - 1 + 2 * pair, y + 2), span))
  var block = [south[0]; 16]
  for k in 0..8 { block[k] = south[k] }
  for k in 0..8 { block[8 + k] = north[k] }
  block
}

// Measures the lowest points around a cell from its own, and leaves out those that rise steeply.
// That's a crown or a wall, and says nothing about the ground under this cell. Returns none if
// there's a steep fall, since the cell isn't rounded then.
pub inline fn around_lowest(lows: Lows, x: Int, y: Int) -> Patch? {
  (own_height, own_place) = (lows.heights.at(x, y), i32(lows.places.at(x, y) & 1023))
  var patch = Patch { words: [0; 48] }, falls: u16 = 0
  for pair in 0..3 {
    (height, place) = (two_rows(lows.heights, x, y, pair), two_rows(lows.places, x, y, pair))
    east = blocks.of(k => i32(32 * (k % 8 - 2)) + i32((place[k] >> 5) & 31) - (own_place >> 5))
    north = blocks.of(k => i32(32 * (2 * pair + k / 8 - 2)) + i32(place[k] & 31) - (own_place & 31))

    // Any rise or fall of 10 m is steep, and a vacant cell counts as a rise.
    rise = blocks.of(k => {
      if k % 8 < 5 and 2 * pair + k / 8 < 5 {
        (height[k] - own_height).clamp(-1000, 1000)
      } else {
        1000
      }
    })

    steep = blocks.of(k => i32(rounded.is_steep(east[k], north[k], rise[k])))
    falls |= masks.bitmask_x16(k => (steep[k] != 0) & (rise[k] < 0))
    blocks.store(edit patch.words, 16 * pair, blocks.of(k => {
      if steep[k] != 0 { 0 } else { word_of(2 * east[k], 2 * north[k], rise[k]) }
    }))
  }

  if falls == 0 { patch } else { none }
}

// Returns what `rounded.surface_of` says of each patch from `around_lowest`.
pub fn surfaces_of(patches: [Patch]) -> List<Surface?> {
  var surfaces = List<Surface?>(), spread = Patches.new()
  var verdicts: [Verdict?; cubics.lanes] = [none; cubics.lanes]
  for group in patches.chunks(cubics.lanes) {
    spread_out(group, [0.0; cubics.lanes], edit spread)
    cubics.judge(edit spread, group.size, edit verdicts)
    for lane, patch in group {
      surfaces.push(match verdicts[lane] {
        some(:fits(surface)) => surface
        some(:misfit) => none
        some(:unsure) | none => surface_of(patch)
      })
    }
  }

  surfaces
}

// Puts each patch in a lane, with its points raised by `lift`. The last fills any lanes left over.
simd fn spread_out(group: [Patch], lift: cubics.Lanes, edit spread: Patches) {
  require 1 <= group.size <= cubics.lanes

  var words = [[i32(0); cubics.lanes]; cubics.slots]
  for lane in 0..cubics.lanes {
    patch = group[min(lane, group.size - 1)]
    for slot in 0..cubics.slots { words[slot][lane] = patch.words[slot / 5 * 8 + slot % 5] }
  }

  for slot in 0..cubics.slots {
    var east = [0.0; cubics.lanes], north = [0.0; cubics.lanes], rise = [0.0; cubics.lanes]
    for k in 0..cubics.lanes {
      offset = offset_of(words[slot][k])
      (east[k], north[k]) = (offset.east, offset.north)
      rise[k] = if words[slot][k] == 0 { cubics.absent } else { offset.rise + lift[k] }
    }

    (spread.east[slot], spread.north[slot], spread.rise[slot]) = (east, north, rise)
  }
}

fn surface_of(patch: Patch) -> Surface? {
  var around = List<Offset>()
  for at, word in patch.words {
    if word != 0 and at != middle { around.push(offset_of(word)) }
  }

  rounded.surface_of(around)
}

// A cell with no sample, under a rough plane from the samples within two cells.
pub data Gap { x: Int, plane: Plane }

const max_rise = 4000

// Returns false for each gap in row y that `planes.arched` is sure to leave as it is.
pub simd fn may_arch(samples: Samples, y: Int, gaps: [Gap]) -> List<Bool> {
  var answers = List<Bool>()
  if gaps.is_empty() { return answers }

  var spread = Patches.new(), group = [Patch { words: [0; 48] }; cubics.lanes]
  for part in gaps.chunks(cubics.lanes) {
    var lift = [0.0; cubics.lanes], is_too_tall = [false; cubics.lanes]
    for lane, gap in part {
      base = gap.plane.z.to_int_clamped(-points.max_height, points.max_height)
      lift[lane] = F64(base) - gap.plane.z
      is_too_tall[lane] = not around_center(samples, gap.x, y, i32(base), edit group[lane])
    }

    spread_out(group[..part.size], lift, edit spread)
    (rise, misfit) = cubics.tops(spread)
    for lane, gap in part {
      is_close = (rise[lane] > -0.1) & (misfit[lane] < gap.plane.max_arch_misfit() + 0.1)
      answers.push(is_too_tall[lane] | is_close)
    }
  }

  answers
}

// Measures the samples from a cell's center at the height `base`. Returns false if one doesn't fit
// in a patch.
inline fn around_center(
  samples: Samples,
  x: Int,
  y: Int,
  base: points.Height,
  edit patch: Patch,
) -> Bool {
  var too_far: u16 = 0
  for pair in 0..3 {
    (height, place) = (two_rows(samples.heights, x, y, pair), two_rows(samples.places, x, y, pair))
    steps = blocks.of(k => i32(place[k]))
    (columns, rows) = (blocks.of(k => i32(k % 8 - 2)), blocks.of(k => i32(2 * pair + k / 8 - 2)))
    east = blocks.of(k => 64 * columns[k] + 2 * ((steps[k] >> 5) & 31) - 31)
    north = blocks.of(k => 64 * rows[k] + 2 * (steps[k] & 31) - 31)
    rise = blocks.of(k => (height[k] - base).clamp(-max_rise, max_rise))
    is_used = blocks.of(k => i32((columns[k] <= 2) & (rows[k] <= 2) & (height[k] != vacant)))
    too_far |= masks.bitmask_x16(k => (is_used[k] != 0) & (rise[k].abs() == max_rise))
    blocks.store(edit patch.words, 16 * pair, blocks.of(k => {
      if is_used[k] != 0 { word_of(east[k], north[k], rise[k]) } else { 0 }
    }))
  }

  too_far == 0
}
