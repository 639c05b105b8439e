// Wins back the slopes that lead up to a cliff's lip or a sharp crest, a row at a time.
//
// The lip of a cliff that faces uphill is a narrow top. So the filter shaves it off, and the slope
// behind it too, for up to a whole window. It does the same to both sides of a crest. Heights are
// in centimeters.
import masks
import ./blocks
import ./filter { Filter }
import ./knolls
import ./lips
import ./lows { Level, Lows, Nearby }
import ./opening
import ./picked
import ./regrowth { Regrowth }
import ./rings { Ring, Span }
import ./rounded { Offset }
import ./shapes { Shapes }

// The way up starts from firm ground. It leads over sloping cells that are rounded or were kept,
// and then over lips and crests, for as many cells as a tile's border allows.
pub const reach = regrowth.reach

// A cell is sloping if it's at least this far above a neighbor.
const min_over_neighbor = 15

// A step may go this far up or down, unless it's onto a sloping rounded cell, as on a knoll.
const max_flank_rise = 120

// Behind a tall face, firm ground is too far away. So the way also starts at a rounded cell from
// which the land falls evenly, as far as the widest window looks: by `min_even_fall` to
// `max_even_fall` in each `even_stride` cells, and by the same to within `max_unevenness`.
const even_stride = 4
const min_even_fall = 100
const max_even_fall = 380
const max_unevenness = 60

pub fn add_row(edit way: Regrowth, lows: Lows, filter: Filter, shapes: Shapes) {
  (verdicts, span, y) = (filter.verdicts, filter.verdicts.span, filter.verdicts.y)
  (heights, nearest) = (lows.heights.row(y, span), filter.nearest())
  way.add_row(verdicts.firm, lows.heights, y)

  for x in shapes.crests { way.add_candidate(x, max_flank_rise) }
  for (x, surface) in shapes.rounded {
    if verdicts.is_smooth(x) and is_even_slope(lows.heights, x, y) { way.add_start(x) }
    if is_sloping(heights[x - span.west], nearest[x - span.west]) {
      way.add_candidate(x, knolls.max_rounded_rise(surface))
    }
  }

  add_loose_and_lips(edit way, lows, filter)
}

// A cell that's a candidate already keeps its own step, even if it's on a lip.
simd fn add_loose_and_lips(edit way: Regrowth, lows: Lows, filter: Filter) {
  (verdicts, span, y) = (filter.verdicts, filter.verdicts.span, filter.verdicts.y)
  (heights, nearest) = (lows.heights.row(y, span), filter.nearest())
  nearby = Nearby.new(lows.heights, lows.places, span, y)
  var around = List<Offset>()
  for word in 0..span.size / 16 {
    if verdicts.loose[word] | verdicts.shaved[word] == 0 { continue }
    (at, west) = (16 * word, span.west + 16 * word)
    (height, lowest) = (blocks.load(heights, at), blocks.load(nearest, at))
    loose = verdicts.loose[word] & masks.bitmask_x16(k => is_sloping(height[k], lowest[k]))
    others = verdicts.shaved[word] & ~verdicts.raised[word] & ~way.candidates(west)
    found = loose | lips.among(others, nearby, at, edit around)
    picked.each_lane(found, k => way.add_candidate(west + k, max_flank_rise))
  }
}

inline fn is_sloping(height: Level, lowest_near: Level) -> Bool {
  height >= lowest_near + min_over_neighbor
}

// Its rows are short, so it's slower if it's inlined into a function with wider vectors.
simd fn is_even_slope(heights: Ring<Level>, x: Int, y: Int) -> Bool {
  var last = heights.at(x, y), least = max_even_fall, most = min_even_fall
  for radius in even_stride..=opening.reach / 2 by even_stride {
    var lowest = last
    for row in y - radius..=y + radius {
      for height in heights.row(row, Span { west: x, size: 1 }.grown(radius)) {
        lowest = min(lowest, height)
      }
    }

    fall = Int(last) - lowest
    (last, least, most) = (lowest, min(least, fall), max(most, fall))
    if least < min_even_fall or most > min(least + max_unevenness, max_even_fall) { return false }
  }

  true
}
