// Wins back the slopes that lead up to a cliff's lip or a sharp crest, a row at a time.
//
// The lip of a cliff that faces uphill is a narrow top. So the filter shaves it off, and the slope
// behind it too, for up to a whole window. It does the same to both sides of a crest. Heights are
// in centimeters.
import masks
import ./blocks
import ./edges
import ./filter { Filter, Verdicts }
import ./grid { Rect }
import ./lips
import ./lows { Level, Lows, Nearby }
import ./opening
import ./neighborhoods { Neighborhood }
import ./picked
import ./regrowth { Regrowth }
import ./rings { Ring, Span }
import ./rounded { Offset }

// The way up starts from firm ground. It leads over cells that are at least `min_rise` above a
// neighbor, and are rounded or were kept, and then over lips and crests.
const min_rise = 15
const max_step = 120

// Behind a tall face, firm ground is too far away. So the way also starts at a rounded cell from
// which the land falls evenly, as far as the widest window looks: by `min_even_fall` to
// `max_even_fall` in each `even_stride` cells, and by the same to within `max_unevenness`.
const even_stride = 4
const min_even_fall = 100
const max_even_fall = 380
const max_unevenness = 60

pub type Flanks { pub readonly way: Regrowth, around: List<Offset> = [] }

pub fn Flanks.new(area: Rect) -> Flanks { Flanks { way: Regrowth.new(area, regrowth.reach) } }

// Takes a row of verdicts, as a Regrowth does.
pub inline fn Flanks.add_row(edit self, verdicts: Verdicts, heights: Ring<Level>) {
  @way.add_row(verdicts.firm, heights, verdicts.y)
}

// Adds a cell on a rounded surface, to which a step may be `max_rise` high.
pub fn Flanks.add_rounded(edit self, heights: Ring<Level>, filter: Filter, x: Int, max_rise: u8) {
  (at, y) = (x - filter.verdicts.span.west, filter.verdicts.y)
  if filter.verdicts.is_smooth(x) and is_even_slope(heights, x, y) { @way.add_start(x) }

  if heights.at(x, y) >= filter.nearest()[at] + min_rise { @way.add_candidate(x, max_rise) }
}

// Adds a cell with no steep fall that isn't rounded, if it's on a crest.
pub fn Flanks.add_if_crest(edit self, neighborhood: Neighborhood, x: Int) {
  neighborhood.unpack(edit @around)
  if edges.is_crest(@around) { @way.add_candidate(x, max_step) }
}

// Adds the cells that were kept but aren't firm, and the lips. This comes after the rounded cells
// and the crests, which aren't tried again.
pub simd fn Flanks.add_candidates(edit self, lows: Lows, filter: Filter) {
  (verdicts, span) = (filter.verdicts, filter.verdicts.span)
  (heights, nearest) = (lows.heights.row(verdicts.y, span), filter.nearest())
  nearby = Nearby.new(lows.heights, lows.places, span, verdicts.y)
  for word in 0..span.size / 16 {
    (at, west) = (16 * word, span.west + 16 * word)
    (height, lowest) = (blocks.load(heights, at), blocks.load(nearest, at))
    sloping = masks.bitmask_x16(k => height[k] >= lowest[k] + min_rise)
    untried = verdicts.shaved[word] & ~verdicts.raised[word] & ~@way.candidates(west)
    found = (verdicts.loose[word] & sloping) | lips.among(untried, nearby, at, edit @around)
    picked.each_lane(found, k => @way.add_candidate(west + k, max_step))
  }
}

simd fn is_even_slope(heights: Ring<Level>, x: Int, y: Int) -> Bool {
  var last = heights.at(x, y), least = max_even_fall, most = min_even_fall
  for radius in even_stride..=opening.reach / 2 by even_stride {
    var lowest = last
    for row in y - radius..=y + radius {
      for height in heights.row(row, Span { west: x, size: 1 }.grown(radius)) {
        lowest = min(lowest, height)
      }
    }

    fall = Int(last) - lowest
    (last, least, most) = (lowest, min(least, fall), max(most, fall))
    if least < min_even_fall or most > min(least + max_unevenness, max_even_fall) { return false }
  }

  true
}
