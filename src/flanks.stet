// Wins back the slopes that lead up to a cliff's lip or a sharp crest, a row at a time.
//
// The lip of a cliff that faces uphill is a narrow top. So the filter shaves it off, and the slope
// behind it too, for up to a whole window. It does the same to both sides of a crest. Heights are
// in centimeters.
import masks
import ./blocks
import ./edges
import ./grid { Rect }
import ./lips
import ./lows { Level, Lows, Nearby, vacant }
import ./opening
import ./neighborhoods { Neighborhood }
import ./picked
import ./regrowth { Regrowth }
import ./rings { Ring, Span }
import ./rounded { Offset }
import ./tilted { TiltedPass }

// The way up starts from firm ground, which the filter lowers by no more than `max_firm_loss`, and
// which has no wall of over `max_firm_fall` below it. A roof on a slope may be kept, by losing a
// little in each pass or by being lower than the hill behind it, but that doesn't make it firm.
const max_firm_loss = 100
const max_firm_fall: F32 = 150.0

// It leads over cells that are at least `min_rise` above a neighbor, and are rounded or were kept,
// and then over lips and crests.
const min_rise = 15
const max_step = 120

// Behind a tall face, firm ground is too far away. So the way also starts at a rounded cell from
// which the land falls evenly, as far as the widest window looks: by `min_even_fall` to
// `max_even_fall` in each `even_stride` cells, and by the same to within `max_unevenness`.
const even_stride = 4
const min_even_fall = 100
const max_even_fall = 380
const max_unevenness = 60

// - `firm`: the filter's verdicts, and `vacant` for a cell that's kept but isn't firm.
pub type Flanks { firm: Ring<Level>, pub readonly way: Regrowth, around: List<Offset> = [] }

pub fn Flanks.new(area: Rect) -> Flanks {
  Flanks { firm: Ring.new(area, 2, vacant), way: Regrowth.new(area, regrowth.reach) }
}

// Takes row y of the verdicts, as a Regrowth does.
pub inline fn Flanks.add_row(
  edit self,
  verdicts: Ring<Level>,
  pass: TiltedPass,
  heights: Ring<Level>,
  y: Int,
) {
  span = Span.around(@firm.area)
  (height_row, verdict_row) = (heights.row(y, span), verdicts.row(y, span))
  @firm.advance(y)
  edit firm = @firm.row(y, span)
  for at in 0..span.size - 15 by 16 {
    (height, verdict) = (blocks.load(height_row, at), blocks.load(verdict_row, at))
    fall = pass.falls(span.west + at)
    blocks.store(edit firm, at, blocks.of<Level>(k => {
      is_firm = (height[k] <= verdict[k] + max_firm_loss) & (fall[k] <= max_firm_fall)
      if is_firm { verdict[k] } else { vacant }
    }))
  }

  @way.add_row(@firm, heights, y)
}

// What the filter found in one row, over the span around an area.
// - `nearest`, `drops`: as in an Opening and a TiltedPass.
pub data Filtered { area: Rect, y: Int, verdicts: [Level], nearest: [Level], drops: [F32] }

// Adds a cell on a rounded surface, to which a step may be `max_rise` high.
pub fn Flanks.add_rounded(edit self, heights: Ring<Level>, row: Filtered, x: Int, max_rise: u8) {
  (at, y) = (x - Span.around(row.area).west, row.y)
  if row.verdicts[at] == opening.smooth and is_even_slope(heights, x, y) { @way.add_start(x) }

  if heights.at(x, y) >= row.nearest[at] + min_rise { @way.add_candidate(x, max_rise) }
}

// Adds a cell with no steep fall that isn't rounded, if it's on a crest.
pub fn Flanks.add_if_crest(edit self, neighborhood: Neighborhood, x: Int) {
  neighborhood.unpack(edit @around)
  if edges.is_crest(@around) { @way.add_candidate(x, max_step) }
}

// Adds the cells that were kept but aren't firm, and the lips. This comes after the rounded cells
// and the crests, which aren't tried again.
pub simd fn Flanks.add_candidates(edit self, lows: Lows, row: Filtered) {
  (span, y) = (Span.around(row.area), row.y)
  (heights, firm_row) = (lows.heights.row(y, span), @firm.row(y, span))
  nearby = Nearby.new(lows.heights, lows.places, span, y)
  for at in 0..span.size - 15 by 16 {
    (height, firm) = (blocks.load(heights, at), blocks.load(firm_row, at))
    (verdict, lowest) = (blocks.load(row.verdicts, at), blocks.load(row.nearest, at))
    drop = blocks.load(row.drops, at)
    var found = masks.bitmask_x16(k => {
      (verdict[k] < opening.smooth) & (firm[k] == vacant) & (height[k] >= lowest[k] + min_rise)
    })

    shaved = masks.bitmask_x16(k => {
      (verdict[k] >= opening.smooth) & (height[k] != vacant) & (drop[k] <= tilted.max_drop)
    })

    found |= lips.among(shaved & ~@way.candidates(span.west + at), nearby, at, edit @around)
    picked.each_lane(found, k => {
      x = span.west + at + k
      if row.area.has(x, y) { @way.add_candidate(x, max_step) }
    })
  }
}

simd fn is_even_slope(heights: Ring<Level>, x: Int, y: Int) -> Bool {
  var last = heights.at(x, y), least = max_even_fall, most = min_even_fall
  for radius in even_stride..=opening.reach / 2 by even_stride {
    var lowest = last
    for row in y - radius..=y + radius {
      for height in heights.row(row, Span { west: x, size: 1 }.grown(radius)) {
        lowest = min(lowest, height)
      }
    }

    fall = Int(last) - lowest
    (last, least, most) = (lowest, min(least, fall), max(most, fall))
    if least < min_even_fall or most > min(least + max_unevenness, max_even_fall) { return false }
  }

  true
}
