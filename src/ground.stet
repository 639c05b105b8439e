// Finds the cells whose lowest point is on the ground, a row at a time.
import masks
import ./blocks
import ./filter { Filter }
import ./flanks { Flanks }
import ./grid { Rect }
import ./lows { Level, Lows, Nearby, vacant }
import ./neighborhoods { Neighborhood }
import ./picked
import ./regrowth { Regrowth }
import ./rings { Ring, Span }
import ./rounded

// Wide windows also shave off the top of a spur between cliffs. So a cell that's smooth is won
// back if it's next to ground that's within this many centimeters.
const max_step = 30

// Any window can shave off a knoll or a ridge, so a cell on a rounded surface is won back too, by
// steps that can climb 40 degrees from corner to corner. Leaving points out of a fit can make the
// edge of a thicket look rounded, so among bushes the steps are lower.
table max_rounded_step(surface: rounded.Surface) -> u8 {
  :bare  => 200
  :bushy => 90
}

// Spurs and knolls are won back for this many cells.
const max_steps = 16

// A ground cell is a false echo if it's this many centimeters from all the others near it.
const stray_gap = 100
const stray_radius = 2

// How many cells away a point can change what's said of a cell.
pub const reach = max(filter.reach, rounded.reach) + regrowth.reach + stray_radius

// Spurs and knolls are won back separately. Otherwise the small steps that cross a spur would lead
// from the side of a knoll onto a thicket that's just below it.
// - `found`: the heights of the cells that were kept or won back, and `vacant` for the rest.
// - `samples`: the same without the false echoes. These are the measurements of the ground.
pub type Ground {
  area: Rect,
  filter: Filter,
  spurs: Regrowth,
  knolls: Regrowth,
  flanks: Flanks,
  found: Ring<Level>,
  pub readonly samples: Ring<Level>,
  candidates: List<Int> = [],
  neighborhoods: List<Neighborhood> = [],
}

pub fn Ground.new(area: Rect) -> Ground {
  filtered = area.grown(stray_radius + regrowth.reach)
  Ground {
    area,
    filter: Filter.new(filtered),
    spurs: Regrowth.new(filtered, max_steps),
    knolls: Regrowth.new(filtered, max_steps),
    flanks: Flanks.new(filtered),
    found: Ring.new(area.grown(stray_radius), 8, vacant),
    samples: Ring.new(area, 16, vacant),
  }
}

// Takes row y of `lows`, and makes row `y - reach` of the samples if that's in the area. The rows
// have to come in order, starting `reach` south of it.
pub simd fn Ground.add_row(edit self, lows: Lows, y: Int) {
  require lows.heights.area.covers(@area.grown(reach))

  @filter.add_row(lows, y)
  row = y - filter.reach
  if row < @filter.area.south { return }

  @spurs.add_row(@filter.verdicts.kept, lows.heights, row)
  @knolls.add_row(@filter.verdicts.kept, lows.heights, row)
  @flanks.add_row(@filter.verdicts, lows.heights)
  @add_candidates(lows, row)
  if row - regrowth.reach >= @area.south - stray_radius { @settle(lows, row - regrowth.reach) }
  if y - reach >= @area.south { @drop_strays(y - reach) }
}

simd fn Ground.add_candidates(edit self, lows: Lows, y: Int) {
  span = @filter.verdicts.span
  (heights, nearest) = (lows.heights.row(y, span), @filter.nearest())
  nearby = Nearby.new(lows.heights, lows.places, span, y)
  var neighborhood = Neighborhood.empty()
  @candidates.clear()
  @neighborhoods.clear()
  for word in 0..span.size / 16 {
    (at, west) = (16 * word, span.west + 16 * word)
    picked.each_lane(@filter.verdicts.smooth[word], k => @spurs.add_candidate(west + k, max_step))

    // Most of what was shaved off is canopy, and is far too high for a fit to be worth trying.
    (height, lowest) = (blocks.load(heights, at), blocks.load(nearest, at))
    low_enough = masks.bitmask_x16(k => height[k] <= lowest[k] + rounded.max_fall)
    picked.each_lane(@filter.verdicts.shaved[word] & low_enough, k => {
      if neighborhoods.around_lowest(nearby, at + k, edit neighborhood) {
        @candidates.push(west + k)
        @neighborhoods.push(neighborhood)
      }
    })
  }

  for index, surface in neighborhoods.surfaces_of(@neighborhoods) {
    x = @candidates[index]

    // On a slope, even a low step leads from a return under a thicket to the top that's downhill.
    if surface is some(kind) and (kind == :bare or not @filter.is_on_step(x)) {
      @knolls.add_candidate(x, max_rounded_step(kind))
      @flanks.add_rounded(lows.heights, @filter, x, max_rounded_step(kind))
    } else {
      @flanks.add_if_crest(@neighborhoods[index], x)
    }
  }

  @flanks.add_candidates(lows, @filter)
}

inline fn Ground.settle(edit self, lows: Lows, y: Int) {
  require @spurs.area.covers(@found.area.grown(regrowth.reach))
  require @knolls.area.covers(@found.area.grown(regrowth.reach))
  require @flanks.way.area.covers(@found.area.grown(regrowth.reach))

  span = Span.around(@area.grown(stray_radius))
  (spurs, knolls) = (@spurs.ground(y, span), @knolls.ground(y, span))
  (flanks, heights) = (@flanks.way.ground(y, span), lows.heights.row(y, span))
  @found.advance(y)
  edit found = @found.row(y, span)
  for word in 0..span.size / 16 {
    (ground, height) = (spurs[word] | knolls[word] | flanks[word], blocks.load(heights, 16 * word))
    blocks.store(edit found, 16 * word, blocks.of(k => if (ground >> k) & 1 == 1 {
      height[k]
    } else {
      vacant
    }))
  }
}

// This comes after the openings. Before them, a lone return from under a thick canopy would look
// like a false echo, and without it the canopy would pass for ground.
inline fn Ground.drop_strays(edit self, y: Int) {
  require @found.area.covers(@area.grown(stray_radius))

  span = Span.around(@area)
  (south, north) = (@found.row(y - 1, span), @found.row(y + 1, span))
  row = @found.row(y, span.grown(1))
  @samples.advance(y)
  edit samples = @samples.row(y, span)
  for at in 0..span.size - 15 by 16 {
    (west, own, east) = (blocks.load(row, at), blocks.load(row, at + 1), blocks.load(row, at + 2))
    (below, above) = (blocks.load(south, at), blocks.load(north, at))
    blocks.store(edit samples, at, own)
    lonely = masks.bitmask_x16(k => {
      across = min((west[k] - own[k]).abs(), (east[k] - own[k]).abs())
      along = min((below[k] - own[k]).abs(), (above[k] - own[k]).abs())
      (own[k] != vacant) & (min(across, along) > stray_gap)
    })

    picked.each_lane(lonely, k => {
      if is_stray(@found, span.west + at + k, y) { samples[at + k] = vacant }
    })
  }
}

fn is_stray(heights: Ring<Level>, x: Int, y: Int) -> Bool {
  height = Int(heights.at(x, y))
  var above = 0, below = 0
  for row in y - stray_radius..=y + stray_radius {
    for at, other in heights.row(row, Span { west: x, size: 1 }.grown(stray_radius)) {
      if other == vacant or (row == y and at == stray_radius) { continue }
      if Int(other) > height + stray_gap {
        above += 1
      } else if Int(other) < height - stray_gap {
        below += 1
      } else {
        return false
      }
    }
  }

  // With neighbors both above and below, it's on a rock face.
  (above == 0) != (below == 0)
}
