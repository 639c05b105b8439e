// Finds the cells whose lowest point is on the ground, a row at a time, in these stages:
// 1. ./filter shaves off whatever stands above the land around it. That takes some real ground too.
// 2. ./shapes finds which of the shaved cells are rounded, or on a crest.
// 3. ./spurs, ./knolls and ./flanks each win back some cells, by steps from the ground that was
//    kept. Each says where its steps may lead, and a Regrowth takes them.
// 4. `settle` joins what was kept and what those three won back.
// 5. `drop_strays` takes out the false echoes.
import masks
import ./blocks
import ./filter { Filter }
import ./flanks
import ./grid { Rect }
import ./knolls
import ./lows { Level, Lows, vacant }
import ./picked
import ./regrowth { Regrowth }
import ./rings { Ring, Span }
import ./rounded
import ./shapes { Shapes }
import ./spurs

// A ground cell is a false echo if it's this many centimeters from all the others near it.
const stray_gap = 100
const stray_radius = 2

// How many cells away a point can change what's said of a cell.
pub const reach = max(filter.reach, rounded.reach) + regrowth.reach + stray_radius

// Each kind of land is won back separately. Otherwise the small steps that cross a spur would lead
// from the side of a knoll onto a thicket that's just below it.
// - `found`: the heights of the cells that were kept or won back, and `vacant` for the rest.
// - `samples`: the same without the false echoes. These are the measurements of the ground.
pub type Ground {
  area: Rect,
  filter: Filter,
  shapes: Shapes,
  spurs: Regrowth,
  knolls: Regrowth,
  flanks: Regrowth,
  found: Ring<Level>,
  pub readonly samples: Ring<Level>,
}

pub fn Ground.new(area: Rect) -> Ground {
  filtered = area.grown(stray_radius + regrowth.reach)
  Ground {
    area,
    filter: Filter.new(filtered),
    shapes: Shapes.new(),
    spurs: Regrowth.new(filtered, spurs.reach),
    knolls: Regrowth.new(filtered, knolls.reach),
    flanks: Regrowth.new(filtered, flanks.reach),
    found: Ring.new(area.grown(stray_radius), 8, vacant),
    samples: Ring.new(area, 16, vacant),
  }
}

// Takes row y of `lows`, and makes row `y - reach` of the samples if that's in the area. The rows
// have to come in order, starting `reach` south of it.
pub simd fn Ground.add_row(edit self, lows: Lows, y: Int) {
  require lows.heights.area.covers(@area.grown(reach))

  @filter.add_row(lows, y)
  row = y - filter.reach
  if row < @filter.area.south { return }

  @shapes.find(lows, @filter)
  spurs.add_row(edit @spurs, lows, @filter.verdicts)
  knolls.add_row(edit @knolls, lows, @filter.verdicts, @shapes)
  flanks.add_row(edit @flanks, lows, @filter, @shapes)
  if row - regrowth.reach >= @area.south - stray_radius { @settle(lows, row - regrowth.reach) }
  if y - reach >= @area.south { @drop_strays(y - reach) }
}

inline fn Ground.settle(edit self, lows: Lows, y: Int) {
  require @spurs.area.covers(@found.area.grown(regrowth.reach))
  require @knolls.area.covers(@found.area.grown(regrowth.reach))
  require @flanks.area.covers(@found.area.grown(regrowth.reach))

  span = Span.around(@area.grown(stray_radius))
  (by_spurs, by_knolls) = (@spurs.ground(y, span), @knolls.ground(y, span))
  (by_flanks, heights) = (@flanks.ground(y, span), lows.heights.row(y, span))
  @found.advance(y)
  edit found = @found.row(y, span)
  for word in 0..span.size / 16 {
    ground = by_spurs[word] | by_knolls[word] | by_flanks[word]
    height = blocks.load(heights, 16 * word)
    blocks.store(edit found, 16 * word, blocks.of(k => {
      if (ground >> k) & 1 == 1 { height[k] } else { vacant }
    }))
  }
}

// This comes after the openings. Before them, a lone return from under a thick canopy would look
// like a false echo, and without it the canopy would pass for ground.
inline fn Ground.drop_strays(edit self, y: Int) {
  require @found.area.covers(@area.grown(stray_radius))

  span = Span.around(@area)
  (south, north) = (@found.row(y - 1, span), @found.row(y + 1, span))
  row = @found.row(y, span.grown(1))
  @samples.advance(y)
  edit samples = @samples.row(y, span)
  for at in 0..span.size - 15 by 16 {
    (west, own, east) = (blocks.load(row, at), blocks.load(row, at + 1), blocks.load(row, at + 2))
    (below, above) = (blocks.load(south, at), blocks.load(north, at))
    blocks.store(edit samples, at, own)
    lonely = masks.bitmask_x16(k => {
      across = min((west[k] - own[k]).abs(), (east[k] - own[k]).abs())
      along = min((below[k] - own[k]).abs(), (above[k] - own[k]).abs())
      (own[k] != vacant) & (min(across, along) > stray_gap)
    })

    picked.each_lane(lonely, k => {
      if is_stray(@found, span.west + at + k, y) { samples[at + k] = vacant }
    })
  }
}

fn is_stray(heights: Ring<Level>, x: Int, y: Int) -> Bool {
  height = Int(heights.at(x, y))
  var above = 0, below = 0
  for row in y - stray_radius..=y + stray_radius {
    for at, other in heights.row(row, Span { west: x, size: 1 }.grown(stray_radius)) {
      if other == vacant or (row == y and at == stray_radius) { continue }
      if Int(other) > height + stray_gap {
        above += 1
      } else if Int(other) < height - stray_gap {
        below += 1
      } else {
        return false
      }
    }
  }

  // With neighbors both above and below, it's on a rock face.
  (above == 0) != (below == 0)
}
