// Finds the cells of a row that the filter shaved off, but that have the shape of land: a rounded
// surface or a sharp crest. Each is fitted once, for both the knolls and the flanks.
import masks
import ./blocks
import ./edges
import ./filter { Filter }
import ./lows { Lows, Nearby }
import ./neighborhoods { Neighborhood }
import ./picked
import ./rounded { Offset, Surface }

// - `rounded`, `crests`: the x of each such cell. No cell is in both.
// - `tried`, `neighborhoods`: the x of each cell that's worth a fit, and the points around it.
pub type Shapes {
  pub readonly rounded: List<(Int, Surface)> = [],
  pub readonly crests: List<Int> = [],
  tried: List<Int> = [],
  neighborhoods: List<Neighborhood> = [],
  around: List<Offset> = [],
}

pub fn Shapes.new() -> Shapes { Shapes {} }

// Replaces the shapes with those in the filter's newest row.
pub fn Shapes.find(edit self, lows: Lows, filter: Filter) {
  @gather(lows, filter)
  @rounded.clear()
  @crests.clear()
  for index, surface in neighborhoods.surfaces_of(@neighborhoods) {
    x = @tried[index]

    // On a slope, even a low step leads from a return under a thicket to the top that's downhill.
    if surface is some(kind) and (kind == :bare or not filter.is_on_step(x)) {
      @rounded.push((x, kind))
    } else {
      @neighborhoods[index].unpack(edit @around)
      if edges.is_crest(@around) { @crests.push(x) }
    }
  }
}

// Picks the shaved cells that have no steep fall beside them.
simd fn Shapes.gather(edit self, lows: Lows, filter: Filter) {
  (span, y) = (filter.verdicts.span, filter.verdicts.y)
  (heights, nearest) = (lows.heights.row(y, span), filter.nearest())
  nearby = Nearby.new(lows.heights, lows.places, span, y)
  var neighborhood = Neighborhood.empty()
  @tried.clear()
  @neighborhoods.clear()
  for word, shaved in filter.verdicts.shaved {
    if shaved == 0 { continue }

    // Most of what was shaved off is canopy, and is far too high for a fit to be worth trying.
    at = 16 * word
    (height, lowest) = (blocks.load(heights, at), blocks.load(nearest, at))
    low_enough = masks.bitmask_x16(k => height[k] <= lowest[k] + rounded.max_fall)
    picked.each_lane(shaved & low_enough, k => {
      if neighborhoods.around_lowest(nearby, at + k, edit neighborhood) {
        @tried.push(span.west + at + k)
        @neighborhoods.push(neighborhood)
      }
    })
  }
}
