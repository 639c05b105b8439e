// Wins back rounded knolls and ridges, which any of the filter's windows can shave off.
import ./filter { Verdicts }
import ./lows { Lows }
import ./regrowth { Regrowth }
import ./rounded { Surface }
import ./shapes { Shapes }

// The way leads from kept ground over rounded cells, for this many cells.
pub const reach = 16

// A step can climb 40 degrees from corner to corner, in centimeters. Leaving points out of a fit
// can make the edge of a thicket look rounded, so among bushes the steps are lower.
pub table max_rounded_rise(surface: Surface) -> u8 {
  :bare  => 200
  :bushy => 90
}

pub inline fn add_row(edit way: Regrowth, lows: Lows, verdicts: Verdicts, shapes: Shapes) {
  way.add_row(verdicts.kept, lows.heights, verdicts.y)
  for (x, surface) in shapes.rounded { way.add_candidate(x, max_rounded_rise(surface)) }
}
