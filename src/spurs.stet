// Wins back the top of a spur between cliffs, which the filter's wide windows shave off.
import ./filter { Verdicts }
import ./lows { Lows }
import ./picked
import ./regrowth { Regrowth }

// The way leads from kept ground over smooth cells, for this many cells.
pub const reach = 16

// A step may go up or down by this many centimeters.
const max_spur_rise = 30

pub inline fn add_row(edit way: Regrowth, lows: Lows, verdicts: Verdicts) {
  way.add_row(verdicts.kept, lows.heights, verdicts.y)
  for word, smooth in verdicts.smooth {
    west = verdicts.span.west + 16 * word
    picked.each_lane(smooth, k => way.add_candidate(west + k, max_spur_rise))
  }
}
