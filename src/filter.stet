// Gives each cell its verdict, a row at a time: whether the filter keeps it or shaves it off.
//
// The filter is the level passes of ./opening, and then the tilted pass of ./tilted.
import masks
import ./blocks
import ./grid { Rect }
import ./lows { Level, Lows, vacant }
import ./opening { Opening }
import ./rings { Span }
import ./tilted { TiltedPass }

pub const reach = max(opening.reach, tilted.reach)

// A cell is firm if the filter lowers it by no more than `max_firm_loss` centimeters, and it has no
// wall of over `max_firm_fall` below it. A roof on a slope may be kept, by losing a little in each
// pass or by being lower than the hill behind it, but that doesn't make it firm.
const max_firm_loss = 100
const max_firm_fall: F32 = 150.0

// A bit for each cell of a row, and a word for each block.
pub type Cells = List<u16>

// The verdicts of row y, over `span`. The last four are what may be won back, so they leave out the
// area's outermost cells, whose neighbors have no verdict.
pub data Verdicts {
  y: Int,
  span: Span,
  kept: Cells,    // no pass shaves it off
  firm: Cells,    // kept, and firm
  loose: Cells,   // kept, but not firm
  shaved: Cells,  // it has a point, and isn't kept
  smooth: Cells,  // shaved, but only by the wider level passes
  raised: Cells,  // shaved by the tilted pass, if not by others too
}

pub inline fn Verdicts.is_smooth(self, x: Int) -> Bool {
  at = x - @span.west
  (@smooth[at / 16] >> (at & 15)) & 1 == 1
}

// `verdicts` are those of the newest row.
pub type Filter {
  pub readonly area: Rect,
  opening: Opening,
  tilted: TiltedPass,
  pub readonly verdicts: Verdicts,
}

pub fn Filter.new(area: Rect) -> Filter {
  span = Span.around(area)
  empty = List.filled(span.size / 16, u16(0))
  Filter {
    area,
    opening: Opening.new(area),
    tilted: TiltedPass.new(area),
    verdicts: Verdicts {
      y: area.south - 1,
      span,
      kept: empty,
      firm: empty,
      loose: empty,
      shaved: empty,
      smooth: empty,
      raised: empty,
    },
  }
}

// Takes row y of `lows`, and makes row `y - reach` of the verdicts if that's in the area. The rows
// have to come in order, starting `reach` south of it.
pub simd fn Filter.add_row(edit self, lows: Lows, y: Int) {
  row = y - reach
  @opening.add_row(lows.heights, y)

  // The tilted pass doesn't look as far, so it's given an earlier row, to make the same one.
  if row + tilted.reach >= @area.south - tilted.reach {
    @tilted.add_row(lows, @opening.nearest, row + tilted.reach)
  }

  if row >= @area.south { @judge(lows, row) }
}

inline fn Filter.judge(edit self, lows: Lows, y: Int) {
  edit verdicts = @verdicts
  verdicts.y = y
  (heights, inner) = (lows.heights.row(y, verdicts.span), @area.grown(-1))
  (outcomes, tilted_row) = (@opening.outcomes(), @tilted.newest_row())
  for word in 0..verdicts.span.size / 16 {
    (at, west) = (16 * word, verdicts.span.west + 16 * word)
    (height, level) = (blocks.load(heights, at), outcomes.block(at))
    (raised, fall) = (tilted_row.raised(at), tilted_row.falls(at))
    kept = level.kept & ~raised
    firm = kept
      & masks.bitmask_x16(k => height[k] <= level.opened[k] + max_firm_loss)
      & masks.bitmask_x16(k => fall[k] <= max_firm_fall)
    (verdicts.kept[word], verdicts.firm[word]) = (kept, firm)

    inside = lanes_in(inner, west, y) & masks.bitmask_x16(k => height[k] != vacant)
    verdicts.loose[word] = inside & kept & ~firm
    verdicts.shaved[word] = inside & ~kept
    verdicts.smooth[word] = inside & level.smooth & ~raised
    verdicts.raised[word] = inside & raised
  }
}

// Returns which of 16 cells are in an area.
inline fn lanes_in(area: Rect, west: Int, y: Int) -> u16 {
  if y < area.south or y >= area.north { return 0 }
  (first, end) = ((area.west - west).clamp(0, 16), (area.east - west).clamp(0, 16))
  if first < end { u16((1 << end) - (1 << first)) } else { 0 }
}

test "a block's lanes are in an area just if their cells are" {
  (area, west, y) = (Rect { west: -3, south: 0, east: each(-3, 2, 20), north: 1 }, each(-20..22), 0)
  expect lanes_in(area, west, y) == masks.bitmask_x16(k => area.has(west + k, y))
  expect lanes_in(area, west, -1) == 0 and lanes_in(area, west, 1) == 0
}

// The lowest height within one cell of each in the verdicts' row.
pub inline fn Filter.nearest(self) -> [Level] { @opening.nearest.row(@verdicts.y, @verdicts.span) }

// Whether a cell of that row is raised, and right beside one that's as far below it.
pub fn Filter.is_on_step(self, x: Int) -> Bool { @tilted.is_on_step(x) }
