// Wins back cells that the filter shaved off, by steps from the ground that it kept.
import ./blocks
import ./grid { Rect }
import ./lows { Level }
import ./opening
import ./rings { Ring, Span }

// No cell is won back that's more than this many steps from the kept ground. With any more, a
// tile's border would be wider than a bin.
pub const reach = 22
pub type Steps = u8 where it <= reach

// - `steps`: the fewest that are known to lead to each cell. It's 0 for kept ground.
// - `max_rise`: how many centimeters a step to a candidate may go up or down. It's 0 for the rest.
// - `improved`: cells whose neighbors may now be reached in fewer steps.
pub type Regrowth {
  span: Span,
  max_steps: Steps,
  pub readonly steps: Ring<u8>,
  max_rise: Ring<u8>,
  improved: List<(Int, Int)>,
}

const unreached: u8 = reach + 1
const depth = 32

pub fn Regrowth.new(area: Rect, max_steps: Steps) -> Regrowth {
  Regrowth {
    span: Span.around(area),
    max_steps,
    steps: Ring.new(area, depth, unreached),
    max_rise: Ring.new(area, depth, u8(0)),
    improved: [],
  }
}

// Starts row y. Once the candidates in the row before it are added, row `y - reach` is settled.
pub inline fn Regrowth.add_row(edit self, verdicts: Ring<Level>, y: Int) {
  require verdicts.area.covers(@steps.area), y == @steps.newest + 1

  @steps.advance(y)
  @max_rise.advance(y)
  @max_rise.row(y, @span).fill(0)
  row = verdicts.row(y, @span)
  edit steps = @steps.row(y, @span)
  for at in 0..row.size - 15 by 16 {
    block = blocks.load(row, at)
    blocks.store(edit steps, at, blocks.of<u8>(k => if block[k] < opening.smooth {
      0
    } else {
      unreached
    }))
  }
}

// A cell that's added twice keeps the larger `max_rise`.
pub fn Regrowth.add_candidate(edit self, heights: Ring<Level>, x: Int, y: Int, max_rise: u8) {
  edit limit = @max_rise.at(x, y)
  limit = max(limit, max_rise)
  (own, three) = (Int(heights.at(x, y)), Span { west: x - 1, size: 3 })
  var fewest = unreached
  for row in y - 1..=y + 1 {
    (steps, near) = (@steps.row(row, three), heights.row(row, three))
    for at in 0..3 {
      fewest = min(fewest, if (own - near[at]).abs() <= max_rise { steps[at] } else { unreached })
    }
  }

  if fewest < @max_steps { @reach_in(heights, x, y, fewest + 1) }
}

// Wins back a cell in the candidates' row, as if it were one step from the kept ground.
pub fn Regrowth.add_start(edit self, heights: Ring<Level>, x: Int, y: Int) {
  @reach_in(heights, x, y, 1)
}

inline fn Regrowth.reach_in(edit self, heights: Ring<Level>, x: Int, y: Int, steps: u8) {
  if steps >= @steps.at(x, y) { return }
  @steps.at(x, y) = steps
  if steps < @max_steps { @improved.push((x, y)) }
  while @improved.pop() is some((from_x, from_y)) { @spread(heights, from_x, from_y) }
}

inline fn Regrowth.spread(edit self, heights: Ring<Level>, x: Int, y: Int) {
  (own, next, three) = (Int(heights.at(x, y)), @steps.at(x, y) + 1, Span { west: x - 1, size: 3 })
  for row in y - 1..=y + 1 {
    (limits, near) = (@max_rise.row(row, three), heights.row(row, three))
    edit steps = @steps.row(row, three)
    for at in 0..3 {
      if (limits[at] > 0) & (steps[at] > next) & ((own - near[at]).abs() <= limits[at]) {
        steps[at] = next
        if next < @max_steps { @improved.push((x - 1 + at, row)) }
      }
    }
  }
}
