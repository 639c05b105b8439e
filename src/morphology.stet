// Erosion and dilation by square windows, a row at a time.
import ./blocks
import ./lows { Level }

pub type Extreme = lowest | highest

// No step moves a window farther than this, so a row needs this many spare cells at its end.
pub const max_step = 16

// Turns rows that hold the extremes of one size of window into those of a larger size. A window
// reaches east and south from the cell that holds its extreme.
pub type Widening { extreme: Extreme, size: Size, steps: List<Step> }

// Four windows that are `distance` apart make one that's wider by that much.
type Step { distance: Distance, earlier: Delay }
type Distance = Int where 1 <= it <= max_step

// `from` and `to` are the sides of the windows. It works on `size` cells, which are whole blocks.
pub fn Widening.new(extreme: Extreme, from: Int, to: Int, size: Size) -> Widening {
  var steps = List<Step>(), side = from
  while side < to {
    distance = min(side, min(to - side, max_step))
    steps.push(Step { distance, earlier: Delay.new(distance, size) })
    side += distance
  }

  Widening { extreme, size, steps }
}

// Takes the next row to the north.
pub simd fn Widening.apply(edit self, edit row: [Level]) {
  edit cells = row[..@size + max_step]
  for edit step in @steps {
    step.earlier.advance()
    match @extreme {
      :lowest => widen(edit cells, edit step.earlier.row(), step.distance, (a, b) => min(a, b))
      :highest => widen(edit cells, edit step.earlier.row(), step.distance, (a, b) => max(a, b))
    }
  }
}

inline fn widen(
  edit row: [Level],
  edit earlier: [Level],
  distance: Distance,
  pick: fn(Level, Level) -> Level,
) {
  require row.size == earlier.size + max_step

  for at in 0..earlier.size - 15 by 16 {
    (west, east) = (blocks.load(row, at), blocks.load(row, at + distance))
    (north, south) = (blocks.of(k => pick(west[k], east[k])), blocks.load(earlier, at))
    blocks.store(edit earlier, at, north)
    blocks.store(edit row, at, blocks.of(k => pick(north[k], south[k])))
  }
}

// After each `advance`, its `row` holds what was left there `depth` advances before.
pub type Delay { size: Size, at: Size, cells: List<Level> }

pub fn Delay.new(depth: Size, size: Size) -> Delay {
  Delay { size, at: 0, cells: List.filled(depth * size, Level(0)) }
}

pub inline fn Delay.advance(edit self) {
  @at = if @at + @size == @cells.size { 0 } else { @at + @size }
}

pub inline fn Delay.row(self) -> edit [Level] { @cells[@at..@at + @size] }
