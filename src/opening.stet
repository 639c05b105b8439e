// Progressive morphological filtering (Zhang and others, 2003), a row at a time.
import masks
import ./blocks
import ./grid { Rect }
import ./lows { Level, vacant }
import ./morphology { Delay, Widening }
import ./rings { Ring, Span }

// An opening shaves off every bump that's narrower than its window. A cell that loses more than
// `max_drop` centimeters in one pass is an object. A gentle hill loses less, so it stays.
data Pass { radius: Int, max_drop: Drop }
type Drop = i32 where 0 <= it <= 1000

const passes = [
  Pass { radius: 1, max_drop: 35 },
  Pass { radius: 2, max_drop: 55 },
  Pass { radius: 3, max_drop: 70 },
  Pass { radius: 4, max_drop: 80 },
  Pass { radius: 6, max_drop: 150 },
  Pass { radius: 8, max_drop: 170 },
  Pass { radius: 12, max_drop: 260 },
  Pass { radius: 16, max_drop: 280 },
]

// An opening erodes and then dilates, so it looks twice as far as its radius.
pub const reach = 2 * passes[passes.size - 1].radius

// A cell that survives the passes up to this radius is smooth.
const smooth_radius = 2

// A cell that's shaved off gets a mark in place of its height. That's `smooth_mark` if only the
// wider passes do it, and `vacant` if a narrow one does. Outside this module, see `Outcome`.
const smooth_mark: Level = 1 << 29

const void: Level = -(1 << 29)

// Opening by a small square and then a large one is the same as opening by the large one alone. So
// every pass starts from the measured heights, and the passes' reaches don't add up.
// - `nearest`: the lowest height within one cell.
// - `surface`: the heights that the last pass leaves, or marks.
pub type Opening {
  span: Span,
  next_row: Int,
  stages: List<Stage>,
  eroded: List<Level>,
  opened: List<Level>,
  pub readonly nearest: Ring<Level>,
  surface: Ring<Level>,
}

// `before` holds the last pass's surface until this one has caught up with it.
type Stage { pass: Pass, erosion: Widening, dilation: Widening, before: Delay }

pub fn Opening.new(area: Rect) -> Opening {
  span = Span.around(area)
  var stages = List<Stage>(), side = 1
  for pass in passes {
    wider = 2 * pass.radius + 1
    stages.push(Stage {
      pass,
      erosion: Widening.new(:lowest, side, wider, span.size + 2 * reach),
      dilation: Widening.new(:highest, 1, wider, span.size + (wider - 1).round_up(16)),
      before: Delay.new(wider - side, span.size),
    })

    side = wider
  }

  row = List.filled(span.size + 2 * reach + morphology.max_step, vacant)
  Opening {
    span,
    next_row: area.south - reach,
    stages,
    eroded: copy row,
    opened: row,
    nearest: Ring.new(area.grown(reach), 64, vacant),
    surface: Ring.new(area, 1, vacant),
  }
}

// Takes row y of `heights`, and makes row `y - reach` of the outcomes. The rows have to come in
// order, starting `reach` south of the area.
pub simd fn Opening.add_row(edit self, heights: Ring<Level>, y: Int) {
  require y == @next_row, heights.area.covers(@surface.area.grown(reach))

  @next_row += 1
  (span, wide) = (@span, @span.grown(reach))
  @eroded[..wide.size].copy_from(heights.row(y, wide))
  @surface.advance(y - reach)
  edit surface = @surface.row(y - reach, span)
  surface.copy_from(heights.row(y, span))

  for edit stage in @stages {
    radius = stage.pass.radius
    stage.erosion.apply(edit @eroded)
    if radius == 1 {
      @nearest.advance(y - 1)
      @nearest.row(y - 1, Span { ..wide, west: wide.west + 1 }).copy_from(@eroded[..wide.size])
    }

    centers = Span { west: span.west - radius, size: span.size + (2 * radius).round_up(16) }
    windows = @eroded[reach - 2 * radius..][..centers.size]
    ignore_void(windows, @nearest.row(y - radius, centers), edit @opened[..centers.size])
    stage.dilation.apply(edit @opened)
    stage.before.advance()
    mark_dropped(stage.pass, edit stage.before.row(), @opened[..span.size], edit surface)
  }
}

// What the passes made of 16 cells. `smooth` has those that only the wider ones shave off. `opened`
// is the height that the last one leaves, and only means anything where the cell is `kept`.
pub data Outcome { kept: u16, smooth: u16, opened: [Level; 16] }

// The newest row's, over the span around the area.
pub type Outcomes { surface: [Level] }

pub inline fn Opening.outcomes(self) -> Outcomes {
  Outcomes { surface: @surface.row(@surface.newest, @span) }
}

pub inline fn Outcomes.block(self, at: Size) -> Outcome {
  opened = blocks.load(@surface, at)
  Outcome {
    kept: masks.bitmask_x16(k => opened[k] < smooth_mark),
    smooth: masks.bitmask_x16(k => opened[k] == smooth_mark),
    opened,
  }
}

// A window only counts if there's a point next to its center. One that lay out over a lake could
// hold nothing but a crown on the shore, which would then be its own ground.
inline fn ignore_void(windows: [Level], nearest: [Level], edit out: [Level]) {
  require windows.size == out.size, nearest.size == out.size

  for at in 0..out.size - 15 by 16 {
    (lowest, near) = (blocks.load(windows, at), blocks.load(nearest, at))
    blocks.store(edit out, at, blocks.of(k => if near[k] == vacant { void } else { lowest[k] }))
  }
}

// Moves `surface` into `earlier`, and replaces it with `opened`. A cell that drops too far gets a
// mark instead, which is so high that it stays through the later passes.
inline fn mark_dropped(pass: Pass, edit earlier: [Level], opened: [Level], edit surface: [Level]) {
  require earlier.size == surface.size, opened.size == surface.size

  mark: Level = if pass.radius <= smooth_radius { vacant } else { smooth_mark }
  for at in 0..surface.size - 15 by 16 {
    (before, after) = (blocks.load(earlier, at), blocks.load(opened, at))
    blocks.store(edit earlier, at, blocks.load(surface, at))
    blocks.store(edit surface, at, blocks.of<Level>(k => {
      if before[k] > after[k] + pass.max_drop { max(before[k], mark) } else { after[k] }
    }))
  }
}
