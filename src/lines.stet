// Joins the squares' steps into whole lines, and writes each one as soon as it's finished. It goes
// over the whole map a row at a time, so the tiles and the threads can't show in the result.
import io
import ./dxf { Layer, Polyline }
import ./grid { Rect }
import ./relief { Interval }
import ./squares { Center, Crossing, Feature, Square, Step }
import ./trails { Store, Trail }

// Shorter lines are left out.
const min_contour_meters = 10.0
const min_cliff_meters = 4.0

pub data Total { count: Size = 0, meters: F64 = 0.0 }

pub type Totals { by_layer: [Total; 4] = [Total {}; 4] }

pub fn Totals.of(self, layer: Layer) -> Total { @by_layer[Int(layer)] }

// A ring goes counterclockwise around high ground, and clockwise around low ground.
type Shape = open | counterclockwise | clockwise

type Line { start: Crossing, end: Crossing, shape: Shape = :open, meters: F64, trail: Trail }

// - `lines`: those that haven't been written yet, by their starts.
// - `starts`: the start of each that isn't a ring, by its end.
type Tracer {
  interval: Interval,
  store: Store,
  lines: Map<Crossing, Line> = Map(),
  starts: Map<Crossing, Crossing> = Map(),
  totals: Totals = Totals {},
}

// Passes a whole DXF file to `add`. `read_row` has to give the area's centers in the row that it's
// asked for. A scratch file goes on the disk that holds `folder`.
pub fn write<E>(
  area: Rect,
  interval: Interval,
  folder: Path,
  read_row: fn(Int, edit [Center]) fails E | io.Error,
  add: fn([u8]) fails E | io.Error,
) -> Totals {
  add(dxf.opening())
  var tracer = Tracer { interval, store: Store(folder) }
  var south = List.filled(area.width(), Center {}), north = List.filled(area.width(), Center {})
  read_row(area.south, edit south)
  for y in area.south + 1..area.north {
    read_row(y, edit north)
    tracer.add_squares(area.west, y - 1, south, north)
    tracer.write_finished(y, add)
    swap(edit south, edit north)
  }

  tracer.write_finished(area.north, add)
  add(dxf.closing)
  tracer.totals
}

// `west` and `y` give the cell of the first center in `south`.
fn Tracer.add_squares(edit self, west: Int, y: Int, south: [Center], north: [Center]) {
  for at in 0..south.size - 1 {
    centers = [south[at], south[at + 1], north[at + 1], north[at]]
    Square { x: west + at, y, centers }.each_step(@interval, step => @add(step))
  }
}

fn Tracer.add(edit self, step: Step) {
  (from, to) = (step.from.crossing, step.to.crossing)
  (earlier, later) = (@starts.swap_remove(from), @lines.swap_remove(to))
  var line = match (earlier, take later) {
    (none, none) => Line {
      start: from,
      end: to,
      meters: 0.0,
      trail: Trail(step.from.vertex, step.to.vertex),
    }
    (none, some(taken)) => {
      var next = take taken
      next.trail.push_front(step.from.vertex, edit @store)
      Line { ..next, start: from }
    }
    (some(start), none) => {
      var last = @lines.swap_remove(start) else panic("each end has its line")
      last.trail.push_back(step.to.vertex, edit @store)
      Line { ..last, end: to }
    }
    (some(start), some(next)) if start == to => Line { ..next, shape: shape_closed_by(step) }
    (some(start), some(next)) => {
      var last = @lines.swap_remove(start) else panic("each end has its line")
      last.trail.append(next.trail, edit @store)
      Line { ..last, end: next.end, meters: last.meters + next.meters }
    }
  }

  line.meters += step.length
  if line.shape == :open { @starts[line.end] = line.start }
  @lines[line.start] = line
}

// A ring closes in the easternmost square of its northernmost row, between the west and south
// sides. That tells which way it goes even if it has no area, as along a level ridge.
fn shape_closed_by(step: Step) -> Shape {
  if step.from.crossing.x < step.to.crossing.x { :clockwise } else { :counterclockwise }
}

// Writes the lines that have no end in row y of the centers, since no later step can join them.
fn Tracer.write_finished<E>(edit self, y: Int, add: fn([u8]) fails E | io.Error) {
  finished = @lines.filter_map((start, line) => {
    if start.y == 2 * y or line.end.y == 2 * y { none } else { start }
  })

  for start in finished {
    line = @lines.swap_remove(start) else panic("it was just found")
    @starts.swap_remove(line.end)
    layer = layer_for(start.feature, line.shape, line.meters) else continue
    z = if start.feature is :contour(level) { 10 * level * @interval } else { 0 }
    Polyline { layer, z, is_closed: line.shape != :open }.write(
      visit => line.trail.each_vertex(@store, visit),
      add,
    )

    edit total = @totals.by_layer[Int(layer)]
    total.count += 1
    total.meters += line.meters
  }
}

// Returns none for a line that's left out.
fn layer_for(feature: Feature, shape: Shape, meters: F64) -> Layer? {
  match feature {
    :cliff => if meters < min_cliff_meters { none } else { :cliff }
    :contour(_) if meters < min_contour_meters => none
    :contour(_) if shape == :clockwise => :depression
    :contour(level) => if level % relief.index_every == 0 { :index } else { :contour }
  }
}
