// Finds the cells whose lowest point is on the ground, by progressive morphological filtering
// (Zhang and others, 2003).
import ../edges
import ../grid { Rect }
import ../points { Point }
import ../rounded { Offset, Surface }
import ./grids { Grid }
import ./morphology
import ./tilted { Standing }

// An opening shaves off every bump that's narrower than its window. A cell that loses more than
// `max_drop` centimeters in one pass is an object. A gentle hill loses less, so it stays.
data Pass { radius: Int, max_drop: Int }

const passes = [
  Pass { radius: 1, max_drop: 35 },
  Pass { radius: 2, max_drop: 55 },
  Pass { radius: 3, max_drop: 70 },
  Pass { radius: 4, max_drop: 80 },
  Pass { radius: 6, max_drop: 150 },
  Pass { radius: 8, max_drop: 170 },
  Pass { radius: 12, max_drop: 260 },
  Pass { radius: 16, max_drop: 280 },
]

// An opening erodes and then dilates, so it looks twice as far as its radius.
const opening_reach = 2 * passes[passes.size - 1].radius

// Wide windows also shave off the top of a spur between cliffs. So a cell that survives the passes
// up to `smooth_radius` is won back, if it's within `max_spur_rise` centimeters of the ground next
// to it, for up to `spur_reach` cells.
const smooth_radius = 2
const max_spur_rise = 30
const spur_reach = 16

// Any window can shave off a knoll or a ridge, so a cell on a rounded surface is won back too, by
// steps that can climb 40 degrees from corner to corner. Leaving points out of a fit can make the
// edge of a thicket look rounded, so among bushes the steps are lower.
table max_rounded_rise(surface: Surface) -> Int {
  :bare  => 200
  :bushy => 90
}

const knoll_reach = 16

// The flank of a lip or a crest is won back from firm ground, which the filter lowers by no more
// than `max_firm_loss`. The way leads over sloping cells that are rounded or were kept, and then
// over lips and crests. A cell is sloping if it's `min_over_neighbor` above a neighbor.
const max_firm_loss = 100
const min_over_neighbor = 15
const max_flank_rise = 120
const flank_reach = 22

// The way also starts on an even slope, where the lowest point falls by this much each time that a
// window grows by 4 cells, and by the same to within `max_unevenness`.
const min_even_fall = 100
const max_even_fall = 380
const max_unevenness = 60

// A neighbor is steep if it's over `noise` off a slope of 40 degrees, which rises this much in 1 m.
const max_gentle_rise = 84.0
const noise = 18.0

// A ground cell is a false echo if it's this many centimeters from all the others near it.
const stray_gap = 100
const stray_radius = 2

// How many cells away a point can change what `find` says of a cell.
pub const reach = max(opening_reach, rounded.reach) + flank_reach + stray_radius

// The height of a cell with no point. It's above every real one, so an erosion passes over it.
const vacant: i32 = 1 << 30

const no_point = Int.max_value()

// The lowest point in each cell. A key has the height above the place within the cell, so a tie is
// settled by place, and never by which point came first.
pub type Lows { keys: Grid<Int> }

pub fn Lows.new(area: Rect) -> Lows { Lows { keys: Grid.filled(area, no_point) } }

pub inline fn Lows.add(edit self, point: Point) {
  steps = points.steps_per_cell
  key = (Int(point.z) * steps + (Int(point.x) & (steps - 1))) * steps + (Int(point.y) & (steps - 1))
  edit lowest = @keys.at(point.cell_x(), point.cell_y())
  lowest = min(lowest, key)
}

inline fn height_of(key: Int) -> i32 {
  if key == no_point { vacant } else { i32(key >> (2 * points.step_bits)) }
}

// A measurement of the ground: meters from its cell's center, and its height in centimeters.
pub data Sample { east: F32, north: F32, z: F32 }

inline fn sample_of(key: Int) -> Sample {
  Sample {
    east: points.off_center(key >> points.step_bits),
    north: points.off_center(key),
    z: F32(height_of(key)),
  }
}

// Returns each cell's lowest point if it's ground, for an area that's smaller by `reach`.
pub fn find(lows: Lows) -> Grid<Sample?> {
  measured = Grid.filled_by(lows.keys.area, (x, y) => height_of(lows.keys.at(x, y)))
  var survivors = open_in_passes(measured)
  standings = tilted.standings(
    Grid<Sample?>.filled_by(survivors.ground.area.grown(tilted.reach), (x, y) => {
      if measured.at(x, y) == vacant { none } else { sample_of(lows.keys.at(x, y)) }
    })
  )

  for index, standing in standings.cells() {
    if standing.is_raised() {
      (survivors.ground.cells()[index], survivors.smooth.cells()[index]) = (vacant, vacant)
    }
  }

  heights =
    win_back(Filtered { survivors, standings, nearest: morphology.erode(measured, 1) }, lows)
  Grid.filled_by(heights.area.grown(-stray_radius), (x, y) => {
    if heights.at(x, y) == vacant or is_stray(heights, x, y) { return none }
    sample_of(lows.keys.at(x, y))
  })
}

// The heights of the cells that survived every pass, and of those that survived the narrow ones.
// `opened` is what the last pass left.
data Survivors { ground: Grid<i32>, smooth: Grid<i32>, opened: Grid<i32> }

// Opening by a small square and then a large one is the same as opening by the large one alone. So
// every pass starts from the measured heights, and the passes' reaches don't add up.
fn open_in_passes(take heights: Grid<i32>) -> Survivors {
  area = heights.area.grown(-opening_reach)
  var kept = heights.cropped(area), smooth = copy kept, previous = copy kept
  nearest = morphology.erode(heights, 1)
  var eroded = copy nearest, eroded_by = 1
  for pass in passes {
    eroded = morphology.erode(eroded, pass.radius, done: eroded_by)
    eroded_by = pass.radius

    var windows = eroded.cropped(area.grown(pass.radius))
    (west, east) = (windows.area.west, windows.area.east)
    for y in windows.area.south..windows.area.north {
      ignore_void(nearest.row(y, west, east), edit windows.row(y, west, east))
    }

    opened = morphology.dilate(windows, pass.radius)
    remove_dropped(previous.cells(), opened.cells(), pass.max_drop, edit kept.cells())
    previous = opened
    if pass.radius == smooth_radius { smooth = copy kept }
  }

  Survivors { ground: kept, smooth, opened: previous }
}

// A window only counts if there's a point next to its center. One that lay out over a lake could
// hold nothing but a crown on the shore, which would then be its own ground.
simd fn ignore_void(nearest: [i32], edit windows: [i32]) {
  require nearest.size == windows.size

  for i in 0..windows.size {
    windows[i] = if nearest[i] == vacant { -vacant } else { windows[i] }
  }
}

simd fn remove_dropped(before: [i32], after: [i32], max_drop: Int, edit kept: [i32]) {
  require before.size == kept.size, after.size == kept.size

  for i in 0..kept.size {
    kept[i] = if Int(before[i]) - Int(after[i]) > max_drop { vacant } else { kept[i] }
  }
}

// What's known of a cell that has a point. One that's `smooth` was only shaved off by wide passes.
data Cell { x: Int, y: Int, height: i32, verdict: Verdict, is_sloping: Bool, shape: Shape }
type Verdict = firm | loose | smooth | shaved

// One that's rounded may be on a lip too.
data Shape { surface: Surface? = none, is_crest: Bool = false, is_lip: Bool = false }

// A cell that's ground if it's within `max_rise` of the ground next to it.
data Candidate { x: Int, y: Int, height: i32, max_rise: Int }

fn Cell.candidate(self, max_rise: Int) -> Candidate {
  Candidate { x: @x, y: @y, height: @height, max_rise }
}

// Each kind of land is won back separately. Otherwise the small steps that cross a spur would lead
// from the side of a knoll onto a thicket that's just below it.
fn win_back(filtered: Filtered, lows: Lows) -> Grid<i32> {
  kept = filtered.survivors.ground
  firm =
    Grid.filled_by(kept.area, (x, y) => if filtered.is_firm(x, y) { kept.at(x, y) } else { vacant })
  cells = filtered.cells_to_win(lows)
  starts = cells.filter_map(cell => cell.on_even_slope(lows))

  spurs = regrow(kept, cells.filter_map(cell => cell.on_spur()), spur_reach)
  knolls = regrow(kept, cells.filter_map(cell => cell.on_knoll()), knoll_reach)
  flanks = regrow(firm, cells.filter_map(cell => cell.on_flank()), flank_reach, starts)
  Grid.filled_by(flanks.area, (x, y) => min(spurs.at(x, y), min(knolls.at(x, y), flanks.at(x, y))))
}

fn Cell.on_spur(self) -> Candidate? {
  if @verdict == :smooth { @candidate(max_spur_rise) } else { none }
}

fn Cell.on_knoll(self) -> Candidate? { @candidate(max_rounded_rise(try @shape.surface)) }

fn Cell.on_flank(self) -> Candidate? {
  if @is_sloping and @shape.surface is not none { return @on_knoll() }
  is_on_way = (@is_sloping and @verdict == :loose) or @shape.is_crest or @shape.is_lip
  if is_on_way { @candidate(max_flank_rise) } else { none }
}

fn Cell.on_even_slope(self, lows: Lows) -> Candidate? {
  knoll = try @on_knoll()
  if @verdict == :smooth and lows.is_even_slope(@x, @y) { knoll } else { none }
}

// All that the filter found. `nearest` has the lowest height within one cell.
data Filtered { survivors: Survivors, standings: Grid<Standing>, nearest: Grid<i32> }

fn Filtered.is_firm(self, x: Int, y: Int) -> Bool {
  loss = Int(@survivors.ground.at(x, y)) - @survivors.opened.at(x, y)
  loss <= max_firm_loss and @standings.at(x, y) == :low
}

fn Filtered.verdict(self, x: Int, y: Int) -> Verdict {
  if @survivors.ground.at(x, y) != vacant {
    return if @is_firm(x, y) { :firm } else { :loose }
  }

  if @survivors.smooth.at(x, y) != vacant { :smooth } else { :shaved }
}

// Returns the cells that have a point and aren't firm, apart from the outermost.
fn Filtered.cells_to_win(self, lows: Lows) -> List<Cell> {
  inner = @survivors.ground.area.grown(-1)
  var cells = List<Cell>()
  for y in inner.south..inner.north {
    for x in inner.west..inner.east {
      (height, verdict) = (height_of(lows.keys.at(x, y)), @verdict(x, y))
      if height == vacant or verdict == :firm { continue }
      fall = height - @nearest.at(x, y)
      shape = if verdict == :loose {
        Shape {}
      } else {
        shape_of(lows.around(x, y), fall, @standings.at(x, y))
      }

      cells.push(Cell { x, y, height, verdict, is_sloping: fall >= min_over_neighbor, shape })
    }
  }

  cells
}

// `fall` is how far the cell is above its lowest neighbor.
fn shape_of(around: [Offset], fall: Int, standing: Standing) -> Shape {
  is_lip = not standing.is_raised() and edges.is_lip(around)

  // Most of what was shaved off is canopy, and is far too high for a fit to be worth trying.
  if fall > rounded.max_fall { return Shape { is_lip } }
  near = gentle(around) else return Shape { is_lip }
  surface = rounded.surface_of(near)
  if surface == :bare or (surface == :bushy and standing != :on_step) {
    return Shape { surface, is_lip }
  }

  Shape { is_crest: edges.is_crest(near), is_lip }
}

// Whether the lowest point falls by about as much with each 4 cells that a window grows.
fn Lows.is_even_slope(self, x: Int, y: Int) -> Bool {
  lowest = [0, 4, 8, 12, 16].map(radius => {
    var least = no_point
    for row in y - radius..=y + radius {
      for key in @keys.row(row, x - radius, x + radius + 1) { least = min(least, key) }
    }

    Int(height_of(least))
  })

  falls = List.filled_by(4, at => lowest[at] - lowest[at + 1]).sorted()
  falls[0] >= min_even_fall and falls[3] <= max_even_fall and falls[3] - falls[0] <= max_unevenness
}

// Measures the lowest points around a cell from its own.
fn Lows.around(self, x: Int, y: Int) -> List<Offset> {
  own = sample_of(@keys.at(x, y))
  var around = List<Offset>()
  for north in -rounded.reach..=rounded.reach {
    for east in -rounded.reach..=rounded.reach {
      key = @keys.at(x + east, y + north)
      if key == no_point or (east, north) == (0, 0) { continue }
      other = sample_of(key)
      around.push(Offset {
        east: F64(east) + other.east - own.east,
        north: F64(north) + other.north - own.north,
        rise: F64(other.z) - own.z,
      })
    }
  }

  around
}

// What rises steeply is a crown or a wall, and says nothing about the ground under a cell. One with
// a steep fall beside it isn't rounded.
fn gentle(around: [Offset]) -> List<Offset>? {
  if around.any(point => point.rise < 0.0 and is_steep(point)) { return none }
  around.filter(point => not is_steep(point))
}

fn is_steep(offset: Offset) -> Bool {
  (excess, squared_distance) =
    (offset.rise.abs() - noise, offset.east.powi(2) + offset.north.powi(2))
  excess > 0.0 and excess * excess > max_gentle_rise * max_gentle_rise * squared_distance
}

// Each round looks only at the ground from before it, so the ground spreads by one cell at most.
// The `starts` join in the first.
fn regrow(
  take ground: Grid<i32>,
  take waiting: List<Candidate>,
  rounds: Int,
  starts: [Candidate] = [],
) -> Grid<i32> {
  for round in 0..rounds {
    var joining = waiting.filter(cell => is_step_from_ground(ground, cell))
    if round == 0 { joining.extend(starts) }
    if joining.is_empty() { break }
    for cell in joining { ground.at(cell.x, cell.y) = cell.height }
    waiting.retain(cell => ground.at(cell.x, cell.y) == vacant)
  }

  ground.cropped(ground.area.grown(-rounds))
}

fn is_step_from_ground(ground: Grid<i32>, cell: Candidate) -> Bool {
  [cell.y - 1, cell.y, cell.y + 1].any(row => {
    ground.row(row, cell.x - 1, cell.x + 2)
      .any(other => (Int(cell.height) - other).abs() <= cell.max_rise)
  })
}

// This comes after the openings. Before them, a lone return from under a thick canopy would look
// like a false echo, and without it the canopy would pass for ground.
fn is_stray(heights: Grid<i32>, x: Int, y: Int) -> Bool {
  height = Int(heights.at(x, y))
  var above = 0, below = 0
  for row in y - stray_radius..=y + stray_radius {
    for at, other in heights.row(row, x - stray_radius, x + stray_radius + 1) {
      if other == vacant or (row == y and at == stray_radius) { continue }
      if Int(other) > height + stray_gap {
        above += 1
      } else if Int(other) < height - stray_gap {
        below += 1
      } else {
        return false
      }
    }
  }

  // With neighbors both above and below, it's on a rock face.
  (above == 0) != (below == 0)
}
