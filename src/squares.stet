// Finds where contours and cliffs cross a square of four neighboring cells' centers.
import ./inks { Ink }
import ./relief { Interval }

// - `height`: the smoothed ground, in centimeters.
// - `level`: the number of the highest contour that isn't above it.
// Neither means anything if the ink is violet.
pub data Center { ink: Ink = :unknown, height: F64 = 0.0, level: Int = 0 }

pub fn Center.new(ink: Ink, height: F64, interval: Interval) -> Center {
  if ink == :unknown { return Center {} }
  level = (height / F64(interval)).floor().to_int() else panic("known ground has a height")
  Center { ink, height, level }
}

// A square's corners are numbered counterclockwise from the southwest. A side has the number of
// the corner that it starts from, so the south side is 0.
type Corner = Int where 0 <= it < 4

const offsets: [(Int, Int); 4] = [(0, 0), (1, 0), (1, 1), (0, 1)]

fn after(corner: Corner) -> Corner { (corner + 1) % 4 }

// x and y are those of the southwest center's cell.
pub data Square { x: Int, y: Int, centers: [Center; 4] }

pub type Feature = contour(level: Int) | cliff

// Names where a feature crosses a side, in the same way for the squares on both sides of it. x and
// y are the sums of those of the side's two cells.
pub data Crossing { feature: Feature, x: Int, y: Int }

// Millimeters on the survey's grid.
pub data Vertex { x: Int, y: Int }

pub data End { crossing: Crossing, vertex: Vertex }

// `length` is in meters, from before the ends were rounded.
pub data Step { from: End, to: End, length: F64 }

// A contour's steps have higher ground on their left, and a cliff's have the drop on their right.
pub inline fn Square.each_step<E>(self, interval: Interval, add: fn(Step) fails E) {
  if @centers.any(center => center.ink == :unknown) { return }

  levels = [@centers[0].level, @centers[1].level, @centers[2].level, @centers[3].level]
  for entry in 0..4 {
    for level in levels[after(entry)] + 1..=levels[entry] {
      add(@contour_step(entry, exit_for(levels, level, entry), level, interval))
    }
  }

  blacks = [@black_at(0), @black_at(1), @black_at(2), @black_at(3)]
  for entry in 0..4 {
    if enters(blacks, 1, entry) and @cliff_step(entry, exit_for(blacks, 1, entry)) is some(step) {
      add(step)
    }
  }
}

fn Square.black_at(self, corner: Corner) -> Int { Int(@centers[corner].ink == :cliff) }

// Whether an outline of what's at `level` or above comes in by this side, with that on its left.
fn enters(levels: [Int; 4], level: Int, side: Corner) -> Bool {
  levels[side] >= level > levels[after(side)]
}

// It turns right as soon as it can, which cuts off the low corners.
fn exit_for(levels: [Int; 4], level: Int, entry: Corner) -> Corner {
  proved require enters(levels, level, entry)

  // It leaves with high ground on its left too, so by a side where it enters the next square.
  claim levels[result] < level <= levels[after(result)]

  (right, ahead) = (after(entry), after(after(entry)))
  if levels[ahead] >= level { return right }
  if levels[after(ahead)] >= level { ahead } else { after(ahead) }
}

// One step leaves by each side where the contour enters the next square, so it can't end or fork.
pub proof fn steps_pair_off(levels: [Int; 4], level: Int, side: Corner) {
  claim if levels[side] < level <= levels[after(side)] {
    any entry in 0..4 {
      enters(levels, level, entry) and exit_for(levels, level, entry) == side
    }
  }

  claim every a in 0..4 {
    every b in 0..4 {
      if a != b and enters(levels, level, a) and enters(levels, level, b) {
        exit_for(levels, level, a) != exit_for(levels, level, b)
      }
    }
  }
}

// Where a contour crosses a side, for putting crossings in counterclockwise order.
spec fn rank(levels: [Int; 4], level: Int, side: Int) -> (Int, Int) {
  (side, if levels[side & 3] >= level { -level } else { level })
}

spec fn is_before(a: (Int, Int), b: (Int, Int)) -> Bool { a.0 < b.0 or (a.0 == b.0 and a.1 < b.1) }

// Two steps would cross if just one end of the second lay between the ends of the first.
pub proof fn steps_never_cross(levels: [Int; 4], first: Int, a: Corner, second: Int, b: Corner) {
  require enters(levels, first, a), enters(levels, second, b)

  spec (start, end) = (rank(levels, first, a), rank(levels, first, exit_for(levels, first, a)))
  spec (from, to) = (rank(levels, second, b), rank(levels, second, exit_for(levels, second, b)))
  claim (first, a) == (second, b)
    or (is_before(start, from) == is_before(end, from))
      == (is_before(start, to) == is_before(end, to))
}

fn Square.contour_step(self, entry: Corner, exit: Corner, level: Int, interval: Interval) -> Step {
  height = F64(level * interval)
  from = @place_at(height, entry, after(entry))
  @step(:contour(level), from, @place_at(height, after(exit), exit))
}

// It's the step of the black cells' outline turned around, if that's along the top.
fn Square.cliff_step(self, entry: Corner, exit: Corner) -> Step? {
  black = @centers[entry].height + @centers[after(exit)].height
  other = @centers[after(entry)].height + @centers[exit].height
  if other <= black { return none }

  from = Place { high: after(exit), low: exit, part: 0.5 }
  @step(:cliff, from, Place { high: entry, low: after(entry), part: 0.5 })
}

// It's `part` of the way along a side. Both squares measure from its high end, so they agree.
data Place { high: Corner, low: Corner, part: F64 }

fn Square.place_at(self, height: F64, high: Corner, low: Corner) -> Place {
  (top, bottom) = (@centers[high].height, @centers[low].height)
  Place { high, low, part: (top - height) / (top - bottom) }
}

// Returns meters east and north of the southwest center.
fn Place.offset(self) -> (F64, F64) {
  (from, to) = (offsets[@high], offsets[@low])
  (F64(from.0) + @part * F64(to.0 - from.0), F64(from.1) + @part * F64(to.1 - from.1))
}

fn Square.step(self, feature: Feature, from: Place, to: Place) -> Step {
  (east, north) = (to.offset().0 - from.offset().0, to.offset().1 - from.offset().1)
  length = (east * east + north * north).sqrt()
  Step { from: @end(feature, from), to: @end(feature, to), length }
}

fn Square.end(self, feature: Feature, place: Place) -> End {
  (high, low, (east, north)) = (offsets[place.high], offsets[place.low], place.offset())
  End {
    crossing: Crossing { feature, x: 2 * @x + high.0 + low.0, y: 2 * @y + high.1 + low.1 },
    vertex: Vertex { x: millimeters(@x, east), y: millimeters(@y, north) },
  }
}

fn millimeters(cell: Int, past_center: F64) -> Int {
  1000 * cell + 500 + ((1000.0 * past_center).round().to_int() else panic("it's on a side"))
}
