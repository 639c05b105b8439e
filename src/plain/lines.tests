// Finds the lines one contour at a time, with the whole map in memory.
import ../dxf_files { Drawn }
import ../inks { Ink }
import ./grids { Grid }

// Each cell's ink, and its height in centimeters.
pub type Land = Grid<(Ink, F64)>

type Cell = (Int, Int)

data Side { high: Cell, low: Cell }

// Returns each line with its length in meters.
pub fn lines(land: Land, interval: Int) -> List<(Drawn, F64)> {
  heights = land.cells().map(cell => cell.1)
  (lowest, highest) = (heights.min() else 0.0, heights.max() else 0.0)
  var all = cliffs(land)
  for level in whole(lowest / F64(interval)) - 1..=whole(highest / F64(interval)) + 1 {
    all.extend(contours(land, level, interval))
  }

  all
}

fn whole(number: F64) -> Int { number.round().to_int() else panic("it's finite") }

fn height(land: Land, cell: Cell) -> F64 { land.at(cell.0, cell.1).1 }

fn contours(land: Land, level: Int, interval: Int) -> List<(Drawn, F64)> {
  z = F64(level * interval)
  joined(outline(land, cell => height(land, cell) >= z)).filter_map(sides => {
    layer = if is_clockwise_ring(sides) {
      "DEPRESSION"
    } else if level.floor_mod(5) == 0 {
      "INDEX"
    } else {
      "CONTOUR"
    }

    line = drawn(layer, 10 * level * interval, sides, side => {
      (height(land, side.high) - z) / (height(land, side.high) - height(land, side.low))
    })

    if line.1 >= 10.0 { line } else { none }
  })
}

fn cliffs(land: Land) -> List<(Drawn, F64)> {
  tops = outline(land, cell => land.at(cell.0, cell.1).0 == :cliff).filter(((a, b)) => {
    height(land, a.low) + height(land, b.low) > height(land, a.high) + height(land, b.high)
  })

  joined(tops)
    .map(sides => drawn("CLIFF", 0, sides.reversed(), _ => 0.5))
    .filter(line => line.1 >= 4.0)
}

// Returns the steps around the high cells, each with those on its left.
fn outline(land: Land, is_high: fn(Cell) -> Bool) -> List<(Side, Side)> {
  var steps = List<(Side, Side)>()
  for y in land.area.south..land.area.north - 1 {
    for x in land.area.west..land.area.east - 1 {
      corners = [(x, y), (x + 1, y), (x, y + 1), (x + 1, y + 1)]
      if corners.any(cell => land.at(cell.0, cell.1).0 == :unknown) { continue }
      (highs, lows) =
        (corners.filter(cell => is_high(cell)), corners.filter(cell => not is_high(cell)))
      sides = lows.flat_map(low => {
        highs.filter(high => high.0 == low.0 or high.1 == low.1).map(high => Side { high, low })
      })

      // If there are four, each pair has one low corner.
      for pair in sides.chunks(2) {
        (a, b) = (pair[0], pair[1])
        is_on_left = turn(middle(a), middle(b), (2 * a.high.0, 2 * a.high.1)) > 0
        steps.push(if is_on_left { (a, b) } else { (b, a) })
      }
    }
  }

  steps
}

// It's in half meters.
fn middle(side: Side) -> Cell { (side.high.0 + side.low.0, side.high.1 + side.low.1) }

// It's above 0 if c is on the left of the line from a to b.
pub fn turn(a: (Int, Int), b: (Int, Int), c: (Int, Int)) -> Int {
  (b.0 - a.0) * (c.1 - a.1) - (b.1 - a.1) * (c.0 - a.0)
}

// Returns the sides that each line crosses. A ring ends with its first.
fn joined(steps: [(Side, Side)]) -> List<List<Side>> {
  var next = Map.of(steps, step => step), all = List<List<Side>>()
  (starts, ends) = (steps.map(step => step.0), Set.of(steps.map(step => step.1)))
  for start in starts.filter(side => not ends.has(side)) + starts {
    var sides: List<Side> = [start]
    while next.swap_remove(sides[sides.size - 1]) is some(side) { sides.push(side) }
    if sides.size > 1 { all.push(sides) }
  }

  all
}

fn is_ring(sides: [Side]) -> Bool { sides.first() == sides.last() }

fn is_clockwise_ring(sides: [Side]) -> Bool {
  var area = 0
  for at in 1..sides.size {
    area += turn((0, 0), middle(sides[at - 1]), middle(sides[at]))
  }

  is_ring(sides) and area < 0
}

// `part_of` says how far a line is from a side's high center.
fn drawn(layer: Str, z: Int, sides: [Side], part_of: fn(Side) -> F64) -> (Drawn, F64) {
  places = sides.map(
    side => (
      F64(side.high.0) + 0.5 + part_of(side) * F64(side.low.0 - side.high.0),
      F64(side.high.1) + 0.5 + part_of(side) * F64(side.low.1 - side.high.1),
    )
  )

  var meters = 0.0, points = places.map(((x, y)) => (whole(1000.0 * x), whole(1000.0 * y)))
  for at in 1..places.size {
    meters += (places[at].0 - places[at - 1].0).hypot(places[at].1 - places[at - 1].1)
  }

  points.dedup()
  if is_ring(sides) { _ = points.pop() }
  (Drawn { layer, z, is_closed: is_ring(sides), points }, meters)
}
