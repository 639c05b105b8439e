// The fast steps load cells past their borders, a block at a time, and mustn't let them count.
//
// So each step is run on the smallest input that it may be given, with junk all around that, and at
// every place in a block. That the steps get inputs of that size is checked as they run.
import random { Rng }
import ./grid { Rect }
import ./ground { Ground }
import ./lows { Level, Place, vacant }
import ./opening { Opening }
import ./plain/grids { Grid }
import ./points { Point }
import ./relief { Relief }
import ./rings { Ring, Span }
import ./stored
import ./surface { Surface }

type Side = east | west | north | south

// Returns how far a cell is toward a side, and how far it is off that line.
fn toward(side: Side, x: Int, y: Int) -> (Int, Int) {
  match side {
    :east => (x, y)
    :west => (-x, y)
    :north => (y, x)
    :south => (-y, x)
  }
}

fn cell(x: Int, y: Int) -> Rect { Rect { west: x, south: y, east: x + 1, north: y + 1 } }

// A ring with all the rows of `area`. Its other cells, in the margins too, are junk.
fn ring_of<T: Plain>(
  area: Rect,
  value_at: fn(Int, Int) -> T,
  junk_at: fn(Int, Int) -> T,
) -> Ring<T> {
  var ring = Ring.new(area, 128, junk_at(0, 0))
  ring.advance(area.north + 7)
  span = Span.around(area).grown(rings.margin)
  for y in area.south - 8..area.north + 8 {
    for x in span.west..span.west + span.size {
      ring.at(x, y) = if area.has(x, y) { value_at(x, y) } else { junk_at(x, y) }
    }
  }

  ring
}

// A plateau survives the filter if it's as wide as the widest window, so the cell on one corner
// depends on the cell on the opposite one.
test "the filter looks 32 cells toward each corner, and no farther" {
  set_time_limit(120s)
  (place, east, north) = (each(0..16), each(-1, 1), each(-1, 1))
  base = if place % 2 == 0 { -5000 } else { 5000 }
  area = cell(place, 0)
  for junk in [base, base + 700, vacant] {
    for (far, survives) in [(700, true), (0, false)] {
      heights = ring_of<Level>(
        area.grown(opening.reach),
        (x, y) => {
          (along, across) = (east * (x - place), north * y)
          i32(
            base
              + if (along, across) == (32, 32) {
                far
              } else {
                700 * Int(along >= 0 and across >= 0)
              }
          )
        },
        (_, _) => i32(junk),
      )

      var filter = Opening.new(area)
      for y in -opening.reach..=opening.reach { filter.add_row(heights, y) }
      outcome = filter.outcomes().block(0)
      expect (outcome.kept >> place) & 1 == u16(survives)
      expect (outcome.smooth >> place) & 1 == u16(not survives)
      if survives { expect outcome.opened[place] == base + 700 }
    }
  }
}

// The longest chain that there is. A low cell is a false echo if the tip of a spur, 2 cells away,
// is ground. The tip is won back if it's near enough to a plateau, which survives if it's 33 wide.
// That's 16 steps if the spur is level, and 22 if it rises to a lip, by `rise` for each cell.
data Chain { spur: Int, rise: Int, plateau: Int }

fn Chain.height(self, along: Int, across: Int) -> Int? {
  start = 2 + @spur
  if start <= along < start + @plateau and across.abs() <= 20 { return 700 }
  if 2 <= along < start and across.abs() <= 4 { return 700 + @rise * (start - along) }

  // The plateau is firm ground where the spur leaves it, since no fall can be seen from there.
  if @rise > 0 and start - 5 <= along < start and across.abs() == 5 { return none }
  if max(along.abs(), across.abs()) is 1..=2 { none } else { 0 }
}

fn is_chain_cell_ground(side: Side, place: Int, chain: Chain, junk: Int?) -> Bool {
  (area, base) = (cell(place, 0), if place % 2 == 0 { -5000 } else { 5000 })
  var survey = List<Point>()
  for y in -62..=62 {
    for x in -62..=62 {
      (along, across) = toward(side, x, y)
      is_junk = max(x.abs(), y.abs()) > ground.reach
      z = (if is_junk { junk } else { chain.height(along, across) }) else continue
      survey.push(Point { x: i32(32 * (place + x)), y: i32(32 * y), z: i32(base + z) })
    }
  }

  answers = [0, 4].map(wider => {
    var finder = Ground.new(area.grown(wider))
    stored.each_row_of_lows(area.grown(62), survey, (lowest, y) => {
      if -ground.reach - wider <= y <= ground.reach { finder.add_row(lowest, y) }
    })

    finder.samples.at(place, 0) != vacant
  })

  // To the wider area, the junk is part of the survey.
  expect answers[0] == answers[1]
  answers[0]
}

test "the ground depends on cells that are 56 away, on each side, and on none beyond" {
  set_time_limit(120s)
  (side, place) = (each(Side.all), each(0..16))
  expect ground.reach == 56

  // A rising spur's plateau ends at the border, or one cell short of it. Then it's one cell past
  // it.
  for (spur, rise) in [(22, 20), (16, 0)] {
    chain = Chain { spur, rise, plateau: 33 }
    expect not is_chain_cell_ground(side, place, chain, junk: 0)
    expect is_chain_cell_ground(side, place, Chain { ..chain, plateau: 32 }, junk: 700)
    expect is_chain_cell_ground(side, place, Chain { ..chain, spur: spur + 1 }, junk: 700)
    expect is_chain_cell_ground(side, place, Chain { ..chain, spur: spur + 1 }, junk: none)
  }
}

fn any_area(place: Int, edit rng: Rng) -> Rect {
  Rect { west: place, south: 0, east: place + rng.between(1, 18), north: 3 }
}

// Returns the bits of each part of the planes in `part`, when those of `area` are fitted.
fn planes_in(part: Rect, area: Rect, samples: Grid<(Level, Place)>, junk: Level) -> List<u32> {
  outer = area.grown(surface.reach)
  heights = ring_of(outer, (x, y) => samples.at(x, y).0, (_, _) => junk)
  places = ring_of<Place>(outer, (x, y) => samples.at(x, y).1, (x, _) => u16.wrap(37 * x) & 1023)
  var fitter = Surface.new(area), found = List<u32>()
  for y in area.south..area.north {
    fitter.add_row(heights, places, y)
    for x in part.west..part.east {
      (z, at) = (fitter.z.at(x, y), x - fitter.span.west)
      if not part.has(x, y) { continue }
      found.push(z.bits())
      if z.is_nan() { continue }
      found.extend([fitter.east[at], fitter.north[at], fitter.roughness[at]].map(one => one.bits()))
    }
  }

  found
}

// Junk that counted would change a plane's bits, or make unknown ground known.
test "a plane depends on no sample that's over 4 cells away" {
  set_time_limit(120s)
  (place, share) = (each(0..16), each(0.08, 0.15, 0.5, 0.9))
  var rng = random.new(place)
  area = any_area(place, edit rng)
  samples = Grid<(Level, Place)>.filled_by(area.grown(12), (x, y) => {
    z = 9000 - 5 * ((x.floor_mod(12) - 6).pow(2) + y * y) + rng.below(6)
    (if rng.chance(share) { i32(z) } else { vacant }, u16(rng.below(1024)))
  })

  whole = planes_in(area, area.grown(8), samples, vacant)
  for junk in [vacant, 9000, -points.max_height] {
    expect planes_in(area, area, samples, i32(junk)) == whole
  }
}

fn findings_in(part: Rect, area: Rect, heights: Grid<F32>, junk: F32) -> Grid<u8> {
  outer = area.grown(relief.reach)
  z = ring_of(outer, (x, y) => heights.at(x, y), (_, _) => junk)
  var marker = Relief.new(area, 60)
  for y in outer.south..outer.north { marker.add_row(z, y) }
  Grid.filled_by(part, (x, y) => u8(marker.findings.at(x, y)))
}

// With many gaps, a median that took in the junk is often the junk itself.
test "a cliff or a contour depends on no plane that's over 4 cells away" {
  set_time_limit(120s)
  (place, bumps, gaps) = (each(0..16), each(150, 700), each(0.0, 0.3))
  var rng = random.new(place)
  area = Rect { ..any_area(place, edit rng), north: 40 }
  heights = Grid<F32>.filled_by(area.grown(12), (_, _) => {
    if rng.chance(gaps) { F32.nan() } else { F32(9000 + rng.below(bumps)) }
  })

  whole = findings_in(area, area.grown(8), heights, F32.nan())
  for junk in [F32.nan(), 1.0e7, -1.0e7] { expect findings_in(area, area, heights, junk) == whole }
}
