// Cuts the map into tiles, and subdivides the crowded ones.
import ./bins { Index }
import ./grid { Rect }

pub type Positive = Int where it >= 1

// - `side`: meters along a tile that isn't crowded.
// - `max_points`: a tile with more is halved, until it lies within one bin.
// - `threads`: a tile is also halved if it has over a thread's share of the points that are left.
//   So the last tiles are small, and the threads finish together.
pub data Tiling { side: Positive, max_points: Positive, threads: Positive = 1 }

// A smaller share than this would cost more in borders than it saved in waiting.
const min_share = 1_500_000

// The tiles come in bands from the north, which is the order that a picture is written in.
// `later` is the number of points that will be drawn after this area's.
pub fn tiles(area: Rect, tiling: Tiling, index: Index, later: Int = 0) -> List<Rect> {
  // Each cell of the map is in exactly one tile, and no other cell is in any.
  claim every x: Int, y: Int { result.count(tile => tile.has(x, y)) == Int(area.has(x, y)) }

  // No tile is larger than asked, or has more points than asked unless it lies within one bin.
  claim every tile in result { is_small_enough(tile, tiling, index) }

  (first, second) = split(area, tiling, index, later) else return [area]
  tiles(first, tiling, index, later + index.points_near(second))
    + tiles(second, tiling, index, later)
}

spec fn is_small_enough(tile: Rect, tiling: Tiling, index: Index) -> Bool {
  is_in_one_bin =
    (tile.east - 1) >> 6 <= tile.west >> 6 and (tile.north - 1) >> 6 <= tile.south >> 6
  tile.east - tile.west <= tiling.side
    and tile.north - tile.south <= tiling.side
    and (is_in_one_bin or bins.count_within(index.points, tile) <= tiling.max_points)
}

fn split(area: Rect, tiling: Tiling, index: Index, later: Int) -> (Rect, Rect)? {
  claim if result is none { is_small_enough(area, tiling, index) }

  if halves(area, tiling.side) is some(both) { return both }
  points = index.points_near(area)
  share = max((points + later) / tiling.threads, min_share)
  if points > min(tiling.max_points, share) { crowded_halves(area) } else { none }
}

// Cuts into bands first, and then cuts each band.
fn halves(area: Rect, unit: Positive) -> (Rect, Rect)? {
  north_and_south(area, unit) else west_and_east(area, unit)
}

// A tile holds a few rows at a time, so a narrow one needs less memory. But a very narrow one
// borrows more. A cut inside a bin would only make both halves read all of it.
fn crowded_halves(area: Rect) -> (Rect, Rect)? {
  if 2 * area.width() >= area.height() {
    west_and_east(area, bins.side) else north_and_south(area, bins.side)
  } else {
    halves(area, bins.side)
  }
}

fn north_and_south(area: Rect, unit: Positive) -> (Rect, Rect)? {
  y = try cut_between(area.south, area.north, unit)
  (Rect { ..area, south: y }, Rect { ..area, north: y })
}

fn west_and_east(area: Rect, unit: Positive) -> (Rect, Rect)? {
  x = try cut_between(area.west, area.east, unit)
  (Rect { ..area, east: x }, Rect { ..area, west: x })
}

// Returns the middle one of the multiples of `unit` that lie strictly between the two.
fn cut_between(low: Int, high: Int, unit: Positive) -> Int? {
  claim if result is some(cut) { low < cut < high }
  claim if result is none {
    high - low <= unit and (unit != 64 or (high - 1) >> 6 <= low >> 6)
  }

  (first, last) = (low.floor_div(unit) + 1, (high - 1).floor_div(unit))
  if first > last { return none }
  (first + (last - first) / 2) * unit
}
