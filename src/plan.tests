import ./points { Point }
import ./stored

type Length = Int where 1 <= it <= 30

fn index_of(cells: [(Int, Int)]) -> Index {
  stored.store([cells.map(((x, y)) => Point { x: i32(32 * x), y: i32(32 * y), z: 0 })]).1
}

test "tiles are no larger than asked, and come from the north" (
  corner: i8,
  width: Length,
  height: Length,
  side: Length,
) {
  area = Rect { west: corner, south: corner, east: corner + width, north: corner + height }
  found = tiles(area, Tiling { side, max_points: 1 }, Index.new())
  expect found.all(tile => 0 < tile.width() <= side and 0 < tile.height() <= side)
  expect found.map(tile => (-tile.north, tile.west)).is_sorted()
  expect found.sum(tile => tile.cell_count()) == width * height
}

test "only the crowded part is subdivided, and no further than a bin" {
  area = Rect { west: 0, south: 0, east: 512, north: 256 }
  index = index_of([(1, 1), (2, 2), (3, 3), (300, 9), (400, 200)])
  sizes = tiles(area, Tiling { side: 256, max_points: 2 }, index)
    .map(tile => (tile.width(), tile.height()))
  expect sizes == [(256, 128), (128, 64), (64, 64), (64, 64), (128, 128), (256, 256)]
}
