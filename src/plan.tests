import ./points { Point }
import ./stored

type Length = Int where 1 <= it <= 30

fn index_of(cells: [(Int, Int)]) -> Index {
  stored.store([cells.map(((x, y)) => Point { x: i32(32 * x), y: i32(32 * y), z: 0 })]).1
}

test "tiles are no larger than asked, and come from the north" (
  corner: i8,
  width: Length,
  height: Length,
  side: Length,
) {
  area = Rect { west: corner, south: corner, east: corner + width, north: corner + height }
  found = tiles(area, Tiling { side, max_points: 1 }, Index.new())
  expect found.all(tile => 0 < tile.width() <= side and 0 < tile.height() <= side)
  expect found.map(tile => (-tile.north, tile.west)).is_sorted()
  expect found.sum(tile => tile.cell_count()) == width * height
}

test "only the crowded part is subdivided, and no further than a bin" {
  area = Rect { west: 0, south: 0, east: 512, north: 256 }
  index = index_of([(1, 1), (2, 2), (3, 3), (300, 9), (400, 200)])
  sizes = tiles(area, Tiling { side: 256, max_points: 2 }, index)
    .map(tile => (tile.width(), tile.height()))
  expect sizes == [(64, 128), (64, 64), (64, 64), (64, 256), (128, 256), (256, 256)]
}

test "the last tiles are smaller, so that several threads finish together" {
  set_time_limit(120s)
  area = Rect { west: 0, south: 0, east: 512, north: 64 }
  one_bin = List.filled(400_000, Point { x: 0, y: 0, z: 0 })
  index = stored.store(List.filled_by(8, bin => one_bin.map(point => Point {
    ..point,
    x: i32(2048 * bin),
  }))).1

  tiling = Tiling { side: 256, max_points: 9_000_000 }
  expect tiles(area, tiling, index).map(tile => tile.width()) == [256, 256]
  expect tiles(area, Tiling { ..tiling, threads: 2 }, index).map(tile => tile.width())
    == [256, 128, 128]
}
