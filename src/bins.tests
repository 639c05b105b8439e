import ./stored { store }

fn points_in(area: Rect, survey: [Point]) -> List<Point> {
  survey
    .filter(point => area.has(point.cell_x(), point.cell_y()))
    .sorted_by(point => (point.x, point.y, point.z))
}

fn fetch(scratch: [u8], index: Index, area: Rect) -> List<Point> {
  var found = List<Point>()
  stored.each_run(index, area, (bin, run) => {
    found.extend(stored.points_of(bin, scratch[run.at..][..run.size]))
  })

  found
}

test "an area gets each of its points back once" (places: List<List<(i8, i8)>>, a: i8, b: u8) {
  pieces =
    places.map(piece => piece.map(((x, y)) => Point { x: i32(x) * 33, y: i32(y) * 31, z: 7 }))
  (scratch, index) = store(pieces)
  area = Rect { west: a, south: -64, east: Int(a) + b + 1, north: 65 }
  found = fetch(scratch, index, area)
  expect points_in(area, found) == points_in(area, pieces.flatten())
  expect index.points_near(area) == found.size
}

test "any point comes back as it went in, and the extent is its cell" (point: Point) {
  (scratch, index) = store([[point]])
  extent = index.extent else panic("there's a point")
  expect extent.cell_count() == 1 and fetch(scratch, index, extent) == [point]
}

test "the extent covers every piece" {
  (a, b) = (Point { x: -1, y: 64, z: 0 }, Point { x: 32, y: 0, z: 0 })
  expect store(each([[a, b]], [[a], [], [b]])).1.extent
    == Rect { west: -1, south: 0, east: 2, north: 3 }
  expect store([[]]).1.extent is none
}
