import system { FakeDisk }

with Fs, Disk, FileInfo, FileControl = FakeDisk.new()

test "a tile's cells come back in their places, and all others are violet" {
  terrain = Terrain(Rect { west: -3, south: -1, east: 1, north: 2 }, ".")
  var tile = Swatch.unknown(Rect { west: -2, south: 0, east: 1, north: 1 })
  tile.put_row(0, [each(7, 15), 0, 1])
  terrain.put_paints(tile)
  terrain.put_heights(-2, 0, [-0.125, F64.nan(), 500.0])

  var row = List.filled(4, Center {})
  terrain.read_row(0, 250, edit row)
  expect row == [
    Center {},
    Center { ink: :cliff, height: -0.125, level: -1 },
    Center {},
    Center { ink: :open, height: 500.0, level: 2 },
  ]

  terrain.read_row(each(-1, 1), 250, edit row)
  expect row.all(center => center.ink == :unknown)
}
