import ./bins
import ./plan

fn filled(area: Rect, ink: Ink) -> Swatch {
  var tile = Swatch.unknown(area)
  for y in area.south..area.north {
    tile.put_row(y, List.filled(area.width(), inks.Paint(Int(ink))))
  }

  tile
}

test "tiles are joined with north at the top, in whichever order they come" {
  area = Rect { west: 4, south: -1, east: 6, north: 1 }
  tiles = [
    filled(Rect { ..area, south: 0, east: 5 }, Ink.open),
    filled(Rect { ..area, north: 0, east: 5 }, Ink.cliff),
    filled(Rect { ..area, west: 5 }, Ink.forest),
  ]
  var picture = Picture.new(area)
  for at in each([0, 1, 2], [2, 1, 0]) { picture.add(tiles[at]) }
  expect picture.square_meters(:forest) == 2

  var encoder = png.Encoder.new(2, 2, Ink.all.map(ink => ink.rgb))
  encoder.add_row([1, 2])
  encoder.add_row([7, 2])
  expect picture.into_png() == encoder.finish()
}

test "however long the map is, no more than one band of tiles is held as pixels" {
  (area, side) = (Rect { west: -30, south: -200, east: 45, north: 300 }, each(7, 64))
  var picture = Picture.new(area)
  for core in plan.tiles(area, plan.Tiling { side, max_points: 1 }, bins.Index.new()) {
    picture.add(Swatch.unknown(core))
    expect picture.waiting.sum(part => part.area.cell_count()) < side * area.width()
  }

  expect picture.north == area.south
}
