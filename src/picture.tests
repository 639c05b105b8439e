import random
import ./bins
import ./plain/grids { Grid }
import ./plain/specks as plain_specks
import ./plain/tile as plain
import ./plan

fn filled(area: Rect, ink: Ink) -> Swatch {
  var tile = Swatch.unknown(area)
  for y in area.south..area.north {
    tile.put_row(y, List.filled(area.width(), inks.Paint(Int(ink))))
  }

  tile
}

test "tiles are joined with north at the top, in whichever order they come" {
  area = Rect { west: 4, south: -1, east: 6, north: 1 }
  tiles = [
    filled(Rect { ..area, south: 0, east: 5 }, Ink.open),
    filled(Rect { ..area, north: 0, east: 5 }, Ink.cliff),
    filled(Rect { ..area, west: 5 }, Ink.forest),
  ]
  var picture = Picture.new(area)
  for at in each([0, 1, 2], [2, 1, 0]) { picture.add(tiles[at]) }
  expect picture.square_meters(:forest) == 2

  var encoder = png.Encoder.new(2, 2, Ink.all.map(ink => ink.rgb))
  encoder.add_row([1, 2])
  encoder.add_row([7, 2])
  expect picture.into_png() == encoder.finish()
}

test "however long the map is, no more than one band of tiles is held, and a few rows" {
  (area, side) = (Rect { west: -30, south: -200, east: 45, north: 300 }, each(7, 64))
  var picture = Picture.new(area, MinGreen(each(1, 250)))
  for core in plan.tiles(area, plan.Tiling { side, max_points: 1 }, bins.Index.new()) {
    picture.add(Swatch.unknown(core))
    expect picture.waiting.sum(part => part.area.cell_count()) < side * area.width()
    expect picture.recent.size <= picture.min_green
  }

  expect picture.north == area.south and picture.recent.is_empty()
}

// Patches are largest and most tangled where about 60% of the cells are green.
fn any_map(area: Rect, edit rng: random.Rng) -> Grid<Paint> {
  (greens, others): ([Paint; 8], [Paint; 4]) = ([3, 4, 5, 11, 12, 13, 14, 15], [1, 2, 6, 7])
  (green, violet) = (0.2 + 0.5 * rng.float(), [0.0, 0.002, 0.05][rng.below(3)])
  Grid.filled_by(area, (_, _) => {
    if rng.chance(violet) { return Paint(0) }
    if rng.chance(green) { greens[rng.below(8)] } else { others[rng.below(4)] }
  })
}

test "in tiles of any size, specks are left out as the plain version does, and counted" (
  seed: u16,
) {
  var rng = random.new(seed)
  area = Rect { west: -9, south: -5, east: rng.between(-8, 60), north: rng.between(-4, 60) }
  map = any_map(area, edit rng)
  min_green = MinGreen(1 + rng.below([4, 20, 250][rng.below(3)]))
  var picture = Picture.new(area, min_green)
  tiling = plan.Tiling { side: rng.between(1, 40), max_points: 1 }
  for core in plan.tiles(area, tiling, bins.Index.new()) {
    var tile = Swatch.unknown(core)
    for y in core.south..core.north { tile.put_row(y, map.row(y, core.west, core.east)) }
    picture.add(tile)
  }

  cells = Grid.of(area, map.cells().map(paint => plain.cell_of(paint)))
  expected = plain_specks.without_specks(cells, min_green)
  for ink in Ink.all {
    expect picture.square_meters(ink) == expected.cells().count(shown => shown == ink)
  }

  expect picture.into_png() == plain_specks.png_of(expected)
}

test "a picture holds rows enough for the tallest speck, wherever that starts" {
  (min_green, south) = (MinGreen(each(2, 3, 250)), each(1, 2, 260))
  (height, margin) = (min_green - each(0, 1), each(1, 2))
  area = Rect { west: 0, south: 0, east: 3, north: south + height + margin }
  var tile = Swatch.unknown(area), picture = Picture.new(area, min_green)
  for y in 0..area.north {
    tile.put_row(y, [1, if south <= y < south + height { 3 } else { 1 }, 1])
  }

  picture.add(tile)
  expect picture.square_meters(:slow) == if height < min_green { 0 } else { height }
}
