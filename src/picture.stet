// Joins finished tiles into one picture. A row is compressed as soon as it's whole, so only one
// band of tiles is ever held as pixels.
import ./grid { Grid, Rect }
import ./inks { Ink }
import ./png

data Row { pixels: List<u8>, missing: Size }

// `rows` are the unfinished ones, from `north` southward.
pub type Picture {
  area: Rect,
  north: Int,
  rows: Deque<Row>,
  encoder: png.Encoder,
  cells_by_ink: List<Int>,
}

pub fn Picture.new(area: Rect) -> Picture {
  Picture {
    area,
    north: area.north,
    rows: Deque(),
    encoder: png.Encoder.new(area.width(), area.height(), Ink.all.map(ink => ink.rgb)),
    cells_by_ink: List.filled(Ink.all.size, 0),
  }
}

pub fn Picture.add(edit self, inks: Grid<Ink>) {
  tile = inks.area
  while @north - @rows.size > tile.south {
    @rows.push_back(Row { pixels: List.filled(@area.width(), u8(0)), missing: @area.width() })
  }

  for y in tile.south..tile.north {
    edit row = @rows[@north - 1 - y]
    row.missing -= tile.width()
    for at, ink in inks.row(y, tile.west, tile.east) {
      row.pixels[tile.west - @area.west + at] = u8(Int(ink))
      @cells_by_ink[Int(ink)] += 1
    }
  }

  while @rows.first() is some(row) and row.missing == 0 {
    @encoder.add_row(row.pixels)
    _ = @rows.pop_front()
    @north -= 1
  }
}

pub fn Picture.square_meters(self, ink: Ink) -> Int { @cells_by_ink[Int(ink)] }

// Every tile has to have been added.
pub fn Picture.into_png(take self) -> List<u8> { (take @encoder).finish() }

// The six lines that place a picture on the survey's grid: a pixel's size and turn, and then the
// center of the northwest one.
pub fn world_file(area: Rect) -> Text {
  "1\n0\n0\n-1\n{F64(area.west) + 0.5}\n{F64(area.north) - 0.5}\n"
}

expect world_file(Rect { west: -3, south: 0, east: 9, north: 6_600_000 })
  == "1\n0\n0\n-1\n-2.5\n6599999.5\n"

test "tiles are joined with north at the top, in whichever order they come" {
  area = Rect { west: 4, south: -1, east: 6, north: 1 }
  tiles = [
    Grid.filled(Rect { ..area, south: 0, east: 5 }, Ink.open),
    Grid.filled(Rect { ..area, north: 0, east: 5 }, Ink.cliff),
    Grid.filled(Rect { ..area, west: 5 }, Ink.forest),
  ]
  var picture = Picture.new(area)
  for at in each([0, 1, 2], [2, 1, 0]) { picture.add(tiles[at]) }
  expect picture.square_meters(:forest) == 2

  var encoder = png.Encoder.new(2, 2, Ink.all.map(ink => ink.rgb))
  encoder.add_row([1, 2])
  encoder.add_row([7, 2])
  expect picture.into_png() == encoder.finish()
}
