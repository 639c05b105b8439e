// Joins finished tiles into one picture. A row is compressed as soon as it's whole and no speck can
// reach it, so only one band of tiles and `min_green` more rows are ever held as pixels.
import ./grid { Rect }
import ./inks { Ink, Paint }
import ./png
import ./specks { MinGreen }
import ./swatch { Swatch }

// `waiting` has the tiles that reach south of `north`, where the rows aren't joined yet.
// `ready_width` is how much of the next row they cover. `tiles` has all that were added.
// `recent` has the rows that are joined but not compressed, from the north.
pub type Picture {
  pub readonly area: Rect,
  pub readonly min_green: MinGreen,
  north: Int,
  waiting: List<Swatch>,
  ready_width: Size = 0,
  recent: List<List<Paint>> = [],
  encoder: png.Encoder,
  cells_by_ink: List<Int>,
  pub readonly tiles: ProofOnly<List<Swatch>> = proof_only([]),
}
  claim @encoder.rows.size + @recent.size == @area.north - @north
  claim every part in @waiting { part.area.south < @north and @tiles.has(part) }
  claim are_from(@recent, @tiles, @min_green, @area.west, @north + @recent.size)
  claim are_drawn_from(@encoder.rows, @tiles, @min_green, @area)

// The rows of pixels so far, from the north.
pub spec fn Picture.rows(self) -> [List<u8>] { @encoder.rows }

// Whether a paint is violet, or else is the one that a tile has for that very cell. If specks are
// left out, it may have been cleared.
spec fn is_from(paint: Int, tiles: [Swatch], min_green: Int, x: Int, y: Int) -> Bool {
  paint == Int(Ink.unknown) or any tile in tiles {
    tile.area.west <= x < tile.area.east
      and tile.area.south <= y < tile.area.north
      and (paint == tile.paint(x, y) or (min_green > 1 and paint == inks.cleared(tile.paint(x, y))))
  }
}

spec fn is_row_from(row: [Paint], tiles: [Swatch], min_green: Int, west: Int, y: Int) -> Bool {
  every column in 0..row.size { is_from(row[column], tiles, min_green, west + column, y) }
}

// The first of `rows` is the one before `north`.
spec fn are_from(
  rows: [List<Paint>],
  tiles: [Swatch],
  min_green: Int,
  west: Int,
  north: Int,
) -> Bool {
  every at in 0..rows.size {
    is_row_from(rows[at], tiles, min_green, west, north - 1 - at)
  }
}

// Whether each pixel is the ink of such a paint.
spec fn are_drawn_from(rows: [List<u8>], tiles: [Swatch], min_green: Int, area: Rect) -> Bool {
  every at in 0..rows.size {
    every column in 0..rows[at].size {
      (pixel, x, y) = (Int(rows[at][column]), area.west + column, area.north - 1 - at)
      pixel < inks.hidden_bit
        and (is_from(pixel, tiles, min_green, x, y)
          or is_from(pixel + inks.hidden_bit, tiles, min_green, x, y))
    }
  }
}

pub fn Picture.new(area: Rect, min_green: MinGreen = 1) -> Picture {
  claim result.area == area and result.min_green == min_green and result.tiles == []

  Picture {
    area,
    min_green,
    north: area.north,
    waiting: [],
    encoder: png.Encoder.new(area.width(), area.height(), Ink.all.map(ink => ink.rgb)),
    cells_by_ink: List.filled(Ink.all.size, 0),
  }
}

pub fn Picture.add(edit self, take tile: Swatch) {
  require tile.area.south < @north
  claim @tiles == old @tiles + [tile]

  @tiles = proof_only(@tiles + [tile])
  for ink, count in tile.cells_by_ink { @cells_by_ink[ink] += count }
  @ready_width += ready_width(tile, @north)
  @waiting.push(tile)
  while @ready_width == @area.width() { @join_rows() }
}

fn ready_width(tile: Swatch, north: Int) -> Size {
  if tile.area.north >= north { tile.area.width() } else { 0 }
}

// Joins rows until one of the tiles that they cross has no more.
fn Picture.join_rows(edit self) {
  crossed = List.filled_by(@waiting.size, at => at).filter(at => @waiting[at].area.north >= @north)
  south = crossed.map(at => @waiting[at].area.south).max() else panic("a row is whole")
  for y in reverse south..@north {
    invariant @encoder.rows.size + @recent.size == @area.north - y
    invariant are_from(@recent, @tiles, @min_green, @area.west, y + @recent.size)
    invariant are_drawn_from(@encoder.rows, @tiles, @min_green, @area)

    var row = List.filled(@area.width(), Paint(Int(Ink.unknown)))
    for at in crossed {
      invariant is_row_from(row, @tiles, @min_green, @area.west, y)

      part = @waiting[at]
      if part.is_all_unknown() { continue }
      prove part.area.south <= y < part.area.north
      part.copy_row(y, edit row[part.area.west - @area.west..][..part.area.width()])
    }

    @recent.push(row)
    while @recent.size > if y == @area.south { 0 } else { @min_green } {
      invariant @encoder.rows.size + @recent.size == @area.north - y
      invariant are_from(@recent, @tiles, @min_green, @area.west, y + @recent.size)
      invariant are_drawn_from(@encoder.rows, @tiles, @min_green, @area)

      specks.leave_out(edit @recent, @min_green, edit @cells_by_ink)
      @encoder.add_row(pixels_of(@recent.remove(0)))
    }
  }

  @north = south
  @waiting.retain(part => part.area.south < south)
  @ready_width = @waiting.sum(part => ready_width(part, south))
}

simd fn pixels_of(row: [Paint]) -> List<u8> { row.map(paint => inks.number_in(paint)) }

pub fn Picture.square_meters(self, ink: Ink) -> Int { @cells_by_ink[Int(ink)] }

// Every tile has to have been added.
pub fn Picture.into_png(take self) -> List<u8> { (take @encoder).finish() }

// The six lines that place a picture on the survey's grid: a pixel's size and turn, and then the
// center of the northwest one.
pub fn world_file(area: Rect) -> Text {
  "1\n0\n0\n-1\n{F64(area.west) + 0.5}\n{F64(area.north) - 0.5}\n"
}

expect world_file(Rect { west: -3, south: 0, east: 9, north: 6_600_000 })
  == "1\n0\n0\n-1\n-2.5\n6599999.5\n"
