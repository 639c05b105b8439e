// The paints of one tile, at half a byte each, since many tiles may be waiting to join the picture.
import masks
import ./grid { Rect }
import ./inks { Ink, Paint }

// The western half of each row is in its bytes' low bits, and the eastern half in their high bits.
pub type Swatch { pub readonly area: Rect, pub readonly cells_by_ink: [Int; 8], bytes: List<u8> }

pub spec fn Swatch.paint(self, x: Int, y: Int) -> Paint {
  (half, column) = ((@area.east - @area.west + 1) / 2, x - @area.west)
  byte = Int(
    @bytes.get((y - @area.south) * half + if column < half { column } else { column - half }) else 0
  )
  Paint(if column < half { byte % 16 } else { byte / 16 })
}

fn half_width(area: Rect) -> Size { area.width().ceil_div(2) }

pub fn Swatch.unknown(area: Rect) -> Swatch {
  claim result.area == area
  claim every x: Int, y: Int { result.paint(x, y) == Int(Ink.unknown) }

  var cells_by_ink = [0; 8]
  cells_by_ink[Int(Ink.unknown)] = area.cell_count()
  bytes = List.filled(half_width(area) * area.height(), u8(0x11 * Int(Ink.unknown)))
  Swatch { area, cells_by_ink, bytes }
}

pub fn Swatch.is_all_unknown(self) -> Bool { @cells_by_ink[Int(Ink.unknown)] == @area.cell_count() }

// Each row may only be put once.
pub simd fn Swatch.put_row(edit self, y: Int, row: [Paint]) {
  require row.size == @area.width()
  claim every x in @area.west..@area.east {
    every other in @area.south..@area.north {
      @paint(x, other) == if other == y { row[x - @area.west] } else { (old self).paint(x, other) }
    }
  }

  half = half_width(@area)
  pack_row(row, edit @bytes.chunk(y - @area.south, half))

  count_inks(row, edit @cells_by_ink)
}

inline fn pack_row(row: [Paint], edit bytes: [u8]) {
  require bytes.size == (row.size + 1) / 2
  claim every at in 0..bytes.size { bytes[at] % 16 == row[at] }
  claim every at in bytes.size..row.size { bytes[at - bytes.size] / 16 == row[at] }

  half = bytes.size
  (western, eastern) = (row[..half], row[half..])
  for at in 0..eastern.size { bytes[at] = western[at] + 16 * eastern[at] }
  if eastern.size < half { bytes[half - 1] = western[half - 1] }
}

// Counts a row's inks in place of unknown cells.
inline fn count_inks(row: [Paint], edit cells_by_ink: [Int; 8]) {
  cells_by_ink[Int(Ink.unknown)] -= row.size
  for ink in 0..8 {
    var count = 0
    for at in 0..row.size - 63 by 64 {
      count += masks.bitmask_x64(k => inks.number_in(row[at + k]) == u8(ink)).count_ones()
    }

    cells_by_ink[ink] += count
  }

  for paint in row.last_items(row.size % 64) { cells_by_ink[inks.number_in(paint)] += 1 }
}

pub simd fn Swatch.copy_row(self, y: Int, edit row: [Paint]) {
  require row.size == @area.width()
  claim every at in 0..row.size { row[at] == @paint(@area.west + at, y) }

  half = half_width(@area)
  bytes = @bytes.chunk(y - @area.south, half)
  for at in 0..half { row[at] = bytes[at] & 15 }
  for at in half..row.size { row[at] = bytes[at - half] >> 4 }
}

test "a row comes back as it was put, and is counted" (paints: List<Paint>) {
  row = paints.repeat(9) + [3]
  var swatch = Swatch.unknown(Rect { west: -2, south: 5, east: row.size - 2, north: 7 })
  expect swatch.is_all_unknown()
  swatch.put_row(6, row)
  expect not swatch.is_all_unknown()
  var found = List.filled(row.size, Paint(9))
  swatch.copy_row(6, edit found)
  expect found == row
  swatch.copy_row(5, edit found)
  expect found.all(paint => inks.ink_in(paint) == :unknown)
  expect swatch.cells_by_ink[3] == row.count(paint => paint is 3 | 11)
    and swatch.cells_by_ink.sum() == 2 * row.size
}
