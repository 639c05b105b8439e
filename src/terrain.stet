// Keeps each cell's paint and smoothed height in scratch files, from when its tile is drawn until
// the lines are traced. A cell has its own place there, so tiles can be put in any order, and at
// once.
import file_changes
import io
import ./grid { Rect }
import ./inks { Paint, ink_in }
import ./relief { Interval }
import ./squares { Center }
import ./swatch { Swatch }

const height_size = 8

pub type Terrain { pub readonly area: Rect, paints: io.File, heights: io.File }

// The files go on the disk that holds `folder`. They start as zeros, which is violet.
pub fn Terrain.new(area: Rect, folder: Path) -> Terrain {
  (paints, heights) = (file_changes.create_unnamed(folder), file_changes.create_unnamed(folder))
  paints.resize(area.cell_count())
  heights.resize(area.cell_count() * height_size)
  Terrain { area, paints, heights }
}

fn Terrain.place(self, x: Int, y: Int) -> Size {
  require @area.has(x, y)

  (y - @area.south) * @area.width() + (x - @area.west)
}

pub fn Terrain.put_heights(self, west: Int, y: Int, heights: [F64]) {
  var bytes = List.filled(heights.size * height_size, u8(0))
  for at, height in heights { bytes.store_le64(at * height_size, height.bits()) }
  @heights.write_at(@place(west, y) * height_size, bytes)
}

pub fn Terrain.put_paints(self, tile: Swatch) {
  var row = List.filled(tile.area.width(), Paint(0))
  for y in tile.area.south..tile.area.north {
    tile.copy_row(y, edit row)
    @paints.write_at(@place(tile.area.west, y), row)
  }
}

pub fn Terrain.read_row(self, y: Int, interval: Interval, edit centers: [Center]) {
  require centers.size == @area.width()

  start = @place(@area.west, y)
  paints = read_part(@paints, start, centers.size)
  heights = read_part(@heights, start * height_size, centers.size * height_size)
  for at, paint in paints {
    centers[at] =
      Center(ink_in(Paint(paint)), F64.from_bits(heights.load_le64(at * height_size)), interval)
  }
}

fn read_part(file: io.File, at: Size, size: Size) -> List<u8> {
  file.read_exact(at, size) else fail file.error(:changed)
}
