// Leaves out specks of green by finding every whole patch of the whole map.
import ../inks { Ink }
import ../png
import ./grids { Grid }
import ./tile { Cell }

pub fn without_specks(map: Grid<Cell>, min_green: Int) -> Grid<Ink> {
  var shown = Grid.of(map.area, map.cells().map(cell => cell.ink))
  var is_taken = Grid.filled(map.area, false)
  for y in map.area.south..map.area.north {
    for x in map.area.west..map.area.east {
      patch = take_patch(map, (x, y), edit is_taken)
      if patch.size >= min_green or patch.any(place => holds_patch(map, place)) { continue }
      for (column, row) in patch { shown.at(column, row) = map.at(column, row).cleared }
    }
  }

  shown
}

fn take_patch(map: Grid<Cell>, start: (Int, Int), edit is_taken: Grid<Bool>) -> List<(Int, Int)> {
  var patch = List<(Int, Int)>(), to_try: List<(Int, Int)> = [start]
  while to_try.pop() is some((x, y)) {
    if not map.area.has(x, y) or not map.at(x, y).is_green or is_taken.at(x, y) { continue }
    is_taken.at(x, y) = true
    patch.push((x, y))
    to_try.extend(beside((x, y)))
  }

  patch
}

fn beside(place: (Int, Int)) -> [(Int, Int); 4] {
  (x, y) = place
  [(x - 1, y), (x + 1, y), (x, y - 1), (x, y + 1)]
}

fn holds_patch(map: Grid<Cell>, place: (Int, Int)) -> Bool {
  not map.area.grown(-1).has(place.0, place.1)
    or beside(place).any(((x, y)) => map.at(x, y).ink == :unknown)
}

pub fn png_of(map: Grid<Ink>) -> List<u8> {
  area = map.area
  var encoder = png.Encoder.new(area.width(), area.height(), Ink.all.map(ink => ink.rgb))
  for y in reverse area.south..area.north {
    encoder.add_row(map.row(y, area.west, area.east).map(ink => u8(Int(ink))))
  }

  encoder.finish()
}
