// Leaves out specks: small patches of green that touch neither violet nor the map's edge.
import ./inks { Ink, Paint, cleared, is_green }

// A patch with fewer cells than this may be a speck.
pub type MinGreen = Int where 1 <= it <= 250

// Rows are numbered from the north.
data Place { column: Int, row: Int }

// What's outside the rows counts as violet, since a patch that reaches either has to stay.
inline fn paint_at(rows: [List<Paint>], column: Int, row: Int) -> Paint {
  if 0 <= row < rows.size and 0 <= column < rows[row].size {
    rows[row][column]
  } else {
    Paint(Int(Ink.unknown))
  }
}

const sides: [(Int, Int); 4] = [(0, -1), (1, 0), (-1, 0), (0, 1)]

spec fn is_at_or_beside(place: Place, column: Int, row: Int) -> Bool {
  (place.column - column).abs() + (place.row - row).abs() <= 1
}

// Whether a cell shares no side with violet, or with any green but that of `patch`.
spec fn is_enclosed(rows: [List<Paint>], place: Place, patch: [Place]) -> Bool {
  every column: Int, row: Int {
    if is_at_or_beside(place, column, row) {
      inks.ink_in(paint_at(rows, column, row)) != :unknown
        and if is_green(paint_at(rows, column, row)) { patch.has(Place { column, row }) }
    }
  }
}

// Whether each cell is as it was, or else is cleared.
pub spec fn are_kept_or_cleared(rows: [List<Paint>], before: [List<Paint>]) -> Bool {
  rows.size == before.size and every row in 0..rows.size {
    rows[row].size == before[row].size and every column in 0..rows[row].size {
      rows[row][column] == before[row][column] or rows[row][column] == cleared(before[row][column])
    }
  }
}

// Clears the specks whose northernmost cells are in the second of `rows`, and counts each cell that
// changes under its new ink. They can only be told from larger patches if there are `min_green`
// rows after the first, or else all that are left of the map.
pub fn leave_out(edit rows: [List<Paint>], min_green: MinGreen, edit cells_by_ink: [Int]) {
  claim are_kept_or_cleared(rows, old rows)
  claim if min_green == 1 { rows == old rows }

  if min_green == 1 or rows.size < 2 { return }

  for column in 0..rows[1].size {
    if not may_start_patch(rows, column) { continue }
    speck = speck_at(rows, Place { column, row: 1 }, min_green) else continue
    for place in speck {
      edit paint = rows[place.row][place.column]
      cells_by_ink[inks.number_in(paint)] -= 1
      paint = cleared(paint)
      cells_by_ink[inks.number_in(paint)] += 1
    }
  }
}

// A patch's first cell has no green to its north or west.
inline fn may_start_patch(rows: [List<Paint>], column: Int) -> Bool {
  is_green(paint_at(rows, column, 1))
    and not is_green(paint_at(rows, column, 0))
    and not is_green(paint_at(rows, column - 1, 1))
}

// Returns the patch that a green cell is in, if that's a speck. It gives up as soon as it can, so a
// large patch takes no longer than a small one.
fn speck_at(rows: [List<Paint>], start: Place, min_green: MinGreen) -> List<Place>? {
  proved require is_green(paint_at(rows, start.column, start.row))

  // No part of a larger patch is taken for a speck, nor any green that touches violet or the edge.
  claim if result is some(speck) {
    speck.size < min_green and speck.has(start) and every place in speck {
      is_green(paint_at(rows, place.column, place.row)) and is_enclosed(rows, place, speck)
    }
  }

  var found: List<Place> = [start], done = 0
  while done < found.size {
    invariant every place in found { is_green(paint_at(rows, place.column, place.row)) }
    invariant every at in 0..done { is_enclosed(rows, found[at], found) }

    if found.size >= min_green { return none }
    for (east, south) in sides {
      next = Place { column: found[done].column + east, row: found[done].row + south }
      paint = paint_at(rows, next.column, next.row)
      if inks.ink_in(paint) == :unknown { return none }
      if is_green(paint) and not found.has(next) { found.push(next) }
    }

    done += 1
  }

  found
}
