// Rectangles of one-meter cells. Cells are numbered on the survey's own grid, so a cell has the
// same x and y in every tile.

// The cells with west <= x < east and south <= y < north.
pub data Rect { west: Int, south: Int, east: Int, north: Int }

pub fn Rect.width(self) -> Int { @east - @west }
pub fn Rect.height(self) -> Int { @north - @south }
pub fn Rect.cell_count(self) -> Int { @width() * @height() }

pub fn Rect.has(self, x: Int, y: Int) -> Bool { @west <= x < @east and @south <= y < @north }

pub fn Rect.covers(self, other: Rect) -> Bool {
  @west <= other.west and @south <= other.south and other.east <= @east and other.north <= @north
}

pub fn Rect.grown(self, by: Int) -> Rect {
  Rect { west: @west - by, south: @south - by, east: @east + by, north: @north + by }
}

// Returns the cells that are in both. If there are none, its width or height is 0 or less.
pub fn Rect.shared(self, other: Rect) -> Rect {
  Rect {
    west: max(@west, other.west),
    south: max(@south, other.south),
    east: min(@east, other.east),
    north: min(@north, other.north),
  }
}

// Returns the smallest rectangle that holds both.
pub fn Rect.joined(self, other: Rect) -> Rect {
  Rect {
    west: min(@west, other.west),
    south: min(@south, other.south),
    east: max(@east, other.east),
    north: max(@north, other.north),
  }
}
