// What the proofs call a point once it has been classified. None of this runs.
import ./bins { Bin, bin_of, is_within }
import ./counting
import ./grid { Rect }
import ./packing
import ./points { Point }

// A point's cell, and its Class's number.
pub spec data Hit { x: Int, y: Int, class: Int }

pub spec fn in_cell(hits: [Hit], class: Int, x: Int, y: Int) -> Int {
  hits.count_of(Hit { x, y, class })
}

// The hits of a class with west <= x < east and south <= y < north.
pub spec fn between(hits: [Hit], class: Int, west: Int, south: Int, east: Int, north: Int) -> Int {
  opaque

  claim 0 <= result <= hits.size
  claim if east <= west or north <= south { result == 0 }

  hits.count(hit => hit.class == class and west <= hit.x < east and south <= hit.y < north)
}

pub spec fn in_area(hits: [Hit], class: Int, area: Rect) -> Int {
  between(hits, class, area.west, area.south, area.east, area.north)
}

proof fn one_more_cell(hits: [Hit], class: Int, west: Int, x: Int, y: Int) {
  require west <= x
  claim between(hits, class, west, y, x + 1, y + 1)
    == between(hits, class, west, y, x, y + 1) + in_cell(hits, class, x, y)
}

pub proof fn row_adds_up(hits: [Hit], class: Int, west: Int, east: Int, y: Int, counts: [Int]) {
  require counts.size == max(east - west, 0)
  require every at in 0..counts.size { counts[at] == in_cell(hits, class, west + at, y) }
  decreases counts.size
  claim counts.sum() == between(hits, class, west, y, east, y + 1)

  if counts.size > 0 {
    row_adds_up(hits, class, west, east - 1, y, counts[..counts.size - 1])
    one_more_cell(hits, class, west, east - 1, y)
  }
}

pub proof fn one_more_row(hits: [Hit], class: Int, west: Int, south: Int, east: Int, y: Int) {
  require south <= y
  claim between(hits, class, west, south, east, y + 1)
    == between(hits, class, west, south, east, y) + between(hits, class, west, y, east, y + 1)
}

pub spec fn are_in(hits: [Hit], bin: Bin) -> Bool {
  every hit in hits { hit.x >> 6 == bin.x and hit.y >> 6 == bin.y }
}

pub proof fn only_their_bin_counts(hits: [Hit], bin: Bin, class: Int, area: Rect) {
  require are_in(hits, bin)
  claim in_area(hits, class, area) == between(
    hits,
    class,
    max(area.west, 64 * bin.x),
    max(area.south, 64 * bin.y),
    min(area.east, 64 * bin.x + 64),
    min(area.north, 64 * bin.y + 64),
  )
}

// Whether a table has, for each cell of `bin` within `area`, the number of hits of a class.
pub spec fn is_table_of(table: [Int], hits: [Hit], class: Int, bin: Bin, area: Rect) -> Bool {
  table.size == 4096 and every cell in 0..4096 {
    if is_inside(area, 64 * bin.x + cell % 64, 64 * bin.y + cell / 64) {
      table[cell] == in_cell(hits, class, 64 * bin.x + cell % 64, 64 * bin.y + cell / 64)
    }
  }
}

pub spec fn is_inside(area: Rect, x: Int, y: Int) -> Bool {
  area.west <= x < area.east and area.south <= y < area.north
}

pub spec fn are_tables_of(counts: [Int], hits: [Hit], bin: Bin, area: Rect) -> Bool {
  counts.size == 5 * 4096 and every class in 0..5 {
    is_table_of(counts[4096 * class..4096 * class + 4096], hits, class, bin, area)
  }
}

pub spec fn are_hits_of(hits: [Hit], bin: Bin, stored: [u8]) -> Bool {
  hits.size == stored.size / 6 and every at in 0..hits.size {
    hits[at].x == 64 * bin.x + packing.entry_at(stored, at).cell % 64
      and hits[at].y == 64 * bin.y + packing.entry_at(stored, at).cell / 64
      and 0 <= hits[at].class < 5
  }
}

// How many hits there are in an area, whatever their class.
pub spec fn total_in(hits: [Hit], area: Rect) -> Int {
  in_area(hits, 0, area)
    + in_area(hits, 1, area)
    + in_area(hits, 2, area)
    + in_area(hits, 3, area)
    + in_area(hits, 4, area)
}

// Whether there's one hit, in the same cell, for each of the points that are in the bins of
// `graded` before `next`, and for no others.
pub spec fn match_points(hits: [Hit], survey: [Point], graded: Rect, next: Bin) -> Bool {
  opaque
  every area: Rect {
    total_in(hits, area)
      == survey.count(point => is_within(point, area) and is_done(point, graded, next))
  }
}

spec fn is_done(point: Point, graded: Rect, next: Bin) -> Bool {
  bins.touches(graded, bin_of(point)) and bins.is_before(bin_of(point), next)
}

pub proof fn match_at_first(survey: [Point], graded: Rect, next: Bin) {
  require next.x == graded.west >> 6 and next.y == graded.south >> 6
  claim match_points([], survey, graded, next)
}

proof fn one_for_each(hits: [Hit], own: [Point], area: Rect) {
  require hits.size == own.size
  require every at in 0..own.size {
    hits[at].x == own[at].cell_x() and hits[at].y == own[at].cell_y() and 0 <= hits[at].class < 5
  }

  decreases own.size
  claim total_in(hits, area) == own.count(point => is_within(point, area))

  if own.size > 0 {
    last = own.size - 1
    one_for_each(hits[..last], own[..last], area)
  }
}

proof fn totals_join(hits: [Hit], more: [Hit], area: Rect) {
  claim total_in(hits + more, area) == total_in(hits, area) + total_in(more, area)
}

pub proof fn match_after(
  hits: [Hit],
  more: [Hit],
  stored: [u8],
  survey: [Point],
  graded: Rect,
  bin: Bin,
) {
  require match_points(hits, survey, graded, bin) and bins.touches(graded, bin)
  require packing.spells(stored, bins.in_bin(survey, bin)) and are_hits_of(more, bin, stored)
  claim match_points(hits + more, survey, graded, bins.after(graded, bin))

  own = bins.in_bin(survey, bin)
  next = bins.after(graded, bin)

  prove every area: Rect {
    total_in(hits + more, area)
      == survey.count(point => is_within(point, area) and is_done(point, graded, next))
  } by {
    totals_join(hits, more, area)
    one_for_each(more, own, area)
    counting.adds_up(
      survey,
      point => is_within(point, area) and is_done(point, graded, next),
      point => is_within(point, area) and is_done(point, graded, bin),
      point => bin_of(point) == bin and is_within(point, area),
    )
  }
}

// Whether each part of `graded` has as many hits as the survey has points.
pub spec fn are_one_for_each(hits: [Hit], survey: [Point], graded: Rect) -> Bool {
  every area: Rect {
    if graded.covers(area) { total_in(hits, area) == bins.count_within(survey, area) }
  }
}

pub proof fn match_at_last(hits: [Hit], survey: [Point], graded: Rect, next: Bin) {
  require match_points(hits, survey, graded, next) and next.y > (graded.north - 1) >> 6
  claim are_one_for_each(hits, survey, graded)
}

// Whether a cell is in a bin that comes before `next`.
pub spec fn is_before(x: Int, y: Int, next: Bin) -> Bool {
  y < 64 * next.y or (y < 64 * next.y + 64 and x < 64 * next.x)
}

// A bin's hits add nothing to a rectangle whose northeast cell comes before that bin.
pub proof fn add_nothing(
  hits: [Hit],
  more: [Hit],
  bin: Bin,
  class: Int,
  west: Int,
  south: Int,
  east: Int,
  north: Int,
) {
  require are_in(more, bin), is_before(east - 1, north - 1, bin)
  claim between(hits + more, class, west, south, east, north)
    == between(hits, class, west, south, east, north)
}

pub proof fn seven_cells(hits: [Hit], class: Int, x: Int, y: Int) {
  claim between(hits, class, x - 6, y, x + 1, y + 1)
    == in_cell(hits, class, x - 6, y)
      + in_cell(hits, class, x - 5, y)
      + in_cell(hits, class, x - 4, y)
      + in_cell(hits, class, x - 3, y)
      + in_cell(hits, class, x - 2, y)
      + in_cell(hits, class, x - 1, y)
      + in_cell(hits, class, x, y)
}
