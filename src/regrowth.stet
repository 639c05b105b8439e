// Wins back cells that the filter shaved off, by steps from the ground that it kept.
//
// It has a bit for each cell, and a word for each block. Each step is taken for a whole row at
// once, one row behind the step before, so the work doesn't depend on how much is won back.
import masks
import ./blocks
import ./grid { Rect }
import ./lows { Level }
import ./rings { Ring, Span }

// No cell is won back that's more than this many cells from the kept ground. With any more, a
// tile's border would be wider than a bin.
pub const reach = 22
pub type Reach = Int where 1 <= it <= reach

const neighbors = [(-1, -1), (0, -1), (1, -1), (-1, 0), (1, 0), (-1, 1), (0, 1), (1, 1)]

// - `max_cells`: how far this one leads. Each step goes to the next cell, sideways or diagonally.
// - `words`: how many a row has, in whole blocks of them, and with a spare one at each end.
// - `max_rise`: for the newest row's candidates, how many centimeters a step to each may go up or
//   down. It's 0 for the other cells.
// - `starts`: the cells of that row that the first step reaches from nowhere.
// - `links`: for each row and then each neighbor, the candidates to which a step leads from there.
// - `reached`: at y, the kept ground in row y, and then what step n has made of row `y - n`.
pub type Regrowth {
  pub readonly area: Rect,
  max_cells: Reach,
  span: Span,
  words: Size,
  max_rise: List<u8>,
  starts: List<u16>,
  links: Ring<u16>,
  reached: Ring<u16>,
}

pub fn Regrowth.new(area: Rect, max_cells: Reach) -> Regrowth {
  span = Span.around(area)
  words = (span.size / 16).round_up(16) + 2
  Regrowth {
    area,
    max_cells,
    span,
    words,
    max_rise: List.filled(span.size, u8(0)),
    starts: List.filled(span.size / 16, u16(0)),
    links: Ring.new(Rect { ..area, west: 0, east: 8 * words }, 32, u16(0)),
    reached: Ring.new(Rect { ..area, west: 0, east: (max_cells + 1) * words }, 8, u16(0)),
  }
}

pub inline fn Regrowth.add_candidate(edit self, x: Int, max_rise: u8) {
  @max_rise[x - @span.west] = max_rise
}

// Returns the candidates so far among 16 cells.
pub inline fn Regrowth.candidates(self, west: Int) -> u16 {
  limit = blocks.load(@max_rise, west - @span.west)
  masks.bitmask_x16(k => limit[k] > 0)
}

// Wins back a cell in the candidates' row, as if it were one step from the kept ground.
pub fn Regrowth.add_start(edit self, x: Int) {
  at = x - @span.west
  @starts[at / 16] |= 1 << (at & 15)
}

// Takes the cells of row y that are ground already, which settles row `y - reach`. Row y's own
// candidates are added after this.
pub simd fn Regrowth.add_row(edit self, ground: [u16], heights: Ring<Level>, y: Int) {
  require ground.size == @span.size / 16, y == @reached.newest + 1

  @link(heights, y - 1)
  words = @words
  (all, all_links) =
    (Span { west: 0, size: (@max_cells + 1) * words }, Span { west: 0, size: 8 * words })
  @reached.advance(y)
  @reached.edit_with_two_before(y, all, (edit now, last, earlier) => {
    now[1..][..ground.size].copy_from(ground)
    for steps in 1..=@max_cells {
      (from, to) = ((steps - 1) * words, steps * words)
      links = @links.row(y - steps, all_links)
      step(earlier[from..to], last[from..to], now[from..to], links, edit now[to..to + words])
      if steps == 1 {
        for word, starts in @starts { now[to + 1 + word] |= starts }
      }
    }
  })

  @starts.fill(0)
}

// The cells of a settled row that were kept or won back, a word for each block of `span`.
pub fn Regrowth.ground(self, y: Int, span: Span) -> [u16] {
  first = @max_cells * @words + 1 + (span.west - @span.west) / 16
  @reached.row(y + @max_cells, Span { west: first, size: span.size / 16 })
}

inline fn Regrowth.link(edit self, heights: Ring<Level>, y: Int) {
  wide = @span.grown(1)
  rows = [heights.row(y - 1, wide), heights.row(y, wide), heights.row(y + 1, wide)]
  @links.advance(y)
  edit links = @links.row(y, Span { west: 0, size: 8 * @words })
  links.fill(0)
  for word in 0..@span.size / 16 {
    limit = blocks.load(@max_rise, 16 * word)
    candidates = masks.bitmask_x16(k => limit[k] > 0)
    if candidates == 0 { continue }
    own = blocks.load(rows[1], 16 * word + 1)
    for side in 0..8 {
      (east, north) = neighbors[side]
      other = blocks.load(rows[1 + north], 16 * word + 1 + east)
      links[side * @words + 1 + word] =
        candidates & masks.bitmask_x16(k => (own[k] - other[k]).abs() <= i32(limit[k]))
    }
  }

  @max_rise.fill(0)
}

// Makes a row, by one step from the cells that are reached in it and in those on each side.
inline fn step(south_row: [u16], middle: [u16], north_row: [u16], links: [u16], edit after: [u16]) {
  require south_row.size == after.size, middle.size == after.size, north_row.size == after.size

  rows = [south_row, middle, north_row]
  for at in 1..after.size - 16 by 16 {
    var found = blocks.load(rows[1], at)
    for side in 0..8 {
      (east, north) = neighbors[side]
      (own, next) = (blocks.load(rows[1 + north], at), blocks.load(rows[1 + north], at + east))
      link = blocks.load(links, side * after.size + at)
      for k in 0..16 {
        found[k] |= link[k] & match east {
          0 => own[k]
          1 => (own[k] >> 1) | (next[k] <<% 15)
          else => (own[k] <<% 1) | (next[k] >> 15)
        }
      }
    }

    blocks.store(edit after, at, found)
  }
}
