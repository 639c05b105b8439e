// Classifies a tile's points, a bin at a time, and counts them by cell and class.
import masks
import ./bins { Bin, Block }
import ./blocks
import ./classes
import ./grid { Rect }
import ./points
import ./surface { Surface }

// The counts of one bin are in a table for each class but `withheld`. Its rows begin with this many
// columns that are left for the caller.
pub const class_count = 5
pub const lead = 8
pub const row_size = lead + bins.side
pub const table_size = row_size * bins.side

// For each cell of a bin, its plane's z, east and north, and its ground band. They're side by side
// so that a point can load them all at once.
const plane_table_size = 4 * bins.cell_count

// Has the planes for one row of the bins that overlap `area`.
pub type Classifier { area: Rect, planes: List<F32> }

pub fn Classifier.new(area: Rect) -> Classifier {
  Classifier { area, planes: List.filled(bins.overlapping(area).width() * plane_table_size, 0.0) }
}

// Takes the planes of row y, which has to be the surface's newest.
pub simd fn Classifier.add_row(edit self, surface: Surface, y: Int) {
  (span, west) = (surface.span, bins.covering(@area).west)
  heights = surface.z.row(y, span)
  for at in 0..span.size - 15 by 16 {
    x = span.west + at - west
    if x < 0 or span.west + at >= @area.east { continue }

    (z, east) = (blocks.load(heights, at), blocks.load(surface.east, at))
    (north, roughness) = (blocks.load(surface.north, at), blocks.load(surface.roughness, at))
    band = blocks.of(k => classes.ground_band(roughness[k]))
    var mixed = [F32(0); 64]
    for k in 0..16 {
      (mixed[4 * k], mixed[4 * k + 1]) = (z[k], east[k])
      (mixed[4 * k + 2], mixed[4 * k + 3]) = (north[k], band[k])
    }

    cell = y.floor_mod(bins.side) * bins.side + x % bins.side
    edit out = @planes[x / bins.side * plane_table_size + 4 * cell..][..64]
    for k in 0..64 { out[k] = mixed[k] }
  }
}

// Which count a point adds to.
type Slot = u16 where it < class_count * table_size

const chunk_blocks = 16

// Adds each of a bin's points to its count. What it adds to the cells outside the area means
// nothing.
pub simd fn Classifier.count(self, bin: Bin, stored: [u8], edit counts: [Int]) {
  require counts.size == class_count * table_size

  planes = @planes[(bin.x - bins.overlapping(@area).west) * plane_table_size..][..plane_table_size]
  (whole, wanted) = (bin.area(), bin.area().shared(@area))
  (west, east) = (i32(wanted.west - whole.west), i32(wanted.east - whole.west))
  (south, north) = (i32(wanted.south - whole.south), i32(wanted.north - whole.south))
  is_on_edge = wanted != whole

  var slots = [Slot(0); 16 * chunk_blocks], filled = 0
  for at in 0..stored.size - (bins.block_size - 1) by bins.block_size {
    invariant 0 <= filled < chunk_blocks

    bytes = stored[at..][..bins.block_size]
    block = Block.of(bytes)
    if is_on_edge
        and masks.bitmask_x16(k => {
          (west <= block.x[k]) & (block.x[k] < east) & (south <= block.y[k]) & (block.y[k] < north)
        }) == 0 {
      continue
    }

    blocks.store(edit slots, 16 * filled, slots_of(bytes, block, planes))
    filled += 1
    if filled == chunk_blocks {
      add_ones(slots, edit counts)
      filled = 0
    }
  }

  rest = stored.last_items(stored.size % bins.block_size)
  var last = [u8(0); bins.block_size]
  last[..rest.size].copy_from(rest)
  blocks.store(edit slots, 16 * filled, slots_of(last, Block.of(last), planes))
  add_ones(slots[..16 * filled + rest.size / bins.stored_size], edit counts)
}

inline fn slots_of(stored: [u8], block: Block, planes: [F32]) -> [Slot; 16] {
  require stored.size == bins.block_size, planes.size == plane_table_size

  var mixed = [F32(0); 64]
  for k in 0..16 {
    plane = planes[4 * bins.cell_of(stored, k)..][..4]
    for part in 0..4 { mixed[4 * k + part] = plane[part] }
  }

  (z, east) = (blocks.of(k => mixed[4 * k]), blocks.of(k => mixed[4 * k + 1]))
  (north, band) = (blocks.of(k => mixed[4 * k + 2]), blocks.of(k => mixed[4 * k + 3]))
  class = blocks.of(k => {
    clearance = F32(block.z[k])
      - z[k]
      - east[k] * points.step_offset(block.east[k])
      - north[k] * points.step_offset(block.north[k])
    classes.classify(clearance, band[k])
  })

  slots = blocks.of(k => class[k] * table_size + block.y[k] * row_size + block.x[k] + lead)
  blocks.of(k => Slot(slots[k]))
}

inline fn add_ones(slots: [Slot], edit counts: [Int]) {
  require counts.size == class_count * table_size

  for slot in slots { counts[slot] += 1 }
}
