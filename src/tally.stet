// Classifies a tile's points, a bin at a time, and counts them by cell and class.
import masks
import ./bins { Bin }
import ./blocks
import ./classes
import ./grid { Rect }
import ./packing { Block }
import ./points
import ./surface { Surface }

// The counts of one bin are in a table of its cells for each class but `withheld`.
pub const class_count = 5
pub const counts_size = class_count * bins.cell_count

// An F64 counts exactly to far more points than memory can hold, and its sums need no guards.
pub type Count = F64

// For each cell of a bin, its plane's z, east and north, and its ground band. They're side by side
// so that a point can load them all at once.
const plane_table_size = 4 * bins.cell_count

// Has the planes for one row of the bins that overlap `area`.
pub type Classifier { area: Rect, planes: List<F32>, chunk: Box<Chunk> = Box.of(Chunk {}) }

pub fn Classifier.new(area: Rect) -> Classifier {
  Classifier { area, planes: List.filled(bins.overlapping(area).width() * plane_table_size, 0.0) }
}

// Takes the planes of row y, which has to be the surface's newest.
pub simd fn Classifier.add_row(edit self, surface: Surface, y: Int) {
  (span, west) = (surface.span, bins.covering(@area).west)
  heights = surface.z.row(y, span)
  for at in 0..span.size - 15 by 16 {
    x = span.west + at - west
    if x < 0 or span.west + at >= @area.east { continue }

    (z, east) = (blocks.load(heights, at), blocks.load(surface.east, at))
    (north, roughness) = (blocks.load(surface.north, at), blocks.load(surface.roughness, at))
    band = blocks.of(k => classes.ground_band(roughness[k]))
    var mixed = [F32(0); 64]
    for k in 0..16 {
      (mixed[4 * k], mixed[4 * k + 1]) = (z[k], east[k])
      (mixed[4 * k + 2], mixed[4 * k + 3]) = (north[k], band[k])
    }

    cell = y.floor_mod(bins.side) * bins.side + x % bins.side
    edit out = @planes[x / bins.side * plane_table_size + 4 * cell..][..64]
    for k in 0..64 { out[k] = mixed[k] }
  }
}

// Points go through each step a chunk at a time, so that one's result is ready long before it's
// used as an address in the next.
// - `planes`, `slots`: where each point's plane is, and which count it adds to.
data Chunk {
  planes: [PlaneAt; chunk_size] = [0; chunk_size],
  east: [F32; chunk_size] = [0.0; chunk_size],
  north: [F32; chunk_size] = [0.0; chunk_size],
  z: [F32; chunk_size] = [0.0; chunk_size],
  slots: [Slot; chunk_size] = [0; chunk_size],
}

const chunk_size = 256
type PlaneAt = u32 where it <= plane_table_size - 4
type Slot = u32 where it < counts_size

// Adds each of a bin's points to its count. What it adds to the cells outside the area means
// nothing.
pub simd fn Classifier.count(edit self, bin: Bin, stored: [u8], edit counts: [Count]) {
  require counts.size == counts_size

  planes = @planes[(bin.x - bins.overlapping(@area).west) * plane_table_size..][..plane_table_size]
  (whole, wanted) = (bin.area(), bin.area().shared(@area))
  (west, east) = (i32(wanted.west - whole.west), i32(wanted.east - whole.west))
  (south, north) = (i32(wanted.south - whole.south), i32(wanted.north - whole.south))
  is_on_edge = wanted != whole

  edit chunk = @chunk.value
  var filled = 0
  for at in 0..stored.size - (packing.block_size - 1) by packing.block_size {
    invariant 0 <= filled <= chunk_size - 16, filled % 16 == 0

    stored.prefetch(at + 24 * packing.block_size)
    stored.prefetch(at + 24 * packing.block_size + 48)
    block = Block.of(stored[at..][..packing.block_size])
    if is_on_edge
        and masks.bitmask_x16(k => {
          (x, y) = (block.cell[k] & (bins.side - 1), block.cell[k] / bins.side)
          (west <= x) & (x < east) & (south <= y) & (y < north)
        }) == 0 {
      continue
    }

    chunk.put(filled, block)
    filled += 16
    if filled == chunk_size {
      chunk.classify(chunk_size, planes)
      for eight in 0..chunk_size by 8 { add_ones(chunk.slots[eight..][..8], edit counts) }
      filled = 0
    }
  }

  rest = stored.last_items(stored.size % packing.block_size)
  var last = [u8(0); packing.block_size]
  last[..rest.size].copy_from(rest)
  chunk.put(filled, Block.of(last))
  chunk.classify(filled + 16, planes)
  for slot in chunk.slots[..filled + rest.size / packing.stored_size] { counts[slot] += 1.0 }
}

inline fn Chunk.put(edit self, at: Int, block: Block) {
  blocks.store(edit @planes, at, blocks.of<PlaneAt>(k => 4 * u32(block.cell[k])))
  blocks.store(edit @east, at, blocks.of(k => points.step_offset(block.east[k])))
  blocks.store(edit @north, at, blocks.of(k => points.step_offset(block.north[k])))
  blocks.store(edit @z, at, blocks.of(k => F32(block.z[k])))
}

inline fn Chunk.classify(edit self, size: Size, planes: [F32]) {
  require size <= chunk_size, planes.size == plane_table_size

  for at in 0..size - 15 by 16 {
    var mixed = [F32(0); 64]
    for k in 0..16 {
      plane = planes[Int(@planes[at + k])..][..4]
      for part in 0..4 { mixed[4 * k + part] = plane[part] }
    }

    (ground, band) = (blocks.of(k => mixed[4 * k]), blocks.of(k => mixed[4 * k + 3]))
    (eastward, northward) = (blocks.of(k => mixed[4 * k + 1]), blocks.of(k => mixed[4 * k + 2]))
    (east, north, z) = (blocks.load(@east, at), blocks.load(@north, at), blocks.load(@z, at))
    class = blocks.of(k => {
      classes.classify(z[k] - ground[k] - eastward[k] * east[k] - northward[k] * north[k], band[k])
    })

    cells = blocks.load(@planes, at)
    blocks.store(
      edit @slots,
      at,
      blocks.of<Slot>(k => u32(class[k]) * bins.cell_count + cells[k] / 4),
    )
  }
}

inline fn add_ones(slots: [Slot], edit counts: [Count]) {
  require slots.size == 8, counts.size == counts_size

  counts[slots[0]] += 1.0
  counts[slots[1]] += 1.0
  counts[slots[2]] += 1.0
  counts[slots[3]] += 1.0
  counts[slots[4]] += 1.0
  counts[slots[5]] += 1.0
  counts[slots[6]] += 1.0
  counts[slots[7]] += 1.0
}
