// Classifies a tile's points, a bin at a time, and counts them by cell and class.
import masks
import ./bins { Bin }
import ./blocks
import ./classes
import ./grid { Rect }
import ./hits { Hit }
import ./packing { Block, Entry }
import ./points
import ./surface { Surface }

// The counts of one bin are in a table of its cells for each class but `withheld`.
pub const class_count = 5
pub const counts_size = class_count * bins.cell_count

// No list can hold this many stored points, and it's low enough that sums need no guards.
pub type Count = Int where 0 <= it <= 1 << 46

// For each cell of a bin, its plane's z, east and north, and its ground band. They're side by side
// so that a point can load them all at once.
const plane_table_size = 4 * bins.cell_count

// Has the planes for one row of the bins that overlap `area`.
pub type Classifier {
  pub readonly area: Rect,
  planes: List<F32>,
  chunk: Box<Chunk> = Box.of(Chunk {}),
}

pub fn Classifier.new(area: Rect) -> Classifier {
  Classifier { area, planes: List.filled(bins.overlapping(area).width() * plane_table_size, 0.0) }
}

// Takes the planes of row y, which has to be the surface's newest.
pub simd fn Classifier.add_row(edit self, surface: Surface, y: Int) {
  require surface.z.area.covers(@area), y == surface.z.newest

  (span, west) = (surface.span, bins.covering(@area).west)
  heights = surface.z.row(y, span)
  for at in 0..span.size - 15 by 16 {
    x = span.west + at - west
    if x < 0 or span.west + at >= @area.east { continue }

    (z, east) = (blocks.load(heights, at), blocks.load(surface.east, at))
    (north, roughness) = (blocks.load(surface.north, at), blocks.load(surface.roughness, at))
    band = blocks.of(k => classes.ground_band(roughness[k]))
    var mixed = [F32(0); 64]
    for k in 0..16 {
      (mixed[4 * k], mixed[4 * k + 1]) = (z[k], east[k])
      (mixed[4 * k + 2], mixed[4 * k + 3]) = (north[k], band[k])
    }

    cell = y.floor_mod(bins.side) * bins.side + x % bins.side
    edit out = @planes[x / bins.side * plane_table_size + 4 * cell..][..64]
    for k in 0..64 { out[k] = mixed[k] }
  }
}

// Points go through each step a chunk at a time, so that one's result is ready long before it's
// used as an address in the next.
// - `planes`, `slots`: where each point's plane is, and which count it adds to.
// - `objects`: 1 for an object, and otherwise 0. Bools wouldn't stay in vectors.
data Chunk {
  planes: [PlaneAt; chunk_size] = [0; chunk_size],
  east: [F32; chunk_size] = [0.0; chunk_size],
  north: [F32; chunk_size] = [0.0; chunk_size],
  z: [F32; chunk_size] = [0.0; chunk_size],
  objects: [i32; chunk_size] = [0; chunk_size],
  slots: [Slot; chunk_size] = [0; chunk_size],
}

const chunk_size = 256
type PlaneAt = u32 where it <= plane_table_size - 4
type Slot = u32 where it < counts_size

// The class of a stored point, from its height over its own cell's plane.
spec fn class_at(stored: [u8], at: Int, planes: [F32]) -> Int {
  require planes.size == plane_table_size

  Entry { cell, east, north, z, is_object } = packing.entry_at(stored, at)
  class_over(
    planes,
    4 * cell,
    points.step_offset(i32(east)),
    points.step_offset(i32(north)),
    F32(i32(z)),
    is_object,
  )
}

spec fn class_over(planes: [F32], at: Int, east: F32, north: F32, z: F32, is_object: Bool) -> Int {
  require planes.size == plane_table_size, 0 <= at <= plane_table_size - 4
  claim 0 <= result < class_count

  clearance = z - planes[at] - planes[at + 1] * east - planes[at + 2] * north
  classes.classify(clearance, planes[at + 3], is_object)
}

// Which count each stored point belongs in.
spec fn slots_of(stored: [u8], planes: [F32]) -> [Int] {
  opaque

  require planes.size == plane_table_size
  claim result.size == stored.size / 6
  claim every at in 0..result.size {
    result[at] == 4096 * class_at(stored, at, planes) + packing.entry_at(stored, at).cell
  }

  range_list(0, stored.size / 6)
    .map(at => 4096 * class_at(stored, at, planes) + packing.entry_at(stored, at).cell)
}

spec fn hit_in(bin: Bin, slot: Int) -> Hit {
  Hit { x: 64 * bin.x + slot % 64, y: 64 * bin.y + slot / 64 % 64, class: slot / 4096 }
}

spec fn is_wanted(area: Rect, bin: Bin, slot: Int) -> Bool {
  area.has(hit_in(bin, slot).x, hit_in(bin, slot).y)
}

spec fn Chunk.slot_due(self, at: Int, planes: [F32]) -> Int {
  opaque

  require 0 <= at < chunk_size, planes.size == plane_table_size

  class = class_over(planes, @planes[at], @east[at], @north[at], @z[at], @objects[at] == 1)
  4096 * class + @planes[at] / 4
}

spec fn Chunk.holds(self, slots: [Int], planes: [F32]) -> Bool {
  require planes.size == plane_table_size

  slots.size <= chunk_size and every at in 0..slots.size { @slot_due(at, planes) == slots[at] }
}

// Adds each of a bin's points to its count. What it adds to the cells outside the area means
// nothing.
pub fn Classifier.count(
  edit self,
  bin: Bin,
  stored: [u8],
  edit counts: [Count],
) -> ProofOnly<List<Hit>> {
  // Each point gets one class, and adds one to its own cell's count of that class.
  claim hits.are_hits_of(result, bin, stored)
  claim counts.size == counts_size and every slot in 0..counts_size {
    if is_wanted(@area, bin, slot) {
      counts[slot] == (old counts)[slot] + result.count_of(hit_in(bin, slot))
    }
  }

  planes = @planes[(bin.x - bins.overlapping(@area).west) * plane_table_size..][..plane_table_size]
  count_in(bin, bin.area().shared(@area), stored, planes, edit @chunk.value, edit counts)
  spec slots = slots_of(stored, planes)
  prove every slot in 0..counts_size {
    slots.map(one => hit_in(bin, one)).count_of(hit_in(bin, slot)) == slots.count_of(slot)
  } by {
    hits_count_as_slots(bin, slots, slot)
  }

  proof_only(slots.map(slot => hit_in(bin, slot)))
}

proof fn hits_count_as_slots(bin: Bin, slots: [Int], slot: Int) {
  require slot >= 0, every one in slots { one >= 0 }
  claim slots.map(one => hit_in(bin, one)).count_of(hit_in(bin, slot)) == slots.count_of(slot)
}

simd fn count_in(
  bin: Bin,
  wanted: Rect,
  stored: [u8],
  planes: [F32],
  edit chunk: Chunk,
  edit counts: [Count],
) {
  require counts.size == counts_size, planes.size == plane_table_size, stored.size % 6 == 0
  spec slots = slots_of(stored, planes)
  claim every slot in 0..counts_size {
    if is_wanted(wanted, bin, slot) { counts[slot] == (old counts)[slot] + slots.count_of(slot) }
  }

  whole = bin.area()
  (west, east) = (i32(wanted.west - whole.west), i32(wanted.east - whole.west))
  (south, north) = (i32(wanted.south - whole.south), i32(wanted.north - whole.south))
  is_on_edge = wanted != whole

  var filled = 0
  spec var pending = List<Int>()
  for number in 0..stored.size / packing.block_size {
    invariant 0 <= filled <= chunk_size - 16, filled % 16 == 0
    invariant pending.size == filled and chunk.holds(pending, planes)
    invariant every slot in 0..counts_size {
      if is_wanted(wanted, bin, slot) {
        counts[slot] + pending.count_of(slot)
          == (old counts)[slot] + slots[..16 * number].count_of(slot)
      }
    }

    at = number * packing.block_size
    stored.prefetch(at + 24 * packing.block_size)
    stored.prefetch(at + 24 * packing.block_size + 48)
    block = Block.of(stored[at..][..packing.block_size])
    spec more = slots[16 * number..16 * number + 16]
    prove every k in 0..16 { block.entry(k) == packing.entry_at(stored, 16 * number + k) } by {
      packing.number_in_part(stored, 16 * number, 16 * number + 16, k)
    }

    prove slots[..16 * number + 16] == slots[..16 * number] + more
    prove every k in 0..16 { more[k] == slot_of(block, k, planes) }
    if is_on_edge and not has_any_within(block, west, east, south, north) {
      prove every k in 0..16 { not is_wanted(wanted, bin, more[k]) }
      prove every slot in 0..counts_size {
        if is_wanted(wanted, bin, slot) { more.count_of(slot) == 0 }
      }

      continue
    }

    chunk.put(filled, block)
    filled += 16
    spec pending += more
    prove chunk.holds(pending, planes)
    if filled == chunk_size {
      chunk.classify(chunk_size, planes)
      add_by_eights(chunk.slots, edit counts)
      prove chunk.slots.map(slot => Int(slot)) == pending
      filled = 0
      spec pending = []
    }
  }

  rest = stored.last_items(stored.size % packing.block_size)
  var last = [u8(0); packing.block_size]
  last[..rest.size].copy_from(rest)
  block = Block.of(last)
  spec done = 16 * (stored.size / 96)
  prove every k in 0..rest.size / 6 {
    packing.number_at(last, k) == packing.number_at(stored, done + k)
  }

  prove every k in 0..rest.size / 6 { slots[done + k] == slot_of(block, k, planes) }
  chunk.put(filled, block)
  spec pending += slots[done..]
  prove chunk.holds(pending, planes)
  chunk.classify(filled + 16, planes)
  add_ones(chunk.slots[..filled + rest.size / packing.stored_size], edit counts)
  prove chunk.slots[..filled + rest.size / 6].map(slot => Int(slot)) == pending
  prove slots == slots[..done] + slots[done..]
}

inline fn has_any_within(block: Block, west: i32, east: i32, south: i32, north: i32) -> Bool {
  claim result or every k in 0..16 {
    not (west <= block.cell[k] % 64 < east and south <= block.cell[k] / 64 < north)
  }

  masks.bitmask_x16(k => {
    (x, y) = (block.cell[k] & (bins.side - 1), block.cell[k] / bins.side)
    (west <= x) & (x < east) & (south <= y) & (y < north)
  }) != 0
}

spec fn slot_of(block: Block, k: Int, planes: [F32]) -> Int {
  require 0 <= k < 16, planes.size == plane_table_size

  (east, north) = (points.step_offset(block.east[k]), points.step_offset(block.north[k]))
  class = class_over(planes, 4 * block.cell[k], east, north, F32(block.z[k]), block.is_object[k])
  4096 * class + block.cell[k]
}

inline fn Chunk.put(edit self, at: Int, block: Block) {
  require 0 <= at <= chunk_size - 16
  claim every i in 0..at {
    @planes[i] == (old self).planes[i]
      and identical(@east[i], (old self).east[i])
      and identical(@north[i], (old self).north[i])
      and identical(@z[i], (old self).z[i])
      and @objects[i] == (old self).objects[i]
  }

  claim every i in at..at + 16 {
    @planes[i] == 4 * block.cell[i - at]
      and identical(@east[i], points.step_offset(block.east[i - at]))
      and identical(@north[i], points.step_offset(block.north[i - at]))
      and identical(@z[i], F32(block.z[i - at]))
      and @objects[i] == i32(block.is_object[i - at])
  }

  blocks.store(edit @planes, at, blocks.of<PlaneAt>(k => 4 * u32(block.cell[k])))
  blocks.store(edit @east, at, blocks.of(k => points.step_offset(block.east[k])))
  blocks.store(edit @north, at, blocks.of(k => points.step_offset(block.north[k])))
  blocks.store(edit @z, at, blocks.of(k => F32(block.z[k])))
  blocks.store(edit @objects, at, blocks.of(k => i32(block.is_object[k])))
}

inline fn Chunk.classify(edit self, size: Size, planes: [F32]) {
  require size <= chunk_size, size % 16 == 0, planes.size == plane_table_size
  claim every at in 0..size { @slots[at] == (old self).slot_due(at, planes) }

  for at in 0..size - 15 by 16 {
    invariant every done in 0..at { @slots[done] == (old self).slot_due(done, planes) }

    slots = @slots_at(at, planes)
    prove every k in 0..16 { slots[k] == (old self).slot_due(at + k, planes) }
    blocks.store(edit @slots, at, slots)
  }
}

inline fn Chunk.slots_at(self, at: Int, planes: [F32]) -> [Slot; 16] {
  require 0 <= at <= chunk_size - 16, planes.size == plane_table_size
  claim every k in 0..16 { result[k] == @slot_due(at + k, planes) }

  var mixed = [F32(0); 64]
  for k in 0..16 {
    invariant every i in 0..4 * k {
      identical(mixed[i], planes[Int(@planes[at + i / 4]) + i % 4])
    }

    plane = planes[Int(@planes[at + k])..][..4]
    for part in 0..4 { mixed[4 * k + part] = plane[part] }
  }

  (ground, band) = (blocks.of(k => mixed[4 * k]), blocks.of(k => mixed[4 * k + 3]))
  (eastward, northward) = (blocks.of(k => mixed[4 * k + 1]), blocks.of(k => mixed[4 * k + 2]))
  (east, north, z) = (blocks.load(@east, at), blocks.load(@north, at), blocks.load(@z, at))
  objects = blocks.load(@objects, at)
  class = blocks.of(k => {
    clearance = z[k] - ground[k] - eastward[k] * east[k] - northward[k] * north[k]
    classes.classify(clearance, band[k], objects[k] == 1)
  })

  cells = blocks.load(@planes, at)
  blocks.of<Slot>(k => u32(class[k]) * bins.cell_count + cells[k] / 4)
}

spec fn has_one_more(counts: [Count], before: [Count], slots: [Slot]) -> Bool {
  counts.size == before.size and every slot in 0..counts.size {
    counts[slot] == before[slot] + slots.map(one => Int(one)).count_of(slot)
  }
}

inline fn add_ones(slots: [Slot], edit counts: [Count]) {
  require counts.size == counts_size
  claim has_one_more(counts, old counts, slots)

  for slot in slots { counts[slot] += 1 }
}

inline fn add_by_eights(slots: [Slot; chunk_size], edit counts: [Count]) {
  require counts.size == counts_size
  claim has_one_more(counts, old counts, slots)

  for eight in 0..chunk_size / 8 {
    invariant has_one_more(counts, old counts, slots[..8 * eight])

    add_ones(slots[8 * eight..][..8], edit counts)
  }
}
