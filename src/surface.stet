// Fits a small plane to the ground in each cell, or finds that the ground there is unknown.
//
// With one height for each cell, the uphill side of a steep cell would look like undergrowth.
import masks
import ./blocks
import ./gaps { Gap }
import ./grid { Rect }
import ./lows { Level, Nearby, Place, steps_east, steps_north, vacant }
import ./measured { is_measured }
import ./picked
import ./planes { Plane, Sums }
import ./points
import ./rings { Ring, Span, has_number }

// The narrowest window that has enough samples is used, as it keeps the most detail. Its radius is
// 1, 2 or 4.
pub const reach = 4

// The parts of each Plane in the newest row, over `span`, and a few earlier rows of `z`. Where the
// ground is unknown, `z` is NaN.
pub type Surface {
  pub readonly span: Span,
  pub readonly z: Ring<F32>,
  pub readonly east: List<F32>,
  pub readonly north: List<F32>,
  pub readonly roughness: List<F32>,
  columns: Box<Columns> = Box.of(Columns {}),
  gaps: List<Gap> = [],
}
  claim @z.depth == 4 and @span.size % 16 == 0

// Whether it has a plane for a cell.
pub spec fn Surface.knows(self, x: Int, y: Int) -> Bool {
  @span.west <= x < @span.west + @span.size and has_number(@z, x, y)
}

// Whether each plane that it has is either measured in the row of `samples`, or was in `earlier`.
// The planes of that row from `from` up to `to` have been made again.
spec fn Surface.remakes(self, earlier: Surface, samples: Nearby, from: Int, to: Int) -> Bool {
  @span == earlier.span
    and @z.newest == earlier.z.newest
    and (every x in @span.west..@span.west + @span.size {
      every y in @z.newest - 3..@z.newest + 1 {
        if has_number(@z, x, y) {
          (y == samples.y and is_measured(samples.ring, x, y))
            or (has_number(earlier.z, x, y)
              and not (y == samples.y and from <= x - @span.west < to))
        }
      }
    })
}

spec fn Surface.adds_only_measured(self, earlier: Surface, samples: Nearby) -> Bool {
  @remakes(earlier, samples, 0, 0)
}

spec fn are_measured(gaps: [Gap], samples: Nearby) -> Bool {
  every gap in gaps { is_measured(samples.ring, samples.west + gap.at, samples.y) }
}

spec fn Surface.is_under(self, samples: Nearby) -> Bool {
  samples.west == @span.west and samples.y == @z.newest and are_measured(@gaps, samples)
}

pub fn Surface.new(area: Rect) -> Surface {
  claim result.span.west <= area.west and area.east <= result.span.west + result.span.size
  claim every x: Int, y: Int { not result.knows(x, y) }

  span = Span.around(area)
  row = List.filled(span.size, F32(0))
  Surface { span, z: Ring.new(area, 4, F32.nan()), east: copy row, north: copy row, roughness: row }
}

// `at` counts from the start of the span.
fn Surface.put(edit self, samples: Nearby, at: Int, y: Int, plane: Plane) {
  proved require samples.y == y and is_measured(samples.ring, @span.west + at, y)
  claim @adds_only_measured(old self, samples)

  @z.at(@span.west + at, y) = plane.z
  (@east[at], @north[at], @roughness[at]) = (plane.east, plane.north, plane.roughness)
}

// Makes row y, from the heights and places of the ground's samples within `reach` of it.
pub simd fn Surface.add_row(edit self, heights: Ring<Level>, places: Ring<Place>, y: Int) {
  require y == @z.newest + 1
  require heights.area.covers(@z.area.grown(reach)), places.area.covers(@z.area.grown(reach))

  claim @z.newest == y

  // Only ground with enough measurements gets a plane.
  claim every x: Int, row: Int {
    if @knows(x, row) {
      if row == y { is_measured(heights, x, y) } else { (old self).knows(x, row) }
    }
  }

  samples = Nearby.new(heights, places, @span, y)
  @z.advance(y)
  @gaps.clear()
  spec before = self
  for at in 0..@span.size by max_stretch {
    // The row starts with a dropped row's planes, and the narrowest window replaces them all.
    invariant @is_under(samples) and @remakes(before, samples, 0, at)

    @fit<1>(samples, y, at, min(max_stretch, @span.size - at))
  }

  prove @remakes(before, samples, 0, @span.size)
  @fit_wider(samples, y)
  @arch_gaps(samples, y)
}

// The wider windows are only tried in stretches of blocks that need them.
inline fn Surface.fit_wider(edit self, samples: Nearby, y: Int) {
  proved require samples.y == y and @is_under(samples)
  claim @is_under(samples) and @adds_only_measured(old self, samples)

  var at = 0
  while at < @span.size {
    var size = 0
    z = @z.row(y, @span)
    while at < z.size and not needs_wider(z, samples, at) { at += 16 }
    while size < min(max_stretch, z.size - at) and needs_wider(z, samples, at + size) { size += 16 }
    if size > 0 { @fit<2>(samples, y, at, size) }
    for block in at..at + size by 16 { @fit_widest(samples, y, block) }

    at += size
  }
}

inline fn Surface.arch_gaps(edit self, samples: Nearby, y: Int) {
  proved require samples.y == y and @is_under(samples)
  claim @adds_only_measured(old self, samples)

  for index, may_arch in gaps.may_arch(samples, @gaps) {
    gap = @gaps[index]
    if may_arch {
      @put(samples, gap.at, y, planes.arched(samples, gap.at, 2, gap.plane))
    }
  }
}

inline fn unknown_in(row: [F32], at: Int) -> u16 {
  z = blocks.load(row, at)
  masks.bitmask_x16(k => z[k].is_nan())
}

inline fn needs_wider(z: [F32], samples: Nearby, at: Size) -> Bool {
  if unknown_in(z, at) == 0 { return false }
  for north in -reach..=reach {
    if presence(samples, at, north) != 0 { return true }
  }

  false
}

// Bit k says whether the cell at `at - 8 + k` has a sample.
inline fn presence(samples: Nearby, at: Size, north: Int) -> u32 {
  row = samples.heights_from(at - 8, north, 32)
  masks.bitmask_x32(k => row[k] != vacant)
}

inline fn Surface.fit_widest(edit self, samples: Nearby, y: Int, at: Size) {
  proved require samples.y == y and @is_under(samples)
  claim @is_under(samples) and @adds_only_measured(old self, samples)

  unknown = unknown_in(@z.row(y, @span), at)
  if unknown == 0 { return }

  picked.each_lane(unknown & measured.lanes<reach>(samples, at), k => {
    @put(samples, at + k, y, planes.least_squares(samples, at + k, reach))
  })
}

const max_stretch = 128
const column_count = max_stretch + 16

// `Sums` for each column of a window, measured from the column's own middle cell. Up to a radius of
// 2, none of these or their totals is ever rounded, so they can be added up in any order.
data Columns {
  count: [F32; column_count] = [0.0; column_count],
  x: [F32; column_count] = [0.0; column_count],
  y: [F32; column_count] = [0.0; column_count],
  xx: [F32; column_count] = [0.0; column_count],
  xy: [F32; column_count] = [0.0; column_count],
  yy: [F32; column_count] = [0.0; column_count],
  z: [F64; column_count] = [0.0; column_count],
  xz: [F64; column_count] = [0.0; column_count],
  yz: [F64; column_count] = [0.0; column_count],
  zz: [F64; column_count] = [0.0; column_count],
}

// Sixteen cells' samples. All four numbers are 0 in a cell that has none.
data Block { count: [F32; 16], east: [F32; 16], north: [F32; 16], z: [i32; 16] }

inline fn block_at(heights: [Level], places: [Place], at: Int) -> Block {
  (height, place) = (blocks.load(heights, at), blocks.load(places, at))
  Block {
    count: blocks.of<F32>(k => if height[k] == vacant { 0.0 } else { 1.0 }),
    east: blocks.of<F32>(k => if height[k] == vacant {
      0.0
    } else {
      points.step_offset(steps_east(place[k]))
    }),
    north: blocks.of<F32>(k => if height[k] == vacant {
      0.0
    } else {
      points.step_offset(steps_north(place[k]))
    }),
    z: blocks.of<i32>(k => if height[k] == vacant { 0 } else { height[k] }),
  }
}

// Does the `size` columns from `start`, and 8 more on each side.
inline fn Columns.add_up<radius>(edit self, samples: Nearby, start: Size, size: Size) {
  require size <= max_stretch

  var heights = [samples.heights_from(start - 8, 0, size + 16); 2 * radius + 1]
  var places = [samples.places_from(start - 8, 0, size + 16); 2 * radius + 1]
  for n in 0..=2 * radius {
    heights[n] = samples.heights_from(start - 8, n - radius, size + 16)
    places[n] = samples.places_from(start - 8, n - radius, size + 16)
  }

  for at in 0..=size by 16 {
    zero = [F32(0); 16]
    var count = copy zero
    var x = copy zero
    var y = copy zero
    var xx = copy zero
    var xy = copy zero
    var yy = copy zero
    var z = [0.0; 16], xz = [0.0; 16], yz = [0.0; 16], zz = [0.0; 16]
    for n in 0..=2 * radius {
      block = block_at(heights[n], places[n], at)
      east = block.east
      north = blocks.of(k => block.count[k].mul_add(F32(n - radius), block.north[k]))
      for k in 0..16 {
        (count[k], x[k], y[k]) = (count[k] + block.count[k], x[k] + east[k], y[k] + north[k])
        xx[k] = east[k].mul_add(east[k], xx[k])
        xy[k] = east[k].mul_add(north[k], xy[k])
        yy[k] = north[k].mul_add(north[k], yy[k])
      }

      height = blocks.of(k => F64(block.z[k]))
      for k in 0..16 {
        (z[k], zz[k]) = (z[k] + height[k], height[k].mul_add(height[k], zz[k]))
        xz[k] = height[k].mul_add(F64(east[k]), xz[k])
        yz[k] = height[k].mul_add(F64(north[k]), yz[k])
      }
    }

    blocks.store(edit @count, at, count)
    blocks.store(edit @x, at, x)
    blocks.store(edit @y, at, y)
    blocks.store(edit @xx, at, xx)
    blocks.store(edit @xy, at, xy)
    blocks.store(edit @yy, at, yy)
    blocks.store(edit @z, at, z)
    blocks.store(edit @xz, at, xz)
    blocks.store(edit @yz, at, yz)
    blocks.store(edit @zz, at, zz)
  }
}

// Adds up the columns in the windows of the 16 cells from `at` on. Each is first multiplied by its
// meters east of the window's middle, to the given power.
inline fn across<radius, T: Float + Plain>(columns: [T], at: Int, power: Int) -> [T; 16] {
  var total = if power == 0 { blocks.load(columns, at) } else { [T(0.0); 16] }
  for east in 1..=radius {
    (left, right) = (blocks.load(columns, at - east), blocks.load(columns, at + east))
    for k in 0..16 {
      total[k] = match power {
        0 => total[k] + (left[k] + right[k])
        1 => total[k] + (right[k] - left[k]) * T(F64(east))
        else => total[k] + (left[k] + right[k]) * T(F64(east * east))
      }
    }
  }

  total
}

// The parts of 16 planes, and how many samples each was fitted to.
data Fits {
  z: [F32; 16],
  east: [F32; 16],
  north: [F32; 16],
  roughness: [F32; 16],
  count: [F32; 16],
}

// Fits the 16 cells from column `middle` on, whose own samples are `own`.
inline fn Columns.fits<radius>(self, middle: Int, own: Block) -> Fits {
  count = across<radius, F32>(@count, middle, 0)
  x = plus(across<radius, F32>(@x, middle, 0), across<radius, F32>(@count, middle, 1))
  y = across<radius, F32>(@y, middle, 0)
  shifted = across<radius, F32>(@x, middle, 1)
  squares = plus(across<radius, F32>(@xx, middle, 0), across<radius, F32>(@count, middle, 2))
  xx = plus(squares, plus(shifted, shifted))
  xy = plus(across<radius, F32>(@xy, middle, 0), across<radius, F32>(@y, middle, 1))
  yy = across<radius, F32>(@yy, middle, 0)
  z = across<radius, F64>(@z, middle, 0)
  xz = plus(across<radius, F64>(@xz, middle, 0), across<radius, F64>(@z, middle, 1))
  (yz, zz) = (across<radius, F64>(@yz, middle, 0), across<radius, F64>(@zz, middle, 0))

  var new_z = [F32(0); 16], east = [F32(0); 16], north = [F32(0); 16], roughness = [F32(0); 16]
  for k in 0..16 {
    plane = Sums {
      count: count[k],
      x: x[k],
      y: y[k],
      z: z[k],
      xx: xx[k],
      xy: xy[k],
      yy: yy[k],
      xz: xz[k],
      yz: yz[k],
      zz: zz[k],
    }.plane()

    (new_z[k], east[k], north[k], roughness[k]) =
      (plane.z, plane.east, plane.north, plane.roughness)
  }

  for k in 0..16 {
    plane = Plane { z: new_z[k], east: east[k], north: north[k], roughness: roughness[k] }
    through_own = plane.through(own.east[k], own.north[k], F32(own.z[k])).z
    new_z[k] = if own.count[k] > 0.0 { through_own } else { plane.z }
  }

  Fits { z: new_z, east, north, roughness, count }
}

// Fits the cells of a stretch that no narrower window has fitted, if this one has enough samples.
simd fn Surface.fit<radius>(edit self, samples: Nearby, row: Int, start: Size, size: Size) {
  require size <= max_stretch, size % 16 == 0
  proved require samples.y == row and @is_under(samples)
  claim @is_under(samples)
  claim @remakes(old self, samples, start, if radius == 1 { start + size } else { start })

  span = Span { west: @span.west + start, size }
  @columns.value.add_up<radius>(samples, start, size)
  (heights, places) = (samples.heights_from(start, 0, size), samples.places_from(start, 0, size))
  edit out_z = @z.row(row, span)
  edit out_east = @east[start..][..size]
  edit out_north = @north[start..][..size]
  edit out_roughness = @roughness[start..][..size]
  for block in 0..size / 16 {
    invariant are_measured(@gaps, samples) and out_z.size == size
    invariant @remakes(
      old self,
      samples,
      start,
      if radius == 1 { start + 16 * block } else { start },
    )

    at = 16 * block
    (own, enough) = (block_at(heights, places, at), measured.lanes<radius>(samples, start + at))
    fits = @columns.value.fits<radius>(at + 8, own)
    z = blocks.of(k => if (enough >> k) & 1 == 1 { fits.z[k] } else { F32.nan() })
    prove every k in 0..16 {
      z[k].is_nan() or is_measured(samples.ring, span.west + at + k, row)
    }

    before = if radius == 1 { [F32.nan(); 16] } else { blocks.load(out_z, at) }
    blocks.store(edit out_z, at, blocks.of(k => if before[k].is_nan() { z[k] } else { before[k] }))
    store_if_unknown(edit out_east, at, before, fits.east)
    store_if_unknown(edit out_north, at, before, fits.north)
    store_if_unknown(edit out_roughness, at, before, fits.roughness)
    if radius == 1 { continue }

    bulging = masks.bitmask_x16(k => {
      before[k].is_nan()
        & (not z[k].is_nan())
        & (own.count[k] == 0.0)
        & (fits.roughness[k] > planes.min_bulge)
        & (fits.count[k] >= F32(planes.min_arch_samples))
    })

    picked.each_lane(bulging, k => {
      i = at + k
      plane = Plane {
        z: out_z[i],
        east: out_east[i],
        north: out_north[i],
        roughness: out_roughness[i],
      }

      @gaps.push(Gap { at: start + i, plane })
    })
  }
}

inline fn plus<T: Addable>(a: [T; 16], b: [T; 16]) -> [T; 16] { blocks.of(k => a[k] + b[k]) }

inline fn store_if_unknown(edit out: [F32], at: Int, z: [F32; 16], values: [F32; 16]) {
  kept = blocks.load(out, at)
  blocks.store(edit out, at, blocks.of(k => if z[k].is_nan() { values[k] } else { kept[k] }))
}
