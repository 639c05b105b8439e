// Says where the ground has enough measurements to be known.
import masks
import ./blocks
import ./lows { Level, Nearby, vacant }
import ./rings { Ring }

const min_samples = 6

spec fn has_sample(samples: Ring<Level>, x: Int, y: Int) -> Bool {
  samples.get(x, y) is some(height) and height != vacant
}

// These count the cells that have a sample, with west <= x < east and south <= y < north.
spec fn in_row(samples: Ring<Level>, west: Int, east: Int, y: Int) -> Int {
  decreases east - west
  claim result >= 0

  if east <= west {
    0
  } else {
    in_row(samples, west, east - 1, y) + Int(has_sample(samples, east - 1, y))
  }
}

spec fn in_box(samples: Ring<Level>, west: Int, south: Int, east: Int, north: Int) -> Int {
  decreases north - south
  claim result >= 0

  if north <= south {
    0
  } else {
    in_box(samples, west, south, east, north - 1) + in_row(samples, west, east, north - 1)
  }
}

// There have to be samples toward all four corners, so that the ground is never guessed beyond the
// last of them, as out over a lake. A sample that's due north counts for both northern corners.
spec fn is_measured_within(samples: Ring<Level>, x: Int, y: Int, radius: Int) -> Bool {
  (west, south, east, north) = (x - radius, y - radius, x + radius + 1, y + radius + 1)
  in_box(samples, west, south, east, north) >= 6
    and in_box(samples, west, south, x + 1, y + 1) > 0
    and in_box(samples, x, south, east, y + 1) > 0
    and in_box(samples, west, y, x + 1, north) > 0
    and in_box(samples, x, y, east, north) > 0
}

// The rule as README.md gives it.
pub spec fn is_measured(samples: Ring<Level>, x: Int, y: Int) -> Bool {
  opaque
  is_measured_within(samples, x, y, 4)
}

proof fn row_grows(
  samples: Ring<Level>,
  west: Int,
  east: Int,
  y: Int,
  more_west: Int,
  more_east: Int,
) {
  require more_west >= 0, more_east >= 0
  decreases max(east - west, 0) + more_east
  claim in_row(samples, west, east, y) <= in_row(samples, west - more_west, east + more_east, y)

  if more_east > 0 {
    row_grows(samples, west, east, y, more_west, more_east - 1)
  } else if west < east {
    row_grows(samples, west, east - 1, y, more_west, 0)
  }
}

proof fn box_grows(
  samples: Ring<Level>,
  west: Int,
  south: Int,
  east: Int,
  north: Int,
  w: Int,
  s: Int,
  e: Int,
  n: Int,
) {
  require w <= west, s <= south, east <= e, north <= n
  decreases max(n - s, 0)
  claim in_box(samples, west, south, east, north) <= in_box(samples, w, s, e, n)

  if south < north {
    box_grows(samples, west, south, east, min(north, n - 1), w, s, e, n - 1)
    row_grows(samples, west, east, n - 1, west - w, e - east)
  }
}

// What's measured within a narrow window is measured within the widest.
proof fn narrow_is_enough(samples: Ring<Level>, x: Int, y: Int, radius: Int) {
  require 0 <= radius <= 4
  claim if is_measured_within(samples, x, y, radius) { is_measured(samples, x, y) }

  (west, south, east, north) = (x - radius, y - radius, x + radius + 1, y + radius + 1)
  box_grows(samples, west, south, east, north, x - 4, y - 4, x + 5, y + 5)
  box_grows(samples, west, south, x + 1, y + 1, x - 4, y - 4, x + 1, y + 1)
  box_grows(samples, x, south, east, y + 1, x, y - 4, x + 5, y + 1)
  box_grows(samples, west, y, x + 1, north, x - 4, y, x + 1, y + 5)
  box_grows(samples, x, y, east, north, x, y, x + 5, y + 5)
}

// Bit k says whether the cell at `at + k` has enough samples within `radius`.
pub inline fn lanes<radius>(samples: Nearby, at: Size) -> u16 {
  require 1 <= radius <= 4
  claim every k in 0..16 {
    has_bit(result, k) == is_measured_within(samples.ring, samples.west + at + k, samples.y, radius)
  }

  claim every k in 0..16 {
    if has_bit(result, k) { is_measured(samples.ring, samples.west + at + k, samples.y) }
  } by {
    narrow_is_enough(samples.ring, samples.west + at + k, samples.y, radius)
  }

  all = count<2 * radius + 1>(samples, at - radius, -radius)
  if radius == 1 {
    // Six samples in nine cells always lie toward all four corners.
    prove every k in 0..16 {
      is_measured_within(samples.ring, samples.west + at + k, samples.y, 1) == (all[k] >= 6)
    }

    return masks.bitmask_x16(k => all[k] >= min_samples)
  }

  (southwest, southeast) =
    (count<radius + 1>(samples, at - radius, -radius), count<radius + 1>(samples, at, -radius))
  (northwest, northeast) =
    (count<radius + 1>(samples, at - radius, 0), count<radius + 1>(samples, at, 0))
  masks.bitmask_x16(k => {
    (all[k] >= min_samples)
      & (min(min(southwest[k], southeast[k]), min(northwest[k], northeast[k])) > 0)
  })
}

// Counts the samples in 16 squares, whose southwest cells are side by side from `at`, `south` on.
inline fn count<side>(samples: Nearby, at: Int, south: Int) -> [i32; 16] {
  spec west = samples.west + at
  spec y = samples.y + south
  claim every k in 0..16 {
    result[k] == in_box(samples.ring, west + k, y, west + k + side, y + side)
  }

  var total = [i32(0); 16]
  for north in 0..side {
    invariant every k in 0..16 { 0 <= total[k] <= side * north }
    invariant every k in 0..16 {
      total[k] == in_box(samples.ring, west + k, y, west + k + side, y + north)
    }

    row = samples.heights_from(at, south + north, 15 + side)
    for east in 0..side {
      invariant every k in 0..16 { 0 <= total[k] <= side * north + east }
      invariant every k in 0..16 {
        total[k]
          == in_box(samples.ring, west + k, y, west + k + side, y + north)
            + in_row(samples.ring, west + k, west + k + east, y + north)
      }

      heights = blocks.load(row, east)
      for k in 0..16 {
        total[k] += if heights[k] == vacant { 0 } else { 1 }
      }
    }
  }

  total
}
