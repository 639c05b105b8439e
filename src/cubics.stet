// Fits the cubic surfaces of ./rounded to eight neighborhoods at once, one in each lane of a
// vector.
//
// This solves the same equations in fewer steps, so its rounding differs, by about a millionth of a
// millimeter. Wherever a choice is close enough for that to matter, it says that it's unsure.
import ./blocks { greater, lesser }
import ./rounded { Surface }

pub const lanes = 8
pub type Lanes = [F64; lanes]

// Centimeters, and square centimeters.
const close_gap = 0.001
const close_misfit = 0.1

pub const slots = 25
const middle = slots / 2

// The points of each neighborhood, as in `rounded.Offset`. An empty slot's rise is `absent`.
pub data LanePoints { east: [Lanes; slots], north: [Lanes; slots], rise: [Lanes; slots] }

pub const absent = -1.0e9

pub fn LanePoints.new() -> LanePoints {
  LanePoints { east: [all(0.0); slots], north: [all(0.0); slots], rise: [all(absent); slots] }
}

pub type Verdict = fits(Surface) | misfit | unsure

// Follows `rounded.surface_of`, for the neighborhoods in the first `count` lanes. Each has its own
// point in the middle slot.
pub simd fn judge(edit spread: LanePoints, count: Int, edit verdicts: [Verdict?; lanes]) {
  var cubic = Cubic.through(spread)
  var east = [all(0.0); rounded.max_bushes], north = copy east, rise = copy east
  spread.rise[middle] = all(absent)
  for lane in 0..lanes {
    verdicts[lane] = if lane < count { none } else { :misfit }
  }

  for bushes in 0..=rounded.max_bushes {
    var misfit = copy cubic.misfit, doubt = all(1.0)
    for bush in 0..bushes {
      gap = cubic.gap(east[bush], north[bush], rise[bush])
      for k in 0..lanes {
        misfit[k] += if gap[k] < rounded.min_bush { gap[k] * gap[k] } else { 0.0 }
        doubt[k] = lesser(doubt[k], (gap[k] - rounded.min_bush).abs())
      }
    }

    highest = cubic.highest(spread)
    var is_done = true
    for lane in 0..lanes {
      if verdicts[lane] is not none { continue }
      verdicts[lane] = verdict_of(Round {
        bushes,
        points: cubic.points[lane] - F64(bushes),
        misfit: misfit[lane],
        doubt: doubt[lane],
        lead: highest.gap[lane] - highest.runner_up[lane],
        over_middle: highest.gap[lane] + cubic.factors[0][lane],
      })

      is_done = is_done and verdicts[lane] is not none
    }

    if is_done { return }

    // A lane that has its verdict takes a point out too, and what comes of that is ignored.
    for lane in 0..lanes {
      slot = highest.slot[lane].to_int_clamped(0, slots - 1)
      east[bushes][lane] = spread.east[slot][lane]
      north[bushes][lane] = spread.north[slot][lane]
      rise[bushes][lane] = replace(edit spread.rise[slot][lane], absent)
    }

    cubic.take_out(east[bushes], north[bushes], highest.gap)
  }
}

// - `doubt`: how near any bush is to `min_bush`.
// - `lead`, `over_middle`: how much farther the highest point is above the surface than the next,
//   and than the middle one.
data Round { bushes: Int, points: F64, misfit: F64, doubt: F64, lead: F64, over_middle: F64 }

// Returns none if the highest point is to be taken out, for another round.
inline fn verdict_of(round: Round) -> Verdict? {
  if round.points < F64(rounded.min_points) { return :misfit }
  excess = round.misfit - rounded.max_misfit * rounded.max_misfit * round.points
  if round.doubt < close_gap or excess.abs() < close_misfit { return :unsure }
  if excess < 0.0 {
    return :fits(if round.bushes == 0 { :bare } else { :bushy })
  }

  if round.bushes == rounded.max_bushes or round.over_middle < -close_gap { return :misfit }
  if round.over_middle < close_gap or round.lead < close_gap { :unsure } else { none }
}

// Returns the `rise` and the `misfit` that `rounded.top_of` gives for each neighborhood, or near
// them.
pub simd fn tops(spread: LanePoints) -> (Lanes, Lanes) {
  cubic = Cubic.through(spread)
  var misfit = all(0.0)
  for term in 0..10 {
    factor = cubic.factors[term]
    misfit = plus_product(misfit, times(factor, factor), all(rounded.stiffness[term]))
  }

  // `cubic.misfit` could lose too many digits, since these points may lie in a line.
  for slot in 0..slots {
    gap = cubic.gap(spread.east[slot], spread.north[slot], spread.rise[slot])
    counted = each_lane(k => if spread.rise[slot][k] == absent { 0.0 } else { gap[k] })
    misfit = plus_product(misfit, counted, counted)
  }

  (cubic.factors[0], each_lane(k => (misfit[k] / cubic.points[k]).sqrt()))
}

// - `inverse`: of the normal equations' matrix. It's symmetric, so only [i][j] with j <= i is kept.
// - `misfit`: the sum of the squared gaps, and of the factors' squares times their stiffness.
data Cubic { points: Lanes, factors: [Lanes; 10], inverse: [[Lanes; 10]; 10], misfit: Lanes }

// Each term's powers of east and of north.
const east_powers = [0, 1, 0, 2, 1, 0, 3, 2, 1, 0]
const north_powers = [0, 0, 1, 0, 1, 2, 0, 1, 2, 3]

inline fn Cubic.through(spread: LanePoints) -> Cubic {
  sums = power_sums(spread)
  (weighed, squares) = rise_sums(spread)
  var inverse = [[all(0.0); 10]; 10]
  for i in 0..10 {
    for j in 0..10 {
      if j > i { continue }
      inverse[i][j] = sums[east_powers[i] + east_powers[j]][north_powers[i] + north_powers[j]]
    }

    inverse[i][i] = plus(inverse[i][i], all(rounded.stiffness[i]))
  }

  invert(edit inverse)
  var misfit = squares
  factors = product(inverse, weighed)
  for term in 0..10 { misfit = less_product(misfit, factors[term], weighed[term]) }
  Cubic { points: sums[0][0], factors, inverse, misfit }
}

// Returns at [a][b] the sum of east to the power of a times north to the power of b.
inline fn power_sums(spread: LanePoints) -> [[Lanes; 7]; 7] {
  var sums = [[all(0.0); 7]; 7]
  for slot in 0..slots {
    var across = [all(0.0); 7], along = [all(1.0); 7]
    for k in 0..lanes {
      across[0][k] = if spread.rise[slot][k] == absent { 0.0 } else { 1.0 }
    }

    for power in 1..7 {
      across[power] = times(across[power - 1], spread.east[slot])
      along[power] = times(along[power - 1], spread.north[slot])
    }

    for a in 0..7 {
      for b in 0..7 {
        if a + b < 7 { sums[a][b] = plus_product(sums[a][b], across[a], along[b]) }
      }
    }
  }

  sums
}

// Returns the sums of the rise times each term, and the sum of its square.
inline fn rise_sums(spread: LanePoints) -> ([Lanes; 10], Lanes) {
  var sums = [all(0.0); 10], squares = all(0.0)
  for slot in 0..slots {
    var rise = spread.rise[slot]
    for k in 0..lanes {
      rise[k] = if rise[k] == absent { 0.0 } else { rise[k] }
    }

    terms = terms_at(spread.east[slot], spread.north[slot])
    for term in 0..10 { sums[term] = plus_product(sums[term], rise, terms[term]) }
    squares = plus_product(squares, rise, rise)
  }

  (sums, squares)
}

// Gauss-Jordan elimination that keeps the matrix symmetric, which leaves it negated until the end.
// It's positive definite, so any order of pivots will do.
inline fn invert(edit matrix: [[Lanes; 10]; 10]) {
  for pivot in 0..10 {
    scale = reciprocal(matrix[pivot][pivot])
    var column = [all(0.0); 10]
    for i in 0..10 { column[i] = matrix[max(i, pivot)][min(i, pivot)] }
    for i in 0..10 {
      if i == pivot { continue }
      scaled = times(column[i], scale)
      for j in 0..10 {
        if j <= i and j != pivot { matrix[i][j] = less_product(matrix[i][j], scaled, column[j]) }
      }

      matrix[max(i, pivot)][min(i, pivot)] = scaled
    }

    matrix[pivot][pivot] = times(scale, all(-1.0))
  }

  for i in 0..10 {
    for j in 0..10 {
      if j <= i { matrix[i][j] = times(matrix[i][j], all(-1.0)) }
    }
  }
}

// Multiplies by a symmetric matrix.
inline fn product(matrix: [[Lanes; 10]; 10], vector: [Lanes; 10]) -> [Lanes; 10] {
  var result = [all(0.0); 10]
  for i in 0..10 {
    for j in 0..10 {
      result[i] = plus_product(result[i], matrix[max(i, j)][min(i, j)], vector[j])
    }
  }

  result
}

inline fn Cubic.take_out(edit self, east: Lanes, north: Lanes, gap: Lanes) {
  terms = terms_at(east, north)
  gain = product(@inverse, terms)
  var rest = all(1.0)
  for term in 0..10 { rest = less_product(rest, gain[term], terms[term]) }

  share = reciprocal(rest)
  @misfit = less_product(@misfit, times(share, gap), gap)
  for i in 0..10 {
    scaled = times(gain[i], share)
    @factors[i] = less_product(@factors[i], scaled, gap)
    for j in 0..10 {
      if j <= i {
        @inverse[i][j] = plus_product(@inverse[i][j], scaled, gain[j])
      }
    }
  }
}

// The point that's farthest above the surface, and the gap of the one that's next.
data Highest { slot: Lanes, gap: Lanes, runner_up: Lanes }

inline fn Cubic.highest(self, spread: LanePoints) -> Highest {
  var at = all(0.0), best = all(absent), second = all(absent)
  for slot in 0..slots {
    gap = @gap(spread.east[slot], spread.north[slot], spread.rise[slot])
    for k in 0..lanes {
      second[k] = greater(second[k], lesser(gap[k], best[k]))
      at[k] = if gap[k] > best[k] { F64(slot) } else { at[k] }
      best[k] = greater(best[k], gap[k])
    }
  }

  Highest { slot: at, gap: best, runner_up: second }
}

// Returns how far a point is above the surface.
inline fn Cubic.gap(self, x: Lanes, y: Lanes, rise: Lanes) -> Lanes {
  f = @factors
  level = plus_product(f[0], y, plus_product(f[2], y, plus_product(f[5], y, f[9])))
  slope = plus_product(f[1], y, plus_product(f[4], y, f[8]))
  bend = plus_product(plus_product(f[3], y, f[7]), x, f[6])
  minus(rise, plus_product(level, x, plus_product(slope, x, bend)))
}

inline fn terms_at(x: Lanes, y: Lanes) -> [Lanes; 10] {
  (xx, yy) = (times(x, x), times(y, y))
  [all(1.0), x, y, xx, times(x, y), yy, times(xx, x), times(xx, y), times(x, yy), times(yy, y)]
}

inline fn each_lane(value_at: fn(Int) -> F64) -> Lanes {
  var result = [0.0; lanes]
  for k in 0..lanes { result[k] = value_at(k) }
  result
}

inline fn all(value: F64) -> Lanes { [value; lanes] }
inline fn plus(a: Lanes, b: Lanes) -> Lanes { each_lane(k => a[k] + b[k]) }
inline fn minus(a: Lanes, b: Lanes) -> Lanes { each_lane(k => a[k] - b[k]) }
inline fn times(a: Lanes, b: Lanes) -> Lanes { each_lane(k => a[k] * b[k]) }
inline fn reciprocal(a: Lanes) -> Lanes { each_lane(k => 1.0 / a[k]) }

inline fn plus_product(sum: Lanes, a: Lanes, b: Lanes) -> Lanes {
  each_lane(k => a[k].mul_add(b[k], sum[k]))
}

inline fn less_product(sum: Lanes, a: Lanes, b: Lanes) -> Lanes {
  each_lane(k => (-a[k]).mul_add(b[k], sum[k]))
}
