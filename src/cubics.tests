// A random neighborhood is hardly ever a close call, so these tests move one point until it is.
import random { Rng }
import ./rounded { Offset }

// A bent slope with noise, gaps and bushes. The points may lie in a lattice.
fn any_points(edit rng: Rng) -> List<Offset> {
  (tilt, bend, noise) = (rng.between(-80, 80), rng.between(-12, 12), [0, 5, 14][rng.below(3)])
  (scatter, gaps, bushes) = (rng.below(2), 0.5 * rng.float().powi(2), 0.3 * rng.float())
  var around = List<Offset>()
  for slot in 0..slots {
    if slot == middle or rng.chance(gaps) { continue }
    east = F64(slot % 5 - 2) + F64(scatter * rng.between(-31, 31)) / 32.0
    north = F64(slot / 5 - 2) + F64(scatter * rng.between(-31, 31)) / 32.0
    bush = if rng.chance(bushes) { rng.between(20, 150) } else { 0 }
    ground = F64(tilt) * east + F64(bend) * (east * east + north * north)
    around.push(Offset { east, north, rise: ground + F64(bush + rng.between(-noise, noise)) })
  }

  around
}

fn raised(take around: List<Offset>, at: Int, by: F64) -> List<Offset> {
  around[at].rise += by
  around
}

fn verdict_for(around: [Offset]) -> Verdict? {
  var spread = LanePoints.new(), verdicts: [Verdict?; lanes] = [none; lanes]
  spread.rise[middle] = all(0.0)
  for at, point in around {
    slot = if at < middle { at } else { at + 1 }
    (spread.east[slot], spread.north[slot]) = (all(point.east), all(point.north))
    spread.rise[slot] = all(point.rise)
  }

  judge(edit spread, 1, edit verdicts)
  verdicts[0]
}

// Returns how far to raise a point for the plain fit to be just about to change its answer.
fn turning_point(around: [Offset], at: Int, from: F64, to: F64) -> F64? {
  first = rounded.surface_of(raised(copy around, at, from))
  if rounded.surface_of(raised(copy around, at, to)) == first { return none }

  var low = from, high = to
  for _ in 0..50 {
    half = (low + high) / 2.0
    if rounded.surface_of(raised(copy around, at, half)) == first {
      low = half
    } else {
      high = half
    }
  }

  low
}

// Returns the number of close calls that it tried.
fn check_close_calls(edit rng: Rng) -> Int {
  around = any_points(edit rng)
  var tried = 0
  for _ in 0..min(around.size, 4) {
    (at, from) = (rng.below(around.size), F64(rng.between(-80, 80)))
    turn = turning_point(around, at, from, from + 60.0) else continue
    tried += 1

    // The two fits round apart by far less than this, so the margins have room to spare.
    for nudge in [-1.0e-5, 0.0, 1.0e-5] {
      expect verdict_for(raised(copy around, at, turn + nudge)) == :unsure
    }
  }

  tried
}

test "wherever the plain fit changes its answer, the fast one leaves it to that" (seed: u16) {
  var rng = random.new(seed)
  _ = check_close_calls(edit rng)
}

test "so it does for hundreds of close calls" {
  set_time_limit(120s)
  var rng = random.new(1), tried = 0
  for _ in 0..600 { tried += check_close_calls(edit rng) }
  expect tried > 300
}
