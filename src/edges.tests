import random { Rng }
import ./hills

// The lowest points of the 5 by 5 cells, anywhere in them, with 2 cm of noise. The land's height is
// in meters, by the meters toward a bearing and aside from it.
fn around_on(edit rng: Rng, height: fn(F64, F64) -> F64) -> List<Offset> {
  bearing = hills.any_bearing(edit rng)
  var all = List<Offset>()
  for cell in 0..25 {
    (east, north) = (F64(cell % 5) - 2.5 + rng.float(), F64(cell / 5) - 2.5 + rng.float())
    (ahead, aside) = hills.turned(east, north, bearing)
    all.push(Offset { east, north, rise: 100.0 * height(ahead, aside) + 2.0 * rng.normal() })
  }

  own = all.remove(12)
  all.map(point => Offset {
    east: point.east - own.east,
    north: point.north - own.north,
    rise: point.rise - own.rise,
  })
}

// Returns how many of 200 such scenes are lips, and how many are crests.
fn found_on(height: fn(F64, F64) -> F64) -> (Int, Int) {
  var rng = random.new(1)
  scenes = List.filled_by(200, _ => around_on(edit rng, height))
  (scenes.count(around => is_lip(around)), scenes.count(around => is_crest(around)))
}

fn step(at: F64, height: F64) -> F64 {
  if at < 0.0 { height } else { 0.0 }
}

test "a slope that ends in a face is a lip, and two that meet are a crest" {
  expect found_on((ahead, _) => 0.36 * ahead + step(ahead - 0.8, 3.0)) == (200, 0)
  expect found_on((ahead, _) => -0.7 * ahead.abs()) == (0, 200)
  expect found_on((ahead, aside) => 0.3 * aside - 0.6 * (ahead - 0.5).abs()) == (0, 200)
}

test "a thicket's edge, a bush, a hedge, a steep roof and a valley are neither" {
  (height, slope) = (each(1.0, 2.0), each(0.0, 0.57))
  expect found_on((ahead, _) => slope * ahead + step(ahead - 0.8, height)) == (0, 0)
  expect found_on((ahead, aside) => slope * ahead + step(ahead.hypot(aside) - 1.0, height))
    == (0, 0)
  expect found_on((ahead, aside) => slope * aside + step(ahead.abs() - 1.5, height)).1 < 4
  expect found_on((ahead, _) => -ahead.abs()) == (0, 0)
  expect found_on((ahead, _) => 0.7 * ahead.abs()) == (0, 0)
}
