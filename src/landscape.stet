// A made-up forest, for trying the program and for testing it where the truth is known. It goes on
// without end, and all lengths are in meters.
import random

pub data Landscape { seed: u64 }

// What's really at one spot.
// - `thickness`: the share of pulses that the undergrowth stops.
pub data Spot { ground: F64, is_lake: Bool, is_clearing: Bool, thickness: F64 }

pub type Target = ground | bush | tree | false_echo
pub data Echo { x: F64, y: F64, z: F64, target: Target }

const lake_level = 104.0
const tree_spacing = 5.0

pub fn Landscape.spot(self, x: F64, y: F64) -> Spot {
  hills = 120.0 + 26.0 * @swell(1, x, y, 420.0) + 9.0 * @swell(2, x, y, 130.0)
  ledge = if @swell(4, x, y, 150.0) > 0.1 {
    max(9.0 * @swell(5, x, y, 90.0) - 1.0, 0.0)
  } else {
    0.0
  }

  ground = hills + 1.6 * @swell(3, x, y, 37.0) + ledge
  is_clearing = @swell(6, x, y, 170.0) + 0.2 * @swell(7, x, y, 31.0) > 0.5
  growth = @swell(8, x, y, 85.0) + 0.35 * @swell(9, x, y, 23.0)
  thickness = if is_clearing { 0.0 } else { (growth - 0.1).clamp(0.02, 0.75) }
  Spot { ground, is_lake: ground < lake_level, is_clearing, thickness }
}

// Fires one pulse at a random place in a cell. Water sends nothing back.
pub fn Landscape.pulse(self, cell_x: Int, cell_y: Int, edit rng: random.Rng) -> Echo? {
  (x, y) = (F64(cell_x) + 0.99 * rng.float(), F64(cell_y) + 0.99 * rng.float())
  spot = @spot(x, y)
  if spot.is_lake { return none }

  (target, height) = if rng.chance(0.00002) {
    (Target.false_echo, -5.0 - 20.0 * rng.float())
  } else if not spot.is_clearing and @crown(x, y) is some(top) and rng.chance(0.8) {
    (Target.tree, top * (1.0 - 0.4 * rng.float()))
  } else if rng.chance(spot.thickness) {
    (Target.bush, 0.4 + 1.5 * rng.float())
  } else {
    (Target.ground, 0.1 * (rng.float() - 0.5))
  }

  Echo { x, y, z: spot.ground + height, target }
}

// Each square of the tree spacing holds one cone.
fn Landscape.crown(self, x: F64, y: F64) -> F64? {
  ((column, east), (row, north)) = (split(x / tree_spacing), split(y / tree_spacing))
  distance = ((east - 0.5).powi(2) + (north - 0.5).powi(2)).sqrt()
  if distance > 0.55 { return none }
  (18.0 + 6.0 * @knot(0, column, row)) * (1.0 - distance)
}

// Smooth noise from -1 to 1, whose bumps are about `width` across. Each layer is turned its own
// way, which hides the lattice.
fn Landscape.swell(self, layer: Int, x: F64, y: F64, width: F64) -> F64 {
  skew = 0.2 * F64(layer) - 0.9
  scale = 1.0 / (width * (1.0 + skew * skew).sqrt())
  ((column, east), (row, north)) = (split((x + skew * y) * scale), split((y - skew * x) * scale))
  lower = blend(@knot(layer, column, row), @knot(layer, column + 1, row), east)
  upper = blend(@knot(layer, column, row + 1), @knot(layer, column + 1, row + 1), east)
  blend(lower, upper, north)
}

fn Landscape.knot(self, layer: Int, column: Int, row: Int) -> F64 {
  var hash = (@seed *% 16 +% u64.wrap(layer)) *% 0x9e37_79b9_7f4a_7c15
  for part in [column, row] {
    hash = (hash ^ (hash >> 29) ^ u64.wrap(part)) *% 0xbf58_476d_1ce4_e5b9
  }

  F64(Int(((hash ^ (hash >> 32)) *% 0x94d0_49bb_1331_11eb) >> 40)) / F64(1 << 23) - 1.0
}

fn blend(from: F64, to: F64, part: F64) -> F64 {
  from + (to - from) * part * part * (3.0 - 2.0 * part)
}

// Returns the whole part and the fraction.
fn split(number: F64) -> (Int, F64) {
  (number.floor().to_int() else panic("a cell is on Earth"), number - number.floor())
}

test "a square kilometer has some of everything" {
  land = Landscape { seed: 1 }
  spots = List.filled_by(2500, i => land.spot(F64(i % 50 * 20), F64(i / 50 * 20)))
  expect spots.any(spot => spot.is_lake) and spots.any(spot => spot.is_clearing)
  expect spots.any(spot => spot.thickness > 0.6) and spots.any(spot => spot.thickness < 0.1)
}
