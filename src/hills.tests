// Made-up knolls and ridges, and surveys of them. All lengths are in meters.
import math { pi }
import random { Rng }
import ./grid { Rect }
import ./points { Point }

// The rise for each meter of a slope of 40 degrees.
const steepest = 0.839

// A wave eases into the land around it, a dome doesn't, and a tent has straight sides.
pub type Profile = wave | dome | tent

// - `slope`: its own steepest, to which the land that it stands on adds `tilt`.
// - `stretch`: how many times longer it is than wide.
pub data Hill { profile: Profile, width: F64, slope: F64, tilt: F64, stretch: F64, bearing: F64 }

pub fn between(edit rng: Rng, low: F64, high: F64) -> F64 { low + (high - low) * rng.float() }

// Leans toward the hardest ones, which are the steepest and those that run northeast.
pub fn any_hill(profile: Profile, width: F64, edit rng: Rng) -> Hill {
  slope = min(between(edit rng, 0.3, 1.3), steepest)
  Hill {
    profile,
    width,
    slope,
    tilt: if rng.chance(0.5) { steepest - slope } else { 0.0 },
    stretch: [1.0, 2.0, 1.0e9][rng.below(3)],
    bearing: if rng.chance(0.3) { pi / 4.0 } else { between(edit rng, 0.0, pi) },
  }
}

pub fn Hill.height(self, x: F64, y: F64) -> F64 {
  (along, across) = turned(x, y, @bearing)
  radius = @width / 2.0
  out = min((across.powi(2) + (along / @stretch).powi(2)).sqrt() / radius, 1.0)
  rise = match @profile {
    :wave => radius * (1.0 + (pi * out).cos()) / pi
    :dome => radius * (1.0 - out * out) / 2.0
    :tent => (radius * radius + 16.0).sqrt() - ((radius * out).powi(2) + 16.0).sqrt()
  }

  100.0 + @tilt * x + @slope * rise
}

pub fn turned(x: F64, y: F64, bearing: F64) -> (F64, F64) {
  (x * bearing.sin() + y * bearing.cos(), x * bearing.cos() - y * bearing.sin())
}

// Fires `density` pulses at random places in each cell, and adds 3 cm of noise to what they hit.
pub fn scatter(
  area: Rect,
  density: Int,
  edit rng: Rng,
  hit: fn(F64, F64, edit Rng) -> F64,
) -> List<Point> {
  var survey = List<Point>()
  for row in area.south..area.north {
    for column in area.west..area.east {
      for _ in 0..density {
        (x, y) = (F64(column) + 0.999 * rng.float(), F64(row) + 0.999 * rng.float())
        z = hit(x, y, edit rng) + 0.03 * rng.normal()
        survey.push(Point.from_meters(x, y, z) else panic("the hill is on Earth"))
      }
    }
  }

  survey
}

// The rises for each meter of slopes of 20, 30 and 35 degrees.
pub const degrees_20 = 0.364
pub const degrees_30 = 0.577
pub const degrees_35 = 0.7

// Leans toward the grid's axes and diagonals, where square windows are at their best and worst.
pub fn any_bearing(edit rng: Rng) -> F64 {
  if rng.chance(0.3) { pi / 4.0 * F64(rng.below(8)) } else { between(edit rng, 0.0, 2.0 * pi) }
}

// An even slope.
pub data Hillside { slope: F64, bearing: F64 }

// Half of them are the steepest.
pub fn any_hillside(max_slope: F64, edit rng: Rng) -> Hillside {
  Hillside { slope: max_slope * min(2.0 * rng.float(), 1.0), bearing: any_bearing(edit rng) }
}

pub fn Hillside.height(self, x: F64, y: F64) -> F64 { 100.0 + @slope * turned(x, y, @bearing).0 }
