import random

// The filter along a line, a window at a time.
fn plain_filter(line: [Int?]) -> List<Int?> {
  var kept = copy line, surface = copy line
  for pass in passes {
    opened = List.filled_by(line.size, at => {
      List
        .filled_by(2 * pass.radius + 1, shift => at - pass.radius + shift)
        .filter(center => lowest_near(line, center, 1) is not none)
        .filter_map(center => lowest_near(line, center, pass.radius))
        .max()
    })

    for at in 0..line.size {
      if surface[at] is some(before)
          and opened[at] is some(after)
          and before - after > pass.max_drop {
        kept[at] = none
      }
    }

    surface = opened
  }

  kept
}

fn lowest_near(line: [Int?], center: Int, radius: Int) -> Int? {
  List
    .filled_by(2 * radius + 1, shift => center - radius + shift)
    .filter_map(at => try line.get(at))
    .min()
}

test "the filter matches a plain one on ridges that run either way" (seed: u16, turned: Bool) {
  var rng = random.new(seed), line = List<Int?>(), level = 0
  for _ in 0..100 {
    level += rng.between(-60, 60) * if rng.chance(0.1) { 6 } else { 1 }
    line.push(if rng.chance(0.2) { none } else { level })
  }

  (east, north) = if turned { (1, line.size) } else { (line.size, 1) }
  area = Rect { west: 0, south: 0, east, north }
  outer = area.grown(reach)
  var heights = Ring.new(outer, 1, vacant), filter = Opening.new(area), kept = List<Bool>()
  for y in outer.south..outer.north {
    heights.advance(y)
    for x in outer.west..outer.east {
      heights.at(x, y) = if line.get(if turned { y } else { x }) is some(some(z)) {
        i32(z)
      } else {
        vacant
      }
    }

    filter.add_row(heights, y)
    if y < reach { continue }
    for x in 0..east {
      kept.push((filter.outcomes().block(x - x % 16).kept >> (x % 16)) & 1 == 1)
    }
  }

  expect kept == plain_filter(line).map(z => z is not none)
}
