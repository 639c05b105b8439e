import random
import ./grid { Rect }

fn with_share(percent: Int, canopy: Size = 500) -> Cover {
  grade(true, Returns { ground: 100 - percent, undergrowth: percent, canopy })
}

expect [0, 13, 14, 34, 35, 54, 55, 100].map(percent => with_share(percent))
  == [:forest, :forest, :slow, :slow, :walk, :walk, :fight, :fight]

expect with_share(0, canopy: 11) == :open and with_share(0, canopy: 12) == :forest

test "no number of points in the canopy makes up for too few below it" {
  expect grade(true, Returns { ground: 19, canopy: each(0, 1_000_000) }) == :unknown
  expect grade(true, Returns { ground: 20 }) == :open
  expect grade(false, Returns { ground: 1000 }) == :unknown
}

test "the sliding sums match a plain sum of each window" (seed: u16) {
  var rng = random.new(seed)
  area = Rect { west: -2, south: 4, east: rng.between(-1, 3), north: rng.between(5, 9) }
  returns = Grid.filled_by(area.grown(3), (_, _) => {
    Returns { ground: rng.below(9), undergrowth: rng.below(9), canopy: rng.below(9) }
  })

  expect nearby_returns(returns) == Grid.filled_by(area, (x, y) => {
    window = returns.cropped(Rect { west: x - 3, south: y - 3, east: x + 4, north: y + 4 })
    Returns {
      ground: window.cells().sum(cell => cell.ground),
      undergrowth: window.cells().sum(cell => cell.undergrowth),
      canopy: window.cells().sum(cell => cell.canopy),
    }
  })
}
