fn cover_of(nearby: Returns) -> Cover { cover_in(grade(nearby)) }

fn with_share(percent: Int, canopy: Size = 500) -> Cover {
  cover_of(Returns { ground: 100 - percent, undergrowth: percent, canopy })
}

expect [0, 13, 14, 34, 35, 54, 55, 100].map(percent => with_share(percent))
  == [:forest, :forest, :slow, :slow, :walk, :walk, :fight, :fight]

expect with_share(0, canopy: 11) == :open and with_share(0, canopy: 12) == :forest

test "a thicket is wooded if a tenth of all its points are canopy" {
  expect not is_wooded(grade(Returns { ground: 30, undergrowth: 60, canopy: 9 }))
  expect is_wooded(grade(Returns { ground: 30, undergrowth: 60, canopy: 10 }))
}

test "no number of points in the canopy makes up for too few below it" {
  expect cover_of(Returns { ground: 19, canopy: each(0, 1_000_000) }) == :unknown
  expect cover_of(Returns { ground: 20 }) == :open
}
