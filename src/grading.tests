import random
import ./cover { Returns }
import ./plain/grids { Grid }
import ./plain/tile as plain

test "the sliding sums grade each cell as a plain sum of its window does" (seed: u16) {
  var rng = random.new(seed)
  (west, south) = (rng.between(-70, 0), rng.between(50, 70))
  core = Rect { west, south, east: west + rng.between(1, 70), north: south + rng.between(1, 12) }
  (scale, whole) = ([1, 1 << 33][rng.below(2)], bins.covering(core.grown(3)))
  shares = [rng.float(), rng.float().powi(2), rng.float().powi(3)]
  returns = Grid.filled_by(whole, (_, _) => {
    [ground, undergrowth, canopy] =
      shares.map(share => scale * Int(rng.chance(share))) else panic("three")
    Returns { ground, undergrowth, canopy }
  })

  var grader = Grader.new(core)
  all = bins.overlapping(whole)
  for row in all.south..all.north {
    for column in all.west..all.east {
      bin = Bin { x: column, y: row }
      for at, cell in returns.cropped(bin.area()).cells() {
        for class, count in [cell.ground, cell.undergrowth, cell.canopy] {
          grader.counts[class * bins.cell_count + at] += count
        }
      }

      grader.add(bin, proof_only([]))
    }
  }

  for y in core.south..core.north {
    for x in core.west..core.east {
      (grade, near) = (grader.windows.grades.at(x, y), plain.nearby(returns, x, y))
      expect cover.cover_in(grade) == plain.grade(true, near)
      expect cover.is_wooded(grade) == (plain.easy_cover(near) == :forest)
    }
  }

  expect grader.census.of(:canopy) == returns.cropped(core).cells().sum(cell => cell.canopy)
}
