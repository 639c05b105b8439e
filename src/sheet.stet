// A finished tile, and what has to be true of its paints.
import ./bins { Bin }
import ./classes { Census }
import ./grid { Rect }
import ./hits { Hit }
import ./inks { Ink, Paint, suits }
import ./lows { Level }
import ./measured
import ./points { Point }
import ./rings { Ring }
import ./swatch { Swatch }
import ./windows

// - `census`: a count of its own points.
// - `hits`: the points that it classified, which include some that it borrowed.
// - `samples`: the measurements of the ground, as they stood when each row was fitted.
// - `is_intact`: whether every read of a scratch file gave what had been written there.
pub data Sheet {
  paints: Swatch,
  census: Census,
  hits: ProofOnly<List<Hit>> = proof_only([]),
  samples: ProofOnly<Samples> = proof_only(SpecMap()),
  is_intact: ProofOnly<Bool> = proof_only(true),
}

pub type Samples = SpecMap<Int, Ring<Level>>

pub spec fn was_measured(samples: Samples, x: Int, y: Int) -> Bool {
  samples.get(y) is some(ring) and measured.is_measured(ring, x, y)
}

// Whether a cell may have this paint. Any but violet needs known ground, and enough points near it.
// Then it's a cliff, a contour or the color of its grade.
pub spec fn may_show(paint: Paint, x: Int, y: Int, samples: Samples, all: [Hit]) -> Bool {
  paint == Int(Ink.unknown)
    or (was_measured(samples, x, y) and suits(paint, windows.grade_at(all, x, y)))
}

// Whether that's so of each cell before row `north`, and the rest are violet.
pub spec fn is_honest(paints: Swatch, north: Int, samples: Samples, all: [Hit]) -> Bool {
  every y in paints.area.south..paints.area.north {
    every x in paints.area.west..paints.area.east {
      if y < north {
        may_show(paints.paint(x, y), x, y, samples, all)
      } else {
        paints.paint(x, y) == Int(Ink.unknown)
      }
    }
  }
}

// Whether each cell that's not violet has at least 20 of the survey's points within 3 cells.
pub spec fn is_backed_by(paints: Swatch, survey: [Point]) -> Bool {
  every y in paints.area.south..paints.area.north {
    every x in paints.area.west..paints.area.east {
      paints.paint(x, y) == Int(Ink.unknown) or has_enough_near(survey, x, y)
    }
  }
}

pub spec fn has_enough_near(survey: [Point], x: Int, y: Int) -> Bool {
  survey.count(point => (point.cell_x() - x).abs() <= 3 and (point.cell_y() - y).abs() <= 3) >= 20
}

pub proof fn honest_is_backed(
  paints: Swatch,
  north: Int,
  samples: Samples,
  all: [Hit],
  survey: [Point],
  graded: Rect,
) {
  require is_honest(paints, north, samples, all) and hits.are_one_for_each(all, survey, graded)
  require graded.west == paints.area.west - 3 and graded.east == paints.area.east + 3
  require graded.south == paints.area.south - 3 and graded.north == paints.area.north + 3
  claim is_backed_by(paints, survey)

  prove every y in paints.area.south..paints.area.north {
    every x in paints.area.west..paints.area.east {
      paints.paint(x, y) == Int(Ink.unknown) or has_enough_near(survey, x, y)
    }
  } by {
    near = Rect { west: x - 3, south: y - 3, east: x + 4, north: y + 4 }
    prove hits.total_in(all, near) == bins.count_within(survey, near)
  }
}

// A bin's points change the grade of no cell that's been painted.
pub proof fn stays_honest(
  paints: Swatch,
  north: Int,
  samples: Samples,
  all: [Hit],
  more: [Hit],
  bin: Bin,
) {
  require is_honest(paints, north, samples, all) and hits.are_in(more, bin)
  require north <= paints.area.south or min(north, paints.area.north) + 3 <= 64 * bin.y
  claim is_honest(paints, north, samples, all + more)

  prove every y in paints.area.south..min(north, paints.area.north) {
    every x in paints.area.west..paints.area.east {
      windows.grade_at(all + more, x, y) == windows.grade_at(all, x, y)
    }
  } by {
    windows.keeps_grade(all, more, bin, x, y)
  }
}
