// Drafts the whole map: plans the tiles, draws them on all cores, and joins them.
import cores
import ./band { were_reads_right }
import ./bins { count_within, is_within }
import ./classes { Census, Class }
import ./grid { Rect }
import ./inks { Ink }
import ./picture { Picture }
import ./plan { Tiling }
import ./points { Point }
import ./relief
import ./sheet { Sheet }
import ./specks { MinGreen }
import ./survey { Survey }
import ./swatch { Swatch }
import ./terrain { Terrain }
import ./tile

// `is_intact` says whether every read of a scratch file gave what had been written there.
pub data Draft { picture: Picture, census: Census, is_intact: ProofOnly<Bool> }

// If there's a `terrain`, it's filled in too.
pub fn draw(
  survey: Survey,
  area: Rect,
  tiling: Tiling,
  interval: relief.Interval,
  min_green: MinGreen,
  terrain: Terrain?,
) -> Draft {
  proved require survey.index.extent == area

  // The proof can't cover the scratch files, so this is checked too.
  draft = draw_unchecked(survey, area, tiling, interval, min_green, terrain)
  if draft.census.total() != survey.point_count { panic("a point was lost or counted twice") }
  draft
}

fn draw_unchecked(
  survey: Survey,
  area: Rect,
  tiling: Tiling,
  interval: relief.Interval,
  min_green: MinGreen,
  terrain: Terrain?,
) -> Draft {
  proved require survey.index.extent == area

  claim if succeeds and were_reads_right() { result.is_intact }

  // However the map is cut into tiles, it counts as many points as the files' headers say.
  claim if succeeds and result.is_intact { result.census.exact_total() == survey.point_count }

  // A pixel is violet unless the survey has at least 20 points within 3 cells of it.
  claim if succeeds and result.is_intact {
    every at, row in result.picture.rows() {
      every column, pixel in row {
        pixel == Int(Ink.unknown)
          or sheet.has_enough_near(survey.index.points, area.west + column, area.north - 1 - at)
      }
    }
  }

  tiles = plan.tiles(area, tiling, survey.index)
  var draft = cores.fold(
    tiles,
    :in_order,
    Draft {
      picture: Picture.new(area, min_green),
      census: Census.new(),
      is_intact: proof_only(true),
    },
    core => draw_tile(survey, core, interval, terrain),
    (edit joined, take drawn) => joined.add(drawn),
  )

  spec all = survey.index.points
  prove if draft.is_intact {
    draft.census.exact_total() == tiles.sum(core => count_within(all, core))
  }

  prove if draft.is_intact {
    every part in draft.picture.tiles { sheet.is_backed_by(part, all) }
  }

  proof tiles_share_out(all, area, tiles)
  draft.census.add(:withheld, survey.withheld)
  draft
}

fn Draft.add(edit self, take drawn: Sheet) {
  claim @picture.tiles == old @picture.tiles + [drawn.paints] and @picture.area == old @picture.area
  claim @is_intact == (old @is_intact and drawn.is_intact)
  claim @census.exact_total() == (old @census).exact_total() + drawn.census.exact_total()
  claim every class: Class {
    @census.of(class) == (old @census).of(class) + drawn.census.of(class)
  }

  @is_intact = proof_only(@is_intact and drawn.is_intact)
  @census.merge(drawn.census)
  @picture.add(take drawn.paints)
}

// Each point is in exactly one tile.
proof fn tiles_share_out(all: [Point], area: Rect, tiles: [Rect]) {
  require every point in all { is_within(point, area) }
  require every x: Int, y: Int { tiles.count(tile => tile.has(x, y)) == Int(area.has(x, y)) }
  decreases all.size
  claim tiles.sum(core => count_within(all, core)) == all.size

  if all.size > 0 {
    (last, rest) = (all[all.size - 1], all[..all.size - 1])
    tiles_share_out(rest, area, tiles)
    (x, y) = (last.cell_x(), last.cell_y())
    prove tiles.count(tile => tile.has(x, y)) == 1
    one_more_point(rest, last, tiles)
  }
}

proof fn one_more_point(all: [Point], last: Point, tiles: [Rect]) {
  claim tiles.sum(core => count_within(all + [last], core))
    == tiles.sum(core => count_within(all, core))
      + tiles.count(tile => tile.has(last.cell_x(), last.cell_y()))
}

fn draw_tile(survey: Survey, core: Rect, interval: relief.Interval, terrain: Terrain?) -> Sheet {
  claim if succeeds and were_reads_right() { result.is_intact }
  claim if succeeds and result.is_intact {
    result.census.exact_total() == count_within(survey.index.points, core)
  }

  claim if succeeds and result.is_intact { sheet.is_backed_by(result.paints, survey.index.points) }

  window = core.grown(tile.border)
  if survey.index.points_near(window) == 0 {
    return Sheet { paints: Swatch.unknown(core), census: Census.new() }
  }

  drawn = tile.draw(
    core,
    interval,
    survey.index,
    (run, edit into) => survey.fetch(run, edit into),
    (y, marked) => if terrain is some(kept) {
      kept.put_heights(core.west, y, marked.smoothed_row())
    },
  )

  if terrain is some(kept) { kept.put_paints(drawn.paints) }
  drawn
}
