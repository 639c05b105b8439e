// Drafts the whole map: plans the tiles, draws them on all cores, and joins them.
import cores
import ./classes { Census }
import ./grid { Rect }
import ./picture { Picture }
import ./plan { Tiling }
import ./relief
import ./survey { Survey }
import ./swatch { Swatch }
import ./tile { Sheet }

pub data Draft { picture: Picture, census: Census }

// `area` has to hold all of the survey's points.
pub fn draw(survey: Survey, area: Rect, tiling: Tiling, interval: relief.Interval) -> Draft {
  var draft = cores.fold(
    plan.tiles(area, tiling, survey.index),
    :in_order,
    Draft { picture: Picture.new(area), census: Census.new() },
    core => draw_tile(survey, core, interval),
    (edit joined, take sheet) => {
      joined.picture.add(take sheet.inks)
      joined.census.merge(sheet.census)
    },
  )

  draft.census.add(:withheld, survey.withheld)
  if draft.census.total() != survey.point_count { panic("a point was lost or counted twice") }
  draft
}

fn draw_tile(survey: Survey, core: Rect, interval: relief.Interval) -> Sheet {
  window = core.grown(tile.border)
  if survey.index.points_near(window) == 0 {
    return Sheet { inks: Swatch.unknown(core), census: Census.new() }
  }

  tile.draw(core, interval, survey.index, (run, edit into) => survey.fetch(run, edit into))
}
