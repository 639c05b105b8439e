// Sifts the gaps between the ground's samples, eight at a time, for those that may lie on a knoll.
// Only those are worth the slow fit of `planes.arched`.
import ./cubics { LanePoints }
import ./lows { Nearby }
import ./neighborhoods { Neighborhood }
import ./planes { Plane }
import ./points

// A cell with no sample, under a rough plane from the samples within two cells.
pub data Gap { at: Size, plane: Plane }

// Returns false for each gap that `planes.arched` is sure to leave as it is.
pub simd fn may_arch(samples: Nearby, gaps: [Gap]) -> List<Bool> {
  var answers = List<Bool>()
  if gaps.is_empty() { return answers }

  var spread = LanePoints.new(), group = [Neighborhood.empty(); cubics.lanes]
  for part in gaps.chunks(cubics.lanes) {
    var lift = [0.0; cubics.lanes], is_too_tall = [false; cubics.lanes]
    for lane, gap in part {
      base = gap.plane.z.to_int_clamped(-points.max_height, points.max_height)
      lift[lane] = F64(base) - gap.plane.z
      is_too_tall[lane] =
        not neighborhoods.around_center(samples, gap.at, i32(base), edit group[lane])
    }

    neighborhoods.spread_out(group[..part.size], lift, edit spread)
    (rise, misfit) = cubics.tops(spread)
    for lane, gap in part {
      is_close = (rise[lane] > -0.1) & (misfit[lane] < gap.plane.max_arch_misfit() + 0.1)
      answers.push(is_too_tall[lane] | is_close)
    }
  }

  answers
}
