// Stores points in memory, as a survey does in its scratch files.
import ./bins { Band, Bin, Index, Sorter }
import ./grid { Rect }
import ./lows { Lows }
import ./points { Batch, Point }

// Sorts the pieces one by one, as separate threads would.
pub fn store(pieces: [List<Point>]) -> (List<u8>, Index) {
  var scratch = List<u8>(), index = Index.new(), batch = Batch {}
  for piece in pieces {
    var sorter = Sorter.new(), more = Index.new()
    for part in piece.chunks(points.batch_size) {
      for at, point in part { batch.put(at, point) }
      batch.count = part.size
      sorter.add(edit batch)
    }

    at = scratch.size
    sorter.empty(0, at, edit more, bytes => scratch.extend(bytes))
    index.merge(more)
  }

  (scratch, index)
}

// `area` may reach over two rows of bins at most.
pub fn lows_of(area: Rect, survey: [Point]) -> Lows {
  ((scratch, index), all) = (store([copy survey]), bins.overlapping(area))
  var lowest = Lows.new(bins.covering(area)), band = Band.new(0)
  for y in all.south..all.north {
    for x in all.west..all.east {
      band.with_points(
        index,
        Bin { x, y },
        (run, edit into) => into.copy_from(scratch[run.at..][..run.size]),
        stored => lowest.add(Bin { x, y }, stored),
      )
    }
  }

  lowest
}
