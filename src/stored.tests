// Stores points in memory, as a survey does in its scratch files.
import ./band { Band }
import ./bins { Bin, Index, Run }
import ./grid { Rect }
import ./lows { Lows }
import ./packing
import ./points { Batch, Point }
import ./sorter { Sorter }
import ./writer { Writer }

// Sorts the pieces one by one, as separate threads would.
pub fn store(pieces: [List<Point>]) -> (List<u8>, Index) {
  var scratch = List<u8>(), index = Index.new(), batch = Batch {}
  for piece in pieces {
    var sorter = Sorter.new(), writer = Writer.new(0, scratch.size)
    for part in piece.chunks(points.batch_size) {
      for at, point in part { batch.put(at, point) }
      batch.count = part.size
      sorter.add(edit batch)
    }

    index.merge(sorter.empty(edit writer, (at, bytes) => append(edit scratch, at, bytes)))
    writer.flush((at, bytes) => append(edit scratch, at, bytes))
  }

  (scratch, index)
}

// No claim covers the offset that a write is given.
fn append(edit scratch: List<u8>, at: Size, bytes: [u8]) {
  expect at == scratch.size
  scratch.extend(bytes)
}

// Visits each run of each bin that overlaps `area`, once.
pub fn each_run<E>(index: Index, area: Rect, visit: fn(Bin, Run) fails E) {
  all = bins.overlapping(area)
  for y in all.south..all.north {
    for x in all.west..all.east {
      for run in index.runs(Bin { x, y }) { visit(Bin { x, y }, run) }
    }
  }
}

// Reads a bin's points back, one at a time.
pub fn points_of(bin: Bin, stored: [u8]) -> List<Point> {
  stored.chunks(packing.stored_size).map(bytes => {
    (low, high) = (Int(bytes.load_le32(0)), Int(bytes.load_le16(4)))
    Point {
      x: i32(2048 * bin.x + 32 * ((high >> 4) & 63) + ((low >> 5) & 31)),
      y: i32(2048 * bin.y + 32 * (high >> 10) + (low & 31)),
      z: i32(((high & 7) << 22) + (low >> 10) - points.max_height),
      is_object: (high & 8) != 0,
    }
  })
}

// Visits each row of `area` from the south, once its lowest points are known.
pub fn each_row_of_lows(area: Rect, survey: [Point], visit: fn(Lows, Int)) {
  ((scratch, index), all) = (store([copy survey]), bins.overlapping(area))
  var lowest = Lows.new(bins.covering(area)), band = Band.new(index, 0)
  for y in all.south..all.north {
    for x in all.west..all.east {
      bin = Bin { x, y }
      band.load(index, bin, (run, edit into) => into.copy_from(scratch[run.at..][..run.size]))
      lowest.add(bin, band.stored(bin))
    }

    rows = Bin { x: all.west, y }.area().shared(area)
    for row in rows.south..rows.north { visit(lowest, row) }
  }
}
