// Stores points in memory, as a survey does in its scratch files.
import ./bins { Index, Sorter }
import ./points { Batch, Point }

// Sorts the pieces one by one, as separate threads would.
pub fn store(pieces: [List<Point>]) -> (List<u8>, Index) {
  var scratch = List<u8>(), index = Index.new(), batch = Batch {}
  for piece in pieces {
    var sorter = Sorter.new(), more = Index.new()
    for part in piece.chunks(points.batch_size) {
      for at, point in part { batch.put(at, point) }
      batch.count = part.size
      sorter.add(edit batch)
    }

    at = scratch.size
    sorter.empty(0, at, edit more, bytes => scratch.extend(bytes))
    index.merge(more)
  }

  (scratch, index)
}
