// Sorts half a million points, which take 3 MB, as a thread does. Returns the most room it took.
fn most_bytes(bin_at: fn(Int) -> Int) -> Int {
  var sorter = Sorter.new(), writer = Writer.new(0, 0), batch = Batch {}, most = 0
  for first in 0..500_000 by points.batch_size {
    for at in 0..points.batch_size {
      batch.put(at, Point { x: i32(2048 * bin_at(first + at)), y: 0, z: 0 })
    }

    batch.count = points.batch_size
    sorter.add(edit batch)
    if sorter.is_worth_emptying() {
      _ = sorter.empty(edit writer, (_, _) => {})
    }

    most = max(most, sorter.packed.size + writer.waiting.size)
  }

  most
}

test "points in scan lines are written out before they take a megabyte" {
  set_time_limit(120s)
  expect most_bytes(at => at / 40_000) < 1_000_000
  expect most_bytes(at => at / 500 % 16) < 1_000_000
}

test "scattered points are held a little longer, by the number of their bins" {
  set_time_limit(120s)
  expect most_bytes(at => at % 100) < 2_000_000
}
