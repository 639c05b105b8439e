// Sorts points by bin, on their way to a scratch file.
import masks
import ./bins { Bin, Index, Run, bin_of, holds_all, in_bin, runs_in }
import ./counting
import ./grid { Rect }
import ./packing { spells, stored_size }
import ./points { Batch, Point }
import ./writer { Writer }

// Sorts points in memory. They come in scan lines, so most are in the same bin as the one before.
// So they're packed in the order that they come, and only whole stretches of them are sorted.
// - `packed`: its first `size` bytes are in use.
// - `points`: those that were added since it was last emptied.
pub type Sorter {
  packed: List<u8> = [],
  pub readonly size: Size = 0,
  stretches: Map<Bin, List<Stretch>> = Map(),
  extent: Rect? = none,
  pub readonly points: ProofOnly<List<Point>> = proof_only([]),
}
  claim @size <= @packed.size and spells(@packed[..@size], @points)
  claim are_sorted(@stretches, @points)
  claim holds_all(@extent, @points)

  // However large the survey is, it never takes more room than this.
  claim @packed.size <= 13_000_000

// Bytes of `packed` that all belong to one bin.
data Stretch { at: u32, size: u32, points: ProofOnly<List<Point>> }

spec fn points_of_stretches(stretches: [Stretch]) -> [Point] {
  stretches.flat_map(stretch => stretch.points)
}

spec fn is_part_of(stretch: Stretch, all: [Point]) -> Bool {
  (from, to) = (stretch.at / 6, stretch.at / 6 + stretch.points.size)
  stretch.at % 6 == 0
    and stretch.size == 6 * stretch.points.size
    and to <= all.size
    and stretch.points == all[from..to]
}

// Whether each bin's stretches have all of its points, once each, and no others.
spec fn are_sorted(stretches: Map<Bin, List<Stretch>>, all: [Point]) -> Bool {
  (every bin: Bin {
    points_of_stretches(stretches.get(bin) else []) == in_bin(all, bin)
  })
    and every _, found in stretches {
      every stretch in found { is_part_of(stretch, all) }
    }
}

pub fn Sorter.new() -> Sorter { Sorter {} }

// Changes what's in the unused part of `batch`.
pub simd fn Sorter.add(edit self, edit batch: Batch) {
  proved require @points.size + batch.count <= 2_000_000
  claim @points == old @points + (old batch).points()

  spec (earlier, added) = (@points, batch.points())
  count = batch.count
  if count == 0 { return }

  // Copies of the last point fill up the last block, and change neither the extent nor the bin.
  last = batch.point(count - 1)
  for at in count..count + 17 {
    invariant batch.count == count
    invariant every k in 0..at { batch.point(k) == added[min(k, count - 1)] }

    batch.put(at, last)
  }

  prove batch.points() == added
  spec before = @packed[..@size]
  @packed.grow_to(@size + (count + 16) * stored_size, 0)
  @extent = bins.joined(@extent, packing.pack_all(batch, edit @packed[@size..]))
  proof packing.spells_joined(before, earlier, @packed[@size..][..6 * count], added)
  prove @packed[..@size + 6 * count] == before + @packed[@size..][..6 * count]

  var first = 0
  for block in 0..count by 16 {
    invariant 0 <= first < count, first <= block, are_sorted(@stretches, earlier + added[..first])
    invariant every at in first..min(block + 1, count) { bin_of(added[at]) == bin_of(added[first]) }

    var ends = bin_ends(batch, block)
    spec var from = block
    while ends != 0 {
      invariant 0 <= first < count,
        first <= from,
        block <= from <= block + 16,
        are_sorted(@stretches, earlier + added[..first])
      invariant every at in first..min(from + 1, count) {
        bin_of(added[at]) == bin_of(added[first])
      }

      invariant every k in 0..64 {
        has_bit(ends, k)
          == (from <= block + k
            and k < 16
            and block + k + 1 < count
            and bin_of(added[block + k]) != bin_of(added[block + k + 1]))
      }

      end = block + masks.first_set_bit(ends) + 1
      prove every at in from..end { bin_of(added[at]) == bin_of(added[first]) }
      keep(
        edit @stretches,
        bin_of(batch.point(first)),
        @size + first * stored_size,
        end - first,
        proof_only(earlier + added[..first]),
        proof_only(added[first..end]),
      )
      prove earlier + added[..first] + added[first..end] == earlier + added[..end]
      (first, ends) = (end, masks.clear_first_set_bit(ends))
      spec from = end
    }

    prove every at in from..min(block + 17, count) { bin_of(added[at]) == bin_of(added[first]) }
  }

  keep(
    edit @stretches,
    bin_of(batch.point(first)),
    @size + first * stored_size,
    count - first,
    proof_only(earlier + added[..first]),
    proof_only(added[first..]),
  )
  prove earlier + added[..first] + added[first..] == earlier + added
  @size += count * stored_size
  @points = proof_only(earlier + added)
}

// Bit k says whether the point at `block + k` is in another bin than the next.
inline fn bin_ends(batch: Batch, block: Int) -> u64 {
  require 0 <= block < points.batch_size
  claim every k in 0..64 {
    has_bit(result, k)
      == (k < 16 and bin_of(batch.point(block + k)) != bin_of(batch.point(block + k + 1)))
  }

  u64(masks.bitmask_x16(k => are_apart(batch.point(block + k), batch.point(block + k + 1))))
}

inline fn are_apart(a: Point, b: Point) -> Bool {
  claim result == (bin_of(a) != bin_of(b))

  (((a.x ^ b.x) | (a.y ^ b.y)) >> bins.place_bits) != 0
}

// Notes that the `count` points that are packed from `at` on are in `bin`.
fn keep(
  edit stretches: Map<Bin, List<Stretch>>,
  bin: Bin,
  at: Size,
  count: Size,
  earlier: ProofOnly<List<Point>>,
  more: ProofOnly<List<Point>>,
) {
  proved require are_sorted(stretches, earlier), at == 6 * earlier.size, count == more.size
  proved require every point in more { bin_of(point) == bin }
  claim are_sorted(stretches, earlier + more)

  stretch = Stretch { at: u32(at), size: u32(count * stored_size), points: more }
  stretches.get_or_insert(bin, []).push(stretch)
}

// Whether it holds under half a megabyte, or under 16 KB for each bin that its points are in.
pub spec fn Sorter.is_small(self) -> Bool { @size < max(512 << 10, @stretches.size * (16 << 10)) }

// Fewer points fit the processor's cache better, but each bin's have to be worth a read.
pub fn Sorter.is_worth_emptying(self) -> Bool {
  claim result or @is_small()

  @size >= max(256 << 10, @stretches.size * (12 << 10))
}

// Writes the points bin by bin, and returns where they are.
pub inline fn Sorter.empty<E>(
  edit self,
  edit writer: Writer,
  write_at: fn(Size, [u8]) fails E,
) -> Index {
  claim if succeeds {
    result.points == old @points and @points == [] and @size == 0
  }

  claim if succeeds {
    writer.continues(old writer) and writer.given().size == (old writer).given().size + old @size
  }

  claim if succeeds { writer.has_all(result) }

  var sorted = Map<Bin, List<Run>>()
  for bin, stretches in @stretches {
    invariant writer.continues(old writer)
    invariant writer.given().size
      == (old writer).given().size + 6 * @points.count(point => not _rest.has(bin_of(point)))
    invariant every done: Bin {
      bins.points_of(runs_in(sorted, done))
        == if _rest.has(done) { [] } else { in_bin(@points, done) }
    }

    invariant every done: Bin {
      every run in runs_in(sorted, done) { writer.has(run) }
    }

    proof counting.adds_up(
      @points,
      point => not _rest.has(bin_of(point)) or bin_of(point) == bin,
      point => not _rest.has(bin_of(point)),
      point => bin_of(point) == bin,
    )
    sorted[bin] = [@write_run(stretches, edit writer, write_at)]
    prove every done: Bin {
      every run in runs_in(sorted, done) { writer.has(run) }
    }
  }

  index = Index.of(sorted, @extent, @points)
  @stretches.clear()
  (@size, @points) = (0, proof_only([]))
  index
}

inline fn Sorter.write_run<E>(
  self,
  stretches: [Stretch],
  edit writer: Writer,
  write_at: fn(Size, [u8]) fails E,
) -> Run {
  proved require every stretch in stretches { is_part_of(stretch, @points) }
  claim if succeeds {
    result.points == points_of_stretches(stretches) and writer.has(result)
  }

  claim if succeeds {
    writer.continues(old writer) and writer.given().size == (old writer).given().size + result.size
  }

  at = writer.end()
  spec var bytes = List<u8>()
  for done, stretch in stretches {
    invariant writer.continues(old writer) and writer.given() == (old writer).given() + bytes
    invariant spells(bytes, points_of_stretches(stretches[..done]))

    part = @packed[stretch.at..][..stretch.size]
    proof packing.spells_part(
      @packed[..@size],
      @points,
      stretch.at / 6,
      stretch.at / 6 + stretch.points.size,
    )
    prove spells(part, stretch.points)
    proof packing.spells_joined(bytes, points_of_stretches(stretches[..done]), part, stretch.points)
    writer.add(part, write_at)
    spec bytes += part
  }

  prove writer.given()[at - writer.start..] == bytes
  Run {
    at,
    size: u32(writer.end() - at),
    file: writer.file,
    points: proof_only(points_of_stretches(stretches)),
  }
}
