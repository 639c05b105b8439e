// Fetches a bin's points for a tile.
import ./bins { Bin, Index, Run, in_bin }
import ./packing { spells, stored_size }
import ./points { Point }

// Holds the points of a row of bins, so that they needn't be read twice, as far as there's room.
// - `held`: where each bin's points start and end in the first `size` of `bytes`.
// - `spare`: its first `spare_size` bytes are the last bin that there was no room to hold.
// - `survey`: all the points of the index that it reads from.
// - `is_intact`: whether every read so far gave what had been written. No proof can know that.
pub type Band {
  bytes: List<u8>,
  size: Size = 0,
  held: Map<Bin, (Size, Size)> = Map(),
  spare: List<u8> = [],
  spare_size: Size = 0,
  pub readonly survey: ProofOnly<List<Point>>,
  pub readonly is_intact: ProofOnly<Bool> = proof_only(true),
}
  // It takes no more room than this, and one bin's points.
  claim @bytes.size <= 6_000_000
  claim @spare.size == 0 or any bin: Bin { @spare.size == 6 * in_bin(@survey, bin).size }

  claim @size <= @bytes.size and @spare_size <= @spare.size
  claim every bin, (start, end) in @held {
    start <= end <= @size and (not @is_intact or spells(@bytes[start..end], in_bin(@survey, bin)))
  }

// Whether every read that a function has made so far gave what had been written. Whatever carries
// an `is_intact` claims that it's true then, so the claims that depend on one can't be emptied.
pub spec fn were_reads_right() -> Bool {
  every fetch_run returned is_as_written { is_as_written }
}

pub fn Band.new(index: Index, max_points: Size) -> Band {
  proved require max_points <= 1_000_000
  claim result.survey == index.points and result.is_intact

  Band { bytes: List.filled(max_points * stored_size, 0), survey: index.points }
}

pub fn Band.clear(edit self) {
  @held.clear()
  @size = 0
}

// Unless a bin's points are held, `read` has to fetch their runs.
pub fn Band.load<E>(edit self, index: Index, bin: Bin, read: fn(Run, edit [u8]) fails E) {
  proved require @survey == index.points

  // It gives all of the bin's points, once each, and no others.
  claim if succeeds and @is_intact { spells(@stored(bin), in_bin(index.points, bin)) }
  claim if @is_intact { old @is_intact }
  claim if succeeds and old @is_intact and were_reads_right() { @is_intact }

  if @held.has(bin) { return }

  runs = index.runs(bin)
  (start, size) = (@size, runs.sum(run => Int(run.size)))
  proof bins.sizes_add_up(runs)
  prove size == 6 * in_bin(@survey, bin).size
  if start + size > @bytes.size {
    @spare.grow_to(size, 0)
    is_intact = fetch(runs, read, edit @spare[..size])
    @is_intact = proof_only(@is_intact and is_intact)
    @spare_size = size
    return
  }

  is_intact = fetch(runs, read, edit @bytes[start..start + size])
  @is_intact = proof_only(@is_intact and is_intact)
  @held[bin] = (start, start + size)
  @size += size
}

// Returns the points of the bin that was loaded last.
pub fn Band.stored(self, bin: Bin) -> [u8] {
  if @held.get(bin) is some((start, end)) { @bytes[start..end] } else { @spare[..@spare_size] }
}

// Returns whether every read gave what had been written.
fn fetch<E>(runs: [Run], read: fn(Run, edit [u8]) fails E, edit into: [u8]) -> ProofOnly<Bool> {
  proved require into.size == runs.sum(run => Int(run.size))
  claim if succeeds and result { spells(into, bins.points_of(runs)) }
  claim if succeeds and were_reads_right() { result }

  var end = 0
  spec var is_intact = true
  for done, run in runs {
    invariant if is_intact { spells(into[..end], bins.points_of(runs[..done])) }

    spec before = into[..end]
    is_as_written = fetch_run(run, read, edit into[end..][..run.size])
    spec is_intact = is_intact and is_as_written
    proof if is_intact {
      packing.spells_joined(
        before,
        bins.points_of(runs[..done]),
        into[end..][..run.size],
        run.points,
      )
    }

    end += run.size
  }

  proof_only(is_intact)
}

fn fetch_run<E>(run: Run, read: fn(Run, edit [u8]) fails E, edit into: [u8]) -> ProofOnly<Bool> {
  proved require into.size == run.size
  claim if succeeds { result == spells(into, run.points) }

  read(run, edit into)
  proof_only(spells(into, run.points))
}
