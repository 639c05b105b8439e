// Gathers bytes for a scratch file. It writes them in aligned blocks, which the system can keep in
// a few large pages.
import ./bins { Bin, Index, Run }
import ./packing

const write_bytes = 256 << 10

// - `file`, `start`: the file's number, and the offset of the first byte.
// - `written`: the bytes from there up to `at`.
pub type Writer {
  pub readonly file: u8,
  pub readonly start: Size,
  at: Size,
  pub readonly waiting: List<u8> = [],
  pub readonly written: ProofOnly<List<u8>> = proof_only([]),
}
  claim @at == @start + @written.size
  claim @at % write_bytes + @waiting.size <= write_bytes <= 512 << 10

pub fn Writer.new(file: u8, start: Size) -> Writer { Writer { file, start, at: start } }

pub fn Writer.end(self) -> Size {
  claim result == @start + @given().size

  @at + @waiting.size
}

pub spec fn Writer.given(self) -> [u8] { @written + @waiting }

pub spec fn Writer.continues(self, earlier: Writer) -> Bool {
  @file == earlier.file and @start == earlier.start and earlier.given().is_prefix_of(@given())
}

// Whether a run's points were given to it, at the place that the run names.
pub spec fn Writer.has(self, run: Run) -> Bool {
  from = run.at - @start
  run.file == @file
    and 0 <= from
    and from + run.size <= @given().size
    and packing.spells(@given()[from..from + run.size], run.points)
}

pub spec fn Writer.has_all(self, index: Index) -> Bool {
  every bin: Bin {
    every run in bins.runs_in(index.bins, bin) { @has(run) }
  }
}

pub proof fn keeps_runs(earlier: Writer, later: Writer, run: Run) {
  about later.continues(earlier), earlier.has(run)
  claim if later.continues(earlier) and earlier.has(run) { later.has(run) }
}

pub inline fn Writer.add<E>(edit self, bytes: [u8], write_at: fn(Size, [u8]) fails E) {
  claim if succeeds {
    @continues(old self) and @given() == (old self).given() + bytes
  }

  var rest = bytes
  while rest.size >= @room() {
    invariant @continues(old self) and @given() + rest == (old self).given() + bytes

    room = @room()
    @waiting.extend(rest[..room])
    @flush(write_at)
    rest = rest[room..]
  }

  @waiting.extend(rest)
}

// Returns how many more bytes would fill the block.
inline fn Writer.room(self) -> Int { write_bytes - @at % write_bytes - @waiting.size }

pub fn Writer.flush<E>(edit self, write_at: fn(Size, [u8]) fails E) {
  claim if succeeds {
    @continues(old self) and @written == (old self).given() and @waiting == []
  }

  write_at(@at, @waiting)
  @at += @waiting.size
  @written = proof_only(@written + @waiting)
  @waiting.clear()
}
