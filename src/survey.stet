// Reads LAS files into scratch files of binned points, and fetches them from there for each tile.
import cores
import file_changes
import io
import ./bins { Index }
import ./las { Header }
import ./packing
import ./points { Batch }
import ./sorter { Sorter }
import ./units
import ./writer { Writer }

// A thread sorts this much of a file at a time, and reads it in parts that fit its cache.
const piece_bytes = 32 << 20
const read_bytes = 128 << 10

pub type BadFile { name: Text, problem: Text }

BadFile is Shown {
  fn text(self) -> Text { "{@name}: {@problem}" }
}

// A file is opened again for each piece, since a survey may have more files than can be open.
pub type Source { path: Path, name: Text, stat: io.Stat, header: Header }

// Checks every file's header and units, so that a bad one is refused before the long work begins.
pub fn open(paths: [Path]) -> List<Source> {
  var sources = List<Source>(), seen = Set<(Int, Int)>()
  for path in paths {
    file = io.open(path)
    (name, stat) = (file.name, file.stat())
    if stat.kind is :folder { fail file.error(:is_folder) }
    if stat.kind is not :file { fail file.error(:not_file) }
    if seen.has((stat.device, stat.inode)) {
      fail BadFile { name, problem: "it's named twice, so its points would be counted twice" }
    }

    seen.add((stat.device, stat.inode))
    start = read_part(file, 0, min(stat.size, las.max_header_size))
    header = las.read_header(start, stat.size) catch e { fail BadFile { name, problem: e.message } }
    if not is_in_meters(file, header) {
      fail BadFile { name, problem: las.Problem.not_in_meters.message }
    }

    sources.push(Source { path, name, stat, header })
  }

  sources
}

// A file is taken to be in meters unless one of its notes says otherwise.
fn is_in_meters(file: io.File, header: Header) -> Bool {
  for first in header.notes {
    var notes = first
    while notes.head_size() is some(size) {
      note = notes.next(read_part(file, notes.at, size)) else break
      notation = note.notation else continue
      if units.is_other_than_meters(notation, read_part(file, note.at, note.size)) { return false }
    }
  }

  true
}

fn read_part(file: io.File, at: Size, size: Size) -> List<u8> {
  file.read_exact(at, size) else fail file.error(:changed)
}

// Only one thread at a time can write to a file, so the pieces take turns among several.
const max_scratch_files = 32

// `count` points of one source from its `first`, and their room in a scratch file.
data Piece { source: Size, first: Size, count: Size, file: u8, scratch_at: Size }

spec fn Piece.has(self, source: Int, record: Int) -> Bool {
  @source == source and @first <= record < @first + @count
}

spec fn Piece.scratch_end(self) -> Int { @scratch_at + 6 * @count }

spec fn have_own_rooms(pieces: [Piece]) -> Bool {
  every later in 0..pieces.size {
    every earlier in 0..later {
      if pieces[earlier].file == pieces[later].file {
        pieces[earlier].scratch_end() <= pieces[later].scratch_at
      }
    }
  }
}

spec fn point_count_of(sources: [Source]) -> Int {
  sources.sum(source => source.header.point_count)
}

fn pieces_of(sources: [Source], max_bytes: Int, file_count: Int) -> List<Piece> {
  require max_bytes >= 1

  // Each record of each file is in exactly one piece, and no piece has anything else.
  claim every at: Int, record: Int {
    result.count(piece => piece.has(at, record))
      == Int(0 <= at < sources.size and 0 <= record < sources[at].header.point_count)
  }

  claim result.sum(piece => piece.count) == point_count_of(sources)

  // A piece doesn't grow with its file.
  claim every piece in result { 20 * piece.count < max_bytes + 20 }

  // No piece's points are written over another's.
  claim have_own_rooms(result)

  var pieces = List<Piece>(), ends = List.filled(file_count, 0)
  for at, source in sources {
    invariant pieces.sum(piece => piece.count) == point_count_of(sources[..at])

    total = source.header.point_count
    per_piece = max_bytes.ceil_div(source.header.record_size)
    var first = 0
    while first < total {
      invariant every other: Int, record: Int {
        pieces.count(piece => piece.has(other, record)) == Int(
          (0 <= other < at and 0 <= record < sources[other].header.point_count)
            or (other == at and 0 <= record < first)
        )
      }

      invariant pieces.sum(piece => piece.count) == point_count_of(sources[..at]) + first
      invariant have_own_rooms(pieces)
      invariant every piece in pieces { 20 * piece.count < max_bytes + 20 }
      invariant every piece in pieces {
        piece.file < ends.size and piece.scratch_end() <= ends[piece.file]
      }

      (count, file) = (min(per_piece, total - first), pieces.size % file_count)
      pieces.push(Piece { source: at, first, count, file: u8(file), scratch_at: ends[file] })
      ends[file] += count * packing.stored_size
      first += count
    }
  }

  pieces
}

// `point_count` is what the headers say, and includes the points that were withheld.
pub type Survey {
  scratch: List<io.File>,
  pub readonly index: Index,
  pub readonly point_count: Size,
  pub readonly withheld: Size,
}
  // Each point that the headers promise was either stored or withheld.
  claim @index.points.size + @withheld == @point_count

// What came of `count` records.
type Sorted { index: Index, withheld: Size, count: Size }
  claim @index.points.size + @withheld == @count

fn Sorted.merge(edit self, other: Sorted) {
  claim @count == old @count + other.count

  @index.merge(other.index)
  @withheld += other.withheld
  @count += other.count
}

// The scratch files go on the disk that holds `folder`.
pub fn load(sources: [Source], folder: Path, max_piece_bytes: Int = piece_bytes) -> Survey {
  proved require max_piece_bytes <= 40_000_000
  claim if succeeds { result.point_count == point_count_of(sources) }

  file_count = min(2 * cores.count(), max_scratch_files)
  pieces = pieces_of(sources, max_piece_bytes, file_count)
  var scratch = List<io.File>()
  for _ in 0..min(pieces.size, file_count) { scratch.push(file_changes.create_unnamed(folder)) }

  sorted = cores.fold(
    pieces,
    :in_order,
    Sorted { index: Index.new(), withheld: 0, count: 0 },
    piece => sort_piece(sources[piece.source], piece, scratch[piece.file]),
    (edit all, take part) => all.merge(part),
  )
  prove sorted.count == pieces.sum(piece => piece.count)
  point_count = sources.sum(source => source.header.point_count)
  Survey { scratch, index: sorted.index, point_count, withheld: sorted.withheld }
}

fn sort_piece(source: Source, piece: Piece, scratch: io.File) -> Sorted {
  proved require piece.count <= 2_000_000
  claim if succeeds { result.count == piece.count }

  (file, header) = (io.open(source.path), source.header)
  per_read = min(read_bytes / header.record_size, piece.count)
  var buffer = List.filled((per_read + 1) * header.record_size, u8(0))
  var sorter = Sorter.new(), batch = Box.of(Batch {}), withheld = 0
  var index = Index.new(), writer = Writer.new(piece.file, piece.scratch_at), done = 0
  while done < piece.count {
    invariant 0 <= done <= piece.count, 0 <= withheld
    invariant index.points.size + sorter.points.size + withheld == done
    invariant done < piece.count or sorter.points == []
    invariant writer.has_all(index) and writer.given().size == 6 * index.points.size

    // The next record is read too, since two blank ones may lie on either side of the cut.
    (first, count) = (piece.first + done, min(per_read, piece.count - done))
    edit records = buffer[..min(count + 1, header.point_count - first) * header.record_size]
    read_fully(file, header.points_at + first * header.record_size, edit records)
    if header.has_blanks(records) {
      fail BadFile { name: source.name, problem: las.Problem.blank.message }
    }

    withheld += sort_records(source, records, count, edit batch, edit sorter)
    done += count
    if sorter.is_worth_emptying() or done == piece.count {
      index.merge(sorter.empty(edit writer, (at, bytes) => scratch.write_at(at, bytes)))
    }
  }

  if file.stat() != source.stat { fail file.error(:changed) }

  writer.flush((at, bytes) => scratch.write_at(at, bytes))
  check_written(piece, index, writer)
  Sorted { index, withheld, count: piece.count }
}

// This does nothing when it runs. Its caller has to prove that every run of the piece was written,
// and that nothing was written outside the piece's room.
inline fn check_written(piece: Piece, index: Index, writer: Writer) {
  proved require writer.has_all(index) and writer.waiting == []
  proved require writer.file == piece.file and writer.start == piece.scratch_at
  proved require writer.start + writer.written.size <= piece.scratch_end()
}

// Returns how many of the `count` records were withheld.
fn sort_records(
  source: Source,
  records: [u8],
  count: Size,
  edit batch: Batch,
  edit sorter: Sorter,
) -> Size {
  // A thread reads a little at a time, and only once its sorter has been emptied if that's due.
  proved require records.size <= 256 << 10 and sorter.is_small()
  proved require sorter.points.size + count <= 2_000_000
  claim if succeeds {
    sorter.points.size + result == (old sorter).points.size + count
  }

  var withheld = 0
  for first in 0..count by points.batch_size {
    invariant sorter.points.size + withheld == (old sorter).points.size + min(first, count)

    size = min(points.batch_size, count - first)
    source.header.read_batch(
      records[first * source.header.record_size..],
      size,
      edit batch,
    ) catch e {
      fail BadFile { name: source.name, problem: e.message }
    }

    withheld += size - batch.count
    sorter.add(edit batch)
  }

  withheld
}

fn read_fully(file: io.File, at: Int, edit buffer: [u8]) {
  if file.read_at(at, edit buffer) < buffer.size { fail file.error(:changed) }
}

pub fn Survey.fetch(self, run: bins.Run, edit into: [u8]) {
  read_fully(@scratch[run.file], run.at, edit into)
}

// Closing the files would free their space too, but only on one core. No run can be fetched after.
pub fn Survey.free_scratch(self) { _ = cores.map(@scratch, file => file.resize(0)) }
