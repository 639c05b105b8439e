// Reads the LAS format, versions 1.0 to 1.4, with any of its eleven kinds of point record.
must not panic

import masks
import ./blocks
import ./points { Batch, BatchCount, Point }
import ./scales { Axis, Shortcut }
import ./units { Notation }

pub table Problem | message: Str {
  not_las         | "it isn't a LAS file"
  compressed      | "it's compressed (LAZ), so unpack it to LAS first"
  unknown_version | "only LAS 1.0 to 1.4, with point formats 0 to 10, can be read"
  bad_header      | "its header is damaged"
  cut_short       | "it ends before its last point"
  uncounted       | "it holds more points than its header says"
  blank           | "some of its points are blank, as after an unfinished download or copy"
  off_the_earth   | "it has a point whose coordinates aren't on Earth"
  not_in_meters   | "its positions or heights are in another unit, so it has to be converted to meters"
}

// No version has a longer header than this.
pub const max_header_size = 375

const header_size_by_version = [227, 227, 227, 235, max_header_size]
const record_size_by_format = [20, 28, 26, 34, 57, 63, 30, 36, 38, 59, 67]

type RecordSize = Int where 20 <= it <= 0xffff

// The header's bounds and counts by return are often stale, so they aren't used.
pub type Header {
  pub readonly points_at: Size,
  pub readonly point_count: Size,
  pub readonly record_size: RecordSize,
  pub readonly notes: [Notes; 2],  // those before the points, and those after
  has_wide_class: Bool,            // formats 6 to 10
  x: Axis,
  y: Axis,
  z: Axis,
}

// `start` is the first `max_header_size` bytes of the file, or all of a shorter one.
pub fn read_header(start: [u8], file_size: Size) -> Header {
  // Every point that a header promises is in the file.
  claim if succeeds {
    result.points_at + result.point_count * result.record_size <= file_size
  }

  if not start.starts_with("LASF") { fail Problem.not_las }
  if start.size < 227 { fail Problem.cut_short }

  (version, format) = (Int(start[25]), Int(start[104]))
  if format >= 64 { fail Problem.compressed }
  if start[24] != 1 { fail Problem.unknown_version }
  header_size = header_size_by_version.get(version) else fail Problem.unknown_version
  least_record_size = record_size_by_format.get(format) else fail Problem.unknown_version
  if start.size < header_size { fail Problem.cut_short }

  points_at = Int(start.load_le32(96))
  record_size = RecordSize.of(Int(start.load_le16(105))) else fail Problem.bad_header
  if points_at < header_size or record_size < least_record_size { fail Problem.bad_header }

  // Later versions may keep waveforms and other records after the points.
  var points_end = file_size, count = u64(start.load_le32(107))
  if version >= 3 { points_end = end_before(start, 227, points_end) }
  if version >= 4 {
    points_end = end_before(start, 235, points_end)
    wide_count = start.le64(247) else fail Problem.cut_short
    if wide_count != 0 { count = wide_count }
  }

  if points_end < points_at { fail Problem.cut_short }
  point_count = (points_end - points_at) / record_size
  if count > u64(point_count) { fail Problem.cut_short }
  if count < u64(point_count) { fail Problem.uncounted }

  before = Notes { at: Int(start.load_le16(94)), end: points_at, count: start.load_le32(100) }
  after = Notes {
    at: if version >= 4 { end_before(start, 235, file_size) } else { file_size },
    end: file_size,
    count: start.le32(243) else 0,
    is_extended: true,
  }

  Header {
    points_at,
    point_count,
    record_size,
    notes: [before, after],
    has_wide_class: format >= 6,
    x: read_axis(start, 131),
    y: read_axis(start, 139),
    z: read_axis(start, 147),
  }
}

// Returns the offset that the header holds at `at`, if it's set and comes before `end`.
fn end_before(start: [u8], at: Int, end: Size) -> Size {
  claim if succeeds { result <= end }

  offset = start.le64(at) else fail Problem.cut_short
  if 0 < offset < u64(end) { Int(offset) } else { end }
}

fn read_axis(start: [u8], at: Size) -> Axis {
  scale = F64.from_bits(start.le64(at) else fail Problem.cut_short)
  offset = F64.from_bits(start.le64(at + 24) else fail Problem.cut_short)
  if scale == 0.0 or not scale.is_finite() or not offset.is_finite() { fail Problem.bad_header }
  Axis { scale, offset }
}

// What LAS calls variable length records. There are `count` left, between `at` and `end` in the
// file, and each has a head and a body.
pub type Notes { pub readonly at: Size, end: Size, count: u32, is_extended: Bool = false }

// Where a note's body is, and its notation if it holds the coordinate system.
pub data Note { at: Size, size: Size, notation: Notation? }

// Returns the size of the head that's at `at`, or none if there are no more.
pub fn Notes.head_size(self) -> Size? {
  size = if @is_extended { 60 } else { 54 }
  if @count > 0 and @at + size <= @end { size } else { none }
}

// Moves past the note that has this head. Returns none if it doesn't fit, since nothing from there
// on can be made out.
pub fn Notes.next(edit self, head: [u8]) -> Note? {
  claim if result is some(note) { old @at < note.at and note.at + note.size == @at <= @end }

  at = @at + try @head_size()
  size = if @is_extended { try head.le64(20) } else { u64(try head.le16(20)) }
  if size > u64(@end - at) { return none }
  (@at, @count) = (at + Int(size), @count - 1)

  is_projection = (try head.slice(2, 18)).cut(0).0.trim_end() == "LASF_Projection".bytes
  notation: Notation? = match try head.le16(18) {
    2112 if is_projection => :wkt
    34_735 if is_projection => :geotiff_keys
    else => none
  }

  Note { at, size: Int(size), notation }
}

// What was never written reads as zeros, or on flash memory as ones. One such record could be a
// point at the file's origin, but two in a row are damage.
pub fn Header.has_blanks(self, records: [u8]) -> Bool {
  size = @record_size
  for at in 0..records.size - 2 * size + 1 by size {
    start = records.load_le64(at)
    if start != 0 and start != u64.max_value() { continue }
    if records[at..][..2 * size].all(byte => byte == records[at]) { return true }
  }

  false
}

// Returns none for a point that the surveyor marked as withheld, as noise or as water.
pub inline fn Header.read_point(self, record: [u8]) -> Point? {
  if record.size < 20 { fail Problem.cut_short }

  is_withheld = (record[15] & if @has_wide_class { 0x04 } else { 0x80 }) != 0
  class = i32(if @has_wide_class { record[16] } else { record[15] & 0x1f })
  if is_withheld or is_left_out(class) { return none }

  x = @x.meters(i32.wrap(record.load_le32(0)))
  y = @y.meters(i32.wrap(record.load_le32(4)))
  z = @z.meters(i32.wrap(record.load_le32(8)))
  point = Point.from_meters(x, y, z) else fail Problem.off_the_earth
  Point { ..point, is_object: is_object(class) }
}

// Low noise, water and high noise.
inline fn is_left_out(class: i32) -> Bool { (class == 7) | (class == 9) | (class == 18) }

// Medium and high vegetation, and buildings. Low vegetation, which is 3, may be ground.
inline fn is_object(class: i32) -> Bool { (class >= 4) & (class <= 6) }

// Fills `batch` with what `read_point` gives for the first `count` records, less those that it
// leaves out. Sixteen are read at a time, unless one of them is out of the ordinary.
pub simd fn Header.read_batch(self, records: [u8], count: BatchCount, edit batch: Batch) {
  require count * @record_size <= records.size

  if records.size < 20 {
    batch.count = 0
    return
  }

  (header, size) = (copy self, @record_size)
  shortcuts = [
    @x.shortcut_to_steps(i32.wrap(records.load_le32(0))),
    @y.shortcut_to_steps(i32.wrap(records.load_le32(4))),
    @z.shortcut_to_centimeters(),
  ]

  var kept: BatchCount = 0, done: BatchCount = 0
  while done < count {
    invariant kept <= done

    if done + 16 <= count
        and header.read_block(records[done * size..], shortcuts, kept, edit batch) {
      (kept, done) = (kept + 16, done + 16)
      continue
    }

    end = min(done + 16, count)
    for index in done..end {
      point = header.read_point(records[index * size..][..size]) else continue
      batch.put(kept, point)
      kept += 1
    }

    done = end
  }

  batch.count = kept
}

// Puts 16 points in `batch` from `at` on. They're only right if it returns true, which means that
// none is left out, or is at or beyond the limits of a Point.
inline fn Header.read_block(
  self,
  records: [u8],
  shortcuts: [Shortcut; 3],
  at: BatchCount,
  edit batch: Batch,
) -> Bool {
  require 16 * @record_size <= records.size

  words = words_from(records, @record_size, 0)
  var x = column(words, 0), y = column(words, 1), z = column(words, 2), far: u16 = 0
  if not shortcuts[0].scale(edit x) { far |= to_steps(@x, edit x) }
  if not shortcuts[1].scale(edit y) { far |= to_steps(@y, edit y) }
  if not shortcuts[2].shift(edit z) {
    for k in 0..16 { z[k] = nearest_i32(points.centimeters_in(@z.meters(z[k]))) }
    far |= masks.bitmask_x16(k => z[k].abs() > points.max_height)
  }

  blocks.store(edit batch.x, at, x)
  blocks.store(edit batch.y, at, y)
  for k in 0..16 {
    batch.z[at + k] = z[k].clamp(-points.max_height, points.max_height)
  }

  flags = column(words, 3)
  (withheld, classes) = if @has_wide_class {
    wide = column(words_from(records, @record_size, 4), 3)
    (masks.bitmask_x16(k => (flags[k] & 0x0400_0000) != 0), blocks.of(k => wide[k] & 0xff))
  } else {
    (masks.bitmask_x16(k => flags[k] < 0), blocks.of(k => (flags[k] >> 24) & 0x1f))
  }

  blocks.store(edit batch.is_object, at, blocks.of(k => is_object(classes[k])))
  (far | withheld | masks.bitmask_x16(k => is_left_out(classes[k]))) == 0
}

// Returns the lanes that are at or beyond the limits of a Position.
inline fn to_steps(axis: Axis, edit block: [i32; 16]) -> u16 {
  for k in 0..16 {
    block[k] = nearest_i32(points.steps_in(axis.meters(block[k])))
  }

  masks.bitmask_x16(k => block[k].abs() >= 0x7fff_ffff)
}

inline fn nearest_i32(whole: F64) -> i32 {
  i32(whole.to_int_clamped(i32.min_value(), i32.max_value()))
}

// Returns four words from each of 16 records. A processor loads four in a row as fast as one.
inline fn words_from(records: [u8], size: RecordSize, offset: Int) -> [i32; 64] {
  require 16 * size <= records.size, 0 <= offset <= 4

  var words = [i32(0); 64]
  for k in 0..16 {
    record = records[k * size + offset..][..16]
    for word in 0..4 { words[4 * k + word] = i32.wrap(record.load_le32(4 * word)) }
  }

  words
}

inline fn column(words: [i32; 64], word: Int) -> [i32; 16] {
  require 0 <= word < 4

  var picked = [i32(0); 16]
  for k in 0..16 { picked[k] = words[4 * k + word] }
  picked
}
