// These files are laid out by hand from the LAS specification.
import random

const record_sizes = [20, 28, 26, 34, 57, 63, 30, 36, 38, 59, 67]

// Returns a file with one point at (500012.34, 6599995, -1.5), after a gap as other records leave.
fn sample(version: Int, format: Int, extra_bytes: Int = 0) -> List<u8> {
  size = record_sizes[format] + extra_bytes
  var file = List.filled(400 + size, u8(0))
  file[..4].copy_from("LASF")
  (file[24], file[25], file[104]) = (1, u8(version), u8(format))
  file.store_le32(96, 400)
  file.store_le16(105, u16(size))
  if version == 4 { file.store_le64(247, 1) } else { file.store_le32(107, 1) }
  for index, number in [0.01, 0.01, 0.001, 500_000.0, 6_600_000.0, 0.0] {
    file.store_le64(131 + 8 * index, number.bits())
  }

  for index, stored in [1234, -500, -1500] { file.store_le32(400 + 4 * index, u32.wrap(stored)) }
  file
}

fn read_all(file: [u8]) -> List<Point?> {
  header = read_header(file.first_items(max_header_size), file.size)
  records = file[header.points_at..][..header.point_count * header.record_size]
  records.chunks(header.record_size).map(record => header.read_point(record))
}

fn changed(take file: List<u8>, at: Int, bytes: [u8]) -> List<u8> {
  file[at..at + bytes.size].copy_from(bytes)
  file
}

const the_point = Point { x: 16_000_394, y: 211_199_840, z: -150 }

test "every version and point format is read" {
  expect read_all(sample(each(0..5), each(0..11), each(0, 3))) == [the_point]
}

test "withheld points, noise and water are left out, and other classes aren't" {
  expect read_all(changed(sample(2, 1), 415, [each(0x82, 7, 0x27, 9, 0x49)])) == [none]
  expect read_all(changed(sample(2, 1), 415, [0x64, 7])) == [Point { ..the_point, is_object: true }]
  expect read_all(changed(sample(4, 6), 415, [0x04, 2])) == [none]
  expect read_all(changed(sample(4, 6), 415, [0, each(7, 9, 18)])) == [none]
  expect read_all(changed(sample(4, 6), 415, [0x8b, each(39, 41)])) == [the_point]
}

test "only classes 4, 5 and 6 are objects, and only 7, 9 and 18 are left out, in any format" {
  format = each(0..11)
  for byte in 0..if format >= 6 { 256 } else { 128 } {
    (at, class) = if format >= 6 { (416, byte) } else { (415, byte % 32) }
    file = changed(sample(4, format), at, [u8(byte)])
    point = Point { ..the_point, is_object: class is 4 | 5 | 6 }
    expect read_all(file) == if class is 7 | 9 | 18 { [none] } else { [point] }

    // Sixteen in a row are read another way.
    header = read_header(file[..max_header_size], file.size)
    records = List.filled(16, copy file[400..]).flatten()
    expect in_a_batch(header, records) == one_by_one(header, records)
  }
}

test "records after the points aren't taken for points" {
  file = sample(4, 6) + List.filled(100, u8(9))
  expect read_all(changed(file, each(227, 235), u64(430).le_bytes())) == [the_point]
  expect read_all(file) fails :uncounted
}

test "a file that's cut anywhere is refused" {
  expect read_all(sample(each(2, 4), 0)[..each(4..420)]) fails :cut_short
}

test "a damaged header is refused" {
  file = sample(2, 1)
  expect read_all("x y z\n") fails :not_las
  expect read_all(changed(file, 104, [0x81])) fails :compressed
  expect read_all(changed(file, 104, [11])) fails :unknown_version
  expect read_all(changed(file, 24, [2])) fails :unknown_version
  expect read_all(changed(file, 105, [0])) fails :bad_header
  expect read_all(changed(file, 25, [5])) fails :unknown_version
  expect read_all(changed(file, 105, [27])) fails :bad_header
  expect read_all(changed(file, 96, [100, 0])) fails :bad_header
  expect read_all(changed(file, 107, [0])) fails :uncounted
  expect read_all(changed(file, 131, u64(0).le_bytes())) fails :bad_header
  expect read_all(changed(file, 131, F64(1.0e9).bits().le_bytes())) fails :off_the_earth
}

fn one_by_one(header: Header, records: [u8]) -> List<Point>? {
  records.chunks(header.record_size).filter_map(record => header.read_point(record)) catch _ {
    none
  }
}

fn in_a_batch(header: Header, records: [u8]) -> List<Point>? {
  var batch = Batch {}
  header.read_batch(records, records.size / header.record_size, edit batch) catch _ { return none }
  List.filled_by(batch.count, at => batch.point(at))
}

test "a batch has the points that are read one by one, or is refused as they are" (seed: u16) {
  var rng = random.new(seed)
  file = sample(4, rng.below(11), rng.below(3))
  var header = read_header(file[..max_header_size], file.size)
  scales = [0.01, 0.001, -0.25, 1.0 / 32.0]
  header.x = Axis { scale: scales[rng.below(4)], offset: [0.0, -0.03, 5.0e5][rng.below(3)] }
  header.y = Axis { scale: scales[rng.below(4)], offset: [0.0, 0.03, 6.6e6][rng.below(3)] }
  header.z = Axis { scale: scales[rng.below(4)], offset: [0.0, 0.005, -0.01][rng.below(3)] }
  extremes = [0x7fff_ffff, -0x8000_0000, points.max_height, -points.max_height, 1 << 24]

  var records = List<u8>()
  for _ in 0..[rng.below(100), points.batch_size][rng.below(2)] {
    var record = List.filled_by(header.record_size, _ => u8(rng.below(256)))
    for axis in 0..3 {
      stored = if rng.chance(0.002) { extremes[rng.below(5)] } else { rng.between(-99_999, 99_999) }
      record.store_le32(4 * axis, u32.wrap(stored))
    }

    if rng.chance(0.95) { (record[15], record[16]) = (0x61, 2) }
    if rng.chance(0.3) {
      record[15 + rng.below(2)] = u8([3, 4, 5, 6, 0x24][rng.below(5)])
    }

    if rng.chance(0.02) {
      record[15 + rng.below(2)] = u8([7, 9, 18, 0x27, 0x29][rng.below(5)])
    }

    records.extend(record)
  }

  expect in_a_batch(header, records) == one_by_one(header, records)
}
