// Saves a survey of the made-up forest as a LAS 1.2 file.
import cores
import file_changes
import random
import ./landscape { Echo, Landscape }

// The largest square at the highest density still fits the format's 32-bit count.
pub type Side = Int where 1 <= it <= 10_000
pub type Density = Int where 1 <= it <= 40

// The file holds centimeters from this corner, which is on a UTM grid.
const origin = [500_000.0, 6_600_000.0, 0.0]
const header_size = 227
const record_size = 20

// Returns the number of points.
pub fn save(path: Path, land: Landscape, side: Side, density: Density) -> Int {
  var count = 0, bounds: Bounds? = none
  file_changes.save_by_writer(path, (edit writer) => {
    writer.add(header(0, none))
    for batch in List.filled_by(side, y => y).chunks(32) {
      for row in cores.map(batch, y => scan_row(land, y, side, density)) {
        writer.add(row.records)
        count += row.records.size / record_size
        if row.bounds is some(more) { bounds = more.joined(bounds) }
      }
    }

    writer.rewrite(0, header(count, bounds))
  })

  count
}

data Bounds { low: [Int; 3], high: [Int; 3] }

fn Bounds.joined(self, other: Bounds?) -> Bounds {
  more = other else return self
  var both = self
  for axis in 0..3 {
    both.low[axis] = min(@low[axis], more.low[axis])
    both.high[axis] = max(@high[axis], more.high[axis])
  }

  both
}

data Row { records: List<u8> = [], bounds: Bounds? = none }

fn scan_row(land: Landscape, y: Int, side: Side, density: Density) -> Row {
  var row = Row {}, rng = random.stream(land.seed, y)
  for x in 0..side {
    for _ in 0..density {
      if land.pulse(x, y, edit rng) is some(echo) { row.add(echo) }
    }
  }

  row
}

fn Row.add(edit self, echo: Echo) {
  place = [centimeters(echo.x), centimeters(echo.y), centimeters(echo.z)]
  @bounds = Bounds { low: place, high: place }.joined(@bounds)

  var record = [u8(0); record_size]
  for axis, number in place { record.store_le32(4 * axis, u32.wrap(number)) }
  record[14] = 0b001_001  // the first return of one
  @records.extend(record)
}

fn centimeters(meters: F64) -> Int {
  (meters * 100.0).round().to_int() else panic("the landscape is finite")
}

fn header(count: Int, bounds: Bounds?) -> [u8; header_size] {
  var bytes = [u8(0); header_size]
  bytes[..4].copy_from("LASF")
  (bytes[24], bytes[25]) = (1, 2)
  bytes.store_le16(94, header_size)
  bytes.store_le32(96, header_size)
  bytes.store_le16(105, record_size)
  bytes.store_le32(107, u32(count))
  bytes.store_le32(111, u32(count))  // first returns
  for axis, offset in origin {
    bytes.store_le64(131 + 8 * axis, F64(0.01).bits())
    bytes.store_le64(155 + 8 * axis, offset.bits())
    if bounds is some(box) {
      bytes.store_le64(179 + 16 * axis, (offset + 0.01 * F64(box.high[axis])).bits())
      bytes.store_le64(187 + 16 * axis, (offset + 0.01 * F64(box.low[axis])).bits())
    }
  }

  bytes
}
