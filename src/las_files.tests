// Writes LAS files for tests, as the LAS specification lays them out.

// A point's cell, its height in meters, and the class that the surveyor gave it.
pub data Shot { x: Int, y: Int, height: F64, class: u8 }

// Points of the given heights and classes in each cell of a square.
pub fn square(side: Int, shots_at: fn(Int, Int) -> List<(F64, u8)>) -> List<Shot> {
  var shots = List<Shot>()
  for y in 0..side {
    for x in 0..side {
      for (height, class) in shots_at(x, y) { shots.push(Shot { x, y, height, class }) }
    }
  }

  shots
}

// The file is LAS 1.2 if that has the point format, and otherwise 1.4.
pub fn of(shots: [Shot], format: Int = 0) -> List<u8> {
  (version, header_size) = if format <= 3 { (2, 227) } else { (4, 375) }
  record_size = [20, 28, 26, 34, 57, 63, 30, 36, 38, 59, 67][format]
  var file = List.filled(header_size, u8(0))
  file[..4].copy_from("LASF")
  (file[24], file[25], file[104]) = (1, u8(version), u8(format))
  file.store_le16(94, u16(header_size))
  file.store_le32(96, u32(file.size))
  file.store_le16(105, u16(record_size))
  file.store_le32(if version == 4 { 247 } else { 107 }, u32(shots.size))
  for axis in 0..3 { file.store_le64(131 + 8 * axis, F64(0.001).bits()) }

  for shot in shots {
    z = (shot.height * 1000.0).round().to_int() else panic("a height is finite")
    var record = List.filled(record_size, u8(0))
    for axis, number in [1000 * shot.x + 250, 1000 * shot.y + 250, 292_000 + z] {
      record.store_le32(4 * axis, u32(number))
    }

    record[if format >= 6 { 16 } else { 15 }] = shot.class
    file.extend(record)
  }

  file
}
