// Writes LAS files for tests, as the LAS specification lays them out.

// A point's cell, its height in meters, and the class that the surveyor gave it.
pub data Shot { x: Int, y: Int, height: F64, class: u8 }

// A variable length record.
pub data Record { user: Text = "LASF_Projection", id: u16, body: List<u8> }

pub fn wkt(text: Str) -> Record { Record { id: 2112, body: concat([text, "\0"]) } }

// Each GeoTIFF key has its number, where its value is, how many values it has, and the value.
pub fn keys(entries: [[u16; 4]]) -> Record {
  var body = List<u8>()
  for word in [u16(1), 1, 0, u16(entries.size)] { body.put_le16(word) }
  for entry in entries {
    for word in entry { body.put_le16(word) }
  }

  Record { id: 34_735, body }
}

// The file is LAS 1.2 if that has the point format and no record comes after the points, and
// otherwise 1.4.
pub fn of(shots: [Shot], format: Int = 0, before: [Record] = [], after: [Record] = []) -> List<u8> {
  (version, header_size) = if format <= 3 and after.is_empty() { (2, 227) } else { (4, 375) }
  record_size = [20, 28, 26, 34, 57, 63, 30, 36, 38, 59, 67][format]
  var file = List.filled(header_size, u8(0))
  file[..4].copy_from("LASF")
  (file[24], file[25], file[104]) = (1, u8(version), u8(format))
  file.store_le16(94, u16(header_size))
  for record in before { file.extend(record.bytes(u16(record.body.size).le_bytes())) }
  file.store_le32(96, u32(file.size))
  file.store_le32(100, u32(before.size))
  file.store_le16(105, u16(record_size))
  file.store_le32(if version == 4 { 247 } else { 107 }, u32(shots.size))
  for axis in 0..3 { file.store_le64(131 + 8 * axis, F64(0.001).bits()) }

  for shot in shots {
    z = (shot.height * 1000.0).round().to_int() else panic("a height is finite")
    var record = List.filled(record_size, u8(0))
    for axis, number in [1000 * shot.x + 250, 1000 * shot.y + 250, 292_000 + z] {
      record.store_le32(4 * axis, u32(number))
    }

    record[if format >= 6 { 16 } else { 15 }] = shot.class
    file.extend(record)
  }

  if not after.is_empty() {
    file.store_le64(235, u64(file.size))
    file.store_le32(243, u32(after.size))
  }

  for record in after { file.extend(record.bytes(u64(record.body.size).le_bytes())) }
  file
}

fn Record.bytes(self, size: [u8]) -> List<u8> {
  concat(["\0\0", @user.pad_end(16, '\0'), @id.le_bytes(), size, "about".pad_end(32, '\0'), @body])
}

// These are in the old style of WKT.
pub const degrees = `GEOGCS["NAD83",DATUM["North_American_Datum_1983",`
  + `SPHEROID["GRS 1980",6378137,298.257222101]],PRIMEM["Greenwich",0],`
  + `UNIT["degree",0.0174532925199433]]`

pub const meter = `"metre",1`

pub fn grid(unit: Str) -> Text {
  `PROJCS["NAD83 / UTM zone 10N",`
    + degrees
    + `,PROJECTION["Transverse_Mercator"],`
    + `PARAMETER["latitude_of_origin",0],PARAMETER["central_meridian",-123],`
    + `PARAMETER["scale_factor",0.9996],PARAMETER["false_easting",500000],`
    + `PARAMETER["false_northing",0],UNIT[`
    + unit
    + "]]"
}

pub fn grid_and_heights(grid_unit: Str, height_unit: Str) -> Text {
  `COMPD_CS["NAD83 / UTM zone 10N + NAVD88",`
    + grid(grid_unit)
    + `,VERT_CS["NAVD88 height",`
    + `VERT_DATUM["North American Vertical Datum 1988",2005],UNIT[`
    + height_unit
    + "]]]"
}
