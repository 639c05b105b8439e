import random
import ./las_files { degrees, grid }
import ./systems { Style, System }

fn is_other(text: Str) -> Bool { is_other_than_meters(:wkt, text) }

fn has_other(keys: [[u16; 4]]) -> Bool {
  is_other_than_meters(:geotiff_keys, las_files.keys(keys).body)
}

test "a unit is judged by its length, unless it's called a foot" {
  expect not is_other(
    grid(each(`"m",1`, `"unknown",1.000`, `"Meter",1E0`, `"x",0`, `"x",y`, `"x"`))
  )
  expect is_other(
    grid(each(`"metre",0.3048`, `"link",.201168`, `"US survey foot",1.0`, `"Feet",1`))
  )
}

test "a local or geocentric system is judged by its unit, and a time's unit doesn't count" {
  keyword = each("LOCAL_CS", "ENGCRS", "ENGINEERINGCRS", "GEOCCS", "GEODCRS", "DERIVEDPROJCRS")
  expect is_other(keyword + `["site",CS[Cartesian,3],UNIT["foot",0.3048]]`)
  expect not is_other(keyword + `["site",CS[Cartesian,3],UNIT["metre",1]]`)
  expect is_other(`GEODCRS["x",CS[spherical,2],UNIT["radian",1]]`)
  expect is_other("COORDINATEMETADATA[{degrees},EPOCH[2016.47]]")
  expect not is_other(`COMPOUNDCRS["x",` + grid(`"m",1`) + `,TIMECRS["t",UNIT["day",86400]]]`)
}

test "WKT ends at a zero byte, and may have a byte order mark and names that aren't UTF-8" {
  expect is_other("\u{feff}{degrees}\n\0]junk")
  expect not is_other("{grid(`"m",1`)}\0,{degrees}")
  expect is_other_than_meters(:wkt, concat([`GEOGCS["R`, [0xe9], `seau"]`]))
}

test "an EPSG number alone says nothing" {
  expect not is_other(each("EPSG:2261", `PROJCS["feet",AUTHORITY["EPSG","2261"]]`))
  expect not has_other([
    [1024, 0, 1, 1],
    [2048, 0, 1, 4269],
    [3072, 0, 1, 2261],
    [4096, 0, 1, 6360],
  ])
}

test "a key's value is read from where it is, and 0 names no unit" {
  key = each(u16(3076), 4099)
  expect not has_other([[key, 0, 1, 0]]) and has_other([[key, 0, 1, 32_767]])
  expect not has_other([[key, 34_736, 1, 9002]]) and not has_other([[1024, 34_737, 1, 2]])
  expect has_other([[key, 34_735, 1, 11], [2052, 0, 1, 9002]])
  expect not has_other([[key, 34_735, 1, 11], [2052, 0, 1, 9001]])
}

test "a record that's cut short anywhere says nothing" {
  style = each(Style.old_wkt, :new_wkt, :keys)
  var rng = random.new(1)
  record = System { grid: each(none, some(systems.Unit.feet)), heights: :feet }.record(
    style,
    edit rng,
  ).body
  (notation, size) = if style == :keys {
    (Notation.geotiff_keys, record.size)
  } else {
    (Notation.wkt, record.size - 1)
  }

  expect is_other_than_meters(notation, record[..size])
  for cut in 0..size { expect not is_other_than_meters(notation, record[..cut]) }
}

test "nor does one with too many brackets" {
  expect not is_other("{degrees}]") and not is_other("COMPD_CS[".repeat(100_000))
}
