// Says whether a LAS file's coordinate system is in anything but meters.
must not panic

import scan { Scanner }

// The ways to write a coordinate system.
pub type Notation = wkt | geotiff_keys

// A record that's damaged anywhere says nothing, and nor does an EPSG number.
pub fn is_other_than_meters(notation: Notation, record: [u8]) -> Bool {
  match notation {
    :wkt => is_other_in_wkt(record) catch _ { false }
    :geotiff_keys => is_other_in_keys(record)
  }
}

const model_key = 1024
const geographic = 2
const grid_unit_key = 3076
const height_unit_key = 4099
const undefined = 0
const meter = 9001

// After a head of the same size, each key has its number, the record that holds its value, a count,
// and the value. If it names a record, the last is only the value's place there.
fn is_other_in_keys(record: [u8]) -> Bool {
  count = record.le16(6) else return false
  keys = record.slice(8, 8 + 8 * Int(count)) else return false
  for at in 0..keys.size - 7 by 8 {
    (key, last) = (keys.load_le16(at), keys.load_le16(at + 6))
    value = match keys.load_le16(at + 2) {
      0 => last
      34_735 => record.le16(2 * Int(last)) else continue
      else => continue
    }

    if key == model_key and value == geographic { return true }
    if (key == grid_unit_key or key == height_unit_key) and value != meter and value != undefined {
      return true
    }
  }

  false
}

// Esri's programs write the heights as a second system, after a comma.
fn is_other_in_wkt(record: [u8]) -> Bool {
  text = record[..record.find_or_end(0)].utf8_lossy()
  var input = scan.new(text.trim_prefix("\u{feff}"))
  systems = read_items(edit input)
  input.expect_end()
  systems.any(system => system.is_other)
}

// A name, a number, or a keyword with items of its own in brackets. Its `word` is in capitals.
data Item { word: Text, is_other: Bool = false }

const word_bytes = ascii_set_where(byte => byte > ' ' and not `[](),"`.has(byte))

fn read_items(edit input: Scanner) -> List<Item> {
  max_depth 64  // Real systems nest about 8 deep.

  var items = List<Item>()
  while items.is_empty() or input.eat_token(",") {
    if input.skip_to_token() == '"' {
      items.push(Item { word: read_name(edit input).upper_ascii() })
      continue
    }

    word = input.eat_word(word_bytes).upper_ascii()
    if word.is_empty() { fail input.error("expected an item") }

    var is_other = false
    if input.eat_token("[") or input.eat_token("(") {
      is_other = says_other(word, read_items(edit input))
      if not input.eat_token(")") { input.expect_token("]") }
    }

    items.push(Item { word, is_other })
  }

  items
}

// A quotation mark in a name is doubled.
fn read_name(edit input: Scanner) -> Text {
  var name = ""
  while input.eat("\"") {
    name.add(input.eat_until('"'))
    input.expect_token("\"")
  }

  name
}

// Only a system's own units and those of its axes are the points'. So this doesn't look into a
// datum, a parameter, the geographic system that a grid is based on, or a transformation's target.
fn says_other(keyword: Str, items: [Item]) -> Bool {
  match keyword {
    "GEOGCS" | "GEOGCRS" | "GEOGRAPHICCRS" => true
    "CS" => items.any(item => item.word is "ELLIPSOIDAL" | "SPHERICAL")
    "UNIT" | "LENGTHUNIT" => items is [name, meters, ..] and is_other_unit(name.word, meters.word)
    "PROJCS" => items.any(item => item.is_other and item.word != "GEOGCS")
    "PROJCRS" | "PROJECTEDCRS" | "DERIVEDPROJCRS" | "GEOCCS" | "GEODCRS" | "GEODETICCRS"
      | "LOCAL_CS" | "ENGCRS" | "ENGINEERINGCRS" | "VERT_CS" | "VERTCS" | "VERTCRS" | "VERTICALCRS"
      | "COMPD_CS" | "COMPOUNDCRS" | "BOUNDCRS" | "SOURCECRS" | "COORDINATEMETADATA" | "AXIS" =>
        items.any(item => item.is_other)
    else => false
  }
}

// A meter has many names, so its length decides. But a foot is a foot, whatever length it's given.
fn is_other_unit(name: Str, meters: Str) -> Bool {
  length = meters.to_float() else return false
  (length > 0.0 and length != 1.0) or name.contains("FOOT") or name.contains("FEET")
}
