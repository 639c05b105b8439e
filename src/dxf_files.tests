// Reads the lines of a DXF file for tests.

// Its points and z are in millimeters.
pub data Drawn { layer: Text, z: Int, is_closed: Bool, points: List<(Int, Int)> }

pub fn lines_in(file: [u8]) -> List<Drawn> {
  text = file.utf8() else panic("it's text")
  expect text.starts_with("0\nSECTION\n") and text.ends_with("\n0\nENDSEC\n0\nEOF\n")
  var lines = List<Drawn>(), line: Drawn? = none
  for entity in entities_in(text) {
    match entity[0] {
      "POLYLINE" => {
        expect line is none and entity[66] == "1" and entity[70] is "0" | "1"
        z = millimeters(entity[30])
        line = Drawn { layer: entity[8], z, is_closed: entity[70] == "1", points: [] }
      }
      "VERTEX" => {
        edit open = line else panic("a VERTEX is in a POLYLINE")
        expect (entity[8], millimeters(entity[30])) == (open.layer, open.z)
        open.points.push((millimeters(entity[10]), millimeters(entity[20])))
      }
      "SEQEND" => lines.push(line.take() else panic("a SEQEND ends a POLYLINE"))
      else => { expect line is none }
    }
  }

  lines
}

// Returns each entity's values by their codes.
fn entities_in(text: Str) -> List<Map<Int, Text>> {
  var entities = List<Map<Int, Text>>()
  for pair in text.lines().chunks(2) {
    code = pair[0].to_int() else panic("a code is a number")
    if code == 0 { entities.push(Map()) }
    entities[entities.size - 1][code] = pair[1]
  }

  entities
}

fn millimeters(meters: Str) -> Int {
  expect meters.find('.') == meters.size - 4
  meters.replace(".", "").to_int() else panic("it's a number")
}

// Returns each pair of points that a line goes straight between.
pub fn Drawn.steps(self) -> List<((Int, Int), (Int, Int))> {
  count = if @is_closed { @points.size } else { @points.size - 1 }
  List.filled_by(count, at => (@points[at], @points[(at + 1) % @points.size]))
}
