// Writes lines as text DXF (R12). Each value is on a line of its own, after one with its code.
import ./squares { Vertex }

// `color` is AutoCAD's number for a brown, or for black.
pub table Layer | dxf_name: Str | color: Int | label: Str {
  contour       | "CONTOUR"     | 32         | "contours"
  index         | "INDEX"       | 34         | "index contours"
  depression    | "DEPRESSION"  | 12         | "depressions"
  cliff         | "CLIFF"       | 7          | "cliffs"
}

// All that comes before the first line. A layer has to name a type of line that the file defines.
pub fn opening() -> Text {
  var text = "0\nSECTION\n2\nHEADER\n9\n$ACADVER\n1\nAC1009\n0\nENDSEC\n"
  text.add("0\nSECTION\n2\nTABLES\n0\nTABLE\n2\nLTYPE\n70\n1\n")
  text.add("0\nLTYPE\n2\nCONTINUOUS\n70\n0\n3\nSolid line\n72\n65\n73\n0\n40\n0.0\n0\nENDTAB\n")
  text.add("0\nTABLE\n2\nLAYER\n70\n{Layer.all.size}\n")
  for layer in Layer.all {
    text.add("0\nLAYER\n2\n{layer.dxf_name}\n70\n0\n62\n{layer.color}\n6\nCONTINUOUS\n")
  }

  text + "0\nENDTAB\n0\nENDSEC\n0\nSECTION\n2\nENTITIES\n"
}

pub const closing = "0\nENDSEC\n0\nEOF\n"

// `z` is in millimeters.
pub data Polyline { layer: Layer, z: Int, is_closed: Bool }

// `each_vertex` has to pass on the line's vertices in order. Those that repeat are left out.
pub fn Polyline.write<E>(self, each_vertex: fn(fn(Vertex) fails E) fails E, add: fn([u8]) fails E) {
  (layer, z) = ("8\n{@layer.dxf_name}\n", "30\n{meters(@z)}\n")
  add("0\nPOLYLINE\n{layer}66\n1\n10\n0.0\n20\n0.0\n{z}70\n{Int(@is_closed)}\n")

  // A vertex is held back until the next one comes, since a ring's last may repeat its first.
  var first: Vertex? = none, held: Vertex? = none
  each_vertex(vertex => {
    if held is some(last) and last != vertex { add(vertex_text(layer, last, z)) }
    first = first else vertex
    held = vertex
  })

  if held is some(last) and not (@is_closed and held == first) { add(vertex_text(layer, last, z)) }
  add("0\nSEQEND\n{layer}")
}

fn vertex_text(layer: Str, vertex: Vertex, z: Str) -> Text {
  "0\nVERTEX\n{layer}10\n{meters(vertex.x)}\n20\n{meters(vertex.y)}\n{z}"
}

type Meters = Decimal(3)

fn meters(millimeters: Int) -> Meters { Meters.units(millimeters) }
