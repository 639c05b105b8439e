fn text_of(line: Polyline, places: [(Int, Int)]) -> Text {
  var bytes = List<u8>()
  line.write(visit => for (x, y) in places { visit(Vertex { x, y }) }, more => bytes.extend(more))
  bytes.into_text() else panic("it's text")
}

test "a line is a POLYLINE with a VERTEX for each point, in meters" {
  line = Polyline { layer: :index, z: -250, is_closed: false }
  expect text_of(line, [(-5, 6_600_000_500), (0, -1020)]).replace("\n", " ")
    == "0 POLYLINE 8 INDEX 66 1 10 0.0 20 0.0 30 -0.250 70 0 "
      + "0 VERTEX 8 INDEX 10 -0.005 20 6600000.500 30 -0.250 "
      + "0 VERTEX 8 INDEX 10 0.000 20 -1.020 30 -0.250 0 SEQEND 8 INDEX "
}

const triangle = [(1, 1), (2, 1), (2, 2)]

test "no two points in a row are alike, and only a ring leaves out a last one that's its first" {
  line = Polyline { layer: :cliff, z: 0, is_closed: false }
  repeated = [(1, 1), (1, 1), (2, 1), (2, 1), (2, 1), (2, 2), (1, 1), (1, 1)]
  expect text_of(line, repeated) == text_of(line, triangle + [(1, 1)])
  expect text_of(line, repeated).count("VERTEX") == 4

  ring = Polyline { ..line, is_closed: true }
  expect text_of(ring, repeated) == text_of(ring, triangle)
  expect text_of(ring, repeated).count("VERTEX") == 3
  expect text_of(ring, repeated).contains("\n70\n1\n")
}

test "a file with no lines has each of its sections and layers" {
  rows = (opening() + closing).lines().map(row => copy row)
  expect rows.chunks(2).filter(pair => pair[0] is "0" | "1" | "2").map(pair => pair[1]).join(" ")
    == "SECTION HEADER AC1009 ENDSEC SECTION TABLES TABLE LTYPE LTYPE CONTINUOUS ENDTAB "
      + "TABLE LAYER LAYER CONTOUR LAYER INDEX LAYER DEPRESSION LAYER CLIFF ENDTAB ENDSEC "
      + "SECTION ENTITIES ENDSEC EOF"
}
