// The contours and cliffs that --lines saves.
import server/scenarios { read_file_bytes, run_command, write_file }
import ../dxf_files { Drawn }
import ../main { with_tool }
import ./fields { Field, classed_field, field, knoll, level }
import ./tool { drawn, drawn_with_lines }

fn slope() -> Field {
  field(24, 15, (x, y) => [0.35 + 0.2 * F64(x) + 0.01 * F64(y)]).as_in_examples()
}

fn slope_with_lake() -> Field {
  classed_field(34, 32, (x, y) => {
    if 11 <= x <= 24 and 6 <= y <= 17 { [(1.2, 9)] } else { [(0.35 + 0.15 * F64(x), 1)] }
  }).as_in_examples()
}

fn on_layer(found: [Drawn], layer: Str) -> Drawn {
  [line] = found.filter(line => line.layer == layer) else panic("{layer} should have one line")
  copy line
}

test "a slope has open contours, and the summary ends with their numbers and lengths"
    with scenarios {
  with_tool(() => {
    (summary, found) = drawn_with_lines(slope(), "--contours 1")
    expect summary.starts_with(
      "points 360, ground 360, square meters 360, unknown 4, open land 268, contours 88, lines 5, "
    )

    expect drawn("a.las --contours 1 --lines").0.lines().last_items(5) == [
      "lines                                  5",
      "  contours                             4        54 m",
      "  index contours                       1        14 m",
      "  depressions                          0         0 m",
      "  cliffs                               0         0 m",
    ]

    index = on_layer(found, "INDEX")
    expect (index.z, index.is_closed, index.points.size) == (295_000, false, 15)
    in_centimeters = index.points.map(((x, y)) => ((x + 5) / 10, y / 10))
    expect in_centimeters.first() == (210_539_183, 210_539_350)
    expect in_centimeters.last() == (210_539_249, 210_537_950)
  })
}

test "a knoll has rings, in tiles of any size" with scenarios {
  set_time_limit(120s)
  with_tool(() => {
    survey = field(34, 31, (x, y) => [0.4 + knoll(3.75, 28.0, F64(x) - 16.3, F64(y) - 15.2)])
      .as_in_examples()
    (summary, found) = drawn_with_lines(survey, "--contours 1")
    expect summary
      == "points 1,054, ground 1,054, square meters 1,054, unknown 4, open land 900, "
        + "contours 150, lines 3, contours 2 113 m, index contours 1 31 m"
    expect found.all(line => line.is_closed)
    expect drawn_with_lines(survey, "--contours 1 --tile 7 --threads 3") == (summary, found)
  })
}

test "a hollow has depressions" with scenarios {
  with_tool(() => {
    survey = field(34, 31, (x, y) => [4.4 - knoll(2.9, 28.0, F64(x) - 16.2, F64(y) - 15.4)])
      .as_in_examples()
    expect drawn_with_lines(survey, "--contours 1").0
      == "points 1,054, ground 1,054, square meters 1,054, unknown 4, open land 888, "
        + "contours 162, lines 3, depressions 3 132 m"
  })
}

test "two knolls that touch at a corner have one ring" with scenarios {
  with_tool(() => {
    survey = field(34, 33, (x, y) => {
      [
        0.97
          + knoll(2.5, 22.0, F64(x - 11), F64(y - 11))
          + knoll(2.5, 22.0, F64(x - 22), F64(y - 22)),
      ]
    }).as_in_examples()

    expect drawn_with_lines(survey, "--contours 2").0
      == "points 1,122, ground 1,122, square meters 1,122, unknown 4, open land 1,051, "
        + "contours 67, lines 1, contours 1 77 m"
  })
}

test "a cliff has a line along its top, with the drop on the right" with scenarios {
  with_tool(() => {
    survey = field(34, 31, (x, y) => {
      [0.4 + 0.12 * F64(y) + if 10 * x + 3 * y > 170 { 3.5 } else { 0.0 }]
    }).as_in_examples()

    (summary, found) = drawn_with_lines(survey, "--contours 2")
    expect summary
      == "points 1,054, ground 1,054, square meters 1,054, unknown 4, open land 908, "
        + "contours 80, cliffs 62, lines 5, contours 4 107 m, cliffs 1 34 m"
    cliff = on_layer(found, "CLIFF")
    expect (cliff.z, cliff.is_closed) == (0, false)
    expect cliff.points.first() == (2_105_389_000, 2_105_409_500)
    expect cliff.points.last() == (2_105_398_000, 2_105_379_500)
  })
}

test "contours end at a lake, and their short parts are left out" with scenarios {
  with_tool(() => {
    expect drawn_with_lines(slope_with_lake(), "--contours 1").0
      == "points 1,088, ground 920, withheld by the surveyor 168, square meters 1,088, "
        + "unknown 172, open land 772, contours 144, lines 5, contours 4 88 m, "
        + "index contours 1 13 m"
  })
}

test "no line enters ground that has a height but too few points to be graded" with scenarios {
  with_tool(() => {
    // The west is well measured. The east has a point in one cell of four.
    survey = field(40, 40, (x, y) => {
      if x < 20 or (x % 2 == 0 and y % 2 == 0) { [0.1 * F64(y)] } else { [] }
    })

    (summary, found) = drawn_with_lines(survey, "--contours 1")
    expect not summary.contains("over unknown ground") and found.size == 3
    expect found.all(line => line.points.all(((x, _)) => x < 23_000))
  })
}

test "a map with no lines still gets a whole file" with scenarios {
  with_tool(() => {
    survey = each(slope(), level(1))
    expect drawn_with_lines(survey, "--contours 92233720368547758.07").1 == []
  })
}

test "lines need contours that are at least 0.25 m apart" with scenarios {
  with_tool(() => {
    write_file("a.las", slope_with_lake().las())
    result = run_command("draw a.las --out out --contours 0.24 --lines")
    expect (result.exit_code, result.stdout) == (2, "") and result.stderr.contains("contours")
    expect read_file_bytes("out/map.png") is none
    _ = drawn("a.las --contours 0.24")
    _ = drawn("a.las --contours 0.25 --lines")
  })
}
