// What's ground, and how it's drawn: knolls, ridges, cliffs, thickets and sheds.
import server/scenarios
import ../main { with_tool }
import ./fields { Field, field, knoll, ridge }
import ./tool { drawn_with_lines, summary_of }

// In each of these, the four corners of the map have too few points near them.
test "a bare knoll, ridge or hill is open land" with scenarios {
  set_time_limit(120s)
  with_tool(() => {
    expect summary_of(field(24, 24, (x, y) => [knoll(2.0, 12.0, F64(x - 12), F64(y - 12))]))
      == "ground 576, unknown 4, open land 572"

    diagonal = field(28, 28, (x, y) => [ridge(2.0, 12.0, F64((x - y).abs()) / F64(2).sqrt())])
    expect summary_of(diagonal) == "ground 784, unknown 4, open land 780"

    hill = field(46, 46, (x, y) => [knoll(10.0, 40.0, F64(x - 23), F64(y - 23))])
    for options in ["", "--tile 7 --threads 3"] {
      expect summary_of(hill, options) == "ground 2,116, unknown 4, open land 2,112"
    }
  })
}

test "a bare ridge with a sharp crest that runs northeast is open land" with scenarios {
  with_tool(() => {
    crest =
      field(28, 28, (x, y) => [13.5 - 0.65 * F64((x - y).abs()) / F64(2).sqrt()]).as_in_examples()
    expect summary_of(crest) == "ground 784, unknown 4, open land 780"
  })
}

test "trees on a knoll are forest, and bushes on it are undergrowth" with scenarios {
  with_tool(() => {
    wooded = field(28, 28, (x, y) => {
      z = knoll(4.0, 20.0, F64(x - 14), F64(y - 14))
      if (x + y) % 3 == 0 { [z, 7.0] } else { [z] }
    })

    expect summary_of(wooded) == "ground 784, canopy 262, unknown 4, runnable forest 780"

    bushy = field(28, 28, (x, y) => {
      z = knoll(4.0, 20.0, F64(x - 14), F64(y - 14))
      if 10 <= x <= 14 and 12 <= y <= 16 { [z, z + 1.0] } else { [z] }
    })

    expect summary_of(bushy)
      == "ground 784, undergrowth 25, unknown 4, open land 711, slow running 69"
  })
}

test "a bush that hides the top of a knoll is undergrowth" with scenarios {
  with_tool(() => {
    survey = field(28, 28, (x, y) => {
      is_bush = max((x - 14).abs(), (y - 14).abs()) <= 2
      [knoll(4.0, 20.0, F64(x - 14), F64(y - 14)) + if is_bush { 1.0 } else { 0.0 }]
    })

    summary = summary_of(survey)
    expect summary.starts_with("ground 759, undergrowth 21, over unknown ground 4, ")
    expect not summary.contains("forest")
  })
}

test "a shed is unknown" with scenarios {
  with_tool(() => {
    shed = field(24, 24, (x, y) => [if 8 <= x <= 16 and 8 <= y <= 16 { 3.0 } else { 0.0 }])
    expect summary_of(shed) == "ground 495, over unknown ground 81, unknown 85, open land 491"
  })
}

// A thicket that's 21 m wide, with a return from the ground every 4 m each way.
fn thicket_on(east: F64, north: F64, height: F64) -> Field {
  field(32, 32, (x, y) => {
    is_thicket = 6 <= min(x, y) and max(x, y) <= 26 and (x % 4, y % 4) != (0, 0)
    [8.25 + east * F64(x) + north * F64(y) + if is_thicket { height } else { 0.0 }]
  }).as_in_examples()
}

test "a thicket is drawn on a slope just as on level ground" with scenarios {
  with_tool(() => {
    on_level = "ground 608, undergrowth 316, over unknown ground 100, "
      + "unknown 121, open land 343, slow running 180, walk 128, fight 252"
    expect summary_of(thicket_on(0.0, 0.0, 1.3)) == on_level
    expect summary_of(thicket_on(0.3, 0.0, 1.3)) == on_level
    expect summary_of(thicket_on(0.15, -0.25, 1.1), "--tile 7 --threads 3") == on_level
  })
}

test "a cliff that faces uphill is black, and has its line" with scenarios {
  with_tool(() => {
    face = field(34, 31, (x, _) => [11.5 - 0.45 * F64(x) + 3.5 * F64(Int(x >= 9))]).as_in_examples()
    expect drawn_with_lines(face, "--contours 1000").0
      == "points 1,054, ground 1,054, square meters 1,054, unknown 4, open land 988, "
        + "cliffs 62, lines 1, cliffs 1 30 m"

    ledge = field(24, 34, (_, y) => [0.3 * F64(y) + 3.0 * F64(Int(y < 18))]).as_in_examples()
    expect summary_of(ledge, "--tile 7 --threads 3")
      == "ground 816, unknown 4, open land 764, cliffs 48"
  })
}
