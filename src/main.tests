// These tests run the real main on a simulated machine.
import random { Rng }
import server/scenarios { CommandResult, read_file_bytes, run_command, write_file }
import ./dxf_files { Drawn }
import ./las
import ./las_files { Shot, grid, grid_and_heights, wkt }
import ./inks { Ink }
import ./plain/specks as plain_specks
import ./plain/tile as plain
import ./runs/fields { Clump, Field, classed_field, field, knoll, level, ridge, wood }
import ./runs/summaries { brief, counts_in, rows_in }

fn with_tool(scene: fn()) { scenarios.run(main, autostart: false, scene) }

fn saved(path: Str) -> List<u8> { read_file_bytes(path) else panic("{path} should be there") }

test "a sample is a LAS file that holds the points that it reports" with scenarios {
  with_tool(() => {
    expect run_command("sample -o a.las --side 20 --density 3")
      == CommandResult { stdout: "1,200 points\n" }
    file = saved("a.las")
    header = las.read_header(file, file.size)
    expect header.point_count == 1200
    last = header.read_point(file.last_items(header.record_size)) else panic("it isn't withheld")
    expect (last.cell_x(), last.cell_y()) == (500_019, 6_600_019)
  })
}

// Draws into the folder `out`, and returns all that comes of it.
fn drawn(arguments: Str) -> (Text, List<u8>, List<u8>) {
  result = run_command("draw -o out {arguments}")
  expect (result.exit_code, result.stderr) == (0, "")
  (result.stdout, saved("out/map.png"), saved("out/map.pgw"))
}

fn refusal(message: Str) -> CommandResult {
  CommandResult { exit_code: 1, stderr: "forestmap: {message}\n" }
}

test "the summary's numbers line up in columns" with scenarios {
  set_time_limit(120s)
  with_tool(() => {
    expect run_command("sample -o a.las --side 150 --density 4")
      == CommandResult { stdout: "90,000 points\n" }
    expect drawn("a.las --tile-points 1").0.lines() == [
      "points                            90,000",
      "  ground                          26,334   29.3%",
      "  undergrowth                      2,395    2.7%",
      "  canopy                          61,253   68.1%",
      "  below the ground                     2    0.0%",
      "  over unknown ground                 16    0.0%",
      "  withheld by the surveyor             0    0.0%",
      "square meters                     22,500",
      "  unknown                             25    0.1%",
      "  open land                          746    3.3%",
      "  runnable forest                 16,044   71.3%",
      "  slow running                     3,009   13.4%",
      "  walk                             1,461    6.5%",
      "  fight                              418    1.9%",
      "  contours                           716    3.2%",
      "  cliffs                              81    0.4%",
    ]
  })
}

test "a map is placed on the survey's grid, and accounts for every point and cell" with scenarios {
  with_tool(() => {
    _ = run_command("sample -o a.las --side 20 --density 3")
    (summary, png, world_file) = drawn("a.las")
    expect brief(rows_in(summary).filter(row => row.is_total)) == "points 1,200, square meters 400"
    expect (png.be32(16), png.be32(20)) == (20, 20)
    expect world_file.utf8() == "1\n0\n0\n-1\n500000.5\n6600019.5\n"
  })
}

test "the result is the same for any tile size, subdivision or thread count" with scenarios {
  set_time_limit(120s)
  with_tool(() => {
    _ = run_command("sample -o a.las --side 130 --density 2")
    whole = drawn("a.las --tile 9223372036854775807 --threads 1")
    for options in ["--tile 37", "--tile 64 --threads 3", "--tile-points 1"] {
      expect drawn("a.las {options}") == whole
    }
  })
}

test "a survey that can't be drawn leaves the last map as it was" with scenarios {
  with_tool(() => {
    _ = run_command("sample -o a.las --side 8")
    (_, png, world_file) = drawn("a.las")
    var file = saved("a.las")
    write_file("short.las", file[..file.size - 1])
    expect run_command("draw -o out a.las short.las")
      == refusal("short.las: it ends before its last point")
    expect run_command("draw -o out a.las b.las") == refusal("\"b.las\": no such file or folder")

    file.store_le32(227, 2_000_000_000)
    write_file("stray.las", file)
    expect run_command("draw -o out stray.las --max-area 100") == refusal(
      "the points reach from 500000, 6600000 to 20500001, 6600008, "
        + "so look for a stray point or file, or else raise --max-area"
    )

    var far = copy file
    far.store_le32(far.size - 12, 0x7fff_ffff)
    write_file("far.las", far)
    expect run_command("draw -o out a.las far.las")
      == refusal("far.las: it has a point whose coordinates aren't on Earth")

    file.store_le32(107, 0)
    write_file("empty.las", file[..227])
    expect run_command("draw -o out empty.las") == refusal("there are no points to draw")
    expect (saved("out/map.png"), saved("out/map.pgw")) == (png, world_file)
  })
}

test "a wrong command line exits with 2" with scenarios {
  with_tool(() => {
    for options in ["", "a.las --tile 0", "a.las --threads 0", "a.las --contours 0"] {
      expect run_command("draw -o out {options}").exit_code == 2
    }
  })
}

test "a download that stopped halfway is refused, though its file has the full size"
    with scenarios {
  with_tool(() => {
    _ = run_command("sample -o a.las --side 20")
    var file = saved("a.las")
    half = file.size / 2
    file[half..].fill(0)
    write_file("a.las", file)
    expect run_command("draw -o out a.las")
      == refusal("a.las: some of its points are blank, as after an unfinished download or copy")
  })
}

// Draws with no contours, and returns the rows of the summary that aren't totals or zero.
fn parts_drawn(arguments: Str) -> Text {
  brief(rows_in(drawn("--contours 1000 {arguments}").0).filter(row => not row.is_total))
}

fn summary_of(survey: Field, options: Str = "") -> Text {
  write_file("a.las", survey.las())
  parts_drawn("a.las {options}")
}

// In each of these, the four corners of the map have too few points near them.
test "a bare knoll, ridge or hill is open land" with scenarios {
  set_time_limit(120s)
  with_tool(() => {
    expect summary_of(field(24, 24, (x, y) => [knoll(2.0, 12.0, F64(x - 12), F64(y - 12))]))
      == "ground 576, unknown 4, open land 572"

    diagonal = field(28, 28, (x, y) => [ridge(2.0, 12.0, F64((x - y).abs()) / F64(2).sqrt())])
    expect summary_of(diagonal) == "ground 784, unknown 4, open land 780"

    hill = field(46, 46, (x, y) => [knoll(10.0, 40.0, F64(x - 23), F64(y - 23))])
    for options in ["", "--tile 7 --threads 3"] {
      expect summary_of(hill, options) == "ground 2,116, unknown 4, open land 2,112"
    }
  })
}

test "trees on a knoll are forest, and bushes on it are undergrowth" with scenarios {
  with_tool(() => {
    wooded = field(28, 28, (x, y) => {
      z = knoll(4.0, 20.0, F64(x - 14), F64(y - 14))
      if (x + y) % 3 == 0 { [z, 7.0] } else { [z] }
    })

    expect summary_of(wooded) == "ground 784, canopy 262, unknown 4, runnable forest 780"

    bushy = field(28, 28, (x, y) => {
      z = knoll(4.0, 20.0, F64(x - 14), F64(y - 14))
      if 10 <= x <= 14 and 12 <= y <= 16 { [z, z + 1.0] } else { [z] }
    })

    expect summary_of(bushy)
      == "ground 784, undergrowth 25, unknown 4, open land 711, slow running 69"
  })
}

test "a shed is unknown" with scenarios {
  with_tool(() => {
    shed = field(24, 24, (x, y) => [if 8 <= x <= 16 and 8 <= y <= 16 { 3.0 } else { 0.0 }])
    expect summary_of(shed) == "ground 495, over unknown ground 81, unknown 85, open land 491"
  })
}

test "a bush that hides the top of a knoll is undergrowth" with scenarios {
  with_tool(() => {
    survey = field(28, 28, (x, y) => {
      is_bush = max((x - 14).abs(), (y - 14).abs()) <= 2
      [knoll(4.0, 20.0, F64(x - 14), F64(y - 14)) + if is_bush { 1.0 } else { 0.0 }]
    })

    summary = summary_of(survey)
    expect summary.starts_with("ground 759, undergrowth 21, over unknown ground 4, ")
    expect not summary.contains("forest")
  })
}

test "the land between two far parts of a survey is unknown, even in tiles with no points"
    with scenarios {
  set_time_limit(120s)
  with_tool(() => {
    half = field(12, 6, (_, _) => [0.0, 0.0])
    survey = half.with_shots(half.moved(600, 6).shots)
    whole = summary_of(survey)
    expect whole == "ground 288, unknown 7,200, open land 144"
    expect summary_of(survey, "--tile 64") == whole
  })
}

test "a file whose points are all withheld adds to that count alone" with scenarios {
  with_tool(() => {
    // The top bit of the class's byte says that a point is withheld.
    write_file("b.las", classed_field(40, 40, (_, _) => [(9.0, 0x80)]).las())
    expect summary_of(field(12, 12, (_, _) => [0.0, 0.0]), "b.las")
      == "ground 288, withheld by the surveyor 1,600, open land 144"
    expect run_command("draw -o out b.las") == refusal("there are no points to draw")
  })
}

test "a lake that's classed as water is unknown" with scenarios {
  with_tool(() => {
    expect summary_of(level(24).with_middle(12, 0.0, 9))
      == "ground 432, withheld by the surveyor 144, unknown 148, open land 428"
  })
}

// A sloping knoll with a gap in it, and some more points: they fill the gap, and a few are strewn
// elsewhere. Each of those is one of `lifts` above the ground.
fn knoll_and_more(edit rng: Rng, lifts: [F64]) -> (List<Shot>, List<Shot>) {
  (width, tilt, top) = (rng.between(3, 19), 0.2 * rng.float(), 3.0 * rng.float())
  lift = lifts[rng.below(lifts.size)]
  var land = List<Shot>(), more = List<Shot>()
  for shot in classed_field(24, 24, (_, _) => [(0.0, 2)]).shots {
    height = tilt * F64(shot.x) + knoll(top, 20.0, F64(shot.x - 12), F64(shot.y - 12))
    if 3 <= min(shot.x, shot.y) and max(shot.x, shot.y) < 3 + width {
      more.push(Shot { ..shot, height: height + lift })
      continue
    }

    land.push(Shot { ..shot, height })
    if rng.chance(0.1) {
      more.push(Shot { ..shot, height: height + lifts[rng.below(lifts.size)] })
    }
  }

  (land, more)
}

// Returns the summary's numbers by their labels, and the picture.
fn draw_mixed(take shots: List<Shot>, format: Int, edit rng: Rng) -> (Map<Text, Int>, List<u8>) {
  if rng.chance(0.5) { rng.shuffle(edit shots) }
  write_file("a.las", las_files.of(shots, format))
  (summary, png, _) = drawn("a.las --contours 0.5")
  (counts_in(summary), png)
}

test "water and noise change nothing but the count of withheld points, in any point format"
    with scenarios {
  set_time_limit(120s)
  format = each(0..11)
  var rng = random.new(format)
  with_tool(() => {
    (land, more) = knoll_and_more(edit rng, [-3.0, -0.2, 0.0, 1.0])
    (without, png) = draw_mixed(land, format, edit rng)
    var numbers = copy without
    numbers["points"] = land.size + more.size
    numbers["withheld by the surveyor"] = more.size
    for class in [u8(7), 9, 18] {
      shots = land + more.map(shot => Shot { ..shot, class })
      expect draw_mixed(shots, format, edit rng) == (numbers, png)
    }
  })
}

test "a roof, a thicket or a canopy that's classed as one and hides the ground is unknown"
    with scenarios {
  set_time_limit(120s)
  with_tool(() => {
    expect summary_of(level(32).with_middle(18, 2.5, 6))
      == "ground 700, over unknown ground 324, unknown 328, open land 696"
    expect summary_of(level(24).with_middle(10, 1.4, 4), "--tile 7 --threads 3")
      == "ground 476, over unknown ground 100, unknown 104, open land 472"
    expect summary_of(level(16).with_middle(16, 10.0, 5)) == "over unknown ground 256, unknown 256"
  })
}

// README.md gives these limits.
test "a narrow pond or shed is drawn as the land around it, and one of 8 m is unknown"
    with scenarios {
  set_time_limit(120s)
  with_tool(() => {
    expect summary_of(level(24).with_middle(4, 0.0, 9)).ends_with(", unknown 4, open land 572")
    expect summary_of(level(24).with_middle(4, 3.0, 6)).contains("runnable forest")
    for class in [u8(4), 5, 6, 9] {
      expect summary_of(level(24).with_middle(8, 3.0, class))
        .ends_with(", unknown 68, open land 508")
    }
  })
}

const meter = `"metre",1`

test "points that are classed as vegetation are graded by their height" with scenarios {
  with_tool(() => {
    write_file("b.las", las_files.of(wood().shots, before: [wkt(grid_and_heights(meter, meter))]))
    expect parts_drawn("b.las") == "ground 256, undergrowth 256, canopy 256, walk 256"
  })
}

test "vegetation and buildings are counted, and leave the ground as it is, in any point format"
    with scenarios {
  set_time_limit(120s)
  format = each(0..11)
  var rng = random.new(format)
  with_tool(() => {
    // Points at running height also add to those that a cell needs in order to be graded. And the
    // ground that bridges a gap in a hollow can be so high that they count as ground.
    for (lifts, rows) in [
      ([-3.0, 2.5, 15.0], ["ground", "undergrowth", "unknown", "contours", "cliffs"]),
      ([0.7, 1.0, 1.4], ["canopy", "below the ground"]),
    ] {
      (land, more) = knoll_and_more(edit rng, lifts)
      without = draw_mixed(land, format, edit rng).0
      lifted = more.map(shot => Shot { ..shot, height: shot.height + 50.0, class: 5 })
      unplaced = draw_mixed(land + lifted, format, edit rng).0.get("over unknown ground")
      for class in [u8(4), 5, 6] {
        numbers = draw_mixed(land + more.map(shot => Shot { ..shot, class }), format, edit rng).0
        expect rows.map(row => numbers.get(row)) == rows.map(row => without.get(row))
        expect numbers.get("over unknown ground") == unplaced
        expect numbers.get("points") == land.size + more.size
        expect numbers.get("withheld by the surveyor") == 0
      }
    }
  })
}

fn not_in_meters(name: Str) -> CommandResult {
  refusal(
    "{name}: its positions or heights are in another unit, so it has to be converted to meters"
  )
}

test "a survey in feet or degrees is refused, and the last map stays as it was" with scenarios {
  with_tool(() => {
    write_file("west.las", las_files.of(wood().shots, before: [wkt(grid(meter))]))
    (_, png, world_file) = drawn("west.las")

    thicket = field(16, 16, (_, _) => [0.0, 3.0, 4.0]).shots
    feet = grid(`"US survey foot",0.304800609601219`)
    write_file("feet.las", las_files.of(thicket, before: [wkt(feet)]))
    expect run_command("draw -o out feet.las") == not_in_meters("feet.las")

    write_file("degrees.las", las_files.of(thicket, before: [wkt(las_files.degrees)]))
    expect run_command("draw -o out degrees.las") == not_in_meters("degrees.las")

    east = thicket.map(shot => Shot { ..shot, x: shot.x + 16 })
    write_file("east.las", las_files.of(east, before: [
      wkt(grid_and_heights(meter, `"foot",0.3048`)),
    ]))
    expect run_command("draw -o out west.las east.las") == not_in_meters("east.las")
    expect (saved("out/map.png"), saved("out/map.pgw")) == (png, world_file)
  })
}

fn slope() -> Field {
  field(24, 15, (x, y) => [0.35 + 0.2 * F64(x) + 0.01 * F64(y)]).as_in_examples()
}

fn slope_with_lake() -> Field {
  classed_field(34, 32, (x, y) => {
    if 11 <= x <= 24 and 6 <= y <= 17 { [(1.2, 9)] } else { [(0.35 + 0.15 * F64(x), 1)] }
  }).as_in_examples()
}

// Returns the rows of the summary that aren't zero, without their percentages, and the lines.
fn drawn_with_lines(survey: Field, options: Str) -> (Text, List<Drawn>) {
  write_file("a.las", survey.las())
  (summary, png, world_file) = drawn("a.las {options} --lines")
  found = dxf_files.lines_in(saved("out/map.dxf"))

  // Without the option, all else is the same, and the old lines are removed.
  (shorter, plain_png, plain_world_file) = drawn("a.las {options}")
  expect summary.starts_with(shorter + "lines ") and summary.count("\n") == shorter.count("\n") + 5
  expect (png, world_file) == (plain_png, plain_world_file)
  expect read_file_bytes("out/map.dxf") is none

  (brief(rows_in(summary)), found)
}

fn on_layer(found: [Drawn], layer: Str) -> Drawn {
  [line] = found.filter(line => line.layer == layer) else panic("{layer} should have one line")
  copy line
}

test "a slope has open contours, and the summary ends with their numbers and lengths"
    with scenarios {
  with_tool(() => {
    (summary, found) = drawn_with_lines(slope(), "--contours 1")
    expect summary.starts_with(
      "points 360, ground 360, square meters 360, unknown 4, open land 268, contours 88, lines 5, "
    )

    expect drawn("a.las --contours 1 --lines").0.lines().last_items(5) == [
      "lines                                  5",
      "  contours                             4        54 m",
      "  index contours                       1        14 m",
      "  depressions                          0         0 m",
      "  cliffs                               0         0 m",
    ]

    index = on_layer(found, "INDEX")
    expect (index.z, index.is_closed, index.points.size) == (295_000, false, 15)
    in_centimeters = index.points.map(((x, y)) => ((x + 5) / 10, y / 10))
    expect in_centimeters.first() == (210_539_183, 210_539_350)
    expect in_centimeters.last() == (210_539_249, 210_537_950)
  })
}

test "a knoll has rings, in tiles of any size" with scenarios {
  set_time_limit(120s)
  with_tool(() => {
    survey = field(34, 31, (x, y) => [0.4 + knoll(3.75, 28.0, F64(x) - 16.3, F64(y) - 15.2)])
      .as_in_examples()
    (summary, found) = drawn_with_lines(survey, "--contours 1")
    expect summary
      == "points 1,054, ground 1,054, square meters 1,054, unknown 4, open land 900, "
        + "contours 150, lines 3, contours 2 113 m, index contours 1 31 m"
    expect found.all(line => line.is_closed)
    expect drawn_with_lines(survey, "--contours 1 --tile 7 --threads 3") == (summary, found)
  })
}

test "a hollow has depressions" with scenarios {
  with_tool(() => {
    survey = field(34, 31, (x, y) => [4.4 - knoll(2.9, 28.0, F64(x) - 16.2, F64(y) - 15.4)])
      .as_in_examples()
    expect drawn_with_lines(survey, "--contours 1").0
      == "points 1,054, ground 1,054, square meters 1,054, unknown 4, open land 888, "
        + "contours 162, lines 3, depressions 3 132 m"
  })
}

test "two knolls that touch at a corner have one ring" with scenarios {
  with_tool(() => {
    survey = field(34, 33, (x, y) => {
      [
        0.97
          + knoll(2.5, 22.0, F64(x - 11), F64(y - 11))
          + knoll(2.5, 22.0, F64(x - 22), F64(y - 22)),
      ]
    }).as_in_examples()

    expect drawn_with_lines(survey, "--contours 2").0
      == "points 1,122, ground 1,122, square meters 1,122, unknown 4, open land 1,051, "
        + "contours 67, lines 1, contours 1 77 m"
  })
}

test "a cliff has a line along its top, with the drop on the right" with scenarios {
  with_tool(() => {
    survey = field(34, 31, (x, y) => {
      [0.4 + 0.12 * F64(y) + if 10 * x + 3 * y > 170 { 3.5 } else { 0.0 }]
    }).as_in_examples()

    (summary, found) = drawn_with_lines(survey, "--contours 2")
    expect summary
      == "points 1,054, ground 1,054, square meters 1,054, unknown 4, open land 908, "
        + "contours 80, cliffs 62, lines 5, contours 4 107 m, cliffs 1 34 m"
    cliff = on_layer(found, "CLIFF")
    expect (cliff.z, cliff.is_closed) == (0, false)
    expect cliff.points.first() == (2_105_389_000, 2_105_409_500)
    expect cliff.points.last() == (2_105_398_000, 2_105_379_500)
  })
}

test "contours end at a lake, and their short parts are left out" with scenarios {
  with_tool(() => {
    expect drawn_with_lines(slope_with_lake(), "--contours 1").0
      == "points 1,088, ground 920, withheld by the surveyor 168, square meters 1,088, "
        + "unknown 172, open land 772, contours 144, lines 5, contours 4 88 m, "
        + "index contours 1 13 m"
  })
}

test "lines need contours that are at least 0.25 m apart" with scenarios {
  with_tool(() => {
    write_file("a.las", slope_with_lake().las())
    result = run_command("draw a.las --out out --contours 0.24 --lines")
    expect (result.exit_code, result.stdout) == (2, "") and result.stderr.contains("contours")
    expect read_file_bytes("out/map.png") is none
    _ = drawn("a.las --contours 0.24")
    _ = drawn("a.las --contours 0.25 --lines")
  })
}

test "a map with no lines still gets a whole file" with scenarios {
  with_tool(() => {
    survey = each(slope(), level(1))
    expect drawn_with_lines(survey, "--contours 92233720368547758.07").1 == []
  })
}

test "the lines are the same for any tile size, thread count or order of points" with scenarios {
  set_time_limit(120s)
  with_tool(() => {
    _ = run_command("sample -o a.las --side 130 --density 2")
    var file = saved("a.las")
    var records = file.split_off(227).chunks(20).map(record => copy record), rng = random.new(1)
    rng.shuffle(edit records)
    write_file("shuffled.las", file + records.join([]))

    whole = (drawn("a.las --lines --contours 1 --threads 1"), saved("out/map.dxf"))
    expect dxf_files.lines_in(whole.1).size > 10
    for options in ["a.las --tile 37 --threads 3", "a.las --tile-points 1", "shuffled.las"] {
      expect (drawn("{options} --lines --contours 1"), saved("out/map.dxf")) == whole
    }
  })
}

test "no line enters ground that has a height but too few points to be graded" with scenarios {
  with_tool(() => {
    // The west is well measured. The east has a point in one cell of four.
    survey = field(40, 40, (x, y) => {
      if x < 20 or (x % 2 == 0 and y % 2 == 0) { [0.1 * F64(y)] } else { [] }
    })

    (summary, found) = drawn_with_lines(survey, "--contours 1")
    expect not summary.contains("over unknown ground") and found.size == 3
    expect found.all(line => line.points.all(((x, _)) => x < 23_000))
  })
}

// Two small slopes with a contour each, whose pictures, places and lines all differ.
fn write_two_slopes() {
  write_file("a.las", field(14, 14, (x, _) => [2.3 + 0.1 * F64(x)]).las())
  write_file("b.las", field(15, 15, (_, y) => [2.3 + 0.1 * F64(y)]).las())
}

fn saved_map() -> [List<u8>?; 3] {
  [read_file_bytes("out/map.png"), read_file_bytes("out/map.pgw"), read_file_bytes("out/map.dxf")]
}

test "a refused run leaves the last map's lines too" with scenarios {
  with_tool(() => {
    write_two_slopes()
    _ = drawn("a.las --lines")
    before = saved_map()
    write_file("short.las", saved("b.las")[..300])
    write_file("water.las", level(4).with_middle(4, 0.0, 9).las())
    write_file("far.las", wood().moved(200_000, 0).las())
    for files in ["short.las", "missing.las", "water.las", "a.las far.las --max-area 1"] {
      for option in ["", "--lines"] {
        expect run_command("draw -o out {files} {option}").exit_code == 1 and saved_map() == before
      }
    }

    expect run_command("draw -o out b.las --lines --contours 0.1").exit_code == 2
    expect saved_map() == before and before.all(file => file is not none)
  })
}

test "a run that's refused for a folder in the picture's place leaves the other two files"
    with scenarios {
  option = each("", "--lines")
  with_tool(() => {
    file = level(16).las()
    for name in ["a.las", "map/map.pgw", "map/map.dxf"] { write_file(name, file) }
    write_file("map/map.png/note.txt", "A folder, where the picture should go.")
    result = run_command("draw a.las --out map {option}")
    expect (result.exit_code, result.stdout) == (1, "") and result.stderr.contains("map.png")
    expect (read_file_bytes("map/map.pgw"), read_file_bytes("map/map.dxf")) == (file, file)
    expect parts_drawn("a.las map/map.pgw map/map.dxf") == "ground 768, open land 256"
  })
}

test "whatever fails, each file is whole, and is never beside another map's picture"
    with scenarios {
  set_time_limit(120s)
  (last_option, option) = each(("", ""), ("--lines", ""), ("--lines", "--lines"))
  with_tool(() => {
    write_two_slopes()
    _ = drawn("b.las {option}")
    new = saved_map()
    _ = drawn("a.las {last_option}")
    last = saved_map()
    expect last[0] != new[0] and last[1] != new[1]
    if last_option == "--lines" { expect dxf_files.lines_in(saved("out/map.dxf")).size == 1 }

    result = simulate(() => run_command("draw -o out b.las {option}"))
    found = saved_map()
    if result.exit_code == 0 { expect found == new }
    map = if found[0] == last[0] { last } else { new }
    expect found[0] == map[0]
    for at in 1..3 { expect found[at] is none or found[at] == map[at] }
  })
}

test "two runs into one folder leave one's picture, with only its own place and lines"
    with scenarios {
  set_time_limit(120s)
  (first, second) = (each("", "--lines"), each("", "--lines"))
  with_tool(() => {
    write_two_slopes()
    scenarios.check_concurrent("draw -o out a.las {first}", "draw -o out b.las {second}")
  })
}

test "if the disk has no room for the lines, the last map stays as it was" with scenarios {
  with_tool(() => {
    write_two_slopes()
    _ = drawn("a.las --lines")
    before = saved_map()

    // That's enough for the scratch files and the picture, but not for 28 contours.
    write_file("b.las", field(15, 15, (x, _) => [0.5 * F64(x)]).las())
    scenarios.main_host().edit_disk(disk => { disk.free_bytes = 6000 })
    result = run_command("draw -o out b.las --lines --contours 0.25")
    expect result.exit_code == 1 and result.stderr.contains("map.dxf")
    expect saved_map() == before
  })
}

test "if the disk has no room for the picture, the last map stays as it was" with scenarios {
  with_tool(() => {
    for name in ["map.png", "map.pgw", "map.dxf"] { write_file("out/{name}", "old") }
    before = saved_map()

    // That's enough for the scratch file of one point, but not for a picture.
    write_file("b.las", level(1).las())
    scenarios.main_host().edit_disk(disk => { disk.free_bytes = 20 })
    result = run_command("draw -o out b.las")
    expect result.exit_code == 1 and result.stderr.contains("map.png")
    expect saved_map() == before
  })
}

// Bare ground, which may rise to the east.
fn meadow(width: Int, depth: Int, rise: F64 = 0.0) -> Field {
  field(width, depth, (x, _) => [1.03 + rise * F64(x)])
}

test "a patch of fewer than N cells becomes open land or forest, and one of N stays"
    with scenarios {
  with_tool(() => {
    bush = meadow(17, 17).with_clumps([Clump { x: 8, y: 8 }, Clump { x: 12, y: 8, height: 8.0 }])
    same = "ground 289, undergrowth 8, canopy 8, unknown 4"
    expect summary_of(bush, "--min-green 50") == "{same}, open land 236, runnable forest 49"
    for options in ["--min-green 49", "--min-green 1", ""] {
      expect summary_of(bush, options)
        == "{same}, open land 208, runnable forest 28, slow running 49"
    }
  })
}

test "a patch is any mix of the three greens" with scenarios {
  with_tool(() => {
    clumps = [(7, 10), (8, 21), (9, 35), (20, 60)].map(((x, count)) => Clump { x, y: 9, count })
    expect summary_of(meadow(27, 19).with_clumps(clumps), "--min-green 63")
      == "ground 513, undergrowth 126, unknown 4, open land 446, slow running 7, walk 21, fight 35"
  })
}

test "two patches that meet at a corner are each left out" with scenarios {
  with_tool(() => {
    survey = meadow(24, 24).with_clumps([Clump { x: 8, y: 8 }, Clump { x: 15, y: 15 }])
    expect summary_of(survey, "--min-green 50")
      == "ground 576, undergrowth 16, unknown 4, open land 572"
  })
}

test "a contour neither cuts a patch nor makes it smaller, and is drawn as before" with scenarios {
  with_tool(() => {
    survey = meadow(19, 17, rise: 0.1).with_clumps([Clump { x: 9, y: 8 }])
    same = "points 331, ground 323, undergrowth 8, square meters 323, unknown 4"
    line = "contours 17, lines 1, contours 1 16 m"
    (summary, found) = drawn_with_lines(survey, "--contours 1 --min-green 49")
    expect summary == "{same}, open land 260, slow running 42, {line}"
    expect drawn_with_lines(survey, "--contours 1 --min-green 50")
      == ("{same}, open land 302, {line}", found)
  })
}

test "a patch stays if it's beside violet or at the map's edge" with scenarios {
  with_tool(() => {
    clumps = [(8, 7), (16, 18), (3, 20)].map(((x, y)) => Clump { x, y })
      + [Clump { x: 0, y: 0, count: 88, height: 0.0 }]
    lake = Rect { west: 20, south: 10, east: 28, north: 26 }
    survey = meadow(28, 28).without(lake).with_clumps(clumps)
    expect summary_of(survey, "--min-green 250")
      == "ground 744, undergrowth 24, unknown 144, open land 542, slow running 98"
  })
}

test "--min-green has to be a whole number from 1 to 250" with scenarios {
  with_tool(() => {
    write_two_slopes()
    _ = drawn("a.las --lines")
    before = saved_map()
    for value in ["251", "0", "-1", "2.5", "many", "99999999999999999999", ""] {
      result = run_command("draw b.las --out out --min-green {value}")
      expect (result.exit_code, result.stdout) == (2, "") and result.stderr.contains("min-green")
      expect saved_map() == before
    }
  })
}

test "a forest's specks are left out as the plain version does, and nothing else changes"
    with scenarios {
  set_time_limit(120s)
  with_tool(() => {
    _ = run_command("sample -o a.las --side 130 --density 2")
    file = saved("a.las")
    header = las.read_header(file, file.size)
    survey = file[227..].chunks(header.record_size).filter_map(record => header.read_point(record))
    area = Rect { west: 500_000, south: 6_600_000, east: 500_130, north: 6_600_130 }
    cells = plain.draw(area, survey, 100).0

    (summary, png, world_file) = drawn("a.las --contours 1 --lines")
    lines = saved("out/map.dxf")
    for (min_green, options) in [(3, "--tile-points 1"), (30, "--tile 37 --threads 3"), (250, "")] {
      expected = plain_specks.without_specks(cells, min_green)
      found = drawn("a.las --contours 1 --lines --min-green {min_green} {options}")
      expect found.1 == plain_specks.png_of(expected) and found.1 != png
      expect (found.2, saved("out/map.dxf")) == (world_file, lines)

      (rows, plain_rows) = (found.0.lines(), summary.lines())
      expect rows[..8] == plain_rows[..8] and rows[16..] == plain_rows[16..]
      expect rows_in(found.0)[8..16].map(row => row.count)
        == Ink.all.map(ink => expected.cells().count(shown => shown == ink))
    }
  })
}

test "a classed thicket is fight right up to a cliff" with scenarios {
  with_tool(() => {
    survey = classed_field(32, 16, (x, _) => {
      z = if x < 8 { 1.0 } else { 6.0 }
      [(z, u8(2)), (z + 1.0, 4), (z + 1.5, 4)]
    })

    expect summary_of(survey) == "ground 512, undergrowth 1,024, fight 480, cliffs 32"
  })
}

// A thicket that's 21 m wide, with a return from the ground every 4 m each way.
fn thicket_on(east: F64, north: F64, height: F64) -> Field {
  field(32, 32, (x, y) => {
    is_thicket = 6 <= min(x, y) and max(x, y) <= 26 and (x % 4, y % 4) != (0, 0)
    [8.25 + east * F64(x) + north * F64(y) + if is_thicket { height } else { 0.0 }]
  }).as_in_examples()
}

test "a thicket is drawn on a slope just as on level ground" with scenarios {
  with_tool(() => {
    on_level = "ground 608, undergrowth 316, over unknown ground 100, "
      + "unknown 121, open land 343, slow running 180, walk 128, fight 252"
    expect summary_of(thicket_on(0.0, 0.0, 1.3)) == on_level
    expect summary_of(thicket_on(0.3, 0.0, 1.3)) == on_level
    expect summary_of(thicket_on(0.15, -0.25, 1.1), "--tile 7 --threads 3") == on_level
  })
}

test "a cliff that faces uphill is black, and has its line" with scenarios {
  with_tool(() => {
    face = field(34, 31, (x, _) => [11.5 - 0.45 * F64(x) + 3.5 * F64(Int(x >= 9))]).as_in_examples()
    expect drawn_with_lines(face, "--contours 1000").0
      == "points 1,054, ground 1,054, square meters 1,054, unknown 4, open land 988, "
        + "cliffs 62, lines 1, cliffs 1 30 m"

    ledge = field(24, 34, (_, y) => [0.3 * F64(y) + 3.0 * F64(Int(y < 18))]).as_in_examples()
    expect summary_of(ledge, "--tile 7 --threads 3")
      == "ground 816, unknown 4, open land 764, cliffs 48"
  })
}

test "a bare ridge with a sharp crest that runs northeast is open land" with scenarios {
  with_tool(() => {
    crest =
      field(28, 28, (x, y) => [13.5 - 0.65 * F64((x - y).abs()) / F64(2).sqrt()]).as_in_examples()
    expect summary_of(crest) == "ground 784, unknown 4, open land 780"
  })
}
