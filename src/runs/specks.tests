// The patches of green that --min-green leaves out.
import server/scenarios { run_command }
import ../grid { Rect }
import ../inks { Ink }
import ../las
import ../main { with_tool }
import ../plain/specks as plain_specks
import ../plain/tile as plain
import ./fields { Clump, Field, field }
import ./summaries { rows_in }
import ./tool { drawn, drawn_with_lines, saved, saved_map, summary_of, write_two_slopes }

// Bare ground, which may rise to the east.
fn meadow(width: Int, depth: Int, rise: F64 = 0.0) -> Field {
  field(width, depth, (x, _) => [1.03 + rise * F64(x)])
}

test "a patch of fewer than N cells becomes open land or forest, and one of N stays"
    with scenarios {
  with_tool(() => {
    bush = meadow(17, 17).with_clumps([Clump { x: 8, y: 8 }, Clump { x: 12, y: 8, height: 8.0 }])
    same = "ground 289, undergrowth 8, canopy 8, unknown 4"
    expect summary_of(bush, "--min-green 50") == "{same}, open land 236, runnable forest 49"
    for options in ["--min-green 49", "--min-green 1", ""] {
      expect summary_of(bush, options)
        == "{same}, open land 208, runnable forest 28, slow running 49"
    }
  })
}

test "a patch is any mix of the three greens" with scenarios {
  with_tool(() => {
    clumps = [(7, 10), (8, 21), (9, 35), (20, 60)].map(((x, count)) => Clump { x, y: 9, count })
    expect summary_of(meadow(27, 19).with_clumps(clumps), "--min-green 63")
      == "ground 513, undergrowth 126, unknown 4, open land 446, slow running 7, walk 21, fight 35"
  })
}

test "two patches that meet at a corner are each left out" with scenarios {
  with_tool(() => {
    survey = meadow(24, 24).with_clumps([Clump { x: 8, y: 8 }, Clump { x: 15, y: 15 }])
    expect summary_of(survey, "--min-green 50")
      == "ground 576, undergrowth 16, unknown 4, open land 572"
  })
}

test "a contour neither cuts a patch nor makes it smaller, and is drawn as before" with scenarios {
  with_tool(() => {
    survey = meadow(19, 17, rise: 0.1).with_clumps([Clump { x: 9, y: 8 }])
    same = "points 331, ground 323, undergrowth 8, square meters 323, unknown 4"
    line = "contours 17, lines 1, contours 1 16 m"
    (summary, found) = drawn_with_lines(survey, "--contours 1 --min-green 49")
    expect summary == "{same}, open land 260, slow running 42, {line}"
    expect drawn_with_lines(survey, "--contours 1 --min-green 50")
      == ("{same}, open land 302, {line}", found)
  })
}

test "a patch stays if it's beside violet or at the map's edge" with scenarios {
  with_tool(() => {
    clumps = [(8, 7), (16, 18), (3, 20)].map(((x, y)) => Clump { x, y })
      + [Clump { x: 0, y: 0, count: 88, height: 0.0 }]
    lake = Rect { west: 20, south: 10, east: 28, north: 26 }
    survey = meadow(28, 28).without(lake).with_clumps(clumps)
    expect summary_of(survey, "--min-green 250")
      == "ground 744, undergrowth 24, unknown 144, open land 542, slow running 98"
  })
}

test "a forest's specks are left out as the plain version does, and nothing else changes"
    with scenarios {
  set_time_limit(120s)
  with_tool(() => {
    _ = run_command("sample -o a.las --side 130 --density 2")
    file = saved("a.las")
    header = las.read_header(file, file.size)
    survey = file[227..].chunks(header.record_size).filter_map(record => header.read_point(record))
    area = Rect { west: 500_000, south: 6_600_000, east: 500_130, north: 6_600_130 }
    cells = plain.draw(area, survey, 100).0

    (summary, png, world_file) = drawn("a.las --contours 1 --lines")
    lines = saved("out/map.dxf")
    for (min_green, options) in [(3, "--tile-points 1"), (30, "--tile 37 --threads 3"), (250, "")] {
      expected = plain_specks.without_specks(cells, min_green)
      found = drawn("a.las --contours 1 --lines --min-green {min_green} {options}")
      expect found.1 == plain_specks.png_of(expected) and found.1 != png
      expect (found.2, saved("out/map.dxf")) == (world_file, lines)

      (rows, plain_rows) = (found.0.lines(), summary.lines())
      expect rows[..8] == plain_rows[..8] and rows[16..] == plain_rows[16..]
      expect rows_in(found.0)[8..16].map(row => row.count)
        == Ink.all.map(ink => expected.cells().count(shown => shown == ink))
    }
  })
}

test "--min-green has to be a whole number from 1 to 250" with scenarios {
  with_tool(() => {
    write_two_slopes()
    _ = drawn("a.las --lines")
    before = saved_map()
    for value in ["251", "0", "-1", "2.5", "many", "99999999999999999999", ""] {
      result = run_command("draw b.las --out out --min-green {value}")
      expect (result.exit_code, result.stdout) == (2, "") and result.stderr.contains("min-green")
      expect saved_map() == before
    }
  })
}
