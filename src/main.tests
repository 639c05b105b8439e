// The command line, and what it prints. The other tests of the whole program are in runs/.
import server/scenarios { CommandResult, run_command }
import ./las
import ./runs/summaries { brief, rows_in }
import ./runs/tool { drawn, saved }

pub fn with_tool(scene: fn()) { scenarios.run(main, autostart: false, scene) }

test "a wrong command line exits with 2" with scenarios {
  with_tool(() => {
    for options in ["", "a.las --tile 0", "a.las --threads 0", "a.las --contours 0"] {
      expect run_command("draw -o out {options}").exit_code == 2
    }
  })
}

test "a sample is a LAS file that holds the points that it reports" with scenarios {
  with_tool(() => {
    expect run_command("sample -o a.las --side 20 --density 3")
      == CommandResult { stdout: "1,200 points\n" }
    file = saved("a.las")
    header = las.read_header(file, file.size)
    expect header.point_count == 1200
    last = header.read_point(file.last_items(header.record_size)) else panic("it isn't withheld")
    expect (last.cell_x(), last.cell_y()) == (500_019, 6_600_019)
  })
}

test "a map is placed on the survey's grid, and accounts for every point and cell" with scenarios {
  with_tool(() => {
    _ = run_command("sample -o a.las --side 20 --density 3")
    (summary, png, world_file) = drawn("a.las")
    expect brief(rows_in(summary).filter(row => row.is_total)) == "points 1,200, square meters 400"
    expect (png.be32(16), png.be32(20)) == (20, 20)
    expect world_file.utf8() == "1\n0\n0\n-1\n500000.5\n6600019.5\n"
  })
}

test "the summary's numbers line up in columns" with scenarios {
  set_time_limit(120s)
  with_tool(() => {
    expect run_command("sample -o a.las --side 150 --density 4")
      == CommandResult { stdout: "90,000 points\n" }
    expect drawn("a.las --tile-points 1").0.lines() == [
      "points                            90,000",
      "  ground                          26,334   29.3%",
      "  undergrowth                      2,395    2.7%",
      "  canopy                          61,253   68.1%",
      "  below the ground                     2    0.0%",
      "  over unknown ground                 16    0.0%",
      "  withheld by the surveyor             0    0.0%",
      "square meters                     22,500",
      "  unknown                             25    0.1%",
      "  open land                          746    3.3%",
      "  runnable forest                 16,044   71.3%",
      "  slow running                     3,009   13.4%",
      "  walk                             1,461    6.5%",
      "  fight                              418    1.9%",
      "  contours                           716    3.2%",
      "  cliffs                              81    0.4%",
    ]
  })
}
