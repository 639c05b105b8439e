// The tiles, the threads and the order of the points make no difference.
import random
import server/scenarios { run_command, write_file }
import ../dxf_files
import ../main { with_tool }
import ./fields { field, level }
import ./tool { drawn, saved, summary_of }

test "the result is the same for any tile size, subdivision or thread count" with scenarios {
  set_time_limit(120s)
  with_tool(() => {
    _ = run_command("sample -o a.las --side 130 --density 2")
    whole = drawn("a.las --tile 9223372036854775807 --threads 1")
    for options in ["--tile 37", "--tile 64 --threads 3", "--tile-points 1"] {
      expect drawn("a.las {options}") == whole
    }
  })
}

test "the lines are the same for any tile size, thread count or order of points" with scenarios {
  set_time_limit(120s)
  with_tool(() => {
    _ = run_command("sample -o a.las --side 130 --density 2")
    var file = saved("a.las")
    var records = file.split_off(227).chunks(20).map(record => copy record), rng = random.new(1)
    rng.shuffle(edit records)
    write_file("shuffled.las", file + records.join([]))

    whole = (drawn("a.las --lines --contours 1 --threads 1"), saved("out/map.dxf"))
    expect dxf_files.lines_in(whole.1).size > 10
    for options in ["a.las --tile 37 --threads 3", "a.las --tile-points 1", "shuffled.las"] {
      expect (drawn("{options} --lines --contours 1"), saved("out/map.dxf")) == whole
    }
  })
}

test "two files make one map, in which the thin one and the land between them are unknown"
    with scenarios {
  with_tool(() => {
    thin = field(16, 16, (x, y) => if x % 2 == 0 and y % 2 == 0 { [0.0] } else { [] })
    write_file("east.las", thin.moved(24, 0).as_in_examples().las())
    expect summary_of(level(16).as_in_examples(), "east.las")
      == "ground 320, unknown 372, open land 252"
  })
}

test "the land between two far parts of a survey is unknown, even in tiles with no points"
    with scenarios {
  set_time_limit(120s)
  with_tool(() => {
    half = field(12, 6, (_, _) => [0.0, 0.0])
    survey = half.with_shots(half.moved(600, 6).shots)
    whole = summary_of(survey)
    expect whole == "ground 288, unknown 7,200, open land 144"
    expect summary_of(survey, "--tile 64") == whole
  })
}
