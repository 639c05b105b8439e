// Saving the three files: with something in the way, on a full disk, in a crash and at the same
// time as another run.
import server/scenarios { read_file_bytes, run_command, write_file }
import ../dxf_files
import ../main { with_tool }
import ./fields { field, level }
import ./tool { drawn, parts_drawn, saved, saved_map, write_two_slopes }

test "a run that's refused for a folder in the picture's place leaves the other two files"
    with scenarios {
  option = each("", "--lines")
  with_tool(() => {
    file = level(16).las()
    for name in ["a.las", "map/map.pgw", "map/map.dxf"] { write_file(name, file) }
    write_file("map/map.png/note.txt", "A folder, where the picture should go.")
    result = run_command("draw a.las --out map {option}")
    expect (result.exit_code, result.stdout) == (1, "") and result.stderr.contains("map.png")
    expect (read_file_bytes("map/map.pgw"), read_file_bytes("map/map.dxf")) == (file, file)
    expect parts_drawn("a.las map/map.pgw map/map.dxf") == "ground 768, open land 256"
  })
}

test "if the disk has no room for the picture, the last map stays as it was" with scenarios {
  with_tool(() => {
    for name in ["map.png", "map.pgw", "map.dxf"] { write_file("out/{name}", "old") }
    before = saved_map()

    // That's enough for the scratch file of one point, but not for a picture.
    write_file("b.las", level(1).las())
    scenarios.main_host().edit_disk(disk => { disk.free_bytes = 20 })
    result = run_command("draw -o out b.las")
    expect result.exit_code == 1 and result.stderr.contains("map.png")
    expect saved_map() == before
  })
}

test "if the disk has no room for the lines, the last map stays as it was" with scenarios {
  with_tool(() => {
    write_two_slopes()
    _ = drawn("a.las --lines")
    before = saved_map()

    // That's enough for the scratch files and the picture, but not for 28 contours.
    write_file("b.las", field(15, 15, (x, _) => [0.5 * F64(x)]).las())
    scenarios.main_host().edit_disk(disk => { disk.free_bytes = 6000 })
    result = run_command("draw -o out b.las --lines --contours 0.25")
    expect result.exit_code == 1 and result.stderr.contains("map.dxf")
    expect saved_map() == before
  })
}

test "whatever fails, each file is whole, and is never beside another map's picture"
    with scenarios {
  set_time_limit(120s)
  (last_option, option) = each(("", ""), ("--lines", ""), ("--lines", "--lines"))
  with_tool(() => {
    write_two_slopes()
    _ = drawn("b.las {option}")
    new = saved_map()
    _ = drawn("a.las {last_option}")
    last = saved_map()
    expect last[0] != new[0] and last[1] != new[1]
    if last_option == "--lines" { expect dxf_files.lines_in(saved("out/map.dxf")).size == 1 }

    result = simulate(() => run_command("draw -o out b.las {option}"))
    found = saved_map()
    if result.exit_code == 0 { expect found == new }
    map = if found[0] == last[0] { last } else { new }
    expect found[0] == map[0]
    for at in 1..3 { expect found[at] is none or found[at] == map[at] }
  })
}

test "two runs into one folder leave one's picture, with only its own place and lines"
    with scenarios {
  set_time_limit(120s)
  (first, second) = (each("", "--lines"), each("", "--lines"))
  with_tool(() => {
    write_two_slopes()
    scenarios.check_concurrent("draw -o out a.las {first}", "draw -o out b.las {second}")
  })
}
