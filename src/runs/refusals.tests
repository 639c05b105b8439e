// Surveys that are refused, and the last map, which stays.
import server/scenarios { CommandResult, run_command, write_file }
import ../las_files { Shot, grid, grid_and_heights, meter, wkt }
import ../main { with_tool }
import ./fields { field, level, wood }
import ./tool { drawn, refusal, saved, saved_map, write_two_slopes }

test "a survey that can't be drawn leaves the last map as it was" with scenarios {
  with_tool(() => {
    _ = run_command("sample -o a.las --side 8")
    (_, png, world_file) = drawn("a.las")
    var file = saved("a.las")
    write_file("short.las", file[..file.size - 1])
    expect run_command("draw -o out a.las short.las")
      == refusal("short.las: it ends before its last point")
    expect run_command("draw -o out a.las b.las") == refusal("\"b.las\": no such file or folder")

    file.store_le32(227, 2_000_000_000)
    write_file("stray.las", file)
    expect run_command("draw -o out stray.las --max-area 100") == refusal(
      "the points reach from 500000, 6600000 to 20500001, 6600008, "
        + "so look for a stray point or file, or else raise --max-area"
    )

    var far = copy file
    far.store_le32(far.size - 12, 0x7fff_ffff)
    write_file("far.las", far)
    expect run_command("draw -o out a.las far.las")
      == refusal("far.las: it has a point whose coordinates aren't on Earth")

    file.store_le32(107, 0)
    write_file("empty.las", file[..227])
    expect run_command("draw -o out empty.las") == refusal("there are no points to draw")
    expect (saved("out/map.png"), saved("out/map.pgw")) == (png, world_file)
  })
}

test "a file that's named twice, is a byte short, has a stray point or is all water says so"
    with scenarios {
  with_tool(() => {
    file = level(16).as_in_examples().las()
    stray = Shot { x: 4096, y: 4096, height: 0.0, class: 1 }
    write_file("west.las", file)
    write_file("east.las", level(8).moved(24, 0).as_in_examples().las())
    write_file("short.las", file[..file.size - 1])
    write_file("stray.las", level(16).with_shots([stray]).as_in_examples().las())
    write_file("water.las", level(4).with_middle(4, 0.0, 9).as_in_examples().las())
    for (arguments, reason) in [
      ("west.las east.las ./west.las", "twice"),
      ("short.las", "last point"),
      ("stray.las --max-area 16", "--max-area"),
      ("water.las", "no points"),
    ] {
      result = run_command("draw {arguments} --out map")
      expect (result.exit_code, result.stdout) == (1, "") and result.stderr.contains(reason)
    }
  })
}

test "a download that stopped halfway is refused, though its file has the full size"
    with scenarios {
  with_tool(() => {
    _ = run_command("sample -o a.las --side 20")
    var file = saved("a.las")
    half = file.size / 2
    file[half..].fill(0)
    write_file("a.las", file)
    expect run_command("draw -o out a.las")
      == refusal("a.las: some of its points are blank, as after an unfinished download or copy")
  })
}

fn not_in_meters(name: Str) -> CommandResult {
  refusal(
    "{name}: its positions or heights are in another unit, so it has to be converted to meters"
  )
}

test "a survey in feet or degrees is refused, and the last map stays as it was" with scenarios {
  with_tool(() => {
    write_file("west.las", las_files.of(wood().shots, before: [wkt(grid(meter))]))
    (_, png, world_file) = drawn("west.las")

    thicket = field(16, 16, (_, _) => [0.0, 3.0, 4.0]).shots
    feet = grid(`"US survey foot",0.304800609601219`)
    write_file("feet.las", las_files.of(thicket, before: [wkt(feet)]))
    expect run_command("draw -o out feet.las") == not_in_meters("feet.las")

    write_file("degrees.las", las_files.of(thicket, before: [wkt(las_files.degrees)]))
    expect run_command("draw -o out degrees.las") == not_in_meters("degrees.las")

    east = thicket.map(shot => Shot { ..shot, x: shot.x + 16 })
    write_file("east.las", las_files.of(east, before: [
      wkt(grid_and_heights(meter, `"foot",0.3048`)),
    ]))
    expect run_command("draw -o out west.las east.las") == not_in_meters("east.las")
    expect (saved("out/map.png"), saved("out/map.pgw")) == (png, world_file)
  })
}

test "a refused run leaves the last map's lines too" with scenarios {
  with_tool(() => {
    write_two_slopes()
    _ = drawn("a.las --lines")
    before = saved_map()
    write_file("short.las", saved("b.las")[..300])
    write_file("water.las", level(4).with_middle(4, 0.0, 9).las())
    write_file("far.las", wood().moved(200_000, 0).las())
    for files in ["short.las", "missing.las", "water.las", "a.las far.las --max-area 1"] {
      for option in ["", "--lines"] {
        expect run_command("draw -o out {files} {option}").exit_code == 1 and saved_map() == before
      }
    }

    expect run_command("draw -o out b.las --lines --contours 0.1").exit_code == 2
    expect saved_map() == before and before.all(file => file is not none)
  })
}
