// These tests run the real main on a simulated machine.
import server/scenarios { CommandResult, read_file_bytes, run_command }
import ./las

fn with_tool(scene: fn()) { scenarios.run(main, autostart: false, scene) }

fn saved(path: Str) -> List<u8> { read_file_bytes(path) else panic("{path} should be there") }

test "a sample is a LAS file that holds the points that it reports" with scenarios {
  with_tool(() => {
    expect run_command("sample -o a.las --side 20 --density 3")
      == CommandResult { stdout: "1,200 points\n" }
    file = saved("a.las")
    header = las.read_header(file, file.size)
    expect header.point_count == 1200
    last = header.read_point(file.last_items(header.record_size)) else panic("it isn't withheld")
    expect (last.cell_x(), last.cell_y()) == (500_019, 6_600_019)
  })
}
