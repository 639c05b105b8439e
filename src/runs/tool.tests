// The tests in this folder run the real main on a simulated machine, inside `with_tool`. These
// helpers draw a map there, and read what it saved.
import server/scenarios { CommandResult, read_file_bytes, run_command, write_file }
import ../dxf_files { Drawn }
import ./fields { Field, field }
import ./summaries { brief, rows_in }

pub fn saved(path: Str) -> List<u8> { read_file_bytes(path) else panic("{path} should be there") }

pub fn saved_map() -> [List<u8>?; 3] {
  [read_file_bytes("out/map.png"), read_file_bytes("out/map.pgw"), read_file_bytes("out/map.dxf")]
}

pub fn refusal(message: Str) -> CommandResult {
  CommandResult { exit_code: 1, stderr: "forestmap: {message}\n" }
}

// Draws into the folder `out`, and returns all that comes of it.
pub fn drawn(arguments: Str) -> (Text, List<u8>, List<u8>) {
  result = run_command("draw -o out {arguments}")
  expect (result.exit_code, result.stderr) == (0, "")
  (result.stdout, saved("out/map.png"), saved("out/map.pgw"))
}

// Draws with no contours, and returns the rows of the summary that aren't totals or zero.
pub fn parts_drawn(arguments: Str) -> Text {
  brief(rows_in(drawn("--contours 1000 {arguments}").0).filter(row => not row.is_total))
}

pub fn summary_of(survey: Field, options: Str = "") -> Text {
  write_file("a.las", survey.las())
  parts_drawn("a.las {options}")
}

// Returns the rows of the summary that aren't zero, without their percentages, and the lines.
pub fn drawn_with_lines(survey: Field, options: Str) -> (Text, List<Drawn>) {
  write_file("a.las", survey.las())
  (summary, png, world_file) = drawn("a.las {options} --lines")
  found = dxf_files.lines_in(saved("out/map.dxf"))

  // Without the option, all else is the same, and the old lines are removed.
  (shorter, plain_png, plain_world_file) = drawn("a.las {options}")
  expect summary.starts_with(shorter + "lines ") and summary.count("\n") == shorter.count("\n") + 5
  expect (png, world_file) == (plain_png, plain_world_file)
  expect read_file_bytes("out/map.dxf") is none

  (brief(rows_in(summary)), found)
}

// Two small slopes with a contour each, whose pictures, places and lines all differ.
pub fn write_two_slopes() {
  write_file("a.las", field(14, 14, (x, _) => [2.3 + 0.1 * F64(x)]).las())
  write_file("b.las", field(15, 15, (_, y) => [2.3 + 0.1 * F64(y)]).las())
}
