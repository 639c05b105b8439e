// Reads the summary that a run prints.

// A row that isn't a total is a part of the last one that is. Only lines have `meters`.
pub data Row { label: Text, count: Int, meters: Int?, is_total: Bool }

pub fn rows_in(summary: Str) -> List<Row> {
  summary.lines().map(line => {
    words = line.words().list()
    at = words.find_where(word => word[0].is_digit()) else panic("a row has a count")
    Row {
      label: words[..at].join(" "),
      count: number_in(words[at]),
      meters: if words.last() == "m" { number_in(words[at + 1]) } else { none },
      is_total: not line.starts_with(" "),
    }
  })
}

fn number_in(word: Str) -> Int {
  word.replace(",", "").to_int() else panic("{word} is a number")
}

// The summary can't have lines, since those repeat some labels.
pub fn counts_in(summary: Str) -> Map<Text, Int> {
  Map.of(rows_in(summary), row => (copy row.label, row.count))
}

// Puts the rows that aren't zero on one line.
pub fn brief(rows: [Row]) -> Text {
  rows
    .filter(row => row.count != 0)
    .map(row => {
      length = if row.meters is some(meters) { " {meters.with_commas()} m" } else { "" }
      "{row.label} {row.count.with_commas()}{length}"
    })
    .join(", ")
}

expect brief(rows_in("points  1,200\n  canopy  0  0.0%\n  index contours  2  1,031 m\n"))
  == "points 1,200, index contours 2 1,031 m"
