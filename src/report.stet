// The summary that's printed once a map is saved.
import ./classes { Class }
import ./draft { Draft }
import ./inks { Ink }

pub fn summary(draft: Draft) -> Text {
  points = Class.all.map(class => (class.label, draft.census.of(class)))
  areas = Ink.all.map(ink => (ink.label, draft.picture.square_meters(ink)))
  section("points", points) + section("square meters", areas)
}

fn section(title: Str, rows: [(Str, Int)]) -> Text {
  total = rows.sum(((_, count)) => count)
  var text = "{title.pad_end(26)}{total.with_commas().pad_start(14)}\n"
  for (label, count) in rows {
    percent = (100.0 * F64(count) / F64(total)).to_fixed(1)
    text.add("  {label.pad_end(24)}{count.with_commas().pad_start(14)}{percent.pad_start(7)}%\n")
  }

  text
}
