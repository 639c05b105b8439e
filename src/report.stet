// The summary that's printed once a map is saved.
import ./classes { Class }
import ./draft { Draft }
import ./dxf { Layer }
import ./inks { Ink }
import ./lines { Totals }

pub fn summary(draft: Draft) -> Text {
  points = Class.all.map(class => (class.label, draft.census.of(class)))
  areas = Ink.all.map(ink => (ink.label, draft.picture.square_meters(ink)))
  section("points", points) + section("square meters", areas)
}

pub fn lines_section(totals: Totals) -> Text {
  var text = "{row("lines", Layer.all.sum(layer => totals.of(layer).count))}\n"
  for layer in Layer.all {
    total = totals.of(layer)
    meters = total.meters.round().to_int() else panic("a length is finite")
    text.add("{row("  {layer.label}", total.count)}{meters.with_commas().pad_start(10)} m\n")
  }

  text
}

fn section(title: Str, rows: [(Str, Int)]) -> Text {
  total = rows.sum(((_, count)) => count)
  var text = "{row(title, total)}\n"
  for (label, count) in rows {
    percent = (100.0 * F64(count) / F64(total)).to_fixed(1)
    text.add("{row("  {label}", count)}{percent.pad_start(7)}%\n")
  }

  text
}

fn row(label: Str, count: Int) -> Text { label.pad_end(26) + count.with_commas().pad_start(14) }
