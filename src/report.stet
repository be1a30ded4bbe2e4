// Lays out the report. The totals come last, so that they're what stays on the screen.
import unicode
import ./batches { Batch }
import ./egg { Egg }
import ./totals { Totals }

// With several trays, the totals end with their sum, in a row called `sum_label`.
pub fn write<E>(shown: [Batch], sum_label: Str, add: fn([u8]) fails E) {
  if shown.is_empty() { return add("No trays are loaded.\n") }

  for batch in shown {
    add("Tray {batch.tray}\n")
    for loaded_egg in batch.eggs { add(history(loaded_egg)) }
    add("\n")
  }

  add(summary(shown, sum_label))
}

fn history(egg: Egg) -> Text {
  loaded_at = egg.loaded_at()
  var text = "  Egg {loaded_at.place.egg_name()}: {egg.outcome().name}\n"
  for event in egg.history {
    date = if event.stamp.date is some(day) { day.text() } else { "no date" }
    (verb, place) = match event.change {
      :moved(to) => ("moved", "{event.seen_at.text()} to {to.text()}")
      :marked(action) if event.seen_at.tray != loaded_at.tray => (action.name, event.seen_at.text())
      :marked(action) => (action.name, event.seen_at.place.text())
    }

    text.add("    {date.pad_end(10)}  {verb.pad_end(10)}  ")
    text.add("{place} (line {event.stamp.line})\n")
  }

  text
}

fn summary(shown: [Batch], sum_label: Str) -> Text {
  var rows: List<List<Text>> = [
    ["Tray", "Loaded", "Hatched", "Infertile", "Dead", "Removed", "Incubating", "Hatch rate"],
  ]
  for batch in shown { rows.push(summary_row(batch.tray, Totals.of(batch.eggs))) }
  if shown.size > 1 { rows.push(summary_row(sum_label, Totals.of_batches(shown))) }

  unicode.format_table(rows, [:left, :right, :right, :right, :right, :right, :right, :right])
}

fn summary_row(name: Str, counts: Totals) -> List<Text> {
  // Rounding down keeps 100% for a tray in which every egg hatched.
  percent = 100 * counts.hatched / counts.loaded()
  [
    name,
    "{counts.loaded()}",
    "{counts.hatched}",
    "{counts.infertile}",
    "{counts.dead}",
    "{counts.removed}",
    "{counts.incubating}",
    "{percent}%",
  ]
}
