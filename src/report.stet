// Lays out the report. The totals come last, so that they're what stays on the screen.
import unicode
import ./batches { Selection }
import ./egg { Egg }
import ./totals { Totals }

pub fn write<E>(selection: Selection, add: fn([u8]) fails E) {
  if selection.batches.is_empty() { return add("No trays are loaded.\n") }

  for batch in selection.batches {
    add("Tray {batch.tray}\n")
    for loaded_egg in batch.eggs { add(history(loaded_egg)) }
    add("\n")
  }

  add(summary(selection))
}

fn history(egg: Egg) -> Text {
  loaded_at = egg.loaded_at()
  var text = "  Egg {loaded_at.place.egg_name()}: {egg.outcome().name}\n"
  for event in egg.history {
    date = if event.stamp.date is some(day) { day.text() } else { "no date" }
    (verb, place) = match event.change {
      :moved(to) => ("moved", "{event.seen_at.text()} to {to.text()}")
      :marked(action) if event.seen_at.tray != loaded_at.tray => (action.name, event.seen_at.text())
      :marked(action) => (action.name, event.seen_at.place.text())
    }

    text.add("    {date.pad_end(10)}  {verb.pad_end(10)}  ")
    text.add("{place} (line {event.stamp.line})\n")
  }

  text
}

// With several trays, the totals end with their sum.
fn summary(selection: Selection) -> Text {
  shown = selection.batches
  sum_label = if selection.is_named { "Together" } else { "All trays" }
  var rows: List<List<Text>> = [
    ["Tray", "Loaded", "Hatched", "Infertile", "Dead", "Removed", "Incubating", "Hatch rate"],
  ]
  for batch in shown { rows.push(summary_row(batch.tray, Totals.of(batch.eggs))) }
  if shown.size > 1 { rows.push(summary_row(sum_label, Totals.of_batches(shown))) }

  unicode.format_table(rows, [:left, :right, :right, :right, :right, :right, :right, :right])
}

fn summary_row(name: Str, counts: Totals) -> List<Text> {
  // Rounding down keeps 100% for a tray in which every egg hatched.
  percent = 100 * counts.hatched / counts.loaded()
  [
    name,
    "{counts.loaded()}",
    "{counts.hatched}",
    "{counts.infertile}",
    "{counts.dead}",
    "{counts.removed}",
    "{counts.incubating}",
    "{percent}%",
  ]
}
