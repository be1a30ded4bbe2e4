// Lays out the report. The totals come last, so that they're what stays on the screen.
import unicode
import ./egg { Egg }
import ./incubator { Incubator }
import ./totals { Totals }

pub fn write<E>(incubator: Incubator, add: fn([u8]) fails E) {
  if incubator.eggs.is_empty() { return add("No trays are loaded.\n") }

  for name, tray in incubator.trays {
    if not tray.was_loaded() { continue }
    add("Tray {name}\n")
    for loaded_egg in tray.batch(incubator.eggs) { add(history(loaded_egg)) }
    add("\n")
  }

  add(summary(incubator))
}

fn history(egg: Egg) -> Text {
  loaded_at = egg.loaded_at()
  var text = "  Egg {loaded_at.place.egg_name()}: {egg.outcome().name}\n"
  for event in egg.history {
    date = if event.stamp.date is some(day) { day.text() } else { "no date" }
    (verb, place) = match event.change {
      :moved(to) => ("moved", "{event.seen_at.text()} to {to.text()}")
      :marked(action) if event.seen_at.tray != loaded_at.tray => (action.name, event.seen_at.text())
      :marked(action) => (action.name, event.seen_at.place.text())
    }

    text.add("    {date.pad_end(10)}  {verb.pad_end(10)}  ")
    text.add("{place} (line {event.stamp.line})\n")
  }

  text
}

fn summary(incubator: Incubator) -> Text {
  var rows: List<List<Text>> = [
    ["Tray", "Loaded", "Hatched", "Infertile", "Dead", "Removed", "Incubating", "Hatch rate"],
  ]
  for name, tray in incubator.trays {
    if tray.was_loaded() {
      rows.push(summary_row(name, Totals.of(tray.batch(incubator.eggs))))
    }
  }

  if incubator.trays.count((_, tray) => tray.was_loaded()) > 1 {
    rows.push(summary_row("All trays", Totals.of(incubator.eggs)))
  }

  unicode.format_table(rows, [:left, :right, :right, :right, :right, :right, :right, :right])
}

fn summary_row(name: Str, counts: Totals) -> List<Text> {
  // Rounding down keeps 100% for a tray in which every egg hatched.
  percent = 100 * counts.hatched / counts.loaded()
  [
    name,
    "{counts.loaded()}",
    "{counts.hatched}",
    "{counts.infertile}",
    "{counts.dead}",
    "{counts.removed}",
    "{counts.incubating}",
    "{percent}%",
  ]
}
