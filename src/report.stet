// Lays out the report. The totals come last, so that they're what stays on the screen.
import unicode
import ./egg { Egg }
import ./totals { Totals }
import ./tray { Tray }
import ./view { Place }

pub fn write<E>(trays: Map<Text, Tray>, add: fn([u8]) fails E) {
  if trays.is_empty() { return add("No trays are loaded.\n") }

  for name, loaded_tray in trays {
    add("Tray {name}\n")
    for home, loaded_egg in loaded_tray.eggs { add(history(home, loaded_egg)) }
    add("\n")
  }

  add(summary(trays))
}

fn history(home: Place, egg: Egg) -> Text {
  var text = "  Egg {home.egg_name()}: {egg.outcome().name}\n"
  for event in egg.history {
    date = if event.stamp.date is some(day) { day.text() } else { "no date" }
    place = "row {event.seen_at.row}, position {event.seen_at.position}"
    text.add("    {date.pad_end(10)}  {event.action.name.pad_end(10)}  ")
    text.add("{place} (line {event.stamp.line})\n")
  }

  text
}

fn summary(trays: Map<Text, Tray>) -> Text {
  var rows: List<List<Text>> = [
    ["Tray", "Loaded", "Hatched", "Infertile", "Dead", "Removed", "Incubating", "Hatch rate"],
  ]
  for name, loaded_tray in trays { rows.push(summary_row(name, Totals.of_tray(loaded_tray))) }
  if trays.size > 1 { rows.push(summary_row("All trays", Totals.of_trays(trays))) }
  unicode.format_table(rows, [:left, :right, :right, :right, :right, :right, :right, :right])
}

fn summary_row(name: Str, counts: Totals) -> List<Text> {
  // Rounding down keeps 100% for a tray in which every egg hatched.
  percent = 100 * counts.hatched / counts.loaded()
  [
    name,
    "{counts.loaded()}",
    "{counts.hatched}",
    "{counts.infertile}",
    "{counts.dead}",
    "{counts.removed}",
    "{counts.incubating}",
    "{percent}%",
  ]
}
