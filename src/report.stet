// Lays out the report.
import ./egg { Egg }
import ./tray { Tray }
import ./view { Place }

pub fn write<E>(trays: Map<Text, Tray>, add: fn([u8]) fails E) {
  if trays.is_empty() { return add("No trays are loaded.\n") }

  for name, loaded_tray in trays {
    add("Tray {name}\n")
    for home, loaded_egg in loaded_tray.eggs { add(history(home, loaded_egg)) }
    add("\n")
  }
}

fn history(home: Place, egg: Egg) -> Text {
  var text = "  Egg {home.egg_name()}: {egg.outcome().name}\n"
  for event in egg.history {
    date = if event.stamp.date is some(day) { day.text() } else { "no date" }
    place = "row {event.seen_at.row}, position {event.seen_at.position}"
    text.add("    {date.pad_end(10)}  {event.action.name.pad_end(10)}  ")
    text.add("{place} (line {event.stamp.line})\n")
  }

  text
}
