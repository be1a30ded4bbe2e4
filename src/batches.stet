// Chooses the trays that a report shows.
import ./egg { Egg }
import ./incubator { Incubator }

// The eggs that were loaded in a tray, wherever they are now.
pub data Batch { tray: Str, eggs: [Egg] }

pub type BadName = unknown(Text) | set_up_empty(Text)
pub data BadNames { mistakes: List<BadName> }

// Returns the batch of each loaded tray, in the order of the log.
pub fn all(incubator: Incubator) -> List<Batch> {
  var batches = List<Batch>()
  for name, tray in incubator.trays {
    if tray.was_loaded() {
      batches.push(Batch { tray: name, eggs: tray.batch(incubator.eggs) })
    }
  }

  batches
}

// Returns the batches of the named trays, in the order of the names.
pub fn named(incubator: Incubator, names: Set<Text>) -> List<Batch> {
  var batches = List<Batch>(), mistakes = List<BadName>()
  for name in names {
    match incubator.trays.get(name) {
      none => mistakes.push(:unknown(name))
      some(tray) if not tray.was_loaded() => mistakes.push(:set_up_empty(name))
      some(tray) => batches.push(Batch { tray: name, eggs: tray.batch(incubator.eggs) })
    }
  }

  if not mistakes.is_empty() { fail BadNames { mistakes } }
  batches
}
