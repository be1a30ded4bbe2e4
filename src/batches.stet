// Chooses the trays that a report shows.
import ./egg { Egg }
import ./incubator { Incubator }

// The eggs that were loaded in a tray, wherever they are now.
pub data Batch { tray: Str, eggs: [Egg] }

// Returns the batch of each loaded tray, in the order of the log.
pub fn all(incubator: Incubator) -> List<Batch> {
  var batches = List<Batch>()
  for name, tray in incubator.trays {
    if tray.was_loaded() {
      batches.push(Batch { tray: name, eggs: tray.batch(incubator.eggs) })
    }
  }

  batches
}
