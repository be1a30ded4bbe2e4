// Chooses the trays that a report shows.
import ./egg { Egg }
import ./incubator { Incubator, eggs_count_where_they_were_loaded }

// The eggs that were loaded in a tray, wherever they are now.
pub data Batch { tray: Str, eggs: [Egg] }

// The batches for a report. `is_named` says whether the keeper chose them.
pub data Selection { batches: List<Batch>, is_named: Bool }

pub type BadName = unknown_tray(Text) | set_up_empty(Text)
pub data BadNames { mistakes: List<BadName> }

spec fn is_loaded(incubator: Incubator, name: Text) -> Bool {
  incubator.eggs.any(egg => egg.was_loaded_in(name))
}

// Says whether the batch has every egg whose history begins in its tray, in order, and no other.
pub spec fn Batch.is_from(self, eggs: [Egg]) -> Bool {
  @eggs == eggs.filter(egg => egg.was_loaded_in(@tray))
}

// Selects the trays that the keeper named, or all of them if there are no names.
pub fn select(incubator: Incubator, names: Set<Text>) -> Selection {
  if names.is_empty() {
    return Selection { batches: all(incubator), is_named: false }
  }

  Selection { batches: named(incubator, names), is_named: true }
}

// Returns the batch of each loaded tray, in the order of the log.
pub fn all(incubator: Incubator) -> List<Batch> {
  claim result.map(batch => batch.tray)
    == incubator.trays.keys().filter(name => is_loaded(incubator, name))
  claim every batch in result { batch.is_from(incubator.eggs) }

  var batches = List<Batch>()
  for name, tray in incubator.trays {
    proof eggs_count_where_they_were_loaded(incubator, name)
    if tray.was_loaded() {
      batches.push(Batch { tray: name, eggs: tray.batch(incubator.eggs) })
    }
  }

  batches
}

// Returns the batches of the named trays, in the order of the names.
pub fn named(incubator: Incubator, names: Set<Text>) -> List<Batch> {
  claim succeeds == every name in names { is_loaded(incubator, name) }
  claim if succeeds { result.map(batch => batch.tray) == names.keys() }
  claim if succeeds {
    every batch in result { batch.is_from(incubator.eggs) }
  }

  var batches = List<Batch>(), mistakes = List<BadName>()
  for name in names {
    proof if incubator.trays.has(name) { eggs_count_where_they_were_loaded(incubator, name) }
    match incubator.trays.get(name) {
      none => mistakes.push(:unknown_tray(name))
      some(tray) if not tray.was_loaded() => mistakes.push(:set_up_empty(name))
      some(tray) => batches.push(Batch { tray: name, eggs: tray.batch(incubator.eggs) })
    }
  }

  if not mistakes.is_empty() { fail BadNames { mistakes } }
  batches
}

// Naming a tray never changes its eggs or their histories, from which its counts are made.
pub proof fn named_trays_are_as_in_the_full_report(incubator: Incubator, names: Set<Text>) {
  claim if named(incubator, names) returns chosen {
    every batch in chosen { all(incubator).has(batch) }
  }
}
