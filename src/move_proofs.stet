// The lemmas behind the claims in moves.stet. None of this runs.
//
// Partway through a move, the Incubator's own claims don't hold, so a lemma about that moment takes
// its trays or its eggs by themselves.
part of incubator

// The left half has one code for each egg. So carrying some eggs leaves the entries of the others
// as they were, and no egg's history gains more than one.
proof fn no_egg_is_both_marked_and_carried(
  before: Incubator,
  marked: Incubator,
  after: Incubator,
  from: Half,
  sources: [Place],
  to: Half,
  targets: [Place],
  stamp: Stamp,
) {
  require before.trays.has(from.tray) and identical(marked.trays, before.trays)
  require lists_places(sources, from, :lifted) and lists_places(targets, to, :put_down)
  require before.trays[from.tray].has_written(before.eggs, marked.eggs, from.row, from.codes, stamp)
  require after.is_after_carry(marked, from.tray, sources, to.tray, targets, stamp)
  require after.only_moved(marked, from.tray, to.tray, stamp)
  claim after.is_after_move(before, from, to, stamp)
  claim keeps_histories(before.eggs, after.eggs, stamp)

  source = before.trays[from.tray]

  // The eggs that are lifted weren't marked.
  prove every place in sources {
    source.id_at(place) is some(id)
      and not source.marks(id, from.row, from.codes)
      and marked.eggs.get(id) == before.eggs.get(id)
  }

  // So each egg changed in at most one of the two steps.
  prove every id in 0..after.eggs.size {
    if source.marks(id, from.row, from.codes) {
      after.eggs[id] == marked.eggs[id]
    } else {
      marked.eggs[id] == before.eggs[id]
    }
  }

  // What each step did therefore holds of the whole move.
  prove keeps_histories(before.eggs, marked.eggs, stamp)
  prove source.has_entries(before.eggs, after.eggs, from.row, from.codes, stamp)
  prove every index in 0..sources.size {
    target = before.trays[to.tray].spot(targets[index])
    after.has_carried(before, source.spot(sources[index]), target, stamp)
  }
}

spec fn only_changes(before: Map<Text, Tray>, after: Map<Text, Tray>, changed: Str) -> Bool {
  before.has(changed) and after.has(changed) and every name: Text {
    name == changed or identical(after.get(name), before.get(name))
  }
}

// Says whether the trays have all the eggs that they had before, apart from `ids`.
spec fn lack_just(trays: Map<Text, Tray>, before: Incubator, ids: [Size]) -> Bool {
  every name: Text { trays.has(name) == before.trays.has(name) } and every name, each in trays {
    every id: Size {
      each.has(id) == (before.trays[name].has(id) and not ids.has(id))
    }
  }
}

// Says whether these places have no egg, or only one that was removed.
spec fn has_room(holder: Tray, eggs: [Egg], places: [Place]) -> Bool {
  every place in places {
    holder.id_at(place) is not some(id) or (id < eggs.size and not eggs[id].is_in_tray())
  }
}

// The lifted eggs were only in their own tray, so they're now in none, and every target has room.
proof fn lifted_eggs_are_in_no_tray(
  before: Incubator,
  lifted: Map<Text, Tray>,
  from: Str,
  sources: [Place],
  to: Str,
  targets: [Place],
  ids: [Size],
) {
  require before.can_carry(from, sources, to, targets) and only_changes(before.trays, lifted, from)
  require lifted[from].has_lifted(before.trays[from], sources, ids)
  claim every id in ids {
    before.trays[from].has(id)
      and id < before.eggs.size
      and before.eggs[id].is_in_tray()
      and before.eggs[id].last_tray() == from
  }

  claim lack_just(lifted, before, ids)
  claim has_room(lifted[to], before.eggs, targets)
}

// A tray only gains an egg that was moved to it, and only forgets one that was removed.
proof fn putting_down_displaces_no_egg(
  before: Incubator,
  lifted: Map<Text, Tray>,
  after: Map<Text, Tray>,
  to: Str,
  targets: [Place],
  ids: [Size],
) {
  require every id in ids { id < before.eggs.size }
  require lack_just(lifted, before, ids) and only_changes(lifted, after, to)
  require has_room(lifted[to], before.eggs, targets)
  require after[to].has_put_down(lifted[to], targets, ids)
  claim every name, each in after {
    every id: Size {
      if each.has(id) {
        if ids.has(id) { name == to } else { before.trays[name].has(id) }
      }
    }
  }

  claim every _, each in after { each.refers_to(before.eggs) }
  claim every name, each in before.trays {
    every id in 0..before.eggs.size {
      if each.has(id) and before.eggs[id].is_in_tray() and not ids.has(id) { after[name].has(id) }
    }
  }

  // This is `refers_to`, in terms of `has`.
  prove every _, each in after {
    every id: Size { not each.has(id) or id < before.eggs.size }
  }
}

// A move only adds to the end of a history, so the egg still counts where it was loaded.
proof fn histories_only_gain_the_move(
  before: [Egg],
  after: [Egg],
  ids: [Size],
  from: Tray,
  sources: [Place],
  to: Tray,
  targets: [Place],
  stamp: Stamp,
) {
  require has_recorded_moves(before, after, ids, from, sources, to, targets, stamp)
  claim every id in ids { after[id].last_tray() == to.name.value }
  claim every id in 0..after.size { after[id].loaded_at() == before[id].loaded_at() }
  claim keeps_histories(before, after, stamp)
}
