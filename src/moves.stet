// Moves eggs between positions. A move is checked in full before any of it takes effect.
part of incubator

// Says whether the egg that was seen at `source` is now seen at `target`, and has just that move
// added to its history.
spec fn Incubator.has_carried(
  self,
  before: Incubator,
  source: Spot,
  target: Spot,
  stamp: Stamp,
) -> Bool {
  before.id_at(source.tray.value, source.place) is some(id)
    and @id_at(target.tray.value, target.place) == id
    and gained(before.eggs.get(id), @eggs.get(id), move_event(source, target, stamp))
}

spec fn move_event(from: Spot, to: Spot, stamp: Stamp) -> Event {
  Event { change: :moved(Box.of(to)), stamp, seen_at: from }
}

spec fn Incubator.can_move(self, from: Half, to: Half) -> Bool {
  @trays.get(from.tray) is some(source)
    and source.can_write(@eggs, from.row, from.codes)
    and @trays.get(to.tray) is some(target)
    and (if from.tray == to.tray and from.row == to.row {
      target.can_refill(@eggs, to.row, to.codes, from.codes)
    } else {
      target.can_write(@eggs, to.row, to.codes)
    })
    and 0 < from.codes.count_of(:lifted) == to.codes.count_of(:put_down)
}

spec fn has_code(half: Half, name: Str, place: Place, code: Code) -> Bool {
  name == half.tray and place.row == half.row and half.codes.get(place.position - 1) == code
}

// Says whether the left half's entries have landed, and the first egg that it lifts has gone to the
// right half's first m, the second to its second, and so on. No other egg or position has changed.
spec fn Incubator.is_after_move(
  self,
  before: Incubator,
  from: Half,
  to: Half,
  stamp: Stamp,
) -> Bool {
  before.trays.get(from.tray) is some(source)
    and before.trays.get(to.tray) is some(target)
    and source.has_entries(before.eggs, @eggs, from.row, from.codes, stamp)
    and every left in 0..from.codes.size {
      every right in 0..to.codes.size {
        if from.codes[left] is :lifted
            and to.codes[right] is :put_down
            and from.codes[..left].count_of(:lifted) == to.codes[..right].count_of(:put_down) {
          @has_carried(
            before,
            source.spot(Place { row: from.row, position: left + 1 }),
            target.spot(Place { row: to.row, position: right + 1 }),
            stamp,
          )
        }
      }
    }
    and every name: Text, place: Place {
      has_code(to, name, place, :put_down)
        or @id_at(name, place)
          == if has_code(from, name, place, :lifted) { none } else { before.id_at(name, place) }
    }
    and every id, was in before.eggs {
      @eggs.get(id) == was or source.marks(id, from.row, from.codes) or any place: Place {
        has_code(from, from.tray, place, :lifted) and source.id_at(place) == id
      }
    }
}

fn Incubator.move(edit self, from: Half, to: Half, stamp: Stamp) {
  claim succeeds == (old self).can_move(from, to)
  claim if fails { identical(self, old self) }
  claim if succeeds { @is_after_move(old self, from, to, stamp) }
  claim @only_moved(old self, from.tray, to.tray, stamp)

  (sources, targets) = @check_move(from, to, stamp.line)
  @trays[from.tray].record_row(edit @eggs, from.row, from.codes, stamp)

  spec marked = self
  @carry(from.tray, sources, to.tray, targets, stamp)
  proof no_egg_is_both_marked_and_carried(old self, marked, self, from, sources, to, targets, stamp)
}

// Returns the places where eggs are lifted, and those where they're put down.
fn Incubator.check_move(self, from: Half, to: Half, line: Int) -> (List<Place>, List<Place>) {
  claim succeeds == @can_move(from, to)
  claim if succeeds {
    lists_places(result.0, from, :lifted) and lists_places(result.1, to, :put_down)
  }

  source = @trays.get(from.tray) else fail Impossible.unknown_tray(from.tray)
  source.check_row(@eggs, from.row, from.codes) catch e { fail Impossible.in_tray(from.tray, e) }

  target = @trays.get(to.tray) else fail Impossible.unknown_tray(to.tray)
  {
    if from.tray == to.tray and from.row == to.row {
      target.check_refill(@eggs, to.row, to.codes, from.codes, line)
    } else {
      target.check_row(@eggs, to.row, to.codes)
    }
  } catch e {
    fail Impossible.in_tray(to.tray, e)
  }

  sources = places_with(from, :lifted)
  targets = places_with(to, :put_down)
  if sources.is_empty() or sources.size != targets.size {
    fail Impossible.unmatched_move(sources.size, targets.size)
  }

  (sources, targets)
}

// Returns the places that have this code, from left to right.
fn places_with(half: Half, wanted: Code) -> List<Place> {
  claim lists_places(result, half, wanted)

  var places = List<Place>()
  for index, code in half.codes {
    if code == wanted { places.push(Place { row: half.row, position: index + 1 }) }
  }

  places
}

spec fn lists_places(places: [Place], half: Half, wanted: Code) -> Bool {
  places.size == half.codes.count_of(wanted)
    and places.all_distinct(place => place)
    and every place: Place {
      places.has(place) == has_code(half, half.tray, place, wanted)
    }
    and every index, code in half.codes {
      code != wanted
        or places.get(half.codes[..index].count_of(wanted))
          == Place { row: half.row, position: index + 1 }
    }
}

spec fn Incubator.can_move_all(self, from: Str, to: Str) -> Bool {
  from != to
    and @trays.get(from) is some(source)
    and @trays.get(to) is some(target)
    and source.view.shape() == target.view.shape()
    and any place: Place { source.is_occupied(@eggs, place) }
    and every place: Place {
      not (source.is_occupied(@eggs, place) and target.is_occupied(@eggs, place))
    }
}

// Says whether each egg of `from` has gone to the same place in `to`, and no other has changed.
spec fn Incubator.is_after_move_all(
  self,
  before: Incubator,
  from: Str,
  to: Str,
  stamp: Stamp,
) -> Bool {
  before.trays.get(from) is some(source)
    and before.trays.get(to) is some(target)
    and every place: Place {
      if source.is_occupied(before.eggs, place) {
        @has_carried(before, source.spot(place), target.spot(place), stamp)
          and @id_at(from, place) is none
      } else {
        @id_at(from, place) == source.id_at(place) and @id_at(to, place) == target.id_at(place)
      }
    }
    and every id, was in before.eggs {
      @eggs.get(id) == was or (source.has(id) and was.is_in_tray())
    }
}

fn Incubator.move_all(edit self, from: Str, to: Str, stamp: Stamp) {
  claim succeeds == (old self).can_move_all(from, to)
  claim if fails { identical(self, old self) }
  claim if succeeds { @is_after_move_all(old self, from, to, stamp) }
  claim @only_moved(old self, from, to, stamp)

  source = @trays.get(from) else fail Impossible.unknown_tray(from)
  target = @trays.get(to) else fail Impossible.unknown_tray(to)
  if from == to { fail Impossible.same_tray(from) }
  places = source.occupied_places(@eggs)
  if places.is_empty() { fail Impossible.nothing_to_move(from) }

  // This shows that the tray holds an egg, as `can_move_all` requires.
  prove places.has(places[0]) and source.is_occupied(@eggs, places[0])
  if source.view.shape() != target.view.shape() {
    fail Impossible.different_shapes(from, source.view.shape(), to, target.view.shape())
  }

  for place in places {
    target.check(@eggs, place, :put_down) catch e { fail Impossible.in_tray(to, e) }
  }

  @carry(from, places, to, places, stamp)
}

// Says whether a move has left alone the date, the trays' order and facing, and every other tray.
spec fn Incubator.only_moved(self, before: Incubator, from: Str, to: Str, stamp: Stamp) -> Bool {
  @today == before.today
    and @trays.keys() == before.trays.keys()
    and every name, was in before.trays {
      @trays.get(name) is some(now)
        and now.view == was.view
        and (name == from or name == to or now == was)
    }
    and @eggs.size == before.eggs.size
    and keeps_histories(before.eggs, @eggs, stamp)
}

// Says whether the egg at each source has gone to the target with the same index, and no other egg
// or position has changed.
spec fn Incubator.is_after_carry(
  self,
  before: Incubator,
  from: Str,
  sources: [Place],
  to: Str,
  targets: [Place],
  stamp: Stamp,
) -> Bool {
  before.trays.get(from) is some(source)
    and before.trays.get(to) is some(target)
    and sources.size == targets.size
    and every index in 0..sources.size {
      @has_carried(before, source.spot(sources[index]), target.spot(targets[index]), stamp)
    }
    and every name: Text, place: Place {
      (name == to and targets.has(place))
        or @id_at(name, place)
          == if name == from and sources.has(place) { none } else { before.id_at(name, place) }
    }
    and every id, was in before.eggs {
      @eggs.get(id) == was or any place in sources { before.id_at(from, place) == id }
    }
}

// Says whether each source has an egg, and each target will have room once those are lifted.
spec fn Incubator.can_carry(self, from: Str, sources: [Place], to: Str, targets: [Place]) -> Bool {
  @trays.get(from) is some(source)
    and @trays.get(to) is some(target)
    and sources.size == targets.size
    and sources.all_distinct(place => place)
    and targets.all_distinct(place => place)
    and every place in sources { source.is_occupied(@eggs, place) }
    and every place in targets {
      target.view.shape().has(place)
        and (not target.is_occupied(@eggs, place) or (from == to and sources.has(place)))
    }
}

// Every egg is lifted before any is put down, so the sources and the targets may overlap.
fn Incubator.carry(
  edit self,
  from: Str,
  sources: [Place],
  to: Str,
  targets: [Place],
  stamp: Stamp,
) {
  proved require @can_carry(from, sources, to, targets)
  claim @is_after_carry(old self, from, sources, to, targets, stamp)
  claim @only_moved(old self, from, to, stamp)

  ids = @trays[from].lift(sources, stamp.line)
  spec lifted = @trays
  proof lifted_eggs_are_in_no_tray(old self, lifted, from, sources, to, targets, ids)

  @trays[to].put_down(targets, ids)
  proof putting_down_displaces_no_egg(old self, lifted, @trays, to, targets, ids)

  source = @trays[from]
  target = @trays[to]
  record_moves(edit @eggs, ids, source, sources, target, targets, stamp)
  proof histories_only_gain_the_move(old @eggs, @eggs, ids, source, sources, target, targets, stamp)
}

fn record_moves(
  edit eggs: List<Egg>,
  ids: [Size],
  from: Tray,
  sources: [Place],
  to: Tray,
  targets: [Place],
  stamp: Stamp,
) {
  proved require ids.size == sources.size == targets.size and ids.all_distinct(id => id)
  proved require every id in ids { id < eggs.size and eggs[id].is_in_tray() }
  claim has_recorded_moves(old eggs, eggs, ids, from, sources, to, targets, stamp)

  for index, id in ids {
    invariant every other, was in old eggs { ids[..index].has(other) or eggs[other] == was }

    eggs[id].record_move(stamp, from.spot(sources[index]), to.spot(targets[index]))
  }
}

// Says whether each of these eggs has just its move added to its history, and no other has changed.
spec fn has_recorded_moves(
  before: [Egg],
  after: [Egg],
  ids: [Size],
  from: Tray,
  sources: [Place],
  to: Tray,
  targets: [Place],
  stamp: Stamp,
) -> Bool {
  after.size == before.size
    and ids.size == sources.size == targets.size
    and every index, id in ids {
      event = move_event(from.spot(sources[index]), to.spot(targets[index]), stamp)
      gained(before.get(id), after.get(id), event)
    }
    and every id, was in before { ids.has(id) or after[id] == was }
}
