// Moves eggs between positions. A move is checked in full before any of it takes effect.
part of incubator

// Says whether the egg that was seen at `source` is now seen at `target`, and has just that move
// added to its history.
spec fn Incubator.has_carried(
  self,
  before: Incubator,
  source: Spot,
  target: Spot,
  stamp: Stamp,
) -> Bool {
  before.id_at(source.tray.value, source.place) is some(id)
    and @id_at(target.tray.value, target.place) == id
    and gained(before.eggs.get(id), @eggs.get(id), Event {
      change: :moved(Box.of(target)),
      stamp,
      seen_at: source,
    })
}

spec fn Incubator.id_at(self, name: Str, place: Place) -> Size? {
  (try @trays.get(name)).id_at(place)
}

spec fn Incubator.can_move(self, from: Half, to: Half) -> Bool {
  left_half = if from.tray == to.tray and from.row == to.row { from.codes } else { [] }
  @trays.get(from.tray) is some(source)
    and source.can_write(@eggs, from.row, from.codes)
    and @trays.get(to.tray) is some(target)
    and target.can_receive(@eggs, to.row, to.codes, left_half)
    and 0 < from.codes.count_of(:lifted) == to.codes.count_of(:put_down)
}

spec fn has_code(half: Half, name: Str, place: Place, code: Code) -> Bool {
  name == half.tray and place.row == half.row and half.codes.get(place.position - 1) == code
}

// Says whether the left half's entries have landed, and the first egg that it lifts has gone to the
// right half's first m, the second to its second, and so on. No other egg or position has changed.
spec fn Incubator.is_after_move(
  self,
  before: Incubator,
  from: Half,
  to: Half,
  stamp: Stamp,
) -> Bool {
  before.trays.get(from.tray) is some(source)
    and before.trays.get(to.tray) is some(target)
    and source.has_entries(before.eggs, @eggs, from.row, from.codes, stamp)
    and every left in 0..from.codes.size {
      every right in 0..to.codes.size {
        if from.codes[left] is :lifted
            and to.codes[right] is :put_down
            and from.codes[..left].count_of(:lifted) == to.codes[..right].count_of(:put_down) {
          @has_carried(
            before,
            source.spot(Place { row: from.row, position: left + 1 }),
            target.spot(Place { row: to.row, position: right + 1 }),
            stamp,
          )
        }
      }
    }
    and every name: Text, place: Place {
      has_code(to, name, place, :put_down)
        or @id_at(name, place)
          == if has_code(from, name, place, :lifted) { none } else { before.id_at(name, place) }
    }
    and every id, was in before.eggs {
      @eggs.get(id) == was or source.marks(id, from.row, from.codes) or any place: Place {
        has_code(from, from.tray, place, :lifted) and source.id_at(place) == id
      }
    }
}

fn Incubator.move(edit self, from: Half, to: Half, stamp: Stamp) {
  source = @trays.get(from.tray) else fail Rejection.not_loaded(from.tray)
  source.check_row(@eggs, from.row, from.codes) catch e { fail Rejection.in_tray(from.tray, e) }

  target = @trays.get(to.tray) else fail Rejection.not_loaded(to.tray)
  is_same_row = from.tray == to.tray and from.row == to.row
  left_half: [Code] = if is_same_row { from.codes } else { [] }
  target.check_receiving_row(@eggs, to.row, to.codes, left_half, stamp.line) catch e {
    fail Rejection.in_tray(to.tray, e)
  }

  sources = places_with(from, :lifted)
  targets = places_with(to, :put_down)
  if sources.is_empty() or sources.size != targets.size {
    fail Rejection.unmatched_move(sources.size, targets.size)
  }

  source.record_row(edit @eggs, from.row, from.codes, stamp)
  @carry(from.tray, sources, to.tray, targets, stamp)
}

fn places_with(half: Half, wanted: Code) -> List<Place> {
  var places = List<Place>()
  for index, code in half.codes {
    if code == wanted { places.push(Place { row: half.row, position: index + 1 }) }
  }

  places
}

spec fn Incubator.can_move_all(self, from: Str, to: Str) -> Bool {
  from != to
    and @trays.get(from) is some(source)
    and @trays.get(to) is some(target)
    and source.view.shape() == target.view.shape()
    and any place: Place { source.is_occupied(@eggs, place) }
    and every place: Place {
      not (source.is_occupied(@eggs, place) and target.is_occupied(@eggs, place))
    }
}

// Says whether each egg of `from` has gone to the same place in `to`, and no other has changed.
spec fn Incubator.is_after_move_all(
  self,
  before: Incubator,
  from: Str,
  to: Str,
  stamp: Stamp,
) -> Bool {
  before.trays.get(from) is some(source)
    and before.trays.get(to) is some(target)
    and every place: Place {
      if source.is_occupied(before.eggs, place) {
        @has_carried(before, source.spot(place), target.spot(place), stamp)
          and @id_at(from, place) is none
      } else {
        @id_at(from, place) == source.id_at(place) and @id_at(to, place) == target.id_at(place)
      }
    }
    and every id, was in before.eggs {
      @eggs.get(id) == was or (source.has(id) and was.is_in_tray())
    }
}

fn Incubator.move_all(edit self, from: Str, to: Str, stamp: Stamp) {
  source = @trays.get(from) else fail Rejection.not_loaded(from)
  target = @trays.get(to) else fail Rejection.not_loaded(to)
  if from == to { fail Rejection.same_tray(from) }
  places = source.occupied_places(@eggs)
  if places.is_empty() { fail Rejection.nothing_to_move(from) }
  if source.view.shape() != target.view.shape() {
    fail Rejection.different_shapes(from, source.view.shape(), to, target.view.shape())
  }

  for place in places {
    target.check(@eggs, place, :put_down) catch e { fail Rejection.in_tray(to, e) }
  }

  @carry(from, places, to, places, stamp)
}

// Every egg is lifted before any is put down, so the sources and the targets may overlap.
fn Incubator.carry(
  edit self,
  from: Str,
  sources: [Place],
  to: Str,
  targets: [Place],
  stamp: Stamp,
) {
  ids = @trays[from].lift(sources, stamp.line)
  @trays[to].put_down(targets, ids)
  source = @trays[from]
  target = @trays[to]
  for index, id in ids {
    @eggs[id].record_move(stamp, source.spot(sources[index]), target.spot(targets[index]))
  }
}
