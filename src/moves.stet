// Moves eggs between positions. A move is checked in full before any of it takes effect.
part of incubator

// Says whether the egg that was seen at `source` is now seen at `target`, and has just that move
// added to its history.
spec fn Incubator.has_carried(
  self,
  before: Incubator,
  source: Spot,
  target: Spot,
  stamp: Stamp,
) -> Bool {
  before.id_at(source.tray.value, source.place) is some(id)
    and @id_at(target.tray.value, target.place) == id
    and gained(before.eggs.get(id), @eggs.get(id), Event {
      change: :moved(target),
      stamp,
      seen_at: source,
    })
}

spec fn Incubator.id_at(self, name: Str, place: Place) -> Size? {
  (try @trays.get(name)).id_at(place)
}

spec fn Incubator.can_move_all(self, from: Str, to: Str) -> Bool {
  from != to
    and @trays.get(from) is some(source)
    and @trays.get(to) is some(target)
    and source.view.shape() == target.view.shape()
    and any place: Place { source.is_occupied(@eggs, place) }
    and every place: Place {
      not (source.is_occupied(@eggs, place) and target.is_occupied(@eggs, place))
    }
}

// Says whether each egg of `from` has gone to the same place in `to`, and no other has changed.
spec fn Incubator.is_after_move_all(
  self,
  before: Incubator,
  from: Str,
  to: Str,
  stamp: Stamp,
) -> Bool {
  before.trays.get(from) is some(source)
    and before.trays.get(to) is some(target)
    and every place: Place {
      if source.is_occupied(before.eggs, place) {
        @has_carried(before, source.spot(place), target.spot(place), stamp)
          and @id_at(from, place) is none
      } else {
        @id_at(from, place) == source.id_at(place) and @id_at(to, place) == target.id_at(place)
      }
    }
    and every id, was in before.eggs {
      @eggs.get(id) == was or (source.has(id) and was.is_in_tray())
    }
}

fn Incubator.move_all(edit self, from: Str, to: Str, stamp: Stamp) {
  source = @trays.get(from) else fail Rejection.not_loaded(from)
  target = @trays.get(to) else fail Rejection.not_loaded(to)
  if from == to { fail Rejection.same_tray(from) }
  places = source.occupied_places(@eggs)
  if places.is_empty() { fail Rejection.nothing_to_move(from) }
  if source.view.shape() != target.view.shape() {
    fail Rejection.different_shapes(from, source.view.shape(), to, target.view.shape())
  }

  for place in places {
    target.check(@eggs, place, :put_down) catch e { fail Rejection.in_tray(to, e) }
  }

  @carry(from, places, to, places, stamp)
}

// Every egg is lifted before any is put down, so the sources and the targets may overlap.
fn Incubator.carry(
  edit self,
  from: Str,
  sources: [Place],
  to: Str,
  targets: [Place],
  stamp: Stamp,
) {
  ids = @trays[from].lift(sources, stamp.line)
  @trays[to].put_down(targets, ids)
  source = @trays[from]
  target = @trays[to]
  for index, id in ids {
    @eggs[id].record_move(stamp, source.spot(sources[index]), target.spot(targets[index]))
  }
}
