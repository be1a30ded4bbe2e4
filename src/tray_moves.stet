// One tray's share of a move, which moves.stet puts together.
part of tray

// This is `can_write`, once the eggs that `left_half` lifts or removes are out of the row.
pub spec fn Tray.can_refill(self, eggs: [Egg], row: Int, codes: [Code], left_half: [Code]) -> Bool {
  @fits(row, codes) and every index in 0..codes.size {
    is_gone = left_half.get(index) is some(:lifted | :entry(:removed))
    place = Place { row, position: index + 1 }
    is_possible(codes[index], if is_gone { none } else { @egg_at(eggs, place) })
  }
}

// Checks the right half of a move within one row. Its left half hasn't taken effect yet.
pub fn Tray.check_refill(self, eggs: [Egg], row: Int, codes: [Code], left_half: [Code], line: Int) {
  proved require @fits(row, left_half)
  claim succeeds == @can_refill(eggs, row, codes, left_half)

  @check_fit(row, codes)
  for index, code in codes {
    place = Place { row, position: index + 1 }
    @check_against(eggs, place, code, @found_at(eggs, place).after(left_half[index], line))
  }
}

// What a position will have once a left half's code has taken effect. Only lifting or removing its
// egg matters to a right half.
fn Found.after(self, code: Code, line: Int) -> Found {
  match (self, code) {
    (:egg(id, _), :lifted) => :lifted(Departure { id, line })
    (:egg(id, _), :entry(:removed)) => :egg(id, Mark { action: :removed, line })
    else => self
  }
}

// Says whether an egg is really there, and hasn't been removed.
pub spec fn Tray.is_occupied(self, eggs: [Egg], place: Place) -> Bool {
  @egg_at(eggs, place) is some(egg) and egg.is_in_tray()
}

pub fn Tray.occupied_places(self, eggs: [Egg]) -> List<Place> {
  claim result.all_distinct(place => place)
  claim every place: Place { result.has(place) == @is_occupied(eggs, place) }

  var places = List<Place>()
  for row in 0..@view.shape().rows {
    for index in 0..@view.shape().positions {
      invariant every seen: Place {
        places.has(seen)
          == (@is_occupied(eggs, seen)
            and (seen.row <= row or (seen.row == row + 1 and seen.position <= index)))
      }

      place = Place { row: row + 1, position: index + 1 }
      if @id_at(place) is some(id) and eggs[id].is_in_tray() { places.push(place) }
    }
  }

  places
}

// Takes the eggs out of these places, and returns them in the same order.
pub fn Tray.lift(edit self, places: [Place], line: Int) -> List<Size> {
  proved require places.all_distinct(place => place)
  proved require every place in places { @id_at(place) is not none }
  claim @has_lifted(old self, places, result)

  var ids = List<Size>()
  for index, place in places {
    invariant @has_lifted(old self, places[..index], ids)

    home = @view.home(place)
    id = @slots.swap_remove(home) else panic("a place that's lifted from has an egg")
    @departures[home] = Departure { id, line }
    ids.push(id)
  }

  ids
}

pub spec fn Tray.has_lifted(self, before: Tray, places: [Place], ids: [Size]) -> Bool {
  ids.size == places.size
    and ids.all_distinct(id => id)
    and every index, id in ids { before.id_at(places[index]) == id }
    and every place: Place {
      @id_at(place) == if places.has(place) { none } else { before.id_at(place) }
    }
    and every id: Size { @has(id) == (before.has(id) and not ids.has(id)) }
}

// A removed egg that was last in one of these places is forgotten by the tray.
pub fn Tray.put_down(edit self, places: [Place], ids: [Size]) {
  proved require places.size == ids.size
    and places.all_distinct(place => place)
    and ids.all_distinct(id => id)
  proved require every place in places { @view.shape().has(place) }
  proved require every id in ids { not @has(id) }
  claim @has_put_down(old self, places, ids)

  for index, place in places {
    invariant @has_put_down(old self, places[..index], ids[..index])

    @slots[@view.home(place)] = ids[index]
  }
}

pub spec fn Tray.has_put_down(self, before: Tray, places: [Place], ids: [Size]) -> Bool {
  ids.size == places.size
    and every index, place in places { @id_at(place) == ids[index] }
    and every place: Place { places.has(place) or @id_at(place) == before.id_at(place) }
    and every id: Size {
      @has(id)
        == (ids.has(id)
          or (before.has(id) and not any place in places { before.id_at(place) == id }))
    }
}
