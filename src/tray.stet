// A tray's positions, and which egg each one has. A position goes by where it was when the tray was
// new, and an egg by its index in the incubator's `eggs`, so only a move changes which egg a
// position has.
import ./egg { Action, Egg, Event, Mark, Stamp, gained, keeps_histories, may_follow }
import ./view { Place, Shape, Spot, Turn, View, carries, no_position_is_hidden }

// What the keeper wrote for one position. An m is `lifted` in a move's left half, and `put_down` in
// its right half.
pub type Code = empty | unchecked | entry(Action) | lifted | put_down

// Why a code can't be true of its position.
pub type Conflict =
  | never_loaded
  | ruled_out(loaded_at: Spot, by_mark: Mark)
  | moved_away(loaded_at: Spot, line: Int)

pub type Refusal =
  | no_eggs
  | no_positions
  | uneven_rows
  | no_such_row(shape: Shape)
  | wrong_length(shape: Shape, codes: Int)
  | conflict(place: Place, code: Code, conflict: Conflict)

data Departure { id: Size, line: Int }

pub type Tray {
  pub readonly name: Frozen<Text>,
  pub readonly view: View,
  slots: Map<Place, Size>,
  // The last egg to be moved out of each position. It only explains a position that has no slot.
  departures: Map<Place, Departure> = Map(),
  // The eggs that were loaded here have the ids `batch_start..batch_end`.
  pub readonly batch_start: Size,
  pub readonly batch_end: Size,
}
  claim @batch_start <= @batch_end
  claim every home, _ in @slots { @view.loaded.has(home) }
  // No egg is in two positions.
  claim every home, id in @slots {
    every other_home, other_id in @slots { home == other_home or id != other_id }
  }

// This is false for a tray that was set up empty.
pub fn Tray.was_loaded(self) -> Bool { @batch_start < @batch_end }

// The eggs that were loaded in this tray, in the order of their loading.
pub fn Tray.batch(self, eggs: [Egg]) -> [Egg] { eggs[@batch_start..@batch_end] }

pub fn Tray.spot(self, place: Place) -> Spot {
  claim result.tray == @name and result.place == place

  Spot { tray: @name, place }
}

// The egg in the position that's now seen at `place`, even if it has been removed.
pub fn Tray.id_at(self, place: Place) -> Size? {
  if @view.shape().has(place) { @slots.get(@view.home(place)) } else { none }
}

pub spec fn Tray.egg_at(self, eggs: [Egg], place: Place) -> Egg? { eggs.get(try @id_at(place)) }

pub spec fn Tray.has(self, id: Int) -> Bool {
  any _, in_slot in @slots { in_slot == id }
}

// Says whether `eggs` has every egg that the tray refers to.
pub spec fn Tray.refers_to(self, eggs: [Egg]) -> Bool {
  every _, id in @slots { id < eggs.size }
}

// With this, what's claimed of the places in view covers all of a tray's eggs.
pub proof fn every_egg_is_in_view(tray: Tray, id: Int) {
  require tray.has(id)
  claim any seen: Place { tray.id_at(seen) == id }

  prove every home, in_slot in tray.slots {
    any seen: Place { tray.id_at(seen) == in_slot }
  } by {
    no_position_is_hidden(tray.view, home)
  }
}

spec fn is_filled(layout: [List<Bool>], place: Place) -> Bool {
  1 <= place.row <= layout.size
    and 1 <= place.position <= layout[place.row - 1].size
    and layout[place.row - 1][place.position - 1]
}

pub spec fn can_load(layout: [List<Bool>]) -> Bool {
  layout.any(row => row.has(true)) and layout.all(row => row.size == layout[0].size)
}

// Says whether the tray looks like `layout`, with a new egg in each filled position. That egg is
// named for its place, and its history is just its loading.
pub spec fn Tray.is_newly_loaded(self, eggs: [Egg], layout: [List<Bool>], stamp: Stamp) -> Bool {
  @view.shape().rows == layout.size
    and layout.all(row => row.size == @view.shape().positions)
    and @batch_end == eggs.size
    and @batch_end - @batch_start == layout.sum(row => row.count(has_egg => has_egg))
    and every place: Place { (@id_at(place) is not none) == is_filled(layout, place) }
    and every id in @batch_start..@batch_end {
      place = eggs[id].loaded_at().place
      @id_at(place) == id
        and eggs[id].history == [Event { change: :marked(:loaded), stamp, seen_at: @spot(place) }]
    }
}

// Says whether the slots and the eggs from `start` on pair up, by where each egg was loaded.
spec fn loaded_so_far(
  slots: Map<Place, Size>,
  eggs: [Egg],
  start: Size,
  tray: Frozen<Text>,
  stamp: Stamp,
) -> Bool {
  start <= eggs.size
    and every place, id in slots {
      start <= id < eggs.size and eggs[id].loaded_at().place == place
    }
    and every id in start..eggs.size {
      place = eggs[id].loaded_at().place
      slots.get(place) == id
        and eggs[id].history
          == [Event { change: :marked(:loaded), stamp, seen_at: Spot { tray, place } }]
    }
}

// `layout` has a list for each row, which says whether each position holds an egg.
pub fn Tray.load(name: Str, layout: [List<Bool>], stamp: Stamp, edit eggs: List<Egg>) -> Tray {
  claim succeeds == can_load(layout)
  claim if fails { identical(eggs, old eggs) }
  claim if succeeds {
    result.name.value == name
      and result.was_loaded()
      and result.batch_start == (old eggs).size
      and (old eggs).is_prefix_of(eggs)
      and result.is_newly_loaded(eggs, layout, stamp)
      and result.refers_to(eggs)
      and every id: Size { result.has(id) == ((old eggs).size <= id < eggs.size) }
  }

  if not layout.any(row => row.has(true)) { fail Refusal.no_eggs }
  shape = Shape { rows: layout.size, positions: layout[0].size }
  if not layout.all(row => row.size == shape.positions) { fail Refusal.uneven_rows }

  shared_name = Frozen.of(copy name)
  batch_start = eggs.size
  var slots = Map<Place, Size>()
  for row_index, row in layout {
    invariant eggs.size
      == batch_start + layout[..row_index].sum(done => done.count(has_egg => has_egg))

    invariant loaded_so_far(slots, eggs, batch_start, shared_name, stamp)

    spec in_earlier_rows = eggs.size
    for index, has_egg in row {
      invariant eggs.size == in_earlier_rows + row[..index].count(filled => filled)
      invariant loaded_so_far(slots, eggs, batch_start, shared_name, stamp)
      invariant every home: Place {
        slots.has(home)
          == (is_filled(layout, home)
            and (home.row <= row_index or (home.row == row_index + 1 and home.position <= index)))
      }

      if not has_egg { continue }
      place = Place { row: row_index + 1, position: index + 1 }
      slots[place] = eggs.size
      eggs.push(Egg(stamp, Spot { tray: shared_name, place }))
    }
  }

  Tray { name: shared_name, view: View(shape), slots, batch_start, batch_end: eggs.size }
}

pub spec fn can_set_up(lengths: [Size]) -> Bool {
  lengths.any(length => length > 0) and lengths.all(length => length == lengths[0])
}

// Says whether the tray has rows of these lengths, and no egg of its own or from elsewhere.
pub spec fn Tray.is_newly_set_up(self, lengths: [Size]) -> Bool {
  @view.shape().rows == lengths.size
    and lengths.all(length => length == @view.shape().positions)
    and not @was_loaded()
    and every place: Place { @id_at(place) is none }
}

// `lengths` has the number of positions in each row.
pub fn Tray.set_up(name: Str, lengths: [Size]) -> Tray {
  claim succeeds == can_set_up(lengths)
  claim if succeeds {
    result.name.value == name and result.is_newly_set_up(lengths)
  }

  if not lengths.any(length => length > 0) { fail Refusal.no_positions }
  shape = Shape { rows: lengths.size, positions: lengths[0] }
  if not lengths.all(length => length == shape.positions) { fail Refusal.uneven_rows }
  Tray { name: Frozen.of(copy name), view: View(shape), slots: Map(), batch_start: 0, batch_end: 0 }
}

// Says whether this is `before` as it's seen after the turn, with the same eggs.
pub spec fn Tray.is_after_turn(self, before: Tray, turn: Turn) -> Bool {
  shape = before.view.shape()
  sideways = Shape { rows: shape.positions, positions: shape.rows }
  identical(@slots, before.slots)
    and @view.shape() == (if turn is :half { shape } else { sideways })
    and every from: Place, to: Place {
      if carries(turn, shape, from, to) { @id_at(to) == before.id_at(from) }
    }
}

pub fn Tray.turn(edit self, turn: Turn) {
  claim @is_after_turn(old self, turn)

  @view = @view.turned(turn)
}

spec fn is_possible(code: Code, found: Egg?) -> Bool {
  some(egg) = found else return code is :empty | :put_down
  match code {
    :empty | :put_down => not egg.is_in_tray()
    :unchecked | :lifted => egg.is_in_tray()
    :entry(action) => may_follow(egg.latest.action, action)
  }
}

fn Tray.conflict(self, eggs: [Egg], place: Place, code: Code) -> Conflict? {
  claim (result is none) == is_possible(code, @egg_at(eggs, place))

  id = @id_at(place) else {
    if code is :empty | :put_down { return none }
    departure = @departures.get(@view.home(place)) else return :never_loaded
    return :moved_away(eggs[departure.id].loaded_at(), departure.line)
  }

  egg = eggs[id]
  fits = match code {
    :empty | :put_down => not egg.is_in_tray()
    :unchecked | :lifted => egg.is_in_tray()
    :entry(action) => may_follow(egg.latest.action, action)
  }

  if fits { none } else { :ruled_out(egg.loaded_at(), egg.latest) }
}

pub fn Tray.check(self, eggs: [Egg], place: Place, code: Code) {
  claim succeeds == is_possible(code, @egg_at(eggs, place))

  if @conflict(eggs, place, code) is some(conflict) { fail Refusal.conflict(place, code, conflict) }
}

// Says whether the row fits the tray as it faces now.
spec fn Tray.fits(self, row: Int, codes: [Code]) -> Bool {
  1 <= row <= @view.shape().rows and codes.size == @view.shape().positions
}

fn Tray.check_fit(self, row: Int, codes: [Code]) {
  claim succeeds == @fits(row, codes)

  shape = @view.shape()
  if not (1 <= row <= shape.rows) { fail Refusal.no_such_row(shape) }
  if codes.size != shape.positions { fail Refusal.wrong_length(shape, codes.size) }
}

pub spec fn Tray.can_write(self, eggs: [Egg], row: Int, codes: [Code]) -> Bool {
  @fits(row, codes) and every index in 0..codes.size {
    is_possible(codes[index], @egg_at(eggs, Place { row, position: index + 1 }))
  }
}

pub fn Tray.check_row(self, eggs: [Egg], row: Int, codes: [Code]) {
  claim succeeds == @can_write(eggs, row, codes)

  @check_fit(row, codes)
  for index, code in codes { @check(eggs, Place { row, position: index + 1 }, code) }
}

// This is `can_write`, once the eggs that `left_half` lifts or removes are out of the row.
pub spec fn Tray.can_receive(
  self,
  eggs: [Egg],
  row: Int,
  codes: [Code],
  left_half: [Code],
) -> Bool {
  @fits(row, codes) and every index in 0..codes.size {
    is_gone = left_half.get(index) is some(:lifted | :entry(:removed))
    place = Place { row, position: index + 1 }
    is_possible(codes[index], if is_gone { none } else { @egg_at(eggs, place) })
  }
}

// Checks a move's right half. `left_half` is empty unless it's about the same row, and has been
// checked but hasn't taken effect.
pub fn Tray.check_receiving_row(
  self,
  eggs: [Egg],
  row: Int,
  codes: [Code],
  left_half: [Code],
  line: Int,
) {
  claim succeeds == @can_receive(eggs, row, codes, left_half)

  @check_fit(row, codes)
  for index, code in codes {
    place = Place { row, position: index + 1 }
    left = left_half.get(index)
    if left is not some(:lifted | :entry(:removed)) {
      @check(eggs, place, code)
    } else if code is not :empty | :put_down {
      id = @id_at(place) else panic("the left half found an egg there")
      fail Refusal.conflict(
        place,
        code,
        if left is some(:lifted) {
          :moved_away(eggs[id].loaded_at(), line)
        } else {
          :ruled_out(eggs[id].loaded_at(), Mark { action: :removed, line })
        },
      )
    }
  }
}

// Says whether each of the row's entries has been added to the egg that's seen at its place.
pub spec fn Tray.has_entries(
  self,
  before: [Egg],
  after: [Egg],
  row: Int,
  codes: [Code],
  stamp: Stamp,
) -> Bool {
  every index, code in codes {
    if code is :entry(action) {
      place = Place { row, position: index + 1 }
      event = Event { change: :marked(action), stamp, seen_at: @spot(place) }
      gained(@egg_at(before, place), @egg_at(after, place), event)
    }
  }
}

// Says whether the row has an entry for this egg.
pub spec fn Tray.marks(self, id: Int, row: Int, codes: [Code]) -> Bool {
  any index, code in codes {
    code is :entry(_) and @id_at(Place { row, position: index + 1 }) == id
  }
}

// Says whether `after` is `before` with the row's entries. Every other egg is left alone, and none
// appears or disappears.
pub spec fn Tray.has_written(
  self,
  before: [Egg],
  after: [Egg],
  row: Int,
  codes: [Code],
  stamp: Stamp,
) -> Bool {
  after.size == before.size
    and @has_entries(before, after, row, codes, stamp)
    and every id in 0..before.size { after[id] == before[id] or @marks(id, row, codes) }
}

// Records one code for each position of a row, as the tray faces now.
pub fn Tray.write_row(self, edit eggs: List<Egg>, row: Int, codes: [Code], stamp: Stamp) {
  claim succeeds == @can_write(old eggs, row, codes)
  claim if fails { identical(eggs, old eggs) }
  claim if succeeds { @has_written(old eggs, eggs, row, codes, stamp) }
  claim keeps_histories(old eggs, eggs, stamp)

  @check_row(eggs, row, codes)
  @record_row(edit eggs, row, codes, stamp)
}

pub fn Tray.record_row(self, edit eggs: List<Egg>, row: Int, codes: [Code], stamp: Stamp) {
  proved require @can_write(eggs, row, codes)
  claim @has_written(old eggs, eggs, row, codes, stamp)

  for index, code in codes {
    // The entries so far have landed, and no other egg has changed.
    invariant @has_written(old eggs, eggs, row, codes[..index], stamp)

    :entry(action) = code else continue
    place = Place { row, position: index + 1 }
    id = @id_at(place) else panic("an entry with no conflict has an egg")
    eggs[id].record(action, stamp, @spot(place))
  }
}

// Says whether an egg is really there, and hasn't been removed.
pub spec fn Tray.is_occupied(self, eggs: [Egg], place: Place) -> Bool {
  @egg_at(eggs, place) is some(egg) and egg.is_in_tray()
}

pub spec fn are_distinct<T: Exact + Equal>(items: [T]) -> Bool {
  every later in 0..items.size {
    every earlier in 0..later { items[earlier] != items[later] }
  }
}

pub fn Tray.occupied_places(self, eggs: [Egg]) -> List<Place> {
  claim are_distinct(result)
  claim every place: Place { result.has(place) == @is_occupied(eggs, place) }

  var places = List<Place>()
  for row in 0..@view.shape().rows {
    for index in 0..@view.shape().positions {
      invariant every seen: Place {
        places.has(seen)
          == (@is_occupied(eggs, seen)
            and (seen.row <= row or (seen.row == row + 1 and seen.position <= index)))
      }

      place = Place { row: row + 1, position: index + 1 }
      if @id_at(place) is some(id) and eggs[id].is_in_tray() { places.push(place) }
    }
  }

  places
}

// Takes the eggs out of these places, and returns them in the same order.
pub fn Tray.lift(edit self, places: [Place], line: Int) -> List<Size> {
  proved require are_distinct(places)
  proved require every place in places { @id_at(place) is not none }
  claim @has_lifted(old self, places, result)

  var ids = List<Size>()
  for index, place in places {
    invariant @has_lifted(old self, places[..index], ids)

    home = @view.home(place)
    id = @slots.swap_remove(home) else panic("a place that's lifted from has an egg")
    @departures[home] = Departure { id, line }
    ids.push(id)
  }

  ids
}

pub spec fn Tray.has_lifted(self, before: Tray, places: [Place], ids: [Size]) -> Bool {
  ids.size == places.size
    and are_distinct(ids)
    and every index, id in ids { before.id_at(places[index]) == id }
    and every place: Place {
      @id_at(place) == if places.has(place) { none } else { before.id_at(place) }
    }
    and every id: Size { @has(id) == (before.has(id) and not ids.has(id)) }
}

// A removed egg that was last in one of these places is forgotten by the tray.
pub fn Tray.put_down(edit self, places: [Place], ids: [Size]) {
  proved require places.size == ids.size and are_distinct(places) and are_distinct(ids)
  proved require every place in places { @view.shape().has(place) }
  proved require every id in ids { not @has(id) }
  claim @has_put_down(old self, places, ids)

  for index, place in places {
    invariant @has_put_down(old self, places[..index], ids[..index])

    @slots[@view.home(place)] = ids[index]
  }
}

pub spec fn Tray.has_put_down(self, before: Tray, places: [Place], ids: [Size]) -> Bool {
  ids.size == places.size
    and every index, place in places { @id_at(place) == ids[index] }
    and every place: Place { places.has(place) or @id_at(place) == before.id_at(place) }
    and every id: Size {
      @has(id)
        == (ids.has(id)
          or (before.has(id) and not any place in places { before.id_at(place) == id }))
    }
}
