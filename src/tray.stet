// A tray of eggs. Each egg is kept under the place where it was loaded, even after it's removed,
// so neither a turn nor a removal moves anything.
import ./egg { Action, Egg, Event, Stamp, may_follow }
import ./view { Place, Shape, Turn, View, carries, no_position_is_hidden }

// What the keeper wrote for one position.
pub type Code = empty | unchecked | entry(Action)

// Why a code can't be true of its position. `home` is where the egg was loaded.
pub type Conflict = never_loaded | ruled_out(home: Place, by_event: Event)

pub type Refusal =
  | no_eggs
  | uneven_rows
  | no_such_row(shape: Shape)
  | wrong_length(shape: Shape, codes: Int)
  | conflict(place: Place, code: Code, conflict: Conflict)

pub type Tray { pub readonly view: View, pub readonly eggs: Map<Place, Egg> }
  claim @eggs.size > 0  // The hatch rate divides by this.
  // Each egg is kept, and so named, by the position of this tray where it was loaded.
  claim every home, egg in @eggs { @view.loaded.has(home) and egg.history[0].seen_at == home }

spec fn is_filled(layout: [List<Bool>], place: Place) -> Bool {
  1 <= place.row <= layout.size
    and 1 <= place.position <= layout[place.row - 1].size
    and layout[place.row - 1][place.position - 1]
}

pub spec fn can_load(layout: [List<Bool>]) -> Bool {
  layout.any(row => row.has(true)) and layout.all(row => row.size == layout[0].size)
}

// Says whether the tray looks like `layout`, with a new egg in each filled position. That egg is
// named for its place, and its history is just its loading.
pub spec fn Tray.is_newly_loaded(self, layout: [List<Bool>], stamp: Stamp) -> Bool {
  @view.shape().rows == layout.size
    and layout.all(row => row.size == @view.shape().positions)
    and @eggs.size == layout.sum(row => row.count(has_egg => has_egg))
    and every place: Place {
      @eggs.has(place) == is_filled(layout, place) and @egg_at(place) == @eggs.get(place)
    }
    and every home, egg in @eggs {
      egg.history == [Event { action: :loaded, stamp, seen_at: home }]
    }
}

// `layout` has a list for each row, which says whether each position holds an egg.
pub fn Tray.load(layout: [List<Bool>], stamp: Stamp) -> Tray {
  claim succeeds == can_load(layout)
  claim if succeeds { result.is_newly_loaded(layout, stamp) }

  if not layout.any(row => row.has(true)) { fail Refusal.no_eggs }
  shape = Shape { rows: layout.size, positions: layout[0].size }
  if not layout.all(row => row.size == shape.positions) { fail Refusal.uneven_rows }

  var eggs = Map<Place, Egg>()
  for row_index, row in layout {
    invariant eggs.size == layout[..row_index].sum(done => done.count(has_egg => has_egg))

    spec in_earlier_rows = eggs.size
    for index, has_egg in row {
      invariant eggs.size == in_earlier_rows + row[..index].count(filled => filled)
      invariant every home: Place {
        eggs.has(home)
          == (is_filled(layout, home)
            and (home.row <= row_index or (home.row == row_index + 1 and home.position <= index)))
      }

      place = Place { row: row_index + 1, position: index + 1 }
      if has_egg { eggs[place] = Egg(stamp, place) }
    }
  }

  Tray { view: View(shape), eggs }
}

// The egg that was loaded into the position that's now seen at `place`, even if it has been
// removed.
spec fn Tray.egg_at(self, place: Place) -> Egg? {
  if @view.shape().has(place) { @eggs.get(@view.home(place)) } else { none }
}

// With this, what's claimed of the places in view covers all of a tray's eggs.
pub proof fn every_egg_is_in_view(tray: Tray, home: Place) {
  require tray.eggs.has(home)
  claim any seen: Place {
    tray.view.shape().has(seen)
      and tray.view.home(seen) == home
      and tray.egg_at(seen) == tray.eggs[home]
  }

  no_position_is_hidden(tray.view, home)
}

// Says whether this is `before` as it's seen after the turn, with the same eggs.
pub spec fn Tray.is_after_turn(self, before: Tray, turn: Turn) -> Bool {
  shape = before.view.shape()
  sideways = Shape { rows: shape.positions, positions: shape.rows }
  identical(@eggs, before.eggs)
    and @view.shape() == (if turn is :half { shape } else { sideways })
    and every from: Place, to: Place {
      if carries(turn, shape, from, to) { @egg_at(to) == before.egg_at(from) }
    }
}

pub fn Tray.turn(edit self, turn: Turn) {
  claim @is_after_turn(old self, turn)

  @view = @view.turned(turn)
}

spec fn is_possible(code: Code, found: Egg?) -> Bool {
  some(egg) = found else return code is :empty
  match code {
    :empty => not egg.is_in_tray()
    :unchecked => egg.is_in_tray()
    :entry(action) => may_follow(egg.latest().action, action)
  }
}

fn Tray.conflict(self, place: Place, code: Code) -> Conflict? {
  require @view.shape().has(place)
  claim (result is none) == is_possible(code, @egg_at(place))

  home = @view.home(place)
  egg = @eggs.get(home) else return if code is :empty { none } else { :never_loaded }
  fits = match code {
    :empty => not egg.is_in_tray()
    :unchecked => egg.is_in_tray()
    :entry(action) => may_follow(egg.latest().action, action)
  }

  if fits { none } else { :ruled_out(home, egg.latest()) }
}

// Says whether `after` is `before` with just this event added to its history.
spec fn gained(before: Egg?, after: Egg?, event: Event) -> Bool {
  before is some(was) and after is some(egg) and egg.history == was.history + [event]
}

// Says whether the row fits the tray as it faces now, and every code in it is possible.
pub spec fn Tray.can_write(self, row: Int, codes: [Code]) -> Bool {
  1 <= row <= @view.shape().rows
    and codes.size == @view.shape().positions
    and every index in 0..codes.size {
      is_possible(codes[index], @egg_at(Place { row, position: index + 1 }))
    }
}

// Says whether this is `before` with each entry added to the egg that's seen at its place. Every
// other egg is left alone, and none moves, appears or disappears.
pub spec fn Tray.is_after_row(self, before: Tray, row: Int, codes: [Code], stamp: Stamp) -> Bool {
  @view == before.view and @eggs.keys() == before.eggs.keys() and every place: Place {
    if @view.shape().has(place) {
      if place.row == row and codes.get(place.position - 1) is some(:entry(action)) {
        gained(before.egg_at(place), @egg_at(place), Event { action, stamp, seen_at: place })
      } else {
        @egg_at(place) == before.egg_at(place)
      }
    }
  }
}

// Says whether `after` has all of `before`'s history, and at most one more entry, with this stamp.
spec fn continues(before: Egg, after: Egg?, stamp: Stamp) -> Bool {
  after is some(egg) and (egg == before or gained(before, egg, Event { ..egg.latest(), stamp }))
}

// This goes by the eggs' names, so it doesn't depend on where they're seen.
pub spec fn Tray.keeps_histories(self, before: Tray, stamp: Stamp) -> Bool {
  every home, was in before.eggs { continues(was, @eggs.get(home), stamp) }
}

// Records one code for each position of a row, as the tray faces now.
pub fn Tray.write_row(edit self, row: Int, codes: [Code], stamp: Stamp) {
  claim succeeds == (old self).can_write(row, codes)
  claim if fails { identical(self, old self) }
  claim if succeeds { @is_after_row(old self, row, codes, stamp) }
  claim @keeps_histories(old self, stamp)

  shape = @view.shape()
  if not (1 <= row <= shape.rows) { fail Refusal.no_such_row(shape) }
  if codes.size != shape.positions { fail Refusal.wrong_length(shape, codes.size) }
  for index, code in codes {
    place = Place { row, position: index + 1 }
    if @conflict(place, code) is some(conflict) { fail Refusal.conflict(place, code, conflict) }
  }

  for index, code in codes {
    // The entries so far have landed, and no other egg has changed.
    invariant every place: Place {
      if shape.has(place) {
        if place.row == row
            and place.position <= index
            and codes[place.position - 1] is :entry(done) {
          gained((old self).egg_at(place), @egg_at(place), Event {
            action: done,
            stamp,
            seen_at: place,
          })
        } else {
          @egg_at(place) == (old self).egg_at(place)
        }
      }
    }

    :entry(action) = code else continue
    seen_at = Place { row, position: index + 1 }
    edit egg = @eggs.get(@view.home(seen_at)) else panic("an entry with no conflict has an egg")
    egg.record(Event { action, stamp, seen_at })
  }

  // What holds for each place holds for each egg, since every egg is in view.
  proof a_row_keeps_histories(old self, self, row, codes, stamp)
}

proof fn a_row_keeps_histories(before: Tray, after: Tray, row: Int, codes: [Code], stamp: Stamp) {
  require after.is_after_row(before, row, codes, stamp)
  claim after.keeps_histories(before, stamp)

  prove every home, was in before.eggs { continues(was, after.eggs.get(home), stamp) } by {
    every_egg_is_in_view(before, home)
  }
}
