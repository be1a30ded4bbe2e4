// A tray's positions, and which egg each one has. A position goes by its home, which no turn
// changes, and an egg by its index in the incubator's `eggs`, so only a move changes which egg a
// position has.
part tray_loading, tray_rows, tray_moves

import ./egg { Action, Egg, Event, Mark, Stamp, gained, keeps_histories, may_follow }
import ./view { Place, Shape, Spot, Turn, View, carries, no_position_is_hidden }

// What the keeper wrote for one position. An m is `lifted` in a move's left half, and `put_down` in
// its right half.
pub type Code = empty | unchecked | entry(Action) | lifted | put_down

// Why a code can't be true of its position.
pub type Conflict =
  | never_filled  // No egg was ever loaded or put down there.
  | ruled_out(loaded_at: Spot, by_mark: Mark)
  | moved_away(loaded_at: Spot, line: Int)

// The reasons that one tray can see by itself. The incubator passes them on with the tray's name.
pub type ImpossibleInTray =
  | no_eggs
  | no_positions
  | uneven_rows
  | no_such_row(shape: Shape)
  | wrong_length(shape: Shape, codes: Int)
  | conflict(place: Place, code: Code, conflict: Conflict)

data Departure { id: Size, line: Int }

pub type Tray {
  pub readonly name: Frozen<Text>,
  pub readonly view: View,
  slots: Map<Place, Size>,
  // The last egg to be moved out of each position. It only explains a position that has no slot.
  departures: Map<Place, Departure> = Map(),
  // The eggs that were loaded here have the ids `batch_start..batch_end`.
  pub readonly batch_start: Size,
  pub readonly batch_end: Size,
}
  claim @batch_start <= @batch_end
  claim every home, _ in @slots { @view.home_shape.has(home) }
  // No egg is in two positions.
  claim every home, id in @slots {
    every other_home, other_id in @slots { home == other_home or id != other_id }
  }

// This is false for a tray that was set up empty.
pub fn Tray.was_loaded(self) -> Bool { @batch_start < @batch_end }

// The eggs that were loaded in this tray, in the order of their loading.
pub fn Tray.batch(self, eggs: [Egg]) -> [Egg] { eggs[@batch_start..@batch_end] }

pub fn Tray.spot(self, place: Place) -> Spot {
  claim result.tray == @name and result.place == place

  Spot { tray: @name, place }
}

// The egg in the position that's now seen at `place`, even if it has been removed.
pub fn Tray.id_at(self, place: Place) -> Size? {
  if @view.shape().has(place) { @slots.get(@view.home(place)) } else { none }
}

pub spec fn Tray.egg_at(self, eggs: [Egg], place: Place) -> Egg? { eggs.get(try @id_at(place)) }

pub spec fn Tray.has(self, id: Int) -> Bool {
  any _, in_slot in @slots { in_slot == id }
}

// Says whether `eggs` has every egg that the tray refers to.
pub spec fn Tray.refers_to(self, eggs: [Egg]) -> Bool {
  every _, id in @slots { id < eggs.size }
}

// With this, what's claimed of the places in view covers all of a tray's eggs.
pub proof fn every_egg_is_in_view(tray: Tray, id: Int) {
  require tray.has(id)
  claim any seen: Place { tray.id_at(seen) == id }

  prove every home, in_slot in tray.slots {
    any seen: Place { tray.id_at(seen) == in_slot }
  } by {
    no_position_is_hidden(tray.view, home)
  }
}

// Says whether this is `before` as it's seen after the turn, with the same eggs.
pub spec fn Tray.is_after_turn(self, before: Tray, turn: Turn) -> Bool {
  shape = before.view.shape()
  sideways = Shape { rows: shape.positions, positions: shape.rows }
  identical(@slots, before.slots)
    and @view.shape() == (if turn is :half { shape } else { sideways })
    and every from: Place, to: Place {
      if carries(turn, shape, from, to) { @id_at(to) == before.id_at(from) }
    }
}

pub fn Tray.turn(edit self, turn: Turn) {
  claim @is_after_turn(old self, turn)

  @view = @view.turned(turn)
}
