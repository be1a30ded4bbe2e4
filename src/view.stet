// The geometry of a tray: which of its positions the keeper is looking at today.
//
// A position's *home* is the place where it was before any turn, when the tray was new.

// Rows count from the back of the tray, and positions from the left. Both start at 1.
pub data Place { row: Int, position: Int }

pub fn Place.text(self) -> Text { "row {@row}, position {@position}" }

// A place in a named tray. Every entry in a history has one, so they share the name's text.
pub data Spot { tray: Frozen<Text>, place: Place }

pub fn Spot.text(self) -> Text { "tray {@tray.value}, {@place.text()}" }

// An egg is named for the place where it was loaded.
pub fn Place.egg_name(self) -> Text { "{@row}.{@position}" }

pub data Shape { rows: Size, positions: Size }

pub fn Shape.has(self, place: Place) -> Bool {
  1 <= place.row <= @rows and 1 <= place.position <= @positions
}

// Turns are seen from above.
pub table Turn | clockwise_quarters: Int {
  cw           | 1
  half         | 2
  ccw          | 3
}

type Quarters = Int where 0 <= it <= 3

// `home_shape` is the tray's shape before any turn.
pub type View { pub readonly home_shape: Shape, clockwise_quarters: Quarters }

pub fn View.new(shape: Shape) -> View {
  claim result.shape() == shape
  claim every place: Place {
    if shape.has(place) { result.home(place) == place }
  }

  View { home_shape: shape, clockwise_quarters: 0 }
}

// The tray's shape as it faces now.
pub fn View.shape(self) -> Shape {
  if @clockwise_quarters % 2 == 0 { return @home_shape }
  Shape { rows: @home_shape.positions, positions: @home_shape.rows }
}

// Returns the home of the position that's now seen at `seen`.
pub fn View.home(self, seen: Place) -> Place {
  require @shape().has(seen)
  claim @home_shape.has(result)

  from_front = @shape().rows + 1 - seen.row
  from_right = @shape().positions + 1 - seen.position
  match @clockwise_quarters {
    0 => seen
    1 => Place { row: from_right, position: seen.row }
    2 => Place { row: from_front, position: from_right }
    else => Place { row: seen.position, position: from_front }
  }
}

// Says whether turning a real tray of this shape carries what was at `from` to `to`.
pub spec fn carries(turn: Turn, shape: Shape, from: Place, to: Place) -> Bool {
  shape.has(from) and match turn {
    // The back row becomes the right-hand side.
    :cw => to.row == from.position and to.position == shape.rows + 1 - from.row
    // The back row becomes the front row, and reads backward.
    :half =>
      to.row == shape.rows + 1 - from.row and to.position == shape.positions + 1 - from.position
    // The back row becomes the left-hand side.
    :ccw => to.row == shape.positions + 1 - from.position and to.position == from.row
  }
}

pub fn View.turned(self, turn: Turn) -> View {
  claim every from: Place, to: Place {
    if carries(turn, @shape(), from, to) {
      result.shape().has(to) and result.home(to) == @home(from)
    }
  }

  // A turn adds no rows or positions.
  claim result.shape()
    == if turn is :half {
      @shape()
    } else {
      Shape { rows: @shape().positions, positions: @shape().rows }
    }

  View { ..self, clockwise_quarters: (@clockwise_quarters + turn.clockwise_quarters) % 4 }
}

// Two places in view are never taken for the same one.
pub proof fn places_stay_apart(view: View, a: Place, b: Place) {
  require view.shape().has(a), view.shape().has(b), a != b
  claim view.home(a) != view.home(b)
}

// However the tray faces, each of its positions is seen somewhere.
pub proof fn no_position_is_hidden(view: View, home: Place) {
  require view.home_shape.has(home)
  claim any seen: Place { view.shape().has(seen) and view.home(seen) == home }

  from_front = view.home_shape.rows + 1 - home.row
  from_right = view.home_shape.positions + 1 - home.position
  place = match view.clockwise_quarters {
    0 => home
    1 => Place { row: home.position, position: from_front }
    2 => Place { row: from_front, position: from_right }
    else => Place { row: from_right, position: home.row }
  }

  prove view.shape().has(place) and view.home(place) == home
}
