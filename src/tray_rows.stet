// Checks what the keeper wrote about a row, and adds it to the eggs' histories.
part of tray

spec fn is_possible(code: Code, found: Egg?) -> Bool {
  some(egg) = found else return code is :empty | :put_down
  match code {
    :empty | :put_down => not egg.is_in_tray()
    :unchecked | :lifted => egg.is_in_tray()
    :entry(action) => may_follow(egg.latest.action, action)
  }
}

// What a position has when a code is checked against it. Only a move's right half finds an egg
// `lifted`, where its own left half hasn't taken effect yet.
type Found = nothing | egg(id: Size, latest: Mark) | lifted(Departure)

fn Tray.found_at(self, eggs: [Egg], place: Place) -> Found {
  id = @id_at(place) else return :nothing
  :egg(id, eggs[id].latest)
}

fn Found.allows(self, code: Code) -> Bool {
  :egg(_, latest) = self else return code is :empty | :put_down
  match code {
    :empty | :put_down => latest.action is :removed
    :unchecked | :lifted => latest.action is not :removed
    :entry(action) => may_follow(latest.action, action)
  }
}

// Explains a code that `found` doesn't allow.
fn Tray.conflict(self, eggs: [Egg], place: Place, found: Found) -> Conflict {
  departure = match found {
    :egg(id, latest) => return :ruled_out(eggs[id].loaded_at(), latest)
    :lifted(just_now) => just_now
    :nothing => @departures.get(@view.home(place)) else return :never_filled
  }

  :moved_away(eggs[departure.id].loaded_at(), departure.line)
}

fn Tray.check_against(self, eggs: [Egg], place: Place, code: Code, found: Found) {
  if not found.allows(code) {
    fail ImpossibleInTray.conflict(place, code, @conflict(eggs, place, found))
  }
}

pub fn Tray.check(self, eggs: [Egg], place: Place, code: Code) {
  claim succeeds == is_possible(code, @egg_at(eggs, place))

  @check_against(eggs, place, code, @found_at(eggs, place))
}

// Says whether the row fits the tray as it faces now.
spec fn Tray.fits(self, row: Int, codes: [Code]) -> Bool {
  1 <= row <= @view.shape().rows and codes.size == @view.shape().positions
}

fn Tray.check_fit(self, row: Int, codes: [Code]) {
  claim succeeds == @fits(row, codes)

  shape = @view.shape()
  if not (1 <= row <= shape.rows) { fail ImpossibleInTray.no_such_row(shape) }
  if codes.size != shape.positions { fail ImpossibleInTray.wrong_length(shape, codes.size) }
}

pub spec fn Tray.can_write(self, eggs: [Egg], row: Int, codes: [Code]) -> Bool {
  @fits(row, codes) and every index in 0..codes.size {
    is_possible(codes[index], @egg_at(eggs, Place { row, position: index + 1 }))
  }
}

pub fn Tray.check_row(self, eggs: [Egg], row: Int, codes: [Code]) {
  claim succeeds == @can_write(eggs, row, codes)

  @check_fit(row, codes)
  for index, code in codes { @check(eggs, Place { row, position: index + 1 }, code) }
}

// Says whether each of the row's entries has been added to the egg that's seen at its place.
pub spec fn Tray.has_entries(
  self,
  before: [Egg],
  after: [Egg],
  row: Int,
  codes: [Code],
  stamp: Stamp,
) -> Bool {
  every index, code in codes {
    if code is :entry(action) {
      place = Place { row, position: index + 1 }
      event = Event { change: :marked(action), stamp, seen_at: @spot(place) }
      gained(@egg_at(before, place), @egg_at(after, place), event)
    }
  }
}

// Says whether the row has an entry for this egg.
pub spec fn Tray.marks(self, id: Int, row: Int, codes: [Code]) -> Bool {
  any index, code in codes {
    code is :entry(_) and @id_at(Place { row, position: index + 1 }) == id
  }
}

// Says whether `after` is `before` with the row's entries. Every other egg is left alone, and none
// appears or disappears.
pub spec fn Tray.has_written(
  self,
  before: [Egg],
  after: [Egg],
  row: Int,
  codes: [Code],
  stamp: Stamp,
) -> Bool {
  after.size == before.size
    and @has_entries(before, after, row, codes, stamp)
    and every id in 0..before.size { after[id] == before[id] or @marks(id, row, codes) }
}

// Records one code for each position of a row, as the tray faces now.
pub fn Tray.write_row(self, edit eggs: List<Egg>, row: Int, codes: [Code], stamp: Stamp) {
  claim succeeds == @can_write(old eggs, row, codes)
  claim if fails { identical(eggs, old eggs) }
  claim if succeeds { @has_written(old eggs, eggs, row, codes, stamp) }
  claim keeps_histories(old eggs, eggs, stamp)

  @check_row(eggs, row, codes)
  @record_row(edit eggs, row, codes, stamp)
}

pub fn Tray.record_row(self, edit eggs: List<Egg>, row: Int, codes: [Code], stamp: Stamp) {
  proved require @can_write(eggs, row, codes)
  claim @has_written(old eggs, eggs, row, codes, stamp)

  for index, code in codes {
    // The entries so far have landed, and no other egg has changed.
    invariant @has_written(old eggs, eggs, row, codes[..index], stamp)

    :entry(action) = code else continue
    place = Place { row, position: index + 1 }
    id = @id_at(place) else panic("an entry with no conflict has an egg")
    eggs[id].record(action, stamp, @spot(place))
  }
}
