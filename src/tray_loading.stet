// Makes a new tray, either loaded with eggs or set up empty.
part of tray

spec fn is_filled(layout: [List<Bool>], place: Place) -> Bool {
  1 <= place.row <= layout.size
    and 1 <= place.position <= layout[place.row - 1].size
    and layout[place.row - 1][place.position - 1]
}

pub spec fn can_load(layout: [List<Bool>]) -> Bool {
  layout.any(row => row.has(true)) and layout.all(row => row.size == layout[0].size)
}

// Says whether the tray looks like `layout`, with a new egg in each filled position. That egg is
// named for its place, and its history is just its loading.
pub spec fn Tray.is_newly_loaded(self, eggs: [Egg], layout: [List<Bool>], stamp: Stamp) -> Bool {
  @view.shape().rows == layout.size
    and layout.all(row => row.size == @view.shape().positions)
    and @batch_end == eggs.size
    and @batch_end - @batch_start == layout.sum(row => row.count(has_egg => has_egg))
    and every place: Place { (@id_at(place) is not none) == is_filled(layout, place) }
    and every id in @batch_start..@batch_end {
      place = eggs[id].loaded_at().place
      @id_at(place) == id
        and eggs[id].history == [Event { change: :marked(:loaded), stamp, seen_at: @spot(place) }]
    }
}

// Says whether the slots and the eggs from `start` on pair up, by where each egg was loaded.
spec fn loaded_so_far(
  slots: Map<Place, Size>,
  eggs: [Egg],
  start: Size,
  tray: Frozen<Text>,
  stamp: Stamp,
) -> Bool {
  start <= eggs.size
    and every place, id in slots {
      start <= id < eggs.size and eggs[id].loaded_at().place == place
    }
    and every id in start..eggs.size {
      place = eggs[id].loaded_at().place
      slots.get(place) == id
        and eggs[id].history
          == [Event { change: :marked(:loaded), stamp, seen_at: Spot { tray, place } }]
    }
}

// `layout` has a list for each row, which says whether each position holds an egg.
pub fn Tray.load(name: Str, layout: [List<Bool>], stamp: Stamp, edit eggs: List<Egg>) -> Tray {
  claim succeeds == can_load(layout)
  claim if fails { identical(eggs, old eggs) }
  claim if succeeds {
    result.name.value == name
      and result.was_loaded()
      and result.batch_start == (old eggs).size
      and (old eggs).is_prefix_of(eggs)
      and result.is_newly_loaded(eggs, layout, stamp)
      and result.refers_to(eggs)
      and every id: Size { result.has(id) == ((old eggs).size <= id < eggs.size) }
  }

  if not layout.any(row => row.has(true)) { fail ImpossibleInTray.no_eggs }
  shape = Shape { rows: layout.size, positions: layout[0].size }
  if not layout.all(row => row.size == shape.positions) { fail ImpossibleInTray.uneven_rows }

  shared_name = Frozen.of(copy name)
  batch_start = eggs.size
  var slots = Map<Place, Size>()
  for row_index, row in layout {
    invariant eggs.size
      == batch_start + layout[..row_index].sum(done => done.count(has_egg => has_egg))

    invariant loaded_so_far(slots, eggs, batch_start, shared_name, stamp)

    spec in_earlier_rows = eggs.size
    for index, has_egg in row {
      invariant eggs.size == in_earlier_rows + row[..index].count(filled => filled)
      invariant loaded_so_far(slots, eggs, batch_start, shared_name, stamp)
      invariant every home: Place {
        slots.has(home)
          == (is_filled(layout, home)
            and (home.row <= row_index or (home.row == row_index + 1 and home.position <= index)))
      }

      if not has_egg { continue }
      place = Place { row: row_index + 1, position: index + 1 }
      slots[place] = eggs.size
      eggs.push(Egg(stamp, Spot { tray: shared_name, place }))
    }
  }

  Tray { name: shared_name, view: View(shape), slots, batch_start, batch_end: eggs.size }
}

pub spec fn can_set_up(lengths: [Size]) -> Bool {
  lengths.any(length => length > 0) and lengths.all(length => length == lengths[0])
}

// Says whether the tray has rows of these lengths, and no egg of its own or from elsewhere.
pub spec fn Tray.is_newly_set_up(self, lengths: [Size]) -> Bool {
  @view.shape().rows == lengths.size
    and lengths.all(length => length == @view.shape().positions)
    and not @was_loaded()
    and every place: Place { @id_at(place) is none }
}

// `lengths` has the number of positions in each row.
pub fn Tray.set_up(name: Str, lengths: [Size]) -> Tray {
  claim succeeds == can_set_up(lengths)
  claim if succeeds {
    result.name.value == name and result.is_newly_set_up(lengths)
  }

  if not lengths.any(length => length > 0) { fail ImpossibleInTray.no_positions }
  shape = Shape { rows: lengths.size, positions: lengths[0] }
  if not lengths.all(length => length == shape.positions) { fail ImpossibleInTray.uneven_rows }
  Tray { name: Frozen.of(copy name), view: View(shape), slots: Map(), batch_start: 0, batch_end: 0 }
}
