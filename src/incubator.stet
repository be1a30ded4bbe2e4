// All the trays and eggs, as the log's entries leave them.
part moves, move_proofs

import time
import ./egg { Egg, Event, Stamp, gained, keeps_histories }
import ./notation { Entry, Half }
import ./tray { Code, Tray, can_load, can_set_up, every_egg_is_in_view }
import ./view { Place, Shape, Spot }

// Why an entry that could be read can't be true. A line is *refused* if it's either this or
// `Unreadable`.
pub type Impossible =
  | earlier_date(latest: time.Date)
  | already_loaded(tray: Text)
  | already_set_up(tray: Text)
  | unknown_tray(tray: Text)  // It was neither loaded nor set up.
  | unmatched_move(lifted: Int, put_down: Int)
  | same_tray(tray: Text)
  | nothing_to_move(tray: Text)
  | different_shapes(from: Text, from_shape: Shape, to: Text, to_shape: Shape)
  | in_tray(tray: Text, reason: tray.ImpossibleInTray)

// The trays and the eggs are in the order of the log. An egg is kept after it's removed.
pub type Incubator {
  pub readonly trays: Map<Text, Tray>,
  pub readonly eggs: List<Egg>,
  today: time.Date?,
}
  claim every name, each in @trays {
    each.name.value == name and each.refers_to(@eggs) and each.batch_end <= @eggs.size
  }

  // Until it's removed, each egg is in the tray where its history leaves it, and in no other.
  claim every id, each in @eggs {
    not each.is_in_tray() or (@trays.get(each.last_tray()) is some(holder) and holder.has(id))
  }

  claim every name, each in @trays {
    every id in 0..@eggs.size { not each.has(id) or @eggs[id].last_tray() == name }
  }

  // Each egg is in the batch of the tray where it was loaded, and in no other.
  claim every each in @eggs { @trays.has(each.loaded_at().tray.value) }
  claim every name, each in @trays {
    every id in 0..@eggs.size {
      (each.batch_start <= id < each.batch_end) == (@eggs[id].loaded_at().tray.value == name)
    }
  }

// The egg that's now seen at this place of the named tray, even if it has been removed.
spec fn Incubator.id_at(self, name: Str, place: Place) -> Size? {
  (try @trays.get(name)).id_at(place)
}

// Whatever the log has done, an egg that wasn't removed is seen in exactly one place.
pub proof fn no_egg_is_lost_or_copied(incubator: Incubator, id: Size) {
  require incubator.eggs.get(id) is some(each) and each.is_in_tray()
  claim any name: Text, place: Place { incubator.id_at(name, place) == id }
  claim every name: Text, place: Place, other_name: Text, other_place: Place {
    if incubator.id_at(name, place) == id and incubator.id_at(other_name, other_place) == id {
      name == other_name and place == other_place
    }
  }

  holder = incubator.eggs[id].last_tray()
  every_egg_is_in_view(incubator.trays[holder], id)
}

// The report lists and counts a tray's batch, which is just the eggs whose histories begin there.
pub proof fn eggs_count_where_they_were_loaded(incubator: Incubator, name: Text) {
  require incubator.trays.has(name)

  spec loaded_here = incubator.eggs.filter(each => each.was_loaded_in(name))
  claim incubator.trays[name].batch(incubator.eggs) == loaded_here
  claim incubator.trays[name].was_loaded() == (loaded_here.size > 0)

  named = incubator.trays[name]
  earlier = incubator.eggs[..named.batch_start]
  later = incubator.eggs[named.batch_end..]
  filter_none(earlier, each => each.was_loaded_in(name))
  filter_none(later, each => each.was_loaded_in(name))
}

pub fn Incubator.new() -> Incubator {
  claim result.trays.is_empty() and result.eggs.is_empty() and result.today is none

  Incubator { trays: Map(), eggs: [], today: none }
}

spec fn is_about(entry: Entry, name: Text) -> Bool {
  match entry {
    :date(_) => false
    :load(named, _) | :set_up(named, _) | :turn(named, _) | :row(named, _, _) => named == name
    :move(from, to) => from.tray == name or to.tray == name
    :move_all(from, to) => from == name or to == name
  }
}

pub spec fn Incubator.allows(self, entry: Entry) -> Bool {
  match entry {
    :date(date) => not (@today is some(latest) and date < latest)
    :load(name, layout) => not @trays.has(name) and can_load(layout)
    :set_up(name, lengths) => not @trays.has(name) and can_set_up(lengths)
    :turn(name, _) => @trays.has(name)
    :row(name, row, codes) => @trays.get(name) is some(named) and named.can_write(@eggs, row, codes)
    :move(from, to) => @can_move(from, to)
    :move_all(from, to) => @can_move_all(from, to)
  }
}

// Says whether the entry has taken effect since `before`, under its line and the latest date.
pub spec fn Incubator.is_after(self, before: Incubator, entry: Entry, line: Int) -> Bool {
  stamp = Stamp { line, date: before.today }
  match entry {
    :date(date) => @today == date
    :load(name, layout) =>
      @trays.get(name) is some(now) and now.is_newly_loaded(@eggs, layout, stamp)
    :set_up(name, lengths) => @trays.get(name) is some(now) and now.is_newly_set_up(lengths)
    :turn(name, turn) => before.trays.get(name) is some(was)
      and @trays.get(name) is some(now)
      and now.is_after_turn(was, turn)
    :row(name, row, codes) => before.trays.get(name) is some(was)
      and identical(@trays, before.trays)
      and was.has_written(before.eggs, @eggs, row, codes, stamp)
    :move(from, to) => @is_after_move(before, from, to, stamp)
    :move_all(from, to) => @is_after_move_all(before, from, to, stamp)
  }
}

pub fn Incubator.apply(edit self, entry: Entry, line: Int) {
  claim succeeds == (old self).allows(entry)
  claim if succeeds { @is_after(old self, entry, line) }
  claim if fails { identical(self, old self) }

  // Nothing else changes: not the date, the trays' order, or any other tray.
  claim entry is :date(_) or @today == old @today
  claim if succeeds and entry is :load(name, _) | :set_up(name, _) {
    @trays.keys() == (old @trays).keys() + [name]
  } else {
    @trays.keys() == (old @trays).keys()
  }

  claim every name: Text {
    is_about(entry, name) or @trays.get(name) == (old @trays).get(name)
  }

  // Only a turn changes how a tray faces.
  claim entry is :turn(_, _) or every name, before in old @trays {
    @trays.get(name) is some(after) and after.view == before.view
  }

  // Only a load adds eggs, and only a row or a move changes those that there are.
  claim entry is :load(_, _) or @eggs.size == (old @eggs).size
  claim entry is :row(_, _, _) | :move(_, _) | :move_all(_, _) or (old @eggs).is_prefix_of(@eggs)

  // Nothing that was written about an egg is ever lost or rewritten, or recorded twice.
  claim keeps_histories(old @eggs, @eggs, Stamp { line, date: old @today })

  stamp = Stamp { line, date: @today }
  match entry {
    :date(date) => {
      if @today is some(latest) and date < latest { fail Impossible.earlier_date(latest) }
      @today = date
    }
    :load(name, layout) => {
      @check_unused(name)
      @trays[name] = Tray.load(name, layout, stamp, edit @eggs) catch e {
        fail Impossible.in_tray(name, e)
      }
    }
    :set_up(name, lengths) => {
      @check_unused(name)
      @trays[name] = Tray.set_up(name, lengths) catch e { fail Impossible.in_tray(name, e) }
    }
    :turn(name, turn) => {
      edit named = @trays.get(name) else fail Impossible.unknown_tray(name)
      named.turn(turn)
    }
    :row(name, row, codes) => {
      named = @trays.get(name) else fail Impossible.unknown_tray(name)
      named.write_row(edit @eggs, row, codes, stamp) catch e { fail Impossible.in_tray(name, e) }
    }
    :move(from, to) => @move(from, to, stamp)
    :move_all(from, to) => @move_all(from, to, stamp)
  }
}

fn Incubator.check_unused(self, name: Str) {
  named = @trays.get(name) else return
  if named.was_loaded() { fail Impossible.already_loaded(name) }
  fail Impossible.already_set_up(name)
}
