// All the trays, as the log's entries leave them.
import time
import ./egg { Stamp }
import ./notation { Entry }
import ./tray { Tray }

pub type Rejection =
  | earlier_date(latest: time.Date)
  | already_loaded(tray: Text)
  | not_loaded(tray: Text)
  | in_tray(tray: Text, refusal: tray.Refusal)

// The trays are in the order of their loading.
pub type Incubator { pub readonly trays: Map<Text, Tray>, today: time.Date? }

pub fn Incubator.new() -> Incubator { Incubator { trays: Map(), today: none } }

spec fn is_about(entry: Entry, name: Text) -> Bool {
  match entry {
    :date(_) => false
    :load(named, _) | :turn(named, _) | :row(named, _, _) => named == name
  }
}

pub fn Incubator.apply(edit self, entry: Entry, line: Int) {
  claim if fails { self == old self }
  claim every name: Text {
    is_about(entry, name) or @trays.get(name) == (old @trays).get(name)
  }

  // Once a tray is loaded, no entry adds an egg to it or loses one.
  claim every name, before in old @trays {
    @trays.get(name) is some(after) and after.eggs.keys() == before.eggs.keys()
  }

  stamp = Stamp { line, date: @today }
  match entry {
    :date(date) => {
      if @today is some(latest) and date < latest { fail Rejection.earlier_date(latest) }
      @today = date
    }
    :load(name, layout) => {
      if @trays.has(name) { fail Rejection.already_loaded(name) }
      @trays[name] = Tray.load(layout, stamp) catch e { fail Rejection.in_tray(name, e) }
    }
    :turn(name, turn) => {
      edit named = @trays.get(name) else fail Rejection.not_loaded(name)
      named.turn(turn)
    }
    :row(name, row, codes) => {
      edit named = @trays.get(name) else fail Rejection.not_loaded(name)
      named.write_row(row, codes, stamp) catch e { fail Rejection.in_tray(name, e) }
    }
  }
}
