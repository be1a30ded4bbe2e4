// Counts eggs by their outcome.
import ./egg { Outcome }
import ./tray { Tray }

pub data Totals {
  hatched: Int = 0,
  infertile: Int = 0,
  dead: Int = 0,
  removed: Int = 0,
  incubating: Int = 0,
}

pub fn Totals.loaded(self) -> Int { @hatched + @infertile + @dead + @removed + @incubating }

spec fn eggs_with(outcome: Outcome, tray: Tray) -> Int {
  tray.eggs.values().count(egg => egg.outcome() == outcome)
}

pub fn Totals.of_tray(tray: Tray) -> Totals {
  claim result.loaded() == tray.eggs.size
  claim result.hatched == eggs_with(:hatched, tray)
  claim result.infertile == eggs_with(:infertile, tray)
  claim result.dead == eggs_with(:dead, tray)
  claim result.removed == eggs_with(:removed, tray)
  claim result.incubating == eggs_with(:incubating, tray)

  var totals = Totals {}
  for _, egg in tray.eggs {
    match egg.outcome() {
      :hatched => totals.hatched += 1
      :infertile => totals.infertile += 1
      :dead => totals.dead += 1
      :removed => totals.removed += 1
      :incubating => totals.incubating += 1
    }
  }

  totals
}

pub fn Totals.of_trays(trays: Map<Text, Tray>) -> Totals {
  claim result.loaded() == trays.values().sum(tray => tray.eggs.size)
  claim result.hatched == trays.values().sum(tray => eggs_with(:hatched, tray))
  claim result.infertile == trays.values().sum(tray => eggs_with(:infertile, tray))
  claim result.dead == trays.values().sum(tray => eggs_with(:dead, tray))
  claim result.removed == trays.values().sum(tray => eggs_with(:removed, tray))
  claim result.incubating == trays.values().sum(tray => eggs_with(:incubating, tray))

  var totals = Totals {}
  for _, tray in trays { totals = totals.plus(Totals.of_tray(tray)) }
  totals
}

fn Totals.plus(self, other: Totals) -> Totals {
  claim result.loaded() == @loaded() + other.loaded()
  claim result.hatched == @hatched + other.hatched
  claim result.infertile == @infertile + other.infertile
  claim result.dead == @dead + other.dead
  claim result.removed == @removed + other.removed
  claim result.incubating == @incubating + other.incubating

  Totals {
    hatched: @hatched + other.hatched,
    infertile: @infertile + other.infertile,
    dead: @dead + other.dead,
    removed: @removed + other.removed,
    incubating: @incubating + other.incubating,
  }
}
