// Counts eggs by their outcome.
import ./batches { Batch }
import ./egg { Egg, Outcome }

pub data Totals {
  hatched: Int = 0,
  infertile: Int = 0,
  dead: Int = 0,
  removed: Int = 0,
  incubating: Int = 0,
}

pub fn Totals.loaded(self) -> Int { @hatched + @infertile + @dead + @removed + @incubating }

spec fn eggs_with(outcome: Outcome, eggs: [Egg]) -> Int {
  eggs.count(egg => egg.outcome() == outcome)
}

pub fn Totals.of(eggs: [Egg]) -> Totals {
  claim result.loaded() == eggs.size
  claim result.hatched == eggs_with(:hatched, eggs)
  claim result.infertile == eggs_with(:infertile, eggs)
  claim result.dead == eggs_with(:dead, eggs)
  claim result.removed == eggs_with(:removed, eggs)
  claim result.incubating == eggs_with(:incubating, eggs)

  var totals = Totals {}
  for egg in eggs {
    match egg.outcome() {
      :hatched => totals.hatched += 1
      :infertile => totals.infertile += 1
      :dead => totals.dead += 1
      :removed => totals.removed += 1
      :incubating => totals.incubating += 1
    }
  }

  totals
}

pub fn Totals.of_batches(batches: [Batch]) -> Totals {
  claim result.loaded() == batches.sum(batch => batch.eggs.size)
  claim result.hatched == batches.sum(batch => eggs_with(:hatched, batch.eggs))
  claim result.infertile == batches.sum(batch => eggs_with(:infertile, batch.eggs))
  claim result.dead == batches.sum(batch => eggs_with(:dead, batch.eggs))
  claim result.removed == batches.sum(batch => eggs_with(:removed, batch.eggs))
  claim result.incubating == batches.sum(batch => eggs_with(:incubating, batch.eggs))

  var totals = Totals {}
  for batch in batches {
    row = Totals.of(batch.eggs)
    totals.hatched += row.hatched
    totals.infertile += row.infertile
    totals.dead += row.dead
    totals.removed += row.removed
    totals.incubating += row.incubating
  }

  totals
}

// Adding up the rows counts each egg of their trays once, however it has moved, and no other egg.
pub proof fn no_egg_is_counted_twice(shown: [Batch], eggs: [Egg], outcome: Outcome) {
  require shown.all_distinct(batch => batch.tray)
  require every batch in shown { batch.is_from(eggs) }
  claim shown.sum(batch => eggs_with(outcome, batch.eggs))
    == eggs.count(egg => egg.outcome() == outcome and is_shown(egg, shown))

  if shown.size > 0 {
    earlier = shown[..shown.size - 1]
    no_egg_is_counted_twice(earlier, eggs, outcome)
    one_more_tray(shown, eggs, outcome)
  }
}

spec fn is_shown(egg: Egg, shown: [Batch]) -> Bool {
  any batch in shown { egg.was_loaded_in(batch.tray) }
}

proof fn one_more_tray(shown: [Batch], eggs: [Egg], outcome: Outcome) {
  require shown.size > 0 and shown.all_distinct(batch => batch.tray)

  spec earlier = shown[..shown.size - 1]
  spec last = shown[shown.size - 1]
  claim eggs.count(egg => egg.outcome() == outcome and is_shown(egg, shown))
    == eggs.count(egg => egg.outcome() == outcome and is_shown(egg, earlier))
      + eggs_with(outcome, eggs.filter(egg => egg.was_loaded_in(last.tray)))

  if eggs.size > 0 { one_more_tray(shown, eggs[..eggs.size - 1], outcome) }
}
