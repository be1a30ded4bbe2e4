import ./lines { parse_line }

fn replay(log: Str) -> Incubator {
  var incubator = Incubator()
  for index, line in log.lines() {
    if parse_line(line) is some(entry) { incubator.apply(entry, index + 1) }
  }

  incubator
}

fn Incubator.outcomes(self, name: Str) -> List<egg.Outcome> {
  @trays[name].batch(@eggs).map(each_egg => each_egg.outcome())
}

test "an entry gets its line, and the latest date before it" {
  incubator = replay("A load o\n2027-03-01\n2027-03-08\n2027-03-08\nA 1 d")
  expect incubator.eggs[0].history.map(event => event.stamp)
    == [Stamp { line: 1, date: none }, Stamp { line: 5, date: time.Date.of(2027, 3, 8) }]
}

test "turning one tray leaves the others as they are" {
  incubator = replay("A load oo\nB load oo\nA turn half\nA 1 hx\nB 1 hx")
  expect incubator.outcomes("A") == [:dead, :hatched]
  expect incubator.outcomes("B") == [:hatched, :dead]
}

test "dates can't go backward" {
  expect replay("2027-03-01\n2026-12-31") fails :earlier_date(_)
}

test "a tray is loaded once, before anything else happens to it" {
  expect replay("A load o\nA 1 r\nA load o") fails :already_loaded("A")
  expect replay(each("A load o\na 1 d", "a turn cw")) fails :unknown_tray("a")
}
