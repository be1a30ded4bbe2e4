const stamp = Stamp { line: 1, date: none }

// Two rows of three, with no egg at the front right.
fn five_eggs() -> Tray { Tray.load([[true, true, true], [true, true, false]], stamp) }

// What has happened since loading to each egg, in the order of loading.
fn histories(tray: Tray) -> List<Text> {
  tray.eggs.values().map(egg => egg.history[1..].map(event => event.action.name).join(" "))
}

test "a tray needs an egg, and rows of one length" {
  expect Tray.load([], stamp) fails :no_eggs
  expect Tray.load([[false, false]], stamp) fails :no_eggs
  expect Tray.load([[true, true], [true]], stamp) fails :uneven_rows
}

test "entries follow the eggs through turns" {
  var tray = five_eggs()
  tray.turn(:half)
  tray.write_row(1, [:empty, :entry(:infertile), :entry(:developing)], stamp)
  tray.turn(:ccw)
  tray.write_row(1, [:entry(:hatched), :entry(:dead)], stamp)
  expect histories(tray) == ["dead", "", "", "developing hatched", "infertile"]
}

test "a removal leaves a gap, and the other eggs stay who they were" {
  var tray = five_eggs()
  tray.write_row(1, [:entry(:removed), :unchecked, :unchecked], stamp)
  tray.write_row(1, [:empty, :entry(:dead), :entry(:hatched)], stamp)
  expect histories(tray) == ["removed", "dead", "hatched", "", ""]
  expect tray.write_row(1, [:entry(:dead), :entry(:hatched)], stamp) fails :wrong_length(_, 2)
}

test "a hatch in an emptied position is refused, along with the rest of its row" {
  var tray = five_eggs()
  tray.write_row(1, [:unchecked, :unchecked, :entry(:removed)], stamp)
  expect tray.write_row(1, [:entry(:hatched), :unchecked, :entry(:hatched)], stamp) fails :conflict(
    Place { row: 1, position: 3 },
    _,
    :ruled_out(_, _),
  )
  expect histories(tray) == ["", "", "removed", "", ""]
}

test "a row has to match what's in the tray" {
  var tray = five_eggs()
  expect tray.write_row(each(0, 3), [:unchecked, :unchecked, :unchecked], stamp) fails :no_such_row(
    _
  )
  expect tray.write_row(2, [:unchecked, :unchecked, :unchecked], stamp) fails :conflict(
    _, :unchecked, :never_loaded,
  )
  expect tray.write_row(2, [:empty, :unchecked, :empty], stamp) fails :conflict(
    _,
    :empty,
    :ruled_out(_, _),
  )
}
