const stamp = Stamp { line: 1, date: none }

// Two rows of three, with no egg at the front right.
fn five_eggs(edit eggs: List<Egg>) -> Tray {
  Tray.load("A", [[true, true, true], [true, true, false]], stamp, edit eggs)
}

// What has happened since loading to each egg, in the order of loading.
fn histories(eggs: [Egg]) -> List<Text> {
  eggs.map(
    egg => egg.history[1..]
      .map(event => if event.change is :marked(action) { action.name } else { "moved" })
      .join(" ")
  )
}

test "a tray needs an egg, and rows of one length" {
  var eggs = List<Egg>()
  expect Tray.load("A", [], stamp, edit eggs) fails :no_eggs
  expect Tray.load("A", [[false, false]], stamp, edit eggs) fails :no_eggs
  expect Tray.load("A", [[true, true], [true]], stamp, edit eggs) fails :uneven_rows
}

test "entries follow the eggs through turns" {
  var eggs = List<Egg>(), tray = five_eggs(edit eggs)
  tray.turn(:half)
  tray.write_row(edit eggs, 1, [:empty, :entry(:infertile), :entry(:developing)], stamp)
  tray.turn(:ccw)
  tray.write_row(edit eggs, 1, [:entry(:hatched), :entry(:dead)], stamp)
  expect histories(eggs) == ["dead", "", "", "developing hatched", "infertile"]
}

test "a removal leaves a gap, and the other eggs stay who they were" {
  var eggs = List<Egg>()
  tray = five_eggs(edit eggs)
  tray.write_row(edit eggs, 1, [:entry(:removed), :unchecked, :unchecked], stamp)
  tray.write_row(edit eggs, 1, [:empty, :entry(:dead), :entry(:hatched)], stamp)
  expect histories(eggs) == ["removed", "dead", "hatched", "", ""]
  expect tray.write_row(edit eggs, 1, [:entry(:dead), :entry(:hatched)], stamp) fails :wrong_length(
    _,
    2,
  )
}

test "a hatch in an emptied position is refused, along with the rest of its row" {
  var eggs = List<Egg>()
  tray = five_eggs(edit eggs)
  tray.write_row(edit eggs, 1, [:unchecked, :unchecked, :entry(:removed)], stamp)
  expect tray.write_row(
    edit eggs,
    1,
    [:entry(:hatched), :unchecked, :entry(:hatched)],
    stamp,
  ) fails :conflict(Place { row: 1, position: 3 }, _, :ruled_out(_, _))
  expect histories(eggs) == ["", "", "removed", "", ""]
}

test "a row has to match what's in the tray" {
  var eggs = List<Egg>()
  tray = five_eggs(edit eggs)
  expect tray.write_row(
    edit eggs,
    each(0, 3),
    [:unchecked, :unchecked, :unchecked],
    stamp,
  ) fails :no_such_row(_)
  expect tray.write_row(edit eggs, 2, [:unchecked, :unchecked, :unchecked], stamp) fails :conflict(
    _, :unchecked, :never_filled,
  )
  expect tray.write_row(edit eggs, 2, [:empty, :unchecked, :empty], stamp) fails :conflict(
    _,
    :empty,
    :ruled_out(_, _),
  )
}
