// Draws a tray that began as "abc" behind "def", as it's seen after the turns.
fn seen_after(turns: [Turn]) -> Text {
  at_home = ["abc", "def"]
  var view = View(Shape { rows: 2, positions: 3 }), rows = List<Text>()
  for turn in turns { view = view.turned(turn) }
  for row in 1..=view.shape().rows {
    var letters = ""
    for position in 1..=view.shape().positions {
      home = view.home(Place { row, position })
      letters.add(at_home[home.row - 1][home.position - 1..home.position])
    }

    rows.push(letters)
  }

  rows.join(" ")
}

test "each turn shows the tray as a real one would look" {
  expect seen_after([]) == "abc def"
  expect seen_after([:cw]) == "da eb fc"
  expect seen_after([:half]) == "fed cba"
  expect seen_after([:ccw]) == "cf be ad"
}

test "turns add up" {
  expect seen_after([:cw, :cw]) == "fed cba"
  expect seen_after([:half, :cw]) == "cf be ad"
  expect seen_after([:cw, :ccw]) == "abc def"
  expect seen_after([:ccw, :ccw, :ccw, :ccw, :ccw]) == "cf be ad"
}
