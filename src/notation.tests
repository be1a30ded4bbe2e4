import ./lines { parse_line }

test "each kind of line" {
  expect parse_line("2027-03-01") == :date(time.Date { year: 2027, month: 3, day: 1 })
  expect parse_line("A load oo .o") == :load("A", [[true, true], [false, true]])
  expect parse_line("H empty ... ..") == :set_up("H", [3, 2])
  expect parse_line("A turn cw") == :turn("A", :cw)
  expect parse_line("A turn ccw") == :turn("A", :ccw)
  expect parse_line("A turn half") == :turn("A", :half)
  expect parse_line("A 1 mr-. to H 2 .m-") == :move(
    Half { tray: "A", row: 1, codes: [:lifted, :entry(:removed), :unchecked, :empty] },
    Half { tray: "H", row: 2, codes: [:empty, :put_down, :unchecked] },
  )
  expect parse_line("A to H") == :move_all("A", "H")
  expect parse_line("A 12 dixhr-.") == :row("A", 12, [
    :entry(:developing),
    :entry(:infertile),
    :entry(:dead),
    :entry(:hatched),
    :entry(:removed),
    :unchecked,
    :empty,
  ])
}

test "a line that can't be read is refused" {
  expect parse_line(['A', 0xff]) fails :not_utf8
  expect parse_line(each("2027-02-29", "1/3/27")) fails :bad_date
  expect parse_line("A load oo 3") fails :bad_layout('3')
  expect parse_line(each("A turn", "A turn left", "A turn cw cw")) fails :bad_turn
  expect parse_line(
    each("A 1 m to H", "A to H 1 m", "A 1 m to H x m", "A 1 m on H 1 m")
  ) fails :unknown_line
  expect parse_line("A 1 dé") fails :bad_code('é')
  expect parse_line(
    each("A", "A 1", "A 1 dd dd", "A -1 d", "A 99999999999999999999 d")
  ) fails :unknown_line
}
