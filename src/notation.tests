import ./lines { parse_line }

test "each kind of line" {
  expect parse_line("2027-03-01") == :date(time.Date { year: 2027, month: 3, day: 1 })
  expect parse_line("A load oo .o") == :load("A", [[true, true], [false, true]])
  expect parse_line("H empty ... ..") == :set_up("H", [3, 2])
  expect parse_line("A turn cw") == :turn("A", :cw)
  expect parse_line("A turn ccw") == :turn("A", :ccw)
  expect parse_line("A turn half") == :turn("A", :half)
  expect parse_line("A 1 mr-. to H 2 .m-") == :move(
    Half { tray: "A", row: 1, codes: [:lifted, :entry(:removed), :unchecked, :empty] },
    Half { tray: "H", row: 2, codes: [:empty, :put_down, :unchecked] },
  )
  expect parse_line("A to H") == :move_all("A", "H")
  expect parse_line("A 12 dixhr-.") == :row("A", 12, [
    :entry(:developing),
    :entry(:infertile),
    :entry(:dead),
    :entry(:hatched),
    :entry(:removed),
    :unchecked,
    :empty,
  ])
}

test "comments and spacing don't matter" {
  expect parse_line(each("", " \t", "# A 1 h")) is none
  expect parse_line(['#', 0xff]) is none
  expect parse_line("  A\t1   h# at last") == :row("A", 1, [:entry(:hatched)])
}

test "a comment needs a space after its # only if it would read as a load" {
  expect parse_line(
    each("#note", "#A 1 h", "#2027-03-01", "# A load o", "## load day", "\u{feff}# load day")
  ) is none
  expect parse_line("#H empty ..") is none
  expect parse_line(each("#2 load o", "#A load O", "Tray#2 load o")) fails :hash_in_name
  expect parse_line(each("A#1 load oo", "2027-02-30# load day")) fails :hash_in_name
  expect parse_line("2027-03-01#2 load o") == parse_line("2027-03-01")
}

test "a tray's name is any word but a date" {
  name = each("7", "load", "turn", "empty", "to", "Hühner")
  expect parse_line("{name} load o") == :load(name, [[true]])
  expect parse_line("{name} to {name}") == :move_all(name, name)
  expect parse_line("2027-03-01 load o") fails :date_not_alone
}

test "only a name or a date may hide an invisible character" {
  expect parse_line("\u{feff}A\u{a0}1\u{3000}h") == :row("A", 1, [:entry(:hatched)])
  expect parse_line("A 1 m to \u{200b}Hu\u{308}hner 1 m") == parse_line("A 1 m to Hühner 1 m")
  expect parse_line("A to \u{200b}Hu\u{308}hner") == :move_all("A", "Hühner")
  expect parse_line("A load o\u{200b}o") fails :invisible_character('\u{200b}')
  expect parse_line("A 1 d\u{ad}d") fails :invisible_character('\u{ad}')
  expect parse_line(each("\u{200b} load o", "All\u{a0}trays load o")) fails :unknown_line
}

test "a line that can't be read is refused" {
  expect parse_line(['A', 0xff]) fails :not_utf8
  expect parse_line("# note\rA 1 h") fails :control_character('\r')
  expect parse_line("A\u{1b} load o") fails :control_character('\u{1b}')
  expect parse_line(each("2027-02-29", "1/3/27")) fails :bad_date
  expect parse_line("A load oo 3") fails :bad_layout('3')
  expect parse_line(each("A turn", "A turn left", "A turn cw cw")) fails :bad_turn
  expect parse_line(
    each("A 1 m to H", "A to H 1 m", "A 1 m to H x m", "A 1 m on H 1 m")
  ) fails :unknown_line
  expect parse_line("A 1 dé") fails :bad_code('é')
  expect parse_line(
    each("A", "A 1", "A 1 dd dd", "A -1 d", "A 99999999999999999999 d")
  ) fails :unknown_line
}

test "a direction override, embedding or isolate is refused outside a comment" {
  char = each(
    '\u{202a}',
    '\u{202b}',
    '\u{202c}',
    '\u{202d}',
    '\u{202e}',
    '\u{2066}',
    '\u{2067}',
    '\u{2068}',
    '\u{2069}',
  )
  expect parse_line("# {char}") is none
  var refusal: Unreadable? = none
  _ = parse_line(each("A{char} load o", "A {char} load o", "{char}2027-03-01")) catch e {
    refusal = e
  }

  expect refusal == :control_character(char)
}
