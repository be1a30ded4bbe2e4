// Tests what a comment is, and what it may hide.
import unicode
import server/scenarios
import ./helpers { expect_refusal, expect_report, run_hatch }
import ./lines { parse_line }
import ./odd_text_helpers { Disguise, Piece, char_with, disguised }

test "comments and spacing don't matter" {
  expect parse_line(each("", " \t", "# A 1 h")) is none
  expect parse_line(['#', 0xff]) is none
  expect parse_line("  A\t1   h# at last") == :row("A", 1, [:entry(:hatched)])
}

test "a comment needs a space after its # only if it would read as a load" {
  expect parse_line(
    each("#note", "#A 1 h", "#2027-03-01", "# A load o", "## load day", "\u{feff}# load day")
  ) is none
  expect parse_line("#H empty ..") is none
  expect parse_line(each("#2 load o", "#A load O", "Tray#2 load o")) fails :hash_in_name
  expect parse_line(each("A#1 load oo", "2027-02-30# load day")) fails :hash_in_name
  expect parse_line("2027-03-01#2 load o") == parse_line("2027-03-01")
}

test "a tray that's named #2 isn't taken for a comment" with scenarios {
  expect_refusal(
    "A load oo\n#2 load ooo",
    2,
    "a tray's name can't have a #: if this is a comment, put a space after the #",
  )
}

test "a comment that reads like an empty tray is still a comment" with scenarios {
  expect_report("#B empty ..\nH empty ... ...\nH turn cw\nH 3 ..\n", "No trays are loaded.\n")
}

test "a comment may touch a date, even if it reads like a load" with scenarios {
  log = "2027-03-01# load day\nA load oo\n2027-03-22#2 load the brooder\nA 1 hx\n"
  stdout = """
    Tray A
      Egg 1.1: hatched
        2027-03-01  loaded      row 1, position 1 (line 2)
        2027-03-22  hatched     row 1, position 1 (line 4)
      Egg 1.2: dead
        2027-03-01  loaded      row 1, position 2 (line 2)
        2027-03-22  dead        row 1, position 2 (line 4)

    Tray  Loaded  Hatched  Infertile  Dead  Removed  Incubating  Hatch rate
    A          2        1          0     1        0           0         50%

    """
  expect_report(log, stdout)
}

test "a comment doesn't swallow the turn after a line separator" with scenarios {
  expect_refusal(
    "A load oo # set\u{2028}A turn half",
    1,
    "the line has a control character, U+2028",
  )
}

// This is any white space that doesn't just move along the line.
fn starts_new_line(char: Char) -> Bool {
  char.is_space() and char != '\t' and unicode.category(char).label != "Zs"
}

test "a comment hides the rest of its line, and never the next" (pick: (u8, u16), is_utf8: Bool)
    with scenarios {
  char = char_with(each("White_Space", "Control", "Letter", "Symbol"), pick)

  // In Windows-1252, this byte is an ellipsis, and not a line break.
  note: List<u8> = if is_utf8 { ['a'] } else { [0x85] }
  log = concat(["A load oo #", note, "{char}A turn half\nA 1 hx\n"])
  ran = run_hatch(log)
  if char == '\n' {
    expect ran == run_hatch("A load oo\nA turn half\nA 1 hx\n")
  } else if starts_new_line(char) {
    expect ran.exit_code == 1 and ran.stderr.starts_with("hatch: line 1: ")
  } else {
    expect ran == run_hatch("A load oo\nA 1 hx\n")
  }
}

// One date is accepted, and the other is too early. A comment may end in any byte but a line break.
test "a comment after a date never changes the answer" (
  disguises: List<Disguise>,
  touching: List<Piece>,
  later_words: List<Piece>,
  last_byte: u8,
) with scenarios {
  start = "2027-03-01\n" + disguised(each("2027-03-02", "2027-02-28"), disguises)
  words = [each(Piece.all)] + later_words
  comment =
    "#" + touching.map(piece => piece.text).join("") + words.map(word => " {word.text}").join("")
  ending: List<u8> = if last_byte is '\n'..='\r' { [] } else { [' ', last_byte] }
  expect run_hatch(concat([start, comment, ending, "\nA load oo\n"]))
    == run_hatch(start + "\nA load oo\n")
}
