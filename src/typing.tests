// A log means what the keeper sees in it, whichever editor or keyboard it came from.
import shlex
import unicode
import server/scenarios { CommandResult }
import ./helpers { expect_refusal, expect_report, run_hatch, single_spaced }

// Picks a character that has a Unicode property. Each of the property's ranges is as likely.
pub fn char_with(property: Str, pick: (u8, u16)) -> Char {
  ranges = (unicode.property_ranges(property) else panic("the property exists")).chunks(2).list()
  range = ranges[Int(pick.0) % ranges.size]
  Char.of(u32(range[0] + Int(pick.1) % (range[1] - range[0] + 1))) else panic("it's a character")
}

// These are ways to type a name differently without changing how it looks.
type Disguise =
  | invisible_at(index: u8, pick: (u8, u16))
  | space_before(pick: (u8, u16))
  | space_after(pick: (u8, u16))
  | separate_accents

fn disguised(name: Str, disguises: [Disguise]) -> Text {
  var chars = name.char_list(), before = "", after = ""
  for disguise in disguises {
    match disguise {
      :invisible_at(index, pick) => {
        char = char_with("Default_Ignorable_Code_Point", pick)

        // Overrides, embeddings and isolates do change how it looks, and are refused.
        if char is not '\u{202a}'..='\u{202e}' | '\u{2066}'..='\u{2069}' {
          chars.insert(Int(index) % (chars.size + 1), char)
        }
      }
      :space_before(pick) => before.push_char(char_with("Space_Separator", pick))
      :space_after(pick) => after.push_char(char_with("Space_Separator", pick))
      :separate_accents => chars = unicode.nfd(chars.map(char => "{char}").join("")).char_list()
    }
  }

  before + chars.map(char => "{char}").join("") + after
}

// Each line is split after its first word, which is all that gets disguised.
const season: List<(Text, Text)> = [
  ("2027-03-01", ""),
  ("Hühner", " load oo"),
  ("", "# a comment"),
  ("A", " load o.o"),
  ("Hühner", " turn half"),
  ("", ""),
  ("Hühner", " 1 hx"),
  ("A", " 1 r.d"),
]

test "names that look the same are the same tray" (
  disguises: [List<Disguise>; 9],
  is_loaded_again: Bool,
) with scenarios {
  var lines = copy season, plain = "", typed = ""
  if is_loaded_again { lines.push(("Hühner", " load oo")) }
  for index, (first, rest) in lines {
    plain.add("{first}{rest}\n")
    typed.add("{disguised(first, disguises[index])}{rest}\n")
  }

  expected = run_hatch(plain)
  expect expected.exit_code == if is_loaded_again { 1 } else { 0 }
  expect run_hatch(typed) == expected
}

test "a name after --tray means the tray that it looks like" (
  first: List<Disguise>,
  second: List<Disguise>,
) with scenarios {
  arguments =
    shlex.join(["--tray", disguised("Hühner", first), "--tray", disguised("Hühner", second)])
  expected = run_hatch("Hühner load oo\n")
  expect expected.exit_code == 0
  expect run_hatch("Hühner load oo\nA load o\n", arguments) == expected
}

// Names are made of what means something elsewhere in the notation.
table Piece | text: Str {
  hash      | "#"
  letter    | "A"
  digit     | "2"
  date      | "2027-03-01"
  keyword   | "load"
  dash      | "-"
  dot       | "."
  accented  | "é"
}

test "a tray is counted or refused, whatever its name" (first: Piece, rest: List<Piece>)
    with scenarios {
  pieces = [first] + rest
  name = pieces.map(piece => piece.text).join("")
  log = "{name} load oo\n{name} 1 hx\n"
  ran = run_hatch(log)
  if pieces.all(piece => piece is :hash) or pieces is [:date, :hash, ..] {
    // This is how a comment begins, alone or after a date.
    expect ran == CommandResult { stdout: "No trays are loaded.\n" }
  } else if pieces.has(:hash) or name == Piece.date.text {
    expect ran.exit_code == 1 and ran.stderr.starts_with("hatch: line 1: ")
  } else {
    expect ran.exit_code == 0
    expect single_spaced(ran.stdout).last() == "{name} 2 1 0 1 0 0 50%"
    expect run_hatch(log + "Other load o\n", shlex.join(["--tray", name])) == ran
  }
}

// This is any white space that doesn't just move along the line.
fn starts_new_line(char: Char) -> Bool {
  char.is_space() and char != '\t' and unicode.category(char).label != "Zs"
}

test "a comment hides the rest of its line, and never the next" (pick: (u8, u16), is_utf8: Bool)
    with scenarios {
  char = char_with(each("White_Space", "Control", "Letter", "Symbol"), pick)

  // In Windows-1252, this byte is an ellipsis, and not a line break.
  note: List<u8> = if is_utf8 { ['a'] } else { [0x85] }
  log = concat(["A load oo #", note, "{char}A turn half\nA 1 hx\n"])
  ran = run_hatch(log)
  if char == '\n' {
    expect ran == run_hatch("A load oo\nA turn half\nA 1 hx\n")
  } else if starts_new_line(char) {
    expect ran.exit_code == 1 and ran.stderr.starts_with("hatch: line 1: ")
  } else {
    expect ran == run_hatch("A load oo\nA 1 hx\n")
  }
}

// One date is accepted, and the other is too early. A comment may end in any byte but a line break.
test "a comment after a date never changes the answer" (
  disguises: List<Disguise>,
  touching: List<Piece>,
  later_words: List<Piece>,
  last_byte: u8,
) with scenarios {
  start = "2027-03-01\n" + disguised(each("2027-03-02", "2027-02-28"), disguises)
  words = [each(Piece.all)] + later_words
  comment =
    "#" + touching.map(piece => piece.text).join("") + words.map(word => " {word.text}").join("")
  ending: List<u8> = if last_byte is '\n'..='\r' { [] } else { [' ', last_byte] }
  expect run_hatch(concat([start, comment, ending, "\nA load oo\n"]))
    == run_hatch(start + "\nA load oo\n")
}

const england = "\u{1f3f4}\u{e0067}\u{e0062}\u{e0065}\u{e006e}\u{e0067}\u{e007f}"
const scotland = "\u{1f3f4}\u{e0067}\u{e0062}\u{e0073}\u{e0063}\u{e0074}\u{e007f}"

test "a check for Scotland's flag doesn't land on England's" with scenarios {
  expect_refusal(
    "{england} load oo\n{scotland} 1 hh\n",
    2,
    "tray {scotland} hasn't been loaded or set up",
  )
}

test "England's and Scotland's flags are two trays, each as wide as a black flag" with scenarios {
  log = "{england} load oo\n{scotland} load o\n{england} 1 hx\n{scotland} 1 i\n"
  stdout = """
    Tray {scotland}
      Egg 1.1: infertile
        no date     loaded      row 1, position 1 (line 2)
        no date     infertile   row 1, position 1 (line 4)

    Tray {england}
      Egg 1.1: hatched
        no date     loaded      row 1, position 1 (line 1)
        no date     hatched     row 1, position 1 (line 3)
      Egg 1.2: dead
        no date     loaded      row 1, position 2 (line 1)
        no date     dead        row 1, position 2 (line 3)

    Tray      Loaded  Hatched  Infertile  Dead  Removed  Incubating  Hatch rate
    {scotland}             1        0          1     0        0           0          0%
    {england}             2        1          0     1        0           0         50%
    Together       3        1          1     1        0           0         33%

    """
  expect run_hatch(log, "--tray {scotland} --tray {england}") == CommandResult { stdout }
}

const black_flag = "\u{1f3f4}"

type Tag = u32 where 0xe0020 <= it <= 0xe007f

// A name is drawn in parts whose look is known. Tags only show straight after a black flag.
type NamePart =
  | flag(List<Tag>)
  | flag_and_loose_tags(kept: List<Tag>, loose: List<Tag>)
  | letter(loose: List<Tag>)
  | white_flag(loose: List<Tag>)

fn tag_text(tags: [Tag]) -> Text {
  tags.map(tag => "{Char.of(tag) else panic("a tag is a character")}").join("")
}

// `plain` has black flags in place of all flags that have tags.
type DrawnName { typed: Text = "", seen: Text = "", plain: Text = "" }

fn drawn_name(parts: [NamePart]) -> DrawnName {
  var name = DrawnName {}
  for part in parts {
    (base, kept, dropped) = match part {
      :flag(tags) => (black_flag, tag_text(tags), "")
      :flag_and_loose_tags(tags, loose) =>
        (black_flag, tag_text(tags), "\u{200b}" + tag_text(loose))
      :letter(loose) => ("A", "", tag_text(loose))
      :white_flag(loose) => ("\u{1f3f3}", "", tag_text(loose))
    }

    name.typed.add("{base}{kept}{dropped}")
    name.seen.add("{base}{kept}")
    name.plain.add(base)
  }

  name
}

test "names are one tray only if they look the same, and are printed as they look" (
  start: List<NamePart>,
  first_end: NamePart,
  second_end: NamePart,
) with scenarios {
  first = drawn_name(start + [first_end])
  second = drawn_name(start + [second_end])
  log = "{first.typed} load oo\n"
  report = run_hatch("{first.plain} load oo\n").stdout
  expect_report(log, report.replace(first.plain, first.seen))

  checked = run_hatch(log + "{second.typed} 1 hh\n")
  named = run_hatch(log, "--tray {second.typed}")
  moved = run_hatch(log + "{second.typed} empty ..\n{first.typed} to {second.typed}\n")
  if first.seen == second.seen {
    expect (checked.exit_code, named.exit_code, moved.exit_code) == (0, 0, 1)
  } else {
    expect (checked.exit_code, named.exit_code, moved.exit_code) == (1, 2, 0)
    expect checked.stderr.contains("tray {second.seen} hasn't been loaded")
    expect named.stderr == "hatch: the log has no tray called '{second.seen}'\n"
  }
}

test "a direction mark is dropped from a name or a date, and ignored between words" with scenarios {
  log = """
    2027-03-01\u{200e}
    A\u{200f} load oo
    \u{61c}H empty ..
    A \u{200f} turn half
    A to H\u{200e}
    H 1 hx

    """
  stdout = """
    Tray A
      Egg 1.1: dead
        2027-03-01  loaded      row 1, position 1 (line 2)
        2027-03-01  moved       tray A, row 1, position 2 to tray H, row 1, position 2 (line 5)
        2027-03-01  dead        tray H, row 1, position 2 (line 6)
      Egg 1.2: hatched
        2027-03-01  loaded      row 1, position 2 (line 2)
        2027-03-01  moved       tray A, row 1, position 1 to tray H, row 1, position 1 (line 5)
        2027-03-01  hatched     tray H, row 1, position 1 (line 6)

    Tray  Loaded  Hatched  Infertile  Dead  Removed  Incubating  Hatch rate
    A          2        1          0     1        0           0         50%

    """
  expect_report(log, stdout)
}

test "a direction mark doesn't end a flag's tags" with scenarios {
  marked = england.replace("\u{e0062}", "\u{e0062}\u{200f}")
  stdout = """
    Tray {england}
      Egg 1.1: hatched
        no date     loaded      row 1, position 1 (line 1)
        no date     hatched     row 1, position 1 (line 2)
      Egg 1.2: dead
        no date     loaded      row 1, position 2 (line 1)
        no date     dead        row 1, position 2 (line 2)

    Tray  Loaded  Hatched  Infertile  Dead  Removed  Incubating  Hatch rate
    {england}         2        1          0     1        0           0         50%

    """
  expect_report("{england} load oo\n{marked} 1 hx\n", stdout)
}

table DirectionMark | char: Char {
  left_to_right     | '\u{200e}'
  right_to_left     | '\u{200f}'
  arabic_letter     | '\u{61c}'
}

// Marks may go anywhere between a pair of bars: in a name or a date, or alone between words.
const marked_season = """
  |2027-03-01|
  |{england}| load oo
  |{scotland}| || load || o.
  |Hu\u{308}hner| empty ..
  || |2027-03-19|# load day
  ||# load day
  |{england}| turn half ||
  |{england}| 1 md || to || |{scotland}| 1 -m
  |{scotland}| to |Hühner|
  |Hühner| 1 hx

  """

fn with_marks(text: Str, marks: [(u8, DirectionMark)]) -> Text {
  var marked = ""
  for index, part in text.split('|').list() {
    var chars = part.char_list()
    if index % 2 == 1 {
      for (at, mark) in marks {
        chars.insert((Int(at) + index) % (chars.size + 1), mark.char)
      }
    }

    for char in chars { marked.push_char(char) }
  }

  marked
}

test "a direction mark in a name or a date never changes the answer" (
  marks: List<(u8, DirectionMark)>,
) with scenarios {
  mistakes = """
    |2027-03-01|
    |2027-02-30|
    |2027-03-20| |A| load o
    |A#1| load oo
    |A| turn cw
    |{england}| 1 .m to |Hühner| 1 q-
    |{england}| 1 .m to |Hühner| 1 m\u{200b}-
    |{england}| to |Hühner|\u{202e}
    """
  (arguments, log, exit_code) = each(
    ("", marked_season, 0),
    ("--tray |{scotland}| --tray |{england}|", marked_season, 0),
    ("--tray |{black_flag}|", marked_season, 2),
    ("", marked_season + mistakes, 1),
  )
  expected = run_hatch(with_marks(log, []), with_marks(arguments, []))
  expect expected.exit_code == exit_code
  expect run_hatch(with_marks(log, marks), with_marks(arguments, marks)) == expected
}
