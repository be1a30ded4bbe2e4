// Tests where invisible and control characters are allowed, and how a message shows them.
import shlex
import server/scenarios
import ./helpers { expect_bad_name, expect_refusal, expect_report, run_hatch }
import ./lines { parse_line }
import ./notation { Unreadable }
import ./odd_text_helpers { black_flag, char_with, england, scotland }

test "only a name or a date may hide an invisible character" {
  expect parse_line("\u{feff}A\u{a0}1\u{3000}h") == :row("A", 1, [:entry(:hatched)])
  expect parse_line("A 1 m to \u{200b}Hu\u{308}hner 1 m") == parse_line("A 1 m to Hühner 1 m")
  expect parse_line("A to \u{200b}Hu\u{308}hner") == :move_all("A", "Hühner")
  expect parse_line("A load o\u{200b}o") fails :invisible_character('\u{200b}')
  expect parse_line("A 1 d\u{ad}d") fails :invisible_character('\u{ad}')
  expect parse_line(each("\u{200b} load o", "All\u{a0}trays load o")) fails :unknown_line
}

test "a direction override, embedding or isolate is refused outside a comment" {
  char = each(
    '\u{202a}',
    '\u{202b}',
    '\u{202c}',
    '\u{202d}',
    '\u{202e}',
    '\u{2066}',
    '\u{2067}',
    '\u{2068}',
    '\u{2069}',
  )
  expect parse_line("# {char}") is none
  var refusal: Unreadable? = none
  _ = parse_line(each("A{char} load o", "A {char} load o", "{char}2027-03-01")) catch e {
    refusal = e
  }

  expect refusal == :control_character(char)
}

test "a control character is refused, and a line break even in a comment" {
  expect parse_line("# note\rA 1 h") fails :control_character('\r')
  expect parse_line("A\u{1b} load o") fails :control_character('\u{1b}')
}

const two_trays = "A load oo\nH empty ..\n"

const invisible = "the line has an invisible character"
const control = "the line has a control character"

test "a line that's refused for an invisible character gets its number" with scenarios {
  (line, number) = each(
    ("A 1 d\u{200b}d", "200B"),
    ("A turn cw\u{200b}", "200B"),
    ("A turn cw\u{200f}", "200F"),
    ("B load o\u{ad}o", "00AD"),
    ("B lo\u{e0067}ad oo", "E0067"),
    ("A \u{feff}1 dd", "FEFF"),
    ("A\u{200b} \u{200c} 1 mm to H\u{200d} 1\u{2060} mm\u{feff}", "2060"),
    ("A\u{200b} 1 mm to H\u{200d} 1\u{2060} mm", "2060"),
    ("A 1 d\u{200b}d\u{1b} # \u{2028}", "200B"),
    ("A 1 \u{200b}qd", "200B"),
    ("A turn left\u{200b} \u{1b}", "200B"),
  )
  expect_refusal("{two_trays}{line}\n", 3, "{invisible}, U+{number}")
}

test "a line that's refused for a control character gets its number" with scenarios {
  (line, number) = each(
    ("B\u{202e} load oo", "202E"),
    ("B\u{200b}\u{0} load oo\u{2028}", "0000"),
    ("A 1 dd # \u{1b}\u{200b}\u{c}A turn cw", "000C"),
    ("2027-03-01\u{1b}# load day", "001B"),
    ("#\u{7f} load day", "007F"),
    ("A 1 \u{200b}\u{1b} dd", "001B"),
    ("A to H\u{200b} \u{1b}", "001B"),
    ("\u{1b} #B load o", "001B"),
    ("#B load o\u{200b}\u{c}", "000C"),
  )
  expect_refusal("{two_trays}{line}\n", 3, "{control}, U+{number}")
}

test "an invisible character isn't blamed for a mistake that can be seen" with scenarios {
  (line, reason) = each(
    ("A\u{200b} \u{200b} 1 dq # \u{200b}", "'q' isn't a code: the codes are d i x h r - and ."),
    ("A 1 q\u{200b}d", "'q' isn't a code: the codes are d i x h r - and ."),
    ("A turn left\u{200b}", "a turn is cw, ccw or half"),
    ("2027-03-01 A\u{200f} turn cw", "a date goes on a line of its own"),
    ("2027-02-30\u{200b}", "expected a real date, written as YYYY-MM-DD"),
    (
      "#B\u{1b} load o\u{200b}",
      "a tray's name can't have a #: if this is a comment, put a space after the #",
    ),
    ("A to B\u{200b}", "tray B hasn't been loaded or set up"),
  )
  expect_refusal("{two_trays}{line}\n", 3, reason)
}

// Each line has an empty word, where an invisible character would stand alone.
const good_lines: List<Text> = [
  " 2027-03-01 ",
  "B load oo  .o",
  " B empty ..",
  "A turn  ccw",
  "A  1 dx",
  "A  to H",
  "A 1 mm  to H 1 mm",
]

table Unseen     | property: Str {
  invisible      | "Default_Ignorable_Code_Point"
  control        | "Control"
  line_separator | "Line_Separator"
}

type Stray { word: u8, index: u8, kind: Unseen, pick: (u8, u16) }

fn is_a_control(char: Char) -> Bool {
  char is '\u{0}'..='\u{1f}' | '\u{7f}'..='\u{9f}' | '\u{2028}'..='\u{202e}'
    | '\u{2066}'..='\u{2069}'
}

// Says whether a stray character in this word of a good line is a reason to refuse it.
fn is_fault(char: Char, word: Str) -> Bool {
  if word == "note" { return char.is_space() }
  is_a_control(char) or word is not "" | "A" | "B" | "H" | "2027-03-01"
}

test "a line that looks right is accepted, or gets the number of its first fault" (
  strays: List<Stray>,
) with scenarios {
  good_line = each(good_lines)
  words = good_line.split(' ').list() + ["note"]
  var typed = words.map(word => word.char_list())
  for stray in strays {
    char = char_with(stray.kind.property, stray.pick)
    edit chars = typed[Int(stray.word) % words.size]

    // A tab or an LF would show, and so would another line break in the middle of a word.
    if char is '\t' | '\n' { continue }
    chars.insert(
      if char.is_space() { chars.size } else { Int(stray.index) % (chars.size + 1) },
      char,
    )
  }

  var line = "", faults = List<Char>()
  for index, word in words {
    if word == "note" { line.add("# ") }
    for char in typed[index] {
      line.push_char(char)
      if char is not ' '..='~' and is_fault(char, word) { faults.push(char) }
    }

    line.add(" ")
  }

  if faults.first() is some(char) {
    kind = if is_a_control(char) { control } else { invisible }
    return expect_refusal("{two_trays}{line}\n", 3, "{kind}, U+{Int(char).hex(4).upper_ascii()}")
  }

  expected = run_hatch(two_trays + good_line)
  expect expected.exit_code == 0
  expect run_hatch(two_trays + line) == expected
}

// A terminal acts on a sequence of characters, so these pieces can make whole ones.
type Pasted = color(u8) | escape | bracket | letter | char(Unseen, pick: (u8, u16))

fn pasted_text(piece: Pasted) -> Text {
  match piece {
    :color(number) => "\u{1b}[{number}m"
    :escape => "\u{1b}"
    :bracket => "["
    :letter => "m"
    :char(kind, pick) => "{char_with(kind.property, pick)}"
  }
}

test "a color code in a name is shown, and isn't sent to the terminal" with scenarios {
  expect_bad_name("A load oo\n", `the log has no tray called 'B\x1b[31m'`, "--tray 'B\u{1b}[31m'")
}

test "no message sends a control character to the terminal" (pieces: List<Pasted>) with scenarios {
  pasted = pieces.map(piece => pasted_text(piece)).join("")
  argument = shlex.join(["B" + pasted.replace("\u{0}", "")])  // An argument can't hold a NUL.
  (arguments, log) = each(
    ("--tray {argument}", ""),
    ("--tray H --tray {argument}", two_trays),
    (argument, ""),
    ("--{argument}", ""),
    ("", "B{pasted} 1 dd"),
    ("", "{two_trays}A to B{pasted}"),
    ("", "{two_trays}A 1 {pasted}q"),
    ("", "B load {pasted}q\nB empty {pasted}q"),
    ("", "{two_trays}A 1 mm to H 1 {pasted}q"),
  )
  ran = run_hatch(log, arguments)
  expect ran.exit_code != 0 and ran.stdout == "" and ran.stderr != ""
  for message in ran.stderr.trim_suffix("\n").split('\n') {
    expect message.starts_with("hatch: ") and not message.chars.any(char => is_a_control(char))
  }
}

test "a direction mark is dropped from a name or a date, and ignored between words" with scenarios {
  log = """
    2027-03-01\u{200e}
    A\u{200f} load oo
    \u{61c}H empty ..
    A \u{200f} turn half
    A to H\u{200e}
    H 1 hx

    """
  stdout = """
    Tray A
      Egg 1.1: dead
        2027-03-01  loaded      row 1, position 1 (line 2)
        2027-03-01  moved       tray A, row 1, position 2 to tray H, row 1, position 2 (line 5)
        2027-03-01  dead        tray H, row 1, position 2 (line 6)
      Egg 1.2: hatched
        2027-03-01  loaded      row 1, position 2 (line 2)
        2027-03-01  moved       tray A, row 1, position 1 to tray H, row 1, position 1 (line 5)
        2027-03-01  hatched     tray H, row 1, position 1 (line 6)

    Tray  Loaded  Hatched  Infertile  Dead  Removed  Incubating  Hatch rate
    A          2        1          0     1        0           0         50%

    """
  expect_report(log, stdout)
}

test "a direction mark doesn't end a flag's tags" with scenarios {
  marked = england.replace("\u{e0062}", "\u{e0062}\u{200f}")
  stdout = """
    Tray {england}
      Egg 1.1: hatched
        no date     loaded      row 1, position 1 (line 1)
        no date     hatched     row 1, position 1 (line 2)
      Egg 1.2: dead
        no date     loaded      row 1, position 2 (line 1)
        no date     dead        row 1, position 2 (line 2)

    Tray  Loaded  Hatched  Infertile  Dead  Removed  Incubating  Hatch rate
    {england}         2        1          0     1        0           0         50%

    """
  expect_report("{england} load oo\n{marked} 1 hx\n", stdout)
}

table DirectionMark | char: Char {
  left_to_right     | '\u{200e}'
  right_to_left     | '\u{200f}'
  arabic_letter     | '\u{61c}'
}

// Marks may go anywhere between a pair of bars: in a name or a date, or alone between words.
const marked_season = """
  |2027-03-01|
  |{england}| load oo
  |{scotland}| || load || o.
  |Hu\u{308}hner| empty ..
  || |2027-03-19|# load day
  ||# load day
  |{england}| turn half ||
  |{england}| 1 md || to || |{scotland}| 1 -m
  |{scotland}| to |Hühner|
  |Hühner| 1 hx

  """

fn with_marks(text: Str, marks: [(u8, DirectionMark)]) -> Text {
  var marked = ""
  for index, part in text.split('|').list() {
    var chars = part.char_list()
    if index % 2 == 1 {
      for (at, mark) in marks {
        chars.insert((Int(at) + index) % (chars.size + 1), mark.char)
      }
    }

    for char in chars { marked.push_char(char) }
  }

  marked
}

test "a direction mark in a name or a date never changes the answer" (
  marks: List<(u8, DirectionMark)>,
) with scenarios {
  mistakes = """
    |2027-03-01|
    |2027-02-30|
    |2027-03-20| |A| load o
    |A#1| load oo
    |A| turn cw
    |{england}| 1 .m to |Hühner| 1 q-
    |{england}| 1 .m to |Hühner| 1 m\u{200b}-
    |{england}| to |Hühner|\u{202e}
    """
  (arguments, log, exit_code) = each(
    ("", marked_season, 0),
    ("--tray |{scotland}| --tray |{england}|", marked_season, 0),
    ("--tray |{black_flag}|", marked_season, 2),
    ("", marked_season + mistakes, 1),
  )
  expected = run_hatch(with_marks(log, []), with_marks(arguments, []))
  expect expected.exit_code == exit_code
  expect run_hatch(with_marks(log, marks), with_marks(arguments, marks)) == expected
}
