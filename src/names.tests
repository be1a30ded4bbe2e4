// Tests which tray a name means, whichever editor or keyboard it came from.
import shlex
import server/scenarios { CommandResult }
import ./helpers { expect_bad_name, expect_refusal, expect_report, run_hatch, single_spaced }
import ./lines { parse_line }
import ./odd_text_helpers { Disguise, Piece, black_flag, disguised, england, scotland }

test "a tray's name is any word but a date" {
  name = each("7", "load", "turn", "empty", "to", "Hühner")
  expect parse_line("{name} load o") == :load(name, [[true]])
  expect parse_line("{name} to {name}") == :move_all(name, name)
  expect parse_line("2027-03-01 load o") fails :date_not_alone
}

// As from `cat march.log april.log`, if an editor begins each file with a byte-order mark.
test "a tray isn't loaded again by a log that's joined on" with scenarios {
  log = "\u{feff}A load oo\nA 1 dd\n\u{feff}A load oo\nA 1 hx\n"
  expect_refusal(log, 3, "tray A is already loaded: give a new batch a new name")
}

test "a name matches a whole word, in the same case and alphabet" with scenarios {
  name = each("a", "\u{410}", "Bantams", "A C", "A,C", "Bantams -spring", "A#")
  log = "A load oo\nBantams-spring load o\nC load ooo\n"
  expect_bad_name(log, "the log has no tray called '{name}'", "--tray '{name}'")
}

test "a tray that's named in two spellings is shown once" with scenarios {
  report = """
    Tray Hühner
      Egg 1.1: hatched
        no date     loaded      row 1, position 1 (line 1)
        no date     hatched     row 1, position 1 (line 3)
      Egg 1.2: hatched
        no date     loaded      row 1, position 2 (line 1)
        no date     hatched     row 1, position 2 (line 3)
      Egg 1.3: removed
        no date     loaded      row 1, position 3 (line 1)
        no date     removed     row 1, position 3 (line 3)

    Tray    Loaded  Hatched  Infertile  Dead  Removed  Incubating  Hatch rate
    Hühner       3        2          0     0        1           0         66%

    """
  log = "Hühner load ooo\nB load o\nHühner 1 hhr\n"
  expect_report(log, report, "--tray Hu\u{308}hner --tray Hühner\u{200b}")
}

// Each line is split after its first word, which is all that gets disguised.
const season: List<(Text, Text)> = [
  ("2027-03-01", ""),
  ("Hühner", " load oo"),
  ("", "# a comment"),
  ("A", " load o.o"),
  ("Hühner", " turn half"),
  ("", ""),
  ("Hühner", " 1 hx"),
  ("A", " 1 r.d"),
]

test "names that look the same are the same tray" (
  disguises: [List<Disguise>; 9],
  is_loaded_again: Bool,
) with scenarios {
  var lines = copy season, plain = "", typed = ""
  if is_loaded_again { lines.push(("Hühner", " load oo")) }
  for index, (first, rest) in lines {
    plain.add("{first}{rest}\n")
    typed.add("{disguised(first, disguises[index])}{rest}\n")
  }

  expected = run_hatch(plain)
  expect expected.exit_code == if is_loaded_again { 1 } else { 0 }
  expect run_hatch(typed) == expected
}

test "a name after --tray means the tray that it looks like" (
  first: List<Disguise>,
  second: List<Disguise>,
) with scenarios {
  arguments =
    shlex.join(["--tray", disguised("Hühner", first), "--tray", disguised("Hühner", second)])
  expected = run_hatch("Hühner load oo\n")
  expect expected.exit_code == 0
  expect run_hatch("Hühner load oo\nA load o\n", arguments) == expected
}

test "a tray is counted or refused, whatever its name" (first: Piece, rest: List<Piece>)
    with scenarios {
  pieces = [first] + rest
  name = pieces.map(piece => piece.text).join("")
  log = "{name} load oo\n{name} 1 hx\n"
  ran = run_hatch(log)
  if pieces.all(piece => piece is :hash) or pieces is [:date, :hash, ..] {
    // This is how a comment begins, alone or after a date.
    expect ran == CommandResult { stdout: "No trays are loaded.\n" }
  } else if pieces.has(:hash) or name == Piece.date.text {
    expect ran.exit_code == 1 and ran.stderr.starts_with("hatch: line 1: ")
  } else {
    expect ran.exit_code == 0
    expect single_spaced(ran.stdout).last() == "{name} 2 1 0 1 0 0 50%"
    expect run_hatch(log + "Other load o\n", shlex.join(["--tray", name])) == ran
  }
}

test "a check for Scotland's flag doesn't land on England's" with scenarios {
  expect_refusal(
    "{england} load oo\n{scotland} 1 hh\n",
    2,
    "tray {scotland} hasn't been loaded or set up",
  )
}

test "England's and Scotland's flags are two trays, each as wide as a black flag" with scenarios {
  log = "{england} load oo\n{scotland} load o\n{england} 1 hx\n{scotland} 1 i\n"
  stdout = """
    Tray {scotland}
      Egg 1.1: infertile
        no date     loaded      row 1, position 1 (line 2)
        no date     infertile   row 1, position 1 (line 4)

    Tray {england}
      Egg 1.1: hatched
        no date     loaded      row 1, position 1 (line 1)
        no date     hatched     row 1, position 1 (line 3)
      Egg 1.2: dead
        no date     loaded      row 1, position 2 (line 1)
        no date     dead        row 1, position 2 (line 3)

    Tray      Loaded  Hatched  Infertile  Dead  Removed  Incubating  Hatch rate
    {scotland}             1        0          1     0        0           0          0%
    {england}             2        1          0     1        0           0         50%
    Together       3        1          1     1        0           0         33%

    """
  expect run_hatch(log, "--tray {scotland} --tray {england}") == CommandResult { stdout }
}

type Tag = u32 where 0xe0020 <= it <= 0xe007f

// A name is drawn in parts whose look is known. Tags only show straight after a black flag.
type NamePart =
  | flag(List<Tag>)
  | flag_and_loose_tags(kept: List<Tag>, loose: List<Tag>)
  | letter(loose: List<Tag>)
  | white_flag(loose: List<Tag>)

fn tag_text(tags: [Tag]) -> Text {
  tags.map(tag => "{Char.of(tag) else panic("a tag is a character")}").join("")
}

// `plain` has black flags in place of all flags that have tags.
type DrawnName { typed: Text = "", seen: Text = "", plain: Text = "" }

fn drawn_name(parts: [NamePart]) -> DrawnName {
  var name = DrawnName {}
  for part in parts {
    (base, kept, dropped) = match part {
      :flag(tags) => (black_flag, tag_text(tags), "")
      :flag_and_loose_tags(tags, loose) =>
        (black_flag, tag_text(tags), "\u{200b}" + tag_text(loose))
      :letter(loose) => ("A", "", tag_text(loose))
      :white_flag(loose) => ("\u{1f3f3}", "", tag_text(loose))
    }

    name.typed.add("{base}{kept}{dropped}")
    name.seen.add("{base}{kept}")
    name.plain.add(base)
  }

  name
}

test "names are one tray only if they look the same, and are printed as they look" (
  start: List<NamePart>,
  first_end: NamePart,
  second_end: NamePart,
) with scenarios {
  first = drawn_name(start + [first_end])
  second = drawn_name(start + [second_end])
  log = "{first.typed} load oo\n"
  report = run_hatch("{first.plain} load oo\n").stdout
  expect_report(log, report.replace(first.plain, first.seen))

  checked = run_hatch(log + "{second.typed} 1 hh\n")
  named = run_hatch(log, "--tray {second.typed}")
  moved = run_hatch(log + "{second.typed} empty ..\n{first.typed} to {second.typed}\n")
  if first.seen == second.seen {
    expect (checked.exit_code, named.exit_code, moved.exit_code) == (0, 0, 1)
  } else {
    expect (checked.exit_code, named.exit_code, moved.exit_code) == (1, 2, 0)
    expect checked.stderr.contains("tray {second.seen} hasn't been loaded")
    expect named.stderr == "hatch: the log has no tray called '{second.seen}'\n"
  }
}
