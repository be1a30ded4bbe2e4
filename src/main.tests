// These tests run the real main on a simulated machine.
import server/scenarios { CommandResult, start_command }
import ./helpers { expect_refusal, expect_report, run_hatch, single_spaced, with_machine }

const short_log = "A load o.o\n2027-03-08\nA turn half\nA 1 i.d\nA 1 r.-\n"

const short_report = """
  Tray A
    Egg 1.1: incubating
      no date     loaded      row 1, position 1 (line 1)
      2027-03-08  developing  row 1, position 3 (line 4)
    Egg 1.3: infertile
      no date     loaded      row 1, position 3 (line 1)
      2027-03-08  infertile   row 1, position 1 (line 4)
      2027-03-08  removed     row 1, position 1 (line 5)

  Tray  Loaded  Hatched  Infertile  Dead  Removed  Incubating  Hatch rate
  A          2        0          1     0        0           1          0%

  """

test "a log is read from a file or standard input" with scenarios {
  expect run_hatch("", "log", files: [("log", short_log)]) == CommandResult { stdout: short_report }
  expect run_hatch(short_log, each("", "-")) == CommandResult { stdout: short_report }
  expect run_hatch("\u{feff}" + short_log.trim().replace("\n", "\r\n"))
    == CommandResult { stdout: short_report }
  expect_report("", "No trays are loaded.\n")
  expect run_hatch("", "x")
    == CommandResult { exit_code: 2, stderr: "hatch: \"x\": no such file or folder\n" }
}

test "a log with a byte-order mark, CR LF and no last line ending is read whole" with scenarios {
  log = """
    \u{feff}2027-03-01
    A load ooo oo.
    2027-03-08
    A 1 did
    A 1 -r-
    A turn ccw
    2027-03-22
    A 1 h.
    A 2 .r
    A 3 x-
    A 1 r.
    """
  stdout = """
    Tray A
      Egg 1.1: dead
        2027-03-01  loaded      row 1, position 1 (line 2)
        2027-03-08  developing  row 1, position 1 (line 4)
        2027-03-22  dead        row 3, position 1 (line 10)
      Egg 1.2: infertile
        2027-03-01  loaded      row 1, position 2 (line 2)
        2027-03-08  infertile   row 1, position 2 (line 4)
        2027-03-08  removed     row 1, position 2 (line 5)
      Egg 1.3: hatched
        2027-03-01  loaded      row 1, position 3 (line 2)
        2027-03-08  developing  row 1, position 3 (line 4)
        2027-03-22  hatched     row 1, position 1 (line 8)
        2027-03-22  removed     row 1, position 1 (line 11)
      Egg 2.1: incubating
        2027-03-01  loaded      row 2, position 1 (line 2)
      Egg 2.2: removed
        2027-03-01  loaded      row 2, position 2 (line 2)
        2027-03-22  removed     row 2, position 2 (line 9)

    Tray  Loaded  Hatched  Infertile  Dead  Removed  Incubating  Hatch rate
    A          5        1          1     1        1           1         20%

    """
  expect run_hatch(log.replace("\n", "\r\n"), "-") == CommandResult { stdout }
}

test "the totals count each egg once, whether or not it's still in its tray" with scenarios {
  log = """
    Hens load ooooo ooooo ooooo
    Hens 1 hiixx
    Hens 2 xdd--
    Hens 3 dd---
    Hens 1 rr-r-
    Hens 2 -rrrr
    Quail load o.oo
    Quail 1 h.hd
    """
  summary = """
    Tray       Loaded  Hatched  Infertile  Dead  Removed  Incubating  Hatch rate
    Hens           15        1          2     3        4           5          6%
    Quail           3        2          0     0        0           1         66%
    All trays      18        3          2     3        4           6         16%

    """
  expect run_hatch(log).stdout.ends_with("\n\n" + summary)
}

test "the hatch rate is 100% only if every egg hatched" with scenarios {
  log = "A load o\nA 1 h\nB load {"o".repeat(1000)}\nB 1 {"h".repeat(999)}r"
  rows = single_spaced(run_hatch(log).stdout).last_items(3)
  expect rows == ["A 1 1 0 0 0 0 100%", "B 1000 999 0 0 1 0 99%", "All trays 1001 1000 0 0 1 0 99%"]
}

const example_log: [u8] = embed "../examples/spring.log"

test "the README's example" with scenarios {
  lines = single_spaced(run_hatch(example_log).stdout)
  expect lines.filter(line => line.starts_with("Egg")) == [
    "Egg 1.1: incubating",
    "Egg 1.2: hatched",
    "Egg 1.3: infertile",
    "Egg 1.4: removed",
    "Egg 2.1: hatched",
    "Egg 2.2: dead",
    "Egg 2.3: hatched",
  ]
  expect lines.last() == "A 7 3 1 1 1 1 42%"
}

test "an impossible entry is reported with its line and its reason" with scenarios {
  first = "tray A, row 1, position 1 is marked"
  expect_refusal(
    "A load oo\nA 1 -r\n\nA turn half\nA 1 h-",
    5,
    "{first} hatched, but egg 1.2 was removed on line 2",
  )
  expect_refusal(
    "A load o\nA 1 x\nA 1 h",
    3,
    "{first} hatched, but egg 1.1 was marked dead on line 2",
  )
  expect_refusal("A load .o\nA 1 --", 2, "{first} as an unchecked egg, but no egg was loaded there")
  expect_refusal(
    "A load o\nA 1 .",
    2,
    "{first} empty, but egg 1.1 is there: mark it r when it's taken out",
  )
  expect_refusal("A load oo\nA 2 dd", 2, "there's no such row: as tray A faces now, it has 1 row")
  expect_refusal(
    "A load oo\nA turn cw\nA 1 dd",
    3,
    "found 2 codes, but as tray A faces now, a row has 1 position",
  )
  expect_refusal("A load", 1, "tray A is loaded with no eggs")
  expect_refusal("A load oo o", 1, "the rows of tray A differ in length: write . for each gap")
  expect_refusal("A load o\nA load o", 2, "tray A is already loaded: give a new batch a new name")
  expect_refusal(
    "2027-03-02\n2027-03-01",
    2,
    "dates can't go backward, and the log has reached 2027-03-02",
  )
}

test "a tray that was set up empty is turned and checked, but isn't in the report" with scenarios {
  empty_tray = "H empty ... ...\nH turn cw\nH 3 ..\n"
  expect_report(short_log + empty_tray, short_report)
  expect_report(empty_tray, "No trays are loaded.\n")
  expect_refusal(
    empty_tray + "H 3 .d",
    4,
    "tray H, row 3, position 2 is marked developing, but no egg was loaded there",
  )
}

test "an empty tray needs a new name, and even rows of gaps" with scenarios {
  expect_refusal("H empty", 1, "tray H is set up with no positions")
  expect_refusal("H empty .. .", 1, "the rows of tray H differ in length: write . for each gap")
  expect_refusal("H empty .o", 1, "'o' can't be in an empty tray: write . for each position")
  expect_refusal("A load o\nA empty .", 2, "tray A is already loaded: give a new batch a new name")
  expect_refusal(
    "H empty .\nH {each("empty .", "load o")}",
    2,
    "tray H is already set up: give a new tray a new name",
  )
}

test "a line that can't be read is reported with its reason" with scenarios {
  expect_refusal(
    "A",
    1,
    "expected a date, 'TRAY load ROWS', 'TRAY empty ROWS', 'TRAY turn DIRECTION', "
      + "'TRAY ROW CODES', 'TRAY ROW CODES to TRAY ROW CODES' or 'TRAY to TRAY'",
  )
  expect_refusal("2027-02-29", 1, "expected a real date, written as YYYY-MM-DD")
  expect_refusal("2027-03-01 A load o", 1, "a date goes on a line of its own")
  expect_refusal("A load o0", 1, "'0' can't be loaded: write o for an egg, and . for a gap")
  expect_refusal("A load o\nA turn CW", 2, "a turn is cw, ccw or half")
  expect_refusal("A load o\nA 1 H", 2, "'H' isn't a code: the codes are d i x h r - and .")
  expect_refusal("A load o # new\rA 1 h", 1, "the line has a control character, U+000D")
  expect run_hatch(['A', 0xff]).stderr.lines().first() == "hatch: line 1: the line isn't UTF-8"
}

test "a line with several mistakes is reported once, for the first" with scenarios {
  expect_refusal(
    "A load o..\nA 1 dhx",
    2,
    "tray A, row 1, position 2 is marked hatched, but no egg was loaded there",
  )
  expect_refusal("A load ooo\nA 1 dqz", 2, "'q' isn't a code: the codes are d i x h r - and .")
}

test "every refused line is reported" with scenarios {
  stderr = """
    hatch: line 2: 'q' isn't a code: the codes are d i x h r - and .
    hatch: line 4: tray B hasn't been loaded or set up
    hatch: 2 lines refused, so there's no report

    """
  expect run_hatch("A load o\nA 1 q\nA 1 d\nB 1 d") == CommandResult { exit_code: 1, stderr }
}

test "a damaged log gets a report or a refusal" (position: u16, new_byte: u8?) with scenarios {
  var input = copy short_log.bytes
  index = Int(position) % input.size
  if new_byte is some(byte) { input[index] = byte } else { input.truncate(index) }
  ran = run_hatch(input)
  if ran.exit_code == 0 {
    expect ran.stderr == "" and ran.stdout != ""
  } else {
    expect ran.exit_code == 1 and ran.stdout == "" and ran.stderr.starts_with("hatch: line ")
  }
}

test "a reader that goes away ends the tool with 141" with scenarios {
  with_machine([("log", short_log)], () => {
    process = start_command("log")
    process.close_output()
    expect process.wait_for_exit(1m) == 141
  })
}
