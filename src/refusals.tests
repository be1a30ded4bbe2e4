// Tests the messages for refused lines. Those about moves are in moving.tests.
import server/scenarios { CommandResult }
import ./helpers { expect_refusal, run_hatch }

test "an impossible entry is reported with its line and its reason" with scenarios {
  first = "tray A, row 1, position 1 is marked"
  expect_refusal(
    "A load oo\nA 1 -r\n\nA turn half\nA 1 h-",
    5,
    "{first} hatched, but egg 1.2 was removed on line 2",
  )
  expect_refusal(
    "A load o\nA 1 x\nA 1 h",
    3,
    "{first} hatched, but egg 1.1 was marked dead on line 2",
  )
  expect_refusal("A load .o\nA 1 --", 2, "{first} as an unchecked egg, but no egg was loaded there")
  expect_refusal(
    "A load o\nA 1 .",
    2,
    "{first} empty, but egg 1.1 is there: mark it r when it's taken out",
  )
  expect_refusal("A load oo\nA 2 dd", 2, "there's no such row: as tray A faces now, it has 1 row")
  expect_refusal(
    "A load oo\nA turn cw\nA 1 dd",
    3,
    "found 2 codes, but as tray A faces now, a row has 1 position",
  )
  expect_refusal("A load", 1, "tray A is loaded with no eggs")
  expect_refusal("A load oo o", 1, "the rows of tray A differ in length: write . for each gap")
  expect_refusal("A load o\nA load o", 2, "tray A is already loaded: give a new batch a new name")
  expect_refusal(
    "2027-03-02\n2027-03-01",
    2,
    "dates can't go backward, and the log has reached 2027-03-02",
  )
}

test "an empty tray needs a new name, and even rows of gaps" with scenarios {
  expect_refusal("H empty", 1, "tray H is set up with no positions")
  expect_refusal("H empty .. .", 1, "the rows of tray H differ in length: write . for each gap")
  expect_refusal("H empty .o", 1, "'o' can't be in an empty tray: write . for each position")
  expect_refusal("A load o\nA empty .", 2, "tray A is already loaded: give a new batch a new name")
  expect_refusal(
    "H empty .\nH {each("empty .", "load o")}",
    2,
    "tray H is already set up: give a new tray a new name",
  )
}

test "a line that can't be read is reported with its reason" with scenarios {
  expect_refusal(
    "A",
    1,
    "expected a date, 'TRAY load ROWS', 'TRAY empty ROWS', 'TRAY turn DIRECTION', "
      + "'TRAY ROW CODES', 'TRAY ROW CODES to TRAY ROW CODES' or 'TRAY to TRAY'",
  )
  expect_refusal("2027-02-29", 1, "expected a real date, written as YYYY-MM-DD")
  expect_refusal("2027-03-01 A load o", 1, "a date goes on a line of its own")
  expect_refusal("A load o0", 1, "'0' can't be loaded: write o for an egg, and . for a gap")
  expect_refusal("A load o\nA turn CW", 2, "a turn is cw, ccw or half")
  expect_refusal("A load o\nA 1 H", 2, "'H' isn't a code: the codes are d i x h r - and .")
  expect_refusal("A load o # new\rA 1 h", 1, "the line has a control character, U+000D")
  expect run_hatch(['A', 0xff]).stderr.lines().first() == "hatch: line 1: the line isn't UTF-8"
}

test "a line with several mistakes is reported once, for the first" with scenarios {
  expect_refusal(
    "A load o..\nA 1 dhx",
    2,
    "tray A, row 1, position 2 is marked hatched, but no egg was loaded there",
  )
  expect_refusal("A load ooo\nA 1 dqz", 2, "'q' isn't a code: the codes are d i x h r - and .")
}

test "every refused line is reported" with scenarios {
  stderr = """
    hatch: line 2: 'q' isn't a code: the codes are d i x h r - and .
    hatch: line 4: tray B hasn't been loaded or set up
    hatch: 2 lines refused, so there's no report

    """
  expect run_hatch("A load o\nA 1 q\nA 1 d\nB 1 d") == CommandResult { exit_code: 1, stderr }
}
