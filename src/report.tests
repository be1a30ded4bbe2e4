// Tests which trays are in the report, and their totals.
import server/scenarios
import ./helpers {
  expect_refusal, expect_report, run_hatch, short_log, short_report, single_spaced,
}

test "the totals count each egg once, whether or not it's still in its tray" with scenarios {
  log = """
    Hens load ooooo ooooo ooooo
    Hens 1 hiixx
    Hens 2 xdd--
    Hens 3 dd---
    Hens 1 rr-r-
    Hens 2 -rrrr
    Quail load o.oo
    Quail 1 h.hd
    """
  summary = """
    Tray       Loaded  Hatched  Infertile  Dead  Removed  Incubating  Hatch rate
    Hens           15        1          2     3        4           5          6%
    Quail           3        2          0     0        0           1         66%
    All trays      18        3          2     3        4           6         16%

    """
  expect run_hatch(log).stdout.ends_with("\n\n" + summary)
}

test "the hatch rate is 100% only if every egg hatched" with scenarios {
  log = "A load o\nA 1 h\nB load {"o".repeat(1000)}\nB 1 {"h".repeat(999)}r"
  rows = single_spaced(run_hatch(log).stdout).last_items(3)
  expect rows == ["A 1 1 0 0 0 0 100%", "B 1000 999 0 0 1 0 99%", "All trays 1001 1000 0 0 1 0 99%"]
}

test "a tray that was set up empty is turned and checked, but isn't in the report" with scenarios {
  empty_tray = "H empty ... ...\nH turn cw\nH 3 ..\n"
  expect_report(short_log + empty_tray, short_report)
  expect_report(empty_tray, "No trays are loaded.\n")
  expect_refusal(
    empty_tray + "H 3 .d",
    4,
    "tray H, row 3, position 2 is marked developing, but no egg was loaded there",
  )
}
