// Tests the report on trays that are named with `--tray`.
import server/scenarios { CommandResult }
import ./helpers { expect_bad_name, expect_refusal, expect_report, run_hatch, single_spaced }

const spring = """
  2027-03-01
  A load oo
  Bantams-spring load o
  C load ooo
  2027-03-22
  A 1 hh
  Bantams-spring 1 x
  C 1 hi-

  """

test "one tray has no Together row, even if it's named twice" with scenarios {
  report = """
    Tray C
      Egg 1.1: hatched
        2027-03-01  loaded      row 1, position 1 (line 4)
        2027-03-22  hatched     row 1, position 1 (line 8)
      Egg 1.2: infertile
        2027-03-01  loaded      row 1, position 2 (line 4)
        2027-03-22  infertile   row 1, position 2 (line 8)
      Egg 1.3: incubating
        2027-03-01  loaded      row 1, position 3 (line 4)

    Tray  Loaded  Hatched  Infertile  Dead  Removed  Incubating  Hatch rate
    C          3        1          1     0        0           1         33%

    """
  expect_report(spring, report, each("--tray C", "--tray C --tray C"))
}

test "trays are shown and counted once, in the order of their naming" with scenarios {
  report = """
    Tray C
      Egg 1.1: hatched
        2027-03-01  loaded      row 1, position 1 (line 4)
        2027-03-22  hatched     row 1, position 1 (line 8)
      Egg 1.2: infertile
        2027-03-01  loaded      row 1, position 2 (line 4)
        2027-03-22  infertile   row 1, position 2 (line 8)
      Egg 1.3: incubating
        2027-03-01  loaded      row 1, position 3 (line 4)

    Tray A
      Egg 1.1: hatched
        2027-03-01  loaded      row 1, position 1 (line 2)
        2027-03-22  hatched     row 1, position 1 (line 6)
      Egg 1.2: hatched
        2027-03-01  loaded      row 1, position 2 (line 2)
        2027-03-22  hatched     row 1, position 2 (line 6)

    Tray      Loaded  Hatched  Infertile  Dead  Removed  Incubating  Hatch rate
    C              3        1          1     0        0           1         33%
    A              2        2          0     0        0           0        100%
    Together       5        3          1     0        0           1         60%

    """
  expect run_hatch("", "--tray C --tray A spring.log", files: [("spring.log", spring)])
    == CommandResult { stdout: report }
  expect run_hatch("", "--tray C spring.log --tray=A --tray C", files: [("spring.log", spring)])
    == CommandResult { stdout: report }
}

test "the sum is called Together even if every tray is named" with scenarios {
  report = """
    Tray B
      Egg 1.1: hatched
        no date     loaded      row 1, position 1 (line 2)
        no date     hatched     row 1, position 1 (line 4)

    Tray A
      Egg 1.1: hatched
        no date     loaded      row 1, position 1 (line 1)
        no date     hatched     row 1, position 1 (line 3)
      Egg 1.2: removed
        no date     loaded      row 1, position 2 (line 1)
        no date     removed     row 1, position 2 (line 3)

    Tray      Loaded  Hatched  Infertile  Dead  Removed  Incubating  Hatch rate
    B              1        1          0     0        0           0        100%
    A              2        1          0     0        1           0         50%
    Together       3        2          0     0        1           0         66%

    """
  expect_report("A load oo\nB load o\nA 1 hr\nB 1 h\n", report, "--tray B --tray A")
}

test "a named tray's eggs are those that were loaded in it" with scenarios {
  log = """
    2027-03-01
    A load oo
    B load o.
    H empty ..
    2027-03-19
    A turn half
    A 1 md to B 1 -m
    B to H
    2027-03-22
    H 1 xh
    """
  report = """
    Tray A
      Egg 1.1: incubating
        2027-03-01  loaded      row 1, position 1 (line 2)
        2027-03-19  developing  row 1, position 2 (line 7)
      Egg 1.2: hatched
        2027-03-01  loaded      row 1, position 2 (line 2)
        2027-03-19  moved       tray A, row 1, position 1 to tray B, row 1, position 2 (line 7)
        2027-03-19  moved       tray B, row 1, position 2 to tray H, row 1, position 2 (line 8)
        2027-03-22  hatched     tray H, row 1, position 2 (line 10)

    Tray  Loaded  Hatched  Infertile  Dead  Removed  Incubating  Hatch rate
    A          2        1          0     0        0           1         50%

    """
  expect_report(log, report, "--tray A")
}

test "with no names, every tray is shown" with scenarios {
  report = """
    Tray A
      Egg 1.1: hatched
        2027-03-01  loaded      row 1, position 1 (line 2)
        2027-03-22  hatched     row 1, position 1 (line 6)
      Egg 1.2: hatched
        2027-03-01  loaded      row 1, position 2 (line 2)
        2027-03-22  hatched     row 1, position 2 (line 6)

    Tray Bantams-spring
      Egg 1.1: dead
        2027-03-01  loaded      row 1, position 1 (line 3)
        2027-03-22  dead        row 1, position 1 (line 7)

    Tray C
      Egg 1.1: hatched
        2027-03-01  loaded      row 1, position 1 (line 4)
        2027-03-22  hatched     row 1, position 1 (line 8)
      Egg 1.2: infertile
        2027-03-01  loaded      row 1, position 2 (line 4)
        2027-03-22  infertile   row 1, position 2 (line 8)
      Egg 1.3: incubating
        2027-03-01  loaded      row 1, position 3 (line 4)

    Tray            Loaded  Hatched  Infertile  Dead  Removed  Incubating  Hatch rate
    A                    2        2          0     0        0           0        100%
    Bantams-spring       1        0          0     1        0           0          0%
    C                    3        1          1     0        0           1         33%
    All trays            6        3          1     1        0           1         50%

    """
  expect_report(spring, report)
}

test "a name that isn't a loaded tray's gets a message, and no report" with scenarios {
  expect_bad_name(
    spring,
    "the log has no tray called 'bantams-spring'",
    "--tray A --tray bantams-spring",
  )
  expect_bad_name(
    "A load oo\nBasket empty ..\nA to Basket\nBasket 1 hh\n",
    "tray Basket was set up empty, and eggs are listed under the tray where they were loaded",
    "--tray Basket",
  )
  expect_bad_name("", "the log has no tray called 'A'", "--tray A")
  expect_bad_name(spring, "the log has no tray called ''", "--tray ''")
}

test "a tray can be named, even if it looks like an option or the sum" with scenarios {
  name = each("-north", "--help", "-", "Together")
  ran = run_hatch("A load o\nB load o\n{name} load oo\nA 1 h", "--tray {name} --tray A")
  expect single_spaced(ran.stdout).last_items(3)
    == ["{name} 2 0 0 0 0 2 0%", "A 1 1 0 0 0 0 100%", "Together 3 1 0 0 0 2 33%"]
}

test "each bad name is reported, once" with scenarios {
  stderr = "hatch: the log has no tray called 'c'\nhatch: the log has no tray called 'B'\n"
  expect run_hatch(spring, "--tray c --tray A --tray B --tray c")
    == CommandResult { exit_code: 2, stderr }
}

test "a refused line stops the report, whichever tray is named" with scenarios {
  reason = "a turn is cw, ccw or half"
  expect_refusal("A load o\nB load o\nB turn left", 3, reason, "--tray {each("A", "B", "C")}")
}

test "a refused line is reported in place of a bad name" with scenarios {
  reason = "tray A, row 1, position 1 is marked hatched, but egg 1.2 was removed on line 2"
  log = "A load oo\nA 1 -r\nA turn half\nA 1 h-\n"
  expect_refusal(log, 4, reason, "--tray Z")
}
