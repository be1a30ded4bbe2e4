// Tests the histories that moves leave, and the moves that are refused.
import server/scenarios
import ./helpers { expect_refusal, expect_report }

test "a whole tray is moved as both trays face" with scenarios {
  log = """
    A load oo. .oo
    H empty .. .. ..
    A turn cw
    A to H
    H turn half
    H 1 .h
    H 2 xi
    """
  report = """
    Tray A
      Egg 1.1: incubating
        no date     loaded      row 1, position 1 (line 1)
        no date     moved       tray A, row 1, position 2 to tray H, row 1, position 2 (line 4)
      Egg 1.2: dead
        no date     loaded      row 1, position 2 (line 1)
        no date     moved       tray A, row 2, position 2 to tray H, row 2, position 2 (line 4)
        no date     dead        tray H, row 2, position 1 (line 7)
      Egg 2.2: infertile
        no date     loaded      row 2, position 2 (line 1)
        no date     moved       tray A, row 2, position 1 to tray H, row 2, position 1 (line 4)
        no date     infertile   tray H, row 2, position 2 (line 7)
      Egg 2.3: hatched
        no date     loaded      row 2, position 3 (line 1)
        no date     moved       tray A, row 3, position 1 to tray H, row 3, position 1 (line 4)
        no date     hatched     tray H, row 1, position 2 (line 6)

    Tray  Loaded  Hatched  Infertile  Dead  Removed  Incubating  Hatch rate
    A          4        1          1     1        0           1         25%

    """
  expect_report(log, report)
}

test "a whole tray's move is refused unless every egg has a place to go" with scenarios {
  expect_refusal("A load o\n{each("A to H", "H to A")}", 2, "tray H hasn't been loaded or set up")
  expect_refusal("A load o\nA to A", 2, "tray A can't be moved into itself")
  expect_refusal(
    "A load o\nH empty .\n{each("A 1 r", "A to H")}\nA to H",
    4,
    "tray A holds no eggs to move",
  )
  expect_refusal(
    "A load oo\nH empty ..\nH turn cw\nA to H\n",
    4,
    "as they face now, tray A has 1 row of 2, but tray H has 2 rows of 1",
  )

  // The last two lines show that the first egg stayed where it was.
  expect_refusal(
    "A load oo\nB load .o\nA to B\nA 1 dd\nB 1 .d",
    3,
    "tray B, row 1, position 2 is given an egg, but egg 1.2 is already there",
  )
}

test "a message names an egg's own tray, and the line that last emptied a position" with scenarios {
  moved = "A load oo\nH empty ..\nA to H\n"
  in_a = "tray A, row 1, position 1 is marked hatched, but egg 1.1"
  in_h = "tray H, row 1, position 1 is marked hatched, but egg 1.1 from tray A"
  expect_refusal(moved + "A 1 h.\n", 4, "{in_a} was moved away on line 3")
  expect_refusal(moved + "H 1 r-\nA 1 h.", 5, "{in_a} was moved away on line 3")
  expect_refusal(moved + "H 1 r-\nH 1 h-", 5, "{in_h} was removed on line 4")
  expect_refusal(moved + "H to A\nH 1 h.", 5, "{in_h} was moved away on line 4")
  expect_refusal(moved + "H to A\nA 1 r-\nA 1 h-", 6, "{in_a} was removed on line 5")
  expect_refusal(moved + "H to A\nA to H\nA 1 h.", 6, "{in_a} was moved away on line 5")
  expect_refusal(moved + "H 1 x-\nH to A\nA 1 h-", 6, "{in_a} was marked dead on line 4")
}

// This is also the README's example.
test "eggs that hatch in a basket are counted under their own tray" with scenarios {
  log = """
    2027-03-01
    A load oooo
    2027-03-19
    A 1 ddid
    H empty .... ....
    A 1 mm-m to H 2 .mmm
    2027-03-22
    H 2 .hxh
    """
  report = """
    Tray A
      Egg 1.1: hatched
        2027-03-01  loaded      row 1, position 1 (line 2)
        2027-03-19  developing  row 1, position 1 (line 4)
        2027-03-19  moved       tray A, row 1, position 1 to tray H, row 2, position 2 (line 6)
        2027-03-22  hatched     tray H, row 2, position 2 (line 8)
      Egg 1.2: dead
        2027-03-01  loaded      row 1, position 2 (line 2)
        2027-03-19  developing  row 1, position 2 (line 4)
        2027-03-19  moved       tray A, row 1, position 2 to tray H, row 2, position 3 (line 6)
        2027-03-22  dead        tray H, row 2, position 3 (line 8)
      Egg 1.3: infertile
        2027-03-01  loaded      row 1, position 3 (line 2)
        2027-03-19  infertile   row 1, position 3 (line 4)
      Egg 1.4: hatched
        2027-03-01  loaded      row 1, position 4 (line 2)
        2027-03-19  developing  row 1, position 4 (line 4)
        2027-03-19  moved       tray A, row 1, position 4 to tray H, row 2, position 4 (line 6)
        2027-03-22  hatched     tray H, row 2, position 4 (line 8)

    Tray  Loaded  Hatched  Infertile  Dead  Removed  Incubating  Hatch rate
    A          4        2          1     1        0           0         50%

    """
  expect_report(log, report)
}

test "one line removes an egg and closes the gap" with scenarios {
  log = """
    A load oooo
    A 1 mrmm to A 1 mmm.
    A turn half
    A 1 .hx-
    """
  report = """
    Tray A
      Egg 1.1: incubating
        no date     loaded      row 1, position 1 (line 1)
        no date     moved       tray A, row 1, position 1 to tray A, row 1, position 1 (line 2)
      Egg 1.2: removed
        no date     loaded      row 1, position 2 (line 1)
        no date     removed     row 1, position 2 (line 2)
      Egg 1.3: dead
        no date     loaded      row 1, position 3 (line 1)
        no date     moved       tray A, row 1, position 3 to tray A, row 1, position 2 (line 2)
        no date     dead        row 1, position 3 (line 4)
      Egg 1.4: hatched
        no date     loaded      row 1, position 4 (line 1)
        no date     moved       tray A, row 1, position 4 to tray A, row 1, position 3 (line 2)
        no date     hatched     row 1, position 2 (line 4)

    Tray  Loaded  Hatched  Infertile  Dead  Removed  Incubating  Hatch rate
    A          4        1          0     1        1           1         25%

    """
  expect_report(log, report)
}

test "two trays trade eggs, and a dead egg stays dead" with scenarios {
  log = """
    A load oo
    B load o.
    A 1 xd
    A 1 md to B 1 -m
    B turn cw
    B 1 m to A 1 m-
    B 2 r
    A 1 hh
    """
  report = """
    Tray A
      Egg 1.1: dead
        no date     loaded      row 1, position 1 (line 1)
        no date     dead        row 1, position 1 (line 3)
        no date     moved       tray A, row 1, position 1 to tray B, row 1, position 2 (line 4)
        no date     removed     tray B, row 2, position 1 (line 7)
      Egg 1.2: hatched
        no date     loaded      row 1, position 2 (line 1)
        no date     developing  row 1, position 2 (line 3)
        no date     developing  row 1, position 2 (line 4)
        no date     hatched     row 1, position 2 (line 8)

    Tray B
      Egg 1.1: hatched
        no date     loaded      row 1, position 1 (line 2)
        no date     moved       tray B, row 1, position 1 to tray A, row 1, position 1 (line 6)
        no date     hatched     tray A, row 1, position 1 (line 8)

    Tray       Loaded  Hatched  Infertile  Dead  Removed  Incubating  Hatch rate
    A               2        1          0     1        0           0         50%
    B               1        1          0     0        0           0        100%
    All trays       3        2          0     1        0           0         66%

    """
  expect_report(log, report)
}

test "either half of a move is refused as a row would be" with scenarios {
  trays = "A load oo.\nB load o.\nA 1 x-.\n"
  for (line, reason) in [
    ("C 1 m to B 1 -m", "tray C hasn't been loaded or set up"),
    ("A 1 m-. to C 1 m", "tray C hasn't been loaded or set up"),
    ("A 2 m-. to B 1 -m", "there's no such row: as tray A faces now, it has 1 row"),
    ("A 1 m-. to B 0 -m", "there's no such row: as tray B faces now, it has 1 row"),
    ("A 1 m- to B 1 -m", "found 2 codes, but as tray A faces now, a row has 3 positions"),
    ("A 1 m-. to B 1 -m.", "found 3 codes, but as tray B faces now, a row has 2 positions"),
    ("A 1 mq. to B 1 -m", "'q' isn't a code: the codes are d i x h r - and ."),
    ("A 1 m-. to B 1 dm", "'d' can't be in a receiving row: the codes there are m - and ."),
    (
      "A 1 hm. to C 1 m",
      "tray A, row 1, position 1 is marked hatched, but egg 1.1 was marked dead on line 3",
    ),
    (
      "A 1 m-. to B 1 .m",
      "tray B, row 1, position 1 is marked empty, but egg 1.1 is there: mark it r when it's taken out",
    ),
  ] {
    expect_refusal(trays + line, 4, reason)
  }
}

test "each m needs an egg, a partner and an empty position" with scenarios {
  expect_refusal(
    "A load o\nA 1 m",
    2,
    "an m needs somewhere to go: write 'TRAY ROW CODES to TRAY ROW CODES'",
  )
  expect_refusal(
    "A load o\nA 1 - to A 1 -",
    2,
    "no egg is moved: write m where each is lifted, and where it's put down",
  )
  expect_refusal("A load o.\nA 1 -. to A 1 -m", 2, "the move lifts 0 eggs, but puts down 1")
  expect_refusal(
    "A load o.\nA 1 -m to A 1 -m",
    2,
    "tray A, row 1, position 2 has an egg lifted from it, but no egg was loaded there",
  )
  expect_refusal(
    "A load oo\nB load o.\nA 1 m- to B 1 m.\n",
    3,
    "tray B, row 1, position 1 is given an egg, but egg 1.1 is already there",
  )
}

test "the right half sees the row as the left half leaves it" with scenarios {
  unchecked = "tray A, row 1, position 1 is marked as an unchecked egg, but egg 1.1"
  expect_refusal("A load o.\nA 1 m. to A 1 -m", 2, "{unchecked} was moved away on line 2")
  expect_refusal("A load oo\nA 1 rm to A 1 -m", 2, "{unchecked} was removed on line 2")
  expect_refusal(
    "A load o o\nA 1 m to A 2 m",
    2,
    "tray A, row 2, position 1 is given an egg, but egg 2.1 is already there",
  )
}

test "a refused move changes neither tray" with scenarios {
  expect_refusal(
    "A load oo\nH empty ..\nA 1 mm to H 1 m.\nA 1 dd\nH 1 ..\n",
    3,
    "the move lifts 2 eggs, but puts down 1",
  )

  // Nor do its checks and removals count.
  expect_refusal(
    "A load ooo\nH empty ..\nA 1 xrm to H 1 mm\nA 1 hhh\nH 1 ..\n",
    3,
    "the move lifts 1 egg, but puts down 2",
  )
}
