// Runs logs with moves through the real main.
import server/scenarios { CommandResult, run_command }
import ./main

fn expect_result(log: Str, expected: CommandResult) {
  scenarios.run(main.main, autostart: false, () => {
    expect run_command("", input: log) == expected
  })
}

fn expect_report(log: Str, stdout: Str) { expect_result(log, CommandResult { stdout }) }

// Expects this line, and no other, to be refused.
fn expect_refusal(log: Str, line: Int, reason: Str) {
  stderr = "hatch: line {line}: {reason}\nhatch: 1 line refused, so there's no report\n"
  expect_result(log, CommandResult { exit_code: 1, stderr })
}

test "a whole tray is moved as both trays face" with scenarios {
  log = """
    A load oo. .oo
    H empty .. .. ..
    A turn cw
    A to H
    H turn half
    H 1 .h
    H 2 xi
    """
  report = """
    Tray A
      Egg 1.1: incubating
        no date     loaded      row 1, position 1 (line 1)
        no date     moved       tray A, row 1, position 2 to tray H, row 1, position 2 (line 4)
      Egg 1.2: dead
        no date     loaded      row 1, position 2 (line 1)
        no date     moved       tray A, row 2, position 2 to tray H, row 2, position 2 (line 4)
        no date     dead        tray H, row 2, position 1 (line 7)
      Egg 2.2: infertile
        no date     loaded      row 2, position 2 (line 1)
        no date     moved       tray A, row 2, position 1 to tray H, row 2, position 1 (line 4)
        no date     infertile   tray H, row 2, position 2 (line 7)
      Egg 2.3: hatched
        no date     loaded      row 2, position 3 (line 1)
        no date     moved       tray A, row 3, position 1 to tray H, row 3, position 1 (line 4)
        no date     hatched     tray H, row 1, position 2 (line 6)

    Tray  Loaded  Hatched  Infertile  Dead  Removed  Incubating  Hatch rate
    A          4        1          1     1        0           1         25%

    """
  expect_report(log, report)
}

test "a whole tray's move is refused unless every egg has a place to go" with scenarios {
  expect_refusal("A load o\n{each("A to H", "H to A")}", 2, "tray H hasn't been loaded or set up")
  expect_refusal("A load o\nA to A", 2, "tray A can't be moved into itself")
  expect_refusal(
    "A load o\nH empty .\n{each("A 1 r", "A to H")}\nA to H",
    4,
    "tray A holds no eggs to move",
  )
  expect_refusal(
    "A load oo\nH empty ..\nH turn cw\nA to H\n",
    4,
    "as they face now, tray A has 1 row of 2, but tray H has 2 rows of 1",
  )

  // The last two lines show that the first egg stayed where it was.
  expect_refusal(
    "A load oo\nB load .o\nA to B\nA 1 dd\nB 1 .d",
    3,
    "tray B, row 1, position 2 is given an egg, but egg 1.2 is already there",
  )
}

test "a message names an egg's own tray, and the line that last emptied a position" with scenarios {
  moved = "A load oo\nH empty ..\nA to H\n"
  in_a = "tray A, row 1, position 1 is marked hatched, but egg 1.1"
  in_h = "tray H, row 1, position 1 is marked hatched, but egg 1.1 from tray A"
  expect_refusal(moved + "A 1 h.\n", 4, "{in_a} was moved away on line 3")
  expect_refusal(moved + "H 1 r-\nA 1 h.", 5, "{in_a} was moved away on line 3")
  expect_refusal(moved + "H 1 r-\nH 1 h-", 5, "{in_h} was removed on line 4")
  expect_refusal(moved + "H to A\nH 1 h.", 5, "{in_h} was moved away on line 4")
  expect_refusal(moved + "H to A\nA 1 r-\nA 1 h-", 6, "{in_a} was removed on line 5")
  expect_refusal(moved + "H to A\nA to H\nA 1 h.", 6, "{in_a} was moved away on line 5")
  expect_refusal(moved + "H 1 x-\nH to A\nA 1 h-", 6, "{in_a} was marked dead on line 4")
}
