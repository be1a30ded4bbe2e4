// Tests how the command reads its input, and how it ends.
import server/scenarios { CommandResult, start_command }
import ./helpers { expect_report, run_hatch, short_log, short_report, with_machine }

test "a log is read from a file or standard input" with scenarios {
  expect run_hatch("", "log", files: [("log", short_log)]) == CommandResult { stdout: short_report }
  expect run_hatch(short_log, each("", "-")) == CommandResult { stdout: short_report }
  expect run_hatch("\u{feff}" + short_log.trim().replace("\n", "\r\n"))
    == CommandResult { stdout: short_report }
  expect_report("", "No trays are loaded.\n")
  expect run_hatch("", "x")
    == CommandResult { exit_code: 2, stderr: "hatch: \"x\": no such file or folder\n" }
}

test "a log with a byte-order mark, CR LF and no last line ending is read whole" with scenarios {
  log = """
    \u{feff}2027-03-01
    A load ooo oo.
    2027-03-08
    A 1 did
    A 1 -r-
    A turn ccw
    2027-03-22
    A 1 h.
    A 2 .r
    A 3 x-
    A 1 r.
    """
  stdout = """
    Tray A
      Egg 1.1: dead
        2027-03-01  loaded      row 1, position 1 (line 2)
        2027-03-08  developing  row 1, position 1 (line 4)
        2027-03-22  dead        row 3, position 1 (line 10)
      Egg 1.2: infertile
        2027-03-01  loaded      row 1, position 2 (line 2)
        2027-03-08  infertile   row 1, position 2 (line 4)
        2027-03-08  removed     row 1, position 2 (line 5)
      Egg 1.3: hatched
        2027-03-01  loaded      row 1, position 3 (line 2)
        2027-03-08  developing  row 1, position 3 (line 4)
        2027-03-22  hatched     row 1, position 1 (line 8)
        2027-03-22  removed     row 1, position 1 (line 11)
      Egg 2.1: incubating
        2027-03-01  loaded      row 2, position 1 (line 2)
      Egg 2.2: removed
        2027-03-01  loaded      row 2, position 2 (line 2)
        2027-03-22  removed     row 2, position 2 (line 9)

    Tray  Loaded  Hatched  Infertile  Dead  Removed  Incubating  Hatch rate
    A          5        1          1     1        1           1         20%

    """
  expect run_hatch(log.replace("\n", "\r\n"), "-") == CommandResult { stdout }
}

test "a damaged log gets a report or a refusal" (position: u16, new_byte: u8?) with scenarios {
  var input = copy short_log.bytes
  index = Int(position) % input.size
  if new_byte is some(byte) { input[index] = byte } else { input.truncate(index) }
  ran = run_hatch(input)
  if ran.exit_code == 0 {
    expect ran.stderr == "" and ran.stdout != ""
  } else {
    expect ran.exit_code == 1 and ran.stdout == "" and ran.stderr.starts_with("hatch: line ")
  }
}

test "a reader that goes away ends the tool with 141" with scenarios {
  with_machine([("log", short_log)], () => {
    process = start_command("log")
    process.close_output()
    expect process.wait_for_exit(1m) == 141
  })
}
