// Helpers that run the real main on a simulated machine, and a log for tests that need any one.
import server/scenarios { CommandResult, run_command }
import ./main

pub const short_log = "A load o.o\n2027-03-08\nA turn half\nA 1 i.d\nA 1 r.-\n"

pub const short_report = """
  Tray A
    Egg 1.1: incubating
      no date     loaded      row 1, position 1 (line 1)
      2027-03-08  developing  row 1, position 3 (line 4)
    Egg 1.3: infertile
      no date     loaded      row 1, position 3 (line 1)
      2027-03-08  infertile   row 1, position 1 (line 4)
      2027-03-08  removed     row 1, position 1 (line 5)

  Tray  Loaded  Hatched  Infertile  Dead  Removed  Incubating  Hatch rate
  A          2        0          1     0        0           1          0%

  """

pub fn with_machine(files: [(Str, [u8])], scene: fn()) {
  scenarios.run(main.main, autostart: false, files: files, scene)
}

// Runs the command on a new machine, with the log as its standard input.
pub fn run_hatch(log: [u8], arguments: Str = "", files: [(Str, [u8])] = []) -> CommandResult {
  var ran = CommandResult {}
  with_machine(files, () => { ran = run_command(arguments, input: log) })
  ran
}

pub fn expect_report(log: Str, stdout: Str, arguments: Str = "") {
  expect run_hatch(log, arguments) == CommandResult { stdout }
}

// Expects this line, and no other, to be refused.
pub fn expect_refusal(log: Str, line: Int, reason: Str, arguments: Str = "") {
  stderr = "hatch: line {line}: {reason}\nhatch: 1 line refused, so there's no report\n"
  expect run_hatch(log, arguments) == CommandResult { exit_code: 1, stderr }
}

// Expects a name after `--tray` to be refused.
pub fn expect_bad_name(log: Str, reason: Str, arguments: Str) {
  expect run_hatch(log, arguments) == CommandResult { exit_code: 2, stderr: "hatch: {reason}\n" }
}

// The report's lines, with single spaces between their words.
pub fn single_spaced(report: Str) -> List<Text> {
  report.lines().map(line => line.words().list().join(" "))
}
