// A message shows the keeper the characters that a screen doesn't.
import server/scenarios { CommandResult, run_command }
import ./main

// Expects the line to be refused, in a log where tray A has two eggs and tray H has room for them.
fn expect_refusal(line: Str, reason: Str) {
  stderr = "hatch: line 3: {reason}\nhatch: 1 line refused, so there's no report\n"
  scenarios.run(main.main, autostart: false, () => {
    expect run_command("", input: "A load oo\nH empty ..\n{line}\n")
      == CommandResult { exit_code: 1, stderr }
  })
}

const invisible = "the line has an invisible character"
const control = "the line has a control character"

test "a line that's refused for an invisible character gets its number" with scenarios {
  (line, number) = each(
    ("A 1 d\u{200b}d", "200B"),
    ("A turn cw\u{200b}", "200B"),
    ("A turn cw\u{200f}", "200F"),
    ("B load o\u{ad}o", "00AD"),
    ("B lo\u{e0067}ad oo", "E0067"),
    ("A \u{feff}1 dd", "FEFF"),
    ("A\u{200b} \u{200c} 1 mm to H\u{200d} 1\u{2060} mm\u{feff}", "2060"),
    ("A 1 d\u{200b}d\u{1b} # \u{2028}", "200B"),
    ("A 1 \u{200b}qd", "200B"),
  )
  expect_refusal(line, "{invisible}, U+{number}")
}

test "a line that's refused for a control character gets its number" with scenarios {
  (line, number) = each(
    ("B\u{202e} load oo", "202E"),
    ("B\u{200b}\u{0} load oo\u{2028}", "0000"),
    ("A 1 dd # \u{1b}\u{200b}\u{c}A turn cw", "000C"),
    ("2027-03-01\u{1b}# load day", "001B"),
    ("#\u{7f} load day", "007F"),
  )
  expect_refusal(line, "{control}, U+{number}")
}

test "an invisible character isn't blamed for a mistake that can be seen" with scenarios {
  (line, reason) = each(
    ("A\u{200b} \u{200b} 1 dq # \u{200b}", "'q' isn't a code: the codes are d i x h r - and ."),
    ("A 1 q\u{200b}d", "'q' isn't a code: the codes are d i x h r - and ."),
    ("A turn left\u{200b}", "a turn is cw, ccw or half"),
    ("2027-03-01 A\u{200f} turn cw", "a date goes on a line of its own"),
    ("2027-02-30\u{200b}", "expected a real date, written as YYYY-MM-DD"),
    ("A to B\u{200b}", "tray B hasn't been loaded or set up"),
  )
  expect_refusal(line, reason)
}
