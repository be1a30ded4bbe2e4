// hatch [--tray NAME]... [LOG]
//
// Exits with 1 if any line is refused, with 2 for a wrong option, a name that isn't a loaded tray's
// or a log that can't be read, and with 3 if the report can't be written. A closed pipe ends it
// with 141.
import cli
import io
import system
import ./batches
import ./characters
import ./incubator { Incubator }
import ./lines
import ./messages
import ./report

// Reads an incubator log, and prints each egg's history and each tray's totals.
//
// The log comes from standard input if no file is named. Its lines are:
//
// 2027-03-01            the date of the lines that follow
// A load ooo oo.        tray A's rows, back to front: o egg, . gap
// H empty ... ...       sets up tray H with no eggs
// A turn cw             a quarter turn clockwise; also ccw and half
// A 2 di.               row 2 as you see it now, with a code for each position
// A 1 m-m to H 2 .mm    moves the m eggs, in order from left to right
// A to H                moves every egg of A to the same place in H
//
// Codes: d developing, i infertile, x dead, h hatched, r removed,
// - not checked, . empty
//
// A move shows the first row just before, and the second just after. The second
// has only m, - and . as codes.
data Options {
  log: cli.FileOrDash?,
  trays: List<cli.AnyText>,  // report on just the named trays, in that order
}

Options is cli.Cli { log as "LOG", trays as "--tray NAME" }

// Applies a line, or else says why it's refused.
fn apply_line(edit incubator: Incubator, line: [u8], number: Int) -> Text? {
  claim if lines.parse_line(line) returns parsed {
    if parsed is some(entry) {
      (result is none) == (old incubator).allows(entry)
        and (result is not none or incubator.is_after(old incubator, entry, number))
    } else {
      result is none and identical(incubator, old incubator)
    }
  } else {
    result is not none
  }

  claim if result is not none { identical(incubator, old incubator) }

  // No other entry is applied, so this one's claims about the other trays hold for the line.
  claim Incubator.apply.calls.size <= 1
  claim every Incubator.apply(applied, _, _) returned _ { identical(incubator, applied) }

  parsed = lines.parse_line(line) catch e { return messages.unreadable(e) }
  incubator.apply(try parsed, number) catch e { return messages.impossible(e) }
  none
}

// A message may quote what the keeper typed. By itself, print_error would let color codes through.
fn print_message(message: Str) { io.print_error(system.unquoted_line("hatch: {message}")) }

fn main() -> u8 {
  // A log with a refused line never gets a report, or exit code 0.
  claim before report.write(_, _, _) {
    every apply_line(_, _, _) returned reason { reason is none }
  }

  claim if result == 0 {
    every apply_line(_, _, _) returned reason { reason is none }
  }

  // No tray is in the report twice, however often it's named.
  claim before report.write(listed, _, _) { listed.all_distinct(batch => batch.tray) }

  // Lines are numbered in the order of their reading, from 1.
  claim before apply_line(_, _, line_number) { line_number == apply_line.calls.size + 1 }

  options = cli.read<Options>("hatch") catch e { return cli.report(e) }
  var incubator = Incubator(), number = 0, refused = 0
  io.reader_or_stdin(options.log?.path()).each_line(system.no_limit, line => {
    number += 1
    if apply_line(edit incubator, line, number) is some(reason) {
      refused += 1
      print_message("line {number}: {reason}")
    }
  }) catch e {
    return io.report(2, "hatch: {e}")
  }

  // A refused turn or removal makes the lines after it doubtful, so no report can be trusted.
  if refused > 0 {
    print_message("{refused.with_noun("line")} refused, so there's no report")
    return 1
  }

  // A tray that's named twice mustn't be counted twice.
  names = Set.of(options.trays.map(name => characters.parse_name(name.text())))
  (shown, sum_label) = if names.is_empty() {
    (batches.all(incubator), "All trays")
  } else {
    named = batches.named(incubator, names) catch e {
      for mistake in e.mistakes { print_message(messages.bad_name(mistake)) }
      return 2
    }

    (named, "Together")
  }

  io.with_stdout(add => report.write(shown, sum_label, add)) catch e {
    return io.report(3, "hatch: the report is incomplete: {e}")
  }

  0
}
