// hatch [--tray NAME]... [LOG]
//
// Exits with 1 if any line is refused, with 2 for a wrong option, a name that isn't a loaded tray's
// or a log that can't be read, and with 3 if the report can't be written. A closed pipe ends it
// with 141.
import cli
import io
import ./batches
import ./characters
import ./messages
import ./replay { RefusedLines }
import ./report

// Reads an incubator log, and prints each egg's history and each tray's totals.
//
// The log comes from standard input if no file is named. Its lines are:
//
// 2027-03-01            the date of the lines that follow
// A load ooo oo.        tray A's rows, back to front: o egg, . gap
// H empty ... ...       sets up tray H with no eggs
// A turn cw             a quarter turn clockwise; also ccw and half
// A 2 di.               row 2 as you see it now, with a code for each position
// A 1 m-m to H 2 .mm    moves the m eggs, in order from left to right
// A to H                moves every egg of A to the same place in H
//
// Codes: d developing, i infertile, x dead, h hatched, r removed,
// - not checked, . empty
//
// A move shows the first row just before, and the second just after. The second
// has only m, - and . as codes.
data Options {
  log: cli.FileOrDash?,
  trays: List<cli.AnyText>,  // report on just the named trays, in that order
}

Options is cli.Cli { log as "LOG", trays as "--tray NAME" }

// This is a set, since a tray that's named twice mustn't be counted twice.
fn Options.tray_names(self) -> Set<Text> {
  Set.of(@trays.map(name => characters.parse_name(name.text())))
}

fn main() -> u8 {
  // A log with a refused line never gets a report, or exit code 0.
  claim before report.write(_, _) {
    every replay.apply_line(_, _, _) returned reason { reason is none }
  }

  claim if result == 0 {
    every replay.apply_line(_, _, _) returned reason { reason is none }
  }

  // No tray is in the report twice, however often it's named.
  claim before report.write(listed, _) { listed.batches.all_distinct(batch => batch.tray) }

  // Lines are numbered in the order of their reading, from 1.
  claim before replay.apply_line(_, _, line_number) {
    line_number == replay.apply_line.calls.size + 1
  }

  options = cli.read<Options>(messages.program_name) catch e { return cli.report(e) }
  incubator = replay.read_log(options.log?.path()) catch e {
    return match e {
      RefusedLines(refused) => stop(1, messages.no_report(refused.count))
      io.Error(error) => stop(2, "{error}")
    }
  }

  names = options.tray_names()
  selection = batches.select(incubator, names) catch e {
    for mistake in e.mistakes { messages.print(messages.bad_name(mistake)) }
    return 2
  }

  io.with_stdout(add => report.write(selection, add)) catch e {
    return stop(3, messages.incomplete_report(e))
  }

  0
}

fn stop(exit_code: u8, message: Str) -> u8 {
  messages.print(message)
  exit_code
}
