// Applies a log's lines to a new incubator, and tells the keeper of each one that's refused.
import io
import system
import ./incubator { Incubator }
import ./lines
import ./messages

pub data RefusedLines { count: Int }

// Reads standard input if there's no path.
pub fn read_log(path: Path?) -> Incubator {
  var incubator = Incubator(), number = 0, refused = 0
  io.reader_or_stdin(path).each_line(system.no_limit, line => {
    number += 1
    if apply_line(edit incubator, line, number) is some(reason) {
      refused += 1
      messages.print(messages.refused_line(number, reason))
    }
  })

  // A refused turn or removal makes the lines after it doubtful, so no report can be trusted.
  if refused > 0 { fail RefusedLines { count: refused } }
  incubator
}

// Applies a line, or else says why it's refused.
fn apply_line(edit incubator: Incubator, line: [u8], number: Int) -> Text? {
  claim if lines.parse_line(line) returns parsed {
    if parsed is some(entry) {
      (result is none) == (old incubator).allows(entry)
        and (result is not none or incubator.is_after(old incubator, entry, number))
    } else {
      result is none and identical(incubator, old incubator)
    }
  } else {
    result is not none
  }

  claim if result is not none { identical(incubator, old incubator) }

  // No other entry is applied, so this one's claims about the other trays hold for the line.
  claim Incubator.apply.calls.size <= 1
  claim every Incubator.apply(applied, _, _) returned _ { identical(incubator, applied) }

  parsed = lines.parse_line(line) catch e { return messages.unreadable(e) }
  incubator.apply(try parsed, number) catch e { return messages.impossible(e) }
  none
}
