// Words the command's messages, and prints them.
import io
import system
import ./batches { BadName }
import ./incubator { Impossible }
import ./notation { Unreadable }
import ./tray { Code, Conflict, ImpossibleInTray }
import ./view { Shape, Spot }

pub const program_name = "hatch"

// Every message leaves by this route, apart from those that `cli` prints about the options.
//
// It's escaped because it may quote what the keeper typed, and print_error lets color codes
// through. `io.report` escapes by itself, but would cut a long name short.
pub fn print(message: Str) {
  io.print_error(system.unquoted_line("{program_name}: {message}"))
}

pub fn refused_line(number: Int, reason: Str) -> Text { "line {number}: {reason}" }

pub fn no_report(refused_lines: Int) -> Text {
  "{refused_lines.with_noun("line")} refused, so there's no report"
}

pub fn incomplete_report(error: io.Error) -> Text { "the report is incomplete: {error}" }

pub fn unreadable(reason: Unreadable) -> Text {
  match reason {
    :not_utf8 => "the line isn't UTF-8"
    :control_character(char) => "the line has a control character, {number_of(char)}"
    :invisible_character(char) => "the line has an invisible character, {number_of(char)}"
    :hash_in_name => "a tray's name can't have a #: if this is a comment, put a space after the #"
    :unknown_line => "expected a date, 'TRAY load ROWS', 'TRAY empty ROWS', 'TRAY turn DIRECTION', "
      + "'TRAY ROW CODES', 'TRAY ROW CODES to TRAY ROW CODES' or 'TRAY to TRAY'"
    :bad_date => "expected a real date, written as YYYY-MM-DD"
    :date_not_alone => "a date goes on a line of its own"
    :bad_layout(char) => "'{char}' can't be loaded: write o for an egg, and . for a gap"
    :not_empty(char) => "'{char}' can't be in an empty tray: write . for each position"
    :bad_turn => "a turn is cw, ccw or half"
    :bad_code(char) => "'{char}' isn't a code: the codes are d i x h r - and ."
    :m_outside_move => "an m needs somewhere to go: write 'TRAY ROW CODES to TRAY ROW CODES'"
    :bad_receiving_code(char) =>
      "'{char}' can't be in a receiving row: the codes there are m - and ."
  }
}

pub fn impossible(reason: Impossible) -> Text {
  match reason {
    :earlier_date(latest) => "dates can't go backward, and the log has reached {latest}"
    :already_loaded(name) => "tray {name} is already loaded: give a new batch a new name"
    :already_set_up(name) => "tray {name} is already set up: give a new tray a new name"
    :unknown_tray(name) => "tray {name} hasn't been loaded or set up"
    :unmatched_move(0, 0) =>
      "no egg is moved: write m where each is lifted, and where it's put down"
    :unmatched_move(lifted, put_down) =>
      "the move lifts {lifted.with_noun("egg")}, but puts down {put_down}"
    :same_tray(name) => "tray {name} can't be moved into itself"
    :nothing_to_move(name) => "tray {name} holds no eggs to move"
    :different_shapes(from, from_shape, to, to_shape) => {
      source = "tray {from} has {shape_text(from_shape)}"
      "as they face now, {source}, but tray {to} has {shape_text(to_shape)}"
    }
    :in_tray(name, in_tray) => impossible_in_tray(name, in_tray)
  }
}

pub fn bad_name(reason: BadName) -> Text {
  match reason {
    :unknown_tray(name) => "the log has no tray called '{name}'"
    :set_up_empty(name) =>
      "tray {name} was set up empty, and eggs are listed under the tray where they were loaded"
  }
}

fn number_of(char: Char) -> Text { "U+{Int(char).hex(4).upper_ascii()}" }

fn impossible_in_tray(name: Str, reason: ImpossibleInTray) -> Text {
  match reason {
    :no_eggs => "tray {name} is loaded with no eggs"
    :no_positions => "tray {name} is set up with no positions"
    :uneven_rows => "the rows of tray {name} differ in length: write . for each gap"
    :no_such_row(shape) =>
      "there's no such row: as tray {name} faces now, it has {shape.rows.with_noun("row")}"
    :wrong_length(shape, codes) => {
      positions = shape.positions.with_noun("position")
      "found {codes.with_noun("code")}, but as tray {name} faces now, a row has {positions}"
    }
    :conflict(place, code, conflict) =>
      "tray {name}, {place.text()} {code_meaning(code)}, but {known_fact(name, code, conflict)}"
  }
}

fn shape_text(shape: Shape) -> Text { "{shape.rows.with_noun("row")} of {shape.positions}" }

fn code_meaning(code: Code) -> Text {
  match code {
    :empty => "is marked empty"
    :unchecked => "is marked as an unchecked egg"
    :entry(action) => "is marked {action.name}"
    :lifted => "has an egg lifted from it"
    :put_down => "is given an egg"
  }
}

fn known_fact(tray: Str, code: Code, conflict: Conflict) -> Text {
  match conflict {
    :never_filled => "no egg was loaded there"
    :moved_away(loaded_at, line) => "{egg_in(tray, loaded_at)} was moved away on line {line}"
    :ruled_out(loaded_at, mark) => {
      egg = egg_in(tray, loaded_at)
      if code is :empty { return "{egg} is there: mark it r when it's taken out" }
      if code is :put_down { return "{egg} is already there" }
      verb = if mark.action is :removed { "was" } else { "was marked" }
      "{egg} {verb} {mark.action.name} on line {mark.line}"
    }
  }
}

// Names an egg, in a message about `tray`.
fn egg_in(tray: Str, loaded_at: Spot) -> Text {
  egg = "egg {loaded_at.place.egg_name()}"
  if loaded_at.tray.value == tray { egg } else { "{egg} from tray {loaded_at.tray.value}" }
}
