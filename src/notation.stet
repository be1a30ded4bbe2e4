// The grammar of an entry, which README.md describes. By the time that it's given a line,
// lines.stet has cut off the comment, and characters.stet has dealt with what can't be seen.
import time
import ./tray { Code }
import ./view { Turn }

pub type Entry =
  | date(time.Date)
  | load(tray: Text, layout: List<List<Bool>>)
  | set_up(tray: Text, lengths: List<Size>)
  | turn(tray: Text, turn: Turn)
  | row(tray: Text, row: Int, codes: List<Code>)
  | move(from: Half, to: Half)
  | move_all(from: Text, to: Text)

// One side of a move's `to`.
pub data Half { tray: Text, row: Int, codes: List<Code> }

// Why a line can't be read as an entry. The first four are found before it reaches the grammar.
pub type Unreadable =
  | not_utf8
  | control_character(Char)
  | invisible_character(Char)
  | hash_in_name
  | unknown_line
  | bad_date
  | date_not_alone
  | bad_layout(Char)
  | not_empty(Char)
  | bad_turn
  | bad_code(Char)
  | m_outside_move
  | bad_receiving_code(Char)

// Says whether a name or a date comes after these words: first in a line, or after a move's `to`.
pub fn is_name_next(earlier_words: [Str]) -> Bool {
  earlier_words is [] | [_, "to"] | [_, _, _, "to"]
}

// Returns none if the text is blank.
pub fn parse_entry(text: Str) -> Entry? {
  words = text.words().list()
  first = try words.first()
  if time.Date.parse(first) is some(date) {
    if words.size > 1 { fail Unreadable.date_not_alone }
    return :date(date)
  }

  match words {
    [_] if first[0].is_digit() => fail Unreadable.bad_date
    [tray, "load", ..] => :load(tray, words[2..].map(row => parse_layout_row(row)))
    [tray, "empty", ..] => :set_up(tray, words[2..].map(row => parse_empty_row(row)))
    [tray, "turn", turn] => :turn(tray, Turn.from_name(turn) else fail Unreadable.bad_turn)
    [_, "turn", ..] => fail Unreadable.bad_turn
    [from, "to", to] => :move_all(from, to)
    [tray, row, codes] =>
      :row(tray, parse_row(row), codes.char_list().map(char => parse_code(char)))
    [from, from_row, lifting, "to", to, to_row, receiving] => :move(
      Half {
        tray: from,
        row: parse_row(from_row),
        codes: lifting.char_list()
          .map(char => if char == 'm' { :lifted } else { parse_code(char) }),
      },
      Half {
        tray: to,
        row: parse_row(to_row),
        codes: receiving.char_list().map(char => parse_receiving_code(char)),
      },
    )
    else => fail Unreadable.unknown_line
  }
}

fn parse_layout_row(row: Str) -> List<Bool> {
  row.char_list().map(char => match char {
    'o' => true
    '.' => false
    else => fail Unreadable.bad_layout(char)
  })
}

// Returns the row's length.
fn parse_empty_row(row: Str) -> Size {
  if row.chars.first_where(char => char != '.') is some(char) { fail Unreadable.not_empty(char) }
  row.size
}

fn parse_row(number: Str) -> Int { number.parse_digits(10) else fail Unreadable.unknown_line }

fn parse_code(char: Char) -> Code {
  match char {
    'd' => :entry(:developing)
    'i' => :entry(:infertile)
    'x' => :entry(:dead)
    'h' => :entry(:hatched)
    'r' => :entry(:removed)
    '-' => :unchecked
    '.' => :empty
    'm' => fail Unreadable.m_outside_move
    else => fail Unreadable.bad_code(char)
  }
}

fn parse_receiving_code(char: Char) -> Code {
  match char {
    'm' => :put_down
    '-' => :unchecked
    '.' => :empty
    else => fail Unreadable.bad_receiving_code(char)
  }
}
