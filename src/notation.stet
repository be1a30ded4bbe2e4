// Reads one line of a log. README.md describes the notation.
import time
import unicode
import ./tray { Code }
import ./view { Turn }

const black_flag = '\u{1f3f4}'

pub type Entry =
  | date(time.Date)
  | load(tray: Text, layout: List<List<Bool>>)
  | set_up(tray: Text, lengths: List<Size>)
  | turn(tray: Text, turn: Turn)
  | row(tray: Text, row: Int, codes: List<Code>)
  | move(from: Half, to: Half)
  | move_all(from: Text, to: Text)

// One side of a move's `to`.
pub data Half { tray: Text, row: Int, codes: List<Code> }

pub type Unreadable =
  | not_utf8
  | control_character(Char)
  | invisible_character(Char)
  | hash_in_name
  | unknown_line
  | bad_date
  | date_not_alone
  | bad_layout(Char)
  | not_empty(Char)
  | bad_turn
  | bad_code(Char)
  | m_outside_move
  | bad_receiving_code(Char)

// Returns none for a line that's blank, or only a comment.
pub fn parse_line(line: [u8]) -> Entry? {
  read_line(line) catch e { fail real_reason(line.utf8_lossy(), e) }
}

fn read_line(line: [u8]) -> Entry? {
  // A comment needn't be UTF-8, but it mustn't silently swallow what looks like an entry.
  whole_line = line.utf8_lossy()
  if whole_line.chars.first_where(char => is_line_break(char)) is some(char) {
    fail Unreadable.control_character(char)
  }

  if has_hash_in_name(whole_line) { fail Unreadable.hash_in_name }

  (before_comment, _) = line.cut('#')
  text = before_comment.utf8() else fail Unreadable.not_utf8
  if text.chars.first_where(char => is_control(char)) is some(char) {
    fail Unreadable.control_character(char)
  }

  words = split_words(text)
  first = as_seen(try words.first())
  if time.Date.parse(first) is some(date) {
    if words.size > 1 { fail Unreadable.date_not_alone }
    return :date(date)
  }

  match words {
    [_] if first[0].is_digit() => fail Unreadable.bad_date
    [_, "load", ..] => :load(first, words[2..].map(row => parse_layout_row(row)))
    [_, "empty", ..] => :set_up(first, words[2..].map(row => parse_empty_row(row)))
    [_, "turn", turn] => :turn(first, Turn.from_name(turn) else fail Unreadable.bad_turn)
    [_, "turn", ..] => fail Unreadable.bad_turn
    [_, "to", target] => :move_all(first, as_seen(target))
    [_, row, codes] => :row(first, parse_row(row), codes.char_list().map(char => parse_code(char)))
    [_, from_row, lifting, "to", target, to_row, receiving] => :move(
      Half {
        tray: first,
        row: parse_row(from_row),
        codes: lifting.char_list()
          .map(char => if char == 'm' { :lifted } else { parse_code(char) }),
      },
      Half {
        tray: as_seen(target),
        row: parse_row(to_row),
        codes: receiving.char_list().map(char => parse_receiving_code(char)),
      },
    )
    else => fail Unreadable.unknown_line
  }
}

// A line that looks right can only be mended if the keeper is told what's hidden in it. But if it
// would be refused in the same way without its unseen characters, they aren't the reason.
fn real_reason(line: Str, reason: Unreadable) -> Unreadable {
  if reason is :not_utf8 or not line.chars.any(char => is_unseen(char)) { return reason }

  // Nothing in a comment is misplaced, but a # that was taken for part of a name began no comment.
  (before_break, _) = unicode.split_prefix_where(line, char => not is_line_break(char))
  (before_comment, _) = before_break.cut('#')
  entry_text = if reason is :hash_in_name { before_break } else { before_comment }
  culprit = first_misplaced(entry_text) else return reason

  var visible = ""
  for char in line.chars {
    if not is_unseen(char) { visible.push_char(char) }
  }

  _ = read_line(visible) catch e {
    if e == reason { return reason }
  }

  if is_control(culprit) { :control_character(culprit) } else { :invisible_character(culprit) }
}

// Finds a control character, or an invisible one that's part of a word other than a name or a date.
fn first_misplaced(text: Str) -> Char? {
  var earlier_words = List<Str>()
  for word in unicode.words(text) {
    is_name = earlier_words is [] | [_, "to"] | [_, _, _, "to"]
    stands_alone = word.chars.all(char => is_unseen(char))
    for char in word.chars {
      if is_control(char) or (is_unseen(char) and not is_name and not stands_alone) { return char }
    }

    if not stands_alone { earlier_words.push(word) }
  }

  none
}

// Spells a name from outside the log as the log's names are spelled. Several words stay apart, and
// so match no tray.
pub fn parse_name(typed: Str) -> Text { split_words(typed).map(word => as_seen(word)).join(" ") }

// Only LF ends a line of the log, but an editor may show a new line after any of these.
fn is_line_break(char: Char) -> Bool {
  char is '\r' | '\u{b}' | '\u{c}' | '\u{85}' | '\u{2028}' | '\u{2029}'
}

fn is_unseen(char: Char) -> Bool { is_control(char) or unicode.is_default_ignorable(char) }

// This includes direction overrides, embeddings and isolates, which reorder what the keeper sees.
fn is_control(char: Char) -> Bool {
  char != '\t' and char.is_unsafe_to_print() and not is_direction_mark(char)
}

// A Hebrew or Arabic editor adds these unseen.
fn is_direction_mark(char: Char) -> Bool { char is '\u{200e}' | '\u{200f}' | '\u{61c}' }

// If `#2 load oo` passed for a comment, so would every line about that tray. A date is no tray's
// name, so any comment may touch one.
fn has_hash_in_name(line: Str) -> Bool {
  [name, "load", ..] = split_words(line) else return false
  (before_hash, some(_)) = name.cut('#') else return false
  time.Date.parse(as_seen(before_hash)) is none and as_seen(name).chars.any(char => char != '#')
}

// A word that can't be seen isn't one. Joined logs can have a byte-order mark on any line.
fn split_words(text: Str) -> List<Str> {
  unicode.words(text).filter(word => not word.chars.all(char => unicode.is_default_ignorable(char)))
}

// Gives one spelling to words that differ only in invisible characters, or in how an accent was
// typed. Otherwise entries could reach a tray that only looks like the one that was meant.
//
// The tags straight after a black flag are kept, since they make it England's, or Scotland's.
fn as_seen(word: Str) -> Text {
  var visible = "", is_in_flag = false
  for char in word.chars {
    // A mark never changes which tray is meant, so it doesn't end a flag's tags.
    if is_direction_mark(char) { continue }
    is_in_flag = char == black_flag or (is_in_flag and is_tag(char))
    if is_in_flag or not unicode.is_default_ignorable(char) { visible.push_char(char) }
  }

  unicode.nfc(visible)
}

fn is_tag(char: Char) -> Bool { char is '\u{e0020}'..='\u{e007f}' }

fn parse_layout_row(row: Str) -> List<Bool> {
  row.char_list().map(char => match char {
    'o' => true
    '.' => false
    else => fail Unreadable.bad_layout(char)
  })
}

// Returns the row's length.
fn parse_empty_row(row: Str) -> Size {
  if row.chars.first_where(char => char != '.') is some(char) { fail Unreadable.not_empty(char) }
  row.size
}

fn parse_row(number: Str) -> Int { number.parse_digits(10) else fail Unreadable.unknown_line }

fn parse_code(char: Char) -> Code {
  match char {
    'd' => :entry(:developing)
    'i' => :entry(:infertile)
    'x' => :entry(:dead)
    'h' => :entry(:hatched)
    'r' => :entry(:removed)
    '-' => :unchecked
    '.' => :empty
    'm' => fail Unreadable.m_outside_move
    else => fail Unreadable.bad_code(char)
  }
}

fn parse_receiving_code(char: Char) -> Code {
  match char {
    'm' => :put_down
    '-' => :unchecked
    '.' => :empty
    else => fail Unreadable.bad_receiving_code(char)
  }
}
