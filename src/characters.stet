// The rules for characters that the keeper can't see. An *unseen* character is one of two kinds:
//
// - An *invisible* one, such as a zero-width space, only takes up no room. It's dropped from a name
//   or a date, ignored if it stands alone, and *misplaced* in any other word.
// - A *control* character, such as an escape or a direction override, changes how the text around
//   it is shown. It's misplaced in any word.
//
// A line is refused for its first misplaced character. A comment may have any but a line break.
import unicode
import ./notation { Unreadable }

const black_flag = '\u{1f3f4}'

fn is_unseen(char: Char) -> Bool { is_control(char) or is_invisible(char) }

// Direction overrides, embeddings and isolates are invisible too, but are refused as controls.
fn is_control(char: Char) -> Bool {
  char != '\t' and char.is_unsafe_to_print() and not is_direction_mark(char)
}

fn is_invisible(char: Char) -> Bool { unicode.is_default_ignorable(char) }

// A Hebrew or Arabic editor adds these invisible characters by itself.
fn is_direction_mark(char: Char) -> Bool { char is '\u{200e}' | '\u{200f}' | '\u{61c}' }

// Only LF ends a line of the log, but an editor may show a new line after any of these controls.
fn is_line_break(char: Char) -> Bool {
  char is '\r' | '\u{b}' | '\u{c}' | '\u{85}' | '\u{2028}' | '\u{2029}'
}

fn is_tag(char: Char) -> Bool { char is '\u{e0020}'..='\u{e007f}' }

// Invisible characters that stand alone aren't a word. Joined logs can have a byte-order mark on
// any line.
fn is_word(text: Str) -> Bool { not text.chars.all(char => is_invisible(char)) }

pub fn visible_words(text: Str) -> List<Str> { unicode.words(text).filter(word => is_word(word)) }

// Finds the first word without reading the others.
pub fn first_word(text: Str) -> Str {
  (_, rest) = unicode.split_prefix_where(text, char => char.is_space() or is_invisible(char))
  unicode.split_prefix_where(rest, char => not char.is_space()).0
}

pub fn has_unseen(text: Str) -> Bool { text.chars.any(char => is_unseen(char)) }

pub fn without_unseen(text: Str) -> Text {
  var visible = ""
  for char in text.chars {
    if not is_unseen(char) { visible.push_char(char) }
  }

  visible
}

// Gives one spelling to names that differ only in invisible characters, or in how an accent was
// typed. Otherwise entries could reach a tray that only looks like the one that was meant.
//
// The tags straight after a black flag are kept, since they make it England's, or Scotland's.
pub fn as_seen(word: Str) -> Text {
  if word.is_ascii() { return word }

  var visible = "", is_in_flag = false
  for char in word.chars {
    // A mark never changes which tray is meant, so it doesn't end a flag's tags.
    if is_direction_mark(char) { continue }
    is_in_flag = char == black_flag or (is_in_flag and is_tag(char))
    if is_in_flag or not is_invisible(char) { visible.push_char(char) }
  }

  unicode.nfc(visible)
}

// Spells a name from outside the log as the log's names are spelled. Several words stay apart, and
// so match no tray.
pub fn parse_name(typed: Str) -> Text { visible_words(typed).map(word => as_seen(word)).join(" ") }

// `text` has just an entry's words, between plain spaces, with its names and dates as they're seen.
data Cleaned { text: Text = "", first_misplaced: Char? = none }

fn clean(text: Str) -> Cleaned {
  // Most entries are clean already.
  if text.bytes.all(byte => byte is ' '..='~') { return Cleaned { text } }

  var cleaned = Cleaned {}, earlier_words = List<Str>()
  cleaned.text.reserve(text.size + 1)
  for word in unicode.words(text) {
    is_name = notation.is_name_next(earlier_words)
    if cleaned.first_misplaced is none { cleaned.first_misplaced = misplaced_in(word, is_name) }
    if not is_word(word) { continue }
    if is_name { cleaned.text.add(as_seen(word)) } else { cleaned.text.add(word) }
    cleaned.text.push(' ')
    earlier_words.push(word)
  }

  cleaned
}

fn misplaced_in(word: Str, is_name: Bool) -> Char? {
  first_unseen = try word.chars.first_where(char => is_unseen(char))

  // Invisible characters with only controls beside them will stand alone once those are taken out.
  allows_invisible = is_name or word.chars.all(char => is_unseen(char))
  if allows_invisible { word.chars.first_where(char => is_control(char)) } else { first_unseen }
}

// Returns an entry as the grammar should read it, unless it has a misplaced character.
pub fn checked_entry(typed: Str) -> Text {
  Cleaned { text, first_misplaced } = clean(typed)
  char = first_misplaced else return text

  // Invisible characters aren't blamed for a mistake that would be the same without them.
  if not typed.chars.any(each => is_control(each))
      and mistake_in(text) is some(mistake)
      and mistake_in(without_unseen(text)) == mistake {
    fail mistake
  }

  fail refusal_for(char)
}

fn mistake_in(text: Str) -> Unreadable? {
  _ = notation.parse_entry(text) catch e { return e }
  none
}

// Refuses text that has a misplaced character.
pub fn check_placement(text: Str) {
  if clean(text).first_misplaced is some(char) { fail refusal_for(char) }
}

// Refuses a line that has a line break, even in its comment.
pub fn check_line_breaks(line: Str, before_comment: [u8]) {
  line_break = line.chars.first_where(char => is_line_break(char)) else return

  // An earlier character may be misplaced too, and the keeper is told of the first.
  text = before_comment.utf8_lossy()
  (before_break, _) = unicode.split_prefix_where(text, char => not is_line_break(char))
  check_placement(before_break)
  fail refusal_for(line_break)
}

fn refusal_for(char: Char) -> Unreadable {
  if is_control(char) { :control_character(char) } else { :invisible_character(char) }
}
