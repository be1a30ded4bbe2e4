// Reads one line of a log, by cutting off its comment and passing the rest to the grammar.
import time
import ./characters
import ./notation { Entry, Unreadable }

// Returns none for a line that's blank, or only a comment.
pub fn parse_line(line: [u8]) -> Entry? {
  // A comment needn't be UTF-8, but it mustn't silently swallow what looks like an entry.
  whole_line = line.utf8_lossy()
  entry = before_hash(line)
  characters.check_line_breaks(whole_line, entry)
  if entry.size < line.size { check_hash(whole_line) }

  text = entry.utf8() else fail Unreadable.not_utf8
  notation.parse_entry(characters.checked_entry(text))
}

fn before_hash(text: [u8]) -> [u8] { text.cut('#').0 }

// If `#2 load oo` passed for a comment, so would every line about that tray.
fn check_hash(line: Str) {
  if not has_hash_in_name(line) { return }

  // The line may look like a good comment, which only an unseen character makes into a name.
  if characters.has_unseen(line) and not has_hash_in_name(characters.without_unseen(line)) {
    characters.check_placement(line)
  }

  fail Unreadable.hash_in_name
}

// A date is no tray's name, so any comment may touch one.
fn has_hash_in_name(line: Str) -> Bool {
  // Most comments are ruled out here, which saves splitting them into words.
  first = characters.first_word(line)
  if first == "#" or not first.has('#') or not line.contains("load") { return false }

  name = characters.as_seen(first)
  characters.visible_words(line) is [_, "load", ..]
    and name.chars.any(char => char != '#')
    and time.Date.parse(before_hash(name).utf8_lossy()) is none
}
