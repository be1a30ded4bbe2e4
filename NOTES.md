# Notes

## Rules that must always hold

1. What I write about a position lands on the egg that I saw there, however often I've turned the
   tray.
2. Taking eggs out of a row never changes which egg any of the others is.
3. Every egg that I loaded is in the totals exactly once, under the tray where I loaded it, even if
   it's moved, removed or still incubating. With `--tray`, that's every egg of the trays that I
   named, and no other.
4. An impossible entry is reported with its line, and never accepted, even in part. So a refused
   move changes neither tray.
5. An egg's history has everything that I wrote about it, in order, and nothing else.
6. A move never loses, copies or mixes up eggs: what I write about the new position lands on the egg
   that I put there, however either tray is turned before or after.
7. `--tray` only chooses what's shown. The whole log is read and checked in the same way, and a named
   tray's histories and counts are just what the full report gives it.
8. Adding a comment after a date never changes the answer, unless it hides a line break.
9. A direction mark in a name or a date never changes the answer. So it doesn't end a flag's tags,
   and England's flag with a mark inside is still England's.
10. No message sends a control character from my log or from a tray's name to the terminal.

## Other rules

### Entries

- A hatch doesn't empty its position. The egg is written as hatched until it's removed or moved.
- A row may be checked several times on one date, or not at all, and one line may both check eggs
  and remove others.
- Codes and keywords are in lower case, and any kind of space separates words.
- `#H empty ..` is a comment, though `#A load oo` is refused.

### Names and characters

- A tray may be called `Together`, begin with a dash, or only resemble a date, as `2027-3-1` and
  `2027-02-30` do.
- It doesn't matter how an accent in a name was typed, but a Latin `A` and a Cyrillic `А` are
  different trays. Spaces around a name after `--tray` don't matter.
- The invisible characters are Unicode's default-ignorable ones, which include a byte-order mark, a
  joiner, and the direction marks U+200E, U+200F and U+061C. The only ones that a name keeps are the
  tags (U+E0020 to U+E007F) straight after a black flag (U+1F3F4). Such a flag is printed with its
  tags, and is as wide as a black flag.
- A log is UTF-8, apart from its comments, and its lines end in LF or CR LF. Any other line break,
  such as a lone CR, a form feed or U+2028, is an odd one.
- A tab isn't a control character. Direction overrides, embeddings and isolates are, though `--tray`
  drops them from a name.

### Messages

- A line with several mistakes is reported once: for the first thing that can't be read, or else for
  the first that's impossible. In a move, the left half comes first, then the right, and then the
  numbers of `m`.
- A message about an invisible or control character gives the first one that isn't allowed where it
  is. A line that would get the same message without them, such as one that also has `left` for a
  turn, keeps that message.
- A message about an egg names the earlier line that rules the entry out, such as the move that last
  emptied the position. It also names the egg's own tray, if that's another one.
- The names after `--tray` are only looked at if no line was refused. Each that isn't a loaded
  tray's then gets its own message, even if the log is empty. A control character in it is escaped,
  as in `B\x1b[31m`.

### The report

- Entries before the first date line are shown with "no date".
- A log that's empty, or whose trays were all set up empty, is reported as having no trays loaded.
  That isn't an error.
- The totals have a sum only if they show more than one tray, and it's always the last row. A tray
  that's named twice is shown where it was first named, so `--tray A --tray A` has no sum.
