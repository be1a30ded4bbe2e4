# Notes

## Open questions about the spec

1. Should a direction mark between a black flag and its tags, or among them, end the flag? A mark is
   to be treated like a zero-width space, which does end it, but a mark in a name must never change
   the answer. Rule 10 wins for now, so England's flag with a mark inside is still England's.

## Rules that must always hold

1. What I write about a position lands on the egg that I saw there, however often I've turned the
   tray.
2. Taking eggs out of a row never changes which egg any of the others is.
3. Every egg that I loaded is in the totals exactly once, under the tray where I loaded it, even if
   it's moved, removed or still incubating. With `--tray`, that's every egg of the trays that I
   named, and no other.
4. An impossible entry is reported with its line, and never accepted, even in part. So a refused
   move changes neither tray.
5. An egg's history has everything that I wrote about it, in order, and nothing else.
6. A move never loses, copies or mixes up eggs: what I write about the new position lands on the egg
   that I put there, however either tray is turned before or after.
7. A named tray's histories and counts are just what the full report gives it.
8. `--tray` only chooses what's shown. It has no part in how a log is read, or in the full report.
9. Adding a comment after a date never changes the answer, unless it hides a line break.
10. A direction mark in a name or a date never changes the answer.
11. No message sends a control character from my log or from a tray's name to the terminal.

## Other rules

- An egg that was found infertile, dead or hatched keeps that outcome when it's removed. "Removed"
  counts the eggs that were taken out while they might still have hatched.
- A later check can't overrule an earlier one. Infertile, dead and hatched are final, and an egg
  that was seen developing can't become infertile. The message names the earlier line.
- A hatch doesn't empty its position. The egg is written as hatched until it's removed or moved.
- A name that only resembles a date, such as `2027-3-1` or `2027-02-30`, is a tray's name.
- A hatch isn't checked against the dates, so it's accepted even on the day of loading.
- Names from different alphabets are different trays, even if they look alike, as a Latin `A` and a
  Cyrillic `А` do.
- A name is loaded or set up only once. A load has at least one egg, and a tray that's set up empty
  has at least one position. After that, only a move puts an egg in a tray.
- Any empty position can receive an egg. An egg may be moved whatever it was found to be, and
  however often, and that changes neither its outcome nor what may be written about it.
- `A to H` leaves H's own eggs where they are, and is refused if one of them is in the way.
- A message about an egg that was loaded in another tray names that tray. One about a position that
  was last emptied by a move gives that move's line.
- A log whose trays were all set up empty is reported as having no trays loaded.
- `#H empty ..` is a comment, though `#A load oo` is refused. No egg can be moved to a tray `#H`.
- Case matters in tray names, so `a` isn't `A`. Codes and keywords are in lower case.
- Invisible characters, such as a byte-order mark or a joiner, are dropped from a name or a date,
  and it doesn't matter how an accent was typed. Any kind of space separates words.
- The direction marks U+200E, U+200F and U+061C count as invisible characters. One that stands alone
  between words is ignored, like the others.
- The run of tag characters (U+E0020 to U+E007F) straight after a black flag (U+1F3F4) is part of a
  name, in the log, after `--tray` and in what's printed. So the flags of England and Scotland are
  different trays, and each is as wide as a black flag. Other tags are dropped.
- A row may be checked several times on one date, and rows that weren't checked are left out.
- One line may both check eggs and remove others.
- Entries before the first date line are shown with "no date".
- A line with several mistakes is reported once: for the first thing that can't be read, or else for
  the first that's impossible. In a move, the left half comes first, then the right, and then the
  numbers of `m`.
- If a line is refused for an invisible or control character, the message gives the number of the
  first one that isn't allowed where it is. A line that would get the same message without them,
  such as one that also has `left` for a turn, keeps that message.
- A log is UTF-8, apart from its comments, and its lines end in LF or CR LF. Any other line break,
  such as a lone CR, a form feed or U+2028, is refused anywhere. Other control characters, apart
  from tabs, are refused outside comments. So are direction overrides, embeddings and isolates.
- Without `--tray`, the totals have an "All trays" row if more than one tray was loaded, and an
  empty log isn't an error.
- A tray that's named twice with `--tray` is shown and counted once, where it was first named. So
  `--tray A --tray A` has no "Together" row.
- A name after `--tray` is read like one in the log: invisible characters, spaces around it and how
  an accent was typed don't matter. It may begin with a dash.
- With `--tray`, the whole log is still checked. A refused line about any tray means no report and
  exit code 1, and the names aren't looked at.
- Each name that isn't a loaded tray's gets its own message, even if the log is empty. A control
  character in it is shown as in a missing file's name, as in `B\x1b[31m`.
- A tray may be called `Together`. With several trays, the sum is always the last row.
