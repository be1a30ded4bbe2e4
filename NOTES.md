# Notes

## Open questions about the spec

- **Which total gets an egg that was found infertile, dead or hatched, and then removed?** It can
  only be counted once, so it keeps what was found. "Removed" counts the eggs that left the tray
  while they might still have hatched.
- **May a later check overrule an earlier one?** Candling can be wrong, but a contradiction is also
  how a forgotten turn shows up. So infertile, dead and hatched are final, and an egg that was seen
  developing can't become infertile. The keeper corrects the earlier line, which the message names.
- **Does a hatch empty its position?** No. Only a removal does, so the egg is written as hatched
  until its chick and shell are logged as removed.

## Rules that must always hold

1. What I write about a position lands on the egg that I saw there, however often I've turned the
   tray.
2. Taking eggs out of a row never changes which egg any of the others is.
3. Every egg that I loaded is in the totals exactly once, even if it's removed or still incubating.
4. An impossible entry is reported with its line, and never accepted, even in part.
5. An egg's history has everything that I wrote about it, in order, and nothing else.

## Other rules

- A tray is loaded once, with at least one egg, and is never refilled. A new batch gets a new name.
- Case matters in tray names, so `a` isn't `A`. Codes and keywords are in lower case.
- Invisible characters, such as a byte-order mark or a joiner, are dropped from a name or a date, and
  it doesn't matter how an accent was typed. Any kind of space separates words.
- A row may be checked several times on one date, and rows that weren't checked are left out.
- One line may both check eggs and remove others.
- Nothing is assumed about how long incubation takes, so a hatch is accepted on any date.
- Entries before the first date line are shown with "no date".
- A line with several mistakes is reported once, for the first.
- A log is UTF-8, apart from its comments, and its lines end in LF or CR LF. Any other line break,
  such as a lone CR, a form feed or U+2028, is refused anywhere. Other control characters, apart
  from tabs, are refused outside comments.
- The totals have an "All trays" row if there's more than one tray. An empty log isn't an error.
