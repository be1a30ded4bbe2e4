# Notes

## Open questions about the spec

- **Which total gets an egg that was found infertile, dead or hatched, and then removed?** It can
  only be counted once, so it keeps what was found. "Removed" counts the eggs that left the tray
  while they might still have hatched.
- **May a later check overrule an earlier one?** Candling can be wrong, but a contradiction is also
  how a forgotten turn shows up. So infertile, dead and hatched are final, and an egg that was seen
  developing can't become infertile. The keeper corrects the earlier line, which the message names.
- **Does a hatch empty its position?** No. Only a removal does, so the egg is written as hatched
  until its chick and shell are logged as removed.
- **Should a name that only resembles a date be refused?** `2027-3-1 load oo` and
  `2027-02-30 load oo` load a tray of that name, though the keeper may have meant a date and left
  out the name. The eggs are still counted. Refusing them would rule out naming a batch by its day.
- **Should a hatch be checked against the dates?** Nothing is assumed about how long incubation
  takes, since that depends on the bird. So a hatch is accepted even on the day of loading.
- **Should names from different alphabets be refused if they look alike?** A Latin `A` and a
  Cyrillic `А` are two trays, so a keeper who switches keyboards could load both and mix them up.

## Rules that must always hold

1. What I write about a position lands on the egg that I saw there, however often I've turned the
   tray.
2. Taking eggs out of a row never changes which egg any of the others is.
3. Every egg that I loaded is in the totals exactly once, even if it's removed or still incubating.
4. An impossible entry is reported with its line, and never accepted, even in part.
5. An egg's history has everything that I wrote about it, in order, and nothing else.

## Other rules

- A tray is loaded once, with at least one egg, and is never refilled. A new batch gets a new name.
- Case matters in tray names, so `a` isn't `A`. Codes and keywords are in lower case.
- Invisible characters, such as a byte-order mark or a joiner, are dropped from a name or a date,
  and it doesn't matter how an accent was typed. Any kind of space separates words.
- A row may be checked several times on one date, and rows that weren't checked are left out.
- One line may both check eggs and remove others.
- Entries before the first date line are shown with "no date".
- A line with several mistakes is reported once: for the first thing that can't be read, or else for
  the first that's impossible.
- A log is UTF-8, apart from its comments, and its lines end in LF or CR LF. Any other line break,
  such as a lone CR, a form feed or U+2028, is refused anywhere. Other control characters, apart
  from tabs, are refused outside comments.
- The totals have an "All trays" row if there's more than one tray. An empty log isn't an error.
