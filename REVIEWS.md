# Reviews

## 2027-01-06, at d5cf1c8

**No bug found.**

### What I tried, on the built program

- 10,000 random logs against a separate model, written from README.md and NOTES.md. They mixed
  turns, removals, both kinds of move, impossible entries and `--tray`, with trays called `to`,
  `load`, `1`, `-x` and `Together`. Every report matched to the byte, and every refusal had the
  right line.
- 10,000 logs with damaged bytes, and examples/spring.log cut short at every byte. None crashed it.
- Odd text: CR LF, UTF-16, emoji, invisible characters, `#` in odd places, huge row numbers and the
  years 0 and 9999. Names after `--tray` that are empty, look like options, hold an escape code or
  aren't UTF-8.
- A link, a folder, a slow pipe, closed streams, a full disk, a log joined to itself, the report
  piped back in, and the output appended to the log while it's being read.
- A row of a million eggs, 40,000 named trays of 200,000, 5,000 trays hatched in one basket, and
  500,000 refused lines. Each took under 2 seconds.

### For the owner to decide

These look deliberate, but could hurt a keeper. A `/` separates the lines of a log.

1. **A hatch isn't checked against the dates.** `2027-03-01 / A load oo / A 1 hh` reports a hatch
   rate of 100% on the day of loading, with no warning, and a hatch dated 2072 is accepted too. So
   `h` typed for `d` at an early check can stand. Is that one of the spec's impossible entries?
2. **A misjudged egg can't be corrected by a later check.** `A load oo / A 1 dx / A 1 hh` is refused.
   If an egg that was thought dead hatches, there's no report on any tray, even with `--tray`, until
   the earlier line is rewritten. The history then no longer says what the keeper saw that day.
3. **Names that look alike are different trays.** Load a Latin `A` and a Cyrillic `А`, and write
   `А 1 hh` with the Cyrillic one. `--tray A` then reports 0%, with no hint of the other tray.
4. **A `#` starts a comment even inside a word.** `A load oo / H empty .. / A to H#2` moves the eggs
   to H, with no warning. It's unlikely to matter, since no tray can be called `H#2`.
5. **A tray called `Together` looks like the sum.** `--tray A --tray Together` prints two rows of
   that name, and only their order tells them apart.
6. **Direction marks are refused.** A name followed by U+200F, which a Hebrew or Arabic editor may
   add, gets "the line has a control character", though the keeper can't see one. A test's comment
   says that this is meant, but NOTES.md says that invisible characters are dropped from a name.

## 2027-01-06, second review, at 98f2101

**One small bug found.** It refuses a good log, and loses no data. A `/` separates a log's lines.

### Bug: a comment that touches a date is refused if it begins with "load"

- **Input:** `2027-03-01# load day / A load oo`
- **Right answer:** a report of two eggs loaded on 2027-03-01, and exit code 0. README.md says that
  `# …` is a comment to the end of the line, and that a space after the `#` is enough even to
  comment out a load. `2027-03-01# loading day` and `2027-03-01 # load day` are both accepted.
- **What it did:** no report, exit code 1, and "line 1: a tray's name can't have a #: if this is a
  comment, put a space after the #". The line names no tray, and already has that space, so the
  advice can't mend it.

### What I tried, on the built program, where the first review didn't look

- 5,000 random logs of turns, removals and moves, each then given one impossible entry. A separate
  model predicted each egg's outcome and the whole refusal: the egg, its tray and the earlier line.
  All matched, with and without `--tray` for the refusals.
- The same logs on a build from before `--tray` (63ed89f). Every answer was the same, as the ticket
  requires. The 15 given cases pass too.
- Waits of over five minutes for input, for a named pipe's writer, and for a reader of the report or
  the messages. Also a terminal, non-blocking pipes, signals while reading and writing, a read that
  fails partway and a file size limit. None gave a partial report with exit code 0.
- A log that's replaced or deleted while it's read (the old one is reported whole), or emptied (exit
  code 2). CR LF and accents split across reads of 4 KB to 256 KB.
- Comments that resemble entries, what autocorrect does to `--` and `...`, wide and emoji names, and
  slips in the options, such as `--tray A B`, `--tray=` and two logs.
- A million checks of one egg, 200,000 rows turned and moved, 10,000 whole-tray moves of a 100 by
  100 tray, a name with 400,000 accents and a 40 MB comment. Each took under 3 seconds.

### For the owner to decide

These are in addition to the first review's six.

7. **A day that's pasted twice turns the tray twice.** In `A load oo / 2027-03-08 / A turn half /
   A 1 dd / 2027-03-22 / A 1 hx`, egg 1.2 hatches. Repeat the three lines of March 8, and egg 1.1
   hatches instead, with no warning. Two turns in a day are normal, but should a repeated date line
   get a warning?
8. **A chick that's only marked `r` isn't a hatch.** A keeper who takes out two chicks and writes `A
   load oo / A 1 dd / A 1 rr` gets 0%. It takes `A 1 hh` and then `A 1 rr`, which README.md implies
   but never shows.
9. **An invisible character among the codes gets a baffling message.** With a zero-width space
   between the codes of `A 1 dd`, it's "'' isn't a code", with nothing visible in the quotes and no
   position. The same character in a name is dropped.
10. **Some names that look different are one tray.** The flag emoji of England and Scotland differ
    only in invisible characters. Load one, and `1 hh` written for the other lands on it, with no
    warning. The report calls the tray by a plain black flag.
11. **Joining logs with `cat` can lose a line.** The command takes one file. If the first of two
    ends in a comment with no line ending, and the second begins with `A turn half`, the turn
    becomes part of the comment. Later checks then land on the wrong eggs, with no warning.
