# hatch

Reads shorthand notes on trays of incubating eggs, and prints each egg's history and each tray's
hatch totals. You write each row as you see it that day, and `hatch` follows the eggs through turns
and removals.

    stet build -o tmp/hatch
    tmp/hatch examples/spring.log    # with no file, it reads standard input

## The log

This is examples/spring.log:

    2027-03-01
    A load oooo ooo.   # two rows of four, with a gap at the front right

    2027-03-08
    A 1 ddid
    A 2 ddd.
    A 1 --r-           # took out the infertile egg
    A turn half

    2027-03-15
    A 1 .dxd           # this was the front row
    A 2 d.dd
    A 2 r.--           # cracked
    A turn cw          # now four rows of two

    2027-03-22
    A 1 ..
    A 2 .h
    A 3 hx
    A 4 -h

| Line | Meaning |
|-|-|
| `2027-03-01` | The date of the lines that follow. Dates are optional, and can't go backward. |
| `A load oooo ooo.` | Loads tray A, with a word for each row: `o` is an egg and `.` a gap. A tray's name is one word that isn't a date and has no `#`. |
| `A turn cw` | The tray was turned, seen from above: `cw` or `ccw` for a quarter turn, or `half`. A quarter turn makes 2 rows of 4 into 4 rows of 2. |
| `A 1 ddid` | Row 1 as the tray faces now, with one code for every position, even an empty one. |
| `# …` | A comment, to the end of the line. To comment out a load, put a space after the `#`. |

Row 1 is the one farthest from you, and a row reads from left to right.

| Code | Meaning | Code | Meaning |
|-|-|-|-|
| `d` | developing | `r` | removed now |
| `i` | infertile | `-` | there, but not checked |
| `x` | dead | `.` | empty |
| `h` | hatched | | |

## The report

An egg is named for where it was loaded, so egg 2.3 began in row 2, position 3. Its history says
where you saw it each time. The example's report ends like this:

      Egg 2.3: hatched
        2027-03-01  loaded      row 2, position 3 (line 2)
        2027-03-08  developing  row 2, position 3 (line 6)
        2027-03-15  developing  row 1, position 2 (line 11)
        2027-03-22  hatched     row 2, position 2 (line 18)

    Tray  Loaded  Hatched  Infertile  Dead  Removed  Incubating  Hatch rate
    A          7        3          1     1        1           1         42%

Each egg is in one column. One that was found hatched, infertile or dead stays there when you take
it out, and Removed counts the others that you took out. The hatch rate is hatched out of loaded,
rounded down.

## Impossible entries

These are refused: an egg in an empty position, a `.` where there's an egg, a row that doesn't fit
the tray, a change to an egg that's infertile, dead or hatched (other than removing it), and an
infertile egg that was seen developing. Each refused line is reported, and there's no report:

    $ printf 'A load oo\nA 1 -r\nA turn half\nA 1 h-\n' | tmp/hatch
    hatch: line 4: tray A, row 1, position 1 is marked hatched, but egg 1.2 was removed on line 2
    hatch: 1 line refused, so there's no report

Mend the first one first, since the later lines are read as if it weren't there. The exit code is 1
for a refused line, 2 for a wrong option or a file that can't be read, and 3 if the report can't be
written. A closed pipe, as with `| head`, ends the command quietly with 141.

## What's proved and what's tested

Proved, for any number of trays of any size:

- **Loading** makes one egg for each filled position. The egg is named for that position for good,
  and its history is just its loading. No later entry adds an egg to the tray or loses one.
- **A turn** reaches the tray that it names, and each egg is then found where turning a real tray
  would have carried it. However a tray faces, each of its eggs belongs to exactly one position.
- **A row's** entries reach the tray that it names. They're added to the histories of the eggs that
  are seen at those positions, with the line's number and the latest date. No other egg changes or
  moves, in that tray or another, even when the entries are removals, and no history is rewritten.
- **An entry is refused exactly when it's impossible,** and then it changes nothing. That means the
  cases above, a date that goes backward, a tray that isn't loaded or is loaded again, and a load
  with uneven rows or no eggs. No history goes on after a removal, or holds a contradiction.
- **After a refused line,** including one that can't be read, the report is never started and the
  exit code isn't 0.
- **The totals** count each egg once, under the outcome that its history calls for, both for each
  tray and for all trays together.

The proofs start from the entry that a line was read as, and stop at the histories and the counts.
These are only tested:

- splitting the log into lines, passing every one on, and keeping the trays from line to line
- reading the notation, including what's a comment and which tray a name means
- printing each refusal, with its line number and the right reason
- printing a report for every log with no refused line, with each egg's name, each number under its
  heading, and the hatch rates
- the exit codes, including 3 on a full disk

The tests compare the whole command with a model that really moves its eggs. Their generated logs
interleave up to four trays of up to 12 by 12 with dates, comments and mistakes, and some are 300
lines long. Other tests generate odd names and comments. A script also runs a log of 90,000 eggs and
400,000 turns.

It isn't proved that `hatch` never crashes. Where the compiler can't rule out an overflow, a
position outside its tray or a missing egg, that's checked at run time, and would stop the command
with exit code 101.
