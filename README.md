# hatch

Reads shorthand notes on trays of incubating eggs, and prints each egg's history and each tray's
hatch totals. You write each row as you see it that day, and `hatch` follows the eggs through turns,
moves and removals.

    stet build -o tmp/hatch
    tmp/hatch examples/spring.log    # with no file, it reads standard input

## The log

This is examples/spring.log:

    2027-03-01
    A load oooo ooo.   # two rows of four, with a gap at the front right

    2027-03-08
    A 1 ddid
    A 2 ddd.
    A 1 --r-           # took out the infertile egg
    A turn half

    2027-03-15
    A 1 .dxd           # this was the front row
    A 2 d.dd
    A 2 r.--           # cracked
    A turn cw          # now four rows of two

    2027-03-22
    A 1 ..
    A 2 .h
    A 3 hx
    A 4 -h

| Line | Meaning |
|-|-|
| `2027-03-01` | The date of the lines that follow. Dates are optional, and can't go backward. |
| `A load oooo ooo.` | Loads tray A, with a word for each row: `o` is an egg and `.` a gap. A tray's name is one word that isn't a date and has no `#`. |
| `H empty ... ...` | Sets up tray H with no eggs, to move some into. A name is loaded or set up only once. |
| `A turn cw` | The tray was turned, seen from above: `cw` or `ccw` for a quarter turn, or `half`. A quarter turn makes 2 rows of 4 into 4 rows of 2. |
| `A 1 ddid` | Row 1 as the tray faces now, with one code for every position, even an empty one. |
| `A 1 mm-m to H 2 .mmm` | Moves eggs from one row to another, as each tray faces now. |
| `A to H` | Moves every egg in A to the same row and position of H, as both face now. |
| `# …` | A comment, to the end of the line. To comment out a load, put a space after the `#`. Any comment may touch a date. |

Row 1 is the one farthest from you, and a row reads from left to right.

| Code | Meaning | Code | Meaning |
|-|-|-|-|
| `d` | developing | `r` | removed now |
| `i` | infertile | `-` | there, but not checked |
| `x` | dead | `.` | empty |
| `h` | hatched | `m` | moved, only in a move |

Invisible characters, such as a zero-width space or a direction mark, are dropped from a name or a
date, and ignored if they stand alone between words. Flags such as England's and Scotland's are kept
whole, so they name different trays. In any other word, an invisible character is refused. So is a
control character outside a comment, and an odd line break anywhere. The message gives its number:

    hatch: line 2: the line has an invisible character, U+200B

### Three mistakes that get no warning

- **A chick counts as hatched only if you write `h` before `r`.** Write `A 1 hh` and then `A 1 rr`.
  With `r` alone, it counts as removed.
- **A day that's pasted twice turns the tray twice,** since a date may be repeated and every turn
  counts. Later checks then land on the wrong eggs.
- **A log must end with a line ending before another is joined to it,** as by `cat`. Otherwise two
  lines run together, and if the first ends in a comment, the second is lost.

## Moving eggs

    2027-03-01
    A load oooo
    2027-03-19
    A 1 ddid
    H empty .... ....
    A 1 mm-m to H 2 .mmm
    2027-03-22
    H 2 .hxh

The left half of a move is the row just before, with `m` for each egg that you lift, and any other
code as usual. The right half is the receiving row just after: `m` where you put an egg down, `-`
for one that was already there, and `.` for an empty position. The eggs keep their order from left
to right. The left half takes effect first, so `A 1 mrmm to A 1 mmm.` removes an egg and closes the
gap.

An egg keeps its name, and is listed and counted under the tray where it was loaded. So this log's
report has no tray H, and A's hatch rate is 50%:

      Egg 1.4: hatched
        2027-03-01  loaded      row 1, position 4 (line 2)
        2027-03-19  developing  row 1, position 4 (line 4)
        2027-03-19  moved       tray A, row 1, position 4 to tray H, row 2, position 4 (line 6)
        2027-03-22  hatched     tray H, row 2, position 4 (line 8)

## The report

An egg is named for where it was loaded, so egg 2.3 began in row 2, position 3. Its history says
where you saw it each time. The report for examples/spring.log ends like this:

      Egg 2.3: hatched
        2027-03-01  loaded      row 2, position 3 (line 2)
        2027-03-08  developing  row 2, position 3 (line 6)
        2027-03-15  developing  row 1, position 2 (line 11)
        2027-03-22  hatched     row 2, position 2 (line 18)

    Tray  Loaded  Hatched  Infertile  Dead  Removed  Incubating  Hatch rate
    A          7        3          1     1        1           1         42%

Each egg is in one column. One that was found hatched, infertile or dead stays there when you take
it out, and Removed counts the others that you took out. The hatch rate is hatched out of loaded,
rounded down.

## Reporting on some trays

    tmp/hatch --tray C --tray A season.log

This prints the histories and totals of C and then A, and no others. A tray's eggs are those that
were loaded in it, wherever they are now. With more than one tray, the last row adds up those above
it, and is called `Together` in place of `All trays`:

    Tray      Loaded  Hatched  Infertile  Dead  Removed  Incubating  Hatch rate
    C              3        1          1     0        0           1         33%
    A              2        2          0     0        0           0        100%
    Together       5        3          1     0        0           1         60%

A name matches as it does in the log, so `a` isn't `A`, and a tray that's named twice is shown and
counted once. If a name isn't in the log, or its tray was set up empty, a message says so, and
there's no report.

## Impossible entries

These are refused: an egg in an empty position, a `.` where there's an egg, a row that doesn't fit
the tray, a change to an egg that's infertile, dead or hatched (other than moving or removing it),
and an infertile egg that was seen developing. A move is also refused if it lifts from an empty
position, puts an egg where there is one, or has no `m` or different numbers in its halves. So is
`A to H` if they're one tray, if A holds no eggs, or if their shapes differ as they face now.

Each refused line is reported, and there's no report:

    $ printf 'A load oo\nA 1 -r\nA turn half\nA 1 h-\n' | tmp/hatch
    hatch: line 4: tray A, row 1, position 1 is marked hatched, but egg 1.2 was removed on line 2
    hatch: 1 line refused, so there's no report

Mend the first one first, since the later lines are read as if it weren't there. The exit code is 1
for a refused line, 2 for a wrong option, a name that isn't a loaded tray's or a file that can't be
read, and 3 if the report can't be written. A closed pipe, as with `| head`, ends the command
quietly with 141.

## What's proved and what's tested

The proofs cover what happens between reading your log and printing the report. Reading and printing
are only tested. These rules are proved, for any number of trays of any size:

- **Loading** makes one egg for each filled position. The egg is named for that position for good,
  and its history is just its loading. No other entry adds an egg, and none loses one. A tray that's
  set up empty has the rows that were written, and no eggs.
- **A turn** reaches the tray that it names, and each egg is then found where turning a real tray
  would have carried it. Nothing else changes how a tray faces.
- **What you write about a row** is added to the histories of the eggs that are seen at those
  positions of that tray, with the line's number and the latest date. No other egg changes or moves,
  in that tray or another, even when you remove some, and no history is rewritten.
- **A move** puts the first egg that it lifts at the first `m` of its right half, the second at the
  second, and so on, and `A to H` puts each at the same place in H. Each egg's history gets one
  entry, with both places. That changes neither its outcome nor what you may write about it later.
  The left half's other codes work as in any row, and no other egg changes or moves.
- **No egg is lost or copied.** After any entries, each egg that wasn't removed is seen in exactly
  one position of one tray.
- **An entry is refused exactly when it's impossible,** and then it changes nothing, so a refused
  move changes neither tray. "Impossible" means the cases under "Impossible entries", a date that
  goes backward, a name that's unknown or is used again, uneven rows, a load with no eggs and an
  empty tray with no positions. Nothing else counts, so even a hatch on the day of loading is
  accepted.
- **No history** goes on after a removal, or contradicts itself.
- **After a refused line,** including one that can't be read, the report is never started and the
  exit code isn't 0.
- **The totals** count each egg once, under the outcome that its history calls for. A tray's own
  eggs are just those that were loaded in it, wherever they are now.
- **A tray that you name with `--tray`** has just the eggs and histories that it has in the full
  report. A name is refused exactly when no egg was loaded under it, and no tray is chosen twice.
- **The full report's trays** are all those that were loaded, in the log's order.
- **The sum of several trays** counts each of their eggs once, under its outcome, and no other egg.

These are only tested:

- splitting the log into lines, passing every one on, and keeping the trays from line to line
- reading the notation, including what's a comment, which tray a name means, and refusing an `m` in
  an ordinary row or a code other than `m`, `-` and `.` in a right half
- printing each refusal, with its line number and the right reason, including the tray and the
  earlier line that the reason names, or the number of an invisible or control character
- ignoring a comment after a date, and a direction mark in a name or a date
- keeping control characters out of every message
- reading `--tray`: which tray a name means, keeping every name in the order that you typed them,
  showing all trays if you named none, and giving a message and no report for a refused name
- printing a report for every log with no refused line or name: showing each chosen tray
  with its own totals, their sum as "All trays" or "Together", each egg's name and history, each
  number under its heading, and the hatch rates
- the exit codes, including 3 on a full disk

The tests compare the whole command with a model that really moves its eggs. Their generated logs
interleave up to four trays of up to 12 by 12 with moves, dates, comments and mistakes, and some are
300 lines long. They compare both the full report and that of some named trays. Other tests generate
odd names, flags, comments and unseen characters. Scripts also run logs of 90,000 eggs, with 400,000
turns or 200,000 moves, and name 10,000 of 50,000 trays.

It isn't proved that `hatch` never crashes. Where the compiler can't rule out an overflow, a
position outside its tray or a missing egg, that's checked at run time, and would stop the command
with exit code 101.
