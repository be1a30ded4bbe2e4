# hatch

`hatch` is a command for people who hatch eggs in an incubator. You keep a log in a text file, with
a short line of codes for each row of eggs that you check. `hatch` reads it, and prints each egg's
history and each tray's hatch totals. You write each row as you see it that day, and `hatch` works
out which egg is which, however you've turned the tray, moved eggs or taken some out.

## A first report

Build the command with Stet, from this folder:

    stet build -o tmp/hatch

This log is examples/spring.log. It loads seven eggs in tray A, and checks them on three days. Each
check gives the tray, the row and a code for each position, such as `d` for developing.

    2027-03-01
    A load oooo ooo.   # two rows of four, with a gap at the front right

    2027-03-08
    A 1 ddid
    A 2 ddd.
    A 1 --r-           # took out the infertile egg
    A turn half

    2027-03-15
    A 1 .dxd           # this was the front row
    A 2 d.dd
    A 2 r.--           # cracked
    A turn cw          # now four rows of two

    2027-03-22
    A 1 ..
    A 2 .h
    A 3 hx
    A 4 -h

Give the log to `hatch` to get its report. If you name no file, it reads standard input.

    $ tmp/hatch examples/spring.log
    Tray A
      Egg 1.1: incubating
        2027-03-01  loaded      row 1, position 1 (line 2)
        2027-03-08  developing  row 1, position 1 (line 5)
        2027-03-15  developing  row 2, position 4 (line 12)
      Egg 1.2: hatched
        2027-03-01  loaded      row 1, position 2 (line 2)
        2027-03-08  developing  row 1, position 2 (line 5)
        2027-03-15  developing  row 2, position 3 (line 12)
        2027-03-22  hatched     row 3, position 1 (line 19)
      Egg 1.3: infertile
        2027-03-01  loaded      row 1, position 3 (line 2)
        2027-03-08  infertile   row 1, position 3 (line 5)
        2027-03-08  removed     row 1, position 3 (line 7)
      Egg 1.4: removed
        2027-03-01  loaded      row 1, position 4 (line 2)
        2027-03-08  developing  row 1, position 4 (line 5)
        2027-03-15  developing  row 2, position 1 (line 12)
        2027-03-15  removed     row 2, position 1 (line 13)
      Egg 2.1: hatched
        2027-03-01  loaded      row 2, position 1 (line 2)
        2027-03-08  developing  row 2, position 1 (line 6)
        2027-03-15  developing  row 1, position 4 (line 11)
        2027-03-22  hatched     row 4, position 2 (line 20)
      Egg 2.2: dead
        2027-03-01  loaded      row 2, position 2 (line 2)
        2027-03-08  developing  row 2, position 2 (line 6)
        2027-03-15  dead        row 1, position 3 (line 11)
        2027-03-22  dead        row 3, position 2 (line 19)
      Egg 2.3: hatched
        2027-03-01  loaded      row 2, position 3 (line 2)
        2027-03-08  developing  row 2, position 3 (line 6)
        2027-03-15  developing  row 1, position 2 (line 11)
        2027-03-22  hatched     row 2, position 2 (line 18)

    Tray  Loaded  Hatched  Infertile  Dead  Removed  Incubating  Hatch rate
    A          7        3          1     1        1           1         42%

An egg is named for where it was loaded, so egg 2.3 began in row 2, position 3. Its history says
where you saw it each time.

In the totals, each egg is counted under one outcome. One that was found hatched, infertile or dead
stays there when you take it out, and Removed counts the others that you took out. The hatch rate is
hatched out of loaded, rounded down.

## Writing a log

| Line | Meaning |
|-|-|
| `2027-03-01` | The date of the lines that follow. Dates are optional, and can't go backward. |
| `A load oooo ooo.` | Loads tray A, with a word for each row: `o` is an egg and `.` a gap. A tray's name is one word that isn't a date and has no `#`. |
| `H empty ... ...` | Sets up tray H with no eggs, to move some into. A name is loaded or set up only once. |
| `A turn cw` | The tray was turned, seen from above: `cw` or `ccw` for a quarter turn, or `half`. A quarter turn makes 2 rows of 4 into 4 rows of 2. |
| `A 1 ddid` | Row 1 as the tray faces now, with one code for every position, even an empty one. |
| `A 1 mm-m to H 2 .mmm` | Moves eggs from one row to another, as each tray faces now. |
| `A to H` | Moves every egg in A to the same row and position of H, as both face now. |
| `# …` | A comment, to the end of the line. To comment out a load, put a space after the `#`. Any comment may touch a date. |

Row 1 is the one farthest from you, and a row reads from left to right.

| Code | Meaning | Code | Meaning |
|-|-|-|-|
| `d` | developing | `r` | removed now |
| `i` | infertile | `-` | there, but not checked |
| `x` | dead | `.` | empty |
| `h` | hatched | `m` | moved, only in a move |

### Three mistakes that get no warning

- **A chick counts as hatched only if you write `h` before `r`.** Write `A 1 hh` and then `A 1 rr`.
  With `r` alone, it counts as removed.
- **A day that's pasted twice turns the tray twice,** since a date may be repeated and every turn
  counts. Later checks then land on the wrong eggs.
- **A log must end with a line ending before another is joined to it,** as by `cat`. Otherwise two
  lines run together, and if the first ends in a comment, the second is lost.

## Moving eggs

This log is examples/basket.log. It moves three eggs from tray A to a hatching basket, H.

    2027-03-01
    A load oooo
    2027-03-19
    A 1 ddid
    H empty .... ....
    A 1 mm-m to H 2 .mmm
    2027-03-22
    H 2 .hxh

The left half of a move is the row just before, with `m` for each egg that you lift, and any other
code as usual. The right half is the receiving row just after: `m` where you put an egg down, `-`
for one that was already there, and `.` for an empty position. The eggs keep their order from left
to right. The left half takes effect first, so `A 1 mrmm to A 1 mmm.` removes an egg and closes the
gap.

An egg can be moved whatever it was found to be, and to any empty position. `A to H` leaves H's own
eggs where they are, and is refused if one of them is in the way.

An egg keeps its name, and is listed and counted under the tray where it was loaded. So this log's
report has no tray H, and ends like this:

    $ tmp/hatch examples/basket.log | tail -n 8
      Egg 1.4: hatched
        2027-03-01  loaded      row 1, position 4 (line 2)
        2027-03-19  developing  row 1, position 4 (line 4)
        2027-03-19  moved       tray A, row 1, position 4 to tray H, row 2, position 4 (line 6)
        2027-03-22  hatched     tray H, row 2, position 4 (line 8)

    Tray  Loaded  Hatched  Infertile  Dead  Removed  Incubating  Hatch rate
    A          4        2          1     1        0           0         50%

## Reporting on some trays

This log is examples/season.log, which has three trays:

    2027-03-01
    A load oo
    B load o
    C load ooo
    2027-03-22
    A 1 hh
    B 1 x
    C 1 hi-

Name trays with `--tray` to print just their histories and totals, in that order. A tray's eggs are
those that were loaded in it, wherever they are now. With more than one tray, the last row adds up
those above it, and is called `Together` in place of `All trays`:

    $ tmp/hatch --tray C --tray A examples/season.log | tail -n 4
    Tray      Loaded  Hatched  Infertile  Dead  Removed  Incubating  Hatch rate
    C              3        1          1     0        0           1         33%
    A              2        2          0     0        0           0        100%
    Together       5        3          1     0        0           1         60%

A name matches as it does in the log, so `a` isn't `A`, and a tray that's named twice is shown and
counted once. If a name isn't in the log, or its tray was set up empty, a message says so, and
there's no report.

## Impossible entries

These are refused: an egg in an empty position, a `.` where there's an egg, a row that doesn't fit
the tray, a change to an egg that's infertile, dead or hatched (other than moving or removing it),
and an infertile egg that was seen developing. A move is also refused if it lifts from an empty
position, puts an egg where there is one, or has no `m` or different numbers in its halves. So is
`A to H` if they're one tray, if A holds no eggs, or if their shapes differ as they face now.

Each refused line is reported, and there's no report:

    $ printf 'A load oo\nA 1 -r\nA turn half\nA 1 h-\n' | tmp/hatch
    hatch: line 4: tray A, row 1, position 1 is marked hatched, but egg 1.2 was removed on line 2
    hatch: 1 line refused, so there's no report

Mend the first one first, since the later lines are read as if it weren't there. The exit code is 1
for a refused line, 2 for a wrong option, a name that isn't a loaded tray's or a file that can't be
read, and 3 if the report can't be written. A closed pipe, as with `| head`, ends the command
quietly with 141.

## Characters that you can't see

Text that's pasted, or typed on some keyboards, can hold invisible characters, such as a zero-width
space or a direction mark. These are dropped from a name or a date, and ignored if they stand alone
between words. Flags such as England's and Scotland's are kept whole, so they name different trays.
In any other word, an invisible character is refused. So is a control character outside a comment,
and an odd line break anywhere. The message gives the character's number:

    $ printf 'A load oo\nA 1 d\342\200\213d\n' | tmp/hatch
    hatch: line 2: the line has an invisible character, U+200B
    hatch: 1 line refused, so there's no report

## What's proved and what's tested

Stet's compiler can prove that a rule holds for every input, while a test only tries some. The
proofs cover what happens between reading your log and printing the report. To run the proofs and
then the tests:

    stet prove --thorough
    stet test --thorough --scripts

### Proved

These rules are proved, for any number of trays of any size:

- **Loading** makes one egg for each filled position. The egg is named for that position for good,
  and its history is just its loading. No other entry adds an egg, and none loses one. A tray that's
  set up empty has the rows that were written, and no eggs.
- **A turn** reaches the tray that it names, and each egg is then found where turning a real tray
  would have carried it. Nothing else changes how a tray faces.
- **What you write about a row** is added to the histories of the eggs that are seen at those
  positions of that tray, with the line's number and the latest date. No other egg changes or moves,
  in that tray or another, even when you remove some, and no history is rewritten.
- **A move** puts the first egg that it lifts at the first `m` of its right half, the second at the
  second, and so on, and `A to H` puts each at the same place in H. Each egg's history gets one
  entry, with both places. That changes neither its outcome nor what you may write about it later.
  The left half's other codes work as in any row, and no other egg changes or moves.
- **No egg is lost or copied.** After any entries, each egg that wasn't removed is seen in exactly
  one position of one tray.
- **An entry is refused exactly when it's impossible,** and then it changes nothing, so a refused
  move changes neither tray. "Impossible" means the cases under "Impossible entries", a date that
  goes backward, a name that's unknown or is used again, uneven rows, a load with no eggs and an
  empty tray with no positions. Nothing else counts, so even a hatch on the day of loading is
  accepted.
- **No history** goes on after a removal, or contradicts itself.
- **After a refused line,** including one that can't be read, the report is never started and the
  exit code isn't 0.
- **The totals** count each egg once, under the outcome that its history calls for. A tray's own
  eggs are just those that were loaded in it, wherever they are now.
- **A tray that you name with `--tray`** has just the eggs and histories that it has in the full
  report. A name is refused exactly when no egg was loaded under it, and no tray is chosen twice.
- **The full report's trays** are all those that were loaded, in the log's order.
- **The sum of several trays** counts each of their eggs once, under its outcome, and no other egg.

### Only tested

- **Reading the log is only tested.** That means taking its lines in turn, carrying the trays from
  one to the next, and working out what each line says. It includes all the rules for comments,
  names and characters that you can't see.
- **Reading `--tray` is only tested.** That means which trays your names stand for and in what
  order, and that you get every tray if you name none.
- **Printing the report is only tested.** The histories and counts are proved, but it isn't proved
  that they're printed in the right places, that the hatch rates are right, or that every good log
  gets a report.
- **The messages and exit codes are only tested,** apart from the rule above about a refused line.
  The tests check that each refusal is printed with the right line and reason, and that no message
  sends a control character to your terminal.

The tests compare the whole command with a model that really moves its eggs. Their generated logs
interleave up to four trays of up to 12 by 12 with moves, dates, comments and mistakes, and some are
300 lines long. They compare both the full report and that of some named trays. Other tests generate
odd names, flags, comments and unseen characters. Scripts also run logs of 90,000 eggs, with 400,000
turns or 200,000 moves, and name 10,000 of 50,000 trays.

It isn't proved that `hatch` never crashes. Where the compiler can't rule out an overflow, a
position outside its tray or a missing egg, that's checked at run time, and would stop the command
with exit code 101.
