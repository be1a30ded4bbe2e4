# Reviews

## 2027-01-06, at d5cf1c8

**No bug found.**

### What I tried, on the built program

- 10,000 random logs against a separate model, written from README.md and NOTES.md. They mixed
  turns, removals, both kinds of move, impossible entries and `--tray`, with trays called `to`,
  `load`, `1`, `-x` and `Together`. Every report matched to the byte, and every refusal had the
  right line.
- 10,000 logs with damaged bytes, and examples/spring.log cut short at every byte. None crashed it.
- Odd text: CR LF, UTF-16, emoji, invisible characters, `#` in odd places, huge row numbers and the
  years 0 and 9999. Names after `--tray` that are empty, look like options, hold an escape code or
  aren't UTF-8.
- A link, a folder, a slow pipe, closed streams, a full disk, a log joined to itself, the report
  piped back in, and the output appended to the log while it's being read.
- A row of a million eggs, 40,000 named trays of 200,000, 5,000 trays hatched in one basket, and
  500,000 refused lines. Each took under 2 seconds.

### For the owner to decide

These look deliberate, but could hurt a keeper. A `/` separates the lines of a log.

1. **A hatch isn't checked against the dates.** `2027-03-01 / A load oo / A 1 hh` reports a hatch
   rate of 100% on the day of loading, with no warning, and a hatch dated 2072 is accepted too. So
   `h` typed for `d` at an early check can stand. Is that one of the spec's impossible entries?
2. **A misjudged egg can't be corrected by a later check.** `A load oo / A 1 dx / A 1 hh` is refused.
   If an egg that was thought dead hatches, there's no report on any tray, even with `--tray`, until
   the earlier line is rewritten. The history then no longer says what the keeper saw that day.
3. **Names that look alike are different trays.** Load a Latin `A` and a Cyrillic `А`, and write
   `А 1 hh` with the Cyrillic one. `--tray A` then reports 0%, with no hint of the other tray.
4. **A `#` starts a comment even inside a word.** `A load oo / H empty .. / A to H#2` moves the eggs
   to H, with no warning. It's unlikely to matter, since no tray can be called `H#2`.
5. **A tray called `Together` looks like the sum.** `--tray A --tray Together` prints two rows of
   that name, and only their order tells them apart.
6. **Direction marks are refused.** A name followed by U+200F, which a Hebrew or Arabic editor may
   add, gets "the line has a control character", though the keeper can't see one. A test's comment
   says that this is meant, but NOTES.md says that invisible characters are dropped from a name.
