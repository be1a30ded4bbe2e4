#!/bin/sh
# Runs a log far larger than any keeper's: 90,000 eggs, and 400,000 turns. Between turns, only the
# row that's at the back is written, so the counts and the corner eggs show where entries landed.
set -eu

awk 'function repeat(code,  row, i) { for (i = 0; i < 300; i++) row = row code; return row }
BEGIN {
  printf "A load"
  for (row = 0; row < 300; row++) printf " %s", repeat("o")
  print ""
  for (row = 1; row <= 300; row++) print "A", row, repeat("d")
  print "A 1", repeat("r")
  for (turn = 0; turn < 400001; turn++) print "A turn cw"
  print "A 1", substr(repeat("h"), 2) "."
}' > log

"$PROGRAM" log > out
test "$(tail -n 1 out | tr -s ' ')" = 'A 90000 299 0 0 300 89401 0%'
grep -qx '  Egg 1.1: removed' out
grep -qx '  Egg 300.1: hatched' out
grep -qx '  Egg 300.300: incubating' out
