#!/bin/sh
# Moves 90,000 eggs to a basket row by row, and back as a whole tray. Then it moves one dead egg
# 200,000 times, which is only quick if a move copies no tray, and a check reads no whole history.
set -eu

awk 'function repeat(code,  row, i) { for (i = 0; i < 300; i++) row = row code; return row }
function tray(start, code,  row) {
  printf "%s", start
  for (row = 0; row < 300; row++) printf " %s", repeat(code)
  print ""
}
BEGIN {
  tray("A load", "o")
  tray("H empty", ".")
  for (row = 1; row <= 300; row++) print "A", row, repeat("m"), "to H", row, repeat("m")
  print "H turn half"
  print "H to A"
  print "A 1", "x" substr(repeat("h"), 2)
  print "B empty ."
  print "A 1", "m" substr(repeat("-"), 2), "to B 1 m"
  for (move = 0; move < 200000; move++) print "B 1 m to B 1 m\nB 1 x"
}' > log

"$PROGRAM" log > out
test "$(tail -n 1 out | tr -s ' ')" = 'A 90000 299 0 1 0 89700 0%'
grep -qx '  Egg 300.300: dead' out
grep -qx '  Egg 300.1: hatched' out
grep -qx '  Egg 1.1: incubating' out
test "$(grep -c ' moved ' out)" = 380001
