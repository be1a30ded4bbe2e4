#!/bin/sh
# Names 10,000 of 50,000 trays, last first. Each tray has one egg that hatches in a basket, and one
# that stays behind.
set -eu

awk 'BEGIN {
  print "H empty ."
  for (tray = 1; tray <= 50000; tray++) {
    print "T" tray, "load oo"
    print "T" tray, "1 m- to H 1 m\nH 1 h\nH 1 r"
  }
}' > log

"$PROGRAM" log > full
"$PROGRAM" $(awk 'BEGIN { for (tray = 50000; tray > 0; tray -= 5) print "--tray T" tray }') log > out
test "$(head -n 1 out)" = 'Tray T50000'
test "$(tail -n 2 out | tr -s ' ')" = 'T5 2 1 0 0 0 1 50%
Together 20000 10000 0 0 0 10000 50%'

# Apart from their order, the histories are those of the full report, to the byte.
histories() { awk -v RS= '/^Tray T[0-9]*[05]\n/ { gsub(/\n/, "|"); print }' "$1" | sort; }
histories full > expected
histories out | cmp - expected
test "$(wc -l < expected)" -eq 10000
