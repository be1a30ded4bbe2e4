#!/bin/sh
# Runs very long lines that hide invisible characters, and checks the bytes of the messages.
set -eu

# A load of a million rows ends in a zero-width space, and the tray's name has a million marks.
LC_ALL=C awk 'BEGIN {
  printf "A"
  for (i = 0; i < 1000000; i++) printf "\342\200\217"
  printf " load"
  for (i = 0; i < 1000000; i++) printf " o"
  print "\342\200\213"
}' > log

code=0
"$PROGRAM" log > out 2> err || code=$?
test "$code" = 1
test ! -s out
test "$(head -n 1 err)" = 'hatch: line 1: the line has an invisible character, U+200B'

# A long name is shown whole, with its color code escaped.
name=$(awk 'BEGIN { for (i = 0; i < 100000; i++) printf "B" }')
code=0
echo 'A load oo' | "$PROGRAM" --tray "$name$(printf '\033')[31m" > out 2> err || code=$?
test "$code" = 2
test ! -s out
test "$(cat err)" = "hatch: the log has no tray called '$name\\x1b[31m'"
