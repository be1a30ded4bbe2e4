#!/bin/sh
# Tests the output and exit codes of the built program, $PROGRAM. It runs in an empty folder.
set -eu

# Runs a command, saves what it prints in the files out and err, and checks its exit code.
expect_exit() {
  expected_code=$1
  shift
  code=0
  "$@" > out 2> err || code=$?
  if [ "$code" != "$expected_code" ]; then
    echo "$*: expected exit code $expected_code, but got $code: $(cat err)"
    exit 1
  fi
}

expect_text() {
  grep -qF -- "$2" "$1" || { echo "expected '$2' in $1, but got: $(cat "$1")"; exit 1; }
}

printf 'A load oo\nA turn half\nA 1 hr\n' > log
expect_exit 0 "$PROGRAM" log
expect_text out 'Egg 1.1: removed'
expect_text out 'Egg 1.2: hatched'

echo 'A 1 hh' >> log
expect_exit 1 "$PROGRAM" log
expect_text err 'line 4: tray A, row 1, position 2 is marked hatched, but egg 1.1 was removed'
test ! -s out

expect_exit 2 "$PROGRAM" missing
expect_text err 'no such file or folder'

# A name that isn't UTF-8 matches no tray, not even one with a replacement character.
printf 'H\357\277\275hner load o\n' > damaged
expect_exit 2 "$PROGRAM" --tray "$(printf 'H\374hner')" damaged
expect_text err 'the log has no tray called'
test ! -s out

onto_full_disk() { "$@" > /dev/full; }

# A short report fails only when it's flushed, and a long one fails partway through.
: > empty
echo 'A load o' > short
awk 'BEGIN { for (tray = 0; tray < 5000; tray++) print "T" tray, "load oooo" }' > long
for log in empty short long; do
  expect_exit 0 "$PROGRAM" $log
  expect_exit 3 onto_full_disk "$PROGRAM" $log
  expect_text err 'hatch: the report is incomplete: "standard output": the disk is full'
done

expect_exit 2 "$PROGRAM" --breed short
expect_text err --breed
test ! -s out

expect_exit 0 "$PROGRAM" --help
expect_text out usage
expect_text out '--tray NAME'
for line in 'H empty ... ...' 'A 1 m-m to H 2 .mm' 'A to H'; do expect_text out "$line"; done
