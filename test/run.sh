#!/bin/sh
# Tests the output and exit codes of the built program, $PROGRAM. It runs in an empty folder.
set -eu

# Runs a command, saves what it prints in the files out and err, and checks its exit code.
expect_exit() {
  expected_code=$1
  shift
  code=0
  "$@" > out 2> err || code=$?
  if [ "$code" != "$expected_code" ]; then
    echo "$*: expected exit code $expected_code, but got $code: $(cat err)"
    exit 1
  fi
}

expect_text() {
  grep -qF -- "$2" "$1" || { echo "expected '$2' in $1, but got: $(cat "$1")"; exit 1; }
}

example=$(dirname "$0")/../example
expect_exit 1 "$PROGRAM" "$example/log.csv" "$example/notes.csv"
diff "$example/report.txt" out

# README.md shows that report.
sed -n '/^    [0-9]* of [0-9]* markers confirmed/,/^[^ ]/p' "$example/../README.md" | sed '$d; s/^    //' > shown
{ cat out; echo; } | diff - shown

expect_exit 0 "$PROGRAM" "$example/log.nmea" "$example/nmea-notes.csv" --nmea --pole 2
diff "$example/nmea-report.txt" out
test ! -s err

expect_exit 2 "$PROGRAM" missing missing
expect_text err 'no such file or folder'

# A report that was lost mustn't pass for one that was read.
if [ -w /dev/full ]; then
  expect_exit 3 sh -c '"$@" > /dev/full' sh "$PROGRAM" "$example/log.csv" "$example/notes.csv"
  expect_text err 'the output is incomplete'
fi

# With --csv, this line is all that names the markers to visit again, so it can't be cut short.
{ echo time,marker; seq 3000 | sed 's/^/,Marker /'; } > many
expect_exit 1 "$PROGRAM" "$example/log.csv" many --csv
test "$(grep -o 'Marker [0-9]*' err | sort -u | wc -l)" -eq 3000

expect_exit 0 "$PROGRAM" --help
expect_text out usage
