#!/bin/sh
# Tests the output and exit codes of the built program, $PROGRAM. It runs in an empty folder.
set -eu

# Runs a command, saves what it prints in the files out and err, and checks its exit code.
expect_exit() {
  expected_code=$1
  shift
  code=0
  "$@" > out 2> err || code=$?
  if [ "$code" != "$expected_code" ]; then
    echo "$*: expected exit code $expected_code, but got $code: $(cat err)"
    exit 1
  fi
}

expect_text() {
  grep -qF -- "$2" "$1" || { echo "expected '$2' in $1, but got: $(cat "$1")"; exit 1; }
}

printf 'signal led\nwidth led high 1ms to 2ms\n' > lab
header='$timescale 1ms $end $var wire 1 ! led $end $enddefinitions $end'
echo "$header #0 0! #1 1! #3 0!" > good.vcd
echo "$header #0 0! #1 1! #4 0!" > bad.vcd

expect_exit 0 "$PROGRAM" lab good.vcd
expect_text out '1 of 1 requirement met'

expect_exit 1 "$PROGRAM" lab bad.vcd
expect_text out '1ms too long'
expect_text excerpt.vcd 'from #1 to #4'

ln -s bad.vcd link.vcd
expect_exit 2 "$PROGRAM" lab bad.vcd --excerpt link.vcd
expect_text err 'would overwrite an input'

expect_exit 2 "$PROGRAM" lab missing.vcd
expect_text err 'no such file or folder'

expect_exit 0 "$PROGRAM" --help
expect_text out usage
