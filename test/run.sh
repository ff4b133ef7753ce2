#!/bin/sh
# Tests the output and exit codes of the built program, $PROGRAM. It runs in an empty folder.
set -eu

# Runs a command, saves what it prints in the files out and err, and checks its exit code.
expect_exit() {
  expected_code=$1
  shift
  code=0
  "$@" > out 2> err || code=$?
  if [ "$code" != "$expected_code" ]; then
    echo "$*: expected exit code $expected_code, but got $code: $(cat err)"
    exit 1
  fi
}

expect_text() {
  grep -qF -- "$2" "$1" || { echo "expected '$2' in $1, but got: $(cat "$1")"; exit 1; }
}

printf 'signal led\nwidth led high 1ms to 2ms\n' > lab
header='$timescale 1ms $end $var wire 1 ! led $end $enddefinitions $end'
echo "$header #0 0! #1 1! #3 0!" > good.vcd
echo "$header #0 0! #1 1! #4 0!" > bad.vcd

expect_exit 0 "$PROGRAM" lab good.vcd
expect_text out '1 of 1 requirement met'

expect_exit 1 "$PROGRAM" lab bad.vcd
expect_text out '1ms too long'
expect_text excerpt.vcd 'from #1 to #4'

# No other name for an input gets it overwritten.
cp lab lab.kept
cp bad.vcd bad.kept
ln -s bad.vcd link.vcd
ln bad.vcd hard.vcd
ln -s . here
for excerpt in link.vcd hard.vcd here/bad.vcd here/lab "$PWD/bad.vcd"; do
  expect_exit 2 "$PROGRAM" lab bad.vcd --excerpt "$excerpt"
  expect_text err 'would overwrite an input'
done

expect_exit 2 "$PROGRAM" lab link.vcd --excerpt bad.vcd
expect_text err 'would overwrite an input'
expect_exit 3 "$PROGRAM" lab bad.vcd --excerpt nowhere/../bad.vcd
cmp lab lab.kept
cmp bad.vcd bad.kept

# A link that came with a student's files doesn't choose which file is written.
echo marks > marks.csv
mkdir ann
ln -s ../marks.csv ann/excerpt.vcd
ln -s ../new.vcd ann/dangling.vcd
printf 'signal buzzer\nlevel buzzer low\n' > pinless
expect_exit 3 "$PROGRAM" pinless bad.vcd --excerpt ann/excerpt.vcd
expect_text err 'is a symbolic link'
(cd ann && expect_exit 3 "$PROGRAM" ../lab ../bad.vcd)
for excerpt in ann/excerpt.vcd ann/dangling.vcd; do
  expect_exit 3 "$PROGRAM" lab bad.vcd --excerpt "$excerpt"
  expect_text out '0 of 1 requirement met'
  expect_text err "no excerpt was written: $excerpt is a symbolic link"
done

[ "$(cat marks.csv)" = marks ]
[ ! -e new.vcd ]

# The marker's own links still work: a folder on the way, and the standard streams.
expect_exit 1 "$PROGRAM" lab bad.vcd --excerpt here/linked.vcd
expect_text linked.vcd 'from #1 to #4'
for stream in /dev/stdout /dev/stderr; do
  "$PROGRAM" lab bad.vcd --excerpt "$stream" 2>&1 | cat > out
  expect_text out 'from #1 to #4'
done

# An excerpt's file that can't even be looked at isn't the fault of an input, and costs no mark.
ln -s loop.vcd loop.vcd
for excerpt in loop.vcd loop.vcd/a.vcd "$(printf '%0300d' 0)"; do
  expect_exit 0 "$PROGRAM" lab good.vcd --excerpt "$excerpt"
  expect_exit 3 "$PROGRAM" lab bad.vcd --excerpt "$excerpt"
  expect_text out '0 of 1 requirement met'
  expect_text err 'no excerpt was written'
done

expect_exit 2 "$PROGRAM" lab loop.vcd
expect_exit 2 "$PROGRAM" loop.vcd bad.vcd

# A pass that nobody could read isn't reported as a pass.
expect_exit 3 sh -c '"$PROGRAM" lab good.vcd >&-'
expect_text err 'the feedback was lost'

expect_exit 2 "$PROGRAM" lab missing.vcd
expect_text err 'no such file or folder'

expect_exit 0 "$PROGRAM" --help
expect_text out usage
