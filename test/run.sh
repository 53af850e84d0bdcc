#!/bin/sh
# Tests the output and exit codes of the built program, $PROGRAM. It runs in an empty folder.
set -eu

# Runs a command, saves what it prints in the files out and err, and checks its exit code.
expect_exit() {
  expected_code=$1
  shift
  code=0
  "$@" > out 2> err || code=$?
  if [ "$code" != "$expected_code" ]; then
    echo "$*: expected exit code $expected_code, but got $code: $(cat err)"
    exit 1
  fi
}

expect_text() {
  grep -qF -- "$2" "$1" || { echo "expected '$2' in $1, but got: $(cat "$1")"; exit 1; }
}

examples=$(dirname "$0")/../examples

expect_exit 0 "$PROGRAM" "$examples/barge.json" "$examples/barge-plan.json"
expect_text out 'Worst step: 2, Fill the middle.'

expect_exit 2 "$PROGRAM" "$examples/barge.json" missing
expect_text err 'no such file or folder'

# The chart never replaces an input that's named by a link.
cp "$examples/barge-plan.json" plan.json
ln -s plan.json soft.svg
ln plan.json hard.svg
for link in soft.svg hard.svg; do
  expect_exit 2 "$PROGRAM" "$examples/barge.json" plan.json --svg "$link"
  expect_text err 'names one of the inputs'
done
cmp "$examples/barge-plan.json" plan.json

# A safe plan doesn't exit with 0 if its report was lost.
if [ -w /dev/full ]; then
  expect_exit 3 sh -c '"$@" > /dev/full' sh "$PROGRAM" "$examples/barge.json" plan.json
  expect_text err 'the report is incomplete'
fi

expect_exit 0 "$PROGRAM" --help
expect_text out usage
