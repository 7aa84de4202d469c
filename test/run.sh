#!/bin/sh
# Tests the output and exit codes of the built program, $PROGRAM. It runs in an empty folder.
set -eu

# Runs a command, saves what it prints in the files out and err, and checks its exit code.
expect_exit() {
  expected_code=$1
  shift
  code=0
  "$@" > out 2> err || code=$?
  if [ "$code" != "$expected_code" ]; then
    echo "$*: expected exit code $expected_code, but got $code: $(cat err)"
    exit 1
  fi
}

expect_text() {
  grep -qF -- "$2" "$1" || { echo "expected '$2' in $1, but got: $(cat "$1")"; exit 1; }
}

printf 'x = 1 to 9\nzero = x - x\n' > sheet
expect_exit 0 "$PROGRAM" sheet --replay 5
expect_text out 'zero = 0'

printf 'a = b\nb = a\n' > circle
expect_exit 1 "$PROGRAM" circle
expect_text err 'circular definition: a -> b -> a'

expect_exit 2 "$PROGRAM" missing
expect_text err 'no such file or folder'

expect_exit 0 "$PROGRAM" --help
expect_text out usage

# A report is the same each time, and another seed gives another.
bakery=$(dirname "$0")/../examples/bakery.sheet
"$PROGRAM" "$bakery" > first
expect_exit 0 "$PROGRAM" "$bakery"
cmp first out
expect_exit 0 "$PROGRAM" "$bakery" --seed 2
[ "$(tail -n +2 first)" != "$(tail -n +2 out)" ]

# Only the last month's power is ranked, and the others are only in the table.
printf 'months = 3\na = 1 to 2\nb = 1 to 4\ng = a * b\nx[m] = g ^ m\n' > powers
expect_exit 0 "$PROGRAM" powers
grep -A1 'Pinning down' out | grep -q ' b '
