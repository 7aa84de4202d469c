#!/bin/sh
# Runs the two sheets that the program is tuned on. The checksums are of their reports, so they only
# change when an answer does, and never for speed.
set -eu

here=$(dirname "$0")
cp "$here/../examples/company.sheet" company
awk -f "$here/project.awk" > project

expect_report() {
  "$PROGRAM" "$1" --trials "$2" > out
  [ "$(cksum < out)" = "$3" ] || { echo "$1 has changed, at $2 trials:"; cat out; exit 1; }
}

expect_report company 100000 '4245502522 19805'
expect_report company 1000000 '3235183252 19812'
expect_report project 100000 '1681086509 12679'
expect_report project 1000000 '2811345155 12683'
