#!/bin/sh
# Checks that the rarer of two safeguards is ranked first, by about the right percent, for many seeds.
set -eu

# Takes the two chances' names and odds, and what knowing about the first would really gain.
expect_first() {
  printf '%s = chance(%s)\n%s = chance(%s)\nflood = %s and %s\n' "$1" "$2" "$3" "$4" "$1" "$3" > sheet
  for seed in $(seq 1 20); do
    "$PROGRAM" sheet --seed "$seed" > out
    grep -A1 'standard deviation by:' out | tail -1 |
      awk -v name="$1" -v real="$5" '{ ok = $1 == name && ($2 - real) ^ 2 <= 4 } END { exit !ok }' ||
      { echo "expected $1 first, within two points of $5%, but got:"; cat out; exit 1; }
  done
}

expect_first pump 0.8% backup 2% 91
expect_first a 1% b 2.3% 90
expect_first a 0.7% b 30% 93
