#!/bin/sh
# Runs many members, and the most months, through the built program.
set -eu

expect_line() {
  grep -qE -- "$1" out || { echo "expected a line like '$1', but got:"; head -60 out; exit 1; }
}

# Unlinked, these come to 28.2k to 29.6k.
{
  echo 'market = link(50%)'
  seq 1 200 | sed 's/.*/price& = 100 to 200 with market/'
  echo 'total = 0'
  seq 1 200 | sed 's/.*/+ price&/'
} > prices
"$PROGRAM" prices > out
expect_line '^ +5% +22\.[345]k '
expect_line '^ +95% +36\.[456]k '
expect_line '^ +market +9[234]% '

# A quote leaves about the root of 1 - 50% of the spread.
[ "$(grep -cE '^ +price[0-9]+ +(28|29|30|31)% ' out)" -eq 200 ]

# Each month adds as much as the sum of two plain members does, so the ranking is the same.
cat > longest <<'END'
months = 12_000
k[m] = link(60%)
a[m] = normal(0 to 10) with k[m]
b[m] = normal(0 to 10) with k[m]
total = sum(a) + sum(b)
END
"$PROGRAM" longest --trials 1000 > out
expect_line '^ +a\[m\] +5[3-7]% '
expect_line '^ +b\[m\] +5[3-7]% '
expect_line '^ +k\[m\] +(48|49|50|51|52)% '

"$PROGRAM" "$(dirname "$0")/../examples/warehouse.sheet" > out
grep -A1 'Pinning down' out | grep -q ' market '
