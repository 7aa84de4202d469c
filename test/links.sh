#!/bin/sh
# Runs many members, and the most months, through the built program.
set -eu
. "$(dirname "$0")/helpers.sh"

# Unlinked, these come to 28.2k to 29.6k.
{
  echo 'market = link(50%)'
  seq 1 200 | sed 's/.*/price& = 100 to 200 with market/'
  echo 'total = 0'
  seq 1 200 | sed 's/.*/+ price&/'
} > prices
"$PROGRAM" prices > out
expect_line '^ +5% +22\.[345]k '
expect_line '^ +95% +36\.[456]k '
expect_line '^ +market +9[234]% '

# A quote leaves about the root of 1 - 50% of the spread.
[ "$(grep -cE '^ +price[0-9]+ +(28|29|30|31)% ' out)" -eq 200 ]

# Each month adds as much as the sum of two plain members does, so the ranking is the same.
cat > longest <<'END'
months = 12_000
k[m] = link(60%)
a[m] = normal(0 to 10) with k[m]
b[m] = normal(0 to 10) with k[m]
total = sum(a) + sum(b)
END
"$PROGRAM" longest --trials 1000 > out
expect_line '^ +a\[m\] +5[3-7]% '
expect_line '^ +b\[m\] +5[3-7]% '
expect_line '^ +k\[m\] +(48|49|50|51|52)% '

# Each month's odds use all of the months before it, and then all of those after it, and
# every month of another link.
for other in 'm - 1' 'm + 1'; do
  cat > odds <<END
months = 12_000
k[m] = link(60%)
j[m] = link(60%)
odds[0] = 50%
odds[months + 1] = 50%
odds[m] = (odds[$other] + late[m] + mean(j)) / 3
late[m] = chance(odds[$other]) with k[m]
END
  "$PROGRAM" odds --replay 1 > out
  expect_line '^  late\[12000\] = [01]$'
done

"$PROGRAM" "$(dirname "$0")/../examples/warehouse.sheet" > out
grep -A1 'Pinning down' out | grep -q ' market '
