#!/bin/sh
# Runs many trials, many months, many inputs and a long chain of formulas through the built program.
set -eu
. "$(dirname "$0")/helpers.sh"

# With this many trials, the ends of a range come out right to the digits that are shown.
echo 'x = 20 to 80' | "$PROGRAM" - --trials 20000000 > out
expect_line '^ +5% +20 '
expect_line '^ +50% +40 '
expect_line '^ +95% +80 '

# The sum of 2,500 independent steps is 50 times as wide as one.
printf 'months = 2500\nstep[m] = -1 to 1\nx[0] = 0\nx[m] = x[m - 1] + step[m]\nshow x\n' > walk
"$PROGRAM" walk --trials 20000 > out
expect_line '^ +2500 +-(48|49|50|51)[.0-9]* +[-.0-9e]+ +(48|49|50|51)[.0-9]* '
expect_line '^ +step\[m\] +100%'

# The most months that a sheet can have, with a closing value after them.
printf 'months = 12_000\nstep[m] = 1 to 2\nx[months + 1] = 0\nx[m] = x[m + 1] + step[m]\nshow x\n' > longest
"$PROGRAM" longest --trials 1000 > out
expect_line '^ +12001 +0 '
expect_line '^x\[12000\]$'
expect_line '^ +step\[m\] +100%'

{
  seq 1 300 | sed 's/.*/x& = 1 to 2/'
  echo 'wide = 1 to 100'
  echo 'total = wide'
  seq 1 300 | sed 's/.*/+ x&/'
} > inputs
"$PROGRAM" inputs > out
grep -A1 'Pinning down' out | grep -q ' wide '
[ "$(grep -cE '^ +x[0-9]+ +0%$' out)" -eq 300 ]

# Each formula uses the one below it.
{
  awk 'BEGIN { for (i = 100000; i > 0; i--) print "x" i " = x" i - 1 " + 1" }'
  echo 'x0 = chance(50%)'
  echo 'gap = x100000 - x0'
} > chain
"$PROGRAM" chain --trials 1000 > out
expect_line '^  100k in every valid trial$'
