#!/bin/sh
# Runs ranges with limits through the built program, with many trials and with the most months.
set -eu
. "$(dirname "$0")/helpers.sh"

# With this many trials, the ends come out right to the digits that are shown.
printf 'x = 20 to 80 at least 19 at most 90\ninside = x > 19 and x < 90\nshow x, inside\n' \
  | "$PROGRAM" - --trials 20000000 > out
expect_line '^ +5% +20 '
expect_line '^ +50% +40 '
expect_line '^ +95% +80 '
expect_line '^  1 in every valid trial$'

cat > longest <<'END'
months = 12_000
weather[m] = link(70%)
season[m] = 0.8 to 1.2 at least 0.75 at most 1.3 with weather[m]
beyond[m] = season[m] < 0.8 or season[m] > 1.2
kept = min(season) > 0.75 and max(season) < 1.3 and abs(mean(beyond) - 10%) < 2%
END
"$PROGRAM" longest --trials 1000 > out
expect_line '^  1 in every valid trial$'
if grep Invalid out; then exit 1; fi

"$PROGRAM" "$(dirname "$0")/../examples/batch.sheet" > out
expect_line '^ +95% +0\.95 '
sed -n '/^cost_each/,$p' out | grep -A1 'Pinning down' | grep -q ' yield '
