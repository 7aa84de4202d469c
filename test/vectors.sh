#!/bin/sh
# Checks that this processor's vector instructions give each trial exactly what its replay gives.
# The report rounds its numbers, so the answer is a small checksum of every bit of several values.
set -eu

{
  echo 'a = 0.5 to 40'
  echo 'b = normal(-3 to 3)'
  echo 'c = uniform(b to (b + a))'
  echo 'd = c to (c + 2)'
  echo 'wins = chance(1 / (1 + a))'
  echo 'checksum = mod(0'
  for formula in a b c d 'a * b - c / d' 'sqrt(a)' 'exp(b)' 'ln(a)' 'log10(a)' 'a ^ b' \
    'a ^ 2' 'a ^ 3' '(1 + b / 100) ^ 119' '(1 + b / 100) ^ 120' \
    'floor(c) + ceil(d) + round(b)' 'min(a, c) + max(b, d) + abs(-c)' 'mod(c, a)' \
    '(a < c) + 2 * (a <= d) + 4 * (b > d) + 8 * (c >= d) + 16 * (wins == 1) + 32 * (wins != 1)' \
    'if b > 0 then ln(b) else if wins then sqrt(c) else sqrt(-b)' \
    k linked opposed strike capped floored; do
    echo "  + floor(mod(($formula) * 2 ^ 80, 997))"
  done
  echo '  , 997)'
  echo 'k = link(60%)'
  echo 'linked = 1 to 9 with k'
  echo 'opposed = uniform(1 to 9) against k'
  echo 'strike = chance(1 / (1 + a)) with k'
  echo 'capped = 1 to 9 at least 0.5 at most 10 with k'
  echo 'floored = b to 9 at least -50 at most 9.5'
  echo 'show checksum'
} > sheet

replays_as() {
  "$PROGRAM" sheet --seed "$seed" --replay "$1" > replay
  grep -qxF "  checksum = $2" replay || { echo "seed $seed, trial $1 isn't $2:"; cat replay; exit 1; }
}

for seed in $(seq 1 30); do
  "$PROGRAM" sheet --seed "$seed" --trials 1000 > report
  grep -E '^ +[0-9]+% ' report > percentiles
  [ "$(wc -l < percentiles)" -eq 7 ]
  while read -r _ value trial; do replays_as "$trial" "$value"; done < percentiles

  first=$(sed -n "s/.*line 6, checksum: a root of a negative number (first in trial \(.*\))/\1/p" report)
  replays_as "$first" 'invalid, from line 6, checksum: a root of a negative number'
done
