# Reviews

## 2027-01-07, at 50db40a
One bug was found. Runs have seed 1 and 100,000 trials unless it says otherwise.

### Bug: a large risk just under 5% puts the wrong input first

    base = 100k to 200k
    risk = chance(4.8%)
    cost = base + risk * 5M

**The right answer** is `base` first at 100%, and `risk` at about 37%. The report gives the 90% range as
101k to 260k. With `base = 141k`, the 5th and 95th percentiles are both 141k, so none of the range is
left. With `risk = 0` or `risk = 1`, it's still 100k wide. Rule 7 in NOTES.md puts the input that's most
worth pinning first, and README.md says that a risk rarer than 5% hardly counts in this ranking.

**The program** prints this under that range, with no warning:

    Pinning down one input would typically narrow the 90% range by:
      risk  95%
      base   5%

- More trials don't help: ten million give 93% and 7%.
- Of seeds 1 to 20, `risk` is wrongly first in 19 at 4.8%, 11 at 4.7% and 5 at 4.6%. With
  `--trials 16384`, which README.md offers for speed, it's all 20 at 4.5%, and 6 at 4%.
- Small risks that add up do it too. With `months = 12`, `fire[m] = chance(0.4%)` and
  `cost = base + sum(fire) * 5M`, it shows `fire[m]` 78% and `base` 31%. With chances of 2%, 2% and 0.8%
  for losses of 3M, 2M and 5M, it shows 79%, 79% and 77%, and `base` last at 21%. In both, `base` should
  be first at 100%.

### For the owner to decide
README.md or NOTES.md names each of these gaps, but they could hurt a user.

1. **A limit drops trials whose end reaches it,** though the ticket allows ends that are formulas, and
   says that what would pass isn't dropped. This is the open question in NOTES.md. With `months = 24`,
   `share[0] = 50%` and `share[m] = (share[m-1] * 0.9) to (share[m-1] * 1.15) at most 100%`, month 24 is
   invalid in 40% of trials. That's reported, but they're the high ones, so the median of the rest is
   0.625, where capping with `min` gives 0.751. `60% to 100% at most 100%` has no valid trial at all.
2. **A limit close to an end makes a heap next to it,** since 5% stays beyond the end. In
   `60% to 99.9% at most 100%`, 5% of trials are in the last tenth of a point, and the top bar is taller
   than the one before. The ticket asks for no heap.
3. **A histogram's bar can lie almost wholly beyond a limit.** `1 to 1000 at least 0.9 at most 1001` has
   5.1% in a bar labeled "1000 to 3200". No value is beyond it, but a reader could think so.
4. **Rare chances can be in the wrong order if their odds are uncertain.** With `p = 0.9% to 1.1%`,
   `a = chance(p)` and `b = chance(3%)`, the answer `a and b` shows `b` 83% and `a` 77%. `a` should be
   first at about 90%, as it is with `chance(1%)`. README.md states this limit, but rule 7 doesn't.
5. **A sheet whose lines end in a CR alone is cut off at its first comment,** with no warning.
   `a = 1 to 2 # x`, a CR and `b = a * 100` reports `a`, with exit code 0.

### What else was tried, with nothing found
- 18,000 random sheets with limits, links, months and invalid trials. None crashed, and no percentile
  passed a limit. Percentiles and invalid counts matched replays, and an answer had the same report
  alone as among others.
- Limits that are negative, huge, very near an end or on equal ends, and each of the ticket's refusals.
- Rankings against known answers, with rare events and with mostly invalid trials.
- A byte order mark, CR LF, names in other scripts, a symbolic link, a folder, a full disk, and a sheet
  that's empty, cut short, doubled or the program's own report.
- 12,000 months shown in full, forward and backward recurrences, 200,000 formulas, 600 answers, deep
  nesting, and one trial or a billion. The slowest took 16 s.
