# Reviews

## 2027-01-07, at 50db40a
One bug was found. Runs have seed 1 and 100,000 trials unless it says otherwise.

### Bug: a large risk just under 5% puts the wrong input first

    base = 100k to 200k
    risk = chance(4.8%)
    cost = base + risk * 5M

**The right answer** is `base` first at 100%, and `risk` at about 37%. The report gives the 90% range as
101k to 260k. With `base = 141k`, the 5th and 95th percentiles are both 141k, so none of the range is
left. With `risk = 0` or `risk = 1`, it's still 100k wide. Rule 7 in NOTES.md puts the input that's most
worth pinning first, and README.md says that a risk rarer than 5% hardly counts in this ranking.

**The program** prints this under that range, with no warning:

    Pinning down one input would typically narrow the 90% range by:
      risk  95%
      base   5%

- More trials don't help: ten million give 93% and 7%.
- Of seeds 1 to 20, `risk` is wrongly first in 19 at 4.8%, 11 at 4.7% and 5 at 4.6%. With
  `--trials 16384`, which README.md offers for speed, it's all 20 at 4.5%, and 6 at 4%.
- Small risks that add up do it too. With `months = 12`, `fire[m] = chance(0.4%)` and
  `cost = base + sum(fire) * 5M`, it shows `fire[m]` 78% and `base` 31%. With chances of 2%, 2% and 0.8%
  for losses of 3M, 2M and 5M, it shows 79%, 79% and 77%, and `base` last at 21%. In both, `base` should
  be first at 100%.

### For the owner to decide
README.md or NOTES.md names each of these gaps, but they could hurt a user.

1. **A limit drops trials whose end reaches it,** though the ticket allows ends that are formulas, and
   says that what would pass isn't dropped. This is the open question in NOTES.md. With `months = 24`,
   `share[0] = 50%` and `share[m] = (share[m-1] * 0.9) to (share[m-1] * 1.15) at most 100%`, month 24 is
   invalid in 40% of trials. That's reported, but they're the high ones, so the median of the rest is
   0.625, where capping with `min` gives 0.751. `60% to 100% at most 100%` has no valid trial at all.
2. **A limit close to an end makes a heap next to it,** since 5% stays beyond the end. In
   `60% to 99.9% at most 100%`, 5% of trials are in the last tenth of a point, and the top bar is taller
   than the one before. The ticket asks for no heap.
3. **A histogram's bar can lie almost wholly beyond a limit.** `1 to 1000 at least 0.9 at most 1001` has
   5.1% in a bar labeled "1000 to 3200". No value is beyond it, but a reader could think so.
4. **Rare chances can be in the wrong order if their odds are uncertain.** With `p = 0.9% to 1.1%`,
   `a = chance(p)` and `b = chance(3%)`, the answer `a and b` shows `b` 83% and `a` 77%. `a` should be
   first at about 90%, as it is with `chance(1%)`. README.md states this limit, but rule 7 doesn't.
5. **A sheet whose lines end in a CR alone is cut off at its first comment,** with no warning.
   `a = 1 to 2 # x`, a CR and `b = a * 100` reports `a`, with exit code 0.

### What else was tried, with nothing found
- 18,000 random sheets with limits, links, months and invalid trials. None crashed, and no percentile
  passed a limit. Percentiles and invalid counts matched replays, and an answer had the same report
  alone as among others.
- Limits that are negative, huge, very near an end or on equal ends, and each of the ticket's refusals.
- Rankings against known answers, with rare events and with mostly invalid trials.
- A byte order mark, CR LF, names in other scripts, a symbolic link, a folder, a full disk, and a sheet
  that's empty, cut short, doubled or the program's own report.
- 12,000 months shown in full, forward and backward recurrences, 200,000 formulas, 600 answers, deep
  nesting, and one trial or a billion. The slowest took 16 s.

## 2027-01-07, a second review, at bfe5dbd
Two more bugs were found, both in rankings. The program is the one reviewed above, so that review's bug
and questions still stand. Runs have seed 1 and 100,000 trials unless it says otherwise.

### Bug 1: a monthly input's place in a ranking depends on its name

    months = 12
    demand[m] = 50 to 150
    slump = sum(demand) < 920
    loan_refused = chance(10%)
    bust = slump and loan_refused

**The right answer** is `demand[m]` first at 81%, and `loan_refused` at 69%. `slump` is yes in 4.0% of
trials, and knowing the demand settles it. That leaves a standard deviation of 0.3 in those 4% and none
in the rest, so 0.012 against 0.063 unpinned. With `slump = chance(4%)`, the program does show 81% and
69%. Rule 7 puts the input that's most worth pinning first. README.md's limits don't cover this, since
`bust` is yes in about 400 trials, and no odds of a lone draw are rounded.

**The program** prints this, with no warning:

    Pinning down one input would typically narrow the standard deviation by:
      loan_refused  69%
      demand[m]     63%

- The order is wrong for every seed from 1 to 20, and with ten million trials, so a rerun seems to
  confirm it.
- Renaming `demand`, and changing nothing else, gives 56% as `units`, 85% as `sales` and 92% as `snow`.
  The names `d0` to `d299` give from 41% to 100%, and 16 of them have the wrong order.
- It can be wrongly first too. With `water[m] = 50 to 150`, `sum(water) > 1250` and a chance of 3%, it
  shows `water[m]` 89% and the chance 83%, where `water[m]` should be second at 71%.

### Bug 2: a member whose ends are equal is ranked as worth pinning down
Someone who has had a quote may well write it so, since `steel = 600k with market` is refused.

    market = link(80%)
    steel = 600k to 600k with market
    concrete = 300k to 500k with market
    permits = 50k to 150k
    cost = steel + concrete + permits

**The right answer** is `steel` last at 0%, or not listed. README.md says that a pinned member's link
leans "as they do in the trials where it came out so". `steel` is 600k in every trial, so knowing it
says nothing about the market. The exception for uncertain ends doesn't apply, and a member that's
`chance(100%)` does get 0%.

**The program** shows `concrete` 56%, `market` 40%, `steel` 30% and `permits` 11%. So it asks for a
quote that's already in hand, ahead of an input that really is unknown.

### For the owner to decide
1. **A rare answer's ranges are ranked too low beside its chances, however many trials are run.** With
   `quake = chance(3%)` and `level = 1 to 5`, the answer `quake and level > 6.5` should have `level`
   first at 88%, and `quake` at 83%. It shows `level` second at 80%, or 81% with ten million trials, and
   51% with `--trials 16384`. README.md says that percents may be rough when so few trials are yes.
2. **An answer that's a small count can get a ranking of all 0%, in the sheet's order.** With
   `pump = chance(6%)` and `grid = chance(40%)`, `pump + grid` shows `pump` first, and both at 0%. That's
   true of the 90% range, but by standard deviation `grid` is far ahead. An input that can't change the
   answer comes first if it's written first.
3. **A long schedule's time grows with the square of its tasks.** README.md says that only of ties and
   links. With a range for each task, and lines like `end9 = task9 + max(end8, end3)`, 1,000 tasks take
   5 s and 4,000 take 67 s. If a task can wait for any earlier one, 2,000 take 54 s and 830 MB.
4. **A name can't have a combining mark,** so `लागत`, `น้ำ` and a `café` whose accent is a separate
   character are refused. The message gives the line and the mark.

### What else was tried, with nothing found
- 5,000 random sheets against a separate model in Python, which shares no code with the replay. They had
  every operator, the fewest brackets, months, chances, uniform ranges, numbers from 1e-320 to 1.7e308,
  and 1 to 20,000 trials. Percentiles and their trials, means, odds, bars between edges, monthly tables,
  exit codes, and each fault's line, count and first trial all matched.
- The rankings of 1,400 random sheets with ranges, chances and links but no months, against a separate
  simulation with finer pins. Eight had a top input that was over five points worse than the best. Seven
  of those have an event with odds of about 5%, as in the first review's bug, and one has a risk that
  hardly comes up.
- One, three and four cores, and Valgrind's processor, which lacks AVX-512. The examples' reports were
  the same.
- The largest seed and trial number, wrong and repeated options, a named pipe, closed input, control
  characters, and a replay fed back in as a sheet.
- 300 million trials of tied, rare, narrow and heavy-tailed answers, in under a second each. 12,000
  months with invalid trials, 1,000 risks and 120 months shown one by one each took under 30 s.
