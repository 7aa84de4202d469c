# Notes

There are no open questions about the spec.

## Rules that must always hold
1. A name has one value within a trial, so subtracting it from itself gives exactly zero.
2. A trial that I replay alone gives the same result as it did among the others.
3. A branch that a trial doesn't take has no effect on it, even if that branch divides by zero or names
   an invalid formula.
4. Every trial is either in the percentiles, or counted as invalid and traced to the formula where it
   went wrong. An invalid value never turns back into a number, and spoils only the answers that use
   it. So an invalid member spoils neither its link nor the other members.
5. Each formula is worked out after the ones that it uses, in whatever order I wrote them, and a
   circular definition is refused, even if it goes through a branch that's never taken.
6. My ranges mean what I wrote: 5% of trials fall below the low and 5% above the high, with or without
   limits. No range has a value beyond its limits, in a report, a ranking or a replay.
7. An input's own luck depends only on the seed, the trial's number, its name and its month, and a
   member mixes that with its link's. So linking or unlinking one input, or adding, changing or removing
   a limit, changes no other input's luck, and the number of cores makes no difference.
8. A link changes only how inputs move together: each keeps its own range or odds in any sheet that's
   accepted, and inputs that share no link are independent. At 0%, a member has exactly the values that
   it would have unlinked. At 100%, it's at the link's percentile, or the opposite one, and two that are
   written alike are exactly equal.
9. The input at the top of a ranking is the one that's most worth pinning down, by the measure that its
   heading names. One that can't change the answer, and shares no link with one that can, narrows it by
   nothing. Of two chances, the one that's clearly more worth pinning down comes first in a ranking by
   standard deviation. The limits are those that README.md states, such as that a ranking needn't seek
   out a risk that never comes up in its trials.
10. No report shows the 90% range as widened by 10% or more.

## Other rules
### Sheets
- A range, a chance or a link has to be a whole formula, so that it has a name to be ranked by. A
  range's ends are single terms, so `a + 1 to 2` is refused.
- A limit can't be in brackets, so `at most (5)` is refused.
- A member names the link itself. After `same = market`, `with same` is refused.
- A member that would follow a month in which its link has a formula of its own, as after
  `weather[3] = 0.9`, is refused at the member's line, unless it has its own formula for that month too.
- Using a month that has no value refuses the sheet. Inside a branch, it only makes the trials that
  take the branch invalid.
- The month's variable can have any name that the sheet doesn't define.
- `1,500` is refused, so that `max(1,500, x)` can't be misread.
- A formula that's nested about 500 deep is refused.

### Invalid trials
- A range whose low is above its high, or a chance outside 0% to 100%, makes the trial invalid.
- A range or a `mean` is invalid if its working overflows, even where its value would fit. That takes
  numbers near 1e308, or ends that are over about 100 powers of ten apart, as in `1e-150 to 1e150`.
- If both sides of an operator are invalid, the left one is blamed. `and` and `or` stop at the part
  that settles them.

### Reports
- The count of trials has no limit.
- A range's figures get more digits if they'd otherwise be rounded past one of its limits.
- A histogram's bin includes its low edge. A positive answer whose 99th percentile is over 50 times
  its first gets bins of equal ratio, and one with at most 20 different values gets a bar for each.
  Those bars' labels have enough digits to differ, even for `0.3` and `0.1 + 0.2`.
- An answer that's always 0 or 1, and is sometimes each, is shown as the odds of a yes.

### Rankings
- A ranking runs at least 16,384 trials for each input, however few were asked for. It leaves out a
  group with fewer than 21 valid trials, and doesn't list an input that the answer never uses.
- The typical 90% range is the mean width in the middle half of the 64 groups, and the typical standard
  deviation is the mean of them all. Each is compared with the same trials unpinned, so a narrowing can
  be negative.
- A jump is just inside or outside a group's range if it's within half the root of the group's valid
  count of an end, counted in trials. It has to be over half of both that range and the unpinned one.
- A chance that's weighed by its odds has no groups. All of the ranking's trials are run with it as yes
  and again as no, and the two deviations are compared with that of both outcomes mixed by the odds.
  If only one outcome has valid trials, it narrows the answer by nothing. With fewer than 21 valid
  results in the two runs, the answer isn't ranked.
- Pinning a monthly input pins all the months that the answer uses, each at 64 percentiles of its own,
  so that what's rare in one month happens about as often over those months as it does unpinned.
- If an answer uses several months of an input, that input's typical spread is then moved by as much as
  the spread of 32 trials moves, from those pins to fresh ones for each 32. For a 90% range, that's the
  width of their middle three quarters. It leaves out any 32 with fewer than 9 valid, and makes no move
  unless over 64 sets are left.
- Pinning an input whose ends or odds are uncertain pins only its luck, and the inputs behind those
  are ranked separately. A member's luck is the percentile that it falls at, so its link leans by that,
  even for a chance.
- Pinning a monthly member makes its link lean in just the months of it that the answer uses, and not in
  any where its ends are equal.
- A link at 0% is still listed if the answer uses one of its members.
