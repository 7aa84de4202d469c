# Notes

## Open questions about the spec
SPEC.md is a brief, so these were decided here. The owner may want them otherwise.

- **What does a low and a high mean?** `10 to 20` is taken as a 90% range, and not as hard limits.
  `uniform(10 to 20)` gives hard limits.
- **Does one bad formula spoil the whole trial?** Only for the answers that use it. A formula that's
  named only in a branch which the trial doesn't take spoils nothing.
- **At what value is an input pinned?** Nobody knows yet what it will turn out to be, so it's pinned
  at many values across its range, and the typical narrowing is reported.

## Rules that must always hold
1. A name has one value within a trial, so subtracting it from itself gives exactly zero.
2. A trial that I replay alone gives the same result as it did among the others.
3. A branch that a trial doesn't take has no effect on it, even if that branch divides by zero.
4. Every trial is either in the percentiles, or counted as invalid and traced to the formula where it
   went wrong. An invalid value never turns back into a number.
5. Each formula is worked out after the ones that it uses, in whatever order I wrote them, and a
   circular definition is refused.
6. My ranges mean what I wrote: 5% of trials fall below the low and 5% above the high, and one input's
   luck has nothing to do with another's.
7. The input at the top of the ranking is the one that's most worth pinning down, and one that can't
   change the answer narrows it by nothing.
