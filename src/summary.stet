// All that the report says about the valid trials of one answer.
import ./distribution { Distribution, Percent }
import ./figures
import ./histogram { Counts }
import ./luck { Trial }
import ./ranks

pub const shown_percents: [Percent; 7] = [1, 5, 25, 50, 75, 95, 99]

// `trial` is the first that came to this number.
pub data Percentile { percent: Percent, number: F64, trial: Trial }

pub data Summary {
  least: F64,
  greatest: F64,
  mean: F64,
  percentiles: List<Percentile>,
  counts: Counts,
}

// It has each percentile of these numbers that's shown, and its histogram counts them all.
pub spec fn Summary.is_true_of(self, valid: [F64]) -> Bool {
  @counts.total() == valid.size
    and @percentiles.map(each => each.percent) == shown_percents[..]
    and every each in @percentiles { ranks.is_percentile(valid, each.percent, each.number) }
}

// `results` has a number for each trial, in order, which isn't finite if the trial is invalid.
// Returns none if they all are.
pub fn Summary.of(results: [F64]) -> Summary? {
  claim match result {
    some(found) => found.is_true_of(ranks.valid_among(results))
    none => ranks.valid_among(results).is_empty()
  }

  valid = try Distribution.of(results.filter(x => x.is_finite()))
  percentiles = shown_percents.map(percent => {
    number = valid.percentile(percent)
    Percentile { percent, number, trial: distribution.first_trial_with(results, number) }
  })

  Summary {
    least: valid.least(),
    greatest: valid.greatest(),
    mean: valid.mean(),
    percentiles,
    counts: Counts.of(valid, results),
  }
}

pub fn Summary.percentile(self, percent: Percent) -> F64 {
  @percentiles.first_where(each => each.percent == percent)?.number
    else panic("it's one that's shown")
}

pub fn Summary.has_values_at_most(self, count: Size) -> Bool {
  require count <= histogram.max_bins

  @counts is :each_value(outcomes) and outcomes.size <= count
}

pub fn Summary.is_yes_or_no(self) -> Bool {
  @least == 0.0 and @greatest == 1.0 and @has_values_at_most(2)
}

// How many significant digits its percentiles and its mean are shown to.
pub fn Summary.digits(self) -> figures.Digits {
  (low, high) = (@percentile(5), @percentile(95))
  if low < high { return figures.digits_to_tell_apart(low, high) }
  figures.digits_to_tell_apart(@least, @greatest)
}
