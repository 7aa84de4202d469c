// Percentiles and other statistics of the valid trials.
import math
import ./luck { Trial }
import ./ranks

pub type Percent = Int where 1 <= it <= 100

// A number that some trials came to.
pub data Outcome { number: F64, count: Size, first_trial: Trial }

pub fn Outcome.unseen(number: F64) -> Outcome {
  Outcome { number, count: 0, first_trial: Int.max_value() }
}

pub fn Outcome.add(edit self, same: Outcome) {
  @count += same.count
  @first_trial = min(@first_trial, same.first_trial)
}

// `results` has a number for each trial, in order.
pub fn first_trial_with(results: [F64], number: F64) -> Trial {
  1 + (results.find(number) else panic("it's some trial's result"))
}

pub type Distribution { pub readonly ascending: List<F64> } where ascending.size > 0

pub spec fn Distribution.sorts(self, xs: [F64]) -> Bool {
  @ascending.size == xs.size and every i, x in @ascending { ranks.has_rank(xs, x, i + 1) }
}

// Returns none if there are no numbers.
pub fn Distribution.of(take values: List<F64>) -> Distribution? {
  claim (result is none) == (old values).is_empty()
  claim if result is some(found) and every x in old values { not x.is_nan() } {
    found.sorts(old values)
  }

  if values.is_empty() { return none }
  ranks.sort(edit values)
  Distribution { ascending: values }
}

pub fn Distribution.least(self) -> F64 { @ascending[0] }
pub fn Distribution.greatest(self) -> F64 { @ascending[@ascending.size - 1] }

// This doesn't interpolate, so a percentile is always the result of a trial that can be replayed.
pub fn Distribution.percentile(self, percent: Percent) -> F64 {
  @ascending[rank(percent, @ascending.size) - 1]
}

// The fewest trials that make up at least this percentage of them all.
pub fn rank(percent: Percent, count: Size) -> Int {
  require count > 0

  claim 1 <= result <= count
  claim (result - 1) * 100 < percent * count <= result * 100

  (percent * count).ceil_div(100)
}

// The sum is exact, so numbers that cancel leave nothing behind.
pub fn Distribution.mean(self) -> F64 {
  count = F64(@ascending.size)
  var mean = math.exact_sum(@ascending) / count
  if not mean.is_finite() {
    scale = 2.0.powi(64)
    mean = math.exact_sum(@ascending.map(x => x / scale)) / count * scale
  }

  mean.clamp(@least(), @greatest())  // This only undoes rounding.
}
