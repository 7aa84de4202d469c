import math

fn normal_quantile(below: F64) -> F64 { (Shape.bell.at_fraction(below) - 0.5) * 2.0 * z_95 }
fn share_below(z: F64) -> F64 { (-z / 2.0.sqrt()).erfc() / 2.0 }

test "the normal quantile undoes the normal distribution, out to the farthest draw" {
  var fractions = List.filled_by(999, i => F64(i + 1) / 2000.0)
  for power in 2..=53 { fractions.push(0.5.powi(power)) }
  for below in fractions {
    expect (share_below(normal_quantile(below)) / below - 1.0).abs() < 2e-7
    expect (normal_quantile(1.0 - below) + normal_quantile(below)).abs() < 1e-9
  }
}

test "a bell has 5% below the low and 5% above the high" {
  expect Shape.bell.at_fraction(0.05).abs() < 1e-9
  expect (Shape.bell.at_fraction(0.95) - 1.0).abs() < 1e-9
}

test "a bell's position becomes the share of draws below it, out to the farthest draw" {
  for hundredths in 0..=820 {
    z = F64(hundredths) / 100.0
    expect (bell_to_flat(position_of(-z)) / share_below(-z) - 1.0).abs() < 2e-8
    expect (bell_to_flat(position_of(z)) - share_below(z)).abs() < 1e-14
  }
}

test "any position becomes a fraction that's strictly between 0 and 1" (position: F64) {
  for x in [position, -4.0, 5.0] { expect 0.0 < bell_to_flat(x) < 1.0 }
}

test "a flat draw becomes exactly the bell that has its luck" (key: u64, stream: u64) {
  flat = Draw { stream, shape: :flat, line: 1 }
  expect flat_to_bell(flat.in_trial(key)) == Draw { ..flat, shape: :bell }.in_trial(key)
}

test "a fraction is strictly between 0 and 1" (key: u64, stream: u64) {
  expect 0.0 < fraction(key, stream) < 1.0
}

fn tenth(name: Str, seed: u64, trial: u64) -> Int {
  (Draw.of(name, :flat, 1).in_trial(trial_key(seed, trial)) * 10.0).to_int() else panic("finite")
}

// Pearson's statistic for pairs of tenths. It has 99 degrees of freedom, so if they're even and
// independent, it's outside 55 to 160 about once in 5,000 times.
fn looks_independent(pair: fn(u64) -> (Int, Int)) -> Bool {
  var counts = [0.0; 100]
  for trial in 1..=20_000 {
    (first, second) = pair(u64(trial))
    counts[first * 10 + second] += 1.0
  }

  55.0 < math.sum_of(counts, count => (count - 200.0).powi(2) / 200.0) < 160.0
}

test "luck is independent across names, trials and seeds" {
  expect looks_independent(trial => (tenth("a", 1, trial), tenth("b", 1, trial)))
  expect looks_independent(trial => (tenth("a", 1, 2 * trial), tenth("a", 1, 2 * trial + 1)))
  expect looks_independent(trial => (tenth("a", 0, trial), tenth("a", 1, trial)))
  expect looks_independent(trial => (tenth("a", 1, trial + 1), tenth("a", 2, trial)))
}

fn pins(name: Str) -> List<F64> {
  List.filled_by(group_count, group => Draw.of(name, :flat, 1).pinned_in(group))
}

test "the groups are pinned at evenly spaced percentiles" (name: Text) {
  expect pins(name).sorted() == List.filled_by(64, i => F64(2 * i + 1) / 128.0)
}

expect pins("x[1]") != pins("x[2]")
