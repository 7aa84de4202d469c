import math
import random

const pilot_size = 512
const trial_count = 2000

// Runs in rounds of two parts, as a survey does.
fn tallied(results: [F64], detail: Detail) -> Tally {
  pilot = Distribution.of(results[..pilot_size].filter(x => x.is_finite()))
  var tally = Tally.after_pilot(pilot, detail, F64(pilot_size) / F64(results.size))
  for round in 0..results.size by 4 * width {
    var parts = [tally.blank(), tally.blank()]
    for done in round..min(round + 4 * width, results.size) by width {
      var row = [-7.0; width]
      numbers = results[done..].first_items(width)
      row[..numbers.size].copy_from(numbers)
      all_valid = parts[(done - round) / (2 * width)].add_row(row, done + 1, numbers.size)
      expect all_valid == numbers.all(x => x.is_finite())
    }

    for part in parts { tally.append(part) }
    tally.narrow(min(F64(round + 4 * width) / F64(results.size), 1.0))
  }

  expect tally.count() == results.count(x => x.is_finite())
  tally
}

// Returns whether the tally knew both. What it does know has to be what all the trials give.
fn is_known(results: [F64]) -> Bool {
  found = tallied(results, :summary).summary()
  if found is some(fast) {
    plain = Summary.of(results) else panic("there's a valid trial")
    expect Summary { ..fast, mean: plain.mean } == plain
    expect plain.is_yes_or_no()
      or figures.rounded(fast.mean, fast.digits()) == figures.rounded(plain.mean, plain.digits())
  }

  band = tallied(results, :band).band()
  if band is some(fast) {
    plain = Band.of(results.filter(x => x.is_finite())) else panic("there's a valid trial")
    expect Band { ..fast, mean: plain.mean } == plain
    expect figures.rounded(fast.mean, fast.digits()) == figures.rounded(plain.mean, plain.digits())
  }

  found is not none and band is not none
}

type Shape =
  | even
  | skewed
  | many_decades
  | both_signs
  | few
  | many_ties
  | rare
  | often_invalid
  | fixed

fn results_of(shape: Shape, seed: u64) -> List<F64> {
  var rng = random.new(seed)
  List.filled_by(trial_count, _ => {
    (x, y) = (rng.float(), rng.float())
    match shape {
      :even => 100.0 + 3.0 * x
      :skewed => (3.0 * (x + y)).exp()
      :many_decades => (20.0 * (x - y)).exp()
      :both_signs => (x - 0.4) * (6.0 * y).exp()
      :few => (x * 20.0).floor() / 7.0
      :many_ties => max(x - 0.5, 0.0) + (y * 2.0).floor()
      :rare => if x < 0.015 { y * 1e6 } else { 0.0 }
      :often_invalid => if x < 0.1 { F64.nan() } else if x < 0.3 { -F64.infinity() } else { y }
      :fixed => 0.1
    }
  })
}

test "a tally knows what all the trials would say" {
  expect is_known(results_of(each(Shape.all), each(u64(1), 2, 3)))
}

test "a tally is never wrong, whatever the luck" (shape: Shape, seed: u64) {
  _ = is_known(results_of(shape, seed))
}

test "a tally is never wrong, whatever the numbers" (some_numbers: List<F64>, seed: u64) {
  var rng = random.new(seed)
  _ = is_known(List.filled_by(700, _ => rng.choice(some_numbers) else 0.0))
}

test "a tally doesn't know if the pilot misleads it" {
  expect not is_known(results_of(:skewed, 1).sorted())
}

test "a tally doesn't know if the mean is too near to a tie, or too large to add up" {
  (low, high) = each((0.0, 24.7), (-1.0, 1.0), (1e308, 1.7e308))
  expect not is_known(List.filled_by(trial_count, i => if i % 2 == 0 { low } else { high }))
}

test "a value that's first seen at the very end is counted" {
  var results = results_of(each(Shape.few, :fixed, :rare), 1)
  results[trial_count - 1] = 5e6 / 3.0
  expect is_known(results)
}

test "a mean that's within rounding of a tie is never shown wrongly" (seed: u64) {
  var rng = random.new(seed), results = List<F64>()
  scale = 10.0.powi(rng.below(12))
  middle = 12.35 + scale * F64.epsilon() * (rng.float() - 0.5) * 4.0.powi(rng.below(9) - 2)
  for _ in 0..trial_count / 2 {
    offset = scale * 20.0 * rng.float()
    results += [middle + offset, middle - offset]
  }

  rng.shuffle(edit results)
  _ = is_known(results)
}

// The mean of a run whose rows all alternate between two numbers, if a tally knows it.
fn long_run_mean(low: F64, high: F64, row_count: Size) -> Text? {
  pilot = List.filled_by(2048, i => if i % 2 == 0 { low } else { high })
  var row = [0.0; width], tally = Tally.after_pilot(Distribution.of(pilot), :band, 0.0)
  row.copy_from(pilot[..width])
  for done in 0..row_count { _ = tally.add_row(row, done * width + 1, width) }
  figures.rounded(try tally.band()?.mean, 3)
}

test "a million trials don't have to be kept for the sake of a small mean" {
  expect long_run_mean(-1.0, 1.0 + 2.46e-10, 8000) == "1.23e-10"
}

type ThreeDigits = Int where 100 <= it <= 999

test "a mean that's clear in one row is still known after many" (digits: ThreeDigits, decades: i8) {
  (mean, spread) = (F64.from_decimal(digits, Int(decades) - 11), F64.from_decimal(1, decades))
  for row_count in [1, 100, 10_000] {
    expect long_run_mean(mean - spread, mean + spread, row_count) == figures.rounded(mean, 3)
  }
}

test "a sum is within its error of the exact one" (shape: Shape, seed: u64) {
  results = results_of(shape, seed)
  totals = tallied(results, :band).totals
  off_by = math.exact_sum(results.filter(x => x.is_finite()) + [-totals.sum])
  expect off_by.abs() <= totals.error
}
