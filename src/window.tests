import random

type Small = Int where -3 <= it <= 12

// There are many ties, and some invalid trials.
fn any_row(edit rng: random.Rng) -> Lanes {
  var row = [0.0; width]
  for edit x in row {
    x = if rng.below(9) == 0 { F64.nan() } else { F64(rng.below(40)) / 4.0 }
  }

  row
}

test "a window knows the trials that are in it, and says nothing of the rest" (
  seed: u64,
  a: Small,
  b: Small,
  narrow_to: (u8, u8),
) {
  var rng = random.new(seed), results = List<F64>()
  var window = Window.new(F64(min(a, b)), F64(max(a, b)), keeps_trials: true)
  for round in 0..3 {
    if round == 2 { window.narrow(narrow_to.0, Int(narrow_to.0) + narrow_to.1) }
    var part = window.blank()
    row = any_row(edit rng)
    part.add_row(row, results.size + 1)
    window.append(part)
    results.extend(row)
  }

  ascending = results.filter(x => x.is_finite()).sorted()
  expect window.number_with_rank(0) is none and window.number_with_rank(ascending.size + 1) is none
  for i in 0..ascending.size by 7 {
    number = ascending[i]
    if window.low.number <= number <= window.high.number {
      expect window.number_with_rank(i + 1) == number
      expect window.first_trial_with(number) == distribution.first_trial_with(results, number)
      expect window.count_below(number) == ascending.count(x => x < number)
    } else {
      expect window.number_with_rank(i + 1) is none and window.count_below(number) is none
    }
  }
}

test "narrowing drops what's outside the ranks" {
  var row = [0.0; width], window = Window.new(-F64.infinity(), F64.infinity(), keeps_trials: false)
  for lane in 0..width { row[lane] = F64(width - lane) }
  window.add_row(row, 1)
  window.narrow(10, 14)
  expect (window.low.number, window.inside, window.high.number) == (10.0, [13.0, 12.0, 11.0], 14.0)
}

expect likely_ranks(50, 10_000, 0.0) == (4744, 5256)
expect likely_ranks(50, 10_000, 1.0) == (4994, 5006)
