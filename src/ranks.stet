// What it means for a number to have a rank, and the lemmas for counting a row by its masks.
import sorted/numbers
import ./distribution { Outcome, Percent }
import ./lanes { Lanes, width }

// The numbers below this one, and perhaps those that equal it.
pub data Cut { number: F64, is_inclusive: Bool }

pub spec fn before(number: F64) -> Cut { Cut { number, is_inclusive: false } }
pub spec fn through(number: F64) -> Cut { Cut { number, is_inclusive: true } }

pub spec fn Cut.has(self, x: F64) -> Bool { x < @number or (@is_inclusive and x == @number) }

pub spec fn Cut.count(self, xs: [F64]) -> Int { xs.count(x => @has(x)) }

// Of `count` copies of a number.
pub spec fn Cut.count_copies(self, x: F64, count: Int) -> Int {
  if @has(x) { count } else { 0 }
}

pub spec fn Cut.count_outcomes(self, outcomes: [Outcome]) -> Int {
  outcomes.sum(outcome => @count_copies(outcome.number, outcome.count))
}

pub spec fn valid_among(results: [F64]) -> [F64] { results.filter(x => x.is_finite()) }

// It's the least number that has this share of them at or below it.
pub spec fn is_percentile(xs: [F64], percent: Percent, number: F64) -> Bool {
  100 * before(number).count(xs) < percent * xs.size <= 100 * through(number).count(xs)
}

// If the numbers were sorted, this one would be at that rank, counting from 1.
pub spec fn has_rank(xs: [F64], number: F64, rank: Int) -> Bool {
  before(number).count(xs) < rank <= through(number).count(xs)
}

pub fn sort(edit xs: [F64]) {
  claim is_permutation(xs, old xs)
  claim if every x in old xs { not x.is_nan() } {
    (every i in 1..xs.size { xs[i - 1] <= xs[i] })
      and every i, x in xs { has_rank(old xs, x, i + 1) }
  }

  numbers.sort_floats(edit xs)
  prove is_permutation(xs, old xs)
  spec has_no_nan = every x in old xs { not x.is_nan() }

  prove every i, x in xs {
    if has_no_nan { has_rank(old xs, x, i + 1) }
  } by {
    sorted_has_rank(xs, i)
  }
}

// Of the 64 lanes from `start` on, it counts just those in the mask.
pub spec fn Cut.count_masked(self, row: Lanes, start: Int, mask: u64) -> Int {
  opaque

  range_list(0, 64).count(k => has_bit(mask, k) and row.get(start + k) is some(x) and @has(x))
}

pub proof fn no_lanes(cut: Cut, row: Lanes, start: Int) {
  claim cut.count_masked(row, start, 0) == 0
}

pub proof fn without_lowest_lane(cut: Cut, row: Lanes, start: Int, mask: u64) {
  require 0 <= start <= width - 64, mask != 0

  claim cut.count_masked(row, start, mask)
    == cut.count_masked(row, start, mask & (mask - 1))
      + cut.count_copies(row[start + mask.trailing_zeros()], 1)

  prove every k in 0..64 {
    has_bit(mask & (mask - 1), k) == (has_bit(mask, k) and k != mask.trailing_zeros())
  }

  count_differs_at(
    range_list(0, 64),
    mask.trailing_zeros(),
    k => has_bit(mask, k) and row.get(start + k) is some(x) and cut.has(x),
    k => has_bit(mask & (mask - 1), k) and row.get(start + k) is some(x) and cut.has(x),
  )
}

pub proof fn ones_are_counted(mask: u64) {
  claim mask.count_ones() == range_list(0, 64).count(k => has_bit(mask, k))
}

// `same` has some of the mask's lanes, which all hold this number.
pub proof fn without_lanes(cut: Cut, row: Lanes, start: Int, mask: u64, same: u64, number: F64) {
  require 0 <= start <= width - 64
  require every k in 0..64 {
    if has_bit(same, k) { has_bit(mask, k) and row[start + k] == number }
  }

  claim cut.count_masked(row, start, mask)
    == cut.count_masked(row, start, mask & ~same) + cut.count_copies(number, same.count_ones())

  ones_are_counted(same)
}

// The cut has all the lanes in `sure`, some of those in `unsure`, and no others.
pub proof fn by_masks(cut: Cut, row: Lanes, start: Int, sure: u64, unsure: u64) {
  require 0 <= start <= width - 64
  require every k in 0..64 {
    has_bit(sure, k) == (cut.has(row[start + k]) and not has_bit(unsure, k))
  }

  claim cut.count(row[..start + 64])
    == cut.count(row[..start]) + sure.count_ones() + cut.count_masked(row, start, unsure)

  ones_are_counted(sure)
  prove every n in 0..=64 {
    cut.count(row[..start + n])
      == cut.count(row[..start])
        + range_list(0, n).count(k => has_bit(sure, k))
        + range_list(0, n)
          .count(k => has_bit(unsure, k) and row.get(start + k) is some(x) and cut.has(x))
  }
}

pub proof fn order_is_ignored(cut: Cut, xs: [F64], ys: [F64]) {
  require is_permutation(xs, ys)

  claim cut.count(xs) == cut.count(ys)
}

pub proof fn sorted_has_rank(ascending: [F64], at: Int) {
  require 0 <= at < ascending.size, every x in ascending { not x.is_nan() }
  require every i in 1..ascending.size { ascending[i - 1] <= ascending[i] }

  claim has_rank(ascending, ascending[at], at + 1)

  prove every j in 0..ascending.size {
    every i in 0..j + 1 { ascending[i] <= ascending[j] }
  }
}
