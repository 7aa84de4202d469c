import random

fn check_powers(base: Lanes, exponents: [Exponent]) {
  var rows = List.filled(batch_size, Box.of(base)), unsure = Leftovers.new()

  // The first result replaces the base.
  batch = List.filled_by(exponents.size, i => PowerInto { exponent: exponents[i], row: u32(i) })
  raise(edit rows, 0, batch, edit unsure)
  for i, exponent in exponents {
    for lane, x in base { expect rows[i][lane].bits() == x.pow(F64(exponent)).bits() }
  }
}

test "powers of a rate of growth have every bit that pow gives" (seed: u64, first: u8) {
  var rng = random.new(seed), base = [0.0; width]
  spread = [1e-12, 1e-3, 0.05, 0.9, 30.0][rng.below(5)]
  for edit x in base { x = 1.0 + spread * (2.0 * rng.float() - 1.0) }
  gap = [1, 1, 3, 12, 4000][rng.below(5)]
  check_powers(base, List.filled_by(batch_size, i => Int(first) + 1 + i * gap))
}

test "any powers of any numbers have every bit that pow gives" (
  numbers: List<F64>,
  exponents: List<Exponent>,
) {
  var base = [1.0; width]
  for lane, x in numbers.first_items(width) { base[lane] = x }
  check_powers(base, exponents.first_items(batch_size))
}

test "powers that are exact, halfway between floats or at their ends have every bit that pow gives" {
  var base = [0.0; width]
  odd = [-0.0, 5e-324, 1e-160, 1e-125, 1e154, 1.4e154, F64.infinity(), F64.nan(), 94_906_267.0]
  for lane in 0..width { base[lane] = odd.get(lane) else F64(lane - 64) / 4.0 }
  first = each(1, 17, 33, 520, 1010, 1065, (1 << 16) - 15)
  check_powers(base, List.filled_by(batch_size, i => first + i))
}

expect [0.0, 1.0, 2.5, -3.0, 65_536.0, 65_537.0, 1e300].filter_map(whole_exponent) == [1, 65_536]
