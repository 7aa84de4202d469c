import random
import ./plain

fn gauged(results: [F64], measure: Measure, usual: F64) -> Spread? {
  var gauge = Gauge.new(measure, usual, results.size), row = [0.0; width]
  for numbers_in_row in results.chunks(width) {
    row.copy_from(numbers_in_row)
    gauge.add_row(row)
    gauge.trim()
  }

  gauge.spread()
}

test "a gauge gives the spread that all the numbers would" (
  seed: u64,
  measure: Measure,
  usual: i8,
) {
  var rng = random.new(seed)
  (values, invalid) = ([2, 5, 100, 1 << 40][rng.below(4)], [0.0, 0.3, 0.98][rng.below(3)])
  results = List.filled_by(width * (1 + rng.below(16)), _ => {
    if rng.float() < invalid { -F64.infinity() } else { F64(rng.below(values) - 1) }
  })

  (found, valid) = (gauged(results, measure, F64(usual % 3)), results.filter(x => x.is_finite()))
  expect found?.size == plain.spread(valid, measure)
  if measure == :range and found is some(spread) { expect spread.gaps == plain.gaps(valid) }
}

test "a gauge fails if its first trials misled it" {
  sign = each(1.0, -1.0)
  expect gauged(List.filled_by(2048, i => sign * F64(i)), :range, 0.0) fails Overtrimmed {}
}
