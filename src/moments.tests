import ./lanes { width }
import ./plain

test "joined rows have the deviation of all their valid numbers" (rows: List<[i8; 4]>) {
  unit = each(1e-300, 1.0, 1e306)
  var joined = Moments {}, valid = List<F64>()
  for numbers in rows {
    var row = [F64.nan(); width]
    for i, n in numbers {
      if n % 5 != 1 { row[i * 40] = F64(n) * unit }
    }

    joined = joined.with(Moments.of(row))
    valid += row.filter(x => x.is_finite())
  }

  expect joined.count == F64(valid.size)

  // The plain way wants more numbers, and repeating them doesn't change their deviation.
  expected = plain.spread(List.filled(21, valid).flat_map(same => same), :deviation) else 0.0
  expect (joined.half_deviation - expected).abs() <= 1e-12 * expected
}
