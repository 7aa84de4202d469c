test "the first choice of measure suits the answer" {
  (results, measure) = each(
    (List.filled_by(3, i => F64(min(i, 1))), Measure.deviation),
    (List.filled_by(20, i => F64(i)), Measure.deviation),
    (List.filled_by(21, i => F64(i)), Measure.range),
    (List.filled(980, 0.0) + List.filled_by(30, i => F64(i)), Measure.deviation),
  )

  expect Summary.of(results).map(found => first_choice(found)) == measure
}
