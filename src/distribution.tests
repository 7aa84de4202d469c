import ./value { Finite }

fn made_of(values: List<F64>) -> Distribution { Distribution.of(values) else panic("it's empty") }

expect Distribution.of([]) is none

test "a percentile is the least value with that share of the trials at or below it" (
  first: i8,
  rest: List<i8>,
  percent: Percent,
) {
  values = [F64(first)] + rest.map(n => F64(n))
  found = made_of(values).percentile(percent)
  expect values.count(x => x <= found) * 100 >= percent * values.size
  expect values.count(x => x < found) * 100 < percent * values.size
}

test "the mean, even of numbers whose sum would overflow" {
  expect made_of([4.0, 1.0, -3.0, 10.0]).mean() == 3.0
  expect made_of(List.filled(3, F64.max_value())).mean() == F64.max_value()
}

test "gains and losses that cancel have a mean of zero" {
  expect made_of(List.filled(75, -1.0) + List.filled(25, 3.0)).mean() == 0.0
}

test "the mean of whole numbers is right to the last bit, whatever else cancels" (
  wholes: List<i32>,
  large: Finite,
) {
  values = wholes.map(n => F64(n)) + [large, large, -large, -large]
  expect made_of(values).mean() == F64(wholes.sum(n => Int(n))) / F64(values.size)
}
