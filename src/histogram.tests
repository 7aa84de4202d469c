import ./value { Finite }

fn made_of(values: List<F64>) -> Counts {
  Counts.of(Distribution.of(values) else panic("it's empty"), values)
}

fn bins(values: List<F64>) -> Text {
  bins_for(made_of(values))
    .map(bin => "{bin.label.words().list().join(" ")}: {bin.count}")
    .join(", ")
}

test "a few values get a bar each" {
  expect draw(made_of([1.0, 0.0, 0.0, 0.0]))
    == "0  75.0%  {"█".repeat(40)}\n1  25.0%  {"█".repeat(13)}▍\n"
}

test "values that are close get enough digits to tell their bars apart" {
  expect bins([0.0, 1.0, 5e6, 5e6 + 1.0]) == "0: 1, 1: 1, 5M: 1, 5.000001M: 1"
  expect bins([0.3, 0.1 + 0.2, 2.0 / 3.0]) == "0.3: 1, 0.30000000000000004: 1, 0.666667: 1"
}

test "the bars' labels read as rising numbers, however close the values are" (
  middle: Finite,
  other: Finite,
  halvings: [u8; 4],
) {
  values = [middle, other] + halvings.map(n => middle - middle * 0.5.powi(n % 56))
  labels = bins_for(made_of(values)).map(bin => {
    spelled = bin.label.replace("k", "e3").replace("M", "e6").replace("B", "e9")
    spelled.to_float() else panic("a label is a number")
  })

  for i in 1..labels.size { expect labels[i - 1] < labels[i] }
}

test "a bin has its low edge and not its high one, and outliers go at the ends" {
  text = bins(List.filled_by(100, i => F64(i)) + [-1e6, 1e6])
  expect text.starts_with("below 0: 1, 0 to 5: 5, 5 to 10: 5, ")
  expect text.ends_with(", 95 to 100: 5, from 100: 1")
}

test "orders of magnitude get bins of equal ratio" {
  expect bins(List.filled_by(30, i => 10.0.pow(F64(2 * i + 1) / 20.0)))
    .starts_with("1 to 1.6: 2, 1.6 to 2.5: 2, 2.5 to 4: 2, 4 to 6.3: 2, 6.3 to 10: 2, 10 to 16: 2")
}

test "with many orders of magnitude, the bins have a larger ratio" {
  expect bins(List.filled_by(32, i => 10.0.pow(F64(2 * i + 1) / 8.0)))
    .starts_with("1 to 3.2: 2, 3.2 to 10: 2, ")
  expect bins(List.filled_by(30, i => 5.0 * 10.0.powi(i)))
    .starts_with("1 to 100: 2, 100 to 10k: 2, ")
}

test "a rare case is drawn though it's beyond the 99th percentile" {
  expect bins(List.filled(5000, 0.0) + List.filled_by(25, i => F64(100 + i)))
    .ends_with("90 to 100: 0, 100 to 110: 10, 110 to 120: 10, 120 to 130: 5")
}

fn check_bins(values: List<F64>) {
  found = bins_for(made_of(values))
  expect found.sum(bin => bin.count) == values.size
  expect found.size <= 2 * max_bins + 4
  expect not draw(made_of(values)).is_empty()
}

test "every trial is in one of a few bins, however far apart the numbers are" (
  a: Finite,
  b: Finite,
) {
  check_bins(List.filled_by(50, i => a / 50.0 * F64(i)) + [b])
}

test "every trial is in a bin, even at the ends of what a float can hold" {
  largest = F64.max_value()
  start = each(0.0, 5e-324, 1e-300, 1.0, -9.9, 1e22, -largest, 1.797693134862e308)
  var neighbors: List<F64> = [start]
  for _ in 0..25 {
    neighbors.push(neighbors[neighbors.size - 1].nextafter(largest))
  }

  check_bins(neighbors)
  check_bins(neighbors + [largest])
}

test "a guess at the edges is short, whatever the numbers" (
  a: Finite,
  b: Finite,
  c: Finite,
  d: Finite,
) {
  ends = [a, b, c, d].sorted()
  expect possible_edges((ends[0], ends[1]), (ends[2], ends[3])).size < 4000
}

test "a guess has the edges of each histogram within its bounds" {
  (p1, p99) =
    each(((1.0, 3.0), (9.0, 45.0)), ((-9.0, -2.0), (0.1, 7.0)), ((0.02, 2.0), (300.0, 5e4)))
  possible = possible_edges(p1, p99)
  for i in 0..=8 {
    for j in 0..=8 {
      (low, high) = (p1.0 + (p1.1 - p1.0) * F64(i) / 8.0, p99.0 + (p99.1 - p99.0) * F64(j) / 8.0)
      expect edges_for(low, low, high, high).all(edge => possible.has(edge))
    }
  }
}

test "a value's own bar isn't labeled past a limit" {
  expect bins_for(made_of([5.0, 99.999985]), [99.99999]).map(bin => bin.label) == ["5", "99.99999"]
}
