import random

fn between(numbers: [Finite]) -> Between {
  ascending = numbers.sorted()
  Between { low: ascending[0], number: ascending[1], high: ascending[2] }
}

// Rounding is likeliest to put neighbors out of order.
fn neighbors(x: Finite) -> Between {
  between([x.nextafter(-F64.max_value()), x, x.nextafter(F64.max_value())])
}

fn check(x: Between, y: Between) {
  for op in Unary.all { expect keeps_order(op, x) }
  expect bell_is_in_range(x.number)
  expect power_keeps_order(x, y) and remainder_is_small(x.number, y.number)
}

test "the premises hold of any numbers" (xs: [Finite; 3], ys: [Finite; 3]) {
  check(between(xs), between(ys))
  check(neighbors(xs[0]), neighbors(ys[0]))
}

test "the premises hold of everyday numbers" (xs: [i16; 3], ys: [i16; 3]) {
  bases: List<Finite> = xs.map(n => F64(n) / 1000.0)
  exponents: List<Finite> = ys.map(n => F64(n) / 250.0)
  check(between(bases), between(exponents))
  check(neighbors(bases[0]), neighbors(exponents[0]))
}

test "the premises hold where results overflow, underflow or round up" {
  sizes = [
    0.0,
    5e-324,
    2.3e-308,
    0.5,
    1.0,
    2.0,
    709.782712893384,
    745.1332191019411,
    1024.0,
    1074.0,
    4503599627370495.5,
    F64.max_value(),
  ]
  edges = sizes.map(x => -x) + sizes
  for x in edges {
    for y in edges { check(neighbors(x), neighbors(y)) }
  }
}

test "a draw is in range, pinned or not" (draw: Draw, key: u64, pinned_as: PinnedAs) {
  expect draw_is_in_range(draw, draw.in_trial(key))
    and draw_is_in_range(draw, draw.pinned(pinned_as))
  for fraction in [F64.epsilon() / 2.0, 1.0 - F64.epsilon() / 2.0] {
    expect draw_is_in_range(draw, draw.shape.at_fraction(fraction))
  }
}

test "a product that's sure is what pow gives, however it was reached" (seed: u64, any_base: F64) {
  var rng = random.new(seed)
  near_one = List.filled_by(60, i => 1.0 + (rng.float() - 0.5) * 0.5.powi(i / 2 - 4))
  for base in near_one + [any_base] {
    var product = Product { high: base, low: 0.0 }, exponent = 1
    odds = [2, 10, 100][rng.below(3)]
    while exponent <= 65_536 {
      expect is_exact_if_sure(base, exponent, product)
      (product, exponent) = if rng.below(odds) == 0 {
        (product.squared(), 2 * exponent)
      } else {
        (product.times(base), exponent + 1)
      }
    }
  }
}

test "a product that's sure is what pow gives, even by the longest chain" {
  base = each(1.0000001, 0.9937, -1.0101)
  var product = Product { high: base, low: 0.0 }
  for exponent in 1..=65_536 {
    expect is_exact_if_sure(base, exponent, product)
    product = product.times(base)
  }
}
