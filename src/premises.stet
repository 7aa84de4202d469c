// Facts about single numbers that the prover can't establish, since it doesn't follow `exp`, `ln`
// or `pow`. Some claims are only made on condition that they hold. Each is an ordinary function, so
// that the tests try the very same statement. The program never calls them.
import ./luck { Draw, PinnedAs }
import ./meaning
import ./value { Finite, Unary }

pub spec fn hold() -> Bool {
  opaque

  (every at: DrawAt {
    draw_is_in_range(at.draw, meaning.drawn(at.draw, at.key, at.pinned))
  })
    and (every op: Unary {
      every x: Between { keeps_order(op, x) }
    })
    and (every x: Finite { bell_is_in_range(x) })
    and (every x: Between {
      every y: Between { power_keeps_order(x, y) }
    })
    and (every x: Finite {
      every y: Finite { remainder_is_small(x, y) }
    })
    and (every chain: Chain {
      is_exact_if_sure(chain.base, chain.exponent(), chain.product())
    })
}

pub data DrawAt { draw: Draw, key: u64, pinned: PinnedAs? }

pub data Between { low: Finite, number: Finite, high: Finite } where low <= number <= high

pub fn draw_is_in_range(draw: Draw, x: F64) -> Bool {
  if draw.shape == :flat { 0.0 <= x <= 1.0 } else { -2.1 <= x <= 3.1 }
}

pub fn bell_is_in_range(below: Finite) -> Bool { -2.1 <= luck.flat_to_bell(below) <= 3.1 }

pub fn keeps_order(op: Unary, x: Between) -> Bool {
  (first, y, last) = (op.compute(x.low), op.compute(x.number), op.compute(x.high))
  if not (first.is_finite() and last.is_finite()) { return true }
  match op {
    :round => first <= y <= last
    :exp | :ln | :log10 => is_nearly_between(min(first, last), y, max(first, last))
    else => true
  }
}

// A power of a positive base is least and greatest at the corners.
pub fn power_keeps_order(x: Between, y: Between) -> Bool {
  (a, b, c, d) = (x.low.pow(y.low), x.low.pow(y.high), x.high.pow(y.low), x.high.pow(y.high))
  if not (x.low > 0.0 and a.is_finite() and b.is_finite() and c.is_finite() and d.is_finite()) {
    return true
  }

  is_nearly_between(min(min(min(a, b), c), d), x.number.pow(y.number), max(max(max(a, b), c), d))
}

pub fn remainder_is_small(x: Finite, y: Finite) -> Bool {
  y == 0.0 or x.floor_mod(y).abs() <= y.abs()
}

pub fn is_nearly_between(low: F64, x: F64, high: F64) -> Bool {
  low - low.abs() * 1e-9 - 1e-300 <= x <= high + high.abs() * 1e-9 + 1e-300
}

// `high + low` is a power of some base, with twice a float's precision.
pub data Product { high: F64, low: F64 }

pub fn Product.times(self, x: F64) -> Product {
  Product { high: @high * x, low: @low.mul_add(x, @high.mul_add(x, -(@high * x))) }
}

pub fn Product.squared(self) -> Product {
  Product {
    high: @high * @high,
    low: @low.mul_add(@high + @high, @high.mul_add(@high, -(@high * @high))),
  }
}

// It's within 0.44 of a gap of one float.
pub fn Product.is_sure(self) -> Bool {
  nearest = @high + @low
  (@low - (nearest - @high)).mul_add(0.5 / 0.4395, nearest) == nearest and nearest.abs() > 1e-250
}

pub fn is_exact_if_sure(base: F64, exponent: Int?, product: Product) -> Bool {
  whole = exponent else return true
  not product.is_sure() or (product.high + product.low).bits() == base.pow(F64(whole)).bits()
}

// It starts from the base, and each time either squares or multiplies by the base.
pub spec data Chain { base: F64, is_square: List<Bool> }

pub spec fn Chain.product(self) -> Product {
  decreases @is_square.size

  is_square = @is_square.last() else return Product { high: @base, low: 0.0 }
  earlier = Chain { ..self, is_square: @is_square[..@is_square.size - 1] }.product()
  if is_square { earlier.squared() } else { earlier.times(@base) }
}

// Nothing is supposed of an exponent above 65,536.
pub spec fn Chain.exponent(self) -> Int? {
  decreases @is_square.size
  claim if result is some(whole) { 1 <= whole <= 65_536 }

  is_square = @is_square.last() else return 1
  earlier = try Chain { ..self, is_square: @is_square[..@is_square.size - 1] }.exponent()
  whole = if is_square { 2 * earlier } else { earlier + 1 }
  if whole <= 65_536 { whole } else { none }
}
