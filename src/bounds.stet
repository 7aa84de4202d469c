// Works out, before any trial is run, which steps can never be invalid. The compiler leaves out the
// checks on those.
//
// Rounding keeps numbers in order, so doing a step's own arithmetic on its operands' bounds gives
// bounds on its result.
import ./meaning { Run }
import ./premises { Between }
import ./steps { Step, Steps }
import ./value { Binary, Finite, Unary }

// A step that has a span is valid in every trial, whatever is pinned, and is never outside it.
pub data Span { low: Finite, high: Finite }

spec fn Span.has(self, x: F64) -> Bool { @low <= x <= @high }

pub spec fn hold_in(found: [Span?], run: Run) -> Bool {
  every id, known in found {
    if known is some(span) { run.at(id) is :number(x) and span.has(x) }
  }
}

pub fn spans(steps: Steps) -> List<Span?> {
  claim result.size == steps.list.size
  claim every run: Run {
    if premises.hold() and run.follows(steps.list) { hold_in(result, run) }
  }

  var found = List<Span?>()
  for step in steps.list { found.push(span_of(step, found)) }

  found
}

fn span_of(step: Step, earlier: [Span?]) -> Span? {
  claim every run: Run {
    if premises.hold() and hold_in(earlier, run) and result is some(span) {
      run.result_of(step) is :number(x) and span.has(x)
    }
  }

  match step {
    :number(bits) => around(F64.from_bits(bits), F64.from_bits(bits))
    :fault(_) => none
    :draw(draw) => if draw.shape == :flat { around(0.0, 1.0) } else { around(-2.1, 3.1) }
    :unary(op, a, _) => {
      operand = try earlier[a]
      found = try unary(op, operand)
      prove every x: Finite {
        if premises.hold() and operand.has(x) { found.has(op.compute(x)) }
      } by {
        unary_is_bounded(op, operand, x)
      }

      found
    }
    :binary(op, a, b, _) => {
      (left, right) = (try earlier[a], try earlier[b])
      found = try binary(op, left, right)
      prove every x: Finite {
        every y: Finite {
          if premises.hold() and left.has(x) and right.has(y) { found.has(op.compute(x, y)) }
        }
      } by {
        binary_is_bounded(op, left, right, x, y)
      }

      found
    }
    :choice(condition, if_yes, if_no) => {
      (_, yes, no) = (try earlier[condition], try earlier[if_yes], try earlier[if_no])
      around(min(yes.low, no.low), max(yes.high, no.high))
    }
  }
}

// Returns none unless the numbers are both finite.
fn around(a: F64, b: F64) -> Span? {
  if a.is_finite() and b.is_finite() { Span { low: min(a, b), high: max(a, b) } } else { none }
}

fn Span.has_zero(self) -> Bool { @low <= 0.0 <= @high }

// How far it gets from zero, and how near.
pub fn Span.farthest(self) -> F64 { max(@low.abs(), @high.abs()) }

pub fn Span.nearest(self) -> F64 {
  if @has_zero() { 0.0 } else { min(@low.abs(), @high.abs()) }
}

// For the functions that aren't rounded exactly, and so may be slightly out of order.
fn Span.widened(self) -> Span? {
  claim every x: F64 {
    if result is some(span) and premises.is_nearly_between(@low, x, @high) { span.has(x) }
  }

  around(@low - @low.abs() * 1e-9 - 1e-300, @high + @high.abs() * 1e-9 + 1e-300)
}

fn unary(op: Unary, a: Span) -> Span? {
  at_ends = try around(op.compute(a.low), op.compute(a.high))
  match op {
    :negate | :sqrt | :floor | :ceil | :round => at_ends
    :abs => if a.has_zero() { around(0.0, at_ends.high) } else { at_ends }
    :exp | :ln | :log10 => at_ends.widened()
    :flat_to_bell => around(-2.1, 3.1)
    :bell_to_flat => around(0.0, 1.0)
  }
}

fn binary(op: Binary, a: Span, b: Span) -> Span? {
  match op {
    :add | :subtract | :multiply | :min | :max => at_corners(op, a, b)
    :divide => if b.has_zero() { none } else { at_corners(op, a, b) }
    :power => if a.low > 0.0 { (try at_corners(op, a, b)).widened() } else { none }
    :modulo => if b.has_zero() { none } else { around(-b.farthest(), b.farthest()) }
    :less | :at_most | :greater | :at_least | :equal | :unequal => around(0.0, 1.0)
  }
}

fn at_corners(op: Binary, a: Span, b: Span) -> Span? {
  (p, q) = (op.compute(a.low, b.low), op.compute(a.low, b.high))
  (r, s) = (op.compute(a.high, b.low), op.compute(a.high, b.high))
  if not (p.is_finite() and q.is_finite() and r.is_finite() and s.is_finite()) { return none }
  Span { low: min(min(min(p, q), r), s), high: max(max(max(p, q), r), s) }
}

spec fn is_between(a: F64, x: F64, b: F64) -> Bool { a <= x <= b or b <= x <= a }

spec fn is_monotonic(op: Binary, b: Span) -> Bool {
  op is :add | :subtract | :multiply | :min | :max or (op == :divide and not b.has_zero())
}

proof fn follows_left(op: Binary, a: Span, b: Span, x: Finite, y: Finite) {
  require is_monotonic(op, b), a.has(x), b.has(y)

  claim is_between(op.compute(a.low, y), op.compute(x, y), op.compute(a.high, y))
}

proof fn follows_right(op: Binary, b: Span, x: Finite, y: Finite) {
  require is_monotonic(op, b), b.has(y)

  claim is_between(op.compute(x, b.low), op.compute(x, y), op.compute(x, b.high))
}

proof fn rounding_keeps_order(x: Finite, y: Finite) {
  require x <= y

  claim x.floor() <= y.floor() and x.ceil() <= y.ceil()
  claim if x.sqrt().is_finite() { x.sqrt() <= y.sqrt() and y.sqrt().is_finite() }
}

proof fn unary_is_bounded(op: Unary, a: Span, x: Finite) {
  require premises.hold(), a.has(x)

  claim if unary(op, a) is some(span) { span.has(op.compute(x)) }

  rounding_keeps_order(a.low, x)
  rounding_keeps_order(x, a.high)
  prove premises.keeps_order(op, Between { low: a.low, number: x, high: a.high })
}

proof fn binary_is_bounded(op: Binary, a: Span, b: Span, x: Finite, y: Finite) {
  require premises.hold(), a.has(x), b.has(y)

  claim if binary(op, a, b) is some(span) { span.has(op.compute(x, y)) }

  if is_monotonic(op, b) {
    follows_left(op, a, b, x, y)
    follows_right(op, b, a.low, y)
    follows_right(op, b, a.high, y)
  } else if op == :power {
    prove premises.power_keeps_order(
      Between { low: a.low, number: x, high: a.high },
      Between { low: b.low, number: y, high: b.high },
    )
  }
}
