// Works out, before any trial is run, which steps can never be invalid. The compiler leaves out the
// checks on those.
//
// Rounding keeps numbers in order, so doing a step's own arithmetic on its operands' bounds gives
// bounds on its result.
import ./steps { Step, Steps }
import ./value { Binary, Unary }

// A step that has a span is valid in every trial, whatever is pinned, and is never outside it.
pub data Span { low: F64, high: F64 }

pub fn spans(steps: Steps) -> List<Span?> {
  var found = List<Span?>()
  for step in steps.list { found.push(span_of(step, found)) }
  found
}

fn span_of(step: Step, earlier: [Span?]) -> Span? {
  match step {
    :number(bits) => around([F64.from_bits(bits)])
    :fault(_) => none
    :draw(draw) => if draw.shape == :flat { around([0.0, 1.0]) } else { around([-2.1, 3.1]) }
    :unary(op, a, _) => unary(op, try earlier[a])
    :binary(op, a, b, _) => binary(op, try earlier[a], try earlier[b])
    :choice(condition, if_yes, if_no) => {
      (_, yes, no) = (try earlier[condition], try earlier[if_yes], try earlier[if_no])
      around([yes.low, yes.high, no.low, no.high])
    }
  }
}

// Returns none unless the numbers are all finite.
fn around(numbers: [F64]) -> Span? {
  var span = Span { low: numbers[0], high: numbers[0] }
  for x in numbers {
    if not x.is_finite() { return none }
    span = Span { low: min(span.low, x), high: max(span.high, x) }
  }

  span
}

fn Span.has_zero(self) -> Bool { @low <= 0.0 <= @high }

// How far it gets from zero, and how near.
pub fn Span.farthest(self) -> F64 { max(@low.abs(), @high.abs()) }

pub fn Span.nearest(self) -> F64 {
  if @has_zero() { 0.0 } else { min(@low.abs(), @high.abs()) }
}

// For the functions that aren't rounded exactly, and so may be slightly out of order.
fn Span.widened(self) -> Span? {
  around([@low - @low.abs() * 1e-9 - 1e-300, @high + @high.abs() * 1e-9 + 1e-300])
}

fn unary(op: Unary, a: Span) -> Span? {
  at_ends = try around([op.compute(a.low), op.compute(a.high)])
  match op {
    :negate | :sqrt | :floor | :ceil | :round => at_ends
    :abs => if a.has_zero() { around([0.0, at_ends.high]) } else { at_ends }
    :exp | :ln | :log10 => at_ends.widened()
  }
}

fn binary(op: Binary, a: Span, b: Span) -> Span? {
  match op {
    :add | :subtract | :multiply | :min | :max => at_corners(op, a, b)
    :divide => if b.has_zero() { none } else { at_corners(op, a, b) }
    :power => if a.low > 0.0 { (try at_corners(op, a, b)).widened() } else { none }
    :modulo => if b.has_zero() { none } else { around([-b.farthest(), b.farthest()]) }
    :less | :at_most | :greater | :at_least | :equal | :unequal => around([0.0, 1.0])
  }
}

fn at_corners(op: Binary, a: Span, b: Span) -> Span? {
  around([
    op.compute(a.low, b.low),
    op.compute(a.low, b.high),
    op.compute(a.high, b.low),
    op.compute(a.high, b.high),
  ])
}
