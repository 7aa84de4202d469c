import ./luck
import ./plan { Plan }
import ./value { Finite, Value }

fn Span.holds(self, found: Value) -> Bool { found is :number(x) and @low <= x <= @high }

test "the farthest draws are within their bounds" {
  (shape, fraction) = (each(luck.Shape.all), each(F64.epsilon() / 2.0, 1.0 - F64.epsilon() / 2.0))
  span = span_of(:draw(luck.Draw.of("x", shape, 1)), []) else panic("a draw is always valid")
  expect span.holds(:number(shape.at_fraction(fraction)))
}

fn span_around(numbers: [Finite]) -> Span {
  ascending = numbers.sorted()
  Span { low: ascending[0], high: ascending[ascending.size - 1] }
}

fn check_span(a: [Finite], b: [Finite]) {
  (of_a, of_b) = (span_around(a), span_around(b))
  for x in a {
    for op in Unary.all {
      if unary(op, of_a) is some(span) { expect span.holds(op.apply(:number(x), 1)) }
    }

    for y in b {
      for op in Binary.all {
        if binary(op, of_a, of_b) is some(span) {
          expect span.holds(op.apply(:number(x), :number(y), 1))
        }
      }
    }
  }
}

test "a result is within its span" (a: [Finite; 3], b: [Finite; 3]) { check_span(a, b) }

test "a result of small numbers between the ends is within its span" (a: [i8; 3], b: [i8; 3]) {
  xs: List<Finite> = a.map(n => F64(n) / 8.0)
  ys: List<Finite> = b.map(n => F64(n) / 8.0)
  if xs.any(x => x < 0.0) and xs.any(x => x > 0.0) { check_span(xs + [0.0], ys) }
  if ys.any(y => y < 0.0) and ys.any(y => y > 0.0) { check_span(xs, ys + [0.0]) }
  check_span(xs, ys)
}

fn is_always_valid(formula: Str) -> Bool {
  planned = Plan.of("y = {formula}\nrate = normal(-1% to 2%)\nprice = 10 to 20")
  spans(planned.steps)[planned.cell_steps[0]] is not none
}

test is_always_valid {
  "price / (1 + rate) ^ 120"                    => true
  "if rate > 0 then ln(price) else sqrt(price)" => true
  "price / rate"                                => false
  "price ^ 300"                                 => false
  "sqrt(rate)"                                  => false
  "min(1 / 0, 1)"                               => false
}
