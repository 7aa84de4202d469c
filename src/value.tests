fn invalid(reason: Reason, line: Size = 7) -> Value { :invalid(Fault { line, reason }) }
fn unary(op: Unary, x: Finite) -> Value { op.apply(:number(x), 7) }
fn binary(x: Finite, op: Binary, y: Finite) -> Value { op.apply(:number(x), :number(y), 7) }

test "an operation on one number gives its result, or the reason why it has none" {
  expect unary(:negate, 2.0) == :number(-2.0)
  expect unary(:abs, -2.0) == :number(2.0)
  expect unary(:sqrt, 9.0) == :number(3.0)
  expect unary(:sqrt, -1.0) == invalid(:negative_root)
  expect unary(:exp, 0.0) == :number(1.0)
  expect unary(:exp, 710.0) == invalid(:too_large)
  expect unary(:ln, 1.0) == :number(0.0)
  expect unary(:ln, 0.0) == invalid(:bad_logarithm)
  expect unary(:log10, 1000.0) == :number(3.0)
  expect unary(:log10, -1.0) == invalid(:bad_logarithm)
  expect unary(:floor, -1.5) == :number(-2.0)
  expect unary(:ceil, 1.25) == :number(2.0)
  expect unary(:round, -2.5) == :number(-3.0)
}

test "an operation on two numbers gives its result, or the reason why it has none" {
  expect binary(1.0, :add, 2.0) == :number(3.0)
  expect binary(1e308, :add, 1e308) == invalid(:too_large)
  expect binary(1.0, :subtract, 3.0) == :number(-2.0)
  expect binary(2.0, :multiply, 3.0) == :number(6.0)
  expect binary(1.0, :divide, 4.0) == :number(0.25)
  expect binary(0.0, :divide, 0.0) == invalid(:division_by_zero)
  expect binary(1e300, :divide, 1e-300) == invalid(:too_large)
  expect binary(-2.0, :power, 3.0) == :number(-8.0)
  expect binary(-8.0, :power, 0.5) == invalid(:negative_root)
  expect binary(0.0, :power, -1.0) == invalid(:division_by_zero)
  expect binary(-10.0, :power, 401.0) == invalid(:too_large)
  expect binary(-1.0, :modulo, 12.0) == :number(11.0)
  expect binary(5.0, :modulo, 0.0) == invalid(:division_by_zero)
  expect binary(1.0, :min, 2.0) == :number(1.0)
  expect binary(1.0, :max, 2.0) == :number(2.0)
}

test "each comparison is right below, at and above a tie" {
  for (op, expected) in [
    (Binary.less, [1.0, 0.0, 0.0]),
    (:at_most, [1.0, 1.0, 0.0]),
    (:greater, [0.0, 0.0, 1.0]),
    (:at_least, [0.0, 1.0, 1.0]),
    (:equal, [0.0, 1.0, 0.0]),
    (:unequal, [1.0, 0.0, 1.0]),
  ] {
    for i, x in [1.0, 2.0, 3.0] { expect binary(x, op, 2.0) == :number(expected[i]) }
  }
}

test "an invalid value survives operations that could hide it" {
  bad = invalid(:division_by_zero, line: 2)
  expect each(Binary.all).apply(bad, :number(0.0), 7) == bad
  expect choose(bad, :number(1.0), :number(1.0)) == bad
  expect choose(:number(0.0), bad, :number(1.0)) == :number(1.0)
}
