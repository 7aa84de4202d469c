import ./tokens
import ./value { Finite }

test "numbers are rounded, and get a suffix if they're large" {
  numbers = [
    -0.0, 0.25, -0.00012345, 0.00001, 1234.0, 9999.0, 45_649.0, 999_999.0, 7e9, 1.5e20, 100.0,
  ]
  expect numbers.map(x => rounded(x, 3)).join(" ")
    == "0 0.25 -0.000123 1e-5 1230 10k 45.6k 1M 7B 1.5e20 100"
  expect rounded(F64.max_value(), 3) == "1.8e308" and rounded(5e-324, 3) == "5e-324"
}

test "with all its digits, a number reads back as itself in a sheet" (x: Finite) {
  expect tokens.statements(rounded(x.abs(), 17))[0][0].kind == :number(x.abs())
}

test "a narrow range gets more digits" {
  expect digits_to_tell_apart(1.0, 100.0) == 3 and digits_to_tell_apart(-1e308, 1e308) == 3
  expect rounded(2027.345, digits_to_tell_apart(2025.0, 2030.0)) == "2027.3"
}

test "a number gets more digits only if it would be rounded past a limit" {
  expect rounded(0.99972, 3) == "1" and rounded(0.99972, 3, [0.0, 1.0]) == "1"
  expect rounded(0.99972, 3, [0.0, 0.9999]) == "0.9997"
  expect rounded(-1007.2, 3, [-1009.0]) == "-1007" and rounded(1004.0, 3, [1001.0]) == "1004"
  expect rounded(1004.0, 3, [1009.0]) == "1000" and rounded(12.345, 3, [12.345]) == "12.345"
}

test share {
  0, 5         => "0.0%"
  1, 3         => "33.3%"
  1, 10_000    => "<0.1%"
  9999, 10_000 => ">99.9%"
  5, 5         => "100.0%"
}
