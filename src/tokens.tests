fn spaced(text: Str) -> List<Text> {
  statements(text).map(tokens => tokens.map(token => token.text).join(" "))
}

fn is_read_as(text: Str, number: Finite) -> Bool { statements(text)[0][0].kind == :number(number) }

test "tokens need no spaces, and comments are dropped" {
  expect spaced("a=b<=-2^c_1 # d = 4") == ["a = b <= - 2 ^ c_1"]
  expect spaced("\u{feff}größe = 1\r\n\r\n# note\r\n") == ["größe = 1"]
  expect spaced("").is_empty()
}

test "a line without an = continues the statement above" {
  expect spaced("a = 1\n  + 2\n\n  == 3\nb = 4\nshow a,\nb")
    == ["a = 1 + 2 == 3", "b = 4", "show a , b"]
  expect statements("\na = 1\n+ 2")[0].map(token => token.line) == [2, 2, 2, 3, 3]
}

test "a number can have separators, an exponent or a suffix" {
  expect is_read_as("1_000", 1000.0) and is_read_as(".5", 0.5)
  expect is_read_as("2.5e-3", 0.0025) and is_read_as("1E6", 1e6) and is_read_as("1e+2", 100.0)
  expect is_read_as("7%", 0.07) and is_read_as("1.1k", 1100.0)
  expect is_read_as("3M", 3e6) and is_read_as("2B", 2e9)
}

test "what isn't a token is refused" {
  text = each("3m", "1e", "1e999", ".", "5%%", "1e3k")
  expect statements("\n{text}") fails Mistake { line: 2, .. }
}

expect statements("a = €5") fails Mistake { line: 1, message: "`€` has no meaning here" }

test "a comma can't separate thousands" {
  expect statements("a = max(1,500, b)") fails Mistake { line: 1, .. }
  expect spaced("a = max(1, 500,20,3000)") == ["a = max ( 1 , 500 , 20 , 3000 )"]
}
