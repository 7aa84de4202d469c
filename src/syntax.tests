fn body(formula: Str) -> Body { parse("x = {formula}").formulas[0].body }

fn refusal(text: Str) -> Text {
  _ = parse(text) catch mistake { return "{mistake.line}: {mistake.message}" }
  "accepted"
}

test "a formula has a name, a body and a line" {
  sum = Expr.chain(:name("a"), [Operation { op: :add, operand: :number(2.0) }])
  expect parse("\nx = a + 2").formulas
    == [Formula { name: "x", title: "x", scope: :once, body: :expression(sum), line: 2 }]
}

test "operators bind as they do in mathematics" {
  expect body("a + b * c") == body("a + (b * c)")
  expect body("-a ^ -b ^ c") == body("-(a ^ (-(b ^ c)))")
  expect body("a + 1 < b or not c == d and e") == body("((a + 1) < b) or ((not (c == d)) and e)")
  expect body("if a then b else if c then d else e + 1")
    == body("if a then b else (if c then d else (e + 1))")
}

test "each kind of range, and a chance, is read as its own body" {
  expect body("-1 to a") == :range(:natural, :unary(:negate, :number(1.0)), :name("a"))
  expect body("uniform(1 to (a))") == :range(:uniform, :number(1.0), :name("a"))
  expect body("normal(1 to 2)") == :range(:normal, :number(1.0), :number(2.0))
  expect body("chance(50%)") == :chance(:number(0.5))
  expect body("chance") == :expression(:name("chance"))
  expect refusal("x = normal(0, 1)") == "1: expected `to`, but found `,`"
}

test "an input can't be part of a larger formula" {
  formula = each(
    "(1 to 2) * 3",
    "a + 1 to 2",
    "1 to 2 + a",
    "if a then 1 else 2 to 3",
    "2 * chance(1)",
    "uniform(1 to 2) * 2",
  )

  expect refusal("x = {formula}") == "1: {input_alone}"
}

test "a link has a strength, and `link` is still a name" {
  expect body("link(0)") == :link(0.0) and body("link(100%)") == :link(1.0)
  expect body("link") == :expression(:name("link"))
  expect refusal("link[m] = link(0.7)") == "accepted"
}

test "a link's strength is a plain number from 0% to 100%" {
  strength = each("100.1%", "50", "-1%", "a", "1 / 2", "abs(0.5)")
  expect refusal("a = 0.5\nk = link({strength})")
    == "2: a link's strength has to be a plain number from 0% to 100%, as in `link(50%)`"
}

test "a link is a whole formula, and isn't for one month alone" {
  formula = each("2 * link(1)", "link(1) + 1", "(link(1))", "0 to link(1)", "chance(link(1))")
  expect refusal("x = {formula}") == "1: {link_alone}"
  expect refusal("x[{each("3", "months")}] = link(1)")
    == "1: a link can't be for one month alone, so write `x` or `x[m]`"
}

fn membership(text: Str) -> Membership? { parse(text).formulas[0].membership }

test "any range or chance can end in a link, whatever its name" {
  input = each("1 to 2", "normal(1 to 2)", "uniform(1 to 2)", "chance(1%)", "with to against")
  (word, link) = (each("with", "against"), each("k", "link", "with", "against"))
  expected = Membership { link, is_against: word == "against" }
  expect membership("x = {input} {word} {link}") == expected
  expect membership("x[3] = {input}\n  {word} {link}") == expected
  expect membership("x[t] = {input} {word} {link}[t]") == expected
  expect body("{input} {word} {link}") == body(input) and membership("x = {input}") is none
}

test "only a range or a chance can follow a link, and none can follow two" {
  expect refusal("x = {each("5", "a + b", "link(1)", "if a then 1 else 2")} with k")
    == "1: only a range or a chance can follow a link"
  expect refusal("x = 1 to 2 with k {each("with j", "against k", ", j", "and j", "* 2", "(1)")}")
    == "1: an input can follow just one link, which ends its line"
  expect refusal("x = 1 to 2 with") == "1: expected a name, but the line ends"
}

test "only an input for every month names a link's month, and it's the same month" {
  expect refusal("x[m] = 1 to 2 with {each("w", "w[m - 1]", "w[3]", "w[months]", "w[t]")}")
    == "1: an input for every month needs a monthly link in the same month, as in `w[m]`"
  expect refusal("{each("x", "x[3]")} = 1 to 2 with {each("w[m]", "w[3]")}")
    == "1: only an input for every month can follow a monthly link"
}

fn limits(text: Str) -> Limits { parse(text).formulas[0].limits }

test "a range can have either limit or both, before any link" {
  range = each("1 to 2", "normal(1 to 2)", "(a - 1) to b[3]", "at to least", "most to at")
  (name, link) = each(("x", ""), ("at", "with at"), ("x[3]", "against k"), ("x[at]", "with k[at]"))
  for (written, expected) in [
    ("", Limits {}),
    ("at least -2.5k", Limits { least: -2500.0 }),
    ("at most 100%", Limits { most: 1.0 }),
    ("at least -2\n  at most -1", Limits { least: -2.0, most: -1.0 }),
  ] {
    text = "{name} = {range} {written} {link}"
    expect limits(text) == expected and membership(text) == membership("{name} = {range} {link}")
  }
}

test "only a natural or a normal range can have a limit" {
  formula =
    each("5", "at", "a + b", "uniform(1 to 2)", "chance(1%)", "link(1)", "if a then 1 else 2")
  expect refusal("x = {formula} at {each("least", "most")} 0")
    == "1: only a range can have a limit, and not a `uniform` one"
}

test "a limit is a plain number" {
  limit = each("", "a", "-a", "m", "--3", "+3", "(3)", "3 + 1", "3 ^ 2", "3 to 4", "abs(3)")
  word = each("least", "most")
  expect refusal("a = 3\nx[m] = 1 to 2 at {word} {limit}")
    == "2: a limit has to be a plain number, as in `at {word} 100`"
}

test "limits aren't repeated or out of order" {
  ending = each(
    "at least 0 at least 0",
    "at most 3 at most 4",
    "at most 3 at least 0",
    "at least 0 at most 3 at least 0",
    "with k at most 3",
    "at least 0 with k at most 3",
    "at 3",
  )

  expect refusal("x = 1 to 2 {ending}") == "1: {limits_in_order}"
}

test "the lower limit is below the upper one" {
  (least, most) = each(("3", "0"), ("1", "100%"), ("-0", "0"), ("-1", "-2"))
  expect refusal("x = 1 to 2 at least {least} at most {most}")
    == "1: `at least` has to be below `at most`"
}

test refusal {
  "show"                  => "1: expected a name, but the line ends"
  "show a + 1"            => "1: expected `,` or the end of the line, but found `+`"
  "x"                     => "1: expected `=`, but the line ends"
  "if = 1"                => "1: expected a name, but found `if`"
  "x = 1 +\ny = 2"        => "1: expected a number, a name or `(`, but the line ends"
  "x = (1\n+ 2"           => "2: expected `)`, but the line ends"
  "x = 1\nrent 500"       => "2: expected an operator or the end of the line, but found `rent`"
  "x = if a then 1"       => "1: expected `else`, but the line ends"
  "x = 1 < a < 3"         => "1: comparisons don't chain, so write `a < b and b < c`"
  "x = sqrt(1, 2)"        => "1: `sqrt` takes one value"
  "x = mod(1)"            => "1: `mod` takes two values"
  "x = min(1)"            => "1: `min` takes a monthly name, or several values"
  "x = sum(a, b)"         => "1: `sum` takes a monthly name, as in `sum(sales)`"
  "x = a[m]"              => "1: expected a whole number of months, but found `m`"
  "x[m] = a[m - 0.5]"     => "1: expected a whole number of months, but found `0.5`"
  "x[m + 1] = 1"          => "1: expected `]`, but found `+`"
  "x = negate(1)"         => "1: there's no function called `negate`"
  "x = flat_to_bell(1)"   => "1: there's no function called `flat_to_bell`"
  "x = max(1, 2, abs(3))" => "accepted"
}

test "deep nesting is refused, but a long sum isn't" {
  opener = each("(", "-", "not ", "2^", "if 1 then 1 else ")
  expect refusal("x = {opener.repeat(600)}1") == "1: this formula is nested too deeply"
  expect refusal("x = 1{" + 1".repeat(5000)}") == "accepted"
}
