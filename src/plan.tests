import ./value { Value }

// The value of each cell, or why the sheet is refused.
fn outcome(text: Str) -> Text {
  plan = build(syntax.parse(text)) catch mistake { return "{mistake.line}: {mistake.message}" }
  values = plan.steps.evaluate(1, 1)
  plan.cells.map(cell => "{cell.name}={shown(values[cell.step])}").join(" ")
}

fn shown(cell: Value) -> Text {
  match cell {
    :number(x) => "{x}"
    :invalid(fault) => "{fault.reason.name}@{fault.line}"
  }
}

test "formulas can be in any order" {
  expect outcome("c = a * b\nb = a + 1\na = 2") == "c=6 b=3 a=2"
  expect outcome("a = 10 - 3 - 2\nb = 12 / 3 / 2\nc = max(a, 9, b)") == "a=5 b=2 c=9"
}

test "conditions are 1 or 0, and stop at the part that settles them" {
  expect outcome("a = 5 and 2\nb = 0 or 7\nc = not 3\nd = 1 and 0") == "a=1 b=1 c=0 d=0"
  expect outcome("a = 0 and 1 / 0\nb = 1 or 1 / 0\nc = 1 / 0 or 1")
    == "a=0 b=1 c=division_by_zero@3"
}

test "an invalid value is traced to where it began, and only spoils what uses it" {
  expect outcome("a = b * 0\nb = sqrt(-1)\nc = if 1 < 2 then 3 else b")
    == "a=negative_root@2 b=negative_root@2 c=3"
}

test "circular definitions are refused, even through a branch that's never taken" {
  expect outcome("a = a") == "1: circular definition: a -> a"
  expect outcome("z = b\na = b + 1\nb = 2 * c\nc = a") == "3: circular definition: b -> c -> a -> b"
  expect outcome("a = if 1 then 2 else a") == "1: circular definition: a -> a"
}

test "a name is defined exactly once" {
  expect outcome("a = 1\nb = c") == "2: `c` isn't defined"
  expect outcome("a = 1\n\na = 2") == "3: `a` is already defined on line 1"
}

// The first cell's value in each of 10,000 trials, all of which have to be valid.
fn draws(text: Str) -> List<F64> {
  plan = build(syntax.parse(text))
  List.filled_by(10_000, i => {
    :number(x) = plan.steps.evaluate(1, i + 1)[plan.cells[0].step] else panic("an invalid trial")
    x
  })
}

// The margin is four standard errors.
fn has_share_below(xs: [F64], limit: F64, share: F64) -> Bool {
  seen = F64(xs.count(x => x < limit)) / F64(xs.size)
  (seen - share).abs() <= 4.0 * (share * (1.0 - share) / F64(xs.size)).sqrt()
}

test "a range has 5% below its low, 5% above its high, and the right middle" {
  (range, low, middle, high) = each(
    ("1 to 100", 1.0, 10.0, 100.0),
    ("-100 to -1", -100.0, -10.0, -1.0),
    ("0 to 100", 0.0, 50.0, 100.0),
    ("-100 to 0", -100.0, -50.0, 0.0),
    ("-10 to 30", -10.0, 10.0, 30.0),
    ("normal(1 to 99)", 1.0, 50.0, 99.0),
  )

  xs = draws("x = {range}")
  expect has_share_below(xs, low, 0.05) and has_share_below(xs, high, 0.95)
  expect has_share_below(xs, middle, 0.5)
}

test "uniform ranges and chances" {
  xs = draws("x = uniform(2 to 6)")
  expect xs.all(x => 2.0 <= x <= 6.0) and has_share_below(xs, 3.0, 0.25)
  expect has_share_below(draws("x = chance(30%)"), 0.5, 0.7)
  expect has_share_below(draws("x = chance(p)\np = uniform(0 to 40%)"), 0.5, 0.8)
  expect outcome("a = chance(0)\nb = chance(1)\nc = 0.1 to 0.1") == "a=0 b=1 c=0.1"
}

test "a range or a chance that makes no sense is invalid" {
  expect outcome("a = 2 to 1\nb = chance(30)\nc = chance(-1%)")
    == "a=backward_range@1 b=bad_chance@2 c=bad_chance@3"
}

test "a name has one value within a trial, and two names have two" {
  expect draws("zero = x - x\nx = 1 to 1000").all(x => x == 0.0)
  expect draws("zero = y - x\ny = x\nx = -5 to 5").all(x => x == 0.0)
  expect draws("gap = y - x\ny = 1 to 9\nx = 1 to 9").all(x => x != 0.0)
}

test "other lines don't change an input's luck" {
  expect draws("y = x\nx = 1 to 9") == draws("y = x\nother = 1 to 9\n\nx = 1 to 9")
}

type Few = Int where 0 <= it < 5

test "a sheet is refused exactly when its names go round in a circle" (uses: List<(Few, Few)>) {
  var formulas = List.filled_by(5, i => "x{i} = 1"), reaches = [[false; 5]; 5]
  for (user, used) in uses {
    formulas[user].add(" + x{used}")
    reaches[user][used] = true
  }

  for via in 0..5 {
    for from in 0..5 {
      for to in 0..5 {
        if reaches[from][via] and reaches[via][to] { reaches[from][to] = true }
      }
    }
  }

  is_circular = [0, 1, 2, 3, 4].any(i => reaches[i][i])
  expect outcome(formulas.join("\n")).contains("circular definition") == is_circular
}
