import ./value { Value }

// The value of each cell, or why the sheet is refused.
fn outcome(text: Str) -> Text {
  plan = build(syntax.parse(text)) catch mistake { return "{mistake.line}: {mistake.message}" }
  values = plan.steps.evaluate()
  plan.cells.map(cell => "{cell.name}={shown(values[cell.step])}").join(" ")
}

fn shown(cell: Value) -> Text {
  match cell {
    :number(x) => "{x}"
    :invalid(fault) => "{fault.reason.name}@{fault.line}"
  }
}

test "formulas can be in any order" {
  expect outcome("c = a * b\nb = a + 1\na = 2") == "c=6 b=3 a=2"
  expect outcome("a = 10 - 3 - 2\nb = 12 / 3 / 2\nc = max(a, 9, b)") == "a=5 b=2 c=9"
}

test "conditions are 1 or 0, and stop at the part that settles them" {
  expect outcome("a = 5 and 2\nb = 0 or 7\nc = not 3\nd = 1 and 0") == "a=1 b=1 c=0 d=0"
  expect outcome("a = 0 and 1 / 0\nb = 1 or 1 / 0\nc = 1 / 0 or 1")
    == "a=0 b=1 c=division_by_zero@3"
}

test "an invalid value is traced to where it began, and only spoils what uses it" {
  expect outcome("a = b * 0\nb = sqrt(-1)\nc = if 1 < 2 then 3 else b")
    == "a=negative_root@2 b=negative_root@2 c=3"
}

test "circular definitions are refused, even through a branch that's never taken" {
  expect outcome("a = a") == "1: circular definition: a -> a"
  expect outcome("z = b\na = b + 1\nb = 2 * c\nc = a") == "3: circular definition: b -> c -> a -> b"
  expect outcome("a = if 1 then 2 else a") == "1: circular definition: a -> a"
}

test "a name is defined exactly once" {
  expect outcome("a = 1\nb = c") == "2: `c` isn't defined"
  expect outcome("a = 1\n\na = 2") == "3: `a` is already defined on line 1"
}

type Few = Int where 0 <= it < 5

test "a sheet is refused exactly when its names go round in a circle" (uses: List<(Few, Few)>) {
  var formulas = List.filled_by(5, i => "x{i} = 1"), reaches = [[false; 5]; 5]
  for (user, used) in uses {
    formulas[user].add(" + x{used}")
    reaches[user][used] = true
  }

  for via in 0..5 {
    for from in 0..5 {
      for to in 0..5 {
        if reaches[from][via] and reaches[via][to] { reaches[from][to] = true }
      }
    }
  }

  is_circular = [0, 1, 2, 3, 4].any(i => reaches[i][i])
  expect outcome(formulas.join("\n")).contains("circular definition") == is_circular
}
