import ./sheets { first_values, has_share_below, outcome }
import ./luck

test "formulas can be in any order" {
  expect outcome("c = a * b\nb = a + 1\na = 2") == "c=6 b=3 a=2"
  expect outcome("a = 10 - 3 - 2\nb = 12 / 3 / 2\nc = max(a, 9, b)") == "a=5 b=2 c=9"
}

test "conditions are 1 or 0, and stop at the part that settles them" {
  expect outcome("a = 5 and 2\nb = 0 or 7\nc = not 3\nd = 1 and 0") == "a=1 b=1 c=0 d=0"
  expect outcome("a = 0 and 1 / 0\nb = 1 or 1 / 0\nc = 1 / 0 or 1")
    == "a=0 b=1 c=division_by_zero@3"
}

test "an invalid value is traced to where it began, and only spoils what uses it" {
  expect outcome("a = b * 0\nb = sqrt(-1)\nc = if 1 < 2 then 3 else b")
    == "a=negative_root@2 b=negative_root@2 c=3"
}

test "circular definitions are refused, even through a branch that's never taken" {
  expect outcome("a = a") == "1: circular definition: a -> a"
  expect outcome("z = b\na = b + 1\nb = 2 * c\nc = a") == "3: circular definition: b -> c -> a -> b"
  expect outcome("a = if 1 then 2 else a") == "1: circular definition: a -> a"
}

test "a name is defined exactly once" {
  expect outcome("a = 1\nb = c") == "2: `c` isn't defined"
  expect outcome("a = 1\n\na = 2") == "3: `a` is already defined on line 1"
}

test "a range has 5% below its low, 5% above its high, and the right middle" {
  (range, low, middle, high) = each(
    ("1 to 100", 1.0, 10.0, 100.0),
    ("-100 to -1", -100.0, -10.0, -1.0),
    ("0 to 100", 0.0, 50.0, 100.0),
    ("-100 to 0", -100.0, -50.0, 0.0),
    ("-10 to 30", -10.0, 10.0, 30.0),
    ("normal(1 to 99)", 1.0, 50.0, 99.0),
  )

  xs = first_values("x = {range}")
  expect has_share_below(xs, low, 0.05) and has_share_below(xs, high, 0.95)
  expect has_share_below(xs, middle, 0.5)
}

test "a uniform range is even between its ends, and a chance is yes as often as its odds say" {
  xs = first_values("x = uniform(2 to 6)")
  expect xs.all(x => 2.0 <= x <= 6.0) and has_share_below(xs, 3.0, 0.25)
  expect has_share_below(first_values("x = chance(30%)"), 0.5, 0.7)
  expect has_share_below(first_values("x = chance(p)\np = uniform(0 to 40%)"), 0.5, 0.8)
  expect outcome("a = chance(0)\nb = chance(1)\nc = 0.1 to 0.1") == "a=0 b=1 c=0.1"
}

test "a range or a chance that makes no sense is invalid" {
  expect outcome("a = 2 to 1\nb = chance(30)\nc = chance(-1%)")
    == "a=backward_range@1 b=bad_chance@2 c=bad_chance@3"
}

test "a name has one value within a trial, and two names have two" {
  expect first_values("zero = x - x\nx = 1 to 1000").all(x => x == 0.0)
  expect first_values("zero = y - x\ny = x\nx = -5 to 5").all(x => x == 0.0)
  expect first_values("gap = y - x\ny = 1 to 9\nx = 1 to 9").all(x => x != 0.0)
}

test "other lines don't change an input's luck" {
  expect first_values("y = x\nx = 1 to 9") == first_values("y = x\nother = 1 to 9\n\nx = 1 to 9")
}

test "a recurrence runs forward from its starting value" {
  expect outcome("months = 3\nx[m] = 2 * x[m - 1] + m\nx[0] = 1") == "x[0]=1 x[1]=3 x[2]=8 x[3]=19"
  expect outcome("months = 2\nf[-1] = 1\nf[0] = 1\nf[t] = f[t - 1] + f[t - 2]")
    == "f[-1]=1 f[0]=1 f[1]=2 f[2]=3"
}

test "a recurrence can run backward, and one month can have its own formula" {
  expect outcome("months = 3\nx[m] = x[m + 1] / 2\nx[months] = 8") == "x[3]=8 x[1]=2 x[2]=4"
}

test "monthly formulas can feed each other, and use totals" {
  expect outcome("months = 2\na[m] = b[m - 1] + 1\nb[m] = a[m] * 2\nb[0] = 0\nend = b[months]")
    == "b[0]=0 end=6 a[1]=1 b[1]=2 a[2]=3 b[2]=6"
  expect outcome("months = 2\nx[0] = 99\nx[m] = 2 * m - 1\nshare[m] = x[m] / sum(x)")
    == "x[0]=99 x[1]=1 share[1]=0.25 x[2]=3 share[2]=0.75"
  expect outcome("months = 3\na = mean(x)\nb = min(x)\nc = max(x)\nx[m] = m ^ 3")
    .starts_with("a=12 b=1 c=27 ")
}

test "a missing month only matters where it's used" {
  expect outcome("months = 2\nx[m] = if m > 1 then x[m - 1] + 1 else 5") == "x[1]=5 x[2]=6"
  expect outcome("months = 1\nx[m] = m > 1 and x[m - 1]") == "x[1]=0"
  expect outcome("months = 1\nx[m] = if 1 then x[m - 1] else 5") == "x[1]=no_such_month@2"
  expect outcome("months = 2\nx[m] = x[m - 1]")
    == "2: `x[0]` isn't defined, so give it a line of its own, such as `x[0] = 0`"
}

test "a total that lacks a month only matters where it's used" {
  expect outcome("months = 2\nx[1] = 3\ny = if 0 then sum(x) else 5") == "x[1]=3 y=5"
  expect outcome("months = 2\nx[1] = 3\ny = if 1 then sum(x) else 5") == "x[1]=3 y=no_such_month@3"
}

test "a total is its months written out, wherever it stands and whichever are missing" {
  var sheet = "months = 3\nx[0] = 9\n"
  for month in 1..=3 {
    if each(true, false) { sheet.add("x[{month}] = {month * month}\n") }
  }

  (total, written_out) = each(
    ("sum(x)", "(x[1] + x[2] + x[3])"),
    ("mean(x)", "((x[1] + x[2] + x[3]) / 3)"),
    ("min(x)", "min(x[1], x[2], x[3])"),
    ("max(x)", "max(x[1], x[2], x[3])"),
  )

  sheet.add(
    each(
      "y = ?",
      "y = if ? then 1 else 2",
      "y = if 0 then ? else 2",
      "y = if 0 then 1 else ?",
      "y = 0 and ?",
      "y = 0 or ?",
      "y = (if 0 then ? else 2) + ?",
    )
  )

  expect outcome(sheet.replace("?", total)) == outcome(sheet.replace("?", written_out))
}

test "a circle through the months is refused" {
  expect outcome("months = 2\nx[m] = x[m] + 1") == "2: circular definition: x[1] -> x[1]"
  expect outcome("months = 2\nall = sum(x)\nx[m] = all")
    == "2: circular definition: all -> x[1] -> all"
}

test "a monthly input is drawn afresh each month, and any other keeps its value" {
  expect first_values("gap = x[1] - x[2]\nmonths = 2\nx[m] = 1 to 9").all(x => x != 0.0)
  expect first_values("gap = x[1] - x[2]\nmonths = 2\nx[m] = y\ny = 1 to 9").all(x => x == 0.0)
}

// The margin is four standard errors of real draws, and one more for rounding.
test "a monthly input's pins are spread as its draws are, even far into the tails" (
  name: u16,
  extra_months: u8,
) {
  sheet = "y = sum(x{name})\nmonths = {1 + Int(extra_months)}\nx{name}[m] = uniform(0 to 1)"
  plan = Plan.of(sheet)
  var pins = List<F64>()
  for step in plan.steps.with_turns(plan.steps.turns_for(plan.cell_steps[0])).list {
    :draw(draw) = step else continue
    for group in 0..luck.group_count { pins.push(draw.pinned_in(group)) }
  }

  for share in [0.001, 0.005, 0.008, 0.02, 0.05, 0.3] {
    expected = share * F64(pins.size)
    for seen in [pins.count(x => x < share), pins.count(x => x > 1.0 - share)] {
      expect (F64(seen) - expected).abs() <= 1.0 + 4.0 * (expected * (1.0 - share)).sqrt()
    }
  }
}

test "the answers are those after show, or else the last formula" {
  sheet = "months = 2\nx[m] = m\nx[0] = 0\ny = 1"
  expect answers(sheet) == ["y"]
  expect answers("show x[months], y\n{sheet}\nshow x") == ["x[2]", "y", "x[0] x[1] x[2]"]
}

fn answers(text: Str) -> List<Text> {
  plan = Plan.of(text)
  plan.answers.map(answer => answer.map(id => plan.layout.cells[id].title()).join(" "))
}

test outcome {
  "months = 4\nx[n] = 1\nn = 3"         => "2: `n` can't stand for the month, since it's defined on line 3"
  "# nothing"                           => "1: the sheet has no formulas"
  "x = 1\nshow y"                       => "2: `y` isn't defined"
  "x[m] = 1"                            => "1: say how many months there are, as in `months = 12`"
  "months = 0"                          => "1: `months` has to be a whole number from 1 up, as in `months = 12`"
  "months = 12_000.5"                   => "1: `months` can't be over 12,000"
  "months = 3B"                         => "1: `months` can't be over 12,000"
  "months = 1e300"                      => "1: `months` can't be over 12,000"
  "months = 2\nx[20270] = 1"            => "x[20270]=1"
  "months = 1 to 5"                     => "1: `months` has to be a whole number from 1 up, as in `months = 12`"
  "x[1] = 1\ny = x"                     => "2: `x` is monthly, so say which month, as in `x[1]`"
  "x = 1\ny = x[1]"                     => "2: `x` isn't monthly"
  "x = 1\nx[1] = 2"                     => "2: `x` is already defined on line 1"
  "x[1] = 2\nx = 1"                     => "2: `x` is already defined on line 1"
  "months = 2\nx[2] = 1\nx[months] = 1" => "3: `x[2]` is already defined on line 2"
  "months = 2\nx[m] = 1\nx[t] = 1"      => "3: `x[t]` is already defined on line 2"
}

test "a member has to name a link of the right kind" {
  (member, refusal) = each(
    ("x = 1 to 2 with nothing", "`nothing` isn't defined"),
    ("x = 1 to 2 with same", "`same` isn't a link, such as `link(50%)`"),
    ("x = 1 to 2 with x", "`x` isn't a link, such as `link(50%)`"),
    ("x = 1 to 2 with w", "`w` is monthly, so only an input for every month can follow it"),
    ("x[1] = 1 to 2 with w", "`w` is monthly, so only an input for every month can follow it"),
    ("x[m] = 1 to 2 with k[m]", "`k` isn't monthly"),
    ("x[m] = 1 to 2 with k[m]\nx[1] = 0\nx[2] = 0", "`k` isn't monthly"),
    ("x[m] = 1 to 2 with w[m]", "`w[2]` isn't a link, since it has its own formula on line 5"),
  )

  sheet = "months = 2\nk = link(50%)\nsame = k\nw[m] = link(50%)\nw[2] = 0.9"
  expect outcome("{sheet}\n{member}") == "6: {refusal}"
}

// Each of three months has the link, a member, and a formula that uses one month's formula or
// member.
test "a chance is refused exactly when its odds lead to its own month of its link" {
  (strength, first) = (each("0%", "1%"), each(1..=3))
  (second, is_member, last) = (each(1..=3), each(true, false), each(1..=3))
  sheet = """
    months = 3
    w[m] = link({strength})
    x[m] = uniform(0 to 1) against w[m]
    late[m] = chance(odds[m]) with w[m]
    odds[m] = 50%
    odds[{first}] = if 1 then y[{second}] else 0 * {if is_member { "x" } else { "w" }}[{last}]
    y[m] = uniform(0 to x[m]) with other[m]
    other[m] = link(50%)
    """
  is_refused = strength != "0%" and (second == first or last == first)
  expect outcome(sheet).starts_with("4: `late[{first}]` can't follow `w[{first}]`") == is_refused
  expect outcome(sheet).contains("late[3]=") != is_refused
}

test "odds lead to a link through a total, a condition or another chance" {
  odds = each("mean(x)", "0 and x[2]", "1 or w[2]", "z[2]", "(0 * x[2]) ^ 0")
  sheet = """
    months = 2
    late[m] = chance(if m == 2 then p else 0) with w[m]
    p = {odds}
    w[m] = link(100%)
    x[m] = uniform(0 to 1) with w[m]
    z[m] = chance(50%) against w[m]
    """
  expect outcome(sheet).starts_with("2: `late[") and outcome(sheet).contains("can't follow")
}

type Few = Int where 0 <= it < 5

test "a sheet is refused exactly when its names go round in a circle" (uses: List<(Few, Few)>) {
  var formulas = List.filled_by(5, i => "x{i} = 1"), reaches = [[false; 5]; 5]
  for (user, used) in uses {
    formulas[user].add(" + x{used}")
    reaches[user][used] = true
  }

  for via in 0..5 {
    for from in 0..5 {
      for to in 0..5 {
        if reaches[from][via] and reaches[via][to] { reaches[from][to] = true }
      }
    }
  }

  is_circular = [0, 1, 2, 3, 4].any(i => reaches[i][i])
  expect outcome(formulas.join("\n")).contains("circular definition") == is_circular
}
