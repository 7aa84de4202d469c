import random
import ./plan { Plan }

// `total` has 60 terms, which nearly cancel.
fn with_long_sum(formula: Str) -> Plan {
  var sheet = "y = {formula}\nrate = 0.5 to 2\nwins = chance(50%)\ntotal = 7"
  for i in 1..=60 { sheet.add(" {if i % 5 < 2 { "+" } else { "-" }} x{i}") }
  for i in 1..=60 {
    sheet.add("\nx{i} = uniform({if i % 5 < 2 { "3e9 to 3.1e9" } else { "2e9 to 2.1e9" }})")
  }

  Plan.of(sheet)
}

fn regrouped(planned: Plan) -> Regrouped? {
  answer = planned.cell_steps[0]
  regroup(planned.steps, [answer], planned.steps.inputs_of(answer))
}

test "an estimate is within its error of the answer, and the error is small" {
  planned = with_long_sum(
    each(
      "total",
      "total * rate",
      "total * total - total",
      "abs(-total) / rate",
      "max(total, 0) + min(rate, total)",
      "if wins then total else rate",
    )
  )

  found = regrouped(planned) else panic("it's worth it")
  estimate = found.estimates[0] else panic("it's the only answer")
  expect estimate.error < estimate.size * 1e-9

  var differing = 0
  for trial in 1..=200 {
    values = found.steps.evaluate(1, trial)
    (:number(exact), :number(near)) =
      (values[planned.cell_steps[0]], values[estimate.step]) else panic("both are valid")
    expect (exact - near).abs() <= estimate.error and exact.abs() <= estimate.size
    differing += Int(exact != near)
  }

  expect differing > 0
}

test "there's no estimate of what can jump, overflow or be invalid" {
  formula = each(
    "total > 0",
    "floor(total)",
    "if total then 1 else 2",
    "rate / total",
    "total * 1e285",
    "total + sqrt(rate - 1)",
  )

  expect regrouped(with_long_sum(formula)) is none
}

test "a sum is left alone if it's short, or if each pin changes all its terms" {
  sheet = "months = 100\nrate = 0.5 to 2\nx[m] = rate * m\na = 1 to 2\nb = 1 to 2"
  formula = each("sum(x)", "a + b + rate")
  expect regrouped(Plan.of("y = {formula}\n{sheet}")) is none
}

test "the error holds for terms of any sizes, and formulas that magnify it" (seed: u64) {
  var rng = random.new(seed), inputs = ""
  formulas = ["total", "total * 1e9", "total / 1e-9", "(total - x1) * 1e6", "max(total, 0) - x1"]
  var sheet = "y = {formulas[rng.below(formulas.size)]}\ntotal = x1"
  for i in 1..=60 {
    if i > 1 { sheet.add(" {["+", "-"][rng.below(2)]} x{i}") }
    decade = if rng.below(12) == 0 { 16 } else { rng.below(6) - 3 }
    inputs.add("\nx{i} = uniform(1e{decade} to 1.001e{decade})")
  }

  planned = Plan.of(sheet + inputs)
  found = regrouped(planned) else panic("it's worth it")
  estimate = found.estimates[0] else panic("it's the only answer")
  for trial in 1..=20 {
    values = found.steps.evaluate(seed, trial)
    (:number(exact), :number(near)) =
      (values[planned.cell_steps[0]], values[estimate.step]) else panic("both are valid")
    expect (exact - near).abs() <= estimate.error and exact.abs() <= estimate.size
  }
}
