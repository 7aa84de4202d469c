import random
import ./engine { Engine }
import ./leaning
import ./plain
import ./plan { Plan }
import ./value { Unary, Value }

fn agrees(in_lane: F64, alone: Value) -> Bool {
  if alone is :number(x) { in_lane.bits() == x.bits() } else { not in_lane.is_finite() }
}

// The outputs are the first `count` cells. With few of them, more values stay in the accumulator.
fn check_against_replays(sheet: Str, count: Size) {
  check_plan_against_replays(Plan.of(sheet), count)
}

fn check_plan_against_replays(planned: Plan, count: Size) {
  outputs = planned.cell_steps.first_items(count)
  program = compile(planned.steps, outputs.map(step => Output { step }))
  alone = List.filled_by(lanes.width, lane => planned.steps.evaluate(5, 301 + lane))

  var engine = Engine.new(program, 5), recorded = List<Size>()
  engine.run(1, (_, _, _) => {})  // What the rows held before mustn't show through.
  engine.run(301, (output, _, row) => {
    recorded.push(output)
    for lane, x in row { expect agrees(x, alone[lane][outputs[output]]) }
  })

  expect recorded.sorted() == List.filled_by(outputs.size, i => i)
}

// In some trials each is zero, negative, positive, NaN, or either infinity.
const odd_inputs = """
  p = uniform(-3 to 4)
  q = uniform(-3 to 4)
  a = if p < -2 then sqrt(p) else if p > 3 then (p - 3.5) / 0 else round(p)
  b = if q < -2 then sqrt(q) else if q > 3 then (q - 3.5) / 0 else round(q) / 2
  """

const operands = ["a", "b", "p", "2", "0", "(1 / 0)"]

test "a binary operation gives each lane its replay's result, and hides no invalid value" {
  (op, left) = (each("+ - * / ^ < <= > >= == != and or min max mod".words().list()), each(operands))
  for right in operands {
    formula = if op is "min" | "max" | "mod" {
      "{op}({left}, {right})"
    } else {
      "{left} {op} {right}"
    }

    check_against_replays("y = {formula}\n{odd_inputs}", 1)
  }
}

test "whole powers, in any order, give each lane its replay's result" {
  exponent = each("m", "(41 - m)", "(m - 3)", "(m * m * m)", "(m / 2)")
  check_against_replays(
    "y = sum(x)\nmonths = 40\nx[m] = (1 + b / 1k) ^ {exponent}\n{odd_inputs}",
    50,
  )
}

// Not all of these can be written in a sheet.
test "a unary operation gives each lane its replay's result, and hides no invalid value" {
  var planned = Plan.of("y = a\n{odd_inputs}")
  planned.cell_steps[0] = planned.steps.add(:unary(each(Unary.all), planned.cell_steps[0], 1))
  check_plan_against_replays(planned, 1)
}

const conditions = [
  "a", "b", "0 > a", "a > 1", "a > 0", "a >= 0", "a < 0", "a <= 0", "a == 0", "a != 0",
]

test "a lane only sees the branch that it takes" {
  formula = "if {each(conditions)} then {each(operands)} else {each(operands)}"
  check_against_replays("y = {formula}\n{odd_inputs}", 1)
}

test "months, constants and inputs with uncertain ends give each lane its replay's result" {
  sheet = """
    months = 20
    total = sum(size)
    x = -1 to 4
    same = x
    never = 1 / 0
    wins = chance(40%)
    masked = if x > 0 then sqrt(x) else if wins then never else x * x
    growth[m] = 0.9 to (1.5 + x)
    size[0] = uniform(1 to 2)
    size[m] = size[m - 1] * growth[m] + masked
    """
  check_against_replays(sheet, each(1, 2, 100))
}

// Returns how many rows it needs, and whether it draws anything.
fn needs_of_first_cell(sheet: Str) -> (Size, Bool) {
  planned = Plan.of(sheet)
  program = compile(planned.steps, [Output { step: planned.cell_steps[0] }])
  (program.row_count, program.tasks.any(task => task is :draw(_)))
}

test "what no output needs isn't run" {
  expect needs_of_first_cell("x = 2 * 3\ny = 1 to 2") == (1, false)
}

test "a long recurrence needs only a few rows, besides a batch of draws" {
  recurrence = "months = 500\nx[0] = 1\ngrowth[m] = 0.9 to 1.1\nx[m] = growth[m] * x[m - 1]"
  answer = each("y = sum(x)", "y = x[months]", "y = sum(x) + max(growth)")
  expect needs_of_first_cell("{answer}\n{recurrence}").0 < batch_size + 10
}

// Every cell is an output, and every other one is ranked. Each input is pinned both ways.
fn check_versions(sheet: Str) {
  var planned = Plan.of(sheet)
  var outputs = List<Output>()
  for i, step in planned.cell_steps { outputs.push(Output { step, is_ranked: i % 2 == 0 }) }
  lines = planned.steps.inputs_of(planned.cell_steps[0])
  planned.steps = leaning.for_pins(planned.steps, edit outputs, lines)
  var lineup = Lineup.of([])
  for line in lines { lineup.add(line, is_monthly: true) }
  program = compile(planned.steps, outputs, lineup)
  var engine = Engine.new(program, 5, :in_group(9)), rows = Map<(Size, Version), lanes.Lanes>()
  engine.run(129, (output, version, row) => {
    expect not rows.has((output, version))
    rows[(output, version)] = row
  })

  for lane in 0..lanes.width by 9 {
    alone = planned.steps.evaluate(5, 129 + lane)
    for i, output in outputs {
      row = rows.get((i, unpinned)) else panic("every output is recorded")
      expect agrees(row[lane], alone[output.step])
    }
  }

  for i, output in outputs {
    for version in 1..=2 * lines.size {
      (line, is_by_group) = (lines[(version - 1) / 2], version % 2 == 1)
      row = rows.get((i, version)) else {
        expect not output.is_ranked or not planned.steps.inputs_of(output.step).has(line)
        continue
      }

      for lane in 0..lanes.width by 9 {
        (pinned, answer) = if is_by_group {
          plain.with_pin(planned.steps, output.step, line, 9)
        } else {
          plain.with_cluster_pin(planned.steps, output.step, line, 5, 129 + lane)
        }

        expect agrees(row[lane], pinned.evaluate(5, 129 + lane)[answer])
      }
    }
  }
}

test "a version gives the results of the sheet with that input pinned" {
  formula = each(
    "a + b",
    "a / b",
    "a ^ b",
    "mod(a, b)",
    "exp(a) * min(b, p)",
    "if a then b else q",
    "if a > 0 then a * q else b",
  )
  check_versions("y = {formula}\n{odd_inputs}")
}

test "a version that pins a link or a member gives the results of the sheet pinned so" {
  strength = each("0%", "60%", "100%")
  sheet = """
    y = a * b + c + d + k + sum(x)
    k = link({strength})
    a = 1 to 9 with k
    b = uniform(a to 5) against k
    c = chance(30%) with k
    d = chance(w[1]) against k
    months = 9
    w[m] = link({strength})
    x[m] = -1 to 1 against w[m]
    """
  check_versions(sheet)
  check_against_replays(sheet, each(1, 100))
}

test "a version that pins a limited range, or its ends, gives the results of the sheet pinned so" {
  sheet = """
    y = a + b + sum(c) + (if d then e else 0)
    k = link({each("0%", "60%", "100%")})
    a = 1 to 9 at least 0.5 at most 9.000001
    b = normal(-1 to a) at least -2 at most 6 against k
    months = 3
    c[m] = (b - m) to a at least -4 at most 12
    d = chance(e)
    e = 60% to 95% at most 100% with k
    """
  check_versions(sheet)
  check_against_replays(sheet, each(1, 100))
}

test "one power of a base may be ranked while another is only watched" {
  formulas = each(
    "y = g ^ 2\nwatched = g ^ 3",
    "y = g ^ 2 + g ^ 4\nwatched = g ^ 3",
    "y = g\nwatched = g ^ 3\nranked = g ^ 2",
  )
  check_versions("{formulas}\ng = a * b\na = 1 to 2\nb = 1 to 2")
}

// It favors what the compiler has a shortcut for: whole powers, tests of a sign, and constants.
fn any_formula(edit rng: random.Rng, names: [Text], depth: Int) -> Text {
  name = names[rng.below(names.size)]
  if depth == 0 {
    return if rng.below(4) > 0 { name } else { ["0", "2", "0.5", "1e300", "(1 / 0)"][rng.below(5)] }
  }

  a = any_formula(edit rng, names, depth - 1)
  b = any_formula(edit rng, names, rng.below(depth))
  comparison = ["<", "<=", ">", ">=", "==", "!="][rng.below(6)]
  functions = Unary.all.filter(op => op.is_function())
  match rng.below(9) {
    0 => "{functions[rng.below(functions.size)].name}(-{a})"
    1 => "{["min", "max", "mod"][rng.below(3)]}({b}, {a})"
    2 => "({a} + {name} ^ {1 + rng.below(4)})"
    3 => "(if {name} {comparison} 0 then {a} else {b})"
    4 => "(if {a} then {b} else {any_formula(edit rng, names, 0)})"
    5 => "({a} {comparison} {b})"
    else => "({a} {["+", "-", "*", "/", "^"][rng.below(5)]} {b})"
  }
}

test "every version of a random sheet gives the results of its replays" (seed: u64) {
  var rng = random.new(seed), names: List<Text> = ["p", "q", "r", "g"]
  var sheet = "y = g + r\np = uniform(-3 to 4)\nq = 0.5 to 900\nr = chance(50%)\ng = p * q"
  for i in 0..7 {
    sheet.add("\nv{i} = {any_formula(edit rng, names, rng.below(4))}")
    names.push("v{i}")
  }

  check_versions(sheet)
}

test "versions keep their values from one block to the next" {
  var sheet = "y = sum(x) + max(x)\nmonths = 12\nx[0] = 1 to 2\nnoise[m] = 0.9 to (1 + rate)\n"
  sheet.add("rate = 1% to 20%\nx[m] = x[m - 1] * noise[m] + (1 + rate) ^ m")
  for i in 1..=8 { sheet.add(" + (if z{i} then m else {i})") }
  for i in 1..=8 { sheet.add("\nz{i} = chance(50%)") }
  check_versions(sheet)
}

test "a block ends where a month does, and not in the middle of one" {
  var sheet =
    "y = sum(c)\nmonths = 30\na[m] = total * m\nb[m] = a[m] * a[m] + a[m]\nc[m] = b[m] - a[m]"
  sheet.add("\ntotal = 0")
  for i in 1..=10 { sheet.add(" + x{i}") }
  for i in 1..=10 { sheet.add("\nx{i} = 1 to 2") }
  planned = Plan.of(sheet)
  answer = planned.cell_steps[0]
  needed = forms.needed_for(planned.steps, [answer])
  found = blocks(
    planned.steps,
    needed,
    Reach.of(planned.steps, [answer], planned.steps.inputs_of(answer)),
  )

  expect found.size > 4 and found.flat_map(block => copy block) == needed

  // Line 1 is the sum over the months. Just as little is carried before the first and in the last.
  for block in found[1..found.size - 2] {
    last = block.map(id => planned.steps.list[id]).last_where(step => step is not :number(_))
    expect last is some(:binary(:add, _, _, 1))
  }
}

// For a pass that ranks all the answers, and pins the first one's inputs.
fn rows_to_rank(sheet: Str) -> Size {
  planned = Plan.of(sheet)
  var outputs =
    planned.answers.map(cells => Output { step: planned.cell_steps[cells[0]], is_ranked: true })
  lines = planned.steps.inputs_of(outputs[0].step)
  pinnable = leaning.for_pins(planned.steps, edit outputs, lines)
  compile(pinnable, outputs, Lineup.of(lines)).row_count
}

// Each member has a value for each pin, so holding them all would take 10,000 rows.
test "a ranking holds only a few members at once, wherever the sheet uses them" {
  names = List.filled_by(100, i => "p{i}")
  totals = "total = {names.reversed().join(" + ")}\nworst = max({names.reversed().join(", ")})"
  members = names.map(name => "{name} = 100 to 200 with k").join("\n")
  sheet = each("{members}\n{totals}", "{totals}\n{members}")
  expect rows_to_rank("{sheet}\nk = link(50%)\nshow total, worst") < 1500
}

test "a ranking holds only a few months of a monthly link at once" {
  sheet = """
    months = 500
    w[m] = link(60%)
    a[m] = 1 to 2 with w[m]
    b[m] = chance(20%) against w[m]
    y = sum(a) + sum(b)
    """
  expect rows_to_rank(sheet) < 200
}
