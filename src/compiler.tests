import ./engine { Engine }
import ./plan
import ./syntax
import ./value { Unary, Value }

fn agrees(in_lane: F64, alone: Value) -> Bool {
  if alone is :number(x) { in_lane == x } else { not in_lane.is_finite() }
}

// The outputs are the first `count` cells. With few of them, more values stay in the accumulator.
fn check_against_replays(sheet: Str, count: Size) {
  planned = plan.build(syntax.parse(sheet))
  outputs = planned.cell_steps.first_items(count)
  program = compile(planned.steps, outputs)
  alone = List.filled_by(lanes.width, lane => planned.steps.evaluate(5, 301 + lane))

  var engine = Engine.new(program, 5), recorded = List<Size>()
  engine.run(1, (_, _) => {})  // What the rows held before mustn't show through.
  engine.run(301, (output, row) => {
    recorded.push(output)
    for lane, x in row { expect agrees(x, alone[lane][outputs[output]]) }
  })

  expect recorded.sorted() == List.filled_by(outputs.size, i => i)
}

// In some trials each is zero, negative, positive, NaN, or either infinity.
const odd_inputs = """
  p = uniform(-3 to 4)
  q = uniform(-3 to 4)
  a = if p < -2 then sqrt(p) else if p > 3 then (p - 3.5) / 0 else round(p)
  b = if q < -2 then sqrt(q) else if q > 3 then (q - 3.5) / 0 else round(q) / 2
  """

const operands = ["a", "b", "p", "2", "0", "(1 / 0)"]

test "a binary operation gives each lane its replay's result, and hides no invalid value" {
  (op, left) = (each("+ - * / ^ < <= > >= == != and or min max mod".words().list()), each(operands))
  for right in operands {
    formula = if op is "min" | "max" | "mod" {
      "{op}({left}, {right})"
    } else {
      "{left} {op} {right}"
    }

    check_against_replays("y = {formula}\n{odd_inputs}", 1)
  }
}

test "so does a unary one" {
  op = each(Unary.all)
  check_against_replays("y = {if op == :negate { "-" } else { op.name }}(a)\n{odd_inputs}", 1)
}

test "a lane only sees the branch that it takes" {
  formula = "if {each("a", "b", "a > 0", "0 > a")} then {each(operands)} else {each(operands)}"
  check_against_replays("y = {formula}\n{odd_inputs}", 1)
}

test "so do months, constants, and inputs whose ends are uncertain" {
  sheet = """
    months = 20
    total = sum(size)
    x = -1 to 4
    same = x
    never = 1 / 0
    wins = chance(40%)
    masked = if x > 0 then sqrt(x) else if wins then never else x * x
    growth[m] = 0.9 to (1.5 + x)
    size[0] = uniform(1 to 2)
    size[m] = size[m - 1] * growth[m] + masked
    """
  check_against_replays(sheet, each(1, 2, 100))
}

fn program_for_first_cell(sheet: Str) -> Program {
  planned = plan.build(syntax.parse(sheet))
  compile(planned.steps, planned.cell_steps[..1])
}

test "what no output needs isn't run" {
  expect not program_for_first_cell("x = 2 * 3\ny = 1 to 2").tasks.any(task => task is :draw(_))
}

test "a long recurrence needs only a few rows, besides a batch of draws" {
  recurrence = "months = 500\nx[0] = 1\ngrowth[m] = 0.9 to 1.1\nx[m] = growth[m] * x[m - 1]"
  answer = each("y = sum(x)", "y = x[months]", "y = sum(x) + max(growth)")
  expect program_for_first_cell("{answer}\n{recurrence}").row_count < batch_size + 10
}
