import ./plan { Plan }
import ./sample { Invalid }

const sheet = """
  months = 3
  x = -1 to 4
  same = x
  wins = chance(40%)
  root = sqrt(x)
  masked = if x > 0 then root else if wins then 1 / 0 else x * x
  growth[m] = 0.9 to (1.5 + x)
  size[0] = uniform(1 to 2)
  size[m] = size[m - 1] * growth[m] + masked
  total = sum(size)
  """

fn trials(first: Trial, count: Size) -> List<Trial> { List.filled_by(count, i => first + i) }

test "every trial has the result that it has alone, wherever rows end" {
  trial_count = each(1, width - 1, width, width + 1, 3 * width + 7)
  planned = Plan.of(sheet)
  samples = compile(planned.steps, planned.cell_steps).run(5, trials(1, trial_count))
  alone = List.filled_by(trial_count, i => planned.steps.evaluate(5, i + 1))
  for cell, step in planned.cell_steps {
    var numbers = List<F64>(), invalid = List<Invalid>()
    for i, values in alone {
      match values[step] {
        :number(x) => numbers.push(x)
        :invalid(fault) => invalid.push(Invalid { trial: i + 1, fault })
      }
    }

    expect samples[cell].numbers == numbers and samples[cell].invalid == invalid
  }
}

fn program_for_first_cell(text: Str) -> Program {
  planned = Plan.of(text)
  compile(planned.steps, planned.cell_steps[..1])
}

test "a trial doesn't depend on which others are run" {
  program = program_for_first_cell("x = uniform(0 to 1)")
  long = program.run(1, trials(1, 2000))[0]
  expect program.run(1, [3, 700, 2000])[0].numbers == [2, 699, 1999].map(i => long.numbers[i])
}

test "what no output needs isn't run" {
  expect program_for_first_cell("x = 2 * 3\ny = 1 to 2").instructions.size == 2
}

test "a long recurrence needs only a few rows" {
  recurrence = "months = 500\nx[0] = 1\ngrowth[m] = 0.9 to 1.1\nx[m] = growth[m] * x[m - 1]"
  expect program_for_first_cell(
    "{each("y = sum(x)", "y = x[months]", "y = sum(x) + max(growth)")}\n{recurrence}"
  ).row_count < 10
}
