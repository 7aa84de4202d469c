// What the tests of several modules use to run a sheet, and to look at what it came to.
import ./plan { Plan }
import ./sample { Sample }
import ./steps { StepId, Steps }
import ./tracing_machine
import ./value { Value }

// Runs the first trials on the tracing machine, and returns a sample for each output.
pub fn samples_of(steps: Steps, outputs: [StepId], trial_count: Size, seed: u64) -> List<Sample> {
  tracing_machine.compile(steps, outputs).run(seed, List.filled_by(trial_count, i => i + 1))
}

// Each cell's valid values in the first trials, in the sheet's order.
pub data Values { by_name: Map<Text, List<F64>> }

pub fn Values.of(sheet: Str, trial_count: Size, seed: u64 = 1) -> Values {
  planned = Plan.of(sheet)
  var by_name = Map<Text, List<F64>>()
  for id, sample in samples_of(planned.steps, planned.cell_steps, trial_count, seed) {
    by_name[planned.layout.cells[id].title()] = sample.numbers
  }

  Values { by_name }
}

pub fn Values.named(self, name: Str) -> [F64] { @by_name.get(name) else panic("a cell's name") }

// The first cell's value in each trial, all of which have to be valid.
pub fn first_values(sheet: Str, trial_count: Size = 20_000, seed: u64 = 1) -> List<F64> {
  numbers = Values.of(sheet, trial_count, seed).by_name.values().remove(0)
  expect numbers.size == trial_count
  numbers
}

// The margin is four standard errors.
pub fn has_share_below(xs: [F64], limit: F64, share: F64) -> Bool {
  seen = F64(xs.count(x => x < limit)) / F64(xs.size)
  (seen - share).abs() <= 4.0 * (share * (1.0 - share) / F64(xs.size)).sqrt()
}

// The value of each cell in a replay, or why the sheet is refused.
pub fn outcome(text: Str) -> Text {
  plan = Plan.of(text) catch mistake { return "{mistake.line}: {mistake.message}" }
  values = plan.steps.evaluate(1, 1)
  var parts = List<Text>()
  for id, cell in plan.layout.cells {
    if cell.name != "months" {
      parts.push("{cell.title()}={shown(values[plan.cell_steps[id]])}")
    }
  }

  parts.join(" ")
}

fn shown(cell: Value) -> Text {
  match cell {
    :number(x) => "{x}"
    :invalid(fault) => "{fault.reason.name}@{fault.line}"
  }
}
