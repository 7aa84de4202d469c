// Runs a compiled sheet, a row of trials at a time.
import ./accumulator { Instruction }
import ./lanes { DrawInto, Keys, Lanes, Leftovers, RowId }
import ./luck { Group, Trial }
import ./pins { Version }
import ./powers { PowerInto }
import ./steps { StepId, Steps }
import ./value { Unary }

// The costly operations need all the registers, so they work on a row in memory, in place.
pub type Task =
  | arithmetic(instruction_count: Size)
  | draw(List<DrawInto>)
  | unary(Unary, RowId)
  | power(RowId, exponents: RowId)
  | whole_powers(base: RowId, List<PowerInto>)
  | modulo(RowId, divisors: RowId)
  | record(RowId, output: Size, Version)

// Each `arithmetic` task runs the next instructions of `code`.
pub data Program {
  tasks: List<Task>,
  code: List<Instruction>,
  row_count: Size,
  steps: read Steps,
  still: List<StepId>,  // the steps that a pin makes into scalars
}

// One core's working memory.
pub type Engine {
  program: read Program,
  seed: u64,
  rows: List<Lanes>,
  scalars: List<F64>,  // by step
  keys: Keys = [0; lanes.width],
  leftovers: Box<Leftovers> = Box.of(Leftovers.new()),
}

// `group` only matters to pinned inputs.
pub fn Engine.new(program: Program, seed: u64, group: Group = 0) -> Engine {
  var scalars = program.steps.list.map(step => {
    if step is :number(bits) { F64.from_bits(bits) } else { F64.nan() }
  })

  for id in program.still {
    scalars[id] = pins.still_value(program.steps.list[id], scalars, group)
  }

  Engine { program, seed, scalars, rows: List.filled(program.row_count, [0.0; lanes.width]) }
}

// Runs one row of trials, and passes each version of each output to `record`.
pub fn Engine.run(edit self, first_trial: Trial, record: fn(Size, Version, Lanes)) {
  lanes.trial_keys(edit @keys, @seed, u64(first_trial))
  var code = @program.code[..]
  for task in @program.tasks {
    match task {
      :arithmetic(count) => {
        accumulator.run(code[..count], edit @rows, @scalars)
        code = code[count..]
      }
      :draw(batch) => lanes.draw(edit @rows, batch, @keys, edit @leftovers)
      :unary(op, row) => lanes.apply_unary(edit @rows[row], op)
      :power(row, exponents) => lanes.apply_power(edit @rows[row], copy @rows[exponents])
      :whole_powers(base, batch) => powers.raise(edit @rows, base, batch, edit @leftovers)
      :modulo(row, divisors) => lanes.apply_modulo(edit @rows[row], copy @rows[divisors])
      :record(row, output, version) => record(output, version, @rows[row])
    }
  }
}
