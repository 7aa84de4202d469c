// Runs a compiled sheet, a row of trials at a time.
import ./accumulator { Instruction }
import ./lanes { DrawInto, Keys, Lanes, Leftovers, RowId }
import ./luck { Group, Trial }
import ./pins { Version }
import ./powers { PowerInto }
import ./steps { Step, StepId }
import ./value { Unary }

// The costly operations need all the registers, so they work on a row in memory, in place.
pub type Task =
  | arithmetic(instruction_count: Size)
  | draw(List<DrawInto>)
  | unary(Unary, RowId)
  | power(RowId, exponents: RowId)
  | whole_powers(base: RowId, List<PowerInto>)
  | modulo(RowId, divisors: RowId)
  | record(RowId, output: Size, Version)

// Each `arithmetic` task runs the next instructions of `code`.
pub data Program {
  tasks: List<Task>,
  code: List<Instruction>,
  row_count: Size,
  constants: List<F64>,         // by step
  still: List<(StepId, Step)>,  // the steps that a pin makes into scalars
}

// One core's working memory.
pub type Engine {
  program: read Program,
  seed: u64,
  rows: List<lanes.Row>,
  scalars: List<F64>,  // by step
  keys: Keys = [0; lanes.width],
  leftovers: Box<Leftovers> = Box.of(Leftovers.new()),
}

// A program that pins inputs needs a group.
pub fn Engine.new(program: Program, seed: u64, group: Group? = none) -> Engine {
  var scalars = copy program.constants
  if group is some(pinned) {
    for (id, step) in program.still { scalars[id] = pins.still_value(step, scalars, pinned) }
  }

  Engine { program, seed, scalars, rows: lanes.new_rows(program.row_count) }
}

// Runs one row of trials, and passes each version of each output to `record`.
pub fn Engine.run(edit self, first_trial: Trial, record: fn(Size, Version, Lanes)) {
  lanes.trial_keys(edit @keys, @seed, u64(first_trial))
  var code = @program.code[..]
  for task in @program.tasks {
    match task {
      :arithmetic(count) => {
        accumulator.run(code[..count], edit @rows, @scalars)
        code = code[count..]
      }
      :draw(batch) => lanes.draw(edit @rows, batch, @keys, edit @leftovers)
      :unary(op, row) => lanes.apply_unary(edit @rows[row], op)
      :power(row, exponents) => lanes.apply_power(edit @rows[row], @rows[exponents])
      :whole_powers(base, batch) => powers.raise(edit @rows, base, batch, edit @leftovers)
      :modulo(row, divisors) => lanes.apply_modulo(edit @rows[row], @rows[divisors])
      :record(row, output, version) => record(output, version, @rows[row])
    }
  }
}
