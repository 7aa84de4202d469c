// Runs a compiled sheet, a row of trials at a time.
import ./accumulator { Instruction }
import ./lanes { DrawInto, Keys, Lanes, Leftovers, RowId }
import ./luck { Trial }
import ./value { Unary }

// The costly operations need all the registers, so they work on a row in memory, in place.
pub type Task =
  | arithmetic(instruction_count: Size)
  | draw(List<DrawInto>)
  | unary(Unary, RowId)
  | power(RowId, exponents: RowId)
  | modulo(RowId, divisors: RowId)
  | record(RowId, output: Size)

// Each `arithmetic` task runs the next instructions of `code`. There's a scalar for each step.
pub data Program { tasks: List<Task>, code: List<Instruction>, scalars: List<F64>, row_count: Size }

// One core's working memory.
pub type Engine {
  program: read Program,
  seed: u64,
  rows: List<Lanes>,
  keys: Keys = [0; lanes.width],
  leftovers: Box<Leftovers> = Box.of(Leftovers.new()),
}

pub fn Engine.new(program: Program, seed: u64) -> Engine {
  Engine { program, seed, rows: List.filled(program.row_count, [0.0; lanes.width]) }
}

// Runs one row of trials, and passes each output to `record`.
pub fn Engine.run(edit self, first_trial: Trial, record: fn(Size, Lanes)) {
  lanes.trial_keys(edit @keys, @seed, u64(first_trial))
  var code = @program.code[..]
  for task in @program.tasks {
    match task {
      :arithmetic(count) => {
        accumulator.run(code[..count], edit @rows, @program.scalars)
        code = code[count..]
      }
      :draw(batch) => lanes.draw(edit @rows, batch, @keys, edit @leftovers)
      :unary(op, row) => lanes.apply_unary(edit @rows[row], op)
      :power(row, exponents) => lanes.apply_power(edit @rows[row], copy @rows[exponents])
      :modulo(row, divisors) => lanes.apply_modulo(edit @rows[row], copy @rows[divisors])
      :record(row, output) => record(output, @rows[row])
    }
  }
}
