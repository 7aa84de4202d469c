// Traces faults, by running steps on rows that keep track of each lane's. It's slower than the
// engine, so it only gets the trials that were invalid there.
import ./luck { Trial }
import ./sample { Sample }
import ./steps { Step, StepId, Steps }
import ./tracing_rows { Row, width }

type RowId = Size

// In an instruction, a step's operands are rows.
type Instruction = compute(Step, into: RowId) | record(RowId, output: Size)

pub type Program { instructions: List<Instruction>, row_count: Size, output_count: Size }

// Leaves out the steps that no output needs. A row is reused as soon as its last reader has run, so
// a long recurrence needs no more rows than a short one.
pub fn compile(steps: Steps, outputs: [StepId]) -> Program {
  var outputs_of = Map<StepId, List<Size>>()
  for output, id in outputs { outputs_of.get_or_insert(id, []).push(output) }

  // Going backward, a step takes a row at its last use, and gives it up where it's worked out.
  var pool = RowPool { row_of: List.filled(steps.list.size, none) }
  var instructions = List<Instruction>()
  for id, step in reverse steps.list {
    if outputs_of.get(id) is some(its_outputs) {
      for output in its_outputs { instructions.push(:record(pool.hold(id), output)) }
    }

    into = pool.row_of[id] else continue
    pool.free.push(into)
    instructions.push(:compute(step.renumbered(operand => pool.hold(operand)), into))
  }

  instructions.reverse()
  Program { instructions, row_count: pool.size, output_count: outputs.size }
}

type RowPool { row_of: List<RowId?>, free: List<RowId> = [], size: Size = 0 }

fn RowPool.hold(edit self, id: StepId) -> RowId {
  if @row_of[id] is some(row) { return row }
  if @free.is_empty() {
    @free.push(@size)
    @size += 1
  }

  row = @free.remove(@free.size - 1)
  @row_of[id] = row
  row
}

// Returns a sample of these trials for each output.
pub fn Program.run(self, seed: u64, trials: [Trial]) -> List<Sample> {
  var samples = List.filled_by(@output_count, _ => Sample.with_room(trials.size))
  var machine = Machine.new(@row_count)
  for in_row in trials.chunks(width) {
    tracing_rows.trial_keys(edit machine.keys, seed, in_row)
    for instruction in @instructions {
      match instruction {
        :compute(step, into) => machine.compute(step, into)
        :record(row, output) => samples[output].add_row(machine.rows[row], in_row)
      }
    }
  }

  samples
}

// A result goes into the spare row, which then trades places with its destination. So the
// destination may also be an operand, and nothing is copied.
type Machine { rows: List<Box<Row>>, spare: Box<Row>, keys: tracing_rows.Keys = [0; width] }

fn Machine.new(row_count: Size) -> Machine {
  Machine { rows: List.filled_by(row_count, _ => Box.of(Row.new())), spare: Box.of(Row.new()) }
}

fn Machine.compute(edit self, step: Step, into: RowId) {
  match step {
    :number(bits) => @spare.fill(F64.from_bits(bits))
    :fault(fault) => @spare.spoil(fault)
    :draw(draw) => @spare.draw(draw, @keys)
    :unary(op, a, line) => @spare.unary(op, @rows[a], line)
    :binary(op, a, b, line) => @spare.binary(op, @rows[a], @rows[b], line)
    :choice(a, b, c) => @spare.choose(@rows[a], @rows[b], @rows[c])
  }

  swap(edit @spare, edit @rows[into])
}
