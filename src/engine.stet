// Runs a compiled sheet, a row of trials at a time.
import ./accumulator { Instruction }
import ./lanes { DrawInto, Keys, Lane, Lanes, Leftovers, Row, RowId, cell, column, with_cell }
import ./luck { PinnedAs, Trial }
import ./pins { Version }
import ./powers { PowerInto }
import ./premises
import ./steps { Step, StepId }
import ./value { Binary, Unary }

// The costly operations need all the registers, so they work on a row in memory, in place.
pub type Task =
  | arithmetic(instruction_count: Size)
  | draw(List<DrawInto>)
  | pin_by_cluster(DrawInto)
  | unary(Unary, RowId)
  | power(RowId, exponents: RowId)
  | whole_powers(base: RowId, List<PowerInto>)
  | modulo(RowId, divisors: RowId)
  | record(Record)

// This row now holds one version of one output.
pub data Record { row: RowId, output: Size, version: Version }

// Each `arithmetic` task runs the next instructions of `code`.
pub data Program {
  tasks: List<Task>,
  code: List<Instruction>,
  row_count: Size,
  constants: List<F64>,         // by step
  still: List<(StepId, Step)>,  // the steps that a pin makes into scalars
}

// What a program does in just one lane, whose cells are its numbers in each row.

pub spec fn Program.scalars_after(self, count: Int, pinned_as: PinnedAs) -> [F64] {
  decreases count
  claim result.size == @constants.size

  (id, step) = @still.get(count - 1) else return @constants
  earlier = @scalars_after(count - 1, pinned_as)
  with_cell(earlier, id, pins.scalar_for(step, earlier, pinned_as))
}

pub spec fn Program.code_before(self, count: Int) -> Int {
  decreases count
  claim result >= 0

  last = @tasks.get(count - 1) else return 0
  @code_before(count - 1) + if last is :arithmetic(size) { size } else { 0 }
}

// The cells hold whatever an earlier trial left in them.
pub spec data Start { key: u64, cluster_key: u64, pinned_as: PinnedAs, cells: List<F64> }

pub spec fn Program.cells_after(self, count: Int, start: Start) -> [F64] {
  decreases count
  claim result.size == start.cells.size

  last = @tasks.get(count - 1) else return start.cells
  cells = @cells_after(count - 1, start)
  match last {
    :arithmetic(size) => {
      from = @code_before(count - 1)
      if from + size > @code.size { return cells }
      scalars = @scalars_after(@still.size, start.pinned_as)
      accumulator.in_one_lane(@code[from..from + size], size, cells, scalars).cells
    }
    :draw(batch) => lanes.with_draws(cells, batch, batch.size, start.key)
    :pin_by_cluster(target) =>
      with_cell(cells, target.row, target.input.in_trial(start.cluster_key))
    :unary(op, row) => with_cell(cells, row, op.compute(cell(cells, row)))
    :power(row, other) =>
      with_cell(cells, row, Binary.power.compute(cell(cells, row), cell(cells, other)))
    :whole_powers(base, batch) => powers.with_powers(cells, cell(cells, base), batch, batch.size)
    :modulo(row, other) =>
      with_cell(cells, row, Binary.modulo.compute(cell(cells, row), cell(cells, other)))
    :record(_) => cells
  }
}

pub spec fn Program.keeps_powers_apart(self, count: Int) -> Bool {
  every i, task in @tasks {
    if i < count and task is :whole_powers(_, batch) { powers.has_own_rows(batch) }
  }
}

// How many of the first `count` tasks record this output with nothing pinned.
pub spec fn Program.times_recorded(self, output: Int, count: Int) -> Int {
  decreases count
  claim result >= 0

  last = @tasks.get(count - 1) else return 0
  @times_recorded(output, count - 1)
    + Int(last is :record(record) and record.output == output and record.version == pins.unpinned)
}

// One core's working memory.
pub type Engine {
  pub readonly program: read Program,
  pub readonly seed: u64,
  pub readonly pinned_as: PinnedAs,
  pub readonly first_trial: Trial = 1,
  pub readonly tasks_done: Size = 0,
  code_done: Size = 0,
  scalars: List<F64>,  // by step
  rows: List<Row>,
  first_rows: ProofOnly<List<Row>>,
  keys: Keys,
  leftovers: Box<Leftovers> = Box.of(Leftovers.new()),
}
  claim @tasks_done <= @program.tasks.size and @code_done == @program.code_before(@tasks_done)
  claim @rows.size == @program.row_count and @first_rows.size == @program.row_count
  claim identical(@scalars[..], @program.scalars_after(@program.still.size, @pinned_as))
  claim every lane: Lane {
    @keys[lane] == luck.trial_key(@seed, u64(@first_trial) +% u64(lane))
  }

  // Each lane holds what the program would make of its trial alone.
  claim if premises.hold() and @program.keeps_powers_apart(@program.tasks.size) {
    every lane: Lane {
      identical(
        column(@rows, lane),
        @program.cells_after(@tasks_done, Start {
          key: @keys[lane],
          cluster_key: lanes.cluster_key(@keys, lane),
          pinned_as: @pinned_as,
          cells: column(@first_rows, lane),
        }),
      )
    }
  }

pub spec fn Engine.start_of(self, lane: Lane) -> Start {
  Start {
    key: @keys[lane],
    cluster_key: lanes.cluster_key(@keys, lane),
    pinned_as: @pinned_as,
    cells: column(@first_rows, lane),
  }
}

// `pinned_as` only matters to a program that pins inputs.
pub fn Engine.new(program: Program, seed: u64, pinned_as: PinnedAs = :in_group(0)) -> Engine {
  claim identical(result.program, program) and result.seed == seed and result.pinned_as == pinned_as

  var scalars = copy program.constants, keys: Keys = [0; lanes.width]
  for (id, step) in program.still { scalars[id] = pins.still_value(step, scalars, pinned_as) }

  lanes.trial_keys(edit keys, seed, 1)
  rows = lanes.new_rows(program.row_count)
  Engine { program, seed, pinned_as, scalars, keys, first_rows: proof_only(rows), rows }
}

// Begins a row of trials.
pub fn Engine.start(edit self, first_trial: Trial) {
  claim @tasks_done == 0 and @first_trial == first_trial

  lanes.trial_keys(edit @keys, @seed, u64(first_trial))
  (@first_trial, @tasks_done, @code_done) = (first_trial, 0, 0)
  @first_rows = proof_only(@rows)
}

// Runs as far as the next record, or returns none at the end of the program.
pub fn Engine.next(edit self) -> Record? {
  claim match result {
    some(record) => @program.tasks.get(@tasks_done - 1) is some(:record(last)) and last == record
    none => @tasks_done == @program.tasks.size
  }

  // It passes over no record.
  claim every output: Size {
    @program.times_recorded(output, @tasks_done)
      == @program.times_recorded(output, old @tasks_done) + Int(
        result is some(record) and record.output == output and record.version == pins.unpinned
      )
  }

  while @program.tasks.get(@tasks_done) is some(task) {
    invariant every output: Size {
      @program.times_recorded(output, @tasks_done)
        == @program.times_recorded(output, old @tasks_done)
    }

    found: Record? = if task is :record(record) { record } else { none }
    @run_task()
    if found is not none { return found }
  }

  none
}

inline fn Engine.run_task(edit self) {
  claim @tasks_done == old @tasks_done + 1

  match @program.tasks[@tasks_done] {
    :arithmetic(count) => {
      accumulator.run(@program.code[@code_done..@code_done + count], edit @rows, @scalars)
      @code_done += count
    }
    :draw(batch) => lanes.draw(edit @rows, batch, @keys, edit @leftovers)
    :pin_by_cluster(target) => pin_by_cluster(edit @rows, target, @keys)
    :unary(op, row) => unary(edit @rows, op, row)
    :power(row, exponents) => power_or_modulo(edit @rows, :power, row, exponents)
    :whole_powers(base, batch) => powers.raise(edit @rows, base, batch, edit @leftovers)
    :modulo(row, divisors) => power_or_modulo(edit @rows, :modulo, row, divisors)
    :record(_) => {}
  }

  @tasks_done += 1
}

inline fn pin_by_cluster(edit rows: [Row], target: DrawInto, keys: Keys) {
  claim every lane: Lane {
    pin = target.input.in_trial(lanes.cluster_key(keys, lane))
    identical(column(rows, lane), with_cell(column(old rows, lane), target.row, pin))
  }

  lanes.pin_by_cluster(edit rows[target.row], target.input, keys)
}

inline fn unary(edit rows: [Row], op: Unary, row: RowId) {
  claim every lane: Lane {
    cells = column(old rows, lane)
    identical(column(rows, lane), with_cell(cells, row, op.compute(cell(cells, row))))
  }

  lanes.apply_unary(edit rows[row], op)
}

inline fn power_or_modulo(edit rows: [Row], op: Binary, row: RowId, other: RowId) {
  proved require op is :power | :modulo

  claim every lane: Lane {
    cells = column(old rows, lane)
    identical(
      column(rows, lane),
      with_cell(cells, row, op.compute(cell(cells, row), cell(cells, other))),
    )
  }

  operands: Lanes = copy rows[other]
  if op == :power {
    lanes.apply_power(edit rows[row], operands)
  } else {
    lanes.apply_modulo(edit rows[row], operands)
  }
}

// For the record that `next` has just returned.
pub fn Engine.row(self, record: Record) -> read Lanes {
  claim if premises.hold() and @program.keeps_powers_apart(@program.tasks.size) {
    every lane: Lane {
      identical(result[lane], cell(@program.cells_after(@tasks_done, @start_of(lane)), record.row))
    }
  }

  @rows[record.row]
}

// Runs one row of trials, and passes each version of each output to `visit`.
pub fn Engine.run(edit self, first_trial: Trial, visit: fn(Size, Version, Lanes)) {
  @start(first_trial)
  while @next() is some(record) { visit(record.output, record.version, @row(record)) }
}
