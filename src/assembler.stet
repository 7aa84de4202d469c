// Turns actions on named values into a program, by giving each value a row.
import ./accumulator { Instruction, Op, Test }
import ./engine { Program, Record, Task }
import ./lanes { DrawInto, Input, RowId }
import ./pins { Version }
import ./powers { Exponent, PowerInto }
import ./steps { StepId, Steps }
import ./value { Unary }

pub type Name = Size

// These are the engine's instructions and tasks, with names in place of rows.
pub type Action =
  | with_row(Op, Name)
  | with_scalar(Op, StepId)
  | store(Name)
  | set_mask(Test, Name)
  | draw(List<(Input, Name)>)
  | pin_by_cluster(Input, Name)
  | unary(Unary, Name)
  | power(Name, exponents: Name)
  | whole_powers(base: Name, List<(Exponent, Name)>)
  | modulo(Name, divisors: Name)
  | record(Name, output: Size, Version)

// It works from the end of the program to the start. A value takes a row at its last use, and gives
// it up where it's stored, so a long recurrence needs no more rows than a short one.
pub type Assembler {
  tasks: List<Task> = [],
  code: List<Instruction> = [],
  row_of: Map<Name, RowId> = Map(),
  free: List<RowId> = [],
  row_count: Size = 0,
}

pub fn Assembler.new() -> Assembler { Assembler {} }

pub fn Assembler.prepend(edit self, actions: [Action]) {
  for action in reverse actions {
    match action {
      :with_row(op, name) => @add(:with_row(op, @hold(name)))
      :with_scalar(op, id) => @add(:with_scalar(op, u32(id)))
      // A value that's only read from the accumulator isn't stored.
      :store(name) => if @row_of.has(name) { @add(:store(@release(name))) }
      :set_mask(test, name) => @add(:set_mask(test, @hold(name)))
      :draw(batch) => {
        targets = batch.map(((input, name)) => DrawInto { input, row: @release(name) })
        @tasks.push(:draw(targets))
      }
      // A bare draw may only be read by an output that isn't ranked.
      :pin_by_cluster(input, name) => if @row_of.has(name) {
        @tasks.push(:pin_by_cluster(DrawInto { input, row: @release(name) }))
      }
      :unary(op, name) => @tasks.push(:unary(op, @hold(name)))
      :power(name, exponents) => @tasks.push(:power(@hold(name), @hold(exponents)))
      :whole_powers(base, batch) => {
        targets = batch.map(((exponent, name)) => PowerInto { exponent, row: @release(name) })
        @tasks.push(:whole_powers(@hold(base), targets))
      }
      :modulo(name, divisors) => @tasks.push(:modulo(@hold(name), @hold(divisors)))
      :record(name, output, version) =>
        @tasks.push(:record(Record { row: @hold(name), output, version }))
    }
  }
}

pub fn Assembler.finish(take self, steps: Steps, still: [StepId]) -> Program {
  require @row_of.is_empty()

  Assembler { tasks, code, row_count, .. } = take self
  constants =
    steps.list.map(step => if step is :number(bits) { F64.from_bits(bits) } else { F64.nan() })
  var program = Program {
    tasks,
    code,
    row_count,
    constants,
    still: still.map(id => (id, steps.list[id])),
  }

  program.tasks.reverse()
  program.code.reverse()
  program
}

fn Assembler.add(edit self, instruction: Instruction) {
  @code.push(instruction)
  if edit @tasks.last() is some(:arithmetic(count)) {
    count += 1
  } else {
    @tasks.push(:arithmetic(1))
  }
}

fn Assembler.hold(edit self, name: Name) -> RowId {
  if @row_of.get(name) is some(row) { return row }
  row = @free.pop() else {
    @row_count += 1
    u32(@row_count - 1)
  }

  @row_of[name] = row
  row
}

fn Assembler.release(edit self, name: Name) -> RowId {
  row = @row_of.swap_remove(name) else panic("only what's needed is worked out")
  @free.push(row)
  row
}
