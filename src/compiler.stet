// Compiles steps to a program for the engine.
import ./accumulator { Op }
import ./assembler { Action, Assembler }
import ./engine { Program }
import ./lanes { batch_size }
import ./steps { StepId, Steps }
import ./value { Binary }

// Leaves out the steps that no output needs.
pub fn compile(steps: Steps, outputs: [StepId]) -> Program {
  var outputs_of = Map<StepId, List<Size>>()
  for output, id in outputs { outputs_of.get_or_insert(id, []).push(output) }

  needed = steps.needed_for(outputs)
  var batch_at = Map<StepId, List<StepId>>()
  for batch in needed.filter(id => steps.list[id] is :draw(_)).chunks(batch_size) {
    batch_at[batch[0]] = copy batch
  }

  var writer = Writer { steps }
  for id in needed {
    if batch_at.get(id) is some(batch) { writer.draw(batch) }
    writer.compute(id)
    if outputs_of.get(id) is some(its_outputs) {
      for output in its_outputs { writer.record(id, output) }
    }
  }

  var assembler = Assembler.new()
  assembler.prepend(writer.actions)
  assembler.finish(steps.list.map(step => {
    if step is :number(bits) { F64.from_bits(bits) } else { F64.nan() }
  }))
}

// `held` is the step whose value is in the accumulator.
type Writer { steps: read Steps, actions: List<Action> = [], held: StepId? = none }

fn Writer.draw(edit self, batch: [StepId]) {
  @add_task(:draw(batch.map(id => {
    :draw(draw) = @steps.list[id] else panic("the batch is of draws")
    (draw, id)
  })))
}

fn Writer.record(edit self, id: StepId, output: Size) {
  @put_in_a_row(id)
  @add_task(:record(id, output))
}

fn Writer.compute(edit self, id: StepId) {
  match @steps.list[id] {
    :number(_) | :fault(_) | :draw(_) | :pinned(_) => {}
    :unary(op, a, _) => {
      @load(a)
      @store(id)
      @add_task(:unary(op, id))
      if op == :exp { @taint_stored(id, [a]) }
    }
    :binary(op, a, b, _) => @binary(id, op, a, b)
    :choice(condition, if_yes, if_no) => @choice(id, condition, if_yes, if_no)
  }
}

// How to do an operation when the accumulator has its left operand, and when it has its right.
table instructions_for(op: Binary) -> (Op, Op)? {
  :add              => (:add, :add)
  :subtract         => (:subtract, :subtract_from)
  :multiply         => (:multiply, :multiply)
  :divide           => (:divide, :divide_into)
  :min              => (:min, :min)
  :max              => (:max, :max)
  :less             => (:less, :greater)
  :at_most          => (:at_most, :at_least)
  :greater          => (:greater, :less)
  :at_least         => (:at_least, :at_most)
  :equal            => (:equal, :equal)
  :unequal          => (:unequal, :unequal)
  :power or :modulo => none
}

fn Writer.binary(edit self, id: StepId, op: Binary, a: StepId, b: StepId) {
  (from_left, from_right) = instructions_for(op) else {
    @put_in_a_row(b)
    @load(a)
    @store(id)
    @add_task(if op == :power { :power(id, b) } else { :modulo(id, b) })
    return @taint_stored(id, [a, b])
  }

  if @held == b {
    @apply(from_right, a)
  } else {
    @load(a)
    @apply(from_left, b)
  }

  // An infinity or a NaN comes through some operations by itself, and others could hide it.
  match op {
    :add | :subtract | :multiply => {}
    :divide => @taint([b])
    else => @taint([a, b])
  }

  @store(id)
}

// Both branches have been worked out in every lane, and the condition masks one of them.
fn Writer.choice(edit self, id: StepId, condition: StepId, if_yes: StepId, if_no: StepId) {
  @put_in_a_row(condition)
  @actions.push(:set_condition(condition))
  if @held == if_no {
    @apply(:load_where_yes, if_yes)
  } else {
    @load(if_yes)
    @apply(:load_where_no, if_no)
  }

  @taint([condition])
  @store(id)
}

fn Writer.may_be_invalid(self, id: StepId) -> Bool {
  @steps.list[id] is not (:number(_) | :draw(_))
}

fn Writer.taint(edit self, operands: [StepId]) {
  for operand in operands {
    if @may_be_invalid(operand) { @apply(:taint, operand) }
  }
}

fn Writer.taint_stored(edit self, id: StepId, operands: [StepId]) {
  if not operands.any(operand => @may_be_invalid(operand)) { return }
  @load(id)
  @taint(operands)
  @store(id)
}

fn Writer.is_scalar(self, id: StepId) -> Bool { @steps.list[id] is :number(_) | :fault(_) }

fn Writer.put_in_a_row(edit self, id: StepId) {
  if not @is_scalar(id) { return }
  @load(id)
  @store(id)
}

fn Writer.load(edit self, id: StepId) {
  if @held != id { @apply(:load, id) }
  @held = id
}

fn Writer.apply(edit self, op: Op, id: StepId) {
  @actions.push(if @is_scalar(id) { :with_scalar(op, id) } else { :with_row(op, id) })
  @held = none
}

fn Writer.store(edit self, id: StepId) {
  @actions.push(:store(id))
  @held = id
}

fn Writer.add_task(edit self, take task: Action) {
  @actions.push(task)
  @held = none
}
