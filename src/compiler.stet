// Compiles steps to a program for the engine.
import ./accumulator { Op, Test }
import ./assembler { Action, Assembler, Name }
import ./bounds
import ./engine { Program }
import ./forms { form_of }
import ./lanes { batch_size }
import ./lineup { Lineup, Role }
import ./pins { Reach, Version, unpinned }
import ./steps { StepId, Steps }
import ./value { Binary }

// A ranked output is also recorded in each version that changes it.
pub data Output { step: StepId, is_ranked: Bool = false }

// Leaves out the steps that no output needs. By default, it has only the version that pins nothing.
pub fn compile(steps: Steps, outputs: [Output], lineup: Lineup = Lineup.of([])) -> Program {
  lines = lineup.pinned_lines()
  reach = Reach.of(steps, outputs.filter(each => each.is_ranked).map(each => each.step), lines)
  needed = forms.needed_for(steps, outputs.map(output => output.step))
  var writer = Writer {
    steps,
    reach,
    outputs,
    spans: bounds.spans(steps),
    batch_at: batches(steps, needed, reach),
  }

  for index, output in outputs { writer.outputs_of.get_or_insert(output.step, []).push(index) }

  var assembler = Assembler.new()
  var by_version = List.filled(lineup.roles.size, List<StepId>())
  for block in reverse blocks(steps, needed, reach) {
    by_version[unpinned].extend(block)
    for id in block {
      reach.versions_of(id).each(version => by_version[version].push(id))
    }

    for version, edit ids in by_version {
      writer.write(ids, version, lineup.roles[version])
      ids.clear()
    }

    assembler.prepend(writer.actions)
    writer.actions.clear()
  }

  assembler.finish(steps, reach.still_steps())
}

// Inputs, and whole powers of one base, are worked out in batches. Returns each batch under the
// first of its steps. A version works out all of a batch or none of it, so the powers that no
// version needs are kept apart.
fn batches(steps: Steps, ids: [StepId], reach: Reach) -> Map<StepId, List<StepId>> {
  var inputs = List<StepId>(), powers_of = Map<(StepId, Bool), List<StepId>>()
  for id in ids {
    form = form_of(steps, id)
    if form is :input(_) { inputs.push(id) }
    if form is :whole_power(base, _) {
      has_versions = reach.versions_of(id).count() > 0
      powers_of.get_or_insert((base, has_versions), []).push(id)
    }
  }

  var batch_at = Map<StepId, List<StepId>>()
  for alike in powers_of.values() + [inputs] {
    for batch in alike.chunks(batch_size) { batch_at[batch[0]] = copy batch }
  }

  batch_at
}

// The versions take turns at a block of steps. It's long enough for a version to keep its values in
// the accumulator for a while, and short enough for the rows that they share to stay in the
// first-level cache.
const fewest_busy_steps = 12
const most_busy_steps = 36
const versions_of_a_busy_step = 9

// A link has many rows for the versions to share, even if there are few versions.
fn is_busy(steps: Steps, id: StepId, reach: Reach) -> Bool {
  reach.versions_of(id).count() >= versions_of_a_busy_step
    or steps.list[id] is :unary(:flat_to_bell | :bell_to_flat, _, _)
}

// Within those limits, a block ends where the versions have the fewest values to carry over.
fn blocks(steps: Steps, ids: [StepId], reach: Reach) -> List<[StepId]> {
  carried = carried_after(steps, ids, reach)
  var found = List<[StepId]>(), start = 0
  while start < ids.size {
    var last = start, best: Int? = none, busy = 0
    while last < ids.size and busy < most_busy_steps {
      busy += Int(is_busy(steps, ids[last], reach))
      if busy >= fewest_busy_steps and carried[last] <= carried[best else last] { best = last }
      last += 1
    }

    end = if last < ids.size and best is some(cut) { cut + 1 } else { last }
    found.push(ids[start..end])
    start = end
  }

  found
}

// For each of these steps, counts the versions' values that are still needed after it.
fn carried_after(steps: Steps, ids: [StepId], reach: Reach) -> List<Int> {
  var is_read_later = List.filled(steps.list.size, false), carried = List.filled(ids.size, 0)
  var count = 0
  for i, id in reverse ids {
    carried[i] = count
    if is_read_later[id] { count -= reach.versions_of(id).count() }
    form_of(steps, id).each_operand(operand => {
      if not replace(edit is_read_later[operand], true) {
        count += reach.versions_of(operand).count()
      }
    })
  }

  carried
}

type Writer {
  steps: read Steps,
  reach: read Reach,
  outputs: [Output],
  spans: List<bounds.Span?>,
  outputs_of: Map<StepId, List<Size>> = Map(),
  batch_at: Map<StepId, List<StepId>>,
  actions: List<Action> = [],
  version: Version = unpinned,
  is_by_cluster: Bool = false,  // If it is, this version holds nothing still.
  held: StepId? = none,         // the step whose value is in the accumulator
}

fn Writer.write(edit self, ids: [StepId], version: Version, role: Role) {
  (@version, @is_by_cluster, @held) = (version, role is :by_cluster(_), none)
  for id in ids {
    if not @is_scalar(id) { @compute(id) }
    for output in copy (@outputs_of.get(id) else continue) {
      if version != unpinned and not @outputs[output].is_ranked { continue }
      @put_in_a_row(id)
      @add_task(:record(@name(id), output, version))
    }
  }
}

// A version shares the values that its pin doesn't change.
fn Writer.name(self, id: StepId) -> Name {
  id * (pins.most_pins + 1) + if @reach.changes(id, @version) { @version } else { unpinned }
}

fn Writer.draw(edit self, first: StepId) {
  batch = @batch_at.get(first) else return
  @add_task(:draw(batch.map(id => {
    :input(input) = form_of(@steps, id) else panic("the batch is of inputs")
    (input, @name(id))
  })))
}

fn Writer.raise(edit self, base: StepId, first: StepId) {
  batch = @batch_at.get(first) else return
  targets = batch.map(id => {
    :whole_power(_, exponent) = form_of(@steps, id) else panic("the batch is of whole powers")
    (exponent, @name(id))
  })

  @put_in_a_row(base)
  @add_task(:whole_powers(@name(base), targets.sorted()))
}

fn Writer.compute(edit self, id: StepId) {
  match form_of(@steps, id) {
    :constant => {}
    :input(input) if @is_by_cluster => @add_task(:pin_by_cluster(input, @name(id)))
    :input(_) => @draw(id)
    :unary(op, a) => {
      @load(a)
      @store(id)
      @add_task(:unary(op, @name(id)))
      if op is :exp | :flat_to_bell | :bell_to_flat { @taint_stored(id, [a]) }
    }
    :binary(op, a, b) => @binary(id, op, a, b)
    :whole_power(base, _) => @raise(base, id)
    :choice(test, subject, if_yes, if_no) => {
      @choose(test, subject, if_yes, if_no)
      @store(id)
    }
  }
}

// How to do an operation when the accumulator has its left operand, and when it has its right.
table instructions_for(op: Binary) -> (Op, Op)? {
  :add              => (:add, :add)
  :subtract         => (:subtract, :subtract_from)
  :multiply         => (:multiply, :multiply)
  :divide           => (:divide, :divide_into)
  :min              => (:min, :min_from)
  :max              => (:max, :max_from)
  :less             => (:less, :greater)
  :at_most          => (:at_most, :at_least)
  :greater          => (:greater, :less)
  :at_least         => (:at_least, :at_most)
  :equal            => (:equal, :equal)
  :unequal          => (:unequal, :unequal)
  :power or :modulo => none
}

fn Writer.binary(edit self, id: StepId, op: Binary, a: StepId, b: StepId) {
  (from_left, from_right) = instructions_for(op) else {
    @put_in_a_row(b)
    @load(a)
    @store(id)
    @add_task(if op == :power { :power(@name(id), @name(b)) } else { :modulo(@name(id), @name(b)) })
    return @taint_stored(id, [a, b])
  }

  if @held == b {
    @apply(from_right, a)
  } else {
    @load(a)
    @apply(from_left, b)
  }

  // An infinity or a NaN comes through some operations by itself, and others could hide it.
  match op {
    :add | :subtract | :multiply => {}
    :divide => @taint([b])
    else => @taint([a, b])
  }

  @store(id)
}

// Both branches have been worked out in every lane, and a test of the subject masks one of them.
fn Writer.choose(edit self, test: Test, subject: StepId, if_yes: StepId, if_no: StepId) {
  @put_in_a_row(subject)
  (first, second, where_second) = if @held == if_no {
    (if_no, if_yes, test)
  } else {
    (if_yes, if_no, test.opposite())
  }

  @load(first)
  @actions.push(:set_mask(where_second, @name(subject)))
  @apply(:load_masked, second)
  @taint([subject])
}

fn Writer.may_be_invalid(self, id: StepId) -> Bool { @spans[id] is none }

fn Writer.taint(edit self, operands: [StepId]) {
  for operand in operands {
    if @may_be_invalid(operand) { @apply(:taint, operand) }
  }
}

fn Writer.taint_stored(edit self, id: StepId, operands: [StepId]) {
  if not operands.any(operand => @may_be_invalid(operand)) { return }
  @load(id)
  @taint(operands)
  @store(id)
}

fn Writer.is_scalar(self, id: StepId) -> Bool {
  @steps.list[id] is :number(_) | :fault(_)
    or (not @is_by_cluster and @reach.holds_still(id, @version))
}

fn Writer.put_in_a_row(edit self, id: StepId) {
  if not @is_scalar(id) { return }
  @load(id)
  @store(id)
}

fn Writer.load(edit self, id: StepId) {
  if @held != id { @apply(:load, id) }
  @held = id
}

fn Writer.apply(edit self, op: Op, id: StepId) {
  @actions.push(if @is_scalar(id) { :with_scalar(op, id) } else { :with_row(op, @name(id)) })
  @held = none
}

fn Writer.store(edit self, id: StepId) {
  @actions.push(:store(@name(id)))
  @held = id
}

fn Writer.add_task(edit self, take task: Action) {
  @actions.push(task)
  @held = none
}
