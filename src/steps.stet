// A sheet's arithmetic as a straight list of steps, each of which works out one value.
import ./links { Member }
import ./luck { Draw }
import ./meaning { Run, depends_on }
import ./value { Binary, Fault, Finite, Unary, Value }

// An index into a list of steps.
pub type StepId = Size

pub type Step =
  | number(bits: u64)  // A float can't be a Map's key, but its bits can.
  | fault(Fault)
  | draw(Draw)
  | unary(Unary, StepId, line: Size)
  | binary(Binary, StepId, StepId, line: Size)
  | choice(StepId, StepId, StepId)

pub fn constant(known: Value) -> Step {
  match known {
    :number(x) => :number(x.bits())
    :invalid(fault) => :fault(fault)
  }
}

pub inline fn Step.each_operand(self, visit: fn(StepId)) {
  match self {
    :number(_) | :fault(_) | :draw(_) => {}
    :unary(_, a, _) => visit(a)
    :binary(_, a, b, _) => for operand in [a, b] { visit(operand) }
    :choice(a, b, c) => for operand in [a, b, c] { visit(operand) }
  }
}

pub fn Step.renumbered(self, new_id: fn(StepId) -> StepId) -> Step {
  match self {
    :number(_) | :fault(_) | :draw(_) => self
    :unary(op, a, line) => :unary(op, new_id(a), line)
    :binary(op, a, b, line) => :binary(op, new_id(a), new_id(b), line)
    :choice(a, b, c) => :choice(new_id(a), new_id(b), new_id(c))
  }
}

pub fn Step.uses_only_before(self, end: Int) -> Bool {
  match self {
    :number(_) | :fault(_) | :draw(_) => true
    :unary(_, a, _) => a < end
    :binary(_, a, b, _) => a < end and b < end
    :choice(a, b, c) => a < end and b < end and c < end
  }
}

pub spec fn Step.reads(self, id: Int) -> Bool {
  match self {
    :number(_) | :fault(_) | :draw(_) => false
    :unary(_, a, _) => id == a
    :binary(_, a, b, _) => id == a or id == b
    :choice(a, b, c) => id == a or id == b or id == c
  }
}

// From `start` on, a step that's marked has its operands marked too.
pub spec fn marks_operands(list: [Step], is_marked: [Bool], start: Int) -> Bool {
  is_marked.size == list.size and every id in 0..list.size {
    every operand in 0..id {
      if id >= start and is_marked[id] and list[id].reads(operand) { is_marked[operand] }
    }
  }
}

pub type Steps {
  pub readonly list: List<Step> = [],
  pub members: List<Member> = [],  // of the sheet's links

  // The odds of each chance that depend on no input, under its own draw, whether it's linked or
  // not.
  pub fixed_odds: Map<StepId, F64> = Map(),
  ids: Map<Step, StepId> = Map(),
}
  // No step depends on itself, or on one that hasn't been worked out yet.
  claim every id, step in @list { step.uses_only_before(id) }
  claim every step, id in @ids { id < @list.size and @list[id] == step }

pub fn Steps.new() -> Steps { Steps {} }

// Returns a step that has this one's value. Arithmetic on constants is done at once, and a step
// that's already in the list isn't added again.
pub fn Steps.add(edit self, step: Step) -> StepId {
  require step.uses_only_before(@list.size)

  claim result < @list.size and (old @list).is_prefix_of(@list)

  // Folding and sharing keep the value, or the fault, in every trial and whatever is pinned.
  claim every run: Run {
    if run.follows(@list) { identical(run.at(result), run.result_of(step)) }
  }

  var simplest = step
  match step {
    :unary(op, a, line) => if @known(a) is some(x) { simplest = constant(op.apply(x, line)) }
    :binary(op, a, b, line) => if @known(a) is some(x) and @known(b) is some(y) {
      simplest = constant(op.apply(x, y, line))
    }
    :choice(condition, if_yes, if_no) => if @known(condition) is some(:number(x)) {
      return if x != 0.0 { if_yes } else { if_no }
    }
    :number(_) | :fault(_) | :draw(_) => {}
  }

  if @ids.get(simplest) is some(id) { return id }
  @ids[simplest] = @list.size
  @list.push(simplest)
  @list.size - 1
}

// Frees the index that finds repeated steps. Any that are added later may repeat earlier ones.
pub fn Steps.drop_index(edit self) { @ids = Map() }

fn Steps.known(self, id: StepId) -> Value? {
  match @list[id] {
    :number(bits) => :number(F64.from_bits(bits))
    :fault(fault) => :invalid(fault)
    else => none
  }
}

pub fn Steps.number_at(self, id: StepId) -> F64? {
  if @list[id] is :number(bits) { F64.from_bits(bits) } else { none }
}

pub fn Steps.draw_at(self, id: StepId) -> Draw {
  :draw(draw) = @list[id] else panic("the step is a draw")
  draw
}

// Marks these steps and all that they depend on.
pub fn Steps.marks_for(self, answers: [StepId]) -> List<Bool> {
  claim marks_operands(@list, result, 0)
  claim every answer in answers { result.get(answer) == true }

  var is_needed = List.filled(@list.size, false)
  for answer in answers { is_needed[answer] = true }
  for id in reverse 0..@list.size {
    invariant marks_operands(@list, is_needed, id)
    invariant every answer in answers { is_needed.get(answer) == true }

    if is_needed[id] {
      @list[id].each_operand(operand => { is_needed[operand] = true })
    }
  }

  is_needed
}

// Returns these steps and all that they depend on, in order.
pub fn Steps.needed_for(self, answers: [StepId]) -> List<StepId> {
  var needed = List<StepId>()
  for id, is_needed in @marks_for(answers) {
    if is_needed { needed.push(id) }
  }

  needed
}

// Returns the lines of the inputs that a step depends on.
pub fn Steps.inputs_of(self, answer: StepId) -> List<Size> {
  // No input that could change the answer is left out of its ranking.
  claim every line: Size {
    if depends_on(@list, answer, line) { result.has(line) }
  }

  is_needed = @marks_for([answer])
  var lines = Set<Size>()
  for id, step in @list {
    invariant every line: Size {
      every done in 0..id {
        if is_needed[done] and depends_on(@list, done, line) { lines.has(line) }
      }
    }

    if is_needed[id] and step is :draw(draw) { lines.add(draw.line) }
  }

  lines.keys().sorted()
}

// Returns the draws that an answer uses, in order, under the line of their input.
pub fn Steps.draws_for(self, answer: StepId) -> Map<Size, List<StepId>> {
  var draws = Map<Size, List<StepId>>()
  for id in @needed_for([answer]) {
    if @list[id] is :draw(draw) { draws.get_or_insert(draw.line, []).push(id) }
  }

  draws
}

pub type Turns = Map<StepId, u32>

// Gives a turn to each draw that an answer uses, so that an input's pins are spread evenly over
// just those months. The latest comes first, since answers that end in the same month then tend to
// agree.
pub fn Steps.turns_for(self, answer: StepId) -> Turns {
  var turns: Turns = Map()
  for _, draws in @draws_for(answer) {
    for i, id in draws { turns[id] = u32(draws.size - 1 - i) }
  }

  turns
}

// Whether answers with these turns can be pinned together. Each draw that both use needs the same
// turn, and each link that both use has to lean for the same members.
pub fn Steps.pins_agree(self, a: Turns, b: Turns) -> Bool {
  a.all((id, turn) => (b.get(id) else turn) == turn) and @members.all(member => {
    not (a.has(member.link) and b.has(member.link)) or a.has(member.own) == b.has(member.own)
  })
}

// Every step keeps its id.
pub fn Steps.with_turns(self, turns: Turns) -> Steps {
  Steps {
    list: List.filled_by(@list.size, id => match @list[id] {
      :draw(draw) if turns.get(id) is some(turn) => Step.draw(Draw { ..draw, turn })
      other => other
    }),
    members: @members,
    fixed_odds: @fixed_odds,
  }
}

// Works out the value of every step in one trial.
pub fn Steps.evaluate(self, seed: u64, trial: luck.Trial) -> List<Value> {
  claim result.size == @list.size
  claim every id in 0..@list.size { follows_the_rules(@list[id], result[id], result) }
  claim Run { key: luck.trial_key(seed, u64(trial)), pin: none, values: result }.follows(@list)

  key = luck.trial_key(seed, u64(trial))
  var values = List<Value>()
  for id, step in @list {
    invariant values.size == id
    invariant every done in 0..id { follows_the_rules(@list[done], values[done], values) }
    invariant Run { key, pin: none, values }.follows(@list[..id])

    values.push(step.value(values, key))
  }

  values
}

// A number less itself is zero, and a choice has the value of the branch that it takes, whatever
// became of the other.
spec fn follows_the_rules(step: Step, own: Value, values: [Value]) -> Bool {
  match step {
    :binary(:subtract, a, b, _) if a == b and values.get(a) is some(:number(_)) => {
      own is :number(difference) and difference == 0.0
    }
    :choice(condition, if_yes, if_no) if values.get(condition) is some(:number(x)) => {
      taken = if x != 0.0 { if_yes } else { if_no }
      taken < values.size and identical(own, values[taken])
    }
    else => true
  }
}

fn Step.value(self, earlier: [Value], key: u64) -> Value {
  claim identical(result, Run { key, pin: none, values: earlier }.result_of(self))

  match self {
    :number(bits) => :number(F64.from_bits(bits))
    :fault(fault) => :invalid(fault)
    :draw(draw) => :number(draw.in_trial(key))
    :unary(op, a, line) => op.apply(earlier[a], line)
    :binary(op, a, b, line) => op.apply(earlier[a], earlier[b], line)
    :choice(a, b, c) => value.choose(earlier[a], earlier[b], earlier[c])
  }
}
