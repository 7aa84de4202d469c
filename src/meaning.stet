// What the steps mean, for claims to refer to. None of this is run.
import ./luck { Draw, PinnedAs }
import ./steps { Step, StepId, Steps }
import ./value { Fault, Value }

// The input on this line is taken to be this, in place of its own luck.
pub data Pin { line: Size, pinned_as: PinnedAs }

// One trial's luck, and a value for each step.
pub spec data Run { key: u64, pin: Pin?, values: List<Value> }

// Each step has the value that it should, given those of its operands.
pub spec fn Run.follows(self, list: [Step]) -> Bool {
  every id in 0..list.size { identical(@at(id), @result_of(list[id])) }
}

pub spec fn Run.at(self, id: Int) -> Value { @values.get(id) else :number(0.0) }

pub spec fn Run.result_of(self, step: Step) -> Value {
  match step {
    :number(bits) => as_value(F64.from_bits(bits))
    :fault(fault) => :invalid(fault)
    :draw(draw) => as_value(drawn(draw, @key, @pin_for(draw)))
    :unary(op, a, line) => op.apply(@at(a), line)
    :binary(op, a, b, line) => op.apply(@at(a), @at(b), line)
    :choice(a, b, c) => value.choose(@at(a), @at(b), @at(c))
  }
}

pub spec fn Run.pin_for(self, draw: Draw) -> PinnedAs? {
  if @pin is some(pin) and pin.line == draw.line { pin.pinned_as } else { none }
}

pub spec fn drawn(draw: Draw, key: u64, pinned: PinnedAs?) -> F64 {
  opaque

  if pinned is some(pinned_as) { draw.pinned(pinned_as) } else { draw.in_trial(key) }
}

// Constants and draws are always finite, so no sheet gets this fault.
pub spec fn as_value(x: F64) -> Value {
  if x.is_finite() { :number(x) } else { :invalid(Fault { line: 0, reason: :too_large }) }
}

// Whether a step uses the input on this line, however indirectly.
pub spec fn depends_on(list: [Step], id: Int, line: Size) -> Bool {
  decreases id

  step = list.get(id) else return false
  if not step.uses_only_before(id) { return false }
  match step {
    :number(_) | :fault(_) => false
    :draw(draw) => draw.line == line
    :unary(_, a, _) => depends_on(list, a, line)
    :binary(_, a, b, _) => depends_on(list, a, line) or depends_on(list, b, line)
    :choice(a, b, c) => {
      depends_on(list, a, line) or depends_on(list, b, line) or depends_on(list, c, line)
    }
  }
}

// In every trial, a step that doesn't use the pinned input has just the value that it has unpinned.
pub proof fn a_pin_leaves_the_rest_alone(
  steps: Steps,
  id: StepId,
  pin: Pin,
  pinned: Run,
  free: Run,
) {
  require id < steps.list.size, pinned.follows(steps.list), free.follows(steps.list)
  require pinned.key == free.key, pinned.pin == pin, free.pin is none
  decreases id

  claim depends_on(steps.list, id, pin.line) or identical(pinned.at(id), free.at(id))

  prove every operand in 0..id {
    depends_on(steps.list, operand, pin.line) or identical(pinned.at(operand), free.at(operand))
  } by {
    a_pin_leaves_the_rest_alone(steps, operand, pin, pinned, free)
  }
}
