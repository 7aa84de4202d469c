// Recognizes the patterns of steps that the engine has a quicker way to work out.
import ./accumulator { Test }
import ./lanes { Input }
import ./luck { Draw }
import ./powers { Exponent }
import ./steps { StepId, Steps }
import ./value { Binary, Unary }

pub type Form =
  | constant
  | input(Input)
  | unary(Unary, StepId)
  | binary(Binary, StepId, StepId)
  | whole_power(base: StepId, Exponent)
  | choice(Test, subject: StepId, if_yes: StepId, if_no: StepId)

pub fn form_of(steps: Steps, id: StepId) -> Form {
  match steps.list[id] {
    :number(_) | :fault(_) => :constant
    :draw(draw) => :input(Input { draw })
    :unary(:flat_to_bell, a, _) if steps.list[a] is :draw(draw) and draw.shape == :flat => {
      :input(Input { draw: Draw { ..draw, shape: :bell } })
    }
    :unary(op, a, _) => :unary(op, a)
    :binary(:multiply, a, b, _) if lognormal(steps, a, b) is some(input) => :input(input)
    :binary(:power, a, b, _) if whole_exponent(steps, b) is some(n) => :whole_power(a, n)
    :binary(op, a, b, _) => :binary(op, a, b)
    :choice(condition, if_yes, if_no) => {
      (test, subject) = test_of_sign(steps, condition) else (Test.nonzero, condition)
      :choice(test, subject, if_yes, if_no)
    }
  }
}

pub inline fn Form.each_operand(self, visit: fn(StepId)) {
  match self {
    :constant | :input(_) => {}
    :unary(_, a) | :whole_power(a, _) => visit(a)
    :binary(_, a, b) => for operand in [a, b] { visit(operand) }
    :choice(_, a, b, c) => for operand in [a, b, c] { visit(operand) }
  }
}

// Returns the outputs and the steps that their forms need, in order.
pub fn needed_for(steps: Steps, outputs: [StepId]) -> List<StepId> {
  var is_needed = List.filled(steps.list.size, false), needed = List<StepId>()
  for output in outputs { is_needed[output] = true }
  for id in reverse 0..steps.list.size {
    if not is_needed[id] { continue }
    needed.push(id)
    form_of(steps, id).each_operand(operand => { is_needed[operand] = true })
  }

  needed.reverse()
  needed
}

fn whole_exponent(steps: Steps, id: StepId) -> Exponent? {
  powers.whole_exponent(try steps.number_at(id))
}

// The plan writes a range with constant ends as `low * exp(log_ratio * draw)`. A draw is small, so
// `exp` can't be hiding an overflow if the ratio is that of two floats.
fn lognormal(steps: Steps, low: StepId, factor: StepId) -> Input? {
  :unary(:exp, exponent, _) = steps.list[factor] else return none
  :binary(:multiply, a, b, _) = steps.list[exponent] else return none
  :draw(draw) = steps.list[b] else return none
  log_ratio = try steps.number_at(a)
  if log_ratio.abs() > 2000.0 { return none }
  Input { draw, lognormal: lanes.Lognormal { low: try steps.number_at(low), log_ratio } }
}

// A condition such as `profit > 0` doesn't need a row of its own.
fn test_of_sign(steps: Steps, condition: StepId) -> (Test, StepId)? {
  :binary(op, subject, zero, _) = steps.list[condition] else return none
  if steps.number_at(zero) != 0.0 { return none }
  (try test_against_zero(op), subject)
}

table test_against_zero(op: Binary) -> Test? {
  :less     => :negative
  :at_most  => :not_positive
  :greater  => :positive
  :at_least => :not_negative
  :equal    => :zero
  :unequal  => :nonzero
  else      => none
}
