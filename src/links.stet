// Makes inputs move together. A member's position is a mix of its link's luck and its own, and is
// shaped just as its own alone would be, so the rest of its formula is that of any other input.
import ./luck { Shape }
import ./steps { Step, StepId }

// A step whose value says where something falls, on the scale that a draw of this shape has.
pub data Position { step: StepId, shape: Shape }

// The correlation of a position with the one that it follows, when both are bells. Between two
// members, it's the product of their pulls.
pub type Pull = F64 where -1.0 <= it <= 1.0

// At 0% and at 100%, a mix is just one of its parts, or its opposite.
fn is_all_or_nothing(pull: Pull) -> Bool { pull == 0.0 or pull.abs() == 1.0 }

// The two have to be independent. The result uses both, even if one has no weight. `line` is the
// link's, so that its members share the steps that they have in common.
pub fn mix(
  leader: Position,
  own: Position,
  pull: Pull,
  line: Size,
  add: fn(Step) -> StepId,
) -> Position {
  // Only bells add up to their own shape, but the way there and back isn't exact.
  shape: Shape = if is_all_or_nothing(pull) { :flat } else { :bell }
  rest = (1.0 - pull * pull).sqrt()
  weighed_own = add(:binary(:multiply, own.shaped(shape, line, add), number(rest, add), line))
  centered = add(:binary(:add, weighed_own, number((1.0 - pull - rest) / 2.0, add), line))
  led = add(:binary(:multiply, leader.shaped(shape, line, add), number(pull, add), line))
  Position { step: add(:binary(:add, led, centered, line)), shape }
}

// Returns a step that's at the same percentile of this shape.
pub fn Position.shaped(self, shape: Shape, line: Size, add: fn(Step) -> StepId) -> StepId {
  if shape == @shape { return @step }
  add(:unary(if shape == :bell { :flat_to_bell } else { :bell_to_flat }, @step, line))
}

fn number(x: F64, add: fn(Step) -> StepId) -> StepId { add(steps.constant(:number(x))) }
