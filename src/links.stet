// Makes inputs move together. A member's position is a mix of its link's luck and its own, and is
// shaped just as its own alone would be, so the rest of its formula is that of any other input.
import ./luck { Shape }
import ./steps { Step, StepId, Steps }

// A plain member, or one month of a monthly one. `link` and `own` are the two flat draws that its
// position is mixed from.
pub data Member {
  line: Size,
  link: StepId,
  own: StepId,
  pull: Pull,
  position: StepId,
  shape: Shape,
  kind: Kind,
}

pub type Kind = range(low: StepId, high: StepId) | chance

pub fn Member.renumbered(self, new_id: fn(StepId) -> StepId) -> Member {
  Member {
    ..self,
    link: new_id(@link),
    own: new_id(@own),
    position: new_id(@position),
    kind: match @kind {
      :range(low, high) => :range(new_id(low), new_id(high))
      :chance => :chance
    },
  }
}

// Whether it's a range whose ends are equal, and depend on no input.
pub fn Member.has_one_value(self, planned: Steps) -> Bool {
  @kind is :range(low, high) and planned.number_at(low) is some(x) and planned.number_at(high) == x
}

// A step whose value says where something falls, on the scale that a draw of this shape has.
pub data Position { step: StepId, shape: Shape }

pub fn Position.flat(step: StepId) -> Position { Position { step, shape: :flat } }

// The correlation of a position with the one that it follows, when both are bells. Between two
// members, it's the product of their pulls.
pub type Pull = F64 where -1.0 <= it <= 1.0

// Returns a position of this shape. The two have to be independent, and it uses both, even if one
// has no weight.
pub fn mix(
  leader: Position,
  own: Position,
  pull: Pull,
  shape: Shape,
  line: Size,
  add: fn(Step) -> StepId,
) -> Position {
  // Only bells add up to their own shape, but the way there and back isn't exact. At 0% and at 100%
  // there's no need for it, since the mix is just one of its parts, or its opposite.
  scale: Shape = if pull == 0.0 or pull.abs() == 1.0 { shape } else { :bell }
  rest = (1.0 - pull * pull).sqrt()
  weighed_own = add(:binary(:multiply, own.shaped(scale, line, add), number(rest, add), line))
  centered = add(:binary(:add, weighed_own, number((1.0 - pull - rest) / 2.0, add), line))
  led = add(:binary(:multiply, leader.shaped(scale, line, add), number(pull, add), line))
  mixed = Position { step: add(:binary(:add, led, centered, line)), shape: scale }
  Position { step: mixed.shaped(shape, line, add), shape }
}

// Returns a step that's at the same percentile of this shape.
pub fn Position.shaped(self, shape: Shape, line: Size, add: fn(Step) -> StepId) -> StepId {
  if shape == @shape { return @step }
  add(:unary(if shape == :bell { :flat_to_bell } else { :bell_to_flat }, @step, line))
}

pub fn number(x: F64, add: fn(Step) -> StepId) -> StepId { add(steps.constant(:number(x))) }
