// To rank the inputs, a sheet is run in many versions at once. Each version pins one input, and
// only works out the steps that depend on it. It shares the rest with the version that pins
// nothing.
import ./luck { Group }
import ./steps { Step, StepId, Steps }

// Version v pins the input that's at v - 1 in a list of lines.
pub const most_pins = 511
pub type Version = Int where 0 <= it <= most_pins
pub const unpinned: Version = 0

pub type Versions { words: [u64; 8] = [0; 8] }

pub fn Versions.each(self, visit: fn(Version)) {
  for i, word in @words {
    var rest = word
    while rest != 0 {
      visit(i * 64 + rest.trailing_zeros())
      rest &= rest - 1
    }
  }
}

pub fn Versions.count(self) -> Int { @words.sum(word => word.count_ones()) }

// The inputs that a step depends on.
type Inputs = constant | one(line: Size) | several

fn Inputs.with(self, other: Inputs) -> Inputs {
  if self == :constant {
    other
  } else if other == :constant or other == self {
    self
  } else {
    :several
  }
}

// Says how the pins reach each step.
pub type Reach { versions: List<Versions>, inputs: List<Inputs> }

// Only the steps behind the `ranked` ones get versions.
pub fn Reach.of(steps: Steps, ranked: [StepId], lines: [Size]) -> Reach {
  require lines.size <= most_pins

  var version_of = Map<Size, Version>()
  for i, line in lines { version_of[line] = i + 1 }

  size = steps.list.size
  var reach = Reach {
    versions: List.filled(size, Versions {}),
    inputs: List.filled(size, :constant),
  }

  for id in steps.needed_for(ranked) {
    var versions = Versions {}, inputs = Inputs.constant
    if steps.list[id] is :draw(draw) {
      inputs = :one(draw.line)
      if version_of.get(draw.line) is some(v) { versions.words[v / 64] = u64(1) << (v % 64) }
    }

    steps.list[id].each_operand(operand => {
      for i in 0..8 { versions.words[i] |= reach.versions[operand].words[i] }
      inputs = inputs.with(reach.inputs[operand])
    })

    (reach.versions[id], reach.inputs[id]) = (versions, inputs)
  }

  reach
}

// The versions in which a step has a value of its own.
pub fn Reach.versions_of(self, id: StepId) -> read Versions { @versions[id] }

pub fn Reach.changes(self, id: StepId, version: Version) -> Bool {
  (@versions[id].words[version / 64] >> (version % 64)) & 1 == 1
}

// A step that depends only on the pinned input has one value in all the trials of a group.
pub fn Reach.holds_still(self, id: StepId, version: Version) -> Bool {
  @inputs[id] is :one(_) and @changes(id, version)
}

// The steps that some version holds still, in order.
pub fn Reach.still_steps(self) -> List<StepId> {
  var still = List<StepId>()
  for id, inputs in @inputs {
    if inputs is :one(_) and @versions[id].count() > 0 { still.push(id) }
  }

  still
}

// Works out a step that's held still. A value that isn't finite is invalid, as in a lane.
pub fn still_value(step: Step, earlier: [F64], group: Group) -> F64 {
  match step {
    :draw(draw) => draw.pinned_in(group)
    :unary(op, a, _) if earlier[a].is_finite() => op.compute(earlier[a])
    :binary(op, a, b, _) if earlier[a].is_finite() and earlier[b].is_finite() => {
      op.compute(earlier[a], earlier[b])
    }
    :choice(a, b, c) if earlier[a].is_finite() => earlier[if earlier[a] != 0.0 { b } else { c }]
    :number(bits) => F64.from_bits(bits)
    else => F64.nan()
  }
}
