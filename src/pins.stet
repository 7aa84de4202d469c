// To rank the inputs, a sheet is run in many versions at once. Each version pins one input, and
// only works out the steps that depend on it. It shares the rest with the version that pins
// nothing.
import ./lanes { cell }
import ./luck { PinnedAs }
import ./meaning { depends_on }
import ./steps { Step, StepId, Steps }

// Version v pins the input that's at v - 1 in a list of lines.
pub const most_pins = 511
pub type Version = Int where 0 <= it <= most_pins
pub const unpinned: Version = 0

pub type Versions { words: [u64; 8] = [0; 8] }

spec fn Versions.has(self, version: Version) -> Bool {
  opaque

  has_bit(@words[version / 64], version % 64)
}

fn Versions.empty() -> Versions {
  claim every version: Version { not result.has(version) }

  Versions {}
}

fn Versions.only(one: Version) -> Versions {
  claim every version: Version { result.has(version) == (version == one) }

  var versions = Versions {}
  versions.words[one / 64] = u64(1) << (one % 64)
  versions
}

fn Versions.with(self, other: Versions) -> Versions {
  claim every version: Version { result.has(version) == (@has(version) or other.has(version)) }

  var both = Versions {}
  for i in 0..8 { both.words[i] = @words[i] | other.words[i] }
  both
}

pub fn Versions.each(self, visit: fn(Version)) {
  for i, word in @words {
    var rest = word
    while rest != 0 {
      visit(i * 64 + rest.trailing_zeros())
      rest &= rest - 1
    }
  }
}

pub fn Versions.count(self) -> Int { @words.sum(word => word.count_ones()) }

// The inputs that a step depends on.
type Inputs = constant | one(line: Size) | several

fn Inputs.with(self, other: Inputs) -> Inputs {
  if self == :constant {
    other
  } else if other == :constant or other == self {
    self
  } else {
    :several
  }
}

// Says how the pins reach each step. Only the steps behind the ranked ones get versions.
pub type Reach { is_behind_ranked: List<Bool>, versions: List<Versions>, inputs: List<Inputs> }

pub fn Reach.of(steps: Steps, ranked: [StepId], lines: [Size]) -> Reach {
  require lines.size <= most_pins

  claim result.is_exact(steps.list, lines)
  claim every answer in ranked { result.covers(answer) }

  versions_by_line = by_line(lines)
  is_behind_ranked = steps.marks_for(ranked)
  var versions = List.filled(steps.list.size, Versions.empty())
  var inputs = List.filled(steps.list.size, Inputs.constant)
  for id, step in steps.list {
    invariant every done in 0..id {
      if is_behind_ranked[done] { versions[done].are_those_of(steps.list, done, lines) }
    }

    if not is_behind_ranked[id] { continue }
    own = versions_for(step, versions, versions_by_line)
    prove own.are_those_of(steps.list, id, lines)
    versions[id] = own
    if step is :draw(draw) { inputs[id] = :one(draw.line) }
    step.each_operand(operand => { inputs[id] = inputs[id].with(inputs[operand]) })
  }

  Reach { is_behind_ranked, versions, inputs }
}

// A version works out again just those steps that use the input which it pins.
pub spec fn Reach.is_exact(self, list: [Step], lines: [Size]) -> Bool {
  @versions.size == list.size and @is_behind_ranked.size == list.size and every id in 0..list.size {
    if @is_behind_ranked[id] { @versions[id].are_those_of(list, id, lines) }
  }
}

spec fn Versions.are_those_of(self, list: [Step], id: Int, lines: [Size]) -> Bool {
  every version: Version {
    @has(version) == (lines.get(version - 1) is some(line) and depends_on(list, id, line))
  }
}

fn by_line(lines: [Size]) -> Map<Size, Versions> {
  require lines.size <= most_pins

  claim every line: Size {
    every version: Version {
      pins_line(result, version, line) == (lines.get(version - 1) == line)
    }
  }

  var found = Map<Size, Versions>()
  for i, own in lines {
    found[own] = Versions.only(i + 1).with(found.get(own) else Versions.empty())
  }

  found
}

spec fn pins_line(versions_by_line: Map<Size, Versions>, version: Version, line: Size) -> Bool {
  versions_by_line.get(line) is some(versions) and versions.has(version)
}

fn versions_for(
  step: Step,
  earlier: [Versions],
  versions_by_line: Map<Size, Versions>,
) -> Versions {
  match step {
    :number(_) | :fault(_) => Versions.empty()
    :draw(draw) => versions_by_line.get(draw.line) else Versions.empty()
    :unary(_, a, _) => earlier[a]
    :binary(_, a, b, _) => earlier[a].with(earlier[b])
    :choice(a, b, c) => earlier[a].with(earlier[b]).with(earlier[c])
  }
}

pub fn Reach.covers(self, id: StepId) -> Bool { @is_behind_ranked.get(id) == true }

// The versions in which a step has a value of its own.
pub fn Reach.versions_of(self, id: StepId) -> read Versions { @versions[id] }

pub fn Reach.changes(self, id: StepId, version: Version) -> Bool {
  claim result == @versions[id].has(version)

  (@versions[id].words[version / 64] >> (version % 64)) & 1 == 1
}

// A step that depends only on the pinned input has one value in all the trials of a group.
pub fn Reach.holds_still(self, id: StepId, version: Version) -> Bool {
  @inputs[id] is :one(_) and @changes(id, version)
}

// The steps that some version holds still, in order.
pub fn Reach.still_steps(self) -> List<StepId> {
  var still = List<StepId>()
  for id, inputs in @inputs {
    if inputs is :one(_) and @versions[id].count() > 0 { still.push(id) }
  }

  still
}

// Works out a step that's held still. A value that isn't finite is invalid, as in a lane.
pub fn still_value(step: Step, earlier: [F64], pinned_as: PinnedAs) -> F64 {
  claim identical(result, scalar_for(step, earlier, pinned_as))

  match step {
    :draw(draw) => draw.pinned(pinned_as)
    :unary(op, a, _) if earlier[a].is_finite() => op.compute(earlier[a])
    :binary(op, a, b, _) if earlier[a].is_finite() and earlier[b].is_finite() => {
      op.compute(earlier[a], earlier[b])
    }
    :choice(a, b, c) if earlier[a].is_finite() => earlier[if earlier[a] != 0.0 { b } else { c }]
    :number(bits) => F64.from_bits(bits)
    else => F64.nan()
  }
}

pub spec fn scalar_for(step: Step, earlier: [F64], pinned_as: PinnedAs) -> F64 {
  opaque

  match step {
    :draw(draw) => meaning.drawn(draw, 0, pinned_as)
    :unary(op, a, _) if cell(earlier, a).is_finite() => op.compute(cell(earlier, a))
    :binary(op, a, b, _) if cell(earlier, a).is_finite() and cell(earlier, b).is_finite() => {
      op.compute(cell(earlier, a), cell(earlier, b))
    }
    :choice(a, b, c) if cell(earlier, a).is_finite() =>
      cell(earlier, if cell(earlier, a) != 0.0 { b } else { c })
    :number(bits) => F64.from_bits(bits)
    else => F64.nan()
  }
}
