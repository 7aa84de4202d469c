// Pinning a member is like getting a quote: its link leans as it does in the trials where the
// member came out so, and the other members follow. A pin only replaces draws, so this writes the
// steps out again, with a choice at each link and member that's only taken while that member is
// pinned.
import ./compiler { Output }
import ./links { Member, Position }
import ./luck { Draw }
import ./meaning { Run }
import ./premises
import ./steps { Step, StepId, Steps }

// Returns steps in which the inputs on these lines can be pinned, and moves the outputs to them. A
// monthly member is only pinned in the months that a ranked output uses.
pub fn for_pins(take free: Steps, edit outputs: [Output], lines: [Size]) -> Steps {
  if free.members.is_empty() { return free }
  is_used = free.marks_for(outputs.filter(each => each.is_ranked).map(each => each.step))
  pinned_lines = Set.of(lines)
  var changes = Map<StepId, List<Member>>()
  for member in free.members {
    if member.pull == 0.0 or not (is_used[member.own] and pinned_lines.has(member.line)) {
      continue
    }

    // A value that's the same in every trial says nothing about the link.
    if member.has_one_value(free) { continue }
    changes.get_or_insert(member.link, []).push(member)

    // At 100% it just follows its link, and so stays exactly equal to any that's written alike.
    if member.pull.abs() < 1.0 { changes.get_or_insert(member.position, []).push(member) }
  }

  (written, ids) = rewrite(free, changes)
  for edit output in outputs { output.step = ids[output.step] }
  written
}

// `changes` has the members whose pins change each step. Returns the new step for each one.
fn rewrite(free: Steps, changes: Map<StepId, List<Member>>) -> (Steps, List<StepId>) {
  // With nothing pinned, every step keeps its value, or its fault, in every trial.
  claim result.1.size == free.list.size and keeps_values(free.list, result.1, result.0.list)

  var written = Steps.new(), ids = List<StepId>()
  for id, original in free.list {
    invariant ids.size == id and keeps_values(free.list, ids, written.list)

    usual = written.add(original.renumbered(operand => ids[operand]))
    ids.push(with_choices(edit written, usual, changes.get(id) else [], id, free))
  }

  written.drop_index()
  (written, ids)
}

spec fn is_unpinned(run: Run, list: [Step]) -> Bool {
  premises.hold() and run.pin is none and run.follows(list)
}

// The step that stands for each of the first originals has that one's value.
spec fn keeps_values(originals: [Step], ids: [StepId], list: [Step]) -> Bool {
  ids.size <= originals.size and every run: Run {
    every id in 0..ids.size {
      if is_unpinned(run, list) {
        moved(originals[id], ids) is some(same) and identical(run.at(ids[id]), run.result_of(same))
      }
    }
  }
}

spec fn moved(step: Step, ids: [StepId]) -> Step? {
  match step {
    :number(_) | :fault(_) | :draw(_) => step
    :unary(op, a, line) => :unary(op, try ids.get(a), line)
    :binary(op, a, b, line) => :binary(op, try ids.get(a), try ids.get(b), line)
    :choice(a, b, c) => :choice(try ids.get(a), try ids.get(b), try ids.get(c))
  }
}

// Returns a step that's `usual` unless one of these members is pinned. `id` is the original's.
fn with_choices(
  edit written: Steps,
  usual: StepId,
  members: [Member],
  id: StepId,
  free: Steps,
) -> StepId {
  claim (old written.list).is_prefix_of(written.list)
  claim every run: Run {
    if is_unpinned(run, written.list) { identical(run.at(result), run.at(usual)) }
  }

  var chosen = usual
  for member in members {
    luck = Luck.of(free.draw_at(member.own), edit written)
    if_pinned = if id == member.link {
      leaned_link(member, luck, usual, free, step => written.add(step))
    } else {
      Position.flat(luck.pinned).shaped(member.shape, member.line, step => written.add(step))
    }

    chosen = written.add(:choice(luck.is_pinned, if_pinned, chosen))
  }

  chosen
}

// A member's own draw, and a copy of it that nothing pins. They differ while it's pinned.
data Luck { pinned: StepId, free: StepId, is_pinned: StepId }

// Lines are numbered from 1, so nothing pins this one.
const no_line = 0

fn Luck.of(draw: Draw, edit written: Steps) -> Luck {
  claim (old written.list).is_prefix_of(written.list)
  claim every run: Run {
    if is_unpinned(run, written.list) { run.at(result.is_pinned) == :number(0.0) }
  }

  pinned = written.add(:draw(draw))
  free = written.add(:draw(Draw { ..draw, line: no_line }))
  Luck { pinned, free, is_pinned: written.add(:binary(:unequal, pinned, free, draw.line)) }
}

// A correlation goes both ways, so the link follows what's known just as a member follows its link.
fn leaned_link(
  member: Member,
  luck: Luck,
  link: StepId,
  free: Steps,
  add: fn(Step) -> StepId,
) -> StepId {
  (pull, line) = (member.pull, member.line)
  var known = Position.flat(luck.pinned), unknown = Position.flat(link)

  // Only yes or no is known of a chance, so the position that it would have had is squeezed into
  // that side of its odds. The link keeps the part of its luck that's independent of that position.
  if free.fixed_odds.get(member.own) is some(odds) {
    (leader, own) = (Position.flat(link), Position.flat(luck.free))
    usual = links.mix(leader, own, pull, :flat, line, add).step
    (yes, no) = (links.number(odds, add), links.number(1.0 - odds, add))
    if_yes = add(:binary(:multiply, usual, yes, line))
    if_no = add(:binary(:add, add(:binary(:multiply, usual, no, line)), yes, line))
    known = Position.flat(add(:choice(add(:binary(:less, luck.pinned, yes, line)), if_yes, if_no)))
    unknown = links.mix(own, leader, -pull, :bell, line, add)
  }

  links.mix(known, unknown, pull, :flat, line, add).step
}
