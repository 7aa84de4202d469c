// Pinning one term of a long sum changes every partial sum after it, so ranking all the terms takes
// quadratic time. If they're added in pairs instead, and then pairs of pairs, a pin changes only a
// few. That rounds differently, so it gives an estimate of the answer, with a bound on its error.
import ./bounds { Span }
import ./pins { Reach }
import ./steps { Step, StepId, Steps }

// In every trial, whatever is pinned, this step is valid and is within `error` of the one that it
// stands for. That one is never farther from zero than `size`.
pub data Estimate { step: StepId, error: F64, size: F64 }

// The original steps keep their ids, and the estimates' come after them.
pub data Regrouped { steps: Steps, estimates: List<Estimate?> }

// Returns none if no answer gains by it, with the inputs on these lines pinned.
pub fn regroup(steps: Steps, answers: [StepId], pinned: [Size]) -> Regrouped? {
  require pinned.size <= pins.most_pins

  needed = steps.needed_for(answers)
  sums = long_sums(steps, needed, answers, Reach.of(steps, answers, pinned))
  if sums.is_empty() { return none }

  var rewrite = Rewrite { steps, spans: bounds.spans(steps) }
  for id in needed {
    var is_changed = false
    steps.list[id].each_operand(operand => { is_changed |= rewrite.changed.has(operand) })
    if sums.get(id) is some(additions) {
      rewrite.changed[id] = rewrite.sum(additions)
    } else if is_changed {
      rewrite.changed[id] = rewrite.follow(id)
    }
  }

  estimates = answers.map(answer => rewrite.changed.get(answer) else none)
  if estimates.all(estimate => estimate is none) { return none }
  Regrouped { steps: rewrite.steps, estimates }
}

// One addition or subtraction in a sum.
data Addition { id: StepId, so_far: StepId, term: StepId, is_negative: Bool, line: Size }

fn addition_at(steps: Steps, id: StepId) -> Addition? {
  :binary(op, so_far, term, line) = steps.list[id] else return none
  if op is :add | :subtract {
    Addition { id, so_far, term, is_negative: op == :subtract, line }
  } else {
    none
  }
}

// Returns the additions of each sum that's worth regrouping, in order, under the step of its total.
fn long_sums(
  steps: Steps,
  needed: [StepId],
  answers: [StepId],
  reach: Reach,
) -> Map<StepId, List<Addition>> {
  var readers = List.filled(steps.list.size, 0), is_inside = List.filled(steps.list.size, false)
  for id in needed {
    steps.list[id].each_operand(operand => { readers[operand] += 1 })
  }

  for answer in answers { readers[answer] += 1 }

  var sums = Map<StepId, List<Addition>>()
  for id in reverse needed {
    if is_inside[id] { continue }
    var addition = addition_at(steps, id) else continue
    var additions: List<Addition> = [addition]
    while readers[addition.so_far] == 1 and addition_at(steps, addition.so_far) is some(earlier) {
      is_inside[earlier.id] = true
      additions.push(earlier)
      addition = earlier
    }

    work_in_line = additions.sum(each => reach.versions_of(each.id).count())
    at_each_level = additions.sum(each => reach.versions_of(each.term).count())
      + reach.versions_of(addition.so_far).count()
    if work_in_line > 2 * at_each_level * levels(additions) { sums[id] = additions.reversed() }
  }

  sums
}

fn levels(additions: [Addition]) -> Int { u64(additions.size).bit_width() }

// A changed step has no estimate if its error can't be bounded.
type Rewrite { steps: Steps, spans: List<Span?>, changed: Map<StepId, Estimate?> = Map() }

// Returns none near the largest floats, where an estimate might overflow.
fn Rewrite.size(self, id: StepId) -> F64? {
  size = (try @spans[id]).farthest()
  if size < 1e290 { size } else { none }
}

fn Rewrite.estimate(self, id: StepId) -> Estimate? {
  @changed.get(id) else Estimate { step: id, error: 0.0, size: try @size(id) }
}

// `error` is what the new step has before it and the old one are rounded. The bound is a little
// higher than they need, to allow for its own rounding and for underflow.
fn Rewrite.finish(self, id: StepId, step: StepId, error: F64) -> Estimate? {
  size = try @size(id)
  total = (error + F64.epsilon() * (size + error)) * (1.0 + 1e-6) + 1e-300
  if total < 1e290 { Estimate { step, error: total, size } } else { none }
}

fn Rewrite.sum(edit self, additions: [Addition]) -> Estimate? {
  first = try @estimate(additions[0].so_far)
  var terms: List<(StepId, Bool)> = [(first.step, false)]
  var inherited = first.error, of_terms = first.size, of_partial_sums = 0.0
  for addition in additions {
    term = try @estimate(addition.term)
    terms.push((term.step, addition.is_negative))
    inherited += term.error
    of_terms += term.size
    of_partial_sums += try @size(addition.id)
  }

  if of_terms >= 1e290 { return none }
  last = additions[additions.size - 1]
  while terms.size > 1 {
    var pairs = List<(StepId, Bool)>()
    for pair in terms.chunks(2) {
      pairs.push(if pair is [a, b] { @add_pair(a, b, last.line) } else { pair[0] })
    }

    terms = pairs
  }

  // Each addition rounds by at most half an epsilon of its result, in either order.
  rounded = of_partial_sums + F64(levels(additions)) * (of_terms + inherited)
  @finish(last.id, terms[0].0, inherited + F64.epsilon() / 2.0 * rounded)
}

// A term is a step, and whether it's to be subtracted. The result is only negative if both are.
fn Rewrite.add_pair(edit self, a: (StepId, Bool), b: (StepId, Bool), line: Size) -> (StepId, Bool) {
  if a.1 == b.1 { return (@steps.add(:binary(:add, a.0, b.0, line)), a.1) }
  (plus, minus) = if b.1 { (a.0, b.0) } else { (b.0, a.0) }
  (@steps.add(:binary(:subtract, plus, minus, line)), false)
}

// Does a step again on its operands' estimates.
fn Rewrite.follow(edit self, id: StepId) -> Estimate? {
  original = copy @steps.list[id]
  error = try @error_passed_on(original)
  step = original.renumbered(operand => @estimate(operand)?.step else panic("its error is known"))
  @finish(id, @steps.add(step), error)
}

// Returns none for a step that can jump, such as a comparison.
fn Rewrite.error_passed_on(self, step: Step) -> F64? {
  match step {
    :unary(:negate | :abs, a, _) => (try @estimate(a)).error
    :binary(op, left, right, _) => {
      (a, b) = (try @estimate(left), try @estimate(right))
      match op {
        :add | :subtract => a.error + b.error
        :multiply => a.error * b.size + b.error * a.size + a.error * b.error
        :divide if b.error == 0.0 => a.error / (try @spans[right]).nearest()
        :min | :max => max(a.error, b.error)
        else => none
      }
    }
    :choice(condition, if_yes, if_no) if (try @estimate(condition)).error == 0.0 => {
      max((try @estimate(if_yes)).error, (try @estimate(if_no)).error)
    }
    else => none
  }
}
