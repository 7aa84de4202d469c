// Ranks the inputs by how much pinning each one down would narrow an answer.
//
// Nobody knows yet what an input will turn out to be, so each group of trials pins it at a
// different percentile. The answer's spread within the groups is compared with its spread in the
// very same trials with nothing pinned, so an input that makes no difference narrows it by exactly
// nothing. In a ranking by standard deviation, a chance with fixed odds is weighed by them instead.
part doubts

import parallel
import ./chances { Chance }
import ./gauge { Measure }
import ./readings { Readings, Typical }
import ./steps { StepId, Steps }
import ./sums { Estimate }

// `narrowing` is the share of the spread that would go. It's negative if the spread would grow.
pub data Gain { line: Size, narrowing: F64 }

// As it's shown. Adding zero turns -0 into 0.
pub fn Gain.percent(self) -> F64 { (@narrowing * 100.0).round() + 0.0 }

// One answer's ranking, as far as it's been worked out.
pub type Ranking {
  pub readonly answer: StepId,
  pub readonly measure: Measure,
  pub readonly usual: F64,    // a guess at the answer's commonest number
  inputs: Map<Size, Input>,   // by line, in the sheet's order
  unpinned: Typical? = none,  // once a pass has measured it

  // Spreads may be measured on an estimate of the answer, and then each is within `error` of the
  // real one. Any that could change the report by that are measured again, exactly.
  error: F64 = 0.0,
  may_estimate: Bool = true,
}

data Input { method: Method, status: Status = :to_do }

// How to find out what knowing an input would gain.
type Method = pins | pins_and_clusters | odds(F64)

type Status =
  | to_do
  | pinned(Typical)
  | weighed(narrowing: F64)
  | unmeasurable  // There are too few valid trials, or there's no spread.

pub fn Ranking.by_measure(steps: Steps, answer: StepId, measure: Measure, usual: F64) -> Ranking {
  (lines, draws) = (steps.inputs_of(answer), steps.draws_for(answer))
  inputs = Map.of(lines, line => {
    own = draws.get(line) else panic("the answer uses it")
    (line, Input { method: method_for(own, steps, measure, is_alone: lines.size == 1) })
  })

  Ranking { answer, measure, usual, inputs }
}

// `draws` are those of the input that the answer uses. An answer's only input leaves no spread
// under any pin, so it needs no clusters.
fn method_for(draws: [StepId], steps: Steps, measure: Measure, is_alone: Bool) -> Method {
  [only] = draws else return if is_alone { :pins } else { :pins_and_clusters }
  if measure == :deviation and steps.fixed_odds.get(only) is some(odds) {
    :odds(odds)
  } else {
    :pins
  }
}

// The inputs that a pass still has to pin.
pub fn Ranking.lines_to_pin(self) -> List<Size> {
  @inputs.filter_map((line, input) => {
    if input.status is :to_do and input.method is not :odds(_) { line } else { none }
  })
}

pub fn Ranking.needs_clusters(self, line: Size) -> Bool {
  @inputs.get(line) is some(input) and input.method is :pins_and_clusters
}

// Takes every group's readings from a pass that pinned the inputs on these lines. Some of those may
// only be other rankings' inputs.
pub fn Ranking.record(edit self, groups: [Readings], lines: [Size], error: F64) {
  measure = @measure
  unpinned = readings.unpinned(groups, measure)
  pinned = parallel.filled_by(lines.size, i => {
    readings.pinned(groups, i, measure, whole: (try unpinned).spread)
  })

  @unpinned = unpinned
  for i, line in lines {
    edit input = @inputs.get(line) else continue
    if input.method is :odds(_) { continue }
    input.status = if pinned[i] is some(typical) { :pinned(typical) } else { :unmeasurable }
  }

  @error = max(@error, error)
  if @may_estimate and @lines_to_pin().is_empty() { @drop_doubtful() }
}

pub fn Ranking.weigh_chances(edit self, steps: Steps, seed: u64, group_size: Size) {
  to_weigh = @inputs.filter_map((line, input) => {
    if input.method is :odds(odds) { Chance { line, odds } } else { none }
  })

  for line, found in chances.narrowings(steps, @answer, to_weigh, seed, group_size) {
    @set_status(line, if found is some(narrowing) { :weighed(narrowing) } else { :unmeasurable })
  }
}

fn Ranking.set_status(edit self, line: Size, status: Status) {
  edit input = @inputs.get(line) else panic("it's one of the answer's inputs")
  input.status = status
}

// Returns the greatest gain first, or none if any input can't be measured.
pub fn Ranking.gains(self) -> List<Gain>? {
  if @inputs.is_empty() { return none }
  var gains = List<Gain>()
  for line, input in @inputs {
    gains.push(Gain { line, narrowing: try @narrowing(input.status) })
  }

  gains.sort_by(gain => -gain.narrowing)
  gains
}

fn Ranking.narrowing(self, status: Status) -> F64? {
  match status {
    :to_do => panic("it's finished")
    :pinned(typical) => {
      whole = @unpinned?.spread else panic("it was measured with the pins")
      if whole == 0.0 { none } else { 1.0 - typical.spread / whole }
    }
    :weighed(narrowing) => narrowing
    :unmeasurable => none
  }
}

// Whether the range ends too near a jump, with any one input pinned or none.
pub fn Ranking.is_near_a_jump(self) -> Bool {
  if @unpinned is some(whole) and whole.is_near_a_jump() { return true }
  @inputs.any((_, input) => input.status is :pinned(typical) and typical.is_near_a_jump())
}
