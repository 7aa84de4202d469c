// Ranks the inputs by how much pinning each one down would narrow an answer.
//
// Nobody knows yet what an input will turn out to be, so each group of trials pins it at a
// different percentile. The answer's spread within the groups is compared with its spread in the
// very same trials with nothing pinned, so an input that makes no difference narrows it by exactly
// nothing. In a ranking by standard deviation, a chance with fixed odds is weighed by them instead.
part doubts

import parallel
import ./chances { Chance }
import ./compiler { Output }
import ./engine { Engine, Program }
import ./gauge { Gauge, Measure }
import ./lanes { Lanes, width }
import ./leaning
import ./lineup { Lineup }
import ./luck { Group, Trial, group_count }
import ./readings { Meter, Readings, Typical }
import ./steps { StepId, Steps, Turns }
import ./sums { Estimate }

// `narrowing` is the share of the spread that would go. It's negative if the spread would grow.
pub data Gain { line: Size, narrowing: F64 }

// As it's shown. Adding zero turns -0 into 0.
pub fn Gain.percent(self) -> F64 { (@narrowing * 100.0).round() + 0.0 }

// More trials than this wouldn't move a ranking that's shown in whole percents.
const largest_group = 2048

pub fn group_size_for(trial_count: Size) -> Size {
  min(trial_count.ceil_div(group_count).round_up(256), largest_group)
}

// One answer's ranking, as far as it's been worked out.
pub type Ranking {
  pub readonly answer: StepId,
  pub readonly measure: Measure,
  pub readonly usual: F64,    // a guess at the answer's commonest number
  inputs: Map<Size, Input>,   // by line, in the sheet's order
  unpinned: Typical? = none,  // once a pass has measured it

  // Spreads may be measured on an estimate of the answer, and then each is within `error` of the
  // real one. Any that could change the report by that are measured again, exactly.
  error: F64 = 0.0,
  may_estimate: Bool = true,
}

data Input { method: Method, status: Status = :to_do }

// How to find out what knowing an input would gain.
type Method = pins | pins_and_clusters | odds(F64)

type Status =
  | to_do
  | pinned(Typical)
  | weighed(narrowing: F64)
  | unmeasurable  // There are too few valid trials, or there's no spread.

pub fn Ranking.by_measure(steps: Steps, answer: StepId, measure: Measure, usual: F64) -> Ranking {
  (lines, draws) = (steps.inputs_of(answer), steps.draws_for(answer))
  inputs = Map.of(lines, line => {
    own = draws.get(line) else panic("the answer uses it")
    (line, Input { method: method_for(own, steps, measure, is_alone: lines.size == 1) })
  })

  Ranking { answer, measure, usual, inputs }
}

// `draws` are those of the input that the answer uses. An answer's only input leaves no spread
// under any pin, so it needs no clusters.
fn method_for(draws: [StepId], steps: Steps, measure: Measure, is_alone: Bool) -> Method {
  [only] = draws else return if is_alone { :pins } else { :pins_and_clusters }
  if measure == :deviation and steps.fixed_odds.get(only) is some(odds) {
    :odds(odds)
  } else {
    :pins
  }
}

// The inputs that a pass still has to pin.
fn Ranking.lines_to_pin(self) -> List<Size> {
  @inputs.filter_map((line, input) => {
    if input.status is :to_do and input.method is not :odds(_) { line } else { none }
  })
}

fn Ranking.needs_clusters(self, line: Size) -> Bool {
  @inputs.get(line) is some(input) and input.method is :pins_and_clusters
}

// Takes every group's readings from a pass that pinned the inputs on these lines. Some of those may
// only be other rankings' inputs.
fn Ranking.record(edit self, groups: [Readings], lines: [Size], error: F64) {
  measure = @measure
  unpinned = readings.unpinned(groups, measure)
  pinned = parallel.filled_by(lines.size, i => {
    readings.pinned(groups, i, measure, whole: (try unpinned).spread)
  })

  @unpinned = unpinned
  for i, line in lines {
    edit input = @inputs.get(line) else continue
    if input.method is :odds(_) { continue }
    input.status = if pinned[i] is some(typical) { :pinned(typical) } else { :unmeasurable }
  }

  @error = max(@error, error)
  if @may_estimate and @lines_to_pin().is_empty() { @drop_doubtful() }
}

fn Ranking.weigh_chances(edit self, steps: Steps, seed: u64, group_size: Size) {
  to_weigh = @inputs.filter_map((line, input) => {
    if input.method is :odds(odds) { Chance { line, odds } } else { none }
  })

  for line, found in chances.narrowings(steps, @answer, to_weigh, seed, group_size) {
    @set_status(line, if found is some(narrowing) { :weighed(narrowing) } else { :unmeasurable })
  }
}

fn Ranking.set_status(edit self, line: Size, status: Status) {
  edit input = @inputs.get(line) else panic("it's one of the answer's inputs")
  input.status = status
}

// Returns the greatest gain first, or none if any input can't be measured.
pub fn Ranking.gains(self) -> List<Gain>? {
  if @inputs.is_empty() { return none }
  var gains = List<Gain>()
  for line, input in @inputs {
    gains.push(Gain { line, narrowing: try @narrowing(input.status) })
  }

  gains.sort_by(gain => -gain.narrowing)
  gains
}

fn Ranking.narrowing(self, status: Status) -> F64? {
  match status {
    :to_do => panic("it's finished")
    :pinned(typical) => {
      whole = @unpinned?.spread else panic("it was measured with the pins")
      if whole == 0.0 { none } else { 1.0 - typical.spread / whole }
    }
    :weighed(narrowing) => narrowing
    :unmeasurable => none
  }
}

// Whether the range ends too near a jump, with any one input pinned or none.
pub fn Ranking.is_near_a_jump(self) -> Bool {
  if @unpinned is some(whole) and whole.is_near_a_jump() { return true }
  @inputs.any((_, input) => input.status is :pinned(typical) and typical.is_near_a_jump())
}

// Runs as many passes as the rankings still need, and weighs their chances.
pub fn finish(edit rankings: [Ranking], steps: Steps, seed: u64, group_size: Size) {
  while Pass.next(rankings, steps, [], seed, group_size) is some(pass) {
    pass.record(edit rankings, parallel.filled_by(group_count, g => pass.run(g, (_, _, _) => {})))
  }

  for edit each in rankings { each.weigh_chances(steps, seed, group_size) }
}

// This bounds the memory that a pass needs.
const rankings_in_a_pass = 8

// One run of all the groups, for several rankings and many pins at once. The program's first
// outputs are the entries' answers, and the rest are only watched.
pub type Pass {
  program: Program,
  lineup: Lineup,
  entries: List<Entry>,
  seed: u64,
  group_size: Size,
}

// One ranking's part in a pass.
data Entry {
  index: Size,   // among all the rankings
  meter: Meter,  // an empty one
  error: F64,    // how far its spreads may be from the real ones
}

// Returns none if the rankings are all finished.
pub fn Pass.next(
  rankings: [Ranking],
  steps: Steps,
  watched: [StepId],
  seed: u64,
  group_size: Size,
) -> Pass? {
  (indexes, turns) = next_to_pin_together(rankings, steps)
  if indexes.is_empty() { return none }
  entered = indexes.map(i => rankings[i])
  lineup = line_up(entered)
  (program, errors) = compile(entered, steps.with_turns(turns), watched, lineup)
  entries = List.filled_by(entered.size, i => Entry {
    index: indexes[i],
    meter: meter_for(entered[i], lineup, group_size),
    error: errors[i],
  })

  Pass { program, lineup, entries, seed, group_size }
}

// Returns the indexes of the first unfinished rankings that can share a pass, and the turns of
// their draws.
fn next_to_pin_together(rankings: [Ranking], steps: Steps) -> (List<Size>, Turns) {
  var indexes = List<Size>(), turns: Turns = Map()
  for index, each in rankings {
    if indexes.size == rankings_in_a_pass { break }
    if each.lines_to_pin().is_empty() { continue }

    own = steps.turns_for(each.answer)
    if not steps.pins_agree(own, turns) { break }
    for id, turn in own { turns[id] = turn }
    indexes.push(index)
  }

  (indexes, turns)
}

// Takes as many of the inputs that are still to be pinned as there's room for.
fn line_up(rankings: [Ranking]) -> Lineup {
  var lineup = Lineup.of([])
  for line in Set.of(rankings.flat_map(each => each.lines_to_pin())) {
    is_monthly = rankings.any(each => each.needs_clusters(line))
    if not lineup.has_room(is_monthly) { break }
    lineup.add(line, is_monthly)
  }

  lineup
}

fn meter_for(entered: Ranking, lineup: Lineup, group_size: Size) -> Meter {
  var monthly = List<Size>()
  for input, line in lineup.inputs {
    if entered.needs_clusters(line) { monthly.push(input) }
  }

  Meter.new(Gauge.new(entered.measure, entered.usual, group_size), lineup.inputs.size, monthly)
}

// Returns the program, and how far each ranking's spreads may be from the real ones.
fn compile(
  rankings: [Ranking],
  take free: Steps,
  watched: [StepId],
  lineup: Lineup,
) -> (Program, List<F64>) {
  var outputs = rankings.map(each => Output { step: each.answer, is_ranked: true })
    + watched.map(step => Output { step })
  steps = leaning.for_pins(free, edit outputs, lineup.inputs)
  var errors = List.filled(rankings.size, 0.0)
  willing = List.filled_by(rankings.size, i => i).filter(i => rankings[i].accepts_an_estimate())
  regrouped = sums.regroup(steps, willing.map(i => outputs[i].step), lineup.inputs)
    else return (compiler.compile(steps, outputs, lineup), errors)

  for k, i in willing {
    estimate = regrouped.estimates[k] else continue
    outputs[i].step = estimate.step
    errors[i] = rankings[i].error_from(estimate)
  }

  (compiler.compile(regrouped.steps, outputs, lineup), errors)
}

// Returns one group's readings for each entry. It passes each row of each watched step to `watch`,
// with its first trial. They have nothing pinned.
pub fn Pass.run(self, group: Group, watch: fn(Size, Lanes, Trial)) -> List<Readings> {
  @measure(group, is_trimmed: true, watch) catch _ {
    @measure(group, is_trimmed: false, (_, _, _) => {}) catch _ { panic("nothing was trimmed") }
  }
}

fn Pass.measure(
  self,
  group: Group,
  is_trimmed: Bool,
  watch: fn(Size, Lanes, Trial),
) -> List<Readings> {
  var engine = Engine.new(@program, @seed, :in_group(group))
  var meters = @entries.map(entry => entry.meter)
  for done in 0..@group_size by width {
    first_trial = group * @group_size + done + 1
    engine.run(first_trial, (output, version, row) => {
      if output >= meters.size { return watch(output - meters.size, row, first_trial) }
      meters[output].add_row(@lineup.roles[version], row, is_trimmed)
    })
  }

  var found = List<Readings>()
  for meter in take meters { found.push(meter.finish()) }
  found
}

// `by_group` has what `run` returned for every group.
pub fn Pass.record(self, edit rankings: [Ranking], take by_group: List<List<Readings>>) {
  var by_entry = List.filled(@entries.size, List<Readings>())
  for group in take by_group {
    for i, own in take group { by_entry[i].push(own) }
  }

  for i, entry in @entries {
    rankings[entry.index].record(by_entry[i], @lineup.inputs, entry.error)
  }
}
