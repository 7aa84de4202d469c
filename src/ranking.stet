// Ranks the inputs by how much pinning each one down would narrow an answer.
//
// Nobody knows yet what an input will turn out to be, so each group of trials pins it at a
// different percentile. The answer's spread within the groups is compared with its spread in the
// very same trials with nothing pinned, so an input that makes no difference narrows it by exactly
// nothing. In a ranking by standard deviation, a chance with fixed odds is weighed by them instead.
import parallel
import sorted/numbers
import ./chances { Chance }
import ./clusters
import ./compiler { Output }
import ./distribution { Distribution }
import ./engine { Engine, Program }
import ./gauge { Gauge, Measure, Spread }
import ./jumps
import ./lanes { Lanes, width }
import ./leaning
import ./luck { Group, Trial, group_count }
import ./pins { unpinned }
import ./steps { StepId, Steps, Turns }
import ./sums

// `narrowing` is the share of the spread that would go. It's negative if the spread would grow.
pub data Gain { line: Size, narrowing: F64 }

// As it's shown. Adding zero turns -0 into 0.
pub fn Gain.percent(self) -> F64 { (@narrowing * 100.0).round() + 0.0 }

// More trials than this wouldn't move a ranking that's shown in whole percents.
const largest_group = 2048

pub fn group_size_for(trial_count: Size) -> Size {
  min(trial_count.ceil_div(group_count).round_up(256), largest_group)
}

// One answer's ranking, as far as it's been worked out.
pub type Ranking {
  pub readonly answer: StepId,
  pub readonly measure: Measure,
  pub readonly usual: F64,
  inputs: List<Size>,
  monthly: Set<Size>,  // those that are pinned by cluster too

  // Those of the inputs that are weighed by their odds, and the narrowing for each one's line.
  chances: List<Chance>,
  weighed: Map<Size, F64?> = Map(),

  // The typical spread with the input on each line pinned, or with none.
  spreads: Map<Size?, F64?> = Map(),

  // For each of those, this is positive if the range ends too near a jump.
  jump_excess: Map<Size?, F64> = Map(),

  // Spreads may be measured on an estimate of the answer, and then each is within `error` of the
  // real one. Any that could change the report by that are measured again, exactly.
  error: F64 = 0.0,
  may_estimate: Bool = true,
}

// `usual` is a guess at the answer's commonest number.
pub fn Ranking.by_measure(steps: Steps, answer: StepId, measure: Measure, usual: F64) -> Ranking {
  Ranking {
    answer,
    measure,
    usual,
    inputs: steps.inputs_of(answer),
    monthly: clusters.monthly_inputs(steps, answer),
    chances: if measure == :deviation { chances.with_fixed_odds(steps, answer) } else { [] },
  }
}

// The inputs that a pass still has to pin.
fn Ranking.inputs_left(self) -> List<Size> {
  to_weigh = Set.of(@chances.map(chance => chance.line))
  @inputs.filter(line => not (@spreads.has(line) or to_weigh.has(line)))
}

// Returns the greatest gain first, or none if the groups have too few valid trials, or no spread,
// to measure.
pub fn Ranking.gains(self) -> List<Gain>? {
  if @inputs.is_empty() { return none }
  var gains = List<Gain>()
  for line in @inputs { gains.push(Gain { line, narrowing: try @narrowing(line) }) }
  gains.sort_by(gain => -gain.narrowing)
  gains
}

fn Ranking.narrowing(self, line: Size) -> F64? {
  if @weighed.get(line) is some(found) { return found }
  whole = try (@spreads.get(none) else panic("it's finished"))
  if whole == 0.0 { return none }
  pinned = try (@spreads.get(line) else panic("it's finished"))
  1.0 - pinned / whole
}

// Whether the range ends too near a jump, with any one input pinned or none.
pub fn Ranking.is_near_a_jump(self) -> Bool { @jump_excess.any((_, excess) => excess > 0.0) }

// Forgets the spreads that might be in another order, show another percent or be judged otherwise
// for a jump, without their error.
fn Ranking.drop_doubtful(edit self) {
  @may_estimate = false
  if @error == 0.0 { return }
  whole = @estimated_spread(none)
  ordered = @inputs.map(line => (@estimated_spread(line), line)).sorted_by(each => each.0)
  for i, (spread, line) in ordered {
    neighbors = ordered[max(i - 1, 0)..min(i + 2, ordered.size)]
    is_apart = neighbors.all(other => other.1 == line or (other.0 - spread).abs() > 2.0 * @error)
    is_judged = @is_clear_about_jumps(none) and @is_clear_about_jumps(line)
    if not (is_apart and is_judged and has_one_percent(spread, whole, @error)) {
      _ = @spreads.swap_remove(line)
    }
  }
}

fn Ranking.is_clear_about_jumps(self, line: Size?) -> Bool {
  (@jump_excess.get(line) else panic("it has a spread")).abs() > 2.0 * @error
}

fn Ranking.estimated_spread(self, line: Size?) -> F64 {
  (@spreads.get(line) else none) else panic("an answer that has an estimate is always valid")
}

fn has_one_percent(pinned: F64, whole: F64, error: F64) -> Bool {
  if whole <= 2.0 * error { return false }
  least = Gain { line: 0, narrowing: 1.0 - (pinned + error) / (whole - error) }
  most = Gain { line: 0, narrowing: 1.0 - (pinned - error) / (whole + error) }
  least.percent() == most.percent()
}

// Runs as many passes as the rankings still need, and weighs their chances.
pub fn finish(edit rankings: [Ranking], steps: Steps, seed: u64, group_size: Size) {
  while Pass.next(rankings, steps, [], seed, group_size) is some(pass) {
    pass.record(edit rankings, parallel.filled_by(group_count, g => pass.run(g, (_, _, _) => {})))
  }

  for edit ranking in rankings {
    ranking.weighed = chances.narrowings(steps, ranking.answer, ranking.chances, seed, group_size)
  }
}

// This bounds the memory that a pass needs.
const rankings_in_a_pass = 8

// One run of all the groups, for several rankings and many pins at once. The program's first
// outputs are the rankings' answers, and the rest are only watched.
pub type Pass {
  program: Program,
  seed: u64,
  group_size: Size,
  positions: List<Size>,  // of its rankings, among them all
  gauges: List<Gauge>,    // an empty one for each
  errors: List<F64>,      // of each one's spreads
  pinned: List<Size>,
  monthly: List<Size>,  // the first of those, which are pinned by cluster too
}

// Returns none if the rankings are all finished.
pub fn Pass.next(
  rankings: [Ranking],
  steps: Steps,
  watched: [StepId],
  seed: u64,
  group_size: Size,
) -> Pass? {
  var positions = List<Size>(), lines = Set<Size>(), turns: Turns = Map()
  for position, ranking in rankings {
    left = ranking.inputs_left()
    if left.is_empty() or positions.size == rankings_in_a_pass { continue }

    own = steps.turns_for(ranking.answer)
    if not steps.pins_agree(own, turns) { break }
    for id, turn in own { turns[id] = turn }
    positions.push(position)
    lines.extend(left)
  }

  if positions.is_empty() { return none }
  entered = positions.map(i => rankings[i])

  // A monthly input takes two versions.
  var monthly = List<Size>(), others = List<Size>()
  for line in lines {
    is_monthly = entered.any(ranking => ranking.monthly.has(line))
    if 2 * monthly.size + others.size + 1 + Int(is_monthly) > pins.most_pins { break }
    if is_monthly { monthly.push(line) } else { others.push(line) }
  }

  pinned = monthly + others
  (program, errors) = compile_pass(entered, steps.with_turns(turns), watched, pinned, monthly)
  gauges = entered.map(ranking => Gauge.new(ranking.measure, ranking.usual, group_size))
  Pass { program, seed, group_size, positions, gauges, errors, pinned, monthly }
}

// Returns the program, and how far each ranking's spreads may be from the real ones.
fn compile_pass(
  rankings: [Ranking],
  take free: Steps,
  watched: [StepId],
  pinned: [Size],
  monthly: [Size],
) -> (Program, List<F64>) {
  var outputs = rankings.map(ranking => Output { step: ranking.answer, is_ranked: true })
    + watched.map(step => Output { step })
  steps = leaning.for_pins(free, edit outputs, pinned)
  var errors = List.filled(rankings.size, 0.0)
  willing = List
    .filled_by(rankings.size, i => i)
    .filter(i => rankings[i].may_estimate and rankings[i].measure == :range)
  regrouped = sums.regroup(steps, willing.map(i => outputs[i].step), pinned)
    else return (compiler.compile(steps, outputs, pinned, monthly), errors)

  for k, i in willing {
    estimate = regrouped.estimates[k] else continue
    outputs[i].step = estimate.step

    // No percentile moves by more than the numbers do, so neither does half a range, or a mean of
    // those. The second term is for the rounding in them, and in the gains.
    errors[i] = estimate.error + 100.0 * F64.epsilon() * (estimate.size + estimate.error)

    // A monthly input's spread is made of three such means.
    if not rankings[i].monthly.is_empty() { errors[i] *= 3.0 }
  }

  (compiler.compile(regrouped.steps, outputs, pinned, monthly), errors)
}

// What a group found for each of a pass's rankings, in each version.
pub type Spreads = List<List<Measured>>

// Only a monthly input's two versions have clusters, and the second has nothing else.
pub data Measured { spread: Spread? = none, of_clusters: List<F64> = [] }

// Passes each row of each watched step to `watch`, with its first trial. They have nothing pinned.
pub fn Pass.run(self, group: Group, watch: fn(Size, Lanes, Trial)) -> Spreads {
  @measure(group, is_trimmed: true, watch) catch _ {
    @measure(group, is_trimmed: false, (_, _, _) => {}) catch _ { panic("nothing was trimmed") }
  }
}

fn Pass.measure(self, group: Group, is_trimmed: Bool, watch: fn(Size, Lanes, Trial)) -> Spreads {
  var engine = Engine.new(@program, @seed, :in_group(group))
  var gauges = @gauges.map(empty => List.filled(@pinned.size + 1, empty))
  version_count = 1 + @pinned.size + @monthly.size
  var spreads: Spreads = List.filled(gauges.size, List.filled(version_count, Measured {}))
  for done in 0..@group_size by width {
    first_trial = group * @group_size + done + 1
    engine.run(first_trial, (output, version, row) => {
      if output >= gauges.size { return watch(output - gauges.size, row, first_trial) }
      is_by_cluster = version > @pinned.size
      if is_by_cluster or 1 <= version <= @monthly.size {
        clusters.add_spreads(
          edit spreads[output][version].of_clusters,
          row,
          @gauges[output].measure,
        )
      }

      if is_by_cluster { return }
      edit gauge = gauges[output][version]
      gauge.add_row(row)
      if is_trimmed { gauge.trim() }
    })
  }

  for output, edit versions in gauges {
    for version, edit gauge in versions { spreads[output][version].spread = gauge.spread() }
  }

  spreads
}

// `by_group` has what `run` returned for every group.
pub fn Pass.record(self, edit rankings: [Ranking], by_group: [Spreads]) {
  for output, position in @positions {
    edit ranking = rankings[position]
    for version in 0..=@pinned.size {
      line = if version == unpinned { none } else { @pinned[version - 1] }
      spreads = by_group.filter_map(group => group[output][version].spread)
      ranking.spreads[line] = typical(spreads.map(each => each.size), ranking.measure)
      if ranking.spreads.get(none) is some(some(whole)) and not spreads.is_empty() {
        ranking.jump_excess[line] = jumps.excess(spreads, whole)
      }
    }

    measure = ranking.measure
    shifts = parallel.filled_by(@monthly.size, i => @shift(by_group, output, i, measure))
    for i, line in @monthly {
      if ranking.monthly.has(line) and ranking.spreads.get(line) is some(some(spread)) {
        ranking.spreads[line] = max(spread + shifts[i], 0.0)  // Luck could take it just below zero.
      }
    }

    ranking.error = max(ranking.error, @errors[output])
    if ranking.may_estimate and ranking.inputs_left().is_empty() { ranking.drop_doubtful() }
  }
}

// How far a cluster's typical spread moves, from a monthly input's 64 pins to a fresh one for each.
// Clusters are only a better guide than the groups if there are more of them.
fn Pass.shift(self, by_group: [Spreads], output: Size, input: Size, measure: Measure) -> F64 {
  of_pins = by_group.flat_map(group => group[output][1 + input].of_clusters)
  afresh = by_group.flat_map(group => group[output][1 + @pinned.size + input].of_clusters)
  if min(of_pins.size, afresh.size) <= group_count { return 0.0 }
  (typical(afresh, measure) else panic("there are some"))
    - (typical(of_pins, measure) else panic("there are some"))
}

// For ranges, this is the mean of the middle half. When inputs span orders of magnitude, the plain
// mean is swamped by the few groups that were pinned high, and puts the widest input last.
fn typical(take spreads: List<F64>, measure: Measure) -> F64? {
  numbers.sort_floats(edit spreads)
  trimmed = if measure == :range { spreads.size / 4 } else { 0 }
  Distribution.of(copy spreads[trimmed..spreads.size - trimmed])?.mean()
}
