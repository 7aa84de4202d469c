// Runs the groups of trials that rankings need, with many of their inputs pinned in each pass.
import parallel
import ./compiler { Output }
import ./engine { Engine, Program }
import ./gauge { Gauge }
import ./lanes { Lanes, width }
import ./leaning
import ./lineup { Lineup }
import ./luck { Group, Trial, group_count }
import ./ranking { Ranking }
import ./readings { Meter, Readings }
import ./steps { StepId, Steps, Turns }
import ./sums

// More trials than this wouldn't move a ranking that's shown in whole percents.
const largest_group = 2048

pub fn group_size_for(trial_count: Size) -> Size {
  min(trial_count.ceil_div(group_count).round_up(256), largest_group)
}

// Runs as many passes as the rankings still need, and weighs their chances.
pub fn finish(edit rankings: [Ranking], steps: Steps, seed: u64, group_size: Size) {
  while Pass.next(rankings, steps, [], seed, group_size) is some(pass) {
    pass.record(edit rankings, parallel.filled_by(group_count, g => pass.run(g, (_, _, _) => {})))
  }

  for edit each in rankings { each.weigh_chances(steps, seed, group_size) }
}

// This bounds the memory that a pass needs.
const rankings_in_a_pass = 8

// One run of all the groups, for several rankings and many pins at once. The program's first
// outputs are the entries' answers, and the rest are only watched.
pub type Pass {
  program: Program,
  lineup: Lineup,
  entries: List<Entry>,
  seed: u64,
  group_size: Size,
}

// One ranking's part in a pass.
data Entry {
  index: Size,   // among all the rankings
  meter: Meter,  // an empty one
  error: F64,    // how far its spreads may be from the real ones
}

// Returns none if the rankings are all finished.
pub fn Pass.next(
  rankings: [Ranking],
  steps: Steps,
  watched: [StepId],
  seed: u64,
  group_size: Size,
) -> Pass? {
  (indexes, turns) = next_to_pin_together(rankings, steps)
  if indexes.is_empty() { return none }
  entered = indexes.map(i => rankings[i])
  lineup = line_up(entered)
  (program, errors) = compile(entered, steps.with_turns(turns), watched, lineup)
  entries = List.filled_by(entered.size, i => Entry {
    index: indexes[i],
    meter: meter_for(entered[i], lineup, group_size),
    error: errors[i],
  })

  Pass { program, lineup, entries, seed, group_size }
}

// Returns the indexes of the first unfinished rankings that can share a pass, and the turns of
// their draws.
fn next_to_pin_together(rankings: [Ranking], steps: Steps) -> (List<Size>, Turns) {
  var indexes = List<Size>(), turns: Turns = Map()
  for index, each in rankings {
    if indexes.size == rankings_in_a_pass { break }
    if each.lines_to_pin().is_empty() { continue }

    own = steps.turns_for(each.answer)
    if not steps.pins_agree(own, turns) { break }
    for id, turn in own { turns[id] = turn }
    indexes.push(index)
  }

  (indexes, turns)
}

// Takes as many of the inputs that are still to be pinned as there's room for.
fn line_up(rankings: [Ranking]) -> Lineup {
  var lineup = Lineup.of([])
  for line in Set.of(rankings.flat_map(each => each.lines_to_pin())) {
    is_monthly = rankings.any(each => each.needs_clusters(line))
    if not lineup.has_room(is_monthly) { break }
    lineup.add(line, is_monthly)
  }

  lineup
}

fn meter_for(entered: Ranking, lineup: Lineup, group_size: Size) -> Meter {
  var monthly = List<Size>()
  for input, line in lineup.inputs {
    if entered.needs_clusters(line) { monthly.push(input) }
  }

  Meter.new(Gauge.new(entered.measure, entered.usual, group_size), lineup.inputs.size, monthly)
}

// Returns the program, and how far each ranking's spreads may be from the real ones.
fn compile(
  rankings: [Ranking],
  take free: Steps,
  watched: [StepId],
  lineup: Lineup,
) -> (Program, List<F64>) {
  var outputs = rankings.map(each => Output { step: each.answer, is_ranked: true })
    + watched.map(step => Output { step })
  steps = leaning.for_pins(free, edit outputs, lineup.inputs)
  var errors = List.filled(rankings.size, 0.0)
  willing = List.filled_by(rankings.size, i => i).filter(i => rankings[i].accepts_an_estimate())
  regrouped = sums.regroup(steps, willing.map(i => outputs[i].step), lineup.inputs)
    else return (compiler.compile(steps, outputs, lineup), errors)

  for k, i in willing {
    estimate = regrouped.estimates[k] else continue
    outputs[i].step = estimate.step
    errors[i] = rankings[i].error_from(estimate)
  }

  (compiler.compile(regrouped.steps, outputs, lineup), errors)
}

// Returns one group's readings for each entry. It passes each row of each watched step to `watch`,
// with its first trial. They have nothing pinned.
pub fn Pass.run(self, group: Group, watch: fn(Size, Lanes, Trial)) -> List<Readings> {
  @measure(group, is_trimmed: true, watch) catch _ {
    @measure(group, is_trimmed: false, (_, _, _) => {}) catch _ { panic("nothing was trimmed") }
  }
}

fn Pass.measure(
  self,
  group: Group,
  is_trimmed: Bool,
  watch: fn(Size, Lanes, Trial),
) -> List<Readings> {
  var engine = Engine.new(@program, @seed, :in_group(group))
  var meters = @entries.map(entry => entry.meter)
  for done in 0..@group_size by width {
    first_trial = group * @group_size + done + 1
    engine.run(first_trial, (output, version, row) => {
      if output >= meters.size { return watch(output - meters.size, row, first_trial) }
      meters[output].add_row(@lineup.roles[version], row, is_trimmed)
    })
  }

  var found = List<Readings>()
  for meter in take meters { found.push(meter.finish()) }
  found
}

// `by_group` has what `run` returned for every group.
pub fn Pass.record(self, edit rankings: [Ranking], take by_group: List<List<Readings>>) {
  var by_entry = List.filled(@entries.size, List<Readings>())
  for group in take by_group {
    for i, own in take group { by_entry[i].push(own) }
  }

  for i, entry in @entries {
    rankings[entry.index].record(by_entry[i], @lineup.inputs, entry.error)
  }
}
