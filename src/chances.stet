// Works out how much knowing a chance would narrow an answer's standard deviation.
//
// Evenly spaced pins would round its odds to the nearest 1/64. So all of a ranking's trials are run
// with it as yes and again as no, and each outcome counts by its odds. The groups are taken
// together, since in most of them a rare risk never happens.
import parallel
import ./compiler { Output }
import ./engine { Engine, Program }
import ./gauge
import ./lanes { width }
import ./leaning
import ./lineup { Lineup }
import ./luck { PinnedAs, group_count }
import ./moments { Moments }
import ./pins
import ./steps { StepId, Steps }

// One whose odds depend on no input, and of which the answer uses just one draw.
pub data Chance { line: Size, odds: F64 }

// Returns the narrowing for each chance's line. It's none if there are too few valid trials, or no
// spread, to measure.
pub fn narrowings(
  steps: Steps,
  answer: StepId,
  chances: [Chance],
  seed: u64,
  group_size: Size,
) -> Map<Size, F64?> {
  var found = Map<Size, F64?>()
  for batch in chances.chunks(pins.most_pins) {
    var outputs = [Output { step: answer, is_ranked: true }]
    lineup = Lineup.of(batch.map(each => each.line))
    pinnable = leaning.for_pins(steps, edit outputs, lineup.inputs)
    program = compiler.compile(pinnable, outputs, lineup)
    if_yes = measure(program, lineup, :yes, seed, group_size)
    if_no = measure(program, lineup, :no, seed, group_size)
    for i, chance in batch {
      found[chance.line] = narrowing(chance.odds, if_yes[i], if_no[i])
    }
  }

  found
}

// Runs the trials of all the groups with one outcome, and returns the answer's moments for each of
// the pinned chances.
fn measure(
  program: Program,
  lineup: Lineup,
  pinned_as: PinnedAs,
  seed: u64,
  group_size: Size,
) -> List<Moments> {
  by_group = parallel.filled_by(group_count, group => {
    var engine = Engine.new(program, seed, pinned_as)
    var own = List.filled(lineup.inputs.size, Moments {})
    for done in 0..group_size by width {
      engine.run(group * group_size + done + 1, (_, version, row) => {
        if lineup.roles[version] is :by_group(i) { own[i] = own[i].with(Moments.of(row)) }
      })
    }

    own
  })

  var joined = List.filled(lineup.inputs.size, Moments {})
  for own in by_group {
    for i, edit so_far in joined { so_far = so_far.with(own[i]) }
  }

  joined
}

// The unpinned spread is that of the two outcomes together, so it doesn't hang on how often a rare
// one happened to come up. If they're the same, the narrowing is exactly nothing.
fn narrowing(odds: F64, if_yes: Moments, if_no: Moments) -> F64? {
  if if_yes.count + if_no.count < F64(gauge.fewest_valid) { return none }
  whole = if_yes.times(odds).with(if_no.times(1.0 - odds)).half_deviation
  if whole == 0.0 { return none }

  // An outcome with no valid trial is left out, and then only the other remains.
  if if_yes.count == 0.0 or if_no.count == 0.0 { return 0.0 }
  1.0 - moments.blend(if_no.half_deviation, if_yes.half_deviation, odds) / whole
}
