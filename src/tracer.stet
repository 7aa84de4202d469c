// Finds out why trials were invalid, by running just those again on the slower machine that keeps
// track of faults.
import parallel
import ./luck { Trial }
import ./sample { Cause, blamed_on, total }
import ./steps { StepId, Steps }
import ./tracing_machine { Program }
import ./tracing_rows
import ./value { Fault }

// Most sheets have no invalid trials, so there's no program until there's one.
pub type Tracer { outputs: List<StepId>, program: Program? = none, causes: Causes }

// For each output.
type Causes = List<List<Cause>>

pub fn Tracer.new(take outputs: List<StepId>) -> Tracer {
  Tracer { causes: List.filled(outputs.size, []), outputs }
}

// Enough to keep the cores busy. The results don't depend on it.
const part_count = 16

// The trials are in order, and come after any that it has traced.
pub fn Tracer.trace(edit self, steps: Steps, seed: u64, trials: [Trial]) {
  if trials.is_empty() { return }
  if @program is none { @program = tracing_machine.compile(steps, @outputs) }
  program = @program else panic("it's just been compiled")
  output_count = @outputs.size

  parts = trials.chunks(trials.size.ceil_div(part_count).round_up(tracing_rows.width)).list()
  found = parallel.map(parts, part => {
    var causes: Causes = List.filled(output_count, [])
    for row in part.chunks(tracing_rows.width) {
      for i, sample in program.run(seed, row) { add(edit causes[i], sample.causes()) }
    }

    causes
  })

  for part in found {
    for i, later in part { add(edit @causes[i], later) }
  }
}

fn add(edit causes: List<Cause>, later: [Cause]) {
  claim total(causes) == total(old causes) + total(later)
  claim every fault: Fault {
    blamed_on(causes, fault) == blamed_on(old causes, fault) + blamed_on(later, fault)
  }

  for cause in later {
    if edit causes.first_where(each => each.fault == cause.fault) is some(same) {
      same.count += cause.count
    } else {
      causes.push(cause)
    }
  }
}

// Commonest first.
pub fn Tracer.causes_of(self, output: Size) -> List<Cause> {
  claim total(result) == total(@causes[output])
  claim every fault: Fault {
    blamed_on(result, fault) == blamed_on(@causes[output], fault)
  }

  @causes[output].sorted_by(cause => (-cause.count, cause.first_trial))
}
