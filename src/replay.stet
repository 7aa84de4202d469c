// Runs one trial alone, and lists every value in it.
import ./luck { Trial }
import ./plan { Plan }

// Values are printed in full, so that they can be compared exactly.
pub fn replay(plan: Plan, seed: u64, trial: Trial) -> Text {
  values = plan.steps.evaluate(seed, trial)
  var text = "Trial {trial}, seed {seed}\n"
  for id in plan.layout.in_reading_order() {
    shown = match values[plan.cell_steps[id]] {
      :number(x) => "{x + 0.0}"  // Adding zero turns -0 into 0.
      :invalid(fault) => "invalid, from {plan.describe(fault)}"
    }

    text.add("  {plan.layout.cells[id].title()} = {shown}\n")
  }

  text
}
