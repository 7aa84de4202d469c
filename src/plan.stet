// Turns a sheet's formulas into steps, in an order in which they can be worked out.
import ./cells { CellId, Layout }
import ./draft { Draft }
import ./odds
import ./ordering { Order, step_of }
import ./steps { StepId, Steps }
import ./syntax { Request, Sheet }
import ./tokens { Mistake }
import ./value { Fault }

pub data Plan {
  steps: Steps,
  layout: Layout,
  cell_steps: List<StepId>,  // Every use of a cell refers to this one step.
  titles: Map<Size, Text>,   // of the formulas, by line
  answers: List<Answer>,
  limits: Map<StepId, List<F64>>,  // of each range that has any
}

// What to report on: one cell, or all the months of a name.
pub type Answer = List<CellId> where it.size > 0

pub fn Plan.describe(self, fault: Fault) -> Text {
  "line {fault.line}, {@title(fault.line)}: {fault.reason.message}"
}

pub fn Plan.title(self, line: Size) -> Str { @titles.get(line) else panic("a formula's line") }

// A name that only stands for a range has the same step, and so the same limits.
pub fn Plan.limits_of(self, cell: CellId) -> [F64] { @limits.get(@cell_steps[cell]) else [] }

// Fails with the first mistake in the sheet.
pub fn Plan.of(text: Str) -> Plan {
  sheet = syntax.parse(text)
  layout = Layout.of(sheet)
  (steps, cell_steps) = steps_for(sheet, layout)
  Plan {
    steps,
    titles: Map.of(sheet.formulas, formula => (formula.line, formula.title)),
    answers: requests(sheet).map(request => layout.requested(request)),
    limits: limits_by_step(sheet, layout, cell_steps),
    layout,
    cell_steps,
  }
}

// Returns the steps, and the one for each cell.
fn steps_for(sheet: Sheet, layout: Layout) -> (Steps, List<StepId>) {
  draft = Draft.of(sheet, layout)
  order = Order.of(draft)
  odds.refuse_any_that_use_their_link(draft, order)

  var (steps, placed) = order.to_steps(draft)
  steps.members = draft.members.map(each => each.member.renumbered(node => step_of(placed, node)))
  for draw, node in draft.odds {
    known = steps.number_at(step_of(placed, node)) else continue
    steps.fixed_odds[step_of(placed, draw)] = known
  }

  (steps, List.filled_by(layout.cells.size, id => step_of(placed, id)))
}

fn limits_by_step(sheet: Sheet, layout: Layout, cell_steps: [StepId]) -> Map<StepId, List<F64>> {
  var limits = Map<StepId, List<F64>>()
  for id, cell in layout.cells {
    own = sheet.formulas[cell.formula].limits
    for limit in [own.least, own.most] {
      if limit is some(x) { limits.get_or_insert(cell_steps[id], []).push_unique(x) }
    }
  }

  limits
}

// A sheet with no `show` line shows its last formula.
fn requests(sheet: Sheet) -> List<Request> {
  if not sheet.shown.is_empty() { return sheet.shown }
  last = sheet.formulas.last() else fail Mistake { line: 1, message: "the sheet has no formulas" }
  [Request { name: last.name, month: none, line: last.line }]
}
