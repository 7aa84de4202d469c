// Turns a sheet's formulas into steps, in an order in which they can be worked out.
part limits, odds

import graph
import ./cells { Cell, CellId, Layout }
import ./links { Kind, Member, Position }
import ./luck { Draw, Shape }
import ./meaning { Run }
import ./steps { Step, StepId, Steps }
import ./syntax { Expr, Formula, Limits, Month, Request, Sheet, RangeKind, Total }
import ./tokens { Mistake }
import ./value { Binary, Fault, Finite }

pub data Plan {
  steps: Steps,
  layout: Layout,
  cell_steps: List<StepId>,  // Every use of a cell refers to this one step.
  titles: Map<Size, Text>,   // of the formulas, by line
  answers: List<Answer>,
  limits: Map<StepId, List<F64>>,  // of each range that has any
}

// What to report on: one cell, or all the months of a name.
pub type Answer = List<CellId> where it.size > 0

pub fn Plan.describe(self, fault: Fault) -> Text {
  "line {fault.line}, {@title(fault.line)}: {fault.reason.message}"
}

pub fn Plan.title(self, line: Size) -> Str { @titles.get(line) else panic("a formula's line") }

// A name that only stands for a range has the same step, and so the same limits.
pub fn Plan.limits_of(self, cell: CellId) -> [F64] { @limits.get(@cell_steps[cell]) else [] }

// Fails with the first mistake in the sheet.
pub fn Plan.of(text: Str) -> Plan {
  sheet = syntax.parse(text)
  layout = Layout.of(sheet)
  var draft = Draft { layout, nodes: List.filled(layout.cells.size, Node.pending) }
  var node_months = List.filled(layout.cells.size, 0)
  for id, cell in layout.cells {
    draft.nodes[id] = :same_as(draft.lower_cell(cell, sheet))
    node_months.grow_to(draft.nodes.size, cell.month else 0)
  }

  var (ordered, placed) = draft.put_in_order(sheet, node_months)
  ordered.members = draft.members.map(member => member.renumbered(node => step_of(placed, node)))
  cell_steps = List.filled_by(layout.cells.size, id => step_of(placed, id))
  titles = Map.of(sheet.formulas, formula => (formula.line, formula.title))
  answers: List<Answer> = requests(sheet).map(request => layout.requested(request))
  var limits = Map<StepId, List<F64>>()
  for id, cell in layout.cells {
    own = sheet.formulas[cell.formula].limits
    for limit in [own.least, own.most] {
      if limit is some(x) { limits.get_or_insert(cell_steps[id], []).push_unique(x) }
    }
  }

  Plan { steps: ordered, layout, cell_steps, titles, answers, limits }
}

// A sheet with no `show` line shows its last formula.
fn requests(sheet: Sheet) -> List<Request> {
  if not sheet.shown.is_empty() { return sheet.shown }
  last = sheet.formulas.last() else fail Mistake { line: 1, message: "the sheet has no formulas" }
  [Request { name: last.name, month: none, line: last.line }]
}

// A draft's steps refer to its nodes, which are in no order. The first nodes stand for the cells,
// so that a formula can use a cell that's defined further down.
type Node = pending | same_as(NodeId) | step(Step)
type NodeId = Size

type Draft {
  layout: Layout,
  nodes: List<Node>,
  members: List<Member> = [],

  // A monthly formula's total is the same in every month, so it's only added up once.
  totals: Map<(Total, Text, Place), NodeId> = Map(),
}

// Where an expression stands. One that's in a branch may never be evaluated.
type Place { line: Size, month: Int?, is_in_branch: Bool = false }

fn Draft.push(edit self, step: Step) -> NodeId {
  @nodes.push(:step(step))
  @nodes.size - 1
}

fn Draft.number(edit self, x: Finite) -> NodeId { @push(steps.constant(:number(x))) }

fn Draft.binary(edit self, left: NodeId, op: Binary, right: NodeId, line: Size) -> NodeId {
  @push(:binary(op, left, right, line))
}

fn Draft.invalid_if(edit self, condition: NodeId, fault: Fault, otherwise: NodeId) -> NodeId {
  @push(:choice(condition, @push(:fault(fault)), otherwise))
}

fn Draft.lower_cell(edit self, cell: Cell, sheet: Sheet) -> NodeId {
  line = cell.line
  place = Place { line, month: cell.month }
  match sheet.formulas[cell.formula].body {
    :expression(expr) => @lower(expr, place)
    :range(kind, low, high) => {
      shape: Shape = if kind == :uniform { :flat } else { :bell }
      ends = (@lower(low, place), @lower(high, place))
      position = @position(cell, shape, sheet, :range(ends.0, ends.1))
      range = Range { kind, low: ends.0, high: ends.1, position, line }
      @limited_range(range, sheet.formulas[cell.formula].limits)
    }
    :chance(probability) => {
      odds = @lower(probability, place)
      @chance(odds, @position(cell, :flat, sheet, :chance(odds)), line)
    }
    :link(_) => @range(:uniform, @number(0.0), @number(1.0), @draw(cell, :flat), line)
  }
}

fn Draft.draw(edit self, cell: Cell, shape: Shape) -> NodeId {
  @push(:draw(Draw.of(cell.title(), shape, cell.line)))
}

// Where an input falls. A member's position uses nothing but draws, so it's never invalid.
fn Draft.position(edit self, cell: Cell, shape: Shape, sheet: Sheet, kind: Kind) -> NodeId {
  membership = sheet.formulas[cell.formula].membership else return @draw(cell, shape)
  link = @layout.cells[@link_followed(cell, sheet) else panic("it's a member")]
  :link(strength) = sheet.formulas[link.formula].body else {
    message = "`{link.title()}` isn't a link, since it has its own formula on line {link.line}"
    fail Mistake { line: cell.line, message }
  }

  // A chance is yes when its position is low.
  is_opposite = membership.is_against != (kind is :chance(_))
  pull = if is_opposite { -strength.sqrt() } else { strength.sqrt() }
  (leader, own) = (Position.flat(@draw(link, :flat)), Position.flat(@draw(cell, :flat)))

  // With the link's line, the steps that its members have in common are shared.
  position = links.mix(leader, own, pull, shape, link.line, step => @push(step)).step
  @members.push(Member {
    line: cell.line,
    link: leader.step,
    own: own.step,
    pull,
    position,
    shape,
    kind,
  })

  position
}

// Returns none unless the cell is a member.
fn Draft.link_followed(self, cell: Cell, sheet: Sheet) -> CellId? {
  formula = sheet.formulas[cell.formula]
  membership = try formula.membership
  if formula.scope is :every_month(_) and cell.month is some(month) {
    @layout.in_month(membership.link, month, cell.line)
  } else {
    @layout.single(membership.link, cell.line)
  }
}

// A natural range that doesn't include zero is spread by ratios, which makes it lognormal, so that
// it never changes sign. If the ends are constants, most of these steps are folded away.
fn Draft.range(
  edit self,
  kind: RangeKind,
  low: NodeId,
  high: NodeId,
  position: NodeId,
  line: Size,
) -> NodeId {
  offset = @binary(@binary(high, :subtract, low, line), :multiply, position, line)
  var drawn = @binary(low, :add, offset, line)
  if kind == :natural {
    log_ratio = @push(:unary(:ln, @binary(high, :divide, low, line), line))
    factor = @push(:unary(:exp, @binary(log_ratio, :multiply, position, line), line))
    has_one_sign = @has_one_sign(low, high, line)
    drawn = @push(:choice(has_one_sign, @binary(low, :multiply, factor, line), drawn))
  }

  @invalid_if(@binary(low, :greater, high, line), Fault { line, reason: :backward_range }, drawn)
}

fn Draft.has_one_sign(edit self, low: NodeId, high: NodeId, line: Size) -> NodeId {
  zero = @number(0.0)
  @binary(@binary(low, :greater, zero, line), :max, @binary(high, :less, zero, line), line)
}

fn Draft.chance(edit self, probability: NodeId, position: NodeId, line: Size) -> NodeId {
  is_negative = @binary(probability, :less, @number(0.0), line)
  is_outside = @binary(is_negative, :max, @binary(probability, :greater, @number(1.0), line), line)
  happens = @binary(position, :less, probability, line)
  @invalid_if(is_outside, Fault { line, reason: :bad_chance }, happens)
}

fn Draft.lower(edit self, expr: Expr, place: Place) -> NodeId {
  claim identical(@layout, old @layout)

  // Every use of a name is that name's cell, and not a copy of its formula.
  claim if succeeds and expr is :name(name) { result == @layout.cell_of(name, none) }

  line = place.line
  branch = Place { ..place, is_in_branch: true }
  match expr {
    :number(x) => @number(x)
    :name(name) => @layout.single(name, line)
    :in_month(name, month) => @in_month(name, month, place)
    :current_month => @number(F64(place.month else panic("only a monthly formula has a variable")))
    :total(total, name) => @total(total, name, Place { ..place, month: none })
    :unary(op, operand) => @push(:unary(op, @lower(operand, place), line))
    :chain(first, operations) => {
      var so_far = @lower(first, place)
      for operation in operations {
        so_far = @binary(so_far, operation.op, @lower(operation.operand, place), line)
      }

      so_far
    }
    :all(parts) => {
      no = @number(0.0)
      var rest = @number(1.0)
      for i, part in reverse parts {
        rest = @push(:choice(@lower(part, if i == 0 { place } else { branch }), rest, no))
      }

      rest
    }
    :any(parts) => {
      yes = @number(1.0)
      var rest = @number(0.0)
      for i, part in reverse parts {
        rest = @push(:choice(@lower(part, if i == 0 { place } else { branch }), yes, rest))
      }

      rest
    }
    :choice(condition, if_yes, if_no) => {
      @push(:choice(@lower(condition, place), @lower(if_yes, branch), @lower(if_no, branch)))
    }
  }
}

// A missing month is sure to be a mistake unless it's in a branch, as it is in
// `if m > 3 then orders[m - 3] else 0`. There it only spoils a trial that takes the branch.
fn Draft.in_month(edit self, name: Str, month: Month, place: Place) -> NodeId {
  // However a month is written, every use of it is the same cell.
  claim if succeeds
      and @layout.month_number(month, place.month, place.line) returns wanted
      and @layout.cell_of(name, wanted) is some(cell) {
    result == cell
  }

  number = @layout.month_number(month, place.month, place.line)
  if place.is_in_branch and not @layout.monthly(name, place.line).has(number) {
    return @push(:fault(Fault { line: place.line, reason: :no_such_month }))
  }

  @layout.in_month(name, number, place.line)
}

table combining_op(total: Total) -> Binary {
  :sum or :mean => :add
  :min          => :min
  :max          => :max
}

fn Draft.total(edit self, total: Total, name: Text, place: Place) -> NodeId {
  if @totals.get((total, name, place)) is some(node) { return node }
  line = place.line
  last = @layout.last_month(line)
  var so_far = @in_month(name, :numbered(1), place)
  for month in 2..=last {
    term = @in_month(name, :numbered(i32(month)), place)
    so_far = @binary(so_far, combining_op(total), term, line)
  }

  if total == :mean { so_far = @binary(so_far, :divide, @number(F64(last)), line) }
  @totals[(total, name, place)] = so_far
  so_far
}

// Returns the steps, and the one for each node.
fn Draft.put_in_order(self, sheet: Sheet, node_months: [Int]) -> (Steps, List<StepId?>) {
  // A node has one step, which all of its readers use, and which has the value that was written.
  claim if succeeds { are_placed(@nodes, result.1, result.0.list) }

  uses = graph.Graph.of(@nodes, (edges, node) => match node {
    :pending => panic("every cell has a formula")
    :same_as(other) => edges.add(other)
    :step(step) => step.each_operand(operand => edges.add(operand))
  })

  var order = uses.reverse_toposort() catch cycle { fail @circle_mistake(cycle) }
  if not @members.is_empty() {
    @check_odds(sheet, order, uses)
    order = @draw_by_draw(order, uses)
  }

  var ordered = Steps.new(), placed: List<StepId?> = List.filled(@nodes.size, none)

  // A running total keeps pace with the months that it adds up, so few values are held at once.
  for node in soonest_first(order, uses, node_months) {
    place_node(@nodes, node, edit placed, edit ordered)
  }

  ordered.drop_index()
  (ordered, placed)
}

fn place_node(nodes: [Node], node: NodeId, edit placed: [StepId?], edit ordered: Steps) {
  require placed[node] is none
  proved require are_placed(nodes, placed, ordered.list)

  claim are_placed(nodes, placed, ordered.list)

  placed[node] = match nodes[node] {
    :pending => panic("every cell has a formula")
    :same_as(other) => step_of(placed, other)
    :step(step) => ordered.add(step.renumbered(operand => step_of(placed, operand)))
  }
}

spec fn are_placed(nodes: [Node], placed: [StepId?], list: [Step]) -> Bool {
  placed.size == nodes.size and every run: Run {
    every node in 0..nodes.size {
      if run.follows(list) and placed[node] is some(id) { has_value(nodes[node], id, placed, run) }
    }
  }
}

// Step `id` has this node's value.
spec fn has_value(node: Node, id: StepId, placed: [StepId?], run: Run) -> Bool {
  match node {
    :pending => false
    :same_as(other) => place_of(placed, other) == id
    :step(step) =>
      on_steps(step, placed) is some(same) and identical(run.at(id), run.result_of(same))
  }
}

spec fn place_of(placed: [StepId?], node: NodeId) -> StepId? { placed.get(node) else none }

spec fn on_steps(step: Step, placed: [StepId?]) -> Step? {
  match step {
    :number(_) | :fault(_) | :draw(_) => step
    :unary(op, a, line) => :unary(op, try place_of(placed, a), line)
    :binary(op, a, b, line) => :binary(op, try place_of(placed, a), try place_of(placed, b), line)
    :choice(a, b, c) => {
      :choice(try place_of(placed, a), try place_of(placed, b), try place_of(placed, c))
    }
  }
}

// Pinning one member changes all the others, so a ranking would hold each of them once for each
// pin. This puts off a draw until a formula needs it, and then works out all that was waiting for
// it.
fn Draft.draw_by_draw(self, order: [u32], uses: graph.Graph) -> List<u32> {
  // allow(slow-guard): it's checked once for a sheet.
  as_needed = uses.postorder(order.reversed().map(node => Int(node)))
  var stages = List.filled(@nodes.size, 0)
  for position, node in as_needed {
    if @nodes[node] is :step(:draw(_)) { stages[node] = position }
  }

  soonest_first(as_needed, uses, stages)
}

// Moves each node to the first stage, such as a month, in which it can be worked out. That's never
// before its own.
fn soonest_first(take order: List<u32>, uses: graph.Graph, stages: [Int]) -> List<u32> {
  var ready = copy stages
  for node in order {
    for operand in uses.successors(node) { ready[node] = max(ready[node], ready[operand]) }
  }

  order.sort_by_int(node => ready[node])  // It's stable, so a node still follows its operands.
  order
}

fn step_of(placed: [StepId?], node: NodeId) -> StepId {
  placed[node] else panic("a node comes after those that it uses")
}

fn Draft.circle_mistake(self, cycle: graph.Cycle) -> Mistake {
  circle = cycle.nodes.filter_map(node => @layout.cells.get(node))
  path = circle.map(cell => cell.title()).join(" -> ")
  Mistake { line: circle[0].line, message: "circular definition: {path} -> {circle[0].title()}" }
}
