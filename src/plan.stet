// Turns a sheet's formulas into steps, in an order in which they can be worked out.
import graph
import ./luck { Draw }
import ./steps { Step, StepId, Steps }
import ./syntax { Expr, Formula, Sheet, Spread }
import ./tokens { Mistake }
import ./value { Binary, Fault, Finite }

// A value that has a name. Every use of the name refers to its one step.
pub data Cell { name: Text, line: Size, step: StepId }

pub data Plan { steps: Steps, cells: List<Cell> }

pub fn build(sheet: Sheet) -> Plan {
  var draft = Draft {}
  for formula in sheet.formulas { draft.declare(formula) }
  for cell, formula in sheet.formulas { draft.nodes[cell] = :same_as(draft.lower_formula(formula)) }

  draft.put_in_order()
}

// A draft's steps refer to its nodes, which are in no order. The first nodes stand for the cells,
// so that a formula can use a cell that's defined further down.
type Node = pending | same_as(NodeId) | step(Step)
type NodeId = Size

type Draft { nodes: List<Node> = [], cells: List<Cell> = [], names: Map<Text, NodeId> = Map() }

fn Draft.declare(edit self, formula: Formula) {
  if @names.get(formula.name) is some(earlier) {
    message = "`{formula.name}` is already defined on line {@cells[earlier].line}"
    fail Mistake { line: formula.line, message }
  }

  @names[formula.name] = @nodes.size
  @cells.push(Cell { name: formula.name, line: formula.line, step: @nodes.size })
  @nodes.push(:pending)
}

fn Draft.push(edit self, step: Step) -> NodeId {
  @nodes.push(:step(step))
  @nodes.size - 1
}

fn Draft.number(edit self, x: Finite) -> NodeId { @push(steps.constant(:number(x))) }

fn Draft.binary(edit self, left: NodeId, op: Binary, right: NodeId, line: Size) -> NodeId {
  @push(:binary(op, left, right, line))
}

fn Draft.invalid_if(edit self, condition: NodeId, fault: Fault, otherwise: NodeId) -> NodeId {
  @push(:choice(condition, @push(:fault(fault)), otherwise))
}

fn Draft.lower_formula(edit self, formula: Formula) -> NodeId {
  line = formula.line
  match formula.body {
    :expression(expr) => @lower(expr, line)
    :range(spread, low, high) => {
      draw = Draw.of(formula.name, if spread == :uniform { :flat } else { :bell })
      @range(spread, @lower(low, line), @lower(high, line), @push(:draw(draw)), line)
    }
    :chance(probability) => {
      @chance(@lower(probability, line), @push(:draw(Draw.of(formula.name, :flat))), line)
    }
  }
}

// A natural range that doesn't include zero is spread by ratios, which makes it lognormal, so that
// it never changes sign. If the ends are constants, most of these steps are folded away.
fn Draft.range(
  edit self,
  spread: Spread,
  low: NodeId,
  high: NodeId,
  position: NodeId,
  line: Size,
) -> NodeId {
  offset = @binary(@binary(high, :subtract, low, line), :multiply, position, line)
  var drawn = @binary(low, :add, offset, line)
  if spread == :natural {
    log_ratio = @push(:unary(:ln, @binary(high, :divide, low, line), line))
    factor = @push(:unary(:exp, @binary(log_ratio, :multiply, position, line), line))
    zero = @number(0.0)
    is_positive = @binary(low, :greater, zero, line)
    has_one_sign = @binary(is_positive, :max, @binary(high, :less, zero, line), line)
    drawn = @push(:choice(has_one_sign, @binary(low, :multiply, factor, line), drawn))
  }

  @invalid_if(@binary(low, :greater, high, line), Fault { line, reason: :backward_range }, drawn)
}

fn Draft.chance(edit self, probability: NodeId, position: NodeId, line: Size) -> NodeId {
  is_negative = @binary(probability, :less, @number(0.0), line)
  is_outside = @binary(is_negative, :max, @binary(probability, :greater, @number(1.0), line), line)
  happens = @binary(position, :less, probability, line)
  @invalid_if(is_outside, Fault { line, reason: :bad_chance }, happens)
}

fn Draft.lower(edit self, expr: Expr, line: Size) -> NodeId {
  match expr {
    :number(x) => @number(x)
    :name(name) => @names.get(name) else fail Mistake { line, message: "`{name}` isn't defined" }
    :unary(op, operand) => @push(:unary(op, @lower(operand, line), line))
    :chain(first, links) => {
      var so_far = @lower(first, line)
      for link in links {
        so_far = @binary(so_far, link.op, @lower(link.operand, line), line)
      }

      so_far
    }
    :all(parts) => {
      no = @number(0.0)
      var rest = @number(1.0)
      for part in reverse parts { rest = @push(:choice(@lower(part, line), rest, no)) }
      rest
    }
    :any(parts) => {
      yes = @number(1.0)
      var rest = @number(0.0)
      for part in reverse parts { rest = @push(:choice(@lower(part, line), yes, rest)) }
      rest
    }
    :choice(condition, if_yes, if_no) => {
      @push(:choice(@lower(condition, line), @lower(if_yes, line), @lower(if_no, line)))
    }
  }
}

fn Draft.put_in_order(self) -> Plan {
  uses = graph.Graph.of(@nodes, (edges, node) => match node {
    :pending => panic("every cell has a formula")
    :same_as(other) => edges.add(other)
    :step(step) => for operand in step.operands() { edges.add(operand) }
  })

  order = uses.reverse_toposort() catch cycle { fail @circle_mistake(cycle) }
  var ordered = Steps.new(), placed: List<StepId?> = List.filled(@nodes.size, none)
  for node in order {
    placed[node] = match @nodes[node] {
      :pending => panic("every cell has a formula")
      :same_as(other) => step_of(placed, other)
      :step(step) => ordered.add(step.renumbered(operand => step_of(placed, operand)))
    }
  }

  Plan {
    steps: ordered,
    cells: @cells.map(cell => Cell { ..cell, step: step_of(placed, cell.step) }),
  }
}

fn step_of(placed: [StepId?], node: NodeId) -> StepId {
  placed[node] else panic("a node comes after those that it uses")
}

fn Draft.circle_mistake(self, cycle: graph.Cycle) -> Mistake {
  cells = cycle.nodes.filter_map(node => @cells.get(node))
  path = cells.map(cell => cell.name).join(" -> ")
  Mistake { line: cells[0].line, message: "circular definition: {path} -> {cells[0].name}" }
}
