// Turns a sheet's formulas into steps, in an order in which they can be worked out.
import graph
import ./steps { Step, StepId, Steps }
import ./syntax { Expr, Formula, Sheet }
import ./tokens { Mistake }
import ./value { Finite }

// A value that has a name. Every use of the name refers to its one step.
pub data Cell { name: Text, line: Size, step: StepId }

pub data Plan { steps: Steps, cells: List<Cell> }

pub fn build(sheet: Sheet) -> Plan {
  var draft = Draft {}
  for formula in sheet.formulas { draft.declare(formula) }
  for cell, formula in sheet.formulas {
    draft.nodes[cell] = :same_as(draft.lower(formula.body, formula.line))
  }

  draft.put_in_order()
}

// A draft's steps refer to its nodes, which are in no order. The first nodes stand for the cells,
// so that a formula can use a cell that's defined further down.
type Node = pending | same_as(NodeId) | step(Step)
type NodeId = Size

type Draft { nodes: List<Node> = [], cells: List<Cell> = [], names: Map<Text, NodeId> = Map() }

fn Draft.declare(edit self, formula: Formula) {
  if @names.get(formula.name) is some(earlier) {
    message = "`{formula.name}` is already defined on line {@cells[earlier].line}"
    fail Mistake { line: formula.line, message }
  }

  @names[formula.name] = @nodes.size
  @cells.push(Cell { name: formula.name, line: formula.line, step: @nodes.size })
  @nodes.push(:pending)
}

fn Draft.push(edit self, step: Step) -> NodeId {
  @nodes.push(:step(step))
  @nodes.size - 1
}

fn Draft.number(edit self, x: Finite) -> NodeId { @push(steps.constant(:number(x))) }

fn Draft.lower(edit self, expr: Expr, line: Size) -> NodeId {
  match expr {
    :number(x) => @number(x)
    :name(name) => @names.get(name) else fail Mistake { line, message: "`{name}` isn't defined" }
    :unary(op, operand) => @push(:unary(op, @lower(operand, line), line))
    :chain(first, links) => {
      var so_far = @lower(first, line)
      for link in links {
        so_far = @push(:binary(link.op, so_far, @lower(link.operand, line), line))
      }

      so_far
    }
    :all(parts) => {
      no = @number(0.0)
      var rest = @number(1.0)
      for part in reverse parts { rest = @push(:choice(@lower(part, line), rest, no)) }
      rest
    }
    :any(parts) => {
      yes = @number(1.0)
      var rest = @number(0.0)
      for part in reverse parts { rest = @push(:choice(@lower(part, line), yes, rest)) }
      rest
    }
    :choice(condition, if_yes, if_no) => {
      @push(:choice(@lower(condition, line), @lower(if_yes, line), @lower(if_no, line)))
    }
  }
}

fn Draft.put_in_order(self) -> Plan {
  uses = graph.Graph.of(@nodes, (edges, node) => match node {
    :pending => panic("every cell has a formula")
    :same_as(other) => edges.add(other)
    :step(step) => for operand in step.operands() { edges.add(operand) }
  })

  order = uses.reverse_toposort() catch cycle { fail @circle_mistake(cycle) }
  var ordered = Steps.new(), placed: List<StepId?> = List.filled(@nodes.size, none)
  for node in order {
    placed[node] = match @nodes[node] {
      :pending => panic("every cell has a formula")
      :same_as(other) => step_of(placed, other)
      :step(step) => ordered.add(step.renumbered(operand => step_of(placed, operand)))
    }
  }

  Plan {
    steps: ordered,
    cells: @cells.map(cell => Cell { ..cell, step: step_of(placed, cell.step) }),
  }
}

fn step_of(placed: [StepId?], node: NodeId) -> StepId {
  placed[node] else panic("a node comes after those that it uses")
}

fn Draft.circle_mistake(self, cycle: graph.Cycle) -> Mistake {
  cells = cycle.nodes.filter_map(node => @cells.get(node))
  path = cells.map(cell => cell.name).join(" -> ")
  Mistake { line: cells[0].line, message: "circular definition: {path} -> {cells[0].name}" }
}
