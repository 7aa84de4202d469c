// A sheet's arithmetic before it's put in order. The parts write the nodes for each kind of
// formula.
part expressions, inputs, limits, members

import ./cells { Cell, CellId, Layout }
import ./links { Kind, Member, Position }
import ./luck { Draw, Shape }
import ./meaning { Run }
import ./steps { Step }
import ./syntax { Expr, Limits, Membership, Month, RangeKind, Sheet, Total }
import ./tokens { Mistake }
import ./value { Binary, Fault, Finite }

// A draft's steps refer to its nodes, which are in no order. The first nodes stand for the cells,
// so that a formula can use a cell that's defined further down.
pub type Node = pending | same_as(NodeId) | step(Step)
pub type NodeId = Size

pub type Draft {
  pub readonly layout: read Layout,
  pub readonly nodes: List<Node>,
  pub readonly node_months: List<Int>,  // of the cell that each was written for, or else 0
  pub readonly members: List<MemberCell> = [],
  pub readonly odds: Map<NodeId, NodeId> = Map(),  // of each chance, under its own draw

  // A monthly formula's total is the same in every month, so it's only added up once.
  totals: Map<(Total, Text, Place), NodeId> = Map(),
}

pub fn Draft.of(sheet: Sheet, layout: Layout) -> Draft {
  var draft = Draft {
    layout,
    nodes: List.filled(layout.cells.size, Node.pending),
    node_months: List.filled(layout.cells.size, 0),
  }

  for id, cell in layout.cells {
    draft.nodes[id] = :same_as(draft.lower_cell(id, cell, sheet))
    draft.node_months.grow_to(draft.nodes.size, cell.month else 0)
  }

  draft
}

fn Draft.lower_cell(edit self, id: CellId, cell: Cell, sheet: Sheet) -> NodeId {
  line = cell.line
  place = Place { line, month: cell.month }
  match sheet.formulas[cell.formula].body {
    :expression(expr) => @lower(expr, place)
    :range(kind, low, high) => {
      shape: Shape = if kind == :uniform { :flat } else { :bell }
      ends = (@lower(low, place), @lower(high, place))
      position = @drawn(id, cell, shape, sheet, :range(ends.0, ends.1)).position
      range = Range { kind, low: ends.0, high: ends.1, position, line }
      @limited_range(range, sheet.formulas[cell.formula].limits)
    }
    :chance(probability) => {
      odds = @lower(probability, place)
      @chance(odds, @drawn(id, cell, :flat, sheet, :chance), line)
    }
    :link(_) => {
      (low, high) = (@number(0.0), @number(1.0))
      @range(Range { kind: :uniform, low, high, position: @draw(cell, :flat), line })
    }
  }
}

fn Draft.push(edit self, step: Step) -> NodeId {
  @nodes.push(:step(step))
  @nodes.size - 1
}

fn Draft.number(edit self, x: Finite) -> NodeId { @push(steps.constant(:number(x))) }

fn Draft.binary(edit self, left: NodeId, op: Binary, right: NodeId, line: Size) -> NodeId {
  @push(:binary(op, left, right, line))
}

fn Draft.invalid_if(edit self, condition: NodeId, fault: Fault, otherwise: NodeId) -> NodeId {
  @push(:choice(condition, @push(:fault(fault)), otherwise))
}
