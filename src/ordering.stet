// Puts a draft's nodes in an order in which they can be worked out, and makes steps of them.
import graph
import ./cells { Layout }
import ./draft { Draft, Node, NodeId }
import ./meaning { Run }
import ./steps { Step, StepId, Steps }
import ./tokens { Mistake }

// Each node comes after those that it uses.
pub data Order { nodes: List<u32>, uses: graph.Graph }

// Refuses a circular definition, which has no such order.
pub fn Order.of(draft: Draft) -> Order {
  uses = graph.Graph.of(draft.nodes, (edges, node) => match node {
    :pending => panic("every cell has a formula")
    :same_as(other) => edges.add(other)
    :step(step) => step.each_operand(operand => edges.add(operand))
  })

  nodes = uses.reverse_toposort() catch cycle { fail circle_mistake(draft.layout, cycle) }
  Order { nodes, uses }
}

fn circle_mistake(layout: Layout, cycle: graph.Cycle) -> Mistake {
  circle = cycle.nodes.filter_map(node => layout.cells.get(node))
  path = circle.map(cell => cell.title()).join(" -> ")
  Mistake { line: circle[0].line, message: "circular definition: {path} -> {circle[0].title()}" }
}

// Returns the steps, and the one for each node.
pub fn Order.to_steps(take self, draft: Draft) -> (Steps, List<StepId?>) {
  // A node has one step, which all of its readers use, and which has the value that was written.
  claim are_placed(draft.nodes, result.1, result.0.list)

  schedule = @schedule(draft)
  var ordered = Steps.new(), placed: List<StepId?> = List.filled(draft.nodes.size, none)
  for node in schedule { place_node(draft.nodes, node, edit placed, edit ordered) }

  ordered.drop_index()
  (ordered, placed)
}

// A running total keeps pace with the months that it adds up, so few values are held at once. This
// takes the order, so that its graph is freed before the steps are made.
fn Order.schedule(take self, draft: Draft) -> List<u32> {
  nodes = if draft.members.is_empty() { take @nodes } else { @draw_by_draw(draft.nodes) }
  soonest_first(nodes, @uses, draft.node_months)
}

fn place_node(nodes: [Node], node: NodeId, edit placed: [StepId?], edit ordered: Steps) {
  require placed[node] is none
  proved require are_placed(nodes, placed, ordered.list)

  claim are_placed(nodes, placed, ordered.list)

  placed[node] = match nodes[node] {
    :pending => panic("every cell has a formula")
    :same_as(other) => step_of(placed, other)
    :step(step) => ordered.add(step.renumbered(operand => step_of(placed, operand)))
  }
}

spec fn are_placed(nodes: [Node], placed: [StepId?], list: [Step]) -> Bool {
  placed.size == nodes.size and every run: Run {
    every node in 0..nodes.size {
      if run.follows(list) and placed[node] is some(id) { has_value(nodes[node], id, placed, run) }
    }
  }
}

// Step `id` has this node's value.
spec fn has_value(node: Node, id: StepId, placed: [StepId?], run: Run) -> Bool {
  match node {
    :pending => false
    :same_as(other) => place_of(placed, other) == id
    :step(step) =>
      on_steps(step, placed) is some(same) and identical(run.at(id), run.result_of(same))
  }
}

spec fn place_of(placed: [StepId?], node: NodeId) -> StepId? { placed.get(node) else none }

spec fn on_steps(step: Step, placed: [StepId?]) -> Step? {
  match step {
    :number(_) | :fault(_) | :draw(_) => step
    :unary(op, a, line) => :unary(op, try place_of(placed, a), line)
    :binary(op, a, b, line) => :binary(op, try place_of(placed, a), try place_of(placed, b), line)
    :choice(a, b, c) => {
      :choice(try place_of(placed, a), try place_of(placed, b), try place_of(placed, c))
    }
  }
}

// Pinning one member changes all the others, so a ranking would hold each of them once for each
// pin. This puts off a draw until a formula needs it, and then works out all that was waiting for
// it.
fn Order.draw_by_draw(self, nodes: [Node]) -> List<u32> {
  // allow(slow-guard): it's checked once for a sheet.
  as_needed = @uses.postorder(@nodes.reversed().map(node => Int(node)))
  var stages = List.filled(nodes.size, 0)
  for index, node in as_needed {
    if nodes[node] is :step(:draw(_)) { stages[node] = index }
  }

  soonest_first(as_needed, @uses, stages)
}

// Moves each node to the first stage, such as a month, in which it can be worked out. That's never
// before its own.
fn soonest_first(take order: List<u32>, uses: graph.Graph, stages: [Int]) -> List<u32> {
  var ready = copy stages
  for node in order {
    for operand in uses.successors(node) { ready[node] = max(ready[node], ready[operand]) }
  }

  order.sort_by_int(node => ready[node])  // It's stable, so a node still follows its operands.
  order
}

pub fn step_of(placed: [StepId?], node: NodeId) -> StepId {
  placed[node] else panic("a node comes after those that it uses")
}
