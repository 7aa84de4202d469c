// A chance is yes when its position is below its odds. It only keeps those odds if the two are
// independent, and they aren't if both move with the same link.
import graph
import ./cells { CellId, Layout }
import ./draft { Draft }
import ./ordering { Order }
import ./syntax { Sheet }
import ./tokens { Mistake }

// Refuses a chance whose odds use its own link, or a member of it.
pub fn refuse_any_that_use_their_link(draft: Draft, sheet: Sheet, order: Order) {
  var members_by_line = Map<Size, List<(CellId, CellId)>>()
  for id, cell in draft.layout.cells {
    link = draft.link_followed(cell, sheet) else continue
    if sheet.formulas[draft.layout.cells[link].formula].body == :link(0.0) { continue }
    members_by_line.get_or_insert(draft.layout.cells[link].line, []).push((id, link))
  }

  for _, members in members_by_line {
    chances = members.filter(((id, _)) => {
      sheet.formulas[draft.layout.cells[id].formula].body is :chance(odds)
        and odds is not :number(_)
    })

    if chances.is_empty() { continue }
    var link_of: List<CellId?> = List.filled(draft.nodes.size, none)
    for (id, link) in members { (link_of[id], link_of[link]) = (link, link) }
    spans = link_spans(link_of, order)
    for (id, link) in chances {
      used = graph.first_reachable(
        [u32(id)],
        node => node != id and link_of[node] == link,
        node => {
          order.uses.successors(node).filter(next => spans[next].first <= link <= spans[next].last)
        },
      )

      if used is some(cell) { fail odds_mistake(draft.layout, id, link, cell) }
    }
  }
}

// The first and the last of a link's months that a node leads to. These keep the search for one
// month from going through all the others.
data LinkSpan { first: Int = Int.max_value(), last: Int = -1 }

fn link_spans(link_of: [CellId?], order: Order) -> List<LinkSpan> {
  var spans = List.filled(link_of.size, LinkSpan {})
  for node in order.nodes {
    var span = LinkSpan {}
    if link_of[node] is some(link) { span = LinkSpan { first: link, last: link } }
    for operand in order.uses.successors(node) {
      span.first = min(span.first, spans[operand].first)
      span.last = max(span.last, spans[operand].last)
    }

    spans[node] = span
  }

  spans
}

fn odds_mistake(layout: Layout, chance: CellId, link: CellId, used: CellId) -> Mistake {
  cells = layout.cells
  refusal = "`{cells[chance].title()}` can't follow `{cells[link].title()}`"
  what = if used == link { "that link" } else { "that link's member `{cells[used].title()}`" }
  Mistake {
    line: cells[chance].line,
    message: "{refusal}, since its odds use {what}, so it might not be yes as often as they say",
  }
}
