// A chance is yes when its position is below its odds. It only keeps those odds if the two are
// independent, and they aren't if both move with the same link.
import graph
import ./cells { CellId, Layout }
import ./draft { Draft, MemberCell }
import ./ordering { Order }
import ./tokens { Mistake }

// Refuses a chance whose odds use its own link, or a member of it. A link at 0% is exempt.
pub fn refuse_any_that_use_their_link(draft: Draft, order: Order) {
  var members_by_line = Map<Size, List<MemberCell>>()
  for each in draft.members {
    if each.member.pull == 0.0 { continue }
    members_by_line.get_or_insert(draft.layout.cells[each.link].line, []).push(each)
  }

  for _, members in members_by_line {
    chances = members.filter(each => has_odds_to_search(draft, each))
    if chances.is_empty() { continue }
    search = Search.among(members, order)
    for chance in chances {
      if search.cell_used_by(chance) is some(used) { fail mistake(draft.layout, chance, used) }
    }
  }
}

fn has_odds_to_search(draft: Draft, each: MemberCell) -> Bool {
  draft.odds.get(each.member.own) is some(odds) and draft.nodes[odds] is not :step(:number(_))
}

// Looks for the cells of one link, in any of its months, and those of its members. Both lists are
// by node.
type Search {
  order: read Order,
  link_of: List<CellId?>,  // the link that it is, or follows
  spans: List<LinkSpan>,
}

fn Search.among(members: [MemberCell], order: Order) -> Search {
  var link_of: List<CellId?> = List.filled(order.nodes.size, none)
  for each in members {
    (link_of[each.cell], link_of[each.link]) = (each.link, each.link)
  }

  Search { order, spans: link_spans(link_of, order), link_of }
}

// Returns the nearest cell that the chance uses, and that is its link or another member of it.
fn Search.cell_used_by(self, chance: MemberCell) -> CellId? {
  try graph.first_reachable(
    [u32(chance.cell)],
    node => node != chance.cell and @link_of[node] == chance.link,
    node => @order.uses.successors(node).filter(next => @spans[next].has(chance.link)),
  )
}

// The first and the last of a link's months that a node leads to. These keep the search for one
// month from going through all the others.
data LinkSpan { first: Int = Int.max_value(), last: Int = -1 }

fn LinkSpan.has(self, link: CellId) -> Bool { @first <= link <= @last }

fn link_spans(link_of: [CellId?], order: Order) -> List<LinkSpan> {
  var spans = List.filled(link_of.size, LinkSpan {})
  for node in order.nodes {
    var span = LinkSpan {}
    if link_of[node] is some(link) { span = LinkSpan { first: link, last: link } }
    for operand in order.uses.successors(node) {
      span.first = min(span.first, spans[operand].first)
      span.last = max(span.last, spans[operand].last)
    }

    spans[node] = span
  }

  spans
}

fn mistake(layout: Layout, chance: MemberCell, used: CellId) -> Mistake {
  cells = layout.cells
  refusal = "`{cells[chance.cell].title()}` can't follow `{cells[chance.link].title()}`"
  what = if used == chance.link {
    "that link"
  } else {
    "that link's member `{cells[used].title()}`"
  }

  Mistake {
    line: cells[chance.cell].line,
    message: "{refusal}, since its odds use {what}, so it might not be yes as often as they say",
  }
}
