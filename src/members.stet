// Finds where each input falls, and joins one that's a member to the link that it follows.
part of draft

// A member, with its own cell and the cell of the link that it follows.
pub data MemberCell { cell: CellId, link: CellId, member: Member }

// An input's own draw, and where it falls. Those are the same node unless it follows a link.
data Drawn { own: NodeId, position: NodeId }

// A member's position uses nothing but draws, so it's never invalid.
fn Draft.drawn(edit self, id: CellId, cell: Cell, shape: Shape, sheet: Sheet, kind: Kind) -> Drawn {
  membership = sheet.formulas[cell.formula].membership else {
    alone = @draw(cell, shape)
    return Drawn { own: alone, position: alone }
  }

  link_id = @link_followed(cell, membership, sheet)
  link = @layout.cells[link_id]
  :link(strength) = sheet.formulas[link.formula].body else {
    message = "`{link.title()}` isn't a link, since it has its own formula on line {link.line}"
    fail Mistake { line: cell.line, message }
  }

  // A chance is yes when its position is low.
  is_opposite = membership.is_against != (kind == :chance)
  pull = if is_opposite { -strength.sqrt() } else { strength.sqrt() }
  (leader, own) = (Position.flat(@draw(link, :flat)), Position.flat(@draw(cell, :flat)))

  // With the link's line, the steps that its members have in common are shared.
  position = links.mix(leader, own, pull, shape, link.line, step => @push(step)).step
  member = Member { line: cell.line, link: leader.step, own: own.step, pull, position, shape, kind }
  @members.push(MemberCell { cell: id, link: link_id, member })
  Drawn { own: own.step, position }
}

fn Draft.link_followed(self, cell: Cell, membership: Membership, sheet: Sheet) -> CellId {
  if sheet.formulas[cell.formula].scope is :every_month(_) and cell.month is some(month) {
    @layout.in_month(membership.link, month, cell.line)
  } else {
    @layout.single(membership.link, cell.line)
  }
}
