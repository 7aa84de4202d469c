// Joins each member to the link that it follows.
part of draft

// Where an input falls. A member's position uses nothing but draws, so it's never invalid.
fn Draft.position(edit self, cell: Cell, shape: Shape, sheet: Sheet, kind: Kind) -> NodeId {
  membership = sheet.formulas[cell.formula].membership else return @draw(cell, shape)
  link = @layout.cells[@link_followed(cell, sheet) else panic("it's a member")]
  :link(strength) = sheet.formulas[link.formula].body else {
    message = "`{link.title()}` isn't a link, since it has its own formula on line {link.line}"
    fail Mistake { line: cell.line, message }
  }

  // A chance is yes when its position is low.
  is_opposite = membership.is_against != (kind is :chance(_))
  pull = if is_opposite { -strength.sqrt() } else { strength.sqrt() }
  (leader, own) = (Position.flat(@draw(link, :flat)), Position.flat(@draw(cell, :flat)))

  // With the link's line, the steps that its members have in common are shared.
  position = links.mix(leader, own, pull, shape, link.line, step => @push(step)).step
  @members.push(Member {
    line: cell.line,
    link: leader.step,
    own: own.step,
    pull,
    position,
    shape,
    kind,
  })

  position
}

// Returns none unless the cell is a member.
pub fn Draft.link_followed(self, cell: Cell, sheet: Sheet) -> CellId? {
  formula = sheet.formulas[cell.formula]
  membership = try formula.membership
  if formula.scope is :every_month(_) and cell.month is some(month) {
    @layout.in_month(membership.link, month, cell.line)
  } else {
    @layout.single(membership.link, cell.line)
  }
}
