// Writes the nodes that turn a draw into the value of a range or a chance.
part of draft

fn Draft.draw(edit self, cell: Cell, shape: Shape) -> NodeId {
  @push(:draw(Draw.of(cell.title(), shape, cell.line)))
}

// A range's ends, and where between or beyond them it would fall without limits.
data Range { kind: RangeKind, low: NodeId, high: NodeId, position: NodeId, line: Size }

// A natural range that doesn't include zero is spread by ratios, which makes it lognormal, so that
// it never changes sign. If the ends are constants, most of these steps are folded away.
fn Draft.range(edit self, range: Range) -> NodeId {
  Range { kind, low, high, position, line } = range
  offset = @binary(@binary(high, :subtract, low, line), :multiply, position, line)
  var drawn = @binary(low, :add, offset, line)
  if kind == :natural {
    log_ratio = @push(:unary(:ln, @binary(high, :divide, low, line), line))
    factor = @push(:unary(:exp, @binary(log_ratio, :multiply, position, line), line))
    has_one_sign = @has_one_sign(range)
    drawn = @push(:choice(has_one_sign, @binary(low, :multiply, factor, line), drawn))
  }

  @invalid_if(@binary(low, :greater, high, line), Fault { line, reason: :backward_range }, drawn)
}

fn Draft.has_one_sign(edit self, range: Range) -> NodeId {
  Range { low, high, line, .. } = range
  zero = @number(0.0)
  @binary(@binary(low, :greater, zero, line), :max, @binary(high, :less, zero, line), line)
}

fn Draft.chance(edit self, odds: NodeId, drawn: Drawn, line: Size) -> NodeId {
  @odds[drawn.own] = odds
  is_negative = @binary(odds, :less, @number(0.0), line)
  is_outside = @binary(is_negative, :max, @binary(odds, :greater, @number(1.0), line), line)
  happens = @binary(drawn.position, :less, odds, line)
  @invalid_if(is_outside, Fault { line, reason: :bad_chance }, happens)
}
