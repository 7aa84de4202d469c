// Keeps a range within its limits. Its ends still have 5% of the trials beyond them, so only those
// trials move: each tail is squeezed into the room between its end and its limit.
part of draft

// `end` is the position of the end on that side, and `outward` is the way to its limit. Of two
// values, `inner` picks the one that's less far out.
table Side | end: F64 | outward: F64 | inner: Binary {
  lower    | 0.0      | -1.0         | :max
  upper    | 1.0      | 1.0          | :min
}

fn Draft.limited_range(edit self, range: Range, limits: Limits) -> NodeId {
  // In every trial, and whatever is pinned, it's either invalid or within its limits.
  claim every run: Run {
    if follows_nodes(run, @nodes) and run.at(result) is :number(x) { is_within(x, limits) }
  }

  line = range.line
  var drawn = @range(range)
  if limits.least is some(limit) { drawn = @squeeze(drawn, range, :lower, limit) }
  if limits.most is some(limit) { drawn = @squeeze(drawn, range, :upper, limit) }

  // Rounding could still carry a value just past a limit that's very near its end.
  if limits.least is some(limit) { drawn = @binary(drawn, :max, @number(limit), line) }
  if limits.most is some(limit) { drawn = @binary(drawn, :min, @number(limit), line) }
  drawn
}

spec fn is_within(x: F64, limits: Limits) -> Bool {
  (if limits.least is some(least) { x >= least }) and (if limits.most is some(most) { x <= most })
}

// The run has a value for each node, as `Order.to_steps` gives it.
spec fn follows_nodes(run: Run, nodes: [Node]) -> Bool {
  every id, node in nodes {
    if node is :step(step) { identical(run.at(id), run.result_of(step)) }
  }
}

// A trial in the tail is pulled in to its place between the end and the limit. For any other, that
// place is the end itself, so it keeps its value. It's invalid if the tail has no room, though a
// range whose ends are equal has no tails, and so may be on its limit.
fn Draft.squeeze(edit self, drawn: NodeId, range: Range, side: Side, limit: Finite) -> NodeId {
  (line, zero) = (range.line, @number(0.0))
  end = if side == :lower { range.low } else { range.high }
  gap = @binary(@number(limit), :subtract, end, line)
  width = @binary(range.high, :subtract, range.low, line)
  room = @binary(gap, :multiply, @number(side.outward), line)
  lacks_room =
    @push(:choice(width, @binary(room, :at_most, zero, line), @binary(room, :less, zero, line)))

  (may_pass, offset) = @offset_in_gap(gap, width, range, side)
  var place = @push(:choice(may_pass, @binary(end, :add, offset, line), drawn))
  if range.kind == :natural {
    has_one_sign = @has_one_sign(range)
    place = @push(:choice(has_one_sign, @place_by_ratio(drawn, end, range, side, limit), place))
  }

  @binary(drawn, side.inner, @invalid_if(lacks_room, Fault { line, reason: :no_room }, place), line)
}

// A lognormal range is squeezed by its logarithms, and never reaches zero or the other sign.
fn Draft.place_by_ratio(
  edit self,
  drawn: NodeId,
  end: NodeId,
  range: Range,
  side: Side,
  limit: Finite,
) -> NodeId {
  if limit == 0.0 { return drawn }
  line = range.line
  gap = @log_ratio(@number(limit), end, line)
  (may_pass, offset) = @offset_in_gap(gap, @log_ratio(range.high, range.low, line), range, side)
  place = @binary(end, :multiply, @push(:unary(:exp, offset, line)), line)
  has_its_sign = @binary(end, if limit > 0.0 { :greater } else { :less }, @number(0.0), line)
  @push(:choice(@binary(has_its_sign, :min, may_pass, line), place, drawn))
}

// The ratio itself could overflow.
fn Draft.log_ratio(edit self, a: NodeId, b: NodeId, line: Size) -> NodeId {
  log_a = @push(:unary(:ln, @push(:unary(:abs, a, line)), line))
  log_b = @push(:unary(:ln, @push(:unary(:abs, b, line)), line))
  @binary(log_a, :subtract, log_b, line)
}

// No trial falls this many widths beyond an end, even a member's.
const deepest = 4.0

// Just past an end, about exp(-tail_decay * w) of a bell's tail is more than w widths beyond it.
const tail_decay = 6.786

// Returns whether any trial could pass the limit, and if so, how much of the gap this one crosses.
fn Draft.offset_in_gap(
  edit self,
  gap: NodeId,
  width: NodeId,
  range: Range,
  side: Side,
) -> (NodeId, NodeId) {
  line = range.line
  (gap_size, width_size) = (@push(:unary(:abs, gap, line)), @push(:unary(:abs, width, line)))
  may_pass = @binary(@binary(gap_size, :divide, @number(deepest), line), :less, width_size, line)
  room = @binary(gap_size, :divide, width_size, line)
  from_end = @binary(range.position, :subtract, @number(side.end), line)
  outward = @binary(from_end, :multiply, @number(side.outward), line)
  depth = @binary(outward, :max, @number(0.0), line)
  (may_pass, @binary(gap, :multiply, @part_of_room(depth, room, line), line))
}

// Returns how far through the room a trial falls, from 0 to 1, once the tail is cut off there. The
// tail is taken to be exponential. That's close, and unlike the approximations to a bell, it keeps
// even the nearest trials in order. At a depth of 0, it's exactly 0.
fn Draft.part_of_room(edit self, depth: NodeId, room: NodeId, line: Size) -> NodeId {
  (one, decay) = (@number(1.0), @number(-tail_decay))
  deeper = @push(:unary(:exp, @binary(depth, :multiply, decay, line), line))
  log_cut_off = @binary(room, :multiply, decay, line)
  cut_off = @push(:unary(:exp, log_cut_off, line))
  deeper_and_kept = @binary(deeper, :multiply, @binary(one, :subtract, cut_off, line), line)
  log_beyond = @push(:unary(:ln, @binary(deeper_and_kept, :add, cut_off, line), line))

  // The logarithm loses its digits in a sliver of room, across which the tail is even anyway.
  is_sliver = @binary(room, :less, @number(1e-6), line)
  evenly = @binary(one, :subtract, deeper, line)
  @push(:choice(is_sliver, evenly, @binary(log_beyond, :divide, log_cut_off, line)))
}
