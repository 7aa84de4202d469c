// Finds out whether an answer jumps too near an end of its 90% range for that to be measured.
//
// With a large risk near 5%, some groups of trials have it inside their range and others don't, by
// luck alone. A mean of their widths is then a width that the answer never has.
import ./gauge { Spread }

// The widest gaps between neighboring results, just inside a group's range and just outside it.
// They are halved, as its spread is.
pub data Gaps { inside: F64 = 0.0, outside: F64 = 0.0 }

// How many results from an end count as near it. That's a little over two standard errors.
pub fn near_count(valid_count: Size) -> Size { valid_count.isqrt() / 2 }

// `low` and `high` are the indexes of the range's ends.
pub fn Gaps.near(ascending: [F64], low: Int, high: Int, near: Size) -> Gaps {
  Gaps {
    inside: max(widest(ascending[low..=low + near]), widest(ascending[high - near..=high])),
    outside: max(
      widest(ascending[..=low].last_items(near + 1)),
      widest(ascending[high..].first_items(near + 1)),
    ),
  }
}

fn widest(ascending: [F64]) -> F64 {
  var gap = 0.0
  for i in 1..ascending.size { gap = max(gap, ascending[i] / 2.0 - ascending[i - 1] / 2.0) }
  gap
}

// A jump is a gap of over half the range, both the group's own and the `whole` unpinned one. This
// is positive if a fifth of the groups have one inside, and a fifth outside. With fewer on either
// side, those groups aren't in the middle half, and so aren't averaged.
pub fn excess(groups: [Spread], whole: F64) -> F64 {
  require not groups.is_empty()

  inside = groups.map(each => each.gaps.inside - max(each.size, whole) / 2.0).sorted()
  outside = groups.map(each => each.gaps.outside - max(each.size, whole) / 2.0).sorted()
  fifth = groups.size - groups.size.ceil_div(5)
  min(inside[fifth], outside[fifth])
}
