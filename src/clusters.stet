// Makes up for how few a monthly input's pins are.
//
// Evenly spaced pins cover one draw well. But they're only 64 of the ways that many months could
// turn out, and may happen to have too many bad years, or none. So the same trials are also run
// with the months drawn afresh for each small cluster of them. A cluster is too small to show all
// of the spread, but the two runs miss alike, so the gap between them says how far off the pins
// were.
import sorted/numbers
import ./gauge { Measure }
import ./lanes { Lanes }
import ./luck { cluster_size, group_count }
import ./moments { Moments }

// The spreads of some clusters, with one monthly input pinned in each of the two ways.
pub data Clusters { by_group: List<F64> = [], afresh: List<F64> = [] }

// How far a cluster's typical spread moves, from a monthly input's 64 pins to a fresh one for each.
// Clusters are only a better guide than the groups if there are more of them.
pub fn shift(take all: Clusters, measure: Measure) -> F64 {
  if min(all.by_group.size, all.afresh.size) <= group_count { return 0.0 }
  (measure.typical(all.afresh) else panic("there are some"))
    - (measure.typical(all.by_group) else panic("there are some"))
}

// A cluster's range leaves out about an eighth of it at each end. Any nearer to 90%, and it would
// often have a large risk that the real range doesn't.
const share_left_out = 8

// Adds the spread of each cluster in the row that has enough valid trials. Like a group's, it's
// halved.
pub fn add_spreads(edit spreads: List<F64>, row: Lanes, measure: Measure) {
  var valid = [0.0; cluster_size]
  for cluster in row.chunks(cluster_size) {
    var count = 0
    for x in cluster {
      valid[count] = x
      count += Int(x.is_finite())
    }

    if count <= share_left_out { continue }
    if measure == :deviation {
      spreads.push(Moments.of_valid(valid[..count]).half_deviation)
    } else {
      numbers.sort_floats(edit valid[..count])
      low = (count - 1) / share_left_out
      spreads.push(valid[count - 1 - low] / 2.0 - valid[low] / 2.0)
    }
  }
}
