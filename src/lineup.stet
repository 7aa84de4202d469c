// Says what each version of a program pins, and how. The compiler writes the versions from this,
// and a ranking reads them by it, so neither has to know their order.
import ./pins { most_pins }

// `input` is an index into the lineup's inputs.
pub type Role =
  | unpinned
  | by_group(input: Size)    // It has one value in all the trials of a group.
  | by_cluster(input: Size)  // It's drawn afresh for each cluster of them.

pub type Lineup {
  pub readonly inputs: List<Size> = [],          // their lines
  pub readonly roles: List<Role> = [:unpinned],  // by version
}

// Pins each of these by group.
pub fn Lineup.of(lines: [Size]) -> Lineup {
  var lineup = Lineup {}
  for line in lines { lineup.add(line, is_monthly: false) }
  lineup
}

// A monthly input is pinned both ways, so it takes two versions.
pub fn Lineup.has_room(self, is_monthly: Bool) -> Bool {
  @roles.size + Int(is_monthly) <= most_pins
}

pub fn Lineup.add(edit self, line: Size, is_monthly: Bool) {
  require @has_room(is_monthly)

  @roles.push(:by_group(@inputs.size))
  if is_monthly { @roles.push(:by_cluster(@inputs.size)) }
  @inputs.push(line)
}

// The line that each version pins, from the first that pins any.
pub fn Lineup.pinned_lines(self) -> List<Size> {
  @roles.filter_map(role => match role {
    :unpinned => none
    :by_group(input) | :by_cluster(input) => @inputs[input]
  })
}
