test "a monthly input takes two versions, and any other takes one" {
  var lineup = Lineup.of([7])
  lineup.add(3, is_monthly: true)
  expect lineup.roles == [:unpinned, :by_group(0), :by_group(1), :by_cluster(1)]
  expect lineup.inputs == [7, 3] and lineup.pinned_lines() == [7, 3, 3]
}

test "the last version has room for a plain input, but not for a monthly one" {
  var lineup = Lineup.of(List.filled_by(most_pins - 1, i => i + 1))
  expect lineup.has_room(is_monthly: false) and not lineup.has_room(is_monthly: true)
  lineup.add(most_pins, is_monthly: false)
  expect not lineup.has_room(is_monthly: false)
}
