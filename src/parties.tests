import ./samples { bench, elm, lobby, oak, sample_site, stay, visit_to }
import ./site { Walkway }

fn sizes(visit: Visit, known: Site = sample_site()) -> List<Int> {
  var walker = Walker(known)
  needed(edit walker, visit).map(party => party.guests.size)
}

test "guests are split evenly, by the strictest area that they have to enter" {
  expect sizes(visit_to([(oak, 10, 20)], guests: 4)) == [4]
  expect sizes(visit_to([(oak, 10, 20)], guests: 10)) == [4, 3, 3]
  expect sizes(visit_to([(oak, 10, 20), (bench, 30, 40)], guests: 3)) == [2, 1]
}

test "they're only split for a shortcut if the long way would make them late" {
  var known = sample_site()
  known.walkways.push(Walkway { from: oak, to: bench, minutes: 1 })
  expect sizes(visit_to([(oak, 10, 20), (elm, 24, 40)], guests: 4), known) == [4]
  expect sizes(visit_to([(oak, 10, 20), (elm, 23, 40)], guests: 4), known) == [2, 2]
}

test "guests who have been waiting are split for a shortcut once it's too late for the long way" {
  var known = sample_site()
  known.walkways.push(Walkway { from: lobby, to: bench, minutes: 1 })
  var walker = Walker(known)
  for (now, count) in [(5, 1), (6, 2)] {
    wait = Leg { ..stay(lobby, 0, now), activity: :waiting }
    expect needed(edit walker, visit_to([(elm, 10, 20)], guests: 4), wait).size == count
  }
}
