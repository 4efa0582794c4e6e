import ./samples { bench, elm, oak, sample_site, visit_to }
import ./site { Walkway }

fn sizes(visit: Visit, known: Site = sample_site()) -> List<Int> {
  var walker = Walker(known)
  needed(edit walker, visit).map(party => party.guests.size)
}

test "guests are split evenly, by the strictest area that they have to enter" {
  expect sizes(visit_to([(oak, 10, 20)], guests: 4)) == [4]
  expect sizes(visit_to([(oak, 10, 20)], guests: 10)) == [4, 3, 3]
  expect sizes(visit_to([(oak, 10, 20), (bench, 30, 40)], guests: 3)) == [2, 1]
}

test "they're only split for a shortcut if the long way would make them late" {
  var known = sample_site()
  known.walkways.push(Walkway { from: oak, to: bench, minutes: 1 })
  expect sizes(visit_to([(oak, 10, 20), (elm, 24, 40)], guests: 4), known) == [4]
  expect sizes(visit_to([(oak, 10, 20), (elm, 23, 40)], guests: 4), known) == [2, 2]
}
