import ./itinerary { Itinerary }
import ./samples { elm, hall, oak, stay, walk }

fn party(size: Size, leg: Leg) -> Party {
  var itinerary = Itinerary()
  itinerary.add(leg)
  Party { guests: List.filled(size, "guest"), itinerary }
}

test "groups can be merged up to the limit, and not for a minute beyond it" {
  first = party(3, stay(oak, 0, 10, "vic"))
  expect is_possible([first, party(1, stay(oak, 5, 15, "vic"))])
  expect is_possible([first, party(2, stay(oak, 10, 15, "vic"))])
  expect is_possible([first, party(2, stay(oak, 9, 15, "ann"))])
  expect not is_possible([first, party(2, stay(oak, 9, 15, "vic"))])
  expect not is_possible([party(5, stay(oak, 0, 1, "vic"))])
}

test "an escort can't be in two rooms, or lead two walks that are out of step" {
  expect not is_possible([party(1, stay(oak, 0, 10, "vic")), party(1, stay(elm, 9, 15, "vic"))])

  first = party(1, walk(hall, elm, 0, 3, "vic"))
  expect is_possible([first, party(1, walk(hall, elm, 0, 3, "vic"))])
  expect not is_possible([first, party(1, walk(hall, elm, 1, 4, "vic"))])
  expect not is_possible([first, party(1, walk(elm, hall, 0, 3, "vic"))])
}
