import ./samples { describe, elm, oak, sample_site, visit_to }

fn route(visit: Visit, now: Minute = 0) -> List<Text> {
  var walker = Walker(sample_site())
  party = visit.parties[0]
  earlier = party.itinerary.since(now)
  remaining(edit walker, visit, party, earlier, now).map(passage => describe(passage.legs))
}

// The visit, with the route that it's first given.
fn routed(take visit: Visit) -> Visit {
  var walker = Walker(sample_site())
  for passage in remaining(edit walker, visit, visit.parties[0], [], 0) {
    for leg in passage.legs { visit.parties[0].itinerary.add(leg) }
  }

  visit
}

test "a visit runs from the lobby, through each meeting, and back" {
  expect route(visit_to([(oak, 10, 20), (oak, 20, 30), (elm, 34, 40)])) == [
    "0 waiting lobby, 7 lobby>hall, 9 hall>oak, until 10",
    "10 meeting oak, until 20",
    "20 meeting oak, until 30",
    "30 oak>hall, 31 hall>elm, until 34",
    "34 meeting elm, until 40",
    "40 elm>hall, 43 hall>lobby, until 45",
  ]
}

test "a party is late for a meeting that it can't reach in time, or misses it" {
  expect route(visit_to([(oak, 10, 20), (elm, 20, 25)]))[3] == "24 meeting elm, until 25"
  expect route(visit_to([(oak, 10, 20), (elm, 20, 24)]))[2]
    == "20 oak>hall, 21 hall>lobby, until 23"
}

test "what's left starts from where the party is, once it has finished its walkway" {
  visit = routed(visit_to([(elm, 10, 20)]))
  expect route(visit, now: 15)[0] == "15 meeting elm, until 20"
  expect route(visit, now: 21) == ["23 hall>lobby, until 25"]
  expect route(visit, now: each(24, 25, 26)) == []
}
