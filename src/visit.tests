import ./plan
import ./samples { elm, hall, lobby, oak, party_on, sample_site, stay, visit_to, walk }

fn planned(take visit: Visit) -> Visit { plan.repaired(sample_site(), [], [visit], 0)[0] }

test "guests have set out once they've spent a minute walking or in a meeting" {
  for (room, leaves) in [(oak, 7), (lobby, 10)] {
    visit = planned(visit_to([(room, 10, 20)]))
    expect not visit.has_set_out(leaves) and visit.has_set_out(leaves + 1)
  }
}

test "a wait in a private place counts as having set out" {
  wait = Leg { ..stay(oak, 0, 10), activity: :waiting }
  expect Visit { ..visit_to([(oak, 10, 20)]), parties: [party_on([wait])] }.has_set_out(1)
}

test "a visit is over from the minute that its first party is back for good" {
  var visit = planned(visit_to([(oak, 10, 20)]))
  visit.parties.append(planned(visit_to([(elm, 10, 20)])).parties)
  expect not visit.is_over(22) and visit.is_over(23)
}

test "a visit whose guests can reach no meeting is over once they've arrived" {
  visit = planned(visit_to([(elm, 1, 4)]))
  expect not visit.is_over(0) and visit.is_over(1)
}

test "where two meetings overlap in one room, the guests are in the first" {
  visit = planned(visit_to([(oak, 10, 40), (oak, 20, 30), (oak, 35, 50), (elm, 50, 60)]))
  expect [0, 1, 2, 3].map(number => visit.first_minute_in(number, visit.parties[0], 15))
    == [15, none, 40, 54]
  expect not visit.has_attended(2, 40) and visit.has_attended(2, 41)
  expect visit.meetings_in(visit.parties[0].itinerary.legs) == [0, 2, 3]
  expect visit.meetings_in([stay(oak, 20, 40)]) == [0]
}

test "a meeting's escort is whoever leads a party in it, and then whoever did at its end" {
  parties: List<Party> = [
    party_on([stay(oak, 5, 15, "ann"), stay(oak, 15, 20, "bo"), stay(oak, 20, 30, "cy")]),
    party_on([walk(hall, oak, 10, 12, "di"), stay(oak, 12, 18, "ed"), stay(oak, 18, 30)]),
  ]

  visit = Visit { ..visit_to([(oak, 10, 20), (oak, 12, 18), (oak, 15, 30)]), parties }
  for (number, now, escorts) in [
    (0, 9, ""),
    (0, 10, "ann"),
    (0, 14, "ann ed"),
    (0, 15, "bo ed"),
    (0, 20, "bo"),
    (0, 500, "bo"),
    (1, 15, ""),
    (1, 18, ""),
    (2, 19, ""),
    (2, 20, "cy"),
    (3, 20, ""),
  ] {
    names: List<Text> = ["ann", "bo", "cy", "di", "ed"]
    expect names.filter(name => visit.is_escort_in(number, name, now)).join(" ") == escorts
  }
}
