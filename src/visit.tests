import ./plan
import ./samples { elm, lobby, oak, party_on, sample_site, stay, visit_to }

fn planned(take visit: Visit) -> Visit { plan.repaired(sample_site(), [], [visit], 0)[0] }

test "guests have set out once they've spent a minute walking or in a meeting" {
  for (room, leaves) in [(oak, 7), (lobby, 10)] {
    visit = planned(visit_to([(room, 10, 20)]))
    expect not visit.has_set_out(leaves) and visit.has_set_out(leaves + 1)
  }
}

test "a wait in a private place counts as having set out" {
  wait = Leg { ..stay(oak, 0, 10), activity: :waiting }
  expect Visit { ..visit_to([(oak, 10, 20)]), parties: [party_on([wait])] }.has_set_out(1)
}

test "a visit is over from the minute that its first party is back for good" {
  var visit = planned(visit_to([(oak, 10, 20)]))
  visit.parties.append(planned(visit_to([(elm, 10, 20)])).parties)
  expect not visit.is_over(22) and visit.is_over(23)
}

test "a visit whose guests can reach no meeting is over once they've arrived" {
  visit = planned(visit_to([(elm, 1, 4)]))
  expect not visit.is_over(0) and visit.is_over(1)
}

test "where two meetings overlap in one room, the guests are in the first" {
  visit = planned(visit_to([(oak, 10, 40), (oak, 20, 30), (oak, 35, 50), (elm, 50, 60)]))
  expect [0, 1, 2, 3].map(number => visit.first_minute_in(number, visit.parties[0], 15))
    == [15, none, 40, 54]
  expect not visit.has_attended(2, 40) and visit.has_attended(2, 41)
  expect visit.meetings_in(visit.parties[0].itinerary.legs) == [0, 2, 3]
  expect visit.meetings_in([stay(oak, 20, 40)]) == [0]
}
