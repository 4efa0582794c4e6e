import ./clock { Span }
import ./employee { Appointment, Calendar }
import ./samples {
  bench, elm, hall, oak, party_on, sample_employee, sample_site, stay, visit_to, walk,
}

// Judges a plan with a visit for each leg. Vic has an appointment in elm from minute 100 to 110,
// and has withdrawn from 200 to 210.
fn passes(legs: [Leg], now: Minute = 0) -> Bool {
  visits = legs.map(leg => {
    var visit = visit_to([])
    visit.parties[0].itinerary.add(leg)
    visit
  })

  calendar = Calendar {
    appointments: [Appointment { start: 100, end: 110, place: elm }],
    withdrawals: [Span { start: 200, end: 210 }],
  }

  is_respected(
    Distances(sample_site()),
    [Person { name: "vic", employee: sample_employee(), calendar }],
    visits,
    now,
  )
}

test "an escort needs time to walk between duties" {
  expect passes([stay(elm, 24, 30, "vic"), stay(oak, 10, 20, "vic")])
  expect not passes([stay(elm, 23, 30, "vic"), stay(oak, 10, 20, "vic")])
}

test "the walk starts when the last of their merged groups is done" {
  merged = [stay(oak, 10, 40, "vic"), stay(oak, 20, 30, "vic")]
  expect passes(merged + [stay(elm, 44, 50, "vic")])
  expect not passes(merged + [stay(elm, 43, 50, "vic")])
}

test "someone who hasn't volunteered only escorts a visit that they host or attend" {
  bo = Person { name: "bo", employee: sample_employee(is_volunteer: false) }
  (host, attendee) = (each("ann", "bo"), each("cy", "bo"))
  var visit = Visit {
    ..visit_to([(elm, 30, 40)], host),
    parties: [party_on([stay(oak, 10, 20, "bo")])],
  }

  visit.meetings[0].attendees.push(attendee)
  expect is_respected(Distances(sample_site()), [bo], [visit], 0)
    == (host == "bo" or attendee == "bo")
}

test "an escort needs time to walk to an appointment, and back" {
  expect passes([stay(oak, 90, 96, "vic"), stay(oak, 114, 120, "vic")])
  expect not passes([
    each(stay(oak, 90, 97, "vic"), stay(elm, 102, 104, "vic"), stay(oak, 113, 120, "vic")),
  ])
}

test "an escort has to work here, and keep to their areas" {
  expect not passes([stay(oak, 10, 20, "zed")])
  expect not passes([Leg { ..stay(bench, 10, 20, "vic"), limit: 2 }])
}

test "the past isn't judged, and nor is a walk that has begun" {
  expect passes([stay(oak, 10, 20, "zed"), walk(hall, elm, 19, 22, "yan")], now: 20)
  expect not passes([stay(oak, 10, 21, "zed")], now: 20)
}

test "someone who is on duty has got there, however long the way is by today's map" {
  after_duty = [stay(oak, 0, 10, "vic"), stay(elm, 11, 30, "vic")]
  expect passes(after_duty, now: 12) and not passes(after_duty, now: 11)

  after_appointment = [stay(oak, 111, 130, "vic")]
  expect passes(after_appointment, now: 112) and not passes(after_appointment, now: 111)

  expect not passes([stay(elm, 11, 13, "vic"), stay(oak, 16, 30, "vic")], now: 12)
}

test "an escort has no duty while they're withdrawn" {
  expect passes([stay(oak, 190, 200, "vic"), stay(oak, 210, 220, "vic")])
  expect not passes([each(stay(oak, 190, 201, "vic"), stay(oak, 209, 220, "vic"))])
}

test "an escort has time to get back to their desk by midnight" {
  expect passes([stay(elm, 1_400, 1_437, "vic")]) and passes([stay(hall, 1_400, 1_440, "vic")])
  expect not passes([each(stay(elm, 1_400, 1_438, "vic"), stay(hall, 1_440, 1_441, "vic"))])
}
