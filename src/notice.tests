import ./employee { Appointment, Calendar }
import ./samples {
  elm, hall, lobby, oak, party_on, sample_employee, sample_site, stay, visit_to, walk,
}
import ./visit { Meeting }

fn plan_of(legs: [Leg]) -> List<Visit> {
  legs.map(leg => Visit { ..visit_to([]), parties: [party_on([leg])] })
}

// The first minute from `now` at which Vic, whose desk is in the hall, may start a duty in `place`.
fn soonest(
  place: PlaceId,
  now: Minute,
  rest: [Visit] = [],
  trip: Trip? = none,
  appointments: List<Appointment> = [],
) -> Int? {
  vic = Person {
    name: "vic",
    employee: sample_employee(),
    calendar: Calendar { appointments },
    trip,
  }

  for start in now..now + 20 {
    visits = rest + plan_of([stay(place, start, 100, "vic")])
    if is_given(Distances(sample_site()), [vic], visits, now) { return start }
  }

  none
}

test "someone who's called at short notice sets out now, from their desk" {
  expect soonest(elm, 20) == 23 and soonest(hall, 20) == 20
}

test "they set out from their last duty or appointment, until they've had time to get back" {
  done = plan_of([stay(oak, 0, 5, "vic"), stay(elm, 10, 20, "vic")])
  expect soonest(oak, 22, done) == 26 and soonest(elm, 22, done) == 22
  expect soonest(oak, 23, done) == 24 and soonest(elm, 23, done) == 26

  appointments: List<Appointment> = [Appointment { start: 10, end: 20, place: elm }]
  expect soonest(oak, 22, appointments: appointments) == 26
  expect soonest(oak, 23, appointments: appointments) == 24
}

test "someone who's on their way to a duty gets there first, and then has to walk back" {
  trip = Trip { place: elm, minute: 21 }
  expect soonest(elm, 20, trip: trip) == 21 and soonest(hall, 20, trip: trip) == 24
  expect soonest(hall, 23, trip: trip) == 26 and soonest(hall, 24, trip: trip) == 24
}

test "an attendee is in their meeting from its start, until they've had time to get back" {
  attendee = each("vic", "ann")
  meeting = Meeting { room: elm, start: 10, end: 20, attendees: [attendee] }
  visits = [Visit { ..visit_to([]), meetings: [meeting] }]
  for now in [10, 11, 22, 23] {
    is_there = attendee == "vic" and 10 < now < 23
    expect soonest(elm, now, visits) == if is_there { now } else { now + 3 }
  }
}
