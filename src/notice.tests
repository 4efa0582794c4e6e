import random
import ./employee { Appointment, Calendar, Employee, Seat }
import ./plain_walks { all_pairs }
import ./random_days { place_count, random_site, random_span }
import ./samples {
  elm, hall, lobby, oak, party_on, sample_employee, sample_site, stay, visit_to, walk,
}
import ./visit { Meeting }

fn plan_of(legs: [Leg]) -> List<Visit> {
  legs.map(leg => Visit { ..visit_to([]), parties: [party_on([leg])] })
}

// The first minute from `now` at which Vic, whose desk is in the hall, may start a duty in `place`.
fn soonest(
  place: PlaceId,
  now: Minute,
  rest: [Visit] = [],
  trip: Trip? = none,
  appointments: List<Appointment> = [],
  seats: List<Seat> = [],
) -> Int? {
  vic = Person {
    name: "vic",
    employee: sample_employee(),
    calendar: Calendar { appointments },
    trip,
    seats,
  }

  for start in now..now + 20 {
    visits = rest + plan_of([stay(place, start, 100, "vic")])
    if is_given(Distances(sample_site()), [vic], visits, now) { return start }
  }

  none
}

test "someone who's called at short notice sets out now, from their desk" {
  expect soonest(elm, 20) == 23 and soonest(hall, 20) == 20
}

test "on their way back from a duty or an appointment, they turn round or go on by their desk" {
  done = plan_of([stay(oak, 0, 5, "vic"), stay(elm, 10, 20, "vic")])
  expect soonest(oak, 20, done) == 24 and soonest(elm, 20, done) == 20
  expect soonest(oak, 22, done) == 24 and soonest(elm, 22, done) == 24
  expect soonest(oak, 23, done) == 24 and soonest(elm, 23, done) == 26

  appointments: List<Appointment> = [Appointment { start: 10, end: 20, place: elm }]
  expect soonest(oak, 21, appointments: appointments) == 24
  expect soonest(elm, 21, appointments: appointments) == 22
  expect soonest(oak, 23, appointments: appointments) == 24
}

test "someone who's on their way to a duty gets there first, and then has to walk back" {
  trip = Trip { place: elm, minute: 21 }
  expect soonest(elm, 20, trip: trip) == 21 and soonest(hall, 20, trip: trip) == 24
  expect soonest(elm, 23, trip: trip) == 25 and soonest(hall, 24, trip: trip) == 24
}

test "an attendee is in their meeting once they've taken their seat, and walks back after it" {
  meeting = Meeting { room: elm, start: 10, end: 20, attendees: ["vic"] }
  visits = [Visit { ..visit_to([]), meetings: [meeting] }]
  for (now, away) in [(10, 3), (11, 0), (20, 0), (22, 2), (23, 3)] {
    expect soonest(elm, now, visits, seats: [Seat { room: elm, start: 10, end: 20 }]) == now + away
    expect soonest(elm, now, visits) == now + 3
  }
}

// Wherever someone is, they're at most a minute from there a minute later.
test "nobody is counted on in two places that they can't both be near" (seed: u64) {
  var rng = random.new(seed)
  known = random_site(edit rng)
  ways = Distances(known)
  minutes = all_pairs(known, List.filled(place_count, true))

  desk = PlaceId(rng.below(place_count))
  var vic = Person {
    name: "vic",
    employee: Employee { ..sample_employee(["offices", "lab", "vault"]), desk },
  }

  (last, span) = (PlaceId(rng.below(place_count)), random_span(edit rng))
  var duties = List<Leg>()
  match rng.below(3) {
    0 => duties.push(stay(last, span.start, span.end, "vic"))
    1 => vic.calendar.appointments.push(Appointment {
      start: span.start,
      end: span.end,
      place: last,
    })
    else => vic.trip = Trip { place: last, minute: span.end }
  }

  (a, b) = (PlaceId(rng.below(place_count)), PlaceId(rng.below(place_count)))
  for now in span.end..span.end + 25 {
    apart =
      minutes_away(ways, vic, duties, a, now) + 1 + minutes_away(ways, vic, duties, b, now + 1)
    expect minutes[a][b] <= apart
  }
}

fn minutes_away(
  ways: Distances,
  person: Person,
  duties: [Leg],
  place: PlaceId,
  now: Minute,
) -> Int {
  var minute = now
  while not can_be_called(ways, person, duties, Spot { place, minute }, now) { minute += 1 }
  minute - now
}
