// Checks that each escort has had enough notice of their next duty, since nobody can set out before
// they've been asked (rule 4). Their later duties follow on from it, which availability.stet
// checks.
import ./availability { duties_of, end_of, legs_of, start_of }
import ./clock { Minute }
import ./distances { Distances, Region, Spot }
import ./employee { Person, Trip }
import ./itinerary { Leg }
import ./site { PlaceId }
import ./visit { Visit }

pub spec fn everyone_has_notice(
  ways: Distances,
  people: [Person],
  visits: [Visit],
  now: Minute,
) -> Bool {
  every person in people {
    has_notice(ways, person, duties_of(person.name, visits), now)
  }
}

spec fn has_notice(ways: Distances, person: Person, duties: [Leg], now: Minute) -> Bool {
  every leg in duties {
    if leg.is_to_come(now) and is_first(duties, start_of(leg, now).minute, now) {
      can_be_called(ways, person, duties, start_of(leg, now), now)
    }
  }
}

// Whether no duty to come starts before `minute`.
pub spec fn is_first(duties: [Leg], minute: Int, now: Minute) -> Bool {
  every leg in duties {
    not leg.is_to_come(now) or minute <= start_of(leg, now).minute
  }
}

pub fn is_given(ways: Distances, people: [Person], visits: [Visit], now: Minute) -> Bool {
  claim result == everyone_has_notice(ways, people, visits, now)

  duties = legs_of(visits).group_by(leg => leg.escort)
  for at, person in people {
    invariant everyone_has_notice(ways, people[..at], visits, now)

    legs = duties.get(person.name) else continue
    if not can_start(ways, person, legs, now) { return false }
  }

  true
}

fn can_start(ways: Distances, person: Person, duties: [Leg], now: Minute) -> Bool {
  claim result == has_notice(ways, person, duties, now)

  var first = Int.max_value()
  for at, leg in duties {
    invariant is_first(duties[..at], first, now)
    invariant first == Int.max_value()
      or any it in duties { it.is_to_come(now) and start_of(it, now).minute == first }

    if leg.is_to_come(now) { first = min(first, start_of(leg, now).minute) }
  }

  duties.all(leg => {
    not leg.is_to_come(now)
      or start_of(leg, now).minute != first
      or can_be_called(ways, person, duties, start_of(leg, now), now)
  })
}

// Whether they can get to `spot` from the end of a trip that they're on, or else by setting out now
// from where their last engagement or a meeting that they've been in has left them. They may also
// be on their way to a meeting there.
pub fn can_be_called(
  ways: Distances,
  person: Person,
  duties: [Leg],
  spot: Spot,
  now: Minute,
) -> Bool {
  range = ways.range_of(person.employee)
  engagements = last_engagements(person, duties, now)
  if trip_end(person) is some(end) and now <= end.minute and engagements.has(end) {
    return ways.can_walk(range, end, spot)
  }

  desk = person.employee.desk
  if engagements.any(last => can_come_from(ways, range, last, desk, spot, now)) { return true }

  person.seats.any(seat => {
    if now <= seat.start {
      return seat.is_held and seat.room == spot.place and seat.start <= spot.minute
    }

    last = Spot { place: seat.room, minute: seat.end }
    is_away(ways, range, last, desk, now) and can_come_from(ways, range, last, desk, spot, now)
  })
}

// After an engagement they head for their desk. They can go on from there, or turn back at `now`.
fn can_come_from(
  ways: Distances,
  range: Region,
  last: Spot,
  desk: PlaceId,
  spot: Spot,
  now: Minute,
) -> Bool {
  if now <= last.minute {
    return ways.can_walk(range, Spot { ..last, minute: now }, spot)
  }

  at_desk = max(now, last.minute + ways.minutes(range, last.place, desk))

  // The way back takes as long as they've been walking, which is since `last.minute`.
  turned_back = now + (now - last.minute)
  ways.can_walk(range, Spot { place: desk, minute: at_desk }, spot)
    or (now < at_desk and ways.can_walk(range, Spot { ..last, minute: turned_back }, spot))
}

// Of the duties, appointments and trip that have begun, where and when the last to finish does so.
// There may be a tie. Everyone starts the day at their desk.
fn last_engagements(person: Person, duties: [Leg], now: Minute) -> List<Spot> {
  desk = person.employee.desk
  var ends: List<Spot> = [Spot { place: desk, minute: 0 }]
  if trip_end(person) is some(end) { ends.push(end) }
  for leg in duties {
    if leg.start < now { ends.push(end_of(leg)) }
  }

  for it in person.calendar.appointments {
    if it.start < now {
      ends.push(Spot { place: it.place else desk, minute: it.end })
    }
  }

  last = ends.map(end => end.minute).max()
  ends.filter(end => end.minute == last)
}

fn trip_end(person: Person) -> Spot? {
  person.trip.map(Trip { place, minute } => Spot { place, minute })
}

// Whether they haven't had time to get back to their desk from `last`.
fn is_away(ways: Distances, range: Region, last: Spot, desk: PlaceId, now: Minute) -> Bool {
  not ways.can_walk(range, last, Spot { place: desk, minute: now })
}
