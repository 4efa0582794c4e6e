// Checks that each escort can do what a plan asks of them (rule 4). It works from the finished
// itineraries, and not from the planner's agendas.
import ./clock { Minute, minutes_per_day }
import ./distances { Distances, Region, Spot }
import ./employee { Appointment, Person }
import ./itinerary { Leg }
import ./map_check
import ./site { PlaceId, Site }
import ./visit { Visit }

// Every duty to come belongs to one of these people, who may be asked to escort that visit.
pub spec fn only_willing_escorts(people: [Person], visits: [Visit], now: Minute) -> Bool {
  every visit in visits {
    every party in visit.parties {
      every leg in party.itinerary.legs {
        if leg.is_to_come(now) and leg.escort is some(name) {
          any person in people { person.name == name and may_be_asked(person, visit) }
        }
      }
    }
  }
}

// Each of their duties to come is where they may go and when they're free, and they have time for
// the walks before and after it. They're back at their desk for the start of the next day.
pub spec fn everyone_is_able(
  ways: Distances,
  people: [Person],
  visits: [Visit],
  now: Minute,
) -> Bool {
  every person in people { is_able(ways, person, duties_of(person.name, visits), now) }
}

pub spec fn duties_of(name: Text, visits: [Visit]) -> [Leg] {
  legs_of(visits).filter(leg => leg.escort == name)
}

pub proof fn is_a_duty(name: Text, visits: [Visit], leg: Leg) {
  require legs_of(visits).has(leg), leg.escort == name
  claim duties_of(name, visits).has(leg)
}

pub proof fn duty_is_allowed(
  ways: Distances,
  person: Person,
  duties: [Leg],
  leg: Leg,
  now: Minute,
) {
  require is_able(ways, person, duties, now), duties.has(leg), leg.is_to_come(now)
  claim may_enter(ways.site, person, leg.from) and may_enter(ways.site, person, leg.to)
  claim is_free(person, max(leg.start, now), leg.end)
}

spec fn is_able(ways: Distances, person: Person, duties: [Leg], now: Minute) -> Bool {
  if duties.size == 0 { return true }

  range = ways.range_of(person.employee)
  to_come = duties.filter(leg => leg.is_to_come(now))
  does_duties = every leg in to_come {
    may_lead(ways, range, person, leg)
      and is_free(person, max(leg.start, now), leg.end)
      and arrives(ways, range, ends_of(duties, now), start_of(leg, now))
  }

  keeps_appointments = every appointment in person.calendar.appointments {
    arrives(
      ways,
      range,
      to_come.map(it => end_of(it)),
      spot_in(appointment, person, appointment.start),
    )
      and (appointment.end < last_seen(duties, now)
        or goes_on(
          ways,
          range,
          spot_in(appointment, person, appointment.end),
          to_come.map(it => start_of(it, now)),
        ))
  }

  is_back_in_time = to_come.all(leg => leg.end <= minutes_per_day)
    and arrives(ways, range, to_come.map(it => end_of(it)), end_of_day(person))

  does_duties and keeps_appointments and is_back_in_time
}

// Whether there's time to walk to `to`, from the last of these that are no later than it.
pub spec fn arrives(ways: Distances, range: Region, from: [Spot], to: Spot) -> Bool {
  every spot in from {
    if spot.minute <= to.minute
        and not any other in from { spot.minute < other.minute <= to.minute } {
      ways.can_walk(range, spot, to)
    }
  }
}

// Whether there's time to walk from `from`, to the first of these that are no earlier than it.
spec fn goes_on(ways: Distances, range: Region, from: Spot, to: [Spot]) -> Bool {
  every spot in to {
    if from.minute <= spot.minute
        and not any other in to { from.minute <= other.minute < spot.minute } {
      ways.can_walk(range, from, spot)
    }
  }
}

pub fn is_respected(ways: Distances, people: [Person], visits: [Visit], now: Minute) -> Bool {
  claim result
    == (only_willing_escorts(people, visits, now) and everyone_is_able(ways, people, visits, now))

  if not are_willing(people, visits, now) { return false }

  duties = legs_of(visits).group_by(leg => leg.escort)
  for at, person in people {
    invariant everyone_is_able(ways, people[..at], visits, now)

    legs = duties.get(person.name) else {
      prove duties_of(person.name, visits).size == 0
      continue
    }

    prove legs == duties_of(person.name, visits)
    if not can_do(ways, person, legs, now) { return false }
  }

  true
}

fn are_willing(people: [Person], visits: [Visit], now: Minute) -> Bool {
  claim result == only_willing_escorts(people, visits, now)

  named = people.group_by(person => person.name)
  visits.all(visit => visit.parties.all(party => party.itinerary.legs.all(leg => {
    if not leg.is_to_come(now) { return true }
    name = leg.escort else return true
    named.get(name) is some(found) and found.any(person => may_be_asked(person, visit))
  })))
}

fn can_do(ways: Distances, person: Person, duties: [Leg], now: Minute) -> Bool {
  claim result == is_able(ways, person, duties, now)

  range = ways.range_of(person.employee)
  to_come = duties.filter(leg => leg.is_to_come(now))
  ends = Spots.of(ends_of(duties, now))
  ends_to_come = Spots.of(to_come.map(leg => end_of(leg)))
  starts_to_come = Spots.of(to_come.map(leg => start_of(leg, now)))
  seen = last_seen(duties, now)

  does_duties = to_come.all(leg => {
    may_lead(ways, range, person, leg)
      and is_free(person, max(leg.start, now), leg.end)
      and can_arrive(ways, range, ends, start_of(leg, now))
  })

  keeps_appointments = person.calendar.appointments.all(it => {
    can_arrive(ways, range, ends_to_come, spot_in(it, person, it.start))
      and (it.end < seen or can_go_on(ways, range, spot_in(it, person, it.end), starts_to_come))
  })

  is_back_in_time = to_come.all(leg => leg.end <= minutes_per_day)
    and can_arrive(ways, range, ends_to_come, end_of_day(person))

  does_duties and keeps_appointments and is_back_in_time
}

// Merged groups repeat each other's legs, so dropping the repeats keeps the searches below short.
type Spots { distinct: List<Spot>, given: ProofOnly<List<Spot>> }
  claim every spot in @given { @distinct.has(spot) }
  claim every spot in @distinct { @given.has(spot) }

fn Spots.of(spots: [Spot]) -> Spots {
  claim result.given == spots

  Spots { distinct: Set.of(spots).keys(), given: proof_only(spots) }
}

fn can_arrive(ways: Distances, range: Region, from: Spots, to: Spot) -> Bool {
  claim result == arrives(ways, range, from.given, to)

  var last = -1
  for at, spot in from.distinct {
    invariant every other in from.distinct[..at] { not last < other.minute <= to.minute }
    invariant last == -1
      or (last <= to.minute and any other in from.distinct { other.minute == last })

    if last < spot.minute <= to.minute { last = spot.minute }
  }

  from.distinct.all(spot => spot.minute != last or ways.can_walk(range, spot, to))
}

fn can_go_on(ways: Distances, range: Region, from: Spot, to: Spots) -> Bool {
  claim result == goes_on(ways, range, from, to.given)

  var first = Int.max_value()
  for at, spot in to.distinct {
    invariant every other in to.distinct[..at] { not from.minute <= other.minute < first }
    invariant first == Int.max_value()
      or (from.minute <= first and any other in to.distinct { other.minute == first })

    if from.minute <= spot.minute < first { first = spot.minute }
  }

  to.distinct.all(spot => spot.minute != first or ways.can_walk(range, from, spot))
}

pub fn start_of(leg: Leg, now: Minute) -> Spot {
  Spot { place: leg.from, minute: max(leg.start, now) }
}

pub fn end_of(leg: Leg) -> Spot { Spot { place: leg.to, minute: leg.end } }

// Where and when each duty ends. A stay that has begun also shows where they are now.
pub fn ends_of(duties: [Leg], now: Minute) -> List<Spot> {
  duties.map(leg => end_of(leg)) + seen_at(duties, now)
}

// The minute until which they've been on duty. They needn't walk again from anything before it.
fn last_seen(duties: [Leg], now: Minute) -> Minute {
  seen_at(duties, now).map(spot => spot.minute).max() else 0
}

// Where the past of each duty that has begun leaves them.
fn seen_at(duties: [Leg], now: Minute) -> List<Spot> {
  duties.filter(leg => leg.start < now).map(leg => {
    Spot {
      place: leg.to,
      minute: if leg.activity == :walking { leg.end } else { min(leg.end, now) },
    }
  })
}

fn spot_in(appointment: Appointment, person: Person, minute: Minute) -> Spot {
  Spot { place: appointment.place else person.employee.desk, minute }
}

fn end_of_day(person: Person) -> Spot {
  Spot { place: person.employee.desk, minute: minutes_per_day }
}

fn may_be_asked(person: Person, visit: Visit) -> Bool {
  person.employee.is_volunteer
    or person.name == visit.host
    or visit.meetings.any(meeting => meeting.attendees.has(person.name))
}

fn may_lead(ways: Distances, range: Region, person: Person, leg: Leg) -> Bool {
  may_enter(ways.site, person, leg.from)
    and may_enter(ways.site, person, leg.to)
    and range.has(leg.from)
    and range.has(leg.to)
}

fn may_enter(known: Site, person: Person, place: PlaceId) -> Bool {
  area = map_check.area_of(known, place) else return false
  area.limit is none or person.employee.areas.has(area.name)
}

fn is_free(person: Person, start: Minute, end: Minute) -> Bool {
  person.calendar.appointments.all(it => it.end <= start or end <= it.start)
    and person.calendar.withdrawals.all(it => it.end <= start or end <= it.start)
}

pub fn legs_of(visits: [Visit]) -> List<Leg> {
  visits.flat_map(visit => visit.parties.flat_map(party => party.itinerary.legs))
}
