// Checks a plan against the employees' calendars (rule 4). It works from the finished
// itineraries, and not from the planner's agendas.
import ./clock { Minute }
import ./employee { Person }
import ./itinerary { Leg }
import ./visit { Visit }
import ./walking { Areas, Walker }

// Legs that began before `now` were planned with the facts of their time, so they aren't judged.
pub fn is_respected(edit walker: Walker, people: [Person], visits: [Visit], now: Minute) -> Bool {
  var duties = Map<Text, List<Leg>>()
  for visit in visits {
    for party in visit.parties {
      for leg in party.itinerary.legs {
        if leg.escort is some(name) { duties.get_or_insert(name, []).push(leg) }
      }
    }
  }

  for person in people {
    legs = duties.swap_remove(person.name) else continue
    if not can_do(edit walker, person, legs, now) { return false }
  }

  // Anyone else has left the company, or was never asked.
  duties.all((_, legs) => legs.all(leg => to_come(leg, now) is none))
}

// The part of a leg that a repair at `now` could still change.
fn to_come(leg: Leg, now: Minute) -> Leg? {
  if leg.end <= now or (leg.activity == :walking and leg.start < now) { return none }
  Leg { ..leg, start: max(leg.start, now) }
}

fn can_do(edit walker: Walker, person: Person, take legs: List<Leg>, now: Minute) -> Bool {
  areas = Areas.of(walker.site, area => area.limit is none or person.employee.areas.has(area.name))
  range = walker.range(areas)
  legs.sort_by_int(leg => leg.start)
  for at, whole in legs {
    leg = to_come(whole, now) else continue
    if not (range.has_place[leg.from] and range.has_place[leg.to]) { return false }
    if person.calendar.withdrawals.any(span => span.overlaps(leg.start, leg.end)) { return false }
    if not keeps_appointments(edit walker, areas, person, leg, range.longest_walk) { return false }

    // Legs that overlap are in one place, which workload.stet checks.
    if at > 0 and legs[at - 1].end <= leg.start {
      walk = walker.minutes_let_through(areas, leg.from, legs[at - 1].to)
      if legs[at - 1].end + walk > leg.start { return false }
    }
  }

  true
}

fn keeps_appointments(
  edit walker: Walker,
  areas: Areas,
  person: Person,
  leg: Leg,
  longest_walk: Int,
) -> Bool {
  for appointment in person.calendar.appointments {
    if not leg.span().overlaps(appointment.start - longest_walk, appointment.end + longest_walk) {
      continue
    }

    place = appointment.place else person.employee.desk
    if appointment.end <= leg.start {
      if appointment.end + walker.minutes_let_through(areas, leg.from, place) > leg.start {
        return false
      }
    } else if leg.end + walker.minutes_let_through(areas, leg.to, place) > appointment.start {
      return false
    }
  }

  true
}
