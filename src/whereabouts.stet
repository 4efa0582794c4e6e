// Works out where people have got to by following a plan, so that it's still known once a change
// has replaced that plan.
import ./agenda { Agenda, Draft }
import ./clock { Minute }
import ./employee { Person, Seat, Trip }
import ./itinerary { Leg }
import ./planner { usual_max_effort }
import ./seating { FixedDuties, Sitting }
import ./visit { Visit }
import ./walking { Walker }

// The people as they are at `now`, if they've followed the plan in `visits` since it was made at
// `planned_at`. Each has their seats, and a new trip if they're on their way to a duty. Ask this
// before a change, since they went by the plan and the map as they were.
pub fn by_plan(
  take walker: Walker,
  take people: List<Person>,
  visits: [Visit],
  planned_at: Minute,
  now: Minute,
) -> List<Person> {
  for at, agenda in agendas_when_planned(edit walker, people, visits, planned_at) {
    people[at].seats = still_held(agenda.seats(planned_at), people[at].seats, planned_at)
  }

  var past = FixedDuties()
  past.add_past(visits, now)
  next = next_duties(visits, now)
  for edit person in people {
    agenda = Draft(edit walker, person, past.of(person.name), now).called(edit walker)
    duty = next.get(person.name)
    if duty is some(leg) and agenda.has_set_out(edit walker, now, leg) {
      person.trip = Trip { place: leg.from, minute: leg.start }
    }

    for edit seat in person.seats {
      is_leading = duty?.start == now and seat.start <= now < seat.end
      if is_leading or agenda.is_heading_for(edit walker, now, seat) { seat.is_held = true }
    }
  }

  people
}

// Seats aren't saved with a plan, so this seats everyone again as they were at `planned_at`.
fn agendas_when_planned(
  edit walker: Walker,
  people: [Person],
  visits: [Visit],
  planned_at: Minute,
) -> List<Agenda> {
  var sittings = List<Sitting>(), duties = FixedDuties()
  for at, visit in visits {
    for number, meeting in visit.meetings {
      var sitting = Sitting { visit: at, meeting, start: meeting.end }
      for party in visit.parties {
        for leg in visit.parts_in(number, party.itinerary.legs, planned_at) {
          sitting.start = min(sitting.start, leg.start)
          if leg.is_uncovered() { sitting.gaps.push((leg, party.guests.size)) }

          // Someone who has a party already may have had no room for the one in a gap.
          duties.add(leg, party.guests.size)
        }
      }

      if sitting.start < meeting.end { sittings.push(sitting) }
    }
  }

  duties.add_past(visits, planned_at)
  seating.agendas(edit walker, people, duties, sittings, planned_at, usual_max_effort)
}

// The seats of a plan that was made at `planned_at`. Each is held if the `earlier` one there was.
fn still_held(take seats: List<Seat>, earlier: [Seat], planned_at: Minute) -> List<Seat> {
  for held in earlier.filter(it => it.is_held and planned_at <= it.end) {
    for edit seat in seats {
      if seat.room == held.room and seat.start <= max(held.start, planned_at) < seat.end {
        seat.is_held = true
      }
    }
  }

  seats
}

// Each escort's first duty from `now` on.
fn next_duties(visits: [Visit], now: Minute) -> Map<Text, Leg> {
  var first = Map<Text, Leg>()
  for visit in visits {
    for leg in visit.parties.flat_map(party => party.itinerary.since(now)) {
      edit next = first.get_or_insert(leg.escort else continue, leg)
      if leg.start < next.start { next = leg }
    }
  }

  first
}
