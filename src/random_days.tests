// Makes up small, crowded days, in which escorts are scarce and groups cross paths.
import random { Rng }
import time
import ./booking { BookedMeeting, Booking }
import ./clock { ClockTime, Minute, Span }
import ./employee { Appointment, Employee, Person }
import ./names { Name }
import ./samples { sample_date }
import ./site { Area, Place, Site, Walkway }
import ./visit { Meeting, Party, Visit }

pub const place_count = 7
const staff: List<Text> = ["ann", "bo", "cy", "di", "ed", "flo"]
const private_areas: List<Name> = ["offices", "lab", "vault"]

pub fn random_site(edit rng: Rng) -> Site {
  var areas: List<Area> = [Area { name: "front", limit: none }]
  for name in private_areas { areas.push(Area { name, limit: 1 + rng.below(5) }) }

  var places = List<Place>(), walkways = List<Walkway>()
  for id in 0..place_count {
    area = if id == 0 { 0 } else { rng.below(4) }
    places.push(Place { name: "place-{id}", area, is_lounge: area == 0 and rng.below(2) == 0 })
    if id == 0 { continue }

    parent = rng.below(id)
    for to in 0..id {
      if to == parent or rng.below(6) == 0 {
        walkways.push(Walkway { from: id, to, minutes: 1 + rng.below(4) })
      }
    }
  }

  public = List.filled_by(place_count, id => id).filter(id => places[id].area == 0)
  Site { time_zone: "UTC", areas, places, walkways, lobby: public[rng.below(public.size)] }
}

pub fn random_span(edit rng: Rng) -> Span {
  start = rng.below(150)
  Span { start, end: start + 1 + rng.below(40) }
}

pub fn random_people(edit rng: Rng) -> List<Person> {
  staff.map(name => random_person(edit rng, name))
}

pub fn random_person(edit rng: Rng, name: Str) -> Person {
  employee = Employee {
    member_id: name,
    desk: rng.below(place_count),
    areas: private_areas.filter(_ => rng.below(5) > 0),
    is_volunteer: rng.below(2) == 0,
    is_receptionist: false,
  }

  var person = Person { name, employee }
  for _ in 0..rng.below(3) {
    Span { start, end } = random_span(edit rng)
    place = if rng.below(2) == 0 { none } else { some(site.PlaceId(rng.below(place_count))) }
    person.calendar.appointments.push(Appointment { start, end, place })
  }

  person
}

// Its meetings may be too close together to reach, as they can be after a change of map.
pub fn random_visit(edit rng: Rng, now: Minute) -> Visit {
  arrives = now + rng.below(20)
  var meetings = List<Meeting>(), minute = arrives
  for _ in 0..1 + rng.below(3) {
    start = (minute + rng.below(25)).round_up(5)
    minute = start + 5 * (1 + rng.below(5))
    attendees = staff.filter(_ => rng.below(9) == 0)
    meetings.push(Meeting { room: rng.below(place_count), start, end: minute, attendees })
  }

  guests =
    List.filled_by(1 + rng.below(if rng.below(4) == 0 { 9 } else { 4 }), number => "guest {number}")
  Visit {
    date: sample_date,
    host: staff[rng.below(staff.size)],
    arrives,
    meetings,
    parties: [Party { guests }],
  }
}

// The visit with up to two things changed, which often can't be done. Its meetings stay in order.
pub fn random_change(edit rng: Rng, visit: Visit, now: Minute) -> Visit {
  var changed = visit.booked()
  for _ in 0..rng.below(3) {
    at = rng.below(max(changed.meetings.size, 1))
    shift = rng.below(25) - 12
    match if changed.meetings.is_empty() { 0 } else { rng.below(12) } {
      0 | 1 => changed.meetings.push(random_visit(edit rng, now + rng.below(40)).meetings[0])
      2 => changed.arrives = max(0, changed.arrives + shift)
      3 => changed.parties = random_visit(edit rng, now).parties
      4 => changed.date = time.Date.from_day_number(changed.date.day_number() + 1)
      5 => _ = changed.meetings.remove(at)
      6 => changed.meetings[at].room = rng.below(place_count)
      7 => changed.meetings[at].attendees = staff.filter(_ => rng.below(4) == 0)
      8 | 9 => changed.meetings[at].start = max(0, changed.meetings[at].start + shift)
      else => changed.meetings[at].end = max(0, changed.meetings[at].end + 2 * shift)
    }
  }

  changed.meetings.sort_by_int(meeting => meeting.start)
  changed
}

// Returns none if no request could say it.
pub fn as_booking(visit: Visit) -> Booking? {
  times = [visit.arrives] + visit.meetings.flat_map(meeting => [meeting.start, meeting.end])
  if visit.meetings.is_empty() or times.any(minute => minute > 1_440) { return none }

  Booking {
    date: visit.date,
    arrives: ClockTime { minute: visit.arrives },
    guests: visit.guests().map(name => booking.GuestName(name)),
    meetings: visit.meetings.map(meeting => BookedMeeting {
      room: "place-{meeting.room}",
      start: ClockTime { minute: meeting.start },
      end: ClockTime { minute: meeting.end },
      attendees: meeting.attendees.map(name => Name(name)),
    }),
  }
}
