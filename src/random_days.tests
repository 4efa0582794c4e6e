// Makes up small, crowded days, in which escorts are scarce and groups cross paths.
import random { Rng }
import ./clock { Minute, Span }
import ./employee { Appointment, Employee, Person }
import ./names { Name }
import ./samples { sample_date }
import ./site { Area, Place, Site, Walkway }
import ./visit { Meeting, Party, Visit }

pub const place_count = 7
const staff: List<Text> = ["ann", "bo", "cy", "di", "ed", "flo"]
const private_areas: List<Name> = ["offices", "lab", "vault"]

pub fn random_site(edit rng: Rng) -> Site {
  var areas: List<Area> = [Area { name: "front", limit: none }]
  for name in private_areas { areas.push(Area { name, limit: 1 + rng.below(5) }) }

  var places = List<Place>(), walkways = List<Walkway>()
  for id in 0..place_count {
    area = if id == 0 { 0 } else { rng.below(4) }
    places.push(Place { name: "place-{id}", area, is_lounge: area == 0 and rng.below(2) == 0 })
    if id == 0 { continue }

    parent = rng.below(id)
    for to in 0..id {
      if to == parent or rng.below(6) == 0 {
        walkways.push(Walkway { from: id, to, minutes: 1 + rng.below(4) })
      }
    }
  }

  public = List.filled_by(place_count, id => id).filter(id => places[id].area == 0)
  Site { time_zone: "UTC", areas, places, walkways, lobby: public[rng.below(public.size)] }
}

pub fn random_span(edit rng: Rng) -> Span {
  start = rng.below(150)
  Span { start, end: start + 1 + rng.below(40) }
}

pub fn random_people(edit rng: Rng) -> List<Person> {
  staff.map(name => random_person(edit rng, name))
}

pub fn random_person(edit rng: Rng, name: Str) -> Person {
  employee = Employee {
    member_id: name,
    desk: rng.below(place_count),
    areas: private_areas.filter(_ => rng.below(5) > 0),
    is_volunteer: rng.below(2) == 0,
    is_receptionist: false,
  }

  var person = Person { name, employee }
  for _ in 0..rng.below(3) {
    Span { start, end } = random_span(edit rng)
    place = if rng.below(2) == 0 { none } else { some(site.PlaceId(rng.below(place_count))) }
    person.calendar.appointments.push(Appointment { start, end, place })
  }

  person
}

// Its meetings may be too close together to reach, as they can be after a change of map.
pub fn random_visit(edit rng: Rng, now: Minute) -> Visit {
  arrives = now + rng.below(20)
  var meetings = List<Meeting>(), minute = arrives
  for _ in 0..1 + rng.below(3) {
    start = (minute + rng.below(25)).round_up(5)
    minute = start + 5 * (1 + rng.below(5))
    attendees = staff.filter(_ => rng.below(9) == 0)
    meetings.push(Meeting { room: rng.below(place_count), start, end: minute, attendees })
  }

  guests =
    List.filled_by(1 + rng.below(if rng.below(4) == 0 { 9 } else { 4 }), number => "guest {number}")
  Visit {
    date: sample_date,
    host: staff[rng.below(staff.size)],
    arrives,
    meetings,
    parties: [Party { guests }],
  }
}
