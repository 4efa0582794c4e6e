// A small site that the tests share. The numbers are minutes of walking.
//
//   lobby --2-- hall --1-- oak
//                | \--3-- elm --2-- bench (in the lab)
//                1
//               cafe (a lounge)
import json
import time
import ./clock { Minute }
import ./employee { Employee }
import ./itinerary { Itinerary, Leg }
import ./names { Name }
import ./site { PlaceId, Site }
import ./site_map { SiteMap }
import ./visit { Meeting, Party, Visit }

pub const sample_map = """
  \{"time_zone": "UTC", "lobby": "lobby",
   "areas": [\{"name": "front", "is_public": true},
             \{"name": "offices", "visitors_per_escort": 4},
             \{"name": "lab", "visitors_per_escort": 2}],
   "places": [\{"name": "lobby", "area": "front"},
              \{"name": "hall", "area": "offices"},
              \{"name": "oak", "area": "offices"},
              \{"name": "elm", "area": "offices"},
              \{"name": "bench", "area": "lab"},
              \{"name": "cafe", "area": "front", "is_lounge": true}],
   "walkways": [\{"from": "lobby", "to": "hall", "minutes": 2},
                \{"from": "hall", "to": "oak", "minutes": 1},
                \{"from": "hall", "to": "elm", "minutes": 3},
                \{"from": "elm", "to": "bench", "minutes": 2},
                \{"from": "hall", "to": "cafe", "minutes": 1}]}
  """

pub const lobby: PlaceId = 0
pub const hall: PlaceId = 1
pub const oak: PlaceId = 2
pub const elm: PlaceId = 3
pub const bench: PlaceId = 4
pub const cafe: PlaceId = 5

pub fn sample_site() -> Site { json.decode<SiteMap>(sample_map).to_site(none) }

// A meeting in the offices.
pub fn stay(place: PlaceId, start: Minute, end: Minute, escort: Text? = none) -> Leg {
  Leg { start, end, from: place, to: place, activity: :meeting, limit: 4, escort }
}

// A walk in the offices.
pub fn walk(from: PlaceId, to: PlaceId, start: Minute, end: Minute, escort: Text? = none) -> Leg {
  Leg { start, end, from, to, activity: :walking, limit: 4, escort }
}

pub fn party_on(legs: [Leg], guests: Size = 1) -> Party {
  var itinerary = Itinerary()
  for leg in legs { itinerary.add(leg) }
  Party { guests: List.filled_by(guests, number => "guest {number}"), itinerary }
}

// Legs on the sample site, each with its start, as in "5 oak>hall vic, 6 waiting hall, until 9".
pub fn describe(legs: [Leg]) -> Text {
  names = ["lobby", "hall", "oak", "elm", "bench", "cafe"]
  steps = legs.map(leg => {
    what = if leg.activity == :walking { "{names[leg.from]}>" } else { "{leg.activity.name} " }
    "{leg.start} {what}{names[leg.to]}" + (leg.escort.map(name => " {name}") else "")
  })

  "{steps.join(", ")}, until {legs.last()?.end else 0}"
}

pub const sample_date = time.Date { year: 2027, month: 3, day: 1 }

// A visit whose guests are in the lobby from minute 0. Each meeting is a room, a start and an end.
pub fn visit_to(
  meetings: [(PlaceId, Minute, Minute)],
  host: Str = "ann",
  guests: Size = 1,
) -> Visit {
  Visit {
    date: sample_date,
    host,
    arrives: 0,
    meetings: meetings.map(((room, start, end)) => Meeting { room, start, end }),
    parties: [Party { guests: List.filled_by(guests, number => "guest {number}") }],
  }
}

pub fn sample_employee(areas: List<Name> = ["offices"], is_volunteer: Bool = true) -> Employee {
  Employee { member_id: "", desk: hall, areas, is_volunteer, is_receptionist: false }
}
