// Checks that the legs of a plan say what the map says. Gaps and limits are worked out from the
// legs, so rules 1 and 3 depend on this.
import ./clock { Minute }
import ./itinerary { Leg }
import ./site { Area, PlaceId, Site }
import ./visit { Party }

// Returns none for a place that isn't on the map.
pub fn area_of(known: Site, place: PlaceId) -> Area? {
  known.areas.get(try known.places.get(place)?.area)
}

pub spec fn is_public(known: Site, place: PlaceId) -> Bool {
  area_of(known, place) is some(area) and area.limit is none
}

// Whether one escort may lead this many visitors there.
pub spec fn allows(known: Site, place: PlaceId, visitors: Int) -> Bool {
  area_of(known, place) is some(area) and visitors <= (area.limit else visitors)
}

// Each leg to come has the lower limit of the areas at its ends, and is only public if they both
// are. A walk is along one of the map's walkways, and takes its time.
pub spec fn keeps_to_map(known: Site, parties: [Party], now: Minute) -> Bool {
  every party in parties {
    every leg in party.itinerary.legs {
      if leg.is_to_come(now) {
        has_lower_limit(known, leg) and (leg.activity != :walking or is_a_walkway(known, leg))
      }
    }
  }
}

spec fn has_lower_limit(known: Site, leg: Leg) -> Bool {
  from = area_of(known, leg.from) else return false
  to = area_of(known, leg.to) else return false
  limit = leg.limit else return from.limit is none and to.limit is none
  (from.limit == limit or to.limit == limit)
    and allows(known, leg.from, limit)
    and allows(known, leg.to, limit)
}

spec fn is_a_walkway(known: Site, leg: Leg) -> Bool {
  any way in known.walkways {
    way.minutes == leg.end - leg.start
      and ((way.from == leg.from and way.to == leg.to)
        or (way.from == leg.to and way.to == leg.from))
  }
}

pub fn is_followed(known: Site, parties: [Party], now: Minute) -> Bool {
  claim result == keeps_to_map(known, parties, now)

  walks = Set.of(known.walkways.map(way => (way.from, way.to, Int(way.minutes))))
  parties.all(party => party.itinerary.legs.all(leg => {
    not leg.is_to_come(now) or is_on_map(known, walks, leg)
  }))
}

fn is_on_map(known: Site, walks: Set<(PlaceId, PlaceId, Int)>, leg: Leg) -> Bool {
  if area_of(known, leg.from) is none or area_of(known, leg.to) is none { return false }
  if leg.limit != known.limit_between(leg.from, leg.to) { return false }

  minutes = leg.end - leg.start
  leg.activity != :walking
    or walks.has((leg.from, leg.to, minutes))
    or walks.has((leg.to, leg.from, minutes))
}
