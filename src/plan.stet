// Plans a day, and checks the plan before anyone can save or show it.
import ./availability
import ./clock { Minute }
import ./distances { Distances }
import ./employee { Person }
import ./itinerary { is_reported }
import ./map_check
import ./planner
import ./site { Site }
import ./visit { Party, Visit }
import ./walking { Walker }
import ./workload

// Returns the visits with new itineraries from `now` on.
pub fn repaired(
  known: Site,
  people: [Person],
  take visits: List<Visit>,
  now: Minute,
) -> List<Visit> {
  claim workload.nobody_is_in_two_places(parties_of(result))
  claim workload.nobody_leads_too_many(parties_of(result))
  claim map_check.keeps_to_map(known, parties_of(result), now)
  claim nobody_is_alone_unreported(known, parties_of(result), now)
  claim no_area_is_over_its_limit(known, parties_of(result), now)
  claim availability.only_willing_escorts(people, result, now)
  claim availability.everyone_is_able(distances_for(known, result), people, result, now)

  proposed = planner.propose(Walker(known), people, visits, now)
  if not workload.is_possible(parties_of(proposed)) { panic("the plan overloads an escort") }
  if not map_check.is_followed(known, parties_of(proposed), now) {
    panic("the plan doesn't follow the map")
  }

  if not availability.is_respected(distances_for(known, proposed), people, proposed, now) {
    panic("the plan uses an escort who isn't available")
  }

  proposed
}

// Rule 1 by the map's own areas, whatever the legs say of themselves.
spec fn nobody_is_alone_unreported(known: Site, parties: [Party], now: Minute) -> Bool {
  every party in parties {
    every leg in party.itinerary.legs {
      if leg.is_to_come(now)
          and leg.escort is none
          and not (map_check.is_public(known, leg.from) and map_check.is_public(known, leg.to)) {
        every minute in leg.start..leg.end { is_reported(party.itinerary.gaps(), minute) }
      }
    }
  }
}

// And rule 3.
spec fn no_area_is_over_its_limit(known: Site, parties: [Party], now: Minute) -> Bool {
  every party in parties {
    every leg in party.itinerary.legs {
      if leg.is_to_come(now) and leg.escort is some(escort) {
        every minute in leg.start..leg.end {
          map_check.allows(known, leg.from, workload.visitors_led(parties, escort, minute))
            and map_check.allows(known, leg.to, workload.visitors_led(parties, escort, minute))
        }
      }
    }
  }
}

fn distances_for(known: Site, visits: [Visit]) -> Distances {
  Distances(known, parties_of(visits).flat_map(party => party.itinerary.legs.map(leg => leg.to)))
}

fn parties_of(visits: [Visit]) -> List<Party> { visits.flat_map(visit => visit.parties) }
