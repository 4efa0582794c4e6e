// Plans a day, and checks the plan before anyone can save or show it.
import ./availability
import ./clock { Minute }
import ./employee { Person }
import ./planner
import ./site { Site }
import ./visit { Party, Visit }
import ./walking { Walker }
import ./workload

// Returns the visits with new itineraries from `now` on.
pub fn repaired(
  known: Site,
  people: [Person],
  take visits: List<Visit>,
  now: Minute,
) -> List<Visit> {
  claim workload.nobody_is_in_two_places(parties_of(result))
  claim workload.nobody_leads_too_many(parties_of(result))

  proposed = planner.propose(Walker(known), people, visits, now)
  if not workload.is_possible(parties_of(proposed)) { panic("the plan overloads an escort") }

  var walker = Walker(known)
  if not availability.is_respected(edit walker, people, proposed, now) {
    panic("the plan uses an escort who isn't available")
  }

  proposed
}

fn parties_of(visits: [Visit]) -> List<Party> { visits.flat_map(visit => visit.parties) }
