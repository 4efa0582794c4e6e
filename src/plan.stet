// Plans a day, and checks the plan before anyone can save or show it.
import ./attendance
import ./availability
import ./clock { Minute }
import ./distances { Distances, Region, Spot }
import ./employee { Person }
import ./itinerary { Handover, Leg, is_reported }
import ./map_check
import ./notice
import ./planner { Uncut }
import ./site { Site }
import ./visit { Party, Visit, same_bookings }
import ./walking { Walker }
import ./workload

// A day's visits from `now` on, and the facts that their plan is judged by. `earlier` is the plan
// that this one replaces.
pub data Plan { known: read Site, people: [Person], earlier: [Visit], visits: [Visit], now: Minute }

pub table Fault       | rule: Literal {
  overloads_an_escort | "no escort is in two places, or leads too many"
  strays_from_the_map | "each leg follows the map"
  escort_unavailable  | "each escort is able to do their duties"
  notice_too_short    | "each escort has enough notice"
  visit_cut_short     | "each visit is whole"
}

// Returns the visits with new itineraries from `now` on. They aren't checked, so only use this for
// a plan that's to be saved, which `State.rules` checks.
pub fn proposed(
  known: Site,
  people: [Person],
  earlier: [Visit],
  now: Minute,
  uncut: Uncut? = none,
) -> List<Visit> {
  claim same_bookings(result, earlier)

  planner.propose(Walker(known), people, copy earlier, now, uncut)
}

// The same plan, checked.
pub fn repaired(known: Site, people: [Person], earlier: [Visit], now: Minute) -> List<Visit> {
  claim is_sound(Plan { known, people, earlier, visits: result, now })
  claim same_bookings(result, earlier)

  visits = proposed(known, people, earlier, now)
  if Plan { known, people, earlier, visits, now }.fault() is some(fault) {
    panic("the planner made a bad plan: {fault.name}")
  }

  visits
}

// Rules 1 to 4, and rule 7's way from the lobby, through the meetings and back.
pub spec fn is_sound(plan: Plan) -> Bool {
  Plan { known, people, earlier, visits, now } = plan
  workload.nobody_is_in_two_places(parties_of(visits))
    and workload.nobody_leads_too_many(parties_of(visits))
    and map_check.keeps_to_map(known, parties_of(visits), now)
    and availability.only_willing_escorts(people, visits, now)
    and availability.everyone_is_able(plan.distances(), people, visits, now)
    and notice.everyone_has_notice(plan.distances(), people, visits, now)
    and attendance.every_visit_is_whole(plan.distances(), earlier, visits, now)
}

pub fn Plan.fault(self) -> Fault? {
  // Every bad plan is refused, and no sound one is.
  claim (result is none) == is_sound(self)

  parties = parties_of(@visits)
  if not workload.is_possible(parties) { return :overloads_an_escort }
  if not map_check.is_followed(@known, parties, @now) { return :strays_from_the_map }

  ways = @distances()
  if not availability.is_respected(ways, @people, @visits, @now) { return :escort_unavailable }
  if not notice.is_given(ways, @people, @visits, @now) { return :notice_too_short }
  if not attendance.is_kept(ways, @earlier, @visits, @now) { return :visit_cut_short }
  none
}

// Rule 1 by the map's own areas, whatever the legs say of themselves.
pub proof fn nobody_is_alone_unreported(plan: Plan) {
  require is_sound(plan)
  claim every party in parties_of(plan.visits) {
    every leg in party.itinerary.legs {
      if leg.is_to_come(plan.now)
          and leg.escort is none
          and not (map_check.is_public(plan.known, leg.from)
            and map_check.is_public(plan.known, leg.to)) {
        every minute in leg.start..leg.end { is_reported(party.itinerary.gaps(), minute) }
      }
    }
  }
}

// And rule 3.
pub proof fn no_area_is_over_its_limit(plan: Plan) {
  require is_sound(plan)
  claim every party in parties_of(plan.visits) {
    every leg in party.itinerary.legs {
      if leg.is_to_come(plan.now) and leg.escort is some(escort) {
        every minute in leg.start..leg.end {
          map_check.allows(
            plan.known,
            leg.from,
            workload.visitors_led(parties_of(plan.visits), escort, minute),
          )
            and map_check.allows(
              plan.known,
              leg.to,
              workload.visitors_led(parties_of(plan.visits), escort, minute),
            )
        }
      }
    }
  }
}

// Rule 4, in terms that share no helper with its check.
pub proof fn nobody_is_asked_in_vain(plan: Plan, person: Person, leg: Leg, minute: Int) {
  require plan.distances() returns _, is_sound(plan), plan.people.has(person)
  require availability.duties_of(person.name, plan.visits).has(leg)
  require plan.now <= minute < leg.end,
    leg.start <= minute,
    leg.activity != :walking or plan.now <= leg.start

  claim every busy in person.calendar.appointments { not busy.start <= minute < busy.end }
  claim every away in person.calendar.withdrawals { not away.start <= minute < away.end }
  claim every id in [leg.from, leg.to] {
    plan.known.places.get(id) is some(place)
      and plan.known.areas.get(place.area) is some(area)
      and (area.limit is none or person.employee.areas.has(area.name))
  }

  if plan.distances() returns ways {
    availability.duty_is_allowed(
      ways,
      person,
      availability.duties_of(person.name, plan.visits),
      leg,
      plan.now,
    )
  }
}

// Guests who are yet to arrive, or are still on their visit, aren't left anywhere but the lobby.
pub proof fn everyone_is_walked_out(plan: Plan, visit: Visit, party: Party) {
  require plan.distances() returns _, is_sound(plan)
  require plan.visits.has(visit), visit.parties.has(party)
  require plan.now <= visit.arrives
    or party.itinerary.legs.any(leg => leg.start < plan.now <= leg.end)

  claim if party.itinerary.legs.last() is some(last) { last.to == plan.known.lobby }
  claim if party.itinerary.legs.first() is some(first) {
    first.start == visit.arrives and (visit.arrives < plan.now or first.from == plan.known.lobby)
  }
}

// Rule 2: whoever takes a party on has time to get there from the duty before. If it's their next
// duty, they also have time to get there after being called.
pub proof fn incoming_escort_can_be_there(
  plan: Plan,
  party: Party,
  handover: Handover,
  person: Person,
) {
  require is_sound(plan),
    plan.visits.any(visit => visit.parties.has(party)),
    plan.people.has(person)
  require party.itinerary.handovers().has(handover)
  require handover.minute >= plan.now, handover.to == person.name
  claim if plan.distances() returns ways and ways.range_of(person.employee) returns range {
    can_be_at(plan, ways, range, person, Spot { place: handover.place, minute: handover.minute })
  }

  if party.itinerary.legs.first_where(
    leg => leg.escort == person.name and leg.start == handover.minute and leg.from == handover.place
  ) is some(leg) {
    prove availability.legs_of(plan.visits).has(leg)
    availability.is_a_duty(person.name, plan.visits, leg)
    prove availability.start_of(leg, plan.now)
      == Spot { place: handover.place, minute: handover.minute }
  }
}

spec fn can_be_at(plan: Plan, ways: Distances, range: Region, person: Person, spot: Spot) -> Bool {
  duties = availability.duties_of(person.name, plan.visits)
  availability.arrives(ways, range, availability.ends_of(duties, plan.now), spot)
    and (not notice.is_first(duties, spot.minute, plan.now)
      or notice.can_be_called(ways, person, duties, spot, plan.now))
}

fn Plan.distances(self) -> Distances {
  Distances(@known, availability.legs_of(@visits).map(leg => leg.to))
}

fn parties_of(visits: [Visit]) -> List<Party> { visits.flat_map(visit => visit.parties) }
