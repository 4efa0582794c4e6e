// Makes everyone's agenda for a plan. Each attendee is kept in their meetings, so that they aren't
// sent to escort someone else.
import ./agenda { Agenda, Draft }
import ./clock { Minute }
import ./commitment { Commitment }
import ./employee { Person }
import ./itinerary { Leg }
import ./site { Site }
import ./transfer
import ./visit { Meeting, Visit }
import ./walking { Walker }

// What's left of a meeting, from the minute at which it first has guests.
pub data Sitting {
  visit: Size,
  meeting: Meeting,
  start: Minute,

  // The legs that a finished plan leaves uncovered in it, each with its number of visitors.
  gaps: List<(Leg, Size)> = [],
}

pub fn Sitting.leg(self, known: Site) -> Leg {
  transfer.stay(known, :meeting, @meeting.room, @start, @meeting.end)
}

// Each escort's duties that the planner can't change.
pub type FixedDuties { by_escort: Map<Text, List<Commitment>> = Map() }

pub fn FixedDuties.new() -> FixedDuties { FixedDuties {} }

pub fn FixedDuties.add(edit self, leg: Leg, visitors: Size) {
  @by_escort.get_or_insert(leg.escort else return, []).push(Commitment.duty(leg, visitors))
}

pub fn FixedDuties.add_past(edit self, visits: [Visit], now: Minute) {
  for visit in visits {
    for party in visit.parties {
      for leg in party.itinerary.before(now).legs { @add(leg, party.guests.size) }
    }
  }
}

pub fn FixedDuties.of(self, name: Str) -> [Commitment] {
  if @by_escort.get(name) is some(duties) { duties[..] } else { [] }
}

// The people's agendas at `now`, in the same order. If two meetings want someone, they stay where
// they are, or keep a seat that's held for them. After that, they're in the one that has been going
// longer, or else was booked first. Seating stops after half of the `max_effort` for a plan.
pub fn agendas(
  edit walker: Walker,
  people: [Person],
  duties: FixedDuties,
  take sittings: List<Sitting>,
  now: Minute,
  max_effort: Int,
) -> List<Agenda> {
  var drafts = people.map(person => Draft(edit walker, person, duties.of(person.name), now))
  sittings.sort_by(it => (min(it.meeting.start, now), it.visit, it.start))
  rounds = Rounds(people, sittings, stop_at: walker.effort + max_effort / 2)

  rounds.offer(edit walker, edit drafts, Draft.stay_if_there)
  rounds.offer(edit walker, edit drafts, Draft.take_held_seats)

  var called = List<Agenda>()
  for draft in take drafts { called.push(draft.called(edit walker)) }
  rounds.offer(edit walker, edit called, Agenda.attend)
  called
}

// The sittings, each with its attendees' positions among the people, and the `Walker.effort` at
// which no more are offered.
type Rounds { sittings: List<(Sitting, List<Size>)>, stop_at: Int }

fn Rounds.new(people: [Person], take sittings: List<Sitting>, stop_at: Int) -> Rounds {
  var positions = Map<Text, Size>(), rounds = Rounds { sittings: [], stop_at }
  for at, person in people { positions[person.name] = at }
  for sitting in take sittings {
    // Someone who has left the company isn't among the people.
    attendees = sitting.meeting.attendees.filter_map(name => positions.get(name))
    rounds.sittings.push((sitting, attendees))
  }

  rounds
}

// Offers each sitting, in order, to each of its attendees. `agendas` may still be drafts.
fn Rounds.offer<T>(
  self,
  edit walker: Walker,
  edit agendas: List<T>,
  accept: fn(edit T, edit Walker, Sitting),
) {
  for (sitting, attendees) in @sittings {
    if walker.effort >= @stop_at { return }
    for at in attendees { accept(edit agendas[at], edit walker, sitting) }
  }
}
