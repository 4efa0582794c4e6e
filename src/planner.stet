// Chooses who escorts each party. It's a quick search and not an exhaustive one, and what it
// proposes is checked before it's used (plan.stet).
import ./agenda { Agenda }
import ./clock { Minute, Span }
import ./employee { Person }
import ./itinerary { Itinerary, Leg }
import ./passage { Purpose }
import ./visit { Meeting, Visit }
import ./walking { Walker }

type AgendaId = Size  // A position in `Planner.agendas`.
type TaskId = Size    // A position in `Planner.tasks`.

// A passage that needs escorts. A party's tasks are next to each other, in order of time.
data Task { visit: Size, party: Size, visitors: Size, purpose: Purpose, legs: List<Leg> }

type Planner {
  walker: Walker,
  visits: List<Visit>,  // Their itineraries stop at `now`, until `finish` adds the tasks' legs.
  now: Minute,
  agendas: List<Agenda> = [],
  agenda_ids: Map<Text, AgendaId> = Map(),
  volunteers: List<AgendaId> = [],
  tasks: List<Task> = [],
}

// Plans the visits from `now` on. Earlier visits in the list get the first choice of escorts.
pub fn propose(
  take walker: Walker,
  people: [Person],
  take visits: List<Visit>,
  now: Minute,
) -> List<Visit> {
  var planner = Planner { walker, visits, now }
  for person in people { planner.add_person(person) }
  planner.add_tasks()
  planner.add_past()
  planner.seat_attendees()
  for edit agenda in planner.agendas { agenda.locate(edit planner.walker, now) }

  for id in 0..planner.tasks.size { planner.cover(id, planner.candidates(id)) }
  planner.finish()
}

fn Planner.add_person(edit self, person: Person) {
  id = @agendas.size
  @agendas.push(Agenda(@walker, person.name, person.employee, person.calendar))
  @agenda_ids[person.name] = id
  if person.employee.is_volunteer { @volunteers.push(id) }
}

// Someone who has left the company has no agenda, and is left out.
fn Planner.agendas_of(self, names: [Text]) -> List<AgendaId> {
  names.filter_map(name => @agenda_ids.get(name))
}

fn Planner.add_tasks(edit self) {
  for visit in 0..@visits.size {
    for party in 0..@visits[visit].parties.size {
      planned = @visits[visit].parties[party]
      for next in passage.remaining(edit @walker, @visits[visit], planned, @now) {
        @tasks.push(Task {
          visit,
          party,
          visitors: planned.guests.size,
          purpose: next.purpose,
          legs: next.legs,
        })
      }

      @visits[visit].parties[party].itinerary = planned.itinerary.before(@now)
    }
  }
}

// Puts what people have already done in their agendas.
fn Planner.add_past(edit self) {
  for visit in @visits {
    for party in visit.parties {
      for leg in party.itinerary.legs {
        id = @agenda_ids.get(leg.escort else continue) else continue
        @agendas[id].add_duty(leg, party.guests.size)
      }
    }
  }
}

// Keeps each attendee in their meeting, so that they aren't sent to escort someone else. If two
// meetings want them, they're in the one that has been going longer, or else was booked first.
fn Planner.seat_attendees(edit self) {
  var sittings = @visits.flat_map(visit => sittings_in(visit, visit.parties[0].itinerary.legs))
  for task in @tasks {
    if task.party == 0 and task.purpose is :meeting(meeting) {
      sittings.push((meeting, task.legs[0]))
    }
  }

  sittings.sort_by_int(((meeting, _)) => min(meeting.start, @now))
  for (meeting, leg) in sittings {
    for id in @agendas_of(meeting.attendees) { @agendas[id].attend(edit @walker, leg) }
  }
}

// Each of the visit's meetings, with the part of each leg that's spent in it.
fn sittings_in(visit: Visit, legs: [Leg]) -> List<(Meeting, Leg)> {
  visit.meetings.flat_map(meeting => legs.filter_map(leg => {
    if leg.activity != :meeting or leg.from != meeting.room { return none }
    (meeting, try leg.within(Span { start: meeting.start, end: meeting.end }))
  }))
}

// Who may escort a task, with the most natural choice first.
fn Planner.candidates(self, id: TaskId) -> List<AgendaId> {
  task = @tasks[id]
  var ids = Set<AgendaId>()
  if task.purpose is :meeting(meeting) { ids.extend(@agendas_of(meeting.attendees)) }
  ids.extend(@agendas_of(@visits[task.visit].helpers()))
  ids.extend(@volunteers)
  ids.keys()
}

// Finds escorts for as much as it can of a task's uncovered legs. It always takes whoever can start
// soonest and then stay longest, which keeps handovers few.
fn Planner.cover(edit self, id: TaskId, candidates: [AgendaId]) {
  var at = 0
  while at < @tasks[id].legs.size {
    (escort, stint) = @best_stint(id, at, candidates) else {
      at += 1
      continue
    }

    @assign(id, escort, stint)
    at = @tasks[id].legs.partition_point(leg => leg.end <= stint.end)
  }
}

fn Planner.best_stint(
  edit self,
  id: TaskId,
  at: Size,
  candidates: [AgendaId],
) -> (AgendaId, Span)? {
  task = @tasks[id]
  count = task.legs[at..].find_where(leg => not leg.is_uncovered()) else task.legs.size - at
  legs = task.legs[at..at + count]
  whole = Span { start: (try legs.first()).start, end: legs[count - 1].end }

  var best: (AgendaId, Span)? = none
  for escort in candidates {
    stint = @agendas[escort].longest_stint(edit @walker, legs, task.visitors) else continue
    if stint == whole { return (escort, stint) }
    if best is some((_, other)) and (other.start, -other.end) <= (stint.start, -stint.end) {
      continue
    }

    best = (escort, stint)
  }

  best
}

// Gives a task's minutes in `stint` to `escort`. A stay is split if they take only part of it.
fn Planner.assign(edit self, id: TaskId, escort: AgendaId, stint: Span) {
  edit task = @tasks[id]
  for leg in replace(edit task.legs, []) {
    part = leg.within(stint) else {
      task.legs.push(leg)
      continue
    }

    duty = Leg { ..part, escort: @agendas[escort].name }
    @agendas[escort].add_duty(duty, task.visitors)
    if leg.start < duty.start { task.legs.push(Leg { ..leg, end: duty.start }) }
    task.legs.push(duty)
    if duty.end < leg.end { task.legs.push(Leg { ..leg, start: duty.end }) }
  }
}

fn Planner.finish(take self) -> List<Visit> {
  for task in @tasks {
    for leg in task.legs { @visits[task.visit].parties[task.party].itinerary.add(leg) }
  }

  @visits
}
