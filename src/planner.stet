// Chooses who escorts each party. It's a quick search and not an exhaustive one, and what it
// proposes is checked before it's used (plan.stet).
part planner_rework

import ./agenda { Agenda }
import ./clock { Minute, Span }
import ./employee { Person }
import ./itinerary { Itinerary, Leg }
import ./parties
import ./passage { Passage, Purpose }
import ./seating { FixedDuties, Sitting }
import ./site { PlaceId }
import ./transfer { Transfer }
import ./visit { Meeting, Party, Visit, same_bookings }
import ./walking { Walker }

type AgendaId = Size  // A position in `Planner.agendas`.
type TaskId = Size    // A position in `Planner.tasks`.

// A withdrawal mustn't run out of CPU time because its day is hard to plan. So the search stops
// after this much `Walker.effort`, which takes a few seconds, and leaves the rest uncovered.
pub const usual_max_effort = 1_500_000_000

// A passage that needs escorts. A party's tasks are next to each other, in order of time.
data Task {
  visit: Size,
  party: Size,
  visitors: Size,
  purpose: Purpose,
  legs: List<Leg>,
  earlier: List<Leg>,  // The escorted legs that the last plan had at this time.
  was_uncovered: Int,  // And how many of these minutes it left uncovered.
}

// A late report or a change cuts a visit's itineraries off at `now`, so this has its parties as
// they were. `visit` is its position in the day. For a change, it also has the meetings as they
// were.
pub data Uncut { visit: Size, parties: List<Party>, replaced: List<Meeting>? = none }

// Parties may have been formed afresh, so each follows the old one that had most of its guests.
// Guests may share a name, so a tie goes to the one in the same position.
pub fn Uncut.of_change(visit: Size, was: Visit, changed: Visit) -> Uncut {
  var followed = List<Party>()
  for at, party in changed.parties {
    closest = was.parties.max_by(other => {
      (party.guests.count(guest => other.guests.has(guest)), was.parties.get(at) == other)
    })

    followed.push(closest else panic("a visit has guests"))
  }

  Uncut { visit, parties: followed, replaced: was.meetings }
}

type Planner {
  walker: Walker,
  visits: List<Visit>,  // Their itineraries stop at `now`, until `finish` adds the tasks' legs.
  now: Minute,
  uncut: Uncut? = none,
  max_effort: Int = 0,  // The `Walker.effort` at which the current stage stops.
  agendas: List<Agenda> = [],
  agenda_ids: Map<Text, AgendaId> = Map(),
  volunteers: List<AgendaId> = [],
  helpers: List<List<AgendaId>> = [],  // For each visit, its host and attendees.
  tasks: List<Task> = [],
}

// Plans the visits from `now` on. Escorts keep the duties that they can still do, and after that
// earlier visits in the list get the first choice.
pub fn propose(
  take walker: Walker,
  people: [Person],
  take visits: List<Visit>,
  now: Minute,
  uncut: Uncut? = none,
  max_effort: Int = usual_max_effort,
) -> List<Visit> {
  claim same_bookings(result, old visits)

  for edit visit in visits {
    if now <= visit.arrives { visit.parties = parties.needed(edit walker, visit) }
  }

  var planner = Planner { walker, visits, now, uncut }
  planner.add_tasks()
  planner.add_people(people, max_effort)

  // The work so far depends on every visit, so it mustn't use up what the first ones need.
  planner.allow_effort(max_effort)
  for id in 0..planner.tasks.size { planner.keep_escorts(id) }
  planner.volunteers.sort_by_int(id => planner.agendas[id].minutes_on_duty())
  planner.cover_open_tasks()
  planner.rework()
  planner.finish()
}

fn Planner.allow_effort(edit self, effort: Int) { @max_effort = @walker.effort + effort }

fn Planner.is_spent(self) -> Bool { @walker.effort >= @max_effort }

// Gives everyone an agenda, with their seats in the tasks' meetings.
fn Planner.add_people(edit self, people: [Person], max_effort: Int) {
  var past = FixedDuties()
  past.add_past(@visits, @now)
  sittings = @sittings()
  @agendas = seating.agendas(edit @walker, people, past, sittings, @now, max_effort)
  for id, person in people {
    @agenda_ids[person.name] = id
    if person.employee.is_volunteer { @volunteers.push(id) }
  }

  @helpers = @visits.map(visit => @agendas_of(visit.helpers()))
}

fn Planner.sittings(self) -> List<Sitting> {
  var sittings = Map<(Size, PlaceId, Minute), Sitting>()
  for task in @tasks {
    :meeting(meeting) = task.purpose else continue
    (visit, start) = (task.visit, task.legs[0].start)
    edit sitting = sittings.get_or_insert_by((visit, meeting.room, meeting.start), () => {
      Sitting { visit, meeting, start }
    })

    sitting.start = min(sitting.start, start)
  }

  sittings.values()
}

// Someone who has left the company has no agenda, and is left out.
fn Planner.agendas_of(self, names: [Text]) -> List<AgendaId> {
  names.filter_map(name => @agenda_ids.get(name))
}

// A party's legs from now on, by the last plan.
fn Planner.legs_to_come(self, visit: Size, party: Size) -> List<Leg> {
  if @uncut is some(uncut) and uncut.visit == visit {
    return uncut.parties[party].itinerary.since(@now)
  }

  @visits[visit].parties[party].itinerary.since(@now)
}

// Whether a change to the visit has done away with `leg`, whose time now goes to these `legs`. Its
// escort then has no claim to them, and mustn't come before a new meeting's attendees.
fn Planner.is_gone(self, visit: Size, leg: Leg, purpose: Purpose, legs: [Leg]) -> Bool {
  if @uncut?.visit != visit { return false }
  replaced = @uncut?.replaced else return false

  // A meeting may have been extended over the next one in its room.
  if purpose is :meeting(meeting)
      and replaced.any(it => it.is_same_as(meeting) and it.end <= leg.start) {
    return true
  }

  not legs.any(it => is_same_step(it, leg) and it.span().overlaps(leg.start, leg.end))
}

fn Planner.add_tasks(edit self) {
  claim same_bookings(@visits, old @visits)

  for visit in 0..@visits.size {
    for party in 0..@visits[visit].parties.size {
      planned = @visits[visit].parties[party]
      to_come = @legs_to_come(visit, party)
      for Passage { purpose, legs } in passage.remaining(
        edit @walker,
        @visits[visit],
        planned,
        to_come,
        @now,
      ) {
        span = Span { start: legs[0].start, end: legs[legs.size - 1].end }
        before = to_come.filter(leg => {
          span.overlaps(leg.start, leg.end) and not @is_gone(visit, leg, purpose, legs)
        })

        @tasks.push(Task {
          visit,
          party,
          visitors: planned.guests.size,
          purpose,
          legs,
          earlier: before.filter(leg => leg.escort is not none),
          was_uncovered: uncovered_minutes(before),
        })
      }

      @visits[visit].parties[party].itinerary = planned.itinerary.before(@now)
    }
  }
}

// Gives escorts back as much of their duties in this task as they can still do.
fn Planner.keep_escorts(edit self, id: TaskId) {
  for duty in copy @tasks[id].earlier {
    if @is_spent() { return }
    escort = @asked(duty.escort, id) else continue
    for leg in @tasks[id].legs.filter(leg => leg.is_uncovered() and is_same_step(leg, duty)) {
      part = leg.within(duty.span()) else continue
      for stint in @agendas[escort].free_times(edit @walker, part, @tasks[id].visitors) {
        @assign(id, escort, stint)
      }
    }
  }
}

fn is_same_step(a: Leg, b: Leg) -> Bool {
  (a.activity, a.from, a.to) == (b.activity, b.from, b.to)
    and (a.activity != :walking or a.span() == b.span())
}

// Returns the agenda of `name`, if they may be asked to escort this task.
fn Planner.asked(self, name: Text?, id: TaskId) -> AgendaId? {
  escort = try @agenda_ids.get(try name)
  if @agendas[escort].is_volunteer or @helpers[@tasks[id].visit].has(escort) {
    escort
  } else {
    none
  }
}

// Who may escort a task, with the most natural choice first. The least busy volunteers come before
// the others.
fn Planner.candidates(self, id: TaskId) -> List<AgendaId> {
  task = @tasks[id]
  var ids = Set.of(task.earlier.filter_map(leg => @asked(leg.escort, id)))
  if task.purpose is :meeting(meeting) {
    ids.extend(@agendas_of(meeting.attendees))
    ids.extend(@helpers[task.visit])
  }

  if @asked(@escort_before(id), id) is some(escort) { ids.add(escort) }
  ids.extend(@helpers[task.visit])
  favorites = ids.keys()
  favorites + @volunteers.filter(escort => not favorites.has(escort))
}

// Who is with the party as this task begins.
fn Planner.escort_before(self, id: TaskId) -> Text? {
  Task { visit, party, .. } = @tasks[id]
  if id > 0 and (@tasks[id - 1].visit, @tasks[id - 1].party) == (visit, party) {
    return try @tasks[id - 1].legs.last()?.escort
  }

  try @visits[visit].parties[party].itinerary.legs.last()?.escort
}

// The tasks with uncovered minutes. Those that are new or have lost an escort come first, since
// the others have been tried before.
fn Planner.open_tasks(self) -> List<TaskId> {
  var fresh = List<TaskId>(), tried = List<TaskId>()
  for id, task in @tasks {
    minutes = uncovered_minutes(task.legs)
    if minutes > task.was_uncovered { fresh.push(id) } else if minutes > 0 { tried.push(id) }
  }

  fresh + tried
}

fn uncovered_minutes(legs: [Leg]) -> Int {
  legs.sum(leg => if leg.is_uncovered() { leg.end - leg.start } else { 0 })
}

fn Planner.cover_open_tasks(edit self) {
  for id in @open_tasks() {
    if @is_spent() { return }
    @cover(id, @candidates(id))
  }
}

// Finds escorts for as much as it can of a task's uncovered legs. It always takes whoever can start
// soonest and then stay longest, which keeps handovers few.
fn Planner.cover(edit self, id: TaskId, candidates: [AgendaId]) {
  var at = 0
  while at < @tasks[id].legs.size and not @is_spent() {
    (escort, stint) = @best_stint(id, at, candidates) else {
      at += 1
      continue
    }

    @assign(id, escort, stint)
    at = @tasks[id].legs.partition_point(leg => leg.end <= stint.end)
  }
}

fn Planner.best_stint(
  edit self,
  id: TaskId,
  at: Size,
  candidates: [AgendaId],
) -> (AgendaId, Span)? {
  task = @tasks[id]
  count = task.legs[at..].find_where(leg => not leg.is_uncovered()) else task.legs.size - at
  legs = task.legs[at..at + count]
  whole = Span { start: (try legs.first()).start, end: legs[count - 1].end }

  var best: (AgendaId, Span)? = none
  for escort in candidates {
    stint = @agendas[escort].longest_stint(edit @walker, legs, task.visitors) else continue
    if stint == whole { return (escort, stint) }
    if best is some((_, other)) and (other.start, -other.end) <= (stint.start, -stint.end) {
      continue
    }

    best = (escort, stint)
  }

  best
}

// Gives a task's minutes in `stint` to `escort`. A stay is split if they take only part of it.
fn Planner.assign(edit self, id: TaskId, escort: AgendaId, stint: Span) {
  edit task = @tasks[id]
  for leg in replace(edit task.legs, []) {
    part = leg.within(stint) else {
      task.legs.push(leg)
      continue
    }

    duty = Leg { ..part, escort: @agendas[escort].name }
    @agendas[escort].add_duty(duty, task.visitors, id)
    if leg.start < duty.start { task.legs.push(Leg { ..leg, end: duty.start }) }
    task.legs.push(duty)
    if duty.end < leg.end { task.legs.push(Leg { ..leg, start: duty.end }) }
  }
}

fn Planner.finish(take self) -> List<Visit> {
  claim same_bookings(result, old @visits)

  for task in @tasks {
    for leg in task.legs { @visits[task.visit].parties[task.party].itinerary.add(leg) }
  }

  @visits
}
