// Second tries for the tasks that the first pass leaves with uncovered minutes, or with guests who
// set out early. Each is undone unless it helps, and none takes cover from another task.
part of planner

// On a day that's short of escorts, every repair uses all of this, while other writers wait.
const rework_effort = 30_000_000

const max_clearances_tried = 4

// How many tasks may have their escorts changed for the sake of one other.
const max_lenders = 6

fn Planner.rework(edit self) {
  full_effort = replace(edit @max_effort, min(@max_effort, @walker.effort + rework_effort))
  var has_helped = false
  for id in @open_tasks() {
    if @is_spent() { break }
    before = uncovered_minutes(@tasks[id].legs)
    @reroute(id)
    @borrow_escorts(id)
    if uncovered_minutes(@tasks[id].legs) < before { has_helped = true }
  }

  @max_effort = min(full_effort, @walker.effort + rework_effort)
  while @delay_departures() { has_helped = true }

  // An escort who was let go along the way may now be free for something else.
  @max_effort = full_effort
  if has_helped { @cover_open_tasks() }
}

// Tries other ways to make a transfer, and keeps the one that leaves least uncovered.
fn Planner.reroute(edit self, id: TaskId) {
  :transfer(wanted) = @tasks[id].purpose else return
  candidates = @candidates(id)
  ways = @other_ways(id, wanted, candidates)
  _ = @try_ways(id, ways, candidates, uncovered_minutes(@tasks[id].legs) - 1)
}

// Keeps guests in the lobby if going early no longer covers more. Returns whether it kept any,
// which may have freed an escort for others.
fn Planner.delay_departures(edit self) -> Bool {
  var has_delayed = false
  for id in 0..@tasks.size {
    if @is_spent() { break }
    :transfer(wanted) = @tasks[id].purpose else continue
    if not wanted.leaves_early(@tasks[id].legs) { continue }

    var ways = wanted.usual_ways(edit @walker).filter(way => not wanted.leaves_early(way))
    ways.push_unique(wanted.at_last_minute(@walker.site, @tasks[id].legs))
    if @try_ways(id, ways, @candidates(id), uncovered_minutes(@tasks[id].legs)) {
      has_delayed = true
    }
  }

  has_delayed
}

// Gives a task the way that leaves least uncovered, unless that's over `most` minutes. Returns
// whether it did.
fn Planner.try_ways(
  edit self,
  id: TaskId,
  ways: [List<Leg>],
  candidates: [AgendaId],
  most: Int,
) -> Bool {
  var best = copy @tasks[id].legs, to_beat = most + 1
  for way in ways {
    if @is_spent() or to_beat == 0 { break }
    @set_legs(id, way)
    @cover(id, candidates)
    minutes = uncovered_minutes(@tasks[id].legs)
    if minutes < to_beat { (best, to_beat) = (@tasks[id].legs, minutes) }
  }

  @set_legs(id, best)
  to_beat <= most
}

fn Planner.other_ways(
  edit self,
  id: TaskId,
  wanted: Transfer,
  candidates: [AgendaId],
) -> List<List<Leg>> {
  var ways = wanted.usual_ways(edit @walker)
  for way in wanted.ways_joining(edit @walker, @escorted_near(id, wanted.window())) {
    ways.push_unique(way)
  }

  // The shortest way may cut through an area that the escorts may not enter.
  clearances = Set.of(candidates.map(escort => @agendas[escort].areas)).keys()
  for areas in clearances.first_items(max_clearances_tried) {
    detours = wanted.keeping_to(@walker.site, areas).usual_ways(edit @walker)
    for way in detours { ways.push_unique(way) }
  }

  ways
}

// The escorted walks and waits of other tasks, during `window`.
fn Planner.escorted_near(edit self, id: TaskId, window: Span) -> List<Leg> {
  var found = List<Leg>()
  for other, task in @tasks {
    if other == id or task.purpose is :meeting(_) { continue }
    @walker.effort += 4 * task.legs.size
    for leg in task.legs {
      if leg.escort is not none and window.overlaps(leg.start, leg.end) { found.push(leg) }
    }
  }

  found
}

// Looks for escorts who could cover this task if others took over their duties, as when the only
// person who may enter the lab has been given a walk that anyone could do.
fn Planner.borrow_escorts(edit self, id: TaskId) {
  for escort in @candidates(id) {
    wanted = @tasks[id].legs.filter(leg => leg.is_uncovered())
    if wanted.is_empty() or @is_spent() { return }
    lenders = @agendas[escort].tasks_in_way(edit @walker, wanted, @tasks[id].visitors)
      .filter(other => other != id)
    if 1 <= lenders.size <= max_lenders { @try_borrowing(id, escort, lenders) }
  }
}

fn Planner.try_borrowing(edit self, id: TaskId, escort: AgendaId, lenders: [TaskId]) {
  saved = Map.of([id] + lenders, task => (task, @tasks[task].legs))
  name = @agendas[escort].name
  for lender in lenders { @unassign(lender, leg => leg.escort == name) }

  // The task's own escorts are let go too, so that they can swap with the one who is borrowed.
  @unassign(id, _ => true)
  @cover(id, [escort])
  has_helped = lenders.all(lender => @cover_again(lender) <= uncovered_minutes(saved[lender]))
    and @cover_again(id) < uncovered_minutes(saved[id])

  if not has_helped {
    for task, legs in saved { @set_legs(task, legs) }
  }
}

// Returns the minutes that are still uncovered.
fn Planner.cover_again(edit self, id: TaskId) -> Int {
  @cover(id, @candidates(id))

  // Guests who were to leave the lobby at the last minute may be able to go sooner.
  is_first = @tasks[id].purpose is :transfer(wanted) and wanted.is_first
  if is_first and uncovered_minutes(@tasks[id].legs) > 0 { @reroute(id) }
  uncovered_minutes(@tasks[id].legs)
}

fn Planner.unassign(edit self, id: TaskId, is_affected: fn(Leg) -> Bool) {
  @set_legs(id, @tasks[id].legs.map(leg => if is_affected(leg) and not @must_stay(id, leg) {
    Leg { ..leg, escort: none }
  } else {
    leg
  }))
}

// Whether `leg` is the turn of an attendee who is already leading the party in their meeting.
fn Planner.must_stay(self, id: TaskId, leg: Leg) -> Bool {
  (:meeting(meeting), some(name)) = (@tasks[id].purpose, leg.escort) else return false
  leg.start == @now
    and meeting.attendees.has(name)
    and @tasks[id].earlier.any(it => it.start == @now and it.escort == name)
}

// Replaces a task's legs, and its duties in the agendas.
fn Planner.set_legs(edit self, id: TaskId, take legs: List<Leg>) {
  for leg in @tasks[id].legs {
    if leg.escort is some(name) { @agendas[@agenda_id(name)].drop_duties(id) }
  }

  for leg in legs {
    if leg.escort is some(name) {
      @agendas[@agenda_id(name)].add_duty(leg, @tasks[id].visitors, id)
    }
  }

  @tasks[id].legs = legs
}

fn Planner.agenda_id(self, escort: Str) -> AgendaId {
  @agenda_ids.get(escort) else panic("a task's escorts come from the agendas")
}
