// Second tries for the tasks that the first pass leaves with uncovered minutes. Each is undone
// unless it helps, and none takes cover from another task.
part of planner

const max_clearances_tried = 4

fn Planner.rework(edit self) {
  for id in 0..@tasks.size {
    if uncovered_minutes(@tasks[id].legs) > 0 { @reroute(id) }
  }

  // An escort who was let go along the way may now be free for something else.
  for id in 0..@tasks.size { @cover(id, @candidates(id)) }
}

fn uncovered_minutes(legs: [Leg]) -> Int {
  legs.sum(leg => if leg.is_uncovered() { leg.end - leg.start } else { 0 })
}

// Tries other ways to make a transfer, and keeps the one that leaves least uncovered.
fn Planner.reroute(edit self, id: TaskId) {
  :transfer(wanted) = @tasks[id].purpose else return
  candidates = @candidates(id)
  var best = copy @tasks[id].legs
  for way in @other_ways(id, wanted, candidates) {
    @set_legs(id, way)
    @cover(id, candidates)
    if uncovered_minutes(@tasks[id].legs) < uncovered_minutes(best) { best = @tasks[id].legs }
    if uncovered_minutes(best) == 0 { break }
  }

  @set_legs(id, best)
}

fn Planner.other_ways(
  edit self,
  id: TaskId,
  wanted: Transfer,
  candidates: [AgendaId],
) -> List<List<Leg>> {
  var ways = wanted.usual_ways(edit @walker)
  for way in wanted.ways_joining(edit @walker, @escorted_near(id, wanted.window())) {
    ways.push_unique(way)
  }

  // The shortest way may cut through an area that the escorts may not enter.
  clearances = Set.of(candidates.map(escort => @agendas[escort].areas)).keys()
  for areas in clearances.first_items(max_clearances_tried) {
    detours = wanted.keeping_to(@walker.site, areas).usual_ways(edit @walker)
    for way in detours { ways.push_unique(way) }
  }

  ways
}

// The escorted walks and waits of other tasks, during `window`.
fn Planner.escorted_near(self, id: TaskId, window: Span) -> List<Leg> {
  var found = List<Leg>()
  for other, task in @tasks {
    if other == id or task.purpose is :meeting(_) { continue }
    for leg in task.legs {
      if leg.escort is not none and window.overlaps(leg.start, leg.end) { found.push(leg) }
    }
  }

  found
}

// Replaces a task's legs, and its duties in the agendas.
fn Planner.set_legs(edit self, id: TaskId, take legs: List<Leg>) {
  for leg in @tasks[id].legs {
    if leg.escort is some(name) { @agendas[@agenda_id(name)].drop_duties(id) }
  }

  for leg in legs {
    if leg.escort is some(name) {
      @agendas[@agenda_id(name)].add_duty(leg, @tasks[id].visitors, id)
    }
  }

  @tasks[id].legs = legs
}

fn Planner.agenda_id(self, escort: Str) -> AgendaId {
  @agenda_ids.get(escort) else panic("a task's escorts come from the agendas")
}
