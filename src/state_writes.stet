// The writes. Each one that bears on a plan goes through `change_days` or `change_every_day`.
part of state

pub fn State.set_site(edit self, take site: Site, moment: Moment) {
  @change_every_day(moment, state => state.sites.put(site_key, site))
}

pub fn State.put_employee(edit self, name: Str, take employee: Employee, moment: Moment) {
  if employee.is_volunteer or @employees.has(name) {
    @change_every_day(moment, state => state.employees.put(name, employee))
  } else {
    @employees.put(name, employee)  // No plan can ask them yet.
  }
}

// Changes an employee's calendar, and repairs that day.
pub fn State.edit_calendar<E>(
  edit self,
  date: time.Date,
  name: Str,
  now: Now,
  change: fn(edit Calendar) fails E,
) {
  var calendar = @calendar(date, name)
  change(edit calendar)
  @change_days([date], now, (state, _) => state.calendars.put((date, name), calendar))
}

// Saves a new or changed visit, and returns it as it's been planned.
pub fn State.put_visit(edit self, id: Str, take visit: Visit, now: Now) -> Visit {
  @change_days([visit.date], now, (state, _) => state.visits.put(id, visit))
  @visits.get(id) else panic("a repair removes no visit")
}

// Replaces a visit's booking, and returns the visit as it's been planned.
pub fn State.change_visit(edit self, id: Str, take changed: Visit, now: Now) -> Visit {
  was = @visits.get(id) else panic("the caller has found the visit")
  dates = Set.of([was.date, changed.date]).keys()

  // It's only among the new day's visits if it stays on its day, and only then has duties to keep.
  at = @saved_day(changed.date).find_where(row => row.0 == id)
  uncut = at.map(it => Uncut.of_change(it, was, changed))
  @change_days(dates, now, uncut, (state, _) => state.visits.put(id, changed))
  @visits.get(id) else panic("a repair removes no visit")
}

// Moves the end of a meeting, and returns its visit as it's been planned.
pub fn State.run_long(edit self, id: Str, number: Size, end: Minute, now: Now) -> Visit {
  was = @visits.get(id) else panic("the caller has found the visit")
  minute = now.first_open_minute(was.date) else panic("the caller has found the day open")
  longer = overrun.extended(was, number, end, minute)
  if minute <= was.meetings[number].end { return @put_visit(id, longer, now) }

  known = @site() else panic("a visit needs a map")
  day = @saved_day(was.date)
  at = day.find_where(row => row.0 == id) else panic("a visit is among its day's")
  others = (day[..at] + day[at + 1..]).map(((_, other)) => other)
  @change_days([was.date], now, Uncut { visit: at, parties: was.parties }, (state, people) => {
    correction = late_report.correction(was, number, minute, known, others, people)
    state.note_correction(correction, now)
    state.visits.put(id, Visit { ..longer, parties: correction.parties })
  })

  @visits.get(id) else panic("a repair removes no visit")
}

pub fn State.remove_visit(edit self, id: Str, now: Now) {
  date = @visits.get(id)?.date else return
  @change_days([date], now, (state, _) => state.visits.remove(id))
}

// Plans what's left of a day again.
pub fn State.repair(edit self, date: time.Date, now: Now) {
  @change_days([date], now, (_, _) => {})
}

// Notes where people have got to, makes a write that bears on these days, and repairs them. `write`
// is given the people as they were noted, if one of the days is today.
fn State.change_days(
  edit self,
  dates: [time.Date],
  now: Now,
  uncut: Uncut? = none,
  write: fn(edit State, [Person]),
) {
  people = if dates.has(now.date) { @whereabouts(now) } else { [] }
  @note_people(people, now)
  write(edit self, people)
  for date in dates { @replan(date, now, uncut) }
}

// The same for a write that bears on every day. Later days are left for the job to repair.
fn State.change_every_day(edit self, moment: Moment, write: fn(edit State)) {
  if @site() is not none { @note_people(@whereabouts(@now(moment)), @now(moment)) }
  write(edit self)

  // The write may have changed the time zone.
  now = @now(moment)
  @replan(now.date, now)

  var date = now.date
  while @visits.all_by(it => it.date).after(date).limit(1).values() is [next] {
    date = next.date
    @stale_days.put(date, moment)
  }
}

fn State.replan(edit self, date: time.Date, now: Now, uncut: Uncut? = none) {
  @stale_days.remove(date)
  from = now.first_open_minute(date) else return
  if (@planned_at.get(date) else 0) != from { @planned_at.put(date, from) }

  rows = @saved_day(date)
  planned = @replanned(date, rows, (known, people, visits) => {
    plan.proposed(known, people, visits, from, uncut)
  })

  for at, (id, visit) in planned {
    if visit != rows[at].1 { @visits.put(id, visit) }
  }
}
