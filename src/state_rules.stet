// The rules that every change to the stored data has to keep. Keep them apart from the writes that
// they judge.
part of state

const max_employees = 50_000
const max_volunteers = 500

pub State is saved_state.Stored {
  keeps_members = true

  // This runs after every change, whichever route made it. If a rule is broken, nothing is saved.
  fn rules(before: State, after: State, edit tx: Tx) {
    // A new table won't compile until it's listed here.
    State {
      sites,
      employees,
      calendars,
      trips: _,
      seats: _,
      planned_at: _,
      visits,
      stale_days: _,
    } = after

    by_admin = tx.role >= admin_role
    map_by_admin = sites.all_changes(before.sites, (_, _, _) => by_admin)
    kept_map_by_admin = tx.keeps_rule("only an admin changes the map", map_by_admin)
    proved require kept_map_by_admin

    staff_by_admin = employees.all_changes(before.employees, (_, _, _) => by_admin)
    kept_staff_by_admin = tx.keeps_rule("only an admin changes an employee", staff_by_admin)
    proved require kept_staff_by_admin

    own_calendars =
      calendars.all_changes(before.calendars, ((_, name), _, _) => before.is_change_for(tx, name))
    tx.guard_rule("only its owner or reception changes a calendar", own_calendars)

    own_bookings = visits.all_changes(before.visits, (id, was, now) => {
      was?.booked() == now?.booked()
        or [was, now].all(
          row => row is none or (row is some(visit) and before.is_change_for(tx, visit.host))
        )
        or before.is_escorts_report(tx, id, was, now)
    })

    tx.guard_rule(
      "only its host or reception changes a booking, but for an escort's report",
      own_bookings,
    )

    keeps_history =
      visits.all_changes(before.visits, (_, was, now) => after.keeps_past(tx.now, was, now))
    tx.guard_rule("what has already happened isn't rewritten", keeps_history)

    keeps_withdrawals = calendars.all_changes(before.calendars, ((date, _), was, now) => {
      after.keeps_past_withdrawals(tx.now, date, was, now)
    })

    tx.guard_rule("a withdrawal's past stays on record", keeps_withdrawals)

    tx.guard_rule(
      "a new time zone doesn't reopen the past",
      sites.all_new_values(
        before.sites,
        known => known.time_zone,
        zone => not before.reopens_past(zone, tx.now),
      ),
      message: "That time zone would turn the clock back over a visit. Change it at a quieter time.",
    )

    // The first rule that's broken gives the reply, so this comes after the time zone's 409.
    keeps_ends = visits.all_changes(before.visits, (_, was, now) => stays_ended(was, now))
    tx.guard_rule("a visit that was ended stays ended", keeps_ends)

    tx.guard_rule(
      "an escort only goes where a plan has sent them",
      after.trips_were_planned(before, tx.now),
    )

    tx.guard_rule(
      "someone is only in a meeting that has listed them",
      after.seats_were_listed(before, tx.now),
    )

    if after.fault_in_plans(before, tx.now) is some(fault) { tx.guard_rule(fault.rule, false) }

    tx.guard_rule(
      "the employees and volunteers are within their quotas",
      employees.size() <= max_employees
        and employees.count_by(it => it.is_volunteer, true) <= max_volunteers,
      message: "There can be at most 50,000 employees, and 500 volunteers.",
    )
  }
}

// Whether `tx` is made by the employee `owner`, by reception or by an admin.
fn State.is_change_for(self, tx: Tx, owner: Str) -> Bool {
  if tx.role >= admin_role { return true }
  (name, employee) = @employee_with_account(tx.user_id) else return false
  name == owner or employee.is_receptionist
}

// Whether `tx` only lengthens one meeting of a booking, and is made by an escort in that meeting.
fn State.is_escorts_report(self, tx: Tx, id: Text, was: Visit?, changed: Visit?) -> Bool {
  (some(before), some(after)) = (was, changed) else return false
  (name, _) = @employee_with_account(tx.user_id) else return false
  number = lengthened(before, after) else return false
  @is_escort_in(id, number, name, tx.now)
}

// The number of the meeting that ends later, if that's the only change to what was booked.
fn lengthened(was: Visit, changed: Visit) -> Size? {
  claim if result is some(number) { only_lengthens(was, changed, number) }

  var booked = was.booked()
  for number, meeting in changed.meetings {
    if booked.meetings.get(number) is some(former) and former.end < meeting.end {
      booked.meetings[number].end = meeting.end
      return if booked == changed.booked() { number } else { none }
    }
  }

  none
}

spec fn only_lengthens(was: Visit, changed: Visit, number: Size) -> Bool {
  (some(former), some(later)) =
    (was.meetings.get(number), changed.meetings.get(number)) else return false
  former.end < later.end
    and later == Meeting { ..former, end: later.end }
    and (changed.date, changed.host, changed.arrives) == (was.date, was.host, was.arrives)
    and changed.is_ended == was.is_ended
    and changed.parties.flat_map(party => party.guests)
      == was.parties.flat_map(party => party.guests)
    and changed.meetings.size == was.meetings.size
    and every other in 0..was.meetings.size {
      other == number or changed.meetings[other] == was.meetings[other]
    }
}

// Whether a visit's past is the same after a change as before it, but for rule 5's exceptions.
fn State.keeps_past(self, moment: Moment, was: Visit?, changed: Visit?) -> Bool {
  date = was?.date else changed?.date else return true
  known = @site() else return false
  today = Now.at(moment, known.time_zone)
  now = today.first_open_minute(date) else return false
  (some(before), some(after)) = (was, changed) else return (was else changed)?.history(now) == []

  if (after.date, after.arrives) != (before.date, before.arrives) {
    from = today.first_open_minute(after.date) else return false
    return not before.has_set_out(now) and from <= after.arrives and after.history(from) == []
  }

  settled = settled_until(before, after, now)
  before.history(settled) == after.history(settled) or only_regroups(before, after, now)
}

// The minute before which a change from `was` to `changed` has to leave the visit as it is.
fn settled_until(was: Visit, changed: Visit, now: Minute) -> Minute {
  var settled = now
  for number, meeting in was.meetings {
    // A change to the visit may put another meeting at this number, or extend one that was missed.
    later = changed.meetings.get(number) else continue
    if later.is_same_as(meeting)
        and later.end > meeting.end
        and now <= meeting.end + overrun.max_report_delay
        and was.has_guests_at_end(number) {
      settled = min(settled, meeting.end)
    }
  }

  settled
}

// Whether a new booking has only changed who has been waiting in the lobby, or in which parties.
fn only_regroups(was: Visit, changed: Visit, now: Minute) -> Bool {
  if was.has_set_out(now) or was.booked() == changed.booked() { return false }

  waits = (was.parties + changed.parties).map(party => party.itinerary.before(now))
  waits.all(wait => wait == waits[0])
}

// Whether every withdrawal on `date` still has the minutes that have passed.
fn State.keeps_past_withdrawals(
  self,
  moment: Moment,
  date: time.Date,
  was: Calendar?,
  changed: Calendar?,
) -> Bool {
  known = @site() else return false
  now = Now.at(moment, known.time_zone).first_open_minute(date) else minutes_per_day
  kept = changed?.withdrawals else []
  (was?.withdrawals else []).all(span => {
    now <= span.start or kept.any(it => it.start <= span.start and min(span.end, now) <= it.end)
  })
}

// Whether a visit that was ended still is, with the same meetings and the same time spent in them.
fn stays_ended(was: Visit?, changed: Visit?) -> Bool {
  before = was else return true
  if not before.is_ended { return true }

  after = changed else return false
  after.is_ended
    and after.meetings == before.meetings
    and meeting_legs(after) == meeting_legs(before)
}

fn meeting_legs(visit: Visit) -> List<Leg> {
  legs_of([visit]).filter(leg => leg.activity == :meeting)
}

// Whether the site's clock in `time_zone` would make part of a visit's past its future again.
fn State.reopens_past(self, time_zone: Str, moment: Moment) -> Bool {
  known = @site() else return false
  (was, now) = (Now.at(moment, known.time_zone), Now.at(moment, time_zone))
  for number in now.date.day_number()..=was.date.day_number() {
    date = time.Date.from_day_number(number)
    from = now.first_open_minute(date) else continue
    until = was.first_open_minute(date) else minutes_per_day
    if from < until and @saved_visits(date).any(visit => is_reopened(visit, from, until)) {
      return true
    }
  }

  false
}

// A meeting that was missed isn't in the history, but the guests could be sent to it again.
fn is_reopened(visit: Visit, from: Minute, until: Minute) -> Bool {
  visit.history(from) != visit.history(until)
    or (visit.is_ended and visit.meetings.any(meeting => from < meeting.end))
}

// Whether each new trip is to one of today's duties in the plan `before`, which is to come or which
// a late report could still undo.
fn State.trips_were_planned(self, before: State, moment: Moment) -> Bool {
  if @trips.all_changes(before.trips, (_, _, _) => false) { return true }

  known = before.site() else return false
  now = Now.at(moment, known.time_zone)
  duties = legs_of(before.saved_visits(now.date)).group_by(leg => leg.escort)
  @trips.all_changes(before.trips, ((date, name), _, changed) => {
    trip = changed else return false
    date == now.date and duties.get(name) is some(legs) and legs.any(leg => {
      leg.from == trip.place
        and leg.start <= trip.minute
        and now.minute <= leg.end + overrun.max_report_delay
    })
  })
}

// Whether each minute of each new seat is in one of today's meetings that listed its holder
// `before`, or in a seat that they already had. A seat outlasts a change to its meeting, and may
// run through several in one room.
fn State.seats_were_listed(self, before: State, moment: Moment) -> Bool {
  if @seats.all_changes(before.seats, (_, _, _) => false) { return true }

  known = before.site() else return false
  today = Now.at(moment, known.time_zone).date
  var listings = Map<(Text, PlaceId), List<Span>>()
  for row in before.visits.all_with_key(it => it.date, today) {
    for Meeting { room, start, end, attendees } in row.read(visit => visit.meetings) {
      for name in attendees {
        listings.get_or_insert((name, room), []).push(Span { start, end })
      }
    }
  }

  @seats.all_changes(before.seats, ((date, name), was, changed) => {
    date == today and (changed else []).all(seat => {
      had = (was else []).filter(it => it.room == seat.room).map(it => it.span())
      is_covered(seat.span(), had + (listings.get((name, seat.room)) else []))
    })
  })
}

// Whether each minute of `wanted` is in one of these spans.
fn is_covered(wanted: Span, spans: [Span]) -> Bool {
  var until = wanted.start
  for span in spans.sorted_by(it => it.start) {
    if span.start <= until { until = max(until, span.end) }
  }

  wanted.end <= until
}

// The days whose plans depend on something that differs from `before`.
fn State.days_affected(self, before: State, today: time.Date) -> Set<time.Date> {
  var dates = Set<time.Date>()
  _ = @visits.all_changes(before.visits, (_, was, now) => {
    dates.extend([was?.date, now?.date].filter_map(date => date))
    true
  })

  _ = @calendars.all_changes(before.calendars, ((date, _), _, _) => {
    dates.add(date)
    true
  })

  _ = @trips.all_changes(before.trips, ((date, _), _, _) => {
    dates.add(date)
    true
  })

  _ = @seats.all_changes(before.seats, ((date, _), _, _) => {
    dates.add(date)
    true
  })

  _ = @stale_days.all_changes(before.stale_days, (date, _, _) => {
    dates.add(date)
    true
  })

  // Someone new has no duties yet, so only a change to the others matters.
  has_same_map = @sites.all_changes(before.sites, (_, _, _) => false)
  has_same_staff = @employees.all_old_rows(before.employees, _ => false)
  if has_same_map and has_same_staff { return dates }

  [last] = @visits.all_by(it => it.date).reversed().limit(1).values() else return dates
  for number in today.day_number()..=last.date.day_number() {
    dates.add(time.Date.from_day_number(number))
  }

  dates
}

// What's wrong with the plans that a change affects, if anything.
fn State.fault_in_plans(self, before: State, moment: Moment) -> Fault? {
  known = @site() else return if @visits.size() == 0 { none } else { :strays_from_the_map }
  today = Now.at(moment, known.time_zone)
  for date in @days_affected(before, today.date) {
    now = today.first_open_minute(date) else continue

    // A later day may be left for the job, since `day` shows it as repaired until then.
    if date > today.date and @stale_days.has(date) { continue }

    visits = @saved_visits(date)
    if visits.is_empty() { continue }
    (people, earlier) = (@people_for(date, visits), before.saved_visits(date))
    if Plan { known, people, earlier, visits, now }.fault() is some(fault) { return fault }
  }

  none
}
