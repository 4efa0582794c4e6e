// The stored data, and the rules that every change to it follows.
import error
import time
import server/saved_state { Tx }
import server/store
import ./availability { legs_of }
import ./clock { Minute, Now, last_minute, minutes_per_day }
import ./employee { Calendar, Employee, Person, Seat, Trip }
import ./itinerary { Leg }
import ./late_report
import ./overrun
import ./plan { Fault, Plan }
import ./planner { Uncut }
import ./site { Site }
import ./visit { Visit }
import ./walking { Walker }
import ./whereabouts

// The role that server/members gives an admin.
pub const admin_role = 1

const max_employees = 50_000
const max_volunteers = 500

pub data EmployeeIndexes { member_id: store.Index<Text>, is_volunteer: store.Index<Bool> }

pub EmployeeIndexes is store.Indexes<Text, Employee> {
  fn add_keys(edit self, _name: Text, employee: Employee) {
    @member_id.add_unique(employee.member_id)
    @is_volunteer.add(employee.is_volunteer and not employee.has_left)
  }
}

pub data VisitIndexes { date: store.Index<time.Date> }

pub VisitIndexes is store.Indexes<Text, Visit> {
  fn add_keys(edit self, _id: Text, visit: Visit) { @date.add(visit.date) }
}

pub data StaleDayIndexes { due: store.Due }

pub StaleDayIndexes is store.Indexes<time.Date, Moment> {
  fn add_keys(edit self, _date: time.Date, since: Moment) { @due.add(since) }
}

pub type State {
  // It has one row. A plain field would be copied by every change.
  sites: store.Table<Text, Site> = store.Table(),
  pub readonly employees: store.Table<Text, Employee, store.InMemory, EmployeeIndexes> =
    store.Table(),
  calendars: store.Table<(time.Date, Text), Calendar> = store.Table(),

  // Each escort's latest trip of the day. Every change to today's plan starts by noting these.
  trips: store.Table<(time.Date, Text), Trip> = store.Table(),

  // The meetings that each attendee has been in or has set out for, which are noted with the trips.
  seats: store.Table<(time.Date, Text), List<Seat>> = store.Table(),

  // When each day's plan was made, if that was during the day. Nobody has followed it for longer.
  planned_at: store.Table<time.Date, Minute> = store.Table(),

  // Ids are in order of booking. It's private, so that every write is followed by a repair.
  visits: store.Table<Text, Visit, store.InMemory, VisitIndexes> = store.Table(),

  // Later days that haven't been repaired since the map or an employee changed, and when that was.
  // There may be too many for one change, so a job repairs them one at a time.
  pub readonly stale_days: store.Table<time.Date, Moment, store.InMemory, StaleDayIndexes> =
    store.Table(),
}

pub State is store.Tables

pub const database = saved_state.Database<State>.new()

const site_key = "headquarters"

// Returns none until an admin has sent a map.
pub fn State.site(self) -> Site? { @sites.get(site_key) }

pub fn State.required_site(self) -> Site {
  @site() else fail error.conflict("an admin has to send the map first", code: "no_map")
}

pub fn State.set_site(edit self, take site: Site, moment: Moment) {
  @change_every_day(moment, state => state.sites.put(site_key, site))
}

pub fn State.now(self, moment: Moment) -> Now { Now.at(moment, @required_site().time_zone) }

// Returns none for someone who has left.
pub fn State.employee(self, name: Str) -> Employee? {
  employee = try @employees.get(name)
  if employee.has_left { none } else { employee }
}

pub fn State.employee_with_account(self, member_id: Str) -> (Text, Employee)? {
  (name, _) = try @employees.find(it => it.member_id, member_id)
  (name, try @employee(name))
}

pub fn State.put_employee(edit self, name: Str, take employee: Employee, moment: Moment) {
  if employee.is_volunteer or @employees.has(name) {
    @change_every_day(moment, state => state.employees.put(name, employee))
  } else {
    @employees.put(name, employee)  // No plan can ask them yet.
  }
}

pub fn State.calendar(self, date: time.Date, name: Str) -> Calendar {
  @calendars.get((date, name)) else Calendar {}
}

// Changes an employee's calendar, and repairs that day.
pub fn State.edit_calendar<E>(
  edit self,
  date: time.Date,
  name: Str,
  now: Now,
  change: fn(edit Calendar) fails E,
) {
  var calendar = @calendar(date, name)
  change(edit calendar)
  @change_days([date], now, (state, _) => state.calendars.put((date, name), calendar))
}

// Its plan may be stale, so use `day` for one that's to be shown.
pub fn State.visit(self, id: Str) -> Visit? { @visits.get(id) }

// A day's visits and their ids, in order of booking. If the job hasn't got to this day yet, they're
// as it would leave them at `moment`.
pub fn State.day(self, date: time.Date, moment: Moment) -> List<(Text, Visit)> {
  claim every id: Text {
    if @visits.row(id)?.date == date { result.any(row => row.0 == id) }
  }

  claim if @stale_days.row(date) is none { result == @saved_day(date) }

  rows = @saved_day(date)
  if not @stale_days.has(date) { return rows }

  known = @site() else panic("a visit needs a map")
  from = Now.at(moment, known.time_zone).first_open_minute(date) else return rows
  @replanned(date, rows, (_, people, visits) => plan.repaired(known, people, visits, from))
}

fn State.saved_day(self, date: time.Date) -> List<(Text, Visit)> {
  claim every id: Text {
    if @visits.row(id) is some(visit) and visit.date == date { result.has((id, visit)) }
  }

  claim every row in result { @visits.row(row.0) == row.1 and row.1.date == date }

  @visits.all_with_key(it => it.date, date).to_list()
}

// Whether the plan, as it's shown at `moment`, has `name` leading guests in one of a visit's
// meetings. From the meeting's end on, it's whoever led them in its last minute.
pub fn State.is_escort_in(self, id: Text, number: Size, name: Text, moment: Moment) -> Bool {
  claim if @visits.row(id) is some(visit) and @site() is some(known) {
    result == any row in @day(visit.date, moment) {
      row.0 == id and is_led_at(row.1, visit.date, number, name, Now.at(moment, known.time_zone))
    }
  } else {
    not result
  }

  date = @visits.get(id)?.date else return false
  known = @site() else panic("a visit needs a map")
  now = Now.at(moment, known.time_zone)
  if now.date < date { return false }

  minute = if now.date == date { now.minute } else { last_minute }
  @day(date, moment).any(row => row.0 == id and row.1.is_escort_in(number, name, minute))
}

spec fn is_led_at(visit: Visit, date: time.Date, number: Size, name: Text, now: Now) -> Bool {
  end = visit.meetings.get(number)?.end else return false
  (date == now.date and visit.is_led_by(number, name, now.minute))
    or (date < now.date and visit.is_led_by(number, name, end))
}

// Saves a new or changed visit, and returns it as it's been planned.
pub fn State.put_visit(edit self, id: Str, take visit: Visit, now: Now) -> Visit {
  @change_days([visit.date], now, (state, _) => state.visits.put(id, visit))
  @visits.get(id) else panic("a repair removes no visit")
}

// Replaces a visit's booking, and returns the visit as it's been planned.
pub fn State.change_visit(edit self, id: Str, take changed: Visit, now: Now) -> Visit {
  was = @visits.get(id) else panic("the caller has found the visit")
  dates = Set.of([was.date, changed.date]).keys()

  // It's only among the new day's visits if it stays on its day, and only then has duties to keep.
  at = @saved_day(changed.date).find_where(row => row.0 == id)
  uncut = at.map(it => Uncut.of_change(it, was, changed))
  @change_days(dates, now, uncut, (state, _) => state.visits.put(id, changed))
  @visits.get(id) else panic("a repair removes no visit")
}

// Moves the end of a meeting, and returns its visit as it's been planned.
pub fn State.run_long(edit self, id: Str, number: Size, end: Minute, now: Now) -> Visit {
  was = @visits.get(id) else panic("the caller has found the visit")
  minute = now.first_open_minute(was.date) else panic("the caller has found the day open")
  longer = overrun.extended(was, number, end, minute)
  if minute <= was.meetings[number].end { return @put_visit(id, longer, now) }

  known = @site() else panic("a visit needs a map")
  day = @saved_day(was.date)
  at = day.find_where(row => row.0 == id) else panic("a visit is among its day's")
  others = (day[..at] + day[at + 1..]).map(((_, other)) => other)
  @change_days([was.date], now, Uncut { visit: at, parties: was.parties }, (state, people) => {
    correction = late_report.correction(was, number, minute, known, others, people)
    state.note_correction(correction, now)
    state.visits.put(id, Visit { ..longer, parties: correction.parties })
  })

  @visits.get(id) else panic("a repair removes no visit")
}

pub fn State.remove_visit(edit self, id: Str, now: Now) {
  date = @visits.get(id)?.date else return
  @change_days([date], now, (state, _) => state.visits.remove(id))
}

// Plans what's left of a day again.
pub fn State.repair(edit self, date: time.Date, now: Now) {
  @change_days([date], now, (_, _) => {})
}

// Notes where people have got to, makes a write that bears on these days, and repairs them. `write`
// is given the people as they were noted, if one of the days is today.
fn State.change_days(
  edit self,
  dates: [time.Date],
  now: Now,
  uncut: Uncut? = none,
  write: fn(edit State, [Person]),
) {
  people = if dates.has(now.date) { @whereabouts(now) } else { [] }
  @note_people(people, now)
  write(edit self, people)
  for date in dates { @replan(date, now, uncut) }
}

// The same for a write that bears on every day. Later days are left for the job to repair.
fn State.change_every_day(edit self, moment: Moment, write: fn(edit State)) {
  if @site() is not none { @note_people(@whereabouts(@now(moment)), @now(moment)) }
  write(edit self)

  // The write may have changed the time zone.
  now = @now(moment)
  @replan(now.date, now)

  var date = now.date
  while @visits.all_by(it => it.date).after(date).limit(1).values() is [next] {
    date = next.date
    @stale_days.put(date, moment)
  }
}

// Everyone who may be asked to escort today, where the saved plan has them at `now`.
fn State.whereabouts(self, now: Now) -> List<Person> {
  visits = @saved_visits(now.date)
  if visits.is_empty() { return [] }

  known = @site() else panic("a visit needs a map")
  (people, planned_at) = (@people_for(now.date, visits), @planned_at.get(now.date) else 0)
  whereabouts.by_plan(Walker(known), people, visits, planned_at, now.minute)
}

// Records who is on their way to a duty or a meeting, and who has been in one, so that it's still
// known once a change has moved it.
fn State.note_people(edit self, people: [Person], now: Now) {
  // A stale day's plan is never shown, so nobody has set out by it.
  if @stale_days.has(now.date) { return }

  for person in people {
    key = (now.date, person.name)
    if person.trip is some(trip) and @trips.get(key) != trip { @trips.put(key, trip) }

    seats = person.seats.filter(seat => seat.start < now.minute or seat.is_held)
    if (@seats.get(key) else []) != seats { @seats.put(key, seats) }
  }
}

fn State.note_correction(edit self, correction: late_report.Correction, now: Now) {
  @note_people(correction.escorts, now)
  for name, trip in correction.trips {
    key = (now.date, name)

    // Someone who hasn't waited until now may have set out for another duty since.
    has_moved_on = trip.minute < now.minute and (@trips.get(key)?.minute else 0) > trip.minute
    if not has_moved_on { @trips.put(key, trip) }
  }
}

fn State.replan(edit self, date: time.Date, now: Now, uncut: Uncut? = none) {
  @stale_days.remove(date)
  from = now.first_open_minute(date) else return
  if (@planned_at.get(date) else 0) != from { @planned_at.put(date, from) }

  rows = @saved_day(date)
  planned = @replanned(date, rows, (known, people, visits) => {
    plan.proposed(known, people, visits, from, uncut)
  })

  for at, (id, visit) in planned {
    if visit != rows[at].1 { @visits.put(id, visit) }
  }
}

fn State.replanned(
  self,
  date: time.Date,
  rows: [(Text, Visit)],
  make_plan: fn(Site, [Person], [Visit]) -> List<Visit>,
) -> List<(Text, Visit)> {
  if rows.is_empty() { return [] }
  visits = rows.map(((_, visit)) => visit)
  known = @site() else panic("a visit needs a map")
  planned = make_plan(known, @people_for(date, visits), visits)
  List.filled_by(rows.size, at => (rows[at].0, planned[at]))
}

// Everyone who may be asked to escort one of these visits.
fn State.people_for(self, date: time.Date, visits: [Visit]) -> List<Person> {
  // The planner and the checks both get their facts from here.
  claim every person in result {
    @employees.row(person.name) == person.employee
      and not person.employee.has_left
      and person.calendar == (@calendars.row((date, person.name)) else Calendar {})
      and person.trip == @trips.row((date, person.name))
      and person.seats == (@seats.row((date, person.name)) else [])
  }

  var names = Set.of(@employees.all_with_key(it => it.is_volunteer, true).keys())
  for visit in visits { names.extend(visit.helpers()) }
  names.keys().filter_map(name => @person(date, name))
}

fn State.person(self, date: time.Date, name: Str) -> Person? {
  Person {
    name,
    employee: try @employee(name),
    calendar: @calendar(date, name),
    trip: @trips.get((date, name)),
    seats: @seats.get((date, name)) else [],
  }
}

// Whether `tx` is made by the employee `owner`, by reception or by an admin.
fn State.is_change_for(self, tx: Tx, owner: Str) -> Bool {
  if tx.role >= admin_role { return true }
  (name, employee) = @employee_with_account(tx.user_id) else return false
  name == owner or employee.is_receptionist
}

// Whether `tx` only lengthens one meeting of a booking, and is made by an escort in that meeting.
fn State.is_escorts_report(self, tx: Tx, id: Text, was: Visit?, changed: Visit?) -> Bool {
  (some(before), some(after)) = (was, changed) else return false
  (name, _) = @employee_with_account(tx.user_id) else return false
  number = overrun.lengthened(before, after) else return false
  @is_escort_in(id, number, name, tx.now)
}

// Whether a visit's past is the same after a change as before it, but for rule 5's exceptions.
fn State.keeps_past(self, moment: Moment, was: Visit?, changed: Visit?) -> Bool {
  date = was?.date else changed?.date else return true
  known = @site() else return false
  today = Now.at(moment, known.time_zone)
  now = today.first_open_minute(date) else return false
  (some(before), some(after)) = (was, changed) else return (was else changed)?.history(now) == []

  if (after.date, after.arrives) != (before.date, before.arrives) {
    from = today.first_open_minute(after.date) else return false
    return not before.has_set_out(now) and from <= after.arrives and after.history(from) == []
  }

  settled = overrun.settled_until(before, after, now)
  before.history(settled) == after.history(settled) or only_regroups(before, after, now)
}

// Whether a new booking has only changed who has been waiting in the lobby, or in which parties.
fn only_regroups(was: Visit, changed: Visit, now: Minute) -> Bool {
  if was.has_set_out(now) or was.booked() == changed.booked() { return false }

  waits = (was.parties + changed.parties).map(party => party.itinerary.before(now))
  waits.all(wait => wait == waits[0])
}

// Whether every withdrawal on `date` still has the minutes that have passed.
fn State.keeps_past_withdrawals(
  self,
  moment: Moment,
  date: time.Date,
  was: Calendar?,
  changed: Calendar?,
) -> Bool {
  known = @site() else return false
  now = Now.at(moment, known.time_zone).first_open_minute(date) else minutes_per_day
  kept = changed?.withdrawals else []
  (was?.withdrawals else []).all(span => {
    now <= span.start or kept.any(it => it.start <= span.start and min(span.end, now) <= it.end)
  })
}

// Whether a visit that was ended still is, with the same meetings and the same time spent in them.
fn stays_ended(was: Visit?, changed: Visit?) -> Bool {
  before = was else return true
  if not before.is_ended { return true }

  after = changed else return false
  after.is_ended
    and after.meetings == before.meetings
    and meeting_legs(after) == meeting_legs(before)
}

fn meeting_legs(visit: Visit) -> List<Leg> {
  legs_of([visit]).filter(leg => leg.activity == :meeting)
}

// Whether the site's clock in `time_zone` would make part of a visit's past its future again.
fn State.reopens_past(self, time_zone: Str, moment: Moment) -> Bool {
  known = @site() else return false
  (was, now) = (Now.at(moment, known.time_zone), Now.at(moment, time_zone))
  for number in now.date.day_number()..=was.date.day_number() {
    date = time.Date.from_day_number(number)
    from = now.first_open_minute(date) else continue
    until = was.first_open_minute(date) else minutes_per_day
    if from < until and @saved_visits(date).any(visit => is_reopened(visit, from, until)) {
      return true
    }
  }

  false
}

// A meeting that was missed isn't in the history, but the guests could be sent to it again.
fn is_reopened(visit: Visit, from: Minute, until: Minute) -> Bool {
  visit.history(from) != visit.history(until)
    or (visit.is_ended and visit.meetings.any(meeting => from < meeting.end))
}

// Whether each new trip is to one of today's duties in the plan `before`, which is to come or which
// a late report could still undo.
fn State.trips_were_planned(self, before: State, moment: Moment) -> Bool {
  if @trips.all_changes(before.trips, (_, _, _) => false) { return true }

  known = before.site() else return false
  now = Now.at(moment, known.time_zone)
  duties = legs_of(before.saved_visits(now.date)).group_by(leg => leg.escort)
  @trips.all_changes(before.trips, ((date, name), _, changed) => {
    trip = changed else return false
    date == now.date and duties.get(name) is some(legs) and legs.any(leg => {
      leg.from == trip.place
        and leg.start <= trip.minute
        and now.minute <= leg.end + overrun.max_report_delay
    })
  })
}

// The days whose plans depend on something that differs from `before`.
fn State.days_affected(self, before: State, today: time.Date) -> Set<time.Date> {
  var dates = Set<time.Date>()
  _ = @visits.all_changes(before.visits, (_, was, now) => {
    dates.extend([was?.date, now?.date].filter_map(date => date))
    true
  })

  _ = @calendars.all_changes(before.calendars, ((date, _), _, _) => {
    dates.add(date)
    true
  })

  _ = @trips.all_changes(before.trips, ((date, _), _, _) => {
    dates.add(date)
    true
  })

  _ = @seats.all_changes(before.seats, ((date, _), _, _) => {
    dates.add(date)
    true
  })

  _ = @stale_days.all_changes(before.stale_days, (date, _, _) => {
    dates.add(date)
    true
  })

  // Someone new has no duties yet, so only a change to the others matters.
  has_same_map = @sites.all_changes(before.sites, (_, _, _) => false)
  has_same_staff = @employees.all_old_rows(before.employees, _ => false)
  if has_same_map and has_same_staff { return dates }

  [last] = @visits.all_by(it => it.date).reversed().limit(1).values() else return dates
  for number in today.day_number()..=last.date.day_number() {
    dates.add(time.Date.from_day_number(number))
  }

  dates
}

// What's wrong with the plans that a change affects, if anything.
fn State.fault_in_plans(self, before: State, moment: Moment) -> Fault? {
  known = @site() else return if @visits.size() == 0 { none } else { :strays_from_the_map }
  today = Now.at(moment, known.time_zone)
  for date in @days_affected(before, today.date) {
    now = today.first_open_minute(date) else continue

    // A later day may be left for the job, since `day` shows it as repaired until then.
    if date > today.date and @stale_days.has(date) { continue }

    visits = @saved_visits(date)
    if visits.is_empty() { continue }
    (people, earlier) = (@people_for(date, visits), before.saved_visits(date))
    if Plan { known, people, earlier, visits, now }.fault() is some(fault) { return fault }
  }

  none
}

fn State.saved_visits(self, date: time.Date) -> List<Visit> {
  @saved_day(date).map(((_, visit)) => visit)
}

pub State is saved_state.Stored {
  keeps_members = true

  // This runs after every change, whichever route made it. If a rule is broken, nothing is saved.
  fn rules(before: State, after: State, edit tx: Tx) {
    // A new table won't compile until it's listed here.
    State {
      sites,
      employees,
      calendars,
      trips: _,
      seats: _,
      planned_at: _,
      visits,
      stale_days: _,
    } = after

    by_admin = tx.role >= admin_role
    map_by_admin = sites.all_changes(before.sites, (_, _, _) => by_admin)
    kept_map_by_admin = tx.keeps_rule("only an admin changes the map", map_by_admin)
    proved require kept_map_by_admin

    staff_by_admin = employees.all_changes(before.employees, (_, _, _) => by_admin)
    kept_staff_by_admin = tx.keeps_rule("only an admin changes an employee", staff_by_admin)
    proved require kept_staff_by_admin

    own_calendars =
      calendars.all_changes(before.calendars, ((_, name), _, _) => before.is_change_for(tx, name))
    tx.guard_rule("only its owner or reception changes a calendar", own_calendars)

    own_bookings = visits.all_changes(before.visits, (id, was, now) => {
      was?.booked() == now?.booked()
        or [was, now].all(
          row => row is none or (row is some(visit) and before.is_change_for(tx, visit.host))
        )
        or before.is_escorts_report(tx, id, was, now)
    })

    tx.guard_rule(
      "only its host or reception changes a booking, but for an escort's report",
      own_bookings,
    )

    keeps_history =
      visits.all_changes(before.visits, (_, was, now) => after.keeps_past(tx.now, was, now))
    tx.guard_rule("what has already happened isn't rewritten", keeps_history)

    keeps_withdrawals = calendars.all_changes(before.calendars, ((date, _), was, now) => {
      after.keeps_past_withdrawals(tx.now, date, was, now)
    })

    tx.guard_rule("a withdrawal's past stays on record", keeps_withdrawals)

    tx.guard_rule(
      "a new time zone doesn't reopen the past",
      sites.all_new_values(
        before.sites,
        known => known.time_zone,
        zone => not before.reopens_past(zone, tx.now),
      ),
      message: "That time zone would turn the clock back over a visit. Change it at a quieter time.",
    )

    // The first rule that's broken gives the reply, so this comes after the time zone's 409.
    keeps_ends = visits.all_changes(before.visits, (_, was, now) => stays_ended(was, now))
    tx.guard_rule("a visit that was ended stays ended", keeps_ends)

    tx.guard_rule(
      "an escort only goes where a plan has sent them",
      after.trips_were_planned(before, tx.now),
    )

    if after.fault_in_plans(before, tx.now) is some(fault) { tx.guard_rule(fault.rule, false) }

    tx.guard_rule(
      "the employees and volunteers are within their quotas",
      employees.size() <= max_employees
        and employees.count_by(it => it.is_volunteer, true) <= max_volunteers,
      message: "There can be at most 50,000 employees, and 500 volunteers.",
    )
  }
}
