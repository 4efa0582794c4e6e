// The stored data, and the lookups that read it.
part state_rules, state_whereabouts, state_writes

import error
import time
import server/saved_state { Tx }
import server/store
import ./availability { legs_of }
import ./clock { Minute, Now, Span, last_minute, minutes_per_day }
import ./employee { Calendar, Employee, Person, Seat, Trip }
import ./itinerary { Leg }
import ./late_report
import ./overrun
import ./plan { Fault, Plan }
import ./planner { Uncut }
import ./site { PlaceId, Site }
import ./visit { Meeting, Visit }
import ./walking { Walker }
import ./whereabouts

// The role that server/members gives an admin.
pub const admin_role = 1

pub data EmployeeIndexes { member_id: store.Index<Text>, is_volunteer: store.Index<Bool> }

pub EmployeeIndexes is store.Indexes<Text, Employee> {
  fn add_keys(edit self, _name: Text, employee: Employee) {
    @member_id.add_unique(employee.member_id)
    @is_volunteer.add(employee.is_volunteer and not employee.has_left)
  }
}

pub data VisitIndexes { date: store.Index<time.Date> }

pub VisitIndexes is store.Indexes<Text, Visit> {
  fn add_keys(edit self, _id: Text, visit: Visit) { @date.add(visit.date) }
}

pub data StaleDayIndexes { due: store.Due }

pub StaleDayIndexes is store.Indexes<time.Date, Moment> {
  fn add_keys(edit self, _date: time.Date, since: Moment) { @due.add(since) }
}

pub type State {
  // It has one row. A plain field would be copied by every change.
  sites: store.Table<Text, Site> = store.Table(),
  pub readonly employees: store.Table<Text, Employee, store.InMemory, EmployeeIndexes> =
    store.Table(),
  calendars: store.Table<(time.Date, Text), Calendar> = store.Table(),

  // Each escort's latest trip of the day. Every change to today's plan starts by noting these.
  trips: store.Table<(time.Date, Text), Trip> = store.Table(),

  // The meetings that each attendee has been in or has set out for, which are noted with the trips.
  seats: store.Table<(time.Date, Text), List<Seat>> = store.Table(),

  // When each day's plan was made, if that was during the day. Nobody has followed it for longer.
  planned_at: store.Table<time.Date, Minute> = store.Table(),

  // Ids are in order of booking. It's private, so that every write is followed by a repair.
  visits: store.Table<Text, Visit, store.InMemory, VisitIndexes> = store.Table(),

  // Later days that haven't been repaired since the map or an employee changed, and when that was.
  // There may be too many for one change, so a job repairs them one at a time.
  pub readonly stale_days: store.Table<time.Date, Moment, store.InMemory, StaleDayIndexes> =
    store.Table(),
}

pub State is store.Tables

pub const database = saved_state.Database<State>.new()

const site_key = "headquarters"

// Returns none until an admin has sent a map.
pub fn State.site(self) -> Site? { @sites.get(site_key) }

pub fn State.required_site(self) -> Site {
  @site() else fail error.conflict("an admin has to send the map first", code: "no_map")
}

pub fn State.now(self, moment: Moment) -> Now { Now.at(moment, @required_site().time_zone) }

// Returns none for someone who has left.
pub fn State.employee(self, name: Str) -> Employee? {
  employee = try @employees.get(name)
  if employee.has_left { none } else { employee }
}

pub fn State.employee_with_account(self, member_id: Str) -> (Text, Employee)? {
  (name, _) = try @employees.find(it => it.member_id, member_id)
  (name, try @employee(name))
}

pub fn State.calendar(self, date: time.Date, name: Str) -> Calendar {
  @calendars.get((date, name)) else Calendar {}
}

// Its plan may be stale, so use `day` for one that's to be shown.
pub fn State.visit(self, id: Str) -> Visit? { @visits.get(id) }

// A day's visits and their ids, in order of booking. If the job hasn't got to this day yet, they're
// as it would leave them at `moment`.
pub fn State.day(self, date: time.Date, moment: Moment) -> List<(Text, Visit)> {
  claim every id: Text {
    if @visits.row(id)?.date == date { result.any(row => row.0 == id) }
  }

  claim if @stale_days.row(date) is none { result == @saved_day(date) }

  rows = @saved_day(date)
  if not @stale_days.has(date) { return rows }

  known = @site() else panic("a visit needs a map")
  from = Now.at(moment, known.time_zone).first_open_minute(date) else return rows
  @replanned(date, rows, (_, people, visits) => plan.repaired(known, people, visits, from))
}

fn State.saved_day(self, date: time.Date) -> List<(Text, Visit)> {
  claim every id: Text {
    if @visits.row(id) is some(visit) and visit.date == date { result.has((id, visit)) }
  }

  claim every row in result { @visits.row(row.0) == row.1 and row.1.date == date }

  @visits.all_with_key(it => it.date, date).to_list()
}

fn State.saved_visits(self, date: time.Date) -> List<Visit> {
  @saved_day(date).map(((_, visit)) => visit)
}

// Whether the plan, as it's shown at `moment`, has `name` leading guests in one of a visit's
// meetings. From the meeting's end on, it's whoever led them in its last minute.
pub fn State.is_escort_in(self, id: Text, number: Size, name: Text, moment: Moment) -> Bool {
  claim if @visits.row(id) is some(visit) and @site() is some(known) {
    result == any row in @day(visit.date, moment) {
      row.0 == id and is_led_at(row.1, visit.date, number, name, Now.at(moment, known.time_zone))
    }
  } else {
    not result
  }

  date = @visits.get(id)?.date else return false
  known = @site() else panic("a visit needs a map")
  now = Now.at(moment, known.time_zone)
  if now.date < date { return false }

  minute = if now.date == date { now.minute } else { last_minute }
  @day(date, moment).any(row => row.0 == id and row.1.is_escort_in(number, name, minute))
}

spec fn is_led_at(visit: Visit, date: time.Date, number: Size, name: Text, now: Now) -> Bool {
  end = visit.meetings.get(number)?.end else return false
  (date == now.date and visit.is_led_by(number, name, now.minute))
    or (date < now.date and visit.is_led_by(number, name, end))
}

fn State.replanned(
  self,
  date: time.Date,
  rows: [(Text, Visit)],
  make_plan: fn(Site, [Person], [Visit]) -> List<Visit>,
) -> List<(Text, Visit)> {
  if rows.is_empty() { return [] }
  visits = rows.map(((_, visit)) => visit)
  known = @site() else panic("a visit needs a map")
  planned = make_plan(known, @people_for(date, visits), visits)
  List.filled_by(rows.size, at => (rows[at].0, planned[at]))
}

// Everyone who may be asked to escort one of these visits.
fn State.people_for(self, date: time.Date, visits: [Visit]) -> List<Person> {
  // The planner and the checks both get their facts from here.
  claim every person in result {
    @employees.row(person.name) == person.employee
      and not person.employee.has_left
      and person.calendar == (@calendars.row((date, person.name)) else Calendar {})
      and person.trip == @trips.row((date, person.name))
      and person.seats == (@seats.row((date, person.name)) else [])
  }

  var names = Set.of(@employees.all_with_key(it => it.is_volunteer, true).keys())
  for visit in visits { names.extend(visit.helpers()) }
  names.keys().filter_map(name => @person(date, name))
}

fn State.person(self, date: time.Date, name: Str) -> Person? {
  Person {
    name,
    employee: try @employee(name),
    calendar: @calendar(date, name),
    trip: @trips.get((date, name)),
    seats: @seats.get((date, name)) else [],
  }
}
