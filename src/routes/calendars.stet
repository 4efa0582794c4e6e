// Each employee's appointments and withdrawals, a day at a time. They're for that employee and for
// reception, and changing them repairs the day's plan.
import error
import json { Json }
import time
import server/http { Created, Reply, Request, Response, SignedIn }
import server/verbs { Verbs }
import /src/access
import /src/clock { ClockTime, Span, minutes_per_day }
import /src/employee { Appointment, Calendar }
import /src/names { Name }
import /src/requests
import /src/site { Site }
import /src/state { database, State }

pub fn add_routes(edit router: http.Router<Text>) {
  router.read("GET /days/:date/employees/:name/calendar", show)
  router.write("PUT /days/:date/employees/:name/calendar", set)
  router.read("GET /days/:date/employees/:name/withdrawals", list_withdrawals)
  router.write("POST /days/:date/employees/:name/withdrawals", withdraw)
  router.write("DELETE /days/:date/employees/:name/withdrawals", clear_withdrawals)
}

data Entry { start: ClockTime, end: ClockTime, place: Name? = none }
type Entries = List<Entry> where it.size <= 50
data Busy is Json { busy: Entries }

fn Busy.of(calendar: Calendar, known: Site) -> Busy {
  Busy {
    busy: calendar.appointments.map(Appointment { start, end, place } => Entry {
      start: ClockTime { minute: start },
      end: ClockTime { minute: end },
      place: place.map(id => known.places[id].name),
    }),
  }
}

fn Busy.appointments(self, known: Site) -> List<Appointment> {
  var appointments = List<Appointment>()
  for at, entry in @busy {
    span = requests.span(entry.start, entry.end, "busy[{at}].end")
    place = entry.place.map(name => requests.named_place(known, name, "busy[{at}].place"))
    appointments.push(Appointment { start: span.start, end: span.end, place })
  }

  appointments
}

fn show(caller: SignedIn<Text>, request: Request, date: time.Date, name: Name) -> Busy {
  database.read(request, state => {
    permit(state, caller, name)
    Busy.of(state.calendar(date, name), state.required_site())
  })
}

fn set(
  caller: SignedIn<Text>,
  request: Request,
  date: time.Date,
  name: Name,
  busy: Busy,
) -> Response {
  database.write(request, caller, (state, tx) => {
    permit(state, caller, name)
    now = state.now(tx.now)
    _ = requests.open_day(now, date)

    appointments = busy.appointments(state.required_site())
    state.edit_calendar(date, name, now, calendar => calendar.appointments = appointments)
    http.empty(204)
  })
}

const max_withdrawals = 50

// Left out, `start` is now and `end` is the end of the day.
data Withdrawal is Json {
  start: ClockTime? = none,
  end: ClockTime = ClockTime { minute: minutes_per_day },
}

data Withdrawals is Json { withdrawals: List<Withdrawal> }

fn Withdrawal.of(span: Span) -> Withdrawal {
  Withdrawal { start: ClockTime { minute: span.start }, end: ClockTime { minute: span.end } }
}

fn list_withdrawals(
  caller: SignedIn<Text>,
  request: Request,
  date: time.Date,
  name: Name,
) -> Withdrawals {
  database.read(request, state => {
    permit(state, caller, name)
    Withdrawals {
      withdrawals: state.calendar(date, name).withdrawals.map(span => Withdrawal.of(span)),
    }
  })
}

fn withdraw(
  caller: SignedIn<Text>,
  request: Request,
  date: time.Date,
  name: Name,
  wanted: Withdrawal,
) -> Response {
  database.write(request, caller, (state, tx) => {
    permit(state, caller, name)
    now = state.now(tx.now)
    first_open = ClockTime { minute: requests.open_day(now, date) }
    span = requests.span(wanted.start else first_open, wanted.end, "end")

    state.edit_calendar(date, name, now, calendar => {
      calendar.withdrawals.push_unique(span)
      if calendar.withdrawals.size > max_withdrawals {
        fail error.conflict("a day has at most {max_withdrawals} withdrawals", code: "too_many")
      }
    })

    Created(Withdrawal.of(span)).respond()
  })
}

fn clear_withdrawals(
  caller: SignedIn<Text>,
  request: Request,
  date: time.Date,
  name: Name,
) -> Response {
  database.write(request, caller, (state, tx) => {
    permit(state, caller, name)
    now = state.now(tx.now)
    first_open = requests.open_day(now, date)
    state.edit_calendar(date, name, now, calendar => calendar.clear_withdrawals(first_open))
    http.empty(204)
  })
}

fn permit(state: State, caller: SignedIn<Text>, name: Name) {
  access.viewer_for(state, caller).permit_for(name)
  if state.employee(name) is none { fail error.not_found() }
}
