// Each employee's calendar, a day at a time. It's for them and for reception.
import error
import json { Json }
import time
import server/http { Request, Response, SignedIn }
import server/verbs { Verbs }
import /src/access
import /src/clock { ClockTime }
import /src/employee { Appointment, Calendar }
import /src/names { Name }
import /src/requests
import /src/site { Site }
import /src/state { database }

pub fn add_routes(edit router: http.Router<Text>) {
  router.read("GET /days/:date/employees/:name/calendar", show)
  router.write("PUT /days/:date/employees/:name/calendar", set)
}

data Entry { start: ClockTime, end: ClockTime, place: Name? = none }
type Entries = List<Entry> where it.size <= 50
data Busy is Json { busy: Entries }

fn Busy.of(calendar: Calendar, known: Site) -> Busy {
  Busy {
    busy: calendar.appointments.map(Appointment { start, end, place } => Entry {
      start: ClockTime { minute: start },
      end: ClockTime { minute: end },
      place: place.map(id => known.places[id].name),
    }),
  }
}

fn Busy.appointments(self, known: Site) -> List<Appointment> {
  var appointments = List<Appointment>()
  for at, entry in @busy {
    span = requests.span(entry.start, entry.end, "busy[{at}].end")
    place = entry.place.map(name => requests.named_place(known, name, "busy[{at}].place"))
    appointments.push(Appointment { start: span.start, end: span.end, place })
  }

  appointments
}

fn show(caller: SignedIn<Text>, request: Request, date: time.Date, name: Name) -> Busy {
  database.read(request, state => {
    access.viewer_for(state, caller).permit_for(name)
    _ = error.found(state.employee(name))
    Busy.of(state.calendar(date, name), state.required_site())
  })
}

fn set(
  caller: SignedIn<Text>,
  request: Request,
  date: time.Date,
  name: Name,
  busy: Busy,
) -> Response {
  database.write(request, caller, (state, tx) => {
    access.viewer_for(state, caller).permit_for(name)
    _ = error.found(state.employee(name))
    _ = requests.open_day(state.now(tx.now), date)

    state.calendars.put((date, name), Calendar {
      appointments: busy.appointments(state.required_site()),
    })

    http.empty(204)
  })
}
